# Retrofit Register

A register of packaging machines at customer sites. It works out which service bulletins apply to each machine, given the modules that are fitted today. It's a web page with no server, written in Stet, whose pages are experimental.

    stet run --watch    # serves it, and prints the address
    stet test           # needs Node 22.15 or later, and Chromium
    stet prove
    stet release        # writes site/dist, for a host that answers every path with index.html

## Using it

It opens with a made-up sample. To see what it does:

1. **Plan a trip** to Kempten. You get each machine's jobs, the kits to pack and a combined parts list, to print or download. Two bulletins want the same swap on Line 1, so its kit is counted once.
2. **Record** that swap. Before you save, it shows that two bulletins close and a third opens.
3. Undo it, open Line 1, click its sealing station, and fit the Butter wrapper's jaws instead. They've been modified already, so the third bulletin stays closed.
4. **Enter the serial number** of Line 2. Until you do, its answer is "Check on site".

Customers, sites, machines, modules, bulletins and the catalog can all be maintained. Ctrl+K finds a site, a machine or a bulletin, and Ctrl+Z undoes a change until the page is reloaded.

The register is kept in this browser only, so download a backup from the menu at the top right. Restoring one replaces the whole register, and doesn't merge. After one visit, the built page opens without a network.

## The rules

The rules are in site/src/rules, which has no vars or views.

| Rule | Proved | Only tested |
|-|-|-|
| **Bulletins follow today's modules** | A bulletin is open exactly when it isn't withdrawn, the model, serial number and combination of modules match, and its work isn't done. A machine is judged by all of its own modules and no others. No station holds two modules. | Telling "Done" from "Doesn't apply", the reasons given, and the report of what a swap opened and closed. |
| **An unknown serial number never clears a machine** | Such a machine's answer is always "Check on site". Any bulletin that some serial number would open is shown as outstanding. A clear machine has nothing outstanding. | Reading the serial numbers and ranges that people type. |
| **A modification travels with its module** | A fitted module arrives with its modifications, and only the one that it replaces is moved. No change alters a module's modifications, except recording one or striking one out. No machine is asked for a modification that its module already has. | Which modification is recorded or struck out, and the history. |
| **A kit is counted once for the same swap** | Two bulletins share a job exactly when they call for the same swap on the same machine. Each kit that a job calls for is counted once, and no other is. Every outstanding bulletin at a site calls for work on its trip. | Passing that work to the count and listing the result, the split into columns, the quantities of parts, and finding follow-ups. |

It's also proved that restoring, emptying or loading the sample waits for a yes. That no record refers to a missing one is checked at every change and load.

All that the screens show is only tested, and so are the forms, saving, Undo, backups and two tabs at once. The page tests compare figures and lists with counts made by hand, and try a register of 500 machines. The print layout and opening offline were only tried by hand, in Chromium.

## Where the brief was silent

- A bulletin for **all** serial numbers is open even if the number is unknown, and one whose modules aren't fitted doesn't apply. Either way, the machine stays "Check on site".
- A machine with no modules on record isn't called clear. An empty station on any other machine is taken to be really empty.
- "The same swap" is the same type out and the same type in, on one machine. A kit that only one of the bulletins names is still packed. Two modifications each use up their own kit. So do swaps for different replacements, and the trip warns that you may not need both.
- The packing list includes kits for work that depends on the nameplate, and for **follow-ups**, which are the bulletins that the planned swaps will open. Each has its own column. The forecast assumes that the planned swaps are all made, with new modules.
- A machine has ten stations, and every model is drawn alike. A serial number is a whole number, and is unique within its model. No two sites share a name.
- A module that comes off goes to one shared store. Deleting a machine deletes its modules. Nothing else can be deleted while it's in use, so a bulletin that a module carries has to be withdrawn instead.
- Work takes effect in the order that it's recorded, whatever date it's given.

## Stet's parts

It uses the look, data_table, undo, uploads, icons, dialog, toasts, tabs, menus, tooltips, shortcuts and combobox. It leaves tree_view, since the first screen should show every machine without opening branches, and sortable, since nothing is put in order by hand and a swap needs a date and a preview.
