# Retrofit Register

This is a register of packaging machines at customer sites, for the service engineers who look after them. The factory issues **bulletins**, which prescribe a change for certain serial numbers and combinations of modules. The register works out which of them apply to each machine, given the modules that are fitted today. Before a trip, it lists the work at a site, and the kits and parts to pack.

It's a web page with no server. It's written in Stet, whose pages are experimental.

## Starting it

You need Stet, and Node 22.15 or later. Run this in the project's folder, and open the address that it prints:

    stet run --watch

The page opens with a made-up sample. **Load the sample**, in the Backup menu at the top right, brings that back at any time. You can add and edit customers, sites, machines, modules, bulletins and the catalog. Ctrl+K finds a site, a machine or a bulletin.

## Planning a trip

Start from a fresh sample, and take these steps in order.

1. Press **Plan a trip** for Kempten. Two bulletins want Line 1's jaws swapped, so that kit is counted once. The combined parts list begins with 32 cap screws.
2. Press **Record** beside Line 1's "Swap SJ-40 for SJ-45". The form shows that SB-2304 and SB-2411 will close, and that SB-2502 will open. Press **Record swap**.
3. Press **Undo**, and record that swap again with used jaws. Choose "One from the store or another machine", type "Butter" and pick M-0111. These jaws have been modified already, so SB-2502 stays closed. Press **Record swap**.
4. Press **Enter serial number** under Line 2, type 1250 and save. Its swap goes from "Check on site" to "Due".
5. Press **Put off or decline** beside Line 2's "Modify FU-2". Choose "Declined it", type a name under "Who decided", and press **Record decision**. The job is listed apart, and its kit stays at home.

The figures at the top of the trip should read:

| After step | Jobs due | Jobs that may follow | Left out | Nameplates to read | Kits to pack |
|-|-|-|-|-|-|
| 1 | 4 | 3 | 0 | 1 | 8 |
| 2 | 4 | 2 | 0 | 1 | 6 |
| 3 | 3 | 2 | 0 | 1 | 5 |
| 4 | 4 | 1 | 0 | 0 | 5 |
| 5 | 3 | 1 | 1 | 0 | 4 |

You can now print the trip, or download its kits and parts. **Visit report** shows what you've recorded today, with lines to sign.

## What's proved, and what's only tested

Stet proves the main rules for every register, and not just for examples. Those proofs cover which bulletins apply, where modules and their modifications go, what a trip lists and packs, and what a customer's decision can do. Each section below says which of its rules are proved, and which are only tested.

The proofs have four limits:

- They stop short of the screen. All that the page shows or prints is only tested, and so are its forms, downloads and storage, and that it hands the rules the right day and machines.
- They say that an answer is right, but not that it comes. Crashes and speed are only tested.
- What they say about a change leaves out Undo, and replacing the whole register.
- What they say about follow-ups assumes that every planned swap is made, with a new module. A visit that's only partly done can open a bulletin whose kit wasn't packed.

The tests compare the screens with counts made by hand, and generated trips with a plain model that plays out the visit. They open each form that changes what's on record in two tabs at once. They also try a register of 500 machines, and a site with as many. Three scripts drive the built page in Chromium. One reads back sheets printed on A4, and one requires a machine's trip with up to 433 bulletins to open within 5 seconds. The third requires a trip to several machines with unrecorded stations, and up to 600 bulletins, to take at most four times as long as it does once they're recorded. No other browser's sheets have been tried, and opening offline was only tried by hand.

## The rules

A bulletin is **outstanding** on a machine if it's open or "Check on site". A **job** is one swap or one modification on one machine. A **follow-up** is a bulletin that a trip's swaps would open, either at once or through the swaps that they open in turn.

### Bulletins and answers

These rules are proved:

- A bulletin is open exactly when it isn't withdrawn, the model, serial number and modules match, its work isn't done, and it depends on no unrecorded station. A machine is judged against every bulletin, by all of its own modules and no others.
- "Done" means that the replacement or the modification is there, and each reason for "Doesn't apply" is true. Revising a bulletin's kits or instructions doesn't reopen it, so work to be redone needs a new bulletin.
- A machine is "Clear" exactly when it has a serial number, at least one module and nothing outstanding, even if some stations are empty or unrecorded. It's "Check on site" exactly when one of its bulletins is, or its serial number is unknown. With no modules and nothing to check, it's "No modules recorded".
- If the serial number is unknown, any bulletin that some number would open is outstanding. One for all serial numbers can still be open, and one whose modules aren't fitted still doesn't apply.

These are only tested:

- The page reads typed serial numbers and ranges properly, and refuses a bulletin that could never apply. Where "Done" and "Doesn't apply" are both true, only the tests say which is shown.
- A bulletin prescribes only the work that somebody chose. If a swap's module is changed in the form, even back again, Save is refused until "What to do" is chosen afresh. A modification stays a modification, and a new bulletin starts as one.

### Stations

A machine has ten stations, and every model is drawn alike. A station holds a module, is "Empty", or is "Not recorded". An unrecorded one could hold any of the catalog's types for it, or nothing. What an engineer sees there is recorded as a **finding**.

These rules are proved:

- No station holds two modules. One is noted as empty just when it's entered or found so, or its module is taken off or given away.
- A bulletin that's called open is open whatever the unrecorded stations hold, and one that anything there could open is outstanding. The stations that it tells you to look at are just the unrecorded ones whose types it mentions.
- A finding is accepted only at an unrecorded station, and a swap only at a recorded one.

These are only tested:

- An unrecorded station makes a bulletin "Check on site" only if something there could open it. A job on that station's module can't be recorded until the module is found.
- A new machine's stations start as "Not recorded". So does each station without a module in an older register or backup.

### Modules and work

Work takes effect in the order that it's recorded, whatever date it's given.

These rules are proved:

- A module arrives on a machine with its modifications, and the one that it replaces goes to the one shared store. Work touches no module that it doesn't name.
- Recording a modification adds just that one to just that module, and striking it out removes just that one. Nothing else alters any. A modification that a module already has is never outstanding on its machine.
- A new module has the type and the place that were asked for, a new tag and no modifications. That goes for a found one too, so record any that it has. A new machine has just the types chosen for it.
- Work is refused if it's on record already, names something that has gone, doesn't suit the module or the station, or would take off some other module than the one named. All other work is accepted.
- Deleting a machine deletes its modules, and nothing else deletes a fitted one.

### Trips and kits

A trip is for today, unless you pick a later day, which is kept in its address. It lists each job as "Due", "Check on site" or "Follow-up", from the surest to the least sure. The kits and parts have a column for each, and the total to pack includes all three.

These rules are proved:

- Every outstanding bulletin is on its site's trip, and is planned unless a decision leaves it out. One that isn't left out is "Due" exactly when it's open, and is otherwise "Check on site".
- No follow-up is missed, unless it needs a swap that's left out. That holds whatever an unread nameplate shows, whatever an unrecorded station holds, and whichever is made of two **rival swaps**, which compete for one module.
- A trip has no other work, with one exception. A machine with an unrecorded station, or with over 2,000 combinations, may get extra follow-ups from the bulletins in force for its model and serial number.
- Two bulletins share a job exactly when they swap the same type out and the same type in, on one machine. So two modifications, or two rival swaps, each take their own kits. A job is listed once, and is as sure as its surest bulletin.
- A job takes one of each kit that its bulletins name, in the column of the surest one that names it. The parts list adds up every line of those kits, column by column. Each kit and part that's needed is listed once, under its own number and name, and no other is.

These are only tested:

- Extra follow-ups come only once a swap depends on an unrecorded station, or the combinations pass 2,000. Trying every case would then be too slow, so each condition of a bulletin is looked at by itself. Recording the station removes that doubt.
- Passing 2,000 drops none of the extras that an unrecorded station brings, and such a station doesn't bring back a finished modification as a follow-up.
- To count the combinations, follow any one course of the visit, and multiply the numbers of replacements wherever swaps are rivals. Three modules with four replacements each give 64. An unknown serial number multiplies that by the number of stretches that the ranges cut the serial numbers into. Every bulletin's ranges count, even those for another model. A machine with no rival swaps never reaches the limit.
- The lists are in order, and rival swaps carry a warning that you may not need both.

### Decisions

A customer can **decline** a job that's "Due" or "Check on site", or **put it off** until a later day. The decision names who made it, and may give a reason.

These rules are proved:

- A decision is accepted exactly when the job has an outstanding bulletin, someone is named, the day decided is today or earlier, any "until" day is after that, and it keeps the rule on safety.
- Safety work can't be declined, or put off for over 90 days from the day decided. That covers the whole job if any of its outstanding bulletins is for safety, and it holds in every saved register and restored backup. So such work is always planned from 90 days after its latest decision, though nothing stops it from being put off again.
- A decision goes on just that job's outstanding bulletins on that machine, in place of any earlier one. Taking it back clears just those. Neither closes a bulletin, or changes a machine's answer or its count of open ones. Nothing but deciding adds a decision.
- A decision stays with its machine, whatever module is fitted. It ends for good if it's replaced or taken back, if the machine passes to another customer, or if its bulletin stops being outstanding, is made more urgent or prescribes other work. Other work means another module or another thing to do to it, and not other kits or instructions. Nothing else ends a decision.
- A trip **leaves out** just the bulletins that are declined, or put off until after its day. It's worked out as if those didn't exist on that machine.
- If a planned job, even a follow-up, makes the same swap as a left-out bulletin, that bulletin joins the job without making it surer. Its kits go in its own column or the job's, whichever is less sure. Any other left-out bulletin is listed apart, and adds no kit or part.

These are only tested:

- A job that's listed apart is shown under its machine, and counts only as "Left out". It can still be recorded, or decided again.
- A decision is still shown after its "until" day. Taking one back is refused if there's none, and an older register opens with none.

### The history and the visit report

A visit report is for a span of days that includes both ends, and has the machines that are at the site now.

These rules are proved:

- Work on a module is logged for each machine that it touches, even one that only gives the module away. Making a decision or taking it back adds one entry for its machine.
- Each entry names just the bulletins that opened, closed or fell into doubt on its machine. No change rewrites an earlier entry.
- A report's span is refused exactly when it ends before it begins. A machine's entries there are just its own from those days, each once, oldest first.

These are only tested:

- An entry has the right date, words and modules, and a new serial number is logged too. A decision is logged under the day decided, and taking it back under today. One that ends by itself gets no entry.
- An entry keeps names as they were on the day, and is printed as it was written. So it may name another customer's site that a module came from or went to, or be from before the machine was this customer's.
- A report gives one day's entries in the order that they were recorded. Its answers, bulletins and decisions are today's, whatever the span.

### "Nothing to do"

A trip and a report give each machine a block of its own, or name it in one list of those with nothing to do.

These rules are proved:

- Each machine appears once, in a block or in the list.
- A trip lists exactly the machines that are "Clear" and have no job, whether planned or left out. A report lists exactly those that are "Clear" and have no entry in its span. So a machine with an unknown serial number, such as the sample's Rusk bagger, or with no modules on record, always keeps its block.

These are only tested:

- The list is in order of name, and isn't shown if it's empty. It ends a trip's "Work on site", and is just above a report's lines to sign.
- Both start from all of the site's machines, and a clear machine never has a job.

### Records and forms

These rules are proved:

- A saved record is just as it was given. A change loses no record but the one that it deletes or edits, and an edit doesn't bring back a deleted one.
- A serial number is a whole number. A machine is refused as a repeat exactly when another of its model has that number.
- A site is refused as a repeat exactly when its customer has another of that name, so two customers may share a name for their sites. No change or restored backup gives one customer two.
- Every change and every load checks that no record refers to a missing one, or has an id that a new record will be given. That check misses neither fault, and never calls a record missing that's there.

These are only tested:

- A new record gets the next id, and proper ids pass that check. Customers' names, and the numbers and codes of bulletins and the catalog, can't be repeated either.
- Wherever a site that shares its name is shown, searched for or chosen, its customer is named too.
- Deleting asks first. Apart from a machine, nothing can be deleted while it's in use, so a bulletin that a module carries has to be withdrawn instead.
- A form asks before Escape, Back or a reload drops what was entered. An untouched form closes without a question, as do Cancel and a successful Save.
- Undo, or Ctrl+Z, reaches back 50 changes, but not past a reload or another tab's save.

### Storage and backups

The register is kept in this browser only, so download a backup from the Backup menu. After one visit, the built page opens without a network.

It's proved that restoring a backup, emptying the register or loading the sample waits for a yes, if the page behaves as Stet's experimental model of pages says. Apart from what's proved above of decisions and sites' names, these rules are only tested:

- Restoring replaces the whole register, and doesn't merge.
- A backup is refused if it has been edited to hold what a form would refuse, such as a repeated name or serial number, a bulletin that could never apply, or a decision that isn't allowed or isn't for outstanding work. So is one that has used up its ids. A day decided may be as late as tomorrow, since it may come from another time zone.
- If the browser can't save a change, the page says so, and asks before you leave. If what was saved can't be read, you get the sample, and can still download the unread text.

### Several tabs

No form saves over a change that another tab has made since the form opened. It's refused with a message, and nothing is changed or logged.

These rules are proved, and that the forms follow them is tested:

- A form neither replaces nor deletes a record that has been added or edited meanwhile.
- A module that has been fitted meanwhile stays on its machine, and a modification that has been recorded meanwhile stays on its module.
- No decision replaces one that has been made or taken back meanwhile. If nothing has been saved meanwhile, none of this refuses anything.

These are only tested:

- A change to some other record is no reason to refuse. A modification is still recorded on its module if another tab has moved that, and another tab's decision still ends in any of the usual ways.
- A machine isn't deleted if another tab has just found one of its stations empty.
- Replacing the whole register is refused if another tab has saved anything since the form or the question opened.
- Every save checks that the stored register is the one that the tab shows, and the compiler lets no code save without that check. So a tab that has missed a save refuses its next change, catches up, and asks you to try again. One that holds a change it couldn't save doesn't catch up, and goes on warning that its work isn't saved.

### Screens and paper

These rules are only tested:

- A trip's part and kit numbers are whole at every width from 320 up, and wrap if they have to.
- On paper, a trip also gives each bulletin's instructions, and its serial ranges if the machine's nameplate is unread.
- Every printed sheet has text, and a heading is on the same sheet as the start of what it heads.
- A job or a machine's block stays whole if it fits on a sheet, which for the first means under "Work on site". A longer one starts where it is, and runs on. A list of kits or parts starts a fresh sheet unless all of it fits on the last.

## Limits

- The browser has no lock, so if two tabs save within a few milliseconds, one save may be lost.
- Changing a machine's model isn't logged, though it may open or close bulletins.
- Once Undo has gone, a wrongly entered module is corrected by a swap. That's logged as work, and puts the wrong module in the store.
- A report's lines to sign may fall on a sheet of their own.
- With thousands of parts, a long kit is slow to edit.

## Working on it

    stet prove          # proves the rules
    stet test           # needs Chromium too
    stet test --scripts # also runs test/ on the built page, and needs Python 3
    stet release        # writes site/dist, for a host that answers every path with index.html

The rules and their proofs are in site/src/rules, which has no vars or views. Start with verdict.stet for a bulletin's answer, trip.stet for a trip, and changes.stet for any change. Read two_tabs.stet before you add a form. The page tests are in site/src/tests, with a file for each rule or screen, and they share steps.tests.

Of Stet's parts, the page uses the look, data_table, undo, uploads, icons, dialog, toasts, tabs, menus, tooltips, shortcuts and combobox. It leaves tree_view, since the first screen should show every machine without opening branches. It leaves sortable, since nothing is put in order by hand, and a swap needs a date and a preview.
