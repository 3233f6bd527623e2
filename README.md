# Retrofit Register

A register of packaging machines at customer sites. It works out which service bulletins apply to each machine, given the modules that are fitted today. It's a web page with no server, written in Stet, whose pages are experimental.

    stet run --watch    # serves it, and prints the address
    stet test           # needs Node 22.15 or later, and Chromium
    stet test --scripts # also runs test/ on the built page, and needs Python 3
    stet prove
    stet release        # writes site/dist, for a host that answers every path with index.html

## Using it

It opens with a made-up sample. To see what it does:

1. **Plan a trip** to Kempten. You get each machine's jobs, the kits to pack and a combined parts list, to print or download. Two bulletins want the same swap on Line 1, so its kit is counted once. The Cheese packer is only named, under "Nothing to do".
2. **Record** that swap. Before you save, it shows that two bulletins close and a third opens.
3. Undo it, open Line 1, click its sealing station, and fit the Butter wrapper's jaws instead. They've been modified already, so the third bulletin stays closed.
4. **Enter the serial number** of Line 2. Until you do, its answer is "Check on site".
5. **Add a machine** at Breda, an FW 320 with no. 1250, and leave its stations "Not recorded". The trip says which ones to look at, and has a button to record what you find at each.
6. Back at Kempten, **put off or decline** Line 2's "Modify FU-2". It's listed apart, and its kit stays at home. The **Visit report** has the decision, and lines to sign.

Customers, sites, machines, modules, bulletins and the catalog can all be maintained. Ctrl+K finds a site, a machine or a bulletin, and Ctrl+Z undoes a change. Undo reaches back 50 changes, until the page is reloaded.

The register is kept in this browser only, so download a backup from the menu at the top right. Restoring one replaces the whole register, and doesn't merge. A backup is refused if it has been edited to repeat a name or a serial number, to hold a bulletin that could never apply or a decision that isn't allowed, or to use up its ids. After one visit, the built page opens without a network.

If the browser can't save a change, the page says so and asks before you leave. If what was saved can't be read, you get the sample, and can still download the unread text.

Several tabs can be open. No form saves over a change that another tab has made since the form opened. It's refused, with a message, and nothing is changed or logged. A change to some other record is no reason to refuse. A tab that has missed a save refuses its next change, catches up, and asks you to try again. But one that holds a change it couldn't save doesn't catch up, and goes on warning that its work isn't saved. The browser has no lock, so of two saves within a few milliseconds, one may be lost.

## The rules

The rules are in site/src/rules, which has no vars or views. A bulletin is **outstanding** on a machine if it's open or "Check on site". A **follow-up** is one that the trip's swaps would open.

The proofs share three limits:

- They say that an answer is right, but not that it comes. Crashes and speed are only tested.
- What they say about a change leaves out Undo, and replacing the whole register.
- What they say about follow-ups assumes that every planned swap is made, with a new module. A visit that's only partly done can open a bulletin that has no kit on the trip.

**Bulletins follow today's modules** (verdict, survey, history, changes)

- Proved: A bulletin is open exactly when it isn't withdrawn, the model, serial number and combination of modules match, its work isn't done, and it hangs on no unrecorded station. "Done" means that the replacement or the modification is there, and each reason for "Doesn't apply" is true. A machine is judged against every bulletin, by all of its own modules and no others. No station holds two modules. A machine is "Clear" exactly when it has a serial number, some module and nothing outstanding.
- Proved: Work on a module is logged for each machine that it touches, even one that only gives the module away. Each entry names just the bulletins that opened, closed or fell into doubt there. No change rewrites an earlier entry.
- Only tested: Choosing between "Done" and "Doesn't apply" when both are true, an entry's date, words and modules, and that a new serial number is logged.

**An unknown serial number never clears a machine** (verdict, survey, jobs)

- Proved: Such a machine's answer is always "Check on site". Any bulletin that some serial number would open is outstanding. Any follow-up that some serial number would lead to is on the trip, unless it needs a swap that's left out.
- Only tested: Reading the serial numbers and ranges that people type.

**A station that nobody has looked at hides no work** (register, verdict, look_ahead, workshop)

- Proved: If anything that the unrecorded stations could hold would open a bulletin, it's outstanding. So it's on the trip, and the machine isn't "Clear". A bulletin that's called open is open whatever they hold. Every follow-up that they could lead to is on the trip too, unless it needs a swap that's left out. A machine is "Check on site" exactly when one of its bulletins is, or its serial number is unknown.
- Proved: A station is noted as empty just when it's entered or found so, or its module is taken off or given away. A finding is accepted only at an unrecorded station, and a swap only at a recorded one. The stations named for a bulletin to check are just the unrecorded ones whose types it mentions.
- Only tested: That a bulletin is "Check on site" only if something could open it, and that follow-ups are exact while no swap hangs on an unrecorded station and the combinations are within the limit. Both are compared with a plain model that tries every module in every such station. Opening an older register is only tested too.

**A modification travels with its module** (inventory, workshop, changes)

- Proved: A fitted module arrives with its modifications, and only the one that it replaces is moved. Recording a modification adds just that one to just that module, and striking it out removes just that one. No other change alters any, and a new module has none. A fitted module is deleted only with its machine. A modification that a module already has is never outstanding on its machine. A new module has the type and the place that were asked for, and a new machine has just the types chosen for it.
- Proved: Work touches only the modules that it names. It's refused if it's on record already, names something that has gone, doesn't suit the module or the station, or would take off some other module than the one named. The rules accept all other work.
- Only tested: That a finished modification doesn't come back as a follow-up on a machine with an unrecorded station.

**A kit is counted once for the same swap** (jobs, look_ahead, packing, trip)

- Proved: Apart from the bulletins that it leaves out (below), a trip has all the work for its site's machines. A bulletin is "Due" exactly when it's open, "Check on site" when that depends on the nameplate or an unrecorded station, and "Follow-up" when it's neither, but making all the planned swaps could open it. It has no other work, except that a machine with an unrecorded station, or with over 2,000 combinations (below), may have more follow-ups, from bulletins in force for its model and serial number. Two bulletins share a job exactly when they call for the same swap on the same machine. Each job is listed once, as sure as its surest bulletin.
- Proved: The packing list has one of a kit for each job that takes it, in the column of the surest bulletin that names it for that job. Each column of a part adds up every line of those kits. Each kit and part that's needed is listed once, under its own number and name, and no other is.
- Only tested: The order of the lists, and the warning that you may not need both of two jobs. So is counting an unknown serial number's stretches for that limit, and that passing the limit drops none of the extra follow-ups that an unrecorded station brings. Generated trips are also compared with a plain model that plays out the visit.

**The customer decides what's done, but can't close a bulletin** (decision, recorded_decisions, changes, leaving_out, trip)

- Proved: A decision is accepted exactly when the job has an outstanding bulletin, someone is named, its days are in order, and it neither declines safety work nor puts it off for over 90 days. It goes on just that job's outstanding bulletins, and taking it back clears just those. Either adds one entry for that machine to the history, and changes no machine's answers.
- Proved: A decision lasts until it's replaced or taken back, or its machine passes to another customer, or its bulletin stops being outstanding, asks for other work or is made more urgent. Nothing else ends one, and nothing but deciding adds one. No change, saved register or restored backup has safety work declined, or put off for over 90 days from the day decided.
- Proved: A bulletin is left out exactly when it's declined, or put off until after the trip's date. Every outstanding bulletin is on its site's trip, and is planned unless it's left out. Safety work is always planned from 90 days after its latest decision. Nothing stops it from being put off again. With no decisions, nothing is left out, and the trip goes by every bulletin.
- Proved: If a planned job makes the same swap as a left-out bulletin, that bulletin joins the job. Its kits go in its own column or the job's, whichever is less sure. Any other left-out bulletin is listed apart, and adds no kit or part.
- Only tested: The words and date of a decision's entry, when taking one back is refused, refusing a backup whose decision is dated ahead or isn't for outstanding work, and that the page gives the rules the right day. Generated trips with decisions are also compared with the plain model.

**The visit report** (report)

- Proved: A span is refused exactly when it ends before it begins. A machine's entries are just its own from those days, each once, oldest first.
- Only tested: The order within a day, and the rest of what the report shows.

**"Nothing to do" hides no work** (roll)

- Proved: A trip or a report puts each of its machines in a block or in the list, and just once. A trip lists exactly those that are "Clear" and have no job, planned or left out. A report lists exactly those that are "Clear" and have no entry in its span. A listed machine has a serial number, at least one module and no outstanding bulletin. It may still have stations that are empty or not recorded.
- Only tested: That a trip and a report start from all of the site's machines, in order of name, and that a clear machine never has a job. The lists of generated trips are compared with the plain model too.

**The records fit together** (links, records, loading)

- Checked at every change and load: No record refers to a missing one, and none has an id that a new record will be given. It's proved that the check is made, that it misses neither fault, and that it never calls a record missing that's there.
- Proved: A saved record is just as it was given. A change loses no record but the one that it deletes, or the version that its form says it's editing. An edit doesn't bring back a deleted record.
- Checked at every save: The stored register is still the one that the tab shows. The compiler lets no code save without that check, which is itself only tested.
- Proved: Saving a machine is refused as a repeat exactly when another of its model has its serial number, and a site when another of its customer's has its name. No change or restored backup gives a customer two sites of one name. Restoring, emptying or loading the sample waits for a yes, if the page behaves as Stet's experimental model of pages says.
- Only tested: That proper ids pass the check, that a form gives a new record the next id, the other names that can't be repeated, refusing a bulletin that could never apply, holding a backup to the forms' other rules, naming a site's customer, and asking before a deletion or before a form is dropped.

**No form saves over another tab's change** (two_tabs)

- Proved: If a record has been added or edited since a form opened, the form's change neither replaces nor deletes it. A module that has been fitted since then stays on its machine, and a modification stays on its module. No decision replaces one that has been made or taken back since then. If nothing has been saved meanwhile, this check refuses nothing.
- Only tested: That a form gives the check the register that it opened with, that an unrelated change is no reason to refuse, that a station just found empty isn't deleted with its machine, and refusing to replace the whole register. Each form that changes what's on record is tried in two tabs.

Every proof stops short of the screen. All that the screens show is only tested, and so are the forms, downloads, saving, Undo, backups and two tabs at once. The page tests compare figures and lists with counts made by hand, and try a register of 500 machines, and a site with as many. They read the trip and the report in their print styles too. The scripts in test/ drive the built page in Chromium. One prints trips and reports of many lengths on A4, and reads the sheets. The other times trips with rival swaps and up to 433 bulletins, each of which has to open within 5 seconds. No other browser's sheets have been tried, and opening offline was only tried by hand.

## Rules that the brief doesn't give

**Stations**

- A station holds a module, is "Empty", or is "Not recorded". A new machine's stations start as "Not recorded". One whose module is taken off or given away is "Empty". In an older register or backup, each station without a module is "Not recorded".
- An unrecorded station could hold any of the catalog's types for it, or nothing. A bulletin is open only if it's open whatever they hold, and is "Check on site" if something that they could hold would open it. Its machine is then "Check on site" too. A station on which no bulletin hangs doesn't keep a machine from being "Clear".
- What's found at such a station is recorded as a **finding**. Until then it takes no swap, and a job on its module can't be recorded. A module that's found gets a new tag and no modifications, so record any that it has.
- A machine with no modules on record isn't called clear. If there's nothing to check, it shows "No modules recorded".

**Bulletins and trips**

- A bulletin for **all** serial numbers is open even if the number is unknown, and one whose modules aren't fitted doesn't apply. Either way, the machine stays "Check on site".
- A bulletin prescribes only the work that somebody chose for it. If a swap's module is changed in the form, even back again, "What to do" is left unchosen, and Save is refused until it's chosen. A modification stays a modification, and a new bulletin starts as one.
- Revising a bulletin's kits or instructions doesn't reopen it. Work to be redone needs a new bulletin.
- "The same swap" is the same type out and the same type in, on one machine. Different kits for one swap are all packed, each once. Two modifications each use up their own kit. So do swaps for different replacements, and the trip warns that you may not need both.
- The packing total includes kits for work to check on site, and for **follow-ups**, which are the bulletins that the planned swaps will open. Each has its own column. The forecast covers every serial number that an unread nameplate could show, whatever an unrecorded station could hold, and either choice where two swaps compete for one module.
- The forecast assumes that the planned swaps are all made, with new modules, and then the swaps that those open. So a bulletin that's open only while some of them are made, and others aren't, may have no kit.
- **A machine may get too many follow-ups if one of its swaps hangs on an unrecorded station.** Trying every combination would slow the trip, so from that swap on, each condition of a bulletin is looked at by itself. Recording the station removes that doubt.
- **A machine may also get too many follow-ups if its rival swaps give it more than 2,000 combinations.** It misses none, and its jobs that are "Due" or "Check on site" stay exact. To count them, follow any one course of the visit, and multiply the numbers of replacements wherever swaps compete for a module. Three modules with four replacements each give 64. An unknown serial number multiplies that by the number of stretches that the ranges cut the serial numbers into. Every bulletin's ranges count, even those of one for another model. A machine with no rival swaps never reaches the limit.

**Decisions**

- The customer can **decline** a job that's "Due" or "Check on site", or **put it off until** a day after the day decided, which is today or earlier. The decision names who made it, and may give a reason. It goes on each of the job's outstanding bulletins on that machine, in place of any earlier one. Taking it back clears them all.
- Safety work can't be declined, and can be put off for at most 90 days from the day decided. That goes for the whole job if any of its outstanding bulletins is for safety.
- A decision ends for good if it's taken back, if its bulletin stops being outstanding on that machine, is made more urgent or prescribes other work, or if the machine passes to another customer. "Other work" is another module to work on or another thing to do to it, and not other kits or instructions. A decision stays with the machine, whatever module is fitted, and is still shown after its "until" day.
- Making a decision goes in the history under the day decided, and taking it back under today. One that ends by itself gets no entry.
- A backup is refused if it has a decision that the form would refuse, or one on a bulletin that isn't outstanding. Its day decided may be as late as tomorrow, since it may come from another time zone.
- A decision never closes a bulletin, or changes a machine's answer or its count of open ones. An older register opens with none.

**A trip's date, and what it leaves out**

- A trip is for today, unless a later day is picked, which is kept in its address. It **leaves out** a bulletin that's declined, or put off until after that day, and is worked out as if that bulletin didn't exist on that machine. So a safety bulletin is never left out of a trip 90 days or more after its decision.
- If another bulletin calls for the same swap, the job stays, as sure as the others make it, even if that's only a follow-up. It takes the left-out bulletin's kits too, in the less sure of that bulletin's column and the job's.
- Any other left-out job is listed apart under its machine, and counts only as "Left out". It can still be recorded, or decided again. So every outstanding bulletin is on its site's trip.
- A trip's part and kit numbers are whole at every width from 320 up, and wrap if they have to.
- On paper, a trip also gives each bulletin's instructions, and its serial ranges if the machine's nameplate is unread.
- Every printed sheet has text, and a heading is on the same sheet as the start of what it heads. A job or a machine's block stays whole if it fits on a sheet, which for the first means under "Work on site". A longer one starts where it is, and runs on. A list of kits or parts starts a fresh sheet unless all of it fits on the last.

**The visit report**

- It's for a span of days that includes both ends, and has the machines that are at the site now. Their entries are in order of date, and then as they were recorded. The answers, bulletins and decisions are today's, whatever the span.
- An entry is printed as it was written. So it may name another customer's site that a module came from or went to, or be from before the machine was this customer's.

**Machines with nothing to do**

- A trip and a report gather these into one list, in order of name, in place of their blocks. It ends the trip's "Work on site", and is just above the report's lines to sign. With no such machine there's no list. Every machine at the site appears once, in a block or in the list.
- A trip lists a machine that's "Clear" and has no job. A job that's left out is still a job. A report lists one that's "Clear" and has no entry in the span.
- **A machine whose serial number is unknown, or that has no modules on record, keeps its block on both,** even with no job, entry or outstanding bulletin. "Nothing to do" would clear it, and somebody still has to read its nameplate or record its modules. The sample's Rusk bagger is one.

**Records and forms**

- A machine has ten stations, and every model is drawn alike. A serial number is a whole number, and is unique within its model.
- Two customers may have sites of one name, but one customer may not. Wherever such a site is shown, searched for or chosen, its customer is named too. The history keeps names as they were on the day.
- Saving over another tab's change includes deleting what it has edited or worked on, taking a module from where it has fitted it, and deciding a job that it has decided. Replacing the whole register is refused if another tab has saved anything since the form or the question opened. A modification is still recorded on its module if another tab has moved that, and another tab's decision still ends in any of the usual ways.
- A form asks before Escape, Back or a reload drops what was entered. An untouched form closes without a question, as do Cancel and a successful Save.
- A module that comes off goes to one shared store. Deleting a machine deletes its modules. Nothing else can be deleted while it's in use, so a bulletin that a module carries has to be withdrawn instead.
- Work takes effect in the order that it's recorded, whatever date it's given.

## Limits

- Changing a machine's model isn't logged, though it may open or close bulletins.
- A wrongly entered module is corrected by a swap, once Undo has gone. That's logged as work, and puts the wrong module in the store.
- A report's lines to sign may fall on a sheet of their own.
- With thousands of parts, a long kit is slow to edit.

## Stet's parts

It uses the look, data_table, undo, uploads, icons, dialog, toasts, tabs, menus, tooltips, shortcuts and combobox. It leaves tree_view, since the first screen should show every machine without opening branches, and sortable, since nothing is put in order by hand and a swap needs a date and a preview.
