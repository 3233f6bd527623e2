# Reviews

## 8 January 2027, of a53ea91

I read the rules, forms and screens, and drove the built page in Chromium, in English and German. I tried odd serial numbers, ranges, quantities, dates and names; the 90-day limit; moving a modified module; a trip's date across sites; the parts download; the trip's print styles; cut, edited and repeated backups; emptying the register and getting it back; full and unreadable storage; two tabs; opening offline; and up to 1,000 machines and 400 bulletins. I saw no wrong answer from a proved rule.

### Bugs

**1. "Enter serial number" overwrites a number that another tab has just saved.**

- Input: Open the sample's trip to Kempten in two tabs, and click "Enter serial number" for Line 2 wrapper in both. Save 1250 in one. Then save 2650 in the other.
- Right answer: The second is refused, and the machine stays no. 1250. README.md says that an edit is refused if another tab has changed that record since the form opened, and "Edit machine" is.
- What it did: It saved 2650 with no refusal or question. That closed the safety bulletin SB-2304 on Line 2, and the trip went from 5 jobs due and 8 kits to 4 and 6. The machine's history has both numbers.

**2. One machine with rival swaps at many stations freezes its trip for minutes.** It takes an unusually rich catalog, but the page accepts it without a warning.

- Input: Give each of eight stations five types, and a bulletin to swap each type for each later one. That's 80 bulletins, for all serial numbers. Add one machine, no. 1200, with the oldest type at every station, and open its site's trip.
- Right answer: 32 jobs due and 48 follow-ups, within seconds.
- What it did: The tab was still frozen after 200 seconds, when I stopped it. Seven such stations took 33 seconds, and six took 4. Ten stations of four types took 15 seconds, or 49 with an unknown serial number and a range on each bulletin.
- A less regular register meets it too. With 400 random bulletins on 40 types, one old machine with an unknown serial number took 35 seconds. Other random registers, of 100 to 400 bulletins, took under 2.

### For the owner to decide

These look deliberate, or follow from rules in README.md. I tried each, starting from the sample.

1. **Should a machine with an empty station be "Clear"?** Take the Powder bagger's jaws off, and fit nothing. Its safety job and kit leave the trip, and it's listed under "Nothing to do". So is the Butter wrapper once its jaws go to Line 1. Neither trip says that the machine has no jaws.
2. **Should one with unrecorded stations be?** A new VB 500, no. 2900, with only its FU-1 recorded is under "Nothing to do", since no bulletin hangs on the other nine. The trip doesn't say that nobody has looked at them.
3. **Should safety work be put off again and again?** SB-2507 on Line 1 was put off on 11 October until 9 January, and then on 8 January until 8 April. Each decision starts a new 90 days, and the trip shows only the latest.
4. **Should a trip pack for a visit that's only partly done?** Extend SB-2601 to the FW 320 and no. 1240. Line 1 then has two swaps, and no K-4520. Make only the jaw swap, and the mandatory SB-2502 is due, with no kit packed for it.
5. **Is it acceptable that two tabs can lose a save?** With both saving a new customer in the same millisecond, one customer was lost in all 8 tries, and neither tab showed a warning. A person is unlikely to manage that.
6. **What should a tab do when it has unsaved work, and another tab saves?** Fill the storage, add a customer, free the storage, and add another in a second tab. The first tab doesn't catch up. It goes on taking changes, saves none, and advises a backup, which would lack the second tab's customer.
7. **Should the Rusk bagger be under "Nothing to do"?** It has no job, so the ticket's words would list it. It keeps its block, since its serial number is unknown. I think that SPEC.md requires that.

## 8 January 2027, a second review, of 35be0f7

I looked where the first review didn't, in the built page in Chromium. I printed trips and reports to A4, in dark mode too, and read the sheets. I tried widths from 320 to 1,280; a parts list of 308 lines; the keyboard, double clicks, search and the pickers; three time zones and a trip left open overnight; killing the browser just after a save; the other forms in two tabs; correcting earlier entries; and registers with 5,000 parts, or with 800 sites and 10,000 entries. I also made 336 random changes from a trip, with random bulletins and every station recorded. After each, its figures and parts matched a model of my own, and the trip matched a second tab and a reload.

I saw no wrong figure and no lost data, and both bugs are in the layout. The numbers go on from the first review's.

### Bugs

**3. On a tablet, the parts list cuts off long part numbers, so that different parts show the same one.**

- Input: In the sample's catalog, give part 450-0045 the number 6ES7214-1AG40-0XB0, and 450-0400 the number 6ES7214-1AG40-0XB1. Open Kempten's trip in a window 820 wide.
- Right answer: Both numbers in full, since the engineer packs by them. Bought-in parts often have numbers this long.
- What it did: Both rows read "6ES7214-1AG40…", though the columns of figures beside them are mostly blank. They were cut at each width that I tried from 780 to 1,000. They're whole at 768 and at 1,024, and long numbers are whole on paper.

**4. A job that's longer than a sheet puts blank sheets into the printed trip.**

- Input: Give the sample's SB-2304 instructions of 55 short lines, and print Kempten's trip on A4.
- Right answer: The work starts under "Work on site", and no sheet is blank. A blank one looks like work that failed to print.
- What it did: It printed 11 sheets. The first stops at the heading "Work on site", the second is blank, and the fifth has only a ruled line. I saw no text missing.
- The untouched sample has a smaller fault. "Combined parts list" ends sheet 2, and all its rows are on sheet 3. Commit cdbf4be meant to keep them together.

### For the owner to decide

I tried each, starting from the sample.

8. **Should changing a bulletin's module turn its swap into a modification?** Edit SB-2304, press Down and then Up in "Module to work on", and save. The module is SJ-40 as before, but "What to do" has gone back to "Modify it", with no message. The trip then gives the safety job as "Modify SJ-40".
9. **Should the customer sign a sheet with nothing else on it?** Kempten's report for today takes two sheets of A4. The second has only the lines to sign, and the report puts no site, date or sheet number there.
10. **Should changing a machine's model be logged?** Make the Powder bagger a TF 700. Its safety bulletin closes, and the report lists it under "Nothing to do". The page says only "Saved the machine.", and its history stays empty. A changed serial number is logged.
11. **How should a wrongly entered module be corrected, once Undo has gone?** Add a machine with an SJ-45 that's really an SJ-40. Its page offers only a swap. That puts an SJ-45 that never existed in the store, and work that nobody did on the report.
12. **Should a decision or a modification be refused if another tab has overtaken its form,** as an edit or a swap is? Open the decision on Line 2's SB-2609 in two tabs, put it off in one, and decline it in the other. The second replaces the first without a question. Or open "Record" for Line 1's SB-2507, and fit a new hood in another tab. The modification is saved on the old hood, now in the store, and the bulletin stays open.
13. **Will the catalog have thousands of parts?** With 5,000, a kit of 60 lines took 9 seconds to open for editing, 6 to add a line and 6 to cancel. The trip took 2.
