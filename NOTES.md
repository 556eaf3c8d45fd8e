# Notes

## Rules that the owner has decided
- **Are ditto marks in the first column refused?** Yes. Two in one row aren't, which remains a limit.
- **Does an answer to a dispute change which slips are confirmed?** No, those go by the counts alone.
- **What confirms a near match?** Another counter recounts the shelf and types the registered label exactly. If they type the same odd label as the first counter, the package may be mislabeled or may be another package, so it stays a suggestion, which the supervisor may then rule out. If they type neither, the package is missing.
- **Which count stands when two disagree?** The latest one of that shelf, plus the labels that a supervisor has checked as there, less those checked as not there. The earlier ones stay on record, and a result says when one of them had the package.
- **Who may recount?** Only someone who hasn't counted that shelf in this inventory. So a room with two counters gets one recount of each shelf.
- **May the register change during a count?** No. A package that arrives meanwhile is registered afterward, and the supervisor can explain a result with a note.
- **May an inventory be closed with discrepancies?** Yes, since a real loss never goes away. An unconfirmed near match is then reported as possibly mistyped.
- **Can a shelf be renamed?** No.
- **Does the import dialog offer a choice of separator?** No. When it's unclear, the import asks for a row of headings.
- **Are near matches paired to give the most suggestions?** No, the best matches come first.
- **Does the app know people?** No, only accounts. So it can't tell when one person has two.
- **Does a report fix the page's own headings and its dates?** No. Headings and labels such as "Missing" come from the page, and dates are in the reader's time zone.
- **Are reports that ended before their words were saved fixed now?** No.
- **Does a slip stay confirmed after a third count?** It does, as far as disputes go, unless a later count has that label again, or the conditions for a slip, below, no longer hold. So if Ann types EV-1029, Bo EV-1023 and Cy neither, only EV-1023 is in dispute. An explanation still mentions only a slip that the latest count confirms.
- **Does a package rest on a check if a latest count has it on the wrong shelf?** No, since with no checks at all it would be misplaced. That's so even if the wrong shelf's label has been struck off.
- **Does a later inventory that's open or abandoned take away Update the register?** No, only a later one that's closed does. While one is open the list can be read, but nothing can be moved, since the register is locked.
- **What if the shelf where a package was found has since been removed?** The package can't be ticked, and the list says why. It can be once a shelf of that name is added again.

## Rules that always hold
A **counter** sees the names of the shelves assigned to them, and the labels on their own sheet until they hand it in. A **supervisor** keeps the register, runs inventories, sees every count that's been handed in, checks disputes at the shelf, and invites counters. An **admin** is a supervisor who also gives out roles. Nobody joins without an invitation.

1. A counter never sees the register, another counter's count or a result. They get no hint of whether a label is right, and aren't told whether theirs is a recount. Nothing that they're sent depends on a dispute or a check.
2. Nobody who has been able to see the register counts. A supervisor can't write on a sheet, and can't be made a counter.
3. Only a supervisor changes the register, and never while an inventory is open. Each change is logged, and the log is never rewritten.
4. No two packages have the same label, and every package is on a shelf that exists.
5. One inventory is open at a time, and one counter has a shelf at a time.
6. Only its own counter writes on a sheet. Once it's handed in, nobody changes or removes it.
7. Nobody counts the same shelf twice in one inventory.
8. A near match stays a suggestion until a different counter's recount confirms it. It can be ruled out on a shelf only after two counters have handed it in for that shelf, and that can't be undone. A package is never found or misplaced unless its exact label was typed.
9. One typed label accounts for at most one package, so one slip can't hide two losses.
10. Every registered package ends up in exactly one category: found, misplaced, possibly mistyped or missing. Until its shelf is counted it may be "not counted yet", and an inventory can't be closed until every shelf has been handed in, even one with nothing registered.
11. Once an inventory has ended, its counts, results and notes never change, and nor does what its report says: each explanation, name, note, dispute and figure. The wording isn't fixed for those that ended before it was saved.
12. An import's first row never becomes a package or a shelf if its first cell has no digit, 0 to 9. Blank rows above it don't count.
13. A refused import changes nothing in the register, the shelves or the log.
14. An import that succeeds has dropped no cell with something in it, except from a column that it names as left out or whose heading is blank.
15. Nobody signed in changes another person's access without a new log entry.
16. A check adds only a label that a counter handed in for that shelf, and strikes off only one that another count of that shelf lacks. So no supervisor can make a package found that no counter typed there.
17. A check never changes a sheet, and never outlasts a later count of its shelf.
18. A check isn't a count. It never confirms a near match, and isn't a second counter for ruling one out.
19. No explanation says that a counter typed what they didn't, or left out what they typed.
20. Updating the register from an inventory changes only the ticked packages, and only their shelves. All of them move, or none.
21. It moves a package only to the one shelf where that inventory found it, and only from the shelf that its report gives.
22. No imported cell has the separator after a line break, even a heading or one in a column that's left out.
23. Until the inventory ends, a supervisor can check a missing or possibly mistyped package wherever a counter handed in its exact label.

## Other rules that a user would notice
- Labels are the same if they differ only in case, in the kind of dash, or in extra or invisible spaces. They're shown in capitals. Shelves' names are matched in the same way, and shown as they were first typed. Look-alike shelves that the first release saved stay apart until one is emptied and removed.
- Two labels are near if they're at most one slip apart: a wrong, missing or extra character, or two neighbors swapped. Punctuation doesn't count, and nor do O for 0, I or L for 1, Z for 2, S for 5 and B for 8.
- A near match is offered only for a package whose label stands nowhere, once its own shelf is counted. One on that shelf comes first, then the closest, and then the package whose label sorts first. Of two labels that are as good, a package gets the one that fewer packages could use. The order of typing doesn't affect suggestions. In a recount, it can change the confirmed slips and the disputes.
- A missing package's explanation names each typed label that's near it, isn't ruled out for it and is suggested for another package, with the shelf where it was typed and that package. The other package's explanation names the missing one. Each names the first three in label order, and says how many more there are.
- A package that's typed on its own shelf and on another is found, with a remark. The second sighting may be suggested as a slip for another package.
- When a misplaced package's label stands on several shelves, any of those sightings may be suggested for another package, in the usual order of preference, so long as one is left for the misplaced package. Its own result still gives all of those shelves.
- A label that's suggested for a package isn't also listed as unknown.
- A label is ruled out for one package, on one shelf. It may still be suggested for another package, or from another shelf. A ruling that the first release saved names no shelf, and holds on all of them.
- Once a shelf has two counts handed in, a label is in dispute there if an earlier count has it and the latest doesn't, unless a recount has confirmed it as a slip. So is one that only the latest has, if it isn't registered on that shelf. Disputes and confirmed slips go by the counts as handed in, whatever has been checked.
- A registered label can be confirmed as a slip only while the latest handed-in count of its own shelf has it. A label can't be confirmed as a slip for a package if any one count of the shelf where it was typed has both labels, though it may be for another package. Otherwise it's in dispute as any dropped label is, and no explanation calls it a slip.
- Ruling out a near match, or a count of a label's own shelf, can change which labels a recount confirmed as slips. A dispute that has been answered then stays listed, so that its answer can still be seen and changed.
- To check lists the disputes by shelf and then label. A supervisor answers there or on the result concerned, which is the label's own or that of the package it's suggested for. An unanswered dispute changes nothing.
- Any supervisor may change an answer, and each is logged with its label and shelf. Repeating one logs nothing, and leaves it under the name and time that it had.
- A check is refused if the label isn't in dispute on that shelf, if a count of the shelf has been handed in since the supervisor looked, or if the inventory has ended.
- Handing in another count of a shelf ends its checks, and any dispute that remains is unanswered again. Ordering a recount, or taking one back, ends none.
- The explanation of a package or an unknown label gives each standing check of its label, with who made it and the shelf. A package's also gives the check of a label that's suggested for it.
- An explanation never says that someone had or typed "it", but names the label. A report that was saved with the earlier wording keeps it.
- Unanswered disputes don't prevent closing, and the dialog says how many there are. The report and the spreadsheet give every dispute, with its standing answer, who gave it and when. A report with disputes says how many found or misplaced packages would be neither without a check. Inventories that ended before there were checks have no disputes.
- A note never changes a result, and is always in the report. If its label is no longer listed as unknown, as after a recount or a check, it's under Other notes, where it can be edited until the inventory ends.
- A supervisor sees how many labels are on an unfinished sheet, but not which. Taking the shelf back discards them.
- A sheet takes each label once, and holds up to 5,000. A counter reports a duplicate or unreadable label in their remarks.
- On a counter's sheet, whatever is typed or scanned goes to the label's field, even if that doesn't have the focus. It doesn't while a dialog is open, or while the focus is in the bar at the top, such as on Sign out.
- Sharing out deals the shelves in turn, whatever their size.
- Someone who is invited can be given a shelf before they join. A counter who is promoted or disabled can't finish theirs, and it waits to be taken back.
- The log has each invitation, also one sent again, and each withdrawal, change of role, disabling and enabling. The entry has who did it, when, the other person's name and address, and any role given, and never a link or a password. A request that's refused or changes nothing logs nothing.
- Closing is refused if a step of the inventory has been logged since the supervisor looked. An entry about an account doesn't hold it up.
- An invitation is refused if its name is another account's, whether that's invited, active or disabled. Names are matched as shelves' are. An address can be invited again under its own name, and withdrawing an invitation frees its name.
- Whatever the app accepts prints whole in the report and in To check, with nothing overlapping or cut off. A word that's too long for its column, even a label, goes on in the next line.
- An abandoned inventory needs a reason, and its uncounted packages stay "not counted yet".
- The most recently closed inventory has Update the register if its report has misplaced packages, even once they've all been moved. Any other inventory's list and moves are refused.
- That list is in label order, and goes by labels. It gives a package's description as it's now registered, or the report's if the label is no longer registered.
- A package can't be ticked if it was found on several shelves, or if its label is no longer registered on the shelf that the report gives. The list says why, and says so if it's already registered where it was found.
- Confirming needs a tick, and says how many packages moved. Each move has its own log entry, with the label, both shelves and the inventory's title.
- If any ticked package can't be moved, the refusal names each such one. A package that someone else changes meanwhile keeps its tick until it's cleared, so it's never left out unnoticed.
- An import adds new shelves, skips a package that's registered with the same details, and refuses one whose details differ.
- A refused import names one row: the first that can't be read, or if they all can, the first that clashes with the register or with an earlier row. If a row's quotes are at fault, the number is that of its line, which is too high after a cell of several lines.
- Ending an inventory saves it in one change, which has room for about 240,000 packages with short descriptions. Disputes take room too, and 10,000 fit beside that many. Far fewer near matches, about 75,000, can keep an inventory from opening.
- One import has to fit in a request of 2 MB, in which each quote, tab and line break takes two bytes. So a file of 1.8 MB with many quotes is refused. A larger register goes in as several.
- An import guesses whether commas, semicolons, tabs or bars separate its cells. If the guess would leave a tab in the middle of an unquoted first cell, it's tabs.
- If two headings mean the same, such as Shelf and Location, an import reads the first and names the other as left out. A message that names left-out columns stays until it's dismissed.
- Removing a package needs a reason. A shelf can be removed only when it's empty.
