# Notes

## Open question
- **May two names in a dispute change places?** The tidying was to change no answer, and also to stop knowing counters by name. Those clash only if an earlier release let two counters share a name, and both counted a shelf with a third between them. If just the later one typed a label, its dispute said "but not by Bo and Ann". It now gives them in the order that they counted, "Ann and Bo".

## Rules that always hold
A **counter** sees the names of the shelves assigned to them, and the labels on their own sheet until they hand it in. A **supervisor** keeps the register, runs inventories, sees every count that's been handed in, checks disputes at the shelf, and invites counters. An **admin** is a supervisor who also gives out roles. Nobody joins without an invitation.

1. A counter never sees the register, another counter's count or a result. They get no hint of whether a label is right, and aren't told whether theirs is a recount. Nothing that they're sent depends on a dispute or a check.
2. Nobody who has been able to see the register counts. A supervisor can't write on a sheet, and can't be made a counter.
3. Only a supervisor changes the register, and never while an inventory is open.
4. Each change to the register is logged, and so is each change that someone signed in makes to another's access. The log is never rewritten.
5. No two packages have the same label, and every package is on a shelf that exists.
6. One inventory is open at a time, one counter has a shelf at a time, and nobody counts a shelf twice in one inventory.
7. Only its own counter writes on a sheet. Once it's handed in, nobody changes or removes it.
8. Every registered package ends up in exactly one category: found, misplaced, possibly mistyped or missing. Until its shelf is counted it may be "not counted yet", and an inventory can't be closed until every shelf has been handed in, even one with nothing registered.
9. A package is never found or misplaced unless its exact label was typed. One typed label accounts for at most one package, so one slip can't hide two losses.
10. A near match stays a suggestion until a different counter's recount confirms it. It can be ruled out on a shelf only after two counters have handed it in for that shelf, and that can't be undone.
11. A check adds only a label that a counter handed in for that shelf, and strikes off only one that another count of that shelf lacks. So no supervisor can make a package found that no counter typed there.
12. A check isn't a count. It never changes a sheet, confirms a near match, stands in for a second counter, or outlasts a later count of its shelf.
13. Until the inventory ends, a supervisor can check a missing or possibly mistyped package wherever a counter handed in its exact label.
14. No explanation says that a counter typed what they didn't, or left out what they typed.
15. Once an inventory has ended, its counts, results and notes never change, and nor does what its report says: each explanation, name, note, dispute and figure. The wording isn't fixed for those that ended before it was saved.
16. Updating the register from an inventory changes only the ticked packages, and only their shelves. All of them move, or none. Each moves only to the one shelf where that inventory found it, and only from the shelf that its report gives.
17. An import's first row never becomes a package or a shelf if its first cell has no digit, 0 to 9. Blank rows above it don't count.
18. No imported cell has the separator after a line break, even a heading or one in a column that's left out.
19. A refused import changes nothing in the register, the shelves or the log. One that succeeds has dropped no cell with something in it, except from a column that it names as left out or whose heading is blank.

## Other rules that a user would notice

### Labels, shelves and people
- Labels are the same if they differ only in case, in the kind of dash, or in extra or invisible spaces, and are shown in capitals. Shelves' names are matched in the same way, and shown as they were first typed. Look-alike shelves that the first release saved stay apart until one is emptied and removed.
- Removing a package needs a reason. A shelf can't be renamed, and can be removed only when it's empty.
- An invitation is refused if its name is another account's, whether that's invited, active or disabled. Names are matched as shelves' are. An address can be invited again under its own name, and withdrawing an invitation frees its name.
- The log has each invitation, also one sent again, and each withdrawal, change of role, disabling and enabling. The entry has who did it, when, the other person's name and address, and any role given, and never a link or a password. A request that's refused or changes nothing logs nothing.

### Importing
- The headings are Label, Shelf or Location, Description, and Case or Case Number, in any order and whatever their capitals. The first row is headings if it names both the label and the shelf column. Otherwise the columns are label, shelf, description and case number. A row may leave off its last cells, and blank extra cells are ignored.
- Of two headings that mean the same, the first is read. A message names each column with a heading that was left out, and stays until it's dismissed.
- An import guesses whether commas, semicolons, tabs or bars separate its cells. If the guess would leave a tab in the middle of an unquoted first cell, it's tabs. If it leaves a comma, semicolon or bar in the first cell of a first row that isn't headings, the import asks for headings.
- An import adds new shelves, and skips a package that's registered with the same details. It's refused, and its text stays in the dialog, if:
  - a package is registered with other details, or two rows have one label.
  - a later row names both the label and the shelf column, or a row has something beyond the last column.
  - a cell begins with the separator and ends at its line break, as ditto marks in the first column do.
  - its headings include all of Result, Why and Note, as a report's do.
- A refusal is about one row: the first that can't be read, or if they all can, the first that clashes with the register or with an earlier row. For a fault in its quotes the number is that of a line, so after a cell of two lines it can be too high.
- An import has to fit in a request of 2 MB, where each quote, tab and line break takes two bytes. So with many quotes, 1.8 MB is refused.

### Counting
- Sharing out deals the shelves in turn, whatever their size.
- Someone who is invited can be given a shelf before they join. A counter who is promoted or disabled can't finish theirs, and it waits to be taken back.
- A supervisor sees how many labels are on an unfinished sheet, but not which. Taking the shelf back discards them.
- A sheet takes each label once. A counter reports a duplicate or unreadable label in their remarks.
- On a sheet, what's typed or scanned goes to the label's field, even if that doesn't have the focus. It doesn't while a dialog is open, or while the focus is in the bar at the top, such as on Sign out.
- What *stands* for a shelf is its latest count, plus the labels checked as there, less those checked as not there. The earlier counts stay on record, and a result says when one of them had the package.

### Near matches
- Two labels are near if they're at most one slip apart: a wrong, missing or extra character, or two neighbors swapped. Punctuation doesn't count, and nor do O for 0, I or L for 1, Z for 2, S for 5 and B for 8.
- A near match is suggested only for a package whose label stands nowhere, once its own shelf is counted. One on that shelf comes first, then the closest, and then the package whose label sorts first, even if another pairing would give more suggestions. Of two labels that are as good, a package gets the one that fewer packages could use. The order of typing doesn't affect that.
- A package that's typed on its own shelf and on another is found, with a remark.
- A registered label may be suggested from any shelf but its own, so long as a misplaced package is left one sighting. Its own package's result still gives all of those shelves. A label that's suggested isn't also listed as unknown.
- A missing package's explanation names each near label that isn't ruled out for it and is suggested for another package, with its shelf and that package. The other package's explanation names the missing one. Each names the first three in label order, and says how many more there are.
- If a recount repeats the odd label, it stays a suggestion, which the supervisor may then rule out. A ruling is for one package, on one shelf, so the label may still be suggested for another package or from another shelf. A ruling that the first release saved holds on all shelves.

### Slips, disputes and checks
- A recount confirms a dropped label as a slip by having a near registered label in its place. It doesn't if that match is ruled out, if any one count of the shelf has both labels, or if the dropped label is registered and its own shelf's latest count lacks it. Slips and disputes go by the counts as they were handed in, even after an answer. The order in which a recount was typed can change both.
- An explanation gives only a slip that the latest count confirms. For disputes, one that an earlier recount confirms will do, unless a later count has that label again. So if Ann types EV-1029, Bo EV-1023 and Cy neither, only EV-1023 is in dispute.
- A label is in dispute on a shelf if an earlier count has it and the latest doesn't, unless it's a confirmed slip. So is one that only the latest of several counts has, if it isn't registered on that shelf. An answered dispute stays listed, even if a ruling or another shelf's count then makes its label a slip.
- To check lists the disputes by shelf and then label. A supervisor answers there or on the result concerned, which is the label's own or that of the package it's suggested for. An unanswered dispute changes nothing.
- Any supervisor may change an answer, and each is logged with its label and shelf. Repeating one logs nothing, and leaves it under the name and time that it had. An answer is refused if the label isn't in dispute on that shelf, or if the shelf has been counted since the supervisor looked.
- Handing in another count of a shelf leaves its remaining disputes unanswered again. Ordering a recount, or taking one back, doesn't.
- The explanation of a package or an unknown label gives each standing check of its label, with who made it and the shelf. A package's also gives the check of a label that's suggested for it. It never says that someone had or typed "it", but names the label.

### Ending, and the report
- An inventory may be closed with discrepancies, and with unanswered disputes, which the dialog counts. Closing is refused if a step of the inventory has been logged since the supervisor looked. An entry about an account doesn't hold it up.
- An abandoned inventory needs a reason, and its uncounted packages stay "not counted yet".
- The report and its spreadsheet give every dispute, with its standing answer, who gave it and when. In the spreadsheet each is a row after the others, with the shelf where it's disputed and the Result "Dispute: There", "Dispute: Not there" or "Dispute: Unanswered". Inventories that ended before there were checks have no disputes.
- A report with disputes says how many packages rest on a check. Those are found or misplaced, though no shelf's latest count had their label as it was handed in.
- A note never changes a result, and is always in the report. If its label is no longer listed as unknown, it's under Other notes, where it can be edited until the inventory ends.
- A report's headings, such as "Missing", come from the page and aren't saved with it. Its dates are in the reader's time zone.
- Whatever the app accepts prints whole in the report and in To check. A word that's too long for its column, even a label, goes on in the next line.
- Ending an inventory has room for about 240,000 packages with short descriptions, and 10,000 disputes beside them. Far fewer near matches can keep it from opening, as README.md's limits say.

### Updating the register
- Only the most recently closed inventory has Update the register, and only if its report has misplaced packages, even once they've all been moved. While a later inventory is open, the list can be read but nothing can be moved.
- The list is in label order, and goes by labels. It gives a package's description as it's now registered, or the report's if the label is no longer registered.
- A package can't be ticked if it was found on several shelves, if its label is no longer registered on the shelf that the report gives, or if the shelf where it was found has been removed and not added again. The list says why, and says so if it's already registered where it was found.
- Confirming needs a tick, and says how many packages moved. Each move has its own log entry, with the label, both shelves and the inventory's title.
- If any ticked package can't be moved, the refusal names each such one. A package that someone else changes meanwhile keeps its tick until it's cleared, so it's never left out unnoticed.
