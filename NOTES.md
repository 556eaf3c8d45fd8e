# Notes

## Open questions
The brief is loose here. Each has the answer that the app gives today.

- **What confirms a near match?** Another counter recounts the shelf and types the registered label exactly. If they type the same odd label as the first counter, the package may be mislabeled or may be another package, so it stays a suggestion. If they type neither, the package is missing.
- **Which count stands when two disagree?** The latest one of that shelf, in full. The earlier ones stay on record, and a result says when one of them had the package.
- **May the register change during a count?** No. A package that arrives meanwhile is registered afterward, and the supervisor can explain a result with a note.
- **May an inventory be closed with discrepancies?** Yes, since a real loss never goes away. An unconfirmed near match is then reported as possibly mistyped.

## Rules that always hold
A **counter** sees the names of the shelves assigned to them, and the labels on their own sheet until they hand it in. A **supervisor** keeps the register, runs inventories, sees every count that's been handed in, and invites counters. An **admin** is a supervisor who also gives out roles. Nobody joins without an invitation.

1. A counter never sees the register, another counter's count or a result. Nothing that the app tells them depends on any of those, not even whether theirs is a recount.
2. Nobody who has been able to see the register counts. A supervisor can't write on a sheet, and can't be made a counter.
3. Only a supervisor changes the register, and never while an inventory is open. Each change is logged, and the log is never rewritten.
4. No two packages have the same label, and every package is on a shelf that exists.
5. One inventory is open at a time, and one counter has a shelf at a time.
6. Only its own counter writes on a sheet. Once it's handed in, nobody changes or removes it.
7. Nobody counts the same shelf twice in one inventory.
8. A near match stays a suggestion until a different counter's recount confirms it. A package is never found or misplaced unless its exact label was typed.
9. One typed label accounts for at most one package, so one slip can't hide two losses.
10. Every registered package ends up in exactly one category: found, misplaced, possibly mistyped or missing. Until its shelf is counted it may be "not counted yet", and an inventory can't be closed while any shelf is uncounted.
11. Once an inventory has ended, its counts, results and notes never change.
