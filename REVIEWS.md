# Reviews

## 2027-01-09, at 0b3e283

### What I tried
- **The built server:** near matches, recounts, checks and rulings on labels in a numbered series; some twenty odd imports; a stranger and a counter on supervisors' calls; invitations above one's rank; four supervisors making the same move at once, and then a kill and a restart; and registers of 40,000 to 600,000 packages.
- **The page, in scenes and in Chromium:** scanning with the focus in several places, or offline; removing a label and scanning it again on a bad network; a lost reply to a move; an edit or a note that's overtaken by someone else's change; 151 rows to move, also on a phone; and the printed report.

Updating the register did what its ticket asks. I found no way for a counter to see the register or another's count.

### Bugs, worst first
1. **Two ditto marks in an import lose a package, with no warning.** Paste these rows, with tabs between the cells:

       EV-1  A-1  Knife  CR-1
       EV-2  A-1  "      CR-1
       EV-3  A-1  "      CR-1
       EV-4  A-1  Ring   CR-2

   It should register four packages, or refuse and name a row, since a package that isn't registered can never be reported missing. It says "Added 3 packages." EV-3 isn't registered, and EV-2's description is `CR-1`, a line break, `EV-3`, a tab and `A-1`.

2. **A near match on a package's own shelf is passed over for one on another shelf.** Register EV-1023 on A-1, EV-1024 on B-1 and EV-7700 on C-1. Ann hands in nothing for A-1, Bo EV-1023 for B-1, and Cy EV-7700 and EV-1023 for C-1. So EV-1023 is on C-1, and Bo mistyped EV-1024.

   EV-1024's suggestion should be Bo's label on B-1, since NOTES.md says that one on the package's own shelf comes first. It says "Cy typed EV-1023 on C-1", and offers Recount C-1. If Ann's recount repeats Cy's and the supervisor rules that label out, EV-1024 is Missing, and its explanation never mentions Bo's label. With the names B-1 and C-1 exchanged, the suggestion is the right one.

3. **The order in which a recount is typed changes the explanations and the disputes.** NOTES.md says that the order of typing never matters, so each pair below should give one answer.
   - Register EV-1023 and EV-1024 on A-1. Ann hands in EV-1029, which is suggested for EV-1023, and Bo's recount has both packages. If he types EV-1023 first, its explanation is "Ann typed EV-1029, and Bo's recount confirmed that it was a slip." If he types EV-1024 first, that sentence is under EV-1024, and EV-1023 has none.
   - Register EV-100, EV-119 and EV-318 on A-1. Ann hands in EV-109, EV-118 and EV-338. If Bo's recount is EV-100, EV-119, EV-318, there's no dispute. If it's EV-119, EV-100, EV-318, then EV-118 is in dispute.

4. **A long label is overprinted in the printed report.** Register `2026-CR-000123-EXHIBIT-0007-BAG-A`, which has 33 of the 40 characters allowed, and leave it out of its shelf's count. Show the report with its print styles at 750 pixels, about a page's width. The court's copy has to say legibly which package is missing. The label's last seven characters and "Registered on" are drawn on top of each other. A label of 25 characters just fits.

5. **A large inventory with many near matches can't be opened.** Register EV-000000 to EV-119999, 100 to a shelf, which is half of what NOTES.md makes room for. Hand in shelf after shelf with the dash left out, as from barcodes that lack it. Those packages should be possibly mistyped, and are up to 70,000 labels. At 75,000, `overview/of` and `results/of` both answer 507, "this needs more than a request's memory limit". Every screen of the inventory needs the first, and Abandon is on those screens, though the call itself still works.

6. **A scan can sign the counter out.** On a sheet, press Shift+Tab twice from the label's field, which puts the focus on Sign out, and scan EV-12. NOTES.md says that a scan goes to the label's field wherever the focus is, unless a dialog is open. The counter is signed out, and the label isn't saved.

7. **A refused import can name the wrong row.** Import `Label,Shelf,Description`, then `EV-18,A-1,"two` and `lines"` on two lines, and then `EV-19,A-1,"x"y`. That's the spreadsheet's row 3, and is called that if it lacks a shelf. The refusal says "Row 4: It can't be read".

### For the owner to decide
These keep to the rules as written, or fall in a gap that's already named, but could hurt.

- **A recount can "confirm" that a real package was a slip, and no check can undo that.** EV-1023 is registered on A-1 and EV-1024 on B-1, and both are on A-1. Ann sees only EV-1024 there, and Bo only EV-1023. EV-1024 is then Missing, and isn't under To check. A supervisor who finds it on A-1 is told "EV-1024 isn't in dispute on A-1", so only a third counter can put it right. The same happens when the slip is in the recount, even once a check has struck that slip off.
- **A slip that gives a lost package's label hides that loss, with no hint.** EV-1023 is gone from A-1, and Bo types EV-1023 for EV-1024 on B-1. EV-1023 is Misplaced and EV-1024 is Missing, and neither explanation names the other. Update the register then offers to move the lost package to B-1.
- **A register that's too large can be locked for good.** With 240,000 packages and descriptions of 197 characters, or 600,000 with short ones, the imports succeed and an inventory starts. Its overview then answers 507 and abandoning it 413, and the register can't be changed. I restarted the first, which didn't help. Nothing warns of the limit beforehand.
- **Update the register can act on old news.** Spring finds two of A-1's packages on B-1. A later inventory finds them back on A-1, and is abandoned. Spring's list still offers both with no remark, and moves them. It does so even if one has been removed, and its label given to another package on A-1.
- **A pasted inch mark refuses the whole import.** `Pipe, 12" long` between tabs gets "an unquoted cell contains a quote", and neither that message nor README.md says how to write it.
- **Some rows that aren't packages are imported with no warning.** Besides the two cases that README.md gives, which I confirmed, a last row `Total,1` becomes the package TOTAL on a new shelf, 1. Below a row with commas, one with tabs whose description is `Cash, keys` becomes the package `EV-25 A-1 CASH` on a new shelf, keys.
