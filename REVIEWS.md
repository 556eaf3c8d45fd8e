# Reviews

## 2027-01-09, at 0b3e283

### What I tried
- **The built server:** near matches, recounts, checks and rulings on labels in a numbered series; some twenty odd imports; a stranger and a counter on supervisors' calls; invitations above one's rank; four supervisors making the same move at once, and then a kill and a restart; and registers of 40,000 to 600,000 packages.
- **The page, in scenes and in Chromium:** scanning with the focus in several places, or offline; removing a label and scanning it again on a bad network; a lost reply to a move; an edit or a note that's overtaken by someone else's change; 151 rows to move, also on a phone; and the printed report.

Updating the register did what its ticket asks. I found no way for a counter to see the register or another's count.

### Bugs, worst first
1. **Two ditto marks in an import lose a package, with no warning.** Paste these rows, with tabs between the cells:

       EV-1  A-1  Knife  CR-1
       EV-2  A-1  "      CR-1
       EV-3  A-1  "      CR-1
       EV-4  A-1  Ring   CR-2

   It should register four packages, or refuse and name a row, since a package that isn't registered can never be reported missing. It says "Added 3 packages." EV-3 isn't registered, and EV-2's description is `CR-1`, a line break, `EV-3`, a tab and `A-1`.

2. **A near match on a package's own shelf is passed over for one on another shelf.** Register EV-1023 on A-1, EV-1024 on B-1 and EV-7700 on C-1. Ann hands in nothing for A-1, Bo EV-1023 for B-1, and Cy EV-7700 and EV-1023 for C-1. So EV-1023 is on C-1, and Bo mistyped EV-1024.

   EV-1024's suggestion should be Bo's label on B-1, since NOTES.md says that one on the package's own shelf comes first. It says "Cy typed EV-1023 on C-1", and offers Recount C-1. If Ann's recount repeats Cy's and the supervisor rules that label out, EV-1024 is Missing, and its explanation never mentions Bo's label. With the names B-1 and C-1 exchanged, the suggestion is the right one.

3. **The order in which a recount is typed changes the explanations and the disputes.** NOTES.md says that the order of typing never matters, so each pair below should give one answer.
   - Register EV-1023 and EV-1024 on A-1. Ann hands in EV-1029, which is suggested for EV-1023, and Bo's recount has both packages. If he types EV-1023 first, its explanation is "Ann typed EV-1029, and Bo's recount confirmed that it was a slip." If he types EV-1024 first, that sentence is under EV-1024, and EV-1023 has none.
   - Register EV-100, EV-119 and EV-318 on A-1. Ann hands in EV-109, EV-118 and EV-338. If Bo's recount is EV-100, EV-119, EV-318, there's no dispute. If it's EV-119, EV-100, EV-318, then EV-118 is in dispute.

4. **A long label is overprinted in the printed report.** Register `2026-CR-000123-EXHIBIT-0007-BAG-A`, which has 33 of the 40 characters allowed, and leave it out of its shelf's count. Show the report with its print styles at 750 pixels, about a page's width. The court's copy has to say legibly which package is missing. The label's last seven characters and "Registered on" are drawn on top of each other. A label of 25 characters just fits.

5. **A large inventory with many near matches can't be opened.** Register EV-000000 to EV-119999, 100 to a shelf, which is half of what NOTES.md makes room for. Hand in shelf after shelf with the dash left out, as from barcodes that lack it. Those packages should be possibly mistyped, and are up to 70,000 labels. At 75,000, `overview/of` and `results/of` both answer 507, "this needs more than a request's memory limit". Every screen of the inventory needs the first, and Abandon is on those screens, though the call itself still works.

6. **A scan can sign the counter out.** On a sheet, press Shift+Tab twice from the label's field, which puts the focus on Sign out, and scan EV-12. NOTES.md says that a scan goes to the label's field wherever the focus is, unless a dialog is open. The counter is signed out, and the label isn't saved.

7. **A refused import can name the wrong row.** Import `Label,Shelf,Description`, then `EV-18,A-1,"two` and `lines"` on two lines, and then `EV-19,A-1,"x"y`. That's the spreadsheet's row 3, and is called that if it lacks a shelf. The refusal says "Row 4: It can't be read".

### For the owner to decide
These keep to the rules as written, or fall in a gap that's already named, but could hurt.

- **A recount can "confirm" that a real package was a slip, and no check can undo that.** EV-1023 is registered on A-1 and EV-1024 on B-1, and both are on A-1. Ann sees only EV-1024 there, and Bo only EV-1023. EV-1024 is then Missing, and isn't under To check. A supervisor who finds it on A-1 is told "EV-1024 isn't in dispute on A-1", so only a third counter can put it right. The same happens when the slip is in the recount, even once a check has struck that slip off.
- **A slip that gives a lost package's label hides that loss, with no hint.** EV-1023 is gone from A-1, and Bo types EV-1023 for EV-1024 on B-1. EV-1023 is Misplaced and EV-1024 is Missing, and neither explanation names the other. Update the register then offers to move the lost package to B-1.
- **A register that's too large can be locked for good.** With 240,000 packages and descriptions of 197 characters, or 600,000 with short ones, the imports succeed and an inventory starts. Its overview then answers 507 and abandoning it 413, and the register can't be changed. I restarted the first, which didn't help. Nothing warns of the limit beforehand.
- **Update the register can act on old news.** Spring finds two of A-1's packages on B-1. A later inventory finds them back on A-1, and is abandoned. Spring's list still offers both with no remark, and moves them. It does so even if one has been removed, and its label given to another package on A-1.
- **A pasted inch mark refuses the whole import.** `Pipe, 12" long` between tabs gets "an unquoted cell contains a quote", and neither that message nor README.md says how to write it.
- **Some rows that aren't packages are imported with no warning.** Besides the two cases that README.md gives, which I confirmed, a last row `Total,1` becomes the package TOTAL on a new shelf, 1. Below a row with commas, one with tabs whose description is `Cash, keys` becomes the package `EV-25 A-1 CASH` on a new shelf, keys.

## 2027-01-09, second review, at bc10b2f

The code is the same as above, so those findings still stand, and aren't repeated here.

### What I tried
All of it was with the built server, and the page in Chromium.
- **Accounts:** inviting again, withdrawing, disabling, two admins demoting each other at once, and a mail relay that's down across a restart.
- **Shared browsers:** Back after signing out, a second tab, signing out offline, a session that ends under an open dialog, and what a counter's page is sent when a check is made.
- **Screens:** confirmations that someone else overtakes, double clicks, jumping between two sheets, scanning across a restart, a sheet of 5,000 labels, some twenty odd shelf names, and printing to PDF.
- **Files:** other encodings and line ends, the app's own spreadsheet, and 4,000 generated imports that are quoted as a spreadsheet would. None of those 4,000 was misread.
- **Saved data:** upgrading from 4b06da9 and 82481e3 with an inventory open, a kill while counters type, and a data file cut short. Nothing was lost, and the short file was refused.
- **Size:** 240,000 packages counted in full and closed, and 10,000 shelves. No screen took over six seconds, and scans weren't held up by a supervisor's open page.

I found no wrong category, and no call that gives a counter the register or another's count.

### Bugs, worst first
1. **Importing the app's own spreadsheet registers packages that don't exist.** Register `000123`, `26-0412` and `EV-1023` on A-1, count them, and close the inventory. Choose Download CSV, and open that file under Import, as someone might to restore a removed package or fill a new server.

   All three should be skipped as already registered, as NOTES.md says, or the file refused. Only EV-1023 is skipped. The others are added again as `'000123` and `'26-0412`, with an apostrophe, and the next inventory reports those as Missing. An unknown label's row becomes a package too. The message warns only of the columns that it left out.

2. **A counter's hand-in can close the note that a supervisor is writing.** Register EV-101 to EV-125 on A-1 and ZX-9000 on B-1. Bo hands in B-1 without ZX-9000. Under By package, begin a note on ZX-9000. Meanwhile Ann hands in nothing for A-1, which moves ZX-9000 to the second page.

   The dialog should stay, since nothing about ZX-9000 has changed, and shelves are handed in all day. It vanishes, and the note isn't saved. A notice quotes the text so far, but what's typed after that is lost, and the note is blank when it's opened again.

3. **A shelf can be given a name under which it can't be counted.** Add the shelf `Rack 2/.`, or `A/..` or `N/../S`, start an inventory, and assign it. The name should be refused, as one that starts with a dot is, or else its sheet should open. Clicking it under Your shelves does nothing, apart from an error in the browser's console. Closing needs that shelf and the register is locked, so unless the counter types the sheet's address by hand, the inventory has to be abandoned.

4. **A correctly quoted row is refused for its quotes.** Import `EV-4,A-1,"Cash, keys",CR-1; CR-2; CR-3; CR-4` with no headings. It should be read, or the import should ask for headings, as README.md says it does when the separator is unclear. It says "Row 1: It can't be read, since an unquoted cell contains a quote", which isn't so. With headings the same row goes in. `EV-1;A-1;"Pipe 12"", rope, tape, gloves"` gets the same refusal.

5. **An import well under 2 MB is refused as too large.** NOTES.md says that one takes up to 2 MB of text. 38,298 rows like `"BG-100000","A-1","Folding knife","CR-26-118"`, with Windows line ends, are 1,800,006 bytes. The answer is "the request is too large". The dialog shows just those words for a file that's too large, with no limit and no advice to split it.

6. **A long word in a description is printed over the explanation.** Give a missing package the description `SHA256:` followed by a hash of 64 digits, and print the report to PDF. Both should be legible, but the hash runs across the page and through the explanation's second line. This is like bug 4 above, but for descriptions.

### For the owner to decide
- **A label can be "confirmed" as a slip even though a counter saw both packages.** EV-1023 is registered on A-1 and EV-1029 on B-1, and both are on A-1. Ann hands in both, Bo only EV-1029, and Cy only EV-1023. EV-1029 is Missing, though two counters had it, and a check is refused since it "isn't in dispute". If it isn't registered, it's neither unknown nor in dispute. So a third count doesn't always close the first gap above.
- **A counter who is promoted can settle their own dispute.** Ann hands in EV-1023, and Bo's recount lacks it. Made a supervisor, Ann answers "It's there", and it's Found on her word alone. The explanation does name her both times.
- **A disabled admin's invitations still work.** Eve invites a second address of hers as an admin, and is then disabled. The link still makes her an admin, unless someone notices the invitation under People and deletes it.
- **When a session ends, its screen is hidden but not emptied.** Disable a supervisor who has the register open. The page asks for a sign-in, but the rows on that screen can still be read with the browser's developer tools, by whoever uses it next. Signing out does clear the page.
- **Keep counting discards a counter's remarks.** Write "Two packages have EV-1024" in the Hand in dialog, go back to scan one more label, and open it again. The remarks are blank, with no notice, and they're the only place to report a duplicate.
- **Some files that spreadsheets save can't be opened.** A CSV in Windows-1252 with one `é`, or in UTF-16, gets "That file can't be read as text", and nothing says to save it as UTF-8. One with old Mac line ends gets "a CR isn't followed by an LF".
- **The log doesn't say what an import added.** Its entry is "Imported 3 packages into the register", with no labels or new shelves. So it can't show when, or by whom, an imported package was registered.
- **A full sheet's advice can't be followed.** At 5,000 labels it says "Ask your supervisor to split this shelf", but no shelf can be added until the inventory has ended.
