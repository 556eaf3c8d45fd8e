# Evidence Count

Evidence Count is a web app for taking a blind inventory of a court's evidence room. A supervisor keeps the register of packages and their shelves. Counters, who never see the register or each other's counts, type or scan the labels that they find. The app compares the two, and tells misplaced packages and mistyped labels from real losses. It ends with a report for the court's file.

## Running an inventory
You need Stet, and Node 22.15 or later. Start the server in this folder:

    ADMIN_NAME=Dana ADMIN_EMAIL=dana@example.com ADMIN_PASSWORD=choose-a-long-one stet run --watch

1. **Sign in** at http://127.0.0.1:8081 with that address and password. You are Dana, who supervises.

2. **Fill the register.** Under Register, choose Import, and import these rows. The app says "Added 5 packages and 2 shelves."

       Label,Shelf,Description,Case
       EV-1023,A-1,Folding knife,CR-118
       EV-4470,A-1,Wallet,CR-118
       EV-5581,A-1,Ring,CR-204
       EV-6694,A-1,Phone,CR-204
       EV-7702,B-1,Laptop,CR-311

3. **Invite two counters.** Under People, invite Ann (ann@example.com) and then Bo (bo@example.com). The server prints their links in place of mailing them. Open each link in a browser profile of its own, choose a password, and sign in.

4. **Start the inventory.** Under Inventories, give it a title and choose Start counting. Choose Share them out, tick both counters, and deal the shelves out. Ann gets A-1, and Bo gets B-1.

5. **Count.** Each counter opens their shelf, types each label followed by Enter, and hands the shelf in.
   - Ann types `EV-1032` and `EV-6694`.
   - Bo types `EV-7702`, `EV-4470` and `OLD-98`.

6. **Read the results** as Dana, under By package. OLD-98 isn't registered, so it's listed under Unknown.

   | Package | Result | Why |
   |-|-|-|
   | EV-5581 | Missing | It isn't in Ann's count of A-1, or on any other counted shelf. |
   | EV-1023 | Possibly mistyped | Ann typed EV-1032 on A-1. No recount has confirmed the match. |
   | EV-4470 | Misplaced | Bo found it on B-1. |
   | EV-6694 | Found | |
   | EV-7702 | Found | |

7. **Order a recount.** Choose Recount A-1, and send Bo, since nobody counts a shelf twice. He types only `EV-1023`, and hands it in. EV-1023 is now found: "Ann typed EV-1032, and Bo's recount confirmed that it was a slip." EV-6694 is now missing, since the latest count is the one that stands.

8. **Check the dispute.** The two counts disagree on EV-6694, so it's listed under To check. Dana looks at the shelf and answers "It's there", which makes it found again.

9. **Close the inventory.** The dialog gives 3 found, 1 misplaced, 0 possibly mistyped and 1 missing, with 1 unknown label. Under Report, print the result or download it as a spreadsheet. If the wallet is to stay on B-1, choose Update the register and tick it.

NOTES.md has the rules in full, such as which labels are near and which spreadsheets can be imported.

## What's proved, and what's only tested
"Proved" means that the compiler has shown that the server keeps a rule for every input. The proofs are about calls that finish, they trust Stet's store, and they don't cover what an earlier release saved. A label *stands* on a shelf if the latest count has it and no check has struck it off, or if a check has added it since.

These rules are proved:
- **Counters are blind.** No reply to a counting call depends on the packages, notes, checks, reports or log, on anyone else's sheet, or on whether it's a recount. That doesn't hide the shelves' names, the list of inventories or how long a reply takes.
- **A count is its counter's own.** Nobody else writes on a sheet, a supervisor never does, and one that's handed in never changes.
- **Every package has exactly one result.** It's found just when its exact label stands on its own shelf, and misplaced just when that stands only elsewhere.
- **A near match is only a suggestion.** It's for a package whose shelf is counted and whose label stands nowhere. A package is missing only if each near label that stands is ruled out for it or accounts for another package.
- **One typed label accounts for at most one package.** It's unknown just when it's neither registered nor suggested.
- **Ruling out needs two counters** to have handed in the label for that shelf, and is never undone.
- **A check invents nothing.** Only a supervisor checks, and only a label that one count of the shelf has and another lacks. In an open inventory, a registered label that a recount dropped is in dispute, unless its own shelf's latest count has it.
- **Closing needs every shelf to be handed in.** The report has the categories as they then stood, and what's saved as an inventory ends never changes.
- **Only a supervisor changes the register,** and never during an inventory. Updating it from a report moves all the ticked packages or none, each to the one shelf where it was found.
- **An import refuses some misread rows.** Once the text is split into cells, a package's row has nothing beyond the last column, and no cell with the separator after a line break. A first row that isn't known headings is a package only if its first cell has a digit.
- **The log is never rewritten.** It gains an entry when someone changes the register, hands in, checks, notes, rules out, starts or ends an inventory, or changes another's access as a supervisor.

The server checks on every save that labels are unique, that each package's shelf exists, that one counter has a shelf at a time, that a new count is numbered as the latest, and that a supervisor is never made a counter.

Take everything else as only tested. That includes:
- the whole page, with its totals and its printing, and the wording of every explanation, refusal and log entry.
- that a supervisor's calls refuse counters, and that the account calls and the store's own refusals tell them nothing.
- which spellings count as the same label or shelf, which of several near labels a package gets, and which slips a recount confirms.
- splitting a spreadsheet into cells, recognizing its headings, counting its columns, and saving just the rows that were read.
- that a proper request succeeds, such as closing a finished inventory, and that closing is refused if the results have just changed.

To run the proofs and the tests, use `stet prove --thorough` and `stet test --thorough --scripts`. Some tests need Chromium or Python 3. One of them follows the example above.

## Limits

### These can hide a loss
- A slip can give a lost package's label. That package is then misplaced, the one that was meant is missing, and neither result names the other. Look at a misplaced package before you close or move it.
- A confirmed slip may have been a real package that only the earlier counter saw. And if the slip was really the recount's, a lost package is reported as found. Another recount can bring either out.
- A counter who is promoted can settle a dispute over their own count. Promote people between inventories.
- The app knows accounts, and not people. A supervisor could show a counter the register, or invite a second address of their own and count.
- Two ditto marks (`"`) pass for quotes if they're in one row, or if one ends a short row and the other begins the next. The cells after them land in the wrong columns, so a package may go unregistered. Write out what each mark stands for.

### These can lock the register
- An inventory of too large a register can be started, but can't be opened or abandoned, and nothing warns of that. About 240,000 packages fit if their descriptions are short, but not if they're near 200 characters. Back up before you start a very large one.
- Too many near matches, as from barcodes that lack the labels' dash, keep all of an inventory's screens from opening. That takes about 80,000 among 120,000 packages, or under 50,000 among 240,000. Only a direct call to `/_calls/ending/abandon` then ends it, so look at the first shelves' results before counting the rest.
- The link to a shelf's sheet doesn't open if its name has just a dot or two after a slash, such as `Rack 2/.` or `N/../S`. The inventory then has to be abandoned, so avoid such names.

### Counting and results
- A scan doesn't reach the label's field while the focus is in the bar at the top, and on Sign out it signs the counter out. Click the field first.
- Keep counting discards the remarks in the Hand in dialog, so write them last.
- A sheet holds 5,000 labels. Its advice to split the shelf can't be followed during an inventory, so split a larger one beforehand.
- The order in which a recount is typed can change which slips it confirms, and so the explanations and the disputes.
- A hand-in can close a note that's being written, if it moves that package to another page. Search for the package first.
- Update the register ignores what a later, abandoned inventory found, and takes a label that has been reused for the same package. Look before you tick from an old report.
- Inventories that ended before the app saved its wording keep their categories, totals and notes, but a new release can change their explanations, names and shelves' figures. Keep a printed copy.

### Importing
- Some rows are misread with no warning, so look over the register afterward. A last row such as `Total,1` becomes a package, and so do unknown headings with a digit, such as `Column 1`. A row with a different separator from the rest can get a wrong label and shelf.
- A stray separator shifts the cells after it, unless that pushes one past the last column, and an inch mark refuses the import. Put such a cell in double quotes and double the mark, as in `"Pipe, 12"" long"`.
- A cell with the separator after a line break is refused, since ditto marks look the same. Take out the line break.
- Without headings, a list is refused if its first label has no digit, and a properly quoted row can be refused for its quotes. Add a row of headings.
- A report's download is refused only while it has the columns Result, Why and Note. Without one, it would register unknown labels, and keep the apostrophe before a label such as `'000123`. Don't import a report.
- A file in Windows-1252 or UTF-16, or with old Mac line ends, can't be read. Save it as CSV in UTF-8.
- "The request is too large" means that the text is near 2 MB, or less if it has many quotes. Import it in parts.
- After a cell of two lines, a refusal can give too high a row number. Look at the rows above.
- The log says how many packages an import added, but not which. Keep the file.

### Accounts and data
- A disabled admin's invitations still work. Delete them under People.
- When a session ends, its screen is hidden, but can still be read with the browser's developer tools. Sign out of a shared browser.
- Admins can demote or disable each other. The log doesn't have an admin who is added at startup, or a link that's sent by "Forgot your password?".
- Two accounts can share a name if they did under an earlier release, or if one is an admin who was added at startup.
- The data folder isn't encrypted, so keep counters away from it.

## Putting it online
Stet's pages are experimental. For a hosting service, run `stet release --verify --target x86_64-linux-gnu` and then `stet deploy docker`, which adds a Dockerfile and out/backup. Ship everything in out/, and give it these settings. `stet doc DEPLOY BACKUPS` has the rest.
- HOST=0.0.0.0 serves other machines, and PORT is 8080 by default. HOSTS lists the names that people call it by, separated by commas, such as notes.example.com or a router's nas.lan or nas.fritz.box. The server refuses any other, apart from an address or a local name such as localhost.
- STET_BEHIND_PROXY=https says that a proxy in front of it handles TLS. With no proxy, as on a local network, set it to `none`. Passwords and cookies then travel unencrypted.
- DATA is the folder that it saves in, which has to be on a disk that lasts. After the first start, set DATA_THERE=1, so that it won't start empty if that disk is missing. Back it up with `out/backup --from FOLDER --to NEW_FOLDER`, and never with cp.
- ADMIN_EMAIL and ADMIN_PASSWORD add an admin, and ADMIN_NAME is what the log and the reports call them. Use an address that's yours, since its mail can reset the password. If no admin can sign in, a new address adds another.
- SMTP is the mail relay's HOST:PORT, and SMTP_LOGIN is user:password@HOST if it needs a login. MAIL_FROM is the sender's address, and SITE_URL is where a mail's links lead.

## Changing it
AGENTS.md says where things are in the code. The page uses Stet's look, data_table, dialog, toasts, tooltips, uploads, avatar and icons. It leaves out these parts:
- tabs, since an inventory's sections are links with addresses of their own.
- combobox, since counters are few and are all shown with their workloads, and a label's field must never suggest anything.
- diff_view, which compares lines and words, where a near match differs by a character.
- data_table's own tick boxes in Update the register, since they let every row be ticked.
- data_table in the printed report, To check and the log, which are lists to read in order, with no sorting or selecting. To check also has to print whole, and not a page at a time.
