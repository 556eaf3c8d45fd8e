# Evidence Count

Blind inventories of a court's evidence room. A supervisor keeps the register and assigns shelves. Counters, who never see the register, type or scan the labels that they find. The app sorts every package into found, misplaced, possibly mistyped or missing, and lists unknown labels apart. The supervisor orders recounts, settles what two counts disagree on by a check at the shelf, and closes the inventory with a report to print or download. Misplaced packages can then be moved in the register at one go. NOTES.md has the rules.

## Starting it
You need Stet, and Node 22.15 or later.

    ADMIN_NAME="Dana Ortiz" ADMIN_EMAIL=dana@example.com ADMIN_PASSWORD=choose-a-long-one stet run --watch

Sign in at http://127.0.0.1:8081. The server starts without those settings too, but nobody can join uninvited, so it needs them once. Then:

1. Under Register, import a spreadsheet, or paste a few rows such as `EV-26-0412,A-1,Folding knife,CR-26-118`.
2. Under People, invite two counters. `stet run` prints their links in place of mailing them. Open each in another browser profile.
3. Start an inventory, and share out the shelves.

To check it, run `stet prove --thorough` and `stet test --thorough --scripts`. One script needs Python 3, and some tests need Chromium.

## Importing a spreadsheet
The app knows the headings Label, Shelf or Location, Description, and Case or Case Number, in any order and whatever their capitals. The first row that isn't blank decides how the spreadsheet is read:
- If it names both the label and the shelf column, it's the headings. The import's message then names each column that it left out, apart from those with a blank heading.
- Otherwise it's a package if its first cell has a digit, 0 to 9. The columns are then label, shelf, description and case number.
- Otherwise nothing is imported, and the text stays in the dialog to be corrected.

Headings are also needed if the separator is unclear, which is when the best guess leaves a different one (a comma, semicolon or bar) in the first cell.

The rule for the first row has two limits. Unknown headings with a digit in the first cell, such as `Column 1,Column 2`, still pass for a package. And a list whose first label has no digit, such as SAFE, needs headings.

Nothing is imported if a later row names both the label and the shelf column, as when two lists are joined, or if any row has something beyond the heading row's last cell, or beyond the fourth when there are no headings. Blank extra cells are ignored, and a row may leave off its last cells. So a stray separator that pushes nothing past the end can't be noticed: `EV-2,A-1,Knife, 8 in` gets the case number `8 in`. Put such a cell in double quotes, with no spaces outside them.

Two ditto marks (`"`) look like the quotes around a cell of several lines, which would swallow the rows between them. So nothing is imported if any cell, even in a column that's left out, has the separator somewhere after a line break. That refuses some honest cells too, such as a description in a CSV file with a comma on its second line. Ditto marks in the first column make a cell that begins with the separator and ends at its line break, which is refused as well. Replace each ditto mark with what it stands for, or take out the line break.

Two ditto marks can still pass for quotes if they're in one row, or if one ends a short row and the other begins the next. The cells after them are then read in the wrong columns.

An inventory's Download CSV isn't a register, so nothing is imported if the headings include all of Result, Why and Note. Without those headings, labels are imported as written. A report with one of those columns removed would register its unknown labels, and would keep the apostrophe that the download puts before a label such as `'000123`.

## Settling disputes
When a recount disagrees with an earlier count, the labels concerned are listed under To check. Print the list, look at the shelves, and answer "It's there" or "It isn't there", on the list or on the result. The shelf's latest count then stands with those changes, until another count of it is handed in.

A label isn't listed if a recount has confirmed it as a slip, by having a near registered label in its place. That never happens if one count of the shelf has both labels, or if the label is registered and its own shelf's latest count lacks it. A confirmed slip can still hide a real package that only the earlier counter saw, when that counter also overlooked its neighbor. It may be one that isn't registered, which is then not listed as unknown. Or its label may be on its own shelf's count too, by another slip or on a second package, so that it's reported as found there. And if the slip was really the recount's, a lost package is reported as found. Another recount of the shelf can bring any of these out.

The spreadsheet has a row for each dispute, after the others. Its Shelf is where the label is disputed, and its Result is "Dispute: There", "Dispute: Not there" or "Dispute: Unanswered".

## Updating the register
If the most recently closed inventory has misplaced packages, it has a button, Update the register. Tick the ones that stay where they were found, and confirm. Each is then registered on that shelf, with a log entry of its own, and the report stays as it was. The rest can be moved later, until another inventory is closed. Nothing can be moved while one is open.

## What a report fixes
Closing or abandoning an inventory saves its results word for word: each category, explanation, name, note, dispute and shelf's figures. Its screens, report and spreadsheet are drawn from those from then on, whatever a later release would work out. The page adds only its fixed headings and labels, such as "Missing" and "Registered on", and shows dates as the reader's browser does.

The wording isn't fixed for inventories that ended before the app saved it. They keep their categories, totals and notes, but their explanations, names and shelves' figures are worked out when they're opened, so a new release can change those. Inventories that ended before there were checks have no disputes.

## What's proved, and what's tested
"Proved" means that the compiler has shown that the server keeps the rule for every input. "Checked on every save" means that the server refuses any change that would break the rule.

These limits apply throughout:
- The proofs are about calls that finish. In a very large room, a call can run out of memory instead.
- They trust Stet's store, and don't cover what an earlier release saved. That an inventory which ended under one still opens was tried by hand.
- Which spellings count as the same label or the same shelf is only tested.
- So is all wording: what an explanation, a refusal or a log entry says.

### Counting
| Rule | How it's checked |
|-|-|
| Nothing that a counter is sent depends on the packages, notes, checks, reports or log, on anyone else's sheet, or on whether theirs is a recount | Proved for the replies and refusals of all five counting calls, in any order (src/blindness.stet). The proof doesn't hide the shelves' names, the list of inventories or how long a reply takes. It's only tested that a supervisor's calls refuse counters, and that the account calls and the store's own refusals tell them nothing |
| A sheet takes any label once, up to 5,000 labels | Proved for adding a label. Removing one, that handing in keeps just the labels on the sheet, and that the counter can't see them afterward, are only tested |
| Only its own counter writes on a sheet, a supervisor never does, and one that's handed in never changes | Proved |
| A recount is by a different counter | Follows from the rule above, since a counter has just one sheet for a shelf |
| A supervisor can't see which labels are on an unfinished sheet | Tested |

### Results
A label *stands* on a shelf if the shelf's latest handed-in count has it and no check has struck it off, or if a check has added it since that count.

| Rule | How it's checked |
|-|-|
| The results compare the whole register with the labels that stand, so no check outlasts a later count | Proved, going by the number that each count of a shelf is given. That a new count gets the highest number is checked on every save |
| Every registered package has exactly one category, and the totals add up to the register | Proved for the list of results that the server sends or saves, and for the function that adds up a list. That the totals on a screen are the right ones, for the room and for each shelf, is only tested |
| A package is found just when its exact label stands on its own shelf, and misplaced just when it stands only elsewhere. A near match is never enough | Proved |
| A package is possibly mistyped only if its shelf is counted, its label stands nowhere, and the label suggested for it stands, is near and isn't ruled out | Proved, with "near" as NOTES.md has it. Which of several near labels a package gets, which of several packages gets a label, and that the order of typing doesn't affect those choices, are only tested |
| A package is missing only if every near label that stands is ruled out for it or accounts for another package | Proved. A label accounts for another package if it's suggested for it, or is its exact label on its own shelf, or is the only sighting that's left for a misplaced one |
| A label that stands accounts for at most one package, and is unknown just when it's neither registered nor suggested | Proved. A label that's typed on two shelves counts as two, and a misplaced package always keeps one that isn't suggested |
| When a label is suggested for one package and is also near a missing one, each result names the other, unless the label is ruled out for the missing one | Finding just those pairs is proved. Naming them in the results, in order and up to three, is only tested |
| A near match is ruled out only on a shelf where two counters have handed it in, and that's never undone | Proved. That it has to be the current suggestion, and that a supervisor can then rule it out, are only tested |

### Disputes and checks
| Rule | How it's checked |
|-|-|
| Whatever is checked, a package is found, misplaced or possibly mistyped only by a label that a counter handed in for that shelf | Proved |
| Only a supervisor checks, in an open inventory, and only a label that one count of the shelf has and another lacks. A check never changes a sheet | Proved |
| An answer is refused if the shelf has been counted since the supervisor looked | Proved, going by the page's word for which count they saw |
| The disputes are just those that NOTES.md describes, and each of them, but no other label, can be answered | Picking a shelf's disputed labels is proved, once it's known which slips a recount has confirmed. Finding those slips, apart from the next two rules, the list's order, saving the answer that was given, and that repeating it logs nothing, are only tested |
| A registered label that a recount dropped is in dispute on that shelf, unless its own shelf's latest count has it | Proved, for the results of an open inventory and for the list that an answer is looked up in. That a missing or possibly mistyped package can then be checked wherever its label was handed in, even if a check has struck it off, is only tested |
| A label isn't confirmed as a slip for a package if one count has both, or if it's registered and its own shelf's latest count lacks it | Proved for the function that pairs slips, going by what it's told of the shelves' counts. That it's told the truth for an explanation, and that an explanation calls no other label a slip, are only tested |
| An explanation gives each standing check of its label, and is true to what was typed. The report gives every dispute, and how many packages rest on a check | Tested |

### Ending an inventory
| Rule | How it's checked |
|-|-|
| An inventory starts only when none is open. Once it has ended, its sheets, checks, notes and saved results never change | Proved |
| Closing needs every shelf to be handed in, even one with nothing registered | Proved. That a finished inventory can be closed is only tested |
| Closing is refused if a step of the inventory has been logged since the supervisor looked | Tested |
| A report is saved only as its inventory ends, and has the categories, suggestions and unknown labels as they then stood | Proved. As it's saved, separate code also checks that every package is there, and compares each category and suggestion with the sheets and the checks |
| An inventory's explanations, names, disputes and figures are saved as it ends, never change, and are what the server sends as its results and totals from then on | Proved. That they're right when they're saved is only tested, and so are the names in the list of inventories and in a shelf's counts |
| Every note is in the report and its spreadsheet | Tested |

### The register
| Rule | How it's checked |
|-|-|
| Only a supervisor changes the register, and never during an inventory | Proved |
| Labels are unique, and each package's shelf exists | Checked on every save |
| Updating the register changes only ticked packages, and only their shelves. All of them move, or none, and the log gains as many entries as there were moves | Proved for the call that moves them, and so is the number that it says were moved. That the page sends just what's ticked, and that a refusal names the packages, are only tested |
| It moves only a package that the most recently closed inventory reports as misplaced and found on one shelf. The move is to that shelf, and from the one that the report gives | Proved for that call. It knows a package by its label and a shelf by its name, so one that's removed and added again counts as the same. That such a package can be moved, which inventory has the button, and the list with its reasons, are only tested |

### Importing
These proofs begin once the text is split into rows and cells. That splitting, recognizing headings, and saving just the rows that were read, are only tested.

| Rule | How it's checked |
|-|-|
| The first row never becomes a package or a shelf unless its first cell has a digit | Proved when that row isn't known headings. Skipping known headings, and accepting a good first row, are only tested |
| A later row that names the label and the shelf column never becomes a package, and nor does a row with something beyond the last column | Proved for reading one row. Counting the columns, naming the first bad row, and that every other cell is saved or is in a column that's left out, are only tested |
| No cell of a package's row has the separator after a line break | Proved. That the same goes for headings, which row is named, and that ditto marks swallow no full row, are only tested |
| An inventory's report is refused | Tested |
| A refused import changes nothing in the register, the shelves or the log. One that succeeds names each column with a heading that it left out | Tested |

### The log and accounts
| Rule | How it's checked |
|-|-|
| Changing the register, handing in, checking, noting, ruling out, starting and ending each add to the log, which is never rewritten | Proved |
| Inviting someone, withdrawing their invitation, changing their role, and disabling or enabling them each add one log entry, which is by the caller and about that account | Proved for those four calls, and the compiler checks that no other uses a supervisor's authority over accounts. That a request which is refused or changes nothing logs nothing is only tested |
| A supervisor is never made a counter, and one counter has a shelf at a time | Checked on every save |
| An invitation is refused if its name is another account's | Tested |

### The page, and what the app can't know
Nothing about the page is proved. Its tests read back the totals, lists and reports, and others cover scanners, what's left in a shared browser, stale screens, races, lost replies and crashes. src/printing.tests measures the report and To check in Chromium, with print styles at 750 pixels and the longest text that each field takes, but doesn't split them into sheets. test/large_room.py runs an inventory of 20,000 packages through the built server.

The app knows accounts, and not people. It can't stop a supervisor from showing a counter the register, or from inviting a second address of their own. Admins can demote or disable each other. The log doesn't have an admin who is added at startup, or a link that's sent by "Forgot your password?", since nobody has to be signed in for either.

An invitation can't take another account's name, but two accounts can still share one. Those that already did keep working, and an admin who is added at startup is never refused for their name.

## Finding your way
- src/state.stet has the tables and their rules, which changes.stet and audit.stet work out. src/records.stet has the rows, and src/access.stet who may read them.
- src/compare.stet, sightings.stet and near_match.stet sort the packages, and trail.stet explains each result, with rivals.stet.
- src/disputes.stet finds what a shelf's counts disagree on, checking.stet saves an answer, and situation.stet gathers the counts that stand.
- src/moving.stet updates the register from a closed inventory, and has the claims about that.
- src/meaning.stet says what a comparison has to be, and standing.stet ties that to the saved rows. Read those two to see what's proved of the results. The proofs' steps are in src/proofs/.
- src/counting.stet is all that a counter can do to an inventory. The other exports in src/ are a supervisor's, or are for accounts.
- site/src/ has the screens, and share/ what both sides use. src/room.tests sets the scene for most tests.

The page uses Stet's look, data_table, dialog, toasts, tooltips, uploads, avatar and icons. It leaves out these parts:
- tabs, since an inventory's sections are links with addresses of their own.
- combobox, since counters are few and are all shown with their workloads, and a label's field must never suggest anything.
- diff_view, which compares lines and words, where a near match differs by a character.
- data_table's own tick boxes in Update the register, since they let every row be ticked.
- data_table in the printed report, To check and the log, which are lists to read in order, with no sorting or selecting. To check also has to print whole, and not a page at a time.

## Putting it online
Stet's pages are experimental. The data folder isn't encrypted, so keep counters away from it.

For a hosting service, run `stet release --verify --target x86_64-linux-gnu` and then `stet deploy docker`, which adds a Dockerfile and out/backup. Ship everything in out/, and give it these settings. `stet doc DEPLOY BACKUPS` has the rest.
- HOST=0.0.0.0 serves other machines, and PORT is 8080 by default. HOSTS lists the names that people call it by, separated by commas, such as notes.example.com or a router's nas.lan or nas.fritz.box. The server refuses any other, apart from an address or a local name such as localhost.
- STET_BEHIND_PROXY=https says that a proxy in front of it handles TLS. With no proxy, as on a local network, set it to `none`. Passwords and cookies then travel unencrypted.
- DATA is the folder that it saves in, which has to be on a disk that lasts. After the first start, set DATA_THERE=1, so that it won't start empty if that disk is missing. Back it up with `out/backup --from FOLDER --to NEW_FOLDER`, and never with cp.
- ADMIN_EMAIL and ADMIN_PASSWORD add an admin, and ADMIN_NAME is what the log and the reports call them. Use an address that's yours, since its mail can reset the password. If no admin can sign in, a new address adds another.
- SMTP is the mail relay's HOST:PORT, and SMTP_LOGIN is user:password@HOST if it needs a login. MAIL_FROM is the sender's address, and SITE_URL is where a mail's links lead.
