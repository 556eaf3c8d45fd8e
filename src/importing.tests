import test_tabs { BrowserTab, css, wait }
import server/scenarios { TestClient }
import ./account { signed_in }
import ./main { play }
import ./room { close_now, log_of, open_room }

with scenarios

test "a supervisor imports a file, and later pastes a longer version of it" with test_tabs {
  play(() => {
    tab = signed_in("admin").open_tab("/register")
    tab.click("Import")
    tab.add_file("room.csv", "text/csv", "Label,Shelf\nev-1,Vault\nEV-2,vault\n")
    tab.type(css("input[type=file]"), "room.csv")
    tab.click("Import them")
    expect tab.is_visible("Added 2 packages and 1 shelf.")

    tab.click("Import")
    tab.type(css("textarea"), "EV-1\tVault\nEV-2\tVault\nEV-3\tVault\tRifle")
    tab.click("Import them")
    expect tab.is_visible("Added 1 package, and skipped 2 already registered.")
    expect tab.texts(css("tbody .tag")) == ["EV-1", "EV-2", "EV-3"]
  })
}

test "one bad row stops the whole import" {
  play(() => {
    admin = signed_in("admin")
    _ = admin.send(Server.importing.add_all("EV-1,A-1"))
    expect refusal_of(admin, "EV-2,B-1\nEV-1,B-1")
      == "Row 2: EV-1 is already registered, with other details. Nothing was imported."
    expect refusal_of(admin, "EV-2,B-1\nev-2,B-1")
      == "Row 2: EV-2 is in row 1 too. Nothing was imported."
    expect all_saved(admin) == Saved {
      packages: ["EV-1|A-1||"],
      shelves: ["A-1"],
      log: ["Admin: Imported 1 package into the register."],
    }
  })
}

test "a row that can't be read is named before an earlier one that clashes" {
  play(() => {
    admin = signed_in("admin")
    twice = "Label,Shelf\nEV-1,A-1\nEV-1,A-1"
    expect refusal_of(admin, "{twice}\nEV-3").starts_with("Row 4: It needs a shelf's name")
    expect refusal_of(admin, twice) == "Row 3: EV-1 is in row 2 too. Nothing was imported."
  })
}

test "each cell may be as long as its limit, and no longer" {
  (label, description, case_number) = ("1".repeat(40), "d".repeat(200), "2".repeat(60))
  play(() => {
    admin = signed_in("admin")
    for (text, problem) in [
      ("{label}1,A-1,{description},{case_number}", "It needs a label of up to 40 characters."),
      ("{label},A-1,{description}d,{case_number}", "Its description is over 200 characters."),
      ("{label},A-1,{description},{case_number}2", "Its case number is over 60 characters."),
    ] {
      expect refusal_of(admin, text) == "Row 1: {problem} Nothing was imported."
    }

    _ = admin.send(Server.importing.add_all("{label},A-1,{description},{case_number}"))
    expect packages(admin) == ["{label}|A-1|{description}|{case_number}"]
  })
}

// ## The first row

test "unknown headings are refused, and can be corrected in the same dialog" with test_tabs {
  play(() => {
    admin = signed_in("admin")
    text = "Barcode,Location,Description,Case\nEV-1000,A-1,Knife,CR-1"
    tab = paste_and_import(admin, text)
    expect all_saved(admin) == nothing
    expect tab.is_visible(looks_like_headings(1))
    expect tab.value(css("textarea")) == text

    tab.type(css("textarea"), text.replace("Barcode", "Label"))
    tab.click("Import them")
    expect tab.is_visible("Added 1 package and 1 shelf.")
    expect packages(admin) == ["EV-1000|A-1|Knife|CR-1"]
    expect shelf_names(admin) == ["A-1"]
  })
}

test "a first row that's neither headings nor a package is named" {
  play(() => {
    admin = signed_in("admin")
    for (text, row_number) in [
      (",,\nItem No,Description,Bin\nEV-1000,Knife,A-1", 2),
      ("Label,Bin\nEV-1000,A-1", 1),
      ("Barcode,Description,Location\nEV-1000,Knife,A-1", 1),
      ("SAFE,Vault,Cash box", 1),
    ] {
      expect refusal_of(admin, text) == looks_like_headings(row_number)
    }
  })
}

test "a label with no digit is imported below a package" {
  play(() => {
    admin = signed_in("admin")
    _ = admin.send(Server.importing.add_all("EV-1000,A-1,Case,CR-1\nSAFE,A-1,Cash box,CR-2"))
    expect packages(admin) == ["EV-1000|A-1|Case|CR-1", "SAFE|A-1|Cash box|CR-2"]
    expect shelf_names(admin) == ["A-1"]
  })
}

test "a label with no digit is imported below headings" {
  play(() => {
    admin = signed_in("admin")
    _ = admin.send(Server.importing.add_all("Label,Shelf,Description\nSAFE,Vault,Cash box"))
    expect packages(admin) == ["SAFE|Vault|Cash box|"]
  })
}

// "²" and "٣" aren't among the digits 0 to 9.
table Cell    | text: Str {
  blank       | " "
  label       | " LABEL"
  shelf       | "Shelf"
  location    | "location"
  word        | "Item No"
  other_digit | "m²٣"
  zero        | "0-A"
  nine        | "BIN 9"
}

test "a first row is headings, or is a package with a digit, or else nothing changes" (
  cells: [Cell; 3],
  has_blank_row: Bool,
  has_tabs: Bool,
) {
  set_time_limit(5m)
  separator = if has_tabs { "\t" } else { "," }
  above = if has_blank_row { " {separator}{separator}\n" } else { "" }
  first_row = cells.map(cell => cell.text).join(separator)

  // The second row is the same package whichever columns it's read from.
  text = "{above}{first_row}\nSAFE{separator}SAFE{separator}SAFE"
  play(() => {
    admin = signed_in("admin")
    _ = admin.send(Server.importing.add_all("EV-1,A-1"))
    before = all_saved(admin)
    var refusal: Text? = none
    _ = admin.send(Server.importing.add_all(text)) catch problem { refusal = problem.message }
    labels = admin.send(Server.register.list()).map(it => "{it.details.label}").sorted()

    if cells.has(:label) and (cells.has(:shelf) or cells.has(:location)) {
      expect labels == ["EV-1", "SAFE"]
      expect shelf_names(admin) == ["A-1", "SAFE"]
    } else if cells[0] is not (:zero | :nine) {
      blank_rows = [has_blank_row, cells.all(cell => cell is :blank)].count(it => it)
      expect refusal == looks_like_headings(blank_rows + 1)
    } else if cells[1] is :blank {
      expect refusal is some(message) and message.contains("It needs a shelf's name")
    } else {
      expect labels == [cells[0].text, "EV-1", "SAFE"]
    }

    if refusal is not none { expect all_saved(admin) == before }
  })
}

// ## Rows that would be misread

test "headings that come again are refused, and nothing changes" {
  play(() => {
    admin = signed_in("admin")
    for (text, row_number) in [
      ("Label,Shelf,Description,Case\nEV-1,A-1,Cash,CR-6\nLOCATION,label\nEV-2,A-1,Knife,CR-7", 3),
      ("EV-1,A-1\nLabel,Shelf", 2),

      // Each of two exported files that are joined starts with a byte-order mark.
      ("\u{feff}Label,Shelf\nEV-1,A-1\n\n\u{feff}Label,Shelf,Case\nEV-2,A-1,CR-7", 4),
    ] {
      expect refusal_of(admin, text) == repeats_headings(row_number)
    }
  })
}

test "a cell past the last heading is refused, and quotes correct it" with test_tabs {
  play(() => {
    admin = signed_in("admin")
    text = "Label,Description,Shelf\nEV-1,Cash,A-1\nEV-2,Knife, 8 in,A-1"
    tab = paste_and_import(admin, text)
    expect all_saved(admin) == nothing
    expect tab.is_visible(has_extra_cell(3, columns: 3))

    tab.type(css("textarea"), text.replace("Knife, 8 in", "\"Knife, 8 in\""))
    tab.click("Import them")
    expect packages(admin) == ["EV-1|A-1|Cash|", "EV-2|A-1|Knife, 8 in|"]
    expect shelf_names(admin) == ["A-1"]
  })
}

test "with no headings, a fifth cell is refused unless it's blank" {
  play(() => {
    admin = signed_in("admin")
    text = each("EV-1,A-1,Cash,CR-6,Li", "EV-2,A-1,Knife, 8 in,CR-7")
    expect refusal_of(admin, text) == has_extra_cell(1, columns: 4)
    expect admin.send(Server.importing.add_all("EV-1,A-1,Cash,CR-6,, \nEV-2,A-1")).added == 2
    expect packages(admin) == ["EV-1|A-1|Cash|CR-6", "EV-2|A-1||"]
  })
}

test "ditto marks are refused, even in a column that's left out, and nothing changes" {
  separator = each("\t", ",")
  rows = "EV-1,A-1,Knife,CR-1\nEV-2,A-1,\",CR-1\nEV-3,A-1,\",CR-1\nEV-4,A-1,Ring,CR-2"
  play(() => {
    admin = signed_in("admin")
    for (text, row_number) in [(Text(rows), 2), ("Label,Shelf,Officer,Case\n{rows}", 3)] {
      expect refusal_of(admin, text.replace(",", separator)) == spans_rows(row_number)
    }
  })
}

test "ditto marks in the first column are refused too" {
  play(() => {
    admin = signed_in("admin")
    text = "Case,Label,Shelf\nCR-1,EV-1,A-1\n\",EV-2,A-1\n\",EV-3,A-1"
    expect refusal_of(admin, text) == spans_rows(3)
  })
}

test "a cell may have two lines, and ditto marks below it are named by their row" with test_tabs {
  play(() => {
    admin = signed_in("admin")
    two_lines = "Label,Shelf,Description\nEV-18,A-1,\"two\nlines\""
    tab = paste_and_import(admin, "{two_lines}\nEV-19,A-1,\"\nEV-20,A-1,\"")
    expect all_saved(admin) == nothing
    expect tab.is_visible(spans_rows(3))

    tab.type(css("textarea"), two_lines)
    tab.click("Import them")
    expect packages(admin) == ["EV-18|A-1|two\nlines|"]
  })
}

// ## Columns that are left out

test "an import names the columns that it left out, until that's dismissed" with test_tabs {
  play(() => {
    admin = signed_in("admin")
    tab = paste_and_import(admin, "Officer,Label,Location,Case No,\nLi,EV-1000,A-1,CR-1,")
    expect packages(admin) == ["EV-1000|A-1||"]
    message = "Added 1 package and 1 shelf. Left out 2 columns: “Officer”, “Case No”."
    expect tab.is_visible(message)
    wait(1m)
    expect tab.is_visible(message)
  })
}

table Heading | text: Str {
  blank       | " "
  label       | "Label"
  shelf       | "Shelf"
  location    | "LOCATION"
  description | "Description"
  case        | "case"
  case_number | "Case Number"
  unknown     | " Case No "
}

type Headings = List<Heading> where it.size <= 4

test "each column with a heading is either saved or named as left out" (
  before: Headings,
  after: Headings,
) with test_tabs {
  set_time_limit(5m)
  titles = (before + [Heading.shelf, :label] + after).map(heading => heading.text)
  cells = List.filled_by(titles.size, column => "CELL-{column}")
  play(() => {
    admin = signed_in("admin")
    tab = paste_and_import(admin, "{titles.join(",")}\n{cells.join(",")}")
    [saved] = packages(admin) else panic("it should add one package")
    var lost = List<Text>()
    for column, title in titles {
      if not title.is_blank() and not saved.contains(cells[column]) {
        lost.push("“{title.trim()}”")
      }
    }

    var message = "Added 1 package and 1 shelf."
    if not lost.is_empty() {
      message.add(" Left out {lost.size.with_noun("column", "columns")}: {lost.join(", ")}.")
    }

    expect tab.is_visible(message)
  })
}

// ## An inventory's report

test "a report's own spreadsheet is refused, but a column for notes isn't" with test_tabs {
  play(() => {
    room = open_room("000123,A-1\n26-0412,A-1\nEV-1023,A-1")
    room.count(room.ann, "A-1", "000123 26-0412 EV-1023 OLD-98")
    close_now(room.admin)
    tab = room.admin.open_tab("/inventories/1/report")
    tab.click("Download CSV")
    tab.add_file("report.csv", "text/csv", tab.downloads()[0].text())
    tab.click("Register")
    tab.click("Import")
    tab.type(css("input[type=file]"), "report.csv")
    tab.click("Import them")
    expect packages(room.admin) == ["000123|A-1||", "26-0412|A-1||", "EV-1023|A-1||"]
    expect tab.is_visible(is_a_report(1))

    tab.type(css("textarea"), "Label,Shelf,Note\nEV-9,A-1,Sealed")
    tab.click("Import them")
    expect tab.is_visible("Added 1 package. Left out 1 column: “Note”.")
    expect packages(room.admin).has("EV-9|A-1||")
  })
}

test "a report's headings are refused as that, unless one of them may hide rows" {
  play(() => {
    admin = signed_in("admin")
    expect refusal_of(admin, "Result,Why,Note\nEV-1,A-1") == is_a_report(1)
    expect refusal_of(admin, "Result,Why,Note,\"a\nb,c\"\nEV-1,A-1") == spans_rows(1)
  })
}

// ## Helpers

fn looks_like_headings(row_number: Int) -> Text {
  "Row {row_number}: It looks like headings, but doesn't name both the label and the shelf column. "
    + "The app knows these headings: Label, Shelf or Location, Description, and Case or Case Number. "
    + "If it's a package, put headings above it. Nothing was imported."
}

fn repeats_headings(row_number: Int) -> Text {
  "Row {row_number}: It names the label and the shelf column, as headings do, and only the first "
    + "row can be headings. Remove it, or import the list that it heads separately. "
    + "If it's a package, reword the cell that says Label. Nothing was imported."
}

fn has_extra_cell(row_number: Int, columns: Int) -> Text {
  "Row {row_number}: It has something beyond column {columns}, which is the last. "
    + "If a cell has a comma or another separator in it, put that cell in double quotes, "
    + "with no spaces outside them. "
    + "Otherwise remove what's extra, or give every column a heading. Nothing was imported."
}

fn spans_rows(row_number: Int) -> Text {
  "Row {row_number}: A cell that begins here runs over several lines, and may have swallowed other "
    + "rows. Replace any ditto mark (\") with what it stands for, or take out the line break. "
    + "Nothing was imported."
}

fn is_a_report(row_number: Int) -> Text {
  "Row {row_number}: Its headings include Result, Why and Note, so this is an inventory's report, "
    + "and not a register. Nothing was imported."
}

fn paste_and_import(admin: TestClient, text: Str) -> BrowserTab {
  tab = admin.open_tab("/register")
  tab.click("Import")
  tab.type(css("textarea"), text)
  tab.click("Import them")
  tab
}

// Returns the words in which this import is refused, and expects it to change nothing.
fn refusal_of(admin: TestClient, text: Str) -> Text {
  before = all_saved(admin)
  _ = admin.send(Server.importing.add_all(text)) catch problem {
    expect all_saved(admin) == before
    return problem.message
  }

  panic("it was imported")
}

// All that an import can change.
data Saved { packages: List<Text>, shelves: List<Text>, log: List<Text> }

const nothing = Saved { packages: [], shelves: [], log: [] }

fn all_saved(admin: TestClient) -> Saved {
  Saved { packages: packages(admin), shelves: shelf_names(admin), log: log_of(admin) }
}

fn packages(admin: TestClient) -> List<Text> {
  details = admin.send(Server.register.list()).map(it => it.details)
  details.map(it => "{it.label}|{it.shelf}|{it.description}|{it.case_number}").sorted()
}

fn shelf_names(admin: TestClient) -> List<Text> {
  admin.send(Server.shelves.list()).map(it => it.name)
}
