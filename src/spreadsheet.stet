// Reads a register out of a CSV file, or out of cells that were copied from a spreadsheet.
import calls
import csv
import unicode
import ../share/labels { Label }
import ../share/names { CaseNumber, Description, ShelfName }
import ./register { Details }

// `number` is the one that the spreadsheet shows beside the row.
pub data Row { number: Int, details: Details }

// `left_out` has the heading of each column that wasn't read.
pub data Contents { rows: List<Row>, left_out: List<Text> }

// `count` includes the columns that aren't read.
data Columns { label: Int, shelf: Int, description: Int?, case_number: Int?, count: Int }

// With no headings, the columns are in this order.
const usual_columns = Columns { label: 0, shelf: 1, description: 2, case_number: 3, count: 4 }

pub fn read_rows(text: Str) -> Contents {
  // A row with no digit in its first cell is read as a package only below headings or a package.
  claim before read_row(_, cells, _) {
    headings returned some(_)
      or read_row returned _
      or (cells.size > 0 and any byte in cells[0].bytes { '0' <= byte <= '9' })
  }

  // No cell of a package's row has the separator after a line break, even if it's left out.
  claim before read_row(_, cells, _) {
    every cell in cells { not separates_after_line_break(cell, separator_of(text)) }
  }

  separator = separator_of(text)
  var reader = csv.reader(text, separator), rows = List<Row>()
  var columns: Columns? = none, left_out = List<Text>()
  while next_row(edit reader) {
    invariant columns is none or headings returned some(_) or read_row returned _

    if reader.row.any(cell => may_hide_rows(cell, separator)) {
      fail refusal(reader.row_number, hidden_rows)
    }

    if reader.row.all(cell => cell.is_blank()) { continue }
    if columns is none {
      columns = headings(reader.row)
      has_digit = reader.row[0].bytes.any(byte => byte.is_digit())
      if (columns is not none or not has_digit) and heads_a_report(reader.row) {
        fail refusal(reader.row_number, report_headings)
      }

      if columns is some(named) {
        left_out = unread_headings(reader.row, named)
        continue
      }

      // Headings that aren't known would otherwise be registered, and later reported as missing.
      if not has_digit { fail refusal(reader.row_number, unknown_headings) }

      // A wrong guess leaves the real separator inside the first cell.
      if reader.row[0].bytes.any(byte => byte != separator and byte is ',' | ';' | '|') {
        fail refusal(reader.row_number, unclear_separator)
      }

      columns = usual_columns
    }

    rows.push(read_row(reader.row_number, reader.row, columns else usual_columns))
  }

  if rows.is_empty() { fail calls.invalid("There are no packages in that.") }
  Contents { rows, left_out }
}

const line_breaks = ascii_set("\r\n")

// Two ditto marks are read as the quotes around one cell, which takes in the rows between them.
fn may_hide_rows(cell: Str, separator: u8) -> Bool {
  claim if separates_after_line_break(cell, separator) { result }

  at = cell.bytes.find_in(line_breaks) else return false

  // If the second mark begins its row, the cell ends before that row's first separator.
  is_rest_of_row = cell.bytes.first() == separator and cell.bytes[at..].trim().is_empty()
  cell.bytes[at..].has(separator) or is_rest_of_row
}

spec fn separates_after_line_break(cell: Str, separator: u8) -> Bool {
  any at, byte in cell.bytes { byte is '\n' | '\r' and cell.bytes[at..].has(separator) }
}

pub fn refusal(row_number: Int, problem: Str) -> calls.CallError {
  calls.invalid("Row {row_number}: {problem} Nothing was imported.")
}

// The commas in a pasted description can outnumber the tabs, and mislead the guess. That shows as a
// tab in the middle of a first cell that isn't quoted.
fn separator_of(text: Str) -> csv.Separator {
  guess = csv.guess_separator(text)
  first_cell = unicode.trim(text.cut(guess).0)
  if first_cell.has('\t') and not first_cell.starts_with("\"") { '\t' } else { guess }
}

fn next_row(edit reader: csv.Reader) -> Bool {
  reader.next() catch problem {
    fail refusal(problem.line, "It can't be read, since {problem.kind.message()}.")
  }
}

const unknown_headings =
  "It looks like headings, but doesn't name both the label and the shelf column. "
    + "The app knows these headings: Label, Shelf or Location, Description, and Case or Case Number. "
    + "If it's a package, put headings above it."

const report_headings =
  "Its headings include Result, Why and Note, so this is an inventory's report, "
    + "and not a register."

const unclear_separator = "It isn't clear what separates its cells. "
  + "Put headings such as Label, Shelf, Description and Case above it, separated in the same way."

const repeated_headings = "It names the label and the shelf column, as headings do, and only the first row can be headings. "
  + "Remove it, or import the list that it heads separately. "
  + "If it's a package, reword the cell that says Label."

const hidden_rows =
  "A cell that begins here runs over several lines, and may have swallowed other rows. "
    + "Replace any ditto mark (\") with what it stands for, or take out the line break."

fn extra_cell(column_count: Int) -> Text {
  "It has something beyond column {column_count}, which is the last. "
    + "If a cell has a comma or another separator in it, put that cell in double quotes, "
    + "with no spaces outside them. "
    + "Otherwise remove what's extra, or give every column a heading."
}

// Returns none if these cells aren't headings.
fn headings(cells: [Text]) -> Columns? {
  titles = cells.map(cell => unicode.name_key(cell))
  Columns {
    label: try titles.find_where(title => title == "label"),
    shelf: try titles.find_where(title => title is "shelf" | "location"),
    description: titles.find_where(title => title == "description"),
    case_number: titles.find_where(title => title is "case" | "case number"),
    count: cells.size,
  }
}

// A report's download has rows that aren't packages, and puts an apostrophe before some labels.
fn heads_a_report(cells: [Text]) -> Bool {
  // A long note can mislead the guess at the separator, which leaves the headings in one cell.
  titles = if cells is [whole] {
    whole.split(',').list().map(part => unicode.name_key(part))
  } else {
    cells.map(cell => unicode.name_key(cell))
  }

  ["result", "why", "note"].all(title => titles.has(title))
}

// This goes by position, since of two columns with the same heading only the first is read.
fn unread_headings(cells: [Text], columns: Columns) -> List<Text> {
  Columns { label, shelf, description, case_number, count: _ } = columns
  used = [some(label), some(shelf), description, case_number]
  var unread = List<Text>()
  for column, cell in cells {
    if not used.has(column) and not cell.is_blank() { unread.push(unicode.trim(cell)) }
  }

  unread
}

fn read_row(number: Int, cells: [Text], columns: Columns) -> Row {
  // Headings never become a package, and no cell that's outside the columns is lost.
  claim if succeeds { headings(cells) is none }
  claim if succeeds {
    every column, cell in cells { column < columns.count or cell.is_blank() }
  }

  if headings(cells) is not none { fail refusal(number, repeated_headings) }
  if cells.find_last_where(cell => not cell.is_blank()) is some(last) and last >= columns.count {
    fail refusal(number, extra_cell(columns.count))
  }

  details = Details {
    label: Label.of(cell_at(cells, columns.label))
      else fail refusal(number, "It needs a label of up to 40 characters."),
    shelf: ShelfName.of(cell_at(cells, columns.shelf)) else fail refusal(
      number,
      "It needs a shelf's name of up to 40 characters, with no dot first.",
    ),
    case_number: CaseNumber.of(cell_at(cells, columns.case_number))
      else fail refusal(number, "Its case number is over 60 characters."),
    description: Description.of(cell_at(cells, columns.description))
      else fail refusal(number, "Its description is over 200 characters."),
  }

  Row { number, details }
}

// A row may leave off its last cells.
fn cell_at(cells: [Text], column: Int?) -> Text {
  unicode.trim(cells.get(column else return "") else "")
}

test "columns are found by their headings, or else by their order" {
  knife = Details { label: "EV-1", shelf: "A-1", case_number: "CR-7", description: "Knife, 8 in" }
  expect read_rows("EV-1\tA-1\tKnife, 8 in\tCR-7\n").rows == [Row { number: 1, details: knife }]
  with_headings =
    "Case Number,Officer,Location,Label,Description\n,,,,\nCR-7,Li,A-1,EV-1,\"Knife, 8 in\""
  expect read_rows(with_headings).rows == [Row { number: 3, details: knife }]
}

test "pasted cells aren't split at the commas in a description" {
  expect read_rows("SAFE\tA-1\tCash, keys, cards, ID") fails e
    and e.message.starts_with("Row 1: It looks like headings")
  rows = read_rows("EV-1\tA-1\tCash, keys, cards, ID\nEV-2\tA-1\tKnife, 8 in").rows
  expect rows.map(row => "{row.details.label} on {row.details.shelf}")
    == ["EV-1 on A-1", "EV-2 on A-1"]
}

test "a first row isn't imported with several of its cells as one label" {
  expect read_rows(each("SAFE;A-1;Cash, keys, cards, ID", "EV-1,A-1,Cash; keys; cards; ID")) fails e
    and e.message.starts_with("Row 1: It isn't clear what separates its cells.")
}

table Mark  | text: Str {
  comma     | ", "
  semicolon | "; "
  bar       | " | "
}

type Marks = List<Mark> where it.size <= 8

test "pasted rows read back as they were, however they're punctuated" (
  first: Marks,
  later: List<Marks>,
) {
  var text = "", wanted = List<Details>()
  for i, marks in [first] + later {
    description = marks.map(mark => "key{mark.text}").join("") + "ring"
    text.add("EV-{i}\tA-1\t{description}\n")
    wanted.push(Details { label: "EV-{i}", shelf: "A-1", case_number: "", description })
  }

  expect read_rows(text).rows.map(row => row.details) == wanted
}

test "with any separator, rows read back as they were, or else do under headings" (
  separator: Mark,
  first: Marks,
  later: List<Marks>,
) {
  var text = "", wanted = List<Details>()
  for i, marks in [first] + later {
    others = marks.filter(mark => mark != separator)
    description = others.map(mark => "key{mark.text}").join("") + "ring"
    text.add("EV-{i}{separator.text}A-1{separator.text}{description}\n")
    wanted.push(Details { label: "EV-{i}", shelf: "A-1", case_number: "", description })
  }

  contents = read_rows(text) catch problem {
    expect problem.message.starts_with("Row 1: It isn't clear what separates its cells.")
    read_rows("Label{separator.text}Shelf{separator.text}Description\n{text}")
  }

  expect contents.rows.map(row => row.details) == wanted
}

test "a CSV file isn't split at a tab in one of its cells" {
  text = each("\tEV-1\t,A-1,Knife,CR-7", "\"EV\t1\",A-1", "EV-1,A-1,Knife\t8 in")
  expect read_rows(text).rows[0].details.shelf == "A-1"
}

test "a row that can't be read is named" {
  expect read_rows("EV-1,A-1\nEV-2\n") fails e and e.message.starts_with("Row 2: It needs a shelf")
  expect read_rows("EV-1,A-1\n\"EV-2,A-1") fails e and e.message.starts_with("Row 2: It can't be")
  expect read_rows(each("", "label,shelf")) fails e
    and e.message == "There are no packages in that."
}

table Title   | text: Str {
  blank       | ""
  location    | "Location"
  description | "DESCRIPTION"
  case        | "Case"
  unknown     | "Officer"
}

// The titles that follow Label and Shelf, and whether each cell after those two has anything in it.
type Titles = List<Title> where it.size <= 4
type Filled = List<Bool> where it.size <= 5
type Line = package(Filled) | titles(Titles, is_reversed: Bool)
type Lines = List<Line> where it.size <= 4

fn Line.cells(self, row_number: Int) -> List<Text> {
  match self {
    :package(filled) => List.filled_by(2 + filled.size, column => {
      if column < 2 or filled[column - 2] { "R{row_number}C{column}" } else { " " }
    })

    :titles(others, is_reversed) => {
      cells: List<Text> = ["Label", "shelf"] + others.map(title => Text(title.text))
      if is_reversed { cells.reversed() } else { cells }
    }
  }
}

test "a spreadsheet is read with no cell lost, or else its first bad row is named" (
  first_titles: Titles?,
  first_package: Filled,
  later: Lines,
) {
  var lines: List<Line> = [Line.package(first_package)] + later
  if first_titles is some(others) { lines.insert(0, :titles(others, is_reversed: false)) }
  grid = List.filled_by(lines.size, at => lines[at].cells(at + 1))
  separator = each(",", "\t", ";", "|")
  text = grid.map(cells => cells.join(separator)).join("\n")
  titles: List<Text> = if first_titles is none {
    ["Label", "Shelf", "Description", "Case"]
  } else {
    copy grid[0]
  }

  for at, cells in grid {
    is_too_long = cells[min(titles.size, cells.size)..].any(cell => not cell.is_blank())
    if is_too_long or (at > 0 and lines[at] is :titles(_, _)) {
      expect read_rows(text) fails e and e.message.starts_with("Row {at + 1}: ")
      return
    }
  }

  Contents { rows, left_out } = read_rows(text)
  expect rows.size == lines.count(line => line is :package(_))
  for row in rows {
    Details { label, shelf, case_number, description } = row.details
    kept = [label[..], shelf[..], case_number[..], description[..]]
    for column, cell in grid[row.number - 1] {
      if cell.is_blank() or kept.has(cell) { continue }
      expect titles[column].is_blank() or left_out.has(titles[column])
    }
  }
}

// For each of a few rows, which of its four cells are ditto marks.
type Dittos = List<[Bool; 4]> where it.size <= 5

test "wherever ditto marks stand, an import is refused or swallows no row" (dittos: Dittos) {
  (separator, line_end) = (each(",", "\t", ";", "|"), each("\n", "\r\n"))
  label_at = each(0..4)
  var titles: List<Text> = ["Officer", "Shelf", "Description"]
  titles.insert(label_at, "Label")
  var lines: List<Text> = [titles.join(separator)], wanted = List<Text>()
  for row, is_ditto in dittos {
    wanted.push("R{row}C{label_at}")
    cells = List.filled_by(4, column => {
      if is_ditto[column] and column != label_at { "\"" } else { "R{row}C{column}" }
    })

    lines.push(cells.join(separator))
  }

  contents = read_rows(lines.join(line_end)) catch _ {
    expect dittos.is_empty() or lines.any(line => line.has('"'))
    return
  }

  // Two marks in one row are the quotes around a cell on one line, which README.md warns of.
  expect contents.rows.size == wanted.size
  for at, row in contents.rows {
    expect row.details.label == wanted[at] or lines[at + 1].bytes.count(byte => byte == '"') > 1
  }
}

type Piece = word | separator | other_mark | line_feed | carriage_return
type Pieces = List<Piece> where it.size <= 5

test "a quoted cell is refused, by its row, just if it looks like swallowed rows" (pieces: Pieces) {
  (separator, other) = each((",", ";"), ("\t", ","), (";", "|"), ("|", ","))
  cell = pieces
    .map(piece => match piece {
      :word => "key"
      :separator => separator
      :other_mark => other
      :line_feed => "\n"
      :carriage_return => "\r"
    })
    .join("")

  // The cell is a heading, or is in a column that's read, or in one that's left out.
  var grid: List<List<Text>> = [
    ["Label", "Shelf", "Description", "Officer"],
    ["EV-1", "A-1", "\"two\nlines\"", "Li"],
    ["EV-2", "A-1", "Knife", "Li"],
    ["EV-3", "A-1", "Ring", "Li"],
  ]
  (row, column) = each((0, 3), (2, 2), (3, 3))
  grid[row][column] = "\"{cell}\""
  text = grid.map(cells => cells.join(separator)).join("\n")

  first_break = pieces.find_where(piece => piece is :line_feed | :carriage_return) else pieces.size
  later = pieces[first_break..]
  ends_there = not later.is_empty() and later.all(piece => piece is :line_feed | :carriage_return)
  if later.has(:separator) or (pieces.first() == Piece.separator and ends_there) {
    expect read_rows(text) fails e and e.message.starts_with("Row {row + 1}: A cell that begins")
  } else {
    expect read_rows(text).rows.size == 3
  }
}

// Where each of a report's headings is moved to, or none if its column has been removed.
type Places = [u8?; 5]

test "a report is refused however its columns are moved or spelled, unless one of three is gone" (
  places: Places,
  label_at: u8,
  shelf_at: u8,
) {
  var kept = [(label_at, "Label"), (shelf_at, "Shelf")].map(it => it)
  for i, title in ["Description", "Case", "Result", "Why", "Note"] {
    if places[i] is some(place) { kept.push((place, title)) }
  }

  titles = kept.sorted_by(it => it.0).map(it => Text(it.1))
  separator = each(",", "\t", ";", "|")
  (line, cells) = (titles.join(separator), titles.map(_ => "'007").join(separator))
  spelled = each(copy line, line.upper_ascii(), " {line.lower_ascii()} ")
  text = "{spelled}\n{cells}"
  if places[2..].has(none) {
    expect read_rows(text).rows.map(row => Text(row.details.label)) == ["'007"]
  } else {
    expect read_rows(text) fails e and e.message.contains("an inventory's report")
  }
}

test "a report is called one even without its shelves, but a package isn't taken for its headings" {
  expect read_rows("Label,Result,Why,Note\nEV-1,Found,,") fails e
    and e.message.contains("an inventory's report")
  expect read_rows("EV-1,Result,Why,Note").rows.size == 1
}

test "a report is called one however its notes are punctuated" (lines: List<Marks>) {
  note = lines.map(marks => marks.map(mark => "key{mark.text}").join("")).join("\n")
  text =
    "\u{feff}Label,Description,Case,Shelf,Result,Why,Note\r\nEV-1,,,A-1,Missing,,\"{note}\"\r\n"
  expect read_rows(text) fails e and e.message.starts_with("Row 1: Its headings include Result")
}
