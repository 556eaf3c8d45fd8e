// Reads a register out of a CSV file, or out of cells that were copied from a spreadsheet.
import calls
import csv
import unicode
import ../share/labels { Label }
import ../share/names { CaseNumber, Description, ShelfName }
import ./register { Details }

// `number` is the one that the spreadsheet shows beside the row.
pub data Row { number: Int, details: Details }

// `left_out` has the heading of each column that wasn't read.
pub data Contents { rows: List<Row>, left_out: List<Text> }

// `count` includes the columns that aren't read.
data Columns { label: Int, shelf: Int, description: Int?, case_number: Int?, count: Int }

// With no headings, the columns are in this order.
const usual_columns = Columns { label: 0, shelf: 1, description: 2, case_number: 3, count: 4 }

pub fn read_rows(text: Str) -> Contents {
  // A row with no digit in its first cell is read as a package only below headings or a package.
  claim before read_row(_, cells, _) {
    headings returned some(_)
      or read_row returned _
      or (cells.size > 0 and any byte in cells[0].bytes { '0' <= byte <= '9' })
  }

  // No cell of a package's row has the separator after a line break, even if it's left out.
  claim before read_row(_, cells, _) {
    every cell in cells { not separates_after_line_break(cell, separator_of(text)) }
  }

  separator = separator_of(text)
  var reader = csv.reader(text, separator), rows = List<Row>()
  var columns: Columns? = none, left_out = List<Text>()
  while next_row(edit reader) {
    invariant columns is none or headings returned some(_) or read_row returned _

    if reader.row.any(cell => may_hide_rows(cell, separator)) {
      fail refusal(reader.row_number, hidden_rows)
    }

    if reader.row.all(cell => cell.is_blank()) { continue }
    if columns is none {
      columns = headings(reader.row)
      has_digit = reader.row[0].bytes.any(byte => byte.is_digit())
      if (columns is not none or not has_digit) and heads_a_report(reader.row) {
        fail refusal(reader.row_number, report_headings)
      }

      if columns is some(named) {
        left_out = unread_headings(reader.row, named)
        continue
      }

      // Headings that aren't known would otherwise be registered, and later reported as missing.
      if not has_digit { fail refusal(reader.row_number, unknown_headings) }

      // A wrong guess leaves the real separator inside the first cell.
      if reader.row[0].bytes.any(byte => byte != separator and byte is ',' | ';' | '|') {
        fail refusal(reader.row_number, unclear_separator)
      }

      columns = usual_columns
    }

    rows.push(read_row(reader.row_number, reader.row, columns else usual_columns))
  }

  if rows.is_empty() { fail calls.invalid("There are no packages in that.") }
  Contents { rows, left_out }
}

const line_breaks = ascii_set("\r\n")

// Two ditto marks are read as the quotes around one cell, which takes in the rows between them.
fn may_hide_rows(cell: Str, separator: u8) -> Bool {
  claim if separates_after_line_break(cell, separator) { result }

  at = cell.bytes.find_in(line_breaks) else return false

  // If the second mark begins its row, the cell ends before that row's first separator.
  is_rest_of_row = cell.bytes.first() == separator and cell.bytes[at..].trim().is_empty()
  cell.bytes[at..].has(separator) or is_rest_of_row
}

spec fn separates_after_line_break(cell: Str, separator: u8) -> Bool {
  any at, byte in cell.bytes { byte is '\n' | '\r' and cell.bytes[at..].has(separator) }
}

pub fn refusal(row_number: Int, problem: Str) -> calls.CallError {
  calls.invalid("Row {row_number}: {problem} Nothing was imported.")
}

// The commas in a pasted description can outnumber the tabs, and mislead the guess. That shows as a
// tab in the middle of a first cell that isn't quoted.
fn separator_of(text: Str) -> csv.Separator {
  guess = csv.guess_separator(text)
  first_cell = unicode.trim(text.cut(guess).0)
  if first_cell.has('\t') and not first_cell.starts_with("\"") { '\t' } else { guess }
}

fn next_row(edit reader: csv.Reader) -> Bool {
  reader.next() catch problem {
    fail refusal(problem.line, "It can't be read, since {problem.kind.message()}.")
  }
}

const unknown_headings =
  "It looks like headings, but doesn't name both the label and the shelf column. "
    + "The app knows these headings: Label, Shelf or Location, Description, and Case or Case Number. "
    + "If it's a package, put headings above it."

const report_headings =
  "Its headings include Result, Why and Note, so this is an inventory's report, "
    + "and not a register."

const unclear_separator = "It isn't clear what separates its cells. "
  + "Put headings such as Label, Shelf, Description and Case above it, separated in the same way."

const repeated_headings = "It names the label and the shelf column, as headings do, and only the first row can be headings. "
  + "Remove it, or import the list that it heads separately. "
  + "If it's a package, reword the cell that says Label."

const hidden_rows =
  "A cell that begins here runs over several lines, and may have swallowed other rows. "
    + "Replace any ditto mark (\") with what it stands for, or take out the line break."

fn extra_cell(column_count: Int) -> Text {
  "It has something beyond column {column_count}, which is the last. "
    + "If a cell has a comma or another separator in it, put that cell in double quotes, "
    + "with no spaces outside them. "
    + "Otherwise remove what's extra, or give every column a heading."
}

// Returns none if these cells aren't headings.
fn headings(cells: [Text]) -> Columns? {
  titles = cells.map(cell => unicode.name_key(cell))
  Columns {
    label: try titles.find_where(title => title == "label"),
    shelf: try titles.find_where(title => title is "shelf" | "location"),
    description: titles.find_where(title => title == "description"),
    case_number: titles.find_where(title => title is "case" | "case number"),
    count: cells.size,
  }
}

// A report's download has rows that aren't packages, and puts an apostrophe before some labels.
fn heads_a_report(cells: [Text]) -> Bool {
  // A long note can mislead the guess at the separator, which leaves the headings in one cell.
  titles = if cells is [whole] {
    whole.split(',').list().map(part => unicode.name_key(part))
  } else {
    cells.map(cell => unicode.name_key(cell))
  }

  ["result", "why", "note"].all(title => titles.has(title))
}

// This goes by position, since of two columns with the same heading only the first is read.
fn unread_headings(cells: [Text], columns: Columns) -> List<Text> {
  Columns { label, shelf, description, case_number, count: _ } = columns
  used = [some(label), some(shelf), description, case_number]
  var unread = List<Text>()
  for column, cell in cells {
    if not used.has(column) and not cell.is_blank() { unread.push(unicode.trim(cell)) }
  }

  unread
}

fn read_row(number: Int, cells: [Text], columns: Columns) -> Row {
  // Headings never become a package, and no cell that's outside the columns is lost.
  claim if succeeds { headings(cells) is none }
  claim if succeeds {
    every column, cell in cells { column < columns.count or cell.is_blank() }
  }

  if headings(cells) is not none { fail refusal(number, repeated_headings) }
  if cells.find_last_where(cell => not cell.is_blank()) is some(last) and last >= columns.count {
    fail refusal(number, extra_cell(columns.count))
  }

  details = Details {
    label: Label.of(cell_at(cells, columns.label))
      else fail refusal(number, "It needs a label of up to 40 characters."),
    shelf: ShelfName.of(cell_at(cells, columns.shelf)) else fail refusal(
      number,
      "It needs a shelf's name of up to 40 characters, with no dot first.",
    ),
    case_number: CaseNumber.of(cell_at(cells, columns.case_number))
      else fail refusal(number, "Its case number is over 60 characters."),
    description: Description.of(cell_at(cells, columns.description))
      else fail refusal(number, "Its description is over 200 characters."),
  }

  Row { number, details }
}

// A row may leave off its last cells.
fn cell_at(cells: [Text], column: Int?) -> Text {
  unicode.trim(cells.get(column else return "") else "")
}
