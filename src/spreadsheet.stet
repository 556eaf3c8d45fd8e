// Reads a register out of a CSV file, or out of cells that were copied from a spreadsheet.
import csv
import unicode
import ../share/labels { Label }
import ../share/names { CaseNumber, Description, ShelfName }
import ./import_refusals { Problem, no_packages, refusal }
import ./register { Details }

// `number` is the one that the spreadsheet shows beside the row.
pub data Row { number: Int, details: Details }

// `left_out` has the heading of each column that wasn't read.
pub data Contents { rows: List<Row>, left_out: List<Text> }

// `count` includes the columns that aren't read.
data Columns { label: Int, shelf: Int, description: Int?, case_number: Int?, count: Int }

// With no headings, the columns are in this order.
const usual_columns = Columns { label: 0, shelf: 1, description: 2, case_number: 3, count: 4 }

pub fn read_rows(text: Str) -> Contents {
  // A row with no digit in its first cell is read as a package only below headings or a package.
  claim before read_row(_, cells, _) {
    headings returned some(_)
      or read_row returned _
      or (cells.size > 0 and any byte in cells[0].bytes { '0' <= byte <= '9' })
  }

  // No cell of a package's row has the separator after a line break, even if it's left out.
  claim before read_row(_, cells, _) {
    every cell in cells { not separates_after_line_break(cell, separator_of(text)) }
  }

  separator = separator_of(text)
  var reader = csv.reader(text, separator)
  if not next_row(edit reader, separator) { fail no_packages() }
  var contents = Contents { rows: [], left_out: [] }
  named = read_first_row(reader.row_number, reader.row, separator)
  match named {
    some(columns) => contents.left_out = unread_headings(reader.row, columns)
    none => contents.rows.push(read_row(reader.row_number, reader.row, usual_columns))
  }

  while next_row(edit reader, separator) {
    contents.rows.push(read_row(reader.row_number, reader.row, named else usual_columns))
  }

  if contents.rows.is_empty() { fail no_packages() }
  contents
}

// ## Rows and cells

// The commas in a pasted description can outnumber the tabs, and mislead the guess. That shows as a
// tab in the middle of a first cell that isn't quoted.
fn separator_of(text: Str) -> csv.Separator {
  guess = csv.guess_separator(text)
  first_cell = unicode.trim(text.cut(guess).0)
  if first_cell.has('\t') and not first_cell.starts_with("\"") { '\t' } else { guess }
}

// Moves on to the next row that isn't blank, and returns false if there's none. A row that may not
// have been split rightly is refused here, before anything is made of its cells.
fn next_row(edit reader: csv.Reader, separator: u8) -> Bool {
  loop {
    has_row = reader.next() catch error { fail refusal(error.line, :unreadable(error.kind)) }
    if not has_row { return false }
    if reader.row.any(cell => may_hide_rows(cell, separator)) {
      fail refusal(reader.row_number, :hidden_rows)
    }

    if not reader.row.all(cell => cell.is_blank()) { return true }
  }
}

const line_breaks = ascii_set("\r\n")

// Two ditto marks are read as the quotes around one cell, which takes in the rows between them.
fn may_hide_rows(cell: Str, separator: u8) -> Bool {
  claim if separates_after_line_break(cell, separator) { result }

  at = cell.bytes.find_in(line_breaks) else return false

  // If the second mark begins its row, the cell ends before that row's first separator.
  is_rest_of_row = cell.bytes.first() == separator and cell.bytes[at..].trim().is_empty()
  cell.bytes[at..].has(separator) or is_rest_of_row
}

spec fn separates_after_line_break(cell: Str, separator: u8) -> Bool {
  any at, byte in cell.bytes { byte is '\n' | '\r' and cell.bytes[at..].has(separator) }
}

// ## The first row

// Returns the columns that it names, or none if it's a package.
fn read_first_row(number: Int, cells: [Text], separator: u8) -> Columns? {
  named = headings(cells)
  problem = first_row_problem(
    names_columns: named is not none,
    has_digit: cells[0].bytes.any(byte => byte.is_digit()),
    is_of_report: heads_a_report(cells),
    has_other_separator: cells[0].bytes.any(byte => byte != separator and byte is ',' | ';' | '|'),
  )

  if problem is some(found) { fail refusal(number, found) }
  named
}

// Headings that aren't known would be registered, and later reported as missing, so a package needs
// a digit in its first cell. A wrong guess at the separator leaves the real one in that cell. No
// two of these lines overlap, so their order doesn't matter.
table first_row_problem(
  names_columns: Bool,
  has_digit: Bool,
  is_of_report: Bool,
  has_other_separator: Bool,
) -> Problem? {
  true  | _     | false | _     => none
  true  | _     | true  | _     => :report_headings
  false | false | true  | _     => :report_headings
  false | false | false | _     => :unknown_headings
  false | true  | _     | true  => :unclear_separator
  false | true  | _     | false => none
}

// Returns none if these cells aren't headings.
fn headings(cells: [Text]) -> Columns? {
  titles = cells.map(cell => unicode.name_key(cell))
  Columns {
    label: try titles.find_where(title => title == "label"),
    shelf: try titles.find_where(title => title is "shelf" | "location"),
    description: titles.find_where(title => title == "description"),
    case_number: titles.find_where(title => title is "case" | "case number"),
    count: cells.size,
  }
}

// A report's download has rows that aren't packages, and puts an apostrophe before some labels.
fn heads_a_report(cells: [Text]) -> Bool {
  // A long note can mislead the guess at the separator, which leaves the headings in one cell.
  titles = if cells is [whole] {
    whole.split(',').list().map(part => unicode.name_key(part))
  } else {
    cells.map(cell => unicode.name_key(cell))
  }

  ["result", "why", "note"].all(title => titles.has(title))
}

// This goes by position, since of two columns with the same heading only the first is read.
fn unread_headings(cells: [Text], columns: Columns) -> List<Text> {
  Columns { label, shelf, description, case_number, count: _ } = columns
  used = [some(label), some(shelf), description, case_number]
  var unread = List<Text>()
  for column, cell in cells {
    if not used.has(column) and not cell.is_blank() { unread.push(unicode.trim(cell)) }
  }

  unread
}

// ## A package's row

fn read_row(number: Int, cells: [Text], columns: Columns) -> Row {
  // Headings never become a package, and no cell that's outside the columns is lost.
  claim if succeeds { headings(cells) is none }
  claim if succeeds {
    every column, cell in cells { column < columns.count or cell.is_blank() }
  }

  if headings(cells) is not none { fail refusal(number, :repeated_headings) }
  if cells.find_last_where(cell => not cell.is_blank()) is some(last) and last >= columns.count {
    fail refusal(number, :extra_cell(columns.count))
  }

  details = Details {
    label: Label.of(cell_at(cells, columns.label)) else fail refusal(number, :bad_label),
    shelf: ShelfName.of(cell_at(cells, columns.shelf)) else fail refusal(number, :bad_shelf),
    case_number: CaseNumber.of(cell_at(cells, columns.case_number))
      else fail refusal(number, :long_case_number),
    description: Description.of(cell_at(cells, columns.description))
      else fail refusal(number, :long_description),
  }

  Row { number, details }
}

// A row may leave off its last cells.
fn cell_at(cells: [Text], column: Int?) -> Text {
  unicode.trim(cells.get(column else return "") else "")
}
