test "columns are found by their headings, or else by their order" {
  knife = Details { label: "EV-1", shelf: "A-1", case_number: "CR-7", description: "Knife, 8 in" }
  expect read_rows("EV-1\tA-1\tKnife, 8 in\tCR-7\n").rows == [Row { number: 1, details: knife }]
  with_headings =
    "Case Number,Officer,Location,Label,Description\n,,,,\nCR-7,Li,A-1,EV-1,\"Knife, 8 in\""
  expect read_rows(with_headings).rows == [Row { number: 3, details: knife }]
}

test "pasted cells aren't split at the commas in a description" {
  expect read_rows("SAFE\tA-1\tCash, keys, cards, ID") fails e
    and e.message.starts_with("Row 1: It looks like headings")
  rows = read_rows("EV-1\tA-1\tCash, keys, cards, ID\nEV-2\tA-1\tKnife, 8 in").rows
  expect rows.map(row => "{row.details.label} on {row.details.shelf}")
    == ["EV-1 on A-1", "EV-2 on A-1"]
}

test "a first row isn't imported with several of its cells as one label" {
  expect read_rows(each("SAFE;A-1;Cash, keys, cards, ID", "EV-1,A-1,Cash; keys; cards; ID")) fails e
    and e.message.starts_with("Row 1: It isn't clear what separates its cells.")
}

table Mark  | text: Str {
  comma     | ", "
  semicolon | "; "
  bar       | " | "
}

type Marks = List<Mark> where it.size <= 8

test "pasted rows read back as they were, however they're punctuated" (
  first: Marks,
  later: List<Marks>,
) {
  var text = "", wanted = List<Details>()
  for i, marks in [first] + later {
    description = marks.map(mark => "key{mark.text}").join("") + "ring"
    text.add("EV-{i}\tA-1\t{description}\n")
    wanted.push(Details { label: "EV-{i}", shelf: "A-1", case_number: "", description })
  }

  expect read_rows(text).rows.map(row => row.details) == wanted
}

test "with any separator, rows read back as they were, or else do under headings" (
  separator: Mark,
  first: Marks,
  later: List<Marks>,
) {
  var text = "", wanted = List<Details>()
  for i, marks in [first] + later {
    others = marks.filter(mark => mark != separator)
    description = others.map(mark => "key{mark.text}").join("") + "ring"
    text.add("EV-{i}{separator.text}A-1{separator.text}{description}\n")
    wanted.push(Details { label: "EV-{i}", shelf: "A-1", case_number: "", description })
  }

  contents = read_rows(text) catch problem {
    expect problem.message.starts_with("Row 1: It isn't clear what separates its cells.")
    read_rows("Label{separator.text}Shelf{separator.text}Description\n{text}")
  }

  expect contents.rows.map(row => row.details) == wanted
}

test "a CSV file isn't split at a tab in one of its cells" {
  text = each("\tEV-1\t,A-1,Knife,CR-7", "\"EV\t1\",A-1", "EV-1,A-1,Knife\t8 in")
  expect read_rows(text).rows[0].details.shelf == "A-1"
}

test "a row that can't be read is named" {
  expect read_rows("EV-1,A-1\nEV-2\n") fails e and e.message.starts_with("Row 2: It needs a shelf")
  expect read_rows("EV-1,A-1\n\"EV-2,A-1") fails e and e.message.starts_with("Row 2: It can't be")
  expect read_rows(each("", "label,shelf")) fails e
    and e.message == "There are no packages in that."
}

table Title   | text: Str {
  blank       | ""
  location    | "Location"
  description | "DESCRIPTION"
  case        | "Case"
  unknown     | "Officer"
}

// The titles that follow Label and Shelf, and whether each cell after those two has anything in it.
type Titles = List<Title> where it.size <= 4
type Filled = List<Bool> where it.size <= 5
type Line = package(Filled) | titles(Titles, is_reversed: Bool)
type Lines = List<Line> where it.size <= 4

fn Line.cells(self, row_number: Int) -> List<Text> {
  match self {
    :package(filled) => List.filled_by(2 + filled.size, column => {
      if column < 2 or filled[column - 2] { "R{row_number}C{column}" } else { " " }
    })

    :titles(others, is_reversed) => {
      cells: List<Text> = ["Label", "shelf"] + others.map(title => Text(title.text))
      if is_reversed { cells.reversed() } else { cells }
    }
  }
}

test "a spreadsheet is read with no cell lost, or else its first bad row is named" (
  first_titles: Titles?,
  first_package: Filled,
  later: Lines,
) {
  var lines: List<Line> = [Line.package(first_package)] + later
  if first_titles is some(others) { lines.insert(0, :titles(others, is_reversed: false)) }
  grid = List.filled_by(lines.size, at => lines[at].cells(at + 1))
  separator = each(",", "\t", ";", "|")
  text = grid.map(cells => cells.join(separator)).join("\n")
  titles: List<Text> = if first_titles is none {
    ["Label", "Shelf", "Description", "Case"]
  } else {
    copy grid[0]
  }

  for at, cells in grid {
    is_too_long = cells[min(titles.size, cells.size)..].any(cell => not cell.is_blank())
    if is_too_long or (at > 0 and lines[at] is :titles(_, _)) {
      expect read_rows(text) fails e and e.message.starts_with("Row {at + 1}: ")
      return
    }
  }

  Contents { rows, left_out } = read_rows(text)
  expect rows.size == lines.count(line => line is :package(_))
  for row in rows {
    Details { label, shelf, case_number, description } = row.details
    kept = [label[..], shelf[..], case_number[..], description[..]]
    for column, cell in grid[row.number - 1] {
      if cell.is_blank() or kept.has(cell) { continue }
      expect titles[column].is_blank() or left_out.has(titles[column])
    }
  }
}

// For each of a few rows, which of its four cells are ditto marks.
type Dittos = List<[Bool; 4]> where it.size <= 5

test "wherever ditto marks stand, an import is refused or swallows no row" (dittos: Dittos) {
  (separator, line_end) = (each(",", "\t", ";", "|"), each("\n", "\r\n"))
  label_at = each(0..4)
  var titles: List<Text> = ["Officer", "Shelf", "Description"]
  titles.insert(label_at, "Label")
  var lines: List<Text> = [titles.join(separator)], wanted = List<Text>()
  for row, is_ditto in dittos {
    wanted.push("R{row}C{label_at}")
    cells = List.filled_by(4, column => {
      if is_ditto[column] and column != label_at { "\"" } else { "R{row}C{column}" }
    })

    lines.push(cells.join(separator))
  }

  contents = read_rows(lines.join(line_end)) catch _ {
    expect dittos.is_empty() or lines.any(line => line.has('"'))
    return
  }

  // Two marks in one row are the quotes around a cell on one line, which README.md warns of.
  expect contents.rows.size == wanted.size
  for at, row in contents.rows {
    expect row.details.label == wanted[at] or lines[at + 1].bytes.count(byte => byte == '"') > 1
  }
}

type Piece = word | separator | other_mark | line_feed | carriage_return
type Pieces = List<Piece> where it.size <= 5

test "a quoted cell is refused, by its row, just if it looks like swallowed rows" (pieces: Pieces) {
  (separator, other) = each((",", ";"), ("\t", ","), (";", "|"), ("|", ","))
  cell = pieces
    .map(piece => match piece {
      :word => "key"
      :separator => separator
      :other_mark => other
      :line_feed => "\n"
      :carriage_return => "\r"
    })
    .join("")

  // The cell is a heading, or is in a column that's read, or in one that's left out.
  var grid: List<List<Text>> = [
    ["Label", "Shelf", "Description", "Officer"],
    ["EV-1", "A-1", "\"two\nlines\"", "Li"],
    ["EV-2", "A-1", "Knife", "Li"],
    ["EV-3", "A-1", "Ring", "Li"],
  ]
  (row, column) = each((0, 3), (2, 2), (3, 3))
  grid[row][column] = "\"{cell}\""
  text = grid.map(cells => cells.join(separator)).join("\n")

  first_break = pieces.find_where(piece => piece is :line_feed | :carriage_return) else pieces.size
  later = pieces[first_break..]
  ends_there = not later.is_empty() and later.all(piece => piece is :line_feed | :carriage_return)
  if later.has(:separator) or (pieces.first() == Piece.separator and ends_there) {
    expect read_rows(text) fails e and e.message.starts_with("Row {row + 1}: A cell that begins")
  } else {
    expect read_rows(text).rows.size == 3
  }
}

// Where each of a report's headings is moved to, or none if its column has been removed.
type Places = [u8?; 5]

test "a report is refused however its columns are moved or spelled, unless one of three is gone" (
  places: Places,
  label_at: u8,
  shelf_at: u8,
) {
  var kept = [(label_at, "Label"), (shelf_at, "Shelf")].map(it => it)
  for i, title in ["Description", "Case", "Result", "Why", "Note"] {
    if places[i] is some(place) { kept.push((place, title)) }
  }

  titles = kept.sorted_by(it => it.0).map(it => Text(it.1))
  separator = each(",", "\t", ";", "|")
  (line, cells) = (titles.join(separator), titles.map(_ => "'007").join(separator))
  spelled = each(copy line, line.upper_ascii(), " {line.lower_ascii()} ")
  text = "{spelled}\n{cells}"
  if places[2..].has(none) {
    expect read_rows(text).rows.map(row => Text(row.details.label)) == ["'007"]
  } else {
    expect read_rows(text) fails e and e.message.contains("an inventory's report")
  }
}

test "a report is called one even without its shelves, but a package isn't taken for its headings" {
  expect read_rows("Label,Result,Why,Note\nEV-1,Found,,") fails e
    and e.message.contains("an inventory's report")
  expect read_rows("EV-1,Result,Why,Note").rows.size == 1
}

test "a report is called one however its notes are punctuated" (lines: List<Marks>) {
  note = lines.map(marks => marks.map(mark => "key{mark.text}").join("")).join("\n")
  text =
    "\u{feff}Label,Description,Case,Shelf,Result,Why,Note\r\nEV-1,,,A-1,Missing,,\"{note}\"\r\n"
  expect read_rows(text) fails e and e.message.starts_with("Row 1: Its headings include Result")
}
