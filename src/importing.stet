// Adds a whole spreadsheet to the register, or else none of it.
import server/backend { Staff, Tx }
import ./access
import ./history
import ./import_refusals { other_details, refusal }
import ./records
import ./register { Details }
import ./shelves
import ./spreadsheet { Contents }
import ./state { State }

// `left_out` has the heading of each column that wasn't imported.
pub data Imported { added: Int, already_there: Int, new_shelves: Int, left_out: List<Text> }

export mutation add_all(staff: Staff, edit db: State, edit tx: Tx, text: Text) -> Imported {
  access.check_unlocked(db)
  (packages_before, shelves_before) = (db.packages.size(), db.shelves.size())
  var first_rows = Map<Text, Int>()
  Contents { rows, left_out } = spreadsheet.read_rows(text)
  for row in rows {
    label = add_unless_there(staff, edit db, edit tx, row.details) catch problem {
      fail refusal(row.number, :not_added(problem.message))
    }

    // Two rows that are alike may be two packages, and only one of them would be looked for.
    first = first_rows.get_or_insert(label, row.number)
    if first != row.number { fail refusal(row.number, :repeated_label(label, first)) }
  }

  added = db.packages.size() - packages_before
  history.record(
    edit db,
    tx,
    "Imported {added.with_noun("package", "packages")} into the register.",
  )
  Imported {
    added,
    already_there: rows.size - added,
    new_shelves: db.shelves.size() - shelves_before,
    left_out,
  }
}

// Skips a package that's registered with just these details, so that a longer version of the same
// spreadsheet can be imported later. Returns its label.
fn add_unless_there(staff: Staff, edit db: State, edit tx: Tx, details: Details) -> Text {
  if shelves.find(db, details.shelf) is none { _ = shelves.create(edit db, details.shelf) }
  wanted = register.tidied(db, details)
  if access.id_of_label(db, staff, wanted.label) is some(id) {
    if access.package(db, staff, id) == wanted { return wanted.label }
    fail other_details(wanted.label)
  }

  db.packages.insert(tx.new_id(), records.for_supervisors(wanted))
  wanted.label
}
