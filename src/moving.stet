// Updating the register from a closed inventory, for misplaced packages that stay where they were
// found.
import calls
import fields
import server/backend { Staff, Tx }
import ../share/labels { Label }
import ../share/names { ShelfName }
import ./access
import ./compare { Finding }
import ./history
import ./records { Package }
import ./shelves
import ./state { State }
import ./trail { listed }

// `shelf` is the one that the report gives. `obstacle` says why it can't be moved, if it can't.
pub data Misplaced {
  key label: Label,
  description: Text,
  shelf: Text,
  found_on: Text,
  obstacle: Text?,
}

pub Misplaced is fields.Fields

// `package` is as it's registered now.
data Move { id: Text, package: Package, to: ShelfName }

type Prospect = movable(Move) | blocked(why: Text)

// The only inventory that the register may be updated from. One that's abandoned isn't closed.
export query last_closed(_: Staff, db: State) -> Int? {
  db.inventories.all().to_list().last_where(((_, it)) => it.status is :closed).map(it => it.0)
}

// These are in the order of their labels, as the report has them.
export query list(staff: Staff, db: State, inventory: Int) -> List<Misplaced> {
  misplaced_in(db, staff, inventory).map(finding => {
    reported = finding.package
    Misplaced {
      label: reported.label,
      description: registered(db, staff, reported.label)?.1.description else reported.description,
      shelf: reported.shelf,
      found_on: listed(finding.elsewhere),
      obstacle: if prospect(db, staff, finding) is :blocked(why) { why } else { none },
    }
  })
}

// Returns how many were moved.
export mutation move_all(
  staff: Staff,
  edit db: State,
  edit tx: Tx,
  inventory: Int,
  ticked: List<Label>,
) -> Int {
  access.check_unlocked(db)
  if ticked.is_empty() { fail calls.invalid("Tick at least one package.") }
  moves = plan(db, staff, inventory, ticked)
  title = access.inventory(db, staff, inventory).title
  for Move { id, package, to } in moves {
    db.packages.put(id, records.for_supervisors(Package { ..package, shelf: to }))
    history.record(
      edit db,
      tx,
      "Moved {package.label} from {package.shelf} to {to}, where “{title}” found it.",
    )
  }

  moves.size
}

// One move for each ticked label, or else a refusal that names all those that have none.
fn plan(db: State, staff: Staff, inventory: Int, ticked: [Label]) -> List<Move> {
  findings = Map.of(misplaced_in(db, staff, inventory), it => (it.package.label, it))
  var moves = List<Move>(), refused = List<Text>()
  for label in Set.of(ticked).keys() {
    if findings.get(label) is some(finding) and prospect(db, staff, finding) is :movable(move) {
      moves.push(move)
    } else {
      refused.push(label)
    }
  }

  if not refused.is_empty() {
    fail calls.invalid("Nothing was moved, since {listed(refused)} can't be.")
  }

  moves
}

fn misplaced_in(db: State, staff: Staff, inventory: Int) -> List<Finding> {
  if last_closed(staff, db) != inventory {
    fail calls.invalid("Only the most recently closed inventory can update the register.")
  }

  report = access.report(db, staff, inventory) else panic("a closed inventory has a report")
  report.comparison.findings.filter(finding => finding.category is :misplaced)
}

// The package that has this label now, with its id.
fn registered(db: State, staff: Staff, label: Str) -> (Text, Package)? {
  id = try access.id_of_label(db, staff, label)
  (id, access.as_supervisor(staff, try db.packages.get(id)))
}

fn prospect(db: State, staff: Staff, finding: Finding) -> Prospect {
  (label, home) = (finding.package.label, finding.package.shelf)
  (id, package) = registered(db, staff, label) else return :blocked("It's no longer registered.")
  if finding.elsewhere.any(shelf => shelves.find(db, shelf) == package.shelf) {
    return :blocked("It's already registered on {package.shelf}.")
  }

  [found_on] = finding.elsewhere else return :blocked("It was found on several shelves.")
  if shelves.find(db, home) != package.shelf {
    return :blocked("It's no longer registered on {home}, but on {package.shelf}.")
  }

  to = shelves.find(db, found_on) else return :blocked("Shelf {found_on} has been removed.")
  :movable(Move { id, package, to })
}
