// Updating the register from a closed inventory, for misplaced packages that stay where they were
// found.
import calls
import fields
import server/backend { Staff, Tx }
import ../share/labels { Label }
import ../share/names { ShelfName }
import ./access
import ./compare { Finding }
import ./history
import ./prose { listed }
import ./records { Package }
import ./shelves
import ./standing
import ./state { State }

// `shelf` is the one that the report gives. `obstacle` says why it can't be moved, if it can't.
pub data Misplaced {
  key label: Label,
  description: Text,
  shelf: Text,
  found_on: Text,
  obstacle: Text?,
}

pub Misplaced is fields.Fields

// `package` is as it's registered now.
data Move { id: Text, package: Package, to: ShelfName }

type Prospect = movable(Move) | blocked(why: Text)

// The only inventory that the register may be updated from. One that's abandoned isn't closed.
export query last_closed(_: Staff, db: State) -> Int? {
  claim succeeds and every number: Int { (result == number) == is_last_closed(db, number) }

  closed =
    db.inventories.all().keys().filter(number => db.inventories.get(number)?.status == :closed)
  prove every number: Int {
    closed.has(number) == (db.inventories.row(number)?.status == :closed)
  }

  closed.max()
}

// These are in the order of their labels, as the report has them.
export query list(staff: Staff, db: State, inventory: Int) -> List<Misplaced> {
  misplaced_in(db, staff, inventory).map(finding => {
    reported = finding.package
    Misplaced {
      label: reported.label,
      description: registered(db, staff, reported.label)?.1.description else reported.description,
      shelf: reported.shelf,
      found_on: listed(finding.elsewhere),
      obstacle: if prospect(db, staff, finding) is :blocked(why) { why } else { none },
    }
  })
}

// Returns how many were moved.
export mutation move_all(
  staff: Staff,
  edit db: State,
  edit tx: Tx,
  inventory: Int,
  ticked: List<Label>,
) -> Int {
  // Whatever changes is a ticked package, which is moved as the report has it.
  claim every id: Text {
    identical(db.packages.row(id), (old db).packages.row(id))
      or (package_at(old db, id) is some(was)
        and ticked.has(was.label)
        and is_moved(old db, db, inventory, id))
  }

  // All of them move, or none.
  claim if fails { identical(db, old db) }
  claim if succeeds {
    every label in ticked {
      any id: Text {
        package_at(old db, id)?.label == label and is_moved(old db, db, inventory, id)
      }
    }
  }

  claim if succeeds {
    result == Set.of(ticked).size and db.log.size() == old db.log.size() + result
  }

  // State's rules are proved from these.
  claim if succeeds { result > 0 and (old db).open_inventory() is none }
  claim keeps_entries(old db, db)

  access.check_unlocked(db)
  if ticked.is_empty() { fail calls.invalid("Tick at least one package.") }
  moves = plan(db, staff, inventory, ticked)
  title = access.inventory(db, staff, inventory).title
  for done, Move { id, package, to } in moves {
    invariant db.log.size() == (old db).log.size() + done and keeps_entries(old db, db)
    invariant every move in moves[..done] {
      package_at(db, move.id) == Package { ..move.package, shelf: move.to }
    }

    db.packages.put(id, records.for_supervisors(Package { ..package, shelf: to }))
    history.record(
      edit db,
      tx,
      "Moved {package.label} from {package.shelf} to {to}, where “{title}” found it.",
    )
  }

  moves.size
}

// Whether this package went from the shelf that the report gives to the one shelf where it was
// found, and is otherwise the same.
spec fn is_moved(before: State, after: State, inventory: Int, id: Str) -> Bool {
  (some(was), some(now)) = (package_at(before, id), package_at(after, id)) else return false
  now == Package { ..was, shelf: now.shelf } and may_move(before, inventory, was, now.shelf)
}

spec fn may_move(db: State, inventory: Int, package: Package, to: Str) -> Bool {
  opaque

  any finding: Finding {
    is_misplaced(db, inventory, finding) and follows(db, finding, package, to)
  }
}

spec fn is_misplaced(db: State, inventory: Int, finding: Finding) -> Bool {
  stored = db.reports.row(inventory) else return false
  report = standing.inside(stored) else return false
  is_last_closed(db, inventory)
    and report.comparison.findings.has(finding)
    and finding.category is :misplaced
}

spec fn follows(db: State, finding: Finding, package: Package, to: Str) -> Bool {
  finding.package.label == package.label
    and shelves.find(db, finding.package.shelf) == package.shelf
    and finding.elsewhere.size == 1
    and shelves.find(db, finding.elsewhere[0]) == to
}

spec fn is_last_closed(db: State, inventory: Int) -> Bool {
  db.inventories.row(inventory)?.status == :closed and every later: Int {
    later <= inventory or db.inventories.row(later)?.status != :closed
  }
}

spec fn keeps_entries(before: State, after: State) -> Bool {
  every number: Int {
    before.log.row(number) is none or identical(after.log.row(number), before.log.row(number))
  }
}

spec fn package_at(db: State, id: Str) -> Package? { standing.inside(try db.packages.row(id)) }

// One move for each ticked label, or else a refusal that names all those that have none.
fn plan(db: State, staff: Staff, inventory: Int, ticked: [Label]) -> List<Move> {
  claim if succeeds { is_one_each(result, ticked) }

  claim if succeeds {
    every move in result {
      package_at(db, move.id) == move.package and may_move(db, inventory, move.package, move.to)
    }
  }

  findings = Map.of(misplaced_in(db, staff, inventory), it => (it.package.label, it))
  var moves = List<Move>(), refused = List<Text>()
  wanted = Set.of(ticked).keys()
  for done, label in wanted {
    invariant if refused.is_empty() { moves.map(move => move.package.label) == wanted[..done] }
    invariant every move in moves {
      package_at(db, move.id) == move.package and may_move(db, inventory, move.package, move.to)
    }

    if findings.get(label) is some(finding) and prospect(db, staff, finding) is :movable(move) {
      moves.push(move)
    } else {
      refused.push(label)
    }
  }

  if not refused.is_empty() {
    fail calls.invalid("Nothing was moved, since {listed(refused)} can't be.")
  }

  prove every i, move in moves { move.package.label == wanted[i] }
  prove every i, label in wanted { moves[i].package.label == label }
  moves
}

spec fn is_one_each(moves: [Move], ticked: [Label]) -> Bool {
  adds_none = every move in moves { ticked.has(move.package.label) }
  misses_none = every label in ticked {
    any move in moves { move.package.label == label }
  }

  repeats_none = every a in moves {
    every b in moves { a.package.label != b.package.label or a == b }
  }

  moves.size == Set.of(ticked).size and adds_none and misses_none and repeats_none
}

fn misplaced_in(db: State, staff: Staff, inventory: Int) -> List<Finding> {
  claim if succeeds {
    every finding in result { is_misplaced(db, inventory, finding) }
  }

  if last_closed(staff, db) != inventory {
    fail calls.invalid("Only the most recently closed inventory can update the register.")
  }

  report = access.report(db, staff, inventory) else panic("a closed inventory has a report")
  report.comparison.findings.filter(finding => finding.category is :misplaced)
}

// The package that has this label now, with its id.
fn registered(db: State, staff: Staff, label: Str) -> (Text, Package)? {
  id = try access.id_of_label(db, staff, label)
  package = access.as_supervisor(staff, try db.packages.get(id))
  if package.label != label { panic("no two labels have the same hash") }
  (id, package)
}

fn prospect(db: State, staff: Staff, finding: Finding) -> Prospect {
  claim if result is :movable(move) {
    package_at(db, move.id) == move.package and follows(db, finding, move.package, move.to)
  }

  (label, home) = (finding.package.label, finding.package.shelf)
  (id, package) = registered(db, staff, label) else return :blocked("It's no longer registered.")
  if finding.elsewhere.any(shelf => shelves.find(db, shelf) == package.shelf) {
    return :blocked("It's already registered on {package.shelf}.")
  }

  [found_on] = finding.elsewhere else return :blocked("It was found on several shelves.")
  if shelves.find(db, home) != package.shelf {
    return :blocked("It's no longer registered on {home}, but on {package.shelf}.")
  }

  to = shelves.find(db, found_on) else return :blocked("Shelf {found_on} has been removed.")
  :movable(Move { id, package, to })
}
