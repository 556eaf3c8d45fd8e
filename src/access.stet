// Who may see what. Only a supervisor's call has a `Staff`, so a counter's query can't use the
// functions that take one.
import calls
import extra/text_order
import server/backend { Staff, User }
import server/private_rows { Private }
import ../share/names { ShelfName }
import ./overview { Overview }
import ./records { Check, Inventory, Package, Report, Review, Sheet, Writing }
import ./results { Results }
import ./roles
import ./standing
import ./state { State }

// ## Counters

// Returns the user's sheet for a shelf in the open inventory, and what they've typed on it. Someone
// who has been promoted no longer has one, since they can now see the register.
pub fn own_sheet(db: State, user: User, inventory: Int, shelf: Str) -> (Sheet, Writing)? {
  claim if result is some((sheet, _)) { sheet.writing.owner == user.id }

  // The claim about adding a label goes by this, and would be true if nobody ever got their sheet.
  claim (result is not none)
    == (not roles.is_supervisor(user.role)
      and db.open_inventory() == inventory
      and db.sheets.row((inventory, shelf, user.id))?.writing.owner == user.id)

  if roles.is_supervisor(user.role) or db.open_inventory() != inventory { return none }
  sheet = try db.sheets.get((inventory, shelf, user.id))
  writing = copy try sheet.writing.read(private_rows.read_as(user.id))
  (sheet, writing)
}

pub fn sheet_to_write_on(db: State, user: User, inventory: Int, shelf: Str) -> (Sheet, Writing) {
  (sheet, writing) = own_sheet(db, user, inventory, shelf) else fail not_assigned()
  if sheet.handed_in_at is not none { fail calls.invalid("You've already handed in {shelf}.") }
  (sheet, writing)
}

// It's the same whether the shelf is someone else's or doesn't exist.
pub fn not_assigned() -> calls.CallError {
  calls.not_found("That shelf isn't assigned to you, or its inventory has ended.")
}

// ## Supervisors

// A supervisor may look inside any row.
pub fn as_supervisor<T: Copy + Owned>(_: Staff, stored: Private<T>) -> T {
  claim identical(standing.inside(stored), some(result))

  stored.read(private_rows.read_as(stored.owner)) else panic("an owner can read their row")
}

// The shelves in the order that people expect, with A-2 before A-10.
pub fn shelves(db: State, _: Staff) -> List<ShelfName> {
  claim every name in result { standing.has_shelf(db, name) }
  claim every (_, name) in db.shelves.entries() { result.has(name) }

  var shelf_names = db.shelves.all().values()
  spec unsorted = shelf_names
  prove unsorted == db.shelves.entries().map(entry => entry.1)
  text_order.sort_by(edit shelf_names, name => name)
  prove every name in shelf_names { unsorted.has(name) }
  prove every name in unsorted { shelf_names.has(name) }
  shelf_names
}

// The whole register, by id.
pub fn packages(db: State, staff: Staff) -> Map<Text, Package> {
  var register = Map<Text, Package>()
  for row in db.packages.all() { register[row.key()] = as_supervisor(staff, row.value()) }
  register
}

// The same, without their ids.
pub fn all_packages(db: State, staff: Staff) -> List<Package> {
  claim standing.is_register(result, db)

  db.packages.all().values().map(stored => as_supervisor(staff, stored))
}

// The same, in the order of their labels.
pub fn packages_in_order(db: State, staff: Staff) -> List<Package> {
  claim standing.is_register(result, db)

  var register = all_packages(db, staff)
  text_order.sort_by(edit register, package => package.label)
  register
}

pub fn package(db: State, staff: Staff, id: Str) -> Package {
  stored =
    db.packages.get(id) else fail calls.not_found("That package is no longer in the register.")
  as_supervisor(staff, stored)
}

pub fn id_of_label(db: State, _: Staff, label: Str) -> Text? {
  (id, _) = try db.packages.find(it => it.label_hash, records.hash_of(label))
  id
}

pub fn check_unlocked(db: State) {
  if db.open_inventory() is not none {
    fail calls.invalid("The register is locked until the open inventory has ended.")
  }
}

pub fn inventory(db: State, _: Staff, number: Int) -> Inventory {
  db.inventories.get(number) else fail calls.not_found("There's no such inventory.")
}

// Returns none while the inventory is open.
pub fn report(db: State, staff: Staff, inventory: Int) -> Report? {
  db.reports.get(inventory).map(stored => as_supervisor(staff, stored))
}

// These two also return none for an inventory that ended before its words were saved.
pub fn final_overview(db: State, staff: Staff, inventory: Int) -> Overview? {
  db.final_overviews.get(inventory).map(stored => as_supervisor(staff, stored))
}

pub fn final_results(db: State, staff: Staff, inventory: Int) -> Results? {
  db.final_results.get(inventory).map(stored => as_supervisor(staff, stored))
}

// A label that nobody has reviewed has an empty review.
pub fn review(db: State, staff: Staff, inventory: Int, label: Str) -> Review {
  stored = db.reviews.get((inventory, records.hash_of(label))) else return Review { label }
  as_supervisor(staff, stored)
}

pub fn reviews(db: State, staff: Staff, inventory: Int) -> List<Review> {
  claim every review: Review {
    result.has(review) == standing.has_review(db, inventory, review)
  }

  db.reviews.all().under(inventory).to_list().map(((_, stored)) => as_supervisor(staff, stored))
}

// The checks that were made while the count with this turn was the shelf's latest.
pub fn checks(db: State, staff: Staff, inventory: Int, shelf: Str, turn: Int) -> List<Check> {
  claim every check: Check {
    result.has(check) == standing.has_check(db, inventory, shelf, turn, check)
  }

  rows = db.checks.all().under((inventory, shelf, turn)).to_list()
  rows.map(((_, stored)) => as_supervisor(staff, stored))
}

pub fn check_open(db: State, inventory: Int) {
  if db.open_inventory() != inventory { fail calls.invalid("That inventory has ended.") }
}

// A sheet as a supervisor may see it. They can't read one until it's handed in, so they can't take
// back a count because of what it says.
pub data Turn { number: Int, counter_id: Text, label_count: Int, handed_in: HandedIn? }

pub data HandedIn { at: Moment, writing: Writing }

// A shelf's counts, from first to last.
pub fn turns(db: State, staff: Staff, inventory: Int, shelf: Str) -> List<Turn> {
  claim are_turns(result, db, inventory, shelf)

  sheets = db.sheets.all().under((inventory, shelf)).to_list()
  prove every (key, sheet) in sheets {
    key.0 == inventory and key.1 == shelf and db.sheets.row(key) == sheet
  }

  sheets.map(((key, sheet)) => turn_of(staff, key.2, sheet)).sorted_by(turn => turn.number)
}

fn turn_of(staff: Staff, counter_id: Str, sheet: Sheet) -> Turn {
  claim result.counter_id == counter_id and shows(result, sheet)

  writing = as_supervisor(staff, sheet.writing)
  handed_in = sheet.handed_in_at.map(at => HandedIn { at, writing })
  Turn { number: sheet.turn, counter_id, label_count: writing.labels.size, handed_in }
}

// One turn for each of the shelf's sheets, in order.
pub spec fn are_turns(all: [Turn], db: State, inventory: Int, shelf: Str) -> Bool {
  adds_none = every turn in all {
    db.sheets.row((inventory, shelf, turn.counter_id)) is some(sheet) and shows(turn, sheet)
  }

  misses_none = every id: Text {
    db.sheets.row((inventory, shelf, id)) is none or any turn in all { turn.counter_id == id }
  }

  is_sorted = every i in 0..all.size {
    every j in i..all.size { all[i].number <= all[j].number }
  }

  adds_none and misses_none and is_sorted
}

spec fn shows(turn: Turn, sheet: Sheet) -> Bool {
  turn.number == sheet.turn
    and turn.handed_in?.at == sheet.handed_in_at
    and if turn.handed_in is some(handed_in) { standing.inside(sheet.writing) == handed_in.writing }
}
