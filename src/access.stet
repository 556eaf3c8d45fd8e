// Who may see what. Only a supervisor's call has a `Staff`, so a counter's query can't use the
// functions that take one.
import calls
import extra/text_order
import server/backend { Staff, User }
import server/private_rows { Private }
import ../share/names { ShelfName }
import ./records { Inventory, Package, Report, Review, Sheet, Writing }
import ./roles
import ./state { State }

// ## Counters

// Returns the user's sheet for a shelf in the open inventory, and what they've typed on it. Someone
// who has been promoted no longer has one, since they can now see the register.
pub fn own_sheet(db: State, user: User, inventory: Int, shelf: Str) -> (Sheet, Writing)? {
  claim if result is some((sheet, _)) { sheet.writing.owner == user.id }

  if roles.is_supervisor(user.role) or db.open_inventory() != inventory { return none }
  sheet = try db.sheets.get((inventory, shelf, user.id))
  writing = copy try sheet.writing.read(private_rows.read_as(user.id))
  (sheet, writing)
}

pub fn sheet_to_write_on(db: State, user: User, inventory: Int, shelf: Str) -> (Sheet, Writing) {
  (sheet, writing) = own_sheet(db, user, inventory, shelf) else fail not_assigned()
  if sheet.handed_in_at is not none { fail calls.invalid("You've already handed in {shelf}.") }
  (sheet, writing)
}

// It's the same whether the shelf is someone else's or doesn't exist.
pub fn not_assigned() -> calls.CallError {
  calls.not_found("That shelf isn't assigned to you, or its inventory has ended.")
}

// ## Supervisors

// A supervisor may look inside any row.
pub fn as_supervisor<T: Copy + Owned>(_: Staff, stored: Private<T>) -> T {
  stored.read(private_rows.read_as(stored.owner)) else panic("an owner can read their row")
}

// The shelves in the order that people expect, with A-2 before A-10.
pub fn shelves(db: State, _: Staff) -> List<ShelfName> {
  var shelf_names = db.shelves.all().values()
  text_order.sort_by(edit shelf_names, name => name)
  shelf_names
}

// The whole register, by id.
pub fn packages(db: State, staff: Staff) -> Map<Text, Package> {
  var register = Map<Text, Package>()
  for row in db.packages.all() { register[row.key()] = as_supervisor(staff, row.value()) }
  register
}

pub fn package(db: State, staff: Staff, id: Str) -> Package {
  stored =
    db.packages.get(id) else fail calls.not_found("That package is no longer in the register.")
  as_supervisor(staff, stored)
}

pub fn id_of_label(db: State, _: Staff, label: Str) -> Text? {
  (id, _) = try db.packages.find(it => it.label_hash, records.hash_of(label))
  id
}

pub fn check_unlocked(db: State) {
  if db.open_inventory() is not none {
    fail calls.invalid("The register is locked until the open inventory has ended.")
  }
}

pub fn inventory(db: State, _: Staff, number: Int) -> Inventory {
  db.inventories.get(number) else fail calls.not_found("There's no such inventory.")
}

// Returns none while the inventory is open.
pub fn report(db: State, staff: Staff, inventory: Int) -> Report? {
  db.reports.get(inventory).map(stored => as_supervisor(staff, stored))
}

// A label that nobody has reviewed has an empty review.
pub fn review(db: State, staff: Staff, inventory: Int, label: Str) -> Review {
  stored = db.reviews.get((inventory, records.hash_of(label))) else return Review { label }
  as_supervisor(staff, stored)
}

pub fn reviews(db: State, staff: Staff, inventory: Int) -> List<Review> {
  db.reviews.all().under(inventory).map(row => as_supervisor(staff, row.value()))
}

pub fn check_open(db: State, inventory: Int) {
  if db.open_inventory() != inventory { fail calls.invalid("That inventory has ended.") }
}

// A sheet as a supervisor may see it. They can't read one until it's handed in, so they can't take
// back a count because of what it says.
pub data Turn { number: Int, counter_id: Text, label_count: Int, handed_in: HandedIn? }

pub data HandedIn { at: Moment, writing: Writing }

// A shelf's counts, from first to last.
pub fn turns(db: State, staff: Staff, inventory: Int, shelf: Str) -> List<Turn> {
  unordered = db.sheets.all().under((inventory, shelf)).map(row => {
    sheet = row.value()
    writing = as_supervisor(staff, sheet.writing)
    handed_in = sheet.handed_in_at.map(at => HandedIn { at, writing })
    Turn {
      number: sheet.turn,
      counter_id: row.key().2,
      label_count: writing.labels.size,
      handed_in,
    }
  })

  unordered.sorted_by(turn => turn.number)
}
