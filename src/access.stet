// Who may see what. Only a supervisor's call has a `Staff`, so a counter's query can't use the
// functions that take one.
import calls
import extra/text_order
import server/backend { Staff }
import server/private_rows { Private }
import ../share/names { ShelfName }
import ./records { Inventory, Package }
import ./state { State }

// A supervisor may look inside any row.
pub fn as_supervisor<T: Copy + Owned>(_: Staff, stored: Private<T>) -> T {
  stored.read(private_rows.read_as(stored.owner)) else panic("an owner can read their row")
}

// The shelves in the order that people expect, with A-2 before A-10.
pub fn shelves(db: State, _: Staff) -> List<ShelfName> {
  var shelf_names = db.shelves.all().values()
  text_order.sort_by(edit shelf_names, name => name)
  shelf_names
}

// The whole register, by id.
pub fn packages(db: State, staff: Staff) -> Map<Text, Package> {
  var register = Map<Text, Package>()
  for row in db.packages.all() { register[row.key()] = as_supervisor(staff, row.value()) }
  register
}

pub fn package(db: State, staff: Staff, id: Str) -> Package {
  stored =
    db.packages.get(id) else fail calls.not_found("That package is no longer in the register.")
  as_supervisor(staff, stored)
}

pub fn id_of_label(db: State, _: Staff, label: Str) -> Text? {
  (id, _) = try db.packages.find(it => it.label_hash, records.hash_of(label))
  id
}

pub fn check_unlocked(db: State) {
  if db.open_inventory() is not none {
    fail calls.invalid("The register is locked until the open inventory has ended.")
  }
}

pub fn inventory(db: State, _: Staff, number: Int) -> Inventory {
  db.inventories.get(number) else fail calls.not_found("There's no such inventory.")
}
