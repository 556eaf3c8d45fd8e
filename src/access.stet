// Who may see what. Only a supervisor's call has a `Staff`, so a counter's query can't use the
// functions that take one.
import extra/text_order
import server/backend { Staff }
import server/private_rows { Private }
import ../share/names { ShelfName }
import ./state { State }

// A supervisor may look inside any row.
pub fn as_supervisor<T: Copy + Owned>(_: Staff, stored: Private<T>) -> T {
  stored.read(private_rows.read_as(stored.owner)) else panic("an owner can read their row")
}

// The shelves in the order that people expect, with A-2 before A-10.
pub fn shelves(db: State, _: Staff) -> List<ShelfName> {
  var shelf_names = db.shelves.all().values()
  text_order.sort_by(edit shelf_names, name => name)
  shelf_names
}
