// Who may see what. An export that takes `Staff` has already refused every counter.
import extra/text_order
import server/backend { Staff }
import ../share/names { ShelfName }
import ./state { State }

// The shelves in the order that people expect, with A-2 before A-10.
pub fn shelves(db: State, _: Staff) -> List<ShelfName> {
  var shelf_names = db.shelves.all().values()
  text_order.sort_by(edit shelf_names, name => name)
  shelf_names
}
