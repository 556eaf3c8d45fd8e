// The evidence room's shelves, which a supervisor keeps.
import calls
import unicode
import server/backend { Staff, Tx }
import ../share/names { ShelfName }
import ./access
import ./history
import ./state { State }

export query list(staff: Staff, db: State) -> List<ShelfName> { access.shelves(db, staff) }

export mutation add(_: Staff, edit db: State, edit tx: Tx, name: ShelfName) {
  key = unicode.name_key(name)
  if db.shelves.get(key) is some(existing) {
    fail calls.invalid("There's already a shelf named {existing}.", field: "name")
  }

  trimmed = ShelfName.of(unicode.trim(name))
    else fail calls.invalid("That can't be a shelf's name.", field: "name")
  db.shelves.insert(key, trimmed)
  history.record(edit db, tx, "Added shelf {trimmed}.")
}
