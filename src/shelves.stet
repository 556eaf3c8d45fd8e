// The evidence room's shelves, which a supervisor keeps.
import calls
import unicode
import server/backend { Staff, Tx }
import ../share/labels
import ../share/names { ShelfName }
import ./access
import ./history
import ./state { State }

pub data Shelf { key name: ShelfName, package_count: Int }

export query list(staff: Staff, db: State) -> List<Shelf> {
  access.shelves(db, staff).map(name => Shelf { name, package_count: package_count(db, name) })
}

export mutation add(_: Staff, edit db: State, edit tx: Tx, name: ShelfName) {
  access.check_unlocked(db)
  if find(db, name) is some(existing) {
    fail calls.invalid("There's already a shelf named {existing}.", field: "name")
  }

  added = create(edit db, name)
  history.record(edit db, tx, "Added shelf {added}.")
}

export mutation remove(_: Staff, edit db: State, edit tx: Tx, name: ShelfName) {
  access.check_unlocked(db)
  shelf = named(db, name)
  if package_count(db, shelf) > 0 {
    fail calls.invalid("{shelf} still has packages. Move them to another shelf first.")
  }

  db.shelves.remove(unicode.name_key(shelf))
  history.record(edit db, tx, "Removed shelf {shelf}.")
}

pub fn create(edit db: State, name: Str) -> ShelfName {
  trimmed = ShelfName.of(unicode.trim(name))
    else fail calls.invalid("That can't be a shelf's name.", field: "name")
  db.shelves.insert(unicode.name_key(trimmed), trimmed)
  trimmed
}

// Returns the shelf's name as it's saved, whatever case, spaces or dashes it was typed with. If
// several shelves look alike, each is found by its own name.
pub fn find(db: State, name: Str) -> ShelfName? {
  // The claims about moving a package go by this, and wouldn't notice if it gave another shelf.
  claim if result is some(shelf) {
    db.shelves.row(unicode.name_key(name)) == shelf or labels.plain(shelf) == labels.plain(name)
  }

  if db.shelves.get(unicode.name_key(name)) is some(exact) { return exact }
  db.shelves.all_with_key(it => it.plain_name, labels.plain(name)).values().first()
}

pub fn named(db: State, name: Str) -> ShelfName {
  find(db, name) else fail calls.invalid("There's no shelf named {name}.", field: "shelf")
}

fn package_count(db: State, shelf: Str) -> Int { db.packages.count_by(it => it.shelf, shelf) }
