// Giving shelves to counters, for a first count or a recount, and taking them back.
import calls
import server/backend { Staff, Tx }
import server/members { Member }
import ./access
import ./account
import ./history
import ./records { Sheet, SheetKey }
import ./roles
import ./shelves
import ./state { database, State }

pub data Counter { key id: Text, name: Text, is_invited: Bool }

// The people who can be given a shelf.
export query counters(_: Staff) -> List<Counter> {
  able = database.members().list().items.filter(member => can_count(member))
  named = able.map(it => Counter {
    id: it.id,
    name: account.name_of(database.state(), it.id),
    is_invited: it.invited,
  })

  named.sorted_by(counter => copy counter.name)
}

// `turn` is which count of the shelf the supervisor means to order, so that a screen that's behind
// can't order a recount by accident.
export mutation assign(
  _: Staff,
  edit db: State,
  edit tx: Tx,
  inventory: Int,
  shelf: Text,
  turn: Int,
  counter_id: Text,
) {
  access.check_open(db, inventory)
  name = shelves.named(db, shelf)
  if db.sheets.find(it => it.being_counted, (inventory, name)) is some((key, _)) {
    fail calls.invalid("{account.name_of(db, key.2)} is already counting {name}.")
  }

  if turn != db.sheets.count_under((inventory, name)) + 1 {
    fail calls.invalid("{name} has been counted since you opened this. Look at its results first.")
  }

  give_sheet(edit db, tx, inventory, name, turn, counter_id)
}

// Deals out every shelf that nobody has had yet. It goes round in turn, and not by the number of
// packages, which would tell the counters something about the register.
export mutation share_out(
  staff: Staff,
  edit db: State,
  edit tx: Tx,
  inventory: Int,
  counter_ids: List<Text>,
) {
  access.check_open(db, inventory)
  if counter_ids.is_empty() { fail calls.invalid("Choose at least one counter.") }

  waiting =
    access.shelves(db, staff).filter(shelf => db.sheets.count_under((inventory, shelf)) == 0)
  if waiting.is_empty() { fail calls.invalid("Every shelf has already been assigned.") }
  for i, shelf in waiting {
    // It only adds sheets.
    invariant every key: SheetKey {
      (old db).sheets.row(key) is none or identical(db.sheets.row(key), (old db).sheets.row(key))
    }

    give_sheet(edit db, tx, inventory, shelf, 1, counter_ids[i % counter_ids.size])
  }
}

// Discards what the counter has typed so far. No supervisor has seen it.
export mutation take_back(
  _: Staff,
  edit db: State,
  edit tx: Tx,
  inventory: Int,
  shelf: Text,
  counter_id: Text,
) {
  access.check_open(db, inventory)
  sheet = db.sheets.get((inventory, shelf, counter_id))
    else fail calls.not_found("That shelf has already been taken back.")
  counter = account.name_of(db, counter_id)
  if sheet.handed_in_at is not none {
    fail calls.invalid("{counter} has already handed in {shelf}. You can order a recount.")
  }

  db.sheets.remove((inventory, shelf, counter_id))
  history.record(edit db, tx, "Took {shelf} back from {counter}.")
}

fn give_sheet(edit db: State, tx: Tx, inventory: Int, shelf: Str, turn: Int, counter_id: Str) {
  if not (tx.members.get(counter_id) is some(member) and can_count(member)) {
    fail calls.invalid("Only a counter whose account is enabled can be given a shelf.")
  }

  counter = account.name_of(db, counter_id)
  if db.sheets.has((inventory, shelf, counter_id)) {
    fail calls.invalid(
      "{counter} has already counted {shelf}. A recount needs a different counter."
    )
  }

  db.sheets.insert((inventory, shelf, counter_id), Sheet {
    turn,
    writing: records.blank_writing(counter_id),
  })

  job = if turn == 1 { "count" } else { "recount" }
  history.record(edit db, tx, "Asked {counter} to {job} {shelf}.")
}

fn can_count(member: Member) -> Bool {
  not member.disabled and not roles.is_supervisor(member.role)
}
