// Why the last turn that's handed in is the latest sheet in the store.
part of situation

spec fn are_last_in(counts: [Count], turns: Map<Text, List<Turn>>) -> Bool {
  adds_none = every count in counts {
    turns.get(count.shelf) is some(all) and latest_count(count.shelf, all) == count
  }

  adds_none and every shelf, all in turns {
    if latest_count(shelf, all) is some(count) { counts.has(count) }
  }
}

proof fn counts_are_latest(
  counts: [Count],
  turns: Map<Text, List<Turn>>,
  db: State,
  inventory: Int,
) {
  require are_last_in(counts, turns)
  require every shelf, all in turns {
    standing.has_shelf(db, shelf) and access.are_turns(all, db, inventory, shelf)
  }

  require every (_, shelf) in db.shelves.entries() { turns.has(shelf) }

  claim standing.are_latest(counts, db, inventory)

  prove every shelf, all in turns {
    match latest_count(shelf, all) {
      some(count) => standing.is_latest(count, db, inventory) and count.shelf == shelf
      none => every id: Text { standing.handed_in(db, inventory, shelf, id) is none }
    }
  }
}
