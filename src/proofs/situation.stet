// Why the last turn that's handed in is the latest sheet in the store.
part of situation

spec fn are_last_in(counts: [Count], turns: Map<Text, List<Turn>>) -> Bool {
  (every count in counts {
    turns.get(count.shelf) is some(all) and latest_count(count.shelf, all) == count
  })
    and every shelf, all in turns {
      if latest_count(shelf, all) is some(count) { counts.has(count) }
    }
}

proof fn last_is_latest(turns: [Turn], db: State, inventory: Int, shelf: Str) {
  require access.are_turns(turns, db, inventory, shelf)

  claim if latest_count(shelf, turns) is some(count) { standing.is_latest(count, db, inventory) }
  claim every id: Text {
    if standing.handed_in(db, inventory, shelf, id) is not none {
      latest_count(shelf, turns) is not none
    }
  }
}

proof fn counts_are_latest(
  counts: [Count],
  turns: Map<Text, List<Turn>>,
  db: State,
  inventory: Int,
) {
  require are_last_in(counts, turns)
  require every shelf, all in turns {
    standing.has_shelf(db, shelf) and access.are_turns(all, db, inventory, shelf)
  }

  require every (_, shelf) in db.shelves.entries() { turns.has(shelf) }

  claim standing.are_latest(counts, db, inventory)

  prove every shelf, all in turns {
    match latest_count(shelf, all) {
      some(count) => standing.is_latest(count, db, inventory) and count.shelf == shelf
      none => every id: Text { standing.handed_in(db, inventory, shelf, id) is none }
    }
  } by {
    last_is_latest(all, db, inventory, shelf)
  }
}

// This only shows the prover which counts and which ruled-out pairs `is_current` is about.
proof fn comparison_is_current(
  comparison: Comparison,
  register: [Package],
  counts: List<Count>,
  ruled_out: RuledOut,
  db: State,
  inventory: Int,
) {
  require standing.is_register(register, db), standing.are_latest(counts, db, inventory)
  require standing.is_ruled_out(ruled_out, db, inventory)
  require meaning.is_sound(comparison, register, counts, ruled_out)

  claim standing.is_current(comparison, db, inventory)
}
