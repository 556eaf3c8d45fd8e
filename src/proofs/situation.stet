// Why the counts among a shelf's turns are the sheets that have been handed in.
part of situation

proof fn counts_are_handed_in(
  counts: [Count],
  turns: [Turn],
  db: State,
  inventory: Int,
  shelf: Str,
) {
  require access.are_turns(turns, db, inventory, shelf), counts == counts_among(shelf, turns)

  claim every count in counts {
    standing.handed_in(db, inventory, shelf, count.counter_id) is not none and every label: Text {
      count.labels.has(label) == standing.has_typed(db, inventory, shelf, count.counter_id, label)
    }
  }

  claim every id: Text {
    standing.handed_in(db, inventory, shelf, id) is none
      or any count in counts { count.counter_id == id }
  }
}

proof fn last_count_is_latest(
  counts: [Count],
  turns: [Turn],
  db: State,
  inventory: Int,
  shelf: Str,
) {
  require access.are_turns(turns, db, inventory, shelf), counts == counts_among(shelf, turns)

  claim if counts.last() is some(latest) {
    latest.shelf == shelf
      and every label in latest.labels { standing.is_in_latest(db, inventory, shelf, label) }
  }

  last_count_is_last_handed_in(shelf, turns)
}

proof fn last_count_is_last_handed_in(shelf: Str, turns: [Turn]) {
  claim counts_among(shelf, turns).last() == latest_count(shelf, turns)

  if turns.size > 0 { last_count_is_last_handed_in(shelf, turns[..turns.size - 1]) }
}

spec fn are_homes(homes: Homes, db: State, inventory: Int) -> Bool {
  every label: Text {
    if homes.shelf_of(label) is some(home) {
      standing.is_registered_on(db, home, label)
        and (homes.is_away(label) or standing.is_in_latest(db, inventory, home, label))
    }
  }
}

spec fn follows_turns(homes: Homes, registered: [Placed], turns: Map<Text, List<Turn>>) -> Bool {
  has_all = every it in registered { homes.shelf_of(it.label) is not none }
  has_all and every label: Text {
    if homes.shelf_of(label) is some(shelf) {
      is_there = turns.get(shelf) is some(all)
        and latest_count(shelf, all) is some(latest)
        and latest.labels.has(label)
      registered.has(Placed { label, shelf }) and homes.is_away(label) == not is_there
    }
  }
}

proof fn homes_are_true(
  homes: Homes,
  packages: [Package],
  turns: Map<Text, List<Turn>>,
  db: State,
  inventory: Int,
) {
  require follows_turns(homes, packages.map(package => package.placed()), turns)
  require every package in packages { standing.is_registered_on(db, package.shelf, package.label) }
  require every shelf, all in turns { access.are_turns(all, db, inventory, shelf) }

  claim every package in packages { homes.shelf_of(package.label) is not none }
  claim are_homes(homes, db, inventory)

  prove every shelf, all in turns {
    if latest_count(shelf, all) is some(latest) {
      every label in latest.labels { standing.is_in_latest(db, inventory, shelf, label) }
    }
  }
}
