// Why the counts among a shelf's turns are the sheets that have been handed in.
part of situation

proof fn counts_are_handed_in(
  counts: [Count],
  turns: [Turn],
  db: State,
  inventory: Int,
  shelf: Str,
) {
  require access.are_turns(turns, db, inventory, shelf), counts == counts_among(shelf, turns)

  claim every count in counts {
    standing.handed_in(db, inventory, shelf, count.counter_id) is not none and every label: Text {
      count.labels.has(label) == standing.has_typed(db, inventory, shelf, count.counter_id, label)
    }
  }

  claim every id: Text {
    standing.handed_in(db, inventory, shelf, id) is none
      or any count in counts { count.counter_id == id }
  }
}
