// Gathers what a supervisor's screens need to know about one inventory.
import server/backend { Staff }
import ./access { Turn }
import ./compare { Comparison }
import ./disputes { Dispute }
import ./near_match { RuledOut }
import ./records { Package }
import ./sightings { Count }
import ./standing
import ./state { State }

// `turns` has every shelf, in order, and the disputes follow that order.
pub data Situation { turns: Map<Text, List<Turn>>, comparison: Comparison, disputes: List<Dispute> }

pub fn load(db: State, staff: Staff, inventory: Int) -> Situation {
  claim succeeds == (db.inventories.row(inventory) is not none)

  // The results follow the sheets until the inventory ends, and are then the ones that were saved.
  claim if succeeds and db.reports.row(inventory) is none {
    standing.is_current(result.comparison, db, inventory)
  }

  claim if succeeds and db.reports.row(inventory) is some(stored) {
    standing.inside(stored)?.comparison == result.comparison
  }

  claim if succeeds {
    every shelf, turns in result.turns { access.are_turns(turns, db, inventory, shelf) }
  }

  claim if succeeds and db.reports.row(inventory) is none {
    every (_, shelf) in db.shelves.entries() { result.turns.has(shelf) }
  }

  _ = access.inventory(db, staff, inventory)
  if access.report(db, staff, inventory) is some(report) {
    return Situation {
      turns: turns_by_shelf(db, staff, inventory, report.shelves),
      comparison: report.comparison,
      disputes: report.disputes,
    }
  }

  turns = turns_by_shelf(db, staff, inventory, access.shelves(db, staff))
  register = access.packages_in_order(db, staff)
  counts = standing_counts(db, staff, inventory, turns)
  ruled_out = ruled_out_in(db, staff, inventory)
  Situation {
    comparison: compare.compare(register, counts, ruled_out),
    disputes: disputes_in(db, staff, inventory, turns, register, ruled_out),
    turns,
  }
}

fn standing_counts(
  db: State,
  staff: Staff,
  inventory: Int,
  turns: Map<Text, List<Turn>>,
) -> List<Count> {
  turns
    .map((shelf, all) => standing_count(db, staff, inventory, shelf, all))
    .filter_map(count => count)
}

// A recount takes the place of the counts before it, and of their checks.
fn standing_count(db: State, staff: Staff, inventory: Int, shelf: Str, turns: [Turn]) -> Count? {
  latest = try count_in(shelf, try turns.last_where(turn => turn.handed_in is not none))
  checks = access.checks(db, staff, inventory, shelf, latest_turn(turns))
  if checks.is_empty() { return latest }
  disputes.amended(latest, counts_among(shelf, turns).flat_map(count => count.labels), checks)
}

fn disputes_in(
  db: State,
  staff: Staff,
  inventory: Int,
  turns: Map<Text, List<Turn>>,
  register: [Package],
  ruled_out: RuledOut,
) -> List<Dispute> {
  homes = Map.of(register, package => (Text(package.label), Text(package.shelf)))
  by_shelf = turns.map((shelf, all) => {
    checks = access.checks(db, staff, inventory, shelf, latest_turn(all))
    disputes.among(counts_among(shelf, all), checks, homes, ruled_out)
  })

  by_shelf.flat_map(on_shelf => on_shelf)
}

pub fn ruled_out_in(db: State, staff: Staff, inventory: Int) -> RuledOut {
  claim standing.is_ruled_out(result, db, inventory)

  reviews = access.reviews(db, staff, inventory)
  Set.of(reviews.flat_map(review => review.ruled_out.map(near => (review.label, near))))
}

fn turns_by_shelf(
  db: State,
  staff: Staff,
  inventory: Int,
  shelves: [Text],
) -> Map<Text, List<Turn>> {
  claim every shelf: Text { result.has(shelf) == shelves.has(shelf) }
  claim every shelf, turns in result { access.are_turns(turns, db, inventory, shelf) }

  Map.of(shelves, shelf => (shelf, access.turns(db, staff, inventory, shelf)))
}

// The turn of a shelf's latest count, or 0 if none has been handed in.
pub fn latest_turn(turns: [Turn]) -> Int {
  turns.last_where(turn => turn.handed_in is not none)?.number else 0
}

// The counts of a shelf that have been handed in, from first to last.
pub fn counts_among(shelf: Str, turns: [Turn]) -> List<Count> {
  turns.filter_map(turn => count_in(shelf, turn))
}

fn count_in(shelf: Str, turn: Turn) -> Count? {
  handed_in = try turn.handed_in
  Count {
    shelf,
    counter_id: turn.counter_id,
    labels: handed_in.writing.labels.map(label => Text(label)),
  }
}
