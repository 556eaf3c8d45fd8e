// Gathers what a supervisor's screens need to know about one inventory.
part proofs/situation

import server/backend { Staff }
import ./access { Turn }
import ./compare { Comparison }
import ./disputes { Dispute }
import ./near_match { Placed, RuledOut }
import ./records { Package }
import ./sightings { Count }
import ./slips { Homes, Slip }
import ./standing
import ./state { State }

// `turns` has every shelf, in order, and the disputes follow that order.
pub data Situation { turns: Map<Text, List<Turn>>, comparison: Comparison, disputes: List<Dispute> }

pub fn load(db: State, staff: Staff, inventory: Int) -> Situation {
  claim succeeds == (db.inventories.row(inventory) is not none)

  // The results follow the sheets until the inventory ends, and are then the ones that were saved.
  claim if succeeds and db.reports.row(inventory) is none {
    standing.is_current(result.comparison, db, inventory)
  }

  claim if succeeds and db.reports.row(inventory) is some(stored) {
    standing.inside(stored)?.comparison == result.comparison
      and standing.inside(stored)?.disputes == result.disputes
  }

  claim if succeeds and db.reports.row(inventory) is none {
    every (_, shelf) in db.shelves.entries() {
      standing.lists_what_needs_checking(result.disputes, db, inventory, shelf)
    }
  }

  claim if succeeds {
    every shelf, turns in result.turns { access.are_turns(turns, db, inventory, shelf) }
  }

  claim if succeeds and db.reports.row(inventory) is none {
    every (_, shelf) in db.shelves.entries() { result.turns.has(shelf) }
  }

  _ = access.inventory(db, staff, inventory)
  if access.report(db, staff, inventory) is some(report) {
    return Situation {
      turns: turns_by_shelf(db, staff, inventory, report.shelves),
      comparison: report.comparison,
      disputes: report.disputes,
    }
  }

  turns = turns_by_shelf(db, staff, inventory, access.shelves(db, staff))
  register = access.packages_in_order(db, staff)
  counts = standing_counts(db, staff, inventory, turns)
  ruled_out = ruled_out_in(db, staff, inventory)
  comparison = compare.compare(register, counts, ruled_out)
  Situation {
    turns,
    comparison,
    disputes: all_disputes(db, staff, inventory, turns, register, ruled_out),
  }
}

fn all_disputes(
  db: State,
  staff: Staff,
  inventory: Int,
  turns: Map<Text, List<Turn>>,
  register: [Package],
  ruled_out: RuledOut,
) -> List<Dispute> {
  proved require standing.is_register(register, db)
  proved require every shelf, all in turns { access.are_turns(all, db, inventory, shelf) }
  claim every shelf, _ in turns {
    standing.lists_what_needs_checking(result, db, inventory, shelf)
  }

  homes = homes_of(register.map(package => package.placed()), turns)
  proof homes_are_true(homes, register, turns, db, inventory)
  var found = List<Dispute>()
  for shelf, all in turns {
    invariant every done, _ in turns {
      _rest.has(done) or standing.lists_what_needs_checking(found, db, inventory, done)
    }

    found.append(disputes_among(db, staff, inventory, shelf, all, homes, ruled_out))
  }

  found
}

fn standing_counts(
  db: State,
  staff: Staff,
  inventory: Int,
  turns: Map<Text, List<Turn>>,
) -> List<Count> {
  proved require every shelf, all in turns {
    standing.has_shelf(db, shelf) and access.are_turns(all, db, inventory, shelf)
  }

  proved require every (_, shelf) in db.shelves.entries() { turns.has(shelf) }
  claim standing.are_standing(result, db, inventory)

  turns
    .map((shelf, all) => standing_count(db, staff, inventory, shelf, all))
    .filter_map(count => count)
}

// A recount takes the place of the counts before it, and of their checks.
fn standing_count(db: State, staff: Staff, inventory: Int, shelf: Str, turns: [Turn]) -> Count? {
  proved require access.are_turns(turns, db, inventory, shelf)
  claim match result {
    some(count) => count.shelf == shelf and standing.is_standing(count, db, inventory)
    none => every id: Text { standing.handed_in(db, inventory, shelf, id) is none }
  }

  latest = try latest_count(shelf, turns)
  checks = access.checks(db, staff, inventory, shelf, latest_turn(turns))
  if checks.is_empty() { return latest }
  counts = counts_among(shelf, turns)
  proof counts_are_handed_in(counts, turns, db, inventory, shelf)
  typed = counts.flat_map(count => count.labels)
  prove every label: Text {
    typed.has(label) == standing.has_anyone_typed(db, inventory, shelf, label)
  }

  disputes.amended(latest, typed, checks)
}

// One shelf's disputes in the open inventory, without the work of comparing the whole room.
pub fn disputes_on(db: State, staff: Staff, inventory: Int, shelf: Str) -> List<Dispute> {
  claim every it in result { standing.counts_differ(db, inventory, shelf, it.label) }
  claim standing.lists_what_needs_checking(result, db, inventory, shelf)

  turns = access.turns(db, staff, inventory, shelf)
  counts = counts_among(shelf, turns)
  proof counts_are_handed_in(counts, turns, db, inventory, shelf)
  typed = Set.of(counts.flat_map(count => count.labels))
  prove every label: Text {
    if standing.has_anyone_typed(db, inventory, shelf, label) { typed.has(label) }
  }

  packages = access.all_packages(db, staff).filter(package => typed.has(package.label))
  their_shelves = Set.of(packages.map(package => Text(package.shelf))).keys()
  their_turns = turns_by_shelf(db, staff, inventory, their_shelves)
  homes = homes_of(packages.map(package => package.placed()), their_turns)
  proof homes_are_true(homes, packages, their_turns, db, inventory)
  disputes_among(db, staff, inventory, shelf, turns, homes, ruled_out_in(db, staff, inventory))
}

fn disputes_among(
  db: State,
  staff: Staff,
  inventory: Int,
  shelf: Str,
  turns: [Turn],
  homes: Homes,
  ruled_out: RuledOut,
) -> List<Dispute> {
  proved require access.are_turns(turns, db, inventory, shelf) and are_homes(homes, db, inventory)
  proved require every label: Text {
    if standing.needs_check(db, inventory, shelf, label) { homes.shelf_of(label) is not none }
  }

  claim every it in result { standing.counts_differ(db, inventory, shelf, it.label) }
  claim standing.lists_what_needs_checking(result, db, inventory, shelf)

  checks = access.checks(db, staff, inventory, shelf, latest_turn(turns))
  counts = counts_among(shelf, turns)
  proof counts_are_handed_in(counts, turns, db, inventory, shelf)
  proof last_count_is_latest(counts, turns, db, inventory, shelf)
  prove every label: Text {
    if standing.needs_check(db, inventory, shelf, label) {
      disputes.is_dropped(counts, label) and homes.is_away(label)
    }
  }

  disputes.among(counts, checks, homes, ruled_out)
}

// The slips that the explanations give, in the order of the shelves and then of their counts.
pub fn Situation.confirmed_slips(self, ruled_out: RuledOut) -> List<Slip> {
  homes = homes_of(@comparison.findings.map(it => it.package.placed()), @turns)
  var found = List<Slip>()
  for shelf, turns in @turns {
    found.append(slips.confirmed_by_latest(counts_among(shelf, turns), homes, ruled_out))
  }

  found
}

// `turns` has at least the shelves that these labels are registered on.
fn homes_of(registered: [Placed], turns: Map<Text, List<Turn>>) -> Homes {
  claim follows_turns(result, registered, turns)

  Homes(registered, turns.map((shelf, all) => latest_count(shelf, all)).filter_map(count => count))
}

pub fn ruled_out_in(db: State, staff: Staff, inventory: Int) -> RuledOut {
  claim standing.is_ruled_out(result, db, inventory)

  reviews = access.reviews(db, staff, inventory)
  Set.of(reviews.flat_map(review => review.ruled_out.map(near => (review.label, near))))
}

fn turns_by_shelf(
  db: State,
  staff: Staff,
  inventory: Int,
  shelves: [Text],
) -> Map<Text, List<Turn>> {
  claim every shelf: Text { result.has(shelf) == shelves.has(shelf) }
  claim every shelf, turns in result { access.are_turns(turns, db, inventory, shelf) }

  Map.of(shelves, shelf => (shelf, access.turns(db, staff, inventory, shelf)))
}

// The turn of a shelf's latest count, or 0 if none has been handed in.
pub fn latest_turn(turns: [Turn]) -> Int {
  turns.last_where(turn => turn.handed_in is not none)?.number else 0
}

fn latest_count(shelf: Str, turns: [Turn]) -> Count? {
  count_in(shelf, try turns.last_where(turn => turn.handed_in is not none))
}

// The counts of a shelf that have been handed in, from first to last.
pub fn counts_among(shelf: Str, turns: [Turn]) -> List<Count> {
  turns.filter_map(turn => count_in(shelf, turn))
}

fn count_in(shelf: Str, turn: Turn) -> Count? {
  handed_in = try turn.handed_in
  Count {
    shelf,
    counter_id: turn.counter_id,
    labels: handed_in.writing.labels.map(label => Text(label)),
  }
}
