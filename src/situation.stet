// Gathers what a supervisor's screens need to know about one inventory.
import extra/text_order
import server/backend { Staff }
import ./access { Turn }
import ./compare { Comparison }
import ./sightings { Count }
import ./state { State }

// `turns` has every shelf, in order.
pub data Situation { turns: Map<Text, List<Turn>>, comparison: Comparison }

pub fn load(db: State, staff: Staff, inventory: Int) -> Situation {
  _ = access.inventory(db, staff, inventory)
  if access.report(db, staff, inventory) is some(report) {
    return Situation {
      turns: turns_by_shelf(db, staff, inventory, report.shelves),
      comparison: report.comparison,
    }
  }

  turns = turns_by_shelf(db, staff, inventory, access.shelves(db, staff))
  var register = access.packages(db, staff).values()
  text_order.sort_by(edit register, package => package.label)

  // A recount takes the place of the counts before it.
  latest = turns.map((shelf, all) => counts_among(shelf, all).last()).filter_map(count => count)
  ruled_out = access.reviews(db, staff, inventory)
    .flat_map(review => review.ruled_out.map(near => (review.label, near)))
  Situation { turns, comparison: compare.compare(register, latest, Set.of(ruled_out)) }
}

fn turns_by_shelf(
  db: State,
  staff: Staff,
  inventory: Int,
  shelves: [Text],
) -> Map<Text, List<Turn>> {
  Map.of(shelves, shelf => (shelf, access.turns(db, staff, inventory, shelf)))
}

// The counts of a shelf that have been handed in, from first to last.
pub fn counts_among(shelf: Str, turns: [Turn]) -> List<Count> {
  turns.filter_map(turn => {
    handed_in = try turn.handed_in
    Count {
      shelf,
      counter_id: turn.counter_id,
      labels: handed_in.writing.labels.map(label => Text(label)),
    }
  })
}
