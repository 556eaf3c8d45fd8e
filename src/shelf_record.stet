// One shelf's counts, side by side with the register.
import calls
import fields
import extra/text_order
import server/backend { Staff }
import ./access { Turn }
import ./account
import ./situation
import ./state { State }

pub data HandIn { key counter_id: Text, counter: Text, handed_in_at: Moment, remarks: Text }

// `home` is where the label is registered, if it is. `typed_in` has an answer for each count.
pub data Line { key label: Text, description: Text, home: Text?, typed_in: List<Bool> }

// The counts are from first to last. The lines on which they or the register disagree come first.
pub data ShelfRecord { counts: List<HandIn>, lines: List<Line>, check_count: Int }

pub Line is fields.Fields

export query of(staff: Staff, db: State, inventory: Int, shelf: Text) -> ShelfRecord {
  now = situation.load(db, staff, inventory)
  turns = now.turns.get(shelf) else fail calls.not_found("This inventory has no such shelf.")
  typed = situation.counts_among(shelf, turns).map(count => Set.of(count.labels))
  register = Map.of(now.comparison.findings, it => (Text(it.package.label), it.package))

  var labels = Set.of(register.keys().filter(label => register.get(label)?.shelf == shelf))
  for in_count in typed { labels.add_all(in_count) }
  var lines = labels.map(label => Line {
    label,
    description: register.get(label)?.description else "",
    home: register.get(label)?.shelf,
    typed_in: typed.map(in_count => in_count.has(label)),
  })

  text_order.sort_by(edit lines, line => line.label)
  lines.sort_by(line => line.home == shelf and not line.typed_in.has(false))
  saved = access.final_overview(db, staff, inventory)?.shelves else []
  saved_names = Map.of(saved.flat_map(it => it.turns), turn => (turn.counter_id, turn.counter))
  ShelfRecord {
    counts: turns.filter_map(turn => hand_in_of(db, saved_names, turn)),
    lines,
    check_count: now.disputes.count(it => it.shelf == shelf and it.check is not none),
  }
}

fn hand_in_of(db: State, saved_names: Map<Text, Text>, turn: Turn) -> HandIn? {
  handed_in = try turn.handed_in
  HandIn {
    counter_id: turn.counter_id,
    counter: saved_names.get(turn.counter_id) else account.name_of(db, turn.counter_id),
    handed_in_at: handed_in.at,
    remarks: handed_in.writing.remarks,
  }
}
