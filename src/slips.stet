// Works out which typed labels a recount has confirmed as slips. That goes by the counts as they
// were handed in, whatever has been checked since.
import ./near_match { Placed, RuledOut }
import ./sightings { Count, only_in, was_typed }

// One counter typed `typed`, where another's recount had the registered label `meant` instead.
pub data Slip { typed: Text, meant: Text, counter_id: Text, recounter_id: Text }

// ## Where each label belongs

// A label's registered shelf, and whether that shelf's latest count has the label.
data Home { shelf: Text, is_there: Bool }

pub type Homes { by_label: Map<Text, Home> }

// `latest` has each shelf's latest count, as it was handed in.
pub fn Homes.new(registered: [Placed], latest: [Count]) -> Homes {
  claim every it in registered { result.shelf_of(it.label) is not none }
  claim every label: Text {
    if result.shelf_of(label) is some(shelf) {
      registered.has(Placed { label, shelf })
        and result.is_away(label) == not was_typed(latest, label, shelf)
    }
  }

  var by_label = Map.of(registered, it => (it.label, Home { shelf: it.shelf, is_there: false }))
  for done, count in latest {
    invariant every it in registered { by_label.has(it.label) }
    invariant every label, home in by_label {
      registered.has(Placed { label, shelf: home.shelf })
        and home.is_there == was_typed(latest[..done], label, home.shelf)
    }

    mark_there(edit by_label, count)
  }

  Homes { by_label }
}

fn mark_there(edit by_label: Map<Text, Home>, count: Count) {
  claim every label: Text {
    by_label.get(label) == (old by_label).get(label).map(home => Home {
      shelf: home.shelf,
      is_there: home.is_there or (home.shelf == count.shelf and count.labels.has(label)),
    })
  }

  for label in count.labels {
    if edit by_label.get(label) is some(home) and home.shelf == count.shelf { home.is_there = true }
  }
}

// Returns none if the label isn't registered.
pub fn Homes.shelf_of(self, label: Str) -> Str? { @by_label.get(label)?.shelf }

// Whether the label is registered, and isn't in the latest count of its own shelf. It could then be
// its package, wherever it was typed, so it's never a slip.
pub fn Homes.is_away(self, label: Str) -> Bool { @by_label.get(label)?.is_there == false }

// ## One shelf's slips
// In each of these, `counts` are all of one shelf's, from first to last.

// The labels that need no check. Any recount will do, since a third counter who has neither label
// says nothing against the second. One who types the label again does.
pub fn settled(counts: [Count], homes: Homes, ruled_out: RuledOut) -> Set<Text> {
  claim every label in result { not homes.is_away(label) }

  var labels = Set<Text>()
  for at, count in counts {
    for label in count.labels { _ = labels.swap_remove(label) }
    for slip in confirmed_by(at, counts, homes, ruled_out) { labels.add(slip.typed) }
  }

  labels
}

// The slips that an explanation gives. Only the latest count will do, since it's the one that the
// package's result comes from.
pub fn confirmed_by_latest(counts: [Count], homes: Homes, ruled_out: RuledOut) -> List<Slip> {
  if counts.is_empty() { return [] }
  confirmed_by(counts.size - 1, counts, homes, ruled_out)
}

// The slips that the count at this position confirms, in each of those before it.
fn confirmed_by(at: Int, counts: [Count], homes: Homes, ruled_out: RuledOut) -> List<Slip> {
  claim every slip in result { not homes.is_away(slip.typed) }

  counts[..at].flat_map(earlier => between(earlier, counts[at], counts, homes, ruled_out))
}

// Pairs each registered label that's new in the recount with a near one that it no longer has.
fn between(
  earlier: Count,
  recount: Count,
  counts: [Count],
  homes: Homes,
  ruled_out: RuledOut,
) -> List<Slip> {
  claim if earlier.counter_id == recount.counter_id { result.is_empty() }

  // The label could be a package, if its own shelf lacks it or if a counter saw the two together.
  claim every slip in result { not homes.is_away(slip.typed) }
  claim every slip in result {
    not any count in counts {
      count.labels.has(slip.meant) and count.labels.has(slip.typed)
    }
  }

  if earlier.counter_id == recount.counter_id { return [] }
  appeared = only_in(recount, earlier).filter(it => homes.shelf_of(it.label) is not none)
  vanished = only_in(earlier, recount).filter(it => may_be_slip(it, homes))
  if appeared.is_empty() or vanished.is_empty() { return [] }

  sheets = counts.map(count => Set.of(count.labels))
  choices = near_match.pair_up(
    appeared,
    vanished,
    ruled_out,
    seen_together: (a, b) => sheets.any(sheet => sheet.has(a.label) and sheet.has(b.label)),
  )

  var slips = List<Slip>()
  for i, choice in choices {
    at = choice else continue
    slips.push(Slip {
      typed: vanished[at].label,
      meant: appeared[i].label,
      counter_id: earlier.counter_id,
      recounter_id: recount.counter_id,
    })
  }

  slips
}

// A label that was typed on its own shelf is taken to be its package.
fn may_be_slip(typed: Placed, homes: Homes) -> Bool {
  homes.shelf_of(typed.label) != typed.shelf and not homes.is_away(typed.label)
}
