// Finds the labels that a shelf's counts disagree on. It goes by the counts as they were handed in.
import extra/text_order
import ./near_match { Placed, RuledOut }
import ./sightings { Count }

pub data Dispute { label: Text, shelf: Text }

// Each registered label's shelf.
pub type Homes = Map<Text, Text>

// `counts` are one shelf's, from first to last. The disputes are in the order of their labels.
pub fn among(counts: [Count], homes: Homes, ruled_out: RuledOut) -> List<Dispute> {
  if counts.size < 2 { return [] }
  latest = counts[counts.size - 1]
  in_earlier = Set.of(counts[..counts.size - 1].flat_map(count => count.labels))
  (in_latest, slips) = (Set.of(latest.labels), settled_slips(counts, homes, ruled_out))
  dropped = in_earlier.keys().filter(label => not in_latest.has(label) and not slips.has(label))
  strays =
    latest.labels.filter(label => not in_earlier.has(label) and homes.get(label) != latest.shelf)
  var labels = dropped + strays
  text_order.sort_by(edit labels, label => label)
  labels.map(label => Dispute { label, shelf: latest.shelf })
}

// The labels that a recount has confirmed as slips, and that nobody has typed since.
fn settled_slips(counts: [Count], homes: Homes, ruled_out: RuledOut) -> Set<Text> {
  var slips = Set<Text>()
  for at, recount in counts {
    for label in recount.labels { _ = slips.swap_remove(label) }
    for earlier in counts[..at] {
      for (_, typed) in confirmed_slips(homes, earlier, recount, ruled_out) { slips.add(typed) }
    }
  }

  slips
}

// Pairs each registered label that's new in the recount with a near one that it no longer has.
pub fn confirmed_slips(
  homes: Homes,
  earlier: Count,
  recount: Count,
  ruled_out: RuledOut,
) -> List<(Text, Text)> {
  claim if earlier.counter_id == recount.counter_id { result.is_empty() }

  if earlier.counter_id == recount.counter_id { return [] }
  appeared = only_in(recount, earlier).filter(it => homes.has(it.label))
  vanished = only_in(earlier, recount).filter(it => homes.get(it.label) != it.shelf)
  var pairs = List<(Text, Text)>()
  for i, choice in near_match.pair_up(appeared, vanished, ruled_out) {
    if choice is some(at) { pairs.push((appeared[i].label, vanished[at].label)) }
  }

  pairs
}

pub fn only_in(count: Count, other: Count) -> List<Placed> {
  theirs = Set.of(other.labels)
  count.labels
    .filter(label => not theirs.has(label))
    .map(label => Placed { label, shelf: count.shelf })
}
