// Finds the labels that a shelf's counts disagree on, going by the counts as they were handed in,
// and works out what stands once a supervisor has checked them.
import extra/text_order
import ./near_match { Placed, RuledOut, Ruling }
import ./records { Check }
import ./sightings { Count }

// `check` is its standing answer.
pub data Dispute { label: Text, shelf: Text, check: Check? }

// Where a label is registered, and whether that shelf's latest count had it as it was handed in.
pub data Home { shelf: Text, is_seen: Bool = false }

// By label.
pub type Homes = Map<Text, Home>

// Call this with each shelf's latest count. Until then, none of its labels can be a slip.
pub fn mark_seen(edit homes: Homes, latest: Count) {
  claim every label: Text {
    homes.get(label) == (old homes).get(label).map(home => Home {
      shelf: home.shelf,
      is_seen: home.is_seen or (home.shelf == latest.shelf and latest.labels.has(label)),
    })
  }

  for label in latest.labels {
    if edit homes.get(label) is some(home) and home.shelf == latest.shelf { home.is_seen = true }
  }
}

// `counts` are one shelf's, from first to last. The disputes are in the order of their labels.
pub fn among(counts: [Count], checks: [Check], homes: Homes, ruled_out: RuledOut) -> List<Dispute> {
  claim every it in result {
    differ_on(counts, it.label) and it.shelf == counts.last()?.shelf
  }

  claim every label, home in homes {
    if not home.is_seen and is_dropped(counts, label) {
      any it in result { it.label == label }
    }
  }

  if counts.size < 2 { return [] }
  (earlier, latest) = (counts[..counts.size - 1], counts[counts.size - 1])
  answers = Map.of(checks, check => (check.label, check))

  // A ruling or another shelf's count can make a label a slip, and mustn't hide its answer.
  var slips = settled_slips(counts, homes, ruled_out)
  for check in checks {
    invariant every label in slips { homes.get(label)?.is_seen != false }

    _ = slips.swap_remove(check.label)
  }

  labels = labels_in_dispute(earlier, latest, homes, slips)
  prove every label in labels { differ_on(counts, label) }
  prove every label, home in homes {
    if not home.is_seen and is_dropped(counts, label) {
      not slips.has(label)
        and (any count in earlier { count.labels.has(label) })
        and labels.has(label)
    }
  }

  labels.map(label => Dispute { label, shelf: latest.shelf, check: answers.get(label) })
}

pub spec fn differ_on(counts: [Count], label: Str) -> Bool {
  is_typed = any count in counts { count.labels.has(label) }
  is_typed and any count in counts { not count.labels.has(label) }
}

pub spec fn is_dropped(counts: [Count], label: Str) -> Bool {
  counts.last() is some(latest)
    and not latest.labels.has(label)
    and any count in counts { count.labels.has(label) }
}

fn labels_in_dispute(
  earlier: [Count],
  latest: Count,
  homes: Homes,
  slips: Set<Text>,
) -> List<Text> {
  claim every label: Text {
    was_typed = any count in earlier { count.labels.has(label) }
    result.has(label)
      == if latest.labels.has(label) {
        not was_typed and homes.get(label)?.shelf != latest.shelf
      } else {
        was_typed and not slips.has(label)
      }
  }

  (in_earlier, in_latest) = (Set.of(earlier.flat_map(count => count.labels)), Set.of(latest.labels))
  dropped = in_earlier.keys().filter(label => not in_latest.has(label) and not slips.has(label))
  strays = latest.labels.filter(
    label => not in_earlier.has(label) and homes.get(label)?.shelf != latest.shelf
  )
  prove every label: Text {
    in_earlier.has(label) == any count in earlier { count.labels.has(label) }
  }

  prove every label: Text {
    dropped.has(label)
      == (in_earlier.has(label) and not in_latest.has(label) and not slips.has(label))
  }

  in_order(dropped + strays)
}

fn in_order(take labels: List<Text>) -> List<Text> {
  claim every label: Text { result.has(label) == labels.has(label) }

  var sorted = labels
  text_order.sort_by(edit sorted, label => label)
  sorted
}

// `typed` has every label that any counter has handed in for the shelf.
pub fn amended(latest: Count, typed: [Text], checks: [Check]) -> Count {
  claim result.shelf == latest.shelf and result.counter_id == latest.counter_id
  claim every label: Text {
    result.labels.has(label)
      == if latest.labels.has(label) {
        not any check in checks { check.label == label and not check.is_there }
      } else {
        typed.has(label) and any check in checks { check.label == label and check.is_there }
      }
  }

  there = Set.of(checks.filter(check => check.is_there).map(check => check.label))
  not_there = Set.of(checks.filter(check => not check.is_there).map(check => check.label))
  in_latest = Set.of(latest.labels)
  added = Set.of(typed.filter(label => there.has(label) and not in_latest.has(label)))
  Count { ..latest, labels: latest.labels.filter(label => not not_there.has(label)) + added.keys() }
}

// The labels that a recount has confirmed as slips, and that nobody has typed since.
fn settled_slips(counts: [Count], homes: Homes, ruled_out: RuledOut) -> Set<Text> {
  claim every label in result { homes.get(label)?.is_seen != false }

  var slips = Set<Text>()
  for at, recount in counts {
    for label in recount.labels { _ = slips.swap_remove(label) }
    for earlier in counts[..at] {
      for (_, typed) in confirmed_slips(homes, counts, earlier, recount, ruled_out) {
        slips.add(typed)
      }
    }
  }

  slips
}

// Pairs each registered label that's new in the recount with a near one that it no longer has.
// `counts` are all of that shelf's.
pub fn confirmed_slips(
  homes: Homes,
  counts: [Count],
  earlier: Count,
  recount: Count,
  ruled_out: RuledOut,
) -> List<(Text, Text)> {
  claim if earlier.counter_id == recount.counter_id { result.is_empty() }

  // The label could be a package, if its own shelf lacks it or if a counter saw the two together.
  claim every (_, typed) in result { homes.get(typed)?.is_seen != false }
  claim every (label, typed) in result {
    not any count in counts { count.labels.has(label) and count.labels.has(typed) }
  }

  if earlier.counter_id == recount.counter_id { return [] }
  appeared = only_in(recount, earlier).filter(it => homes.has(it.label))
  vanished = only_in(earlier, recount).filter(it => may_be_slip(it, homes))
  if appeared.is_empty() or vanished.is_empty() { return [] }

  apart = kept_apart(appeared, vanished, counts, ruled_out)
  var pairs = List<(Text, Text)>()
  for i, choice in near_match.pair_up(appeared, vanished, apart) {
    if choice is some(at) { pairs.push((appeared[i].label, vanished[at].label)) }
  }

  pairs
}

fn may_be_slip(typed: Placed, homes: Homes) -> Bool {
  home = homes.get(typed.label) else return true
  home.shelf != typed.shelf and home.is_seen
}

// The rulings, and one more for each two near labels that a single count has.
fn kept_apart(wanted: [Placed], typed: [Placed], counts: [Count], ruled_out: RuledOut) -> RuledOut {
  claim every a in wanted {
    every b in typed {
      if near_match.may_pair(a, b, result) {
        not any count in counts { count.labels.has(a.label) and count.labels.has(b.label) }
      }
    }
  }

  sheets = counts.map(count => Set.of(count.labels))
  pairs = near_match.all_pairs(wanted, typed, ruled_out)
  var apart = copy ruled_out
  for done, (i, j) in pairs {
    invariant every it in ruled_out { apart.has(it) }
    invariant every (a, b) in pairs[..done] {
      if any sheet in sheets { sheet.has(wanted[a].label) and sheet.has(typed[b].label) } {
        near_match.is_ruled_out(apart, wanted[a].label, typed[b])
      }
    }

    if sheets.any(sheet => sheet.has(wanted[i].label) and sheet.has(typed[j].label)) {
      apart.add((wanted[i].label, Ruling { label: typed[j].label, shelf: typed[j].shelf }))
    }
  }

  prove every i, a in wanted {
    every j, b in typed {
      if near_match.may_pair(a, b, apart) {
        near_match.may_pair(a, b, ruled_out) and pairs.has((i, j))
      }
    }
  }

  apart
}

pub fn only_in(count: Count, other: Count) -> List<Placed> {
  theirs = Set.of(other.labels)
  count.labels
    .filter(label => not theirs.has(label))
    .map(label => Placed { label, shelf: count.shelf })
}
