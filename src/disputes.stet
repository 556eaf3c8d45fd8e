// Finds the labels that a shelf's counts disagree on, going by the counts as they were handed in,
// and works out what stands once a supervisor has checked them.
import extra/text_order
import ./near_match { RuledOut }
import ./records { Check }
import ./sightings { Count }
import ./slips { Homes }

// `check` is its standing answer.
pub data Dispute { label: Text, shelf: Text, check: Check? }

// `counts` are one shelf's, from first to last. The disputes are in the order of their labels.
pub fn among(counts: [Count], checks: [Check], homes: Homes, ruled_out: RuledOut) -> List<Dispute> {
  claim every it in result {
    differ_on(counts, it.label) and it.shelf == counts.last()?.shelf
  }

  claim every label: Text {
    if homes.is_away(label) and is_dropped(counts, label) {
      any it in result { it.label == label }
    }
  }

  if counts.size < 2 { return [] }
  (earlier, latest) = (counts[..counts.size - 1], counts[counts.size - 1])
  answers = Map.of(checks, check => (check.label, check))

  // A ruling or another shelf's count can make a label a slip, and mustn't hide its answer.
  var settled = slips.settled(counts, homes, ruled_out)
  for check in checks {
    invariant every label in settled { not homes.is_away(label) }

    _ = settled.swap_remove(check.label)
  }

  labels = labels_in_dispute(earlier, latest, homes, settled)
  prove every label in labels { differ_on(counts, label) }
  prove every label: Text {
    if homes.is_away(label) and is_dropped(counts, label) {
      not settled.has(label)
        and (any count in earlier { count.labels.has(label) })
        and labels.has(label)
    }
  }

  labels.map(label => Dispute { label, shelf: latest.shelf, check: answers.get(label) })
}

pub spec fn differ_on(counts: [Count], label: Str) -> Bool {
  is_typed = any count in counts { count.labels.has(label) }
  is_typed and any count in counts { not count.labels.has(label) }
}

pub spec fn is_dropped(counts: [Count], label: Str) -> Bool {
  counts.last() is some(latest)
    and not latest.labels.has(label)
    and any count in counts { count.labels.has(label) }
}

fn labels_in_dispute(
  earlier: [Count],
  latest: Count,
  homes: Homes,
  settled_slips: Set<Text>,
) -> List<Text> {
  claim every label: Text {
    was_typed = any count in earlier { count.labels.has(label) }
    result.has(label)
      == if latest.labels.has(label) {
        not was_typed and homes.shelf_of(label) != latest.shelf
      } else {
        was_typed and not settled_slips.has(label)
      }
  }

  (in_earlier, in_latest) = (Set.of(earlier.flat_map(count => count.labels)), Set.of(latest.labels))
  dropped =
    in_earlier.keys().filter(label => not in_latest.has(label) and not settled_slips.has(label))
  strays = latest.labels.filter(
    label => not in_earlier.has(label) and homes.shelf_of(label) != latest.shelf
  )
  prove every label: Text {
    in_earlier.has(label) == any count in earlier { count.labels.has(label) }
  }

  prove every label: Text {
    dropped.has(label)
      == (in_earlier.has(label) and not in_latest.has(label) and not settled_slips.has(label))
  }

  in_order(dropped + strays)
}

fn in_order(take labels: List<Text>) -> List<Text> {
  claim every label: Text { result.has(label) == labels.has(label) }

  var sorted = labels
  text_order.sort_by(edit sorted, label => label)
  sorted
}

// `typed` has every label that any counter has handed in for the shelf.
pub fn amended(latest: Count, typed: [Text], checks: [Check]) -> Count {
  claim result.shelf == latest.shelf and result.counter_id == latest.counter_id
  claim every label: Text {
    result.labels.has(label)
      == if latest.labels.has(label) {
        not any check in checks { check.label == label and not check.is_there }
      } else {
        typed.has(label) and any check in checks { check.label == label and check.is_there }
      }
  }

  there = Set.of(checks.filter(check => check.is_there).map(check => check.label))
  not_there = Set.of(checks.filter(check => not check.is_there).map(check => check.label))
  in_latest = Set.of(latest.labels)
  added = Set.of(typed.filter(label => there.has(label) and not in_latest.has(label)))
  Count { ..latest, labels: latest.labels.filter(label => not not_there.has(label)) + added.keys() }
}
