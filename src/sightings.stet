// The counts that stand, arranged for looking up where a label was typed.
import ./near_match { Placed }
import ./records { Package }

// What one counter typed for one shelf. In the count that stands, checks may have amended that.
pub data Count { shelf: Text, counter_id: Text, labels: List<Text> }

// The labels of one count that another lacks.
pub fn only_in(count: Count, other: Count) -> List<Placed> {
  theirs = Set.of(other.labels)
  count.labels
    .filter(label => not theirs.has(label))
    .map(label => Placed { label, shelf: count.shelf })
}

pub spec fn was_typed(counts: [Count], label: Str, shelf: Str) -> Bool {
  any count in counts { count.shelf == shelf and count.labels.has(label) }
}

pub type Sightings {
  pub readonly counts: [Count],
  counted_shelves: Set<Text>,
  shelves_by_label: ShelvesByLabel,
}
  claim every shelf: Text {
    @counted_shelves.has(shelf) == any count in @counts { count.shelf == shelf }
  }
  claim every label: Text, shelf: Text {
    lists(@shelves_by_label, label, shelf) == was_typed(@counts, label, shelf)
  }

type ShelvesByLabel = Map<Text, List<Text>>

spec fn lists(index: ShelvesByLabel, label: Str, shelf: Str) -> Bool {
  index.get(label) is some(shelves) and shelves.has(shelf)
}

pub fn Sightings.new(counts: [Count]) -> Sightings {
  claim result.counts == counts

  var index = Map<Text, List<Text>>()
  for count in counts { add_count(edit index, count) }

  Sightings {
    counts,
    counted_shelves: Set.of(counts.map(count => count.shelf)),
    shelves_by_label: index,
  }
}

fn add_count(edit index: ShelvesByLabel, count: Count) {
  claim every label: Text, shelf: Text {
    lists(index, label, shelf)
      == (lists(old index, label, shelf) or (shelf == count.shelf and count.labels.has(label)))
  }

  for done, typed in count.labels {
    invariant every label: Text, shelf: Text {
      lists(index, label, shelf)
        == (lists(old index, label, shelf)
          or (shelf == count.shelf and count.labels[..done].has(label)))
    }

    index.get_or_insert(typed, []).push(count.shelf)
  }
}

pub fn Sightings.shelves_with(self, label: Str) -> List<Text> {
  claim every shelf: Text { result.has(shelf) == was_typed(@counts, label, shelf) }

  @shelves_by_label.get(label) else []
}

// Each label with each shelf that it was typed on.
pub fn Sightings.all_typed(self) -> List<Placed> {
  claim every typed: Placed {
    result.has(typed) == was_typed(@counts, typed.label, typed.shelf)
  }

  @shelves_by_label.keys()
    .flat_map(label => @shelves_with(label).map(shelf => Placed { label, shelf }))
}

// Where a package's exact label was typed. If that's nowhere, it's `unseen` once its own shelf has
// been counted, and `not_counted` until then.
pub type Whereabouts = own_shelf | only_elsewhere | unseen | not_counted

pub fn Sightings.whereabouts(self, package: Package) -> Whereabouts {
  spec is_counted = any count in @counts { count.shelf == package.shelf }
  spec is_typed = any count in @counts { count.labels.has(package.label) }
  spec is_home = was_typed(@counts, package.label, package.shelf)
  claim match result {
    :own_shelf => is_home
    :only_elsewhere => is_typed and not is_home
    :unseen => is_counted and not is_typed
    :not_counted => not is_counted and not is_typed
  }

  if @shelves_by_label.get(package.label) is some(shelves) and not shelves.is_empty() {
    return if shelves.has(package.shelf) { :own_shelf } else { :only_elsewhere }
  }

  // The index has no shelf for this label, so no count has it.
  prove every count in @counts { not was_typed(@counts, package.label, count.shelf) }
  if @counted_shelves.has(package.shelf) { :unseen } else { :not_counted }
}
