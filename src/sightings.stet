// The counts that stand, arranged for looking up a label, and the category that they give a
// package.
import ../share/categories { Category }
import ./near_match { Placed }
import ./records { Package }

// What one counter typed for one shelf. In the count that stands, checks may have amended that.
pub data Count { shelf: Text, counter_id: Text, labels: List<Text> }

// The labels of one count that another lacks.
pub fn only_in(count: Count, other: Count) -> List<Placed> {
  theirs = Set.of(other.labels)
  count.labels
    .filter(label => not theirs.has(label))
    .map(label => Placed { label, shelf: count.shelf })
}

pub spec fn was_typed(counts: [Count], label: Str, shelf: Str) -> Bool {
  any count in counts { count.shelf == shelf and count.labels.has(label) }
}

pub type Sightings { pub readonly counts: List<Count>, shelves_by_label: ShelvesByLabel }
  claim every label: Text, shelf: Text {
    lists(@shelves_by_label, label, shelf) == was_typed(@counts, label, shelf)
  }

type ShelvesByLabel = Map<Text, List<Text>>

spec fn lists(index: ShelvesByLabel, label: Str, shelf: Str) -> Bool {
  index.get(label) is some(shelves) and shelves.has(shelf)
}

pub fn Sightings.new(counts: [Count]) -> Sightings {
  claim result.counts == counts

  var index = Map<Text, List<Text>>()
  for count in counts { add_count(edit index, count) }

  Sightings { counts, shelves_by_label: index }
}

fn add_count(edit index: ShelvesByLabel, count: Count) {
  claim every label: Text, shelf: Text {
    lists(index, label, shelf)
      == (lists(old index, label, shelf) or (shelf == count.shelf and count.labels.has(label)))
  }

  for done, typed in count.labels {
    invariant every label: Text, shelf: Text {
      lists(index, label, shelf)
        == (lists(old index, label, shelf)
          or (shelf == count.shelf and count.labels[..done].has(label)))
    }

    index.get_or_insert(typed, []).push(count.shelf)
  }
}

pub fn Sightings.shelves_with(self, label: Str) -> List<Text> {
  claim every shelf: Text { result.has(shelf) == was_typed(@counts, label, shelf) }

  @shelves_by_label.get(label) else []
}

// Each label with each shelf that it was typed on.
pub fn Sightings.all_typed(self) -> List<Placed> {
  claim every typed: Placed {
    result.has(typed) == was_typed(@counts, typed.label, typed.shelf)
  }

  @shelves_by_label.keys()
    .flat_map(label => @shelves_with(label).map(shelf => Placed { label, shelf }))
}

// `is_near` says whether some typed label may be a slip for this package's.
pub fn Sightings.category(self, package: Package, is_near: Bool) -> Category {
  spec is_counted = any count in @counts { count.shelf == package.shelf }
  spec is_typed = any count in @counts { count.labels.has(package.label) }
  spec is_home = was_typed(@counts, package.label, package.shelf)
  claim match result {
    :found => is_home
    :misplaced => is_typed and not is_home
    :possibly_mistyped => is_counted and not is_typed and is_near
    :missing => is_counted and not is_typed and not is_near
    :not_counted => not is_counted and not is_typed
  }

  shelves = @shelves_with(package.label)
  if shelves.has(package.shelf) { return :found }
  if not shelves.is_empty() { return :misplaced }

  // The index has no shelf for this label, so no count has it.
  prove every count in @counts { not was_typed(@counts, package.label, count.shelf) }
  if not @counts.any(count => count.shelf == package.shelf) { return :not_counted }
  if is_near { :possibly_mistyped } else { :missing }
}
