// The latest counts, arranged for looking up a label, and the category that they give a package.
import ../share/categories { Category }
import ./records { Package }

// What one counter typed for one shelf.
pub data Count { shelf: Text, counter_id: Text, labels: List<Text> }

// What each category means. A near match is never enough for a package to be found or misplaced.
pub spec fn is_right(package: Package, category: Category, counts: [Count]) -> Bool {
  is_counted = any count in counts { count.shelf == package.shelf }
  is_typed = any count in counts { count.labels.has(package.label) }
  is_home = was_typed(counts, package.label, package.shelf)
  match category {
    :found => is_home
    :misplaced => is_typed and not is_home
    :possibly_mistyped | :missing => is_counted and not is_typed
    :not_counted => not is_counted and not is_typed
  }
}

spec fn was_typed(counts: [Count], label: Str, shelf: Str) -> Bool {
  any count in counts { count.shelf == shelf and count.labels.has(label) }
}

pub type Sightings {
  pub readonly counts: List<Count>,
  pub readonly shelves_by_label: ShelvesByLabel,
}
  claim every label: Text, shelf: Text {
    lists(@shelves_by_label, label, shelf) == was_typed(@counts, label, shelf)
  }

pub type ShelvesByLabel = Map<Text, List<Text>>

spec fn lists(index: ShelvesByLabel, label: Str, shelf: Str) -> Bool {
  index.get(label) is some(shelves) and shelves.has(shelf)
}

pub fn Sightings.new(counts: [Count]) -> Sightings {
  claim result.counts == counts

  var index = Map<Text, List<Text>>()
  for count in counts { add_count(edit index, count) }

  Sightings { counts, shelves_by_label: index }
}

fn add_count(edit index: ShelvesByLabel, count: Count) {
  claim every label: Text, shelf: Text {
    lists(index, label, shelf)
      == (lists(old index, label, shelf) or (shelf == count.shelf and count.labels.has(label)))
  }

  for done, typed in count.labels {
    invariant every label: Text, shelf: Text {
      lists(index, label, shelf)
        == (lists(old index, label, shelf)
          or (shelf == count.shelf and count.labels[..done].has(label)))
    }

    index.get_or_insert(typed, []).push(count.shelf)
  }
}

pub fn Sightings.shelves_with(self, label: Str) -> List<Text> {
  @shelves_by_label.get(label) else []
}

// `is_near` says whether some typed label may be a slip for this package's.
pub fn Sightings.category(self, package: Package, is_near: Bool) -> Category {
  claim is_right(package, result, @counts)

  shelves = @shelves_with(package.label)
  if shelves.has(package.shelf) { return :found }
  if not shelves.is_empty() { return :misplaced }

  // The index has no shelf for this label, so no count has it.
  prove every count in @counts { not was_typed(@counts, package.label, count.shelf) }
  if not @counts.any(count => count.shelf == package.shelf) { return :not_counted }
  if is_near { :possibly_mistyped } else { :missing }
}
