// Compares the register with what the counters typed. This is the heart of the app, and it knows
// nothing of the store or of who is asking.
import ../share/categories { Category }
import ./near_match { Placed }
import ./state { Package }

// What one counter typed for one shelf.
pub data Count { shelf: Text, counter_id: Text, labels: List<Text> }

// `elsewhere` is the other shelves on which the package's exact label was typed, and `suggestion`
// is a label that may be a slip for it.
pub data Finding {
  package: Package,
  category: Category,
  elsewhere: List<Text>,
  suggestion: Placed?,
}

// `unknown` has the typed labels that are neither registered nor suggested for a package.
pub data Comparison { findings: List<Finding>, unknown: List<Placed> }

// `counts` has the latest count of each shelf that has one.
pub fn compare(register: [Package], counts: [Count]) -> Comparison {
  // Every registered package has exactly one finding, and so exactly one category.
  claim result.findings.map(finding => finding.package) == register
  claim every finding in result.findings { is_right(finding.package, finding.category, counts) }

  seen = Seen(counts)
  unseen = register.filter(package => seen.category(package, is_near: false) is :missing)
  spare = spare_labels(register, seen)
  suggestions = suggest(unseen, spare)
  findings = register.map(package => seen.finding(package, suggestions.get(package.label)))

  registered = Set.of(register.map(package => package.label))
  suggested = Set.of(suggestions.values())
  unknown = spare.filter(typed => not registered.has(typed.label) and not suggested.has(typed))
  Comparison { findings, unknown }
}

// What each category means. A near match is never enough for a package to be found or misplaced.
spec fn is_right(package: Package, category: Category, counts: [Count]) -> Bool {
  is_counted = any count in counts { count.shelf == package.shelf }
  is_typed = any count in counts { count.labels.has(package.label) }
  is_home = any count in counts {
    count.shelf == package.shelf and count.labels.has(package.label)
  }

  match category {
    :found => is_home
    :misplaced => is_typed and not is_home
    :possibly_mistyped | :missing => is_counted and not is_typed
    :not_counted => not is_counted and not is_typed
  }
}

// The counts, arranged for looking up a label.
type Seen { counted: Set<Text> = Set(), shelves_by_label: Map<Text, List<Text>> = Map() }

fn Seen.new(counts: [Count]) -> Seen {
  claim every shelf: Text {
    result.counted.has(shelf) == (any count in counts { count.shelf == shelf })
  }

  claim every label: Text, shelf: Text {
    result.has(label, shelf) == was_typed(counts, label, shelf)
  }

  var seen = Seen {}
  for done, count in counts {
    invariant every shelf: Text {
      seen.counted.has(shelf) == (any c in counts[..done] { c.shelf == shelf })
    }

    invariant every label: Text, shelf: Text {
      seen.has(label, shelf) == was_typed(counts[..done], label, shelf)
    }

    seen.add(count)
  }

  seen
}

fn Seen.add(edit self, count: Count) {
  claim every shelf: Text {
    @counted.has(shelf) == ((old @counted).has(shelf) or shelf == count.shelf)
  }

  claim every label: Text, shelf: Text {
    @has(label, shelf)
      == ((old self).has(label, shelf) or (shelf == count.shelf and count.labels.has(label)))
  }

  for done, typed in count.labels {
    invariant every label: Text, shelf: Text {
      @has(label, shelf)
        == ((old self).has(label, shelf)
          or (shelf == count.shelf and count.labels[..done].has(label)))
    }

    @shelves_by_label.get_or_insert(typed, []).push(count.shelf)
  }

  @counted.add(count.shelf)
}

spec fn Seen.has(self, label: Str, shelf: Str) -> Bool {
  @shelves_by_label.get(label) is some(shelves) and shelves.has(shelf)
}

spec fn was_typed(counts: [Count], label: Str, shelf: Str) -> Bool {
  any count in counts { count.shelf == shelf and count.labels.has(label) }
}

fn Seen.shelves_with(self, label: Str) -> List<Text> { @shelves_by_label.get(label) else [] }

fn Seen.category(self, package: Package, is_near: Bool) -> Category {
  shelves = @shelves_with(package.label)
  if shelves.has(package.shelf) { return :found }
  if not shelves.is_empty() { return :misplaced }
  if not @counted.has(package.shelf) { return :not_counted }
  if is_near { :possibly_mistyped } else { :missing }
}

fn Seen.finding(self, package: Package, suggestion: Placed?) -> Finding {
  Finding {
    package,
    category: @category(package, is_near: suggestion is not none),
    elsewhere: @shelves_with(package.label).filter(shelf => shelf != package.shelf),
    suggestion,
  }
}

// The typed labels that don't account for a package. A registered label is among them if it was
// typed on a second shelf, since a slip in a numbered series often gives another package's label.
fn spare_labels(register: [Package], seen: Seen) -> List<Placed> {
  homes = Map.of(register, package => (package.label, package.shelf))
  var spare = List<Placed>()
  for label, shelves in seen.shelves_by_label {
    accounted_at = homes.get(label).map(home => shelves.find(home) else 0)
    for at, shelf in shelves {
      if at != accounted_at { spare.push(Placed { label, shelf }) }
    }
  }

  spare
}

// Returns the suggestions by the package's label.
fn suggest(unseen: [Package], spare: [Placed]) -> Map<Text, Placed> {
  wanted = unseen.map(package => Placed { label: package.label, shelf: package.shelf })
  var suggestions = Map<Text, Placed>()
  for i, choice in near_match.pair_up(wanted, spare) {
    if choice is some(at) { suggestions[wanted[i].label] = spare[at] }
  }

  suggestions
}
