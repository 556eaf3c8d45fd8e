// Compares the register with what the counters typed. This is the heart of the app, and it knows
// nothing of the store or of who is asking.
import ../share/categories { Category }
import ./near_match { Placed, RuledOut }
import ./sightings { Count, Sightings, is_right }
import ./records { Package }

// `elsewhere` is the other shelves on which the package's exact label was typed, and `suggestion`
// is a label that may be a slip for it.
pub data Finding {
  package: Package,
  category: Category,
  elsewhere: List<Text>,
  suggestion: Placed?,
}

// `unknown` has the typed labels that are neither registered nor suggested for a package.
pub data Comparison { findings: List<Finding>, unknown: List<Placed> }

// `counts` has the latest count of each shelf that has one.
pub fn compare(register: [Package], counts: [Count], ruled_out: RuledOut = Set()) -> Comparison {
  // Every registered package has exactly one finding, and so exactly one category.
  claim result.findings.map(finding => finding.package) == register
  claim every finding in result.findings { is_right(finding.package, finding.category, counts) }

  sightings = Sightings(counts)
  unseen = register.filter(package => sightings.category(package, is_near: false) is :missing)
  spare = spare_labels(register, sightings)
  suggestions = suggest(unseen, spare, ruled_out)
  findings =
    register.map(package => finding_for(sightings, package, suggestions.get(package.label)))

  registered = Set.of(register.map(package => package.label))
  suggested = Set.of(suggestions.values())
  unknown = spare.filter(typed => not registered.has(typed.label) and not suggested.has(typed))
  Comparison { findings, unknown }
}

fn finding_for(sightings: Sightings, package: Package, suggestion: Placed?) -> Finding {
  Finding {
    package,
    category: sightings.category(package, is_near: suggestion is not none),
    elsewhere: sightings.shelves_with(package.label).filter(shelf => shelf != package.shelf),
    suggestion,
  }
}

// The typed labels that don't account for a package. A registered label is among them if it was
// typed on a second shelf, since a slip in a numbered series often gives another package's label.
fn spare_labels(register: [Package], sightings: Sightings) -> List<Placed> {
  homes = Map.of(register, package => (package.label, package.shelf))
  var spare = List<Placed>()
  for label, shelves in sightings.shelves_by_label {
    accounted_at = homes.get(label).map(home => shelves.find(home) else 0)
    for at, shelf in shelves {
      if at != accounted_at { spare.push(Placed { label, shelf }) }
    }
  }

  spare
}

// Returns the suggestions by the package's label.
fn suggest(unseen: [Package], spare: [Placed], ruled_out: RuledOut) -> Map<Text, Placed> {
  wanted = unseen.map(package => Placed { label: package.label, shelf: package.shelf })
  var suggestions = Map<Text, Placed>()
  for i, choice in near_match.pair_up(wanted, spare, ruled_out) {
    if choice is some(at) { suggestions[wanted[i].label] = spare[at] }
  }

  suggestions
}
