// Compares the register with what the counters typed. This is the heart of the app, and it knows
// nothing of the store or of who is asking.
part proofs/compare

import ../share/categories { Category }
import ./meaning
import ./near_match { Placed, RuledOut, may_pair }
import ./sightings { Count, Sightings, Whereabouts, was_typed }
import ./records { Package }

// `elsewhere` is the other shelves on which the package's exact label was typed, and `suggestion`
// is a label that may be a slip for it.
pub data Finding {
  package: Package,
  category: Category,
  elsewhere: List<Text>,
  suggestion: Placed?,
}

// `unknown` has the typed labels that are neither registered nor suggested for a package.
pub data Comparison { findings: List<Finding>, unknown: List<Placed> }

// `counts` has what stands for each shelf that has been counted.
pub fn compare(register: [Package], counts: [Count], ruled_out: RuledOut) -> Comparison {
  claim meaning.is_sound(result, register, counts, ruled_out)

  sightings = Sightings(counts)
  (unseen, spare) = (unseen_packages(register, sightings), spare_labels(register, sightings))
  misplaced = misplaced_labels(register, sightings)
  suggestions = suggest(unseen, spare, misplaced, ruled_out)
  comparison = Comparison {
    findings: findings_for(register, sightings, suggestions),
    unknown: unknown_labels(register, spare, suggestions),
  }

  proof steps_are_sound(
    register, sightings, unseen, spare, misplaced, suggestions, ruled_out, comparison,
  )
  comparison
}

// The packages whose shelves have been counted, but whose labels weren't typed anywhere.
fn unseen_packages(register: [Package], sightings: Sightings) -> Set<Placed> {
  claim are_unseen(result, register, sightings)

  unseen = register.filter(package => sightings.whereabouts(package) is :unseen)
  prove every package in register {
    unseen.has(package) == is_unseen(package.placed(), sightings)
  }

  Set.of(unseen.map(package => package.placed()))
}

// A misplaced package keeps one sighting of its label, however many there are. Any will do, so the
// pairing leaves it whichever is wanted least.
fn misplaced_labels(register: [Package], sightings: Sightings) -> Set<Text> {
  claim are_misplaced(result, register, sightings)

  var labels = Set<Text>()
  for done, package in register {
    invariant are_misplaced(labels, register[..done], sightings)

    if sightings.whereabouts(package) is :only_elsewhere { labels.add(package.label) }
  }

  labels
}

// The typed labels that may be suggested, which is all but those on their own packages' shelves. A
// registered label that's typed anywhere else is among them, since a slip in a numbered series
// often gives another package's label.
fn spare_labels(register: [Package], sightings: Sightings) -> List<Placed> {
  claim are_spare(result, register, sightings) and has_no_repeats(result)

  found = Set.of(register.filter_map(package => {
    if sightings.whereabouts(package) is :own_shelf { package.placed() } else { none }
  }))

  Set.of(sightings.all_typed().filter(typed => not found.has(typed))).keys()
}

// The typed label that's suggested for each package that has one.
type Suggestions = Map<Placed, Placed>

fn suggest(
  unseen: Set<Placed>,
  spare: [Placed],
  misplaced: Set<Text>,
  ruled_out: RuledOut,
) -> Suggestions {
  proved require has_no_repeats(spare)
  claim are_paired(result, unseen, spare, misplaced, ruled_out)

  wanted = unseen.keys()
  choices = near_match.pair_up(wanted, spare, ruled_out, reserved: misplaced)
  var suggestions = Suggestions()
  for i, choice in choices {
    invariant every key, _ in suggestions { wanted[..i].has(key) }
    invariant every j in 0..i {
      suggestions.get(wanted[j]) == choices[j].map(at => spare[at])
    }

    if choice is some(at) { suggestions[wanted[i]] = spare[at] }
  }

  prove every at, near in spare { is_suggested(near, suggestions) == choices.has(some(at)) }
  suggestions
}

fn findings_for(
  register: [Package],
  sightings: Sightings,
  suggestions: Suggestions,
) -> List<Finding> {
  claim result.map(finding => finding.package) == register
  claim every finding in result { is_built_from(finding, sightings, suggestions) }

  register.map(package => finding_for(sightings, package, suggestions))
}

fn finding_for(sightings: Sightings, package: Package, suggestions: Suggestions) -> Finding {
  claim result.package == package and is_built_from(result, sightings, suggestions)

  suggestion = suggestions.get(package.placed())
  Finding {
    package,
    category: category_of(sightings.whereabouts(package), has_suggestion: suggestion is not none),
    elsewhere: sightings.shelves_with(package.label).filter(shelf => shelf != package.shelf),
    suggestion,
  }
}

table category_of(whereabouts: Whereabouts, has_suggestion: Bool) -> Category {
  :own_shelf      | _     => :found
  :only_elsewhere | _     => :misplaced
  :unseen         | true  => :possibly_mistyped
  :unseen         | false => :missing
  :not_counted    | _     => :not_counted
}

fn unknown_labels(register: [Package], spare: [Placed], suggestions: Suggestions) -> List<Placed> {
  claim are_left_over(result, register, spare, suggestions)

  registered = Set.of(register.map(package => package.label))
  suggested = Set.of(suggestions.values())
  spare.filter(typed => not registered.has(typed.label) and not suggested.has(typed))
}
