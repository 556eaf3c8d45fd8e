// What each step of the comparison does, and why that adds up to what meaning.stet asks for.
part of compare

spec fn is_unseen(wanted: Placed, sightings: Sightings) -> Bool {
  is_counted = any count in sightings.counts { count.shelf == wanted.shelf }
  is_typed = any count in sightings.counts { count.labels.has(wanted.label) }
  is_counted and not is_typed
}

spec fn are_unseen(unseen: Set<Placed>, register: [Package], sightings: Sightings) -> Bool {
  are_registered = every wanted in unseen {
    any package in register { package.placed() == wanted }
  }

  are_registered and every package in register {
    unseen.has(package.placed()) == is_unseen(package.placed(), sightings)
  }
}

spec fn are_misplaced(labels: Set<Text>, register: [Package], sightings: Sightings) -> Bool {
  every label: Text {
    labels.has(label) == any package in register {
      package.label == label and sightings.whereabouts(package) is :only_elsewhere
    }
  }
}

spec fn are_spare(spare: [Placed], register: [Package], sightings: Sightings) -> Bool {
  every typed: Placed {
    is_home = any package in register { package.placed() == typed }
    spare.has(typed) == (was_typed(sightings.counts, typed.label, typed.shelf) and not is_home)
  }
}

spec fn has_no_repeats(labels: [Placed]) -> Bool {
  every i, a in labels {
    every j, b in labels { i == j or a != b }
  }
}

spec fn is_suggested(typed: Placed, suggestions: Suggestions) -> Bool {
  any _, near in suggestions { near == typed }
}

// Every other spare sighting of this label is suggested.
spec fn is_last_spare(typed: Placed, spare: [Placed], suggestions: Suggestions) -> Bool {
  every other in spare {
    other == typed or other.label != typed.label or is_suggested(other, suggestions)
  }
}

spec fn are_paired(
  suggestions: Suggestions,
  unseen: Set<Placed>,
  spare: [Placed],
  misplaced: Set<Text>,
  ruled_out: RuledOut,
) -> Bool {
  are_allowed = every wanted, near in suggestions {
    unseen.has(wanted) and spare.has(near) and may_pair(wanted, near, ruled_out)
  }

  are_distinct = every a, near_a in suggestions {
    every b, near_b in suggestions { a == b or near_a != near_b }
  }

  leaves_no_pair = every wanted in unseen {
    every near in spare {
      suggestions.has(wanted)
        or is_suggested(near, suggestions)
        or not may_pair(wanted, near, ruled_out)
        or (misplaced.has(near.label) and is_last_spare(near, spare, suggestions))
    }
  }

  leaves_a_sighting = every near in spare {
    if misplaced.has(near.label) {
      any left in spare {
        left.label == near.label and not is_suggested(left, suggestions)
      }
    }
  }

  are_allowed and are_distinct and leaves_no_pair and leaves_a_sighting
}

spec fn is_built_from(finding: Finding, sightings: Sightings, suggestions: Suggestions) -> Bool {
  Finding { package, category, elsewhere, suggestion } = finding
  suggestion == suggestions.get(package.placed())
    and category == category_of(sightings.whereabouts(package), suggestion is not none)
    and elsewhere == sightings.shelves_with(package.label).filter(shelf => shelf != package.shelf)
}

spec fn are_left_over(
  unknown: [Placed],
  register: [Package],
  spare: [Placed],
  suggestions: Suggestions,
) -> Bool {
  every typed: Placed {
    is_registered = any package in register { package.label == typed.label }
    unknown.has(typed)
      == (spare.has(typed) and not is_registered and not is_suggested(typed, suggestions))
  }
}

proof fn finding_is_right(
  finding: Finding,
  sightings: Sightings,
  suggestions: Suggestions,
  ruled_out: RuledOut,
) {
  require is_built_from(finding, sightings, suggestions)
  require if finding.suggestion is some(near) {
    is_unseen(finding.package.placed(), sightings)
      and was_typed(sightings.counts, near.label, near.shelf)
      and may_pair(finding.package.placed(), near, ruled_out)
  }

  claim meaning.is_right(finding, sightings.counts, ruled_out)
  claim if finding.category is :missing {
    is_unseen(finding.package.placed(), sightings) and finding.suggestion is none
  }

  claim meaning.accounted_by(finding) == accounting_label(finding)
}

spec fn accounting_label(finding: Finding) -> Placed? {
  if finding.category is :found { finding.package.placed() } else { finding.suggestion }
}

proof fn sighting_is_left(
  finding: Finding,
  findings: [Finding],
  sightings: Sightings,
  spare: [Placed],
  suggestions: Suggestions,
) {
  require is_built_from(finding, sightings, suggestions)
  require every it in findings { it.suggestion == suggestions.get(it.package.placed()) }
  require every _, near in suggestions { spare.has(near) }
  require every near in spare { was_typed(sightings.counts, near.label, near.shelf) }
  require every near in spare {
    if finding.category is :misplaced and near.label == finding.package.label {
      any left in spare {
        left.label == near.label and not is_suggested(left, suggestions)
      }
    }
  }

  claim if finding.category is :misplaced { meaning.keeps_a_sighting(finding, findings) }

  if finding.category is not :misplaced { return }
  label = finding.package.label
  prove every shelf: Text {
    finding.elsewhere.has(shelf) == was_typed(sightings.counts, label, shelf)
  }

  prove every count in sightings.counts {
    if count.labels.has(label) { finding.elsewhere.has(count.shelf) }
  }

  prove any shelf in finding.elsewhere { not is_suggested(Placed { label, shelf }, suggestions) }
}

proof fn sighting_is_needed(
  typed: Placed,
  findings: [Finding],
  register: [Package],
  sightings: Sightings,
  spare: [Placed],
  misplaced: Set<Text>,
  suggestions: Suggestions,
) {
  require are_spare(spare, register, sightings), are_misplaced(misplaced, register, sightings)
  require every package in register {
    any finding in findings { finding.package == package }
  }

  require every finding in findings {
    is_built_from(finding, sightings, suggestions)
      and meaning.accounted_by(finding) == accounting_label(finding)
  }

  require every _, near in suggestions { meaning.is_taken(near, findings) }

  claim if was_typed(sightings.counts, typed.label, typed.shelf)
      and (not spare.has(typed)
        or (misplaced.has(typed.label) and is_last_spare(typed, spare, suggestions))) {
    meaning.is_taken(typed, findings) or meaning.is_last_sighting(typed, findings)
  }

  // A sighting that isn't spare is a found package's.
  prove every it: Placed {
    if was_typed(sightings.counts, it.label, it.shelf) and not spare.has(it) {
      meaning.is_taken(it, findings)
    }
  }
}

proof fn steps_are_sound(
  register: [Package],
  sightings: Sightings,
  unseen: Set<Placed>,
  spare: [Placed],
  misplaced: Set<Text>,
  suggestions: Suggestions,
  ruled_out: RuledOut,
  comparison: Comparison,
) {
  require are_unseen(unseen, register, sightings), are_spare(spare, register, sightings)
  require are_misplaced(misplaced, register, sightings)
  require are_paired(suggestions, unseen, spare, misplaced, ruled_out)
  require comparison.findings.map(finding => finding.package) == register
  require every finding in comparison.findings { is_built_from(finding, sightings, suggestions) }
  require are_left_over(comparison.unknown, register, spare, suggestions)

  claim meaning.is_sound(comparison, register, sightings.counts, ruled_out)

  findings = comparison.findings
  prove every finding in findings { register.has(finding.package) }
  prove every package in register {
    any finding in findings { finding.package == package }
  }

  prove every finding in findings {
    finding.suggestion == suggestions.get(finding.package.placed())
  }

  prove every finding in findings {
    meaning.is_right(finding, sightings.counts, ruled_out)
      and meaning.accounted_by(finding) == accounting_label(finding)
      and if finding.category is :missing {
        unseen.has(finding.package.placed()) and finding.suggestion is none
      }
  } by {
    finding_is_right(finding, sightings, suggestions, ruled_out)
  }

  prove every wanted, near in suggestions {
    any finding in findings { finding.suggestion == near }
  } by {
    prove any package in register { package.placed() == wanted }
  }

  prove every _, near in suggestions { meaning.is_taken(near, findings) }
  prove every typed: Placed {
    if was_typed(sightings.counts, typed.label, typed.shelf)
        and (not spare.has(typed)
          or (misplaced.has(typed.label) and is_last_spare(typed, spare, suggestions))) {
      meaning.is_taken(typed, findings) or meaning.is_last_sighting(typed, findings)
    }
  } by {
    sighting_is_needed(typed, findings, register, sightings, spare, misplaced, suggestions)
  }

  prove every finding in findings {
    if finding.category is :misplaced { meaning.keeps_a_sighting(finding, findings) }
  } by {
    sighting_is_left(finding, findings, sightings, spare, suggestions)
  }

  prove meaning.uses_each_label_once(findings)
  prove every lost in findings {
    every near in spare {
      if lost.category is :missing and may_pair(lost.package.placed(), near, ruled_out) {
        meaning.is_taken(near, findings) or meaning.is_last_sighting(near, findings)
      }
    }
  }

  prove meaning.overlooks_no_near_match(findings, sightings.counts, ruled_out)
}
