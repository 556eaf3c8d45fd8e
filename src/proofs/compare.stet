// What each step of the comparison does, and why that adds up to what meaning.stet asks for.
part of compare

spec fn is_unseen(wanted: Placed, sightings: Sightings) -> Bool {
  is_counted = any count in sightings.counts { count.shelf == wanted.shelf }
  is_typed = any count in sightings.counts { count.labels.has(wanted.label) }
  is_counted and not is_typed
}

spec fn are_unseen(unseen: Set<Placed>, register: [Package], sightings: Sightings) -> Bool {
  are_registered = every wanted in unseen {
    any package in register { placed(package) == wanted }
  }

  are_registered and every package in register {
    unseen.has(placed(package)) == is_unseen(placed(package), sightings)
  }
}

spec fn are_spare(spare: Set<Placed>, register: [Package], sightings: Sightings) -> Bool {
  every typed: Placed {
    is_exact = any package in register { exact_match(sightings, package) == typed }
    spare.has(typed) == (was_typed(sightings.counts, typed.label, typed.shelf) and not is_exact)
  }
}

spec fn is_suggested(typed: Placed, suggestions: Suggestions) -> Bool {
  any _, near in suggestions { near == typed }
}

spec fn are_paired(
  suggestions: Suggestions,
  unseen: Set<Placed>,
  spare: Set<Placed>,
  ruled_out: RuledOut,
) -> Bool {
  are_allowed = every wanted, near in suggestions {
    unseen.has(wanted) and spare.has(near) and may_pair(wanted, near, ruled_out)
  }

  are_distinct = every a, near_a in suggestions {
    every b, near_b in suggestions { a == b or near_a != near_b }
  }

  leaves_no_pair = every wanted in unseen {
    every near in spare {
      suggestions.has(wanted)
        or is_suggested(near, suggestions)
        or not may_pair(wanted, near, ruled_out)
    }
  }

  are_allowed and are_distinct and leaves_no_pair
}

spec fn is_built_from(finding: Finding, sightings: Sightings, suggestions: Suggestions) -> Bool {
  Finding { package, category, elsewhere, suggestion } = finding
  suggestion == suggestions.get(placed(package))
    and category == sightings.category(package, is_near: suggestion is not none)
    and elsewhere == sightings.shelves_with(package.label).filter(shelf => shelf != package.shelf)
}

spec fn are_left_over(
  unknown: [Placed],
  register: [Package],
  spare: Set<Placed>,
  suggestions: Suggestions,
) -> Bool {
  every typed: Placed {
    is_registered = any package in register { package.label == typed.label }
    unknown.has(typed)
      == (spare.has(typed) and not is_registered and not is_suggested(typed, suggestions))
  }
}

proof fn finding_is_right(
  finding: Finding,
  sightings: Sightings,
  suggestions: Suggestions,
  ruled_out: RuledOut,
) {
  require is_built_from(finding, sightings, suggestions)
  require if finding.suggestion is some(near) {
    is_unseen(placed(finding.package), sightings)
      and was_typed(sightings.counts, near.label, near.shelf)
      and may_pair(placed(finding.package), near, ruled_out)
  }

  claim meaning.is_right(finding, sightings.counts, ruled_out)
  claim if finding.category is :missing {
    is_unseen(placed(finding.package), sightings) and finding.suggestion is none
  }

  claim meaning.accounted_by(finding) == accounting_label(finding, sightings)
  claim finding.suggestion is none or exact_match(sightings, finding.package) is none
}

spec fn accounting_label(finding: Finding, sightings: Sightings) -> Placed? {
  if finding.suggestion is none {
    exact_match(sightings, finding.package)
  } else {
    finding.suggestion
  }
}

proof fn steps_are_sound(
  register: [Package],
  sightings: Sightings,
  unseen: Set<Placed>,
  spare: Set<Placed>,
  suggestions: Suggestions,
  ruled_out: RuledOut,
  comparison: Comparison,
) {
  require are_unseen(unseen, register, sightings), are_spare(spare, register, sightings)
  require are_paired(suggestions, unseen, spare, ruled_out)
  require comparison.findings.map(finding => finding.package) == register
  require every finding in comparison.findings { is_built_from(finding, sightings, suggestions) }
  require are_left_over(comparison.unknown, register, spare, suggestions)

  claim meaning.is_sound(comparison, register, sightings.counts, ruled_out)

  findings = comparison.findings
  prove every finding in findings { register.has(finding.package) }
  prove every package in register {
    any finding in findings { finding.package == package }
  }

  prove every finding in findings {
    finding.suggestion == suggestions.get(placed(finding.package))
  }

  prove every finding in findings {
    meaning.is_right(finding, sightings.counts, ruled_out)
      and meaning.accounted_by(finding) == accounting_label(finding, sightings)
      and (finding.suggestion is none or exact_match(sightings, finding.package) is none)
      and if finding.category is :missing {
        unseen.has(placed(finding.package)) and finding.suggestion is none
      }
  } by {
    finding_is_right(finding, sightings, suggestions, ruled_out)
  }

  prove every wanted, near in suggestions {
    any finding in findings { finding.suggestion == near }
  } by {
    prove any package in register { placed(package) == wanted }
  }

  prove every typed: Placed {
    if was_typed(sightings.counts, typed.label, typed.shelf)
        and (not spare.has(typed) or is_suggested(typed, suggestions)) {
      any finding in findings { meaning.accounted_by(finding) == typed }
    }
  }

  prove meaning.uses_each_label_once(findings)
  prove meaning.overlooks_no_near_match(findings, sightings.counts, ruled_out)
}
