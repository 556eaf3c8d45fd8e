// What a comparison has to say, in the terms of NOTES.md. Only proofs use these, and compare.stet
// has to meet them.
import ./compare { Comparison, Finding }
import ./near_match { Placed, RuledOut, may_pair }
import ./records { Package }
import ./sightings { Count, was_typed }

pub spec fn is_sound(
  comparison: Comparison,
  register: [Package],
  counts: [Count],
  ruled_out: RuledOut,
) -> Bool {
  findings = comparison.findings
  findings.map(finding => finding.package) == register
    and (every finding in findings { is_right(finding, counts, ruled_out) })
    and uses_each_label_once(findings)
    and overlooks_no_near_match(findings, counts, ruled_out)
    and lists_the_unknown(comparison, counts)
}

// What each category means. A near match is never enough for a package to be found or misplaced.
pub spec fn is_right(finding: Finding, counts: [Count], ruled_out: RuledOut) -> Bool {
  opaque

  Package { label, shelf: home, .. } = finding.package
  is_counted = any count in counts { count.shelf == home }
  is_typed = any count in counts { count.labels.has(label) }
  is_home = was_typed(counts, label, home)
  has_right_category = match (finding.category, finding.suggestion) {
    (:found, none) => is_home
    (:misplaced, none) => is_typed and not is_home
    (:possibly_mistyped, some(near)) => is_counted
      and not is_typed
      and was_typed(counts, near.label, near.shelf)
      and may_pair(Placed { label, shelf: home }, near, ruled_out)
    (:missing, none) => is_counted and not is_typed
    (:not_counted, none) => not is_counted and not is_typed
    else => false
  }

  has_right_category and every shelf: Text {
    finding.elsewhere.has(shelf) == (shelf != home and was_typed(counts, label, shelf))
  }
}

// The typed label that stands between a package and being reported lost. A misplaced package has
// no one label, since any of its sightings will do.
pub spec fn accounted_by(finding: Finding) -> Placed? {
  opaque

  match finding.category {
    :found => Placed { label: finding.package.label, shelf: finding.package.shelf }
    :possibly_mistyped => finding.suggestion
    :misplaced | :missing | :not_counted => none
  }
}

// One typed label accounts for at most one package, so one slip can't hide two losses.
pub spec fn uses_each_label_once(findings: [Finding]) -> Bool {
  are_apart = every a in findings {
    every b in findings {
      if accounted_by(a) is some(typed) and accounted_by(b) == typed {
        a.package.label == b.package.label
      }
    }
  }

  are_apart and every finding in findings {
    if finding.category is :misplaced { keeps_a_sighting(finding, findings) }
  }
}

pub spec fn keeps_a_sighting(misplaced: Finding, findings: [Finding]) -> Bool {
  any shelf in misplaced.elsewhere {
    every other in findings {
      other.suggestion != Placed { label: misplaced.package.label, shelf }
    }
  }
}

// A package is missing only if each label that could be a slip for it accounts for another package,
// or is the only sighting that's left for a misplaced one.
pub spec fn overlooks_no_near_match(
  findings: [Finding],
  counts: [Count],
  ruled_out: RuledOut,
) -> Bool {
  every lost in findings {
    every typed: Placed {
      wanted = Placed { label: lost.package.label, shelf: lost.package.shelf }
      if lost.category is :missing
          and was_typed(counts, typed.label, typed.shelf)
          and may_pair(wanted, typed, ruled_out) {
        is_taken(typed, findings) or is_last_sighting(typed, findings)
      }
    }
  }
}

pub spec fn is_taken(typed: Placed, findings: [Finding]) -> Bool {
  any finding in findings { accounted_by(finding) == typed }
}

pub spec fn is_last_sighting(typed: Placed, findings: [Finding]) -> Bool {
  any it in findings {
    it.category is :misplaced and it.package.label == typed.label and every shelf in it.elsewhere {
      shelf == typed.shelf or is_taken(Placed { label: typed.label, shelf }, findings)
    }
  }
}

// A label is unknown just if it was typed, and is neither registered nor suggested.
pub spec fn lists_the_unknown(comparison: Comparison, counts: [Count]) -> Bool {
  every typed: Placed {
    is_known = any finding in comparison.findings {
      finding.package.label == typed.label or finding.suggestion == typed
    }

    comparison.unknown.has(typed) == (was_typed(counts, typed.label, typed.shelf) and not is_known)
  }
}
