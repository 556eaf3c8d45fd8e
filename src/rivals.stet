// Finds the typed labels that are suggested for one package, but could be a slip for another that's
// missing. Either of the two may be the one that's lost.
import extra/text_order
import ./compare { Finding }
import ./near_match { Placed, RuledOut, may_pair }

// `missing` and `suggested_for` are the two packages' labels.
pub data Rivalry { missing: Text, typed: Placed, suggested_for: Text }

// These are in the order of the missing packages' findings, and then of the typed labels.
pub fn among(findings: [Finding], ruled_out: RuledOut) -> List<Rivalry> {
  claim every it: Rivalry { result.has(it) == is_rivalry(it, findings, ruled_out) }

  missing = findings
    .filter(it => it.category is :missing)
    .map(it => Placed { label: it.package.label, shelf: it.package.shelf })
  var suggestions =
    findings.filter_map(it => it.suggestion.map(near => (near, Text(it.package.label))))
  text_order.sort_by(edit suggestions, it => it.0.shelf)
  text_order.sort_by(edit suggestions, it => it.0.label)
  near_match.all_pairs(missing, suggestions.map(it => it.0), ruled_out).map(((i, j)) => Rivalry {
    missing: missing[i].label,
    typed: suggestions[j].0,
    suggested_for: suggestions[j].1,
  })
}

spec fn is_rivalry(it: Rivalry, findings: [Finding], ruled_out: RuledOut) -> Bool {
  is_near_missing = any lost in findings {
    lost.category is :missing
      and lost.package.label == it.missing
      and may_pair(Placed { label: it.missing, shelf: lost.package.shelf }, it.typed, ruled_out)
  }

  is_near_missing and any other in findings {
    other.package.label == it.suggested_for and other.suggestion == it.typed
  }
}
