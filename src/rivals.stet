// Finds the typed labels that are suggested for one package, but could be a slip for another that's
// missing. Either of the two may be the one that's lost.
import extra/text_order
import ./compare { Finding }
import ./near_match { Placed, RuledOut, may_pair }

// `suggested_for` is the other package's label.
pub data Rivalry { missing: Placed, typed: Placed, suggested_for: Text }

// These are in the order of the missing packages' findings, and then of the typed labels.
pub fn among(findings: [Finding], ruled_out: RuledOut) -> List<Rivalry> {
  claim every it: Rivalry {
    result.has(it)
      == (is_missing(it.missing, findings)
        and is_suggested(it.typed, it.suggested_for, findings)
        and may_pair(it.missing, it.typed, ruled_out))
  }

  (missing, suggestions) = (missing_among(findings), suggestions_among(findings))
  pairs = near_match.all_pairs(missing, suggestions.map(it => it.0), ruled_out)
  rivalries = pairs.map(((i, j)) => Rivalry {
    missing: missing[i],
    typed: suggestions[j].0,
    suggested_for: suggestions[j].1,
  })

  prove every i, lost in missing {
    every j, (typed, suggested_for) in suggestions {
      if may_pair(lost, typed, ruled_out) {
        pairs.has((i, j)) and rivalries.has(Rivalry { missing: lost, typed, suggested_for })
      }
    }
  }

  rivalries
}

fn missing_among(findings: [Finding]) -> List<Placed> {
  claim every it: Placed { result.has(it) == is_missing(it, findings) }

  findings
    .filter(it => it.category is :missing)
    .map(it => Placed { label: it.package.label, shelf: it.package.shelf })
}

// Each suggestion, with its package's label.
fn suggestions_among(findings: [Finding]) -> List<(Placed, Text)> {
  claim every typed: Placed, label: Text {
    result.has((typed, label)) == is_suggested(typed, label, findings)
  }

  findings
    .filter_map(it => it.suggestion.map(near => (near, Text(it.package.label))))
    .sorted_by(it => (text_order.sort_key(it.0.label), text_order.sort_key(it.0.shelf)))
}

spec fn is_missing(package: Placed, findings: [Finding]) -> Bool {
  any it in findings {
    it.category is :missing
      and it.package.label == package.label
      and it.package.shelf == package.shelf
  }
}

spec fn is_suggested(typed: Placed, label: Str, findings: [Finding]) -> Bool {
  any it in findings { it.package.label == label and it.suggestion == typed }
}
