// Why looking up shortenings misses no near match, and what pairing has to leave.
part of near_match

spec fn has_pair(candidates: [Candidate], wanted: Int, typed: Int) -> Bool {
  any it in candidates { it.wanted == wanted and it.typed == typed }
}

spec fn has_near_pairs(
  candidates: [Candidate],
  wanted: [Placed],
  typed: [Placed],
  among: [Size],
) -> Bool {
  every i, a in wanted {
    every j, b in typed {
      if among.has(j) and are_near(a.label, b.label) { has_pair(candidates, i, j) }
    }
  }
}

spec fn lists_all(positions: Positions, outlines: [List<Char>]) -> Bool {
  every at, whole in outlines {
    every cut in 0..=whole.size { lists(positions, without(whole, cut), at) }
  }
}

spec fn lists(positions: Positions, part: [Char], at: Int) -> Bool {
  positions.get(part) is some(found) and any it in found { it == at }
}

// The outline with one character left out, or all of it if `cut` is past its end.
spec fn without(whole: [Char], cut: Int) -> [Char] {
  if 0 <= cut < whole.size { whole[..cut] + whole[cut + 1..] } else { whole }
}

spec fn share_a_shortening(a: [Char], b: [Char]) -> Bool {
  any i in 0..=a.size {
    any j in 0..=b.size { without(a, i) == without(b, j) }
  }
}

proof fn near_outlines_share_a_shortening(a: [Char], b: [Char]) {
  claim if is_within_a_slip(a, b) { share_a_shortening(a, b) }

  // Leave out the character that slipped, or after a swap, the same character from each.
  prove every at in 0..max(a.size, b.size) {
    if slips_at(a, b, at) {
      without(a, at) == without(b, at)
        or without(a, at) == without(b, b.size)
        or without(a, a.size) == without(b, at)
        or (at + 1 < b.size and without(a, at) == without(b, at + 1))
    }
  }
}

spec fn are_positions_of(
  positions: Map<Text, List<Size>>,
  labels: Set<Text>,
  typed: [Placed],
) -> Bool {
  adds_none = every label, all in positions {
    labels.has(label) and every at in all { at < typed.size and typed[at].label == label }
  }

  adds_none and every at, it in typed {
    if labels.has(it.label) { positions.get(it.label) is some(all) and all.has(at) }
  }
}

// This label is reserved, and has been taken wherever else it was typed.
spec fn must_stay(at: Int, typed: [Placed], reserved: Set<Text>, is_taken: [Bool]) -> Bool {
  0 <= at < typed.size
    and typed.size == is_taken.size
    and reserved.has(typed[at].label)
    and every j, same in typed { j == at or same.label != typed[at].label or is_taken[j] }
}
