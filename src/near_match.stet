// Finds typed labels that may be slips for registered ones. What it finds is only ever a
// suggestion.
part proofs/near_match

import unicode

// A label, and the shelf where it's registered or where it was typed.
pub data Placed { label: Text, shelf: Text }

// A near match that turned out to be another package. Rulings from the first release have no shelf,
// and hold on all of them.
pub data Ruling { label: Text, shelf: Text? }

// Each ruling, after the wanted label that it's about.
pub type RuledOut = Set<(Text, Ruling)>

pub fn is_ruled_out(ruled_out: RuledOut, wanted: Str, typed: Placed) -> Bool {
  claim result == any ruling: Ruling {
    ruled_out.has((wanted, ruling))
      and ruling.label == typed.label
      and (ruling.shelf is none or ruling.shelf == typed.shelf)
  }

  ruled_out.has((wanted, Ruling { label: typed.label, shelf: typed.shelf }))
    or ruled_out.has((wanted, Ruling { label: typed.label, shelf: none }))
}

// `wanted` and `typed` are positions in the two lists.
data Candidate { wanted: Size, typed: Size, is_same_shelf: Bool, slips: Int }

// What "near" means. The code below finds the same pairs in a faster way.
pub spec fn are_near(a: Str, b: Str) -> Bool { is_within_a_slip(as_read(a), as_read(b)) }

// Punctuation doesn't count, and nor do the letters that are misread as digits.
spec fn as_read(label: Str) -> [Char] {
  label.chars.list().filter(c => unicode.is_letter(c) or unicode.is_digit(c)).map(c => match c {
    'O' => '0'
    'I' | 'L' => '1'
    'Z' => '2'
    'S' => '5'
    'B' => '8'
    else => c
  })
}

spec fn is_within_a_slip(a: [Char], b: [Char]) -> Bool {
  a == b or any at in 0..max(a.size, b.size) { slips_at(a, b, at) }
}

// The two agree apart from a character at this place that's wrong, missing or extra, or is swapped
// with the next.
spec fn slips_at(a: [Char], b: [Char], at: Int) -> Bool {
  if not (0 <= at <= min(a.size, b.size) and a[..at] == b[..at]) { return false }
  is_wrong = at < a.size and at < b.size and a[at + 1..] == b[at + 1..]
  is_missing = at < a.size and a[at + 1..] == b[at..]
  is_extra = at < b.size and a[at..] == b[at + 1..]
  is_swapped = at + 1 < a.size
    and at + 1 < b.size
    and a[at] == b[at + 1]
    and a[at + 1] == b[at]
    and a[at + 2..] == b[at + 2..]
  is_wrong or is_missing or is_extra or is_swapped
}

pub spec fn may_pair(wanted: Placed, typed: Placed, ruled_out: RuledOut) -> Bool {
  are_near(wanted.label, typed.label) and not is_ruled_out(ruled_out, wanted.label, typed)
}

pub fn is_near(a: Str, b: Str) -> Bool {
  claim result == are_near(a, b)

  slips_between(outline(a), outline(b)) is not none
}

// The positions of each wanted label and each typed one that could be paired, in order.
pub fn all_pairs(wanted: [Placed], typed: [Placed], ruled_out: RuledOut) -> List<(Size, Size)> {
  claim every (i, j) in result {
    i < wanted.size and j < typed.size and may_pair(wanted[i], typed[j], ruled_out)
  }

  claim every i, a in wanted {
    every j, b in typed {
      if may_pair(a, b, ruled_out) { result.has((i, j)) }
    }
  }

  all_candidates(wanted, typed, among: List.filled_by(typed.size, at => Size(at)))
    .filter(it => not is_ruled_out(ruled_out, wanted[it.wanted].label, typed[it.typed]))
    .map(it => (it.wanted, it.typed))
    .sorted()
}

// For each wanted label, returns the position of the typed one that it's paired with. Of the places
// where a `reserved` label was typed, one is left unpaired. Two labels that were `seen_together`
// are two packages, and aren't paired.
pub fn pair_up(
  wanted: [Placed],
  typed: [Placed],
  ruled_out: RuledOut,
  reserved: Set<Text> = Set(),
  seen_together: fn(Placed, Placed) -> Bool = never_together,
) -> List<Size?> {
  claim result.size == wanted.size
  claim every i, choice in result {
    if choice is some(at) {
      at < typed.size
        and may_pair(wanted[i], typed[at], ruled_out)
        and not seen_together(wanted[i], typed[at])
    }
  }

  // One typed label never stands for two packages.
  claim are_distinct(result)

  claim every it in typed {
    if reserved.has(it.label) {
      any at, other in typed { other.label == it.label and not result.has(some(at)) }
    }
  }

  // A label goes without a match only if all those that would do have been given to others, or have
  // to be left.
  claim every i, choice in result {
    every at, other in typed {
      if choice is none
          and may_pair(wanted[i], other, ruled_out)
          and not seen_together(wanted[i], other) {
        result.has(some(at))
          or (reserved.has(other.label) and every j, same in typed {
            j == at or same.label != other.label or result.has(some(j))
          })
      }
    }
  }

  // The search needs a lot of memory for each label, so it skips those that can never be taken.
  var candidates = all_candidates(wanted, typed, among: free_at_first(typed, reserved))
  candidates.retain(it => {
    (a, b) = (wanted[it.wanted], typed[it.typed])
    not is_ruled_out(ruled_out, a.label, b) and not seen_together(a, b)
  })

  sort_best_first(edit candidates, typed)
  var choices = List<Size?>.filled(wanted.size, none), is_taken = List.filled(typed.size, false)
  places = positions_of(reserved, typed)
  prove every i, a in wanted {
    every j, b in typed {
      if may_pair(a, b, ruled_out) and not seen_together(a, b) {
        has_pair(candidates, i, j) or must_stay(j, typed, reserved, is_taken)
      }
    }
  }

  for done, candidate in candidates {
    // A typed label is marked as it's chosen, and so is never chosen again.
    invariant every choice in choices {
      if choice is some(at) { at < typed.size and is_taken[at] }
    }

    invariant every at in 0..typed.size {
      if is_taken[at] { choices.has(some(at)) }
    }

    invariant every it in candidates[..done] {
      choices[it.wanted] is not none
        or is_taken[it.typed]
        or must_stay(it.typed, typed, reserved, is_taken)
    }

    invariant every at in 0..typed.size {
      if is_taken[at] { not must_stay(at, typed, reserved, is_taken) }
    }

    if choices[candidate.wanted] is not none or is_taken[candidate.typed] { continue }
    if is_last(candidate.typed, typed, places, is_taken) { continue }
    choices[candidate.wanted] = candidate.typed
    is_taken[candidate.typed] = true
  }

  choices
}

pub fn never_together(_: Placed, _: Placed) -> Bool { false }

// The positions of the labels that could be paired while none is taken.
fn free_at_first(typed: [Placed], reserved: Set<Text>) -> List<Size> {
  claim every at in result { at < typed.size }
  claim every at, it in typed {
    result.has(at)
      or (reserved.has(it.label) and every j, same in typed { j == at or same.label != it.label })
  }

  (places, is_taken) = (positions_of(reserved, typed), List.filled(typed.size, false))
  var free = List<Size>()
  for at, _ in typed {
    if not is_last(at, typed, places, is_taken) { free.push(at) }
  }

  free
}

// Whether the label at this position is reserved, and no other place of it is left.
fn is_last(at: Size, typed: [Placed], places: Map<Text, List<Size>>, is_taken: [Bool]) -> Bool {
  places.get(typed[at].label) is some(same) and same.all(other => other == at or is_taken[other])
}

// Where each of these labels is among the typed ones.
fn positions_of(labels: Set<Text>, typed: [Placed]) -> Map<Text, List<Size>> {
  claim are_positions_of(result, labels, typed)

  var positions = Map<Text, List<Size>>()
  for at, it in typed {
    invariant are_positions_of(positions, labels, typed[..at])

    if labels.has(it.label) { positions.get_or_insert(it.label, []).push(at) }
  }

  positions
}

// A match on the label's own shelf comes first, and then the closest. Of two typed labels that are
// as good, it's the one that fewer packages could use, which leaves the other for a neighbor.
fn sort_best_first(edit candidates: List<Candidate>, typed: [Placed]) {
  claim is_permutation(candidates, old candidates)

  var demand = List.filled(typed.size, 0)
  for candidate in candidates { demand[candidate.typed] += 1 }
  candidates.sort_by(it => {
    near = typed[it.typed]
    (not it.is_same_shelf, it.slips, it.wanted, (demand[it.typed], near.label[..], near.shelf[..]))
  })
}

spec fn are_distinct(choices: [Size?]) -> Bool {
  every i in 0..choices.size {
    every j in 0..choices.size { i == j or choices[i] is none or choices[i] != choices[j] }
  }
}

// Two outlines that are one slip apart are equal once at most a character is left out of each. So
// this looks those up, and needn't compare every label with every other. `among` has the positions
// of the typed labels to search.
fn all_candidates(wanted: [Placed], typed: [Placed], among: [Size]) -> List<Candidate> {
  require every at in among { at < typed.size }
  claim every it in result {
    it.wanted < wanted.size
      and it.typed < typed.size
      and are_near(wanted[it.wanted].label, typed[it.typed].label)
  }

  claim has_near_pairs(result, wanted, typed, among)

  typed_outlines = among.map(at => outline(typed[at].label))
  positions = positions_by_shortening(typed_outlines)
  var candidates = List<Candidate>()
  for wanted_at, placed in wanted {
    whole = outline(placed.label)
    nearby = look_up(whole, positions)
    prove every j, other in typed_outlines {
      if is_within_a_slip(whole, other) {
        any it in nearby { it == j }
      }
    } by {
      near_outlines_share_a_shortening(whole, other)
    }

    for done, found in nearby {
      invariant every j in nearby[..done] {
        if j < among.size and is_within_a_slip(whole, typed_outlines[j]) {
          has_pair(candidates, wanted_at, among[j])
        }
      }

      slips = slips_between(whole, typed_outlines[found]) else continue
      typed_at = among[found]
      is_same_shelf = placed.shelf == typed[typed_at].shelf
      candidates.push(Candidate { wanted: wanted_at, typed: typed_at, is_same_shelf, slips })
    }
  }

  candidates
}

type Positions = Map<List<Char>, List<Size>>

fn positions_by_shortening(outlines: [List<Char>]) -> Positions {
  claim lists_all(result, outlines)

  var positions = Positions()
  for at, whole in outlines {
    invariant lists_all(positions, outlines[..at])

    for done, part in shortenings(whole) {
      invariant lists_all(positions, outlines[..at])
      invariant every cut in 0..done { lists(positions, without(whole, cut), at) }

      positions.get_or_insert(part, []).push(at)
    }
  }

  positions
}

// The positions of the outlines that have a shortening in common with this one.
fn look_up(whole: [Char], positions: Positions) -> List<Size> {
  claim every cut in 0..=whole.size {
    every at: Size {
      if lists(positions, without(whole, cut), at) { result.has(at) }
    }
  }

  Set.of(shortenings(whole).flat_map(part => positions.get(part) else [])).keys()
}

// The outline itself, and each way to leave one character out of it.
fn shortenings(whole: [Char]) -> List<List<Char>> {
  claim result.size == whole.size + 1
  claim every cut, part in result { part == without(whole, cut) }

  var parts = List.filled_by(whole.size, at => whole[..at] + whole[at + 1..])
  parts.push(whole)
  parts
}

// A label's letters and digits, with those that are misread for each other made the same.
fn outline(label: Str) -> List<Char> {
  claim result == as_read(label)

  var kept = List<Char>()
  for c in label.chars {
    if unicode.is_letter(c) or unicode.is_digit(c) { kept.push(look_alike(c)) }
  }

  kept
}

fn look_alike(c: Char) -> Char {
  match c {
    'O' => '0'
    'I' | 'L' => '1'
    'Z' => '2'
    'S' => '5'
    'B' => '8'
    else => c
  }
}

// A slip is one character that's wrong, missing or extra, or two neighbors that are swapped. This
// returns none if it would take more than one.
fn slips_between(a: [Char], b: [Char]) -> Int? {
  claim (result is not none) == is_within_a_slip(a, b)

  if a == b { return 0 }

  var at = 0
  while at < min(a.size, b.size) and a[at] == b[at] { at += 1 }
  if a.size < b.size {
    return if a[at..] == b[at + 1..] { 1 } else { none }
  }

  if a.size > b.size {
    return if a[at + 1..] == b[at..] { 1 } else { none }
  }

  is_swap =
    at + 1 < a.size and a[at] == b[at + 1] and a[at + 1] == b[at] and a[at + 2..] == b[at + 2..]
  if is_swap or a[at + 1..] == b[at + 1..] { 1 } else { none }
}
