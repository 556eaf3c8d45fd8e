// Finds typed labels that may be slips for registered ones. What it finds is only ever a
// suggestion.
import unicode

// A label, and the shelf where it's registered or where it was typed.
pub data Placed { label: Text, shelf: Text }

// Pairs of a wanted label and a typed one that are known to be on different packages.
pub type RuledOut = Set<(Text, Text)>

// `wanted` and `typed` are positions in the two lists.
data Candidate { wanted: Size, typed: Size, is_same_shelf: Bool, slips: Int }

// For each wanted label, returns the position of the typed one that it's paired with. A match on
// the label's own shelf comes first, and then the closest.
pub fn pair_up(wanted: [Placed], typed: [Placed], ruled_out: RuledOut = Set()) -> List<Size?> {
  claim result.size == wanted.size
  claim every choice in result {
    if choice is some(at) { at < typed.size }
  }

  // One typed label never stands for two packages.
  claim are_distinct(result)

  var candidates = all_candidates(wanted, typed)
  candidates.retain(it => not ruled_out.has((wanted[it.wanted].label, typed[it.typed].label)))
  candidates.sort_by(it => (not it.is_same_shelf, it.slips, it.wanted, it.typed))
  var choices = List<Size?>.filled(wanted.size, none), is_taken = List.filled(typed.size, false)
  for candidate in candidates {
    // A typed label is marked as it's chosen, and so is never chosen again.
    invariant every choice in choices {
      if choice is some(at) { at < typed.size and is_taken[at] }
    }

    invariant are_distinct(choices)

    if choices[candidate.wanted] is not none or is_taken[candidate.typed] { continue }
    choices[candidate.wanted] = candidate.typed
    is_taken[candidate.typed] = true
  }

  choices
}

spec fn are_distinct(choices: [Size?]) -> Bool {
  every i in 0..choices.size {
    every j in 0..choices.size { i == j or choices[i] is none or choices[i] != choices[j] }
  }
}

// Two outlines that are one slip apart are equal once at most a character is left out of each. So
// this looks those up, and needn't compare every label with every other.
fn all_candidates(wanted: [Placed], typed: [Placed]) -> List<Candidate> {
  typed_outlines = typed.map(it => outline(it.label))
  var positions = Map<List<Char>, List<Size>>(), candidates = List<Candidate>()
  for at, whole in typed_outlines {
    for part in shortenings(whole) { positions.get_or_insert(part, []).push(at) }
  }

  for wanted_at, placed in wanted {
    whole = outline(placed.label)
    for typed_at in Set.of(shortenings(whole).flat_map(part => positions.get(part) else [])) {
      slips = slips_between(whole, typed_outlines[typed_at]) else continue
      is_same_shelf = placed.shelf == typed[typed_at].shelf
      candidates.push(Candidate { wanted: wanted_at, typed: typed_at, is_same_shelf, slips })
    }
  }

  candidates
}

// The outline itself, and each way to leave one character out of it.
fn shortenings(whole: [Char]) -> List<List<Char>> {
  var parts = List.filled_by(whole.size, at => whole[..at] + whole[at + 1..])
  parts.push(whole)
  parts
}

// A label's letters and digits, with those that are misread for each other made the same.
fn outline(label: Str) -> List<Char> {
  var kept = List<Char>()
  for c in label.chars {
    if unicode.is_letter(c) or unicode.is_digit(c) { kept.push(look_alike(c)) }
  }

  kept
}

fn look_alike(c: Char) -> Char {
  match c {
    'O' => '0'
    'I' | 'L' => '1'
    'Z' => '2'
    'S' => '5'
    'B' => '8'
    else => c
  }
}

// A slip is one character that's wrong, missing or extra, or two neighbors that are swapped. This
// returns none if it would take more than one.
fn slips_between(a: [Char], b: [Char]) -> Int? {
  if a == b { return 0 }

  var at = 0
  while at < min(a.size, b.size) and a[at] == b[at] { at += 1 }
  if a.size < b.size {
    return if a[at..] == b[at + 1..] { 1 } else { none }
  }

  if a.size > b.size {
    return if a[at + 1..] == b[at..] { 1 } else { none }
  }

  is_swap =
    at + 1 < a.size and a[at] == b[at + 1] and a[at + 1] == b[at] and a[at + 2..] == b[at + 2..]
  if is_swap or a[at + 1..] == b[at + 1..] { 1 } else { none }
}
