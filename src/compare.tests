import ./near_match { Ruling }

// Reads "A: X1 X2; B: X3" as two shelves and their labels.
pub fn counts_of(text: Str, counter_id: Str = "ann") -> List<Count> {
  var counts = List<Count>()
  for part in text.split(';') {
    (shelf, some(labels)) = part.cut(':') else continue
    counts.push(Count {
      shelf: shelf.trim(),
      counter_id,
      labels: labels.words().list().map(it => Text(it)),
    })
  }

  counts
}

pub fn register_of(text: Str) -> List<Package> {
  counts_of(text).flat_map(count => count.labels.map(label => {
    Package { label, shelf: count.shelf, case_number: "", description: "" }
  }))
}

fn results(register: Str, typed: Str, ruled_out: [(Text, Ruling)] = []) -> Text {
  comparison = compare(register_of(register), counts_of(typed), Set.of(ruled_out))
  var words = comparison.findings.map(finding => {
    hint = if finding.suggestion is some(near) { " as {near.label} on {near.shelf}" } else { "" }
    "{finding.category.name}{hint}{finding.elsewhere.map(shelf => " @{shelf}").join("")}"
  })

  words.extend(comparison.unknown.map(it => "unknown {it.label} on {it.shelf}"))
  words.join(", ")
}

test "each kind of result" {
  expect results("A: X100 X211 X322 X433; C: X544", "A: X100 X232 Q999; B: X211")
    == "found, misplaced @B, possibly_mistyped as X232 on A, missing, not_counted, unknown Q999 on A"
  expect results("", "") == ""
  expect results("A: X1", "A:") == "missing"
}

test "a near match can be on another shelf, once the package's own has been counted" {
  expect results("A: X100", "B: X101") == "not_counted, unknown X101 on B"
  expect results("A: X100", "A: ; B: X101") == "possibly_mistyped as X101 on B"
}

test "a label that accounts for its own package doesn't excuse its neighbor's loss" {
  expect results("A: X100 X101", "A: X100") == "found, missing"
  expect results("A: X100; B: X101", "A: ; B: X100") == "misplaced @B, missing"
}

test "a label near one that was typed exactly is unknown" {
  expect results("A: X100", "A: X100 X101") == "found, unknown X101 on A"
}

test "one slip doesn't hide two losses" {
  expect results("A: X100 X102", "A: X101") == "possibly_mistyped as X101 on A, missing"
}

test "two slips in a numbered series are both suggested, whichever was typed first" {
  expect results("A: X1023 X1024", each("A: X1032 X1029", "A: X1029 X1032"))
    == "possibly_mistyped as X1032 on A, possibly_mistyped as X1029 on A"
}

test "a label that a count has twice still accounts for one package" {
  expect results("A: X100 X102", "A: X101 X101") == "possibly_mistyped as X101 on A, missing"
  expect results("A: X100 X101", "A: X100 X100") == "found, missing"
}

test "a label that's ruled out for one package may still be suggested for another" {
  ruled_out: List<(Text, Ruling)> = [("X100", Ruling { label: "X101", shelf: "A" })]
  expect results("A: X100", "A: X101", ruled_out) == "missing, unknown X101 on A"
  expect results("A: X100 X102", "A: X101", ruled_out) == "missing, possibly_mistyped as X101 on A"
  expect results("A: X100", "A: X101 X103", ruled_out)
    == "possibly_mistyped as X103 on A, unknown X101 on A"
}

test "a ruling from the first release, which has no shelf, holds on all of them" {
  expect results("A: X100", "A: X101; B: X101", [("X100", Ruling { label: "X101", shelf: none })])
    == "missing, unknown X101 on A, unknown X101 on B"
}

test "a label that's typed on two shelves may be a slip for another package" {
  expect results("A: X100; B: X101", "B: X100; A: X100")
    == "found @B, possibly_mistyped as X100 on B"
  expect results("A: X100", "B: X100; C: X100") == "misplaced @B @C"
}

type Room = List<(Shelf, Number)> where it.size <= 12
type Shelf = a | b | c
type Number = Int where 10 <= it <= 25

fn count_of(shelf: Shelf, room: Room) -> Count {
  labels = Set.of(room.filter(it => it.0 == shelf).map(it => "{it.1}"))
  Count { shelf: shelf.name, counter_id: "ann", labels: labels.keys() }
}

fn register_in(room: Room) -> List<Package> {
  Map.of(room, it => ("{it.1}", it.0)).map((label, shelf) => {
    Package { label, shelf: shelf.name, case_number: "", description: "" }
  })
}

test "each typed label is used once: for a package, as a suggestion, or as unknown" (
  registered: Room,
  typed: Room,
) {
  register = register_in(registered)
  counts = Shelf.all.map(shelf => count_of(shelf, typed))
  Comparison { findings, unknown } = compare(register, counts, Set())
  suggested = findings.filter_map(it => it.suggestion)
  for finding in findings {
    expect finding.category is not :not_counted
    expect (finding.suggestion is not none) == (finding.category is :possibly_mistyped)
  }

  for count in counts {
    for label in count.labels {
      uses = (suggested + unknown).count(it => it == Placed { label, shelf: count.shelf })
      expect if register.any(it => it.label == label) { uses <= 1 } else { uses == 1 }
    }
  }

  // No more packages are accounted for than the counters held in their hands.
  held = counts.sum(count => count.labels.size)
  expect findings.count(it => it.category is not :missing) + unknown.size <= held
}

test "no package passes over a near label that it could have, on its own shelf or at all" (
  registered: Room,
  typed: Room,
) {
  counts = Shelf.all.map(shelf => count_of(shelf, typed))
  findings = compare(register_in(registered), counts, Set()).findings
  sightings =
    counts.flat_map(count => count.labels.map(label => Placed { label, shelf: count.shelf }))
  for finding in findings.filter(it => it.category is :missing | :possibly_mistyped) {
    Package { label, shelf: home, .. } = finding.package
    others = findings.filter(it => it.package.label != label)
    unused = sightings.filter(it => not others.any(other => other.suggestion == it))
    for near in unused.filter(it => near_match.is_near(label, it.label)) {
      if not leaves_each_its_label(others, unused.filter(it => it != near)) { continue }
      suggestion = finding.suggestion else panic("it could have {near.label} on {near.shelf}")
      expect suggestion.shelf == home or near.shelf != home
    }

    expect leaves_each_its_label(others, unused.filter(it => finding.suggestion != it))
  }
}

// Whether these sightings are enough for each package that's found or misplaced to stay so.
fn leaves_each_its_label(findings: [Finding], sightings: [Placed]) -> Bool {
  findings.all(finding => match finding.category {
    :found => sightings.has(Placed { label: finding.package.label, shelf: finding.package.shelf })
    :misplaced => sightings.any(it => it.label == finding.package.label)
    else => true
  })
}

test "no result depends on the order in which a shelf's labels were typed" (
  registered: Room,
  typed: Room,
) {
  register = register_in(registered)
  reordered = each(typed.reversed(), typed.sorted_by(it => it.1))
  expect compare(register, Shelf.all.map(shelf => count_of(shelf, typed)), Set()).findings
    == compare(register, Shelf.all.map(shelf => count_of(shelf, reordered)), Set()).findings
}
