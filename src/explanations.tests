import ./compare { counts_of, register_of }
import ./near_match { RuledOut }
import ./sightings { Count }

// The last is a slip for the first.
const labels: List<Text> = ["X1100", "X3344", "X1109"]

// For each of two shelves, whether each of three counts has each label.
type Sheets = [[[Bool; 3]; 3]; 2]

fn counts_in(sheets: Sheets) -> List<List<Count>> {
  List.filled_by(2, shelf => List.filled_by(3, turn => Count {
    shelf: ["A-1", "B-1"][shelf],
    counter_id: ["ann", "bo", "cy"][turn],
    labels: [0, 1, 2].filter(at => sheets[shelf][turn][at]).map(at => copy labels[at]),
  }))
}

test "a result names every shelf whose recount dropped the package, and no other" (sheets: Sheets) {
  (register, shelves) = (register_of("A-1: X1100; B-1: X3344"), counts_in(sheets))
  findings = compare.compare(register, shelves.map(counts => copy counts[2]), Set()).findings
  trail = Trail(shelves, [])
  explainer = Explainer(trail, [], rivals.among(findings, Set()), id => id)
  for finding in findings {
    for counts in shelves {
      had_it = counts.map(count => count.labels.has(finding.package.label))
      expect explainer.explain(finding, []).contains("on {counts[0].shelf} in an earlier count.")
        == (had_it.has(true) and not had_it[2])
    }
  }
}

test "two counters who share a name are told apart" {
  trail = Trail([counts_of("A-1: X1", "ann") + counts_of("A-1: ", "other ann")], [])
  explainer = Explainer(trail, [], [], _ => "Ann")
  expect explainer.explain_dispute(Placed { label: "X1", shelf: "A-1" })
    == "Typed by Ann, but not by Ann."
}

// ## One label near two lost packages

// Each finding, with its explanation.
fn explained(register: Str, typed: Str, ruled_out: RuledOut) -> List<(Finding, Text)> {
  counts = counts_of(typed)
  findings = compare.compare(register_of(register), counts, ruled_out).findings
  trail = Trail(counts.map(count => [count]), [])
  explainer = Explainer(trail, [], rivals.among(findings, ruled_out), id => id)
  findings.map(finding => (finding, explainer.explain(finding, [])))
}

test "a missing package names three near labels, in the order of their numbers and shelves" {
  // Each typed label is near X14, but goes to a package on the shelf where it was typed.
  results = explained(
    "A-10: X137; A-2: X138 X1974 X49; Vault: X14",
    "A-10: X13; A-2: X174 X13 X4; Vault: ",
    Set(),
  )
  expect results[4].1
    == "It isn't in ann's count of Vault, or on any other counted shelf. Its label is near "
      + "X4 on A-2 (suggested for X49), X13 on A-2 (suggested for X138), "
      + "X13 on A-10 (suggested for X137) and 1 more."
  expect results[0].1
    == "ann typed X13 on A-10. No recount has confirmed the match. "
      + "That label is also near X14, which is missing."
}

// Numbers of two digits, which sort alike as text.
type Numbers = List<Number> where it.size <= 12
type Number = Int where 10 <= it <= 39

fn shelf_of(name: Str, numbers: [Number]) -> Text {
  "{name}: {Set.of(numbers).keys().map(number => "X{number}").join(" ")};"
}

// The words in a text that are labels.
fn labels_in(text: Str) -> List<Text> {
  text.words().list().filter(word => word.starts_with("X")).map(word => Text(word.first_bytes(3)))
}

test "whichever labels are typed and ruled out, each of two rivals names the other" (
  registered: Numbers,
  on_a: Numbers,
  on_b: Numbers,
  rulings: List<(Number, Number)>,
) {
  ruled_out = Set.of(
    rulings.map(((wanted, typed)) => ("X{wanted}", Ruling { label: "X{typed}", shelf: "A" }))
  )
  results = explained(
    shelf_of("A", registered.sorted()),
    shelf_of("B", on_b) + shelf_of("A", on_a),
    ruled_out,
  )
  findings = results.map(it => it.0)
  for (finding, why) in results {
    // Each entry has the labels that go with one rival.
    var named = List<List<Text>>()
    for other in findings.sorted_by(
      it => it.suggestion.map(near => (near.label, near.shelf)) else ("", "")
    ) {
      if could_take(finding, other, ruled_out) is some(near) {
        named.push([near.label, other.package.label])
      }

      if could_take(other, finding, ruled_out) is not none { named.push([other.package.label]) }
    }

    own: List<Text> = if finding.suggestion is some(near) { [near.label] } else { [] }
    expect labels_in(why) == own + named[..min(3, named.size)].flat_map(it => it)
    expect if named.size > 3 {
      why.contains(" and {named.size - 3} more")
    } else {
      not why.contains("more")
    }
  }
}

// The label that's suggested for the other package, if it would do for this missing one too.
fn could_take(lost: Finding, other: Finding, ruled_out: RuledOut) -> Placed? {
  near = try other.suggestion
  is_open = lost.category is :missing
    and near_match.is_near(lost.package.label, near.label)
    and not ruled_out.has((lost.package.label, Ruling { label: near.label, shelf: near.shelf }))
  if is_open { near } else { none }
}
