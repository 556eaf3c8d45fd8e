import ./compare { register_of }

// The last is a slip for the first.
const labels: List<Text> = ["X1100", "X3344", "X1109"]

// For each of two shelves, whether each of three counts has each label.
type Sheets = [[[Bool; 3]; 3]; 2]

fn counts_in(sheets: Sheets) -> List<List<Count>> {
  List.filled_by(2, shelf => List.filled_by(3, turn => Count {
    shelf: ["A-1", "B-1"][shelf],
    counter_id: ["ann", "bo", "cy"][turn],
    labels: [0, 1, 2].filter(at => sheets[shelf][turn][at]).map(at => copy labels[at]),
  }))
}

test "a result names every shelf whose recount dropped the package, and no other" (sheets: Sheets) {
  (register, shelves) = (register_of("A-1: X1100; B-1: X3344"), counts_in(sheets))
  trail = Trail(register, shelves, Set(), id => id)
  for finding in compare.compare(register, shelves.map(counts => copy counts[2]), Set()).findings {
    for counts in shelves {
      had_it = counts.map(count => count.labels.has(finding.package.label))
      expect trail.explain(finding, []).contains("on {counts[0].shelf} in an earlier count.")
        == (had_it.has(true) and not had_it[2])
    }
  }
}
