import ./compare { counts_of, register_of }
import ./near_match { Ruling }
import ./records { Stamp }

// These are A-1's counts, from first to last, and `/` separates them.
fn counts_in(typed: Str) -> List<Count> {
  parts = typed.split('/').list()
  List.filled_by(parts.size, i => copy counts_of("A-1: {parts[i]}", counter_id: "{i}")[0])
}

// B-1's latest count has X3306, and lacks X3308.
fn homes() -> Homes {
  register = register_of("A-1: X1023 X1024 X5570; B-1: X3306 X3308")
  Homes(register.map(package => package.placed()), counts_of("B-1: X3306"))
}

fn disputed(typed: Str, ruled_out: RuledOut = Set()) -> Text {
  among(counts_in(typed), [], homes(), ruled_out).map(it => it.label).join(" ")
}

test "a shelf needs two counts that differ to have a dispute" {
  expect among([], [], homes(), Set()) == []
  expect disputed(each("", "X1023 X3306 Q7", "/", "X1023 X3306 Q7 / Q7 X3306 X1023")) == ""
}

test "a label that the latest count lacks is in dispute, whichever earlier one has it" {
  expect disputed("X5570 X3306 Q10 Q9 /") == "Q9 Q10 X3306 X5570"
  expect disputed(each("X5570 / /", "/ X5570 /", "X5570 / X5570 /")) == "X5570"
}

test "a label that only the latest count has is in dispute, unless it belongs there" {
  expect disputed("/ X5570 X3306 Q7") == "Q7 X3306"
  expect disputed("X3306 Q7 / / X3306 Q7") == ""
}

test "a confirmed slip isn't in dispute, but a recount's own slip is" {
  expect disputed("X1029 / X1023") == ""
  expect disputed("X1023 / X1029") == "X1023 X1029"
  expect disputed("X1023 / X1024") == "X1023"
  expect disputed("X1029 X1028 / X1023") == "X1029"
  expect disputed("X3307 / X3306") == "X3306"
}

test "another shelf's label is a slip only if that shelf's latest count has it" {
  expect disputed("X3306 / X3308") == "X3308"
  expect disputed("X3308 / X3306") == "X3306 X3308"
  expect disputed("X3308 X3309 / X3306") == "X3306 X3308"
}

test "two labels that any one count has aren't paired, though each may be with another" {
  expect disputed(each("X1023 X1029 / X1029 / X1023", "X1029 / X1023 X1029 / X1023")) == "X1029"
  expect disputed("X1028 X1029 / X1023 X1028 / X1023") == "X1028"
  expect disputed("X1029 / X1023 X1029 / X1023 X1024") == ""
  expect disputed("X1023 X1028 / X1028 X1029 / X1023") == "X1028"
}

test "a slip stays confirmed until it's typed again" {
  expect disputed(each("X1029 / / X1023", "X1023 / X1029 / X1023")) == ""
  expect disputed("X1029 / X1023 /") == "X1023"
  expect disputed("X1029 / X1023 / X1029 /") == "X1023 X1029"
}

test "a label that's been ruled out as a slip is in dispute" {
  ruled_out = Set.of(
    [("X1023", Ruling { label: "X1029", shelf: "A-1" })].map(
      ((label, ruling)) => (Text(label), ruling)
    )
  )
  expect disputed("X1029 / X1029 / X1023", ruled_out) == "X1029"
}

test "a dispute keeps its answer when a ruling makes its label the confirmed slip" {
  counts = counts_in("X1028 X1029 / X1023 / X1028")
  expect among(counts, [], homes(), Set()).map(it => it.label) == ["X1023", "X1029"]

  ruled_out = Set.of([(Text("X1023"), Ruling { label: "X1028", shelf: "A-1" })])
  check = Check { label: "X1029", is_there: true, stamp: Stamp { user_id: "", at: Moment.epoch() } }
  expect among(counts, [], homes(), ruled_out).map(it => it.label) == ["X1023"]
  expect among(counts, [check], homes(), ruled_out)[1..]
    == [Dispute { label: "X1029", shelf: "A-1", check }]
}
