fn on_shelf(shelf: Str, labels: [Str]) -> List<Placed> {
  labels.map(label => Placed { label, shelf })
}

fn is_paired(registered: Str, typed: Str) -> Bool {
  pair_up(on_shelf("A", [registered]), on_shelf("A", [typed]), Set())[0] is not none
}

test "one slip is near, however it's punctuated and whichever look-alikes it has" {
  expect is_paired(
    "EV-1034",
    each("EV-1043", "EV-1035", "EV-134", "EV-10344", "V-1034", "EV 1034", "EVIO34", "EVIO43"),
  )
  expect not is_paired("EV-1034", each("EV-1099", "EV-4031", "EV-0143", "1034", "EV-103455", "-"))
}

test "a match on the label's own shelf comes first, and then the closest" {
  wanted = on_shelf("A", ["EV-10"])
  expect pair_up(wanted, on_shelf("B", ["EV10"]) + on_shelf("A", ["EV-19"]), Set()) == [some(1)]
  expect pair_up(wanted, on_shelf("A", ["EV-19", "EV10"]), Set()) == [some(1)]
}

test "a typed label that's near two packages stands for one" {
  expect pair_up(on_shelf("A", ["EV-11", "EV-12"]), on_shelf("A", ["EV-13"]), Set())
    == [some(0), none]
}

test "one place of a reserved label is left, and it's the one that's wanted least" {
  wanted = on_shelf("C", ["EV-11"]) + on_shelf("D", ["EV-12"]) + on_shelf("A", ["EV-14"])
  typed = ["A", "B", "C"].flat_map(shelf => on_shelf(shelf, ["EV-13"]))
  expect pair_up(wanted, typed, Set()) == [some(2), some(1), some(0)]
  expect pair_up(wanted, typed, Set(), reserved: Set.of([Text("EV-13")]))
    == [some(2), none, some(0)]
}

test "a reserved label that was typed once is left, and the labels after it are still paired" {
  typed = on_shelf("A", ["EV-13", "XY-77", "EV-14"])
  expect pair_up(on_shelf("A", ["EV-11", "EV-12"]), typed, Set(), reserved: Set.of([Text("EV-13")]))
    == [some(2), none]
}

test "two labels that were seen together aren't paired, which leaves each for another" {
  (wanted, typed) = (on_shelf("A", ["EV-11", "EV-12"]), on_shelf("A", ["EV-13"]))
  expect pair_up(wanted, typed, Set(), seen_together: (a, _) => a.label == "EV-11")
    == [none, some(0)]
}

// Few digits and short labels make near misses common.
type Digits = List<Digit> where it.size <= 4
type Digit = Int where 3 <= it <= 5

// The slow way: make every possible slip.
fn with_one_slip(digits: [Digit]) -> List<List<Digit>> {
  var results: List<List<Digit>> = [digits]
  for at in 0..=digits.size {
    (head, tail) = (digits[..at], digits[at..])
    if tail.size >= 1 { results.push(head + tail[1..]) }
    if tail.size >= 2 { results.push(head + [tail[1], tail[0]] + tail[2..]) }
    for digit in 3..=5 {
      results.push(head + [Digit(digit)] + tail)
      if tail.size >= 1 { results.push(head + [Digit(digit)] + tail[1..]) }
    }
  }

  results
}

test "two labels are near just when one slip turns one into the other" (a: Digits, b: Digits) {
  (first, second) = (a.map(digit => "{digit}").join(""), b.map(digit => "{digit}").join(""))
  expect is_paired(first, second) == with_one_slip(a).has(b)
}
