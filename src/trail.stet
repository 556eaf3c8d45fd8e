// Says in words why a package has its result. It never changes a category.
import ./compare { Finding }
import ./disputes { Dispute }
import ./near_match { Placed, RuledOut, Ruling }
import ./rivals { Rivalry }
import ./sightings { Count, only_in }
import ./slips { Slip }

// A supervisor's standing answer about a label on one shelf.
data Checked { shelf: Text, by: Text, is_there: Bool }

// The first few items of a list, and how many it has in all.
data Few { named: List<Text> = [], count: Int = 0 }

const max_named = 3

fn Few.add(edit self, item: Str) {
  if @count < max_named { @named.push(item) }
  @count += 1
}

fn Few.text(self) -> Text {
  listed(if @count > max_named { @named + ["{@count - max_named} more"] } else { copy @named })
}

// Counters are known here by their names.
pub type Trail {
  counters: Map<Text, List<Text>> = Map(),  // by shelf, from first to last
  typed_by: Map<Placed, List<Text>> = Map(),
  replaced: Map<Text, List<Placed>> = Map(),  // by label, where a later count doesn't have it
  slips: Map<Text, Text> = Map(),             // by the registered label
  rivals: Map<Text, Few> = Map(),             // by the registered label
  checks: Map<Text, List<Checked>> = Map(),   // by label
  has_uncounted_shelf: Bool = false,
}

// `shelves` has each shelf's counts, from first to last.
pub fn Trail.new(
  findings: [Finding],
  shelves: [List<Count>],
  disputed: [Dispute],
  confirmed: [Slip],
  ruled_out: RuledOut,
  name_of: fn(Str) -> Text,
) -> Trail {
  var trail = Trail { has_uncounted_shelf: shelves.any(counts => counts.is_empty()) }
  for counts in shelves {
    latest = counts.last() else continue
    for count in counts {
      trail.add(count, name_of(count.counter_id), only_in(count, latest))
    }
  }

  for slip in confirmed {
    (counter, recounter) = (name_of(slip.counter_id), name_of(slip.recounter_id))
    _ = trail.slips.get_or_insert(
      slip.meant,
      "{counter} typed {slip.typed}, and {recounter}'s recount confirmed that it was a slip.",
    )
  }

  for Dispute { label, shelf, check } in disputed {
    answer = check else continue
    checked = Checked { shelf, by: name_of(answer.stamp.user_id), is_there: answer.is_there }
    trail.checks.get_or_insert(label, []).push(checked)
  }

  for Rivalry { missing, typed, suggested_for } in rivals.among(findings, ruled_out) {
    near = "{typed.label} on {typed.shelf} (suggested for {suggested_for})"
    trail.rivals.get_or_insert(missing.label, Few {}).add(near)
    trail.rivals.get_or_insert(suggested_for, Few {}).add(missing.label)
  }

  trail
}

fn Trail.add(edit self, count: Count, counter: Str, dropped: [Placed]) {
  @counters.get_or_insert(count.shelf, []).push(counter)
  for label in count.labels {
    @typed_by.get_or_insert(Placed { label, shelf: count.shelf }, []).push(counter)
  }

  for typed in dropped { @replaced.get_or_insert(typed.label, []).push(typed) }
}

// Everyone who has typed this label on this shelf, as in "Ann and Bo".
pub fn Trail.who_typed(self, typed: Placed) -> Text { listed(@typed_by.get(typed) else []) }

// Everyone who has counted the shelf and left this label out. Two counters may share a name.
pub fn Trail.who_left_out(self, typed: Placed) -> Text {
  var others: List<Text> = @counters.get(typed.shelf) else []
  for name in @typed_by.get(typed) else [] {
    _ = others.remove(others.find(name) else panic("whoever typed it counted the shelf"))
  }

  listed(others)
}

// Whether a recount has typed it too.
pub fn Trail.is_repeated(self, typed: Placed) -> Bool { (@typed_by.get(typed) else []).size > 1 }

pub fn Trail.explain(self, finding: Finding, ruled_out: [Ruling]) -> Text {
  (label, home) = (finding.package.label, finding.package.shelf)
  var sentences = List<Text>()
  for shelf in finding.elsewhere {
    // One that stands only by a check is given below, with the earlier counts.
    typed = Placed { label, shelf }
    if not @is_replaced(typed) { sentences.push(@sighting(typed, finding)) }
  }

  if finding.suggestion is some(near) { sentences.push(@suggestion(near)) }
  if finding.category is :missing { sentences.push(@absence(label, home)) }
  if @rivals.get(label) is some(shared) { sentences.push(shared_matches(finding, shared)) }
  if @slips.get(label) is some(slip) { sentences.push(slip) }
  for earlier in Set.of(@replaced.get(label) else []) {
    sentences.push("{@who_typed(earlier)} had {label} on {earlier.shelf} in an earlier count.")
  }

  sentences.extend(@checks_of(label))
  if finding.suggestion is some(near) {
    for checked in @checks.get(near.label) else [] {
      if checked.shelf == near.shelf { sentences.push(checked.text(near.label)) }
    }
  }

  for near in ruled_out {
    place = near.shelf.map(shelf => " on {shelf}") else ""
    sentences.push("A supervisor ruled out {near.label}{place}.")
  }

  sentences.join(" ")
}

pub fn Trail.explain_unknown(self, typed: Placed) -> Text {
  (["Typed by {@who_typed(typed)}."] + @checks_of(typed.label)).join(" ")
}

// Whether an earlier count of the shelf has it, and the latest doesn't.
fn Trail.is_replaced(self, typed: Placed) -> Bool {
  (@replaced.get(typed.label) else []).has(typed)
}

// Whether the check took this label off its shelf's latest count.
fn Trail.strikes_off(self, checked: Checked, label: Str) -> Bool {
  not checked.is_there and not @is_replaced(Placed { label, shelf: checked.shelf })
}

fn Trail.is_struck_off(self, label: Str) -> Bool {
  (@checks.get(label) else []).any(checked => @strikes_off(checked, label))
}

// Whether the package is found or misplaced, though no shelf's latest count has it.
pub fn Trail.rests_on_check(self, finding: Finding) -> Bool {
  label = finding.package.label
  if finding.category is not (:found | :misplaced) or not @checks.has(label) { return false }
  var shelves = copy finding.elsewhere
  if finding.category is :found { shelves.push(finding.package.shelf) }
  shelves.all(shelf => @is_replaced(Placed { label, shelf })) and not @is_struck_off(label)
}

fn Trail.checks_of(self, label: Str) -> List<Text> {
  (@checks.get(label) else []).map(checked => {
    if not @strikes_off(checked, label) { return checked.text(label) }
    typed = Placed { label, shelf: checked.shelf }
    "{@who_typed(typed)} typed {label} on {checked.shelf}. {checked.text(label)}"
  })
}

fn Checked.text(self, label: Str) -> Text {
  "{@by} checked {@shelf}, and {label} {if @is_there { "is" } else { "isn't" }} there."
}

fn Trail.sighting(self, typed: Placed, finding: Finding) -> Text {
  if finding.category is :found {
    "{@who_typed(typed)} typed this label on {typed.shelf} too."
  } else {
    "{@who_typed(typed)} found it on {typed.shelf}."
  }
}

fn Trail.suggestion(self, near: Placed) -> Text {
  if @is_repeated(near) {
    "{@who_typed(near)} each typed {near.label} on {near.shelf}, so that package needs inspecting."
  } else {
    "{@who_typed(near)} typed {near.label} on {near.shelf}. No recount has confirmed the match."
  }
}

fn Trail.absence(self, label: Str, home: Str) -> Text {
  counters = @counters.get(home) else []
  kind = if counters.size > 1 { "recount" } else { "count" }
  hope = if @has_uncounted_shelf { " It may be on a shelf that hasn't been counted." } else { "" }
  others = if @is_struck_off(label) { "" } else { ", or on any other counted shelf" }
  "It isn't in {counters.last() else ""}'s {kind} of {home}{others}.{hope}"
}

fn shared_matches(finding: Finding, shared: Few) -> Text {
  if finding.category is :missing { return "Its label is near {shared.text()}." }
  verb = if shared.count == 1 { "is" } else { "are" }
  "That label is also near {shared.text()}, which {verb} missing."
}

pub fn listed(names: [Text]) -> Text {
  last = names.last() else return ""
  if names.size == 1 { last } else { "{names[..names.size - 1].join(", ")} and {last}" }
}
