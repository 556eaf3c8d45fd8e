// Says in words why a package has its result, and who typed a label that's unknown or in dispute.
import ./compare { Finding }
import ./near_match { Placed, Ruling }
import ./prose { Few, listed }
import ./rivals { Rivalry }
import ./slips { Slip }
import ./trail { Checked, Trail }

pub type Explainer {
  trail: read Trail,
  names: Map<Text, Text>,  // by id
  slips: Map<Text, Slip>,  // by the registered label
  rivals: Map<Text, Few>,  // by the registered label
}

pub fn Explainer.new(
  trail: Trail,
  slips: [Slip],
  rivalries: [Rivalry],
  name_of: fn(Str) -> Text,
) -> Explainer {
  Explainer {
    trail,
    names: Map.of(trail.everyone().keys(), id => (id, name_of(id))),
    slips: first_slips(slips),
    rivals: named_rivals(rivalries),
  }
}

// An explanation gives only the first of a package's slips.
fn first_slips(slips: [Slip]) -> Map<Text, Slip> {
  var first = Map<Text, Slip>()
  for slip in slips { _ = first.get_or_insert(slip.meant, slip) }
  first
}

// Each of two rivals names the other.
fn named_rivals(rivalries: [Rivalry]) -> Map<Text, Few> {
  var named = Map<Text, Few>()
  for Rivalry { missing, typed, suggested_for } in rivalries {
    near = "{typed.label} on {typed.shelf} (suggested for {suggested_for})"
    named.get_or_insert(missing.label, Few()).add(near)
    named.get_or_insert(suggested_for, Few()).add(missing.label)
  }

  named
}

pub fn Explainer.explain(self, finding: Finding, ruled_out: [Ruling]) -> Text {
  (label, home) = (finding.package.label, finding.package.shelf)
  var sentences = List<Text>()
  for shelf in finding.elsewhere {
    // One that stands only by a check is given below, with the earlier counts.
    typed = Placed { label, shelf }
    if not @trail.is_dropped(typed) { sentences.push(@sighting(typed, finding)) }
  }

  if finding.suggestion is some(near) { sentences.push(@suggestion(near)) }
  if finding.category is :missing { sentences.push(@absence(label, home)) }
  if @rivals.get(label) is some(shared) { sentences.push(shared_matches(finding, shared)) }
  if @slips.get(label) is some(slip) { sentences.push(@confirmation(slip)) }

  for shelf in @trail.shelves_that_dropped(label) {
    counters = @who_typed(Placed { label, shelf })
    sentences.push("{counters} had {label} on {shelf} in an earlier count.")
  }

  sentences.extend(@checks_of(label))
  if finding.suggestion is some(near) {
    for checked in @trail.checks_of(near.label) {
      if checked.typed.shelf == near.shelf { sentences.push(@answer(checked)) }
    }
  }

  for near in ruled_out {
    place = near.shelf.map(shelf => " on {shelf}") else ""
    sentences.push("A supervisor ruled out {near.label}{place}.")
  }

  sentences.join(" ")
}

pub fn Explainer.explain_unknown(self, typed: Placed) -> Text {
  (["Typed by {@who_typed(typed)}."] + @checks_of(typed.label)).join(" ")
}

pub fn Explainer.explain_dispute(self, typed: Placed) -> Text {
  "Typed by {@who_typed(typed)}, but not by {@named(@trail.who_left_out(typed))}."
}

// ## Names

// As in "Ann and Bo".
pub fn Explainer.who_typed(self, typed: Placed) -> Text { @named(@trail.who_typed(typed)) }

fn Explainer.named(self, ids: [Text]) -> Text { listed(ids.map(id => @name_of(id))) }

fn Explainer.name_of(self, id: Str) -> Text { @names[id] }

// ## Sentences

fn Explainer.sighting(self, typed: Placed, finding: Finding) -> Text {
  if finding.category is :found {
    "{@who_typed(typed)} typed this label on {typed.shelf} too."
  } else {
    "{@who_typed(typed)} found it on {typed.shelf}."
  }
}

fn Explainer.suggestion(self, near: Placed) -> Text {
  if @trail.is_repeated(near) {
    "{@who_typed(near)} each typed {near.label} on {near.shelf}, so that package needs inspecting."
  } else {
    "{@who_typed(near)} typed {near.label} on {near.shelf}. No recount has confirmed the match."
  }
}

fn Explainer.absence(self, label: Str, home: Str) -> Text {
  counters = @trail.who_counted(home)
  latest = counters.last().map(id => @name_of(id)) else ""
  kind = if counters.size > 1 { "recount" } else { "count" }
  hope = if @trail.has_uncounted_shelf {
    " It may be on a shelf that hasn't been counted."
  } else {
    ""
  }

  others = if @trail.is_struck_off(label) { "" } else { ", or on any other counted shelf" }
  "It isn't in {latest}'s {kind} of {home}{others}.{hope}"
}

fn shared_matches(finding: Finding, shared: Few) -> Text {
  if finding.category is :missing { return "Its label is near {shared.text()}." }
  verb = if shared.count == 1 { "is" } else { "are" }
  "That label is also near {shared.text()}, which {verb} missing."
}

fn Explainer.confirmation(self, slip: Slip) -> Text {
  (counter, recounter) = (@name_of(slip.counter_id), @name_of(slip.recounter_id))
  "{counter} typed {slip.typed}, and {recounter}'s recount confirmed that it was a slip."
}

fn Explainer.checks_of(self, label: Str) -> List<Text> {
  @trail.checks_of(label).map(checked => {
    if not @trail.strikes_off(checked) { return @answer(checked) }
    "{@who_typed(checked.typed)} typed {label} on {checked.typed.shelf}. {@answer(checked)}"
  })
}

fn Explainer.answer(self, checked: Checked) -> Text {
  Placed { label, shelf } = checked.typed
  verb = if checked.is_there { "is" } else { "isn't" }
  "{@name_of(checked.supervisor_id)} checked {shelf}, and {label} {verb} there."
}
