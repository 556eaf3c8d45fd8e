// Looks up who typed a label on a shelf, who left it out, and who has checked it. People are known
// here by their ids, since two may share a name.
import ./disputes { Dispute }
import ./near_match { Placed }
import ./sightings { Count }

// One count of a shelf, as it was handed in.
data Typed { counter_id: Text, labels: Set<Text> }

// A supervisor's standing answer about a label on one shelf.
pub data Checked { typed: Placed, supervisor_id: Text, is_there: Bool }

pub type Trail {
  counts: Map<Text, List<Typed>> = Map(),       // by shelf, from first to last
  dropped_from: Map<Text, List<Text>> = Map(),  // the shelves, by label
  checks: Map<Text, List<Checked>> = Map(),     // by label
  pub readonly has_uncounted_shelf: Bool,
}

// `shelves` has each shelf's counts, from first to last.
pub fn Trail.new(shelves: [List<Count>], disputes: [Dispute]) -> Trail {
  var trail = Trail { has_uncounted_shelf: shelves.any(counts => counts.is_empty()) }
  for counts in shelves { trail.add_shelf(counts) }
  for dispute in disputes { trail.add_check(dispute) }
  trail
}

fn Trail.add_shelf(edit self, counts: [Count]) {
  shelf = counts.first()?.shelf else return
  typed = counts.map(count => Typed { counter_id: count.counter_id, labels: Set.of(count.labels) })
  (earlier, latest) = (counts[..counts.size - 1], typed[counts.size - 1])
  for label in Set.of(earlier.flat_map(count => count.labels)) {
    if not latest.labels.has(label) { @dropped_from.get_or_insert(label, []).push(shelf) }
  }

  @counts[shelf] = typed
}

fn Trail.add_check(edit self, dispute: Dispute) {
  check = dispute.check else return
  @checks.get_or_insert(dispute.label, []).push(Checked {
    typed: Placed { label: dispute.label, shelf: dispute.shelf },
    supervisor_id: check.stamp.user_id,
    is_there: check.is_there,
  })
}

// ## People
// A shelf's counters are given in the order that they counted it.

pub fn Trail.who_counted(self, shelf: Str) -> List<Text> { @counters_where(shelf, _ => true) }

pub fn Trail.who_typed(self, typed: Placed) -> List<Text> {
  @counters_where(typed.shelf, count => count.labels.has(typed.label))
}

pub fn Trail.who_left_out(self, typed: Placed) -> List<Text> {
  @counters_where(typed.shelf, count => not count.labels.has(typed.label))
}

fn Trail.counters_where(self, shelf: Str, is_wanted: fn(Typed) -> Bool) -> List<Text> {
  counts = @counts.get(shelf) else return []
  counts.filter_map(count => if is_wanted(count) { copy count.counter_id } else { none })
}

// Everyone who has handed in a count or made a check that stands.
pub fn Trail.everyone(self) -> Set<Text> {
  var ids = Set<Text>()
  for _, counts in @counts {
    for count in counts { ids.add(count.counter_id) }
  }

  for _, checks in @checks {
    for checked in checks { ids.add(checked.supervisor_id) }
  }

  ids
}

// ## Labels

// Whether two counters have handed in this label for the shelf.
pub fn Trail.is_repeated(self, typed: Placed) -> Bool { @who_typed(typed).size > 1 }

// The shelves where an earlier count has this label, and the latest doesn't.
pub fn Trail.shelves_that_dropped(self, label: Str) -> List<Text> {
  @dropped_from.get(label) else []
}

pub fn Trail.is_dropped(self, typed: Placed) -> Bool {
  @shelves_that_dropped(typed.label).has(typed.shelf)
}

pub fn Trail.checks_of(self, label: Str) -> List<Checked> { @checks.get(label) else [] }

// Whether the check took its label off the shelf's latest count.
pub fn Trail.strikes_off(self, checked: Checked) -> Bool {
  not checked.is_there and not @is_dropped(checked.typed)
}

pub fn Trail.is_struck_off(self, label: Str) -> Bool {
  @checks_of(label).any(checked => @strikes_off(checked))
}
