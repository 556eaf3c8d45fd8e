// What the saved rows say about an inventory, in the terms that meaning.stet uses. Only proofs use
// these.
import server/private_rows { Private }
import ./compare { Comparison, Finding }
import ./disputes { Dispute }
import ./meaning
import ./near_match { RuledOut, Ruling }
import ./records { Check, LabelHash, Package, Review, Sheet }
import ./sightings { Count }
import ./state { State }

// Whether this is a sound comparison of the register with what stands for each shelf, allowing for
// just the matches that have been ruled out.
pub spec fn is_current(comparison: Comparison, db: State, inventory: Int) -> Bool {
  register = comparison.findings.map(finding => finding.package)
  is_register(register, db) and any counts: List<Count>, ruled_out: RuledOut {
    are_standing(counts, db, inventory)
      and is_ruled_out(ruled_out, db, inventory)
      and meaning.is_sound(comparison, register, counts, ruled_out)
  }
}

// Whether a change saved a report that has the results as they stood.
pub spec fn is_reported(before: State, after: State, inventory: Int) -> Bool {
  after.reports.row(inventory) is some(stored)
    and inside(stored) is some(report)
    and is_current(report.comparison, before, inventory)
}

pub spec fn inside<T: Copy + Owned>(stored: Private<T>) -> T? {
  copy stored.read(private_rows.read_as(stored.owner))
}

pub spec fn is_register(register: [Package], db: State) -> Bool {
  saved = db.packages.entries()
  adds_none = every package in register {
    any (_, stored) in saved { inside(stored) == package }
  }

  misses_none = every (_, stored) in saved {
    any package in register { inside(stored) == package }
  }

  register.size == saved.size and adds_none and misses_none
}

// One count for each shelf that has had one handed in, which is its latest, as it's been checked.
pub spec fn are_standing(counts: [Count], db: State, inventory: Int) -> Bool {
  does_each_stand = every count in counts {
    has_shelf(db, count.shelf) and is_standing(count, db, inventory)
  }

  is_one_each = every a in counts {
    every b in counts { a.shelf != b.shelf or a == b }
  }

  misses_none = every (_, shelf) in db.shelves.entries() {
    every id: Text {
      handed_in(db, inventory, shelf, id) is none or any count in counts { count.shelf == shelf }
    }
  }

  does_each_stand and is_one_each and misses_none
}

pub spec fn has_shelf(db: State, name: Str) -> Bool {
  any (_, shelf) in db.shelves.entries() { shelf == name }
}

// The latest count's labels, less those checked as not there, plus those that an earlier count has
// and are checked as there. Only the checks that were made since the latest count have a say.
pub spec fn is_standing(count: Count, db: State, inventory: Int) -> Bool {
  shelf = count.shelf
  sheet = handed_in(db, inventory, shelf, count.counter_id) else return false
  is_latest_turn(db, inventory, shelf, sheet.turn) and every label: Text {
    count.labels.has(label)
      == if has_typed(db, inventory, shelf, count.counter_id, label) {
        not is_checked(db, inventory, shelf, sheet.turn, label, false)
      } else {
        is_checked(db, inventory, shelf, sheet.turn, label, true)
          and has_anyone_typed(db, inventory, shelf, label)
      }
  }
}

pub spec fn is_latest_turn(db: State, inventory: Int, shelf: Str, turn: Int) -> Bool {
  is_handed_in = any id: Text { handed_in(db, inventory, shelf, id)?.turn == turn }
  is_handed_in and every id: Text {
    if handed_in(db, inventory, shelf, id) is some(other) { other.turn <= turn }
  }
}

pub spec fn is_checked(
  db: State,
  inventory: Int,
  shelf: Str,
  turn: Int,
  label: Str,
  is_there: Bool,
) -> Bool {
  any check: Check {
    has_check(db, inventory, shelf, turn, check)
      and check.label == label
      and check.is_there == is_there
  }
}

pub spec fn has_check(db: State, inventory: Int, shelf: Str, turn: Int, check: Check) -> Bool {
  any hash: LabelHash {
    db.checks.row((inventory, shelf, turn, hash)) is some(stored) and inside(stored) == check
  }
}

// One count that's been handed in for this shelf has the label, and another lacks it.
pub spec fn counts_differ(db: State, inventory: Int, shelf: Str, label: Str) -> Bool {
  has_anyone_typed(db, inventory, shelf, label) and any id: Text {
    handed_in(db, inventory, shelf, id) is not none
      and not has_typed(db, inventory, shelf, id, label)
  }
}

pub spec fn lists_what_needs_checking(
  all: [Dispute],
  db: State,
  inventory: Int,
  shelf: Str,
) -> Bool {
  every label: Text {
    if needs_check(db, inventory, shelf, label) {
      any it in all { it.label == label and it.shelf == shelf }
    }
  }
}

// A counter handed in this registered label for the shelf, but it's in the latest count of neither
// that shelf nor its own. So a check may be all that can keep its package from being reported lost.
pub spec fn needs_check(db: State, inventory: Int, shelf: Str, label: Str) -> Bool {
  is_at_home = any home: Text {
    is_registered_on(db, home, label) and is_in_latest(db, inventory, home, label)
  }

  (any home: Text { is_registered_on(db, home, label) })
    and not is_at_home
    and has_anyone_typed(db, inventory, shelf, label)
    and not is_in_latest(db, inventory, shelf, label)
}

pub spec fn is_registered_on(db: State, shelf: Str, label: Str) -> Bool {
  any (_, stored) in db.packages.entries() {
    inside(stored) is some(package) and package.label == label and package.shelf == shelf
  }
}

// The shelf's latest count had this label as it was handed in.
pub spec fn is_in_latest(db: State, inventory: Int, shelf: Str, label: Str) -> Bool {
  any id: Text {
    handed_in(db, inventory, shelf, id) is some(sheet)
      and is_latest_turn(db, inventory, shelf, sheet.turn)
      and has_typed(db, inventory, shelf, id, label)
  }
}

pub spec fn has_anyone_typed(db: State, inventory: Int, shelf: Str, label: Str) -> Bool {
  any id: Text { has_typed(db, inventory, shelf, id, label) }
}

pub spec fn handed_in(db: State, inventory: Int, shelf: Str, counter_id: Str) -> Sheet? {
  sheet = try db.sheets.row((inventory, shelf, counter_id))
  if sheet.handed_in_at is none { none } else { sheet }
}

pub spec fn is_all_counted(db: State, inventory: Int) -> Bool {
  every (_, shelf) in db.shelves.entries() { is_counted(db, inventory, shelf) }
}

// The shelf has had a count, and nobody is still counting it.
pub spec fn is_counted(db: State, inventory: Int, shelf: Str) -> Bool {
  has_sheet = any id: Text { db.sheets.row((inventory, shelf, id)) is not none }
  has_sheet and every id: Text {
    if db.sheets.row((inventory, shelf, id)) is some(sheet) { sheet.handed_in_at is not none }
  }
}

// Two counters have handed in this label for this shelf.
pub spec fn is_repeated(db: State, inventory: Int, shelf: Str, label: Str) -> Bool {
  any first: Text, second: Text {
    first != second
      and has_typed(db, inventory, shelf, first, label)
      and has_typed(db, inventory, shelf, second, label)
  }
}

pub spec fn has_typed(db: State, inventory: Int, shelf: Str, counter_id: Str, label: Str) -> Bool {
  sheet = handed_in(db, inventory, shelf, counter_id) else return false
  inside(sheet.writing) is some(writing) and any typed in writing.labels { typed == label }
}

pub spec fn is_ruled_out(ruled_out: RuledOut, db: State, inventory: Int) -> Bool {
  every label: Text, near: Ruling {
    ruled_out.has((label, near)) == any review: Review {
      has_review(db, inventory, review) and review.label == label and review.ruled_out.has(near)
    }
  }
}

pub spec fn has_review(db: State, inventory: Int, review: Review) -> Bool {
  any hash: LabelHash {
    db.reviews.row((inventory, hash)) is some(stored) and inside(stored) == review
  }
}

// Whatever a supervisor has checked, a package is only accounted for by a label that a counter
// handed in for that shelf. `is_current` says that these conditions hold of each result.
pub proof fn checks_invent_nothing(
  finding: Finding,
  counts: [Count],
  ruled_out: RuledOut,
  db: State,
  inventory: Int,
) {
  require are_standing(counts, db, inventory), meaning.is_right(finding, counts, ruled_out)

  spec label = finding.package.label
  claim if finding.category is :found {
    has_anyone_typed(db, inventory, finding.package.shelf, label)
  }

  claim if finding.category is :misplaced { not finding.elsewhere.is_empty() }
  claim every shelf in finding.elsewhere { has_anyone_typed(db, inventory, shelf, label) }
  claim if finding.suggestion is some(near) {
    has_anyone_typed(db, inventory, near.shelf, near.label)
  }

  prove every count in counts {
    if finding.category is :misplaced and count.labels.has(label) {
      finding.elsewhere.has(count.shelf)
    }
  }
}
