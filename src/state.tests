// These tests break each rule in `State.rules` on purpose. The mutations never do, so nothing else
// would notice if a rule were weakened or removed.

import server/password_reset
import ../share/categories { Category }
import ../share/labels { Label }
import ./compare { Comparison, Finding }
import ./inventories { Heading }
import ./near_match { Placed, Ruling }
import ./records { Stamp, Status, Writing, for_supervisors }
import ./results { OtherNote }
import ./tally { Tally }

const stamp = Stamp { user_id: "sue", at: Moment.epoch() }

// Returns the first rule that this edit breaks. Sue is a supervisor, and the rest count. The tests
// name the rule, since otherwise one could hide the loss of another.
fn broken_by(before: State, user_id: Str, make_edit: fn(edit State)) -> Text? {
  role: Role = if user_id == "sue" { :supervisor } else { :counter }
  var after = copy before, tx = saved_state.fake_tx(user_id, Moment.epoch(), role.rank())
  make_edit(edit after)
  saved_state.run_rules(before, after, edit tx)
  tx.broken_rule.map(rule => "{rule.text()}")
}

fn is_allowed(before: State, user_id: Str, make_edit: fn(edit State)) -> Bool {
  broken_by(before, user_id, make_edit) is none
}

test "only a supervisor can set someone else's name" {
  expect is_allowed(State {}, each("ann", "sue"), db => db.names.put("ann", "Ann"))
  expect broken_by(State {}, "bo", db => db.names.put("ann", "Ann"))
    == "only a supervisor can set someone else's name"
}

test "a supervisor is never made a counter" {
  var tx = saved_state.fake_tx("sue", Moment.epoch(), Role.admin.rank())
  member = password_reset.invite(edit tx, "bo@example.com", members.allowed_by_app(), database)
  members.set_role(edit tx, member.id, Role.supervisor.rank(), members.allowed_by_app(), database)
  saved_state.run_rules(State {}, State {}, edit tx)
  expect tx.broken_rule is none

  members.set_role(edit tx, member.id, Role.counter.rank(), members.allowed_by_app(), database)
  saved_state.run_rules(State {}, State {}, edit tx)
  expect tx.broken_rule.map(rule => "{rule.text()}") == "a supervisor is never made a counter"
}

fn log_event(edit db: State, number: Int, text: Str = "Did something.") {
  db.log.put(number, for_supervisors(Event { stamp, text }))
}

fn add_shelf(edit db: State) {
  db.shelves.put("b-1", "B-1")
  log_event(edit db, db.log.size() + 1)
}

test "only a supervisor changes the register, and each change is logged" {
  expect is_allowed(State {}, "sue", db => add_shelf(edit db))
  expect broken_by(State {}, "ann", db => add_shelf(edit db))
    == "only a supervisor changes the register"
  expect broken_by(State {}, "sue", db => db.shelves.put("b-1", "B-1"))
    == "each change to the register is logged"
}

test "the log is never rewritten" {
  var logged = State {}
  log_event(edit logged, 1)
  expect broken_by(logged, "sue", db => log_event(edit db, 1, text: "Did nothing."))
    == "the log is never rewritten"
  expect broken_by(logged, "sue", db => db.log.remove(1)) == "the log is never rewritten"
}

fn put_package(edit db: State, shelf: Str) {
  db.packages.put("1", for_supervisors(Package {
    label: "EV-1",
    shelf,
    case_number: "",
    description: "",
  }))

  log_event(edit db, db.log.size() + 1)
}

// One shelf, with one package on it.
fn stocked() -> State {
  var db = State {}
  db.shelves.put("a-1", "A-1")
  put_package(edit db, "A-1")
  db
}

test "every package is on a shelf that exists" {
  expect broken_by(stocked(), "sue", db => put_package(edit db, "B-1"))
    == "every package is on a shelf that exists"
  expect broken_by(stocked(), "sue", db => {
    db.shelves.remove("a-1")
    log_event(edit db, 2)
  }) == "a shelf that has packages isn't removed"

  expect is_allowed(stocked(), "sue", db => {
    add_shelf(edit db)
    put_package(edit db, "B-1")
  })
}

test "the store refuses a second package with the same label" {
  twin = Package { label: "EV-1", shelf: "B-1", case_number: "CR-2", description: "Knife" }
  expect stocked().packages.has_conflict("2", for_supervisors(twin))
  expect not stocked().packages
    .has_conflict("2", for_supervisors(Package { ..twin, label: "EV-2" }))
}

fn put_inventory(edit db: State, number: Int, status: Status) {
  db.inventories.put(number, Inventory { title: "Spring", started: stamp, status })
  log_event(edit db, db.log.size() + 1)
}

fn with_inventory(status: Status) -> State {
  var db = stocked()
  put_inventory(edit db, 1, status)
  db
}

test "the register doesn't change during an inventory" {
  expect is_allowed(with_inventory(:closed), "sue", db => add_shelf(edit db))
  expect broken_by(with_inventory(:open), "sue", db => add_shelf(edit db))
    == "the register doesn't change during an inventory"
  expect broken_by(with_inventory(:open), "sue", db => {
    db.packages.remove("1")
    log_event(edit db, 2)
  }) == "the register doesn't change during an inventory"
}

test "a supervisor runs one inventory at a time, and one that has ended stays so" {
  expect is_allowed(with_inventory(:closed), "sue", db => put_inventory(edit db, 2, :open))
  expect broken_by(with_inventory(:closed), "ann", db => put_inventory(edit db, 2, :open))
    == "a supervisor runs one inventory at a time"
  expect broken_by(with_inventory(:open), "sue", db => put_inventory(edit db, 2, :open))
    == "a supervisor runs one inventory at a time"
  expect broken_by(with_inventory(:closed), "sue", db => put_inventory(edit db, 1, :open))
    == "a supervisor runs one inventory at a time"
  expect broken_by(
    with_inventory(each(Status.open, :closed)),
    "sue",
    db => db.inventories.remove(1),
  ) == "a supervisor runs one inventory at a time"
}

fn put_sheet(
  edit db: State,
  counter_id: Str,
  labels: [Str],
  is_handed_in: Bool = false,
  shelf: Str = "A-1",
  turn: Int = 1,
  inventory: Int = 1,
) {
  db.sheets.put((inventory, shelf, counter_id), Sheet {
    turn,
    handed_in_at: if is_handed_in { Moment.epoch() } else { none },
    writing: Private(counter_id, Writing { labels: labels.map(label => Label(label)) }),
  })
}

test "only a supervisor gives out a sheet, blank, in the open inventory" {
  expect is_allowed(with_inventory(:open), "sue", db => put_sheet(edit db, "ann", []))
  expect broken_by(with_inventory(:open), "ann", db => put_sheet(edit db, "ann", []))
    == "only a supervisor gives out or takes back a sheet"
  expect broken_by(with_inventory(:open), "sue", db => put_sheet(edit db, "ann", ["EV-1"]))
    == "only a supervisor gives out or takes back a sheet"
  expect broken_by(
    with_inventory(:open),
    "sue",
    db => put_sheet(edit db, "ann", [], is_handed_in: true),
  ) == "only a supervisor gives out or takes back a sheet"
  expect broken_by(with_inventory(:closed), "sue", db => put_sheet(edit db, "ann", []))
    == "only the open inventory's sheets change"
}

fn with_anns_sheet(is_handed_in: Bool) -> State {
  var db = with_inventory(:open)
  put_sheet(edit db, "ann", ["EV-1"], is_handed_in)
  db
}

test "only its own counter writes on a sheet" {
  before = with_anns_sheet(is_handed_in: false)
  expect is_allowed(before, "ann", db => put_sheet(edit db, "ann", ["EV-2"]))
  expect broken_by(before, each("bo", "sue"), db => put_sheet(edit db, "ann", ["EV-2"]))
    == "only its own counter writes on a sheet"
  expect broken_by(before, "ann", db => db.sheets.remove((1, "A-1", "ann")))
    == "only a supervisor gives out or takes back a sheet"

  var promoted = with_inventory(:open)
  put_sheet(edit promoted, "sue", [])
  expect broken_by(promoted, "sue", db => put_sheet(edit db, "sue", ["EV-1"]))
    == "only its own counter writes on a sheet"
}

test "a sheet keeps its turn and its counter" {
  before = with_anns_sheet(is_handed_in: false)
  for_bo = Sheet { turn: 1, writing: records.blank_writing("bo") }
  expect broken_by(before, "ann", db => put_sheet(edit db, "ann", ["EV-1"], turn: 2))
    == "a sheet keeps its turn and its counter"
  expect broken_by(before, "ann", db => db.sheets.put((1, "A-1", "ann"), for_bo))
    == "a sheet keeps its turn and its counter"
}

test "a new sheet comes after its shelf's others" {
  before = with_anns_sheet(is_handed_in: true)
  expect is_allowed(before, "sue", db => put_sheet(edit db, "bo", [], turn: 2))
  expect broken_by(before, "sue", db => put_sheet(edit db, "bo", [], turn: each(0, 1)))
    == "a new sheet comes after its shelf's others, which are handed in"
  expect broken_by(
    with_anns_sheet(is_handed_in: false),
    "sue",
    db => put_sheet(edit db, "bo", [], turn: 2),
  ) == "a new sheet comes after its shelf's others, which are handed in"
}

test "whatever can change a result is logged" {
  (before, rule) = (with_anns_sheet(is_handed_in: false), "whatever can change a result is logged")
  review = for_supervisors(Review { label: "EV-1", note: "Hm" })
  expect broken_by(before, "ann", db => put_sheet(edit db, "ann", ["EV-1"], is_handed_in: true))
    == rule
  expect broken_by(before, "sue", db => db.reviews.put((1, records.hash_of("EV-1")), review))
    == rule
  expect broken_by(stocked(), "sue", db => db.inventories.put(1, Inventory {
    title: "Spring",
    started: stamp,
  })) == rule

  // Closing passes over an entry that's about an account.
  expect broken_by(before, "sue", db => {
    db.reviews.put((1, records.hash_of("EV-1")), review)
    db.log.put(db.log.size() + 1, for_supervisors(Event { stamp, text: "Hm.", account_id: "bo" }))
  }) == rule

  expect is_allowed(before, "ann", db => {
    put_sheet(edit db, "ann", ["EV-1"], is_handed_in: true)
    log_event(edit db, db.log.size() + 1)
  })
}

test "a sheet that's handed in never changes" {
  before = with_anns_sheet(is_handed_in: true)
  expect broken_by(before, "ann", db => put_sheet(edit db, "ann", ["EV-2"], is_handed_in: true))
    == "a sheet that's handed in never changes"
  expect broken_by(before, "sue", db => db.sheets.remove((1, "A-1", "ann")))
    == "a sheet that's handed in never changes"
}

fn end_with(
  edit db: State,
  status: Status,
  results: [(Str, Category)],
  suggestion: Placed? = none,
) {
  findings = results.map(((label, category)) => {
    package = Package { label, shelf: "A-1", case_number: "", description: "" }
    Finding { package, category, elsewhere: [], suggestion }
  })

  comparison = Comparison { findings, unknown: [] }
  put_inventory(edit db, 1, status)
  db.reports.put(1, for_supervisors(Report {
    ended: stamp,
    remarks: "",
    shelves: ["A-1"],
    comparison,
  }))

  put_overview(edit db, "Spring")
  put_results(edit db, [])
}

fn put_overview(edit db: State, title: Str) {
  heading = Heading {
    number: 1,
    title,
    status: :closed,
    started_by: "Sue",
    started_at: stamp.at,
    ending: none,
  }

  overview = Overview {
    heading,
    revision: 1,
    registered: 0,
    tally: Tally([]),
    unknown: 0,
    shelves: [],
  }

  db.final_overviews.put(1, for_supervisors(overview))
}

fn put_results(edit db: State, other_notes: [OtherNote]) {
  db.final_results.put(1, for_supervisors(Results {
    is_open: false,
    packages: [],
    unknown: [],
    other_notes,
  }))
}

// An open inventory, in which Ann has handed in these labels for A-1.
fn counted(labels: [Str]) -> State {
  var db = with_inventory(:open)
  put_sheet(edit db, "ann", labels, is_handed_in: true)
  db
}

test "closing needs every shelf to be handed in, even one with nothing registered" {
  var before = counted(["EV-1"])
  add_shelf(edit before)
  match each("unassigned", "unfinished", "being recounted", "counted in another inventory") {
    "unassigned" => {}
    "unfinished" => put_sheet(edit before, "ann", [], shelf: "B-1")
    "being recounted" => {
      put_sheet(edit before, "ann", [], is_handed_in: true, shelf: "B-1")
      put_sheet(edit before, "bo", [], shelf: "B-1", turn: 2)
    }
    else => put_sheet(edit before, "ann", [], is_handed_in: true, shelf: "B-1", inventory: 2)
  }

  expect broken_by(before, "sue", db => end_with(edit db, :closed, [("EV-1", :found)]))
    == "closing needs every shelf to be handed in"
  expect is_allowed(before, "sue", db => end_with(edit db, :abandoned, [("EV-1", :found)]))

  for i, id in ["ann", "bo"] {
    put_sheet(edit before, id, [], is_handed_in: true, shelf: "B-1", turn: i + 1)
  }

  expect is_allowed(before, "sue", db => end_with(edit db, :closed, [("EV-1", :found)]))
}

test "an inventory ends with one result for every package" {
  before = counted([])
  expect is_allowed(before, "sue", db => end_with(edit db, :closed, [("EV-1", :missing)]))
  expect is_allowed(with_inventory(:open), "sue", db => end_with(edit db, :abandoned, [
    ("EV-1", :not_counted),
  ]))
  expect broken_by(before, "sue", db => put_inventory(edit db, 1, :closed))
    == "an inventory ends with one result for every package"
  expect broken_by(before, "sue", db => end_with(edit db, :closed, []))
    == "an inventory ends with one result for every package"
  expect broken_by(before, "sue", db => end_with(edit db, :closed, [("EV-2", :found)]))
    == "an inventory ends with one result for every package"
  expect broken_by(before, "sue", db => end_with(edit db, :closed, [("EV-1", :not_counted)]))
    == "an inventory ends with one result for every package"
  expect broken_by(before, "sue", db => end_with(edit db, :closed, [
    ("EV-1", :found), ("EV-1", :missing),
  ])) == "an inventory ends with one result for every package"
}

// The categories that EV-1 may be saved with.
fn allowed_categories(before: State, suggestion: Placed? = none) -> List<Category> {
  Category.all.filter(category => {
    broken = broken_by(
      before,
      "sue",
      db => end_with(edit db, :abandoned, [("EV-1", category)], suggestion),
    )
    expect broken is none | some("a report agrees with the sheets")
    broken is none
  })
}

test "a report has the category that the latest sheets give" {
  expect allowed_categories(with_anns_sheet(is_handed_in: false)) == [:not_counted]
  expect allowed_categories(counted([])) == [:missing]

  var db = counted(["EV-1"])
  add_shelf(edit db)
  put_sheet(edit db, "al", [], turn: 2)
  expect allowed_categories(db) == [:found]
  put_sheet(edit db, "al", [], is_handed_in: true, turn: 2)
  expect allowed_categories(db) == [:missing]
  put_sheet(edit db, "ann", ["EV-1"], is_handed_in: true, shelf: "B-1")
  expect allowed_categories(db) == [:misplaced]
}

fn put_review(edit db: State, ruled_out: [Text], note: Str = "", shelf: Text? = "A-1") {
  db.reviews.put((1, records.hash_of("EV-1")), for_supervisors(Review {
    label: "EV-1",
    note,
    ruled_out: ruled_out.map(label => Ruling { label, shelf }),
  }))

  log_event(edit db, db.log.size() + 1)
}

test "a report only suggests a label that was typed, is near, and isn't ruled out" {
  var db = counted(["EV-2", "EV-3", "XY-99"])
  put_review(edit db, ["EV-3"])
  expect allowed_categories(db, Placed { label: "EV-2", shelf: "A-1" }) == [:possibly_mistyped]
  expect allowed_categories(db, Placed { label: "EV-2", shelf: "B-1" }) == []
  expect allowed_categories(db, Placed { label: each("EV-3", "EV-4", "XY-99"), shelf: "A-1" }) == []
  expect allowed_categories(counted(["EV-1", "EV-2"]), Placed { label: "EV-2", shelf: "A-1" }) == []
}

test "a report is only saved as its inventory ends" {
  expect broken_by(counted([]), each("sue", "ann"), db => end_with(edit db, :open, [
    ("EV-1", :missing),
  ])) == "a report is only saved as its inventory ends"
}

test "a report never changes" {
  var closed = counted([])
  end_with(edit closed, :closed, [("EV-1", :missing)])
  expect broken_by(closed, "sue", db => end_with(edit db, :closed, [("EV-1", :found)]))
    == "a report never changes"
  expect broken_by(closed, "sue", db => db.reports.remove(1)) == "a report never changes"
}

test "a report's words never change" {
  var closed = counted([])
  end_with(edit closed, :closed, [("EV-1", :missing)])
  rule = "a report's words never change"
  expect broken_by(closed, "sue", db => put_overview(edit db, "Fall")) == rule
  expect broken_by(closed, "sue", db => put_results(edit db, [
    OtherNote { label: "X1", note: "Hm" },
  ])) == rule
  expect broken_by(closed, "sue", db => db.final_overviews.remove(1)) == rule
  expect broken_by(closed, "sue", db => db.final_results.remove(1)) == rule
}

test "a report and its words are saved together" {
  rule = "a report and its words are saved together"
  expect broken_by(counted([]), "sue", db => put_overview(edit db, "Spring")) == rule
  expect broken_by(counted([]), "sue", db => put_results(edit db, [])) == rule
  forgets_results = each(true, false)
  expect broken_by(counted([]), "sue", db => {
    end_with(edit db, :closed, [("EV-1", :missing)])
    if forgets_results { db.final_results.remove(1) } else { db.final_overviews.remove(1) }
  }) == rule
}

fn add_note(edit db: State) { put_review(edit db, [], note: "Hm") }

test "only a supervisor writes notes, in the open inventory" {
  expect is_allowed(with_inventory(:open), "sue", db => add_note(edit db))
  expect broken_by(with_inventory(:open), "ann", db => add_note(edit db))
    == "only a supervisor reviews an open inventory"
  expect broken_by(with_inventory(:closed), "sue", db => add_note(edit db))
    == "only a supervisor reviews an open inventory"
}

test "ruling out a near match needs two counters to have handed it in for its shelf" {
  var before = counted(["EV-2"])
  match each("no recount", "unfinished", "another label", "another shelf", "another inventory") {
    "no recount" => {}
    "unfinished" => put_sheet(edit before, "bo", ["EV-2"], turn: 2)
    "another label" => put_sheet(edit before, "bo", ["EV-3"], is_handed_in: true, turn: 2)
    "another shelf" => put_sheet(edit before, "bo", ["EV-2"], is_handed_in: true, shelf: "B-1")
    else => put_sheet(edit before, "bo", ["EV-2"], is_handed_in: true, inventory: 2)
  }

  expect broken_by(before, "sue", db => put_review(edit db, ["EV-2"]))
    == "ruling out a near match needs two counters"
  put_sheet(edit before, "cy", ["EV-2"], is_handed_in: true, turn: 3)
  expect is_allowed(before, "sue", db => put_review(edit db, ["EV-2"]))
  shelf: Text? = each(some("B-1"), none)
  expect broken_by(before, "sue", db => put_review(edit db, ["EV-2"], shelf: shelf))
    == "ruling out a near match needs two counters"
  expect broken_by(before, "sue", db => put_review(edit db, ["EV-2", "EV-3"]))
    == "ruling out a near match needs two counters"
}

test "ruling out is never undone, or moved to another package" {
  var before = counted([])
  put_review(edit before, ["EV-2"])
  key = (1, records.hash_of("EV-1"))
  moved =
    for_supervisors(Review { label: "EV-9", ruled_out: [Ruling { label: "EV-2", shelf: "A-1" }] })
  expect is_allowed(before, "sue", db => put_review(edit db, ["EV-2"], note: "Hm"))
  expect broken_by(before, "sue", db => put_review(edit db, [], note: "Hm"))
    == "ruling out is never undone"
  expect broken_by(before, "sue", db => db.reviews.remove(key)) == "ruling out is never undone"
  expect broken_by(before, "sue", db => db.reviews.put(key, moved)) == "ruling out is never undone"
}

fn put_check(edit db: State, label: Str, is_there: Bool, turn: Int = 2, shelf: Str = "A-1") {
  check = for_supervisors(Check { label, is_there, stamp })
  db.checks.put((1, shelf, turn, records.hash_of(label)), check)
  log_event(edit db, db.log.size() + 1)
}

// Only Ann has EV-1, only Bo has EV-2, and both have EV-3.
fn recounted() -> State {
  var db = counted(["EV-1", "EV-3"])
  put_sheet(edit db, "bo", ["EV-2", "EV-3"], is_handed_in: true, turn: 2)
  db
}

test "only a supervisor checks, in an open inventory, and it's logged" {
  rule = "only a supervisor checks, in an open inventory"
  key = (1, "A-1", 2, records.hash_of("EV-1"))
  var before = recounted()
  expect broken_by(before, "ann", db => put_check(edit db, "EV-1", true)) == rule
  expect broken_by(before, "sue", db => {
    put_check(edit db, "EV-1", true)
    db.log.remove(db.log.size())
  }) == "whatever can change a result is logged"

  put_check(edit before, "EV-1", true)
  expect is_allowed(before, "sue", db => put_check(edit db, "EV-1", false))
  expect broken_by(before, "sue", db => db.checks.remove(key)) == rule
  put_inventory(edit before, 1, :closed)
  expect broken_by(before, "sue", db => put_check(edit db, "EV-1", false)) == rule
}

test "a check follows the latest count, where the counts differ" {
  rule = "a check follows the latest count, where the counts differ"
  is_there = each(true, false)
  var before = recounted()
  put_sheet(edit before, "cy", ["EV-4"], turn: 3)
  put_sheet(edit before, "ann", ["EV-4"], is_handed_in: true, shelf: "B-1")
  for label in ["EV-1", "EV-2"] {
    expect is_allowed(before, "sue", db => put_check(edit db, label, is_there))
  }

  for label in ["EV-3", "EV-4"] {
    expect broken_by(before, "sue", db => put_check(edit db, label, is_there)) == rule
  }

  for turn in [1, 3] {
    expect broken_by(before, "sue", db => put_check(edit db, "EV-1", is_there, turn)) == rule
  }

  expect broken_by(before, "sue", db => put_check(edit db, "EV-4", is_there, 1, "B-1")) == rule
}

test "a check never changes a sheet" {
  expect broken_by(recounted(), "sue", db => {
    put_check(edit db, "EV-1", true)
    put_sheet(edit db, "cy", [], turn: 3)
  }) == "a check never changes a sheet"
}

test "a report goes by the checks that were made since the latest count" {
  var db = recounted()
  put_check(edit db, "EV-1", false)
  expect allowed_categories(db) == [:missing]
  put_check(edit db, "EV-1", true)
  expect allowed_categories(db) == [:found]
  put_sheet(edit db, "cy", [], is_handed_in: true, turn: 3)
  expect allowed_categories(db) == [:missing]

  add_shelf(edit db)
  put_sheet(edit db, "ann", [], is_handed_in: true, shelf: "B-1")
  put_sheet(edit db, "bo", ["EV-1"], is_handed_in: true, shelf: "B-1", turn: 2)
  expect allowed_categories(db) == [:misplaced]
  put_check(edit db, "EV-1", false, shelf: "B-1")
  expect allowed_categories(db) == [:missing]
}
