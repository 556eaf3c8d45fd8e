// Questions about one change to the store, which State's rules are made of. No mutation calls
// these, so a mistake in one can't be in both a mutation and the rule that checks it.
import server/private_rows { Private }
import server/saved_state { Tx }
import ./near_match { Ruling }
import ./records { Review, SheetKey }
import ./roles
import ./standing
import ./state { State }

// ## Accounts

pub fn sets_only_own_name(before: State, after: State, user_id: Str) -> Bool {
  after.names.all_changes(before.names, (member_id, _, _) => member_id == user_id)
}

pub fn makes_nobody_a_counter(tx: Tx) -> Bool {
  tx.members.new_roles().all(given => roles.is_supervisor(given.role))
}

// ## The register

pub fn leaves_register_alone(before: State, after: State) -> Bool {
  after.shelves.all_changes(before.shelves, (_, _, _) => false)
    and after.packages.all_changes(before.packages, (_, _, _) => false)
}

pub fn keeps_register_locked(before: State, after: State) -> Bool {
  leaves_register_alone(before, after)
    or (before.open_inventory() is none and after.open_inventory() is none)
}

pub fn logs_register_changes(before: State, after: State) -> Bool {
  leaves_register_alone(before, after) or after.log.size() > before.log.size()
}

// ## Inventories

// An inventory can be added as the next one while none is open, and only the open one can change.
pub fn takes_inventories_in_turn(before: State, after: State, by_supervisor: Bool) -> Bool {
  after.inventories.all_changes(before.inventories, (number, old_row, new_row) => {
    may_change = if old_row is none {
      before.open_inventory() is none and number == before.inventories.size() + 1
    } else {
      before.open_inventory() == number
    }

    by_supervisor and may_change and new_row is not none
  })
}

// Even a shelf with nothing registered on it has to be counted, since a lost package may be there.
pub fn closes_only_when_counted(before: State, after: State) -> Bool {
  after.inventories.all_changes(before.inventories, (number, _, new_row) => {
    new_row?.status != :closed or is_all_counted(after, number)
  })
}

fn is_all_counted(db: State, inventory: Int) -> Bool {
  claim result == standing.is_all_counted(db, inventory)

  db.shelves.all().to_list().all(((_, shelf)) => is_counted(db, inventory, shelf))
}

fn is_counted(db: State, inventory: Int, shelf: Str) -> Bool {
  claim result == standing.is_counted(db, inventory, shelf)

  sheets = db.sheets.all().under((inventory, shelf)).to_list()
  prove every (key, sheet) in sheets {
    key.0 == inventory and key.1 == shelf and db.sheets.row(key) == sheet
  }

  not sheets.is_empty() and sheets.all(((_, sheet)) => sheet.handed_in_at is not none)
}

// ## Sheets

// Only a supervisor adds or removes a sheet, and a new one is blank.
pub fn assigns_sheets_fairly(before: State, after: State, by_supervisor: Bool) -> Bool {
  after.sheets.all_changes(before.sheets, (key, old_sheet, new_sheet) => {
    if old_sheet is not none and new_sheet is not none { return true }
    sheet = new_sheet else return by_supervisor
    by_supervisor and sheet.handed_in_at is none and sheet.writing == records.blank_writing(key.2)
  })
}

pub fn writes_only_on_own_sheet(
  before: State,
  after: State,
  user_id: Str,
  by_supervisor: Bool,
) -> Bool {
  after.sheets.all_changes(before.sheets, (key, old_sheet, new_sheet) => {
    old_sheet is none or new_sheet is none or (key.2 == user_id and not by_supervisor)
  })
}

pub fn keeps_handed_in_sheets(before: State, after: State) -> Bool {
  after.sheets.all_old_rows(before.sheets, sheet => sheet.handed_in_at is none)
}

pub fn touches_only_open_sheets(before: State, after: State) -> Bool {
  after.sheets.all_changes(before.sheets, (key, _, _) => before.open_inventory() == key.0)
}

// Whoever writes on a sheet can't make it a later count than it is, or give it to someone else.
pub fn keeps_turns_and_counters(before: State, after: State) -> Bool {
  after.sheets.all_changes(before.sheets, (key, old_sheet, new_sheet) => {
    (some(earlier), some(later)) = (old_sheet, new_sheet) else return true
    later.turn == earlier.turn and later.writing.owner == key.2
  })
}

// So the count with the highest turn really is the latest, and there's never a tie.
pub fn adds_sheets_last(before: State, after: State) -> Bool {
  after.sheets.all_changes(before.sheets, (key, old_sheet, new_sheet) => {
    if old_sheet is not none { return true }
    sheet = new_sheet else return true
    others = after.sheets.all().under((key.0, key.1)).to_list().filter(entry => entry.0 != key)
    others.all(((_, other)) => other.turn < sheet.turn and other.handed_in_at is not none)
  })
}

// ## Reviews

pub fn reviews_only_open_inventory(before: State, after: State, by_supervisor: Bool) -> Bool {
  after.reviews.all_changes(
    before.reviews,
    (key, _, _) => by_supervisor and before.open_inventory() == key.0,
  )
}

pub fn rules_out_only_repeated(before: State, after: State) -> Bool {
  after.reviews.all_changes(before.reviews, (key, old_row, new_row) => {
    earlier = ruled_out_by(old_row)
    ruled_out_by(new_row).all(near => {
      earlier.has(near)
        or (near.shelf is some(shelf) and is_repeated(before, key.0, shelf, near.label))
    })
  })
}

pub fn keeps_ruled_out(before: State, after: State) -> Bool {
  after.reviews.all_changes(before.reviews, (_, old_row, new_row) => {
    earlier = old_row else return true
    new_row is some(later) and carries_over(opened(earlier), opened(later))
  })
}

fn carries_over(earlier: Review, later: Review) -> Bool {
  claim result
    == (later.label == earlier.label
      and every near in earlier.ruled_out { later.ruled_out.has(near) })

  later.label == earlier.label and earlier.ruled_out.all(near => later.ruled_out.has(near))
}

fn ruled_out_by(row: Private<Review>?) -> List<Ruling> { opened(row else return []).ruled_out }

fn is_repeated(db: State, inventory: Int, shelf: Str, label: Str) -> Bool {
  claim result == standing.is_repeated(db, inventory, shelf, label)

  keys = sheets_with(db, inventory, label)
  keys.any(a => keys.any(b => a.1 == shelf and b.1 == shelf and a.2 != b.2))
}

fn sheets_with(db: State, inventory: Int, label: Str) -> List<SheetKey> {
  claim every key: SheetKey {
    result.has(key)
      == (key.0 == inventory and standing.has_typed(db, inventory, key.1, key.2, label))
  }

  keys = db.sheets.all().under(inventory).keys()
  prove every key: SheetKey {
    keys.has(key) == (key.0 == inventory and db.sheets.row(key) is not none)
  }

  keys.filter(key => has_typed(db, key, label))
}

fn has_typed(db: State, key: SheetKey, label: Str) -> Bool {
  claim result == standing.has_typed(db, key.0, key.1, key.2, label)

  sheet = db.sheets.get(key) else return false
  sheet.handed_in_at is not none and opened(sheet.writing).labels.any(typed => typed == label)
}

// ## Checks

// An answer can be changed, but isn't removed.
pub fn checks_only_open_inventory(before: State, after: State, by_supervisor: Bool) -> Bool {
  after.checks.all_changes(before.checks, (key, _, new_row) => {
    by_supervisor and before.open_inventory() == key.0 and new_row is not none
  })
}

pub fn checks_only_where_counts_differ(before: State, after: State) -> Bool {
  after.checks.all_changes(before.checks, (key, _, new_row) => {
    stored = new_row else return true
    is_latest_turn(before, key.0, key.1, key.2)
      and counts_differ(before, key.0, key.1, opened(stored).label)
  })
}

fn is_latest_turn(db: State, inventory: Int, shelf: Str, turn: Int) -> Bool {
  claim result == standing.is_latest_turn(db, inventory, shelf, turn)

  ids = counters_of(db, inventory, shelf)
  ids.any(id => turn_of(db, (inventory, shelf, id)) == turn)
    and ids.all(id => turn_of(db, (inventory, shelf, id)) is some(other) and other <= turn)
}

fn turn_of(db: State, key: SheetKey) -> Int? { db.sheets.get(key)?.turn }

fn counts_differ(db: State, inventory: Int, shelf: Str, label: Str) -> Bool {
  claim result == standing.counts_differ(db, inventory, shelf, label)

  ids = counters_of(db, inventory, shelf)
  ids.any(id => has_typed(db, (inventory, shelf, id), label))
    and ids.any(id => not has_typed(db, (inventory, shelf, id), label))
}

// The ids of those who have handed in a count of the shelf.
fn counters_of(db: State, inventory: Int, shelf: Str) -> List<Text> {
  claim every id: Text {
    result.has(id) == (standing.handed_in(db, inventory, shelf, id) is not none)
  }

  sheets = db.sheets.all().under((inventory, shelf)).to_list()
  prove every (key, sheet) in sheets {
    key.0 == inventory and key.1 == shelf and db.sheets.row(key) == sheet
  }

  sheets.filter(((_, sheet)) => sheet.handed_in_at is not none).map(((key, _)) => key.2)
}

pub fn checks_without_counting(before: State, after: State) -> Bool {
  after.checks.all_changes(before.checks, (_, _, _) => false)
    or after.sheets.all_changes(before.sheets, (_, _, _) => false)
}

// ## The log

pub fn keeps_log_entries(before: State, after: State) -> Bool {
  after.log.all_old_rows(before.log, _ => false)
}

pub fn logs_result_changes(before: State, after: State) -> Bool {
  leaves_results_alone(before, after) or logs_a_step(before, after)
}

// Closing goes by such entries to tell that the supervisor has seen the results as they are.
fn logs_a_step(before: State, after: State) -> Bool {
  after.log.size() > before.log.size()
    and after.log.get(after.log.size()) is some(newest)
    and opened(newest).account_id is none
}

fn leaves_results_alone(before: State, after: State) -> Bool {
  after.sheets.all_changes(before.sheets, (_, _, new_sheet) => new_sheet?.handed_in_at is none)
    and after.checks.all_changes(before.checks, (_, _, _) => false)
    and after.reviews.all_changes(before.reviews, (_, _, _) => false)
    and after.inventories.all_changes(before.inventories, (_, _, _) => false)
}

// ## Reports

pub fn keeps_reports(before: State, after: State) -> Bool {
  after.reports.all_old_rows(before.reports, _ => false)
}

// A report takes the place of the live results, so an open inventory mustn't have one.
pub fn reports_only_on_ending(before: State, after: State) -> Bool {
  after.reports.all_changes(before.reports, (number, _, _) => {
    before.open_inventory() == number and after.inventories.get(number)?.status != :open
  })
}

pub fn keeps_words(before: State, after: State) -> Bool {
  after.final_overviews.all_old_rows(before.final_overviews, _ => false)
    and after.final_results.all_old_rows(before.final_results, _ => false)
}

pub fn saves_words_with_reports(before: State, after: State) -> Bool {
  after.reports.all_changes(before.reports, (number, _, _) => {
    after.final_overviews.has(number) and after.final_results.has(number)
  })
    and after.final_overviews.all_changes(
      before.final_overviews,
      (number, _, _) => adds_report(before, after, number),
    )
    and after.final_results.all_changes(
      before.final_results,
      (number, _, _) => adds_report(before, after, number),
    )
}

fn adds_report(before: State, after: State, inventory: Int) -> Bool {
  after.reports.has(inventory) and not before.reports.has(inventory)
}

// An inventory that isn't open has a report, with one result for every package.
pub fn ends_with_whole_report(before: State, after: State) -> Bool {
  after.inventories.all_changes(before.inventories, (number, _, new_row) => {
    status = new_row?.status else return true
    stored = after.reports.get(number) else return status is :open
    report = stored.read(private_rows.read_as(stored.owner)) else return false
    register =
      after.packages.all().values().filter_map(it => copy it.read(private_rows.read_as(it.owner)))
    report.covers(register, status)
  })
}

// ## Private rows

// main.stet's claim stops anything but the rules from calling this.
pub fn opened<T: Copy + Owned>(stored: Private<T>) -> T {
  claim identical(standing.inside(stored), some(result))

  stored.read(private_rows.read_as(stored.owner)) else panic("an owner can read their row")
}
