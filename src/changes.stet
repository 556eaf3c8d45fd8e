// Questions about one change to the store, which State's rules are made of. No mutation calls
// these, so a mistake in one can't be in both a mutation and the rule that checks it.
import ./records
import ./standing
import ./state { State }

pub fn leaves_register_alone(before: State, after: State) -> Bool {
  after.shelves.all_changes(before.shelves, (_, _, _) => false)
    and after.packages.all_changes(before.packages, (_, _, _) => false)
}

// An inventory can be added as the next one while none is open, and only the open one can change.
pub fn takes_inventories_in_turn(before: State, after: State, by_supervisor: Bool) -> Bool {
  after.inventories.all_changes(before.inventories, (number, old_row, new_row) => {
    may_change = if old_row is none {
      before.open_inventory() is none and number == before.inventories.size() + 1
    } else {
      before.open_inventory() == number
    }

    by_supervisor and may_change and new_row is not none
  })
}

// Only a supervisor adds or removes a sheet, and a new one is blank.
pub fn assigns_sheets_fairly(before: State, after: State, by_supervisor: Bool) -> Bool {
  after.sheets.all_changes(before.sheets, (key, old_sheet, new_sheet) => {
    if old_sheet is not none and new_sheet is not none { return true }
    sheet = new_sheet else return by_supervisor
    by_supervisor and sheet.handed_in_at is none and sheet.writing == records.blank_writing(key.2)
  })
}

pub fn reviews_only_open_inventory(before: State, after: State, by_supervisor: Bool) -> Bool {
  after.reviews.all_changes(
    before.reviews,
    (key, _, _) => by_supervisor and before.open_inventory() == key.0,
  )
}

// Even a shelf with nothing registered on it has to be counted, since a lost package may be there.
pub fn closes_only_when_counted(before: State, after: State) -> Bool {
  after.inventories.all_changes(before.inventories, (number, _, new_row) => {
    new_row?.status != :closed or is_all_counted(after, number)
  })
}

fn is_all_counted(db: State, inventory: Int) -> Bool {
  claim result == standing.is_all_counted(db, inventory)

  db.shelves.all().to_list().all(((_, shelf)) => is_counted(db, inventory, shelf))
}

fn is_counted(db: State, inventory: Int, shelf: Str) -> Bool {
  claim result == standing.is_counted(db, inventory, shelf)

  sheets = db.sheets.all().under((inventory, shelf)).to_list()
  prove every (key, sheet) in sheets {
    key.0 == inventory and key.1 == shelf and db.sheets.row(key) == sheet
  }

  not sheets.is_empty() and sheets.all(((_, sheet)) => sheet.handed_in_at is not none)
}

// A report takes the place of the live results, so an open inventory mustn't have one.
pub fn reports_only_on_ending(before: State, after: State) -> Bool {
  after.reports.all_changes(before.reports, (number, _, _) => {
    before.open_inventory() == number and after.inventories.get(number)?.status != :open
  })
}
