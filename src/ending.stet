// Closing an inventory, or abandoning it. Either one fixes its report and unlocks the register.
import calls { Seen }
import server/backend { Staff, Tx }
import ../share/names { Reason, Remarks }
import ./access
import ./history
import ./overview
import ./records { Report, SheetKey, Status }
import ./results
import ./situation { Situation }
import ./standing
import ./state { State }

// `revision` is from the overview that the supervisor is signing off.
export mutation close(
  staff: Staff,
  edit db: State,
  edit tx: Tx,
  inventory: Int,
  revision: Seen<Int>,
  remarks: Remarks,
) {
  claim if succeeds { standing.is_reported(old db, db, inventory) }
  claim if succeeds { standing.is_all_counted(db, inventory) }
  claim db.inventories.differs_only_at(old db.inventories, inventory)

  access.check_open(db, inventory)
  revision.check_unchanged(
    history.revision(db, staff),
    message: "The inventory has just changed. Look again before you close it.",
  )
  now = situation.load(db, staff, inventory)
  check_handed_in(now)
  prove db.reports.has(inventory) or standing.is_all_counted(db, inventory)
  end(staff, edit db, tx, inventory, :closed, report_of(now, tx, remarks))
}

fn check_handed_in(now: Situation) {
  claim succeeds == every _, turns in now.turns {
    not turns.is_empty() and every turn in turns { turn.handed_in is not none }
  }

  for shelf, turns in now.turns {
    if turns.is_empty() { fail calls.invalid("{shelf} hasn't been counted yet.") }
    if turns.any(turn => turn.handed_in is none) {
      fail calls.invalid("{shelf} is still being counted.")
    }
  }
}

export mutation abandon(staff: Staff, edit db: State, edit tx: Tx, inventory: Int, reason: Reason) {
  claim if succeeds { standing.is_reported(old db, db, inventory) }

  access.check_open(db, inventory)
  report = report_of(situation.load(db, staff, inventory), tx, reason)
  for key in db.sheets.all().under(inventory).keys() {
    invariant every other: SheetKey {
      other.0 == inventory or identical(db.sheets.row(other), (old db).sheets.row(other))
    }

    if db.sheets.get(key) is some(sheet) and sheet.handed_in_at is none { db.sheets.remove(key) }
  }

  end(staff, edit db, tx, inventory, :abandoned, report)
}

fn report_of(now: Situation, tx: Tx, remarks: Remarks) -> Report {
  Report {
    ended: history.stamp(tx),
    remarks,
    shelves: now.turns.keys(),
    comparison: now.comparison,
    disputes: now.disputes,
  }
}

fn end(staff: Staff, edit db: State, tx: Tx, number: Int, status: Status, report: Report) {
  var inventory = access.inventory(db, staff, number)
  inventory.status = status
  db.inventories.put(number, inventory)
  db.reports.insert(number, records.for_supervisors(report))
  verb = if status is :closed { "Closed" } else { "Abandoned" }
  history.record(edit db, tx, "{verb} “{inventory.title}”.")

  // These come last, so that they describe the inventory as one that has ended.
  (summary, all) = (overview.work_out(db, staff, number), results.work_out(db, staff, number))
  db.final_overviews.insert(number, records.for_supervisors(summary))
  db.final_results.insert(number, records.for_supervisors(all))
}
