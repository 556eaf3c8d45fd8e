// Starting an inventory, and the list of all that there have been.
import calls
import server/backend { Staff, Tx }
import ../share/names { Title }
import ./access
import ./account
import ./history
import ./records { Inventory, Status }
import ./state { State }

pub data Heading {
  key number: Int,
  title: Text,
  status: Status,
  started_by: Text,
  started_at: Moment,
  ending: Ending?,
}

pub data Ending { ended_by: Text, ended_at: Moment, remarks: Text }

// Gives the newest first.
export query list(staff: Staff, db: State) -> List<Heading> {
  db.inventories.all().reversed().keys().map(number => heading(db, staff, number))
}

export query is_one_open(_: Staff, db: State) -> Bool { db.open_inventory() is not none }

export mutation start(_: Staff, edit db: State, edit tx: Tx, title: Title) -> Int {
  if db.open_inventory() is not none { fail calls.invalid("An inventory is already open.") }
  if db.packages.size() == 0 { fail calls.invalid("Register some packages first.") }

  number = db.inventories.size() + 1
  db.inventories.insert(number, Inventory { title, started: history.stamp(tx) })
  history.record(
    edit db,
    tx,
    "Started “{title}”, with {db.packages.size().with_noun("package", "packages")} registered.",
  )
  number
}

pub fn heading(db: State, staff: Staff, number: Int) -> Heading {
  if access.final_overview(db, staff, number) is some(saved) { return saved.heading }

  Inventory { title, started, status } = access.inventory(db, staff, number)
  Heading {
    number,
    title,
    status,
    started_by: account.name_of(db, started.user_id),
    started_at: started.at,
    ending: access.report(db, staff, number).map(report => Ending {
      ended_by: account.name_of(db, report.ended.user_id),
      ended_at: report.ended.at,
      remarks: report.remarks,
    }),
  }
}
