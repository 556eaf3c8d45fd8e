// The log of who did what. Its entries name labels and shelves, so only supervisors read it.
import server/backend { Staff, Tx }
import ./access
import ./account
import ./records { Event, Stamp }
import ./state { State }

pub data LogEntry { key number: Int, at: Moment, person: Text, text: Text }

// `older` is what to pass as `before` for the following page, if there is one.
pub data LogPage { entries: List<LogEntry>, older: Int? }

const page_size = 100

pub fn stamp(tx: Tx) -> Stamp { Stamp { user_id: tx.user_id, at: tx.now } }

pub fn record(edit db: State, tx: Tx, text: Str, take account_id: Text? = none) {
  event = Event { stamp: stamp(tx), text, account_id }
  db.log.insert(db.log.size() + 1, records.for_supervisors(event))
}

// The number of the newest entry that isn't about an account. Whatever changes a result is logged,
// so this goes up whenever one may have changed.
pub fn revision(db: State, staff: Staff) -> Int {
  for row in db.log.all().reversed() {
    if access.as_supervisor(staff, row.value()).account_id is none { return row.key() }
  }

  0
}

// Gives the newest entries first.
export query list(staff: Staff, db: State, before: Int?) -> LogPage {
  end = (before else Int.max_value()).clamp(1, db.log.size() + 1)
  entries = db.log.all().before(end).reversed().limit(page_size).map(row => {
    event = access.as_supervisor(staff, row.value())
    person = account.name_of(db, event.stamp.user_id)
    LogEntry { number: row.key(), at: event.stamp.at, person, text: event.text }
  })

  LogPage { entries, older: if end - page_size > 1 { end - page_size } else { none } }
}
