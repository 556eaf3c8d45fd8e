// Settling a dispute between two counts, by going to look at the shelf.
import calls { Seen }
import server/backend { Staff, Tx }
import ./access
import ./history
import ./records { Check }
import ./situation
import ./standing
import ./state { State }

// `seen_turn` is that of the latest count of the shelf that the supervisor knows of.
export mutation answer(
  staff: Staff,
  edit db: State,
  edit tx: Tx,
  inventory: Int,
  shelf: Text,
  label: Text,
  seen_turn: Seen<Int>,
  is_there: Bool,
) {
  // An answer is only taken from someone who knows of the latest count.
  claim if succeeds {
    standing.is_latest_turn(old db, inventory, shelf, seen_turn.value)
  }

  access.check_open(db, inventory)
  turn = situation.latest_turn(access.turns(db, staff, inventory, shelf))
  seen_turn.check_unchanged(
    turn,
    message: "{shelf} has been counted again. Look before you answer.",
  )
  prove if standing.counts_differ(db, inventory, shelf, label) {
    standing.is_latest_turn(db, inventory, shelf, turn)
  }

  disputes = situation.disputes_on(db, staff, inventory, shelf)
  dispute = disputes.first_where(it => it.label == label)
    else fail calls.invalid("{label} isn't in dispute on {shelf}.")
  if dispute.check?.is_there == is_there { return }

  check = Check { label, is_there, stamp: history.stamp(tx) }
  db.checks.put((inventory, shelf, turn, records.hash_of(label)), records.for_supervisors(check))
  verb = if is_there { "is" } else { "isn't" }
  history.record(edit db, tx, "Checked {shelf}: {label} {verb} there.")
}
