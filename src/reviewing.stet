// What a supervisor can add to a result. Neither of these can make a package found.
import calls { Edit }
import server/backend { Staff, Tx }
import ../share/names { Remarks }
import ./access
import ./history
import ./near_match { Placed, Ruling }
import ./records { Review }
import ./results
import ./situation
import ./standing
import ./state { State }

// The label is a package's, an unknown one, or one that already has a note.
export mutation set_note(
  staff: Staff,
  edit db: State,
  edit tx: Tx,
  inventory: Int,
  label: Text,
  change: Edit<Remarks>,
) -> Remarks {
  access.check_open(db, inventory)
  all = results.work_out(db, staff, inventory)
  if not all.packages.any(it => it.label == label)
      and not all.unknown.any(it => it.label == label)
      and not all.other_notes.any(it => it.label == label) {
    fail calls.not_found("{label} is no longer in the results.")
  }

  review = access.review(db, staff, inventory, label)
  note = change.over(review.note)
  if note != review.note {
    save(edit db, inventory, label, Review { ..review, note })
    history.record(
      edit db,
      tx,
      if note.is_blank() { "Removed the note on {label}." } else { "Noted on {label}: {note}" },
    )
  }

  note
}

// For a near match that a recount has repeated, and that proves to be some other package. Otherwise
// a real loss would be "possibly mistyped" forever.
export mutation rule_out(
  staff: Staff,
  edit db: State,
  edit tx: Tx,
  inventory: Int,
  label: Text,
  near: Placed,
) {
  access.check_open(db, inventory)
  check_may_rule_out(db, staff, inventory, label, near)
  review = access.review(db, staff, inventory, label)
  ruling = Ruling { label: near.label, shelf: near.shelf }
  save(edit db, inventory, label, Review { ..review, ruled_out: review.ruled_out + [ruling] })
  history.record(edit db, tx, "Ruled out {near.label} on {near.shelf} as a match for {label}.")
}

fn check_may_rule_out(db: State, staff: Staff, inventory: Int, label: Str, near: Placed) {
  claim if succeeds { standing.is_repeated(db, inventory, near.shelf, near.label) }

  findings = situation.load(db, staff, inventory).comparison.findings
  if not findings.any(it => it.package.label == label and it.suggestion == near) {
    fail calls.invalid("{near.label} on {near.shelf} is no longer suggested for {label}.")
  }

  if not is_repeated(db, staff, inventory, near.shelf, near.label) {
    fail calls.invalid(
      "A near match stays a suggestion until a different counter has recounted it."
    )
  }
}

// Whether two counters have handed in this label for the shelf.
fn is_repeated(db: State, staff: Staff, inventory: Int, shelf: Str, label: Str) -> Bool {
  claim if result { standing.is_repeated(db, inventory, shelf, label) }

  turns = access.turns(db, staff, inventory, shelf)
  typists = turns.filter(
    turn => turn.handed_in is some(count) and count.writing.labels.any(it => it == label)
  )

  typists.any(turn => turn.counter_id != typists[0].counter_id)
}

fn save(edit db: State, inventory: Int, label: Str, review: Review) {
  db.reviews.put((inventory, records.hash_of(label)), records.for_supervisors(review))
}
