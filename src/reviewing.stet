// What a supervisor can add to a result. Neither of these can make a package found.
import calls { Edit }
import server/backend { Staff, Tx }
import ../share/names { Remarks }
import ./access
import ./history
import ./records { Review }
import ./results
import ./state { State }

// The label is a package's, or an unknown one.
export mutation set_note(
  staff: Staff,
  edit db: State,
  edit tx: Tx,
  inventory: Int,
  label: Text,
  change: Edit<Remarks>,
) -> Remarks {
  access.check_open(db, inventory)
  all = results.all(db, staff, inventory)
  if not all.packages.any(it => it.label == label)
      and not all.unknown.any(it => it.label == label) {
    fail calls.not_found("{label} is no longer in the results.")
  }

  review = access.review(db, staff, inventory, label)
  note = change.over(review.note)
  if note != review.note {
    save(edit db, inventory, Review { ..review, note })
    history.record(
      edit db,
      tx,
      if note.is_blank() { "Removed the note on {label}." } else { "Noted on {label}: {note}" },
    )
  }

  note
}

// For a near match that a recount has repeated, and that proves to be some other package. Otherwise
// a real loss would be "possibly mistyped" forever.
export mutation rule_out(
  staff: Staff,
  edit db: State,
  edit tx: Tx,
  inventory: Int,
  label: Text,
  near_label: Text,
) {
  access.check_open(db, inventory)
  packages = results.all(db, staff, inventory).packages
  suggested = packages.first_where(it => it.label == label and it.near_label == near_label)
    else fail calls.invalid("{near_label} is no longer suggested for {label}.")
  if not suggested.may_rule_out {
    fail calls.invalid(
      "A near match stays a suggestion until a different counter has recounted it."
    )
  }

  var review = access.review(db, staff, inventory, label)
  review.ruled_out.push(near_label)
  save(edit db, inventory, review)
  history.record(edit db, tx, "Ruled out {near_label} as a match for {label}.")
}

fn save(edit db: State, inventory: Int, review: Review) {
  db.reviews.put((inventory, records.hash_of(review.label)), records.for_supervisors(review))
}
