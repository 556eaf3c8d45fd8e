// All that a counter can see and do. Nothing here reads the register or anyone else's sheet, so no
// answer or refusal can give them a hint.
import calls { Seen }
import extra/text_order
import server/backend { Tx, User }
import server/private_rows { Private }
import ../share/labels { Label }
import ../share/names { Remarks }
import ./access
import ./history
import ./records { Sheet, Writing }
import ./state { State }

// No shelf holds this many. It keeps one counter from swamping the comparison.
const max_labels = 5_000

pub data Job { inventory: Int, key shelf: Text, label_count: Int, is_handed_in: Bool }

// The counter's shelves in the open inventory.
export query my_shelves(user: User, db: State) -> List<Job> {
  inventory = db.open_inventory() else return []
  var jobs = db.shelves.all()
    .values()
    .map(shelf => job_at(user, db, inventory, shelf))
    .filter_map(job => job)
  text_order.sort_by(edit jobs, job => job.shelf)
  jobs
}

pub fn job_at(user: User, db: State, inventory: Int, shelf: Str) -> Job? {
  (sheet, writing) = try access.own_sheet(db, user, inventory, shelf)
  Job {
    inventory,
    shelf,
    label_count: writing.labels.size,
    is_handed_in: sheet.handed_in_at is not none,
  }
}

// Gives none once the sheet has been handed in, so that it can't be shown to whoever recounts.
export query my_labels(user: User, db: State, inventory: Int, shelf: Text) -> List<Label>? {
  (sheet, writing) = access.own_sheet(db, user, inventory, shelf) else fail access.not_assigned()
  if sheet.handed_in_at is none { writing.labels } else { none }
}

export mutation add_label(user: User, edit db: State, inventory: Int, shelf: Text, label: Label) {
  // Any label is taken, once, while there's room, and what's saved is what was typed.
  claim if labels.tidy(label) returns added
      and typed_so_far(old db, user, inventory, shelf) is some(earlier) {
    succeeds == (not earlier.has(added) and earlier.size < 5_000)
      and if succeeds {
        typed_so_far(db, user, inventory, shelf) == earlier + [added]
      }
  }

  (sheet, writing) = access.sheet_to_write_on(db, user, inventory, shelf)
  added = labels.tidy(label)
  if writing.labels.has(added) {
    repeat = calls.invalid(
      "{added} is already on your sheet. If two packages have it, say so when you hand in."
    )
    fail repeat.with_code("repeated_label")
  }

  if writing.labels.size >= max_labels {
    fail calls.invalid(
      "A sheet holds {max_labels.with_commas()} labels. Ask your supervisor to split this shelf."
    )
  }

  save(edit db, user, inventory, shelf, sheet, Writing {
    ..writing,
    labels: writing.labels + [added],
  })
}

export mutation remove_label(
  user: User,
  edit db: State,
  inventory: Int,
  shelf: Text,
  label: Label,
) {
  (sheet, writing) = access.sheet_to_write_on(db, user, inventory, shelf)
  kept = writing.labels.filter(other => other != label)
  save(edit db, user, inventory, shelf, sheet, Writing { ..writing, labels: kept })
}

// `seen` is the list that the counter vouches for, which another of their devices may have changed.
export mutation hand_in(
  user: User,
  edit db: State,
  edit tx: Tx,
  inventory: Int,
  shelf: Text,
  seen: Seen<List<Label>>,
  remarks: Remarks,
) {
  (sheet, writing) = access.sheet_to_write_on(db, user, inventory, shelf)
  seen.check_unchanged(
    writing.labels,
    message: "Your sheet has changed. Check it, and hand it in again.",
  )
  handed_in = Sheet { ..sheet, handed_in_at: tx.now }
  save(edit db, user, inventory, shelf, handed_in, Writing { ..writing, remarks })
  history.record(
    edit db,
    tx,
    "Handed in {shelf}, with {writing.labels.size.with_noun("label", "labels")}.",
  )
}

fn save(edit db: State, user: User, inventory: Int, shelf: Str, sheet: Sheet, writing: Writing) {
  db.sheets.put((inventory, shelf, user.id), Sheet { ..sheet, writing: Private(user.id, writing) })
}

// The labels on the user's sheet, if it's one that they may still write on.
spec fn typed_so_far(db: State, user: User, inventory: Int, shelf: Str) -> List<Label>? {
  (sheet, writing) = try access.own_sheet(db, user, inventory, shelf)
  if sheet.handed_in_at is none { writing.labels } else { none }
}
