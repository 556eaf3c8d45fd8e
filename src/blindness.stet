// Proofs that a counter is blind. Each function makes the counter's two queries, changes something
// that they mustn't know, and asks again. Nothing calls these: `stet prove` shows that they're true
// for every state of the store.
import calls { CallError }
import server/backend { User }
import ../share/labels { Label }
import ./counting { Job }
import ./records { Sheet, SheetKey }
import ./state { State }

// A refusal could give something away too.
type Replies = shown(List<Job>, List<Label>?) | refused(List<Job>, CallError) | failed

fn replies(user: User, db: State, inventory: Int, shelf: Text) -> Replies {
  jobs = counting.my_shelves(user, db) catch _ { return :failed }
  labels = counting.my_labels(user, db, inventory, shelf) catch failure {
    match failure {
      CallError(refusal) => return :refused(jobs, refusal)
      else => return :failed
    }
  }

  :shown(jobs, labels)
}

// The register, the notes, the reports and the log could be any others.
pub fn register_is_hidden(
  edit db: State,
  other: State,
  user: User,
  inventory: Int,
  shelf: Text,
) -> ProofOnly<Bool> fails nothing {
  claim result

  before = replies(user, db, inventory, shelf)
  db.packages = copy other.packages
  db.reviews = copy other.reviews
  db.reports = copy other.reports
  db.log = copy other.log
  proof_only(identical(before, replies(user, db, inventory, shelf)))
}

// Someone else's sheet could say anything, or not be there at all.
pub fn other_sheets_are_hidden(
  edit db: State,
  key: SheetKey,
  sheet: Sheet?,
  user: User,
  inventory: Int,
  shelf: Text,
) -> ProofOnly<Bool> fails nothing {
  claim result

  if key.2 == user.id { return proof_only(true) }
  before = replies(user, db, inventory, shelf)
  if sheet is some(changed) { db.sheets.put(key, changed) } else { db.sheets.remove(key) }
  proof_only(identical(before, replies(user, db, inventory, shelf)))
}
