// The register: each package's label, and the shelf where it should be.
import calls { Edit, Seen }
import fields
import unicode
import server/backend { Staff, Tx }
import ../share/labels { Label }
import ../share/names { CaseNumber, Description, Reason, ShelfName }
import ./access
import ./history
import ./records { Package }
import ./shelves
import ./state { State }

pub data Details {
  label: Label,
  shelf: ShelfName,
  case_number: CaseNumber,
  description: Description,
}

pub data Listed { key id: Text, details: Details }

pub Details is fields.Fields
pub Listed is fields.Fields

fn Details.new(saved: Package) -> Details {
  Package { label, shelf, case_number, description } = saved
  Details { label, shelf, case_number, description }
}

export query list(staff: Staff, db: State) -> List<Listed> {
  access.packages(db, staff).map((id, saved) => Listed { id, details: Details(saved) })
}

export mutation add(staff: Staff, edit db: State, edit tx: Tx, details: Details) {
  access.check_unlocked(db)
  added = tidied(db, details)
  check_label_is_free(staff, db, added.label)
  db.packages.insert(tx.new_id(), records.for_supervisors(added))
  history.record(edit db, tx, "Registered {summary(added)}.")
}

export mutation update(
  staff: Staff,
  edit db: State,
  edit tx: Tx,
  id: Text,
  change: Edit<Details>,
) -> Details {
  access.check_unlocked(db)
  saved = access.package(db, staff, id)
  edited = tidied(db, change.over(Details(saved)))
  if edited.label != saved.label { check_label_is_free(staff, db, edited.label) }
  if edited != saved {
    db.packages.put(id, records.for_supervisors(edited))
    history.record(edit db, tx, "Changed {summary(saved)} to {summary(edited)}.")
  }

  Details(edited)
}

// Removing a package is how a loss could be hidden, so the log keeps it along with the reason.
export mutation remove(
  staff: Staff,
  edit db: State,
  edit tx: Tx,
  seen: Seen<Listed>,
  reason: Reason,
) {
  access.check_unlocked(db)
  id = seen.value.id
  saved = access.package(db, staff, id)
  seen.check_unchanged(Listed { id, details: Details(saved) })
  db.packages.remove(id)
  history.record(edit db, tx, "Removed {summary(saved)}. Reason: {reason}")
}

pub fn tidied(db: State, details: Details) -> Package {
  Package {
    label: labels.tidy(details.label),
    shelf: shelves.named(db, details.shelf),
    case_number: unicode.trim(details.case_number),
    description: unicode.trim(details.description),
  }
}

fn check_label_is_free(staff: Staff, db: State, label: Str) {
  if access.id_of_label(db, staff, label) is not none {
    fail calls.invalid("{label} is already in the register.", field: "label")
  }
}

fn summary(saved: Package) -> Text {
  about = [saved.description[..], saved.case_number[..]].filter(part => not part.is_empty())
  in_brackets = if about.is_empty() { "" } else { " ({about.join(", ")})" }
  "{saved.label}{in_brackets} on {saved.shelf}"
}
