// Proofs that a counter is blind. They make one of the counter's calls in two stores, which may
// differ in all that the counter mustn't know. The replies are the same, and the stores still look
// alike afterward, so no series of calls tells them apart. Nothing calls these: `stet prove` shows
// that they're true for every such pair of stores.
import calls { Seen }
import server/backend { Tx, User }
import ../share/labels { Label }
import ../share/names { Remarks }
import ./counting
import ./records { Sheet }
import ./state { State }

// The register, the notes, the checks, the reports, the log and everyone else's sheets could be any
// others. So could the turn of the counter's own sheet, which says whether it's a recount.
spec fn look_alike(a: State, b: State, user: User) -> Bool {
  identical(a.shelves, b.shelves)
    and identical(a.inventories, b.inventories)
    and every inventory: Int, shelf: Text {
      key = (inventory, shelf, user.id)
      identical(without_turn(a.sheets.row(key)), without_turn(b.sheets.row(key)))
    }
}

spec fn without_turn(sheet: Sheet?) -> Sheet? { sheet.map(it => Sheet { ..it, turn: 0 }) }

// A refusal could give something away too.
type Outcome<T, E> = replied(T) | refused(E)

fn outcome<T, E>(call: fn() -> T fails E) -> Outcome<T, E> {
  :replied(call() catch refusal { return :refused(refusal) })
}

pub fn my_shelves_is_blind(a: State, b: State, user: User) -> ProofOnly<Bool> fails nothing {
  claim result

  prove every inventory: Int, shelf: Text {
    if look_alike(a, b, user) {
      identical(
        counting.job_at(user, a, inventory, shelf),
        counting.job_at(user, b, inventory, shelf),
      )
    }
  }

  first = outcome(() => counting.my_shelves(user, a))
  second = outcome(() => counting.my_shelves(user, b))
  proof_only(if look_alike(a, b, user) { identical(first, second) })
}

pub fn my_labels_is_blind(
  a: State,
  b: State,
  user: User,
  inventory: Int,
  shelf: Text,
) -> ProofOnly<Bool> fails nothing {
  claim result

  first = outcome(() => counting.my_labels(user, a, inventory, shelf))
  second = outcome(() => counting.my_labels(user, b, inventory, shelf))
  proof_only(if look_alike(a, b, user) { identical(first, second) })
}

pub fn add_label_is_blind(
  edit a: State,
  edit b: State,
  user: User,
  inventory: Int,
  shelf: Text,
  label: Label,
) -> ProofOnly<Bool> fails nothing {
  claim result

  first = outcome(() => counting.add_label(user, edit a, inventory, shelf, label))
  second = outcome(() => counting.add_label(user, edit b, inventory, shelf, label))
  proof_only(
    if look_alike(old a, old b, user) { identical(first, second) and look_alike(a, b, user) }
  )
}

pub fn remove_label_is_blind(
  edit a: State,
  edit b: State,
  user: User,
  inventory: Int,
  shelf: Text,
  label: Label,
) -> ProofOnly<Bool> fails nothing {
  claim result

  first = outcome(() => counting.remove_label(user, edit a, inventory, shelf, label))
  second = outcome(() => counting.remove_label(user, edit b, inventory, shelf, label))
  proof_only(
    if look_alike(old a, old b, user) { identical(first, second) and look_alike(a, b, user) }
  )
}

pub fn hand_in_is_blind(
  edit a: State,
  edit b: State,
  edit tx: Tx,
  user: User,
  inventory: Int,
  shelf: Text,
  seen: Seen<List<Label>>,
  remarks: Remarks,
) -> ProofOnly<Bool> fails nothing {
  claim result

  first = outcome(() => counting.hand_in(user, edit a, edit tx, inventory, shelf, seen, remarks))
  second = outcome(() => counting.hand_in(user, edit b, edit tx, inventory, shelf, seen, remarks))
  proof_only(
    if look_alike(old a, old b, user) { identical(first, second) and look_alike(a, b, user) }
  )
}
