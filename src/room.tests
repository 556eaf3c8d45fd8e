// The evidence room in which most scenes take place, and the helpers that they share.
import calls { Seen }
import server/scenarios { TestClient }
import ../share/categories { Category }
import ./account { signed_in }
import ./assigning
import ./checking
import ./counting
import ./ending
import ./history
import ./importing
import ./inventories
import ./near_match { Placed }
import ./overview
import ./people { invited }
import ./register { Details, Listed }
import ./results { Results }

// ## The room

pub const register_text = """
  EV-1100,A-1,Folding knife,CR-7
  EV-2200,A-1,Wallet,CR-7
  EV-3312,A-1,Phone,CR-8
  EV-4400,A-1,Ring,CR-9
  EV-5500,B-1,Laptop,CR-9
  EV-6600,B-1,Ledger,CR-10
  EV-7700,Vault,Revolver,CR-11
  """

pub type Counter { pub client: TestClient, pub id: Text }

// Dana is a supervisor, and Ann, Bo and Cy are counters.
pub data Room { admin: TestClient, dana: TestClient, ann: Counter, bo: Counter, cy: Counter }

pub fn counter(name: Str) -> Counter {
  (client, id) = invited(name)
  Counter { client, id }
}

// Seven packages on three shelves, and no inventory yet.
pub fn stocked_room(register: Str = register_text) -> Room {
  admin = signed_in("admin")
  _ = admin.send(Server.importing.add_all(register))
  (ann, bo, cy) = (counter("ann"), counter("bo"), counter("cy"))
  Room { admin, dana: invited("dana", :supervisor).0, ann, bo, cy }
}

// The same, with inventory 1 open.
pub fn open_room(register: Str = register_text) -> Room {
  room = stocked_room(register)
  _ = room.admin.send(Server.inventories.start("Spring"))
  room
}

// ## Steps

// Types labels, which are separated by spaces, on a shelf that they've been given, and hands it in.
pub fn Counter.hand_in(self, shelf: Str, labels: Str, remarks: Str = "") {
  inventory = @client.send(Server.counting.my_shelves())[0].inventory
  for label in labels.words() {
    @client.send(Server.counting.add_label(inventory, shelf, label))
  }

  typed = @client.send(Server.counting.my_labels(inventory, shelf)) else panic("it's handed in")
  @client.send(Server.counting.hand_in(inventory, shelf, Seen.of(typed), remarks))
}

// Has a counter make the next count of a shelf in inventory 1.
pub fn Room.count(self, counter: Counter, shelf: Str, labels: Str, remarks: Str = "") {
  shelves = @admin.send(Server.overview.of(1)).shelves
  earlier = (shelves.first_where(it => it.name == shelf) else panic("no such shelf")).turns.size
  @admin.send(Server.assigning.assign(1, shelf, earlier + 1, counter.id))
  counter.hand_in(shelf, labels, remarks)
}

// Dana answers from a screen that's up to date.
pub fn check(room: Room, label: Str, is_there: Bool, shelf: Str = "A-1") {
  turns = room.dana.send(Server.overview.of(1)).shelves.first_where(it => it.name == shelf)?.turns
  turn = (turns else []).count(it => it.is_handed_in)
  room.dana.send(Server.checking.answer(1, shelf, label, Seen.of(turn), is_there))
}

pub fn close_now(supervisor: TestClient, inventory: Int = 1) {
  revision = supervisor.send(Server.overview.of(inventory)).revision
  supervisor.send(Server.ending.close(inventory, Seen.of(revision), ""))
}

// ## Reading back

pub fn results_in(room: Room) -> Results { room.dana.send(Server.results.of(1)) }

pub fn result_of(room: Room, label: Str, inventory: Int = 1) -> (Category, Text) {
  packages = room.admin.send(Server.results.of(inventory)).packages
  found = packages.first_where(it => it.label == label) else panic("it has no result")
  (found.category, copy found.explanation)
}

pub fn category_of(room: Room, label: Str) -> Category { result_of(room, label).0 }

// The log's entries that contain `about`, from first to last, as in "dana: Closed “Spring”.".
pub fn log_of(supervisor: TestClient, about: Str = "") -> List<Text> {
  entries = supervisor.send(Server.history.list(none)).entries.reversed()
  entries.filter(it => it.text.contains(about)).map(it => "{it.person}: {it.text}")
}

pub fn details(label: Str, shelf: Str) -> Details {
  Details { label, shelf, case_number: "", description: "" }
}

pub fn listing_of(supervisor: TestClient, label: Str) -> Listed {
  packages = supervisor.send(Server.register.list())
  copy (packages.first_where(it => it.details.label == label) else panic("it isn't registered"))
}

// ## Rooms that have been counted

// The near match for EV-3312 in `counted_room`.
pub const odd_phone = Placed { label: "EV-3321", shelf: "A-1" }

// Every shelf has had one count. The wallet is on B-1, the phone's label is mistyped, the ring is
// gone, and two labels are unknown.
pub fn counted_room() -> Room {
  room = open_room()
  room.count(room.ann, "A-1", "EV-1100 EV-3321", remarks: "The knife's seal is torn.")
  room.count(room.bo, "B-1", "EV-5500 EV-6600 EV-2200 OLD-98 OLD-99")
  room.count(room.ann, "Vault", "EV-7700")
  room
}

// EV-1021 to EV-1026 are on A-1, where Ann has handed in one label, which is near all six.
pub fn room_with_one_label() -> Room {
  room = open_room([6, 5, 4, 3, 2, 1].map(last => "EV-102{last},A-1").join("\n"))
  room.count(room.ann, "A-1", "EV-1029")
  room
}

// Cy has handed in `on_b` for B-1, Ann has counted A-1, and Bo has recounted it.
pub fn recounted_room(by_ann: Str, by_bo: Str?, on_b: Str = "EV-3306", also: Str = "") -> Room {
  room = open_room("EV-1023,A-1\nEV-5570,A-1,Wallet,CR-7\nEV-8841,A-1\nEV-3306,B-1,Laptop\n{also}")
  room.count(room.cy, "B-1", on_b)
  room.count(room.ann, "A-1", by_ann)
  if by_bo is some(labels) { room.count(room.bo, "A-1", labels) }
  room
}

// Bo has overlooked EV-5570.
pub fn overlooked() -> Room { recounted_room("EV-1023 EV-5570", "EV-1023 EV-8841") }

// Bo has typed EV-1029, which is near both EV-1023, which Ann typed, and EV-1024, which nobody did.
pub fn slip_in_recount() -> Room {
  recounted_room("EV-1023 EV-5570 EV-8841", "EV-1029 EV-5570 EV-8841", also: "EV-1024,A-1")
}

// Ann has typed B-1's package and an unknown label on A-1, and nobody else has either.
pub fn two_strays() -> Room {
  recounted_room("EV-1023 EV-5570 EV-8841 EV-3306 ZZ-77", "EV-1023 EV-5570 EV-8841", on_b: "")
}

// Cy has handed in `on_c` for C-1. So far EV-5570 is found on B-1, and EV-8841 on C-1.
pub fn misplaced_room(on_c: Str = "EV-7002 EV-8841", also: Str = "") -> Room {
  room =
    open_room("EV-8841,A-1\nEV-5570,A-1,Wallet,CR-7\nEV-1023,A-1\nEV-3306,B-1\nEV-7002,C-1\n{also}")
  room.count(room.ann, "A-1", "EV-1023")
  room.count(room.bo, "B-1", "EV-3306 EV-5570")
  room.count(room.cy, "C-1", on_c)
  room
}
