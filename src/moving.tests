import calls { Edit, Seen }
import tasks
import test_tabs { BrowserTab, css, wait }
import server/scenarios { TestClient, kill, start }
import ./assigning
import ./ending
import ./inventories
import ./main { play }
import ./register { Details, Listed }
import ./room { Room, close_now, details, listing_of, log_of, misplaced_room, recounted_room }
import ./checking
import ./results

with scenarios

// Dana has closed Spring, which found EV-5570 on B-1, and `on_c` on C-1.
fn closed(on_c: Str = "EV-7002 EV-8841", also: Str = "") -> Room {
  room = misplaced_room(on_c, also)
  close_now(room.dana)
  room
}

fn change(supervisor: TestClient, label: Str, make_edit: fn(edit Details)) {
  saved = listing_of(supervisor, label)
  var edited = copy saved.details
  make_edit(edit edited)
  _ = supervisor.send(Server.register.update(saved.id, Edit.of(saved.details, edited)))
}

fn reshelve(supervisor: TestClient, label: Str, shelf: ShelfName) {
  change(supervisor, label, it => { it.shelf = shelf })
}

fn remove(supervisor: TestClient, label: Str) {
  supervisor.send(Server.register.remove(Seen.of(listing_of(supervisor, label)), "Released"))
}

fn obstacles(room: Room) -> List<Text> {
  room.dana.send(Server.moving.list(1)).map(it => "{it.label}: {it.obstacle else "none"}")
}

fn move(room: Room, labels: Str) -> Int {
  room.dana.send(Server.moving.move_all(1, labels.words().list().map(it => Label(it))))
}

// The whole register, with its ids.
fn packages(room: Room) -> List<Listed> { room.dana.send(Server.register.list()) }

fn shelf_of(room: Room, label: Str) -> Text { listing_of(room.dana, label).details.shelf }

// What's been logged since the last inventory was closed, from first to last.
fn since_closing(room: Room) -> List<Text> {
  log = log_of(room.dana)
  closing = log.find_last_where(entry => entry.contains(": Closed")) else panic("none is closed")
  log[closing + 1..]
}

const both_moves: List<Text> = [
  "dana: Moved EV-5570 from A-1 to B-1, where “Spring” found it.",
  "dana: Moved EV-8841 from A-1 to C-1, where “Spring” found it.",
]

// ## The list

test "the list has the misplaced packages, with the report's shelf and where each was found"
    with test_tabs {
  play(() => {
    tab = open_list(closed(on_c: "EV-7002 EV-8841 EV-5570"))
    expect tab.texts(css("dialog td")) == [
      "EV-5570 Wallet",
      "A-1",
      "B-1 and C-1 It was found on several shelves.",
      "EV-8841",
      "A-1",
      "C-1",
    ]
  })
}

test "the list is in label order, and has no package with another result" {
  play(() => {
    room = closed("EV-10 EV-9 EV-1023 EV-8842 ZZ-77", also: "EV-10,A-1\nEV-9,B-1")
    expect obstacles(room) == ["EV-9: none", "EV-10: none", "EV-5570: none"]
  })
}

test "the list says what has become of a package since the report" {
  play(() => {
    room = closed()
    reshelve(room.dana, "EV-8841", "B-1")
    reshelve(room.dana, "EV-5570", "B-1")
    expect obstacles(room) == [
      "EV-5570: It's already registered on B-1.",
      "EV-8841: It's no longer registered on A-1, but on B-1.",
    ]
    expect room.dana.send(Server.moving.list(1)).all(it => it.shelf == "A-1")

    change(room.dana, "EV-5570", it => { it.label = "EV-5571" })
    remove(room.dana, "EV-8841")
    room.dana.send(Server.register.add(details("EV-8841", "A-1")))
    expect obstacles(room) == ["EV-5570: It's no longer registered.", "EV-8841: none"]
    expect room.dana.send(Server.moving.list(1))[0].description == "Wallet"
  })
}

test "a package that was found on two shelves may already be registered on either" {
  play(() => {
    (room, shelf) = (closed(on_c: "EV-5570"), each("B-1", "C-1"))
    reshelve(room.dana, "EV-5570", shelf)
    expect obstacles(room) == ["EV-5570: It's already registered on {shelf}."]
  })
}

test "the list goes by checks" {
  play(() => {
    room = recounted_room("EV-1023 EV-3306", "EV-1023 EV-5570", on_b: "EV-8841")
    room.count(room.bo, "B-1", "EV-8841")
    room.dana.send(Server.checking.answer(1, "A-1", "EV-3306", Seen.of(2), true))
    close_now(room.dana)
    expect room.dana.send(Server.moving.list(1)).map(it => "{it.label} {it.found_on}")
      == ["EV-3306 A-1", "EV-8841 B-1"]
  })
}

// ## Moving

test "moving changes only the shelves, logs each package once, and leaves the report" {
  play(() => {
    room = closed()
    var expected = packages(room)
    for edit it in expected {
      if it.details.label == "EV-5570" { it.details.shelf = "B-1" }
      if it.details.label == "EV-8841" { it.details.shelf = "C-1" }
    }

    report = room.dana.send(Server.results.of(1))
    expect move(room, "EV-5570 EV-8841 EV-5570") == 2
    expect packages(room) == expected and since_closing(room) == both_moves
    expect room.dana.send(Server.results.of(1)) == report
  })
}

test "a package that isn't ticked stays, and can be moved after a restart" {
  play(() => {
    room = closed()
    expect move(room, "EV-8841") == 1 and shelf_of(room, "EV-5570") == "A-1"
    kill()
    start([])
    expect obstacles(room) == ["EV-5570: none", "EV-8841: It's already registered on C-1."]
    expect move(room, "EV-5570") == 1 and since_closing(room) == both_moves.reversed()
  })
}

test "a move keeps an edit that was made after closing" {
  play(() => {
    room = closed()
    change(room.dana, "EV-5570", it => { it.description = "Brown wallet" })
    remove(room.dana, "EV-8841")
    expect obstacles(room) == ["EV-5570: none", "EV-8841: It's no longer registered."]
    expect room.dana.send(Server.moving.list(1))[0].description == "Brown wallet"
    expect move(room, "EV-5570") == 1
    expect listing_of(room.dana, "EV-5570").details == Details {
      label: "EV-5570",
      shelf: "B-1",
      case_number: "CR-7",
      description: "Brown wallet",
    }
  })
}

test "nothing moves if any ticked package can't, and each of those is named" {
  play(() => {
    room = closed(on_c: "EV-8841 EV-5570 EV-1023 EV-4401 ZZ-77", also: "EV-4400,A-1")
    before = packages(room)

    // These are on two shelves, at home, at home and elsewhere, missing, mistyped and unknown.
    for label in ["EV-5570", "EV-3306", "EV-1023", "EV-7002", "EV-4400", "ZZ-77"] {
      expect move(room, "EV-8841 {label}") fails e
        and e.message == "Nothing was moved, since {label} can't be."
    }

    expect move(room, "EV-1023 EV-8841 EV-5570") fails e
      and e.message == "Nothing was moved, since EV-1023 and EV-5570 can't be."
    expect move(room, "") fails e and e.message == "Tick at least one package."
    expect packages(room) == before and since_closing(room) == []
  })
}

test "a counter is refused the list and a move, and a package that's at home can't be moved" {
  play(() => {
    room = closed()
    ann = room.ann.client
    expect ann.post_call(Server.moving.list(1)).status() == 403
    expect ann.post_call(Server.moving.move_all(1, ["EV-5570"])).status() == 403
    expect move(room, "EV-1023") fails e
      and e.message == "Nothing was moved, since EV-1023 can't be."
    expect since_closing(room) == []
  })
}

test "a package can't go to a shelf that's been removed, until it's added again" {
  play(() => {
    room = closed()
    remove(room.dana, "EV-7002")
    room.dana.send(Server.shelves.remove("C-1"))
    expect obstacles(room) == ["EV-5570: none", "EV-8841: Shelf C-1 has been removed."]
    expect move(room, "EV-8841") fails e
      and e.message == "Nothing was moved, since EV-8841 can't be."

    name = each("C-1", "c-1", "C\u{2013}1")
    room.dana.send(Server.shelves.add(name))
    expect move(room, "EV-8841") == 1 and shelf_of(room, "EV-8841") == name
    expect obstacles(room)[1] == "EV-8841: It's already registered on {name}."
  })
}

test "of two supervisors who move a package at once, one is refused and moves nothing" {
  set_time_limit(5m)
  play(() => {
    room = closed()
    replies = simulate(only: [], () => tasks.map_index(2, i => if i == 0 {
      room.dana.post_call(Server.moving.move_all(1, ["EV-5570", "EV-8841"]))
    } else {
      room.admin.post_call(Server.moving.move_all(1, ["EV-8841"]))
    }))

    expect replies.map(reply => reply.status()).sorted() == [200, 400]
    expect shelf_of(room, "EV-8841") == "C-1"
    if replies[0].status() == 200 {
      expect shelf_of(room, "EV-5570") == "B-1" and since_closing(room) == both_moves
    } else {
      expect shelf_of(room, "EV-5570") == "A-1" and since_closing(room).size == 1
    }
  })
}

test "all the packages move or none, even if the server crashes or its disk fails" {
  set_time_limit(5m)
  play(() => {
    room = closed()
    same_call = room.dana.with_header("idempotency-key", "both")
    moving_both = Server.moving.move_all(1, ["EV-5570", "EV-8841"])
    _ = simulate(() => same_call.post_call(moving_both))
    expect (shelf_of(room, "EV-5570"), shelf_of(room, "EV-8841"), since_closing(room).size) is (
      "A-1",
      "A-1",
      0,
    ) | ("B-1", "C-1", 2)
    expect same_call.send(moving_both) == 2 and since_closing(room) == both_moves
  })
}

// ## Ticking

const tick_all = "Tick all that can be moved"

fn open_list(room: Room) -> BrowserTab {
  tab = room.dana.open_tab("/inventories/1")
  tab.click("Update the register")
  tab
}

test "nothing is ticked at first, and ticking all moves them all" with test_tabs {
  play(() => {
    room = closed()
    tab = open_list(room)
    expect tab.texts(css("dialog td")) == ["EV-5570 Wallet", "A-1", "B-1", "EV-8841", "A-1", "C-1"]
    expect tab.has_text(css("dialog"), "2 packages were misplaced.")
    expect tab.count(css("dialog :checked")) == 0 and tab.is_disabled("Move 0 packages")
    tab.click(tick_all)
    tab.click(tick_all)
    expect tab.count(css("dialog :checked")) == 0
    tab.click(tick_all)
    expect tab.count(css("dialog :checked")) == 3
    tab.click("Move 2 packages")
    expect tab.is_visible("Moved 2 packages.") and since_closing(room) == both_moves

    tab.click("Update the register")
    expect tab.is_disabled(tick_all) and tab.is_disabled("Move 0 packages")
  })
}

test "only what's ticked is moved, and it can't be ticked again" with test_tabs {
  play(() => {
    room = closed()
    tab = open_list(room)
    tab.click(tick_all)
    tab.click("Move EV-5570")
    expect not tab.is_checked(tick_all)
    tab.click("Move 1 package")
    expect tab.is_visible("Moved 1 package.") and since_closing(room) == both_moves[1..]

    tab.click("Update the register")
    expect tab.is_visible("It's already registered on C-1.") and tab.is_disabled("Move EV-8841")
    expect not tab.is_disabled("Move EV-5570") and tab.count(css("dialog :checked")) == 0
  })
}

test "ticking all leaves out a package that was found on two shelves" with test_tabs {
  play(() => {
    room = closed(on_c: "EV-7002 EV-8841 EV-5570")
    tab = open_list(room)
    tab.click(tick_all)
    expect tab.is_disabled("Move EV-5570") and not tab.is_checked("Move EV-5570")
    tab.click("Move 1 package")
    expect since_closing(room) == both_moves[1..] and shelf_of(room, "EV-5570") == "A-1"
  })
}

test "ticking all includes the rows that are out of view" with test_tabs {
  play(() => {
    many = List.filled_by(60, i => "X-{i}")
    room = closed(many.join(" "), also: many.map(label => "{label},A-1").join("\n"))
    tab = open_list(room)
    tab.click(tick_all)
    tab.click("Move 61 packages")
    expect tab.is_visible("Moved 61 packages.") and shelf_of(room, "X-59") == "C-1"
  })
}

test "a ticked package that someone else edits stops the move, until its tick is cleared"
    with test_tabs {
  play(() => {
    room = closed()
    tab = open_list(room)
    tab.click(tick_all)
    reshelve(room.admin, "EV-8841", "B-1")
    wait(5s)
    expect tab.is_visible("It's no longer registered on A-1, but on B-1.")
    tab.click("Move 2 packages")
    expect tab.is_visible("Nothing was moved, since EV-8841 can't be.")
    expect shelf_of(room, "EV-5570") == "A-1"
    expect since_closing(room) == ["Admin: Changed EV-8841 on A-1 to EV-8841 on B-1."]

    tab.click("Move EV-8841")
    expect tab.is_disabled("Move EV-8841")
    tab.click("Move 1 package")
    expect since_closing(room)[1..] == both_moves[..1]
  })
}

test "the list says that the register is locked while a later inventory is open" with test_tabs {
  play(() => {
    room = closed()
    _ = room.dana.send(Server.inventories.start("Autumn"))
    tab = open_list(room)
    tab.click(tick_all)
    expect tab.has_text(css("dialog"), "The register is locked")
    expect tab.is_disabled("Move 2 packages")
  })
}

// ## Which inventory has the button

fn has_button(room: Room, inventory: Int) -> Bool {
  tab = room.dana.open_tab("/inventories/{inventory}")
  is_there = tab.is_visible("Update the register")
  tab.close()
  is_there
}

// Starts inventory 2, in which Ann finds every package on its registered shelf.
fn count_autumn(room: Room) {
  _ = room.dana.send(Server.inventories.start("Autumn"))
  room.dana.send(Server.assigning.share_out(2, [copy room.ann.id]))
  room.ann.hand_in("A-1", "EV-1023 EV-5570 EV-8841")
  room.ann.hand_in("B-1", "EV-3306")
  room.ann.hand_in("C-1", "EV-7002")
}

const not_last_closed = "Only the most recently closed inventory can update the register."

test "an inventory that's open or abandoned can't update the register" with test_tabs {
  play(() => {
    room = misplaced_room()
    if each(true, false) { room.dana.send(Server.ending.abandon(1, "Out of time")) }
    expect not has_button(room, 1)
    expect obstacles(room) fails e and e.message == not_last_closed
    expect move(room, "EV-5570") fails e and e.kind is :invalid
  })
}

test "the button stays through a later inventory that's abandoned" with test_tabs {
  play(() => {
    room = closed()
    count_autumn(room)
    expect has_button(room, 1) and not has_button(room, 2)
    expect move(room, "EV-5570") fails e and e.message.starts_with("The register is locked")
    room.dana.send(Server.ending.abandon(2, "Out of time"))
    expect move(room, "EV-5570 EV-8841") == 2
    expect has_button(room, 1) and not has_button(room, 2)
  })
}

test "the button goes once a later inventory is closed" with test_tabs {
  play(() => {
    room = closed()
    count_autumn(room)
    close_now(room.dana, inventory: 2)
    expect not has_button(room, 1) and not has_button(room, 2)
    expect obstacles(room) fails e and e.message == not_last_closed
    expect move(room, "EV-5570") fails e and e.message == not_last_closed
  })
}
