import calls { Edit, Seen }
import tasks
import test_tabs { BrowserTab, css, wait }
import server/scenarios { TestClient, kill, start }
import ./assigning
import ./ending { close_now }
import ./inventories
import ./main { play }
import ./register { Details, Listed, details }
import ./room { Trial, astray, trial }
import ./checking
import ./results

with scenarios

// Dana has closed Spring, which found EV-5570 on B-1, and `on_c` on C-1.
fn closed(on_c: Str = "EV-7002 EV-8841", also: Str = "") -> Trial {
  scene = astray(on_c, also)
  close_now(scene.dana)
  scene
}

fn change(supervisor: TestClient, label: Str, make_edit: fn(edit Details)) {
  saved = register.listed(supervisor, label)
  var edited = copy saved.details
  make_edit(edit edited)
  _ = supervisor.send(Server.register.update(saved.id, Edit.of(saved.details, edited)))
}

fn reshelve(supervisor: TestClient, label: Str, shelf: ShelfName) {
  change(supervisor, label, it => { it.shelf = shelf })
}

fn remove(supervisor: TestClient, label: Str) {
  supervisor.send(Server.register.remove(Seen.of(register.listed(supervisor, label)), "Released"))
}

fn obstacles(scene: Trial) -> List<Text> {
  scene.dana.send(Server.moving.list(1)).map(it => "{it.label}: {it.obstacle else "none"}")
}

fn move(scene: Trial, labels: Str) -> Int {
  scene.dana.send(Server.moving.move_all(1, labels.words().list().map(it => Label(it))))
}

// The whole register, with its ids.
fn packages(scene: Trial) -> List<Listed> { scene.dana.send(Server.register.list()) }

fn shelf_of(scene: Trial, label: Str) -> Text { register.listed(scene.dana, label).details.shelf }

// What's been logged since the last inventory was closed, from first to last.
fn logged(scene: Trial) -> List<Text> {
  entries = scene.dana.send(Server.history.list(none)).entries
  closing = entries.find_where(it => it.text.starts_with("Closed")) else panic("none is closed")
  entries[..closing].reversed().map(it => "{it.person}: {it.text}")
}

const both_moves: List<Text> = [
  "dana: Moved EV-5570 from A-1 to B-1, where “Spring” found it.",
  "dana: Moved EV-8841 from A-1 to C-1, where “Spring” found it.",
]

// ## The list

test "the list has the misplaced packages, with the report's shelf and where each was found"
    with test_tabs {
  play(() => {
    tab = open_list(closed(on_c: "EV-7002 EV-8841 EV-5570"))
    expect tab.texts(css("dialog td")) == [
      "EV-5570 Wallet",
      "A-1",
      "B-1 and C-1 It was found on several shelves.",
      "EV-8841",
      "A-1",
      "C-1",
    ]
  })
}

test "the list is in label order, and has no package with another result" {
  play(() => {
    scene = closed("EV-10 EV-9 EV-1023 EV-8842 ZZ-77", also: "EV-10,A-1\nEV-9,B-1")
    expect obstacles(scene) == ["EV-9: none", "EV-10: none", "EV-5570: none"]
  })
}

test "the list says what has become of a package since the report" {
  play(() => {
    scene = closed()
    reshelve(scene.dana, "EV-8841", "B-1")
    reshelve(scene.dana, "EV-5570", "B-1")
    expect obstacles(scene) == [
      "EV-5570: It's already registered on B-1.",
      "EV-8841: It's no longer registered on A-1, but on B-1.",
    ]
    expect scene.dana.send(Server.moving.list(1)).all(it => it.shelf == "A-1")

    change(scene.dana, "EV-5570", it => { it.label = "EV-5571" })
    remove(scene.dana, "EV-8841")
    scene.dana.send(Server.register.add(details("EV-8841", "A-1")))
    expect obstacles(scene) == ["EV-5570: It's no longer registered.", "EV-8841: none"]
    expect scene.dana.send(Server.moving.list(1))[0].description == "Wallet"
  })
}

test "a package that was found on two shelves may already be registered on either" {
  play(() => {
    (scene, shelf) = (closed(on_c: "EV-5570"), each("B-1", "C-1"))
    reshelve(scene.dana, "EV-5570", shelf)
    expect obstacles(scene) == ["EV-5570: It's already registered on {shelf}."]
  })
}

test "the list goes by checks" {
  play(() => {
    scene = trial("EV-1023 EV-3306", "EV-1023 EV-5570", on_b: "EV-8841")
    scene.room.count(scene.room.bo, "B-1", "EV-8841")
    scene.dana.send(Server.checking.answer(1, "A-1", "EV-3306", Seen.of(2), true))
    close_now(scene.dana)
    expect scene.dana.send(Server.moving.list(1)).map(it => "{it.label} {it.found_on}")
      == ["EV-3306 A-1", "EV-8841 B-1"]
  })
}

// ## Moving

test "moving changes only the shelves, logs each package once, and leaves the report" {
  play(() => {
    scene = closed()
    var expected = packages(scene)
    for edit it in expected {
      if it.details.label == "EV-5570" { it.details.shelf = "B-1" }
      if it.details.label == "EV-8841" { it.details.shelf = "C-1" }
    }

    report = scene.dana.send(Server.results.of(1))
    expect move(scene, "EV-5570 EV-8841 EV-5570") == 2
    expect packages(scene) == expected and logged(scene) == both_moves
    expect scene.dana.send(Server.results.of(1)) == report
  })
}

test "a package that isn't ticked stays, and can be moved after a restart" {
  play(() => {
    scene = closed()
    expect move(scene, "EV-8841") == 1 and shelf_of(scene, "EV-5570") == "A-1"
    kill()
    start([])
    expect obstacles(scene) == ["EV-5570: none", "EV-8841: It's already registered on C-1."]
    expect move(scene, "EV-5570") == 1 and logged(scene) == both_moves.reversed()
  })
}

test "a move keeps an edit that was made after closing" {
  play(() => {
    scene = closed()
    change(scene.dana, "EV-5570", it => { it.description = "Brown wallet" })
    remove(scene.dana, "EV-8841")
    expect obstacles(scene) == ["EV-5570: none", "EV-8841: It's no longer registered."]
    expect scene.dana.send(Server.moving.list(1))[0].description == "Brown wallet"
    expect move(scene, "EV-5570") == 1
    expect register.listed(scene.dana, "EV-5570").details == Details {
      label: "EV-5570",
      shelf: "B-1",
      case_number: "CR-7",
      description: "Brown wallet",
    }
  })
}

test "nothing moves if any ticked package can't, and each of those is named" {
  play(() => {
    scene = closed(on_c: "EV-8841 EV-5570 EV-1023 EV-4401 ZZ-77", also: "EV-4400,A-1")
    before = packages(scene)

    // These are on two shelves, at home, at home and elsewhere, missing, mistyped and unknown.
    for label in ["EV-5570", "EV-3306", "EV-1023", "EV-7002", "EV-4400", "ZZ-77"] {
      expect move(scene, "EV-8841 {label}") fails e
        and e.message == "Nothing was moved, since {label} can't be."
    }

    expect move(scene, "EV-1023 EV-8841 EV-5570") fails e
      and e.message == "Nothing was moved, since EV-1023 and EV-5570 can't be."
    expect move(scene, "") fails e and e.message == "Tick at least one package."
    expect packages(scene) == before and logged(scene) == []
  })
}

test "a counter is refused the list and a move, and a package that's at home can't be moved" {
  play(() => {
    scene = closed()
    ann = scene.room.ann.client
    expect ann.post_call(Server.moving.list(1)).status() == 403
    expect ann.post_call(Server.moving.move_all(1, ["EV-5570"])).status() == 403
    expect move(scene, "EV-1023") fails e
      and e.message == "Nothing was moved, since EV-1023 can't be."
    expect logged(scene) == []
  })
}

test "a package can't go to a shelf that's been removed, until it's added again" {
  play(() => {
    scene = closed()
    remove(scene.dana, "EV-7002")
    scene.dana.send(Server.shelves.remove("C-1"))
    expect obstacles(scene) == ["EV-5570: none", "EV-8841: Shelf C-1 has been removed."]
    expect move(scene, "EV-8841") fails e
      and e.message == "Nothing was moved, since EV-8841 can't be."

    name = each("C-1", "c-1", "C\u{2013}1")
    scene.dana.send(Server.shelves.add(name))
    expect move(scene, "EV-8841") == 1 and shelf_of(scene, "EV-8841") == name
    expect obstacles(scene)[1] == "EV-8841: It's already registered on {name}."
  })
}

test "of two supervisors who move a package at once, one is refused and moves nothing" {
  set_time_limit(5m)
  play(() => {
    scene = closed()
    replies = simulate(only: [], () => tasks.map_index(2, i => if i == 0 {
      scene.dana.post_call(Server.moving.move_all(1, ["EV-5570", "EV-8841"]))
    } else {
      scene.room.admin.post_call(Server.moving.move_all(1, ["EV-8841"]))
    }))

    expect replies.map(reply => reply.status()).sorted() == [200, 400]
    expect shelf_of(scene, "EV-8841") == "C-1"
    if replies[0].status() == 200 {
      expect shelf_of(scene, "EV-5570") == "B-1" and logged(scene) == both_moves
    } else {
      expect shelf_of(scene, "EV-5570") == "A-1" and logged(scene).size == 1
    }
  })
}

test "all the packages move or none, even if the server crashes or its disk fails" {
  set_time_limit(5m)
  play(() => {
    scene = closed()
    same_call = scene.dana.with_header("idempotency-key", "both")
    moving_both = Server.moving.move_all(1, ["EV-5570", "EV-8841"])
    _ = simulate(() => same_call.post_call(moving_both))
    expect (shelf_of(scene, "EV-5570"), shelf_of(scene, "EV-8841"), logged(scene).size) is (
      "A-1",
      "A-1",
      0,
    ) | ("B-1", "C-1", 2)
    expect same_call.send(moving_both) == 2 and logged(scene) == both_moves
  })
}

// ## Ticking

const tick_all = "Tick all that can be moved"

fn open_list(scene: Trial) -> BrowserTab {
  tab = scene.dana.open_tab("/inventories/1")
  tab.click("Update the register")
  tab
}

test "nothing is ticked at first, and ticking all moves them all" with test_tabs {
  play(() => {
    scene = closed()
    tab = open_list(scene)
    expect tab.texts(css("dialog td")) == ["EV-5570 Wallet", "A-1", "B-1", "EV-8841", "A-1", "C-1"]
    expect tab.has_text(css("dialog"), "2 packages were misplaced.")
    expect tab.count(css("dialog :checked")) == 0 and tab.is_disabled("Move 0 packages")
    tab.click(tick_all)
    tab.click(tick_all)
    expect tab.count(css("dialog :checked")) == 0
    tab.click(tick_all)
    expect tab.count(css("dialog :checked")) == 3
    tab.click("Move 2 packages")
    expect tab.is_visible("Moved 2 packages.") and logged(scene) == both_moves

    tab.click("Update the register")
    expect tab.is_disabled(tick_all) and tab.is_disabled("Move 0 packages")
  })
}

test "only what's ticked is moved, and it can't be ticked again" with test_tabs {
  play(() => {
    scene = closed()
    tab = open_list(scene)
    tab.click(tick_all)
    tab.click("Move EV-5570")
    expect not tab.is_checked(tick_all)
    tab.click("Move 1 package")
    expect tab.is_visible("Moved 1 package.") and logged(scene) == both_moves[1..]

    tab.click("Update the register")
    expect tab.is_visible("It's already registered on C-1.") and tab.is_disabled("Move EV-8841")
    expect not tab.is_disabled("Move EV-5570") and tab.count(css("dialog :checked")) == 0
  })
}

test "ticking all leaves out a package that was found on two shelves" with test_tabs {
  play(() => {
    scene = closed(on_c: "EV-7002 EV-8841 EV-5570")
    tab = open_list(scene)
    tab.click(tick_all)
    expect tab.is_disabled("Move EV-5570") and not tab.is_checked("Move EV-5570")
    tab.click("Move 1 package")
    expect logged(scene) == both_moves[1..] and shelf_of(scene, "EV-5570") == "A-1"
  })
}

test "ticking all includes the rows that are out of view" with test_tabs {
  play(() => {
    many = List.filled_by(60, i => "X-{i}")
    scene = closed(many.join(" "), also: many.map(label => "{label},A-1").join("\n"))
    tab = open_list(scene)
    tab.click(tick_all)
    tab.click("Move 61 packages")
    expect tab.is_visible("Moved 61 packages.") and shelf_of(scene, "X-59") == "C-1"
  })
}

test "a ticked package that someone else edits stops the move, until its tick is cleared"
    with test_tabs {
  play(() => {
    scene = closed()
    tab = open_list(scene)
    tab.click(tick_all)
    reshelve(scene.room.admin, "EV-8841", "B-1")
    wait(5s)
    expect tab.is_visible("It's no longer registered on A-1, but on B-1.")
    tab.click("Move 2 packages")
    expect tab.is_visible("Nothing was moved, since EV-8841 can't be.")
    expect shelf_of(scene, "EV-5570") == "A-1"
    expect logged(scene) == ["Admin: Changed EV-8841 on A-1 to EV-8841 on B-1."]

    tab.click("Move EV-8841")
    expect tab.is_disabled("Move EV-8841")
    tab.click("Move 1 package")
    expect logged(scene)[1..] == both_moves[..1]
  })
}

test "the list says that the register is locked while a later inventory is open" with test_tabs {
  play(() => {
    scene = closed()
    _ = scene.dana.send(Server.inventories.start("Autumn"))
    tab = open_list(scene)
    tab.click(tick_all)
    expect tab.has_text(css("dialog"), "The register is locked")
    expect tab.is_disabled("Move 2 packages")
  })
}

// ## Which inventory has the button

fn has_button(scene: Trial, inventory: Int) -> Bool {
  tab = scene.dana.open_tab("/inventories/{inventory}")
  is_there = tab.is_visible("Update the register")
  tab.close()
  is_there
}

// Starts inventory 2, in which Ann finds every package on its registered shelf.
fn count_autumn(scene: Trial) {
  _ = scene.dana.send(Server.inventories.start("Autumn"))
  scene.dana.send(Server.assigning.share_out(2, [copy scene.room.ann.id]))
  scene.room.ann.hand_in("A-1", "EV-1023 EV-5570 EV-8841")
  scene.room.ann.hand_in("B-1", "EV-3306")
  scene.room.ann.hand_in("C-1", "EV-7002")
}

const not_last_closed = "Only the most recently closed inventory can update the register."

test "an inventory that's open or abandoned can't update the register" with test_tabs {
  play(() => {
    scene = astray()
    if each(true, false) { scene.dana.send(Server.ending.abandon(1, "Out of time")) }
    expect not has_button(scene, 1)
    expect obstacles(scene) fails e and e.message == not_last_closed
    expect move(scene, "EV-5570") fails e and e.kind is :invalid
  })
}

test "the button stays through a later inventory that's abandoned" with test_tabs {
  play(() => {
    scene = closed()
    count_autumn(scene)
    expect has_button(scene, 1) and not has_button(scene, 2)
    expect move(scene, "EV-5570") fails e and e.message.starts_with("The register is locked")
    scene.dana.send(Server.ending.abandon(2, "Out of time"))
    expect move(scene, "EV-5570 EV-8841") == 2
    expect has_button(scene, 1) and not has_button(scene, 2)
  })
}

test "the button goes once a later inventory is closed" with test_tabs {
  play(() => {
    scene = closed()
    count_autumn(scene)
    close_now(scene.dana, inventory: 2)
    expect not has_button(scene, 1) and not has_button(scene, 2)
    expect obstacles(scene) fails e and e.message == not_last_closed
    expect move(scene, "EV-5570") fails e and e.message == not_last_closed
  })
}
