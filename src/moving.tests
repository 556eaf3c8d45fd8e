import calls { Edit, Seen }
import test_tabs { css }
import server/scenarios { TestClient }
import ./assigning
import ./ending { close_now }
import ./inventories
import ./main { play }
import ./overview
import ./register { Details, details }
import ./room { Trial, astray, trial }
import ./checking

with scenarios

// Dana has closed Spring, which found EV-5570 on B-1, and `on_c` on C-1.
fn closed(on_c: Str = "EV-7002 EV-8841", also: Str = "") -> Trial {
  scene = astray(on_c, also)
  close_now(scene.dana)
  scene
}

fn change(supervisor: TestClient, label: Str, make_edit: fn(edit Details)) {
  saved = register.listed(supervisor, label)
  var edited = copy saved.details
  make_edit(edit edited)
  _ = supervisor.send(Server.register.update(saved.id, Edit.of(saved.details, edited)))
}

fn reshelve(supervisor: TestClient, label: Str, shelf: ShelfName) {
  change(supervisor, label, it => { it.shelf = shelf })
}

fn remove(supervisor: TestClient, label: Str) {
  supervisor.send(Server.register.remove(Seen.of(register.listed(supervisor, label)), "Released"))
}

fn obstacles(scene: Trial) -> List<Text> {
  scene.dana.send(Server.moving.list(1)).map(it => "{it.label}: {it.obstacle else "none"}")
}

// ## The list

test "the list has the misplaced packages, with the report's shelf and where each was found"
    with test_tabs {
  play(() => {
    tab = closed(on_c: "EV-7002 EV-8841 EV-5570").dana.open_tab("/inventories/1")
    tab.click("Update the register")
    expect tab.texts(css("dialog td")) == [
      "EV-5570 Wallet",
      "A-1",
      "B-1 and C-1 It was found on several shelves.",
      "EV-8841",
      "A-1",
      "C-1",
    ]
  })
}

test "the list is in label order, and has no package with another result" {
  play(() => {
    scene = closed("EV-10 EV-9 EV-1023 EV-8842 ZZ-77", also: "EV-10,A-1\nEV-9,B-1")
    expect obstacles(scene) == ["EV-9: none", "EV-10: none", "EV-5570: none"]
  })
}

test "the list says what has become of a package since the report" {
  play(() => {
    scene = closed()
    reshelve(scene.dana, "EV-8841", "B-1")
    reshelve(scene.dana, "EV-5570", "B-1")
    expect obstacles(scene) == [
      "EV-5570: It's already registered on B-1.",
      "EV-8841: It's no longer registered on A-1, but on B-1.",
    ]
    expect scene.dana.send(Server.moving.list(1)).all(it => it.shelf == "A-1")

    change(scene.dana, "EV-5570", it => { it.label = "EV-5571" })
    remove(scene.dana, "EV-8841")
    scene.dana.send(Server.register.add(details("EV-8841", "A-1")))
    expect obstacles(scene) == ["EV-5570: It's no longer registered.", "EV-8841: none"]
    expect scene.dana.send(Server.moving.list(1))[0].description == "Wallet"
  })
}

test "a package that was found on two shelves may already be registered on either" {
  play(() => {
    (scene, shelf) = (closed(on_c: "EV-5570"), each("B-1", "C-1"))
    reshelve(scene.dana, "EV-5570", shelf)
    expect obstacles(scene) == ["EV-5570: It's already registered on {shelf}."]
  })
}

test "the list goes by checks" {
  play(() => {
    scene = trial("EV-1023 EV-3306", "EV-1023 EV-5570", on_b: "EV-8841")
    scene.room.count(scene.room.bo, "B-1", "EV-8841")
    scene.dana.send(Server.checking.answer(1, "A-1", "EV-3306", Seen.of(2), true))
    close_now(scene.dana)
    expect scene.dana.send(Server.moving.list(1)).map(it => "{it.label} {it.found_on}")
      == ["EV-3306 A-1", "EV-8841 B-1"]
  })
}

// ## Which inventory has the button

fn has_button(scene: Trial, inventory: Int) -> Bool {
  tab = scene.dana.open_tab("/inventories/{inventory}")
  is_there = tab.is_visible("Update the register")
  tab.close()
  is_there
}

// Starts inventory 2, in which Ann finds every package on its registered shelf.
fn count_autumn(scene: Trial) {
  _ = scene.dana.send(Server.inventories.start("Autumn"))
  scene.dana.send(Server.assigning.share_out(2, [copy scene.room.ann.id]))
  scene.room.ann.hand_in("A-1", "EV-1023 EV-5570 EV-8841")
  scene.room.ann.hand_in("B-1", "EV-3306")
  scene.room.ann.hand_in("C-1", "EV-7002")
}

const not_last_closed = "Only the most recently closed inventory can update the register."

test "an inventory that's open or abandoned can't update the register" with test_tabs {
  play(() => {
    scene = astray()
    if each(true, false) { scene.dana.send(Server.ending.abandon(1, "Out of time")) }
    expect not has_button(scene, 1)
    expect obstacles(scene) fails e and e.message == not_last_closed
  })
}

test "the button stays through a later inventory that's abandoned" with test_tabs {
  play(() => {
    scene = closed()
    count_autumn(scene)
    expect has_button(scene, 1) and not has_button(scene, 2)
    scene.dana.send(Server.ending.abandon(2, "Out of time"))
    expect has_button(scene, 1) and not has_button(scene, 2)
  })
}

test "the button goes once a later inventory is closed" with test_tabs {
  play(() => {
    scene = closed()
    count_autumn(scene)
    close_now(scene.dana, inventory: 2)
    expect not has_button(scene, 1) and not has_button(scene, 2)
    expect obstacles(scene) fails e and e.message == not_last_closed
  })
}
