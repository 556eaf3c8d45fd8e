import tasks
import test_tabs { BrowserTab, css }
import server/scenarios { TestClient, kill, start, wait }
import ./assigning
import ./inventories
import ./main { play }
import ./people
import ./room { Room, open_room, stocked_room }
import ./shelves

with scenarios

fn ann_has_a_shelf() -> Room {
  room = open_room()
  room.admin.send(Server.assigning.assign(1, "A-1", 1, room.ann.id))
  room
}

fn enter(tab: BrowserTab, label: Str) {
  tab.type("Label", label)
  tab.press("enter")
}

test "a counter types labels, corrects one, and hands the shelf in" with test_tabs {
  play(() => {
    room = ann_has_a_shelf()
    tab = room.ann.client.open_tab("/")
    expect not tab.is_visible("Register")
    tab.click("Count A-1")
    for label in ["ev-1100", "EV-2201", " EV-1100"] { enter(tab, label) }
    expect tab.has_text(css("body"), "EV-1100 is already on your sheet.")
    tab.click("Remove EV-2201")
    enter(tab, "EV-2200")
    expect tab.texts(css(".saved .tag")) == ["EV-2200", "EV-1100"]
      and tab.is_visible("2 labels saved")
    expect room.admin.open_tab("/inventories/1").is_visible("ann is counting, 2 so far")

    tab.click("Hand in")
    expect tab.has_text(css("dialog"), "You're reporting 2 packages on this shelf.")
    tab.click("Hand it in")
    expect tab.address() == "/" and tab.texts(css(".list li span")) == ["2 labels"]
    expect room.ann.client.send(Server.counting.my_labels(1, "A-1")) is none
  })
}

test "a shelf's name can have any characters in it" with test_tabs {
  play(() => {
    room = stocked_room()
    room.admin.send(Server.shelves.add("Bay 2/Top #1?"))
    _ = room.admin.send(Server.inventories.start("Spring"))
    room.admin.send(Server.assigning.assign(1, "Bay 2/Top #1?", 1, room.ann.id))
    tab = room.ann.client.open_tab("/")
    tab.click("Count Bay 2/Top #1?")
    tab.reload()
    enter(tab, "EV-1")
    expect tab.is_visible("1 label saved")
  })
}

test "labels that are typed quickly are each saved once, whatever the network does" with test_tabs {
  play(() => {
    ann = ann_has_a_shelf().ann.client
    tab = ann.open_tab("/count/1/A-1")
    tab.set_network(each(:lost_request(1), :lost_reply(1), :late_request(3s)))
    for label in ["X1", "X2", "X3"] { enter(tab, label) }
    wait(45s)
    expect ann.send(Server.counting.my_labels(1, "A-1")) == ["X1", "X2", "X3"]
    expect tab.count(css(".unsaved")) == 0 and tab.is_enabled("Hand in")
  })
}

test "a label that can't be saved stays on the screen, and holds up handing in" with test_tabs {
  play(() => {
    tab = ann_has_a_shelf().ann.client.open_tab("/count/1/A-1")
    tab.set_network(:offline)
    enter(tab, "X1")
    wait(1m)
    expect tab.has_text(css(".unsaved"), "Not saved.") and tab.is_disabled("Hand in")
    tab.set_network(:ok)
    tab.click("Try X1 again")
    wait(10s)
    expect tab.texts(css(".saved .tag")) == ["X1"] and tab.is_enabled("Hand in")
  })
}

test "a sheet lasts through a restart, and isn't handed in from a device that's behind" {
  play(() => {
    ann = ann_has_a_shelf().ann.client
    for label in ["X1", "X2"] { ann.send(Server.counting.add_label(1, "A-1", label)) }
    kill()
    start([])
    expect ann.send(Server.counting.hand_in(1, "A-1", Seen.of(["X1"]), "")) fails e
      and e.message.starts_with("Your sheet has changed.")
    ann.send(Server.counting.hand_in(1, "A-1", Seen.of(["X1", "X2"]), ""))
  })
}

test "a sheet that's handed in can't be changed or taken back" {
  play(() => {
    room = ann_has_a_shelf()
    room.ann.hand_in("A-1", "X1")
    replies = [
      room.ann.client.post_call(Server.counting.add_label(1, "A-1", "X2")),
      room.ann.client.post_call(Server.counting.remove_label(1, "A-1", "X1")),
      room.ann.client.post_call(Server.counting.hand_in(1, "A-1", Seen.of(["X1"]), "Oops")),
      room.admin.post_call(Server.assigning.take_back(1, "A-1", room.ann.id)),
    ]

    expect replies.all(reply => reply.contains("already handed in A-1"))
  })
}

test "only the counter who has a shelf can read or write its sheet" {
  play(() => {
    room = ann_has_a_shelf()
    match each("another counter", "a supervisor", "promoted", "taken back") {
      "another counter" => expect_refused(room.bo.client)
      "a supervisor" => expect_refused(room.admin)
      "promoted" => {
        room.admin.send(Server.people.set_role(room.ann.id, :supervisor))
        expect_refused(room.ann.client)
      }
      else => {
        room.admin.send(Server.assigning.take_back(1, "A-1", room.ann.id))
        expect_refused(room.ann.client)
      }
    }
  })
}

fn expect_refused(client: TestClient) {
  expect client.send(Server.counting.my_shelves()).is_empty()
  expect client.send(Server.counting.my_labels(1, "A-1")) fails e and e.kind is :not_found
  expect client.send(Server.counting.add_label(1, "A-1", "X1")) fails e
    and e.message == "That shelf isn't assigned to you, or its inventory has ended."
}

test "if a sheet is handed in just as it's taken back, one of the two is refused" {
  play(() => {
    room = ann_has_a_shelf()
    simulate(only: [], () => {
      replies = tasks.map_index(2, i => if i == 0 {
        room.ann.client.post_call(Server.counting.hand_in(1, "A-1", Seen.of([]), ""))
      } else {
        room.admin.post_call(Server.assigning.take_back(1, "A-1", room.ann.id))
      })

      expect replies.count(reply => reply.status() == 200) == 1
      is_kept = room.ann.client.send(Server.counting.my_shelves()).size == 1
      expect is_kept == (replies[0].status() == 200)
    })
  })
}

test "a label that's too long is explained, and stays in the field" with test_tabs {
  play(() => {
    tab = ann_has_a_shelf().ann.client.open_tab("/count/1/A-1")
    enter(tab, "X".repeat(41))
    expect tab.has_text(css("body"), "Enter a label of up to 40 characters.")
    expect tab.value("Label").size == 41 and tab.is_disabled("Hand in")
  })
}

// A scanner presses keys wherever the focus happens to be.
fn scan(tab: BrowserTab, label: Str) {
  for c in label.chars { tab.press("{c}") }
  tab.press("enter")
}

test "a label that's scanned just after a correction is saved" with test_tabs {
  play(() => {
    tab = ann_has_a_shelf().ann.client.open_tab("/count/1/A-1")
    scan(tab, "ev-11")
    tab.click("Remove EV-11")
    scan(tab, "ev-12")
    expect tab.texts(css(".saved .tag")) == ["EV-12"]
  })
}

type Detour = remove | retry | discard | keep_counting | escape | tap_heading | tab_away
type Detours = List<Detour> where it.size <= 4

fn take_detour(tab: BrowserTab, detour: Detour) {
  match detour {
    :remove => {
      enter(tab, "OOPS")
      tab.click("Remove OOPS")
    }
    :retry | :discard => {
      tab.set_network(:offline)
      enter(tab, "FIRST")
      wait(1m)
      tab.set_network(:ok)
      tab.click(if detour is :retry { "Try FIRST again" } else { "Discard FIRST" })
      wait(10s)
    }
    :keep_counting | :escape => {
      tab.click("Hand in")
      if detour is :escape { tab.press("escape") } else { tab.click("Keep counting") }
    }
    :tap_heading => tab.click(css("h1"))
    :tab_away => tab.focus("Remove FIRST")
  }
}

test "the sheet has just what was scanned, whatever the counter did in between" (detours: Detours)
    with test_tabs {
  set_time_limit(5m)
  play(() => {
    ann = ann_has_a_shelf().ann.client
    tab = ann.open_tab("/count/1/A-1")
    scan(tab, "first")
    var scanned: List<Label> = ["FIRST"]
    for i, detour in detours {
      take_detour(tab, detour)
      scan(tab, "ev-{i}")
      scanned.push("EV-{i}")
    }

    expect ann.send(Server.counting.my_labels(1, "A-1")) == scanned
  })
}
