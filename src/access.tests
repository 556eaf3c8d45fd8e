import calls { Edit, Seen }
import test_tabs { css, wait }
import server/access_test { Customer }
import server/scenarios { TestClient, anonymous }
import server/two_worlds
import ./account { signed_in }
import ./assigning
import ./checking
import ./counting
import ./ending
import ./importing
import ./inventories
import ./main { play }
import ./moving
import ./near_match { Placed }
import ./people { id_of, invited }
import ./register { Listed }
import ./results
import ./reviewing
import ./room {
  Counter, check, counted_room, counter, details, odd_phone, open_room, overlooked, stocked_room,
}
import ./shelves
import ./overview

with scenarios

// This finds each export by itself, and fails if a counter can see or change what's another's, or
// use what's only for supervisors.
test "each route keeps users apart" {
  set_time_limit(5m)
  access_test.run(play_in_inventory, set_up_users, [
    :shared("/_calls/reset/*"),
    :untested("/_calls/register/*"),  // It's locked here, so the next test has these.
  ])
}

test "only a supervisor can use the register between inventories" {
  set_time_limit(5m)
  others = [
    "assigning", "checking", "counting", "ending", "overview", "people", "reset", "results",
    "reviewing", "shelf_record",
  ]
  access_test.run(play, set_up_register, others.map(area => :untested("/_calls/{area}/*")))
}

fn set_up_register(name: Str) -> Customer {
  admin = signed_in("admin")
  _ = admin.send(Server.importing.add_all("P1-{name},{name}-1,{name}'s knife"))
  admin.send(Server.register.add(details("P2-{name}", "{name}-1")))
  Customer { people: [counter(name).client], staff: [admin], staff_only: only_for_supervisors }
}

const only_for_supervisors: List<Text> = [
  "/_calls/assigning/*", "/_calls/checking/*", "/_calls/ending/*", "/_calls/history/*",
  "/_calls/importing/*", "/_calls/inventories/*", "/_calls/moving/*", "/_calls/overview/*",
  "/_calls/people/*", "/_calls/register/*", "/_calls/results/*", "/_calls/reviewing/*",
  "/_calls/shelf_record/*", "/_calls/shelves/*",
]

// These list what a lower role may use, so that a route that's added later is refused too.
const not_for_counters = """
  /_calls/* except /_calls/counting/* /_calls/account/* /_calls/reset/* /_calls/session
  /_calls/sign_out /_calls/live
  """

const only_for_admins = """
  /_calls/people/* except /_calls/people/list /_calls/people/invite /_calls/people/withdraw
  /_calls/people/set_disabled
  """

// This is called for each of two counters, on one server. Each has a shelf that's handed in, and
// another that they're counting.
fn set_up_users(name: Str) -> Customer {
  (user, leaver, signed_out) = (counter(name), counter("left-{name}"), counter("old-{name}").client)
  (admin, (clerk, _)) = (signed_in("admin"), invited("clerk-{name}", :supervisor))
  expect signed_out.post("/_calls/sign_out", "").status() == 204

  for shelf in ["{name}-1", "{name}-2"] {
    admin.send(Server.assigning.assign(1, shelf, 1, user.id))
  }

  user.hand_in("{name}-1", "{name}-typed", remarks: "From {name}.")
  user.client.send(Server.counting.add_label(1, "{name}-2", "{name}-draft"))
  admin.send(Server.assigning.assign(1, "{name}-1", 2, leaver.id))
  leaver.client.send(Server.counting.add_label(1, "{name}-1", "{name}-left"))
  admin.send(Server.people.invite("new-{name}", "new-{name}@example.com", :counter))
  admin.send(Server.people.withdraw(id_of(admin, "new-{name}")))
  review_a_recount(admin, name, [copy user, copy leaver])
  Customer {
    people: [copy user.client],
    staff: [copy admin, copy clerk],
    staff_only: only_for_supervisors,
    refused: [
      (signed_out, "/_calls/account/me"),
      (copy user.client, not_for_counters),
      (clerk, only_for_admins),
    ],
    leavers: [(copy leaver.client, admin.new_call(Server.people.set_disabled(leaver.id, true)))],
  }
}

fn review_a_recount(admin: TestClient, name: Str, counters: [Counter]) {
  (label, near_label) = ("P333-{name}".upper_ascii(), "P334-{name}".upper_ascii())
  for i, person in counters {
    admin.send(Server.assigning.assign(1, "{name}-3", i + 1, person.id))
    person.hand_in("{name}-3", "{near_label} Q{i}-{name}")
  }

  admin.send(Server.checking.answer(1, "{name}-3", "Q0-{name}".upper_ascii(), Seen.of(2), true))

  near = Placed { label: near_label, shelf: "{name}-3" }
  admin.send(Server.reviewing.rule_out(1, label, near))
}

fn play_in_inventory(scene: fn()) {
  play(() => {
    admin = signed_in("admin")
    for name in access_test.names {
      _ = admin.send(
        Server.importing.add_all(
          "P1-{name},{name}-1,{name}'s knife\nP2-{name},{name}-2\nP333-{name},{name}-3"
        )
      )
    }

    _ = admin.send(Server.inventories.start("Spring"))
    scene()
  })
}

// ## Secrets
// Each of these plays a scene twice, changing only a secret, and fails if any route then sends an
// outsider something different.

test "nothing that a counter reads or does tells them what's in the register" {
  set_time_limit(5m)
  two_worlds.run(play, worlds => {
    room = stocked_room()
    _ = worlds.secretly(
      owner: room.admin,
      outsiders: [copy room.ann.client, anonymous()],
      () => room.admin.post_call(Server.register.add(details("EV-8800", "A-1"))),
    )

    _ = room.admin.send(Server.inventories.start("Spring"))
    room.admin.send(Server.assigning.share_out(1, [copy room.ann.id]))
    room.ann.hand_in("A-1", "EV-8800 EV-8801")
    room.ann.client.send(Server.counting.add_label(1, "B-1", "EV-8800"))
    for outsider in [copy room.ann.client, anonymous()] {
      expect_no_supervising(outsider, room.ann.id)
    }
  })
}

test "nothing tells a counter what another has typed, even on the shelf that they recount" {
  set_time_limit(5m)
  two_worlds.run(play, worlds => {
    room = open_room()
    room.admin.send(Server.assigning.assign(1, "A-1", 1, room.ann.id))
    _ = worlds.secretly(
      owner: room.ann.client,
      outsiders: [copy room.bo.client, anonymous()],
      () => room.ann.client.post_call(Server.counting.add_label(1, "A-1", "EV-3321")),
    )

    room.ann.hand_in("A-1", "EV-1100")
    room.admin.send(Server.assigning.assign(1, "A-1", 2, room.bo.id))
    room.bo.client.send(Server.counting.add_label(1, "A-1", "EV-3321"))
    for outsider in [copy room.bo.client, anonymous()] {
      expect_no_supervising(outsider, room.bo.id)
    }
  })
}

test "nothing tells a supervisor which labels are on an unfinished sheet" {
  set_time_limit(5m)
  two_worlds.run(play, worlds => {
    room = open_room()
    room.admin.send(Server.assigning.assign(1, "A-1", 1, room.ann.id))
    _ = worlds.secretly_either(
      owner: room.ann.client,
      outsiders: [copy room.admin],
      () => room.ann.client.post_call(Server.counting.add_label(1, "A-1", "EV-1100")),
      () => room.ann.client.post_call(Server.counting.add_label(1, "A-1", "EV-3321")),
    )

    revision = room.admin.send(Server.overview.of(1)).revision
    _ = room.admin.post_call(Server.reviewing.rule_out(1, "EV-3312", odd_phone))
    _ = room.admin.post_call(Server.ending.close(1, Seen.of(revision), ""))
  })
}

test "nothing tells a counter how a dispute on their shelf was answered" {
  set_time_limit(5m)
  two_worlds.run(play, worlds => {
    room = overlooked()
    _ = worlds.secretly_either(
      owner: room.dana,
      outsiders: [copy room.cy.client, copy room.ann.client, anonymous()],
      () => room.dana.post_call(Server.checking.answer(1, "A-1", "EV-5570", Seen.of(2), true)),
      () => room.dana.post_call(Server.checking.answer(1, "A-1", "EV-5570", Seen.of(2), false)),
    )

    room.dana.send(Server.assigning.assign(1, "A-1", 3, room.cy.id))
    for outsider in [copy room.cy.client, copy room.ann.client, anonymous()] {
      expect_no_supervising(outsider, room.cy.id)
    }

    room.cy.hand_in("A-1", "EV-5570")
  })
}

test "whoever recounts a checked shelf is refused its disputes, and sees no sign of them"
    with test_tabs {
  play(() => {
    room = overlooked()
    room.dana.send(Server.assigning.assign(1, "A-1", 3, room.cy.id))
    cy = room.cy.client
    expect cy.post_call(Server.results.of(1)).status() == 403
    expect cy.post_call(Server.checking.answer(1, "A-1", "EV-5570", Seen.of(2), true)).status()
      == 403

    tab = cy.open_tab(each("/", "/count/1/A-1"))
    unanswered = tab.screen()
    for is_there in [true, false] {
      check(room, "EV-5570", is_there)
      tab.reload()
      expect tab.screen() == unanswered and not tab.received_text().contains("EV-5570")
    }
  })
}

test "a counter can't tell a recount from a first count" {
  play(() => {
    room = open_room()
    room.count(room.ann, "A-1", "EV-1100")
    room.admin.send(Server.assigning.assign(1, "A-1", 2, room.bo.id))
    room.admin.send(Server.assigning.assign(1, "B-1", 1, room.bo.id))
    [recount, first] = room.bo.client.send(Server.counting.my_shelves()) else panic("there are two")
    expect counting.Job { ..recount, shelf: "B-1" } == first
    expect room.bo.client.send(Server.counting.my_labels(1, each("A-1", "B-1"))) == some([])
  })
}

test "only a supervisor can tell what someone's email address is" {
  set_time_limit(5m)
  two_worlds.run(play, worlds => {
    (admin, (bo, bo_id)) = (signed_in("admin"), invited("bo"))
    _ = worlds.secretly_either(
      owner: admin,
      outsiders: [copy bo, anonymous()],
      () => admin.post_call(Server.people.invite("Ann", "ann@example.com", :counter)),
      () => admin.post_call(Server.people.invite("Ann", "amy@example.com", :counter)),
    )

    for outsider in [copy bo, anonymous()] { expect_no_supervising(outsider, bo_id) }
  })
}

// Makes each of a supervisor's changes, with arguments that would otherwise get a telling answer.
fn expect_no_supervising(outsider: TestClient, counter_id: Str) {
  guess = details("EV-8800", "A-1")
  replies = [
    outsider.post_call(Server.register.add(guess)),
    outsider.post_call(Server.register.update("1", Edit.of(guess, guess))),
    outsider.post_call(Server.register.remove(Seen.of(Listed { id: "1", details: guess }), "Gone")),
    outsider.post_call(Server.importing.add_all("EV-8800,A-1")),
    outsider.post_call(Server.shelves.add("A-1")),
    outsider.post_call(Server.shelves.remove("A-1")),
    outsider.post_call(Server.inventories.start("Mine")),
    outsider.post_call(Server.assigning.assign(1, "A-1", 2, counter_id)),
    outsider.post_call(Server.assigning.share_out(1, [counter_id])),
    outsider.post_call(Server.assigning.take_back(1, "A-1", counter_id)),
    outsider.post_call(Server.reviewing.set_note(1, "EV-8800", Edit.of("", "Hm"))),
    outsider.post_call(Server.reviewing.rule_out(1, "EV-3312", odd_phone)),
    outsider.post_call(Server.checking.answer(1, "A-1", "EV-5570", Seen.of(2), true)),
    outsider.post_call(Server.ending.close(1, Seen.of(0), "")),
    outsider.post_call(Server.ending.abandon(1, "Bored")),
    outsider.post_call(Server.moving.list(1)),
    outsider.post_call(Server.moving.move_all(1, ["EV-8800"])),
    outsider.post_call(Server.people.withdraw(counter_id)),
  ]

  expect replies.all(reply => reply.status() is 401 | 403)
}

test "a counter who opens a supervisor's screen is told so, and is sent none of it" with test_tabs {
  play(() => {
    screen = each(
      "/register",
      "/log",
      "/inventories/1",
      "/inventories/1/results",
      "/inventories/1/check",
      "/inventories/1/shelves/A-1",
    )
    tab = counted_room().bo.client.open_tab(screen)
    expect tab.is_visible("Back to the start") and not tab.received_text().contains("EV-1100")
  })
}

// ## A browser that people share

test "Back doesn't show a counter what a supervisor searched for" with test_tabs {
  play(() => {
    tab = counted_room().admin.open_tab("/inventories/1/results")
    tab.type("Search", "EV-4400")
    wait(2s)
    expect tab.texts(css(".package-name .tag")) == ["EV-4400"]
    tab.click("By shelf")
    tab.click("Sign out")
    tab.type("Email", "bo@example.com")
    tab.type("Password", "a-password")
    tab.click("Sign in")
    tab.back()
    expect tab.address() == "/inventories/1/results"
  })
}

test "no label that's typed in a field is left in the address, the title or the storage"
    with test_tabs {
  set_time_limit(5m)
  play(() => {
    (screen, button) = each(
      ("/inventories/1/results", ""),
      ("/inventories/1/results", "Note on EV-4400"),
      ("/inventories/1/unknown", ""),
      ("/inventories/1", "Close inventory"),
      ("/inventories/1", "Abandon"),
      ("/register", ""),
      ("/register", "Import"),
    )

    room = if screen == "/register" { stocked_room() } else { counted_room() }
    tab = room.admin.open_tab(screen)
    if button.is_empty() {
      tab.type("Search", "EV-4400")
    } else {
      tab.click(button)
      tab.type(css("dialog textarea, dialog [name=reason]"), "EV-4400")
    }

    wait(5s)
    tab.hide()
    var traces: List<Text> = [tab.address(), tab.title()]
    for area in test_tabs.TabStorageArea.all {
      for key in tab.stored_keys(area) { traces.push("{key} {tab.stored(area, key) else ""}") }
    }

    expect traces.filter(it => it.contains("4400")) == []
  })
}
