import calls { Edit }
import csv
import tasks
import test_tabs { css }
import server/scenarios { TestClient, kill, start }
import ./assigning
import ./checking
import ./counting
import ./inventories
import ./main { main_with_renaming, play, test_settings }
import ./overview
import ./people
import ./register
import ./results
import ./room {
  check, close_now, counted_room, listing_of, log_of, open_room, result_of, room_with_one_label,
  slip_in_recount, stocked_room, two_strays,
}
import ./shelves
import ./reviewing

with scenarios

test "a supervisor closes an inventory, and a suggestion stays one" with test_tabs {
  play(() => {
    tab = counted_room().admin.open_tab("/inventories/1/results")
    tab.click("Close inventory")
    expect tab.has_text(
      css("dialog"),
      "4 found, 1 misplaced, 1 possibly mistyped and 1 missing, with 2 unknown labels.",
    )
    tab.type("Closing remarks", "Ring reported to the clerk.")
    tab.click("Close it")
    expect tab.has_text(css("hgroup"), "Closed by Admin on Mar 1, 2027")
    expect tab.is_visible("Ring reported to the clerk.")
    expect tab.texts(css(".figure strong")) == ["4", "1", "1", "1", "2"]
    expect not tab.is_visible(each("Close inventory", "Recount A-1 for EV-3312"))
    tab.click("Inventories")
    expect tab.texts(css(".list .badge")) == ["Closed"] and tab.is_visible("Start counting")
  })
}

test "an inventory can't be closed until every shelf is handed in" with test_tabs {
  play(() => {
    room = open_room()
    room.count(room.ann, "A-1", "EV-1100")
    room.count(room.ann, "B-1", "")
    expect close_now(room.admin) fails e and e.message == "Vault hasn't been counted yet."
    room.admin.send(Server.assigning.assign(1, "A-1", 2, room.bo.id))
    expect close_now(room.admin) fails e and e.message == "A-1 is still being counted."
    tab = room.admin.open_tab("/inventories/1")
    tab.click("Close inventory")
    expect tab.has_text(css("dialog"), "Still to come: A-1, Vault.") and tab.is_disabled("Close it")
  })
}

test "a shelf with nothing registered has to be counted too, and a lost package may be there" {
  play(() => {
    room = stocked_room()
    room.admin.send(Server.shelves.add("Spare"))
    _ = room.admin.send(Server.inventories.start("Spring"))
    for shelf in ["A-1", "B-1", "Vault"] { room.count(room.ann, shelf, "") }
    expect close_now(room.admin) fails e and e.message == "Spare hasn't been counted yet."
    room.admin.send(Server.assigning.assign(1, "Spare", 1, room.bo.id))
    expect close_now(room.admin) fails e and e.message == "Spare is still being counted."
    room.bo.hand_in("Spare", "EV-7700")
    close_now(room.admin)
    expect result_of(room, "EV-7700").0 is :misplaced
  })
}

test "an inventory isn't closed on results that the supervisor hasn't seen" {
  play(() => {
    room = counted_room()
    seen = room.admin.send(Server.overview.of(1)).revision
    room.count(room.bo, "Vault", "")
    expect room.admin.send(Server.ending.close(1, Seen.of(seen), "")) fails e
      and e.message.starts_with("The inventory has just changed.")
  })
}

test "a change to an account neither holds up closing nor hides a change to the results" {
  play(() => {
    room = counted_room()
    seen = Seen.of(room.admin.send(Server.overview.of(1)).revision)
    has_recount = each(false, true)
    if has_recount { room.count(room.bo, "Vault", "") }
    room.admin.send(Server.people.set_disabled(room.ann.id, true))
    _ = room.admin.post_call(Server.ending.close(1, seen, ""))
    expect room.admin.send(Server.inventories.is_one_open()) == has_recount
  })
}

test "if a recount is ordered just as the inventory is closed, one of the two is refused" {
  set_time_limit(5m)
  play(() => {
    room = counted_room()
    seen = Seen.of(room.admin.send(Server.overview.of(1)).revision)
    replies = simulate(only: [], () => tasks.map_index(2, i => if i == 0 {
      room.admin.post_call(Server.ending.close(1, seen, ""))
    } else {
      room.admin.post_call(Server.assigning.assign(1, "A-1", 2, room.bo.id))
    }))

    expect replies.count(reply => reply.status() == 200) == 1
    expect replies.all(reply => reply.status() < 500)
    expect room.admin.send(Server.inventories.is_one_open()) == (replies[1].status() == 200)
  })
}

test "a closed inventory's results outlast a restart, a new register and the next count" {
  play(() => {
    room = counted_room()
    close_now(room.admin)
    (results, summary) =
      (room.admin.send(Server.results.of(1)), room.admin.send(Server.overview.of(1)))
    expect room.admin.send(Server.assigning.assign(1, "A-1", 2, room.bo.id)) fails e
      and e.message == "That inventory has ended."
    expect room.admin.send(Server.ending.abandon(1, "Oops")) fails e
      and e.message == "That inventory has ended."

    expect room.ann.client.send(Server.counting.my_labels(1, "A-1")) fails e
      and e.kind is :not_found

    for label in ["EV-4400", "EV-7700"] {
      room.admin.send(Server.register.remove(Seen.of(listing_of(room.admin, label)), "Released"))
    }

    room.admin.send(Server.shelves.remove("Vault"))
    expect room.admin.send(Server.inventories.start("Fall")) == 2
    room.admin.send(Server.assigning.assign(2, "A-1", 1, room.ann.id))
    room.ann.hand_in("A-1", "EV-3312")
    kill()
    start([])
    expect room.admin.send(Server.results.of(1)) == results
    expect room.admin.send(Server.overview.of(1)).shelves == summary.shelves
    expect result_of(room, "EV-3312", inventory: 2) == (:found, "")
    expect result_of(room, "EV-1100", inventory: 2).0 is :missing
  })
}

test "abandoning an inventory keeps what was handed in, and stops the counters" with test_tabs {
  play(() => {
    room = open_room()
    room.count(room.ann, "Vault", "EV-7700")
    room.admin.send(Server.assigning.assign(1, "A-1", 1, room.bo.id))
    (tab, phone) = (room.admin.open_tab("/inventories/1"), room.bo.client.open_tab("/count/1/A-1"))
    tab.click("Abandon")
    tab.type("Reason", "The room flooded.")
    tab.click("Abandon it")
    expect tab.texts(css(".turns li")) == ["Not assigned", "Not assigned", "ann counted 1"]
    expect tab.has_text(css("hgroup"), "Abandoned by Admin") and not tab.is_visible("Assign A-1")
    expect scenarios.becomes_true(5s, () => phone.has_text(css("body"), "its inventory has ended"))
    expect room.bo.client.send(Server.counting.add_label(1, "A-1", "X1")) fails e
      and e.kind is :not_found
  })
}

test "a count is handed in once, even if the server crashes or its disk fails" {
  play(() => {
    room = open_room()
    room.admin.send(Server.assigning.assign(1, "Vault", 1, room.ann.id))
    room.ann.client.send(Server.counting.add_label(1, "Vault", "EV-7700"))
    same_call = room.ann.client.with_header("idempotency-key", "vault")
    handing_in = Server.counting.hand_in(1, "Vault", Seen.of(["EV-7700"]), "")
    _ = simulate(() => same_call.post_call(handing_in))
    same_call.send(handing_in)
    expect result_of(room, "EV-7700").0 is :found
    expect log_of(room.admin, about: "Handed in") == ["ann: Handed in Vault, with 1 label."]
  })
}

test "the question before closing gives each total in its place" with test_tabs {
  play(() => {
    room = open_room()
    room.count(room.ann, "A-1", "EV-1100 EV-5500")
    room.count(room.ann, "B-1", "")
    room.count(room.ann, "Vault", "EV-2200")
    tab = room.admin.open_tab("/inventories/1")
    tab.click("Close inventory")
    expect tab.has_text(
      css("dialog"),
      "1 found, 2 misplaced, 0 possibly mistyped and 4 missing, with 0 unknown labels.",
    )
  })
}

// ## A report's words

// The text of each of inventory 1's screens, and its spreadsheet.
fn all_that_is_said(supervisor: TestClient) -> List<Text> {
  tab = supervisor.open_tab("/inventories/1")
  var said = List<Text>()
  for screen in ["", "/results", "/unknown", "/shelves/A-1", "/report", "/check"] {
    tab.visit("/inventories/1{screen}")
    said.push(tab.texts(css("main"))[0])
  }

  tab.click("Report")
  tab.click("Download CSV")
  said.push(tab.downloads()[0].text())
  tab.close()
  said
}

test "a report keeps its words through changes to the register and to a counter" with test_tabs {
  play(() => {
    room = room_with_one_label()
    close_now(room.admin)
    on_closing = all_that_is_said(room.admin)
    expect on_closing[4].contains("EV-1022, EV-1023, EV-1024 and 2 more")
    room.admin.send(Server.register.remove(Seen.of(listing_of(room.admin, "EV-1022")), "Released"))
    room.admin.send(Server.people.set_disabled(room.ann.id, true))
    kill()
    start([])
    expect all_that_is_said(room.admin) == on_closing
  })
}

test "a report keeps its words when a later release would work out others" with test_tabs {
  scenarios.run(main_with_renaming, settings: test_settings().map(it => it[..]), () => {
    room = counted_room()
    room.count(room.ann, "B-1", "EV-5500 EV-2200 OLD-98")
    room.admin.send(Server.checking.answer(1, "B-1", "EV-6600", Seen.of(2), true))
    if each(true, false) {
      close_now(room.admin)
    } else {
      room.admin.send(Server.ending.abandon(1, "Out of time"))
    }

    (on_ending, headings) =
      (all_that_is_said(room.admin), room.admin.send(Server.inventories.list()))
    start(["RENAMER=renamer@example.com"])
    expect room.admin.send(Server.people.list())[1].name == "Renamed"
    expect all_that_is_said(room.admin) == on_ending
    expect room.admin.send(Server.inventories.list()) == headings
  })
}

// The page's own headings and labels aren't saved. Reports that were signed have these, so a change
// to the page has to keep them for inventories that have ended.
test "the page puts the same words around a saved report" with test_tabs {
  play(() => {
    room = open_room()
    room.count(room.ann, "A-1", "EV-1100 OLD-97", remarks: "It's dark.")
    for label in ["OLD-97", "EV-7700"] {
      _ = room.admin.send(Server.reviewing.set_note(1, label, Edit.of("", "Ask Li.")))
    }

    room.count(room.bo, "A-1", "EV-3321 EV-4400")
    room.count(room.bo, "B-1", "EV-5500 EV-6600 EV-2200 EV-4400 OLD-98")
    room.admin.send(Server.checking.answer(1, "A-1", "EV-3321", Seen.of(2), true))
    room.admin.send(Server.checking.answer(1, "A-1", "OLD-97", Seen.of(2), false))
    room.admin.send(Server.ending.abandon(1, "Out of time"))
    tab = room.admin.open_tab("/inventories/1/report")
    tab.click("Download CSV")
    expect tab.texts(css("hgroup h1, hgroup p, .figure, .totals small")) == [
      "Spring Abandoned",
      "Started by Admin on Mar 1, 2027 · Abandoned by Admin on Mar 1, 2027",
      "3 Found",
      "1 Misplaced",
      "1 Possibly mistyped",
      "1 Missing",
      "1 Unknown labels",
      "2 of 3 shelves counted · 7 packages registered · 1 not counted yet",
    ]

    all = room.admin.send(Server.results.of(1))
    (why, who) = (all.packages.map(it => it.explanation), all.disputes.map(it => it.explanation))
    checked = "Checked by Admin on Mar 1, 2027, 9:00 AM"
    expect tab.texts(css(".report h2, .report li")) == [
      "Missing (1)",
      "EV-1100 Folding knife · CR-7 Registered on A-1 {why[0]}",
      "Possibly mistyped (1)",
      "EV-3312 Phone · CR-8 Registered on A-1 EV-3312 ≈ EV-3321 {why[1]}",
      "Misplaced (1)",
      "EV-2200 Wallet · CR-7 Registered on A-1 {why[2]}",
      "Found, with remarks (1)",
      "EV-4400 Ring · CR-9 Registered on A-1 {why[3]}",
      "Not counted yet, with remarks (1)",
      "EV-7700 Revolver · CR-11 Registered on Vault Note: Ask Li.",
      "Unknown labels (1)",
      "OLD-98 Seen on B-1 {all.unknown[0].explanation}",
      "Other notes (1)",
      "OLD-97 Listed as unknown earlier Note: Ask Li.",
      "Disputes (3)",
      "A-1 EV-1100 Folding knife · CR-7 {who[0]} Registered on A-1 Unanswered",
      "A-1 EV-3321 {who[1]} Not registered There {checked}",
      "A-1 OLD-97 {who[2]} Not registered Not there {checked}",
      "Who counted",
      "A-1 4 registered ann (2), then bo (2) ann: It's dark.",
      "B-1 2 registered bo (5)",
      "Vault 1 registered Nobody",
    ]

    expect csv.rows(tab.downloads()[0].text(), ',').map(cells => cells.join("|")) == [
      "Label|Description|Case|Shelf|Result|Why|Note",
      "EV-1100|Folding knife|CR-7|A-1|Missing|{why[0]}|",
      "EV-3312|Phone|CR-8|A-1|Possibly mistyped|{why[1]}|",
      "EV-2200|Wallet|CR-7|A-1|Misplaced|{why[2]}|",
      "EV-4400|Ring|CR-9|A-1|Found|{why[3]}|",
      "EV-5500|Laptop|CR-9|B-1|Found||",
      "EV-6600|Ledger|CR-10|B-1|Found||",
      "EV-7700|Revolver|CR-11|Vault|Not counted yet||Ask Li.",
      "OLD-98|||B-1|Unknown label|{all.unknown[0].explanation}|",
      "OLD-97||||Listed as unknown earlier||Ask Li.",
      "EV-1100|Folding knife|CR-7|A-1|Dispute: Unanswered|{who[0]} Registered on A-1.|",
      "EV-3321|||A-1|Dispute: There|{who[1]} Not registered. {checked}.|",
      "OLD-97|||A-1|Dispute: Not there|{who[2]} Not registered. {checked}.|",
    ]
  })
}

// ## Disputes

test "closing counts the unanswered disputes, and fixes each with its answer" with test_tabs {
  play(() => {
    room = slip_in_recount()
    seen = Seen.of(room.dana.send(Server.overview.of(1)).revision)
    check(room, "EV-1023", true)
    expect room.dana.send(Server.ending.close(1, seen, "")) fails e
      and e.message.starts_with("The inventory has just changed.")

    tab = room.dana.open_tab("/inventories/1/report")
    tab.click("Close inventory")
    expect tab.has_text(css("dialog"), "1 dispute is unanswered")
    tab.click("Close it")
    expect tab.texts(css(".figure strong")) == ["4", "0", "1", "0", "0"]
    expect tab.texts(css(".report > p"))
      == ["1 package rests on a check, without which it would be neither found nor misplaced."]

    checked = "Checked by dana on Mar 1, 2027, 9:00 AM"
    expect tab.texts(css(".disputes li")) == [
      "A-1 EV-1023 Typed by ann, but not by bo. Registered on A-1 There {checked}",
      "A-1 EV-1029 Typed by bo, but not by ann. Not registered Unanswered",
    ]

    tab.click("Download CSV")
    expect csv.rows(tab.downloads()[0].text(), ',')[6..].map(cells => cells.join("|")) == [
      "EV-1023|||A-1|Dispute: There|Typed by ann, but not by bo. Registered on A-1. {checked}.|",
      "EV-1029|||A-1|Dispute: Unanswered|Typed by bo, but not by ann. Not registered.|",
    ]

    tab.close()
    on_closing = all_that_is_said(room.dana)
    expect not on_closing.any(screen => screen.contains("It's there"))
    kill()
    start([])
    expect check(room, "EV-1029", true) fails e and e.message == "That inventory has ended."
    expect all_that_is_said(room.dana) == on_closing
  })
}

test "a package rests on a check only if no latest count has it" {
  play(() => {
    room = two_strays()
    room.count(room.ann, "B-1", "EV-1023 EV-3306")
    room.count(room.cy, "A-1", "EV-8841")
    check(room, "ZZ-77", true)
    check(room, "EV-3306", true)
    check(room, "EV-1023", true)
    check(room, "EV-1023", each(true, false), shelf: "B-1")
    expect room.dana.send(Server.results.of(1)).reliance
      == "No found or misplaced package rests on a check."

    check(room, "EV-5570", true)
    room.count(room.bo, "B-1", "EV-1023")
    expect room.dana.send(Server.results.of(1)).reliance
      == "2 packages rest on a check, without which they would be neither found nor misplaced."
  })
}
