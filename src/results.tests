import csv
import test_tabs { css }
import server/scenarios
import ./assigning
import ./counting
import ./importing
import ./inventories
import ./main { play }
import ./reviewing
import ./room {
  Room, counted_room, counter, misplaced_room, open_room, result_of, room_with_one_label,
  stocked_room,
}

with scenarios

test "each package is listed once, worst first, and unknown labels are listed apart"
    with test_tabs {
  play(() => {
    tab = counted_room().admin.open_tab("/inventories/1/results")
    expect tab.texts(css(".package-name .tag"))
      == ["EV-4400", "EV-3312", "EV-2200", "EV-1100", "EV-5500", "EV-6600", "EV-7700"]
    expect tab.texts(css("tbody .badge"))
      == ["Missing", "Possibly mistyped", "Misplaced", "Found", "Found", "Found", "Found"]
    expect tab.texts(css(".explanation > span"))[..3] == [
      "It isn't in ann's count of A-1, or on any other counted shelf.",
      "ann typed EV-3321 on A-1. No recount has confirmed the match.",
      "bo found it on B-1.",
    ]
    expect tab.texts(css("mark")) == ["12", "21"]
    expect tab.texts(css("tbody button:not(.icon)"))
      == ["Recount A-1", "Recount A-1", "Recount B-1"]

    tab.click(css(".figure.is-misplaced"))
    expect tab.texts(css(".package-name .tag")) == ["EV-2200"]
    tab.click(css(".figure.is-unknown"))
    expect tab.texts(css("tbody td"))
      == ["OLD-98", "B-1", "bo", "", "Recount B-1", "OLD-99", "B-1", "bo", "", "Recount B-1"]
  })
}

test "a near match is a suggestion until a different counter's recount confirms it" with test_tabs {
  play(() => {
    room = counted_room()
    tab = room.admin.open_tab("/inventories/1/results")
    tab.click("Recount A-1 for EV-3312")
    expect tab.is_disabled("ann")
    expect room.admin.send(Server.assigning.assign(1, "A-1", 2, room.ann.id)) fails e
      and e.message == "ann has already counted A-1. A recount needs a different counter."

    tab.click("bo")
    tab.click("Send them")
    expect tab.count(css("small", text: "Being recounted")) == 2
    expect result_of(room, "EV-3312").0 is :possibly_mistyped
    room.bo.hand_in("A-1", "EV-1100 EV-3312")
    expect result_of(room, "EV-3312")
      == (:found, "ann typed EV-3321, and bo's recount confirmed that it was a slip.")
    expect result_of(room, "EV-4400")
      == (:missing, "It isn't in bo's recount of A-1, or on any other counted shelf.")
  })
}

test "a recount that has the same odd label doesn't confirm the match" {
  play(() => {
    room = counted_room()
    room.count(room.bo, "A-1", "EV-1100 EV-3321")
    expect result_of(room, "EV-3312")
      == (
        :possibly_mistyped,
        "ann and bo each typed EV-3321 on A-1, so that package needs inspecting.",
      )
  })
}

test "a recount takes the place of the count before it, which is still mentioned" {
  play(() => {
    room = counted_room()
    room.count(room.bo, "A-1", "EV-4400")
    expect result_of(room, "EV-4400") == (:found, "")
    expect result_of(room, "EV-3312").0 is :missing
    expect result_of(room, "EV-1100") is (:missing, why)
      and why.ends_with("ann had EV-1100 on A-1 in an earlier count.")
    expect room.admin.send(Server.results.of(1)).unknown.map(it => it.label) == ["OLD-98", "OLD-99"]

    room.count(counter("al"), "A-1", "EV-1100")
    expect result_of(room, "EV-1100").0 is :found and result_of(room, "EV-4400").0 is :missing
  })
}

test "a confirmed slip on the wrong shelf is a misplaced package" {
  play(() => {
    room = open_room()
    room.count(room.ann, "Vault", "")
    expect result_of(room, "EV-7700").1.ends_with("It may be on a shelf that hasn't been counted.")
    room.count(room.ann, "B-1", "EV-77OO")
    expect result_of(room, "EV-7700").0 is :possibly_mistyped
    room.count(room.bo, "B-1", "EV-7700")
    expect result_of(room, "EV-7700")
      == (
        :misplaced,
        "bo found it on B-1. ann typed EV-77OO, and bo's recount confirmed that it was a slip.",
      )
  })
}

test "a label on two shelves is pointed out" {
  play(() => {
    room = counted_room()
    room.count(room.bo, "Vault", "EV-7700 EV-1100")
    expect result_of(room, "EV-1100") == (:found, "bo typed this label on Vault too.")
  })
}

test "a screen that's behind can't order a recount by accident" {
  play(() => {
    room = counted_room()
    expect room.admin.send(Server.assigning.assign(1, "A-1", 1, room.bo.id)) fails e
      and e.message.starts_with("A-1 has been counted since you opened this.")
  })
}

test "the report has what needs attention, and its spreadsheet has everything" with test_tabs {
  play(() => {
    room = counted_room()
    room.count(room.bo, "A-1", "EV-1100 EV-3312 =SUM(1)")
    tab = room.admin.open_tab("/inventories/1/report")
    expect tab.has_text(css(".alert"), "This is a draft.")
    expect tab.texts(css(".report h2")) == [
      "Missing (1)",
      "Misplaced (1)",
      "Found, with remarks (1)",
      "Unknown labels (3)",
      "Disputes (1)",
      "Who counted",
    ]
    expect tab.texts(css(".report .tag"))
      == ["EV-4400", "EV-2200", "EV-3312", "=SUM(1)", "OLD-98", "OLD-99", "=SUM(1)"]
    expect tab.texts(css(".who-counted span:last-of-type"))
      == ["ann (2), then bo (3)", "bo (5)", "ann (1)"]

    expect tab.texts(css(".who-counted strong + span"))
      == ["4 registered", "2 registered", "1 registered"]

    expect tab.texts(css(".who-counted .remarks")) == ["ann: The knife's seal is torn."]

    tab.click("Download CSV")
    file = copy tab.downloads()[0]
    rows = csv.rows(file.text(), ',')
    expect file.name == "inventory-1-open.csv" and rows.size == 1 + 7 + 3 + 1
    expect rows[2] == ["EV-2200", "Wallet", "CR-7", "A-1", "Misplaced", "bo found it on B-1.", ""]
    expect rows[8] == ["'=SUM(1)", "", "", "A-1", "Unknown label", "Typed by bo.", ""]
    expect rows[11][..5] == ["'=SUM(1)", "", "", "A-1", "Dispute: Unanswered"]
  })
}

test "the latest count stands, whichever counter joined first" {
  play(() => {
    room = counted_room()
    room.count(room.ann, "B-1", "EV-5500")
    expect result_of(room, "EV-6600").0 is :missing
  })
}

test "a package that a recount overlooked isn't called a slip for its neighbor" {
  play(() => {
    room = stocked_room()
    _ = room.admin.send(Server.importing.add_all("EV-7701,Vault"))
    _ = room.admin.send(Server.inventories.start("Spring"))
    room.count(room.ann, "Vault", "EV-7700")
    room.count(room.bo, "Vault", "EV-7701")
    expect result_of(room, "EV-7701") == (:found, "")
  })
}

test "a package that's found or misplaced says where an earlier count had it" {
  play(() => {
    room = open_room()
    room.count(room.ann, "A-1", "EV-1100 EV-5500")
    room.count(room.bo, "A-1", "")
    room.count(room.bo, "B-1", "EV-1100 EV-5500")
    expect result_of(room, "EV-1100")
      == (:misplaced, "bo found it on B-1. ann had EV-1100 on A-1 in an earlier count.")
    expect result_of(room, "EV-5500") == (:found, "ann had EV-5500 on A-1 in an earlier count.")
  })
}

test "an earlier count is said to have had the package's label, and not its rival's" {
  play(() => {
    room = misplaced_room(also: "EV-1024,A-1")
    room.count(room.bo, "A-1", "EV-1029")
    expect result_of(room, "EV-1023")
      == (
        :possibly_mistyped,
        "bo typed EV-1029 on A-1. No recount has confirmed the match. "
          + "That label is also near EV-1024, which is missing. "
          + "ann had EV-1023 on A-1 in an earlier count.",
      )
  })
}

test "two lost packages that are near one label name each other, until a recount" {
  play(() => {
    room = open_room("EV-1023,A-1\nEV-1024,A-1\nEV-5570,A-1")
    room.count(room.ann, "A-1", "EV-1029 EV-5570")
    expect result_of(room, "EV-1023")
      == (
        :possibly_mistyped,
        "ann typed EV-1029 on A-1. No recount has confirmed the match. "
          + "That label is also near EV-1024, which is missing.",
      )
    expect result_of(room, "EV-1024")
      == (
        :missing,
        "It isn't in ann's count of A-1, or on any other counted shelf. "
          + "Its label is near EV-1029 on A-1 (suggested for EV-1023).",
      )

    room.count(room.bo, "A-1", "EV-1024 EV-5570")
    expect result_of(room, "EV-1024").0 is :found
    expect result_of(room, "EV-1023")
      == (:missing, "It isn't in bo's recount of A-1, or on any other counted shelf.")
  })
}

test "a label that's near six lost packages names three, and each names it" with test_tabs {
  play(() => {
    tab = room_with_one_label().admin.open_tab("/inventories/1/report")
    expect tab.texts(css(".report h2")) == ["Missing (5)", "Possibly mistyped (1)", "Who counted"]
    missing = "It isn't in ann's count of A-1, or on any other counted shelf. "
      + "Its label is near EV-1029 on A-1 (suggested for EV-1021)."
    mistyped = "ann typed EV-1029 on A-1. No recount has confirmed the match. "
      + "That label is also near EV-1022, EV-1023, EV-1024 and 2 more, which are missing."
    expect tab.texts(css(".explanation > span")) == List.filled(5, missing) + [mistyped]
  })
}

test "a package that a label is ruled out for isn't a rival for it" {
  play(() => {
    room = open_room("EV-1023,A-1\nEV-1024,A-1")
    for person in [copy room.ann, copy room.bo] { room.count(person, "A-1", "EV-1029") }
    room.admin.send(Server.reviewing.rule_out(1, "EV-1023", Placed {
      label: "EV-1029",
      shelf: "A-1",
    }))

    expect result_of(room, "EV-1023").1
      == "It isn't in bo's recount of A-1, or on any other counted shelf. "
        + "A supervisor ruled out EV-1029 on A-1."
    expect result_of(room, "EV-1024").1
      == "ann and bo each typed EV-1029 on A-1, so that package needs inspecting."
  })
}

// ## A misplaced package's label on two shelves

// EV-1023 is gone from A-1. Bo has typed it on EV-1024's shelf, and Cy on EV-7700's.
fn typed_twice(bos: Str, cys: Str, also: Str = "") -> Room {
  room = open_room("EV-1023,A-1\nEV-1024,{bos}\nEV-7700,{cys}\n{also}")
  room.count(room.ann, "A-1", "")
  room.count(room.bo, bos, "EV-1023")
  room.count(room.cy, cys, "EV-7700 EV-1023")
  room
}

test "the sighting on a package's own shelf is suggested, whatever the shelves are called"
    with test_tabs {
  (bos, cys) = each(("B-1", "C-1"), ("C-1", "B-1"))
  play(() => {
    room = typed_twice(bos, cys)
    expect result_of(room, "EV-1023").0 is :misplaced
    expect result_of(room, "EV-1024")
      == (:possibly_mistyped, "bo typed EV-1023 on {bos}. No recount has confirmed the match.")
    expect room.admin.open_tab("/inventories/1/results").is_visible("Recount {bos} for EV-1024")
  })
}

test "the last sighting is left for the misplaced package" {
  play(() => {
    room = typed_twice("B-1", "C-1", also: "EV-1025,C-1")
    expect result_of(room, "EV-1023") == (:misplaced, "bo found it on B-1. cy found it on C-1.")
    expect result_of(room, "EV-1024") is (:possibly_mistyped, why)
      and why.starts_with("bo typed EV-1023 on B-1.")
    expect result_of(room, "EV-1025").0 is :missing
  })
}

test "of a misplaced package's three sightings, two are suggested" {
  play(() => {
    room = open_room("EV-1023,A-1\nEV-1024,B-1\nEV-1025,C-1\nEV-1026,D-1")
    room.count(room.ann, "A-1", "")
    room.count(room.bo, "B-1", "EV-1023")
    room.count(room.cy, "C-1", "EV-1023")
    room.count(room.ann, "D-1", "EV-1023")
    expect result_of(room, "EV-1023")
      == (:misplaced, "bo found it on B-1. cy found it on C-1. ann found it on D-1.")
    expect result_of(room, "EV-1024") is (:possibly_mistyped, why)
      and why.starts_with("bo typed EV-1023 on B-1.")
    expect result_of(room, "EV-1025") is (:possibly_mistyped, why)
      and why.starts_with("cy typed EV-1023 on C-1.")
    expect result_of(room, "EV-1026") is (:missing, why)
      and why.ends_with(
        "Its label is near EV-1023 on B-1 (suggested for EV-1024) "
          + "and EV-1023 on C-1 (suggested for EV-1025)."
      )
  })
}

// ## Disputes

test "the disputes are listed by shelf and label, with who typed each" with test_tabs {
  play(() => {
    room = open_room("EV-1100,A-10,Knife,CR-7\nEV-2200,A-2,Wallet")
    tab = room.admin.open_tab("/inventories/1")
    room.count(room.ann, "A-10", "EV-1100")
    room.count(room.ann, "A-2", "Q-10 Q-9 EV-2200")
    tab.click("To check")
    expect tab.is_visible("There are no disputes.")

    room.count(room.bo, "A-10", "")
    room.count(room.bo, "A-2", "Q-10 EV-2200")
    room.count(room.cy, "A-2", "EV-2200 EV-1100")
    tab.reload()
    expect tab.texts(css(".disputes li > :not(.check)")).chunks(3).map(it => it.join("|")) == [
      "A-2|EV-1100 Knife · CR-7|Typed by cy, but not by ann and bo. Registered on A-10",
      "A-2|Q-9|Typed by ann, but not by bo and cy. Not registered",
      "A-2|Q-10|Typed by ann and bo, but not by cy. Not registered",
      "A-10|EV-1100 Knife · CR-7|Typed by ann, but not by bo. Registered on A-10",
    ]
  })
}

test "a recount that isn't handed in brings no dispute" {
  play(() => {
    room = counted_room()
    room.admin.send(Server.assigning.assign(1, "A-1", 2, room.bo.id))
    room.bo.client.send(Server.counting.add_label(1, "A-1", "Q-9"))
    expect room.admin.send(Server.results.of(1)).disputes == []
  })
}
