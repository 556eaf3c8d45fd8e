import tasks
import test_tabs { css, wait }
import server/scenarios
import ./assigning
import ./counting
import ./main { play }
import ./near_match { Placed }
import ./overview
import ./reviewing
import ./room {
  Room, category_of, check, log_of, open_room, overlooked, recounted_room, result_of, results_in,
  slip_in_recount, two_strays,
}

with scenarios

fn answers(room: Room) -> List<Text> {
  results_in(room).disputes.map(it => {
    answer = it.answer.map(given => if given.is_there { "there" } else { "not there" })
    "{it.label} on {it.shelf}: {answer else "unanswered"}"
  })
}

fn found_count(room: Room) -> Int { room.dana.send(Server.overview.of(1)).tally.found }

test "a check finds a package that the recount overlooked, and can be changed" {
  play(() => {
    room = recounted_room("EV-1023 EV-5570", none)
    expect answers(room) == []
    room.count(room.bo, "A-1", "EV-1023 EV-8841")
    expect answers(room) == ["EV-5570 on A-1: unanswered"]
    expect category_of(room, "EV-5570") is :missing

    check(room, "EV-5570", true)
    expect found_count(room) == 4
    expect result_of(room, "EV-5570").1
      == "ann had EV-5570 on A-1 in an earlier count. dana checked A-1, and EV-5570 is there."
    expect room.dana.send(Server.overview.of(1)).shelves[0].turns[1].label_count == 2

    first = results_in(room)
    check(room, "EV-5570", true)
    room.admin.send(Server.checking.answer(1, "A-1", "EV-5570", Seen.of(2), true))
    expect results_in(room) == first
    expect log_of(room.dana, about: "Checked") == ["dana: Checked A-1: EV-5570 is there."]

    check(room, "EV-5570", false)
    expect result_of(room, "EV-5570")
      == (
        :missing,
        "It isn't in bo's recount of A-1, or on any other counted shelf. "
          + "ann had EV-5570 on A-1 in an earlier count. dana checked A-1, and EV-5570 isn't there.",
      )
    expect log_of(room.dana, about: "Checked")[1..] == ["dana: Checked A-1: EV-5570 isn't there."]
  })
}

test "a check moves a suggestion on, or strikes it off, and confirms no slip" {
  play(() => {
    room = slip_in_recount()
    expect answers(room) == ["EV-1023 on A-1: unanswered", "EV-1029 on A-1: unanswered"]
    expect category_of(room, "EV-1023") is :possibly_mistyped
    expect category_of(room, "EV-1024") is :missing

    check(room, "EV-1023", true)
    packages = results_in(room).packages
    expect category_of(room, "EV-1023") is :found
    expect not packages.any(it => it.explanation.contains("slip"))
    expect packages[0].label == "EV-1024" and packages[0].suggestion?.label == "EV-1029"

    check(room, "EV-1029", false)
    expect category_of(room, "EV-1024") is :missing and results_in(room).unknown == []
    expect answers(room) == ["EV-1023 on A-1: there", "EV-1029 on A-1: not there"]

    label = each("EV-1024", "EV-5570")
    expect check(room, label, each(true, false)) fails e
      and e.message == "{label} isn't in dispute on A-1."
    expect log_of(room.dana, about: "Checked").size == 2
  })
}

test "a confirmed slip leaves nothing to check" {
  play(() => {
    room = recounted_room("EV-1029 EV-5570 EV-8841", "EV-1023 EV-5570 EV-8841")
    expect found_count(room) == 4 and answers(room) == []
    expect result_of(room, "EV-1023").1.ends_with("confirmed that it was a slip.")
    expect check(room, each("EV-1029", "EV-1023"), true) fails e
      and e.message.ends_with("isn't in dispute on A-1.")
  })
}

// EV-1024 is registered on B-1. On A-1, Ann has seen it, and Bo has seen only EV-1023.
fn neighbors(on_b: Str) -> Room {
  recounted_room(
    "EV-1024 EV-5570 EV-8841",
    "EV-1023 EV-5570 EV-8841",
    "EV-3306 {on_b}",
    also: "EV-1024,B-1",
  )
}

test "a registered label isn't a slip while its own shelf's count lacks it" {
  play(() => {
    room = neighbors(on_b: "")
    expect result_of(room, "EV-1023") == (:found, "")
    expect category_of(room, "EV-1024") is :missing
    expect answers(room) == ["EV-1024 on A-1: unanswered"]
    check(room, "EV-1024", true)
    expect category_of(room, "EV-1024") is :misplaced

    // It could now be a slip, but the answer stands.
    room.count(room.ann, "B-1", "EV-3306 EV-1024")
    expect answers(room) == ["EV-1024 on A-1: there"]
  })
}

test "a registered label is a slip for just as long as its own shelf's latest count has it" {
  play(() => {
    room = neighbors(on_b: "EV-1024")
    expect result_of(room, "EV-1023")
      == (:found, "ann typed EV-1024, and bo's recount confirmed that it was a slip.")
    expect category_of(room, "EV-1024") is :found and answers(room) == []
    room.dana.send(Server.assigning.assign(1, "B-1", 2, room.ann.id))
    expect check(room, "EV-1024", true) fails e and e.message == "EV-1024 isn't in dispute on A-1."

    // A check of its own shelf isn't a count.
    room.ann.hand_in("B-1", "EV-3306")
    check(room, "EV-1024", true, shelf: "B-1")
    expect result_of(room, "EV-1023") == (:found, "")
    expect answers(room) == ["EV-1024 on A-1: unanswered", "EV-1024 on B-1: there"]
  })
}

test "a registered label isn't a slip until its own shelf has been counted" {
  play(() => {
    room = open_room("EV-1023,A-1\nEV-1024,B-1")
    room.count(room.ann, "A-1", "EV-1024")
    room.count(room.bo, "A-1", "EV-1023")
    expect result_of(room, "EV-1023") == (:found, "")
    expect category_of(room, "EV-1024") is :not_counted
    expect answers(room) == ["EV-1024 on A-1: unanswered"]

    room.count(room.cy, "B-1", "EV-1024")
    expect result_of(room, "EV-1023")
      == (:found, "ann typed EV-1024, and bo's recount confirmed that it was a slip.")
    expect category_of(room, "EV-1024") is :found and answers(room) == []
  })
}

test "of two recounts that confirm a slip, the explanation names the latest" {
  play(() => {
    room = open_room("EV-1023,A-1")
    room.count(room.ann, "A-1", "EV-1029")
    room.count(room.bo, "A-1", "EV-1023")
    room.count(room.cy, "A-1", "EV-1023")
    expect answers(room) == []
    expect result_of(room, "EV-1023")
      == (:found, "ann typed EV-1029, and cy's recount confirmed that it was a slip.")
  })
}

test "a label isn't a slip for a package if one count has both" {
  play(() => {
    room = recounted_room("EV-1023 EV-1029 EV-5570 EV-8841", "EV-1029 EV-5570 EV-8841")
    room.count(room.cy, "A-1", "EV-1023 EV-5570 EV-8841")
    expect result_of(room, "EV-1023") == (:found, "")
    expect answers(room) == ["EV-1029 on A-1: unanswered"]
    check(room, "EV-1029", true)
    expect results_in(room).unknown.map(it => "{it.label} on {it.shelf}") == ["EV-1029 on A-1"]
  })
}

test "a check can bring back a near match, but isn't a second counter" {
  play(() => {
    room = recounted_room("EV-1029 EV-5570 EV-8841", "EV-5570 EV-8841")
    expect category_of(room, "EV-1023") is :missing
    expect answers(room) == ["EV-1029 on A-1: unanswered"]
    expect check(room, "EV-1023", true) fails e and e.message == "EV-1023 isn't in dispute on A-1."

    check(room, "EV-1029", true)
    expect result_of(room, "EV-1023")
      == (
        :possibly_mistyped,
        "ann typed EV-1029 on A-1. No recount has confirmed the match. "
          + "dana checked A-1, and EV-1029 is there.",
      )
    expect not results_in(room).packages[0].may_rule_out
    near = Placed { label: "EV-1029", shelf: "A-1" }
    expect room.dana.send(Server.reviewing.rule_out(1, "EV-1023", near)) fails e
      and e.message.starts_with("A near match stays a suggestion")
  })
}

test "a near match that two earlier counts have can be checked, and then ruled out" {
  play(() => {
    room = open_room("EV-1023,A-1")
    room.count(room.ann, "A-1", "EV-1029")
    room.count(room.bo, "A-1", "EV-1029")
    room.count(room.cy, "A-1", "")
    expect category_of(room, "EV-1023") is :missing
    expect results_in(room).disputes.map(it => "{it.label}: {it.explanation}")
      == ["EV-1029: Typed by ann and bo, but not by cy."]

    check(room, "EV-1029", true)
    expect category_of(room, "EV-1023") is :possibly_mistyped
    expect results_in(room).packages[0].may_rule_out

    near = Placed { label: "EV-1029", shelf: "A-1" }
    room.dana.send(Server.reviewing.rule_out(1, "EV-1023", near))
    expect category_of(room, "EV-1023") is :missing
    expect answers(room) == ["EV-1029 on A-1: there"]
    expect results_in(room).unknown.map(it => "{it.label}: {it.explanation}")
      == ["EV-1029: Typed by ann and bo. dana checked A-1, and EV-1029 is there."]
  })
}

test "a check can make a package misplaced or a label unknown, on that shelf alone" {
  play(() => {
    room = two_strays()
    expect answers(room) == ["EV-3306 on A-1: unanswered", "ZZ-77 on A-1: unanswered"]
    for label in ["EV-3306", "ZZ-77"] { check(room, label, true) }
    all = results_in(room)
    expect result_of(room, "EV-3306")
      == (
        :misplaced,
        "ann had EV-3306 on A-1 in an earlier count. dana checked A-1, and EV-3306 is there.",
      )
    expect all.unknown[0].explanation == "Typed by ann. dana checked A-1, and ZZ-77 is there."
    expect all.packages[0].shelf_to_recount == "A-1"
    expect all.unknown.map(it => "{it.label} {it.shelf} {it.typed_by}") == ["ZZ-77 A-1 ann"]
    shelf = each("B-1", "Nowhere")
    expect check(room, "EV-3306", true, shelf) fails e
      and e.message == "EV-3306 isn't in dispute on {shelf}."
  })
}

test "a label that's struck off is still said to have been typed" {
  play(() => {
    room = recounted_room("", "EV-3306 ZZ-77", on_b: "ZZ-77")
    for label in ["EV-3306", "ZZ-77"] { check(room, label, false) }
    expect result_of(room, "EV-3306")
      == (
        :missing,
        "It isn't in cy's count of B-1. bo typed EV-3306 on A-1. dana checked A-1, and EV-3306 isn't there.",
      )
    expect results_in(room).unknown.map(it => "{it.shelf}: {it.explanation}")
      == ["B-1: Typed by cy. bo typed ZZ-77 on A-1. dana checked A-1, and ZZ-77 isn't there."]
  })
}

test "striking off a label leaves the slip that it confirmed" {
  play(() => {
    room = recounted_room("EV-3307", "EV-3306")
    check(room, "EV-3306", false)
    expect answers(room) == ["EV-3306 on A-1: not there"]
    expect result_of(room, "EV-3306") is (:found, why)
      and why.starts_with("ann typed EV-3307, and bo's recount confirmed that it was a slip.")
  })
}

test "a check lasts until another count of its shelf is handed in" {
  play(() => {
    room = overlooked()
    check(room, "EV-5570", true)
    room.count(room.ann, "B-1", "EV-3306")
    room.dana.send(Server.assigning.assign(1, "A-1", 3, room.cy.id))
    expect category_of(room, "EV-5570") is :found
    room.dana.send(Server.assigning.take_back(1, "A-1", room.cy.id))
    expect category_of(room, "EV-5570") is :found
    room.dana.send(Server.assigning.assign(1, "A-1", 3, room.cy.id))
    expect category_of(room, "EV-5570") is :found

    seen = Seen.of(results_in(room).disputes[0].turn)
    room.cy.hand_in("A-1", "EV-1023 EV-8841")
    expect result_of(room, "EV-5570") is (:missing, why) and not why.contains("dana")
    expect answers(room) == ["EV-5570 on A-1: unanswered"]
    expect room.dana.send(Server.checking.answer(1, "A-1", "EV-5570", seen, true)) fails e
      and e.message == "A-1 has been counted again. Look before you answer."

    check(room, "EV-5570", true)
    expect category_of(room, "EV-5570") is :found and log_of(room.dana, about: "Checked").size == 2
  })
}

test "a check that races with a hand-in doesn't outlast it" {
  set_time_limit(5m)
  play(() => {
    room = overlooked()
    room.dana.send(Server.assigning.assign(1, "A-1", 3, room.cy.id))
    replies = simulate(only: [], () => tasks.map_index(2, i => if i == 0 {
      room.dana.post_call(Server.checking.answer(1, "A-1", "EV-5570", Seen.of(2), true))
    } else {
      room.cy.client.post_call(Server.counting.hand_in(1, "A-1", Seen.of([]), ""))
    }))

    expect replies[1].status() == 200
    expect replies[0].status() == 200 or replies[0].body.contains("has been counted again")
    expect category_of(room, "EV-5570") is :missing
    expect log_of(room.dana, about: "Checked").size
      == if replies[0].status() == 200 { 1 } else { 0 }
  })
}

test "two supervisors who give the same answer at once log it once" {
  set_time_limit(5m)
  play(() => {
    room = overlooked()
    (people, answering) = (
      [copy room.dana, copy room.admin],
      Server.checking.answer(1, "A-1", "EV-5570", Seen.of(2), true),
    )

    replies = simulate(only: [], () => tasks.map_index(2, i => people[i].post_call(answering)))
    expect replies.all(reply => reply.status() == 200)
      and log_of(room.dana, about: "Checked").size == 1
  })
}

// ## The page

test "a supervisor answers from the list, which counts what's unanswered" with test_tabs {
  play(() => {
    tab = slip_in_recount().dana.open_tab("/inventories/1/check")
    expect tab.is_visible("2 disputes, 2 unanswered")
    tab.click("It isn't there: EV-1023 on A-1")
    expect tab.texts(css(".check > div:first-child"))[0].starts_with("Not there Checked by dana on")
    tab.click("It's there: EV-1023 on A-1")
    expect tab.is_visible("2 disputes, 1 unanswered")
    expect tab.texts(css(".check > div:first-child")) is [first, "Unanswered"]
      and first.starts_with("There Checked by dana on Mar 1, 2027")
    expect tab.texts(css(".check [aria-pressed=true]")) == ["It's there"]
    expect tab.texts(css(".figure strong")) == ["4", "0", "1", "0", "0"]
  })
}

test "a supervisor answers from a package's result, about its label or its suggestion"
    with test_tabs {
  play(() => {
    tab = slip_in_recount().dana.open_tab("/inventories/1/results")
    expect tab.texts(css(".question small")) == ["Is EV-1023 on A-1?", "Is EV-1029 on A-1?"]
    tab.click("It's there: EV-1023 on A-1")
    expect tab.texts(css(".question small")) == ["Is EV-1029 on A-1?", "Is EV-1023 on A-1?"]
    tab.click("It isn't there: EV-1029 on A-1")
    expect tab.texts(css(".figure strong")) == ["4", "0", "0", "1", "0"]
  })
}

test "a supervisor answers from an unknown label's result" with test_tabs {
  play(() => {
    tab = recounted_room("", "ZZ-77").dana.open_tab("/inventories/1/unknown")
    tab.click("It's there: ZZ-77 on A-1")
    expect tab.has_text(css("tbody"), "Typed by bo. dana checked A-1, and ZZ-77 is there.")
    tab.click("It isn't there: ZZ-77 on A-1")
    expect tab.is_visible("There are no unknown labels.")
  })
}

test "an answer from a screen that was opened before a hand-in is refused, once" with test_tabs {
  play(() => {
    room = overlooked()
    check(room, "EV-5570", true)
    tab = room.dana.open_tab(each("/inventories/1/check", "/inventories/1/results"))
    room.count(room.cy, "A-1", "EV-1023 EV-8841")
    wait(5s)
    tab.click("It's there: EV-5570 on A-1")
    expect answers(room) == ["EV-5570 on A-1: unanswered"]
    wait(5s)
    tab.click("It's there: EV-5570 on A-1")
    expect answers(room) == ["EV-5570 on A-1: there"]
  })
}
