import test_tabs { css }
import server/scenarios
import ./assigning
import ./counting
import ./ending
import ./main { play }
import ./results
import ./room { close_now, counted_room, odd_phone, open_room, result_of }

with scenarios

test "a note is shown with its result, and doesn't change it" with test_tabs {
  play(() => {
    room = counted_room()
    tab = room.admin.open_tab("/inventories/1/results")
    tab.click("Note on EV-4400")
    tab.type(css("textarea"), "In Courtroom 4.")
    tab.click("Save")
    expect tab.texts(css(".note")) == ["Note: In Courtroom 4."]
    expect result_of(room, "EV-4400").0 is :missing

    _ = room.admin.send(Server.reviewing.set_note(1, "OLD-98", Edit.of("", "From 1998.")))
    tab.click("Unknown")
    expect tab.texts(css(".note")) == ["Note: From 1998."]
  })
}

test "a note is refused if it's behind, is about nothing, or comes after closing" with test_tabs {
  play(() => {
    admin = counted_room().admin
    _ = admin.send(Server.reviewing.set_note(1, "EV-4400", Edit.of("", "First")))
    expect admin.send(Server.reviewing.set_note(1, "EV-4400", Edit.of("", "Second"))) fails e
      and e.code == "changed_elsewhere"
    expect admin.send(Server.reviewing.set_note(1, "EV-9", Edit.of("", "What?"))) fails e
      and e.kind is :not_found
    close_now(admin)
    expect admin.send(Server.reviewing.set_note(1, "EV-4400", Edit.of("First", ""))) fails e
      and e.message == "That inventory has ended."
    tab = admin.open_tab("/inventories/1/results")
    expect tab.is_visible("Note: First") and not tab.is_visible("Note on EV-4400")
  })
}

test "a near match can be ruled out, but only after a recount has repeated it" with test_tabs {
  play(() => {
    room = counted_room()
    expect not room.admin.open_tab("/inventories/1/results").is_visible("Rule out EV-3321")
    ruling_out = Server.reviewing.rule_out(1, "EV-3312", odd_phone)
    expect room.admin.send(ruling_out) fails e
      and e.message.starts_with("A near match stays a suggestion")

    room.count(room.bo, "A-1", "EV-1100 EV-3321")
    tab = room.admin.open_tab("/inventories/1/results")
    tab.click("Rule out EV-3321")
    tab.click("Rule it out")
    expect tab.texts(css(".figure strong")) == ["4", "1", "0", "2", "3"]
    expect result_of(room, "EV-3312") is (:missing, why)
      and why.ends_with("A supervisor ruled out EV-3321 on A-1.")
    expect room.admin.send(ruling_out) fails e and e.message.contains("is no longer suggested")
  })
}

test "neither another shelf's count nor an unfinished recount lets a match be ruled out" {
  play(() => {
    room = counted_room()
    room.count(room.bo, "Vault", "EV-7700 EV-3321")
    room.admin.send(Server.assigning.assign(1, "A-1", 2, room.bo.id))
    room.bo.client.send(Server.counting.add_label(1, "A-1", "EV-3321"))
    ruling_out = Server.reviewing.rule_out(1, "EV-3312", odd_phone)
    expect not room.admin.send(Server.results.of(1)).packages.any(it => it.may_rule_out)
    expect room.admin.send(ruling_out) fails e
      and e.message.starts_with("A near match stays a suggestion")

    // It then stays ruled out on that shelf, through a note and in the report.
    room.bo.hand_in("A-1", "")
    room.admin.send(ruling_out)
    _ = room.admin.send(Server.reviewing.set_note(1, "EV-3312", Edit.of("", "It's another phone.")))
    close_now(room.admin)
    expect result_of(room, "EV-3312") is (:possibly_mistyped, why)
      and why.starts_with("bo typed EV-3321 on Vault.")
      and why.ends_with("A supervisor ruled out EV-3321 on A-1.")
  })
}

test "ruling out a package on one shelf doesn't dismiss a near match on another" {
  play(() => {
    room = counted_room()
    room.count(room.bo, "A-1", "EV-1100 EV-3321")
    room.admin.send(Server.reviewing.rule_out(1, "EV-3312", odd_phone))
    room.count(room.bo, "Vault", "EV-7700 EV-3321")
    expect result_of(room, "EV-3312") is (:possibly_mistyped, why)
      and why.starts_with("bo typed EV-3321 on Vault. No recount has confirmed the match.")
  })
}

type Shelves = List<OddShelf> where it.size <= 6

table OddShelf | title: Str {
  home         | "A-1"
  other        | "B-1"
  vault        | "Vault"
}

test "a package is missing only once each of its near matches was recounted and ruled out" (
  visits: Shelves,
) {
  set_time_limit(5m)
  play(() => {
    room = open_room()
    var counted = List<OddShelf>()
    for shelf in [OddShelf.home, :home] + visits {
      earlier = counted.count(it => it == shelf)
      if earlier == 2 { continue }
      room.count(if earlier == 0 { room.ann } else { room.bo }, shelf.title, "EV-3321")
      counted.push(shelf)
    }

    var rulings = 0
    loop {
      packages = room.admin.send(Server.results.of(1)).packages
      near = packages.first_where(it => it.may_rule_out)?.suggestion else break
      room.admin.send(Server.reviewing.rule_out(1, "EV-3312", near))
      rulings += 1
    }

    expect rulings <= OddShelf.all.count(shelf => counted.count(it => it == shelf) == 2)
    expect result_of(room, "EV-3312").0
      == if rulings == Set.of(counted).size { :missing } else { :possibly_mistyped }
  })
}

test "only the near match that the question named is ruled out" with test_tabs {
  play(() => {
    room = open_room()
    for person in [copy room.ann, copy room.bo] { room.count(person, "A-1", "EV-3321 EV-3912") }
    tab = room.admin.open_tab("/inventories/1/results")
    tab.click("Rule out EV-3321")
    room.admin.send(Server.reviewing.rule_out(1, "EV-3312", odd_phone))
    expect scenarios.becomes_true(1m, () => tab.screen().contains("each typed EV-3912"))
    tab.click("Rule it out")
    expect result_of(room, "EV-3312").0 is :possibly_mistyped
  })
}

test "a label that's known to be another package is never called a confirmed slip" {
  play(() => {
    room = counted_room()
    room.count(room.bo, "A-1", "EV-1100 EV-3321")
    room.admin.send(Server.reviewing.rule_out(1, "EV-3312", odd_phone))
    room.count(room.cy, "A-1", "EV-1100 EV-3312")
    expect result_of(room, "EV-3312") == (:found, "A supervisor ruled out EV-3321 on A-1.")
  })
}

test "a note on an unknown label is in the report, though a recount drops the label"
    with test_tabs {
  play(() => {
    room = counted_room()
    _ = room.admin.send(Server.reviewing.set_note(1, "OLD-98", Edit.of("", "Sent to the clerk.")))
    room.count(room.ann, "B-1", "EV-5500 EV-6600")
    close_now(room.admin)
    expect room.admin.open_tab("/inventories/1/report").is_visible("Note: Sent to the clerk.")
  })
}

test "a note whose label has gone can be removed from the draft report" with test_tabs {
  play(() => {
    room = counted_room()
    _ = room.admin.send(Server.reviewing.set_note(1, "OLD-98", Edit.of("", "A misreading?")))
    room.count(room.ann, "B-1", "EV-5500 EV-6600")
    tab = room.admin.open_tab("/inventories/1/report")
    expect tab.is_visible("Other notes (1)")
    tab.click("Note on OLD-98")
    tab.type(css("textarea"), "")
    tab.click("Save")
    expect not tab.is_visible("Other notes (1)")
    expect tab.count(css(".tag", text: "OLD-98"))
      == tab.count(css(".disputes .tag", text: "OLD-98"))
  })
}

test "every note is in the report and its spreadsheet, whatever is counted later" with test_tabs {
  set_time_limit(5m)
  play(() => {
    room = open_room()
    room.count(room.ann, "B-1", "EV-5500 EV-2200 EV-3321 OLD-98")
    labels = ["EV-2200", "EV-3312", "EV-3321", "EV-5500", "EV-6600", "EV-7700", "OLD-98"]
    for label in labels {
      _ = room.admin.send(Server.reviewing.set_note(1, label, Edit.of("", "About {label}.")))
    }

    if each(true, false) { room.count(room.ann, "A-1", "") }
    if each(false, true) { room.count(room.bo, "B-1", "EV-6600") }
    if each(true, false) { room.count(room.bo, "Vault", "EV-7700") }
    room.admin.send(Server.ending.abandon(1, "Out of time"))

    tab = room.admin.open_tab("/inventories/1/report")
    expect tab.texts(css(".note")).sorted() == labels.map(label => "Note: About {label}.")
    tab.click("Download CSV")
    spreadsheet = tab.downloads()[0].text()
    expect labels.all(label => spreadsheet.contains("About {label}."))
  })
}
