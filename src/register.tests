import test_tabs { css }
import server/scenarios { TestClient }
import ./account { signed_in }
import ./main { play }
import ./room { details, listing_of, log_of }

with scenarios

fn with_two_shelves() -> TestClient {
  admin = signed_in("admin")
  for name in ["A-1", "A-2"] { admin.send(Server.shelves.add(name)) }
  admin
}

test "a supervisor registers a package, moves it and removes it, and it's all logged"
    with test_tabs {
  play(() => {
    admin = with_two_shelves()
    tab = admin.open_tab("/register")
    tab.click("Add a package")
    tab.type("Label", " ev-101 ")
    tab.type("Description", "Knife")
    tab.type("Case number", "CR-7")
    tab.type(css("dialog select"), "A-1")
    tab.click(css("dialog button.primary"))
    expect tab.value(css("#label-field")) == "" and tab.value("Case number") == "CR-7"
    tab.click("Done")
    expect tab.texts(css("tbody td")) == ["EV-101", "Knife", "CR-7", "A-1", ""]
    expect tab.is_visible("1 package on 2 shelves. Counters never see this.")

    tab.click("Edit EV-101")
    tab.type(css("dialog select"), "A-2")
    tab.click("Save")
    tab.click("Edit EV-101")
    tab.click("Remove…")
    tab.type("Reason", "Destroyed by order.")
    tab.click("Remove from the register")
    expect tab.is_visible("No packages are registered yet.")
    expect log_of(admin)[2..] == [
      "Admin: Registered EV-101 (Knife, CR-7) on A-1.",
      "Admin: Changed EV-101 (Knife, CR-7) on A-1 to EV-101 (Knife, CR-7) on A-2.",
      "Admin: Removed EV-101 (Knife, CR-7) on A-2. Reason: Destroyed by order.",
    ]
  })
}

test "no two packages have the same label, however it's typed" {
  play(() => {
    admin = with_two_shelves()
    for label in ["EV-1", "EV-2"] { admin.send(Server.register.add(details(label, "a-1"))) }
    expect admin.send(Server.register.add(details("ev-1 ", "A-2"))) fails e
      and e.message == "EV-1 is already in the register."
    second = listing_of(admin, "EV-2")
    relabeling = Edit.of(second.details, details("EV-1", "A-1"))
    expect admin.send(Server.register.update(second.id, relabeling)) fails e
      and e.message == "EV-1 is already in the register."
  })
}

test "every package is on a shelf that exists" with test_tabs {
  play(() => {
    admin = with_two_shelves()
    admin.send(Server.register.add(details("EV-1", "A-1")))
    tab = admin.open_tab("/shelves")
    expect tab.texts(css(".list small")) == ["1 package", "0 packages"]
    expect not tab.is_visible("Remove A-1")
    expect admin.send(Server.shelves.remove("A-1")) fails e and e.message.contains("still has")
    tab.click("Remove A-2")
    expect admin.send(Server.register.add(details("EV-2", "A-2"))) fails e
      and e.message == "There's no shelf named A-2."
  })
}

test "a screen that's behind can't overwrite or remove a package that has changed" {
  play(() => {
    admin = with_two_shelves()
    admin.send(Server.register.add(details("EV-1", "A-1")))
    seen = listing_of(admin, "EV-1")
    _ = admin.send(Server.register.update(seen.id, Edit.of(seen.details, details("EV-1", "A-2"))))
    stale = Edit.of(seen.details, details("EV-9", "A-1"))
    expect admin.send(Server.register.update(seen.id, stale)) fails e
      and e.code == "changed_elsewhere"
    expect admin.send(Server.register.remove(Seen.of(seen), "Gone")) fails e
      and e.code == "changed_elsewhere"
  })
}

test "several packages go on one shelf, with only their labels typed" with test_tabs {
  play(() => {
    admin = with_two_shelves()
    tab = admin.open_tab("/register")
    tab.click("Add a package")
    tab.type(css("dialog select"), "A-2")
    for label in ["EV-1", "EV-2", "ev-1"] {
      tab.type(css("#label-field"), label)
      tab.press("enter")
    }

    expect tab.is_visible("EV-1 is already in the register.")
    expect admin.send(Server.register.list()).map(it => it.details)
      == [details("EV-1", "A-2"), details("EV-2", "A-2")]
  })
}
