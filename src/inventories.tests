import calls { Edit, Seen }
import test_tabs
import server/scenarios
import ./account { signed_in }
import ./importing
import ./main { play }
import ./register
import ./room { details, listing_of, open_room, stocked_room }
import ./shelves

with scenarios

test "a supervisor starts an inventory, and only one is open at a time" with test_tabs {
  play(() => {
    admin = stocked_room().admin
    tab = admin.open_tab("/")
    tab.type("Title", "Spring")
    tab.click("Start counting")
    expect tab.address() == "/inventories/1"
    tab.visit("/")
    expect tab.is_visible("Started by Admin on Mar 1, 2027")
      and not tab.is_visible("Start counting")
    expect admin.send(Server.inventories.start("Again")) fails e
      and e.message == "An inventory is already open."
  })
}

test "an inventory needs something to look for" {
  play(() => {
    expect signed_in("admin").send(Server.inventories.start("Spring")) fails e
      and e.message == "Register some packages first."
  })
}

test "the register is locked while an inventory is open" with test_tabs {
  play(() => {
    admin = open_room().admin
    knife = listing_of(admin, "EV-1100")
    replies = [
      admin.post_call(Server.register.add(details("EV-9", "A-1"))),
      admin.post_call(
        Server.register.update(knife.id, Edit.of(knife.details, details("EV-9", "A-1")))
      ),
      admin.post_call(Server.register.remove(Seen.of(knife), "Lost")),
      admin.post_call(Server.importing.add_all("EV-9,A-1")),
      admin.post_call(Server.shelves.add("C-1")),
      admin.post_call(Server.shelves.remove("A-1")),
    ]

    expect replies.all(reply => reply.contains("The register is locked"))
    tab = admin.open_tab("/register")
    expect tab.is_visible("EV-1100")
    expect not tab.is_visible(each("Add a package", "Import", "Edit EV-1100"))
    tab.click("Shelves")
    expect not tab.is_visible("Add shelf")
  })
}
