import test_tabs { css }
import server/scenarios
import ./account { signed_in }
import ./importing
import ./main { play }

test "shelves are listed in natural order, and each name is used once" with scenarios, test_tabs {
  play(() => {
    tab = signed_in("admin").open_tab("/shelves")
    for name in ["A-10", " Vault ", "A-2", "vault"] {
      tab.type("New shelf", name)
      tab.click("Add shelf")
    }

    expect tab.texts(css(".list strong")) == ["A-2", "A-10", "Vault"]
    expect tab.is_visible("There's already a shelf named Vault.")
  })
}

test "a shelf with a no-break space in its name is the same shelf" with scenarios {
  play(() => {
    admin = signed_in("admin")
    _ = admin.send(Server.importing.add_all("EV-1,Bay 2\nEV-2,Bay\u{a0}2"))
    expect admin.send(Server.shelves.list()) == [Shelf { name: "Bay 2", package_count: 2 }]
  })
}
