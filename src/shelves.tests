import test_tabs { css }
import server/scenarios
import ./account { signed_in }
import ./importing
import ./main { play }
import ./register
import ./room { details }

test "shelves are listed in natural order, and each name is used once" with scenarios, test_tabs {
  play(() => {
    tab = signed_in("admin").open_tab("/shelves")
    for name in ["A-10", " Vault ", "A-2", "vault"] {
      tab.type("New shelf", name)
      tab.click("Add shelf")
    }

    expect tab.texts(css(".list strong")) == ["A-2", "A-10", "Vault"]
    expect tab.is_visible("There's already a shelf named Vault.")
  })
}

test "a shelf with a no-break space in its name is the same shelf" with scenarios {
  play(() => {
    admin = signed_in("admin")
    _ = admin.send(Server.importing.add_all("EV-1,Bay 2\nEV-2,Bay\u{a0}2"))
    expect admin.send(Server.shelves.list()) == [Shelf { name: "Bay 2", package_count: 2 }]
  })
}

test "names that look alike are one shelf, whichever way they come in" with scenarios {
  set_time_limit(5m)
  space = each(" ", "  ", "\u{a0}", " \u{200b}")
  names = ["-", "\u{2011}", "\u{2013}", "\u{ad}-"].map(dash => "bay{space}A{dash}1")
  play(() => {
    admin = signed_in("admin")
    admin.send(Server.shelves.add("Bay A\u{2010}1"))
    for i, name in names {
      expect admin.send(Server.shelves.add(name)) fails e
        and e.message == "There's already a shelf named Bay A\u{2010}1."
      expect admin.send(Server.importing.add_all("EV-{i},{name}")).new_shelves == 0
      admin.send(Server.register.add(details("X-{i}", name)))
    }

    admin.send(Server.shelves.add("Bay A1"))
    expect admin.send(Server.shelves.list()).map(it => it.package_count).sorted() == [0, 8]
  })
}
