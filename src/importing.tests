import test_tabs { css }
import server/scenarios
import ./account { signed_in }
import ./main { play }

with scenarios

test "a supervisor imports a file, and later pastes a longer version of it" with test_tabs {
  play(() => {
    tab = signed_in("admin").open_tab("/register")
    tab.click("Import")
    tab.add_file("room.csv", "text/csv", "Label,Shelf\nev-1,Vault\nEV-2,vault\n")
    tab.type(css("input[type=file]"), "room.csv")
    tab.click("Import them")
    expect tab.is_visible("Added 2 packages and 1 shelf.")

    tab.click("Import")
    tab.type(css("textarea"), "EV-1\tVault\nEV-2\tVault\nEV-3\tVault\tRifle")
    tab.click("Import them")
    expect tab.is_visible("Added 1 package, and skipped 2 already registered.")
    expect tab.texts(css("tbody .tag")) == ["EV-1", "EV-2", "EV-3"]
  })
}

test "one bad row stops the whole import" {
  play(() => {
    admin = signed_in("admin")
    _ = admin.send(Server.importing.add_all("EV-1,A-1"))
    expect admin.send(Server.importing.add_all("EV-2,B-1\nEV-1,B-1")) fails e
      and e.message
        == "Row 2: EV-1 is already registered, with other details. Nothing was imported."
    expect admin.send(Server.importing.add_all("EV-2,B-1\nev-2,B-1")) fails e
      and e.message == "Row 2: EV-2 is in row 1 too. Nothing was imported."
    expect admin.send(Server.register.list()).size == 1
    expect admin.send(Server.shelves.list()).size == 1
    expect admin.send(Server.history.list(none)).entries.map(it => it.text)
      == ["Imported 1 package into the register."]
  })
}
