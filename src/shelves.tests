import test_tabs { css }
import server/scenarios
import ./account { signed_in }
import ./main { play }

test "shelves are listed in natural order, and each name is used once" with scenarios, test_tabs {
  play(() => {
    tab = signed_in("admin").open_tab("/shelves")
    for name in ["A-10", " Vault ", "A-2", "vault"] {
      tab.type("New shelf", name)
      tab.click("Add shelf")
    }

    expect tab.texts(css(".list strong")) == ["A-2", "A-10", "Vault"]
    expect tab.is_visible("There's already a shelf named Vault.")
  })
}
