import test_tabs { css }
import server/scenarios
import ./account { signed_in }
import ./main { play }
import ./shelves

test "the log is newest first, and its pages join up" with scenarios, test_tabs {
  play(() => {
    admin = signed_in("admin")
    tab = admin.open_tab("/log")
    expect tab.is_visible("Nothing has happened yet.")
    for number in 1..=101 { admin.send(Server.shelves.add("A-{number}")) }
    tab.reload()
    newest = tab.texts(css(".log span"))
    expect newest.size == 100
    expect newest[0] == "Added shelf A-101." and newest[99] == "Added shelf A-2."
    tab.click("Older entries")
    expect tab.texts(css(".log span")) == ["Added shelf A-1."]
    expect tab.texts(css(".log small"))[0].starts_with("Admin · Mar 1, 2027")
    expect not tab.is_visible("Older entries")
  })
}
