// Follows the example in README.md, through the page.
import test_tabs { BrowserTab, css }
import server/scenarios { TestClient }
import ./account { signed_in }
import ./main { play }
import ./people { invited }

with scenarios

const rows = """
  Label,Shelf,Description,Case
  EV-1023,A-1,Folding knife,CR-118
  EV-4470,A-1,Wallet,CR-118
  EV-5581,A-1,Ring,CR-204
  EV-6694,A-1,Phone,CR-204
  EV-7702,B-1,Laptop,CR-311
  """

fn count(counter: TestClient, shelf: Str, labels: [Str]) {
  tab = counter.open_tab("/")
  tab.click("Count {shelf}")
  for label in labels {
    tab.type("Label", label)
    tab.press("enter")
  }

  tab.click("Hand in")
  tab.click("Hand it in")
  tab.close()
}

fn results_shown(tab: BrowserTab) -> List<Text> {
  tab.click("By package")
  tab.reload()
  (labels, categories) = (tab.texts(css(".package-name .tag")), tab.texts(css("tbody .badge")))
  List.filled_by(labels.size, row => "{labels[row]} {categories[row]}")
}

test "README.md's example runs as it's shown" with test_tabs {
  set_time_limit(5m)
  play(() => {
    tab = signed_in("admin").open_tab("/")
    tab.click("Register")
    tab.click("Import")
    tab.type(css("textarea"), rows)
    tab.click("Import them")
    expect tab.is_visible("Added 5 packages and 2 shelves.")

    (ann, bo) = (invited("ann", shown_as: "Ann").0, invited("bo", shown_as: "Bo").0)
    tab.click("Inventories")
    tab.type("Title", "Spring")
    for step in ["Start counting", "Share them out", "Ann", "Bo", "Deal them out"] {
      tab.click(step)
    }

    count(ann, "A-1", ["EV-1032", "EV-6694"])
    count(bo, "B-1", ["EV-7702", "EV-4470", "OLD-98"])
    expect results_shown(tab) == [
      "EV-5581 Missing",
      "EV-1023 Possibly mistyped",
      "EV-4470 Misplaced",
      "EV-6694 Found",
      "EV-7702 Found",
    ]
    expect tab.texts(css(".explanation > span"))[..3] == [
      "It isn't in Ann's count of A-1, or on any other counted shelf.",
      "Ann typed EV-1032 on A-1. No recount has confirmed the match.",
      "Bo found it on B-1.",
    ]

    for step in ["Recount A-1 for EV-1023", "Bo", "Send them"] { tab.click(step) }
    count(bo, "A-1", ["EV-1023"])
    expect results_shown(tab) == [
      "EV-5581 Missing", "EV-6694 Missing", "EV-4470 Misplaced", "EV-1023 Found", "EV-7702 Found",
    ]
    expect tab.is_visible("Ann typed EV-1032, and Bo's recount confirmed that it was a slip.")

    tab.click("To check")
    expect tab.is_visible("1 dispute, 1 unanswered")
    tab.click("It's there: EV-6694 on A-1")
    tab.click("Close inventory")
    expect tab.has_text(
      css("dialog"),
      "3 found, 1 misplaced, 0 possibly mistyped and 1 missing, with 1 unknown label.",
    )

    for step in ["Close it", "Report", "Download CSV"] { tab.click(step) }
    expect tab.downloads()[0].text().contains("OLD-98,,,B-1,Unknown label")
    for step in ["Update the register", "Move EV-4470", "Move 1 package"] { tab.click(step) }
    expect tab.is_visible("Moved 1 package.")
  })
}
