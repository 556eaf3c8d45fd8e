// The report and To check as they're printed. These need layout, so they run in Chromium.
import calls { Edit }
import test_tabs { BrowserTab, css }
import server/scenarios { TestClient }
import ./main { play }
import ./reviewing
import ./room { open_room }

with scenarios

// About the width of a sheet of paper, within its margins.
const page_width = 750

fn printed(supervisor: TestClient, screen: Str) -> BrowserTab {
  tab = supervisor.open_tab("/inventories/1/{screen}")
  tab.resize(page_width, 1000)
  tab.set_printing(true)
  tab
}

// All the text is inside its own box, every box is on the page, and no two lie on each other.
fn expect_legible(tab: BrowserTab) {
  expect not tab.overflows_horizontally(css("html, main, main *"))

  // The marks in a near match are parts of a line, which may wrap around each other.
  boxes = tab.bounding_boxes(css("main :not(:has(*), .near-match *), .near-match"))
  for i, box in boxes {
    expect 0.0 <= box.x and box.x + box.width <= F64(page_width)
    expect not boxes[..i].any(other => other.overlaps(box))
  }
}

test "long labels, shelves, descriptions and notes print whole" with test_tabs {
  (exhibit, hash) = ("2026-CR-000123-EXHIBIT-0007-BAG-A", "SHA256:{"0123456789012345".repeat(4)}")
  (label, shelf, note) = ("W".repeat(40), "M".repeat(40), "n".repeat(200))
  play(() => {
    room = open_room("{exhibit},A-1\nEV-1,A-1,{hash}\n{label},{shelf}")
    room.count(room.ann, "A-1", "")
    room.count(room.ann, shelf, label)
    room.count(room.bo, shelf, "")
    _ = room.admin.send(Server.reviewing.set_note(1, label, Edit.of("", note)))

    report = printed(room.admin, "report")
    for text in [exhibit[..], hash, label, shelf, note] {
      expect report.has_text(css(".report"), text)
    }

    expect_legible(report)

    list = printed(room.admin, "check")
    expect list.is_visible(label) and list.is_visible(shelf)
    expect_legible(list)
  })
}
