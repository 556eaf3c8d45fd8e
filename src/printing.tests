// The report and To check as they're printed. These need layout, so they run in Chromium.
import calls { Edit, Seen }
import test_tabs { BrowserTab, css }
import server/scenarios { TestClient }
import ./account { signed_in }
import ./checking
import ./ending
import ./inventories
import ./main { play }
import ./people { invited }
import ./register { Details }
import ./reviewing
import ./room { Counter, Room, counter, open_room }
import ./shelves

with scenarios

// About the width of a sheet of paper, within its margins.
const page_width = 750

fn printed(supervisor: TestClient, screen: Str) -> BrowserTab {
  tab = supervisor.open_tab("/inventories/1/{screen}")
  tab.resize(page_width, 1000)
  tab.set_printing(true)
  tab
}

// All the text is inside its own box, every box is on the page, and no two lie on each other.
fn expect_legible(tab: BrowserTab) {
  expect not tab.overflows_horizontally(css("html, main, main *"))

  // The marks in a near match are parts of a line, which may wrap around each other.
  boxes = tab.bounding_boxes(css("main :not(:has(*), .near-match *), .near-match"))
  for i, box in boxes {
    expect 0.0 <= box.x and box.x + box.width <= F64(page_width)
    expect not boxes[..i].any(other => other.overlaps(box))
  }
}

test "long labels, shelves, descriptions and notes print whole" with test_tabs {
  (exhibit, hash) = ("2026-CR-000123-EXHIBIT-0007-BAG-A", "SHA256:{"0123456789012345".repeat(4)}")
  (label, shelf, note) = ("W".repeat(40), "M".repeat(40), "n".repeat(200))
  play(() => {
    room = open_room("{exhibit},A-1\nEV-1,A-1,{hash}\n{label},{shelf}")
    room.count(room.ann, "A-1", "")
    room.count(room.ann, shelf, label)
    room.count(room.bo, shelf, "")
    _ = room.admin.send(Server.reviewing.set_note(1, label, Edit.of("", note)))

    report = printed(room.admin, "report")
    for text in [exhibit[..], hash, label, shelf, note] {
      expect report.has_text(css(".report"), text)
    }

    expect_legible(report)

    list = printed(room.admin, "check")
    expect list.is_visible(label) and list.is_visible(shelf)
    expect_legible(list)
  })
}

// ## Every section, with everything as long as it may be

table Filling | unit: Str {
  one_word    | "W"
  words       | "WWWWW W"
  lines       | "W\nW"
  punctuation | "W%@"
  ideographs  | "證"
  widest      | "‱"
}

// It has this many characters, and ends with `last`.
fn Filling.text(self, length: Int, last: Str = "W") -> Text {
  body = @unit.repeat(length).chars.list()[..length - last.char_count()].map(c => "{c}")
  body.join("") + last
}

test "whatever the app accepts prints whole, in each section and in To check" with test_tabs {
  set_time_limit(5m)
  filling = each(Filling.all)
  play(() => {
    [ann, bo] = ["ann", "bo"].map(name => {
      (client, id) = invited(name, shown_as: filling.text(100, last: name))
      Counter { client, id }
    }) else panic("there are two")

    (dana, _) = invited("dana", :supervisor, shown_as: filling.text(100))
    room = Room { admin: signed_in("admin"), dana, ann, bo, cy: counter("cy") }

    // Of these, only the first two are near each other.
    ends = ["111", "119", "333", "444", "666", "777", "AAA", "CCC"]
    [mistyped, slip, missing, misplaced, found, uncounted, unknown, dropped] =
      ends.map(last => label_of(filling, last)) else panic("there are eight")
    [home, other, skipped] =
      ["A", "B", "C"].map(last => filling.text(40, last)) else panic("there are three")
    for shelf in [copy home, copy other, copy skipped] { dana.send(Server.shelves.add(shelf)) }
    for label in [copy mistyped, copy missing, copy misplaced, copy found, copy uncounted] {
      dana.send(Server.register.add(Details {
        label,
        shelf: if label == uncounted { skipped } else { home },
        case_number: filling.text(60),
        description: filling.text(200),
      }))
    }

    long = filling.text(2_000)
    _ = dana.send(Server.inventories.start(filling.text(80)))
    room.count(ann, other, "{misplaced} {unknown}", remarks: long)
    room.count(ann, home, "{missing} {found} {dropped}", remarks: long)
    for label in [copy missing, copy found, copy uncounted, copy unknown, copy dropped] {
      _ = dana.send(Server.reviewing.set_note(1, label, Edit.of("", long)))
    }

    room.count(bo, home, "{slip} {found}", remarks: long)
    dana.send(Server.checking.answer(1, home, missing, Seen.of(2), false))
    for has_ended in [false, true] {
      if has_ended { dana.send(Server.ending.abandon(1, filling.text(500))) }
      report = printed(dana, "report")
      expect report.count(css(".report h2")) == 9
      expect_legible(report)

      list = printed(dana, "check")
      expect list.count(css(".disputes li")) == 3
      expect_legible(list)
    }
  })
}

// The scenes put spaces between labels.
fn label_of(filling: Filling, last: Str) -> Text {
  filling.text(40, last).replace(" ", "-").replace("\n", "-")
}
