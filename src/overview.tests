import test_tabs { css }
import server/scenarios { becomes_true }
import ./assigning
import ./counting
import ./importing
import ./inventories
import ./main { play }
import ./room { counted_room, open_room, stocked_room }
import ./shelves

with scenarios

test "the totals, the bar and each shelf show what the counts found" with test_tabs {
  play(() => {
    tab = counted_room().admin.open_tab("/inventories/1")
    expect tab.texts(css(".figure span"))
      == ["Found", "Misplaced", "Possibly mistyped", "Missing", "Unknown labels"]
    expect tab.texts(css(".figure strong")) == ["4", "1", "1", "1", "2"]
    expect tab.attribute(css(".bar .is-found"), "style") is some(style)
      and style.contains("flex-grow: 4")
    expect tab.count(css(".bar span")) == 4
    expect tab.is_visible("3 of 3 shelves counted · 7 packages registered")
    expect tab.texts(css("[aria-label='Shelf A-1'] .chips .badge"))
      == ["1 misplaced", "1 possibly mistyped", "1 missing"]
    expect tab.texts(css("[aria-label='Shelf B-1'] .chips .badge"))
      == ["1 from another shelf", "2 unknown"]
    expect tab.texts(css("[aria-label='Shelf Vault'] .chips .badge")) == ["Matches the register"]
  })
}

test "a sheet counts only once it's handed in, and the screen follows by itself" with test_tabs {
  play(() => {
    room = open_room()
    room.admin.send(Server.assigning.assign(1, "A-1", 1, room.ann.id))
    room.ann.client.send(Server.counting.add_label(1, "A-1", "EV-1100"))
    tab = room.admin.open_tab("/")
    expect tab.texts(css(".figure strong")) == ["0", "0", "0", "0", "0"]
    expect tab.is_visible("0 of 3 shelves counted · 7 packages registered · 7 not counted yet")

    room.ann.hand_in("A-1", "EV-5500 EV-6600")
    expect becomes_true(5s, () => tab.texts(css(".figure strong")) == ["1", "2", "0", "3", "0"])
    expect tab.is_visible("1 of 3 shelves counted · 7 packages registered · 1 not counted yet")
  })
}

test "a shelf with all of its own packages doesn't match if it has another's too" with test_tabs {
  play(() => {
    room = open_room()
    room.count(room.ann, "B-1", "EV-5500")
    room.count(room.ann, "Vault", "EV-7700 EV-66OO")
    tab = room.admin.open_tab("/inventories/1")
    expect tab.texts(css(".chips .badge")) == ["1 possibly mistyped", "1 from another shelf"]

    // It's the shelf with the odd label that needs a recount, and Ann has finished both of hers.
    tab.click("By package")
    tab.click("Recount Vault for EV-6600")
    expect tab.texts(css(".choices small")) == ["Already counted it", "Free", "Free"]
    tab.click("Cancel")
    tab.click("By shelf")
    tab.click("Assign A-1")
    expect tab.texts(css(".choices small")) == ["Free", "Free", "Free"]
  })
}

test "a label that points to two other shelves' packages is one stray" with test_tabs {
  play(() => {
    room = stocked_room()
    _ = room.admin.send(Server.importing.add_all("EV-7701,Vault"))
    _ = room.admin.send(Server.inventories.start("Spring"))
    room.count(room.ann, "Vault", "EV-7700")
    room.count(room.ann, "B-1", "EV-5500 EV-6600 EV-7700")
    expect room.admin.open_tab("/inventories/1")
        .texts(css("[aria-label='Shelf B-1'] .chips .badge"))
      == ["1 from another shelf"]
  })
}

// Any two of these labels are near each other.
const series: List<Text> = ["N-1", "N-3", "N-4"]

test "each label on a shelf with nothing registered is one stray" (
  at_home: [Bool; 3],
  astray: [Bool; 3],
) {
  set_time_limit(5m)
  play(() => {
    room = stocked_room()
    _ = room.admin.send(Server.importing.add_all(series.map(it => "{it},Vault").join("\n")))
    room.admin.send(Server.shelves.add("Spare"))
    _ = room.admin.send(Server.inventories.start("Spring"))
    for (shelf, sees) in [("Vault", at_home), ("Spare", astray)] {
      room.count(room.ann, shelf, [0, 1, 2].filter(i => sees[i]).map(i => copy series[i]).join(" "))
    }

    spare = room.admin.send(Server.overview.of(1)).shelves.first_where(it => it.name == "Spare")
    expect spare?.strays == astray.count(it => it)
  })
}
