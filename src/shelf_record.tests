import test_tabs { css }
import server/scenarios
import ./assigning
import ./counting
import ./main { play }
import ./room { check, counted_room, slip_in_recount }

with scenarios

test "a shelf's counts are side by side, with the disagreements first" with test_tabs {
  play(() => {
    room = counted_room()
    room.count(room.bo, "A-1", "EV-1100 EV-3312 EV-7700")
    tab = room.admin.open_tab("/inventories/1")
    expect tab.texts(css(".turns .badge")) == ["Remarks"]
    tab.click("A-1")
    expect tab.is_visible("The knife's seal is torn.")
    expect tab.texts(css(".hand-ins .badge")) == ["Replaced by a recount", "This count stands"]
    expect tab.texts(css("thead th"))[3..] == ["ann", "bo"]
    expect tab.texts(css("tbody td")).chunks(5).map(cells => cells.join("|")) == [
      "EV-2200|Wallet|A-1|Not typed|Not typed",
      "EV-3312|Phone|A-1|Not typed|Typed",
      "EV-3321||Not registered|Typed|Not typed",
      "EV-4400|Ring|A-1|Not typed|Not typed",
      "EV-7700|Revolver|Vault|Not typed|Typed",
      "EV-1100|Folding knife|A-1|Typed|Typed",
    ]
  })
}

test "a supervisor can't read a sheet before it's handed in" {
  play(() => {
    room = counted_room()
    room.admin.send(Server.assigning.assign(1, "Vault", 2, room.bo.id))
    room.bo.client.send(Server.counting.add_label(1, "Vault", "X1"))
    record = room.admin.send(Server.shelf_record.of(1, "Vault"))
    expect record.counts.size == 1 and record.lines.map(line => line.label) == ["EV-7700"]
  })
}

test "a check is mentioned beside the count that it amends, and changes no sheet" with test_tabs {
  play(() => {
    room = slip_in_recount()
    as_typed = room.dana.send(Server.shelf_record.of(1, "A-1")).lines
    check(room, "EV-1023", true)
    expect room.dana.send(Server.shelf_record.of(1, "A-1")).lines == as_typed
    tab = room.dana.open_tab("/inventories/1/shelves/A-1")
    expect tab.texts(css(".hand-ins .badge"))
      == ["Replaced by a recount", "This count stands, with 1 check"]
    tab.visit("/inventories/1/shelves/B-1")
    expect tab.texts(css(".hand-ins .badge")) == ["This count stands"]
  })
}
