import tasks
import test_tabs { css }
import server/scenarios
import ./main { play }
import ./people { id_of, invited }
import ./room { open_room }

with scenarios

test "a supervisor assigns a shelf, shares out the rest, and takes one back" with test_tabs {
  play(() => {
    tab = open_room().admin.open_tab("/inventories/1")
    expect tab.texts(css(".board h3")) == ["A-1", "B-1", "Vault"]
    expect tab.texts(css(".board header small")) == ["4 registered", "2 registered", "1 registered"]
    tab.click("Assign B-1")
    tab.click("bo")
    tab.click("Send them")
    expect tab.is_visible("2 shelves have no counter yet.")

    tab.click("Share them out")
    for name in ["ann", "bo"] { tab.click(name) }
    tab.click("Deal them out")
    tab.click("Take back B-1")
    tab.click("Take it back")
    expect tab.texts(css(".turns li"))
      == ["ann is counting, 0 so far", "Not assigned", "bo is counting, 0 so far"]
    tab.click("Assign B-1")
    expect tab.texts(css(".choices small")) == ["1 shelf to do", "1 shelf to do", "Free"]
  })
}

test "of two supervisors who assign a shelf at once, one is told who has it" {
  play(() => {
    room = open_room()
    simulate(only: [], () => {
      orders = [(copy room.admin, copy room.ann.id), (copy room.dana, copy room.bo.id)]
      replies = tasks.map_index(
        2,
        i => orders[i].0.post_call(Server.assigning.assign(1, "A-1", 1, orders[i].1)),
      )
      expect replies.count(reply => reply.status() == 200) == 1
      expect replies.count(reply => reply.contains("is already counting A-1.")) == 1
    })
  })
}

test "a shelf can't go to a supervisor, to someone who has left, or to nobody" with test_tabs {
  play(() => {
    (room, (_, sue_id)) = (open_room(), invited("sue", :supervisor))
    room.admin.send(Server.assigning.assign(1, "B-1", 1, room.bo.id))
    room.admin.send(Server.people.set_disabled(room.bo.id, true))
    for id in [sue_id, copy room.bo.id, "nobody"] {
      expect room.admin.send(Server.assigning.assign(1, "A-1", 1, id)) fails e
        and e.message.starts_with("Only a counter")
      expect room.admin.send(Server.assigning.share_out(1, [copy room.ann.id, copy id])) fails e
        and e.message.starts_with("Only a counter")
    }

    expect room.admin.open_tab("/inventories/1").texts(css(".turns li"))
      == ["Not assigned", "bo can no longer count", "Not assigned"]
  })
}

test "a shelf can be taken back from someone whose invitation was withdrawn" with test_tabs {
  play(() => {
    admin = open_room().admin
    admin.send(Server.people.invite("al", "al@example.com", :counter))
    al_id = id_of(admin, "al")
    admin.send(Server.assigning.assign(1, "A-1", 1, al_id))
    admin.send(Server.people.withdraw(al_id))
    tab = admin.open_tab("/inventories/1")
    expect tab.is_visible("al can no longer count")
    tab.click("Take back A-1")
    tab.click("Take it back")
    expect tab.is_visible("Assign A-1")
  })
}

test "a shelf is only taken back from the counter whom the question named" with test_tabs {
  play(() => {
    room = open_room()
    room.admin.send(Server.assigning.assign(1, "A-1", 1, room.ann.id))
    tab = room.admin.open_tab("/inventories/1")
    tab.click("Take back A-1")
    room.admin.send(Server.assigning.take_back(1, "A-1", room.ann.id))
    room.admin.send(Server.assigning.assign(1, "A-1", 1, room.bo.id))
    expect scenarios.becomes_true(1m, () => tab.screen().contains("bo is counting"))
    tab.click("Take it back")
    expect tab.is_visible("bo is counting, 0 so far")
  })
}
