// How far an inventory has got, shelf by shelf.
import server/backend { Staff }
import ./access { Turn }
import ./account
import ./inventories { Heading }
import ./state { State }

pub data TurnSummary { key counter_id: Text, counter: Text, label_count: Int, is_handed_in: Bool }

pub data ShelfProgress { key name: Text, registered: Int, turns: List<TurnSummary> }

pub data Overview { heading: Heading, shelves: List<ShelfProgress> }

export query of(staff: Staff, db: State, inventory: Int) -> Overview {
  heading = inventories.heading(db, staff, inventory)
  shelves = access.shelves(db, staff).map(name => ShelfProgress {
    name,
    registered: db.packages.count_by(it => it.shelf, name),
    turns: access.turns(db, staff, inventory, name).map(turn => summary(db, turn)),
  })

  Overview { heading, shelves }
}

fn summary(db: State, turn: Turn) -> TurnSummary {
  TurnSummary {
    counter_id: turn.counter_id,
    counter: account.name_of(db, turn.counter_id),
    label_count: turn.label_count,
    is_handed_in: turn.handed_in is not none,
  }
}
