// An inventory's totals, and how far it has got on each shelf.
import json { Json }
import server/backend { Staff }
import ./access { Turn }
import ./account
import ./compare { Finding }
import ./history
import ./inventories { Heading }
import ./near_match { Placed }
import ./situation
import ./standing
import ./state { State }
import ./tally { Tally }

pub data TurnSummary {
  key counter_id: Text,
  counter: Text,
  label_count: Int,
  is_handed_in: Bool,
  remarks: Text,
}

// `tally` is of the packages that are registered on this shelf. `strays` is how many labels were
// typed here that point to another shelf's package, and `unknown` how many point to none.
pub data ShelfProgress {
  key name: Text,
  registered: Int,
  turns: List<TurnSummary>,
  tally: Tally,
  strays: Int,
  unknown: Int,
}

pub data Overview {
  heading: Heading,
  revision: Int,
  registered: Int,
  tally: Tally,
  unknown: Int,
  shelves: List<ShelfProgress>,
  unanswered_disputes: Int = 0,
}

// An inventory that has ended is sent just as it was saved.
pub Overview is Json

export query of(staff: Staff, db: State, inventory: Int) -> Overview {
  claim if db.final_overviews.row(inventory) is some(stored) {
    succeeds and standing.inside(stored) == result
  }

  access.final_overview(db, staff, inventory) else work_out(db, staff, inventory)
}

pub fn work_out(db: State, staff: Staff, inventory: Int) -> Overview {
  now = situation.load(db, staff, inventory)
  (findings, unknown) = (now.comparison.findings, now.comparison.unknown)
  var by_shelf = Map<Text, List<Finding>>()
  for finding in findings {
    by_shelf.get_or_insert(finding.package.shelf, []).push(finding)
  }

  // One label can be a second sighting of its own package, and a near match for another.
  strays = Set.of(findings.flat_map(finding => strays_of(finding))).keys()

  shelves = now.turns.map((name, turns) => {
    own = by_shelf.get(name) else []
    ShelfProgress {
      name,
      registered: own.size,
      turns: turns.map(turn => summary(db, turn)),
      tally: Tally(own),
      strays: strays.count(typed => typed.shelf == name),
      unknown: unknown.count(typed => typed.shelf == name),
    }
  })

  heading = inventories.heading(db, staff, inventory)
  Overview {
    heading,
    revision: history.revision(db, staff),
    registered: findings.size,
    tally: Tally(findings),
    unknown: unknown.size,
    shelves,
    unanswered_disputes: now.disputes.count(dispute => dispute.check is none),
  }
}

fn strays_of(finding: Finding) -> List<Placed> {
  if finding.suggestion is some(near) and near.shelf != finding.package.shelf { return [near] }

  finding.elsewhere.map(shelf => Placed { label: finding.package.label, shelf })
}

fn summary(db: State, turn: Turn) -> TurnSummary {
  TurnSummary {
    counter_id: turn.counter_id,
    counter: account.name_of(db, turn.counter_id),
    label_count: turn.label_count,
    is_handed_in: turn.handed_in is not none,
    remarks: turn.handed_in?.writing.remarks else "",
  }
}
