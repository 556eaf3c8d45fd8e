// Plays random inventories on the real server, and compares them with a slow and obvious model.
import server/scenarios
import ../share/categories { Category }
import ./assigning
import ./counting
import ./ending { close_now }
import ./main { play }
import ./results { result_of }
import ./room { open_room }

with scenarios

// Two of these are on A-1 and one is on B-1. The last is a slip for EV-3312, and is near no other.
const labels: List<Text> = ["EV-1100", "EV-3312", "EV-5500", "EV-3321"]
const homes: List<Text> = ["A-1", "A-1", "B-1"]

data Visit { is_ann: Bool, is_first_shelf: Bool, sees: [Bool; 4], is_taken_back: Bool }
type Visits = List<Visit> where it.size <= 6

fn Visit.shelf(self) -> Str {
  if @is_first_shelf { "A-1" } else { "B-1" }
}

fn modeled(handed_in: [Visit], package: Int) -> Category {
  standing =
    ["A-1", "B-1"].filter_map(shelf => copy handed_in.last_where(it => it.shelf() == shelf))
  at_home = standing.first_where(visit => visit.shelf() == homes[package])
  if at_home is some(visit) and visit.sees[package] { return :found }
  if standing.any(visit => visit.sees[package]) { return :misplaced }
  if at_home is none { return :not_counted }
  if package == 1 and standing.any(visit => visit.sees[3]) { :possibly_mistyped } else { :missing }
}

test "the results follow the latest count of each shelf, through any run of recounts" (
  visits: Visits,
) {
  set_time_limit(5m)
  play(() => {
    room = open_room()
    var handed_in = List<Visit>()
    for visit in visits {
      (counter, shelf) = (if visit.is_ann { copy room.ann } else { copy room.bo }, visit.shelf())
      earlier = handed_in.filter(it => it.shelf() == shelf)
      reply = room.admin.post_call(Server.assigning.assign(1, shelf, earlier.size + 1, counter.id))
      expect (reply.status() != 200) == earlier.any(it => it.is_ann == visit.is_ann)
      if reply.status() != 200 { continue }

      for i, label in labels {
        if visit.sees[i] {
          counter.client.send(Server.counting.add_label(1, shelf, label))
        }
      }

      if visit.is_taken_back {
        room.admin.send(Server.assigning.take_back(1, shelf, counter.id))
      } else {
        counter.hand_in(shelf, "")
        handed_in.push(visit)
      }
    }

    expected = List.filled_by(homes.size, package => modeled(handed_in, package))
    expect labels[..homes.size].map(label => result_of(room, label).0) == expected

    // The store's rules take whatever report this leads to, and it says the same.
    room.count(room.ann, "Vault", "")
    if Set.of(handed_in.map(visit => visit.is_first_shelf)).size == 2 {
      close_now(room.admin)
    } else {
      expect close_now(room.admin) fails e and e.message.ends_with("hasn't been counted yet.")
      room.admin.send(Server.ending.abandon(1, "Out of time"))
    }

    expect labels[..homes.size].map(label => result_of(room, label).0) == expected
  })
}
