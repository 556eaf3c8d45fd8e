// Plays random inventories on the real server, and compares them with a slow and obvious model.
import calls { Seen }
import server/scenarios
import ../share/categories { Category }
import ./assigning
import ./checking
import ./counting
import ./ending
import ./main { play }
import ./results
import ./room { Room, close_now, open_room, result_of }

with scenarios

// Two of these are on A-1 and one is on B-1. The last is a slip for EV-3312, and is near no other.
const labels: List<Text> = ["EV-1100", "EV-3312", "EV-5500", "EV-3321"]
const homes: List<Text> = ["A-1", "A-1", "B-1"]

data Visit { is_ann: Bool, is_first_shelf: Bool, sees: [Bool; 4], is_taken_back: Bool }
type Visits = List<Visit> where it.size <= 6

fn Visit.shelf(self) -> Str {
  if @is_first_shelf { "A-1" } else { "B-1" }
}

fn modeled(handed_in: [Visit], package: Int) -> Category {
  standing =
    ["A-1", "B-1"].filter_map(shelf => copy handed_in.last_where(it => it.shelf() == shelf))
  at_home = standing.first_where(visit => visit.shelf() == homes[package])
  if at_home is some(visit) and visit.sees[package] { return :found }
  if standing.any(visit => visit.sees[package]) { return :misplaced }
  if at_home is none { return :not_counted }
  if package == 1 and standing.any(visit => visit.sees[3]) { :possibly_mistyped } else { :missing }
}

test "the results follow the latest count of each shelf, through any run of recounts" (
  visits: Visits,
) {
  set_time_limit(5m)
  play(() => {
    room = open_room()
    var handed_in = List<Visit>()
    for visit in visits {
      (counter, shelf) = (if visit.is_ann { copy room.ann } else { copy room.bo }, visit.shelf())
      earlier = handed_in.filter(it => it.shelf() == shelf)
      reply = room.admin.post_call(Server.assigning.assign(1, shelf, earlier.size + 1, counter.id))
      expect (reply.status() != 200) == earlier.any(it => it.is_ann == visit.is_ann)
      if reply.status() != 200 { continue }

      for i, label in labels {
        if visit.sees[i] {
          counter.client.send(Server.counting.add_label(1, shelf, label))
        }
      }

      if visit.is_taken_back {
        room.admin.send(Server.assigning.take_back(1, shelf, counter.id))
      } else {
        counter.hand_in(shelf, "")
        handed_in.push(visit)
      }
    }

    expected = List.filled_by(homes.size, package => modeled(handed_in, package))
    expect labels[..homes.size].map(label => result_of(room, label).0) == expected

    // The store's rules take whatever report this leads to, and it says the same.
    room.count(room.ann, "Vault", "")
    if Set.of(handed_in.map(visit => visit.is_first_shelf)).size == 2 {
      close_now(room.admin)
    } else {
      expect close_now(room.admin) fails e and e.message.ends_with("hasn't been counted yet.")
      room.admin.send(Server.ending.abandon(1, "Out of time"))
    }

    expect labels[..homes.size].map(label => result_of(room, label).0) == expected
  })
}

// ## With checks

// A count, and then the answers that a supervisor tries to give for its shelf.
data Round { sees: [Bool; 4], answers: [Bool?; 4] }
type Rounds = List<Round> where it.size <= 3

// What has been handed in for a shelf, and the answers that were taken since its latest count.
data ShelfModel { name: Text, counts: List<[Bool; 4]> = [], answers: [Bool?; 4] = [none; 4] }

// A recount had EV-3312 in place of an earlier count's EV-3321, which nobody has typed since, and
// no count has both.
fn ShelfModel.is_confirmed_slip(self, label: Int) -> Bool {
  if @counts.any(sees => sees[1] and sees[3]) { return false }
  label == 3 and List.filled_by(@counts.size, at => at).any(at => {
    @counts[at][1]
      and @counts[..at].any(sees => sees[3] and not sees[1])
      and not @counts[at..].any(sees => sees[3])
  })
}

fn ShelfModel.is_disputed(self, label: Int) -> Bool {
  if @counts.size < 2 { return false }
  in_earlier = @counts[..@counts.size - 1].any(sees => sees[label])
  if @counts[@counts.size - 1][label] {
    not in_earlier and homes.get(label) != @name
  } else {
    in_earlier and not @is_confirmed_slip(label)
  }
}

fn ShelfModel.stands(self) -> Visit? {
  var sees = copy try @counts.last()
  for i, answer in @answers {
    if answer is some(is_there) { sees[i] = is_there }
  }

  Visit { is_ann: false, is_first_shelf: @name == "A-1", sees, is_taken_back: false }
}

fn is_found_or_misplaced(category: Category) -> Bool { category is :found | :misplaced }

fn expect_as_modeled(room: Room, shelves: [ShelfModel]) {
  all = room.admin.send(Server.results.of(1))
  var disputes = List<(Text, Text, Bool?)>()
  for shelf in shelves {
    for i in [0, 1, 3, 2] {
      if shelf.is_disputed(i) { disputes.push((shelf.name, labels[i], shelf.answers[i])) }
    }
  }

  expect all.disputes.map(it => (it.shelf, it.label, it.answer?.is_there)) == disputes

  standing = shelves.filter_map(shelf => shelf.stands())
  unchecked = shelves.filter_map(shelf => ShelfModel { ..shelf, answers: [none; 4] }.stands())
  resting = [0, 1, 2].count(
    i => is_found_or_misplaced(modeled(standing, i))
      and not is_found_or_misplaced(modeled(unchecked, i))
  )
  expect disputes.is_empty()
    or all.reliance.starts_with(if resting == 0 { "No " } else { "{resting} " })

  for i, label in labels[..homes.size] {
    result = all.packages.first_where(it => it.label == label) else panic("it has no result")
    expect result.category == modeled(standing, i)
    for shelf in shelves {
      said = "checked {shelf.name}, and {label}"
      expect result.explanation.contains("{said} is there.") == (shelf.answers[i] == true)
      expect result.explanation.contains("{said} isn't there.") == (shelf.answers[i] == false)

      // Whatever was checked, it isn't said to be absent from a count that has it.
      if shelf.counts.last() is some(sees) and sees[i] {
        expect not result.explanation.contains("any other counted shelf")
        expect not result.explanation.contains("count of {shelf.name}")
      }
    }
  }
}

test "disputes and results follow the rules, through any run of recounts and checks" (
  on_a: Rounds,
  on_b: Rounds,
) {
  set_time_limit(5m)
  play(() => {
    room = open_room()
    counters = [copy room.ann, copy room.bo, room.cy]
    var shelves = [ShelfModel { name: "A-1" }, ShelfModel { name: "B-1" }]
    for turn, person in counters {
      for at, rounds in [copy on_a, copy on_b] {
        (round, name) = (rounds.get(turn) else continue, copy shelves[at].name)
        typed = [0, 1, 2, 3].filter(i => round.sees[i]).map(i => copy labels[i])
        room.count(person, name, typed.join(" "))
        shelves[at] = ShelfModel { name, counts: shelves[at].counts + [round.sees] }
        for i, answer in round.answers {
          is_there = answer else continue
          answering = Server.checking.answer(1, name, labels[i], Seen.of(turn + 1), is_there)
          expect room.admin.post_call(answering).status()
            == if shelves[at].is_disputed(i) { 200 } else { 400 }
          if shelves[at].is_disputed(i) { shelves[at].answers[i] = is_there }
        }

        expect_as_modeled(room, shelves)
      }
    }

    room.admin.send(Server.ending.abandon(1, "Out of time"))
    expect_as_modeled(room, shelves)
  })
}

// ## In a numbered series

// Any two of these are near. The first is registered on A-1, the second on B-1, and the last isn't.
const series: List<Text> = ["EV-1023", "EV-1024", "EV-1029"]

// Which of those a count has, and which answers a supervisor then tries to give.
data Pass { sees: [Bool; 3], answers: [Bool?; 3] }
type Passes = List<Pass> where it.size <= 3

test "a lost package can be checked wherever its label was handed in, and is then found" (
  on_a: [Pass; 3],
  on_b: Passes,
) {
  set_time_limit(5m)
  shelves = [("A-1", on_a.map(it => it)), ("B-1", on_b.map(it => it))]
  play(() => {
    room = open_room("EV-1023,A-1\nEV-1024,B-1")
    for turn, person in [copy room.ann, copy room.bo, room.cy] {
      for (name, passes) in shelves {
        pass = passes.get(turn) else continue
        typed = [0, 1, 2].filter(i => pass.sees[i]).map(i => copy series[i])
        room.count(person, name, typed.join(" "))
        for i, answer in pass.answers {
          is_there = answer else continue
          _ = room.admin.post_call(
            Server.checking.answer(1, name, series[i], Seen.of(turn + 1), is_there)
          )
        }

        // A lost package's label is never explained away as a slip.
        all = room.admin.send(Server.results.of(1))
        for result in all.packages.filter(it => not is_found_or_misplaced(it.category)) {
          expect not all.packages.any(it => it.explanation.contains("typed {result.label}, and "))
        }
      }
    }

    for i, label in series[..2] {
      for (name, passes) in shelves {
        if is_found_or_misplaced(result_of(room, label).0) or not passes.any(pass => pass.sees[i]) {
          continue
        }

        disputes = room.admin.send(Server.results.of(1)).disputes
        expect disputes.any(it => it.label == label and it.shelf == name)
        for is_there in [true, false] {
          room.admin.send(Server.checking.answer(1, name, label, Seen.of(passes.size), is_there))
          expect is_found_or_misplaced(result_of(room, label).0) == is_there
        }
      }
    }
  })
}
