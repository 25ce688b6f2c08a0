import ./timetable { Contact }

fn once(a: NodeId, b: NodeId, start: Seconds) -> Contact {
  Contact { ends: (a, b), start, length: 1 }
}

fn routes_of(kinds: [Kind], contacts: [Contact]) -> Routes {
  Routes.new(kinds, Timetable.new(kinds.size, contacts))
}

test "depths follow the contacts, however the nodes are listed, and parties come last" {
  routes = routes_of(
    [:party, :relay, :relay, :surface],
    [once(0, 3, 0), once(0, 1, 0), once(1, 2, 0), once(2, 3, 0)],
  )
  expect routes.order(0).top_down == [3, 2, 1, 0]
}

fn regular(a: NodeId, b: NodeId, count: Int = 100) -> Contact {
  Contact { ends: (a, b), start: 0, length: 1, period: 10, count }
}

test "a meeting in passing sets no depth, whether the lasting link repeats, is listed or stays open" {
  lasting: List<Contact> = match each(0..3) {
    0 => [regular(0, 2)]
    1 => List.filled_by(100, at => once(0, 2, at * 10))
    else => [Contact { ends: (0, 2), start: 0, length: 1000 }]
  }

  contacts = lasting + [regular(2, 1), once(0, 1, 0), once(0, 1, 2000)]
  expect routes_of([:surface, :relay, :relay], contacts).order(0).top_down == [0, 2, 1]
}

test "a party that visits both ends comes last, unless it outlasts the relays twice over" {
  (rounds, top_down) = each((199, [0, 1, 2, 3]), (200, [0, 1, 3, 2]))
  contacts = [regular(0, 1, 200), regular(1, 2), regular(0, 3, rounds), regular(3, 2, rounds)]
  expect routes_of([:surface, :relay, :relay, :party], contacts).order(0).top_down == top_down[..]
}

test "where no contact comes round, the lengths of contacts don't change the depths" {
  long = [
    Contact { ends: (0, 2), start: 0, length: 900 },
    Contact { ends: (2, 1), start: 950, length: 9 },
  ]
  expect routes_of([:surface, :relay, :party], long[..] + [once(0, 1, 990)]).order(0).top_down
    == [0, 1, 2]
}

// Nodes 0, 2 and 1 form a chain from 0s to 9990s, and an entrance joins 0 to 1 with these contacts.
fn with_entrance(entrance: [Contact]) -> Routes {
  routes_of([:surface, :relay, :relay], [regular(0, 2, 1000), regular(2, 1, 1000)][..] + entrance)
}

fn spell(a: NodeId, b: NodeId, start: Seconds, count: Int) -> Contact {
  Contact { ..regular(a, b, count), start }
}

test "the order changes just as an entrance opens, has a lull, opens again and shuts" {
  routes = with_entrance([spell(0, 1, 1000, 301), spell(0, 1, 5000, 301)])
  (by_chain, by_entrance) = ([0, 2, 1], [0, 1, 2])
  expect routes.first_order.top_down == by_chain
  expect routes.changes.first_items(4).map(change => change.time) == [1000, 4001, 5000, 8001]
  for (now, top_down) in [
    (999, by_chain),
    (1000, by_entrance),
    (4000, by_entrance),
    (4001, by_chain),
  ] {
    expect routes.order(now).top_down == top_down
  }
}

test "an extra meeting while an entrance is open doesn't hide a later lull" {
  routes = with_entrance([spell(0, 1, 0, 601), once(0, 1, 505), once(0, 1, 9000)])
  expect routes.order(7000).top_down == [0, 2, 1]
}

test "the order stays put for a link that begins a little late, rests each night, or is slow" {
  entrance: List<Contact> = match each(0..4) {
    0 => [spell(0, 1, 59, 1000)]
    1 => List.filled_by(10, day => spell(0, 1, day * 1000, 100 - 50 * min(9 - day, 1)))
    2 => [Contact { ..regular(0, 1, 11), period: 1000 }]
    else => List.filled_by(11, week => once(0, 1, week * 1000))
  }

  routes = with_entrance(entrance)
  expect routes.first_order.top_down == [0, 1, 2] and routes.changes.is_empty()
}

test "the order stays put while slow links take turns to begin" {
  hourly = [(0, 2, 600), (2, 1, 1200), (0, 1, 7200)].map(((a, b, start)) => {
    Contact { ends: (a, b), start, length: 10, period: 3600, count: 100 }
  })

  routes = routes_of([:surface, :relay, :relay], hourly)
  expect routes.first_order.top_down == [0, 1, 2] and routes.changes.is_empty()
}

test "links that stay open cover for one that has closed" {
  open = [(0, 2, 900), (2, 1, 900), (0, 1, 600)].map(((a, b, length)) => {
    Contact { ends: (a, b), start: 0, length }
  })

  expect routes_of([:surface, :relay, :relay], open).order(600).top_down == [0, 2, 1]
}

// Node 2 visits nodes 0 and 1 in turn, for this many rounds each, and those are joined from 9000s.
fn with_visits(kind: Kind, stays: [Int]) -> Routes {
  visits = List.filled_by(stays.size, at => spell(at % 2, 2, stays[..at].sum() * 10, stays[at]))
  routes_of([:surface, :relay, kind], visits + [spell(0, 1, 9000, 700)])
}

const uneven_stays = [50, 20, 20, 50, 50, 50, 50, 50, 50, 50]

test "a party that wanders back and forth doesn't cover for a link that's yet to be rigged" {
  routes = with_visits(:party, uneven_stays)
  expect routes.first_order.top_down == [0, 1, 2] and routes.changes.is_empty()
}

test "a party that keeps steady hours does cover for it, and so does a relay that doesn't" {
  expect with_visits(:party, List.filled(10, 50)).order(1000).top_down == [0, 2, 1]
  expect with_visits(:relay, uneven_stays).order(1000).top_down == [0, 2, 1]
}

test "a party's brief meetings cover for a closed link, however unevenly they're listed" {
  meetings = List.filled_by(90, at => once(2, 1, at * 100 + at % 2 * 70))
  routes =
    routes_of([:surface, :relay, :party], meetings + [regular(0, 2, 900), regular(0, 1, 600)])
  expect routes.order(0).top_down == [0, 1, 2] and routes.order(7000).top_down == [0, 2, 1]
}

test "a part of the cave that's cut off keeps its order, unless it has a surface of its own" {
  (kind, top_down) = each((Kind.relay, [0, 2, 1, 3]), (Kind.surface, [0, 1, 2, 3]))
  ring = [regular(2, 1, 1000), regular(1, 3, 1000), regular(3, 2, 1000)]
  routes = routes_of([:surface, kind, :relay, :relay], ring[..] + [regular(0, 2, 600)])
  expect routes.order(0).top_down == [0, 2, 1, 3] and routes.order(7000).top_down == top_down[..]
}

test "a cave with no loop keeps its order, even where a part that's cut off has a surface" {
  kind = each(Kind.relay, Kind.surface)
  routes = routes_of([:surface, kind, :relay], [regular(0, 2, 600), regular(2, 1, 1000)])
  expect routes.first_order.top_down == [0, 2, 1] and routes.changes.is_empty()
}

test "a message follows a moving party to where it will be next" {
  routes = routes_of(
    [:surface, :relay, :relay, :party],
    [once(1, 3, 10), once(1, 2, 20), once(2, 3, 30), once(1, 3, 90)],
  )
  trip = Trip { holder: 1, heading: :down, recipient: 3 }
  expect routes.best(trip, 5) == Route { first_hop: 3, departure: 10, arrival: 10, turnarounds: 0 }
  expect routes.best(trip, 11) == Route { first_hop: 2, departure: 20, arrival: 30, turnarounds: 0 }
  expect routes.best(trip, 21) == Route { first_hop: 3, departure: 90, arrival: 90, turnarounds: 0 }
  expect routes.best(trip, 91) is none
}

test "a message only turns around when nothing else will get it there" {
  routes = routes_of(
    [:surface, :relay, :relay, :party],
    [once(0, 1, 0), once(1, 2, 20), once(1, 3, 30), once(2, 3, 50), once(1, 2, 60), once(1, 3, 70)],
  )
  trip = Trip { holder: 2, heading: :down, recipient: 3 }
  expect routes.best(trip, 10) == Route { first_hop: 3, departure: 50, arrival: 50, turnarounds: 0 }
  expect routes.best(trip, 51) == Route { first_hop: 1, departure: 60, arrival: 70, turnarounds: 1 }
}

type Node = Int where 0 <= it <= 4
type Time = Int where 0 <= it <= 9

fn depth_of(order: Order, node: NodeId) -> Int {
  order.top_down.find(node) else panic("every node has a depth")
}

// Tries every way of riding the contacts, and returns the least (turnarounds, arrival).
fn slow_best(routes: Routes, contacts: [Contact], trip: Trip, now: Seconds) -> (Int, Seconds)? {
  var found = List<(Int, Seconds)>()
  for contact in contacts {
    (a, b) = contact.ends
    if contact.start < now or (a != trip.holder and b != trip.holder) { continue }
    next = if a == trip.holder { b } else { a }
    if next == trip.recipient {
      found.push((0, contact.start))
      continue
    }

    is_climb = depth_of(routes.order(0), next) < depth_of(routes.order(0), trip.holder)
    onward = Trip { ..trip, holder: next, heading: if is_climb { :up } else { :down } }
    (turnarounds, arrival) = slow_best(routes, contacts, onward, contact.start + 1) else continue
    found.push((turnarounds + if is_climb and trip.heading is :down { 1 } else { 0 }, arrival))
  }

  found.min()
}

test "the best route is as good as the best of every possible journey" (
  drawn: [(Node, Node, Time); 14],
  heading: Heading,
) {
  contacts = drawn.filter(((a, b, _)) => a != b).map(((a, b, start)) => once(a, b, start))
  routes = routes_of([:surface, :relay, :relay, :relay, :party], contacts)
  for holder in 0..5 {
    for recipient in 0..5 {
      if holder == recipient { continue }
      trip = Trip { holder, heading, recipient }
      expect routes.best(trip, 0).map(route => (Int(route.turnarounds), route.arrival))
        == slow_best(routes, contacts, trip, 0)
    }
  }
}

test "a route within limits is as good as the best of the journeys that keep to them" (
  drawn: [(Node, Node, Time); 14],
  heading: Heading,
  avoided: Node,
  deadline: Time,
) {
  contacts = drawn.filter(((a, b, _)) => a != b).map(((a, b, start)) => once(a, b, start))
  routes = routes_of([:surface, :relay, :relay, :relay, :party], contacts)
  limits = Limits { avoided: [avoided], deadline }
  allowed =
    contacts.filter(it => it.ends.0 != avoided and it.ends.1 != avoided and it.start < deadline)
  for holder in 0..5 {
    for recipient in 0..5 {
      if holder == recipient or holder == avoided { continue }
      trip = Trip { holder, heading, recipient }
      expect routes.best(trip, 0, limits).map(route => (Int(route.turnarounds), route.arrival))
        == slow_best(routes, allowed, trip, 0)
    }
  }
}
