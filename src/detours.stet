// Which routes a node tries for a message, when its peers are silent or full.
//
// A node's own guess at a stall only ever adds a route. It keeps trying them all, and uses
// whichever accepts first.
import ./bypass { Bypass, Guess }
import ./custody { Heading }
import ./depths { Trip }
import ./message { NodeId, Seconds }
import ./patience { Patience }
import ./peers { Peers }
import ./routes { Limits, Route, Routes }

// All that a message's routes depend on, so that those with the same course can share a search.
pub type Course {
  trip: Trip,
  dead_ends: List<NodeId>,
  pub readonly closed: List<NodeId>,  // those whose guesses have yet to run out
  deadline: Seconds?,
  is_urgent: Bool,
}
  claim every relay in @closed { @dead_ends.has(relay) }

// While a guess is in force, climbing after a hop down counts as a turn, even from a slot for going
// up. Otherwise two nodes could keep handing a message back to each other.
pub fn Course.new(trip: Trip, bypass: Bypass, now: Seconds, is_urgent: Bool = false) -> Course {
  closed = bypass.closed(now)
  heading = if bypass.is_descending and not closed.is_empty() { Heading.down } else { trip.heading }
  deadline = if bypass.deadline is some(time) and now < time { time } else { none }
  Course {
    trip: Trip { ..trip, heading },
    closed,
    dead_ends: bypass.dead_ends.keys(),
    deadline,
    is_urgent,
  }
}

pub spec fn Course.is_plain(self) -> Bool {
  @closed.is_empty() and @dead_ends.is_empty() and @deadline is none
}

// A route, and what the nodes along it have to be told. That's shared by all of its messages.
pub data Way { route: Route, found: Frozen<Bypass> = Frozen.of(Bypass {}) }

// Whether this hop keeps to the order that rules out jams, or else the timetable has no route that
// does.
pub spec fn is_in_order(routes: Routes, trip: Trip, peer: NodeId, now: Seconds) -> Bool {
  routes.order(now).is_onward(trip, peer)
    or (routes.best(trip, now) is some(best) and best.turnarounds > 0)
}

// A way doesn't start with a relay that's closed, and only leaves the order because of a silence.
pub spec fn may_take(peers: Peers, routes: Routes, course: Course, way: Way, now: Seconds) -> Bool {
  (way.route.first_hop == course.trip.holder or not course.closed.has(way.route.first_hop))
    and if course.is_plain() and not peers.has_silence() {
      is_in_order(routes, course.trip, way.route.first_hop, now) and way.found.is_blank()
    }
}

// The best route, then another if that starts with a peer that's silent or full, then another if
// that one does too, and so on.
pub fn usable_ways(
  peers: Peers,
  routes: Routes,
  course: Course,
  patience: Patience,
  now: Seconds,
) -> List<Way> {
  claim every way in result { may_take(peers, routes, course, way, now) }

  // The best route is always tried, and no detour round a full peer has more turnarounds than it.
  claim if course.is_plain() { result.first()?.route == routes.best(course.trip, now) }
  claim every way in result {
    if way.found.is_blank() { way.route.turnarounds == result[0].route.turnarounds }
  }

  // A message keeps to its way round for as long as that beats the wait, even if it has more turns.
  trip = course.trip
  var limits = Limits { avoided: course.closed, deadline: course.deadline }
  if course.deadline is not none and routes.best(trip, now, limits) is none {
    limits.deadline = none
  }

  best = routes.best(trip, now, limits) else return []
  var usable: List<Way> = [Way { route: best }]
  var peer = best.first_hop
  var silent = Map<NodeId, Guess>()
  while peers.at(peer).stalls.wait(course.is_urgent, now) is some(wait) {
    invariant limits.avoided == course.closed
    invariant if not peers.has_silence() { silent.is_empty() }
    invariant every way in usable { may_take(peers, routes, course, way, now) }

    limits.not_before[peer] = now + wait

    // There's no way round a recipient.
    if peer != trip.recipient
        and peers.at(peer).stalls.guess(patience.at(peer), now) is some(guess) {
      silent[peer] = guess
    }

    way = way_round(routes, trip, limits, silent, now)
      else detour(routes, trip, limits, best, now)
      else way_on(peers, routes, course, limits, peer, now)
      else break
    peer = way.route.first_hop
    usable.push(way)
  }

  usable
}

// A route by another peer. An extra turnaround isn't worth it, as it could jam the relays there.
fn detour(routes: Routes, trip: Trip, limits: Limits, best: Route, now: Seconds) -> Way? {
  route = try untried_route(routes, trip, limits, now)
  if route.turnarounds == best.turnarounds { Way { route } } else { none }
}

// A route that avoids the silent relays altogether, and beats waiting for any of them. It may turn.
fn way_round(
  routes: Routes,
  trip: Trip,
  limits: Limits,
  silent: Map<NodeId, Guess>,
  now: Seconds,
) -> Way? {
  if silent.is_empty() { return none }
  avoided = limits.avoided + silent.keys()
  if routes.best(trip, now, Limits { avoided }) is none { return none }  // This is only for speed.

  deadline = silent.filter_map((relay, guess) => arrival_by(routes, trip, relay, guess.until)).min()
  route = try untried_route(routes, trip, Limits { ..limits, avoided, deadline }, now)
  Way { route, found: Frozen.of(Bypass { dead_ends: silent, deadline }) }
}

// When its guesses have run out, a message may head back for a dead end and find the way there
// full. It then goes on round, with guesses that are renewed for as long as that wait.
fn way_on(
  peers: Peers,
  routes: Routes,
  course: Course,
  limits: Limits,
  peer: NodeId,
  now: Seconds,
) -> Way? {
  claim if result is some(way) { may_take(peers, routes, course, way, now) }

  has_reopened = course.dead_ends.size > course.closed.size
  if not has_reopened
      or course.dead_ends.has(peer)
      or peers.at(peer).stalls.unanswered_count(now) > 0 {
    return none
  }

  deadline = routes.best(course.trip, now, limits)?.arrival
  route = try routes.best(course.trip, now, Limits { avoided: course.dead_ends, deadline })
  if limits.not_before.has(route.first_hop) { return none }
  guess = Guess { since: now, until: limits.not_before[peer] }
  dead_ends = Map.of(course.dead_ends, relay => (relay, guess))
  Way { route, found: Frozen.of(Bypass { dead_ends, deadline }) }
}

// The best route, unless that's to wait for a stalled peer.
fn untried_route(routes: Routes, trip: Trip, limits: Limits, now: Seconds) -> Route? {
  route = try routes.best(trip, now, limits)
  if limits.not_before.has(route.first_hop) { none } else { route }
}

// When a message would arrive by way of this relay, if that's back at the given time.
fn arrival_by(routes: Routes, trip: Trip, relay: NodeId, back: Seconds) -> Seconds? {
  departure = try routes.timetable.next_open(trip.holder, relay, back)
  heading = routes.order(departure).heading(trip.holder, relay)
  routes.best(Trip { ..trip, holder: relay, heading }, departure + 1)?.arrival
}
