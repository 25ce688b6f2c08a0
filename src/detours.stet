// Which routes a node tries for a message, when its peers are silent or full.
//
// A node guesses that a stall will go on for as long again as it has lasted, so one missed contact
// doesn't send a message the long way round. Its own guess only ever adds a route. It keeps trying
// them all, and uses whichever accepts first.
import ./bypass { Bypass, Guess }
import ./custody { Heading }
import ./depths { Trip }
import ./message { NodeId, Seconds }
import ./routes { Limits, Route, Routes }

// A run of offers to one peer.
data Stall { first: Seconds, latest: Seconds, count: Int = 0 }

fn Stall.length(self) -> Seconds { @latest - @first }

fn Stall.add(edit self, now: Seconds) {
  @latest = now
  @count += 1
}

pub type Stalls {
  unaccepted: Map<NodeId, Stall> = Map(),
  unanswered: Map<NodeId, Stall> = Map(),
  urgent: Map<NodeId, Stall> = Map(),  // the urgent offers among the unaccepted
  reserving: Set<NodeId> = Set(),      // the peers that are refusing mail, and have a reserve
}

pub fn Stalls.new() -> Stalls { Stalls {} }

pub spec fn Stalls.is_empty(self) -> Bool {
  @unaccepted.is_empty() and @unanswered.is_empty() and @urgent.is_empty() and @reserving.is_empty()
}

pub spec fn Stalls.has_silence(self) -> Bool { not @unanswered.is_empty() }

// If no answer comes, the silence counts from `since`, unless it had already begun.
pub fn Stalls.note_offered(
  edit self,
  peer: NodeId,
  since: Seconds,
  now: Seconds,
  is_urgent: Bool = false,
) {
  @unaccepted.get_or_insert(peer, Stall { first: now, latest: now }).add(now)
  @unanswered.get_or_insert(peer, Stall { first: since, latest: now }).add(now)
  if is_urgent {
    @urgent.get_or_insert(peer, Stall { first: now, latest: now }).add(now)
  }
}

pub fn Stalls.unanswered_count(self, peer: NodeId) -> Int { @unanswered.get(peer)?.count else 0 }

pub fn Stalls.note_heard(edit self, peer: NodeId) { @unanswered.swap_remove(peer) }
pub fn Stalls.note_reserving(edit self, peer: NodeId) { @reserving.add(peer) }
pub fn Stalls.is_reserving(self, peer: NodeId) -> Bool { @reserving.has(peer) }

// Whether urgent mail may have other ways to go than routine mail has.
pub fn Stalls.depend_on_urgency(self) -> Bool { not @reserving.is_empty() }

pub fn Stalls.note_accepted(edit self, peer: NodeId) {
  @unaccepted.swap_remove(peer)
  @urgent.swap_remove(peer)
  @reserving.swap_remove(peer)
}

// How long this peer has kept mail waiting. If it has a reserve, its refusals of routine mail say
// nothing of its room for urgent mail. Its silence counts for both.
fn Stalls.wait(self, peer: NodeId, is_urgent: Bool) -> Seconds? {
  stall = try @unaccepted.get(peer)
  if not is_urgent or not @reserving.has(peer) { return stall.length() }
  [@urgent.get(peer)?.length(), @unanswered.get(peer)?.length()].filter_map(length => length).max()
}

// All that a message's routes depend on, so that those with the same course can share a search.
pub type Course {
  trip: Trip,
  dead_ends: List<NodeId>,
  pub readonly closed: List<NodeId>,  // those whose guesses have yet to run out
  deadline: Seconds?,
  is_urgent: Bool,
}
  claim every relay in @closed { @dead_ends.has(relay) }

// While a guess is in force, climbing after a hop down counts as a turn, even from a slot for going
// up. Otherwise two nodes could keep handing a message back to each other.
pub fn Course.new(trip: Trip, bypass: Bypass, now: Seconds, is_urgent: Bool = false) -> Course {
  closed = bypass.closed(now)
  heading = if bypass.is_descending and not closed.is_empty() { Heading.down } else { trip.heading }
  deadline = if bypass.deadline is some(time) and now < time { time } else { none }
  Course {
    trip: Trip { ..trip, heading },
    closed,
    dead_ends: bypass.dead_ends.keys(),
    deadline,
    is_urgent,
  }
}

pub spec fn Course.is_plain(self) -> Bool {
  @closed.is_empty() and @dead_ends.is_empty() and @deadline is none
}

// A route, and what the nodes along it have to be told. That's shared by all of its messages.
pub data Way { route: Route, found: Frozen<Bypass> = Frozen.of(Bypass {}) }

// Whether this hop keeps to the order that rules out jams, or else the timetable has no route that
// does.
pub spec fn is_in_order(routes: Routes, trip: Trip, peer: NodeId, now: Seconds) -> Bool {
  routes.order(now).is_onward(trip, peer)
    or (routes.best(trip, now) is some(best) and best.turnarounds > 0)
}

// A way doesn't start with a relay that's closed, and only leaves the order because of a silence.
pub spec fn Stalls.may_take(self, routes: Routes, course: Course, way: Way, now: Seconds) -> Bool {
  (way.route.first_hop == course.trip.holder or not course.closed.has(way.route.first_hop))
    and if course.is_plain() and not @has_silence() {
      is_in_order(routes, course.trip, way.route.first_hop, now) and way.found.is_blank()
    }
}

// The best route, then another if that starts with a peer that's silent or full, then another if
// that one does too, and so on.
pub fn Stalls.usable_ways(
  self,
  routes: Routes,
  course: Course,
  patience: Int,
  now: Seconds,
) -> List<Way> {
  claim every way in result { @may_take(routes, course, way, now) }

  // The best route is always tried, and no detour round a full peer has more turnarounds than it.
  claim if course.is_plain() { result.first()?.route == routes.best(course.trip, now) }
  claim every way in result {
    if way.found.is_blank() { way.route.turnarounds == result[0].route.turnarounds }
  }

  // A message keeps to its way round for as long as that beats the wait, even if it has more turns.
  trip = course.trip
  var limits = Limits { avoided: course.closed, deadline: course.deadline }
  if course.deadline is not none and routes.best(trip, now, limits) is none {
    limits.deadline = none
  }

  best = routes.best(trip, now, limits) else return []
  var usable: List<Way> = [Way { route: best }]
  var peer = best.first_hop
  var silent = Map<NodeId, Guess>()
  while @wait(peer, course.is_urgent) is some(wait) {
    invariant limits.avoided == course.closed
    invariant if not @has_silence() { silent.is_empty() }
    invariant every way in usable { @may_take(routes, course, way, now) }

    limits.not_before[peer] = now + wait
    if @guess(routes, trip, peer, patience, now) is some(guess) { silent[peer] = guess }

    way = way_round(routes, trip, limits, silent, now)
      else detour(routes, trip, limits, best, now)
      else @way_on(routes, course, limits, peer, now)
      else break
    peer = way.route.first_hop
    usable.push(way)
  }

  usable
}

// A silence has to be this many times longer than a node's patience for its guess to be firm. A
// larger number would make jams on a lossy radio rarer, and mail slower to get round a dead relay.
const firmness = 8

// The guess at a silent relay. There's no way round a recipient, so that has none. Nor has a relay
// that has gone untried for longer than it was silent, or it might never be tried again.
fn Stalls.guess(
  self,
  routes: Routes,
  trip: Trip,
  peer: NodeId,
  patience: Int,
  now: Seconds,
) -> Guess? {
  silence = try @unanswered.get(peer)
  if silence.count <= patience or peer == trip.recipient { return none }
  next_chance = routes.timetable.next_open(trip.holder, peer, silence.latest + 1) else now
  if now > max(next_chance, silence.latest + silence.length()) { return none }
  Guess {
    since: silence.first,
    until: now + silence.length(),
    is_firm: silence.count > firmness * patience,
  }
}

// A route by another peer. An extra turnaround isn't worth it, as it could jam the relays there.
fn detour(routes: Routes, trip: Trip, limits: Limits, best: Route, now: Seconds) -> Way? {
  route = try untried_route(routes, trip, limits, now)
  if route.turnarounds == best.turnarounds { Way { route } } else { none }
}

// A route that avoids the silent relays altogether, and beats waiting for any of them. It may turn.
fn way_round(
  routes: Routes,
  trip: Trip,
  limits: Limits,
  silent: Map<NodeId, Guess>,
  now: Seconds,
) -> Way? {
  if silent.is_empty() { return none }
  avoided = limits.avoided + silent.keys()
  if routes.best(trip, now, Limits { avoided }) is none { return none }  // This is only for speed.

  deadline = silent.filter_map((relay, guess) => arrival_by(routes, trip, relay, guess.until)).min()
  round = Limits { ..limits, avoided, deadline }
  route = try untried_route(routes, trip, round, now)
  Way { route, found: Frozen.of(Bypass { dead_ends: silent, deadline }) }
}

// When its guesses have run out, a message may head back for a dead end and find the way there
// full. It then goes on round, with guesses that are renewed for as long as that wait.
fn Stalls.way_on(
  self,
  routes: Routes,
  course: Course,
  limits: Limits,
  peer: NodeId,
  now: Seconds,
) -> Way? {
  claim if result is some(way) { @may_take(routes, course, way, now) }

  has_reopened = course.dead_ends.size > course.closed.size
  if not has_reopened or course.dead_ends.has(peer) or @unanswered.has(peer) { return none }

  deadline = routes.best(course.trip, now, limits)?.arrival
  route = try routes.best(course.trip, now, Limits { avoided: course.dead_ends, deadline })
  if limits.not_before.has(route.first_hop) { return none }
  guess = Guess { since: now, until: limits.not_before[peer] }
  dead_ends = Map.of(course.dead_ends, relay => (relay, guess))
  Way { route, found: Frozen.of(Bypass { dead_ends, deadline }) }
}

// The best route, unless that's to wait for a stalled peer.
fn untried_route(routes: Routes, trip: Trip, limits: Limits, now: Seconds) -> Route? {
  route = try routes.best(trip, now, limits)
  if limits.not_before.has(route.first_hop) { none } else { route }
}

// When a message would arrive by way of this relay, if that's back at the given time.
fn arrival_by(routes: Routes, trip: Trip, relay: NodeId, back: Seconds) -> Seconds? {
  departure = try routes.timetable.next_open(trip.holder, relay, back)
  heading = routes.order(departure).heading(trip.holder, relay)
  routes.best(Trip { ..trip, holder: relay, heading }, departure + 1)?.arrival
}
