// Which routes a node tries for a message, when its peers are silent or full.
//
// A node guesses that a stall will go on for as long again as it has lasted, so one missed contact
// doesn't send a message the long way round. Its own guess only ever adds a route. It keeps trying
// them all, and uses whichever accepts first.
//
// A stall can keep mail from being offered, so it mustn't take an acceptance to end one. A silence
// ends when the peer is heard from, and any stall is over once it has been left untried for long.
import ./bypass { Bypass, Guess }
import ./custody { Heading }
import ./depths { Trip }
import ./message { MessageId, NodeId, Seconds }
import ./patience { Patience }
import ./routes { Limits, Route, Routes }

// One offer to a peer, and the next second in which there could be another.
pub data Attempt { id: MessageId, is_urgent: Bool, time: Seconds, next_chance: Seconds }

// A run of offers to one peer.
data Run { first: Seconds, latest: Seconds, next_chance: Seconds, count: Int = 0 }

fn Run.new(first: Seconds) -> Run { Run { first, latest: first, next_chance: first } }
fn Run.length(self) -> Seconds { @latest - @first }

fn Run.add(edit self, attempt: Attempt) {
  @latest = attempt.time
  @next_chance = attempt.next_chance
  @count += 1
}

// Whether its guess has run out, and a chance to make another offer has gone by.
fn Run.is_over(self, now: Seconds) -> Bool { now > max(@latest + @length(), @next_chance) }

// The offers that a peer hasn't accepted, less any silences that have ended.
data Stall {
  offers: Run,
  refused: Run? = none,  // those as far as the latest that it refused
}

fn Stall.new(first: Seconds) -> Stall { Stall { offers: Run.new(first) } }

fn Stall.is_in(self, silence: Run?) -> Bool { silence is some(run) and @offers.latest >= run.first }

// A stall that was nothing but a silence begins again, if that has ended.
fn Stall.add(edit self, attempt: Attempt, silence: Run?) {
  if @refused is none and not @is_in(silence) { @offers = Run.new(attempt.time) }
  @offers.add(attempt)
}

fn Stall.leave_out(edit self, silence: Run) {
  if @is_in(silence) {
    @offers.first += @offers.latest - max(@offers.first, silence.first)
  }
}

// How long it has lasted, or none if it's over. Unless the peer is silent, only refusals count.
fn Stall.length(self, silence: Run?, now: Seconds) -> Seconds? {
  if @is_in(silence) { return @offers.length() }
  refused = try @refused
  if refused.is_over(now) and now > @offers.next_chance { none } else { refused.length() }
}

pub type Stalls {
  unaccepted: Map<NodeId, Stall> = Map(),
  unanswered: Map<NodeId, Run> = Map(),
  urgent: Map<NodeId, Stall> = Map(),  // the urgent offers among the unaccepted
  reserving: Set<NodeId> = Set(),  // the peers that are refusing mail, and have a reserve
  tried: Map<NodeId, Set<MessageId>> = Map(),  // what each was offered since it last accepted any
  heard: Map<NodeId, Seconds> = Map(),  // when each was last heard from
}

pub fn Stalls.new() -> Stalls { Stalls {} }

pub spec fn Stalls.is_empty(self) -> Bool {
  @unaccepted.is_empty()
    and @unanswered.is_empty()
    and @urgent.is_empty()
    and @reserving.is_empty()
    and @tried.is_empty()
    and @heard.is_empty()
}

pub spec fn Stalls.has_silence(self) -> Bool { not @unanswered.is_empty() }

// The peer's silence, unless that's over.
fn Stalls.silence(self, peer: NodeId, now: Seconds) -> Run? {
  run = try @unanswered.get(peer)
  if run.is_over(now) { none } else { run }
}

// `carried` is any guess at this peer that the message carries. A new silence counts from the
// beginning of that one, so that guesses keep growing even if nodes keep crashing.
//
// A stall that's over is dropped for new mail, but goes on for a message that it has already kept
// waiting. Otherwise two dead relays could take turns as the best way, and neither be gone round.
pub fn Stalls.note_offered(edit self, peer: NodeId, attempt: Attempt, carried: Guess?) {
  now = attempt.time
  if @tried.get_or_insert(peer, Set()).add(attempt.id) { @drop_what_is_over(peer, now) }

  silence: Run? = @unanswered.get(peer)
  @unaccepted.get_or_insert(peer, Stall.new(now)).add(attempt, silence)
  if attempt.is_urgent {
    @urgent.get_or_insert(peer, Stall.new(now)).add(attempt, silence)
  }

  var since = carried?.since else now
  if @heard.get(peer) is some(time) and time >= since { since = now }
  @unanswered.get_or_insert(peer, Run.new(since)).add(attempt)
}

fn Stalls.drop_what_is_over(edit self, peer: NodeId, now: Seconds) {
  silence = @silence(peer, now)
  if silence is none { @end_silence(peer) }
  if @unaccepted.get(peer)?.length(silence, now) is none { @unaccepted.swap_remove(peer) }
  if @urgent.get(peer)?.length(silence, now) is none { @urgent.swap_remove(peer) }
}

fn Stalls.end_silence(edit self, peer: NodeId) {
  silence = @unanswered.swap_remove(peer) else return
  if edit @unaccepted.get(peer) is some(stall) { stall.leave_out(silence) }
  if edit @urgent.get(peer) is some(stall) { stall.leave_out(silence) }
}

pub fn Stalls.unanswered_count(self, peer: NodeId, now: Seconds) -> Int {
  @silence(peer, now)?.count else 0
}

pub fn Stalls.note_heard(edit self, peer: NodeId, now: Seconds) {
  @heard[peer] = now
  @end_silence(peer)
}

// A refusal is taken to answer the latest offer, however late it comes.
pub fn Stalls.note_refused(edit self, peer: NodeId, has_reserve: Bool) {
  if has_reserve { @reserving.add(peer) }
  edit stall = @unaccepted.get(peer) else return
  stall.refused = stall.offers
  if edit @urgent.get(peer) is some(urgent) and urgent.offers.latest == stall.offers.latest {
    urgent.refused = urgent.offers
  }
}

pub fn Stalls.is_reserving(self, peer: NodeId) -> Bool { @reserving.has(peer) }

// Whether urgent mail may have other ways to go than routine mail has.
pub fn Stalls.depend_on_urgency(self) -> Bool { not @reserving.is_empty() }

pub fn Stalls.note_accepted(edit self, peer: NodeId) {
  @unaccepted.swap_remove(peer)
  @urgent.swap_remove(peer)
  @reserving.swap_remove(peer)
  @tried.swap_remove(peer)
}

// How long this peer has kept mail waiting. If it has a reserve, its refusals of routine mail say
// nothing of its room for urgent mail. Its silence counts for both.
fn Stalls.wait(self, peer: NodeId, is_urgent: Bool, now: Seconds) -> Seconds? {
  stall = try @unaccepted.get(peer)
  silence = @silence(peer, now)
  if not is_urgent or not @reserving.has(peer) { return stall.length(silence, now) }
  [@urgent.get(peer)?.length(silence, now), silence?.length()].filter_map(length => length).max()
}

// All that a message's routes depend on, so that those with the same course can share a search.
pub type Course {
  trip: Trip,
  dead_ends: List<NodeId>,
  pub readonly closed: List<NodeId>,  // those whose guesses have yet to run out
  deadline: Seconds?,
  is_urgent: Bool,
}
  claim every relay in @closed { @dead_ends.has(relay) }

// While a guess is in force, climbing after a hop down counts as a turn, even from a slot for going
// up. Otherwise two nodes could keep handing a message back to each other.
pub fn Course.new(trip: Trip, bypass: Bypass, now: Seconds, is_urgent: Bool = false) -> Course {
  closed = bypass.closed(now)
  heading = if bypass.is_descending and not closed.is_empty() { Heading.down } else { trip.heading }
  deadline = if bypass.deadline is some(time) and now < time { time } else { none }
  Course {
    trip: Trip { ..trip, heading },
    closed,
    dead_ends: bypass.dead_ends.keys(),
    deadline,
    is_urgent,
  }
}

pub spec fn Course.is_plain(self) -> Bool {
  @closed.is_empty() and @dead_ends.is_empty() and @deadline is none
}

// A route, and what the nodes along it have to be told. That's shared by all of its messages.
pub data Way { route: Route, found: Frozen<Bypass> = Frozen.of(Bypass {}) }

// Whether this hop keeps to the order that rules out jams, or else the timetable has no route that
// does.
pub spec fn is_in_order(routes: Routes, trip: Trip, peer: NodeId, now: Seconds) -> Bool {
  routes.order(now).is_onward(trip, peer)
    or (routes.best(trip, now) is some(best) and best.turnarounds > 0)
}

// A way doesn't start with a relay that's closed, and only leaves the order because of a silence.
pub spec fn Stalls.may_take(self, routes: Routes, course: Course, way: Way, now: Seconds) -> Bool {
  (way.route.first_hop == course.trip.holder or not course.closed.has(way.route.first_hop))
    and if course.is_plain() and not @has_silence() {
      is_in_order(routes, course.trip, way.route.first_hop, now) and way.found.is_blank()
    }
}

// The best route, then another if that starts with a peer that's silent or full, then another if
// that one does too, and so on.
pub fn Stalls.usable_ways(
  self,
  routes: Routes,
  course: Course,
  patience: Patience,
  now: Seconds,
) -> List<Way> {
  claim every way in result { @may_take(routes, course, way, now) }

  // The best route is always tried, and no detour round a full peer has more turnarounds than it.
  claim if course.is_plain() { result.first()?.route == routes.best(course.trip, now) }
  claim every way in result {
    if way.found.is_blank() { way.route.turnarounds == result[0].route.turnarounds }
  }

  // A message keeps to its way round for as long as that beats the wait, even if it has more turns.
  trip = course.trip
  var limits = Limits { avoided: course.closed, deadline: course.deadline }
  if course.deadline is not none and routes.best(trip, now, limits) is none {
    limits.deadline = none
  }

  best = routes.best(trip, now, limits) else return []
  var usable: List<Way> = [Way { route: best }]
  var peer = best.first_hop
  var silent = Map<NodeId, Guess>()
  while @wait(peer, course.is_urgent, now) is some(wait) {
    invariant limits.avoided == course.closed
    invariant if not @has_silence() { silent.is_empty() }
    invariant every way in usable { @may_take(routes, course, way, now) }

    limits.not_before[peer] = now + wait
    if @guess(trip, peer, patience.at(peer), now) is some(guess) { silent[peer] = guess }

    way = way_round(routes, trip, limits, silent, now)
      else detour(routes, trip, limits, best, now)
      else @way_on(routes, course, limits, peer, now)
      else break
    peer = way.route.first_hop
    usable.push(way)
  }

  usable
}

// A silence has to be this many times longer than a node's patience for its guess to be firm. A
// larger number would make jams on a lossy radio rarer, and mail slower to get round a dead relay.
const firmness = 8

// The guess at a silent relay. There's no way round a recipient, so that has none.
fn Stalls.guess(self, trip: Trip, peer: NodeId, patience: Int, now: Seconds) -> Guess? {
  silence = try @silence(peer, now)
  if silence.count <= patience or peer == trip.recipient { return none }
  Guess {
    since: silence.first,
    until: now + silence.length(),
    is_firm: silence.count > firmness * patience,
  }
}

// A route by another peer. An extra turnaround isn't worth it, as it could jam the relays there.
fn detour(routes: Routes, trip: Trip, limits: Limits, best: Route, now: Seconds) -> Way? {
  route = try untried_route(routes, trip, limits, now)
  if route.turnarounds == best.turnarounds { Way { route } } else { none }
}

// A route that avoids the silent relays altogether, and beats waiting for any of them. It may turn.
fn way_round(
  routes: Routes,
  trip: Trip,
  limits: Limits,
  silent: Map<NodeId, Guess>,
  now: Seconds,
) -> Way? {
  if silent.is_empty() { return none }
  avoided = limits.avoided + silent.keys()
  if routes.best(trip, now, Limits { avoided }) is none { return none }  // This is only for speed.

  deadline = silent.filter_map((relay, guess) => arrival_by(routes, trip, relay, guess.until)).min()
  round = Limits { ..limits, avoided, deadline }
  route = try untried_route(routes, trip, round, now)
  Way { route, found: Frozen.of(Bypass { dead_ends: silent, deadline }) }
}

// When its guesses have run out, a message may head back for a dead end and find the way there
// full. It then goes on round, with guesses that are renewed for as long as that wait.
fn Stalls.way_on(
  self,
  routes: Routes,
  course: Course,
  limits: Limits,
  peer: NodeId,
  now: Seconds,
) -> Way? {
  claim if result is some(way) { @may_take(routes, course, way, now) }

  has_reopened = course.dead_ends.size > course.closed.size
  if not has_reopened or course.dead_ends.has(peer) or @silence(peer, now) is not none {
    return none
  }

  deadline = routes.best(course.trip, now, limits)?.arrival
  route = try routes.best(course.trip, now, Limits { avoided: course.dead_ends, deadline })
  if limits.not_before.has(route.first_hop) { return none }
  guess = Guess { since: now, until: limits.not_before[peer] }
  dead_ends = Map.of(course.dead_ends, relay => (relay, guess))
  Way { route, found: Frozen.of(Bypass { dead_ends, deadline }) }
}

// The best route, unless that's to wait for a stalled peer.
fn untried_route(routes: Routes, trip: Trip, limits: Limits, now: Seconds) -> Route? {
  route = try routes.best(trip, now, limits)
  if limits.not_before.has(route.first_hop) { none } else { route }
}

// When a message would arrive by way of this relay, if that's back at the given time.
fn arrival_by(routes: Routes, trip: Trip, relay: NodeId, back: Seconds) -> Seconds? {
  departure = try routes.timetable.next_open(trip.holder, relay, back)
  heading = routes.order(departure).heading(trip.holder, relay)
  routes.best(Trip { ..trip, holder: relay, heading }, departure + 1)?.arrival
}
