// What a node offers in each second of a contact.
//
// A node offers each peer its most pressing message, again and again until that's answered. So a
// lost transmission is simply retried, and a routine message can't slip ahead of an urgent one.
import ./bypass { Bypass }
import ./custody { Custody, Heading, Store }
import ./depths { Order, Trip }
import ./detours { Course, Way }
import ./message { MessageId, NodeId, Seconds }
import ./peers { Peers, Request }
import ./queues { Candidate, first_for }
import ./routes { Routes }
import ./stalls { Attempt }
import ./swaps { Pledge }

pub data Choice { peer: NodeId, id: MessageId, heading: Heading, bypass: Bypass = Bypass {} }

// What a node offers now, and when it will next have something to offer if it hears nothing.
pub data Turn {
  choices: List<Choice>,
  next: Seconds?,
  in_the_way: List<MessageId> = [],  // These should give up their slots for mail that's going down.
  pledge: Pledge? = none,            // This is to be made before the offers are sent.
}

// A message isn't offered to a relay that's closed to it. Unless it or its node has met a silence,
// it only turns back if it has to, and asks for a slot with its hop's own heading. In a swap, it
// goes from one slot for going up to another.
pub spec fn may_offer(
  peers: Peers,
  store: Store,
  routes: Routes,
  choice: Choice,
  now: Seconds,
) -> Bool {
  store.held.get(choice.id) is some(custody)
    and (choice.peer == store.owner or not custody.bypass.is_closed(choice.peer, now))
    and if store.half_of_swap(now) == (choice.peer, choice.id) and choice.heading is :up {
      custody.heading is :up
    } else if custody.bypass.is_blank() and not peers.has_silence() {
      detours.is_in_order(routes, trip_of(store.owner, custody), choice.peer, now)
        and choice.heading == routes.order(now).heading(store.owner, choice.peer)
        and choice.bypass.is_blank()
    }
}

// Chooses at most one message for each peer, of those whose routes leave this second.
pub fn choose(edit peers: Peers, store: Store, routes: Routes, now: Seconds) -> Turn {
  claim every choice in result.choices { may_offer(old peers, store, routes, choice, now) }

  Survey { queues, first_departure } = survey(peers, store, routes, now)
  var choices = first_in_each(peers, store, routes, queues, now)
  swap = swap_to_finish(store, routes, now)
  if swap is some(due) and due.time == now {
    put_first(edit choices, swap_choice(store, routes, queues, due))
  }

  next = next_turn(store, routes, first_departure, swap, now)
  in_the_way = choices.filter(it => is_in_the_way(peers, store, it)).map(it => it.id)
  pledge = choices.filter_map(it => pledge_for(peers, store, routes, queues, it, now)).first()
  for choice in choices { note_attempt(edit peers, store, routes, choice, now) }
  Turn { choices, next, in_the_way, pledge }
}

// The messages that could go to each peer this second.
type Queues = Map<NodeId, List<Candidate>>

// What the routes of a node's mail allow. `first_departure` is when the first of them leaves.
data Survey { queues: Queues, first_departure: Seconds? }

spec fn is_allowed(
  peers: Peers,
  store: Store,
  routes: Routes,
  candidate: Candidate,
  now: Seconds,
) -> Bool {
  Candidate { custody, way, heading } = candidate
  peer = way.route.first_hop
  store.held.get(custody.message.id) is some(held)
    and identical(held, custody)
    and (peer == store.owner or not held.bypass.is_closed(peer, now))
    and if held.bypass.is_blank() and not peers.has_silence() {
      detours.is_in_order(routes, trip_of(store.owner, held), peer, now)
        and way.found.is_blank()
        and heading == routes.order(now).heading(store.owner, peer)
    }
}

spec fn are_allowed(
  peers: Peers,
  store: Store,
  routes: Routes,
  queues: Queues,
  now: Seconds,
) -> Bool {
  every _, queue in queues {
    every candidate in queue { is_allowed(peers, store, routes, candidate, now) }
  }
}

fn survey(peers: Peers, store: Store, routes: Routes, now: Seconds) -> Survey {
  claim are_allowed(peers, store, routes, result.queues, now)

  var queues: Queues = Map(), first_departure: Seconds? = none
  var by_course = Map<Course, List<Way>>(), climbs = Map<Trip, Bool>()
  urgency_matters = peers.is_any_reserving()
  for _, custody in store.held {
    invariant are_allowed(peers, store, routes, queues, now)
    invariant every known, ways in by_course {
      every way in ways { detours.may_take(peers, routes, known, way, now) }
    }

    is_urgent = custody.message.is_urgent and urgency_matters
    course = Course.new(trip_of(store.owner, custody), custody.bypass, now, is_urgent)
    for way in by_course.get_or_insert_by(
      course,
      () => detours.usable_ways(peers, routes, course, store.patience, now),
    ) {
      invariant are_allowed(peers, store, routes, queues, now)

      first_departure = sooner(first_departure, way.route.departure)
      if way.route.departure == now {
        heading = heading_to_ask(routes, store.owner, custody, way, now, edit climbs)
        queues.get_or_insert(way.route.first_hop, []).push(Candidate { custody, way, heading })
      }
    }
  }

  Survey { queues, first_departure }
}

// A way round may lead down to a node that the message has to climb out of. It then asks for a slot
// for going up, so that it can always take a route with no turnaround if the relay comes back.
fn heading_to_ask(
  routes: Routes,
  holder: NodeId,
  custody: Custody,
  way: Way,
  now: Seconds,
  edit climbs: Map<Trip, Bool>,  // the searches that have been made in this second
) -> Heading {
  claim if custody.bypass.is_blank() and way.found.is_blank() {
    result == routes.order(now).heading(holder, way.route.first_hop)
  }

  peer = way.route.first_hop
  heading = routes.order(now).heading(holder, peer)
  if custody.bypass.is_blank() and way.found.is_blank() { return heading }

  onward = Trip { holder: peer, heading, recipient: custody.message.recipient }
  must_climb = climbs.get_or_insert_by(onward, () => routes.best(onward, now + 1)?.turnarounds != 0)
  if must_climb { :up } else { heading }
}

fn first_in_each(
  peers: Peers,
  store: Store,
  routes: Routes,
  queues: Queues,
  now: Seconds,
) -> List<Choice> {
  proved require are_allowed(peers, store, routes, queues, now)
  claim every choice in result { may_offer(peers, store, routes, choice, now) }

  firsts = queues.filter_map((peer, queue) => first_for(peers.at(peer), queue, now))
  prove every first in firsts { is_allowed(peers, store, routes, first, now) }

  firsts.map(first => Choice.of(first, store.owner, routes.order(now)))
}

fn Choice.of(candidate: Candidate, holder: NodeId, order: Order) -> Choice {
  claim result.peer == candidate.way.route.first_hop and result.id == candidate.custody.message.id
  claim result.heading == candidate.heading
  claim if candidate.custody.bypass.is_blank() and candidate.way.found.is_blank() {
    result.bypass.is_blank()
  }

  var bypass = candidate.custody.bypass
  bypass.add(candidate.way.found)
  peer = candidate.way.route.first_hop
  bypass.is_descending = not bypass.is_blank() and order.heading(holder, peer) is :down
  Choice { peer, id: candidate.custody.message.id, heading: candidate.heading, bypass }
}

// This node's half of a swap that has begun, and the next second in which it can be offered.
data Swap { peer: NodeId, id: MessageId, time: Seconds }

// A swap is finished even if the message's route has changed, but not while the peer is closed to
// it.
fn swap_to_finish(store: Store, routes: Routes, now: Seconds) -> Swap? {
  (peer, id) = try store.half_of_swap(now)
  reopens = max(now, store.held[id].bypass.dead_ends.get(peer)?.until else now)
  Swap { peer, id, time: try routes.timetable.next_open(store.owner, peer, reopens) }
}

// If the message's route goes by that peer anyway, it carries what was found on that route.
fn swap_choice(store: Store, routes: Routes, queues: Queues, swap: Swap) -> Choice {
  Swap { peer, id, time } = swap
  bypass = match queues.get(peer)?.first_where(it => it.custody.message.id == id) {
    some(routed) => Choice.of(routed, store.owner, routes.order(time)).bypass
    none => store.held[id].bypass
  }

  Choice { peer, id, heading: :up, bypass }
}

// Has this go before any other mail for its peer.
fn put_first(edit choices: List<Choice>, take choice: Choice) {
  choices.retain(other => other.peer != choice.peer)
  choices.push(choice)
}

// The first later second in which the node may have something to offer.
fn next_turn(
  store: Store,
  routes: Routes,
  first_departure: Seconds?,
  swap: Swap?,
  now: Seconds,
) -> Seconds? {
  var next = first_departure

  // A route may open when a guess runs out.
  for _, custody in store.held {
    for _, guess in custody.bypass.dead_ends {
      if now < guess.until { next = sooner(next, guess.until) }
    }
  }

  // A new order of depth may open a route that leaves sooner.
  if next is some(time) { next = sooner(routes.next_change(now), time) }
  if swap is some(due) { next = sooner(next, due.time) }
  max(try next, now + 1)
}

fn sooner(planned: Seconds?, time: Seconds) -> Seconds { min(planned else time, time) }

fn note_attempt(edit peers: Peers, store: Store, routes: Routes, choice: Choice, now: Seconds) {
  is_urgent = store.held[choice.id].message.is_urgent
  next_chance = routes.timetable.next_open(store.owner, choice.peer, now + 1) else now
  attempt = Attempt { id: choice.id, is_urgent, time: now, next_chance }
  carried = choice.bypass.dead_ends.get(choice.peer)
  peers.edit_at(choice.peer).note_offer_sent(attempt, carried, store.has_swappable(choice.id))
}

fn Choice.needs_slot_up(self, store: Store) -> Bool {
  @heading is :up and @peer != store.held[@id].message.recipient
}

// Whether a message that came down is waiting for room to go back up, while this node refuses other
// mail. Each may be waiting for the other's slot.
fn is_in_the_way(peers: Peers, store: Store, choice: Choice) -> Bool {
  is_turning = store.held[choice.id].heading is :down and choice.needs_slot_up(store)
  is_turning and peers.at(choice.peer).refused_by_peer is not none and peers.is_any_refused_here()
}

// The pledge to make, if this offer has met the peer's mail head on.
fn pledge_for(
  peers: Peers,
  store: Store,
  routes: Routes,
  queues: Queues,
  choice: Choice,
  now: Seconds,
) -> Pledge? {
  request = try peers.at(choice.peer).head_on_request()
  if not is_worth_swapping(try queues.get(choice.peer), request, now) { return none }
  if not choice.needs_slot_up(store) or not store.can_pledge(choice.id) { return none }
  if not is_borrower(store, choice.peer, request) { return none }

  // The lender has to have a chance to repay before their link closes.
  until = try routes.timetable.spell_end(store.owner, choice.peer, now)
  if until <= now + 1 { return none }
  Pledge { borrower: store.owner, lender: choice.peer, id: choice.id, made: now, until }
}

// A swap ties up a slot at each node, so it's only tried for a firm guess. Other mail waits until
// every way is open again.
fn is_worth_swapping(queue: [Candidate], request: Request, now: Seconds) -> Bool {
  queue.any(it => it.is_firm(now)) or request.bypass.is_firm(now)
}

// A node can't lend while it's pledged, so of two that each have a slot to lend, only one asks.
fn is_borrower(store: Store, peer: NodeId, request: Request) -> Bool {
  request.has_free_slot and (store.free(:ordinary) == 0 or store.owner < peer)
}

pub fn trip_of(holder: NodeId, custody: Custody) -> Trip {
  Trip { holder, heading: custody.heading, recipient: custody.message.recipient }
}
