// What a node offers in each second of a contact.
//
// A node offers each peer its most pressing message, again and again until that's answered. So a
// lost transmission is simply retried, and a routine message can't slip ahead of an urgent one.
import ./bypass { Bypass }
import ./custody { Custody, Heading, Store }
import ./depths { Order, Trip }
import ./detours { Course, Way }
import ./message { Message, MessageId, NodeId, Seconds }
import ./peers { Peers }
import ./queues { Candidate, first_for }
import ./routes { Routes }
import ./stalls { Attempt }
import ./swaps { Pledge }

pub data Choice { peer: NodeId, id: MessageId, heading: Heading, bypass: Bypass = Bypass {} }

// What a node offers now, and when it will next have something to offer if it hears nothing.
pub data Turn {
  choices: List<Choice>,
  next: Seconds?,
  in_the_way: List<MessageId> = [],  // These should give up their slots for mail that's going down.
  pledge: Pledge? = none,            // This is to be made before the offers are sent.
}

// A message isn't offered to a relay that's closed to it. Unless it or its node has met a silence,
// it only turns back if it has to, and asks for a slot with its hop's own heading. In a swap, it
// goes from one slot for going up to another.
pub spec fn may_offer(
  peers: Peers,
  store: Store,
  routes: Routes,
  choice: Choice,
  now: Seconds,
) -> Bool {
  store.held.get(choice.id) is some(custody)
    and (choice.peer == store.owner or not custody.bypass.is_closed(choice.peer, now))
    and if store.half_of_swap(now) == (choice.peer, choice.id) and choice.heading is :up {
      custody.heading is :up
    } else if custody.bypass.is_blank() and not peers.has_silence() {
      detours.is_in_order(routes, trip_of(store.owner, custody), choice.peer, now)
        and choice.heading == routes.order(now).heading(store.owner, choice.peer)
        and choice.bypass.is_blank()
    }
}

spec fn is_allowed(
  peers: Peers,
  store: Store,
  routes: Routes,
  candidate: Candidate,
  now: Seconds,
) -> Bool {
  Candidate { custody, way, heading } = candidate
  peer = way.route.first_hop
  store.held.get(custody.message.id) is some(held)
    and identical(held, custody)
    and (peer == store.owner or not held.bypass.is_closed(peer, now))
    and if held.bypass.is_blank() and not peers.has_silence() {
      detours.is_in_order(routes, trip_of(store.owner, held), peer, now)
        and way.found.is_blank()
        and heading == routes.order(now).heading(store.owner, peer)
    }
}

// Chooses at most one message for each peer, of those whose routes leave this second.
pub fn choose(edit peers: Peers, store: Store, routes: Routes, now: Seconds) -> Turn {
  claim every choice in result.choices { may_offer(old peers, store, routes, choice, now) }

  var queues = Map<NodeId, List<Candidate>>(), by_course = Map<Course, List<Way>>()
  var next: Seconds? = none, climbs = Map<Trip, Bool>()
  urgency_matters = peers.is_any_reserving()
  for _, custody in store.held {
    invariant every known, ways in by_course {
      every way in ways { detours.may_take(peers, routes, known, way, now) }
    }

    invariant every _, queue in queues {
      every candidate in queue { is_allowed(peers, store, routes, candidate, now) }
    }

    is_urgent = custody.message.is_urgent and urgency_matters
    course = Course.new(trip_of(store.owner, custody), custody.bypass, now, is_urgent)
    for way in by_course.get_or_insert_by(
      course,
      () => detours.usable_ways(peers, routes, course, store.patience, now),
    ) {
      invariant every _, queue in queues {
        every candidate in queue { is_allowed(peers, store, routes, candidate, now) }
      }

      if way.route.departure == now {
        heading = heading_to_ask(routes, store.owner, custody, way, now, edit climbs)
        queues.get_or_insert(way.route.first_hop, []).push(Candidate { custody, way, heading })
      }

      next = sooner(next, max(way.route.departure, now + 1))
    }

    // A route may open when a guess runs out.
    for relay in course.closed { next = sooner(next, custody.bypass.dead_ends[relay].until) }
  }

  // A new order of depth may open a route that leaves sooner.
  if next is some(time) { next = sooner(routes.next_change(now), time) }

  firsts = queues.filter_map((peer, queue) => first_for(peers.at(peer), queue, now))
  prove every first in firsts { is_allowed(peers, store, routes, first, now) }

  var choices = firsts.map(first => Choice.of(first, store.owner, routes.order(now)))

  // A swap that has begun goes first, and is finished even if the message's route has changed.
  if store.half_of_swap(now) is some((peer, id)) {
    bypass = store.held[id].bypass
    reopens = max(now, bypass.dead_ends.get(peer)?.until else now)
    chance = routes.timetable.next_open(store.owner, peer, reopens)
    if chance is some(time) { next = sooner(next, max(time, now + 1)) }
    if chance == now {
      var choice = Choice { peer, id, heading: :up, bypass }
      if queues.get(peer)?.first_where(it => it.custody.message.id == id) is some(routed) {
        choice.bypass = Choice.of(routed, store.owner, routes.order(now)).bypass
      }

      choices.retain(other => other.peer != peer)
      choices.push(choice)
    }
  }

  prove every choice in choices { may_offer(peers, store, routes, choice, now) }

  for choice in choices {
    is_urgent = store.held[choice.id].message.is_urgent
    next_chance = routes.timetable.next_open(store.owner, choice.peer, now + 1) else now
    attempt = Attempt { id: choice.id, is_urgent, time: now, next_chance }
    carried = choice.bypass.dead_ends.get(choice.peer)
    peers.edit_at(choice.peer).note_offer_sent(attempt, carried, store.has_swappable(choice.id))
  }

  blocking = choices.filter(choice => is_in_the_way(peers, store, choice))
  pledge = pledge_for(peers, store, routes, choices, queues, now)
  Turn { choices, next, in_the_way: blocking.map(choice => choice.id), pledge }
}

fn sooner(planned: Seconds?, time: Seconds) -> Seconds { min(planned else time, time) }

// A way round may lead down to a node that the message has to climb out of. It then asks for a slot
// for going up, so that it can always take a route with no turnaround if the relay comes back.
fn heading_to_ask(
  routes: Routes,
  holder: NodeId,
  custody: Custody,
  way: Way,
  now: Seconds,
  edit climbs: Map<Trip, Bool>,  // the searches that have been made in this second
) -> Heading {
  claim if custody.bypass.is_blank() and way.found.is_blank() {
    result == routes.order(now).heading(holder, way.route.first_hop)
  }

  peer = way.route.first_hop
  heading = routes.order(now).heading(holder, peer)
  if custody.bypass.is_blank() and way.found.is_blank() { return heading }

  onward = Trip { holder: peer, heading, recipient: custody.message.recipient }
  must_climb = climbs.get_or_insert_by(onward, () => routes.best(onward, now + 1)?.turnarounds != 0)
  if must_climb { :up } else { heading }
}

fn Choice.of(candidate: Candidate, holder: NodeId, order: Order) -> Choice {
  claim result.peer == candidate.way.route.first_hop and result.id == candidate.custody.message.id
  claim result.heading == candidate.heading
  claim if candidate.custody.bypass.is_blank() and candidate.way.found.is_blank() {
    result.bypass.is_blank()
  }

  var bypass = candidate.custody.bypass
  bypass.add(candidate.way.found)
  peer = candidate.way.route.first_hop
  bypass.is_descending = not bypass.is_blank() and order.heading(holder, peer) is :down
  Choice { peer, id: candidate.custody.message.id, heading: candidate.heading, bypass }
}

// Whether a message that came down is waiting for room to go back up, while this node refuses other
// mail. Each may be waiting for the other's slot.
fn is_in_the_way(peers: Peers, store: Store, choice: Choice) -> Bool {
  custody = store.held[choice.id]
  is_turning =
    custody.heading is :down and choice.heading is :up and choice.peer != custody.message.recipient
  is_turning and peers.at(choice.peer).refused_by_peer is not none and peers.is_any_refused_here()
}

// The pledge to make, if one of these offers has met the peer's mail head on. A swap ties up a slot
// at each node, so it's only tried for a firm guess. Other mail waits until every way is open
// again.
fn pledge_for(
  peers: Peers,
  store: Store,
  routes: Routes,
  choices: [Choice],
  queues: Map<NodeId, List<Candidate>>,
  now: Seconds,
) -> Pledge? {
  for choice in choices {
    peer = peers.at(choice.peer)
    request = peer.refused_here else continue
    if peer.refused_by_peer is none { continue }
    queue = queues.get(choice.peer) else continue
    if not queue.any(it => it.is_firm(now)) and not request.bypass.is_firm(now) { continue }
    needs_slot_up = choice.heading is :up and choice.peer != store.held[choice.id].message.recipient
    if not needs_slot_up or not store.can_pledge(choice.id) { continue }

    // A node can't lend while it's pledged, so of two that each have a slot to lend, only one asks.
    if not request.has_free_slot or (store.free(:ordinary) > 0 and choice.peer < store.owner) {
      continue
    }

    // The lender has to have a chance to repay before their link closes.
    until = routes.timetable.spell_end(store.owner, choice.peer, now) else continue
    if now + 1 < until {
      return Pledge { borrower: store.owner, lender: choice.peer, id: choice.id, made: now, until }
    }
  }

  none
}

// Whether the timetable has a route for a message that's still with its author.
pub fn has_route(routes: Routes, message: Message, now: Seconds) -> Bool {
  heading = routes.order(now).first_heading(message.sender)
  routes.best(Trip { holder: message.sender, heading, recipient: message.recipient }, now)
    is not none
}

pub fn trip_of(holder: NodeId, custody: Custody) -> Trip {
  Trip { holder, heading: custody.heading, recipient: custody.message.recipient }
}
