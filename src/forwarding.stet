// What a node offers in each second of a contact.
//
// A node offers each peer its most pressing message, again and again until that's answered. So a
// lost transmission is simply retried, and a routine message can't slip ahead of an urgent one.
import ./custody { Answer, Custody, Store }
import ./depths { Order, Trip }
import ./message { Message, MessageId, NodeId, Seconds }
import ./routes { Limits, Route, Routes }

pub data Choice { peer: NodeId, id: MessageId }

// What a node offers now, and when it will next have something to offer if it hears nothing.
pub data Turn {
  choices: List<Choice>,
  next: Seconds?,
  in_the_way: List<MessageId> = [],  // These should give up their slots for mail that's going down.
}

// What a node remembers of its peers. This is lost in a crash, and no message's safety rests on it.
pub type Forwarder {
  just_declined: Set<NodeId> = Set(),
  stalls: Map<NodeId, Stall> = Map(),
  refused: Set<NodeId> = Set(),  // the peers whose latest offers this node had no room for
}

// The first and the latest of a run of offers to one peer, none of which it has accepted.
data Stall { first: Seconds, latest: Seconds }

pub fn Forwarder.new() -> Forwarder { Forwarder {} }

// Whether it remembers no refusal and no stall.
pub spec fn Forwarder.is_blank(self) -> Bool {
  @just_declined.is_empty() and @stalls.is_empty() and @refused.is_empty()
}

pub fn Forwarder.hear(edit self, peer: NodeId, answer: Answer) {
  match answer {
    :no_room(_) => @just_declined.add(peer)
    :saved(_, _) | :delivered(_) => {
      @just_declined.swap_remove(peer)
      @stalls.swap_remove(peer)
    }
  }
}

// Notes how this node answered a peer's offer.
pub fn Forwarder.note_offer(edit self, peer: NodeId, answer: Answer) {
  if answer is :no_room(_) { @refused.add(peer) } else { @refused.swap_remove(peer) }
}

// Whether this hop keeps to the order that rules out jams, or else the timetable has no route that
// does.
pub spec fn may_take(routes: Routes, trip: Trip, peer: NodeId, now: Seconds) -> Bool {
  routes.order(now).is_onward(trip, peer)
    or (routes.best(trip, now) is some(best) and best.turnarounds > 0)
}

pub spec fn may_offer(
  store: Store,
  routes: Routes,
  id: MessageId,
  peer: NodeId,
  now: Seconds,
) -> Bool {
  store.held.get(id) is some(custody) and may_take(routes, trip_of(store.owner, custody), peer, now)
}

// Chooses at most one message for each peer, of those whose routes leave this second.
pub fn Forwarder.choose(edit self, store: Store, routes: Routes, now: Seconds) -> Turn {
  claim every choice in result.choices { may_offer(store, routes, choice.id, choice.peer, now) }

  var queues = Map<NodeId, List<read Message>>(), by_trip = Map<Trip, List<Route>>()
  var next: Seconds? = none
  for _, custody in store.held {
    invariant every trip, usable in by_trip {
      every route in usable { may_take(routes, trip, route.first_hop, now) }
    }

    invariant every peer, queue in queues {
      every message in queue { may_offer(store, routes, message.id, peer, now) }
    }

    trip = trip_of(store.owner, custody)
    for route in by_trip.get_or_insert_by(trip, () => @usable_routes(routes, trip, now)) {
      invariant every peer, queue in queues {
        every message in queue { may_offer(store, routes, message.id, peer, now) }
      }

      if route.departure == now {
        queues.get_or_insert(route.first_hop, []).push(custody.message)
      }

      next_try = max(route.departure, now + 1)
      next = min(next else next_try, next_try)
    }
  }

  // A new order of depth may open a route that leaves sooner.
  if next is some(time) { next = min(time, routes.next_change(now) else time) }

  choices = queues.filter_map((peer, queue) => @first_for(peer, queue))
  for choice in choices {
    @stalls.get_or_insert(choice.peer, Stall { first: now, latest: now }).latest = now
  }

  blocking = choices.filter(choice => @is_in_the_way(store, routes.order(now), choice))
  Turn { choices, next, in_the_way: blocking.map(choice => choice.id) }
}

// Whether a message that came down is waiting for room to go back up, while this node refuses other
// mail. Each may be waiting for the other's slot.
fn Forwarder.is_in_the_way(self, store: Store, order: Order, choice: Choice) -> Bool {
  custody = store.held[choice.id]
  is_turning = custody.heading is :down
    and order.heading(store.owner, choice.peer) is :up
    and choice.peer != custody.message.recipient
  is_turning and @just_declined.has(choice.peer) and not @refused.is_empty()
}

// The best route, then a detour if that starts with a peer that's silent or full, then another if
// the detour does too, and so on. A node guesses that a stall will go on for as long again as it
// has lasted, so one missed contact doesn't send a message the long way round. A guess only ever
// adds a route. The node keeps trying them all, and uses whichever accepts first.
fn Forwarder.usable_routes(self, routes: Routes, trip: Trip, now: Seconds) -> List<Route> {
  // The best route is always tried, and no detour has more turnarounds than it.
  claim result.first() == routes.best(trip, now)
  claim every route in result { route.turnarounds == result[0].turnarounds }
  claim every route in result { may_take(routes, trip, route.first_hop, now) }

  best = routes.best(trip, now) else return []
  var usable: List<Route> = [best], peer = best.first_hop, not_before = Map<NodeId, Seconds>()
  while @stalls.get(peer) is some(stall) {
    not_before[peer] = now + stall.latest - stall.first
    detour = routes.best(trip, now, Limits { not_before: copy not_before }) else break
    peer = detour.first_hop

    // Either it's quicker to wait, or an extra turnaround could jam the relays on the detour.
    if not_before.has(peer) or detour.turnarounds != best.turnarounds { break }
    usable.push(detour)
  }

  usable
}

// After each refusal, one message for the peer itself goes first, since that needs no slot. This
// carries over to the next contact, or very short ones would only ever be refusals.
fn Forwarder.first_for(self, peer: NodeId, queue: [read Message]) -> Choice? {
  has_declined = @just_declined.has(peer)
  first =
    try queue.min_by(message => (has_declined and message.recipient != peer, precedence(message)))
  Choice { peer, id: first.id }
}

// A message with no route would keep its slot for good. So a node doesn't give its last one to such
// a message of its own, or it could never send anything again.
pub fn would_clog(store: Store, routes: Routes, message: Message, now: Seconds) -> Bool {
  heading = routes.order(now).first_heading(store.owner)
  trip = Trip { holder: store.owner, heading, recipient: message.recipient }
  store.room(heading) == 1 and routes.best(trip, now) is none
}

// Sorts urgent messages first, and then older ones.
pub fn precedence(message: Message) -> (Bool, Seconds, MessageId) {
  (not message.is_urgent, message.written, message.id)
}

pub fn trip_of(holder: NodeId, custody: Custody) -> Trip {
  Trip { holder, heading: custody.heading, recipient: custody.message.recipient }
}
