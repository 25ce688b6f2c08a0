// What a node offers in each second of a contact.
//
// A node offers each peer its most pressing message, again and again until that's answered. So a
// lost transmission is simply retried, and a routine message can't slip ahead of an urgent one.
import ./custody { Answer, Custody, Store }
import ./message { Message, MessageId, NodeId, Seconds }
import ./routes { Route, Routes, Trip }

pub data Choice { peer: NodeId, id: MessageId }

// What a node offers now, and when it will next have something to offer if it hears nothing.
pub data Turn { choices: List<Choice>, next: Seconds? }

// What a node remembers of its peers. This is lost in a crash, and no message's safety rests on it.
pub type Forwarder { just_declined: Set<NodeId> }

pub fn Forwarder.new() -> Forwarder { Forwarder { just_declined: Set() } }

pub fn Forwarder.hear(edit self, peer: NodeId, answer: Answer) {
  match answer {
    :no_room(_) => @just_declined.add(peer)
    :saved(_, _) | :delivered(_) => @just_declined.swap_remove(peer)
  }
}

// Chooses at most one message for each peer, of those whose routes leave this second.
pub fn Forwarder.choose(self, store: Store, routes: Routes, now: Seconds) -> Turn {
  var queues = Map<NodeId, List<read Message>>(), by_trip = Map<Trip, Route?>()
  var next: Seconds? = none
  for _, custody in store.held {
    trip = trip_of(store.owner, custody)
    route = by_trip.get_or_insert_by(trip, () => routes.best(trip, now)) else continue
    if route.departure == now {
      queues.get_or_insert(route.first_hop, []).push(custody.message)
    }

    next_try = max(route.departure, now + 1)
    next = min(next else next_try, next_try)
  }

  Turn { choices: queues.filter_map((peer, queue) => @first_for(peer, queue)), next }
}

// After each refusal, one message for the peer itself goes first, since that needs no slot. This
// carries over to the next contact, or very short ones would only ever be refusals.
fn Forwarder.first_for(self, peer: NodeId, queue: [read Message]) -> Choice? {
  has_declined = @just_declined.has(peer)
  first =
    try queue.min_by(message => (has_declined and message.recipient != peer, precedence(message)))
  Choice { peer, id: first.id }
}

// Sorts urgent messages first, and then older ones.
pub fn precedence(message: Message) -> (Bool, Seconds, MessageId) {
  (not message.is_urgent, message.written, message.id)
}

pub fn trip_of(holder: NodeId, custody: Custody) -> Trip {
  Trip { holder, heading: custody.heading, recipient: custody.message.recipient }
}
