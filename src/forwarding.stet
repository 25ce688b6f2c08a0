// What a node offers in each second of a contact.
//
// A node offers each peer its most pressing message, again and again until that's answered. So a
// lost transmission is simply retried, and a routine message can't slip ahead of an urgent one.
import ./custody { Answer, Custody, Store }
import ./message { Message, MessageId, NodeId, Seconds }
import ./routes { Routes, Trip }

pub data Choice { peer: NodeId, id: MessageId }

// What a node remembers of its peers. This is lost in a crash, and no message's safety rests on it.
pub type Forwarder { just_declined: Set<NodeId> }

pub fn Forwarder.new() -> Forwarder { Forwarder { just_declined: Set() } }

pub fn Forwarder.hear(edit self, peer: NodeId, answer: Answer) {
  match answer {
    :no_room(_) => @just_declined.add(peer)
    :saved(_, _) | :delivered(_) => @just_declined.swap_remove(peer)
  }
}

// Chooses at most one message for each peer that the timetable says is in contact now.
pub fn Forwarder.choose(self, store: Store, routes: Routes, now: Seconds) -> List<Choice> {
  var queues = Map<NodeId, List<read Message>>(), first_hops = Map<Trip, NodeId?>()
  for _, custody in store.held {
    trip = trip_of(store.owner, custody)
    peer = first_hops.get_or_insert_by(trip, () => routes.best(trip, now)?.first_hop) else continue
    queues.get_or_insert(peer, []).push(custody.message)
  }

  queues.filter_map((peer, queue) => {
    if routes.timetable.open_window(store.owner, peer, now) is none { return none }

    // After each refusal, one message for the peer itself goes first, since that needs no slot.
    // This carries over to the next contact, or very short ones would only ever be refusals.
    has_declined = @just_declined.has(peer)
    first = try queue.min_by(message => {
      (has_declined and message.recipient != peer, precedence(message))
    })

    Choice { peer, id: first.id }
  })
}

// Sorts urgent messages first, and then older ones.
pub fn precedence(message: Message) -> (Bool, Seconds, MessageId) {
  (not message.is_urgent, message.written, message.id)
}

pub fn trip_of(holder: NodeId, custody: Custody) -> Trip {
  Trip { holder, heading: custody.heading, recipient: custody.message.recipient }
}
