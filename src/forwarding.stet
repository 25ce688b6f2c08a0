// What a node offers in each second of a contact.
//
// A node offers each peer its most pressing message, again and again until that's answered. So a
// lost transmission is simply retried, and a routine message can't slip ahead of an urgent one.
import ./custody { Answer, Custody, Store }
import ./message { Message, MessageId, NodeId, Seconds }
import ./routes { Routes, Trip }

pub data Choice { peer: NodeId, id: MessageId }

// What a node remembers of its peers. This is lost in a crash, and no message's safety rests on it.
pub type Forwarder { declined_at: Map<NodeId, Seconds> }

pub fn Forwarder.new() -> Forwarder { Forwarder { declined_at: Map() } }

pub fn Forwarder.hear(edit self, peer: NodeId, answer: Answer, now: Seconds) {
  match answer {
    :no_room(_) => @declined_at[peer] = now
    :saved(_, _) => _ = @declined_at.swap_remove(peer)
    :delivered(_) => {}  // This needed no slot, so it says nothing about the peer's room.
  }
}

// Chooses at most one message for each peer that the timetable says is in contact now.
pub fn Forwarder.choose(self, store: Store, routes: Routes, now: Seconds) -> List<Choice> {
  var queues = Map<NodeId, List<read Message>>(), first_hops = Map<Trip, NodeId?>()
  for _, custody in store.held {
    trip = trip_of(store.owner, custody)
    peer = first_hops.get_or_insert_by(trip, () => routes.best(trip, now)?.first_hop) else continue
    queues.get_or_insert(peer, []).push(custody.message)
  }

  queues.filter_map((peer, queue) => {
    window = try routes.timetable.open_window(store.owner, peer, now)
    has_declined = @declined_at.get(peer) is some(time) and time >= window.start

    // Once a peer has said that it has no room, the contact is spent first on its own messages.
    first = try queue.min_by(message => {
      (has_declined and message.recipient != peer, precedence(message))
    })

    Choice { peer, id: first.id }
  })
}

// Sorts urgent messages first, and then older ones.
pub fn precedence(message: Message) -> (Bool, Seconds, MessageId) {
  (not message.is_urgent, message.written, message.id)
}

pub fn trip_of(holder: NodeId, custody: Custody) -> Trip {
  Trip { holder, heading: custody.heading, recipient: custody.message.recipient }
}
