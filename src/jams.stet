// A proof that full relays can't wait for each other in a circle.
//
// A message can only be kept waiting by one that's further along its own way: that has climbed
// higher, or has begun to descend, or has descended lower. So the one that's furthest along is
// free.
import ./custody { Custody, Heading, Store }
import ./forwarding { trip_of }
import ./message { MessageId, NodeId }
import ./routes { Routes }

// Whether each node that the message could go to next, without a turnaround, would take it.
pub spec fn is_free(routes: Routes, stores: [Store], holder: NodeId, custody: Custody) -> Bool {
  require holder < stores.size == routes.node_count()

  every peer, store in stores {
    if routes.is_onward(trip_of(holder, custody), peer) and peer != custody.message.recipient {
      store.has_room(routes.heading(holder, peer))
    }
  }
}

// A limit on the hops that a message could still make without a turnaround.
spec fn hops_left(routes: Routes, holder: NodeId, heading: Heading) -> Int {
  match heading {
    :up => routes.depth(holder) + routes.depth_count()
    :down => routes.depth_count() - 1 - routes.depth(holder)
  }
}

// However the stores are filled, as long as any message is held, there's one that's free to move.
pub proof fn some_message_is_free(routes: Routes, stores: [Store], holder: NodeId, id: MessageId) {
  require holder < stores.size == routes.node_count(), stores[holder].held.has(id)
  decreases hops_left(routes, holder, stores[holder].held[id].heading)
  claim any node, store in stores {
    any _, custody in store.held { is_free(routes, stores, node, custody) }
  }

  trip = trip_of(holder, stores[holder].held[id])
  prove every peer, store in stores {
    every blocker, custody in store.held {
      if routes.is_onward(trip, peer)
          and peer != trip.recipient
          and custody.heading == routes.heading(holder, peer) {
        any node, other in stores {
          any _, free in other.held { is_free(routes, stores, node, free) }
        }
      }
    }
  } by {
    some_message_is_free(routes, stores, peer, blocker)
  }
}
