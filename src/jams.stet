// A proof that full relays can't wait for each other in a circle.
//
// A message can only be kept waiting by one that's further along its own way: that has climbed
// higher, or has begun to descend, or has descended lower. So the one that's furthest along is
// free.
import ./custody { Custody, Heading, Store }
import ./depths { Order }
import ./forwarding { trip_of }
import ./message { MessageId, NodeId }

// Whether each node that the message could go to next, without a turnaround, would take it.
pub spec fn is_free(order: Order, stores: [Store], holder: NodeId, custody: Custody) -> Bool {
  require holder < stores.size == order.node_count()

  every peer, store in stores {
    if order.is_onward(trip_of(holder, custody), peer) and peer != custody.message.recipient {
      store.has_room(order.heading(holder, peer))
    }
  }
}

// A limit on the hops that a message could still make without a turnaround.
spec fn hops_left(order: Order, holder: NodeId, heading: Heading) -> Int {
  match heading {
    :up => order.depth(holder) + order.top_down.size
    :down => order.top_down.size - 1 - order.depth(holder)
  }
}

// However the stores are filled, as long as any message is held and no slot is lent, there's one
// that's free to move.
pub proof fn some_message_is_free(order: Order, stores: [Store], holder: NodeId, id: MessageId) {
  require holder < stores.size == order.node_count(), stores[holder].held.has(id)
  require every store in stores { store.is_two_way() }
  decreases hops_left(order, holder, stores[holder].held[id].heading)
  claim any node, store in stores {
    any _, custody in store.held { is_free(order, stores, node, custody) }
  }

  trip = trip_of(holder, stores[holder].held[id])
  prove every peer, store in stores {
    every blocker, custody in store.held {
      if order.is_onward(trip, peer)
          and peer != trip.recipient
          and custody.heading == order.heading(holder, peer) {
        any node, other in stores {
          any _, free in other.held { is_free(order, stores, node, free) }
        }
      }
    }
  } by {
    some_message_is_free(order, stores, peer, blocker)
  }
}
