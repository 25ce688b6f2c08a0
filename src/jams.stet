// A proof that full relays can't wait for each other in a circle.
//
// A message can only be kept waiting by one that's further along its own way: that has climbed
// higher, or has begun to descend, or has descended lower. So the one that's furthest along is
// free. A swap suspends that for two nodes, but they can always finish it by themselves.
import ./bypass { Bypass }
import ./custody { Custody, Heading, Offer, Store }
import ./depths { Order }
import ./forwarding { trip_of }
import ./message { MessageId, NodeId, Seconds }
import ./network { Network }
import ./swaps { Loan }

// Whether each node that the message could go to next, without a turnaround, would take it.
pub spec fn is_free(order: Order, stores: [Store], holder: NodeId, custody: Custody) -> Bool {
  require holder < stores.size == order.node_count()

  every peer, store in stores {
    if order.is_onward(trip_of(holder, custody), peer) and peer != custody.message.recipient {
      store.has_room(order.heading(holder, peer))
    }
  }
}

// A limit on the hops that a message could still make without a turnaround.
spec fn hops_left(order: Order, holder: NodeId, heading: Heading) -> Int {
  match heading {
    :up => order.depth(holder) + order.top_down.size
    :down => order.top_down.size - 1 - order.depth(holder)
  }
}

// However the stores are filled, as long as any message is held and no swap is under way,
// there's one that's free to move.
pub proof fn some_message_is_free(order: Order, stores: [Store], holder: NodeId, id: MessageId) {
  require holder < stores.size == order.node_count(), stores[holder].held.has(id)
  require every store in stores { store.loan is none and store.pledge is none }
  decreases hops_left(order, holder, stores[holder].held[id].heading)
  claim any node, store in stores {
    any _, custody in store.held { is_free(order, stores, node, custody) }
  }

  trip = trip_of(holder, stores[holder].held[id])
  prove every peer, store in stores {
    every blocker, custody in store.held {
      if order.is_onward(trip, peer)
          and peer != trip.recipient
          and custody.heading == order.heading(holder, peer) {
        any node, other in stores {
          any _, free in other.held { is_free(order, stores, node, free) }
        }
      }
    }
  } by {
    some_message_is_free(order, stores, peer, blocker)
  }
}

// Whether this store would acknowledge the offer without needing any room.
spec fn is_expected(store: Store, offer: Offer) -> Bool {
  store.held.has(offer.message.id) or store.is_repaid_by(offer)
}

// A lent slot can always be freed, however full the stores are, unless the link has closed. Either
// the borrower would take the message that's owed, or it has yet to hear that its own was saved,
// and is offering that again.
pub proof fn loan_can_be_repaid(network: Network, node: NodeId, bypass: Bypass, now: Seconds) {
  require node < network.stores.size

  spec lender = network.stores[node]
  claim if lender.loan is some(Loan { pledge, owed }) {
    network.stores.get(pledge.borrower) is some(borrower)
      and if borrower.lapsed_at <= now < pledge.until {
        lender.half_of_swap(now) == (pledge.borrower, owed)
          and (is_expected(borrower, lender.offer(pledge.borrower, owed, :up, bypass))
            or (borrower.half_of_swap(now) == (node, pledge.id) and lender.held.has(pledge.id)))
      }
  }
}
