// Where each message is, for the report.
//
// It's read from the nodes themselves, and not from a record of what should have happened.
import ./message { Message, MessageId, NodeId, Seconds }
import ./custody { Store }
import ./simulation { Simulation, no_copy_is_altered, no_message_is_lost }

pub type Whereabouts = arrived(Seconds) | held_by(List<NodeId>) | with_author | unwritten

// Whether that's the truth about this message.
pub spec fn is_so(whereabouts: Whereabouts, message: Message, simulation: Simulation) -> Bool {
  stores = simulation.network.stores
  match whereabouts {
    :arrived(time) => {
      stores.get(message.recipient) is some(store)
        and store.inbox.get(message.id) is some(delivery)
        and delivery.message == message
        and delivery.arrived == time
    }
    :held_by(nodes) => {
      not nodes.is_empty()
        and (every store in stores { not store.inbox.has(message.id) })
        and (every node in nodes {
          stores.get(node) is some(store) and store.held.get(message.id)?.message == message
        })
        and every node, store in stores {
          if store.held.has(message.id) { nodes.has(node) }
        }
    }
    :with_author => {
      simulation.authors.copies_of(message) > 0
        and every store in stores { not store.has(message.id) }
    }
    :unwritten => {
      message.written > simulation.now
        and simulation.authors.copies_of(message) == 0
        and every store in stores { not store.has(message.id) }
    }
  }
}

// One answer for each of these messages, in the same order.
pub fn find_all(simulation: Simulation, messages: [Message]) -> List<Whereabouts> {
  proved require simulation.is_up_to_date()
  proved require every message in messages { simulation.is_mail(message) }
  claim result.size == messages.size
  claim every at, message in messages { is_so(result[at], message, simulation) }

  holders = find_holders(simulation.network.stores)
  unsaved = find_unsaved(simulation)
  var found = List<Whereabouts>()
  for at, message in messages {
    invariant found.size == at
    invariant every done in 0..at { is_so(found[done], messages[done], simulation) }

    proof no_message_is_lost(simulation, message)
    proof no_copy_is_altered(simulation, message)
    inbox = simulation.network.stores[message.recipient].inbox
    whereabouts: Whereabouts = if inbox.get(message.id) is some(delivery) {
      :arrived(delivery.arrived)
    } else if holders.get(message.id) is some(nodes) {
      :held_by(nodes)
    } else if unsaved.has(message) {
      :with_author
    } else {
      :unwritten
    }

    prove is_so(whereabouts, message, simulation)
    found.push(whereabouts)
  }

  found
}

spec fn lists(holders: Map<MessageId, List<NodeId>>, id: MessageId, node: Int) -> Bool {
  holders.get(id) is some(nodes) and any listed in nodes { listed == node }
}

spec fn lists_only_holders(holders: Map<MessageId, List<NodeId>>, stores: [Store]) -> Bool {
  every id, nodes in holders {
    not nodes.is_empty()
      and every node in nodes { stores.get(node) is some(store) and store.held.has(id) }
  }
}

fn find_holders(stores: [Store]) -> Map<MessageId, List<NodeId>> {
  claim lists_only_holders(result, stores)
  claim every node, store in stores {
    every id, _ in store.held { lists(result, id, node) }
  }

  var holders = Map<MessageId, List<NodeId>>()
  for node, store in stores {
    invariant lists_only_holders(holders, stores)
    invariant every done in 0..node {
      every id, _ in stores[done].held { lists(holders, id, done) }
    }

    for id, _ in store.held {
      invariant lists_only_holders(holders, stores)
      invariant every done in 0..node {
        every earlier, _ in stores[done].held { lists(holders, earlier, done) }
      }

      invariant every other, _ in store.held { _rest.has(other) or lists(holders, other, node) }

      holders.get_or_insert(id, []).push(node)
    }
  }

  holders
}

fn find_unsaved(simulation: Simulation) -> Set<Message> {
  claim every message: Message {
    result.has(message) == (simulation.authors.copies_of(message) > 0)
  }

  var unsaved = Set<Message>()
  for node in 0..simulation.plan.nodes.size {
    invariant every message: Message {
      unsaved.has(message) == (message.sender < node and simulation.authors.copies_of(message) > 0)
    }

    unsaved.extend(simulation.authors.all_at(node))
  }

  unsaved
}
