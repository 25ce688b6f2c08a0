// What the organizer sees after a run: what arrived, and who holds the rest.
//
// All of it is read from the nodes themselves, and not from a record of what should have happened.
import unicode
import ./custody { Custody, Delivery }
import ./elapsed
import ./forwarding
import ./message { Message, MessageId, NodeId }
import ./simulation { Simulation }

pub fn render(simulation: Simulation) -> Text {
  places = find_places(simulation)
  var arrived = List<List<Text>>(), pending = List<List<Text>>()
  for message in simulation.plan.messages {
    if delivery_of(simulation, message) is some(delivery) {
      arrived.push(row(simulation, delivery.message, elapsed.format(delivery.arrived)))
    } else if message.written > simulation.now {
      pending.push(row(simulation, message, "not written yet"))
    } else {
      found = places.get(message.id) else panic("message {message.id} has been lost")
      pending.push(row(simulation, message, found.join(" and ")))
    }
  }

  total = simulation.plan.messages.size.with_noun("message", "messages")
  "By {elapsed.format(simulation.now)}, {arrived.size.with_commas()} of {total} arrived.\n"
    + section("Arrived", ["#", "From", "To", "Written", "Arrived", "Text"], arrived)
    + section("Not arrived", ["#", "From", "To", "Written", "Where", "Text"], pending)
    + section("Stores", ["Node", "Used", "Holds"], store_rows(simulation))
    + fault_summary(simulation)
}

fn delivery_of(simulation: Simulation, message: Message) -> read Delivery? {
  simulation.network.stores[message.recipient].inbox.get(message.id)
}

// Describes every place where each message is, apart from inboxes.
fn find_places(simulation: Simulation) -> Map<MessageId, List<Text>> {
  var places = Map<MessageId, List<Text>>()
  for node, store in simulation.network.stores {
    name = simulation.plan.nodes[node].name
    for id, custody in store.held {
      places.get_or_insert(id, []).push("held by {name} ({outlook(simulation, node, custody)})")
    }

    for message in simulation.authors.all_at(node) {
      places.get_or_insert(message.id, []).push("with its author ({name} hasn't saved it)")
    }
  }

  places
}

fn outlook(simulation: Simulation, holder: NodeId, custody: Custody) -> Text {
  route = simulation.routes.best(forwarding.trip_of(holder, custody), simulation.now + 1)
    else return "no route"
  "due {elapsed.format(route.arrival)} at best"
}

fn row(simulation: Simulation, message: Message, status: Str) -> List<Text> {
  [
    "{message.id}",
    simulation.plan.nodes[message.sender].name,
    simulation.plan.nodes[message.recipient].name,
    elapsed.format(message.written),
    status,
    if message.is_urgent { "[urgent] {message.text}" } else { message.text },
  ]
}

fn store_rows(simulation: Simulation) -> List<List<Text>> {
  simulation.network.stores.map(store => {
    name = simulation.plan.nodes[store.owner].name
    holds = store.held.values().sorted_by(custody => custody.message.id).map(custody => {
      is_spare = delivery_of(simulation, custody.message) is not none
      "#{custody.message.id}{if is_spare { " (spare copy)" } else { "" }}"
    })

    [
      if simulation.is_down(store.owner) { "{name} (down)" } else { name },
      "{store.held.size}/{store.slots}",
      if holds.is_empty() { "nothing" } else { holds.join(", ") },
    ]
  })
}

fn section(title: Str, take headings: List<Text>, rows: [List<Text>]) -> Text {
  if rows.is_empty() { return "" }
  "\n{title}\n{unicode.format_table([headings] + rows, [])}"
}

fn fault_summary(simulation: Simulation) -> Text {
  tally = simulation.radio.tally
  faults = [
    "{tally.lost.with_commas()} lost",
    "{tally.out_of_contact.with_commas()} out of contact",
    "{tally.delayed.with_commas()} delayed",
    "{tally.repeated.with_commas()} repeated",
  ]
  crashes = simulation.crash_count.with_noun("crash", "crashes")
  "\n{tally.sent.with_noun("transmission", "transmissions")}: {faults.join(", ")}. {crashes}.\n"
}
