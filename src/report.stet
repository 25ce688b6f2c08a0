// What the organizer sees after a run: what arrived, and who holds the rest.
import unicode
import ./custody { Delivery }
import ./elapsed
import ./forwarding
import ./message { Message, MessageId, NodeId, Seconds }
import ./roll_call
import ./simulation { Simulation }
import ./whereabouts { Whereabouts }

pub fn render(simulation: Simulation) -> Text {
  proved require simulation.is_up_to_date()

  var arrived = List<List<Text>>(), pending = List<List<Text>>()
  mail = simulation.mail()
  for at, place in whereabouts.find_all(simulation, mail) {
    message = mail[at]
    edit rows = if place is :arrived(_) { arrived } else { pending }
    rows.push(row(simulation, message, describe(simulation, message, place)))
  }

  total = mail.size.with_noun("message", "messages")
  "By {elapsed.format(simulation.now)}, {arrived.size.with_commas()} of {total} arrived.\n"
    + section("Arrived", ["#", "From", "To", "Written", "Arrived", "Text"], arrived)
    + section("Not arrived", ["#", "From", "To", "Written", "Where", "Text"], pending)
    + section("Roll call", ["#", "Party", "Warned", "Confirmed"], roll_rows(simulation))
    + section("Stores", ["Node", "Used", "Holds"], store_rows(simulation))
    + fault_summary(simulation)
}

fn delivery_of(simulation: Simulation, message: Message) -> read Delivery? {
  simulation.network.stores[message.recipient].inbox.get(message.id)
}

fn describe(simulation: Simulation, message: Message, place: Whereabouts) -> Text {
  nodes = simulation.plan.nodes
  match place {
    :arrived(time) => elapsed.format(time)
    :held_by(holders) => {
      holders
        .map(node => "held by {nodes[node].name} ({outlook(simulation, node, message.id)})")
        .join(" and ")
    }
    :with_author => "with its author ({nodes[message.sender].name} hasn't saved it)"
    :unwritten => "not written yet"
  }
}

fn outlook(simulation: Simulation, holder: NodeId, id: MessageId) -> Text {
  custody = simulation.network.stores[holder].held[id]
  arrival = simulation.routes.arrival(forwarding.trip_of(holder, custody), simulation.now + 1)
    else return "no route"
  "due {elapsed.format(arrival)} at best"
}

fn row(simulation: Simulation, message: Message, status: Str) -> List<Text> {
  [
    "{message.id}",
    simulation.plan.nodes[message.sender].name,
    simulation.plan.nodes[message.recipient].name,
    elapsed.format(message.written),
    status,
    if message.is_urgent { "[urgent] {message.text}" } else { message.text },
  ]
}

fn roll_rows(simulation: Simulation) -> List<List<Text>> {
  simulation.plan.alarms.keys().map(alarm => roll_row(simulation, alarm))
}

fn roll_row(simulation: Simulation, alarm: MessageId) -> List<Text> {
  roll = roll_call.find(simulation, alarm)
  [
    "{alarm}",
    simulation.plan.nodes[roll.party].name,
    time_or_no(roll.warned),
    time_or_no(roll.confirmed),
  ]
}

fn time_or_no(time: Seconds?) -> Text { elapsed.format(time else return "no") }

fn store_rows(simulation: Simulation) -> List<List<Text>> {
  simulation.network.stores.map(store => {
    name = simulation.plan.nodes[store.owner].name
    holds = store.held.values().sorted_by(custody => custody.message.id).map(custody => {
      is_spare = delivery_of(simulation, custody.message) is not none
      "#{custody.message.id}{if is_spare { " (spare copy)" } else { "" }}"
    })

    [
      if simulation.is_down(store.owner) { "{name} (down)" } else { name },
      "{store.held.size}/{store.slots}",
      if holds.is_empty() { "nothing" } else { holds.join(", ") },
    ]
  })
}

fn section(title: Str, take headings: List<Text>, rows: [List<Text>]) -> Text {
  if rows.is_empty() { return "" }
  "\n{title}\n{unicode.format_table([headings] + rows, [])}"
}

fn fault_summary(simulation: Simulation) -> Text {
  tally = simulation.radio.tally
  faults = [
    "{tally.lost.with_commas()} lost",
    "{tally.out_of_contact.with_commas()} out of contact",
    "{tally.delayed.with_commas()} delayed",
    "{tally.repeated.with_commas()} repeated",
  ]
  crashes = simulation.crash_count.with_noun("crash", "crashes")
  "\n{tally.sent.with_noun("transmission", "transmissions")}: {faults.join(", ")}. {crashes}.\n"
}
