// A party writes exactly one receipt for each alarm that it sees.
import random
import ../caves { alarmed_cave }
import ../events { Event }
import ../message { Message, MessageId }
import ../runs { arrivals, day, has_intact, is_all_delivered, run_text }
import ../simulation { Simulation, step }

const one_alarm = """
  surface top slots 2
  party deep slots 2
  contact top deep at 10s for 9s every 1m until 1h
  alarm top at 0s: Flood coming

  """

test "a receipt is offered from the second after its alarm arrived, and gets none itself" {
  expect arrivals(run_text(one_alarm)) == [(1, 10), (2, 11)]
}

test "a receipt waits with its author while the node is full, and then goes before routine mail" {
  text = one_alarm + "message deep top at 0s: Menu\n".repeat(2)
  expect arrivals(run_text(text)) == [(1, 10), (2, 10), (3, 12), (4, 11)]
}

test "a party whose node crashes as an alarm arrives has its receipt just if it saw the alarm" {
  var seen_counts = Set<Int>()
  for seed in 0..20 {
    simulation = run_text(one_alarm + "crashes 100% up to 1s", until: 10, seed)
    deep = simulation.network.stores[1]
    expect simulation.authors.all_at(1).size == deep.inbox.size and deep.held.is_empty()
    seen_counts.add(deep.inbox.size)
  }

  expect seen_counts == Set.of([0, 1])
}

test "under any faults, each alarm gets one receipt as it's seen, and that's never missing" (
  seed: u32,
) {
  set_time_limit(120s)
  var rng = random.new(seed)
  cave = alarmed_cave(edit rng)
  alarms = cave.messages.filter(message => message.text == "Flood coming")
  var simulation = Simulation.new(cave, seed), due = List<Message>(), written = List<MessageId>()
  while step(edit simulation) is some(events) {
    expect simulation.now < day
    for Event { time, node, action } in events {
      if action is :wrote(id) and id > cave.messages.size { written.push(id) }
      :considered(:delivered(id), _, false) = action else continue
      at = alarms.find_where(alarm => alarm.id == id) else continue
      due.push(Message {
        id: cave.messages.size + at + 1,
        sender: node,
        recipient: alarms[at].sender,
        written: time,
        is_urgent: true,
        text: "Receipt for #{id}",
      })
    }

    expect written == due.map(receipt => receipt.id)
    expect due.all(receipt => has_intact(simulation, receipt))
  }

  expect due.size == alarms.size and is_all_delivered(simulation)
}
