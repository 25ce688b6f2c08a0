// A node's own mail only gets a reserved slot, or its last one, if it has a route.
import random
import ../caves { ragged_cave_with_alarm }
import ../custody { Custody }
import ../events { Event }
import ../message { Message, Seconds }
import ../plan { Plan }
import ../runs { arrivals, chain, run_text }
import ../simulation { Simulation, step }

// Whether a ragged cave's contacts could carry a message that's first offered at `start` or later.
fn could_arrive(cave: Plan, message: Message, start: Seconds) -> Bool {
  var reached = Set.of([message.sender])
  for now in start..400 {
    open = cave.contacts.filter(it => {
      (round, past) = ((now - it.start) / it.period, (now - it.start) % it.period)
      now >= it.start
        and if it.count == 1 {
          now < it.start + it.length
        } else {
          round < it.count and past < it.length
        }
    })

    used = open.filter(it => reached.has(it.ends.0) or reached.has(it.ends.1))
    for contact in used { reached.extend([contact.ends.0, contact.ends.1]) }
  }

  reached.has(message.recipient)
}

test "messages that have no route don't stop their node from sending others" {
  simulation = run_text("""
    {chain}
    contact top sump at 100s for 9s
    {"message top deep at 0s urgent: where are you?\n".repeat(5)}
    message top sump at 10s: hello
    """)
  expect arrivals(simulation) == [(6, 100)]
  expect simulation.network.stores[0].held.size == 2 and simulation.authors.all_at(0).size == 3
}

test "a message that's saved in its last contact's last second still goes, if it's in time" {
  cause = each(
    "message deep top at 9s: just written",
    "message deep top at 1s: waits\ncrash deep at 0s for 9s",
  )
  text = "surface top slots 2\nparty deep slots 2\ncontact deep top at 9s for 1s\n{cause}"
  expect arrivals(run_text(text)) == [(1, 9)]
}

test "urgent mail that has no route gets no reserved slot, and doesn't hold up any that has one" {
  routine_count = each(0..3)
  text = """
    surface top slots 6 reserve 3
    party near slots 2
    party lost slots 2
    contact top near at 100s for 1s
    message top near at 2s urgent: Flood coming
    {"message top lost at 1s urgent: Flood coming\n".repeat(3)}
    {"message top near at 0s: Menu\n".repeat(routine_count)}
    """
  held = run_text(text, until: 99).network.stores[0].held.values()
  expect held.filter(it => it.pool is :reserve).map(it => it.message.id) == [1]
  expect held.count(it => it.message.recipient == 2) == if routine_count == 0 { 1 } else { 0 }
}

test "a node's own mail only gets a reserved slot, or its last one, if it could still arrive" (
  seed: u32,
) {
  set_time_limit(120s)
  var rng = random.new(seed)
  cave = ragged_cave_with_alarm(edit rng)
  var simulation = Simulation.new(cave, seed)
  while step(edit simulation) is some(events) {
    var start = simulation.now, last_ordinary: Custody? = none
    for Event { time, node, action } in events {
      // Nothing is heard in a second until all of its offers have been made.
      if action is :considered(_, _, _) | :heard(_, _, _) | :heard_reply(_, _) { start = time + 1 }
      :posted(id) = action else continue
      custody = simulation.network.stores[node].held[id]
      if custody.pool is :reserve {
        expect could_arrive(cave, custody.message, start)
      } else {
        last_ordinary = custody
      }
    }

    Custody { message, heading, .. } = last_ordinary else continue
    expect simulation.network.stores[message.sender].has_room(heading)
      or could_arrive(cave, message, start)
  }
}
