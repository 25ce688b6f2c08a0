// A stall that's over sends no later mail the slow way round.
import random
import ../caves { add_lines, add_outage, add_reserves, add_urgency, crowded_ring, two_of }
import ../message { Message, Seconds }
import ../plan { Plan }
import ../runs { Unanswered, arrivals, day, hour, minute, run_plan, run_quietly, run_text }
import ../simulation { Simulation }

// Adds a message between any two of a cave's nodes. Returns when it would arrive in that cave if
// there had been no other mail, and no outage.
fn add_late_message(edit cave: Plan, written: Seconds, edit rng: random.Rng) -> Seconds {
  (sender, recipient) = two_of(cave.nodes.size, edit rng)
  late = Message { id: 1, sender, recipient, written, is_urgent: rng.chance(0.5) }
  alone = run_plan(Plan { ..cave, messages: [late], outages: [] })
  cave.messages.push(Message { ..late, id: cave.messages.size + 1 })
  arrivals(alone)[0].1
}

test "once earlier outages and crowds are long over, mail arrives as if there had been none" (
  seed: u32,
) {
  set_time_limit(120s)
  var rng = random.new(seed), cave = crowded_ring(edit rng)
  for _ in 0..rng.below(3) {
    add_outage(edit cave, end: 300, shortest: 1, longest: 1000, edit rng)
  }

  add_urgency(edit cave, edit rng)
  add_reserves(edit cave, edit rng)
  alone = List.filled_by(9, at => add_late_message(edit cave, (at + 2) * day, edit rng))
  expect arrivals(run_plan(cave, seed: seed)).last_items(9).map(((_, time)) => time) == alone
}

// No store fills, and no mail is addressed to the relay, which writes to every node as it restarts.
test "once a relay has been heard from, mail arrives as if it had never been down" (seed: u32) {
  set_time_limit(120s)
  var rng = random.new(seed), cave = crowded_ring(edit rng)
  for edit node in cave.nodes { node.slots = 60 }
  add_lines(edit cave, "crash n0 at 0s for 1h")
  for node in 1..cave.nodes.size { add_lines(edit cave, "message n0 n{node} at 1h: I'm back") }
  cave.messages.retain(message => cave.nodes[message.recipient].name != "n0")
  for at, edit message in cave.messages { message.id = at + 1 }
  arrival = add_late_message(edit cave, 90 * minute, edit rng)

  var simulation = Simulation.new(cave, seed), unanswered = Unanswered {}
  simulation.run(90 * minute - 1, event => unanswered.add(event))
  is_quiet =
    unanswered.nodes().is_empty() and simulation.network.stores.all(it => it.held.is_empty())
  run_quietly(edit simulation)
  if is_quiet {
    expect arrivals(simulation).last() == (cave.messages.size, arrival)
  }
}

// Each dead relay's second contact of the day goes by while the other looks like the better way.
test "a message goes round two dead relays that take turns to be its best way" {
  simulation = run_text("""
    surface top slots 2
    relay east slots 2
    relay west slots 2
    relay slow slots 2
    party deep slots 2
    contact deep east at 0s for 1s every 1d until 30d
    contact east top at 1h for 1s every 1d until 30d
    contact deep east at 6h for 1s every 1d until 30d
    contact deep west at 12h for 1s every 1d until 30d
    contact west top at 13h for 1s every 1d until 30d
    contact deep west at 18h for 1s every 1d until 30d
    contact deep slow at 20h for 1s every 1d until 30d
    contact slow top at 19h for 1s every 1d until 30d
    crash east at 0s for 40d
    crash west at 0s for 40d
    message deep top at 0s: hello
    """)
  expect arrivals(simulation) == [(1, 67 * hour)]
}
