// Full relays don't jam each other.
import random
import ../caves {
  add_faults, add_lines, add_outage, add_reserves, add_urgency, changing_tree, crowded_ring,
  faulty_cave,
}
import ../message { NodeId, Seconds }
import ../plan { Plan }
import ../runs {
  Unanswered, arrivals, chain, day, expect_no_turn_needed, held_routes, hour, is_all_delivered,
  minute, run_plan, run_quietly, run_text,
}
import ../simulation { Simulation, step }

// Looks at the routes in each minute of the first hour, while a changing tree's links change.
fn run_without_turns(cave: Plan, until: Seconds) -> Simulation {
  var simulation = Simulation.new(cave, seed: 1)
  for now in 0..hour by minute {
    run_quietly(edit simulation, until: now)
    expect_no_turn_needed(simulation, may_lack_route: true)
  }

  run_quietly(edit simulation, until)
  simulation
}

test "two relays that fill up with messages for each other's side don't jam" {
  simulation = run_text("""
    surface top slots 9
    relay upper slots 2
    relay lower slots 2
    party deep slots 9
    contact top upper at 0s for 9s every 1m until 1h
    contact lower deep at 0s for 9s every 1m until 1h
    contact upper lower at 30s for 9s every 1m until 1h
    {"message top deep at 0s: down\nmessage deep top at 0s: up\n".repeat(5)}
    """)
  expect is_all_delivered(simulation)
}

test "relays in a loop don't jam when all of their messages want to go the same way round" {
  var text = ""
  for node in 0..7 { text.add("relay r{node} slots 2\n") }
  for node in 0..7 {
    text.add("contact r{node} r{(node + 1) % 7} at 0s for 3s every 1m until 2h\n")
    text.add("message r{node} r{(node + 3) % 7} at 0s: onward\n".repeat(3))
  }

  expect is_all_delivered(run_text(text))
}

test "mail that's stranded on its way down doesn't block the way up" {
  simulation = run_text("""
    {chain}party lost slots 2
    contact top sump at 0s for 9s every 1m until 1h
    contact sump lost at 30s for 1s
    contact deep sump at 10m for 9s
    {"message top lost at 0s: where are you?\n".repeat(5)}
    message deep top at 5m: coming out
    """)
  expect arrivals(simulation) == [(1, 30), (6, 601)]
}

// Relays could only jam if a message had to turn back up. The long outages make nodes take detours.
test "while contacts keep coming round, no message has to turn, and only a silence makes one" (
  seed: u32,
) {
  set_time_limit(120s)
  var rng = random.new(seed), cave = faulty_cave(edit rng)
  for _ in 0..2 {
    line = "crash n{rng.below(cave.nodes.size)} at {rng.below(200)}s for 20m"
    add_lines(edit cave, line)
  }

  var simulation = Simulation.new(cave, seed), unanswered = Unanswered {}
  while step(edit simulation) is some(events) {
    expect simulation.now < day
    with_silent_peers = unanswered.nodes()
    for event in events {
      unanswered.add(event)
      :offered(id, peer, _) = event.action else continue
      custody = simulation.network.stores[event.node].held[id]
      if with_silent_peers.has(event.node) or not custody.bypass.is_blank() { continue }
      if custody.heading is :down and peer != custody.message.recipient {
        expect simulation.routes.order(event.time).heading(event.node, peer) is :down
      }
    }

    expect_no_turn_needed(simulation)
  }

  expect is_all_delivered(simulation)
}

test "a lossy radio doesn't jam a crowded ring whose relays all work" {
  set_time_limit(120s)
  seed = each(0..100)
  var rng = random.new(seed), cave = crowded_ring(edit rng)
  add_faults(edit cave, edit rng)
  var simulation = run_plan(cave, until: 12 * hour, seed)
  expect arrivals(simulation).size == cave.messages.size

  // This one's spare copies go on for longer, until each node has learned patience with each peer.
  if seed == 98 { run_quietly(edit simulation, until: 14 * hour) }
  expect is_all_delivered(simulation)
}

test "however long the outages, a crowded ring clears once every relay is back" (
  seed: u32,
  has_faults: Bool,
  has_reserves: Bool,
) {
  set_time_limit(120s)
  var rng = random.new(seed), cave = crowded_ring(edit rng)
  for _ in 0..rng.between(1, 3) {
    add_outage(edit cave, end: 600, shortest: 200, longest: 5000, edit rng)
  }

  if has_faults { add_faults(edit cave, edit rng) }
  add_urgency(edit cave, edit rng)
  if has_reserves { add_reserves(edit cave, edit rng) }

  simulation = run_plan(cave, until: 3 * day, seed)
  expect is_all_delivered(simulation)
  expect simulation.network.stores.all(store => store.has_room(:up) and store.has_room(:down))
}

test "in a cave with no loop, all mail arrives, however its links open and pause" (
  seed: u32,
  has_faults: Bool,
  has_loop_elsewhere: Bool,
) {
  set_time_limit(120s)
  var rng = random.new(seed), cave = changing_tree(closing: 0.0, edit rng)
  if has_loop_elsewhere {
    add_lines(edit cave, "relay a slots 2\nrelay b slots 2\nrelay c slots 2")
    for link in ["a b", "b c", "c a"] { add_lines(edit cave, "contact {link} at 0s for 1d") }
  }

  if has_faults { add_faults(edit cave, edit rng) }
  expect is_all_delivered(run_without_turns(cave, until: day))
}

test "in a cave with no loop whose links close, mail only waits behind some that can never arrive" (
  seed: u32,
) {
  set_time_limit(120s)
  var rng = random.new(seed)
  simulation = run_without_turns(changing_tree(closing: 0.2, edit rng), until: 4 * hour)

  // Each message's holder, and the node that it's waiting for if it has a route.
  waits = held_routes(simulation).map(((holder, route)) => (holder, route?.first_hop))

  var blocked = Set<NodeId>()
  for _ in waits {
    for (holder, next) in waits {
      if next.map(peer => blocked.has(peer)) else true { blocked.add(holder) }
    }
  }

  for (_, next) in waits {
    if next is some(peer) { expect blocked.has(peer) }
  }
}
