// A store only changes size as it's told to, and then works like one declared with that size.
import random
import ../caves { add_faults, add_outage, add_resizes, alarmed_cave, crowded_ring }
import ../custody { Slots }
import ../events { Event }
import ../message { NodeId, Seconds }
import ../plan { Plan }
import ../resizes { Resize }
import ../runs { actions_at, day, events_of, hour, is_all_delivered, minute, run_plan, run_quietly }
import ../simulation { Simulation, next_time }
import ./swapping { head_on }

const one_waiting = """
  surface top slots 2
  party deep slots 2
  party lost slots 2
  contact top deep at 1h for 9s
  message top lost at 0s: has no route
  message top deep at 1s: saved
  message top deep at 2s: waits for a slot

  """

fn sizes(simulation: Simulation) -> List<Slots> {
  simulation.network.stores.map(store => store.slots)
}

// The size that a node was last told to have by this time. The plan has its resizes as listed.
fn size_asked(cave: Plan, node: NodeId, now: Seconds) -> Slots {
  var slots = cave.nodes[node].slots, since = 0
  for resize in cave.resizes {
    if resize.node == node and since <= resize.time <= now {
      slots = resize.slots
      since = resize.time
    }
  }

  slots
}

// Follows each store's size in the log, a second at a time, until all of the mail has arrived.
fn expect_resized_and_cleared(cave: Plan, seed: Int) {
  var simulation = Simulation.new(cave, seed), logged = cave.nodes.map(node => node.slots)
  while next_time(simulation) is some(now) {
    expect now < 3 * day
    simulation.run(now, event => {
      :resized(slots) = event.action else return
      (earlier, asked) = (logged[event.node], size_asked(cave, event.node, now))

      expect earlier < slots == asked or asked <= slots < earlier
      logged[event.node] = slots
    })

    expect sizes(simulation) == logged
    for node, store in simulation.network.stores {
      asked = size_asked(cave, node, now)
      is_shrinking = store.slots > asked and store.free(:ordinary) <= 1
      expect store.slots == asked or is_shrinking or simulation.is_down(node)
    }
  }

  expect is_all_delivered(simulation)
  expect every node, slots in logged { slots == size_asked(cave, node, simulation.now) }
}

test "two relays that shrink while they're full of messages for each other's side don't jam" {
  cave = plan.parse("""
    surface top slots 9
    relay upper slots 6
    relay lower slots 6
    party deep slots 9
    contact top upper at 0s for 9s every 1m until 1h
    contact lower deep at 0s for 9s every 1m until 1h
    contact upper lower at 30s for 9s every 1m until 1h
    {"message top deep at 0s: down\nmessage deep top at 0s: up\n".repeat(4)}
    resize upper at 20s slots 2
    resize lower at 20s slots {each(2, 4)}
    """)
  var simulation = run_plan(cave, until: 20)
  expect sizes(simulation) == [9, 5, 5, 9]
  run_quietly(edit simulation)
  expect is_all_delivered(simulation) and sizes(simulation) == [9, 2, cave.resizes[1].slots, 9]
}

test "new slots go to waiting mail before anything is written, and not to mail with no route" {
  text = one_waiting + "message top deep at 9s urgent: just written\nresize top at 9s slots "
  expect actions_at(9, text + "3") == [(0, :resized(3)), (0, :posted(3)), (0, :wrote(4))]
  expect actions_at(9, text + "9")
    == [(0, :resized(9)), (0, :posted(3)), (0, :wrote(4)), (0, :posted(4))]
}

test "a node that crashes as a resize comes due is down for it, and then takes up only the latest" {
  text = one_waiting + "resize top at 5s slots 9\ncrash top at 5s for 4s\n"
  expect actions_at(5, text) == [(0, :crashed(9))]
  expect actions_at(9, text + "resize top at {each(6, 9)}s slots 3")
    == [(0, :restarted), (0, :resized(3)), (0, :posted(3))]
}

test "a resize that's replaced in the same second does nothing, and the rest go as they're listed" {
  text = "resize top at 9s slots 9\nresize deep at 9s slots 4\nresize top at 9s slots "
  expect actions_at(9, one_waiting + text + "2") == [(1, :resized(4))]
  expect actions_at(9, one_waiting + text + "3")
    == [(1, :resized(4)), (0, :resized(3)), (0, :posted(3))]
}

test "a store that's shrinking gives up a freed slot, though mail is waiting for one" {
  text = "resize top at 5s slots 3\nresize top at 6s slots 2\nmessage top deep at 7s urgent: waits"
  expect actions_at(hour, one_waiting + text).last() == (0, :resized(2))
  expect actions_at(hour + 1, one_waiting + text).last() == (0, :posted(4))
}

test "stores that are resized at the start give the same run as if they'd been declared so" (
  seed: u32,
) {
  set_time_limit(120s)
  var rng = random.new(seed)
  declared = alarmed_cave(edit rng)
  var resized = copy declared, changes = List<Event>()
  for node, given in declared.nodes {
    resized.nodes[node].slots = given.reserve + rng.between(2, 5)
    if resized.nodes[node].slots != given.slots {
      changes.push(Event { time: 0, node, action: :resized(given.slots) })
    }

    // Being told the same size again changes nothing.
    for time in [0, rng.between(1, 300)] {
      resized.resizes.push(Resize { node, time, slots: given.slots, line_number: node })
    }
  }

  expect events_of(resized, seed) == changes + events_of(declared, seed)
}

test "under any faults, stores only change size as they were told to, and all mail arrives" (
  seed: u32,
) {
  set_time_limit(120s)
  var rng = random.new(seed), cave = alarmed_cave(edit rng)
  add_resizes(edit cave, 300, edit rng)
  expect_resized_and_cleared(cave, seed)
}

test "however its stores are resized during long outages and swaps, a crowded ring clears" (
  seed: u32,
  has_faults: Bool,
) {
  set_time_limit(120s)
  var rng = random.new(seed), cave = crowded_ring(edit rng)
  for _ in 0..rng.between(1, 3) {
    add_outage(edit cave, end: 600, shortest: 200, longest: 3000, edit rng)
  }

  if has_faults { add_faults(edit cave, edit rng) }
  add_resizes(edit cave, 1500, edit rng)
  expect_resized_and_cleared(cave, seed)
}

test "a lender that grows releases its borrower, and leaves no jam if it shrinks again" {
  cave = plan.parse(
    head_on + """
      contact lower upper at 10m for 1s every 6h until 2d1h
      resize lower at 1d1h slots 3
      resize lower at 1d2h slots {each(2, 3)}
      """
  )
  (upper, lower) = (2, 3)
  var simulation = run_plan(cave, until: 25 * hour - 1)
  expect simulation.network.stores[lower].loan is not none
  run_quietly(edit simulation, until: 31 * hour)
  expect simulation.network.stores[upper].pledge is none
  expect_resized_and_cleared(cave, seed: 1)
}

test "a borrower that's shrinking gives up its pledged slot when the link closes" {
  text = head_on + """
    contact lower upper at 10m for 1s every 6h until 1d7h
    crash lower at 1d6h for 1h
    resize upper at 1d1h slots 3
    message upper top at 1d2h: takes the new slot
    resize upper at 1d3h slots 2
    """
  upper = 2
  expect actions_at(27 * hour, text).is_empty()
  expect actions_at(30 * hour + 10 * minute + 1, text) == [(upper, :resized(2))]
}
