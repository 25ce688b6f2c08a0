import ./caves {
  add_faults, add_outage, add_resizes, alarmed_cave, crowded_ring, faulty_cave, ragged_cave,
  random_cave,
}
import ./depths { Trip }
import ./runs {
  Unanswered, actions_at, arrivals, chain, day, events_of, hour, is_all_delivered, minute, replay,
  run_plan, run_quietly, run_text,
}

// Does the next thing that's due, and returns what happened, or none if there's nothing left.
pub fn step(edit simulation: Simulation) -> List<Event>? {
  if simulation.step() { simulation.latest_events } else { none }
}

pub fn next_time(simulation: Simulation) -> Seconds? { simulation.agenda.next_time() }

test "a permanent contact costs nothing while there's nothing to send over it" {
  simulation = run_text("""
    {chain}
    contact sump top at 0s for 1000000d
    contact deep sump at 900000d for 1s
    message top deep at 0s: hello
    message top deep at 0s: this one is left with no route
    """)
  expect arrivals(simulation) == [(1, 900_000 * day)]
}

// How many turns this node has on the agenda, including any that were replaced by earlier ones.
fn Simulation.booked_turn_count(self, node: NodeId) -> Int {
  var rest = copy @agenda, count = 0
  while rest.take_next() is some(next) {
    if next.task == :turn(node) { count += 1 }
  }

  count
}

test "a full relay that keeps refusing takes up no more memory as it waits" {
  text = """
    surface top slots 4
    relay sump slots 2
    party deep slots 2
    contact top sump at 0s for 30d
    contact sump deep at 30d for 9s
    message top deep at 0s: fills the relay
    message top deep at 0s: declined every second
    """
  simulation = run_text(text, until: 1000)

  // One turn is after its latest refusal, and one is at its next contact.
  expect simulation.booked_turn_count(1) == 2
}

test "a message that has turned back gets past one that's still heading for the dead end" {
  simulation = run_text("""
    surface top slots 3
    relay sump slots 2
    relay upper slots 2
    relay lower slots 2
    relay west slots 2
    party deep slots 3
    contact deep lower at 0m for 1s every 12h until 20d
    contact lower upper at 10m for 1s every 6h until 20d
    contact upper sump at 20m for 1s every 1h until 20d
    contact sump top at 30m for 1s every 1h until 20d
    contact deep west at 40m for 1s every 1h until 20d
    contact west top at 50m for 1s every 12h until 20d
    crash sump at 0s for 30d
    {"message deep top at 0s: hello\n".repeat(each(2, 3))}
    """)
  expect is_all_delivered(simulation)
}

// Only the junction knows that its own message, for the surface, is going round the sump.
test "the node that finds a relay silent lends its free slot to mail that's coming the other way" {
  simulation = run_text("""
    surface top slots 4
    relay fork slots 3
    party camp slots 3
    relay west slots 2
    relay pitch slots 4
    relay sump slots 2
    relay junction slots 2
    party deep slots 4
    contact top pitch at 0s for 10s every 2h until 20d
    contact pitch fork at 0s for 10s every 1h until 20d
    contact fork sump at 0s for 1s every 2h until 20d
    contact sump junction at 0s for 10s every 1h until 20d
    contact fork camp at 0s for 10s every 1h until 20d
    contact camp west at 48m for 1s every 12h until 20d
    contact west junction at 0s for 1s every 12h until 20d
    contact junction deep at 0s for 10s every 1h until 20d
    crash sump at 0s for 30d
    {["24h", "25h", "28h"].map(time => "message deep top at {time}: up").join("\n")}
    message top deep at 23m: down
    {[4, 16, 22, 32, 45].map(time => "message top deep at {time}h: down").join("\n")}
    """)
  expect is_all_delivered(simulation)
}

test "with no faults or traffic, a message arrives just when its route says" (seed: u32) {
  var rng = random.new(seed), cave = random_cave(edit rng)
  cave.messages.truncate(1)
  message = cave.messages[0]
  simulation = run_plan(cave, seed: seed)
  heading = simulation.routes.order(message.written).first_heading(message.sender)
  trip = Trip { holder: message.sender, heading, recipient: message.recipient }
  route = simulation.routes.best(trip, message.written) else panic("the cave is connected")
  expect arrivals(simulation) == [(1, route.arrival)] and route.turnarounds == 0
}

// The message with the guess is in a slot for going down, at a full node, so it can't be swapped.
test "other mail is swapped to make way for a message that has turned back" {
  expect is_all_delivered(replay("make_way.plan"))
}

test "if every relay comes back, all mail arrives, and only a long silence has a slot lent" (
  seed: u32,
  has_faults: Bool,
) {
  set_time_limit(120s)
  var rng = random.new(seed), cave = crowded_ring(edit rng)
  add_outage(edit cave, end: 300, shortest: 1, longest: 300, edit rng)
  if has_faults { add_faults(edit cave, edit rng) }

  var simulation = Simulation.new(cave, seed), unanswered = Unanswered {}
  while step(edit simulation) is some(events) {
    expect simulation.now < 3 * day
    for event in events { unanswered.add(event) }
    if simulation.network.stores.any(store => min(store.room(:up), store.room(:down)) < 0) {
      expect unanswered.longest_run > 8
    }
  }

  expect is_all_delivered(simulation)
}

// A node only waits for the next second, or for the next opening of one of its links.
test "however long a run has gone on, a node has only a few turns on the agenda" (seed: u32) {
  set_time_limit(120s)
  var rng = random.new(seed)
  var simulation = Simulation.new(faulty_cave(edit rng), seed)
  for until in 0..600 by 10 {
    run_quietly(edit simulation, until)
    for node in 0..simulation.plan.nodes.size {
      expect simulation.booked_turn_count(node)
        <= simulation.routes.timetable.links_of(node).size + 1
    }
  }
}

test "each transmission arrives just when the radio said, and each outage lasts its full time" (
  seed: u32,
) {
  set_time_limit(120s)
  var rng = random.new(seed)
  cave = ragged_cave(edit rng)
  var due = List<(Seconds, NodeId, NodeId)>(), arrived = List<(Seconds, NodeId, NodeId)>()
  var simulation = Simulation.new(cave, seed), latest = 0
  simulation.run(none, event => {
    Event { time, node, action } = event
    expect time >= latest
    latest = time
    if cave.outages.any(it => it.node == node and it.start <= time < it.start + it.length) {
      expect action is :wrote(_) | :missed(_) | :crashed(_)
    }

    match action {
      :offered(_, to, :carried(delay, repeat_after))
          | :answered(_, to, :carried(delay, repeat_after))
          | :queried(to, :carried(delay, repeat_after))
          | :replied(to, :carried(delay, repeat_after)) => {
        due.push((time + delay, node, to))
        if repeat_after is some(wait) { due.push((time + delay + wait, node, to)) }
      }
      :considered(_, from, _)
        | :heard(_, from, _)
        | :heard_query(from)
        | :heard_reply(from, _)
        | :missed(from) => arrived.push((time, from, node))
      else => {}
    }
  })

  expect arrived.sorted() == due.sorted() and simulation.network.air.is_empty()
  expect every node in 0..cave.nodes.size { not simulation.is_down(node) }
}

// The first message turns back from the sump, and meets the second head on. If lower and upper meet
// every six hours, lower lends a slot at 1d10m.
pub const head_on = """
  surface top slots 3
  relay sump slots 2
  relay upper slots 2
  relay lower slots 2
  relay west slots 2
  party deep slots 3
  contact deep lower at 0m for 1s every 12h until 2d1h
  contact upper sump at 20m for 1s every 1h until 2d1h
  contact sump top at 30m for 1s every 1h until 2d1h
  contact deep west at 40m for 1s every 1h until 2d1h
  contact west top at 50m for 1s every 12h until 2d1h
  crash sump at 0s for 1d8h
  message deep top at 0s: turns back
  message lower top at 1h: meets it

  """

test "a pledged slot is kept from the node's own mail, even after a crash" {
  cave = plan.parse(
    head_on + """
      contact lower upper at 10m for 1s every 6h until 2d1h
      crash {each("upper", "lower")} at 1d1h for 1m
      message upper top at 1d2h urgent: has to wait
      """
  )
  var simulation = run_plan(cave, until: 30 * hour), lines = List<Text>()
  simulation.run(30 * hour + 10 * minute, event => lines.push(event.line(cave.nodes)))
  expect lines
    == [
      "lower offers #2 to upper",
      "upper asks whether to keep a slot for lower",
      "upper saves #2 from lower",
      "upper sends lower its acknowledgment of #2",
      "lower hears upper ask whether to keep a slot",
      "lower sends upper its reply",
      "lower hears upper's acknowledgment of #2, and drops its copy",
      "upper hears that lower still needs the slot",
    ].map(line => "1d6h10m     {line}")
}

test "a slot isn't kept for a link that has closed" {
  text = head_on + """
    contact lower upper at 10m for 1s every 6h until 1d7h
    crash {each("upper", "lower")} at 1d6h for 1h
    message upper top at 1d2h: has to wait
    """
  var simulation = run_text(text, until: 30 * hour)
  expect simulation.network.stores[2].is_keeping_slot()
  run_quietly(edit simulation, until: 31 * hour)
  expect simulation.network.stores[2].held.keys() == [3]
  run_quietly(edit simulation)
  expect is_all_delivered(simulation)
}

fn sizes(simulation: Simulation) -> List<Slots> {
  simulation.network.stores.map(store => store.slots)
}

test "two relays that shrink while they're full of messages for each other's side don't jam" {
  cave = plan.parse("""
    surface top slots 9
    relay upper slots 6
    relay lower slots 6
    party deep slots 9
    contact top upper at 0s for 9s every 1m until 1h
    contact lower deep at 0s for 9s every 1m until 1h
    contact upper lower at 30s for 9s every 1m until 1h
    {"message top deep at 0s: down\nmessage deep top at 0s: up\n".repeat(4)}
    resize upper at 20s slots 2
    resize lower at 20s slots {each(2, 4)}
    """)
  var simulation = run_plan(cave, until: 20)
  expect sizes(simulation) == [9, 5, 5, 9]
  run_quietly(edit simulation)
  expect is_all_delivered(simulation) and sizes(simulation) == [9, 2, cave.resizes[1].slots, 9]
}

const one_waiting = """
  surface top slots 2
  party deep slots 2
  party lost slots 2
  contact top deep at 1h for 9s
  message top lost at 0s: has no route
  message top deep at 1s: saved
  message top deep at 2s: waits for a slot

  """

test "new slots go to waiting mail before anything is written, and not to mail with no route" {
  text = one_waiting + "message top deep at 9s urgent: just written\nresize top at 9s slots "
  expect actions_at(9, text + "3") == [(0, :resized(3)), (0, :posted(3)), (0, :wrote(4))]
  expect actions_at(9, text + "9")
    == [(0, :resized(9)), (0, :posted(3)), (0, :wrote(4)), (0, :posted(4))]
}

test "a node that crashes as a resize comes due is down for it, and then takes up only the latest" {
  text = one_waiting + "resize top at 5s slots 9\ncrash top at 5s for 4s\n"
  expect actions_at(5, text) == [(0, :crashed(9))]
  expect actions_at(9, text + "resize top at {each(6, 9)}s slots 3")
    == [(0, :restarted), (0, :resized(3)), (0, :posted(3))]
}

test "a resize that's replaced in the same second does nothing, and the rest go as they're listed" {
  text = "resize top at 9s slots 9\nresize deep at 9s slots 4\nresize top at 9s slots "
  expect actions_at(9, one_waiting + text + "2") == [(1, :resized(4))]
  expect actions_at(9, one_waiting + text + "3")
    == [(1, :resized(4)), (0, :resized(3)), (0, :posted(3))]
}

test "a store that's shrinking gives up a freed slot, though mail is waiting for one" {
  text = "resize top at 5s slots 3\nresize top at 6s slots 2\nmessage top deep at 7s urgent: waits"
  expect actions_at(hour, one_waiting + text).last() == (0, :resized(2))
  expect actions_at(hour + 1, one_waiting + text).last() == (0, :posted(4))
}

test "stores that are resized at the start give the same run as if they'd been declared so" (
  seed: u32,
) {
  set_time_limit(120s)
  var rng = random.new(seed)
  declared = alarmed_cave(edit rng)
  var resized = copy declared, changes = List<Event>()
  for node, given in declared.nodes {
    resized.nodes[node].slots = given.reserve + rng.between(2, 5)
    if resized.nodes[node].slots != given.slots {
      changes.push(Event { time: 0, node, action: :resized(given.slots) })
    }

    // Being told the same size again changes nothing.
    for time in [0, rng.between(1, 300)] {
      resized.resizes.push(Resize { node, time, slots: given.slots, line_number: node })
    }
  }

  expect events_of(resized, seed) == changes + events_of(declared, seed)
}

// The size that a node was last told to have by this time. The plan has its resizes as listed.
fn size_asked(cave: Plan, node: NodeId, now: Seconds) -> Slots {
  var slots = cave.nodes[node].slots, since = 0
  for resize in cave.resizes {
    if resize.node == node and since <= resize.time <= now {
      slots = resize.slots
      since = resize.time
    }
  }

  slots
}

// Follows each store's size in the log, a second at a time, until all of the mail has arrived.
fn expect_resized_and_cleared(cave: Plan, seed: Int) {
  var simulation = Simulation.new(cave, seed), logged = cave.nodes.map(node => node.slots)
  while next_time(simulation) is some(now) {
    expect now < 3 * day
    simulation.run(now, event => {
      :resized(slots) = event.action else return
      (earlier, asked) = (logged[event.node], size_asked(cave, event.node, now))

      expect earlier < slots == asked or asked <= slots < earlier
      logged[event.node] = slots
    })

    expect sizes(simulation) == logged
    for node, store in simulation.network.stores {
      asked = size_asked(cave, node, now)
      is_shrinking = store.slots > asked and store.free(:ordinary) <= 1
      expect store.slots == asked or is_shrinking or simulation.is_down(node)
    }
  }

  expect is_all_delivered(simulation)
  expect every node, slots in logged { slots == size_asked(cave, node, simulation.now) }
}

test "under any faults, stores only change size as they were told to, and all mail arrives" (
  seed: u32,
) {
  set_time_limit(120s)
  var rng = random.new(seed), cave = alarmed_cave(edit rng)
  add_resizes(edit cave, 300, edit rng)
  expect_resized_and_cleared(cave, seed)
}

test "however its stores are resized during long outages and swaps, a crowded ring clears" (
  seed: u32,
  has_faults: Bool,
) {
  set_time_limit(120s)
  var rng = random.new(seed), cave = crowded_ring(edit rng)
  for _ in 0..rng.between(1, 3) {
    add_outage(edit cave, end: 600, shortest: 200, longest: 3000, edit rng)
  }

  if has_faults { add_faults(edit cave, edit rng) }
  add_resizes(edit cave, 1500, edit rng)
  expect_resized_and_cleared(cave, seed)
}

test "a lender that grows releases its borrower, and leaves no jam if it shrinks again" {
  cave = plan.parse(
    head_on + """
      contact lower upper at 10m for 1s every 6h until 2d1h
      resize lower at 1d1h slots 3
      resize lower at 1d2h slots {each(2, 3)}
      """
  )
  (upper, lower) = (2, 3)
  var simulation = run_plan(cave, until: 25 * hour - 1)
  expect simulation.network.stores[lower].loan is not none
  run_quietly(edit simulation, until: 31 * hour)
  expect simulation.network.stores[upper].pledge is none
  expect_resized_and_cleared(cave, seed: 1)
}

test "a borrower that's shrinking gives up its pledged slot when the link closes" {
  text = head_on + """
    contact lower upper at 10m for 1s every 6h until 1d7h
    crash lower at 1d6h for 1h
    resize upper at 1d1h slots 3
    message upper top at 1d2h: takes the new slot
    resize upper at 1d3h slots 2
    """
  upper = 2
  expect actions_at(27 * hour, text).is_empty()
  expect actions_at(30 * hour + 10 * minute + 1, text) == [(upper, :resized(2))]
}
