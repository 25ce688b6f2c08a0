// These test when things happen, and what waiting costs. Each rule that the nodes follow has its
// tests of whole runs in src/rules/.
import ./caves { faulty_cave, ragged_cave, random_cave }
import ./depths { Trip }
import ./runs { arrivals, chain, day, run_plan, run_quietly, run_text }

// Does the next thing that's due, and returns what happened, or none if there's nothing left.
pub fn step(edit simulation: Simulation) -> List<Event>? {
  if simulation.step() { simulation.latest_events } else { none }
}

pub fn next_time(simulation: Simulation) -> Seconds? { simulation.agenda.next_time() }

// How many turns this node has on the agenda, including any that were replaced by earlier ones.
fn Simulation.booked_turn_count(self, node: NodeId) -> Int {
  var rest = copy @agenda, count = 0
  while rest.take_next() is some(next) {
    if next.task == :turn(node) { count += 1 }
  }

  count
}

test "with no faults or traffic, a message arrives just when its route says" (seed: u32) {
  var rng = random.new(seed), cave = random_cave(edit rng)
  cave.messages.truncate(1)
  message = cave.messages[0]
  simulation = run_plan(cave, seed: seed)
  heading = simulation.routes.order(message.written).first_heading(message.sender)
  trip = Trip { holder: message.sender, heading, recipient: message.recipient }
  route = simulation.routes.best(trip, message.written) else panic("the cave is connected")
  expect arrivals(simulation) == [(1, route.arrival)] and route.turnarounds == 0
}

test "each transmission arrives just when the radio said, and each outage lasts its full time" (
  seed: u32,
) {
  set_time_limit(120s)
  var rng = random.new(seed)
  cave = ragged_cave(edit rng)
  var due = List<(Seconds, NodeId, NodeId)>(), arrived = List<(Seconds, NodeId, NodeId)>()
  var simulation = Simulation.new(cave, seed), latest = 0
  simulation.run(none, event => {
    Event { time, node, action } = event
    expect time >= latest
    latest = time
    if cave.outages.any(it => it.node == node and it.start <= time < it.start + it.length) {
      expect action is :wrote(_) | :missed(_) | :crashed(_)
    }

    match action {
      :offered(_, to, :carried(delay, repeat_after))
          | :answered(_, to, :carried(delay, repeat_after))
          | :queried(to, :carried(delay, repeat_after))
          | :replied(to, :carried(delay, repeat_after)) => {
        due.push((time + delay, node, to))
        if repeat_after is some(wait) { due.push((time + delay + wait, node, to)) }
      }
      :considered(_, from, _)
        | :heard(_, from, _)
        | :heard_query(from)
        | :heard_reply(from, _)
        | :missed(from) => arrived.push((time, from, node))
      else => {}
    }
  })

  expect arrived.sorted() == due.sorted() and simulation.network.air.is_empty()
  expect every node in 0..cave.nodes.size { not simulation.is_down(node) }
}

test "a permanent contact costs nothing while there's nothing to send over it" {
  simulation = run_text("""
    {chain}
    contact sump top at 0s for 1000000d
    contact deep sump at 900000d for 1s
    message top deep at 0s: hello
    message top deep at 0s: this one is left with no route
    """)
  expect arrivals(simulation) == [(1, 900_000 * day)]
}

test "a full relay that keeps refusing takes up no more memory as it waits" {
  text = """
    surface top slots 4
    relay sump slots 2
    party deep slots 2
    contact top sump at 0s for 30d
    contact sump deep at 30d for 9s
    message top deep at 0s: fills the relay
    message top deep at 0s: declined every second
    """
  simulation = run_text(text, until: 1000)

  // One turn is after its latest refusal, and one is at its next contact.
  expect simulation.booked_turn_count(1) == 2
}

// A node only waits for the next second, or for the next opening of one of its links.
test "however long a run has gone on, a node has only a few turns on the agenda" (seed: u32) {
  set_time_limit(120s)
  var rng = random.new(seed)
  var simulation = Simulation.new(faulty_cave(edit rng), seed)
  for until in 0..600 by 10 {
    run_quietly(edit simulation, until)
    for node in 0..simulation.plan.nodes.size {
      expect simulation.booked_turn_count(node)
        <= simulation.routes.timetable.links_of(node).size + 1
    }
  }
}
