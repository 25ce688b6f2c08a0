import ./caves {
  add_delay, add_faults, add_lines, add_outage, add_reserves, add_resizes, add_urgency,
  alarmed_cave, cave_with_dead_nodes, crowded_ring, faulty_cave, ragged_cave, random_cave, two_of,
}
import ./depths { Trip }
import ./faults { Outage }
import ./plan { Node }
import ./runs {
  Unanswered, actions_at, arrivals, chain, day, events_of, first_offer_to, hour, is_all_delivered,
  minute, replay, run_plan, run_quietly, run_text,
}
import ./timetable { Contact }

// Does the next thing that's due, and returns what happened, or none if there's nothing left.
pub fn step(edit simulation: Simulation) -> List<Event>? {
  if simulation.step() { simulation.latest_events } else { none }
}

pub fn next_time(simulation: Simulation) -> Seconds? { simulation.agenda.next_time() }

// Each lost acknowledgment makes a spare copy, and each false alarm could turn one back.
test "a lossy radio doesn't keep spare copies going round in circles" {
  (name, seed) = each(("false_alarms_1.plan", 769), ("false_alarms_2.plan", each(358, 2409)))
  expect is_all_delivered(replay(name, seed))
}

test "spare copies on a way round don't go to and fro between two nodes that both lead on" {
  set_time_limit(120s)
  expect is_all_delivered(replay("to_and_fro.plan"))
}

test "a permanent contact costs nothing while there's nothing to send over it" {
  simulation = run_text("""
    {chain}
    contact sump top at 0s for 1000000d
    contact deep sump at 900000d for 1s
    message top deep at 0s: hello
    message top deep at 0s: this one is left with no route
    """)
  expect arrivals(simulation) == [(1, 900_000 * day)]
}

// How many turns this node has on the agenda, including any that were replaced by earlier ones.
fn Simulation.booked_turn_count(self, node: NodeId) -> Int {
  var rest = copy @agenda, count = 0
  while rest.take_next() is some(next) {
    if next.task == :turn(node) { count += 1 }
  }

  count
}

test "a full relay that keeps refusing takes up no more memory as it waits" {
  text = """
    surface top slots 4
    relay sump slots 2
    party deep slots 2
    contact top sump at 0s for 30d
    contact sump deep at 30d for 9s
    message top deep at 0s: fills the relay
    message top deep at 0s: declined every second
    """
  simulation = run_text(text, until: 1000)

  // One turn is after its latest refusal, and one is at its next contact.
  expect simulation.booked_turn_count(1) == 2
}

// The party can reach the surface in 10 seconds by one relay, or in 500 by the other.
const two_ways = """
  surface top slots 4
  relay quick slots 2
  relay slow slots 2
  party deep slots 4
  contact deep quick at 0s for 2s every 100s until 1d
  contact quick top at 10s for 2s every 100s until 1d
  contact deep slow at 50s for 2s every 100s until 1d
  contact slow top at 550s for 2s every 1000s until 1d
  message deep top at 0s: hello

  """

test "one missed contact doesn't send a message the long way round" {
  expect arrivals(run_text(two_ways + "crash quick at 0s for 50s")) == [(1, 110)]
}

test "a message goes round a relay that stays down" {
  expect arrivals(run_text(two_ways + "crash quick at 0s for 2d")) == [(1, 550)]
}

// The quick relay would always be the better way, but it's down for as long as there are contacts.
const only_a_detour = """
  surface top slots 4
  relay quick slots 2
  relay slow slots 2
  party deep slots 4
  contact deep quick at 0s for 2s every 100s until 1d
  contact quick top at 10s for 2s every 100s until 1d
  contact deep slow at 50s for 2s every 100s until 1d
  contact slow top at 20s for 2s every 100s until 1d
  message deep top at 0s: hello
  crash quick at 0s for 2d

  """

test "a detour is tried again after its own peer has missed a contact" {
  expect arrivals(run_text(only_a_detour)) == [(1, 220)]
  expect arrivals(run_text(only_a_detour + "crash slow at 150s for 2s")) == [(1, 320)]
}

test "a detour is still tried when its peer has been down for over half of the timetable" {
  expect arrivals(run_text(only_a_detour + "crash slow at 0s for 13h")) == [(1, 46_920)]
}

test "a message goes round a relay that stays down, however lossy the way round is" (seed: u16) {
  expect arrivals(run_text(only_a_detour + "loss 40%\ncuts 30%", seed: seed)).size == 1
}

test "of several relays that are down, the first to come back soon carries the message" (
  seed: u32,
) {
  set_time_limit(120s)
  var rng = random.new(seed), text = "surface top slots 2\nparty deep slots 2\n"
  var restarts = List<Seconds>()
  for relay in 0..rng.between(2, 4) {
    text.add("relay r{relay} slots 2\n")
    for end in ["top", "deep"] {
      text.add("contact r{relay} {end} at {rng.below(20)}s for {rng.between(1, 3)}s")
      text.add(" every {rng.between(5, 20)}s until 1h\n")
    }

    // Only the first is sure to be back while there are contacts left.
    restart = rng.between(1, if relay == 0 { 3300 } else { 20_000 })
    text.add("crash r{relay} at 0s for {restart}s\n")
    restarts.push(restart)
  }

  first_restart = restarts.min() else panic("there are relays")
  arrived = arrivals(run_text(text + "message deep top at 0s: hello"))
  expect arrived.size == 1 and arrived[0].1 <= first_restart + 200
}

test "a node that crashes forgets how long its peer has stalled, and so is later to go round it" {
  (slow, stalled) = (2, two_ways + "crash quick at 0s for 2d\n")
  expect first_offer_to(slow, stalled) == 350
  expect first_offer_to(slow, stalled + "crash deep at 340s for 1s") == 550
}

test "a message goes round a node that's down, even by a way that descends and then climbs" {
  text = """
    surface top slots 4
    relay west slots 2
    relay east slots 2
    relay sump slots 2
    party camp slots 2
    contact west top at 0s for 2s every 100s until 10000s
    contact top east at 10s for 2s every 100s until 15000s
    contact west sump at 20s for 2s every 100s until 15000s
    contact sump east at 30s for 2s every 100s until 15000s
    contact east camp at 40s for 2s every 100s until 15000s
    message west camp at 0s: hello
    crash top at 0s for 10000s
    """
  sump = 3
  expect first_offer_to(sump, text) == 20
  expect arrivals(run_text(text)) == [(1, 40)]
}

// The quick way down is by east and sump, and the other is by west. If sump is silent, the message
// turns back at 12h10m, on a guess that runs out at 23h10m.
const two_branches = """
  surface top slots 4
  relay east slots 3
  relay sump slots 2
  relay west slots 3
  party deep slots 4
  contact top east at 10m for 10s every 12h until 20d
  contact east sump at 20m for 1s every 1h until 20d
  contact sump deep at 30m for 1s every 1h until 20d
  contact top west at 1h for 10s every 12h until 20d
  contact west deep at 1h30m for 1s every 1h until 20d
  message top deep at 5m: hello

  """

test "a message doesn't turn back from a relay that answers that it's full" {
  simulation = run_text(
    two_branches + """
      party late slots 2
      contact top sump at 0s for 1s
      contact sump late at 3d for 1s
      message top late at 0s: fills sump
      """
  )
  expect arrivals(simulation) == [(1, 3 * day + 30 * minute), (2, 3 * day)]
}

test "a crash doesn't make a node hand a message back into a dead end" {
  text = "crash sump at 0s for 30d\ncrash top at 12h10m1s for 1s"
  expect arrivals(run_text(two_branches + text)) == [(1, 13 * hour + 30 * minute)]
}

test "a dead end is open again just as the guess runs out" {
  (extra, arrival) = each(("23h9m59s", day), ("23h10m", 23 * hour))
  simulation = run_text(
    two_branches + """
      contact top east at {extra} for 1s
      crash sump at 0s for 12h15m
      crash west at 0s for 30d
      """
  )
  expect arrivals(simulation) == [(1, arrival + 30 * minute)]
}

test "a relay that comes back after mail has turned back from it carries later mail" {
  text = "crash sump at 0s for 1d\nmessage top deep at 3d: later"
  expect arrivals(run_text(two_branches + text))
    == [(1, 13 * hour + 30 * minute), (2, 3 * day + 30 * minute)]
}

// Adds a message between any two of a cave's nodes. Returns when it would arrive in that cave if
// there had been no other mail, and no outage.
fn add_late_message(edit cave: Plan, written: Seconds, edit rng: Rng) -> Seconds {
  (sender, recipient) = two_of(cave.nodes.size, edit rng)
  late = Message { id: 1, sender, recipient, written, is_urgent: rng.chance(0.5) }
  alone = run_plan(Plan { ..cave, messages: [late], outages: [] })
  cave.messages.push(Message { ..late, id: cave.messages.size + 1 })
  arrivals(alone)[0].1
}

test "once earlier outages and crowds are long over, mail arrives as if there had been none" (
  seed: u32,
) {
  set_time_limit(120s)
  var rng = random.new(seed), cave = crowded_ring(edit rng)
  for _ in 0..rng.below(3) {
    add_outage(edit cave, end: 300, shortest: 1, longest: 1000, edit rng)
  }

  add_urgency(edit cave, edit rng)
  add_reserves(edit cave, edit rng)
  alone = List.filled_by(9, at => add_late_message(edit cave, (at + 2) * day, edit rng))
  expect arrivals(run_plan(cave, seed: seed)).last_items(9).map(((_, time)) => time) == alone
}

// No store fills, and no mail is addressed to the relay, which writes to every node as it restarts.
test "once a relay has been heard from, mail arrives as if it had never been down" (seed: u32) {
  set_time_limit(120s)
  var rng = random.new(seed), cave = crowded_ring(edit rng)
  for edit node in cave.nodes { node.slots = 60 }
  add_lines(edit cave, "crash n0 at 0s for 1h")
  for node in 1..cave.nodes.size { add_lines(edit cave, "message n0 n{node} at 1h: I'm back") }
  cave.messages.retain(message => cave.nodes[message.recipient].name != "n0")
  for at, edit message in cave.messages { message.id = at + 1 }
  arrival = add_late_message(edit cave, 90 * minute, edit rng)

  var simulation = Simulation.new(cave, seed), unanswered = Unanswered {}
  simulation.run(90 * minute - 1, event => unanswered.add(event))
  is_quiet =
    unanswered.nodes().is_empty() and simulation.network.stores.all(it => it.held.is_empty())
  run_quietly(edit simulation)
  if is_quiet {
    expect arrivals(simulation).last() == (cave.messages.size, arrival)
  }
}

test "a node grows more patient when a silent peer speaks again, and stays so after a crash" {
  (downtime, patience) = each(("1h", 1), ("2h", 2), ("6h", 2), ("30d", 1))
  simulation = run_text(two_branches + "crash sump at 0s for {downtime}\ncrash east at 2d for 1s")
  (east, sump) = (1, 2)
  for store in simulation.network.stores {
    for peer in 0..5 {
      expect store.patience.at(peer)
        == if (store.owner, peer) == (east, sump) { patience } else { 1 }
    }
  }
}

// The visitor is only ever in contact with one node, which writes to it during each outage.
test "whatever the outages of a node's other neighbor, mail gets round dead relays just as soon" (
  seed: u32,
) {
  set_time_limit(120s)
  var rng = random.new(seed), cave = cave_with_dead_nodes(slots: 13, most_messages: 12, edit rng)
  add_delay(edit cave, day)
  (host, visitor) = (cave.messages[0].sender, cave.nodes.size)
  cave.nodes.push(Node { name: "visitor", kind: :party, slots: 2 })
  cave.contacts.push(Contact { ends: (host, visitor), start: 0, length: 100 * day })

  var outages = List<Outage>()
  for start in 0..rng.between(1, 9) * hour by hour {
    id = cave.messages.size + 1
    cave.messages.push(Message { id, sender: host, recipient: visitor, written: start })
    outages.push(Outage { node: visitor, start, length: rng.between(1, 600) })
  }

  [without, after] = [cave, Plan { ..cave, outages: cave.outages + outages }].map(given => {
    arrivals(run_plan(given, until: 2 * day, seed)).filter(((_, time)) => time >= day)
  }) else panic("there are two runs")

  expect after == without and not after.is_empty()
}

test "a message doesn't turn back from its own recipient" {
  (top, text) = (0, two_branches + "crash deep at 0s for 3d")
  expect first_offer_to(top, text) is none
  expect arrivals(run_text(text)) == [(1, 3 * day + 30 * minute)]
}

test "a slow way round that needs no turn doesn't hide a quick one that does" {
  text = "crash sump at 0s for 30d\ncontact east deep at 6d for 1s every 7d until 20d"
  expect arrivals(run_text(two_branches + text)) == [(1, 13 * hour + 30 * minute)]
}

test "a message doesn't go to and fro between two dead ends, though their nodes keep forgetting" {
  var text = """
    surface top slots 2
    relay slow slots 2
    party deep slots 2
    contact top slow at 3d for 1s every 3d until 20d
    contact slow deep at 30m for 1s every 1h until 20d
    message top deep at 0s: hello

    """
  for side in ["east", "west"] {
    text.add("relay {side} slots 2\nrelay {side}_sump slots 2\ncrash {side}_sump at 0s for 30d\n")
    for hop, link in ["top {side}", "{side} {side}_sump", "{side}_sump deep"] {
      text.add("contact {link} at {10 + 10 * hop}m for 1s every 1h until 20d\n")
    }

    for time in 0..480 by 6 { text.add("crash {side} at {time}h for 1s\n") }
  }

  expect arrivals(run_text(text)) == [(1, 3 * day + 30 * minute)]
}

// Each dead relay's second contact of the day goes by while the other looks like the better way.
test "a message goes round two dead relays that take turns to be its best way" {
  simulation = run_text("""
    surface top slots 2
    relay east slots 2
    relay west slots 2
    relay slow slots 2
    party deep slots 2
    contact deep east at 0s for 1s every 1d until 30d
    contact east top at 1h for 1s every 1d until 30d
    contact deep east at 6h for 1s every 1d until 30d
    contact deep west at 12h for 1s every 1d until 30d
    contact west top at 13h for 1s every 1d until 30d
    contact deep west at 18h for 1s every 1d until 30d
    contact deep slow at 20h for 1s every 1d until 30d
    contact slow top at 19h for 1s every 1d until 30d
    crash east at 0s for 40d
    crash west at 0s for 40d
    message deep top at 0s: hello
    """)
  expect arrivals(simulation) == [(1, 67 * hour)]
}

test "a message that has turned back gets past one that's still heading for the dead end" {
  simulation = run_text("""
    surface top slots 3
    relay sump slots 2
    relay upper slots 2
    relay lower slots 2
    relay west slots 2
    party deep slots 3
    contact deep lower at 0m for 1s every 12h until 20d
    contact lower upper at 10m for 1s every 6h until 20d
    contact upper sump at 20m for 1s every 1h until 20d
    contact sump top at 30m for 1s every 1h until 20d
    contact deep west at 40m for 1s every 1h until 20d
    contact west top at 50m for 1s every 12h until 20d
    crash sump at 0s for 30d
    {"message deep top at 0s: hello\n".repeat(each(2, 3))}
    """)
  expect is_all_delivered(simulation)
}

// The order of depth puts the junction above the west branch, so the way round has a turn in it.
test "a message whose guess runs out goes on round if the way back to the dead end is full" {
  simulation = run_text("""
    surface top slots 3
    relay sump slots 2
    relay junction slots 2
    relay west slots 3
    relay east slots 2
    relay pitch slots 2
    party deep slots 2
    contact deep junction at 12m for 1s every 6h until 20d
    contact top east at 12m for 10s every 6h until 20d
    contact east sump at 47m for 1s every 12h until 20d
    contact sump junction at 46m for 10s every 2h until 20d
    contact top west at 34m for 1s every 1h until 20d
    contact west pitch at 39m for 1s every 6h until 20d
    contact pitch junction at 4m for 10s every 6h until 20d
    crash sump at 0s for 30d
    message deep top at 605m: up
    {[157, 304, 559, 1641, 1668].map(time => "message top deep at {time}m: down").join("\n")}
    """)
  expect is_all_delivered(simulation)
}

// Only the junction knows that its own message, for the surface, is going round the sump.
test "the node that finds a relay silent lends its free slot to mail that's coming the other way" {
  simulation = run_text("""
    surface top slots 4
    relay fork slots 3
    party camp slots 3
    relay west slots 2
    relay pitch slots 4
    relay sump slots 2
    relay junction slots 2
    party deep slots 4
    contact top pitch at 0s for 10s every 2h until 20d
    contact pitch fork at 0s for 10s every 1h until 20d
    contact fork sump at 0s for 1s every 2h until 20d
    contact sump junction at 0s for 10s every 1h until 20d
    contact fork camp at 0s for 10s every 1h until 20d
    contact camp west at 48m for 1s every 12h until 20d
    contact west junction at 0s for 1s every 12h until 20d
    contact junction deep at 0s for 10s every 1h until 20d
    crash sump at 0s for 30d
    {["24h", "25h", "28h"].map(time => "message deep top at {time}: up").join("\n")}
    message top deep at 23m: down
    {[4, 16, 22, 32, 45].map(time => "message top deep at {time}h: down").join("\n")}
    """)
  expect is_all_delivered(simulation)
}

test "with no faults or traffic, a message arrives just when its route says" (seed: u32) {
  var rng = random.new(seed), cave = random_cave(edit rng)
  cave.messages.truncate(1)
  message = cave.messages[0]
  simulation = run_plan(cave, seed: seed)
  heading = simulation.routes.order(message.written).first_heading(message.sender)
  trip = Trip { holder: message.sender, heading, recipient: message.recipient }
  route = simulation.routes.best(trip, message.written) else panic("the cave is connected")
  expect arrivals(simulation) == [(1, route.arrival)] and route.turnarounds == 0
}

test "whichever nodes stay down, all mail that has a way round with room on it arrives" (
  seed: u32,
  has_faults: Bool,
) {
  set_time_limit(120s)
  var rng = random.new(seed), cave = cave_with_dead_nodes(slots: 13, most_messages: 12, edit rng)
  if has_faults { add_faults(edit cave, edit rng) }
  expect is_all_delivered(run_plan(cave, until: day))
}

test "mail that goes round dead nodes only jams if two stores have every slot taken" (seed: u32) {
  set_time_limit(120s)
  var rng = random.new(seed)
  cave = cave_with_dead_nodes(slots: 2, most_messages: 30, edit rng)
  simulation = run_plan(cave, until: day)
  expect is_all_delivered(simulation)
    or simulation.network.stores.count(store => store.held.size == store.slots) >= 2
}

// The message with the guess is in a slot for going down, at a full node, so it can't be swapped.
test "other mail is swapped to make way for a message that has turned back" {
  expect is_all_delivered(replay("make_way.plan"))
}

test "if every relay comes back, all mail arrives, and only a long silence has a slot lent" (
  seed: u32,
  has_faults: Bool,
) {
  set_time_limit(120s)
  var rng = random.new(seed), cave = crowded_ring(edit rng)
  add_outage(edit cave, end: 300, shortest: 1, longest: 300, edit rng)
  if has_faults { add_faults(edit cave, edit rng) }

  var simulation = Simulation.new(cave, seed), unanswered = Unanswered {}
  while step(edit simulation) is some(events) {
    expect simulation.now < 3 * day
    for event in events { unanswered.add(event) }
    if simulation.network.stores.any(store => min(store.room(:up), store.room(:down)) < 0) {
      expect unanswered.longest_run > 8
    }
  }

  expect is_all_delivered(simulation)
}

// A node only waits for the next second, or for the next opening of one of its links.
test "however long a run has gone on, a node has only a few turns on the agenda" (seed: u32) {
  set_time_limit(120s)
  var rng = random.new(seed)
  var simulation = Simulation.new(faulty_cave(edit rng), seed)
  for until in 0..600 by 10 {
    run_quietly(edit simulation, until)
    for node in 0..simulation.plan.nodes.size {
      expect simulation.booked_turn_count(node)
        <= simulation.routes.timetable.links_of(node).size + 1
    }
  }
}

test "each transmission arrives just when the radio said, and each outage lasts its full time" (
  seed: u32,
) {
  set_time_limit(120s)
  var rng = random.new(seed)
  cave = ragged_cave(edit rng)
  var due = List<(Seconds, NodeId, NodeId)>(), arrived = List<(Seconds, NodeId, NodeId)>()
  var simulation = Simulation.new(cave, seed), latest = 0
  simulation.run(none, event => {
    Event { time, node, action } = event
    expect time >= latest
    latest = time
    if cave.outages.any(it => it.node == node and it.start <= time < it.start + it.length) {
      expect action is :wrote(_) | :missed(_) | :crashed(_)
    }

    match action {
      :offered(_, to, :carried(delay, repeat_after))
          | :answered(_, to, :carried(delay, repeat_after))
          | :queried(to, :carried(delay, repeat_after))
          | :replied(to, :carried(delay, repeat_after)) => {
        due.push((time + delay, node, to))
        if repeat_after is some(wait) { due.push((time + delay + wait, node, to)) }
      }
      :considered(_, from, _)
        | :heard(_, from, _)
        | :heard_query(from)
        | :heard_reply(from, _)
        | :missed(from) => arrived.push((time, from, node))
      else => {}
    }
  })

  expect arrived.sorted() == due.sorted() and simulation.network.air.is_empty()
  expect every node in 0..cave.nodes.size { not simulation.is_down(node) }
}

// The first message turns back from the sump, and meets the second head on. If lower and upper meet
// every six hours, lower lends a slot at 1d10m.
pub const head_on = """
  surface top slots 3
  relay sump slots 2
  relay upper slots 2
  relay lower slots 2
  relay west slots 2
  party deep slots 3
  contact deep lower at 0m for 1s every 12h until 2d1h
  contact upper sump at 20m for 1s every 1h until 2d1h
  contact sump top at 30m for 1s every 1h until 2d1h
  contact deep west at 40m for 1s every 1h until 2d1h
  contact west top at 50m for 1s every 12h until 2d1h
  crash sump at 0s for 1d8h
  message deep top at 0s: turns back
  message lower top at 1h: meets it

  """

test "a pledged slot is kept from the node's own mail, even after a crash" {
  cave = plan.parse(
    head_on + """
      contact lower upper at 10m for 1s every 6h until 2d1h
      crash {each("upper", "lower")} at 1d1h for 1m
      message upper top at 1d2h urgent: has to wait
      """
  )
  var simulation = run_plan(cave, until: 30 * hour), lines = List<Text>()
  simulation.run(30 * hour + 10 * minute, event => lines.push(event.line(cave.nodes)))
  expect lines
    == [
      "lower offers #2 to upper",
      "upper asks whether to keep a slot for lower",
      "upper saves #2 from lower",
      "upper sends lower its acknowledgment of #2",
      "lower hears upper ask whether to keep a slot",
      "lower sends upper its reply",
      "lower hears upper's acknowledgment of #2, and drops its copy",
      "upper hears that lower still needs the slot",
    ].map(line => "1d6h10m     {line}")
}

test "a slot isn't kept for a link that has closed" {
  text = head_on + """
    contact lower upper at 10m for 1s every 6h until 1d7h
    crash {each("upper", "lower")} at 1d6h for 1h
    message upper top at 1d2h: has to wait
    """
  var simulation = run_text(text, until: 30 * hour)
  expect simulation.network.stores[2].is_keeping_slot()
  run_quietly(edit simulation, until: 31 * hour)
  expect simulation.network.stores[2].held.keys() == [3]
  run_quietly(edit simulation)
  expect is_all_delivered(simulation)
}

fn sizes(simulation: Simulation) -> List<Slots> {
  simulation.network.stores.map(store => store.slots)
}

test "two relays that shrink while they're full of messages for each other's side don't jam" {
  cave = plan.parse("""
    surface top slots 9
    relay upper slots 6
    relay lower slots 6
    party deep slots 9
    contact top upper at 0s for 9s every 1m until 1h
    contact lower deep at 0s for 9s every 1m until 1h
    contact upper lower at 30s for 9s every 1m until 1h
    {"message top deep at 0s: down\nmessage deep top at 0s: up\n".repeat(4)}
    resize upper at 20s slots 2
    resize lower at 20s slots {each(2, 4)}
    """)
  var simulation = run_plan(cave, until: 20)
  expect sizes(simulation) == [9, 5, 5, 9]
  run_quietly(edit simulation)
  expect is_all_delivered(simulation) and sizes(simulation) == [9, 2, cave.resizes[1].slots, 9]
}

const one_waiting = """
  surface top slots 2
  party deep slots 2
  party lost slots 2
  contact top deep at 1h for 9s
  message top lost at 0s: has no route
  message top deep at 1s: saved
  message top deep at 2s: waits for a slot

  """

test "new slots go to waiting mail before anything is written, and not to mail with no route" {
  text = one_waiting + "message top deep at 9s urgent: just written\nresize top at 9s slots "
  expect actions_at(9, text + "3") == [(0, :resized(3)), (0, :posted(3)), (0, :wrote(4))]
  expect actions_at(9, text + "9")
    == [(0, :resized(9)), (0, :posted(3)), (0, :wrote(4)), (0, :posted(4))]
}

test "a node that crashes as a resize comes due is down for it, and then takes up only the latest" {
  text = one_waiting + "resize top at 5s slots 9\ncrash top at 5s for 4s\n"
  expect actions_at(5, text) == [(0, :crashed(9))]
  expect actions_at(9, text + "resize top at {each(6, 9)}s slots 3")
    == [(0, :restarted), (0, :resized(3)), (0, :posted(3))]
}

test "a resize that's replaced in the same second does nothing, and the rest go as they're listed" {
  text = "resize top at 9s slots 9\nresize deep at 9s slots 4\nresize top at 9s slots "
  expect actions_at(9, one_waiting + text + "2") == [(1, :resized(4))]
  expect actions_at(9, one_waiting + text + "3")
    == [(1, :resized(4)), (0, :resized(3)), (0, :posted(3))]
}

test "a store that's shrinking gives up a freed slot, though mail is waiting for one" {
  text = "resize top at 5s slots 3\nresize top at 6s slots 2\nmessage top deep at 7s urgent: waits"
  expect actions_at(hour, one_waiting + text).last() == (0, :resized(2))
  expect actions_at(hour + 1, one_waiting + text).last() == (0, :posted(4))
}

test "stores that are resized at the start give the same run as if they'd been declared so" (
  seed: u32,
) {
  set_time_limit(120s)
  var rng = random.new(seed)
  declared = alarmed_cave(edit rng)
  var resized = copy declared, changes = List<Event>()
  for node, given in declared.nodes {
    resized.nodes[node].slots = given.reserve + rng.between(2, 5)
    if resized.nodes[node].slots != given.slots {
      changes.push(Event { time: 0, node, action: :resized(given.slots) })
    }

    // Being told the same size again changes nothing.
    for time in [0, rng.between(1, 300)] {
      resized.resizes.push(Resize { node, time, slots: given.slots, line_number: node })
    }
  }

  expect events_of(resized, seed) == changes + events_of(declared, seed)
}

// The size that a node was last told to have by this time. The plan has its resizes as listed.
fn size_asked(cave: Plan, node: NodeId, now: Seconds) -> Slots {
  var slots = cave.nodes[node].slots, since = 0
  for resize in cave.resizes {
    if resize.node == node and since <= resize.time <= now {
      slots = resize.slots
      since = resize.time
    }
  }

  slots
}

// Follows each store's size in the log, a second at a time, until all of the mail has arrived.
fn expect_resized_and_cleared(cave: Plan, seed: Int) {
  var simulation = Simulation.new(cave, seed), logged = cave.nodes.map(node => node.slots)
  while next_time(simulation) is some(now) {
    expect now < 3 * day
    simulation.run(now, event => {
      :resized(slots) = event.action else return
      (earlier, asked) = (logged[event.node], size_asked(cave, event.node, now))

      expect earlier < slots == asked or asked <= slots < earlier
      logged[event.node] = slots
    })

    expect sizes(simulation) == logged
    for node, store in simulation.network.stores {
      asked = size_asked(cave, node, now)
      is_shrinking = store.slots > asked and store.free(:ordinary) <= 1
      expect store.slots == asked or is_shrinking or simulation.is_down(node)
    }
  }

  expect is_all_delivered(simulation)
  expect every node, slots in logged { slots == size_asked(cave, node, simulation.now) }
}

test "under any faults, stores only change size as they were told to, and all mail arrives" (
  seed: u32,
) {
  set_time_limit(120s)
  var rng = random.new(seed), cave = alarmed_cave(edit rng)
  add_resizes(edit cave, 300, edit rng)
  expect_resized_and_cleared(cave, seed)
}

test "however its stores are resized during long outages and swaps, a crowded ring clears" (
  seed: u32,
  has_faults: Bool,
) {
  set_time_limit(120s)
  var rng = random.new(seed), cave = crowded_ring(edit rng)
  for _ in 0..rng.between(1, 3) {
    add_outage(edit cave, end: 600, shortest: 200, longest: 3000, edit rng)
  }

  if has_faults { add_faults(edit cave, edit rng) }
  add_resizes(edit cave, 1500, edit rng)
  expect_resized_and_cleared(cave, seed)
}

test "a lender that grows releases its borrower, and leaves no jam if it shrinks again" {
  cave = plan.parse(
    head_on + """
      contact lower upper at 10m for 1s every 6h until 2d1h
      resize lower at 1d1h slots 3
      resize lower at 1d2h slots {each(2, 3)}
      """
  )
  (upper, lower) = (2, 3)
  var simulation = run_plan(cave, until: 25 * hour - 1)
  expect simulation.network.stores[lower].loan is not none
  run_quietly(edit simulation, until: 31 * hour)
  expect simulation.network.stores[upper].pledge is none
  expect_resized_and_cleared(cave, seed: 1)
}

test "a borrower that's shrinking gives up its pledged slot when the link closes" {
  text = head_on + """
    contact lower upper at 10m for 1s every 6h until 1d7h
    crash lower at 1d6h for 1h
    resize upper at 1d1h slots 3
    message upper top at 1d2h: takes the new slot
    resize upper at 1d3h slots 2
    """
  upper = 2
  expect actions_at(27 * hour, text).is_empty()
  expect actions_at(30 * hour + 10 * minute + 1, text) == [(upper, :resized(2))]
}
