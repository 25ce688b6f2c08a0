// Mail turns back from a relay that stays silent, and doesn't go round in circles.
import random
import ../caves { add_delay, add_faults, cave_with_dead_nodes }
import ../faults { Outage }
import ../message { Message }
import ../plan { Node, Plan }
import ../runs {
  arrivals, day, first_offer_to, hour, is_all_delivered, minute, replay, run_plan, run_text,
}
import ../timetable { Contact }

// The quick way down is by east and sump, and the other is by west. If sump is silent, the message
// turns back at 12h10m, on a guess that runs out at 23h10m.
const two_branches = """
  surface top slots 4
  relay east slots 3
  relay sump slots 2
  relay west slots 3
  party deep slots 4
  contact top east at 10m for 10s every 12h until 20d
  contact east sump at 20m for 1s every 1h until 20d
  contact sump deep at 30m for 1s every 1h until 20d
  contact top west at 1h for 10s every 12h until 20d
  contact west deep at 1h30m for 1s every 1h until 20d
  message top deep at 5m: hello

  """

test "a message doesn't turn back from a relay that answers that it's full" {
  simulation = run_text(
    two_branches + """
      party late slots 2
      contact top sump at 0s for 1s
      contact sump late at 3d for 1s
      message top late at 0s: fills sump
      """
  )
  expect arrivals(simulation) == [(1, 3 * day + 30 * minute), (2, 3 * day)]
}

test "a message doesn't turn back from its own recipient" {
  (top, text) = (0, two_branches + "crash deep at 0s for 3d")
  expect first_offer_to(top, text) is none
  expect arrivals(run_text(text)) == [(1, 3 * day + 30 * minute)]
}

test "a crash doesn't make a node hand a message back into a dead end" {
  text = "crash sump at 0s for 30d\ncrash top at 12h10m1s for 1s"
  expect arrivals(run_text(two_branches + text)) == [(1, 13 * hour + 30 * minute)]
}

test "a dead end is open again just as the guess runs out" {
  (extra, arrival) = each(("23h9m59s", day), ("23h10m", 23 * hour))
  simulation = run_text(
    two_branches + """
      contact top east at {extra} for 1s
      crash sump at 0s for 12h15m
      crash west at 0s for 30d
      """
  )
  expect arrivals(simulation) == [(1, arrival + 30 * minute)]
}

test "a relay that comes back after mail has turned back from it carries later mail" {
  text = "crash sump at 0s for 1d\nmessage top deep at 3d: later"
  expect arrivals(run_text(two_branches + text))
    == [(1, 13 * hour + 30 * minute), (2, 3 * day + 30 * minute)]
}

test "a slow way round that needs no turn doesn't hide a quick one that does" {
  text = "crash sump at 0s for 30d\ncontact east deep at 6d for 1s every 7d until 20d"
  expect arrivals(run_text(two_branches + text)) == [(1, 13 * hour + 30 * minute)]
}

test "a message doesn't go to and fro between two dead ends, though their nodes keep forgetting" {
  var text = """
    surface top slots 2
    relay slow slots 2
    party deep slots 2
    contact top slow at 3d for 1s every 3d until 20d
    contact slow deep at 30m for 1s every 1h until 20d
    message top deep at 0s: hello

    """
  for side in ["east", "west"] {
    text.add("relay {side} slots 2\nrelay {side}_sump slots 2\ncrash {side}_sump at 0s for 30d\n")
    for hop, link in ["top {side}", "{side} {side}_sump", "{side}_sump deep"] {
      text.add("contact {link} at {10 + 10 * hop}m for 1s every 1h until 20d\n")
    }

    for time in 0..480 by 6 { text.add("crash {side} at {time}h for 1s\n") }
  }

  expect arrivals(run_text(text)) == [(1, 3 * day + 30 * minute)]
}

// The order of depth puts the junction above the west branch, so the way round has a turn in it.
test "a message whose guess runs out goes on round if the way back to the dead end is full" {
  simulation = run_text("""
    surface top slots 3
    relay sump slots 2
    relay junction slots 2
    relay west slots 3
    relay east slots 2
    relay pitch slots 2
    party deep slots 2
    contact deep junction at 12m for 1s every 6h until 20d
    contact top east at 12m for 10s every 6h until 20d
    contact east sump at 47m for 1s every 12h until 20d
    contact sump junction at 46m for 10s every 2h until 20d
    contact top west at 34m for 1s every 1h until 20d
    contact west pitch at 39m for 1s every 6h until 20d
    contact pitch junction at 4m for 10s every 6h until 20d
    crash sump at 0s for 30d
    message deep top at 605m: up
    {[157, 304, 559, 1641, 1668].map(time => "message top deep at {time}m: down").join("\n")}
    """)
  expect is_all_delivered(simulation)
}

test "whichever nodes stay down, all mail that has a way round with room on it arrives" (
  seed: u32,
  has_faults: Bool,
) {
  set_time_limit(120s)
  var rng = random.new(seed), cave = cave_with_dead_nodes(slots: 13, most_messages: 12, edit rng)
  if has_faults { add_faults(edit cave, edit rng) }
  expect is_all_delivered(run_plan(cave, until: day))
}

test "mail that goes round dead nodes only jams if two stores have every slot taken" (seed: u32) {
  set_time_limit(120s)
  var rng = random.new(seed)
  cave = cave_with_dead_nodes(slots: 2, most_messages: 30, edit rng)
  simulation = run_plan(cave, until: day)
  expect is_all_delivered(simulation)
    or simulation.network.stores.count(store => store.held.size == store.slots) >= 2
}

test "a node grows more patient when a silent peer speaks again, and stays so after a crash" {
  (downtime, patience) = each(("1h", 1), ("2h", 2), ("6h", 2), ("30d", 1))
  simulation = run_text(two_branches + "crash sump at 0s for {downtime}\ncrash east at 2d for 1s")
  (east, sump) = (1, 2)
  for store in simulation.network.stores {
    for peer in 0..5 {
      expect store.patience.at(peer)
        == if (store.owner, peer) == (east, sump) { patience } else { 1 }
    }
  }
}

// The visitor is only ever in contact with one node, which writes to it during each outage.
test "whatever the outages of a node's other neighbor, mail gets round dead relays just as soon" (
  seed: u32,
) {
  set_time_limit(120s)
  var rng = random.new(seed), cave = cave_with_dead_nodes(slots: 13, most_messages: 12, edit rng)
  add_delay(edit cave, day)
  (host, visitor) = (cave.messages[0].sender, cave.nodes.size)
  cave.nodes.push(Node { name: "visitor", kind: :party, slots: 2 })
  cave.contacts.push(Contact { ends: (host, visitor), start: 0, length: 100 * day })

  var outages = List<Outage>()
  for start in 0..rng.between(1, 9) * hour by hour {
    id = cave.messages.size + 1
    cave.messages.push(Message { id, sender: host, recipient: visitor, written: start })
    outages.push(Outage { node: visitor, start, length: rng.between(1, 600) })
  }

  [without, after] = [cave, Plan { ..cave, outages: cave.outages + outages }].map(given => {
    arrivals(run_plan(given, until: 2 * day, seed)).filter(((_, time)) => time >= day)
  }) else panic("there are two runs")

  expect after == without and not after.is_empty()
}

// Each lost acknowledgment makes a spare copy, and each false alarm could turn one back.
test "a lossy radio doesn't keep spare copies going round in circles" {
  (name, seed) = each(("false_alarms_1.plan", 769), ("false_alarms_2.plan", each(358, 2409)))
  expect is_all_delivered(replay(name, seed))
}

test "spare copies on a way round don't go to and fro between two nodes that both lead on" {
  set_time_limit(120s)
  expect is_all_delivered(replay("to_and_fro.plan"))
}
