// Generated plans, for tests of whole runs. A generator returns a `Plan`, and each `add_` changes
// one. Nodes are called n0, n1 and so on, but aren't always listed in that order.
import random { Rng }
import ./elapsed
import ./message { Message, Seconds }
import ./plan { Plan }
import ./resizes { Resize }

// A connected cave with loops, tiny stores, and contacts that keep coming round.
pub fn random_cave(edit rng: Rng) -> Plan {
  size = rng.between(2, 8)
  var text = ""
  for node in 0..size {
    kind = ["surface", "relay", "relay", "party"][rng.below(4)]
    text.add("{kind} n{node} slots {rng.between(2, 3)}\n")
  }

  for link in 1..size + rng.below(size) {
    (a, b) = if link < size { (link, rng.below(link)) } else { two_of(size, edit rng) }
    text.add(regular_contact(a, b, edit rng))
  }

  for id in 1..=rng.between(1, 30) {
    (from, to) = two_of(size, edit rng)
    urgency = if rng.chance(0.3) { "urgent" } else { "" }
    text.add("message n{from} n{to} at {rng.below(100)}s {urgency}: number {id}\n")
  }

  plan.parse(text)
}

// Adds contacts between any of a random cave's nodes, as they're carried in on its first day and
// out on its last. Each may be brief, or last for hours, or repeat for a while.
pub fn add_passing_contacts(edit cave: Plan, edit rng: Rng) {
  size = cave.nodes.size
  var text = ""
  for _ in 0..rng.between(1, 3 * size) {
    (a, b) = two_of(size, edit rng)
    (day, hour) = ([0, 0, 99, 100][rng.below(4)], rng.below(12))
    length = ["1s", "5h", "9s every 10m until {day}d{hour + 6}h"][rng.below(3)]
    text.add("contact n{a} n{b} at {day}d{hour}h for {length}\n")
  }

  add_lines(edit cave, text)
}

// Adds links between nodes of a random cave that don't otherwise meet. None is open from day 90
// to day 92. Each has closed by then, or opens later, or both, and may be the cave's longest.
pub fn add_other_days_links(edit cave: Plan, edit rng: Rng) {
  var text = ""
  for _ in 0..rng.between(1, 2 * cave.nodes.size) {
    (a, b) = two_of(cave.nodes.size, edit rng)
    if cave.contacts.any(contact => contact.ends == (a, b) or contact.ends == (b, a)) { continue }
    if text.contains("n{a} n{b} ") or text.contains("n{b} n{a} ") { continue }
    (closes, opens) = (rng.between(1, 89), rng.between(92, 99))
    rounds = "for 2s every {rng.between(5, 600)}s until"
    earlier = ["0s for {closes}d", "0s {rounds} {closes}d"][rng.below(2)]
    later = "{opens}d {rounds} {opens + rng.below(2) * 900}d1h"
    which = rng.below(3)
    if which != 0 { text.add("contact n{a} n{b} at {earlier}\n") }
    if which != 1 { text.add("contact n{a} n{b} at {later}\n") }
  }

  add_lines(edit cave, text)
}

// A chain whose mail is written on day 20, and the same chain with a shortcut that's closed at
// that time. It has shut, or opens later, or both. Each link is listed in its own way. No store
// fills, since a link that stays open would then carry a refusal every second for hours.
pub fn chain_and_shortcut(edit rng: Rng) -> (Plan, Plan) {
  size = rng.between(4, 7)
  var chain = "surface n0 slots 7\n", shortcut = ""
  for node in reverse 1..size { chain.add("relay n{node} slots 7\n") }
  for node in 1..size {
    chain.add(listed_link(node - 1, node, rng.below(2) * 16, 32, edit rng))
  }

  for _ in 0..rng.between(2, 6) {
    (from, to) = two_of(size, edit rng)
    chain.add("message n{from} n{to} at 20d{rng.below(24)}h: hello\n")
  }

  (far, which) = (rng.between(2, size - 1), rng.below(3))
  if which != 0 {
    shortcut.add(listed_link(0, far, 0, rng.between(10, 19), edit rng))
  }

  if which != 1 {
    shortcut.add(listed_link(0, far, 34, rng.between(40, 70), edit rng))
  }

  (plan.parse(chain), plan.parse(chain + shortcut))
}

// Writes contacts for each day from `first` up to, but not including, `end`. They repeat
// throughout, stay open, rest each night, or are listed one by one.
fn listed_link(a: Int, b: Int, first: Int, end: Int, edit rng: Rng) -> Text {
  (link, past) = ("contact n{a} n{b} at", rng.below(60))
  days = List.filled_by(end - first, at => first + at)
  match rng.below(4) {
    0 => "{link} {first}d{past}m for 2s every {rng.between(1, 12)}h until {end}d\n"
    1 => "{link} {first}d for {end - first}d\n"
    2 => days.map(day => "{link} {day}d8h{past}m for 2s every 1h until {day}d18h\n").join("")
    else => days.map(day => "{link} {day}d6h{past}m for 9s\n{link} {day}d18h for 9s\n").join("")
  }
}

// A chain that changes while its mail is on its way. A party moves from one node
// to another, and a shortcut closes or opens. Losses make the mail miss contacts that it counted
// on.
pub fn changing_chain(edit rng: Rng) -> Plan {
  size = rng.between(4, 7)
  var text = "loss 30%\nparty moving slots 2\n"
  for node in 0..size {
    text.add("relay n{node} slots 2\n")
    if node > 0 { text.add(regular_contact(node - 1, node, edit rng)) }
  }

  (before, after) = two_of(size, edit rng)
  text.add("contact n{before} moving at 0s for 1s every 30s until {rng.between(100, 200)}s\n")
  text.add("contact n{after} moving at 300s for 1s every 30s until 100d\n")
  (a, b) = two_of(size, edit rng)
  (start, end) = if rng.chance(0.5) { ("0s", "150s") } else { ("150s", "100d") }
  text.add("contact n{a} n{b} at {start} for 1s every 10s until {end}\n")
  for _ in 0..rng.between(1, 10) {
    (from, to) = two_of(size, edit rng)
    text.add("message n{from} moving at {rng.below(200)}s: to the party\n")
    text.add("message n{from} n{to} at {rng.below(400)}s: along the chain\n")
  }

  plan.parse(text)
}

// A cave with no loop, tiny stores and any number of surfaces. Its links open,
// pause and reopen during the first hour, while its mail is written. With the given chance, a link
// closes for good soon after it last opens.
pub fn changing_tree(closing: F64, edit rng: Rng) -> Plan {
  size = rng.between(3, 8)
  var text = "", listed = List.filled_by(size, node => Int(node))
  rng.shuffle(edit listed)
  for node in listed {
    kind = ["surface", "surface", "relay", "party"][rng.below(4)]
    text.add("{kind} n{node} slots {[2, 2, 2, 3][rng.below(4)]}\n")
  }

  for node in 1..size {
    link = "contact n{node} n{rng.between(max(node - 2, 0), node - 1)} at"
    rounds = "for {rng.between(1, 3)}s every {rng.between(5, 60)}s until"
    var start = rng.below(2) * rng.below(1200)
    for _ in 0..rng.below(3) {
      end = start + rng.below(600)
      text.add("{link} {start}s {rounds} {end}s\n")
      start = end + rng.between(1, 600)
    }

    end = if rng.chance(closing) { "{start + rng.below(200)}s" } else { "100d" }
    text.add("{link} {start}s {rounds} {end}\n")
  }

  for _ in 0..rng.between(1, 40) {
    (from, to) = two_of(size, edit rng)
    urgency = if rng.chance(0.3) { "urgent" } else { "" }
    text.add("message n{from} n{to} at {rng.below(900)}s {urgency}: hello\n")
  }

  plan.parse(text)
}

// A cave with loops and no mail, whose links open and close in its first hour.
pub fn shifting_cave(edit rng: Rng) -> Plan {
  size = rng.between(4, 7)
  var text = ""
  for node in 0..size {
    text.add("{["surface", "relay", "relay", "party"][rng.below(4)]} n{node} slots 2\n")
  }

  for link in 0..size + rng.below(size) {
    (a, b) = if link < size { (link, (link + 1) % size) } else { two_of(size, edit rng) }
    start = rng.below(1800)
    text.add("contact n{a} n{b} at {start}s for {rng.between(1, 3)}s every {rng.between(5, 60)}s")
    text.add(" until {start + rng.below(1800)}s\n")
  }

  plan.parse(text)
}

// A ring with a few shortcuts, whose nodes are listed in any order. Up to three
// are down for good. Each message goes between two nodes that the rest still join.
pub fn cave_with_dead_nodes(slots: Int, most_messages: Int, edit rng: Rng) -> Plan {
  size = rng.between(5, 10)
  var text = "", links = List.filled_by(size, node => (Int(node), (node + 1) % size))
  var listed = List.filled_by(size, node => Int(node))
  rng.shuffle(edit listed)
  for node in listed { text.add("relay n{node} slots {slots}\n") }
  for _ in 0..rng.below(5) { links.push(two_of(size, edit rng)) }
  for (a, b) in links { text.add(regular_contact(a, b, edit rng)) }

  dead = List.filled_by(rng.between(1, 3), _ => rng.between(2, size - 1))
  for node in dead { text.add("crash n{node} at 0s for 200d\n") }

  var joined: List<Int> = [0]
  for _ in 0..size {
    for (a, b) in links {
      if joined.has(a) and not dead.has(b) { joined.push_unique(b) }
      if joined.has(b) and not dead.has(a) { joined.push_unique(a) }
    }
  }

  for _ in 0..rng.between(1, most_messages) {
    (from, to) = two_of(joined.size, edit rng)
    text.add("message n{joined[from]} n{joined[to]} at {rng.below(600)}s: hello\n")
  }

  plan.parse(text)
}

// A ring with the smallest stores, and far more mail than they hold.
pub fn crowded_ring(edit rng: Rng) -> Plan {
  size = rng.between(5, 9)
  var text = "", listed = List.filled_by(size, node => Int(node))
  rng.shuffle(edit listed)
  for node in listed { text.add("relay n{node} slots 2\n") }
  for node in 0..size { text.add(regular_contact(node, (node + 1) % size, edit rng)) }
  for _ in 0..rng.between(20, 40) {
    (from, to) = two_of(size, edit rng)
    text.add("message n{from} n{to} at {rng.below(100)}s: hello\n")
  }

  plan.parse(text)
}

// Adds the nodes, contacts, outages and mail of these lines, as if they came at the end of the
// plan.
pub fn add_lines(edit cave: Plan, lines: Str) {
  require cave.alarms.is_empty()  // Their receipts would need new numbers.

  declared = cave.nodes.map(node => "{node.kind.name} {node.name} slots {node.slots}\n").join("")
  (added, earlier) = (plan.parse(declared + lines), cave.messages.size)
  cave.nodes.extend(added.nodes[cave.nodes.size..])
  cave.contacts.extend(added.contacts)
  cave.outages.extend(added.outages)
  cave.messages.extend(added.messages.map(it => Message { ..it, id: earlier + it.id }))
  for alarm, receipt in added.alarms { cave.alarms[earlier + alarm] = earlier + receipt }
}

// Has one of a crowded ring's nodes go down, at some time before `end`.
pub fn add_outage(
  edit ring: Plan,
  end: Seconds,
  shortest: Seconds,
  longest: Seconds,
  edit rng: Rng,
) {
  (node, start) = (rng.below(5), rng.below(end))
  add_lines(edit ring, "crash n{node} at {start}s for {rng.between(shortest, longest)}s")
}

// Makes about half of a plan's messages urgent.
pub fn add_urgency(edit cave: Plan, edit rng: Rng) {
  for edit message in cave.messages { message.is_urgent = rng.chance(0.5) }
}

// Has each of a plan's messages written this much later.
pub fn add_delay(edit cave: Plan, delay: Seconds) {
  for edit message in cave.messages { message.written += delay }
}

// Gives about half of a plan's nodes the smallest reserve, on top of the slots that they have.
pub fn add_reserves(edit cave: Plan, edit rng: Rng) {
  for edit node in cave.nodes {
    if rng.chance(0.5) {
      node.slots += 2
      node.reserve = 2
    }
  }
}

// Has a plan's stores change to a few small sizes, at times before `end` and in no order.
pub fn add_resizes(edit cave: Plan, end: Int, edit rng: Rng) {
  for line_number in 1..=rng.between(1, 8 * cave.nodes.size) {
    node = rng.below(cave.nodes.size)
    slots = cave.nodes[node].reserve + [2, 2, 2, 3, 6][rng.below(5)]
    cave.resizes.push(Resize { node, time: rng.below(end), slots, line_number })
  }
}

// A random cave with every fault.
pub fn faulty_cave(edit rng: Rng) -> Plan {
  var cave = random_cave(edit rng)
  add_faults(edit cave, edit rng)
  cave
}

// A faulty cave with reserves and a few alarms, and one more party, so that there's somebody to
// warn.
pub fn alarmed_cave(edit rng: Rng) -> Plan {
  var cave = faulty_cave(edit rng), text = ""
  size = cave.nodes.size
  for _ in 0..rng.between(1, 4) {
    text.add("alarm n{rng.below(size)} at {rng.below(100)}s: Flood coming\n")
  }

  text.add("party n{size} slots 2\n" + regular_contact(size, rng.below(size), edit rng))
  add_lines(edit cave, text)
  add_reserves(edit cave, edit rng)
  cave
}

fn regular_contact(a: Int, b: Int, edit rng: Rng) -> Text {
  start = rng.below(60)
  "contact n{a} n{b} at {start}s for {rng.between(1, 3)}s every {rng.between(5, 60)}s until 100d\n"
}

// A cave where much never arrives: contacts run out, some nodes meet nobody, and outages overlap or
// last for years. Its messages' texts may be long.
pub fn ragged_cave(edit rng: Rng) -> Plan { plan.parse(write_ragged_cave(edit rng)) }

// The same as an organizer would type it, for comparing a report with that.
pub fn write_ragged_cave(edit rng: Rng) -> Text {
  size = rng.between(2, 6)
  var text = write_faults(edit rng) + "\n"
  for node in 0..size {
    kind = ["surface", "relay", "party"][rng.below(3)]
    text.add("{kind} n{node} slots {rng.between(2, 5)}\n")
  }

  for _ in 0..rng.below(3 * size) {
    (a, b) = two_of(size, edit rng)
    start = rng.below(200)
    text.add("contact n{a} n{b} at {start}s for {rng.between(1, 5)}s")
    text.add(" every {rng.between(5, 40)}s until {start + rng.below(100)}s\n")
  }

  for _ in 0..rng.below(5) {
    length = rng.between(1, 9) * 10.pow(rng.below(9))
    text.add("crash n{rng.below(size)} at {rng.below(200)}s for {length}s\n")
  }

  for id in 1..=rng.between(1, 20) {
    (from, to) = two_of(size, edit rng)
    urgency = if rng.chance(0.3) { " urgent" } else { "" }
    words = " café: #2".repeat(rng.below(3) * rng.below(200))
    text.add("message n{from} n{to} at {elapsed.format(rng.below(200))}{urgency}: {id}{words}\n")
  }

  text
}

// A ragged cave with reserves, and an alarm for a party that's only met once.
pub fn ragged_cave_with_alarm(edit rng: Rng) -> Plan {
  var cave = ragged_cave(edit rng)
  add_lines(edit cave, """
    party passing slots 2
    alarm n0 at 0s: Flood coming
    contact n0 passing at {rng.below(200)}s for {rng.between(1, 2)}s
    """)
  add_reserves(edit cave, edit rng)
  cave
}

pub fn two_of(size: Int, edit rng: Rng) -> (Int, Int) {
  first = rng.below(size)
  (first, (first + rng.between(1, size - 1)) % size)
}

pub fn add_faults(edit cave: Plan, edit rng: Rng) {
  cave.faults = plan.parse(write_faults(edit rng)).faults
}

fn write_faults(edit rng: Rng) -> Text {
  """
    loss {rng.below(50)}%
    delays {rng.below(50)}% up to {rng.between(1, 300)}s
    repeats {rng.below(50)}% up to {rng.between(1, 3000)}s
    cuts {rng.below(50)}%
    crashes {rng.below(20)}% up to {rng.between(1, 100)}s
    """
}
