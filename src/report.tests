import random
import ./caves { random_cave, random_faults }
import ./plan

// The rows of the table that has this title, without its headings.
fn rows_under(report: Str, title: Str) -> List<Text> {
  (_, some(rest)) = report.cut_text("\n{title}\n") else return []
  rest.cut_text("\n\n").0.lines()[1..].map(line => "{line}")
}

test "the report agrees with the log about where every message is" (seed: u32, until: u8) {
  var rng = random.new(seed)
  cave = plan.parse(random_cave(edit rng) + random_faults(edit rng))
  var written = Set<MessageId>(), seen = Set<MessageId>(), holding = Set<(NodeId, MessageId)>()
  var simulation = Simulation.new(cave, seed)
  simulation.run(Int(until), event => match event.action {
    :wrote(id) => written.add(id)
    :posted(id) | :considered(:saved(id, _), _, _) => holding.add((event.node, id))
    :considered(:delivered(id), _, _) => seen.add(id)
    :heard(answer, _, true) => holding.swap_remove((event.node, answer.id()))
    else => {}
  })

  report = render(simulation)
  (arrived, pending) = (rows_under(report, "Arrived"), rows_under(report, "Not arrived"))
  expect arrived.size == seen.size and arrived.size + pending.size == cave.messages.size
  for message in cave.messages {
    id = message.id
    rows = (if seen.has(id) { arrived } else { pending }).filter(row => row.starts_with("{id} "))
    expect rows.size == 1 and rows[0].ends_with(message.text)
    expect rows[0].contains("not written yet") == not written.has(id)
    if seen.has(id) { continue }

    is_held = holding.any(((_, held)) => held == id)
    expect rows[0].contains("with its author") == (written.has(id) and not is_held)
    for node in 0..cave.nodes.size {
      expect rows[0].contains("held by n{node} ") == holding.has((node, id))
    }
  }
}

test "a copy that's left behind by a lost acknowledgment is marked as spare" {
  cave = plan.parse("""
    surface top slots 2
    party deep slots 2
    contact deep top at 0s for 1s
    message deep top at 0s: hello
    delays 100% up to 1s
    """)
  var simulation = Simulation.new(cave, seed: 1)
  simulation.run(none, _ => {})
  report = render(simulation)
  expect rows_under(report, "Arrived") == ["1  deep  top  0s       1s       hello"]
  expect rows_under(report, "Stores") == ["top   0/2   nothing", "deep  1/2   #1 (spare copy)"]
}
