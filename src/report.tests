import random
import ./caves { add_lines, add_resizes, faulty_cave, shifting_cave, two_of, write_ragged_cave }
import ./events { Event }
import ./plan
import ./radio { Fate }
import ./runs { run_plan, run_text }

// The rows of the table that has this title, without its headings.
fn rows_under(report: Str, title: Str) -> List<Text> {
  (_, some(rest)) = report.cut_text("\n{title}\n") else return []
  rest.cut_text("\n\n").0.lines()[1..].map(line => "{line}")
}

// What an organizer could work out from the log alone.
type Story {
  written: Set<MessageId> = Set(),
  arrivals: Map<MessageId, Int> = Map(),
  holding: Set<(NodeId, MessageId)> = Set(),
  down: Set<NodeId> = Set(),
  new_sizes: Map<NodeId, Int> = Map(),
  fates: List<Fate> = [],
  crash_count: Int = 0,
}

fn Story.add(edit self, event: Event) {
  match event.action {
    :wrote(id) => @written.add(id)
    :posted(id) | :considered(:saved(id, _), _, _) => @holding.add((event.node, id))
    :considered(:delivered(id), _, _) => _ = @arrivals.get_or_insert(id, event.time)
    :heard(answer, _, true) => @holding.swap_remove((event.node, answer.id()))
    :offered(_, _, fate) | :answered(_, _, fate) | :queried(_, fate) | :replied(_, fate) =>
      @fates.push(fate)
    :crashed(_) => {
      @down.add(event.node)
      @crash_count += 1
    }
    :restarted => @down.swap_remove(event.node)
    :resized(slots) => @new_sizes[event.node] = slots
    else => {}
  }
}

// The fifth column for a message, without what's in parentheses.
fn Story.status(self, id: MessageId) -> Text {
  if @arrivals.get(id) is some(time) { return elapsed.format(time) }
  holders = @holding.keys().filter(((_, held)) => held == id).sorted()
  if not holders.is_empty() {
    return holders.map(((node, _)) => "held by n{node}").join(" and ")
  }

  if @written.has(id) { "with its author" } else { "not written yet" }
}

fn Story.store_row(self, node: NodeId, declared: Int) -> List<Text> {
  ids = @holding.filter_map(((holder, id)) => if holder == node { some(id) } else { none }).sorted()
  holds = ids.map(id => if @arrivals.has(id) { "#{id} (spare copy)" } else { "#{id}" })
  [
    if @down.has(node) { "n{node} (down)" } else { "n{node}" },
    "{ids.size}/{@new_sizes.get(node) else declared}",
    if ids.is_empty() { "nothing" } else { holds.join(", ") },
  ]
}

fn Story.last_line(self) -> Text {
  counts = [
    "{@fates.count(fate => fate is :lost)} lost",
    "{@fates.count(fate => fate is :out_of_contact)} out of contact",
    "{@fates.count(fate => fate is :carried(delay, _) and delay > 0)} delayed",
    "{@fates.count(fate => fate is :carried(_, some(_)))} repeated",
  ]
  crashes = @crash_count.with_noun("crash", "crashes")
  "{@fates.size.with_noun("transmission", "transmissions")}: {counts.join(", ")}. {crashes}."
}

fn cells_under(report: Str, title: Str) -> List<List<Text>> {
  rows_under(report, title).map(row => {
    row.split_text("  ").filter(cell => not cell.is_blank()).map(cell => "{cell.trim()}")
  })
}

fn without_remarks(status: Str) -> Text {
  status.split_text(" and ").map(place => "{place.cut_text(" (").0}").join(" and ")
}

test "the report agrees with the log about where every message is" (seed: u32, until: u8) {
  var rng = random.new(seed)
  cave = faulty_cave(edit rng)
  var simulation = Simulation.new(cave, seed), story = Story {}
  simulation.run(Int(until), event => story.add(event))

  report = render(simulation)
  (arrived, pending) = (rows_under(report, "Arrived"), rows_under(report, "Not arrived"))
  expect arrived.size == story.arrivals.size and arrived.size + pending.size == cave.messages.size
  for message in cave.messages {
    id = message.id
    is_seen = story.arrivals.has(id)
    rows = (if is_seen { arrived } else { pending }).filter(row => row.starts_with("{id} "))
    expect rows.size == 1 and rows[0].ends_with(message.text)
    expect rows[0].contains("not written yet") == not story.written.has(id)
    if is_seen { continue }

    is_held = story.holding.any(((_, held)) => held == id)
    expect rows[0].contains("with its author") == (story.written.has(id) and not is_held)
    for node in 0..cave.nodes.size {
      expect rows[0].contains("held by n{node} ") == story.holding.has((node, id))
    }
  }
}

test "a copy that's left behind by a lost acknowledgment is marked as spare" {
  report = render(run_text("""
    surface top slots 2
    party deep slots 2
    contact deep top at 0s for 1s
    message deep top at 0s: hello
    delays 100% up to 1s
    """))
  expect rows_under(report, "Arrived") == ["1  deep  top  0s       1s       hello"]
  expect rows_under(report, "Stores") == ["top   0/2   nothing", "deep  1/2   #1 (spare copy)"]
}

test "where much goes astray, each row is the organizer's own line and the log's last word on it" (
  seed: u32,
  until: u8?,
  has_resizes: Bool,
) {
  set_time_limit(120s)
  var rng = random.new(seed), story = Story {}
  text = write_ragged_cave(edit rng)
  var cave = plan.parse(text)
  if has_resizes { add_resizes(edit cave, 300, edit rng) }
  var simulation = Simulation.new(cave, seed)
  simulation.run(until.map(time => Int(time)), event => story.add(event))
  report = render(simulation)

  lines = text.lines().filter(line => line.starts_with("message "))
  (arrived, pending) = (cells_under(report, "Arrived"), cells_under(report, "Not arrived"))
  ids = List.filled_by(lines.size, at => at + 1)
  expect arrived.map(cells => cells[0]) == story.arrivals.keys().sorted().map(id => "{id}")
  expect pending.map(cells => cells[0])
    == ids.filter(id => not story.arrivals.has(id)).map(id => "{id}")
  for cells in arrived + pending {
    [number, from, to, written, status, words] = cells else panic("a row has six cells")
    id = number.to_int() else panic("a row begins with a number")
    ending = if words.strip_prefix("[urgent] ") is some(rest) {
      " urgent: {rest}"
    } else {
      ": {words}"
    }

    expect "message {from} {to} at {written}{ending}" == lines[id - 1]
    expect without_remarks(status) == story.status(id)
    if status.starts_with("with") { expect status == "with its author ({from} hasn't saved it)" }
  }

  nodes = simulation.plan.nodes
  expect cells_under(report, "Stores")
    == List.filled_by(nodes.size, node => story.store_row(node, nodes[node].slots))
  expect report.lines()[0]
    .ends_with(", {arrived.size} of {lines.size.with_noun("message", "messages")} arrived.")
  expect report.ends_with("\n{story.last_line()}\n")
}

test "a message isn't said to be due in a second that's already over" {
  cave = plan.parse("""
    surface top slots 2
    party deep slots 2
    contact deep top at 10s for 1s every 10s until 20s
    message deep top at 0s: hello
    loss 100%
    """)
  (until, remark) = each((9, "due 10s at best"), (10, "due 20s at best"), (20, "no route"))
  expect cells_under(render(run_plan(cave, until)), "Not arrived")[0][4]
    == "held by deep ({remark})"
}

test "with no faults or other mail, a message arrives just when each report said that it was due" (
  seed: u32,
) {
  set_time_limit(120s)
  var rng = random.new(seed), cave = shifting_cave(edit rng)
  (from, to) = two_of(cave.nodes.size, edit rng)
  add_lines(edit cave, "message n{from} n{to} at 0s: hello")
  var simulation = Simulation.new(cave, seed)
  var remarks = Set<Text>()
  for until in 0..3700 by 37 {
    simulation.run(until, _ => {})
    [row] = cells_under(render(simulation), "Not arrived") else break
    if row[4].starts_with("held by") { remarks.add(row[4].cut_text(" (").1 else "") }
  }

  arrival = simulation.network.stores[to].inbox.get(1)?.arrived
  truth = if arrival is some(time) { "due {elapsed.format(time)} at best)" } else { "no route)" }
  for remark in remarks { expect remark == truth }
}
