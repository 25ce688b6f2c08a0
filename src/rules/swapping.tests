// Two nodes swap messages that meet head on, and a lent slot leaves no jam.
import random
import ../caves { add_faults, add_outage, crowded_ring }
import ../plan
import ../runs {
  Unanswered, day, hour, is_all_delivered, minute, replay, run_plan, run_quietly, run_text,
}
import ../simulation { Simulation, step }

// The first message turns back from the sump, and meets the second head on. If lower and upper meet
// every six hours, lower lends a slot at 1d10m.
pub const head_on = """
  surface top slots 3
  relay sump slots 2
  relay upper slots 2
  relay lower slots 2
  relay west slots 2
  party deep slots 3
  contact deep lower at 0m for 1s every 12h until 2d1h
  contact upper sump at 20m for 1s every 1h until 2d1h
  contact sump top at 30m for 1s every 1h until 2d1h
  contact deep west at 40m for 1s every 1h until 2d1h
  contact west top at 50m for 1s every 12h until 2d1h
  crash sump at 0s for 1d8h
  message deep top at 0s: turns back
  message lower top at 1h: meets it

  """

test "a message that has turned back gets past one that's still heading for the dead end" {
  simulation = run_text("""
    surface top slots 3
    relay sump slots 2
    relay upper slots 2
    relay lower slots 2
    relay west slots 2
    party deep slots 3
    contact deep lower at 0m for 1s every 12h until 20d
    contact lower upper at 10m for 1s every 6h until 20d
    contact upper sump at 20m for 1s every 1h until 20d
    contact sump top at 30m for 1s every 1h until 20d
    contact deep west at 40m for 1s every 1h until 20d
    contact west top at 50m for 1s every 12h until 20d
    crash sump at 0s for 30d
    {"message deep top at 0s: hello\n".repeat(each(2, 3))}
    """)
  expect is_all_delivered(simulation)
}

// Only the junction knows that its own message, for the surface, is going round the sump.
test "the node that finds a relay silent lends its free slot to mail that's coming the other way" {
  simulation = run_text("""
    surface top slots 4
    relay fork slots 3
    party camp slots 3
    relay west slots 2
    relay pitch slots 4
    relay sump slots 2
    relay junction slots 2
    party deep slots 4
    contact top pitch at 0s for 10s every 2h until 20d
    contact pitch fork at 0s for 10s every 1h until 20d
    contact fork sump at 0s for 1s every 2h until 20d
    contact sump junction at 0s for 10s every 1h until 20d
    contact fork camp at 0s for 10s every 1h until 20d
    contact camp west at 48m for 1s every 12h until 20d
    contact west junction at 0s for 1s every 12h until 20d
    contact junction deep at 0s for 10s every 1h until 20d
    crash sump at 0s for 30d
    {["24h", "25h", "28h"].map(time => "message deep top at {time}: up").join("\n")}
    message top deep at 23m: down
    {[4, 16, 22, 32, 45].map(time => "message top deep at {time}h: down").join("\n")}
    """)
  expect is_all_delivered(simulation)
}

// The message with the guess is in a slot for going down, at a full node, so it can't be swapped.
test "other mail is swapped to make way for a message that has turned back" {
  expect is_all_delivered(replay("make_way.plan"))
}

test "if every relay comes back, all mail arrives, and only a long silence has a slot lent" (
  seed: u32,
  has_faults: Bool,
) {
  set_time_limit(120s)
  var rng = random.new(seed), cave = crowded_ring(edit rng)
  add_outage(edit cave, end: 300, shortest: 1, longest: 300, edit rng)
  if has_faults { add_faults(edit cave, edit rng) }

  var simulation = Simulation.new(cave, seed), unanswered = Unanswered {}
  while step(edit simulation) is some(events) {
    expect simulation.now < 3 * day
    for event in events { unanswered.add(event) }
    if simulation.network.stores.any(store => min(store.room(:up), store.room(:down)) < 0) {
      expect unanswered.longest_run > 8
    }
  }

  expect is_all_delivered(simulation)
}

test "a pledged slot is kept from the node's own mail, even after a crash" {
  cave = plan.parse(
    head_on + """
      contact lower upper at 10m for 1s every 6h until 2d1h
      crash {each("upper", "lower")} at 1d1h for 1m
      message upper top at 1d2h urgent: has to wait
      """
  )
  var simulation = run_plan(cave, until: 30 * hour), lines = List<Text>()
  simulation.run(30 * hour + 10 * minute, event => lines.push(event.line(cave.nodes)))
  expect lines
    == [
      "lower offers #2 to upper",
      "upper asks whether to keep a slot for lower",
      "upper saves #2 from lower",
      "upper sends lower its acknowledgment of #2",
      "lower hears upper ask whether to keep a slot",
      "lower sends upper its reply",
      "lower hears upper's acknowledgment of #2, and drops its copy",
      "upper hears that lower still needs the slot",
    ].map(line => "1d6h10m     {line}")
}

test "a slot isn't kept for a link that has closed" {
  text = head_on + """
    contact lower upper at 10m for 1s every 6h until 1d7h
    crash {each("upper", "lower")} at 1d6h for 1h
    message upper top at 1d2h: has to wait
    """
  var simulation = run_text(text, until: 30 * hour)
  expect simulation.network.stores[2].is_keeping_slot()
  run_quietly(edit simulation, until: 31 * hour)
  expect simulation.network.stores[2].held.keys() == [3]
  run_quietly(edit simulation)
  expect is_all_delivered(simulation)
}
