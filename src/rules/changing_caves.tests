// Links that have closed, have yet to open or are only met in passing don't hold up mail.
import random
import ../caves {
  add_delay, add_other_days_links, add_passing_contacts, chain_and_shortcut, changing_chain,
  random_cave,
}
import ../forwarding
import ../runs {
  arrivals, day, expect_no_turn_needed, hour, is_all_delivered, minute, replay, run_plan, run_text,
}
import ../simulation { Simulation, step }

const camp_nodes = """
  surface top slots 4
  relay upper slots 2
  party camp slots 2
  relay lower slots 2
  party deep slots 4

  """

// Writes hourly contacts from 8h to 18h, for each day from `first` up to, but not including, `end`.
fn day_shifts(link: Str, first: Int, end: Int, past: Str = "") -> Text {
  List
    .filled_by(end - first, at => first + at)
    .map(date => "contact {link} at {date}d8h{past} for 10s every 1h until {date}d18h\n")
    .join("")
}

// Whether some node has every slot taken, and one of them by a message that has come down to it and
// has no way on but to climb again.
fn has_cornered_message(simulation: Simulation) -> Bool {
  simulation.network.stores.any(store => {
    store.held.size == store.slots and store.held.any((_, custody) => {
      route = simulation.routes.best(forwarding.trip_of(store.owner, custody), simulation.now)
      custody.heading is :down and route?.turnarounds != 0
    })
  })
}

// The lower relay is tried at the surface before it's carried in, to a place below the camp.
test "a radio check at the surface doesn't make a chain of relays jam" {
  simulation = run_text("""
    surface top slots 8
    relay upper slots 4
    party camp slots 4
    relay lower slots 4
    party deep slots 8
    contact top lower at 0s for 10s
    contact top upper at 1h for 10s every 1h until 1d
    contact upper camp at 1h10m for 10s every 1h until 1d
    contact camp lower at 1h20m for 10s every 1h until 1d
    contact lower deep at 1h30m for 10s every 1h until 1d
    {"message top deep at 5h: down\nmessage deep top at 5h: up\n".repeat(6)}
    """)
  expect is_all_delivered(simulation)
}

test "whoever meets on the way in or out, what's written in between arrives without waiting" (
  seed: u32,
) {
  set_time_limit(120s)
  var rng = random.new(seed), cave = random_cave(edit rng)
  add_passing_contacts(edit cave, edit rng)
  add_delay(edit cave, day)

  // No hop turns back up, so more traffic couldn't have jammed it either.
  var simulation = Simulation.new(cave, seed)
  while step(edit simulation) is not none {
    expect simulation.now < 2 * day
    expect_no_turn_needed(simulation)
  }

  expect is_all_delivered(simulation)
}

test "mail that's waiting for a late entrance sets out as soon as a chain has been rigged" {
  simulation = run_text("""
    surface top slots 4
    relay upper slots 2
    party camp slots 2
    relay lower slots 2
    party deep slots 4
    contact top lower at 10d for 10s every 1h until 30d
    contact top upper at 0s for 10s every 1h until 30d
    contact upper camp at 10m for 10s every 1h until 30d
    contact camp lower at 2d30m for 10s every 1h until 30d
    contact lower deep at 20m for 10s every 1h until 30d
    message top deep at 1d: hello
    """)
  expect arrivals(simulation) == [(1, 2 * day + 140 * minute)]
}

test "an entrance that has yet to open doesn't hold up mail on a chain that rests each night" {
  var text = camp_nodes + "contact top lower at 25d for 10s every 1h until 60d\n"
  text.add(day_shifts("top upper", 0, 30) + day_shifts("upper camp", 0, 30, "10m"))
  text.add(day_shifts("camp lower", 0, 30, "30m") + day_shifts("lower deep", 0, 30, "20m"))
  text.add("message top deep at 20d17h: Rain tonight\nmessage deep top at 20d17h: Staying at camp")
  expect arrivals(run_text(text))
    == [(1, 21 * day + 8 * hour + 20 * minute), (2, 21 * day + 9 * hour)]
}

test "an entrance that's shut for weeks doesn't jam the relays, however its contacts are listed" {
  entrance = match each(0..3) {
    0 => day_shifts("top lower", 0, 16) + day_shifts("top lower", 40, 56)
    1 => [0, 4, 8, 12, 16, 40, 44, 48, 52]
      .map(date => "contact top lower at {date}d for 9s\n")
      .join("")
    else => "contact top lower at 0s for 16d\ncontact top lower at 44d for 16d\n"
  }

  simulation = run_text(
    camp_nodes + entrance + """
      contact top upper at 0s for 10s every 1h until 30d
      contact upper camp at 10m for 10s every 1h until 30d
      contact camp lower at 30m for 10s every 1h until 30d
      contact lower deep at 20m for 10s every 1h until 30d
      message top deep at 20d: Rain tonight
      message deep top at 20d: Staying at camp
      """
  )
  expect arrivals(simulation) == [(1, 20 * day + 80 * minute), (2, 20 * day + 2 * hour)]
}

test "mail arrives just as it would without the links that have closed or have yet to open" (
  seed: u32,
) {
  set_time_limit(120s)
  var rng = random.new(seed), cave = random_cave(edit rng)
  add_delay(edit cave, 90 * day)
  without = run_plan(cave, until: 91 * day)
  add_other_days_links(edit cave, edit rng)
  expect is_all_delivered(without)
  expect arrivals(run_plan(cave, until: 91 * day)) == arrivals(without)
}

test "a shortcut that's closed changes no arrival, however the links' contacts are listed" (
  seed: u32,
) {
  set_time_limit(120s)
  var rng = random.new(seed)
  (cave, with_shortcut) = chain_and_shortcut(edit rng)
  without = run_plan(cave)
  expect is_all_delivered(without)
  expect arrivals(run_plan(with_shortcut)) == arrivals(without)
}

test "a busy cave doesn't jam as its links begin, all within a minute" {
  expect is_all_delivered(replay("links_begin.plan", seed: 1_595_391_785))
}

// The lower relay is down for the party's last contact there, so its message has to go back up.
test "mail that's on its way when a link closes doesn't jam a relay that has a slot free" {
  simulation = run_text("""
    surface top slots 4
    relay upper slots 2
    relay lower slots 2
    party deep slots 2
    party moving slots 2
    contact top upper at 0s for 1s every 1h until 2d
    contact upper lower at 10m for 1s every 1h until 2d
    contact lower deep at 20m for 1s every 1h until 2d
    contact lower moving at 30m for 1s every 1h until 5h30m
    contact upper moving at 9h for 1s every 1h until 2d
    crash lower at 5h20m for 20m
    message top moving at 5h: turns back
    message upper deep at 6h: meets it
    """)
  expect is_all_delivered(simulation)
}

test "when the cave changes under its mail, that only jams at a node with every slot taken" (
  seed: u32,
) {
  set_time_limit(120s)
  var rng = random.new(seed)
  simulation = run_plan(changing_chain(edit rng), until: 4 * hour)
  expect is_all_delivered(simulation) or has_cornered_message(simulation)
}
