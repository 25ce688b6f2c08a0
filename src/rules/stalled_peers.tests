// A node tries another route when a peer stalls, and goes on trying the first.
import random
import ../message { Seconds }
import ../runs { arrivals, first_offer_to, run_text }

// The party can reach the surface in 10 seconds by one relay, or in 500 by the other.
const two_ways = """
  surface top slots 4
  relay quick slots 2
  relay slow slots 2
  party deep slots 4
  contact deep quick at 0s for 2s every 100s until 1d
  contact quick top at 10s for 2s every 100s until 1d
  contact deep slow at 50s for 2s every 100s until 1d
  contact slow top at 550s for 2s every 1000s until 1d
  message deep top at 0s: hello

  """

// The quick relay would always be the better way, but it's down for as long as there are contacts.
const only_a_detour = """
  surface top slots 4
  relay quick slots 2
  relay slow slots 2
  party deep slots 4
  contact deep quick at 0s for 2s every 100s until 1d
  contact quick top at 10s for 2s every 100s until 1d
  contact deep slow at 50s for 2s every 100s until 1d
  contact slow top at 20s for 2s every 100s until 1d
  message deep top at 0s: hello
  crash quick at 0s for 2d

  """

test "one missed contact doesn't send a message the long way round" {
  expect arrivals(run_text(two_ways + "crash quick at 0s for 50s")) == [(1, 110)]
}

test "a message goes round a relay that stays down" {
  expect arrivals(run_text(two_ways + "crash quick at 0s for 2d")) == [(1, 550)]
}

test "a detour is tried again after its own peer has missed a contact" {
  expect arrivals(run_text(only_a_detour)) == [(1, 220)]
  expect arrivals(run_text(only_a_detour + "crash slow at 150s for 2s")) == [(1, 320)]
}

test "a detour is still tried when its peer has been down for over half of the timetable" {
  expect arrivals(run_text(only_a_detour + "crash slow at 0s for 13h")) == [(1, 46_920)]
}

test "a message goes round a relay that stays down, however lossy the way round is" (seed: u16) {
  expect arrivals(run_text(only_a_detour + "loss 40%\ncuts 30%", seed: seed)).size == 1
}

test "of several relays that are down, the first to come back soon carries the message" (
  seed: u32,
) {
  set_time_limit(120s)
  var rng = random.new(seed), text = "surface top slots 2\nparty deep slots 2\n"
  var restarts = List<Seconds>()
  for relay in 0..rng.between(2, 4) {
    text.add("relay r{relay} slots 2\n")
    for end in ["top", "deep"] {
      text.add("contact r{relay} {end} at {rng.below(20)}s for {rng.between(1, 3)}s")
      text.add(" every {rng.between(5, 20)}s until 1h\n")
    }

    // Only the first is sure to be back while there are contacts left.
    restart = rng.between(1, if relay == 0 { 3300 } else { 20_000 })
    text.add("crash r{relay} at 0s for {restart}s\n")
    restarts.push(restart)
  }

  first_restart = restarts.min() else panic("there are relays")
  arrived = arrivals(run_text(text + "message deep top at 0s: hello"))
  expect arrived.size == 1 and arrived[0].1 <= first_restart + 200
}

test "a node that crashes forgets how long its peer has stalled, and so is later to go round it" {
  (slow, stalled) = (2, two_ways + "crash quick at 0s for 2d\n")
  expect first_offer_to(slow, stalled) == 350
  expect first_offer_to(slow, stalled + "crash deep at 340s for 1s") == 550
}

test "a message goes round a node that's down, even by a way that descends and then climbs" {
  text = """
    surface top slots 4
    relay west slots 2
    relay east slots 2
    relay sump slots 2
    party camp slots 2
    contact west top at 0s for 2s every 100s until 10000s
    contact top east at 10s for 2s every 100s until 15000s
    contact west sump at 20s for 2s every 100s until 15000s
    contact sump east at 30s for 2s every 100s until 15000s
    contact east camp at 40s for 2s every 100s until 15000s
    message west camp at 0s: hello
    crash top at 0s for 10000s
    """
  sump = 3
  expect first_offer_to(sump, text) == 20
  expect arrivals(run_text(text)) == [(1, 40)]
}
