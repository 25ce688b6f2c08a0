// Which message goes first in a short contact, and which gets a free slot.
import ../runs { arrivals, chain, run_quietly, run_text }

const full_relay = """
  surface top slots 4
  relay sump slots 2
  party deep slots 4
  contact deep sump at 0s for 1s every 60s until 1h
  contact sump top at 1000s for 1s every 60s until 1h
  message sump top at 0s: fills the relay
  message deep top at 0s urgent: declined
  message deep sump at 0s: needs no slot

  """

test "a contact carries one message each way in each second, urgent ones first" {
  simulation = run_text("""
    {chain}
    contact sump top at 100s for 2s
    message sump top at 1s: first
    message sump top at 2s: second
    message sump top at 3s urgent: third
    message top sump at 4s: fourth
    """)
  expect arrivals(simulation) == [(1, 101), (3, 100), (4, 100)]
  expect simulation.network.stores[1].held.keys() == [2]
}

test "messages wait with their author until there's room, and then urgent ones go first" {
  text = """
    surface top slots 2
    party deep slots 2
    contact deep top at 100s for 9s
    message deep top at 1s: first
    message deep top at 2s: second
    message deep top at 3s urgent: third
    """
  var simulation = run_text(text, until: 99)
  expect simulation.authors.all_at(1).size == 2
  run_quietly(edit simulation)
  expect arrivals(simulation) == [(1, 100), (2, 102), (3, 101)]
}

test "of the messages that are written in one second, an urgent one gets the only slot" {
  simulation = run_text("""
    surface top slots 2
    party deep slots 2
    contact deep top at 100s for 1s
    message deep top at 1s: routine
    message deep top at 1s urgent: urgent
    """)
  expect arrivals(simulation) == [(2, 100)]
}

test "waiting messages go oldest first, however they're listed, and before a peer's" {
  simulation = run_text("""
    surface top slots 2
    relay sump slots 2
    party deep slots 2
    contact sump top at 100s for 9s
    contact deep sump at 100s for 9s
    message sump top at 3s: third
    message sump top at 2s: second
    message sump top at 1s: first
    message deep top at 0s urgent: from a peer
    """)
  expect arrivals(simulation) == [(1, 102), (2, 101), (3, 100), (4, 104)]
}

test "a declined message doesn't use up every short contact with a full relay" {
  expect arrivals(run_text(full_relay)) == [(1, 1000), (2, 1060), (3, 60)]
}

test "a node that crashes forgets a refusal, and has to be refused again" {
  expect arrivals(run_text(full_relay + "crash deep at 30s for 1s"))
    == [(1, 1000), (2, 1060), (3, 120)]
}
