// A node that crashes keeps its store, and does nothing until it restarts.
import ../plan
import ../runs { arrivals, chain, events_of, run_quietly, run_text }

test "a node that's down neither sends nor hears, and comes back with what it had saved" {
  simulation = run_text("""
    {chain}
    contact deep sump at 0s for 5s every 100s until 1h
    contact sump top at 50s for 5s every 100s until 1h
    message deep top at 0s: saved by the relay before it crashes
    message deep top at 90s: offered to it while it's down
    crash sump at 10s for 100s
    crash sump at 20s for 132s
    """)
  expect arrivals(simulation) == [(1, 152), (2, 250)] and simulation.crash_count == 2
}

test "a message that's written while its node is down is saved when that restarts" {
  simulation = run_text("""
    {chain}
    contact deep top at 0s for 1h
    crash deep at 10s for 20s
    message deep top at 10s: hello
    """)
  expect arrivals(simulation) == [(1, 30)]
}

test "a node restarts once, before it saves what was written in that second" {
  cave = plan.parse("""
    {chain}
    crash deep at 0s for 9s
    crash deep at 4s for 5s
    message deep top at 9s: hello
    """)
  actions = events_of(cave).map(event => event.action)
  expect actions == [:crashed(9), :crashed(9), :wrote(1), :restarted, :posted(1)]
}

test "a crash between saving and replying leaves both nodes with a copy" {
  var copy_counts = Set<Int>()
  for seed in 0..20 {
    text = """
      {chain}
      contact deep sump at 0s for 1s
      contact sump top at 1h for 1s
      message deep top at 0s: hello
      crashes 100% up to 1s
      """
    simulation = run_text(text, until: 10, seed)
    expect simulation.network.stores[2].held.has(1)
    copy_counts.add(simulation.network.stores.count(store => store.held.has(1)))
  }

  expect copy_counts == Set.of([1, 2])
}

test "a crash leaves messages with their authors, whether they're waiting or were turned away" {
  text = """
    surface top slots 2
    relay sump slots 2
    party deep slots 2
    contact top sump at 900000s for 9s
    message top deep at 0s: has no route
    message top sump at 1s: saved
    message top sump at 2s: waits for a slot
    crash top at 10s for {each(1, 800_000)}s
    """
  var simulation = run_text(text, until: 899_999)
  expect simulation.authors.all_at(0).map(message => message.id).sorted() == [1, 3]
  expect simulation.network.stores[0].held.keys() == [2]
  run_quietly(edit simulation)
  expect arrivals(simulation) == [(2, 900_000), (3, 900_001)]
  expect simulation.authors.all_at(0) == [simulation.plan.messages[0]]
}
