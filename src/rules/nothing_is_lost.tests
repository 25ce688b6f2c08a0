// No message is lost or altered, each is seen once, and a copy is only dropped when that's safe.
import random
import ../caves { add_faults, faulty_cave, random_cave }
import ../message { MessageId, NodeId }
import ../runs { arrivals, chain, day, has_intact, is_all_delivered, run_text }
import ../simulation { Simulation, step }

const busy_chain = """
  {chain}
  contact deep sump at 0s for 5s every 1m until 9h
  contact sump top at 30s for 5s every 1m until 9h
  {"message top deep at 0s: down\nmessage deep top at 0s: up\n".repeat(6)}

  """

test "a message waits at a relay for the next contact" {
  simulation = run_text("""
    {chain}
    contact deep sump at 100s for 5s
    contact sump top at 50s for 5s every 200s until 1h
    message deep top at 10s: hello
    """)
  expect arrivals(simulation) == [(1, 250)] and is_all_delivered(simulation)
}

test "when nothing gets through, the senders keep their messages" {
  simulation = run_text(busy_chain + "loss 100%")
  expect simulation.network.stores.map(store => store.held.size) == [3, 0, 3]
  expect simulation.authors.all_at(0).size == 3 and simulation.authors.all_at(2).size == 3
}

test "every message gets through a network that has every fault" (seed: u16) {
  faults = "loss 40%\ndelays 30% up to 10m\nrepeats 30% up to 1h\ncuts 50%\ncrashes 10% up to 2m"
  simulation = run_text(busy_chain + faults, seed: seed)
  expect arrivals(simulation).size == 12 and simulation.network.air.is_empty()
}

test "in any cave, under any faults, no message is ever missing, and all of them arrive" (
  seed: u32,
  has_faults: Bool,
) {
  set_time_limit(120s)
  var rng = random.new(seed), cave = random_cave(edit rng)
  if has_faults { add_faults(edit cave, edit rng) }

  // A jam would last for all 100 days of contacts, and a day is far more than a run needs.
  var simulation = Simulation.new(cave, seed)
  while step(edit simulation) is not none {
    expect simulation.now < day
    for message in simulation.plan.messages {
      if message.written < simulation.now { expect has_intact(simulation, message) }
    }
  }

  expect is_all_delivered(simulation) and simulation.network.air.is_empty()
}

// This follows custody as the spec words it, from the events alone, and knows nothing of hops.
test "the log shows that every copy was dropped only after its peer had saved one" (seed: u32) {
  set_time_limit(120s)
  var rng = random.new(seed)
  cave = faulty_cave(edit rng)
  var holding = Set<(NodeId, MessageId)>(), ever_saved = Set<(NodeId, MessageId)>()
  var seen = List<MessageId>(), down = Set<NodeId>()
  var simulation = Simulation.new(cave, seed)
  simulation.run(none, event => {
    node = event.node
    if down.has(node) {
      expect event.action is :wrote(_) | :missed(_) | :crashed(_) | :restarted
    }

    match event.action {
      :posted(id) | :considered(:saved(id, _), _, false) => {
        expect holding.count(((holder, _)) => holder == node) < cave.nodes[node].slots
        expect holding.add((node, id))
        ever_saved.add((node, id))
      }
      :considered(:delivered(id), _, false) => {
        expect cave.messages[id - 1].recipient == node
        seen.push(id)
        ever_saved.add((node, id))
      }
      :heard(answer, peer, true) => {
        id = answer.id()
        expect peer != node and ever_saved.has((peer, id)) and holding.swap_remove((node, id))
        expect seen.has(id) or holding.any(((_, held)) => held == id)
      }
      :crashed(_) => down.add(node)
      :restarted => down.swap_remove(node)
      else => {}
    }
  })

  expect seen.sorted() == cave.messages.map(message => message.id) and holding.is_empty()
}
