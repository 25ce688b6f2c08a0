// How tests run a plan, and what they ask of a run.
import ./events { Action, Event }
import ./forwarding
import ./message { Message, MessageId, NodeId, Seconds }
import ./plan { Plan }
import ./routes { Route }
import ./simulation { Simulation }

pub const minute = 60
pub const hour = 60 * minute
pub const day = 24 * hour

pub const chain = "surface top slots 4\nrelay sump slots 4\nparty deep slots 4\n"

pub fn run_quietly(edit simulation: Simulation, until: Seconds? = none) {
  simulation.run(until, _ => {})
}

// Runs a plan to the end of the second `until`, or if that's none, until nothing more can happen.
pub fn run_plan(cave: Plan, until: Seconds? = none, seed: Int = 1) -> Simulation {
  var simulation = Simulation.new(cave, seed)
  run_quietly(edit simulation, until)
  simulation
}

pub fn run_text(text: Str, until: Seconds? = none, seed: Int = 1) -> Simulation {
  run_plan(plan.parse(text), until, seed)
}

const old_bugs = embed "old_bugs/"

// Runs a plan that once showed a bug, for a day. The seed is the luck that it showed it with.
pub fn replay(name: Str, seed: Int = 1) -> Simulation {
  (_, text) = old_bugs.first_where(file => file.0 == name) else panic("there's no such plan")
  run_plan(plan.parse(text), until: day, seed)
}

pub fn events_of(cave: Plan, seed: Int = 1) -> List<Event> {
  var simulation = Simulation.new(cave, seed), events = List<Event>()
  simulation.run(none, event => events.push(event))
  events
}

// What happens in one second of a run, and at which nodes.
pub fn actions_at(time: Seconds, text: Str) -> List<(NodeId, Action)> {
  events_of(plan.parse(text)).filter(it => it.time == time).map(it => (it.node, it.action))
}

// When a message is first offered to this node.
pub fn first_offer_to(node: NodeId, text: Str) -> Seconds? {
  events = events_of(plan.parse(text))
  events.first_where(it => it.action is :offered(_, peer, _) and peer == node)?.time
}

// When each message that has arrived did so, in order of their ids.
pub fn arrivals(simulation: Simulation) -> List<(MessageId, Seconds)> {
  simulation.network.stores
    .flat_map(store => store.inbox.map((id, delivery) => (id, delivery.arrived)))
    .sorted()
}

pub fn is_all_delivered(simulation: Simulation) -> Bool {
  arrivals(simulation).size == simulation.plan.messages.size + simulation.plan.alarms.size
    and simulation.network.stores.all(store => store.held.is_empty())
}

pub fn has_intact(simulation: Simulation, message: Message) -> Bool {
  simulation.network.stores[message.recipient].inbox.get(message.id)?.message == message
    or simulation.network.stores.any(store => store.held.get(message.id)?.message == message)
    or simulation.authors.all_at(message.sender).has(message)
}

// The best route of each message that's held, with the node that holds it.
pub fn held_routes(simulation: Simulation) -> List<(NodeId, Route?)> {
  simulation.network.stores.flat_map(store => store.held.map((_, custody) => {
    (store.owner, simulation.routes.best(forwarding.trip_of(store.owner, custody), simulation.now))
  }))
}

// src/jams.stet proves that mail can't jam unless some of it has to turn back up.
pub fn expect_no_turn_needed(simulation: Simulation, may_lack_route: Bool = false) {
  for (_, route) in held_routes(simulation) {
    expect route?.turnarounds == 0 or (may_lack_route and route is none)
  }
}

// How many offers each node has made to each peer since it last heard from it, by the log alone.
pub data Unanswered { counts: Map<(NodeId, NodeId), Int> = Map(), longest_run: Int = 0 }

pub fn Unanswered.add(edit self, event: Event) {
  match event.action {
    :offered(_, peer, _) => {
      @counts.increment((event.node, peer))
      @longest_run = max(@longest_run, @counts[(event.node, peer)])
    }
    :considered(_, peer, _) | :heard(_, peer, _) | :heard_query(peer) | :heard_reply(peer, _) => {
      @counts.swap_remove((event.node, peer))
    }
    else => {}
  }
}

// The nodes that are waiting to hear from a peer.
pub fn Unanswered.nodes(self) -> List<NodeId> { @counts.keys().map(((node, _)) => node) }
