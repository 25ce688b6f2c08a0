// Runs a plan, by having each node follow the rules as time passes.
//
// The claims on `Simulation` account for each of the plan's messages and each receipt, and every
// method has to keep them.
import random { Rng }
import ./admission
import ./agenda { Agenda }
import ./authors { Authors }
import ./custody { Delivery, Slots }
import ./events { Action, Event }
import ./forwarding { Choice }
import ./message { Message, MessageId, NodeId, Seconds }
import ./network { Network, Reaction, Ticket }
import ./peers { Peers, Request }
import ./plan { Plan }
import ./queues { precedence }
import ./radio { Fate, Radio }
import ./receipts
import ./resizes { Resize, Resizes }
import ./routes { Routes }
import ./swaps { Pledge }
import ./timetable { Timetable }

// All that there is to a node, apart from its store.
type Station {
  peers: Peers = Peers.new(),
  next_turn: Seconds? = none,
  booked_turns: Set<Seconds> = Set(),  // those on the agenda, even if they've been replaced
  down_until: Seconds? = none,
}

pub type Simulation {
  pub readonly plan: Plan,
  pub readonly routes: Routes,
  pub readonly network: Network,
  pub readonly authors: Authors,
  // those written, by their alarms' numbers
  pub readonly receipts: Map<MessageId, Message> = Map(),
  pub readonly radio: Radio,
  pub readonly now: Seconds = 0,
  next_offers: Seconds = 0,  // the first second in which a message saved now could be offered
  stations: List<Station>,
  crash_rng: Rng,
  pub readonly crash_count: Int = 0,
  resizes: Resizes,
  agenda: Agenda,
  latest_events: List<Event> = [],
}
  // Each of the plan's messages is in just one state: still to be written, with its author, or
  // saved. So is each receipt, and no other message. `Network` answers for those that are saved.
  claim every message: Message {
    @agenda.writes_of(message) + @authors.copies_of(message) + @network.posted.count_of(message)
      == @plan.messages.count_of(message) + if @is_receipt(message) { 1 } else { 0 }
  }
  // Each alarm that has been seen has its one receipt.
  claim every store in @network.stores {
    every id, _ in store.inbox {
      if @plan.alarms.has(id) { @receipts.has(id) }
    }
  }
  // Nothing else has a receipt.
  claim every alarm, receipt in @receipts {
    @plan.alarms.get(alarm) == receipt.id
      and @network.stores.get(receipt.sender) is some(store)
      and store.inbox.get(alarm) is some(delivery)
      and receipts.answers(receipt, delivery)
  }
  claim @plan.is_valid()
  claim @network.stores.size == @authors.node_count() == @routes.node_count() == @plan.nodes.size
  // Each store has the reserve that the organizer gave it. It has the size that it was declared
  // with, unless its target is from one of its own resizes.
  claim every node, store in @network.stores {
    @plan.nodes.get(node) is some(given)
      and given.reserve == store.reserve
      and (given.slots == store.slots == store.target
        or any resize in @plan.resizes { resize.node == node and resize.slots == store.target })
  }
  claim every resize: Resize { @resizes.in_order.has(resize) == @plan.resizes.has(resize) }
  claim every method {
    identical(@plan, old @plan) and identical(@routes, old @routes)
  }
  // What a recipient has been shown stays in its inbox, unchanged.
  claim every method { @network.keeps_inboxes_of(old @network) }
  // A node only gives up a copy when a transmission arrives.
  claim every method { Network.arrive called or @network.keeps_all_of(old @network) }
  // A node that's down remembers nothing of its peers, and learns nothing until it restarts.
  claim every station in @stations {
    if station.down_until is not none { station.peers.is_blank() }
  }

pub spec fn Simulation.is_receipt(self, message: Message) -> Bool {
  any _, receipt in @receipts { receipt == message }
}

pub spec fn Simulation.is_mail(self, message: Message) -> Bool {
  @plan.messages.has(message) or @is_receipt(message)
}

// The plan's messages, and the receipts that have been written, in order of their numbers.
pub fn Simulation.mail(self) -> List<Message> {
  claim every message: Message { result.has(message) == @is_mail(message) }
  claim result.size == @plan.messages.size + @receipts.size

  @plan.messages + @receipts.values().sorted_by(receipt => receipt.id)
}

// No message or receipt is lost or altered. At any point of a run, each is still to be written, or
// else is with its author, in a store or in its recipient's inbox, just as it was written.
pub proof fn no_message_is_lost(simulation: Simulation, message: Message) {
  require simulation.is_mail(message)

  spec stores = simulation.network.stores
  claim simulation.agenda.writes_of(message) > 0
    or simulation.authors.copies_of(message) > 0
    or (any store in stores { store.held.get(message.id)?.message == message })
    or stores[message.recipient].inbox.get(message.id)?.message == message

  no_copy_is_altered(simulation, message)
}

// Whatever is kept or shown under a message's number is that message: its sender, recipient, time,
// urgency and text. Only its recipient is shown it, and its author no longer has it.
pub proof fn no_copy_is_altered(simulation: Simulation, message: Message) {
  require simulation.is_mail(message)
  claim every node, store in simulation.network.stores {
    (if store.held.get(message.id) is some(custody) { custody.message == message })
      and (if store.inbox.get(message.id) is some(delivery) {
        delivery.message == message and node == message.recipient
      })
      and if store.has(message.id) { simulation.authors.copies_of(message) == 0 }
  }

  prove every other in simulation.network.posted {
    if other.id == message.id { other == message }
  } by {
    numbers_differ(simulation, message, other)
  }
}

proof fn numbers_differ(simulation: Simulation, a: Message, b: Message) {
  require simulation.is_mail(a) and simulation.is_mail(b)
  claim if a.id == b.id { a == b }
}

// Whatever has a receipt's number in an inbox is that receipt, so its party has written it.
pub proof fn no_receipt_is_made_up(simulation: Simulation, alarm: MessageId, node: NodeId) {
  require simulation.plan.alarms.has(alarm) and node < simulation.network.stores.size

  spec inbox = simulation.network.stores[node].inbox
  claim if inbox.has(simulation.plan.alarms[alarm]) { simulation.receipts.has(alarm) }

  if inbox.get(simulation.plan.alarms[alarm]) is some(delivery) {
    prove simulation.network.posted.has(delivery.message)
    prove simulation.is_receipt(delivery.message)
  }
}

// The same plan and seed always give the same run.
pub fn Simulation.new(plan: Plan, seed: Int) -> Simulation {
  proved require plan.is_valid()
  claim identical(result.plan, plan)

  timetable = Timetable.new(plan.nodes.size, plan.contacts)
  Simulation {
    plan,
    routes: Routes.new(plan.nodes.map(node => node.kind), timetable),
    network: Network.new(plan.nodes.map(node => node.slots), plan.nodes.map(node => node.reserve)),
    authors: Authors.new(plan.nodes.size),
    radio: Radio.new(plan.faults, random.stream(seed, 0)),
    stations: plan.nodes.map(_ => Station {}),
    crash_rng: random.stream(seed, 1),
    resizes: Resizes.new(plan.resizes),
    agenda: first_agenda(plan),
  }
}

fn first_agenda(plan: Plan) -> Agenda {
  // Each of the plan's messages is to be written, and no others are.
  claim every message: Message { result.writes_of(message) == plan.messages.count_of(message) }

  var agenda = Agenda.new()
  for outage in plan.outages { agenda.add(outage.start, :crash(outage.node, outage.length)) }
  for resize in plan.resizes { agenda.add(resize.time, :resize(resize)) }

  // Of the messages that are written in one second, the urgent ones get the first slots.
  in_order = plan.messages.sorted_by(precedence)
  for at, next in in_order {
    invariant every message: Message {
      agenda.writes_of(message) == in_order[..at].count_of(message)
    }

    agenda.add(next.written, :write(next))
  }

  agenda
}

// Whether all the messages that are still to be written belong to a later second.
pub spec fn Simulation.is_up_to_date(self) -> Bool {
  every message: Message {
    if @agenda.writes_of(message) > 0 { message.written > @now }
  }
}

// Runs to the end of the second `until`, or if that's none, until nothing more can happen.
pub fn Simulation.run<E>(edit self, until: Seconds?, observe: fn(Event) fails E) {
  // When it stops, each message whose time has come has been written.
  claim if succeeds { @is_up_to_date() }

  // These four have the claims on when a node may act, so nothing may go round them.
  claim never uses Network.post except [Simulation.post_unsaved]
  claim never uses Network.offer except [Simulation.send_offers]
  claim never uses Network.arrive except [Simulation.take_in]
  claim never uses Network.resize except [Simulation.take_up_resize]

  while @agenda.next_time() is some(time) and time <= (until else time) {
    _ = @step()
    for event in @latest_events { observe(event) }
  }

  @now = until else @now
}

// Does the next thing that's due. Returns false if there's nothing left.
fn Simulation.step(edit self) -> Bool {
  due = @agenda.take_next() else return false

  // A message goes straight from the agenda to its author, so that it's always accounted for.
  if due.task is :write(message) { @authors.add(message) }
  @now = due.time
  @next_offers = due.next_offers()
  @latest_events.clear()
  match due.task {
    :crash(node, downtime) => @crash(node, downtime)
    :restart(node) => @restart(node)
    :resize(resize) => @resize(resize)
    :write(message) => @notice(message)
    :turn(node) => @take_turn(node)
    :arrive(ticket) => @arrive(ticket)
  }

  true
}

pub fn Simulation.is_down(self, node: NodeId) -> Bool { @stations[node].down_until is not none }

fn Simulation.record(edit self, node: NodeId, action: Action) {
  @latest_events.push(Event { time: @now, node, action })
}

// A crash leaves the store as it is, and wipes the rest of the node's memory.
fn Simulation.crash(edit self, node: NodeId, downtime: Seconds) {
  claim identical(@network, old @network) and identical(@authors, old @authors)
  claim @is_down(node) and identical(@stations[node].peers, Peers.new())

  @crash_count += 1
  edit station = @stations[node]
  station.peers = Peers.new()
  until = max(station.down_until else @now, @now + downtime)
  station.down_until = until
  @record(node, :crashed(until))
  @agenda.add(until, :restart(node))
}

fn Simulation.restart(edit self, node: NodeId) {
  if @stations[node].down_until != @now { return }  // Another crash overlaps this one.
  @stations[node].down_until = none
  @record(node, :restarted)
  @take_up_resize(node)
  @post_unsaved(node)
  @schedule_turn(node, @now)
}

// Tells a node of a resize that has just come due, unless a later line replaces it.
fn Simulation.resize(edit self, resize: Resize) {
  node = resize.node
  if @is_down(node) or @resizes.latest(node, @now) != resize { return }

  (slots, held_count) = (@network.stores[node].slots, @network.stores[node].held.size)
  @take_up_resize(node)
  spec resized = @network
  if resize.slots > slots { @post_unsaved(node) }
  proof network.keeping_is_transitive(old @network, resized, @network)
  if @network.stores[node].held.size > held_count { @schedule_turn(node, @now) }
}

fn Simulation.take_up_resize(edit self, node: NodeId) {
  proved require not @is_down(node)

  // A store is only told to change size by one of its own resizes, whose time has come.
  claim before Network.resize(_, resized, target) {
    any resize in (old @plan).resizes {
      resize.is_due(resized, old @now) and resize.slots == target
    }
  }

  // Afterwards it's aiming for the size that counts now.
  claim if @resizes.latest(node, @now) is some(due) { @network.stores[node].target == due.slots }

  due = @resizes.latest(node, @now) else return
  if due.slots == @network.stores[node].target { return }
  slots = @network.stores[node].slots
  @network.resize(node, due.slots)
  @record_any_new_size(node, slots)
}

fn Simulation.record_any_new_size(edit self, node: NodeId, earlier: Slots) {
  slots = @network.stores[node].slots
  if slots != earlier { @record(node, :resized(slots)) }
}

// Tells a node of a message that has just been written there.
fn Simulation.notice(edit self, message: Message) {
  @record(message.sender, :wrote(message.id))
  if @is_down(message.sender) { return }
  @post_unsaved(message.sender)
  @schedule_turn(message.sender, @now)
}

// Has a node save its authors' messages, the most pressing first, until one has to wait.
fn Simulation.post_unsaved(edit self, node: NodeId) {
  proved require not @is_down(node)
  claim @network.keeps_all_of(old @network)

  // A message that has missed every route only gets an ordinary slot, and leaves another free.
  claim before Network.post(network, posted, way, may_use_reserve) {
    admission.has_route(old @routes, posted, old @next_offers)
      or (network.stores[posted.sender].room(way) > 1
        and network.stores[posted.sender].pool_for(way, posted.is_urgent and may_use_reserve)
          == :ordinary)
  }

  while @authors.next_at(node) is some(message) {
    heading = @routes.order(@now).first_heading(node)
    match admission.decide(@network.stores[node], @routes, message, heading, @next_offers) {
      :save(pool) => {
        id = message.id
        _ = @network.post(message, heading, may_use_reserve: pool is :reserve)
        @authors.hand_over_next(node)
        @record(node, :posted(id))
      }
      :wait => return
      :turn_away => @authors.turn_away_next(node)
    }
  }
}

fn Simulation.schedule_turn(edit self, node: NodeId, time: Seconds) {
  if @network.stores[node].held.is_empty() and @network.stores[node].pledge is none { return }
  if @stations[node].next_turn is some(planned) and planned <= time { return }
  @stations[node].next_turn = time
  if @stations[node].booked_turns.add(time) { @agenda.add(time, :turn(node)) }
}

fn Simulation.take_turn(edit self, node: NodeId) {
  claim if (old self).is_down(node) { Network.offer never called and Network.query never called }

  @stations[node].booked_turns.swap_remove(@now)
  if @stations[node].next_turn != @now { return }  // This turn was replaced by an earlier one.
  @stations[node].next_turn = none
  if @is_down(node) { return }

  slots = @network.stores[node].slots
  if @network.lapse(node, @now) {
    @record_any_new_size(node, slots)
    spec lapsed = @network
    @post_unsaved(node)
    proof network.keeping_is_transitive(old @network, lapsed, @network)
  }

  spec ready = @network
  offers = @send_offers(node)
  proof network.keeping_is_transitive(old @network, ready, @network)
  @ask_about_pledge(node, offers)
}

fn Simulation.send_offers(edit self, node: NodeId) -> List<Choice> {
  proved require not @is_down(node)
  claim @network.keeps_all_of(old @network)

  // Each offer is one that the rules for forwarding allow.
  claim before Network.offer(network, from, peer, id, heading, bypass) {
    forwarding.may_offer(
      (old @stations)[node].peers,
      network.stores[from],
      old @routes,
      Choice { peer, id, heading, bypass },
      old @now,
    )
  }

  turn = forwarding.choose(edit @stations[node].peers, @network.stores[node], @routes, @now)
  if turn.pledge is some(pledge) { @network.make_pledge(pledge) }
  prove every choice in turn.choices {
    forwarding.may_offer((old @stations)[node].peers, @network.stores[node], @routes, choice, @now)
  }

  for choice in turn.choices {
    ticket = @network.offer(node, choice.peer, choice.id, choice.heading, choice.bypass)
    @record(node, :offered(choice.id, choice.peer, @transmit(ticket)))
  }

  for id in turn.in_the_way {
    invariant @network.keeps_all_of(old @network)

    @network.turn_up(node, id)
  }

  if turn.next is some(time) { @schedule_turn(node, time) }
  turn.choices
}

// A node asks its lender in every second of their contacts. An offer saves it a query.
fn Simulation.ask_about_pledge(edit self, node: NodeId, offers: [Choice]) {
  Pledge { lender, until, .. } = @network.stores[node].pledge else return
  chance = @routes.timetable.next_open(node, lender, @now) else until
  if chance == @now and not offers.any(offer => offer.peer == lender) {
    ticket = @network.query(node)
    @record(node, :queried(lender, @transmit(ticket)))
  }

  @schedule_turn(node, min(max(chance, @now + 1), until))
}

// What has been delayed still arrives after its contact has ended, though no reply can then be
// sent.
fn Simulation.transmit(edit self, ticket: Ticket) -> Fate {
  (from, to) = (@network.air[ticket].from, @network.air[ticket].to)
  fate = @radio.carry(@routes.timetable, from, to, @now)
  match fate {
    :out_of_contact | :lost => @network.lose(ticket)
    :carried(delay, repeat_after) => {
      @agenda.add(@now + delay, :arrive(ticket))
      if repeat_after is some(wait) {
        @agenda.add(@now + delay + wait, :arrive(@network.repeat(ticket)))
      }
    }
  }

  fate
}

// A node that crashes here does so either before it saves anything, or between saving and replying.
fn Simulation.arrive(edit self, ticket: Ticket) {
  node = @network.air[ticket].to
  if @is_down(node) {
    @miss(ticket)
    return
  }

  downtime = @plan.faults.crashes.draw(edit @crash_rng) else {
    @receive(ticket)
    return
  }

  is_saved_first = @crash_rng.chance(0.5)
  if not is_saved_first {
    @miss(ticket)
  } else if @take_in(ticket).reaction is :answered(_, reply) | :replied(reply) {
    @network.lose(reply)
  }

  @crash(node, downtime)
}

fn Simulation.miss(edit self, ticket: Ticket) {
  @record(@network.air[ticket].to, :missed(@network.air[ticket].from))
  @network.lose(ticket)
}

fn Simulation.receive(edit self, ticket: Ticket) {
  proved require not @is_down(@network.air[ticket].to)

  (peer, node) = (@network.air[ticket].from, @network.air[ticket].to)
  if @stations[node].peers.at(peer).was_silent(@network.stores[node].patience.at(peer), @now) {
    @network.double_patience(node, peer)
  }

  request = if @network.air[ticket].frame is :offer(offer) { Request.of(offer) } else { Request {} }
  Intake { reaction, receipt } = @take_in(ticket)
  if receipt is not none { @post_unsaved(node) }
  match reaction {
    :answered(answer, reply) => {
      @stations[node].peers.edit_at(peer).note_answer_sent(answer, @now, request)
      @record(node, :answered(answer, peer, @transmit(reply)))
    }
    :heard(answer, _) => {
      has_reserve = @plan.nodes[peer].reserve > 0
      @stations[node].peers.edit_at(peer).note_answer_heard(answer, @now, has_reserve)
      @post_unsaved(node)
    }
    :replied(reply) => {
      @stations[node].peers.edit_at(peer).note_heard(@now)
      @record(node, :replied(peer, @transmit(reply)))
    }
    :heard_reply(_) => {
      @stations[node].peers.edit_at(peer).note_heard(@now)
      @post_unsaved(node)
    }
  }

  @schedule_turn(node, @now + 1)
}

// What a node did with a transmission, and the number of any receipt that was written for it.
data Intake { reaction: Reaction, receipt: MessageId? }

// All that has to last of a transmission's arrival, done in one step. So a receipt is with its
// author as soon as the alarm is in the inbox, and no crash can come between.
fn Simulation.take_in(edit self, ticket: Ticket) -> Intake {
  proved require not @is_down(@network.air[ticket].to)

  (peer, node) = (@network.air[ticket].from, @network.air[ticket].to)
  is_known =
    @network.air[ticket].frame is :offer(offer) and @network.stores[node].has(offer.message.id)
  slots = @network.stores[node].slots
  reaction = @network.arrive(ticket, @now, @stations[node].peers.at(peer).in_return())
  receipt = if reaction is :answered(:delivered(id), _) {
    write_any_receipt(@plan, @network.stores[node].inbox[id], edit @receipts, edit @authors)
  } else {
    none
  }

  @record(node, Action.of(reaction, peer, is_known))
  if receipt is some(number) { @record(node, :wrote(number)) }
  @record_any_new_size(node, slots)
  Intake { reaction, receipt }
}

// Has a party answer what it has been shown, if that's an alarm with no receipt yet. Returns the
// new receipt's number.
fn write_any_receipt(
  plan: Plan,
  shown: Delivery,
  edit written: Map<MessageId, Message>,
  edit authors: Authors,
) -> MessageId? {
  number = try plan.alarms.get(shown.message.id)
  if written.has(shown.message.id) { return none }
  receipt = receipts.write(number, shown)
  authors.add(receipt)
  written[shown.message.id] = receipt
  number
}
