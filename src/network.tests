// These tests play an adversary that ignores routes, and does what it likes with transmissions.
type Node = Int where 0 <= it <= 3
type Pick = Int where 0 <= it <= 7

type Move =
  | post(sender: Node, heading: Heading)
  | offer(from: Node, to: Node, held: Pick, heading: Heading)
  | arrive(Pick)
  | repeat(Pick)
  | lose(Pick)
  | resize(Node, Pick)

const recipient = 3

fn Network.pick_ticket(self, pick: Pick) -> Ticket? {
  if @air.is_empty() { none } else { @air.key_at(pick % @air.size) }
}

fn Network.play(edit self, move: Move, now: Seconds, edit posted: List<Message>) {
  match move {
    :post(sender, heading) => {
      message = Message { id: posted.size, sender, recipient, text: "number {posted.size}" }
      if sender != recipient and @post(message, heading) { posted.push(message) }
    }
    :offer(from, to, pick, heading) => {
      ids = @stores[from].held.keys()
      if from != to and not ids.is_empty() { _ = @offer(from, to, ids[pick % ids.size], heading) }
    }
    :arrive(pick) => if @pick_ticket(pick) is some(ticket) { _ = @arrive(ticket, now) }
    :repeat(pick) => if @pick_ticket(pick) is some(ticket) { _ = @repeat(ticket) }
    :lose(pick) => if @pick_ticket(pick) is some(ticket) { @lose(ticket) }
    :resize(node, pick) => @resize(node, 2 + pick % 3)
  }
}

fn Network.has_intact(self, message: Message) -> Bool {
  @stores[recipient].inbox.get(message.id)?.message == message
    or @stores.any(store => store.held.get(message.id)?.message == message)
}

test "whatever happens to transmissions, no message is lost or altered" (moves: List<Move>) {
  var network = Network.new([2, 2, 3, 2], [0; 4]), posted = List<Message>()
  network.play(:post(0, :up), 0, edit posted)
  for now, move in moves {
    network.play(move, now, edit posted)
    expect posted.all(message => network.has_intact(message))
  }
}

// Tries every order in which two nodes can offer one message to each other, and hear each other.
fn explore(network: Network, message: Message, moves_left: Int) {
  expect network.has_intact(message)
  if moves_left == 0 { return }

  for from in 0..2 {
    if not network.stores[from].held.has(message.id) { continue }
    var next = copy network
    _ = next.offer(from, 1 - from, message.id, :up)
    explore(next, message, moves_left - 1)
  }

  for ticket, _ in network.air {
    var next = copy network
    _ = next.arrive(ticket, 0)
    explore(next, message, moves_left - 1)
  }
}

test "two nodes that pass a message back and forth never both drop it" {
  var network = Network.new([2, 2, 2, 2], [0; 4])
  message = Message { id: 0, sender: 0, recipient }
  expect network.post(message, :up)
  explore(network, message, 8)
}

test "a repeated offer is acknowledged twice, and shown once" {
  var network = Network.new([2, 2], [0; 2])
  expect network.post(Message { id: 7, sender: 0, recipient: 1 }, :up)
  offer = network.offer(0, 1, 7, :up)
  echo = network.repeat(offer)

  :answered(:delivered(7), first) = network.arrive(offer, 1) else panic("it wasn't delivered")
  :answered(:delivered(7), second) = network.arrive(echo, 2) else panic("it wasn't acknowledged")
  expect network.stores[1].inbox.values().map(delivery => delivery.arrived) == [1]
  expect network.arrive(second, 3) == :heard(:delivered(7), true)
  expect network.arrive(first, 4) == :heard(:delivered(7), false)
}

// Delivers a transmission, and then its reply.
fn Network.exchange(edit self, ticket: Ticket) {
  :answered(_, reply) | :replied(reply) = @arrive(ticket, 0) else panic("it gets no reply")
  _ = @arrive(reply, 0)
}

const pledge = Pledge { borrower: 0, lender: 1, id: 0, made: 0, until: 99 }

// The first two nodes each have a message for the other, and the first has made a pledge.
fn head_on() -> Network {
  var network = Network.new([2, 2, 2, 2], [0; 4])
  for sender in 0..2 {
    expect network.post(Message { id: sender, sender, recipient }, :up)
  }

  network.make_pledge(pledge)
  network
}

test "a pledge that isn't taken up is released by its lender, and by nobody else" {
  var network = head_on()
  network.exchange(if each(false, true) { network.offer(0, 1, 0, :up) } else { network.query(0) })
  expect network.stores[0].pledge is none

  network = head_on()
  network.exchange(network.offer(0, 2, 0, :up))
  expect network.stores[0].is_keeping_slot()
}

test "a pledge that has been released can't be lent against when its offer arrives late" {
  var network = head_on()
  late = network.offer(0, 1, 0, :up)
  network.exchange(network.query(0))
  expect network.arrive(late, 0, in_return: 1) is :answered(:no_room(0), _)
}

// Has the two nodes finish any swap, with no help from the others.
fn Network.finish_swap(edit self) {
  for node in 0..2 {
    if @stores[node].half_of_swap(0) is some((peer, id)) { @exchange(@offer(node, peer, id, :up)) }
  }

  if @stores[0].pledge is not none { @exchange(@query(0)) }
}

// Tries every order in which a swap's transmissions can be sent and arrive, if they do. Meanwhile
// the borrower hands mail to a third node, and its author takes any slot that it can.
fn explore_swap(take network: Network, moves_left: Int) {
  _ = network.post(Message { id: 10 + moves_left, sender: 0, recipient }, :up)
  var finished = copy network
  finished.finish_swap()
  expect finished.stores.all(store => store.has_room(:down) and store.pledge is none)
  if moves_left == 0 { return }

  for ticket, _ in network.air {
    var next = copy network
    _ = next.arrive(ticket, 0, in_return: 1)
    explore_swap(next, moves_left - 1)
  }

  for (from, to) in [(0, 1), (1, 0), (0, recipient)] {
    for id, _ in network.stores[from].held {
      var next = copy network
      ticket = next.offer(from, to, id, :up)
      if to == recipient { next.exchange(ticket) }
      explore_swap(next, moves_left - 1)
    }
  }

  if network.stores[0].pledge is not none {
    _ = network.query(0)
    explore_swap(network, moves_left - 1)
  }
}

test "whatever has been lost or delayed, two nodes can finish a swap by themselves" {
  set_time_limit(120s)
  explore_swap(head_on(), 7)
}
