// Every node's store, and the transmissions that are in the air between them.
//
// This module has no clock, routes or luck. Its caller may make any node offer any message to any
// other, and may lose, repeat or deliver any transmission in any order. A crash or a contact that's
// cut short only loses transmissions. So the claims here hold whatever the simulation does.
import ./bypass { Bypass }
import ./custody { Answer, Heading, Offer, Slots, Store }
import ./message { Message, MessageId, NodeId, Seconds }
import ./swaps { Pledge }

// A node that has made a pledge asks after it with each offer, or else with a query.
pub type Frame =
  | offer(Offer)
  | answer(Answer, released: Pledge?)
  | query(Pledge)
  | reply(released: Pledge?)

pub data Transmission { from: NodeId, to: NodeId, frame: Frame }

// Names a transmission while it's in the air.
pub type Ticket = Size

// What a node did with a transmission.
pub type Reaction =
  | answered(answer: Answer, reply: Ticket)
  | heard(answer: Answer, is_copy_dropped: Bool)
  | replied(reply: Ticket)
  | heard_reply(is_pledge_released: Bool)

// Whether some node has the message in its inbox, or holds it with at least this hop number.
pub spec fn is_kept(stores: [Store], id: MessageId, hop: Size) -> Bool {
  any store in stores { store.covers(id, hop) }
}

spec fn is_delivered(stores: [Store], id: MessageId) -> Bool {
  any store in stores { store.inbox.has(id) }
}

// Whether what an acknowledgment says is still so of the network as a whole.
spec fn is_backed(stores: [Store], frame: Frame) -> Bool {
  match frame {
    :answer(:saved(id, hop), _) => is_kept(stores, id, hop)
    :answer(:delivered(id), _) => is_delivered(stores, id)
    :answer(:no_room(_), _) | :offer(_) | :query(_) | :reply(_) => true
  }
}

// Whether a node has itself saved what it acknowledges, and only declined for lack of room. A new
// copy has to have the offer's heading, or it could climb again after it had gone down.
spec fn is_true_answer(answer: Answer, offer: Offer, before: Store, after: Store) -> Bool {
  answer.id() == offer.message.id and match answer {
    :saved(id, _) => {
      after.held.get(id) is some(custody)
        and (before.held.has(id) or custody.heading == offer.heading)
    }
    :delivered(id) => after.inbox.has(id)
    :no_room(_) => {
      before.pool_for(offer.heading, offer.message.is_urgent) is none
        and offer.message.recipient != before.owner
    }
  }
}

spec fn is_genuine(posted: [Message], frame: Frame) -> Bool {
  if frame is :offer(offer) { posted.has(offer.message) }
}

// Whether the borrower has the pledged slot empty, or has it filled by the message that it was
// pledged for or by this other one. That's no longer asked once their link has closed.
pub spec fn is_honored(stores: [Store], pledge: Pledge, other: MessageId) -> Bool {
  stores.get(pledge.borrower) is some(borrower)
    and (pledge.until <= borrower.lapsed_at
      or (borrower.pledge == pledge
        and (borrower.in_pledged_slot == pledge.id or borrower.in_pledged_slot == other)))
}

// Whether a pledge still stands, or else can't be lent against.
spec fn is_good(stores: [Store], to: NodeId, pledge: Pledge) -> Bool {
  to == pledge.lender
    and (is_honored(stores, pledge, pledge.id)
      or (stores.get(to) is some(lender) and lender.has_seen(pledge)))
}

// Whether no new loan can be made against this pledge, and nothing but that message is owed for it.
spec fn owes_at_most(stores: [Store], given: Pledge?, id: MessageId?) -> Bool {
  if given is some(pledge) {
    stores.get(pledge.lender) is some(lender)
      and lender.has_seen(pledge)
      and if lender.loan is some(loan) and loan.pledge == pledge { loan.owed == id }
  }
}

// Whether what a transmission says about pledges is still safe to act on.
spec fn is_sound(stores: [Store], transmission: Transmission) -> Bool {
  match transmission.frame {
    :offer(offer) => {
      owes_at_most(stores, offer.repays, offer.message.id)
        and if offer.pledge is some(pledge) { is_good(stores, transmission.to, pledge) }
    }
    :query(pledge) => is_good(stores, transmission.to, pledge)
    :answer(_, released) | :reply(released) => owes_at_most(stores, released, none)
  }
}

spec fn pledge_in(frame: Frame) -> Pledge? {
  match frame {
    :offer(offer) => offer.pledge
    :query(pledge) => pledge
    :answer(_, _) | :reply(_) => none
  }
}

spec fn release_in(frame: Frame) -> Pledge? {
  if frame is :answer(_, released) | :reply(released) { released } else { none }
}

pub type Network {
  pub readonly stores: List<Store>,
  pub readonly air: Map<Ticket, Transmission> = Map(),
  next_ticket: Ticket = 0,
  // Every message that a node has taken from its author, as it was then. Only proofs keep this.
  pub readonly posted: ProofOnly<List<Message>> = proof_only([]),
}
  claim every node, store in @stores { store.owner == node }
  // However late an acknowledgment arrives, it's safe to believe.
  claim every _, transmission in @air { is_backed(@stores, transmission.frame) }
  // For as long as a slot is lent, the borrower keeps one for the message that's owed.
  claim every store in @stores {
    if store.loan is some(loan) {
      loan.pledge.lender == store.owner
        and store.has_seen(loan.pledge)
        and is_honored(@stores, loan.pledge, loan.owed)
    }
  }
  claim every store in @stores {
    if store.pledge is some(pledge) { is_good(@stores, pledge.lender, pledge) }
  }
  claim every _, transmission in @air { is_sound(@stores, transmission) }
  // No message is altered or made up: each copy, wherever it is, is one that an author handed in.
  claim every store in @stores { store.has_only(@posted) }
  claim every _, transmission in @air { is_genuine(@posted, transmission.frame) }
  claim every method except [post] { @posted == old @posted }
  // Each of those is still in a store or an inbox.
  claim every message in @posted { is_kept(@stores, message.id, 0) }
  // No message is lost: one that some node had is still in a store or an inbox.
  claim every method {
    every id: MessageId {
      if is_kept(old @stores, id, 0) { is_kept(@stores, id, 0) }
    }
  }
  // What a recipient has been shown stays in its inbox, unchanged.
  claim every method { @keeps_inboxes_of(old self) }
  // A node only gives up a copy when a transmission arrives.
  claim every method except [arrive] { @keeps_all_of(old self) }
  // Unless it's told to, a store only changes size to finish shrinking.
  claim every method except [resize] {
    every node, store in old @stores {
      @stores.get(node) is some(now)
        and store.target == now.target <= now.slots <= store.slots
        and now.reserve == store.reserve
    }
  }

pub spec fn Network.keeps_inboxes_of(self, earlier: Network) -> Bool {
  @stores.size == earlier.stores.size and every node, store in earlier.stores {
    every id, delivery in store.inbox { @stores[node].inbox.get(id) == delivery }
  }
}

pub spec fn Network.keeps_all_of(self, earlier: Network) -> Bool {
  @stores.size == earlier.stores.size
    and every node, store in earlier.stores { @stores[node].keeps_all_of(store) }
}

// What's kept through two changes in a row is kept through both.
pub proof fn keeping_is_transitive(first: Network, second: Network, third: Network) {
  require second.keeps_all_of(first) and third.keeps_all_of(second)
  claim third.keeps_all_of(first)
}

// Makes a network with one node for each item of `slots` and `reserves`.
pub fn Network.new(slots: [Slots], reserves: [Size]) -> Network {
  require reserves.size == slots.size
  claim result.posted.is_empty() and result.stores.size == slots.size
  claim every node, store in result.stores {
    store.slots == slots[node] and store.reserve == reserves[node]
  }

  Network {
    stores: List.filled_by(slots.size, node => Store.new(node, slots[node], reserves[node])),
  }
}

// Gives a new message to its sender's node. Returns false if that has no room for it.
pub fn Network.post(
  edit self,
  message: Message,
  heading: Heading,
  may_use_reserve: Bool = true,
) -> Bool {
  claim result
    == ((old @stores)[message.sender].pool_for(heading, message.is_urgent and may_use_reserve)
      is not none)
  claim if result { is_kept(@stores, message.id, 0) }
  claim @posted == if result { old @posted + [message] } else { old @posted }

  is_saved = @stores[message.sender].post(message, heading, may_use_reserve)
  @posted = proof_only(if is_saved { @posted + [message] } else { @posted })
  is_saved
}

// Transmits an offer of a message that `from` holds.
pub fn Network.offer(
  edit self,
  from: NodeId,
  to: NodeId,
  id: MessageId,
  heading: Heading,
  bypass: Bypass = Bypass {},
) -> Ticket {
  // The offer goes to that node, and asks for a slot with that heading.
  claim @air.get(result) is some(sent)
    and sent.from == from
    and sent.to == to
    and sent.frame is :offer(offered)
    and offered.message.id == id
    and offered.heading == heading
    and offered.bypass == bypass

  offer = @stores[from].offer(to, id, heading, bypass)
  @transmit(Transmission { from, to, frame: :offer(offer) })
}

pub fn Network.make_pledge(edit self, pledge: Pledge) {
  @stores[pledge.borrower].make_pledge(pledge)
}

// Transmits a node's query of whether its pledge is still needed.
pub fn Network.query(edit self, from: NodeId) -> Ticket {
  pledge = @stores[from].pledge else panic("it has made no pledge")
  @transmit(Transmission { from, to: pledge.lender, frame: :query(pledge) })
}

pub fn Network.lapse(edit self, node: NodeId, now: Seconds) -> Bool { @stores[node].lapse(now) }

// Has a node count a message that it holds as going up, if it can.
pub fn Network.turn_up(edit self, node: NodeId, id: MessageId) { @stores[node].turn_up(id) }

pub fn Network.resize(edit self, node: NodeId, slots: Slots) {
  claim @stores[node].target == slots and @stores[node].reserve == (old @stores)[node].reserve
  claim every other, store in old @stores { other == node or identical(@stores[other], store) }

  @stores[node].resize(slots)
}

pub fn Network.double_patience(edit self, node: NodeId, peer: NodeId) {
  @stores[node].double_patience(peer)
}

// Puts a second copy of a transmission in the air.
pub fn Network.repeat(edit self, ticket: Ticket) -> Ticket { @transmit(@air[ticket]) }

pub fn Network.lose(edit self, ticket: Ticket) { @air.swap_remove(ticket) }

// Has a transmission reach its node, which saves what it has to and only then replies.
pub fn Network.arrive(
  edit self,
  ticket: Ticket,
  now: Seconds,
  in_return: MessageId? = none,
) -> Reaction {
  // A node only drops a message on hearing that it has been saved or delivered.
  claim every node, store in old @stores {
    every id, _ in store.held {
      if not @stores[node].held.has(id) {
        (old @air).get(ticket) is some(heard)
          and heard.to == node
          and heard.frame is :answer(answer, _)
          and answer.id() == id
          and answer is not :no_room(_)
      }
    }
  }

  // An offer is answered by the node that it reached, and truly.
  claim if (old @air).get(ticket) is some(heard) and heard.frame is :offer(offer) {
    result is :answered(answer, reply)
      and @air.get(reply) is some(sent)
      and (sent.from, sent.to) == (heard.to, heard.from)
      and sent.frame is :answer(given, _)
      and given == answer
      and is_true_answer(answer, offer, (old @stores)[heard.to], @stores[heard.to])
  }

  // A node that's asked about a pledge releases it, unless it has lent a slot against it.
  claim if (old @air).get(ticket) is some(heard) and pledge_in(heard.frame) is some(pledge) {
    result is :answered(_, reply) | :replied(reply)
      and @air.get(reply) is some(sent)
      and (release_in(sent.frame) == pledge) == (@stores[heard.to].loan?.pledge != pledge)
  }

  // The pledge ends when that's heard.
  claim if (old @air).get(ticket) is some(heard) and release_in(heard.frame) is some(pledge) {
    @stores[heard.to].pledge != pledge
  }

  Transmission { from, to, frame } = @air.swap_remove(ticket) else panic("it isn't in the air")
  match frame {
    :offer(offer) => {
      is_new_pledge = offer.pledge is some(pledge) and @stores[to].note_pledge(pledge)
      answer = @stores[to].consider(offer, now, if is_new_pledge { in_return } else { none })
      reply = Frame.answer(answer, @stores[to].release_of(offer.pledge))
      :answered(answer, @transmit(Transmission { from: to, to: from, frame: reply }))
    }
    :answer(answer, released) => {
      @stores[to].release(released)
      :heard(answer, @stores[to].hear(answer))
    }
    :query(pledge) => {
      _ = @stores[to].note_pledge(pledge)
      reply = Frame.reply(@stores[to].release_of(pledge))
      :replied(@transmit(Transmission { from: to, to: from, frame: reply }))
    }
    :reply(released) => {
      @stores[to].release(released)
      :heard_reply(released is not none)
    }
  }
}

fn Network.transmit(edit self, take transmission: Transmission) -> Ticket {
  proved require is_backed(@stores, transmission.frame) and is_genuine(@posted, transmission.frame)
  proved require is_sound(@stores, transmission)
  claim identical(@stores, old @stores)

  ticket = @next_ticket
  @next_ticket += 1
  @air[ticket] = transmission
  ticket
}
