// A node's store, and the rules for taking and giving up custody.
//
// A store survives crashes, and each method here is one atomic write to it. An answer is only
// returned once the write is done, so a node can't acknowledge what it hasn't saved.
//
// "I have saved it" isn't enough for an acknowledgment to say. If A hands a message to B, and B
// hands it back while its first acknowledgment is still on the way, each would hear that the other
// has it. So every copy has a hop number. A node saves a copy with a higher number than the one it
// was offered, and gives up its copy only for a higher number than its own. The copy with the
// highest number is then never dropped until the message has been delivered.
import ./bypass { Bypass }
import ./message { Message, MessageId, NodeId, Seconds }
import ./patience { Patience }
import ./swaps { Loan, Pledge }

// Which of a node's slots a message counts against. That's normally the way that it was moving when
// it came: toward the surface, or away from it.
pub type Heading = up | down

// A store needs a slot for each heading.
pub type Slots = Size where it >= 2

// Each pool of slots works like a store of its own. The reserve is only for urgent mail.
pub type Pool = ordinary | reserve

// Whether a store of this size can have this reserve. One of 0 is no reserve.
pub fn can_reserve(slots: Slots, reserve: Size) -> Bool {
  reserve == 0 or 2 <= reserve <= slots - 2
}

pub data Custody {
  message: Message,
  hop: Size,
  heading: Heading,
  bypass: Bypass = Bypass {},
  pool: Pool = :ordinary,
}

pub data Delivery { message: Message, arrived: Seconds }

pub data Offer {
  message: Message,
  hop: Size,
  heading: Heading,
  bypass: Bypass = Bypass {},
  pledge: Pledge? = none,       // any that its sender has made to this peer
  repays: Pledge? = none,       // the peer's pledge, if this message is owed for it
  has_free_slot: Bool = false,  // whether its sender has an ordinary one, which it might lend
}

// A reply to an offer.
pub type Answer =
  | saved(id: MessageId, hop: Size)
  | delivered(id: MessageId)
  | no_room(id: MessageId)

pub fn Answer.id(self) -> MessageId {
  match self {
    :saved(id, _) | :delivered(id) | :no_room(id) => id
  }
}

pub type Store {
  pub readonly owner: NodeId,
  pub readonly slots: Slots,
  pub readonly target: Slots,  // how many it was last told to have, which may be fewer
  pub readonly reserve: Size,  // how many of its slots are for urgent mail
  pub readonly held: Map<MessageId, Custody> = Map(),
  reserved_count: Int = 0,  // how many of those are in the reserve
  pub readonly inbox: Map<MessageId, Delivery> = Map(),
  pub readonly patience: Patience = Patience.new(),  // Crashes mustn't reset this.
  pub readonly pledge: Pledge? = none,
  pub readonly in_pledged_slot: MessageId = 0,  // the latest message to have had that slot
  // The latest time at which one of its pledges lapsed. Only proofs keep this.
  pub readonly lapsed_at: ProofOnly<Seconds> = proof_only(0),
  pub readonly loan: Loan? = none,
  // when each peer made the latest that has come here
  latest_pledges: Map<NodeId, Seconds> = Map(),
}
  // A store never holds more messages than it has slots.
  claim @held.size <= @slots
  claim @target <= @slots and can_reserve(@target, @reserve)
  // Unless it's told to, it only changes size to finish shrinking.
  claim every method except [resize] { @target == old @target and @slots <= old @slots }
  // It does that whenever it can spare a slot that has just been freed. But a message that turns up
  // frees its slot for the sake of other mail, so that one is left.
  claim every method except [turn_up] {
    if @free(:ordinary) > (old self).free(:ordinary) { @is_trimmed() }
  }
  claim 0
    <= @free(:ordinary)
    == @size(:ordinary) - @count(:ordinary, :up) - @count(:ordinary, :down)
  claim 0 <= @free(:reserve) == @size(:reserve) - @count(:reserve, :up) - @count(:reserve, :down)
  // A reserve holds only urgent mail, and always keeps a slot for each heading.
  claim every _, custody in @held { custody.pool is :ordinary or custody.message.is_urgent }
  claim @reserve == 0 or max(@count(:reserve, :up), @count(:reserve, :down)) < @reserve
  // A message stays in the pool that it took.
  claim every method {
    every id, custody in old @held {
      if @held.get(id) is some(kept) { kept.pool == custody.pool }
    }
  }
  // The ordinary slots keep one for each heading too, except during a loan.
  claim @is_two_way() == (@loan is none)
  claim if @loan is some(loan) {
    @pledge is none and @has_swappable(loan.owed) and @has_swappable(loan.pledge.id)
  }
  claim if @pledge is some(pledge) { pledge.borrower == @owner }
  claim every id, custody in @held { custody.message.id == id }
  // Nobody is shown a message that is addressed to someone else.
  claim every id, delivery in @inbox {
    delivery.message.id == id and delivery.message.recipient == @owner
  }
  // A message enters an inbox once, and is never replaced or removed.
  claim every method {
    every id, delivery in old @inbox { @inbox.get(id) == delivery }
  }

pub fn Store.new(owner: NodeId, slots: Slots, reserve: Size = 0) -> Store {
  require can_reserve(slots, reserve)

  Store { owner, slots, target: slots, reserve }
}

// Whether neither heading has taken every ordinary slot.
pub spec fn Store.is_two_way(self) -> Bool {
  max(@count(:ordinary, :up), @count(:ordinary, :down)) < @size(:ordinary)
}

// Whether it has the size that it was told to have, or else can't spare a slot: each ordinary one
// is taken or pledged, or is the only one for a heading.
pub spec fn Store.is_trimmed(self) -> Bool {
  @slots == @target
    or @free(:ordinary) == 0
    or (@free(:ordinary) == 1 and min(@count(:ordinary, :up), @count(:ordinary, :down)) == 0)
}

// Whether this store has the message in its inbox, or holds a copy with at least this hop number.
pub spec fn Store.covers(self, id: MessageId, hop: Size) -> Bool {
  @inbox.has(id) or (@held.get(id) is some(custody) and custody.hop >= hop)
}

// Whether this store has all that the earlier one had.
pub spec fn Store.keeps_all_of(self, earlier: Store) -> Bool {
  (every id, _ in earlier.inbox { @inbox.has(id) })
    and every id, custody in earlier.held { @held.get(id) is some(now) and now.hop >= custody.hop }
}

// Whether every message in this store and its inbox is one of these, word for word.
pub spec fn Store.has_only(self, messages: [Message]) -> Bool {
  (every _, custody in @held { messages.has(custody.message) })
    and every _, delivery in @inbox { messages.has(delivery.message) }
}

pub fn Store.has(self, id: MessageId) -> Bool { @held.has(id) or @inbox.has(id) }

pub fn Store.size(self, pool: Pool) -> Int {
  if pool is :reserve { @reserve } else { @slots - @reserve }
}

// Only a message in an ordinary slot for going up can be swapped.
pub fn Custody.can_swap(self) -> Bool { @pool is :ordinary and @heading is :up }

pub fn Store.has_swappable(self, id: MessageId) -> Bool {
  @held.get(id) is some(custody) and custody.can_swap()
}

// Whether a pledged slot stands empty.
pub fn Store.is_keeping_slot(self) -> Bool {
  @pledge is not none and not @has_swappable(@in_pledged_slot)
}

// A pledged slot counts as taken, even while it's empty.
pub fn Store.count(self, pool: Pool, heading: Heading) -> Int {
  kept = if pool is :ordinary and heading is :up and @is_keeping_slot() { 1 } else { 0 }
  kept + @held.count((_, custody) => custody.pool == pool and custody.heading == heading)
}

pub fn Store.free(self, pool: Pool) -> Int {
  if pool is :reserve { return @reserve - @reserved_count }
  @size(pool) - (@held.size - @reserved_count) - if @is_keeping_slot() { 1 } else { 0 }
}

// If two neighbors filled up with messages for each other, neither could ever move one. So one slot
// is kept for each heading, and messages that are going up never have to wait for those going down.
pub fn Store.room(self, heading: Heading, pool: Pool = :ordinary) -> Int {
  min(@free(pool), @size(pool) - 1 - @count(pool, heading))
}

pub fn Store.has_room(self, heading: Heading, pool: Pool = :ordinary) -> Bool {
  // There's room unless the pool is full, or the message would leave it all one heading and full.
  claim result
    == (@free(pool) > 0
      and (@free(pool) > 1
        or (pool is :ordinary and heading is :down and @is_keeping_slot())
        or any _, custody in @held { custody.pool == pool and custody.heading != heading }))

  // There's always room for a heading that a pool holds nothing of, unless its slot is lent or
  // pledged.
  claim if every _, custody in @held { custody.pool != pool or custody.heading != heading } {
    result
      or if pool is :reserve {
        @reserve == 0
      } else {
        not @is_two_way() or (heading is :up and @is_keeping_slot())
      }
  }

  @free(pool) > 0 and @room(heading, pool) > 0
}

// Where a new message would go: in the reserve if it may and can, or else in an ordinary slot.
pub fn Store.pool_for(self, heading: Heading, may_use_reserve: Bool) -> Pool? {
  if may_use_reserve and @has_room(heading, :reserve) { return :reserve }
  if @has_room(heading) { :ordinary } else { none }
}

// Grows at once. It shrinks as far as it can now, and the rest of the way as slots are freed.
pub fn Store.resize(edit self, target: Slots) {
  require can_reserve(target, @reserve)
  claim @target == target and @is_trimmed() and @slots <= max(target, old @slots)

  // If its mail fits the new size, with an ordinary slot for each heading, it has that size at
  // once.
  claim if @reserve + max(@count(:ordinary, :up), 1) + max(@count(:ordinary, :down), 1) <= target {
    @slots == target
  }

  // No mail is dropped to make it fit, and no pledge is broken.
  claim identical(@held, old @held) and identical(@inbox, old @inbox) and @pledge == old @pledge
  claim @loan == if target > old @slots { none } else { old @loan }

  @target = target
  if target > @slots {
    @slots = target
    @loan = none  // A new slot takes the place of one that was lent.
  } else {
    @shed_slots()
  }
}

// Shrinks toward the target. It keeps each slot that's taken or pledged, and one for a heading that
// has none. Without that, two neighbors could shrink around mail for each other, and jam.
fn Store.shed_slots(edit self) {
  if @slots == @target { return }
  needed = @reserve + max(@count(:ordinary, :up), 1) + max(@count(:ordinary, :down), 1)
  if needed < @slots { @slots = max(needed, @target) }
}

// Takes custody of a message that was written at this node. Returns false if there's no room.
pub fn Store.post(
  edit self,
  message: Message,
  heading: Heading,
  may_use_reserve: Bool = true,
) -> Bool {
  require not @held.has(message.id)

  spec fits_reserve =
    message.is_urgent and may_use_reserve and (old self).has_room(heading, :reserve)
  claim result == (fits_reserve or (old self).has_room(heading))
  claim if result { @covers(message.id, 0) } else { identical(self, old self) }
  claim @keeps_all_of(old self)

  // The message is saved just as it was written, and nothing else changes.
  claim if result {
    @held.get(message.id)
      == Custody { message, hop: 0, heading, pool: if fits_reserve { :reserve } else { :ordinary } }
  }

  claim every id, custody in @held { id == message.id or (old @held).get(id) == custody }
  claim identical(@inbox, old @inbox)

  pool = @pool_for(heading, message.is_urgent and may_use_reserve) else return false
  @held[message.id] = Custody { message, hop: 0, heading, pool }
  if pool is :reserve { @reserved_count += 1 }
  true
}

pub fn Store.offer(self, peer: NodeId, id: MessageId, heading: Heading, bypass: Bypass) -> Offer {
  var offer = Offer { message: @held[id].message, hop: @held[id].hop, heading, bypass }
  offer.has_free_slot = @free(:ordinary) > 0
  if @pledge?.lender == peer { offer.pledge = @pledge }
  if @loan is some(loan) and loan.pledge.borrower == peer and loan.owed == id {
    offer.repays = loan.pledge
  }

  offer
}

// The loan that would let this message have the slot that's kept for mail going down.
pub fn Store.loan_for(self, offer: Offer, now: Seconds, in_return: MessageId?) -> Loan? {
  (pledge, owed) = (try offer.pledge, try in_return)
  is_pledged = pledge.id == offer.message.id and now < pledge.until and offer.heading is :up
  can_lend = @pledge is none and @has_swappable(owed) and @free(:ordinary) > 0
  if is_pledged and can_lend { Loan { pledge, owed } } else { none }
}

// Whether this is the offer that a slot is being kept for.
pub fn Store.is_repaid_by(self, offer: Offer) -> Bool {
  @is_keeping_slot() and offer.repays == @pledge and offer.heading is :up
}

// Saves the offered message if it can, and returns the answer to send. It may lend a slot if it's
// told of a message to send `in_return`.
pub fn Store.consider(
  edit self,
  offer: Offer,
  now: Seconds,
  in_return: MessageId? = none,
) -> Answer {
  // An offer never pushes another message out.
  claim @keeps_all_of(old self)

  // Whatever the answer says has been saved, has been.
  claim result.id() == offer.message.id
  claim if result is :saved(id, hop) { hop > offer.hop and @covers(id, hop) }
  claim if result is :delivered(id) { @inbox.has(id) }

  // Whatever is new here is just what was offered.
  claim every id, custody in @held {
    if (old @held).get(id) is some(earlier) {
      custody.message == earlier.message and custody.heading == earlier.heading
    } else {
      custody.message == offer.message and custody.heading == offer.heading
    }
  }

  claim every id, delivery in @inbox {
    (old @inbox).get(id) == delivery
      or delivery == Delivery { message: offer.message, arrived: now }
  }

  // A recipient always takes its message, however full it is.
  claim (result is :delivered(_)) == (offer.message.recipient == @owner)

  // A full relay declines new custody, urgent or not.
  claim if offer.message.recipient != @owner and not (old @held).has(offer.message.id) {
    if old @held.size == @slots { result is :no_room(_) }
  }

  // It only declines for lack of room.
  claim if (old self).has_room(offer.heading) { result is not :no_room(_) }
  claim if (old self).loan_for(offer, now, in_return) is not none { result is not :no_room(_) }
  claim if (old self).is_repaid_by(offer) or (old @held).has(offer.message.id) {
    result is not :no_room(_)
  }

  // A slot is only lent to a message whose own is pledged, and if there's another to send back.
  claim @loan == old @loan
    or (old @loan is none
      and @loan is some(loan)
      and loan.pledge == offer.pledge
      and loan.pledge.id == offer.message.id
      and loan.owed == in_return)

  // Only that other message gets the pledged slot.
  claim @pledge == old @pledge
  claim @in_pledged_slot == old @in_pledged_slot
    or (offer.repays == @pledge and @in_pledged_slot == offer.message.id)

  // A new urgent message takes a reserved slot if it can.
  claim if offer.message.recipient != @owner and not (old @held).has(offer.message.id) {
    (@held.get(offer.message.id)?.pool == :reserve)
      == (offer.message.is_urgent and (old self).has_room(offer.heading, :reserve))
  }

  // A node with a reserve only declines urgent mail if it holds some that's going the same way.
  claim if @reserve > 0 and offer.message.is_urgent and result is :no_room(_) {
    any _, custody in @held {
      custody.message.is_urgent and custody.heading == offer.heading
    }
  }

  claim if result is :no_room(_) { identical(self, old self) }

  message = offer.message
  if message.recipient == @owner {
    if not @inbox.has(message.id) { @inbox[message.id] = Delivery { message, arrived: now } }
    return :delivered(message.id)
  }

  // A second offer of the same message needs no new slot, so even a full relay acknowledges it.
  bypass = offer.bypass.saved_by(@owner)
  if edit @held.get(message.id) is some(custody) {
    if offer.hop >= custody.hop { custody.bypass.add(bypass) }
    custody.hop = max(custody.hop, offer.hop + 1)
    return :saved(message.id, custody.hop)
  }

  var pool = Pool.ordinary
  if @pool_for(offer.heading, message.is_urgent) is some(with_room) {
    pool = with_room
  } else if @is_repaid_by(offer) {
    @in_pledged_slot = message.id
  } else {
    @loan = some(@loan_for(offer, now, in_return) else return :no_room(message.id))
  }

  @held[message.id] = Custody { message, hop: offer.hop + 1, heading: offer.heading, bypass, pool }
  if pool is :reserve { @reserved_count += 1 }
  :saved(message.id, offer.hop + 1)
}

// Counts a message as going up, unless that would leave no slot for those coming down.
pub fn Store.turn_up(edit self, id: MessageId) {
  require @held.has(id)

  // It can always do so if the message's pool isn't full.
  claim if (old self).free((old @held)[id].pool) > 0 { @held.get(id)?.heading == :up }

  // Nothing else changes.
  claim every other, custody in old @held {
    @held.get(other) == custody
      or (other == id and @held.get(id) == Custody { ..custody, heading: :up })
  }

  claim every other, _ in @held { (old @held).has(other) }
  claim identical(@inbox, old @inbox)

  pool = @held[id].pool
  if @count(pool, :up) + 1 < @size(pool) { @held[id].heading = :up }
}

pub fn Store.can_pledge(self, id: MessageId) -> Bool {
  @pledge is none and @loan is none and @has_swappable(id)
}

pub fn Store.make_pledge(edit self, pledge: Pledge) {
  require pledge.borrower == @owner and @can_pledge(pledge.id)

  @pledge = pledge
  @in_pledged_slot = pledge.id
}

// Whether this pledge has come here before, or a later one from the same peer has.
pub spec fn Store.has_seen(self, pledge: Pledge) -> Bool {
  @latest_pledges.get(pledge.borrower) is some(latest) and pledge.made <= latest
}

// Returns whether a peer's pledge is new. Only then can it be lent against, since one that has come
// before may have been released.
pub fn Store.note_pledge(edit self, pledge: Pledge) -> Bool {
  claim result == not (old self).has_seen(pledge) and @has_seen(pledge)

  if @latest_pledges.get(pledge.borrower) is some(latest) and pledge.made <= latest { return false }
  @latest_pledges[pledge.borrower] = pledge.made
  true
}

// The release to send for a peer's pledge, unless a slot is lent against it.
pub fn Store.release_of(self, pledge: Pledge?) -> Pledge? {
  if @loan?.pledge == pledge { none } else { pledge }
}

// The peer and the message of this node's half of a swap, while that's still to be handed over.
pub fn Store.half_of_swap(self, now: Seconds) -> (NodeId, MessageId)? {
  claim if result is some((_, id)) { @has_swappable(id) }

  if @loan is some(loan) and now < loan.pledge.until { return (loan.pledge.borrower, loan.owed) }
  pledge = try @pledge
  if @in_pledged_slot != pledge.id or @is_keeping_slot() { return none }
  (pledge.lender, pledge.id)
}

// A late release of an earlier pledge does nothing.
pub fn Store.release(edit self, pledge: Pledge?) {
  if @pledge == pledge { @end_pledge() }
}

fn Store.end_pledge(edit self) {
  frees_slot = @is_keeping_slot()
  @pledge = none
  if frees_slot { @shed_slots() }
}

// Ends a pledge whose link has closed. Returns whether there was one.
pub fn Store.lapse(edit self, now: Seconds) -> Bool {
  is_over = @pledge is some(pledge) and pledge.until <= now
  if is_over {
    @end_pledge()
    @lapsed_at = proof_only(max(@lapsed_at, now))
  }

  is_over
}

pub fn Store.double_patience(edit self, peer: NodeId) { @patience.double(peer) }

// Gives up this node's copy if the answer shows that it's safe to. Returns whether it did.
pub fn Store.hear(edit self, answer: Answer) -> Bool {
  // A copy is dropped exactly when its message was delivered, or saved with a higher hop number.
  claim result
    == ((old @held).get(answer.id()) is some(custody)
      and (answer is :delivered(_) or (answer is :saved(_, hop) and hop > custody.hop)))
  claim if result { not @held.has(answer.id()) } else { identical(self, old self) }
  claim every id, custody in old @held { id == answer.id() or @held.get(id) == custody }
  claim every id, custody in @held { (old @held).get(id) == custody }

  // A loan is over once the message that was owed has gone.
  claim if result and (old @loan)?.owed == answer.id() { @loan is none }
  claim identical(@inbox, old @inbox)

  custody = @held.get(answer.id()) else return false
  is_safe_elsewhere = match answer {
    :saved(_, hop) => hop > custody.hop
    :delivered(_) => true
    :no_room(_) => false
  }

  if not is_safe_elsewhere { return false }

  // Whichever message leaves an ordinary slot, the one that was lent is free again.
  if custody.pool is :ordinary { @loan = none } else { @reserved_count -= 1 }
  @held.swap_remove(answer.id())
  if custody.pool is :ordinary { @shed_slots() }
  true
}
