// A node's store, and the rules for taking and giving up custody.
//
// A store survives crashes, and each method here is one atomic write to it. An answer is only
// returned once the write is done, so a node can't acknowledge what it hasn't saved.
//
// "I have saved it" isn't enough for an acknowledgment to say. If A hands a message to B, and B
// hands it back while its first acknowledgment is still on the way, each would hear that the other
// has it. So every copy has a hop number. A node saves a copy with a higher number than the one it
// was offered, and gives up its copy only for a higher number than its own. The copy with the
// highest number is then never dropped until the message has been delivered.
import ./bypass { Bypass }
import ./message { Message, MessageId, NodeId, Seconds }

// Which of a node's slots a message counts against. That's normally the way that it was moving when
// it came: toward the surface, or away from it.
pub type Heading = up | down

// A store needs a slot for each heading.
pub type Slots = Size where it >= 2

pub data Custody { message: Message, hop: Size, heading: Heading, bypass: Bypass = Bypass {} }
pub data Delivery { message: Message, arrived: Seconds }
pub data Offer { message: Message, hop: Size, heading: Heading, bypass: Bypass = Bypass {} }

// A reply to an offer.
pub type Answer =
  | saved(id: MessageId, hop: Size)
  | delivered(id: MessageId)
  | no_room(id: MessageId)

pub fn Answer.id(self) -> MessageId {
  match self {
    :saved(id, _) | :delivered(id) | :no_room(id) => id
  }
}

pub type Store {
  pub readonly owner: NodeId,
  pub readonly slots: Slots,
  pub readonly held: Map<MessageId, Custody> = Map(),
  pub readonly inbox: Map<MessageId, Delivery> = Map(),
  // How many offers in a row a peer may miss before it counts as silent. Crashes mustn't reset
  // this.
  pub readonly patience: Int = 1,
}
  // A store never holds more messages than it has slots.
  claim @held.size <= @slots
  // Messages with one heading never take every slot, unless the last was lent to an offer.
  claim every method except [consider] {
    if (old self).is_two_way() { @is_two_way() }
  }
  claim every id, custody in @held { custody.message.id == id }
  // Nobody is shown a message that is addressed to someone else.
  claim every id, delivery in @inbox {
    delivery.message.id == id and delivery.message.recipient == @owner
  }
  // A message enters an inbox once, and is never replaced or removed.
  claim every method {
    every id, delivery in old @inbox { @inbox.get(id) == delivery }
  }

pub fn Store.new(owner: NodeId, slots: Slots) -> Store { Store { owner, slots } }

// Whether neither heading has taken every slot.
pub spec fn Store.is_two_way(self) -> Bool {
  count_heading(@held, :up) < @slots and count_heading(@held, :down) < @slots
}

// Whether this store has the message in its inbox, or holds a copy with at least this hop number.
pub spec fn Store.covers(self, id: MessageId, hop: Size) -> Bool {
  @inbox.has(id) or (@held.get(id) is some(custody) and custody.hop >= hop)
}

// Whether this store has all that the earlier one had.
pub spec fn Store.keeps_all_of(self, earlier: Store) -> Bool {
  (every id, _ in earlier.inbox { @inbox.has(id) })
    and every id, custody in earlier.held { @held.get(id) is some(now) and now.hop >= custody.hop }
}

// Whether every message in this store and its inbox is one of these, word for word.
pub spec fn Store.has_only(self, messages: [Message]) -> Bool {
  (every _, custody in @held { messages.has(custody.message) })
    and every _, delivery in @inbox { messages.has(delivery.message) }
}

pub fn Store.has(self, id: MessageId) -> Bool { @held.has(id) or @inbox.has(id) }

pub fn count_heading(held: Map<MessageId, Custody>, heading: Heading) -> Int {
  held.count((_, custody) => custody.heading == heading)
}

// If two neighbors filled up with messages for each other, neither could ever move one. So one slot
// is kept for each heading, and messages that are going up never have to wait for those going down.
pub fn Store.room(self, heading: Heading) -> Int {
  min(@slots - @held.size, @slots - 1 - count_heading(@held, heading))
}

pub fn Store.has_room(self, heading: Heading) -> Bool {
  // There's room unless the store is full, or the message would leave it all one heading and full.
  claim result
    == (@held.size < @slots
      and (@held.size + 1 < @slots or any _, custody in @held { custody.heading != heading }))

  // There's always room for a heading that the store holds nothing of, unless its slot is lent.
  claim if @is_two_way() and (every _, custody in @held { custody.heading != heading }) { result }

  @room(heading) > 0
}

// Takes custody of a message that was written at this node. Returns false if there's no room.
pub fn Store.post(edit self, message: Message, heading: Heading) -> Bool {
  require not @held.has(message.id)
  claim result == (old self).has_room(heading)
  claim if result { @covers(message.id, 0) } else { identical(self, old self) }
  claim @keeps_all_of(old self)

  // The message is saved just as it was written, and nothing else changes.
  claim if result {
    @held.get(message.id) == Custody { message, hop: 0, heading }
  }

  claim every id, custody in @held { id == message.id or (old @held).get(id) == custody }
  claim identical(@inbox, old @inbox)

  if not @has_room(heading) { return false }
  @held[message.id] = Custody { message, hop: 0, heading }
  true
}

// Saves the offered message if it can, and returns the answer to send. With `may_lend`, it can
// have the slot that's kept for the other heading.
pub fn Store.consider(edit self, offer: Offer, now: Seconds, may_lend: Bool = false) -> Answer {
  // An offer never pushes another message out.
  claim @keeps_all_of(old self)

  // Whatever the answer says has been saved, has been.
  claim result.id() == offer.message.id
  claim if result is :saved(id, hop) { hop > offer.hop and @covers(id, hop) }
  claim if result is :delivered(id) { @inbox.has(id) }

  // Whatever is new here is just what was offered.
  claim every id, custody in @held {
    if (old @held).get(id) is some(earlier) {
      custody.message == earlier.message and custody.heading == earlier.heading
    } else {
      custody.message == offer.message and custody.heading == offer.heading
    }
  }

  claim every id, delivery in @inbox {
    (old @inbox).get(id) == delivery
      or delivery == Delivery { message: offer.message, arrived: now }
  }

  // A recipient always takes its message, however full it is.
  claim (result is :delivered(_)) == (offer.message.recipient == @owner)

  // A full relay declines new custody, urgent or not.
  claim if offer.message.recipient != @owner and not (old @held).has(offer.message.id) {
    if old @held.size == @slots { result is :no_room(_) }
  }

  // It only declines for lack of room.
  claim if (old self).has_room(offer.heading) { result is not :no_room(_) }
  claim if may_lend and old @held.size < @slots { result is not :no_room(_) }
  claim if not may_lend and (old self).is_two_way() { @is_two_way() }

  claim if result is :no_room(_) { identical(self, old self) }

  message = offer.message
  if message.recipient == @owner {
    if not @inbox.has(message.id) { @inbox[message.id] = Delivery { message, arrived: now } }
    return :delivered(message.id)
  }

  // A second offer of the same message needs no new slot, so even a full relay acknowledges it.
  bypass = offer.bypass.saved_by(@owner)
  if edit @held.get(message.id) is some(custody) {
    if offer.hop >= custody.hop { custody.bypass.add(bypass) }
    custody.hop = max(custody.hop, offer.hop + 1)
    return :saved(message.id, custody.hop)
  }

  fits = if may_lend { @held.size < @slots } else { @has_room(offer.heading) }
  if not fits { return :no_room(message.id) }
  @held[message.id] = Custody { message, hop: offer.hop + 1, heading: offer.heading, bypass }
  :saved(message.id, offer.hop + 1)
}

// Counts a message as going up, unless that would leave no slot for those coming down.
pub fn Store.turn_up(edit self, id: MessageId) {
  require @held.has(id)

  // A store that isn't full can always do so.
  claim if old @held.size < @slots { @held.get(id)?.heading == :up }

  // Nothing else changes.
  claim every other, custody in old @held {
    @held.get(other) == custody
      or (other == id and @held.get(id) == Custody { ..custody, heading: :up })
  }

  claim every other, _ in @held { (old @held).has(other) }
  claim identical(@inbox, old @inbox)

  if count_heading(@held, :up) + 1 < @slots { @held[id].heading = :up }
}

pub fn Store.double_patience(edit self) { @patience *= 2 }

// Gives up this node's copy if the answer shows that it's safe to. Returns whether it did.
pub fn Store.hear(edit self, answer: Answer) -> Bool {
  // A copy is dropped exactly when its message was delivered, or saved with a higher hop number.
  claim result
    == ((old @held).get(answer.id()) is some(custody)
      and (answer is :delivered(_) or (answer is :saved(_, hop) and hop > custody.hop)))
  claim if result { not @held.has(answer.id()) } else { identical(self, old self) }
  claim every id, custody in old @held { id == answer.id() or @held.get(id) == custody }
  claim every id, custody in @held { (old @held).get(id) == custody }
  claim identical(@inbox, old @inbox)

  custody = @held.get(answer.id()) else return false
  is_safe_elsewhere = match answer {
    :saved(_, hop) => hop > custody.hop
    :delivered(_) => true
    :no_room(_) => false
  }

  if is_safe_elsewhere { @held.swap_remove(answer.id()) }
  is_safe_elsewhere
}
