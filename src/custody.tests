const far_away = 9

fn letter(id: MessageId, is_urgent: Bool = false) -> Message {
  Message { id, sender: 0, recipient: far_away, is_urgent }
}

fn Store.offer_of(self, id: MessageId) -> Offer {
  Offer { message: @held[id].message, hop: @held[id].hop, heading: :up }
}

test "a sender keeps its copy until it hears the acknowledgment" {
  var a = Store.new(0, 2), b = Store.new(1, 2)
  expect a.post(letter(1), :up)
  _lost = b.consider(a.offer_of(1), 0)
  expect a.held.has(1) and b.held.has(1)

  expect a.hear(b.consider(a.offer_of(1), 0))
  expect not a.held.has(1) and b.held.size == 1
}

test "a full relay declines an urgent message, and the sender keeps it" {
  var a = Store.new(0, 2), b = Store.new(1, 2)
  expect b.post(letter(1), :up) and b.post(letter(2), :down) and not b.post(letter(3), :up)
  expect a.post(letter(4, is_urgent: true), :up)

  answer = b.consider(a.offer_of(4), 0)
  expect answer == :no_room(4) and not a.hear(answer)
  expect a.held.keys() == [4] and b.held.keys() == [1, 2]
}

test "a full relay still acknowledges a message that it holds" {
  var b = Store.new(1, 2)
  offer = Offer { message: letter(1), hop: 0, heading: :up }
  expect b.consider(offer, 0) == :saved(1, 1) and b.post(letter(2), :down)
  expect b.consider(offer, 0) == :saved(1, 1)
}

test "a late acknowledgment doesn't release a message that has been handed back" {
  var a = Store.new(0, 2), b = Store.new(1, 2)
  expect a.post(letter(1), :up)
  late = b.consider(a.offer_of(1), 0)
  expect b.hear(a.consider(b.offer_of(1), 0))
  expect not a.hear(late) and a.held.has(1)
}

test "when two offers of one message cross, only one node lets go" {
  var a = Store.new(0, 2), b = Store.new(1, 2)
  expect a.post(letter(1), :up)
  _lost = b.consider(a.offer_of(1), 0)
  (from_a, from_b) = (a.offer_of(1), b.offer_of(1))
  (to_a, to_b) = (b.consider(from_a, 0), a.consider(from_b, 0))
  expect not a.hear(to_a) and b.hear(to_b)
}

test "a full recipient takes its message, and sees it once" {
  var recipient = Store.new(far_away, 2)
  expect recipient.post(Message { id: 1, sender: far_away, recipient: 0 }, :up)
  expect recipient.post(Message { id: 2, sender: far_away, recipient: 0 }, :down)
  expect recipient.consider(Offer { message: letter(3), hop: 0, heading: :up }, 10) == :delivered(3)
  expect recipient.consider(Offer { message: letter(3), hop: 4, heading: :up }, 20) == :delivered(3)
  expect recipient.inbox.values() == [Delivery { message: letter(3), arrived: 10 }]
}

test "the last slot is kept for the other heading" {
  (busy, other) = each((Heading.up, Heading.down), (Heading.down, Heading.up))
  var relay = Store.new(1, 3)
  expect relay.post(letter(1), busy) and relay.post(letter(2), busy)

  urgent = letter(3, is_urgent: true)
  expect relay.consider(Offer { message: urgent, hop: 0, heading: busy }, 0) == :no_room(3)
  expect relay.consider(Offer { message: letter(4), hop: 0, heading: other }, 0) == :saved(4, 1)
}

test "a message that turns back up frees its slot for others, but doesn't take the last" {
  var relay = Store.new(1, 2)
  expect relay.post(letter(1), :down) and not relay.has_room(:down)
  relay.turn_up(1)
  expect relay.post(letter(2), :down)
  relay.turn_up(2)
  expect relay.held.map((_, custody) => custody.heading) == [:up, :down]
}

// The pool in which an offered message is saved, if it is.
fn Store.pool_given(edit self, message: Message, heading: Heading) -> Pool? {
  _ = @consider(Offer { message, hop: 0, heading }, 0)
  @held.get(message.id)?.pool
}

test "urgent mail takes the reserve and then ordinary slots, and each keeps one for either heading" {
  var relay = Store.new(1, 4, reserve: 2)
  for (first, heading) in [(1, Heading.up), (4, Heading.down)] {
    expect relay.pool_given(letter(first, is_urgent: true), heading) == :reserve
    expect relay.pool_given(letter(first + 1, is_urgent: true), heading) == :ordinary
    expect relay.pool_given(letter(first + 2, is_urgent: true), heading) is none
  }
}

test "routine mail can't have a reserved slot, even when urgent mail has taken its own" {
  var relay = Store.new(1, 4, reserve: 2)
  for id in 1..=2 { expect relay.post(letter(id, is_urgent: true), :up) }
  expect relay.hear(:delivered(1))
  expect relay.pool_given(letter(2, is_urgent: true), :up) == :ordinary
  expect relay.pool_given(letter(3), :up) is none and not relay.post(letter(3), :up)
}

test "a message that turns back up doesn't take the reserve's last slot for coming down" {
  var relay = Store.new(1, 6, reserve: 2)
  expect relay.post(letter(1, is_urgent: true), :up)
    and relay.post(letter(2, is_urgent: true), :down)
  relay.turn_up(2)
  expect relay.held[2].heading == :down
}

const pledge = Pledge { borrower: 0, lender: 1, id: 1, made: 10, until: 99 }

fn borrower() -> Store {
  var store = Store.new(0, 2)
  expect store.post(letter(1), :up)
  store.make_pledge(pledge)
  store
}

test "a pledged slot is kept after its message has left, and mail still goes down past it" {
  var store = borrower()
  expect store.hear(:saved(1, 1))
  expect not store.post(letter(2), :up) and store.pool_given(letter(2), :up) is none
  expect store.post(letter(3), :down)
  store.turn_up(3)
  expect store.held[3].heading == :down
}

test "a pledge lasts until it's released, or its link closes" {
  var store = borrower()
  expect store.hear(:saved(1, 1))
  store.release(Pledge { ..pledge, made: 9 })
  store.release(none)
  expect not store.lapse(98) and not store.has_room(:up)
  if each(false, true) { store.release(pledge) } else { expect store.lapse(99) }
  expect store.has_room(:up)
}

test "a reserved slot can't be pledged, nor can one for going down, nor a second slot" {
  var store = Store.new(0, 5, reserve: 2)
  expect store.post(letter(1), :up) and store.post(letter(2), :up)
  expect store.post(letter(3, is_urgent: true), :up) and store.post(letter(4), :down)
  expect store.held.keys().filter(id => store.can_pledge(id)) == [1, 2]
  store.make_pledge(pledge)
  expect not store.can_pledge(2)
}

test "the last slot can be lent, but a full relay still declines" {
  var relay = Store.new(1, 2)
  expect relay.post(letter(2), :up)
  offer = Offer { message: letter(1), hop: 0, heading: :up, pledge }
  expect relay.consider(offer, 0, in_return: 2) == :saved(1, 1)
  another = Offer { ..offer, message: letter(3), pledge: Pledge { ..pledge, id: 3 } }
  expect relay.consider(another, 0, in_return: 2) == :no_room(3)
}

test "a slot is only lent against a pledge for that message, which has yet to lapse" {
  var relay = Store.new(1, 2)
  expect relay.post(letter(2), :up)
  offer = Offer { message: letter(1), hop: 0, heading: :up, pledge }
  expect relay.consider(Offer { ..offer, pledge: none }, 0, in_return: 2) == :no_room(1)
  expect relay.consider(Offer { ..offer, message: letter(3) }, 0, in_return: 2) == :no_room(3)
  expect relay.consider(offer, 99, in_return: 2) == :no_room(1)
  expect relay.consider(offer, 0) == :no_room(1)
}

test "a reserved slot is never lent" {
  var relay = Store.new(1, 4, reserve: 2)
  expect relay.post(letter(2), :up) and relay.post(letter(3), :down)
  expect relay.post(letter(4, is_urgent: true), :up)
  offer = Offer { message: letter(1, is_urgent: each(false, true)), hop: 0, heading: :up, pledge }
  expect relay.consider(offer, 0, in_return: each(2, 4)) == :no_room(1)
}

// A store with this many messages for each heading. Those going up are numbered from 1, and those
// going down from 11.
fn holding(up: Size, down: Size, slots: Slots, reserve: Size = 0) -> Store {
  var store = Store.new(0, slots, reserve)
  for id in 1..=up { expect store.post(letter(id), :up) }
  for id in 11..=10 + down { expect store.post(letter(id), :down) }
  store
}

test "a store whose mail fits its new size is just like one that was declared with it" {
  (up, down, reserve) = (each(0..3), each(0..2), each(0, 2))
  (before, after) = (reserve + each(3..7), reserve + each(3..7))
  var resized = holding(up, down, before, reserve), declared = holding(up, down, after, reserve)
  resized.resize(after)
  expect resized.slots == after

  (first, second) = each((Heading.up, Heading.down), (Heading.down, Heading.up))
  for id in 20..30 {
    (message, heading) = (letter(id, is_urgent: id % 2 == 0), if id < 27 { first } else { second })
    expect resized.pool_given(message, heading) == declared.pool_given(message, heading)
  }
}

test "a store that holds too much for its new size drops nothing, and shrinks as its mail leaves" {
  var store = holding(up: 3, down: 2, slots: 9)
  store.resize(2)
  expect store.slots == 5 and store.held.size == 5
  for (id, slots) in [(1, 4), (11, 3), (12, 3), (2, 2), (3, 2)] {
    expect store.pool_given(letter(20, is_urgent: true), :up) is none
    expect store.hear(:delivered(id)) and store.slots == slots
  }
}

test "a store that's shrinking keeps its reserve, and a slot for the other heading" {
  var store = holding(up: 3, down: 0, slots: 9, reserve: 2)
  store.resize(4)
  expect store.slots == 6 and store.pool_given(letter(4), :up) is none
  expect store.pool_given(letter(5, is_urgent: true), :up) == :reserve
  expect store.pool_given(letter(6), :down) == :ordinary
  expect store.pool_given(letter(7), :down) is none
}

test "a later resize replaces one that isn't finished" {
  var store = holding(up: 3, down: 0, slots: 9)
  store.resize(2)
  slots = each(3, 4, 7)
  store.resize(slots)
  for id in 1..=3 { expect store.hear(:delivered(id)) }
  expect store.slots == slots
}

test "a message that turns back up frees its slot for others, even in a store that's shrinking" {
  var store = holding(up: 0, down: 2, slots: 3)
  store.resize(2)
  store.turn_up(11)
  store.release(none)
  expect not store.hear(:no_room(11)) and store.pool_given(letter(13), :down) == :ordinary
}

test "a pledged slot isn't given up until the pledge ends" {
  var store = holding(up: 2, down: 0, slots: 3)
  store.make_pledge(pledge)
  store.resize(2)
  expect store.hear(:saved(1, 1)) and store.slots == 3

  var repaid = copy store
  owed = Offer { message: letter(5), hop: 0, heading: :up, repays: pledge }
  expect repaid.consider(owed, 0) == :saved(5, 1) and repaid.has_room(:down)

  if each(false, true) { store.release(pledge) } else { expect store.lapse(99) }
  expect store.slots == 2
}

test "a loan is over if the lender grows, and goes on if it's told to shrink" {
  var relay = Store.new(1, 3)
  expect relay.post(letter(2), :up) and relay.post(letter(3), :up)
  offer = Offer { message: letter(1), hop: 0, heading: :up, pledge }
  expect relay.consider(offer, 0, in_return: 2) == :saved(1, 1)
  relay.resize(each(2, 3))
  expect relay.slots == 3 and relay.half_of_swap(0) == (0, 2) and relay.release_of(pledge) is none
  relay.resize(4)
  expect relay.has_room(:down) and not relay.has_room(:up) and relay.release_of(pledge) == pledge
}
