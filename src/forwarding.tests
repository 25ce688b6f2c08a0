import ./bypass { Guess }
import ./custody { Answer, Offer }
import ./message { Message }
import ./timetable { Contact, Timetable }

const top = 0
const relay = 1
const party = 2

// The party meets the relay for the first 10 seconds of each minute, and the relay meets the
// surface from the 5th second to the 15th.
fn chain() -> Routes {
  contacts = [
    Contact { ends: (party, relay), start: 0, length: 10, period: 60, count: 9 },
    Contact { ends: (relay, top), start: 5, length: 10, period: 60, count: 9 },
  ]
  Routes.new([:surface, :relay, :party], Timetable.new(3, contacts))
}

fn party_holding(messages: [Message]) -> Store {
  var store = Store.new(party, 9)
  for message in messages { expect store.post(message, :up) }
  store
}

fn letter(id: MessageId, written: Seconds, is_urgent: Bool = false) -> Message {
  Message { id, sender: party, recipient: top, written, is_urgent }
}

fn first_turn(store: Store, now: Seconds) -> Turn {
  var peers = Peers.new()
  choose(edit peers, store, chain(), now)
}

test "urgent messages go first, and then the oldest" {
  routine = [letter(1, 30), letter(2, 10), letter(3, 20)]
  urgent = [letter(4, 50, is_urgent: true), letter(5, 40, is_urgent: true)]
  expect first_turn(party_holding(routine), 60).choices
    == [Choice { peer: relay, id: 2, heading: :up }]
  expect first_turn(party_holding(routine[..] + urgent), 60).choices
    == [Choice { peer: relay, id: 5, heading: :up }]
}

test "a node is silent until its next contact, and for good if no route is left" {
  store = party_holding([letter(1, 0)])
  expect first_turn(store, 10) == Turn { choices: [], next: 60 }
  expect first_turn(store, 600) == Turn { choices: [], next: none }
}

test "each peer is only offered what's going its way" {
  var store = Store.new(relay, 4)
  expect store.post(letter(1, 0), :up)
  expect store.post(Message { id: 2, sender: top, recipient: party }, :down)
  expect first_turn(store, 0).choices == [Choice { peer: party, id: 2, heading: :down }]
  expect first_turn(store, 5).choices
    == [Choice { peer: top, id: 1, heading: :up }, Choice { peer: party, id: 2, heading: :down }]
}

test "a peer that has declined is sent one of its own messages, and then asked again" {
  store =
    party_holding([letter(1, 0, is_urgent: true), Message { ..letter(2, 0), recipient: relay }])
  var peers = Peers.new()
  peers.edit_at(relay).note_answer_heard(:no_room(1), 0)
  expect choose(edit peers, store, chain(), 1).choices
    == [Choice { peer: relay, id: 2, heading: :up }]
  expect choose(edit peers, store, chain(), 60).choices
    == [Choice { peer: relay, id: 2, heading: :up }]
  peers.edit_at(relay).note_answer_heard(:delivered(2), 60)
  expect choose(edit peers, store, chain(), 61).choices
    == [Choice { peer: relay, id: 1, heading: :up }]
}

test "a peer that accepts is no longer gone round, and one that declines still is" {
  (quick, slow, deep) = (1, 2, 3)
  contacts = [
    Contact { ends: (deep, quick), start: 0, length: 1000 },
    Contact { ends: (deep, slow), start: 0, length: 1000 },
    Contact { ends: (quick, top), start: 0, length: 1000 },
    Contact { ends: (slow, top), start: 150, length: 1 },
  ]
  routes = Routes.new([:surface, :relay, :relay, :party], Timetable.new(4, contacts))
  var store = Store.new(deep, 2), peers = Peers.new()
  expect store.post(Message { id: 1, sender: deep, recipient: top }, :up)
  for now in 0..100 {
    _ = choose(edit peers, store, routes, now)
    peers.edit_at(quick).note_answer_heard(:no_room(1), now)
  }

  answer = each(Answer.saved(2, 1), Answer.delivered(2), Answer.no_room(1))
  peers.edit_at(quick).note_answer_heard(answer, 99)
  expect choose(edit peers, store, routes, 100).choices.map(choice => choice.peer)
    == if answer is :no_room(_) { [quick, slow][..] } else { [quick][..] }
}

// The party holds a message of its own, and a later one that avoids some other relay until 50s.
fn party_with_turned_message(is_firm: Bool = true) -> Store {
  var store = party_holding([letter(1, 0)])
  bypass = Bypass { dead_ends: Map.of_pairs([(NodeId(9), Guess { since: 0, until: 50, is_firm })]) }
  _ = store.consider(Offer { message: letter(2, 1), hop: 0, heading: :up, bypass }, 0)
  store
}

test "mail on a way round takes turns with other mail, but only while two nodes refuse each other" {
  store = party_with_turned_message()
  var peers = Peers.new()
  (answer, ids) = each((Answer.no_room(3), [1, 2, 1, 2]), (Answer.saved(3, 1), [1, 1, 1, 1]))
  peers.edit_at(relay).note_answer_sent(answer, 0)
  for now, id in ids {
    expect choose(edit peers, store, chain(), now).choices.map(choice => choice.id) == [id]
    peers.edit_at(relay).note_answer_heard(:no_room(id), now)
  }
}

// The relay's first message has to climb again beyond the party, so it asks for a slot for going
// up.
test "a refused message doesn't hide one that asks the same peer for its other slot" {
  (far, deep) = (3, 4)
  contacts = [(top, relay), (relay, party), (top, far), (party, deep), (party, 5), (5, far)]
  timetable = Timetable.new(6, contacts.map(ends => Contact { ends, start: 0, length: 99 }))
  routes = Routes.new([:surface, :relay, :party, :relay, :party, :relay], timetable)
  bypass = Bypass { dead_ends: Map.of_pairs([(NodeId(top), Guess { since: 0, until: 50 })]) }
  var store = Store.new(relay, 2), peers = Peers.new()
  for (id, recipient, heading) in [(1, far, Heading.up), (2, deep, Heading.down)] {
    _ = store.consider(
      Offer { message: Message { id, sender: top, recipient }, hop: 0, heading, bypass },
      0,
    )
  }

  for now, (id, heading) in [(1, Heading.up), (2, Heading.down), (1, Heading.up)] {
    expect choose(edit peers, store, routes, now).choices
      == [Choice { peer: party, id, heading, bypass: Bypass { ..bypass, is_descending: true } }]
    peers.edit_at(party).note_answer_heard(:no_room(id), now)
  }
}

test "a slot is only lent to a peer that has declined" {
  var peers = Peers.new()
  _ = choose(edit peers, party_with_turned_message(), chain(), 0)
  expect peers.at(relay).in_return() is none
  peers.edit_at(relay).note_answer_heard(:no_room(1), 0)
  expect peers.at(relay).in_return() == 1
}

test "a node only borrows while it and its peer refuse each other, and either has a firm guess" {
  (is_firm, is_own, now) = (each(false, true), each(false, true), each(49, 50))
  bypass = party_with_turned_message(is_firm).held[2].bypass
  (own, theirs) = if is_own { (bypass, Bypass {}) } else { (Bypass {}, bypass) }
  contacts = [(relay, party), (party, top)].map(ends => Contact { ends, start: 0, length: 99 })
  routes = Routes.new([:surface, :relay, :party], Timetable.new(3, contacts))
  var store = Store.new(relay, 2), peers = Peers.new()
  _ = store.consider(Offer { message: letter(1, 0), hop: 0, heading: :up, bypass: own }, 0)
  expect choose(edit peers, store, routes, now - 1).pledge is none
  peers.edit_at(party).note_answer_sent(:no_room(3), now - 1, Request { bypass: theirs })
  expect choose(edit peers, store, routes, now - 1).pledge is none
  peers.edit_at(party).note_answer_heard(:no_room(1), now - 1)
  expect (choose(edit peers, store, routes, now).pledge is not none) == (is_firm and now == 49)
}

test "a node borrows for its own guess, once another peer has missed nine offers" {
  (deep, west, east) = (1, 2, 3)
  contacts = [(deep, west), (west, top), (deep, east), (east, top)]
  timetable = Timetable.new(4, contacts.map(ends => Contact { ends, start: 0, length: 99 }))
  routes = Routes.new([:surface, :party, :relay, :relay], timetable)
  var store = Store.new(deep, 2), peers = Peers.new()
  expect store.post(Message { id: 1, sender: deep, recipient: top }, :up)
  for now in 0..12 {
    expect (choose(edit peers, store, routes, now).pledge?.lender == west) == (now >= 9)
    peers.edit_at(west).note_answer_heard(:no_room(1), now)
    peers.edit_at(west).note_answer_sent(:no_room(2), now)
  }
}

fn firm_request(has_free_slot: Bool = true) -> Request {
  Request { bypass: party_with_turned_message().held[2].bypass, has_free_slot }
}

test "of two nodes that refuse each other, only one pledges, and to one with a slot to lend" {
  (node, peer) = each((1, 2), (2, 1))
  (is_full, can_lend) = (each(false, true), each(false, true))
  contacts = [(top, peer), (peer, node)].map(ends => Contact { ends, start: 0, length: 9 })
  routes = Routes.new([:surface, :relay, :relay], Timetable.new(3, contacts))
  var store = Store.new(node, 2), peers = Peers.new()
  expect store.post(letter(1, 0), :up)
  if is_full { expect store.post(letter(2, 1), :down) }
  peers.edit_at(peer).note_answer_sent(:no_room(3), 0, firm_request(can_lend))
  peers.edit_at(peer).note_answer_heard(:no_room(2), 0)
  expect choose(edit peers, store, routes, 1).pledge
    == if can_lend and (is_full or node < peer) {
      some(Pledge { borrower: node, lender: peer, id: 1, made: 1, until: 9 })
    } else {
      none
    }
}

test "no pledge is made in a link's last second, as the loan couldn't be repaid" {
  contacts = [
    Contact { ends: (relay, party), start: 0, length: 9 },
    Contact { ends: (party, top), start: 0, length: 99 },
  ]
  routes = Routes.new([:surface, :relay, :party], Timetable.new(3, contacts))
  var store = Store.new(relay, 2), peers = Peers.new()
  expect store.post(letter(1, 0), :up)
  peers.edit_at(party).note_answer_sent(:no_room(3), 0, firm_request())
  peers.edit_at(party).note_answer_heard(:no_room(1), 0)
  expect choose(edit peers, store, routes, 7).pledge is not none
  expect choose(edit peers, store, routes, 8).pledge is none
}
