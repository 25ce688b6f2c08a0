import ./timetable { Contact, Timetable }

// The two nodes only meet at 9s. The store has a reserve of 2, and this many usable ordinary slots.
fn admission(is_urgent: Bool, ordinary_room: Int, next_offers: Seconds) -> Admission {
  timetable = Timetable.new(2, [Contact { ends: (0, 1), start: 9, length: 1 }])
  routes = Routes.new([:surface, :party], timetable)
  var store = Store.new(1, 5, reserve: 2)
  for id in ordinary_room..2 {
    expect store.post(Message { id, sender: 1, recipient: 0 }, :up)
  }

  decide(store, routes, Message { id: 9, sender: 1, recipient: 0, is_urgent }, :up, next_offers)
}

test "a message that's in time for its route takes any slot that it can, a reserved one first" {
  room = each(0..3)
  expect admission(is_urgent: true, room, next_offers: 9) == :save(:reserve)
  expect admission(is_urgent: false, room, next_offers: 9)
    == if room == 0 { Admission.wait } else { :save(:ordinary) }
}

test "a message that has missed its route only takes an ordinary slot that leaves another" {
  is_urgent = each(false, true)
  expect admission(is_urgent, ordinary_room: 2, next_offers: 10) == :save(:ordinary)
  expect admission(is_urgent, ordinary_room: 1, next_offers: 10) == :turn_away
  expect admission(is_urgent, ordinary_room: 0, next_offers: 10)
    == if is_urgent { Admission.turn_away } else { :wait }
}
