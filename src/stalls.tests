// Offers a message at each of these times, on a link that opens for a second in every ten.
fn Stalls.go_unanswered(
  edit self,
  times: [Seconds],
  id: MessageId = 1,
  is_urgent: Bool = false,
  carried: Guess? = none,
) {
  for time in times {
    @note_offer_sent(Attempt { id, is_urgent, time, next_chance: time + 10 }, carried)
  }
}

fn Stalls.be_refused(edit self, times: [Seconds], id: MessageId = 1, is_urgent: Bool = false) {
  for time in times {
    @go_unanswered([time], id, is_urgent)
    @note_heard(time)
    @note_refused_by_peer(has_reserve: true)
  }
}

fn Stalls.routine_wait(self, now: Seconds) -> Seconds? { @wait(is_urgent: false, now) }

test "a stall is over once its guess has run out and a contact has gone by, and no sooner" {
  var stalls = Stalls.new()
  (times, length, last) = each(([0, 10, 20], 20, 40), ([16, 18, 20], 4, 30))
  if each(false, true) { stalls.be_refused(times) } else { stalls.go_unanswered(times) }
  expect stalls.routine_wait(last) == length and stalls.routine_wait(last + 1) is none
}

test "a stall that's over begins again for new mail, and goes on for mail that it kept waiting" {
  var stalls = Stalls.new()
  (id, length) = each((2, 0), (1, 100))
  if each(false, true) {
    stalls.be_refused([0, 10, 20])
    stalls.be_refused([100], id)
  } else {
    stalls.go_unanswered([0, 10, 20])
    stalls.go_unanswered([100], id)
  }

  expect stalls.routine_wait(100) == length
}

test "a silence counts for nothing once the peer is heard from, even if it's then full or silent" {
  var stalls = Stalls.new()
  stalls.go_unanswered([0, 10, 20])
  stalls.note_heard(25)
  expect stalls.routine_wait(25) is none
  if each(false, true) { stalls.be_refused([30, 40]) } else { stalls.go_unanswered([30, 40]) }
  expect stalls.routine_wait(40) == 10
}

test "a full peer's stall leaves out a silence that has ended" {
  var stalls = Stalls.new()
  stalls.be_refused([0, 10, 20])
  stalls.go_unanswered([30, 40, 50])
  expect stalls.routine_wait(50) == 50
  stalls.note_heard(55)
  expect stalls.routine_wait(60) == 20 and stalls.routine_wait(61) is none
  stalls.be_refused([60])
  expect stalls.routine_wait(60) == 40
}

test "a reserve's refusals of urgent mail are forgotten while it goes on refusing routine mail" {
  var stalls = Stalls.new()
  stalls.be_refused([0, 10, 20], id: 2, is_urgent: true)
  stalls.be_refused([30, 40])
  expect stalls.wait(is_urgent: true, 40) == 20
  stalls.be_refused([50])
  expect stalls.wait(is_urgent: true, 50) is none and stalls.routine_wait(50) == 50
  stalls.go_unanswered([60])
  expect stalls.wait(is_urgent: true, 60) == 0
}

test "a message's memory of a silence only counts if the peer hasn't been heard from since" {
  var stalls = Stalls.new()
  (heard, length) = each((19, 90), (20, 10))
  stalls.note_heard(heard)
  stalls.go_unanswered([100, 110], carried: Guess { since: 20, until: 90 })
  expect stalls.silence(110)?.length() == length
}
