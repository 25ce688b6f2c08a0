test "a repeating contact is open from each start up to its end" {
  contact = Contact { ends: (0, 1), start: 100, length: 5, period: 60, count: 2 }
  timetable = Timetable.new(3, [contact])
  open = List.filled_by(300, now => now).filter(now => timetable.open_window(1, 0, now) is not none)
  expect open == [100, 101, 102, 103, 104, 160, 161, 162, 163, 164]
  expect timetable.open_window(0, 1, 162) == Window { start: 160, end: 165 }
  expect timetable.next_open(0, 1, 105) == 160 and timetable.next_open(0, 1, 165) is none
  expect timetable.next_open(2, 0, 0) is none and timetable.open_window(0, 2, 100) is none
}

type Small = Int where 1 <= it <= 6
type Start = Int where 0 <= it <= 20
data Drawn { start: Start, length: Small, period: Small, count: Small }

test "unsorted and overlapping contacts agree with a list of every open second" (
  drawn: List<Drawn>,
) {
  var open = List<Seconds>()
  for contact in drawn {
    for round in 0..contact.count {
      for second in 0..contact.length { open.push(contact.start + round * contact.period + second) }
    }
  }

  timetable = Timetable.new(2, drawn.map(it => {
    Contact { ends: (0, 1), start: it.start, length: it.length, period: it.period, count: it.count }
  }))

  for now in 0..60 {
    expect timetable.next_open(0, 1, now) == open.filter(second => second >= now).min()
    expect (timetable.open_window(1, 0, now) is not none) == open.has(now)
  }
}

test "two brief meetings are one spell, but the gap between them is no part of the link's lifetime" {
  meetings = [0, 9000].map(start => Contact { ends: (0, 1), start, length: 5 })
  timetable = Timetable.new(2, meetings)
  link = timetable.links_of(0)[0]
  expect link.spell(100)?.end == 9005 and link.lull(100) is none
  expect link.lifetime() == 10 and not link.opens_often()
}
