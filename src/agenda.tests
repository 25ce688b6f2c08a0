test "tasks come in order of time, then of kind, and then as they were added" {
  letter = Message { id: 1, sender: 0, recipient: 1, written: 5 }
  var agenda = Agenda.new(), taken = List<Task>()
  agenda.add(6, :crash(0, 1))
  for task in [Task.arrive(2), :arrive(1), :turn(0), :restart(0), :write(letter), :crash(1, 1)] {
    agenda.add(5, task)
  }

  agenda.add(4, :arrive(3))
  while agenda.next_time() is some(time) {
    next = agenda.take_next() else panic("a task is due")
    expect next.time == time
    taken.push(next.task)
  }

  expect taken == [
    :arrive(3),
    :crash(1, 1),
    :write(letter),
    :restart(0),
    :turn(0),
    :arrive(2),
    :arrive(1),
    :crash(0, 1),
  ]
}
