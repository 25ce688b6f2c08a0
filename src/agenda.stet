// What the simulation has still to do, in the order in which it's due.
import ./message { Message, NodeId, Seconds }
import ./network { Ticket }
import ./resizes { Resize }

pub type Task =
  | crash(node: NodeId, downtime: Seconds)
  | restart(NodeId)
  | resize(Resize)
  | write(Message)
  | turn(NodeId)
  | arrive(Ticket)

// Within one second, every node chooses its offers before any of them arrives. So an offer and its
// answer fit in a second, and a message makes at most one hop in that time.
table phase(task: Task) -> Int {
  :crash(_, _) => 0
  :resize(_)   => 1
  :write(_)    => 2
  :restart(_)  => 3
  :turn(_)     => 4
  :arrive(_)   => 5
}

pub data Scheduled { time: Seconds, sequence: Int, task: Task }

// The first second in which an offer can still be made, once this task is under way. Nothing
// arrives until all of a second's offers have been chosen, so what it brings about is too late.
pub fn Scheduled.next_offers(self) -> Seconds {
  if @task is :arrive(_) { @time + 1 } else { @time }
}

fn runs_before(a: Scheduled, b: Scheduled) -> Bool {
  (a.time, phase(a.task), a.sequence) < (b.time, phase(b.task), b.sequence)
}

pub type Agenda { tasks: Heap<Scheduled>, added_count: Int }
  claim is_heap(@tasks.items(), runs_before)
  // A message is written at the time that it says.
  claim every entry in @tasks.items() {
    if entry.task is :write(message) { entry.time == message.written }
  }

// How many times this message is still to be written.
pub spec fn Agenda.writes_of(self, message: Message) -> Int {
  @tasks.items().count(entry => entry.task == :write(message))
}

pub fn Agenda.new() -> Agenda {
  claim every message: Message { result.writes_of(message) == 0 }

  Agenda { tasks: Heap(), added_count: 0 }
}

pub fn Agenda.add(edit self, time: Seconds, take task: Task) {
  proved require if task is :write(message) { time == message.written }
  claim every message: Message {
    @writes_of(message)
      == (old self).writes_of(message) + if task == :write(message) { 1 } else { 0 }
  }

  @tasks.push(Scheduled { time, sequence: @added_count, task }, runs_before)
  @added_count += 1
}

// When the next task is due, or none if there are no more.
pub fn Agenda.next_time(self) -> Seconds? {
  // No message is passed over.
  claim every message: Message {
    if @writes_of(message) > 0 { result is some(time) and time <= message.written }
  }

  @tasks.peek()?.time
}

pub fn Agenda.take_next(edit self) -> Scheduled? {
  claim every message: Message {
    @writes_of(message)
        + (if result is some(next) and next.task == :write(message) { 1 } else { 0 })
      == (old self).writes_of(message)
  }

  @tasks.pop(runs_before)
}
