// The organizer's plan, and how it's read from text. README.md describes the format.
import ./custody { Slots, can_reserve }
import ./depths { Kind }
import ./elapsed
import ./faults { Chance, Faults, Outage, Setback }
import ./message { Message, MessageId, NodeId, Seconds }
import ./resizes { Resize }
import ./timetable { Contact }

pub data Node { name: Text, kind: Kind, slots: Slots, reserve: Size = 0 }

pub data Plan {
  nodes: List<Node> = [],
  contacts: List<Contact> = [],
  messages: List<Message> = [],               // numbered from 1, in the order that they're listed
  alarms: Map<MessageId, MessageId> = Map(),  // each alarm message's number, and its receipt's
  faults: Faults = Faults {},
  outages: List<Outage> = [],
  resizes: List<Resize> = [],
}

// Whether no two messages or receipts share a number, and each message is from one of the nodes to
// another.
pub spec fn Plan.is_valid(self) -> Bool {
  (every at, message in @messages { message.id == at + 1 and @can_send(message) })
    and (every alarm, receipt in @alarms { 1 <= alarm <= @messages.size < receipt })
    and every alarm, receipt in @alarms {
      every other, its_receipt in @alarms { (alarm < other) == (receipt < its_receipt) }
    }
}

spec fn Plan.can_send(self, message: Message) -> Bool {
  message.sender != message.recipient and max(message.sender, message.recipient) < @nodes.size
}

// A line that writes mail. Its numbers aren't known until every party has been declared.
data Draft {
  sender: NodeId,
  recipient: NodeId?,  // An alarm has none.
  written: Seconds,
  is_urgent: Bool,
  text: Text,
  line_number: Int,
}

spec fn Draft.is_among(self, node_count: Int) -> Bool {
  @sender < node_count and if @recipient is some(node) { node != @sender and node < node_count }
}

pub data Mistake { line_number: Int, problem: Text }

pub fn parse(input: [u8]) -> Plan {
  claim if succeeds { result.is_valid() }

  var plan = Plan {}, drafts = List<Draft>()
  for index, bytes in (input.strip_prefix("\u{feff}") else input).split('\n').list() {
    line = bytes.utf8() else fail Mistake { line_number: index + 1, problem: "it isn't UTF-8" }

    // A message's text runs to the end of the line, so a # in it doesn't start a comment.
    (before_colon, after_colon) = line.cut(':')
    (command, comment) = before_colon.cut('#')
    body = if comment is none { after_colon } else { none }
    var words = Words { words: command.words().list(), body, line_number: index + 1 }
    if not words.is_used_up() { plan.add_line(edit words, edit drafts) }
  }

  plan.add_mail(drafts)
  plan
}

fn Plan.add_line(edit self, edit words: Words, edit drafts: List<Draft>) {
  match words.next("a keyword") {
    "contact" => @add_contact(edit words)
    "message" => drafts.push(@message(edit words))
    "alarm" => drafts.push(@alarm(edit words))
    "loss" => @faults.loss = words.chance()
    "delays" => @faults.delays = words.setback()
    "repeats" => @faults.repeats = words.setback()
    "cuts" => @faults.cuts = words.chance()
    "crashes" => @faults.crashes = words.setback()
    "crash" => @add_outage(edit words)
    "resize" => @add_resize(edit words)
    keyword => {
      kind = Kind.from_name(keyword) else words.refuse("a line can't begin with \"{keyword}\"")
      @add_node(kind, edit words)
    }
  }

  words.finish()
}

// relay NAME slots N [reserve N]
fn Plan.add_node(edit self, kind: Kind, edit words: Words) {
  name = words.next("a name")
  if @nodes.any(node => node.name == name) { words.refuse("there's already a node called {name}") }
  slots = words.slots()
  reserve = if words.is_next("reserve") { words.reserve(slots) } else { 0 }
  @nodes.push(Node { name, kind, slots, reserve })
}

// contact A B at TIME for TIME [every TIME until TIME]
fn Plan.add_contact(edit self, edit words: Words) {
  ends = (@node(edit words), @node(edit words))
  if ends.0 == ends.1 { words.refuse("a contact needs two different nodes") }
  start = words.time_after("at")
  length = words.length_after("for")
  if not words.is_next("every") {
    @contacts.push(Contact { ends, start, length })
    return
  }

  period = words.length_after("every")
  last_start = words.time_after("until")
  if period < length { words.refuse("a contact can't repeat before it has ended") }
  if last_start < start { words.refuse("\"until\" is earlier than \"at\"") }
  @contacts.push(Contact { ends, start, length, period, count: (last_start - start) / period + 1 })
}

// message FROM TO at TIME [urgent]: TEXT
fn Plan.message(self, edit words: Words) -> Draft {
  (sender, recipient) = (@node(edit words), @node(edit words))
  if sender == recipient { words.refuse("a node can't send a message to itself") }
  written = words.time_after("at")
  is_urgent = words.is_next("urgent")
  if is_urgent { words.need("urgent") }
  Draft {
    sender,
    recipient,
    written,
    is_urgent,
    text: words.text(),
    line_number: words.line_number,
  }
}

// alarm FROM at TIME: TEXT
fn Plan.alarm(self, edit words: Words) -> Draft {
  sender = @node(edit words)
  written = words.time_after("at")
  text = words.text()
  Draft { sender, recipient: none, written, is_urgent: true, text, line_number: words.line_number }
}

// Numbers the messages as they're listed, and then the receipts.
fn Plan.add_mail(edit self, drafts: [Draft]) {
  proved require @messages.is_empty() and @alarms.is_empty()
  proved require every draft in drafts { draft.is_among(@nodes.size) }
  claim if succeeds { @is_valid() }

  var alarms = Set<MessageId>()
  for draft in drafts {
    Draft { sender, written, is_urgent, text, .. } = draft
    for recipient in draft.recipients(@nodes) {
      id = @messages.size + 1
      @messages.push(Message { id, sender, recipient, written, is_urgent, text })
      if draft.recipient is none { alarms.add(id) }
    }
  }

  var last = @messages.size
  for at, message in @messages {
    invariant @is_valid() and last >= @messages.size
    invariant every alarm, receipt in @alarms { alarm <= at and receipt <= last }

    if not alarms.has(message.id) { continue }
    last += 1
    @alarms[message.id] = last
  }
}

fn Draft.recipients(self, nodes: [Node]) -> List<NodeId> {
  // An alarm goes to every party but its sender.
  claim if succeeds {
    every node: NodeId {
      result.has(node) == match @recipient {
        some(recipient) => node == recipient
        none => nodes.get(node)?.kind == :party and node != @sender
      }
    }
  }

  if @recipient is some(recipient) { return [recipient] }
  var parties = List<NodeId>()
  for id, node in nodes {
    if node.kind is :party and id != @sender { parties.push(id) }
  }

  if parties.is_empty() {
    fail Mistake { line_number: @line_number, problem: "this alarm has no party to warn" }
  }

  parties
}

// crash NODE at TIME for TIME
fn Plan.add_outage(edit self, edit words: Words) {
  node = @node(edit words)
  start = words.time_after("at")
  @outages.push(Outage { node, start, length: words.length_after("for") })
}

// resize NODE at TIME slots N
fn Plan.add_resize(edit self, edit words: Words) {
  node = @node(edit words)
  time = words.time_after("at")
  slots = words.slots()
  reserve = @nodes[node].reserve
  if not can_reserve(slots, reserve) {
    words.refuse("a resize has to leave at least 2 ordinary slots beside the reserve of {reserve}")
  }

  @resizes.push(Resize { node, time, slots, line_number: words.line_number })
}

fn Plan.node(self, edit words: Words) -> NodeId {
  name = words.next("a node's name")
  @nodes.find_where(node => node.name == name)
    else words.refuse("no earlier line declares a node called {name}")
}

// One line, which is read a word at a time. `body` is what follows its colon.
type Words { words: List<Str>, body: Str?, line_number: Int, at: Size = 0 }

fn Words.refuse(self, problem: Str) -> never { fail Mistake { line_number: @line_number, problem } }

fn Words.is_used_up(self) -> Bool { @at == @words.size and @body is none }
fn Words.is_next(self, keyword: Str) -> Bool { @words.get(@at) == keyword }

fn Words.finish(self) {
  if not @is_used_up() { @refuse("unexpected \"{@words.get(@at) else ":"}\"") }
}

fn Words.next(edit self, expected: Str) -> Text {
  word = @words.get(@at) else @refuse("expected {expected}")
  @at += 1
  word
}

// Reads a word with `read`, which returns none if it isn't what's expected.
fn Words.next_as<T: Owned>(edit self, expected: Str, read: fn(Str) -> T?) -> T {
  word = @next(expected)
  read(word) else @refuse("expected {expected}, but found \"{word}\"")
}

fn Words.need(edit self, keyword: Str) {
  @next_as("\"{keyword}\"", word => if word == keyword { some(()) } else { none })
}

fn Words.text(edit self) -> Text {
  text = @body.take() else @refuse("expected a colon, and then the message's text")
  text.trim()
}

fn Words.number(edit self) -> Int { @next_as("a whole number", word => word.parse_digits(10)) }

fn Words.slots(edit self) -> Slots {
  @need("slots")
  Slots.of(@number())
    else @refuse("a node needs at least 2 slots, one for each direction, and at most 2^56")
}

fn Words.reserve(edit self, slots: Slots) -> Size {
  @need("reserve")
  if Size.of(@number()) is some(reserve) and reserve > 0 and can_reserve(slots, reserve) {
    return reserve
  }

  @refuse("a reserve needs at least 2 slots, and has to leave at least 2 ordinary ones")
}

fn Words.time_after(edit self, keyword: Str) -> Seconds {
  @need(keyword)
  @next_as(elapsed.expected_form, elapsed.parse)
}

fn Words.length_after(edit self, keyword: Str) -> Seconds {
  length = @time_after(keyword)
  if length == 0 {
    @refuse("the time after \"{keyword}\" has to be at least 1s")
  }

  length
}

fn Words.chance(edit self) -> Chance {
  @next_as("a chance from 0% to 100%", word => {
    percent = try (try word.strip_suffix("%")).to_float()
    Chance.of(percent / 100.0)
  })
}

// CHANCE up to TIME
fn Words.setback(edit self) -> Setback {
  chance = @chance()
  @need("up")
  Setback { chance, longest: @length_after("to") }
}
