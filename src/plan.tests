const two_nodes = "surface top slots 4\nparty deep slots 2\n"

test "a plan lists nodes, contacts and messages" {
  plan = parse("""
    # A comment: it's ignored.
    {two_nodes}
    contact top deep at 1m for 5s  # so is this: all of it
    contact deep top at 1h for 20s every 30m until 2h10m
    message deep top at 2m urgent: Rope #3 is cut: send another
    message top deep at 0s:
    """)
  expect plan.nodes == [
    Node { name: "top", kind: :surface, slots: 4 },
    Node { name: "deep", kind: :party, slots: 2 },
  ]
  expect plan.contacts == [
    Contact { ends: (0, 1), start: 60, length: 5 },
    Contact { ends: (1, 0), start: 3600, length: 20, period: 1800, count: 3 },
  ]
  text = "Rope #3 is cut: send another"
  expect plan.messages == [
    Message { id: 1, sender: 1, recipient: 0, written: 120, is_urgent: true, text },
    Message { id: 2, sender: 0, recipient: 1 },
  ]
}

fn problem_with(line: Str) -> Text {
  _ = parse(two_nodes + line) catch mistake {
    expect mistake.line_number == 3
    return mistake.problem
  }

  "none"
}

test "a mistake is reported with its line" {
  expect problem_with("rely a slots 2") == "a line can't begin with \"rely\""
  expect problem_with(": hello") == "expected a keyword"
  expect problem_with("relay top slots 2") == "there's already a node called top"
  expect problem_with("relay a") == "expected \"slots\""
  expect problem_with("relay a slots -2") == "expected a whole number, but found \"-2\""
  expect problem_with("relay a slots 1").starts_with("a node needs at least 2 slots")
  expect problem_with("relay a slots 2 more") == "unexpected \"more\""
  expect problem_with("relay a slots 2: more") == "unexpected \":\""
  expect problem_with("contact top sump") == "no earlier line declares a node called sump"
  expect problem_with("contact top top") == "a contact needs two different nodes"
  expect problem_with("contact top deep at 5").starts_with("expected a time such as")
  expect problem_with("contact top deep at 0s for 0s")
    == "the time after \"for\" has to be at least 1s"
  expect problem_with("contact top deep at 0s for 1h every 5s until 1d")
    == "a contact can't repeat before it has ended"
  expect problem_with("contact top deep at 2h for 5s every 1h until 1h")
    == "\"until\" is earlier than \"at\""
  expect problem_with("message top top at 0s: hi") == "a node can't send a message to itself"
  expect problem_with("message top deep at 0s") == "expected a colon, and then the message's text"
  expect problem_with("message top deep at 0s urgnet: hi") == "unexpected \"urgnet\""
}

test "a damaged plan is read or refused, without a panic" (position: u16, new_char: Char?) {
  var chars = "{two_nodes}contact top deep at 1h for 2s every 3m until 4d\nmessage top deep at 1s: hi".char_list()
  at = Int(position) % chars.size
  if new_char is some(char) { chars[at] = char } else { chars.truncate(at) }
  _ = parse(chars.map(char => "{char}").join("")) catch _ { Plan {} }
}

test "a byte-order mark and Windows line endings are accepted, and other encodings aren't" {
  expect parse("\u{feff}surface top slots 4\r\n\r\nparty deep slots 2\r\n") == parse(two_nodes)
  expect parse(['\n', 0xe9]) fails Mistake { line_number: 2, .. }
}

test "a plan says how often each fault happens" {
  expect parse("loss 25%\ndelays 12.5% up to 1m\nrepeats 100% up to 2s\ncuts 50%").faults
    == Faults {
      loss: 0.25,
      delays: Setback { chance: 0.125, longest: 60 },
      repeats: Setback { chance: 1.0, longest: 2 },
      cuts: 0.5,
    }
}

test "a chance has to be a percentage" {
  word = each("20", "101%", "-1%", "nan%", "%")
  expect problem_with("loss {word}") == "expected a chance from 0% to 100%, but found \"{word}\""
}

test "a plan can place crashes by hand, or leave them to chance" {
  plan = parse(two_nodes + "crash deep at 1m for 5s\ncrashes 25% up to 1h")
  expect plan.outages == [Outage { node: 1, start: 60, length: 5 }]
  expect plan.faults.crashes == Setback { chance: 0.25, longest: 3600 }
}

test "any kind of node can have a reserve" {
  kind = each(Kind.all)
  expect parse("{kind.name} a slots 4 reserve 2").nodes
    == [Node { name: "a", kind, slots: 4, reserve: 2 }]
}

test "a reserve and the ordinary slots each need a slot for either direction" {
  expect problem_with("relay a slots 5 reserve {each(0, 1, 4, 5, 6, Int.max_value())}")
    == "a reserve needs at least 2 slots, and has to leave at least 2 ordinary ones"
  expect problem_with("relay a slots 5 reserve") == "expected a whole number"
  expect problem_with("relay a slots 5 reserve 3") == "none"
}

test "an alarm is a message to each other party, numbered at its place, and receipts come last" {
  plan = parse("""
    {two_nodes}
    message top deep at 9s: Menu
    alarm top at 5s: Flood: #2 pitch
    relay sump slots 2
    party late slots 2
    message sump top at 0s urgent: Battery low
    alarm late at 1s: Rockfall
    """)
  flood = Message {
    id: 2,
    sender: 0,
    recipient: 1,
    written: 5,
    is_urgent: true,
    text: "Flood: #2 pitch",
  }

  expect plan.messages == [
    Message { id: 1, sender: 0, recipient: 1, written: 9, text: "Menu" },
    flood,
    Message { ..flood, id: 3, recipient: 3 },
    Message { id: 4, sender: 2, recipient: 0, is_urgent: true, text: "Battery low" },
    Message { id: 5, sender: 3, recipient: 1, written: 1, is_urgent: true, text: "Rockfall" },
  ]
  expect plan.alarms.keys() == [2, 3, 5] and plan.alarms.values() == [6, 7, 8]
}

test "a mistake in an alarm is reported with its line" {
  expect problem_with("alarm deep at 0s: hi\nrelay a slots 2") == "this alarm has no party to warn"
  expect problem_with("alarm top at 0s") == "expected a colon, and then the message's text"
  expect problem_with("alarm top at 0s urgent: hi") == "unexpected \"urgent\""
  expect problem_with("alarm a at 0s: hi\nparty a slots 2")
    == "no earlier line declares a node called a"
}

test "any kind of node can be resized, any number of times" {
  text = "{each(Kind.all).name} a slots 6 reserve 2\nresize a at 1m slots 4\nresize a at 0s slots 9"
  expect parse(text).resizes == [
    Resize { node: 0, time: 60, slots: 4, line_number: 2 },
    Resize { node: 0, time: 0, slots: 9, line_number: 3 },
  ]
}

test "a mistake in a resize is reported with its line" {
  expect problem_with("resize top at 1h slots {each(0, 1, Int.max_value())}")
    .starts_with("a node needs at least 2 slots")
  expect problem_with("resize top slots 4") == "expected \"at\", but found \"slots\""
  expect problem_with("resize top at 1h") == "expected \"slots\""
  expect problem_with("resize top at 1h slots 6 reserve 2") == "unexpected \"reserve\""
  expect problem_with("resize a at 1h slots 4\nrelay a slots 2")
    == "no earlier line declares a node called a"
}
