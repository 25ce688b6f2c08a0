// These tests run the real main on a simulated machine.
import server/scenarios { CommandResult, run_command }

const trip = """
  surface top slots 4
  relay sump slots 2
  party deep slots 3
  contact deep sump at 1h for 10s every 1h until 2h
  contact sump top at 1h30m for 10s
  message deep top at 10m: At camp
  message deep top at 20m urgent: Water rising
  message deep top at 30m: Out of tea
  message top deep at 5h: Come home
  """

fn with_tool(scene: fn()) {
  scenarios.run(main, autostart: false, files: [("trip", trip)], scene)
}

fn expect_report(arguments: Str, input: Str, report: Str) {
  with_tool(() => {
    expect run_command(arguments, input: input) == CommandResult { stdout: report }
  })
}

// ---- The command ----

test "a plan is read from a file, with its comments, and the later of two faults counts"
    with scenarios {
  file = """
    # Day one: the sump is rigged.
    surface top  slots 4
    relay   sump slots 2  # one slot each way
    party   deep slots 4

    contact deep sump at 1h for 2s every 1h until 2h
    contact sump top at 1h30m for 1s
    message deep top at 10m: Rope #3 is cut: send another
    message deep top at 20m urgent: Water rising
    loss 100%
    loss 0%
    """
  expected = """
    By 1h30m1s, 1 of 2 messages arrived.

    Arrived
    #  From  To   Written  Arrived  Text
    2  deep  top  20m      1h30m    [urgent] Water rising

    Not arrived
    #  From  To   Written  Where                    Text
    1  deep  top  10m      held by deep (no route)  Rope #3 is cut: send another

    Stores
    Node  Used  Holds
    top   0/4   nothing
    sump  0/2   nothing
    deep  1/4   #1

    6 transmissions: 0 lost, 0 out of contact, 0 delayed, 0 repeated. 0 crashes.

    """
  scenarios.run(main, autostart: false, files: [("trip.plan", file)], () => {
    expect run_command("trip.plan") == CommandResult { stdout: expected }
  })
}

test "an empty plan has nothing to report" with scenarios {
  with_tool(() => {
    expect run_command("", input: "").stdout == """
      By 0s, 0 of 0 messages arrived.

      0 transmissions: 0 lost, 0 out of contact, 0 delayed, 0 repeated. 0 crashes.

      """
  })
}

test "a seed repeats its run, and another seed gives another" with scenarios {
  input = "{trip}\nloss 50%\ndelays 50% up to 9s"
  with_tool(() => {
    first = run_command("--seed 1", input: input)
    expect first.exit_code == 0 and run_command("", input: input) == first
    expect run_command("--seed 2", input: input) != first
  })
}

test "each kind of mistake has its exit code" with scenarios {
  with_tool(() => {
    expect run_command("", input: "\nrelay sump")
      == CommandResult { exit_code: 1, stderr: "relay: line 2: expected \"slots\"\n" }
    expect run_command("missing")
      == CommandResult { exit_code: 2, stderr: "relay: \"missing\": no such file or folder\n" }
    expect run_command("trip --until soon").exit_code == 2
  })
}

test "an --until that isn't a time is a wrong option, and is named" with scenarios {
  with_tool(() => {
    result = run_command("--until soon", input: "surface top slots 2\n")
    expect result.exit_code == 2 and result.stdout == "" and result.stderr.contains("--until")
  })
}

// ---- Mistakes in a plan ----

test "a reserve that leaves one ordinary slot is a mistake" with scenarios {
  with_tool(() => {
    problem = "a reserve needs at least 2 slots, and has to leave at least 2 ordinary ones"
    expect run_command("", input: "surface top slots 4 reserve 2\nrelay sump slots 5 reserve 4\n")
      == CommandResult { exit_code: 1, stderr: "relay: line 2: {problem}\n" }
  })
}

test "an alarm with nobody to warn is a mistake" with scenarios {
  input = """
    surface top slots 4
    party deep slots 4
    alarm top at 1h: Flood coming
    alarm deep at 2h: Rockfall
    contact top deep at 3h for 10s
    """
  with_tool(() => {
    expect run_command("", input: input)
      == CommandResult { exit_code: 1, stderr: "relay: line 4: this alarm has no party to warn\n" }
  })
}

test "a resize that leaves under 2 ordinary slots is a mistake on its line" with scenarios {
  with_reserve = """
    surface top slots 4
    relay sump slots 6 reserve 2
    resize sump at 1h slots 4
    resize sump at 2h slots 3
    """
  without = """
    surface top slots 4
    resize top at 1h slots 2
    resize top at 2h slots 1
    """
  (input, problem) = each(
    (with_reserve, "4: a resize has to leave at least 2 ordinary slots beside the reserve of 2"),
    (without, "3: a node needs at least 2 slots, one for each direction, and at most 2^56"),
  )
  with_tool(() => {
    expect run_command("", input: input)
      == CommandResult { exit_code: 1, stderr: "relay: line {problem}\n" }
  })
}

// ---- The report and the log ----

test "the report shows what arrived, and who holds the rest" with scenarios {
  expected = """
    By 5h, 1 of 4 messages arrived.

    Arrived
    #  From  To   Written  Arrived  Text
    2  deep  top  20m      1h30m    [urgent] Water rising

    Not arrived
    #  From  To    Written  Where                    Text
    1  deep  top   10m      held by deep (no route)  At camp
    3  deep  top   30m      held by deep (no route)  Out of tea
    4  top   deep  5h       held by top (no route)   Come home

    Stores
    Node  Used  Holds
    top   1/4   #4
    sump  0/2   nothing
    deep  2/3   #1, #3

    22 transmissions: 0 lost, 0 out of contact, 0 delayed, 0 repeated. 0 crashes.

    """
  with_tool(() => {
    expect run_command("trip") == CommandResult { stdout: expected }
    expect run_command("", input: trip) == CommandResult { stdout: expected }
  })
}

test "--until shows a run partway through" with scenarios {
  expected = """
    By 45m, 0 of 4 messages arrived.

    Not arrived
    #  From  To    Written  Where                                   Text
    1  deep  top   10m      held by deep (due 1h30m at best)        At camp
    2  deep  top   20m      held by deep (due 1h30m at best)        [urgent] Water rising
    3  deep  top   30m      with its author (deep hasn't saved it)  Out of tea
    4  top   deep  5h       not written yet                         Come home

    Stores
    Node  Used  Holds
    top   0/4   nothing
    sump  0/2   nothing
    deep  2/3   #1, #2

    0 transmissions: 0 lost, 0 out of contact, 0 delayed, 0 repeated. 0 crashes.

    """
  with_tool(() => {
    expect run_command("trip --until 45m") == CommandResult { stdout: expected }
  })
}

test "the report marks a node that's down" with scenarios {
  with_tool(() => {
    result = run_command("--until 45m", input: "{trip}\ncrash deep at 40m for 1h")
    expect result.stdout.contains("deep (down)  2/3   #1, #2\n")
  })
}

test "--log tells each message's story before the report" with scenarios {
  input = """
    surface top slots 2
    relay sump slots 2
    party deep slots 3
    contact deep sump at 1m for 2s
    contact sump top at 2m for 2s
    crash top at 90s for 31s
    message deep top at 5s: one
    message deep top at 6s: two
    """
  expected = """
    5s          deep is handed #1 by its author
    5s          deep saves #1
    6s          deep is handed #2 by its author
    6s          deep saves #2
    1m          deep offers #1 to sump
    1m          sump saves #1 from deep
    1m          sump sends deep its acknowledgment of #1
    1m          deep hears sump's acknowledgment of #1, and drops its copy
    1m1s        deep offers #2 to sump
    1m1s        sump has no room for #2 from deep
    1m1s        sump sends deep its refusal of #2
    1m1s        deep hears sump's refusal of #2
    1m30s       top crashes, and is down until 2m1s
    2m          sump offers #1 to top
    2m          top misses a transmission from sump
    2m1s        top restarts
    2m1s        sump offers #1 to top
    2m1s        top receives #1 from sump
    2m1s        top sends sump its acknowledgment of #1
    2m1s        sump hears top's acknowledgment of #1, and drops its copy
    """
  with_tool(() => {
    report_text = run_command("", input: input).stdout
    expect run_command("--log", input: input)
      == CommandResult { stdout: "{expected}\n\n{report_text}" }
  })
}

test "the time due allows for a change in the order of depth, and the message arrives then"
    with scenarios {
  input = """
    surface top slots 4
    relay sump slots 4
    relay west slots 4
    party deep slots 4
    contact sump west at 2d for 10s every 1h until 30d
    contact top west at 3d for 10s every 1h until 30d
    contact top deep at 4d for 10s every 1h until 30d
    contact top sump at 9d for 10s every 1h until 30d
    message sump deep at 0s: Need rope
    """
  expect_report("--until 1h", input, """
    By 1h, 0 of 1 message arrived.

    Not arrived
    #  From  To    Written  Where                          Text
    1  sump  deep  0s       held by sump (due 4d at best)  Need rope

    Stores
    Node  Used  Holds
    top   0/4   nothing
    sump  1/4   #1
    west  0/4   nothing
    deep  0/4   nothing

    0 transmissions: 0 lost, 0 out of contact, 0 delayed, 0 repeated. 0 crashes.

    """)

  expect_report("--until 5d", input, """
    By 5d, 1 of 1 message arrived.

    Arrived
    #  From  To    Written  Arrived  Text
    1  sump  deep  0s       4d       Need rope

    Stores
    Node  Used  Holds
    top   0/4   nothing
    sump  0/4   nothing
    west  0/4   nothing
    deep  0/4   nothing

    6 transmissions: 0 lost, 0 out of contact, 0 delayed, 0 repeated. 0 crashes.

    """)
}

// ---- Radio faults ----

test "a lost offer is made again in the next second" with scenarios {
  input = """
    surface top slots 2
    party deep slots 2
    contact deep top at 1m for 2s every 1m until 2m
    message deep top at 0s: At camp
    loss 100%
    """
  expect_report("--until 90s --log", input, """
    0s          deep is handed #1 by its author
    0s          deep saves #1
    1m          deep offers #1 to top (lost)
    1m1s        deep offers #1 to top (lost)

    By 1m30s, 0 of 1 message arrived.

    Not arrived
    #  From  To   Written  Where                          Text
    1  deep  top  0s       held by deep (due 2m at best)  At camp

    Stores
    Node  Used  Holds
    top   0/2   nothing
    deep  1/2   #1

    2 transmissions: 2 lost, 0 out of contact, 0 delayed, 0 repeated. 0 crashes.

    """)
}

test "an offer that's delayed past the end of its contact is saved, and gets no answer"
    with scenarios {
  input = """
    surface top slots 2
    relay sump slots 2
    party deep slots 2
    contact deep sump at 1m for 1s every 1h until 3h
    contact sump top at 30m for 1s every 1h until 3h
    message deep top at 0s: At camp
    delays 100% up to 1s
    """
  expect_report("--until 10m --log", input, """
    0s          deep is handed #1 by its author
    0s          deep saves #1
    1m          deep offers #1 to sump (delayed 1s)
    1m1s        sump saves #1 from deep
    1m1s        sump sends deep its acknowledgment of #1 (out of contact)

    By 10m, 0 of 1 message arrived.

    Not arrived
    #  From  To   Written  Where                                                                Text
    1  deep  top  0s       held by sump (due 30m at best) and held by deep (due 1h30m at best)  At camp

    Stores
    Node  Used  Holds
    top   0/2   nothing
    sump  1/2   #1
    deep  1/2   #1

    2 transmissions: 0 lost, 1 out of contact, 1 delayed, 0 repeated. 0 crashes.

    """)
}

test "a repeated offer is answered again, and its message is received once" with scenarios {
  input = """
    surface top slots 2
    party deep slots 2
    contact deep top at 1m for 5s
    message deep top at 0s: At camp
    repeats 100% up to 1s
    """
  expect_report("--until 2m --log", input, """
    0s          deep is handed #1 by its author
    0s          deep saves #1
    1m          deep offers #1 to top (repeated 1s later)
    1m          top receives #1 from deep
    1m          top sends deep its acknowledgment of #1 (repeated 1s later)
    1m          deep hears top's acknowledgment of #1, and drops its copy
    1m1s        top has already received #1 from deep
    1m1s        top sends deep its acknowledgment of #1 (repeated 1s later)
    1m1s        deep hears top's acknowledgment of #1
    1m1s        deep hears top's acknowledgment of #1
    1m2s        deep hears top's acknowledgment of #1

    By 2m, 1 of 1 message arrived.

    Arrived
    #  From  To   Written  Arrived  Text
    1  deep  top  0s       1m       At camp

    Stores
    Node  Used  Holds
    top   0/2   nothing
    deep  0/2   nothing

    3 transmissions: 0 lost, 0 out of contact, 0 delayed, 3 repeated. 0 crashes.

    """)
}

test "a contact that's cut in its first second carries nothing" with scenarios {
  input = """
    surface top slots 2
    party deep slots 2
    contact deep top at 1h for 1s every 1h until 3h
    message deep top at 10m urgent: Water rising
    cuts 100%
    """
  expect_report("--until 5h --seed 7", input, """
    By 5h, 0 of 1 message arrived.

    Not arrived
    #  From  To   Written  Where                    Text
    1  deep  top  10m      held by deep (no route)  [urgent] Water rising

    Stores
    Node  Used  Holds
    top   0/2   nothing
    deep  1/2   #1

    3 transmissions: 0 lost, 3 out of contact, 0 delayed, 0 repeated. 0 crashes.

    """)
}

// ---- A node's own mail ----

test "a message that has just missed its last contact doesn't take its node's last slot"
    with scenarios {
  input = """
    surface top slots 4
    party deep slots 2
    party survey slots 2
    contact deep survey at 1h for 1s
    contact deep top at 2h for 10s every 1h until 9h
    message deep survey at 10m: Need rope
    message deep survey at 20m: Need bolts
    message deep top at 90m urgent: Water rising
    """
  expect_report("--until 3h", input, """
    By 3h, 2 of 3 messages arrived.

    Arrived
    #  From  To      Written  Arrived  Text
    1  deep  survey  10m      1h       Need rope
    3  deep  top     1h30m    2h       [urgent] Water rising

    Not arrived
    #  From  To      Written  Where                                   Text
    2  deep  survey  20m      with its author (deep hasn't saved it)  Need bolts

    Stores
    Node    Used  Holds
    top     0/4   nothing
    deep    0/2   nothing
    survey  0/2   nothing

    4 transmissions: 0 lost, 0 out of contact, 0 delayed, 0 repeated. 0 crashes.

    """)
}

test "a receipt that has just missed its last contact doesn't take a reserved slot" with scenarios {
  input = """
    surface top slots 4
    party deep slots 4 reserve 2
    party survey slots 2
    contact survey deep at 1h for 1s
    contact deep top at 2h for 1s
    alarm survey at 10m: Flood
    message deep top at 80m: Menu
    message deep top at 90m urgent: Water rising
    """
  expect_report("--until 3h", input, """
    By 3h, 2 of 4 messages arrived.

    Arrived
    #  From    To    Written  Arrived  Text
    1  survey  deep  10m      1h       [urgent] Flood
    3  deep    top   1h30m    2h       [urgent] Water rising

    Not arrived
    #  From  To      Written  Where                                   Text
    2  deep  top     1h20m    held by deep (no route)                 Menu
    4  deep  survey  1h       with its author (deep hasn't saved it)  [urgent] Receipt for #1

    Roll call
    #  Party  Warned  Confirmed
    1  deep   1h      no

    Stores
    Node    Used  Holds
    top     0/4   nothing
    deep    1/4   #2
    survey  0/2   nothing

    4 transmissions: 0 lost, 0 out of contact, 0 delayed, 0 repeated. 0 crashes.

    """)
}

// ---- Links that open and close ----

// A chain of relays, whose lower part is rigged at `rigged`, and a second entrance that meets the
// lower relay at the given times. A message sets out each way at `written`.
fn with_second_entrance(entrance: Str, written: Str, rigged: Str = "") -> Text {
  """
    surface top slots 4
    relay upper slots 2
    party camp slots 2
    relay lower slots 2
    party deep slots 4
    contact top lower {entrance}
    contact top upper at 0s for 10s every 1h until 30d
    contact upper camp at 10m for 10s every 1h until 30d
    contact camp lower at {rigged}30m for 10s every 1h until 30d
    contact lower deep at {rigged}20m for 10s every 1h until 30d
    message top deep at {written}: Rain tonight
    message deep top at {written}: Staying at camp
    """
}

// Expects both of those messages to have gone by the chain, and none of their offers to be refused.
fn expect_both_arrived(until: Str, input: Str, rows: Str) {
  expect_report("--until {until}", input, """
    By {until}, 2 of 2 messages arrived.

    Arrived
    {rows}

    Stores
    Node   Used  Holds
    top    0/4   nothing
    upper  0/2   nothing
    camp   0/2   nothing
    lower  0/2   nothing
    deep   0/4   nothing

    16 transmissions: 0 lost, 0 out of contact, 0 delayed, 0 repeated. 0 crashes.

    """)
}

test "an entrance that has shut doesn't jam the relays, even one that waited at the surface"
    with scenarios {
  rigged = each("", "17d")
  input = with_second_entrance("at 0s for 10s every 1h until 16d", written: "20d", rigged)
  expect_both_arrived("21d", input, """
    #  From  To    Written  Arrived   Text
    1  top   deep  20d      20d1h20m  Rain tonight
    2  deep  top   20d      20d2h     Staying at camp
    """)
}

test "mail doesn't wait for an entrance that has yet to open" with scenarios {
  input = with_second_entrance("at 10d for 10s every 1h until 30d", written: "1d")
  expect_both_arrived("2d", input, """
    #  From  To    Written  Arrived  Text
    1  top   deep  1d       1d1h20m  Rain tonight
    2  deep  top   1d       1d2h     Staying at camp
    """)
}

test "a chain with two surfaces doesn't jam when one of its links first opens at noon"
    with scenarios {
  input = """
    surface top slots 2
    surface east slots 2
    relay sump slots 2
    party deep slots 2
    contact deep top at 0s for 10s every 1h until 30d
    contact top sump at 12h for 10s every 1d until 30d
    contact sump east at 0s for 10s every 1h until 30d
    message east deep at 1h: Menu
    message sump deep at 1h: Battery low
    message deep east at 1h urgent: Water rising
    """
  with_tool(() => {
    report = run_command("--until 12h10s", input: input).stdout
    expect report.starts_with("By 12h10s, 3 of 3 messages arrived.\n")
    expect report
      == run_command("--until 12h10s", input: input.replace("surface east", "relay east")).stdout
  })
}

// ---- Silent relays ----

// The quick way is by east and sump, and the other is by west.
const two_ways_down = """
  surface top slots 4
  relay east slots 3
  relay sump slots 3
  relay west slots 3
  party deep slots 4
  contact top east at 10m for 1s every 12h until 5d
  contact east sump at 20m for 1s every 1h until 5d
  contact sump deep at 30m for 1s every 1h until 5d
  contact top west at 1h for 1s every 12h until 5d
  contact west deep at 1h30m for 1s every 1h until 5d
  message top deep at 5m urgent: Flood coming, get high

  """

test "mail turns back from a relay that stays down, and goes round it" with scenarios {
  input = two_ways_down + "crash sump at 0s for 30d"
  expect_report("--until 1d", input, """
    By 1d, 1 of 1 message arrived.

    Arrived
    #  From  To    Written  Arrived  Text
    1  top   deep  5m       13h30m   [urgent] Flood coming, get high

    Stores
    Node         Used  Holds
    top          0/4   nothing
    east         0/3   nothing
    sump (down)  0/3   nothing
    west         0/3   nothing
    deep         0/4   nothing

    20 transmissions: 0 lost, 0 out of contact, 0 delayed, 0 repeated. 1 crash.

    """)
}

test "a relay that comes back before its mail has turned back carries it" with scenarios {
  input = two_ways_down + "crash sump at 0s for 6h"
  expect_report("--until 1d", input, """
    By 1d, 1 of 1 message arrived.

    Arrived
    #  From  To    Written  Arrived  Text
    1  top   deep  5m       6h30m    [urgent] Flood coming, get high

    Stores
    Node  Used  Holds
    top   0/4   nothing
    east  0/3   nothing
    sump  0/3   nothing
    west  0/3   nothing
    deep  0/4   nothing

    12 transmissions: 0 lost, 0 out of contact, 0 delayed, 0 repeated. 1 crash.

    """)
}

test "mail turns back through several relays, and none hands it back" with scenarios {
  input = """
    surface top slots 4
    relay east slots 3
    relay pitch slots 3
    relay sump slots 3
    relay west slots 3
    party deep slots 4
    contact top east at 10m for 10s every 13h until 5d
    contact east pitch at 15m for 10s every 12h until 5d
    contact pitch sump at 20m for 1s every 1h until 5d
    contact sump deep at 30m for 1s every 1h until 5d
    contact top west at 1h for 10s every 13h until 5d
    contact west deep at 1h30m for 1s every 1h until 5d
    crash sump at 0s for 30d
    message top deep at 5m: Bring the drill out
    """
  expect_report("--until 1d", input, """
    By 1d, 1 of 1 message arrived.

    Arrived
    #  From  To    Written  Arrived  Text
    1  top   deep  5m       14h30m   Bring the drill out

    Stores
    Node         Used  Holds
    top          0/4   nothing
    east         0/3   nothing
    pitch        0/3   nothing
    sump (down)  0/3   nothing
    west         0/3   nothing
    deep         0/4   nothing

    24 transmissions: 0 lost, 0 out of contact, 0 delayed, 0 repeated. 1 crash.

    """)
}

test "mail on its way up turns back too, urgent messages first" with scenarios {
  input = """
    surface top slots 4
    relay sump slots 3
    relay east slots 3
    relay west slots 3
    party deep slots 4
    contact deep east at 10m for 10s every 12h until 5d
    contact east sump at 20m for 1s every 1h until 5d
    contact sump top at 30m for 10s every 1h until 5d
    contact deep west at 1h for 10s every 12h until 5d
    contact west top at 1h30m for 10s every 1h until 5d
    crash sump at 0s for 30d
    message deep top at 2m: At camp
    message deep top at 5m urgent: Need a stretcher
    """
  expect_report("--until 1d", input, """
    By 1d, 2 of 2 messages arrived.

    Arrived
    #  From  To   Written  Arrived   Text
    1  deep  top  2m       13h30m1s  At camp
    2  deep  top  5m       13h30m    [urgent] Need a stretcher

    Stores
    Node         Used  Holds
    top          0/4   nothing
    sump (down)  0/3   nothing
    east         0/3   nothing
    west         0/3   nothing
    deep         0/4   nothing

    28 transmissions: 0 lost, 0 out of contact, 0 delayed, 0 repeated. 1 crash.

    """)
}

test "mail with no way round waits for the relay to come back" with scenarios {
  input = """
    surface top slots 4
    relay east slots 3
    relay sump slots 3
    party deep slots 4
    contact top east at 10m for 1s every 12h until 5d
    contact east sump at 20m for 1s every 1h until 5d
    contact sump deep at 30m for 1s every 1h until 5d
    crash sump at 0s for 2d
    message top deep at 5m urgent: Flood coming, get high
    """
  expect_report("--until 3d", input, """
    By 3d, 1 of 1 message arrived.

    Arrived
    #  From  To    Written  Arrived  Text
    1  top   deep  5m       2d30m    [urgent] Flood coming, get high

    Stores
    Node  Used  Holds
    top   0/4   nothing
    east  0/3   nothing
    sump  0/3   nothing
    deep  0/4   nothing

    54 transmissions: 0 lost, 0 out of contact, 0 delayed, 0 repeated. 1 crash.

    """)
}

// The first message goes round by west while sump is down, though that takes a week.
const early_outage = """
  surface top slots 4
  relay sump slots 4
  relay west slots 4
  party deep slots 4
  contact deep west at 10m for 10s every 1h until 90d
  contact deep sump at 30m for 10s every 1h until 90d
  contact sump top at 40m for 10s every 1h until 90d
  contact west top at 0s for 10s every 7d until 90d
  crash sump at 0s for 4d
  message deep top at 1h: At camp

  """

test "mail doesn't avoid a relay that has been heard from since its outage" with scenarios {
  input =
    early_outage + "message top deep at 4d2h: Menu\nmessage deep top at 5d urgent: Water rising"
  expect_report("--until 8d", input, """
    By 8d, 3 of 3 messages arrived.

    Arrived
    #  From  To    Written  Arrived  Text
    1  deep  top   1h       7d       At camp
    2  top   deep  4d2h     4d3h30m  Menu
    3  deep  top   5d       5d40m    [urgent] Water rising

    Stores
    Node  Used  Holds
    top   0/4   nothing
    sump  0/4   nothing
    west  0/4   nothing
    deep  0/4   nothing

    852 transmissions: 0 lost, 0 out of contact, 0 delayed, 0 repeated. 1 crash.

    """)
}

test "mail doesn't avoid a relay for an outage that ended weeks ago" with scenarios {
  input = early_outage + "message deep top at 32d urgent: Water rising"
  expect_report("--until 36d", input, """
    By 36d, 2 of 2 messages arrived.

    Arrived
    #  From  To   Written  Arrived  Text
    1  deep  top  1h       7d       At camp
    2  deep  top  32d      32d40m   [urgent] Water rising

    Stores
    Node  Used  Holds
    top   0/4   nothing
    sump  0/4   nothing
    west  0/4   nothing
    deep  0/4   nothing

    848 transmissions: 0 lost, 0 out of contact, 0 delayed, 0 repeated. 1 crash.

    """)
}

test "one neighbor's outages don't keep mail waiting at another that's dead" with scenarios {
  input = """
    surface top slots 4
    relay sump slots 4
    relay west slots 4
    relay camp slots 4
    party deep slots 4
    party survey slots 4
    contact deep camp at 10m for 10s every 1h until 90d
    contact camp sump at 20m for 2s every 6h until 90d
    contact sump top at 30m for 10s every 1h until 90d
    contact deep west at 40m for 10s every 1h until 90d
    contact west top at 50m for 10s every 12h until 90d
    contact camp survey at 0s for 90d
    crash sump at 11d for 200d
    message deep top at 12d5h urgent: Water rising
    crash survey at 1d for 10m
    message camp survey at 1d: Weather
    crash survey at 2d for 10m
    message camp survey at 2d: Weather
    crash survey at 3d for 10m
    message camp survey at 3d: Weather
    crash survey at 4d for 10m
    message camp survey at 4d: Weather
    crash survey at 5d for 10m
    message camp survey at 5d: Weather
    crash survey at 6d for 10m
    message camp survey at 6d: Weather
    crash survey at 7d for 10m
    message camp survey at 7d: Weather
    crash survey at 8d for 10m
    message camp survey at 8d: Weather
    crash survey at 9d for 10m
    message camp survey at 9d: Weather
    """
  expect_report("--until 14d", input, """
    By 14d, 10 of 10 messages arrived.

    Arrived
    #   From  To      Written  Arrived  Text
    1   deep  top     12d5h    13d50m   [urgent] Water rising
    2   camp  survey  1d       1d10m    Weather
    3   camp  survey  2d       2d10m    Weather
    4   camp  survey  3d       3d10m    Weather
    5   camp  survey  4d       4d10m    Weather
    6   camp  survey  5d       5d10m    Weather
    7   camp  survey  6d       6d10m    Weather
    8   camp  survey  7d       7d10m    Weather
    9   camp  survey  8d       8d10m    Weather
    10  camp  survey  9d       9d10m    Weather

    Stores
    Node         Used  Holds
    top          0/4   nothing
    sump (down)  0/4   nothing
    west         0/4   nothing
    camp         0/4   nothing
    deep         0/4   nothing
    survey       0/4   nothing

    5,432 transmissions: 0 lost, 0 out of contact, 0 delayed, 0 repeated. 10 crashes.

    """)
}

// ---- Swaps ----

test "two messages that meet head on beside a dead relay are swapped, and both arrive"
    with scenarios {
  input = """
    surface top slots 3
    relay sump slots 2
    relay upper slots 2
    relay lower slots 2
    relay west slots 2
    party deep slots 3
    contact deep lower at 0s for 1s every 12h until 9d
    contact lower upper at 10m for 1s every 6h until 9d
    contact upper sump at 20m for 1s every 1h until 9d
    contact sump top at 30m for 1s every 1h until 9d
    contact deep west at 40m for 1s every 1h until 9d
    contact west top at 50m for 1s every 12h until 9d
    crash sump at 0s for 30d
    message deep top at 0s: Need rope
    message lower top at 1h: Battery low
    """
  expect_report("--until 9d", input, """
    By 9d, 2 of 2 messages arrived.

    Arrived
    #  From   To   Written  Arrived   Text
    1  deep   top  0s       1d12h50m  Need rope
    2  lower  top  1h       2d50m     Battery low

    Stores
    Node         Used  Holds
    top          0/3   nothing
    sump (down)  0/2   nothing
    upper        0/2   nothing
    lower        0/2   nothing
    west         0/2   nothing
    deep         0/3   nothing

    64 transmissions: 0 lost, 0 out of contact, 0 delayed, 0 repeated. 1 crash.

    """)
}

test "a slot that was lent leaves no jam once both relays are back" with scenarios {
  input = """
    surface top slots 2
    relay r0 slots 2
    relay r1 slots 2
    relay r2 slots 2
    relay r3 slots 2
    relay r4 slots 2
    relay r5 slots 2
    party deep slots 2
    contact top r0 at 31s for 10s every 1h until 20d
    contact r0 r1 at 16m25s for 10s every 1h until 20d
    contact r1 r2 at 47m26s for 10s every 1h until 20d
    contact r2 deep at 47m47s for 10s every 1h until 20d
    contact deep r3 at 22m9s for 10s every 1h until 20d
    contact r3 r4 at 22m45s for 10s every 1h until 20d
    contact r4 r5 at 23m3s for 10s every 1h until 20d
    contact r5 top at 55m17s for 10s every 1h until 20d
    message r2 r4 at 1d1h1m29s: x
    message r1 r5 at 1d31m58s urgent: x
    message r2 top at 1d1h47m13s: x
    message r5 r1 at 1d22m36s: x
    message top r2 at 1d1m5s: x
    message deep top at 1d54m3s: x
    message r0 r2 at 1d51m58s: x
    message top deep at 1d18m23s: x
    crash r0 at 1d41m6s for 3h54m47s
    crash r3 at 1d28m10s for 16h35m17s
    """
  with_tool(() => {
    report = run_command("--until 8d", input: input).stdout
    expect report.starts_with("By 8d, 8 of 8 messages arrived.\n")
  })
}

// ---- Reserves ----

test "a reserve gets urgent mail past routine mail" with scenarios {
  input = """
    surface top slots 8
    relay r1 slots 5 reserve 2
    relay r2 slots 5 reserve 2
    party near slots 4
    party far slots 4
    contact top r1 at 0s for 10s every 10m until 3d
    contact r1 r2 at 5m for 10s every 10m until 3d
    contact r2 near at 7m for 10s every 10m until 3d
    contact r2 far at 22h for 10s every 1d until 3d
    message top far at 1h: Football scores
    message top far at 1h: Menu
    message top far at 1h: Crossword
    message top far at 1h: Letter from home
    message top near at 2h urgent: Flood coming, get high
    """
  expect_report("--until 3h", input, """
    By 3h, 1 of 5 messages arrived.

    Arrived
    #  From  To    Written  Arrived  Text
    5  top   near  2h       2h7m     [urgent] Flood coming, get high

    Not arrived
    #  From  To   Written  Where                         Text
    1  top   far  1h       held by r2 (due 22h at best)  Football scores
    2  top   far  1h       held by r2 (due 22h at best)  Menu
    3  top   far  1h       held by r1 (due 22h at best)  Crossword
    4  top   far  1h       held by r1 (due 22h at best)  Letter from home

    Stores
    Node  Used  Holds
    top   0/8   nothing
    r1    2/5   #3, #4
    r2    2/5   #1, #2
    near  0/4   nothing
    far   0/4   nothing

    252 transmissions: 0 lost, 0 out of contact, 0 delayed, 0 repeated. 0 crashes.

    """)
}

test "urgent mail takes an ordinary slot when the reserve has none for it" with scenarios {
  input = """
    surface top slots 8
    relay sump slots 4 reserve 2
    party deep slots 4
    contact top sump at 10m for 5s every 1h until 1d
    contact sump deep at 5h for 5s every 5h until 1d
    message top deep at 1m urgent: Rain
    message top deep at 2m urgent: More rain
    message top deep at 3m urgent: Stay put
    message top deep at 0s: Menu
    """
  expect_report("--until 50m", input, """
    By 50m, 0 of 4 messages arrived.

    Not arrived
    #  From  To    Written  Where                          Text
    1  top   deep  1m       held by sump (due 5h at best)  [urgent] Rain
    2  top   deep  2m       held by sump (due 5h at best)  [urgent] More rain
    3  top   deep  3m       held by top (due 5h at best)   [urgent] Stay put
    4  top   deep  0s       held by top (due 5h at best)   Menu

    Stores
    Node  Used  Holds
    top   2/8   #3, #4
    sump  2/4   #1, #2
    deep  0/4   nothing

    10 transmissions: 0 lost, 0 out of contact, 0 delayed, 0 repeated. 0 crashes.

    """)
}

test "a reserve's refusals of routine mail don't send urgent mail on a detour" with scenarios {
  input = """
    surface top slots 8
    relay east slots 4 reserve 2
    relay west slots 4
    party team slots 4
    party far slots 4
    contact top east at 20m for 2s every 1h until 3d
    contact top west at 10m for 2s every 1h until 3d
    contact east team at 30m for 2s every 1h until 3d
    contact west team at 3h for 2s every 4h until 3d
    contact east far at 22h for 2s every 1d until 3d
    message top far at 0s: Football scores
    message top far at 0s: Menu
    message top team at 8h urgent: Flood coming, get high
    """
  expect_report("--until 12h", input, """
    By 12h, 1 of 3 messages arrived.

    Arrived
    #  From  To    Written  Arrived  Text
    3  top   team  8h       8h30m    [urgent] Flood coming, get high

    Not arrived
    #  From  To   Written  Where                           Text
    1  top   far  0s       held by east (due 22h at best)  Football scores
    2  top   far  0s       held by top (due 22h at best)   Menu

    Stores
    Node  Used  Holds
    top   1/8   #2
    east  1/4   #1
    west  0/4   nothing
    team  0/4   nothing
    far   0/4   nothing

    50 transmissions: 0 lost, 0 out of contact, 0 delayed, 0 repeated. 0 crashes.

    """)
}

// ---- Alarms ----

test "an alarm warns every party, even one that's declared later, and each confirms"
    with scenarios {
  input = """
    surface top slots 8
    relay sump slots 6 reserve 3
    party rigging slots 4
    alarm top at 1h: Flood coming, get high
    party survey slots 4
    contact top sump at 0s for 10s every 30m until 1d
    contact sump rigging at 10m for 10s every 1h until 1d
    contact sump survey at 20m for 1s every 1h until 1d
    message rigging top at 5m: Pitch is rigged
    """
  expect_report("--until 4h", input, """
    By 4h, 5 of 5 messages arrived.

    Arrived
    #  From     To       Written  Arrived  Text
    1  top      rigging  1h       1h10m    [urgent] Flood coming, get high
    2  top      survey   1h       1h20m    [urgent] Flood coming, get high
    3  rigging  top      5m       30m      Pitch is rigged
    4  rigging  top      1h10m    1h30m    [urgent] Receipt for #1
    5  survey   top      1h20m    2h30m    [urgent] Receipt for #2

    Roll call
    #  Party    Warned  Confirmed
    1  rigging  1h10m   1h30m
    2  survey   1h20m   2h30m

    Stores
    Node     Used  Holds
    top      0/8   nothing
    sump     0/6   nothing
    rigging  0/4   nothing
    survey   0/4   nothing

    20 transmissions: 0 lost, 0 out of contact, 0 delayed, 0 repeated. 0 crashes.

    """)
}

test "the roll call shows a party that an alarm can't reach" with scenarios {
  input = """
    surface top slots 8
    relay sump slots 6 reserve 3
    party a slots 4
    party b slots 4
    contact top sump at 0s for 10s every 1h until 2d
    contact sump a at 2h30m for 10s
    contact sump b at 40m for 10s every 1h until 2d
    message top a at 1h: Supper at eight
    message top a at 1h: Bring the drill out
    alarm top at 5h: Flood coming, get high
    crash a at 2h for 1h
    """
  expect_report("--until 8h", input, """
    By 8h, 2 of 5 messages arrived.

    Arrived
    #  From  To   Written  Arrived  Text
    4  top   b    5h       5h40m    [urgent] Flood coming, get high
    6  b     top  5h40m    6h       [urgent] Receipt for #4

    Not arrived
    #  From  To  Written  Where                    Text
    1  top   a   1h       held by sump (no route)  Supper at eight
    2  top   a   1h       held by sump (no route)  Bring the drill out
    3  top   a   5h       held by top (no route)   [urgent] Flood coming, get high

    Roll call
    #  Party  Warned  Confirmed
    3  a      no      no
    4  b      5h40m   6h

    Stores
    Node  Used  Holds
    top   1/8   #3
    sump  2/6   #1, #2
    a     0/4   nothing
    b     0/4   nothing

    22 transmissions: 0 lost, 0 out of contact, 0 delayed, 0 repeated. 1 crash.

    """)
}

test "the roll call shows receipts on their way, and alarms that have yet to be written"
    with scenarios {
  input = """
    surface top slots 4
    relay sump slots 6 reserve 3
    party a slots 4
    party b slots 4
    party c slots 4 reserve 2
    contact top sump at 0s for 10s every 1h until 1d
    contact sump a at 10m for 10s every 1h until 1d
    contact sump b at 20m for 10s every 1h until 1d
    contact sump c at 30m for 1s every 1h until 1d
    alarm a at 1h: Rockfall at the second pitch
    alarm top at 9h: Everyone out
    """
  expect_report("--until 1h45m", input, """
    By 1h45m, 2 of 7 messages arrived.

    Arrived
    #  From  To  Written  Arrived  Text
    1  a     b   1h       1h20m    [urgent] Rockfall at the second pitch
    2  a     c   1h       1h30m    [urgent] Rockfall at the second pitch

    Not arrived
    #  From  To  Written  Where                             Text
    3  top   a   9h       not written yet                   [urgent] Everyone out
    4  top   b   9h       not written yet                   [urgent] Everyone out
    5  top   c   9h       not written yet                   [urgent] Everyone out
    6  b     a   1h20m    held by sump (due 2h10m at best)  [urgent] Receipt for #1
    7  c     a   1h30m    held by c (due 3h10m at best)     [urgent] Receipt for #2

    Roll call
    #  Party  Warned  Confirmed
    1  b      1h20m   no
    2  c      1h30m   no
    3  a      no      no
    4  b      no      no
    5  c      no      no

    Stores
    Node  Used  Holds
    top   0/4   nothing
    sump  1/6   #6
    a     0/4   nothing
    b     0/4   nothing
    c     1/4   #7

    10 transmissions: 0 lost, 0 out of contact, 0 delayed, 0 repeated. 0 crashes.

    """)
}

// ---- Resizes ----

test "a relay that grows takes more mail from that second" with scenarios {
  input = """
    surface top slots 4
    relay sump slots 2
    party deep slots 4
    contact deep sump at 1h for 3s every 1h until 2h
    contact sump top at 3h for 10s
    message deep top at 10m: At camp
    message deep top at 20m: Need rope
    message deep top at 30m: All well
    resize sump at 2h slots 4
    """
  expect_report("--until 4h", input, """
    By 4h, 3 of 3 messages arrived.

    Arrived
    #  From  To   Written  Arrived  Text
    1  deep  top  10m      3h       At camp
    2  deep  top  20m      3h1s     Need rope
    3  deep  top  30m      3h2s     All well

    Stores
    Node  Used  Holds
    top   0/4   nothing
    sump  0/4   nothing
    deep  0/4   nothing

    16 transmissions: 0 lost, 0 out of contact, 0 delayed, 0 repeated. 0 crashes.

    """)
}

test "a relay that shrinks takes less mail" with scenarios {
  input = """
    surface top slots 4
    relay sump slots 6
    party deep slots 4
    contact deep sump at 1h for 3s every 2h until 9h
    contact sump top at 2h for 10s every 2h until 10h
    message deep top at 10m: At camp
    message deep top at 20m: Need rope
    message deep top at 30m: All well
    resize sump at 45m slots 2
    """
  expect_report("--until 3h30m", input, """
    By 3h30m, 1 of 3 messages arrived.

    Arrived
    #  From  To   Written  Arrived  Text
    1  deep  top  10m      2h       At camp

    Not arrived
    #  From  To   Written  Where                          Text
    2  deep  top  20m      held by sump (due 4h at best)  Need rope
    3  deep  top  30m      held by deep (due 6h at best)  All well

    Stores
    Node  Used  Holds
    top   0/4   nothing
    sump  1/2   #2
    deep  1/4   #3

    14 transmissions: 0 lost, 0 out of contact, 0 delayed, 0 repeated. 0 crashes.

    """)
}

test "a crowded relay that shrinks keeps its mail, and gives up slots as that leaves"
    with scenarios {
  input = """
    surface top slots 4
    relay sump slots 6
    party deep slots 6
    contact deep sump at 1h for 4s
    contact sump top at 3h for 1s every 1h until 9h
    message deep top at 10m: At camp
    message deep top at 20m: Need rope
    message deep top at 30m: Need bolts
    message deep top at 40m urgent: Water rising
    resize sump at 2h slots 2
    """
  expect_report("--until 4h30m", input, """
    By 4h30m, 2 of 4 messages arrived.

    Arrived
    #  From  To   Written  Arrived  Text
    1  deep  top  10m      4h       At camp
    4  deep  top  40m      3h       [urgent] Water rising

    Not arrived
    #  From  To   Written  Where                          Text
    2  deep  top  20m      held by sump (due 5h at best)  Need rope
    3  deep  top  30m      held by sump (due 5h at best)  Need bolts

    Stores
    Node  Used  Holds
    top   0/4   nothing
    sump  2/3   #2, #3
    deep  0/6   nothing

    12 transmissions: 0 lost, 0 out of contact, 0 delayed, 0 repeated. 0 crashes.

    """)
}

test "waiting mail takes new slots at once, and only a change of size is logged" with scenarios {
  input = """
    surface top slots 4
    party deep slots 2
    contact deep top at 5h for 10s
    message deep top at 10m: At camp
    message deep top at 20m: Need rope
    message deep top at 30m urgent: Water rising
    resize deep at 1h slots 3
    resize top at 1h slots 4
    """
  expect_report("--until 2h --log", input, """
    10m         deep is handed #1 by its author
    10m         deep saves #1
    20m         deep is handed #2 by its author
    30m         deep is handed #3 by its author
    1h          deep now has 3 slots
    1h          deep saves #3

    By 2h, 0 of 3 messages arrived.

    Not arrived
    #  From  To   Written  Where                                   Text
    1  deep  top  10m      held by deep (due 5h at best)           At camp
    2  deep  top  20m      with its author (deep hasn't saved it)  Need rope
    3  deep  top  30m      held by deep (due 5h at best)           [urgent] Water rising

    Stores
    Node  Used  Holds
    top   0/4   nothing
    deep  2/3   #1, #3

    0 transmissions: 0 lost, 0 out of contact, 0 delayed, 0 repeated. 0 crashes.

    """)
}

test "a node that's down takes up a resize as it restarts, and a crash doesn't undo it"
    with scenarios {
  input = """
    surface top slots 4
    party deep slots 2
    contact deep top at 5h for 10s
    message deep top at 10m: At camp
    message deep top at 20m: Need rope
    crash deep at 1h for 1h
    resize deep at 1h30m slots 5
    crash deep at 3h for 10m
    """
  expect_report("--until 4h --log", input, """
    10m         deep is handed #1 by its author
    10m         deep saves #1
    20m         deep is handed #2 by its author
    1h          deep crashes, and is down until 2h
    2h          deep restarts
    2h          deep now has 5 slots
    2h          deep saves #2
    3h          deep crashes, and is down until 3h10m
    3h10m       deep restarts

    By 4h, 0 of 2 messages arrived.

    Not arrived
    #  From  To   Written  Where                          Text
    1  deep  top  10m      held by deep (due 5h at best)  At camp
    2  deep  top  20m      held by deep (due 5h at best)  Need rope

    Stores
    Node  Used  Holds
    top   0/4   nothing
    deep  2/5   #1, #2

    0 transmissions: 0 lost, 0 out of contact, 0 delayed, 0 repeated. 2 crashes.

    """)
}

test "a resize leaves the reserve as it was declared" with scenarios {
  input = """
    surface top slots 8
    relay sump slots 8 reserve 2
    party deep slots 4
    contact top sump at 1h for 3s every 1h until 9h
    contact sump deep at 4h30m for 10s every 1h until 9h
    resize sump at 30m slots 4
    message top deep at 40m: Football scores
    message top deep at 50m: Menu
    alarm top at 1h30m: Flood coming
    """
  expect_report("--until 3h", input, """
    By 3h, 0 of 3 messages arrived.

    Not arrived
    #  From  To    Written  Where                             Text
    1  top   deep  40m      held by sump (due 4h30m at best)  Football scores
    2  top   deep  50m      held by top (due 4h30m at best)   Menu
    3  top   deep  1h30m    held by sump (due 4h30m at best)  [urgent] Flood coming

    Roll call
    #  Party  Warned  Confirmed
    3  deep   no      no

    Stores
    Node  Used  Holds
    top   1/8   #2
    sump  2/4   #1, #3
    deep  0/4   nothing

    14 transmissions: 0 lost, 0 out of contact, 0 delayed, 0 repeated. 0 crashes.

    """)
}

test "a later time replaces an earlier resize, and so does a later line for the same second"
    with scenarios {
  input = """
    surface top slots 4
    relay sump slots 3
    contact top sump at 10m for 1s
    message top sump at 5m: Test
    resize sump at 2h slots 9
    resize sump at 2h slots 5
    resize sump at 1h slots 7
    resize top at 3h slots 2
    resize top at 3h1s slots 8
    """
  expect_report("--until 3h", input, """
    By 3h, 1 of 1 message arrived.

    Arrived
    #  From  To    Written  Arrived  Text
    1  top   sump  5m       10m      Test

    Stores
    Node  Used  Holds
    top   0/2   nothing
    sump  0/5   nothing

    2 transmissions: 0 lost, 0 out of contact, 0 delayed, 0 repeated. 0 crashes.

    """)
}
