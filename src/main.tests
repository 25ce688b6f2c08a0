// These tests run the real main on a simulated machine.
import server/scenarios { CommandResult, run_command }

const trip = """
  surface top slots 4
  relay sump slots 2
  party deep slots 3
  contact deep sump at 1h for 10s every 1h until 2h
  contact sump top at 1h30m for 10s
  message deep top at 10m: At camp
  message deep top at 20m urgent: Water rising
  message deep top at 30m: Out of tea
  message top deep at 5h: Come home
  """

fn with_tool(scene: fn()) {
  scenarios.run(main, autostart: false, files: [("trip", trip)], scene)
}

test "the report shows what arrived, and who holds the rest" with scenarios {
  expected = """
    By 5h, 1 of 4 messages arrived.

    Arrived
    #  From  To   Written  Arrived  Text
    2  deep  top  20m      1h30m    [urgent] Water rising

    Not arrived
    #  From  To    Written  Where                    Text
    1  deep  top   10m      held by deep (no route)  At camp
    3  deep  top   30m      held by deep (no route)  Out of tea
    4  top   deep  5h       held by top (no route)   Come home

    Stores
    Node  Used  Holds
    top   1/4   #4
    sump  0/2   nothing
    deep  2/3   #1, #3

    22 transmissions: 0 lost, 0 out of contact, 0 delayed, 0 repeated. 0 crashes.

    """
  with_tool(() => {
    expect run_command("trip") == CommandResult { stdout: expected }
    expect run_command("", input: trip) == CommandResult { stdout: expected }
  })
}

test "--until shows a run partway through" with scenarios {
  expected = """
    By 45m, 0 of 4 messages arrived.

    Not arrived
    #  From  To    Written  Where                                   Text
    1  deep  top   10m      held by deep (due 1h30m at best)        At camp
    2  deep  top   20m      held by deep (due 1h30m at best)        [urgent] Water rising
    3  deep  top   30m      with its author (deep hasn't saved it)  Out of tea
    4  top   deep  5h       not written yet                         Come home

    Stores
    Node  Used  Holds
    top   0/4   nothing
    sump  0/2   nothing
    deep  2/3   #1, #2

    0 transmissions: 0 lost, 0 out of contact, 0 delayed, 0 repeated. 0 crashes.

    """
  with_tool(() => {
    expect run_command("trip --until 45m") == CommandResult { stdout: expected }
  })
}

test "an empty plan has nothing to report" with scenarios {
  with_tool(() => {
    expect run_command("", input: "").stdout == """
      By 0s, 0 of 0 messages arrived.

      0 transmissions: 0 lost, 0 out of contact, 0 delayed, 0 repeated. 0 crashes.

      """
  })
}

test "each kind of mistake has its exit code" with scenarios {
  with_tool(() => {
    expect run_command("", input: "\nrelay sump")
      == CommandResult { exit_code: 1, stderr: "relay: line 2: expected \"slots\"\n" }
    expect run_command("missing")
      == CommandResult { exit_code: 2, stderr: "relay: \"missing\": no such file or folder\n" }
    expect run_command("trip --until soon").exit_code == 2
  })
}

test "a seed repeats its run, and another seed gives another" with scenarios {
  input = "{trip}\nloss 50%\ndelays 50% up to 9s"
  with_tool(() => {
    first = run_command("--seed 1", input: input)
    expect first.exit_code == 0 and run_command("", input: input) == first
    expect run_command("--seed 2", input: input) != first
  })
}

test "the report marks a node that's down" with scenarios {
  with_tool(() => {
    result = run_command("--until 45m", input: "{trip}\ncrash deep at 40m for 1h")
    expect result.stdout.contains("deep (down)  2/3   #1, #2\n")
  })
}
