// relay [PLAN]
//
// Reads an organizer's plan, runs it on a simulated network, and prints what arrived.
import cli
import io
import printf
import system
import ./elapsed
import ./message { Seconds }
import ./plan { Plan }
import ./report
import ./simulation { Simulation }

// Runs a plan of cave radio contacts and messages, and shows what arrived and who holds the rest.
data Options {
  plan: cli.File?,  // the plan, which is read from standard input if it's left out
  until: Text?,     // stop at this time, such as 1d2h30m
  seed: Int = 1,    // choose a different run of luck
  log: Bool,        // print every event before the report
}

Options is cli.Cli { plan as "PLAN", until as "--until TIME" }

fn read_input(file: cli.File?) -> List<u8> { io.reader_or_stdin(file?.path()).read_all() }

fn parse_until(option: Text?) -> Seconds? {
  elapsed.parse(try option)
    else fail cli.invalid("relay", "--until needs {system.unquoted_line(elapsed.expected_form)}")
}

fn run(parsed: Plan, until: Seconds?, options: Options) {
  proved require parsed.is_valid()

  // The report is of the organizer's plan, as it was run.
  claim before report.render(simulation) { identical(simulation.plan, parsed) }

  var simulation = Simulation.new(parsed, options.seed)
  io.with_stdout(print => {
    simulation.run(until, event => {
      if options.log {
        print("{printf.replace_control_chars(event.line(parsed.nodes))}\n")
      }
    })

    if options.log { print("\n") }
    print(report.render(simulation))
  })
}

fn main() -> u8 {
  options = cli.read<Options>("relay") catch e { return cli.report(e) }
  until = parse_until(options.until) catch e { return cli.report(e) }
  input = read_input(options.plan) catch e { return io.report(2, "relay: {e}") }
  parsed = plan.parse(input) catch mistake {
    problem = system.unquoted_line(mistake.problem)
    return io.report(1, "relay: line {mistake.line_number}: {problem}")
  }

  run(parsed, until, options) catch e {
    return io.report(3, "relay: the output is incomplete: {e}")
  }

  0
}
