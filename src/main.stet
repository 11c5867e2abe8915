// masshaul [--tries N] PROJECT
//
// Reads a road's project file, and prints a plan for moving its earth. Only this module uses ports.
import cli
import io
import ./planner
import ./reader
import ./report

// Plans where the soil that's dug from a road's hills should go.
data Options {
  project: cli.FileOrDash,  // the project file, or - for standard input
  tries: Tries?,            // how long to search, by default 2000 to 100000 by the road's size
}

type Tries = Int where 0 <= it <= 1_000_000_000

Options is cli.Cli { project as "PROJECT", tries as "--tries N" }

const exit_no_plan: u8 = 1
const exit_bad_input: u8 = 2
const exit_output_lost: u8 = 3

// Nothing goes to standard output but the help, and a checked plan for the project that was read.
claim never uses Stdout except [cli.read, cli.report, print_plan]
claim before print_plan(outcome, _) { last reader.read returned road and outcome.plan.road == road }

// The search gets the tries that were asked for, or else more for a short road than a long one.
claim before planner.plan(road, tries) {
  last cli.read<Options> returned options
    and if options.tries is some(asked) {
      tries == asked
    } else if road.sites.size <= 100 {
      tries >= 100_000
    } else if road.sites.size < 1000 {
      tries >= 2000
    } else {
      tries == 2000
    }
}

fn print_plan(outcome: planner.Outcome, tries: Size) {
  output = report.plan_text(outcome, tries)
  io.with_stdout(add => add(output))
}

fn complain(exit_code: u8, message: Str) -> u8 {
  io.print_error("masshaul: {message}")
  exit_code
}

fn main() -> u8 {
  options = cli.read<Options>("masshaul") catch e { return cli.report(e) }
  bytes = io.reader_or_stdin(options.project.path()).read_all() catch e {
    return complain(exit_bad_input, "{e}")
  }

  text = bytes.utf8() else return complain(exit_bad_input, "the project file isn't UTF-8")
  road = reader.read(text) catch e {
    return complain(exit_bad_input, "line {e.line_number}: {e.message}")
  }

  tries = options.tries else planner.default_tries(road.sites.size)
  outcome = planner.plan(road, tries) catch e {
    return complain(exit_no_plan, report.no_plan_text(road, e, tries))
  }

  print_plan(outcome, tries) catch e {
    return complain(exit_output_lost, "the output is incomplete: {e}")
  }

  0
}
