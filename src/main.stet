// masshaul PROJECT
//
// Reads a road's project file, and prints a plan for moving its earth. Only this module uses ports.
import cli
import io
import ./reader

// Plans where the soil that's dug from a road's hills should go.
data Options {
  project: cli.FileOrDash,  // the project file, or - for standard input
}

Options is cli.Cli { project as "PROJECT" }

const exit_bad_input: u8 = 2
const exit_output_lost: u8 = 3

fn complain(exit_code: u8, message: Str) -> u8 {
  io.print_error("masshaul: {message}")
  exit_code
}

fn main() -> u8 {
  options = cli.read<Options>("masshaul") catch e { return cli.report(e) }
  bytes = io.reader_or_stdin(options.project.path()).read_all() catch e {
    return complain(exit_bad_input, "{e}")
  }

  text = bytes.utf8() else return complain(exit_bad_input, "the project file isn't UTF-8")
  road = reader.read(text) catch e {
    return complain(exit_bad_input, "line {e.line_number}: {e.message}")
  }

  output = "The project has {road.sites.size.with_noun("site", "sites")}.\n"
  io.with_stdout(add => add(output)) catch e {
    return complain(exit_output_lost, "the output is incomplete: {e}")
  }

  0
}
