// dealer [--as NAME] [SCRIPT]
//
// Runs a script, from a file or standard input, and prints what each person could see.
import cli
import io
import system
import ./game { DeviceId }
import ./script
import ./simulation

// Simulates a card game whose dealer may walk away, and prints what each person could see.
data Options {
  script: cli.File?,
  viewer: Text?,  // print only what this person saw
}

Options is cli.Cli { script as "SCRIPT", viewer as "--as NAME" }

const bad_input = 2
const lost_output = 3

fn report(exit_code: u8, message: Str) -> u8 {
  io.report(exit_code, "dealer: {system.unquoted_line(message)}")
}

fn main() -> u8 {
  options = cli.read<Options>("dealer") catch e { return cli.report(e) }
  bytes = io.reader_or_stdin(options.script?.path()).read_all() catch e {
    return report(bad_input, "{e}")
  }

  text = bytes.utf8() else return report(bad_input, "the script isn't UTF-8")
  parsed = script.parse(text) catch e {
    return report(bad_input, "line {e.line_number}: {e.problem}")
  }

  var viewer: DeviceId? = none
  if options.viewer is some(name) {
    viewer = parsed.names.find(name) else return report(bad_input, "nobody is named {name}")
  }

  io.with_stdout(add => add(simulation.run(parsed, viewer))) catch e {
    return report(lost_output, "the output is incomplete: {e}")
  }

  0
}
