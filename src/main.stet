// The command that replays a scenario through the library in sharing/.
import cli
import io
import system
import ./replay
import ./scenario

// Replays a scenario of cars at chargers, and prints the limits that the chargers are sent.
data Options {
  file: cli.FileOrDash?,  // the scenario, which is otherwise read from standard input
}

Options is cli.Cli { file as "FILE" }

fn main() -> u8 {
  options = cli.read<Options>("chargers") catch e { return cli.report(e) }
  input = io.reader_or_stdin(options.file?.path()).read_all() catch e {
    return io.report(2, "chargers: {e}")
  }

  replay.run(scenario.parse(input)) catch mistake {
    message = system.unquoted_line(mistake.message)
    return io.report(1, "chargers: line {mistake.line_number}: {message}")
  }

  0
}
