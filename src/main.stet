// The command line: reads a network, and reports on it.
import cli
import io
import system
import ./network { Network }

// Counts and samples the circular walks of a trail network.
data Options { file: cli.FileOrDash }

Options is cli.Cli { file as "NETWORK" }

table Problem | exit_code: u8 {
  bad_network | 1
  unreadable  | 2
  output_lost | 3
}

data Failure { problem: Problem, message: Text }

fn read_network(options: Options) -> Network {
  text = io.reader_or_stdin(options.file.path()).read_all() catch e {
    fail Failure { problem: :unreadable, message: "{e}" }
  }

  Network.parse(text) catch line {
    fail Failure { problem: :bad_network, message: "line {line.number}: {line.mistake.message()}" }
  }
}

fn run(options: Options) {
  park = read_network(options)
  io.write_stdout("{park.junctions.size} junctions, {park.trails.size} trails\n") catch e {
    fail Failure { problem: :output_lost, message: "the output is incomplete: {e}" }
  }
}

fn main() -> u8 {
  options = cli.read<Options>("loops") catch e { return cli.report(e) }
  run(options) catch failure {
    return io.report(failure.problem.exit_code, "loops: {system.unquoted_line(failure.message)}")
  }

  0
}
