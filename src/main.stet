// The command line: reads a network, runs a search, and prints the answer or the refusal.
import cli
import io
import parallel
import random
import settings
import system
import ./census { Census }
import ./draw { Draw }
import ./histogram { Window }
import ./limits { Budget, Refusal }
import ./log { Log }
import ./network { Length, Network }
import ./request { Request }

// Counts and samples the circular walks of a trail network.
data Options {
  close: List<Text>,        // treat this trail or junction as closed
  pass: List<Text>,         // a loop must pass this junction or trail
  from: List<Text>,         // a loop must start at one of these junctions, the car parks
  min_length: Length = 0,   // leave out shorter loops
  max_length: Length?,      // leave out longer loops
  log: List<cli.File>,      // leave out the loops that this log of past walks has
  recent: WalkCount?,       // only this many of each log's last walks make trails familiar
  max_familiar: Length?,    // leave out loops with more length than this on familiar trails
  memory: ByteSize = "1G",  // the most memory that the search may use
  command: Command,
} where min_length <= (max_length else min_length), "--min-length is above --max-length"

type Command =
  | count(network: cli.FileOrDash, CountOptions)  // print how many loops there are of each length
  | draw(network: cli.FileOrDash, DrawOptions)    // suggest some loops, chosen at random

data CountOptions {
  by_familiar: Bool,  // list the loops by their familiar length
}

data DrawOptions {
  number: Wanted = 3,  // how many different loops to suggest
  seed: u64?,          // repeat the draw that had this seed
}

type Wanted = Int where it >= 1
type WalkCount = Int where it >= 0

type ByteSize = Text where parse_size(it) is not none, "must be a size, such as 500M or 4G"

Options is cli.Cli {
  log as "--log FILE",
  recent as "--recent K",
  close as "--close NAME",
  pass as "--pass NAME",
  from as "--from NAME",
  memory as "--memory SIZE",
  command as "COMMAND"
}

CountOptions is cli.Cli
DrawOptions is cli.Cli { number as "-n --number" }

table Problem | exit_code: u8 {
  bad_input   | 1
  bad_usage   | 2
  output_lost | 3
  too_tangled | 4
  overflow    | 5
}

data Failure { problem: Problem, message: Text }

fn main() -> u8 {
  options = cli.read<Options>("loops") catch e { return cli.report(e) }
  run(options) catch e {
    failure = match e {
      Failure(failure) => failure
      Refusal(refusal) => explain(refusal, options)
      io.Error(lost) => Failure {
        problem: :output_lost,
        message: "the output is incomplete: {lost}",
      }
    }

    return io.report(failure.problem.exit_code, "loops: {system.unquoted_line(failure.message)}")
  }

  0
}

fn run(options: Options) {
  // Suggestions are checked against the range and the limit that were asked for.
  claim before print_draw(request, _, _, _) {
    request.lengths.low == options.min_length
      and if options.max_length is some(most) { request.lengths.high == most }
      and if options.max_familiar is some(most) { request.max_familiar == most }
  }

  if options.log.is_empty() and options.needing_log() is some(name) {
    fail Failure { problem: :bad_usage, message: "{name} needs --log" }
  }

  budget = Budget { bytes_left: parse_size(options.memory) else panic("a ByteSize parses") }
  match options.command {
    :count(file, asked) => {
      found = Census.of(read_request(file.path(), options), budget, asked.by_familiar)
      print_census(found, if asked.by_familiar { "familiar" } else { "length" })
    }
    :draw(file, asked) => {
      request = read_request(file.path(), options)
      seed = asked.seed else Random.bytes(8).load_le64(0)

      // With one stream, a seed that filled the log would lead through all of it again.
      var rng = random.stream(seed, request.log.walks.size)
      drawn = Draw(request, asked.number, edit rng, budget)
      print_draw(request, drawn, seed, has_log: not options.log.is_empty())
    }
  }
}

// Returns an option that was given, and means nothing without a log.
fn Options.needing_log(self) -> Text? {
  if @recent is not none { return "--recent" }
  if @max_familiar is not none { return "--max-familiar" }
  if @command is :count(_, asked) and asked.by_familiar { return "--by-familiar" }
  none
}

fn parse_size(text: Str) -> Int? { settings.SizeBase.binary.parse_size(text) }

fn read_request(network_file: Path?, options: Options) -> Request {
  park = read_network(network_file, options)
  recent = options.recent else Int.max_value()
  var past = Log()
  for file in options.log { read_log(file, park, recent, edit past) }
  Request {
    network: park,
    log: past,
    max_familiar: options.max_familiar else Int.max_value(),
    lengths: Window { low: options.min_length, high: options.max_length else Int.max_value() },
  }
}

// Reads standard input if there's no file.
fn read_all(file: Path?) -> List<u8> {
  io.reader_or_stdin(file).read_all() catch e {
    fail Failure { problem: :bad_usage, message: "{e}" }
  }
}

fn read_log(file: cli.File, park: Network, recent: Int, edit past: Log) {
  text = read_all(file.path())
  past.add(text, park, recent) catch line {
    fail Failure { problem: :bad_input, message: "{file.text()}: {line.message()}" }
  }
}

fn read_network(file: Path?, options: Options) -> Network {
  text = read_all(file)
  var park = Network.parse(text) catch line {
    fail Failure { problem: :bad_input, message: line.message() }
  }

  {
    for name in options.close { park.close(name) }
    for name in options.pass { park.must_pass(name) }
    for name in options.from { park.add_car_park(name) }
  } catch mistake {
    fail Failure { problem: :bad_usage, message: mistake.message() }
  }

  park
}

fn print_census(found: Census, heading: Str) {
  io.with_stdout(add => {
    add("{heading}\tloops\n")
    for row in found.rows { add("{row.value}\t{row.count}\n") }
    add("total\t{found.total}\n")
  })
}

const bytes_in_batch = 1 << 21
const lines_for_threads = 64

fn print_draw(request: Request, drawn: Draw, seed: u64, has_log: Bool) {
  io.with_stdout(add => {
    add(
      "{drawn.suggestion_count()} of {Int(drawn.total).with_noun("loop", "loops")} (seed {seed})\n"
    )

    batch_size = max(bytes_in_batch / longest_line(request.network), 1)
    for first in 0..drawn.suggestion_count() by batch_size {
      size = min(batch_size, drawn.suggestion_count() - first)
      lines = if size < lines_for_threads {
        List.filled_by(size, at => suggestion_line(request, drawn, first + at, has_log))
      } else {
        parallel.filled_by(size, at => suggestion_line(request, drawn, first + at, has_log))
      }

      for line in lines { add(line) }
    }
  })
}

// Between its two lengths, a suggestion may name every junction, and every trail inside an arrow.
fn longest_line(park: Network) -> Int {
  52
    + park.junctions.sum(junction => junction.name.size)
    + park.trails.sum(trail => trail.name.size + " --> ".size)
}

fn suggestion_line(request: Request, drawn: Draw, at: Size, has_log: Bool) -> Text {
  walk = drawn.suggestion(request, at)
  comment = if has_log { "\t# {request.familiar_length(walk.trails)} familiar" } else { "" }
  "{walk.length}\t{walk.directions(request.network)}{comment}\n"
}

fn explain(refusal: Refusal, options: Options) -> Failure {
  match refusal {
    :too_wide => Failure {
      problem: :too_tangled,
      message: "too tangled: found no order of the trails with at most 16 junctions unfinished at once; a place to pass (--pass) with a lower --max-length may help",
    }
    :out_of_memory => Failure {
      problem: :too_tangled,
      message: "too tangled for the memory limit of {options.memory}, which --memory can raise",
    }
    :overflow => Failure {
      problem: :overflow,
      message: "overflow: 2^63 - 1 or more loops qualify, which is too many to count exactly",
    }
  }
}
