// These tests run the real main on a simulated machine. Those about logs, car parks and wide
// networks are in the other main_*.tests files, which share the helpers here.
import server/scenarios { CommandResult, run_command }
import ./model { Park, Track }

// A square with one diagonal, which has three loops.
const square = """
  junction a b c d
  trail ab a b 1
  trail bc b c 2
  trail cd c d 3
  trail da d a 4
  trail ac a c 5
  """

pub const too_wide = "too tangled: found no order of the trails with at most 16 junctions unfinished at once; a place to pass (--pass) with a lower --max-length may help"

pub fn with_tool(scene: fn()) {
  scenarios.run(main, autostart: false, files: [("square", square)], scene)
}

pub fn refusal(exit_code: u8, message: Str) -> CommandResult {
  CommandResult { exit_code, stderr: "loops: {message}\n" }
}

pub fn counted(rows: Str) -> CommandResult { CommandResult { stdout: "length\tloops\n{rows}\n" } }

test "count prints a row for each length" with scenarios {
  with_tool(() => {
    expect run_command("count square") == counted("8\t1\n10\t1\n12\t1\ntotal\t3")
    expect run_command("count -", input: "") == counted("total\t0")
  })
}

test "one trail can be a loop, and so can two between the same junctions, at any length"
    with scenarios {
  saved_on_windows = """
    \u{feff}# Saved on Windows
    junction gate
    junction pond
    junction hut
    trail ring pond pond 300
    trail high gate pond 500
    trail low pond gate 0
    trail steps gate pond 300
    trail spur pond hut 700
    trail dot hut hut 0
    """
  with_tool(() => {
    expect run_command("count -", input: "{saved_on_windows}\n".replace("\n", "\r\n"))
      == counted("0\t1\n300\t2\n500\t1\n800\t1\ntotal\t5")
  })
}

test "options add to the file's closures and places" with scenarios {
  with_tool(() => {
    expect run_command("count square --close ac") == counted("10\t1\ntotal\t1")
    expect run_command("count square --pass b --pass ac") == counted("8\t1\ntotal\t1")
    expect run_command("count - --pass d", input: "{square}\npass b") == counted("10\t1\ntotal\t1")
    expect run_command("count square --pass b --close b") == counted("total\t0")
  })
}

test "a range of lengths includes both of its ends" with scenarios {
  with_tool(() => {
    expect run_command("count square --min-length 10") == counted("10\t1\n12\t1\ntotal\t2")
    expect run_command("count square --max-length 10") == counted("8\t1\n10\t1\ntotal\t2")
    expect run_command("count square --min-length 8 --max-length 10")
      == counted("8\t1\n10\t1\ntotal\t2")
    backward = run_command("count square --min-length 3 --max-length 2")
    expect backward.exit_code == 2
      and backward.stderr.contains("--min-length is above --max-length")
  })
}

test "draw prints each loop's length and directions" with scenarios {
  with_tool(() => {
    expect run_command("draw square --pass d --close b --seed 7")
      == CommandResult { stdout: "1 of 1 loop (seed 7)\n12\td -cd-> c -ac-> a -da-> d\n" }
    expect run_command("draw square --max-length 7 --seed 7")
      == CommandResult { stdout: "0 of 0 loops (seed 7)\n" }
    expect run_command("draw square -n 0").exit_code == 2
    expect run_command("draw square --memory 500")
      == refusal(4, "too tangled for the memory limit of 500, which --memory can raise")
  })
}

test "a draw gives all the loops that qualify if there are too few, or none" with scenarios {
  with_tool(() => {
    expect run_command("draw square --close b -n 5 --seed 7")
      == CommandResult { stdout: "1 of 1 loop (seed 7)\n12\ta -da-> d -cd-> c -ac-> a\n" }
    expect run_command("draw - --close b --seed 7", input: "{square}\npass b")
      == CommandResult { stdout: "0 of 0 loops (seed 7)\n" }
  })
}

test "each draw has a fresh seed, which repeats it" with scenarios {
  with_tool(() => {
    first = run_command("draw square -n 2")
    expect run_command("draw square -n 2") != first
    seed = first.stdout.lines()[0].trim_prefix("2 of 3 loops (seed ").trim_suffix(")")
    expect run_command("draw square -n 2 --seed {seed}") == first
  })
}

test "bad input is explained" with scenarios {
  with_tool(() => {
    expect run_command("count x") == refusal(2, "\"x\": no such file or folder")
    expect run_command("count -", input: "junction a\ntrail t a b 1")
      == refusal(1, "line 2: no junction named b has been declared")
    expect run_command("count -", input: "{square}\ntrail b a d 6")
      == refusal(1, "line 7: there's already a junction or a trail named b")
    expect run_command("count square --close bd")
      == refusal(2, "no junction or trail named bd has been declared")
    for size in ["lots", "-1", "99999999999G"] {
      expect run_command("count square --memory={size}").stderr.contains("must be a size")
    }
  })
}

test "a comment doesn't hide the lines after a lone carriage return" with scenarios {
  broken = "found a line break that isn't LF or CR LF"
  with_tool(() => {
    expect run_command("draw - --pass ac", input: "{square}\n# washed out\rclose ac\r")
      == refusal(1, "line 7: {broken}")
    expect run_command("count -", input: "# A square.\n{square}".replace("\n", "\r"))
      == refusal(1, "line 1: {broken}")
  })
}

test "a refused search prints no counts" with scenarios {
  var everything_joined = Park { junction_count: 17, trails: [] }
  for from in 0..17 {
    for to in 0..from { everything_joined.trails.push(Track { from, to, length: 1 }) }
  }

  with_tool(() => {
    expect run_command("count square --memory 500")
      == refusal(4, "too tangled for the memory limit of 500, which --memory can raise")
    expect run_command("count -", input: everything_joined.text()) == refusal(4, too_wide)
    expect run_command("count -", input: model.necklaces([63], 1).text())
      == refusal(5, "overflow: 2^63 - 1 or more loops qualify, which is too many to count exactly")
  })
}
