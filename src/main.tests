// These tests run the real main on a simulated machine.
import server/scenarios { CommandResult, run_command }
import ./diary
import ./model { Park, Track }

// A square with one diagonal, which has three loops.
const square = """
  junction a b c d
  trail ab a b 1
  trail bc b c 2
  trail cd c d 3
  trail da d a 4
  trail ac a c 5
  """

const too_wide = "too tangled: found no order of the trails with at most 16 junctions unfinished at once; a place to pass (--pass) with a lower --max-length may help"

fn with_tool(scene: fn()) {
  scenarios.run(main, autostart: false, files: [("square", square)], scene)
}

fn refusal(exit_code: u8, message: Str) -> CommandResult {
  CommandResult { exit_code, stderr: "loops: {message}\n" }
}

fn counted(rows: Str) -> CommandResult { CommandResult { stdout: "length\tloops\n{rows}\n" } }

test "count prints a row for each length" with scenarios {
  with_tool(() => {
    expect run_command("count square") == counted("8\t1\n10\t1\n12\t1\ntotal\t3")
    expect run_command("count -", input: "") == counted("total\t0")
  })
}

test "options add to the file's closures and places" with scenarios {
  with_tool(() => {
    expect run_command("count square --close ac") == counted("10\t1\ntotal\t1")
    expect run_command("count square --pass b --pass ac") == counted("8\t1\ntotal\t1")
    expect run_command("count - --pass d", input: "{square}\npass b") == counted("10\t1\ntotal\t1")
    expect run_command("count square --pass b --close b") == counted("total\t0")
  })
}

test "bad input is explained" with scenarios {
  with_tool(() => {
    expect run_command("count x") == refusal(2, "\"x\": no such file or folder")
    expect run_command("count -", input: "junction a\ntrail t a b 1")
      == refusal(1, "line 2: no junction named b has been declared")
    expect run_command("count square --close bd")
      == refusal(2, "no junction or trail named bd has been declared")
    for size in ["lots", "-1", "99999999999G"] {
      expect run_command("count square --memory={size}").stderr.contains("must be a size")
    }
  })
}

test "a refused search prints no counts" with scenarios {
  var everything_joined = Park { junction_count: 17, trails: [] }
  for from in 0..17 {
    for to in 0..from { everything_joined.trails.push(Track { from, to, length: 1 }) }
  }

  with_tool(() => {
    expect run_command("count square --memory 500")
      == refusal(4, "too tangled for the memory limit of 500, which --memory can raise")
    expect run_command("count -", input: everything_joined.text()) == refusal(4, too_wide)
    expect run_command("count -", input: model.necklaces([63], 1).text())
      == refusal(5, "overflow: 2^63 - 1 or more loops qualify, which is too many to count exactly")
  })
}

test "a range of lengths includes both of its ends" with scenarios {
  with_tool(() => {
    expect run_command("count square --min-length 10") == counted("10\t1\n12\t1\ntotal\t2")
    expect run_command("count square --max-length 10") == counted("8\t1\n10\t1\ntotal\t2")
    backward = run_command("count square --min-length 3 --max-length 2")
    expect backward.exit_code == 2
      and backward.stderr.contains("--min-length is above --max-length")
  })
}

test "draw prints each loop's length and directions" with scenarios {
  with_tool(() => {
    expect run_command("draw square --pass d --close b --seed 7")
      == CommandResult { stdout: "1 of 1 loop (seed 7)\n12\td -cd-> c -ac-> a -da-> d\n" }
    expect run_command("draw square --max-length 7 --seed 7")
      == CommandResult { stdout: "0 of 0 loops (seed 7)\n" }
    expect run_command("draw square -n 0").exit_code == 2
    expect run_command("draw square --memory 500")
      == refusal(4, "too tangled for the memory limit of 500, which --memory can raise")
  })
}

test "each draw has a fresh seed, which repeats it" with scenarios {
  with_tool(() => {
    first = run_command("draw square -n 2")
    expect run_command("draw square -n 2") != first
    seed = first.stdout.lines()[0].trim_prefix("2 of 3 loops (seed ").trim_suffix(")")
    expect run_command("draw square -n 2 --seed {seed}") == first
  })
}

test "a comment doesn't hide the lines after a lone carriage return" with scenarios {
  broken = "found a line break that isn't LF or CR LF"
  with_tool(() => {
    expect run_command("draw - --pass ac", input: "{square}\n# washed out\rclose ac\r")
      == refusal(1, "line 7: {broken}")
    expect run_command("count -", input: "# A square.\n{square}".replace("\n", "\r"))
      == refusal(1, "line 1: {broken}")
  })
}

// 22 rows of 19 junctions. Every search for an order gets too wide, but not all in the same round.
fn town() -> Text {
  var junctions = "", east = "", south = ""
  for row in 0..22 {
    for column in 0..19 {
      here = "r{row}c{column}"
      junctions.add("junction {here}\n")
      if column < 18 {
        east.add("trail e{row}-{column} {here} r{row}c{column + 1} 100\n")
      }

      if row < 21 {
        south.add("trail s{row}-{column} {here} r{row + 1}c{column} 100\n")
      }
    }
  }

  "{junctions}{east}{south}close e10-0 e11-1 e13-7 e18-17 e20-7 s9-15 s11-3 s15-10 s17-18 s20-7"
}

test "a short walk is counted in a wide town with closures" with scenarios {
  set_time_limit(120s)
  with_tool(() => {
    expect run_command("count - --pass r5c5 --max-length 800", input: town())
      == counted("400\t4\n600\t12\n800\t56\ntotal\t72")
  })
}

test "a wide town is refused if there's no place to pass" with scenarios {
  set_time_limit(120s)
  command = each("count - --max-length 400", "draw - --seed 1")
  with_tool(() => {
    expect run_command(command, input: town()) == refusal(4, too_wide)
  })
}

// 30 by 30 junctions, whose trails are 100 long, and some more lines.
fn square_town(more: Str = "") -> Text {
  var junctions = "", trails = ""
  for row in 0..30 {
    for column in 0..30 {
      here = "r{row}c{column}"
      junctions.add("junction {here}\n")
      if column < 29 {
        trails.add("trail e{row}-{column} {here} r{row}c{column + 1} 100\n")
      }

      if row < 29 {
        trails.add("trail s{row}-{column} {here} r{row + 1}c{column} 100\n")
      }
    }
  }

  "{junctions}{trails}{more}"
}

fn expect_loops(network: Str, options: Str, rows: Str, total: Int) {
  with_tool(() => {
    expect run_command("count - {options}", input: network) == counted("{rows}\ntotal\t{total}")
    drawn = run_command("draw - {options} --seed 1", input: network).stdout.lines()
    expect drawn.size == 4 and drawn[0] == "3 of {total.with_commas()} loops (seed 1)"
  })
}

test "a short walk is found from the middle of a town" with scenarios {
  set_time_limit(120s)
  rows = """
    400\t4
    600\t12
    800\t56
    1000\t280
    1200\t1488
    1400\t8232
    1600\t47008
    1800\t274824
    2000\t1636520
    """
  expect_loops(square_town(), "--from r15c15 --max-length 2000", rows, 1_968_424)
  expect_loops(
    square_town(),
    "--from r15c15 --max-length 2200",
    "{rows}\n2200\t9890584",
    11_859_008,
  )
}

test "a short walk is found by way of long trails that every loop takes" with scenarios {
  set_time_limit(120s)
  way = each(1000, 2000)
  lot = "junction lot\ntrail west lot r15c14 {way}\ntrail east lot r15c16 {way}\n"
  lane = "trail lane lot r15c15 {way}"
  (more, options) = each(
    (lot + lane, "--from lot --close lane"),
    (lot + lane, "--pass lot --close lane"),
    (lot, "--from lot"),
    ("trail river r15c14 r15c16 {2 * way}", "--pass river"),
  )

  rows = "{2 * way + 200}\t1\n{2 * way + 400}\t6"
  expect_loops(square_town(more), "{options} --max-length {2 * way + 400}", rows, 7)
}

test "every car park and place to pass narrows what's within reach" with scenarios {
  set_time_limit(120s)
  (places, length, total) = each(
    ("--from r7c15 --from r29c29", 2200, 92),
    ("--from r23c15", 2200, 92),
    ("--pass r23c15", 2200, 92),
    ("--from r1c15 --from r29c29", 3400, 287),
    ("--from r29c15", 3400, 287),
  )

  options = "{places} --pass e15-14 --pass e15-16 --max-length {length}"
  expect_loops(square_town(), options, "{length}\t{total}", total)
}

const tangle_of_34 = """
  15-21 6-18 7-17 24-33 26-30 25-32 16-29 7-26 8-9 0-5 17-21 5-19 8-18 3-22 0-14 3-31 14-31 0-23
  10-27 15-23 16-31 7-28 18-28 3-6 20-22 3-15 23-27 4-23 15-16 7-12 25-27 16-24 18-30 5-14 31-33 0-9
  5-23 3-26 1-19 15-18 25-29 7-23 6-27 4-18 12-31 5-25 1-3 10-15 27-31 1-12 2-20 11-32 12-15 21-27
  23-24 23-33 1-14 19-29 2-22 6-22 3-5 29-33 20-30 3-23 2-6 19-22 19-31 9-30 1-25 2-24 11-27 2-33
  6-15 4-6 14-16 7-32 12-28 3-25 10-21 8-33 19-33 30-33 6-8 26-29 3-9 15-29 7-25 21-24 21-33 8-17
  10-14 17-29 0-22 13-25 7-27 4-28 8-10 5-20 11-15 0-24 2-21 7-20 26-33 4-12 18-29 4-21 22-29 1-6
  17-24 19-21 7-13 1-27 4-5 7-31 21-30 9-13 17-26 9-22 0-19 9-31 0-28 15-19 7-15 25-30 21-23 18-33
  14-20 22-33 10-13 12-32 11-30 6-9 1-22
  """

const tangle_of_43 = """
  13-33 4-9 13-42 25-41 29-32 20-29 0-5 34-37 14-31 28-30 0-23 6-11 24-26 41-42 18-19 1-33 7-28 2-41
  20-22 7-37 29-34 20-31 12-27 0-7 12-36 0-16 27-36 10-29 10-38 3-8 3-17 21-41 10-22 15-18 11-39
  25-38 16-35 12-13 20-26 12-22 14-19 5-16 21-34 12-40 14-37 27-31 10-24 10-33 1-30 12-15 6-29 20-28
  39-41 4-20 10-17 1-14 17-32 27-42 11-25 2-31 3-14 31-39 4-22 1-16 0-18 2-15 0-27 30-40 8-40 2-42
  3-7 4-6 12-19 5-13 14-25 21-40 12-37 37-39 28-36 19-33 0-20 0-29 11-38 15-29 5-6 16-37 7-34 1-2
  0-4 22-34 34-36 1-11 27-30 0-13 27-39 17-38 10-32 13-25 0-40 26-31 6-28 4-10 12-23 16-39 21-35
  3-32 11-15 11-24 8-37 9-36 2-30 26-33 18-29 1-6 34-40 22-38 3-34 0-35 6-14 32-33 6-23 1-36 25-37
  18-31 7-31 19-23 23-39 37-38 5-33 0-19 33-34 4-7 21-23 18-42 14-29 17-28 3-38 11-21
  """

test "a short walk is counted in a dense tangle" with scenarios {
  set_time_limit(120s)
  command = "count - --pass j0 --max-length 3"
  with_tool(() => {
    expect run_command(command, input: model.joined(34, tangle_of_34).text())
      == counted("3\t6\ntotal\t6")
    expect run_command(command, input: model.joined(43, tangle_of_43).text())
      == counted("3\t9\ntotal\t9")
  })
}

const park = """
  # A small park. Lengths are in meters.
  junction gate meadow lake falls summit cabin

  trail main-drive   gate   meadow  600
  trail creek        gate   lake    900
  trail boardwalk    meadow lake    500
  trail north-shore  lake   falls   1200
  trail south-shore  lake   falls   800
  trail switchbacks  falls  summit  1100
  trail ridge        summit meadow  1500
  trail fire-road    summit cabin   700
  trail pines        cabin  gate    1400
  trail scramble     meadow falls   400

  close scramble  # washed out
  pass gate
  """

const walks = """
  # Autumn
  1 of 9 loops (seed 7)
  4200\tgate -main-drive-> meadow -ridge-> summit -fire-road-> cabin -pines-> gate
  2700\tgate -main-drive-> meadow -scramble-> falls -south-shore-> lake -creek-> gate  # before the flood

  # The first again, backward from the cabin, by a watch that reads long
  4350 cabin -fire-road-> summit -ridge-> meadow -main-drive-> gate -pines-> cabin
  1 of 1 loop (seed 12)
  2000\tgate -main-drive-> meadow -boardwalk-> lake -creek-> gate\t# 1500 familiar
  4200\tgate -creek-> lake -north-shore-> falls -north-shore-> lake -creek-> gate  # out and back
  """

fn with_log(log_text: Str, scene: fn()) {
  with_tool(() => {
    scenarios.write_file("park.txt", park)
    scenarios.write_file("walks.txt", log_text)
    scene()
  })
}

test "a count leaves out the loops of the whole log" with scenarios {
  with_log(walks, () => {
    expect run_command("count park.txt --log walks.txt --recent 1")
      == counted("4900\t2\n5000\t1\n5100\t1\n5300\t2\n5500\t1\ntotal\t7")
  })
}

test "with a log, a suggestion ends with its familiar length" with scenarios {
  command = "draw square --pass d --close b --seed 7 --log walks.txt"
  with_log("0 a -ac-> c\n0 c -cd-> d\n0 a -ab-> b", () => {
    for (option, familiar) in [("", 8), ("--recent 2", 3), ("--recent 0", 0), ("--recent 9", 8)] {
      expect run_command("{command} {option}").stdout
        == "1 of 1 loop (seed 7)\n12\td -cd-> c -ac-> a -da-> d\t# {familiar} familiar\n"
    }
  })
}

test "a draw can be appended to an empty log, until no loop is left" with scenarios {
  with_log("", () => {
    var log_text = ""
    for left in reverse 1..=9 {
      printed = run_command("draw park.txt --log walks.txt -n 1 --seed 1").stdout
      expect printed.starts_with("1 of {left} loop")
      log_text.add(printed)
      scenarios.write_file("walks.txt", log_text)
    }

    expect run_command("draw park.txt --log walks.txt --seed 1").stdout == "0 of 0 loops (seed 1)\n"
    expect run_command("count park.txt --log walks.txt") == counted("total\t0")
  })
}

test "a bad log is explained" with scenarios {
  with_log(
    "# Autumn\n2000\tgate -main-drive-> meadow -ridge-> lake -creek-> gate\n600\tgate -main-drive-> meadow\n",
    () => {
      expect run_command("count park.txt --log walks.txt --recent 1")
        == refusal(1, "walks.txt: line 2: the trail ridge doesn't join meadow and lake")
      expect run_command("draw park.txt --log x") == refusal(2, "\"x\": no such file or folder")
      expect run_command("count square --log walks.txt --recent=-1").exit_code == 2
    },
  )
}

const our_walks = """
  4200\tgate -main-drive-> meadow -ridge-> summit -fire-road-> cabin -pines-> gate
  2000\tgate -main-drive-> meadow -boardwalk-> lake -creek-> gate
  """

const their_walks = """
  5300\tgate -creek-> lake -north-shore-> falls -switchbacks-> summit -fire-road-> cabin -pines-> gate
  2000\tlake -boardwalk-> meadow -main-drive-> gate -creek-> lake
  1600\tlake -south-shore-> falls -south-shore-> lake
  """

fn count_with_two_logs(ours: Str, options: Str) -> CommandResult {
  scenarios.write_file("park.txt", park)
  scenarios.write_file("ours.txt", ours)
  scenarios.write_file("theirs.txt", their_walks)
  run_command("count park.txt {options}")
}

test "two hikers' logs both count, and each has its own recent walks" with scenarios {
  logs = each("--log ours.txt --log theirs.txt", "--log theirs.txt --log ours.txt")
  with_tool(() => {
    expect count_with_two_logs(our_walks, "{logs} --recent 1 --by-familiar").stdout
      == "familiar\tloops\n1100\t1\n1400\t1\n1500\t1\n1700\t1\n1900\t1\n2300\t1\ntotal\t6\n"
  })
}

test "a mistake is reported with its own log's name and line" with scenarios {
  logs = each("--log ours.txt --log theirs.txt", "--log theirs.txt --log ours.txt")
  with_tool(() => {
    expect count_with_two_logs(our_walks.replace("boardwalk", "causeway"), logs)
      == refusal(1, "ours.txt: line 2: no trail named causeway has been declared")
  })
}

// Returns a printed suggestion's trails, with a bit for each, and its familiar length.
fn read_suggestion(line: Str) -> (u64, Int) {
  words = line.words().list()
  trails: List<Size> = words.filter_map(word => {
    Size.of(try (try (try word.strip_prefix("-t")).strip_suffix("->")).to_int())
  })

  (model.trail_bits(trails), words[words.size - 2].to_int() else panic("it ends with a length"))
}

test "with any logs in any order, the suggestions are the loops that are fresh to all" (seed: u64)
    with scenarios {
  (network, log_count) = (model.random_park(seed), 1 + Int(seed % 4))
  past = diary.random_diary(network, seed).dealt(log_count, seed)
  fresh = past.fresh_loops(network)
  logs = List.filled_by(log_count, log => "--log {log}.txt")
  options = "--recent {past.recent} --max-familiar {past.max_familiar}"
  with_tool(() => {
    for log in 0..log_count { scenarios.write_file("{log}.txt", past.text(network, log)) }
    printed = [logs, logs.reversed(), logs + logs].map(given => {
      run_command("draw - -n 99999 --seed 1 {options} {given.join(" ")}", input: network.text())
    })

    expect printed[0].stdout.lines()[1..].map(line => read_suggestion(line)).sorted()
      == fresh.map(found => (found.trails, past.familiar_length(network, found)))
    expect printed[1] == printed[0] and printed[2] == printed[0]
  })
}

test "the options about a log need one" with scenarios {
  with_tool(() => {
    expect run_command("count square --recent 0") == refusal(2, "--recent needs --log")
    expect run_command("count square --by-familiar") == refusal(2, "--by-familiar needs --log")
    expect run_command("draw square --max-familiar 1000")
      == refusal(2, "--max-familiar needs --log")
  })
}

test "a limit on familiar length includes its end" with scenarios {
  with_log(walks, () => {
    expect run_command("count park.txt --log walks.txt --recent 2 --max-familiar 1400")
      == counted("4900\t1\n5000\t1\n5100\t1\ntotal\t3")
    expect run_command(
      "draw park.txt --log walks.txt --close ridge --max-familiar 3800 --seed 5"
    ).stdout
      == "1 of 1 loop (seed 5)\n4900\tgate -creek-> lake -south-shore-> falls -switchbacks-> summit -fire-road-> cabin -pines-> gate\t# 3800 familiar\n"
    expect run_command("count park.txt --log walks.txt --max-familiar 0") == counted("total\t0")
  })
}

// Goes around a necklace of 70, by the longer trails up to a junction and then by the shorter.
fn around_necklace(longer_until: Int) -> Text {
  steps = List.filled_by(70, at => " -t{2 * at + Int(at < longer_until)}-> j{(at + 1) % 70}")
  "0 j0{steps.join("")}\n"
}

test "trillions of fresh loops are counted among too many that aren't" with scenarios {
  var ring = model.necklaces([70], 500)
  for edit track in ring.trails { track.length = max(track.length, 300) }
  rows = """
    800\t70
    32600\t10638894058520
    32800\t2163842859360
    33000\t396704524216
    33200\t65033528560
    33400\t9440350920
    33600\t1198774720
    33800\t131115985
    34000\t12103014
    34200\t916895
    34400\t54740
    34600\t2414
    34800\t70
    total\t13275258289484
    """
  with_log(around_necklace(70) + around_necklace(68) + around_necklace(0), () => {
    command = "count - --log walks.txt --recent 1 --max-familiar 3600"
    expect run_command(command, input: ring.text()) == counted(rows)
  })
}

test "a count can list loops by familiar length" with scenarios {
  with_log(walks, () => {
    expect run_command("count park.txt --log walks.txt --recent 2 --by-familiar").stdout
      == "familiar\tloops\n900\t1\n1100\t1\n1400\t1\n1500\t1\n2100\t1\n2300\t1\n2700\t1\ntotal\t7\n"
    expect run_command("count park.txt --log walks.txt --recent 0 --by-familiar").stdout
      == "familiar\tloops\n0\t7\ntotal\t7\n"
    expect run_command("draw park.txt --log walks.txt --by-familiar").exit_code == 2
  })
}

const valley = """
  # Two car parks. Lengths are in meters.
  junction mill tarn cairn north-lot ford chapel south-lot quarry
  trail mill-lane mill tarn 700
  trail scree tarn cairn 900
  trail sheep-track cairn mill 600
  trail larches north-lot tarn 500
  trail beck mill north-lot 800
  trail zigzag cairn north-lot 1200
  trail high-road cairn chapel 3000
  trail river-path mill ford 2500
  trail church-walk ford chapel 400
  trail orchard chapel south-lot 900
  trail meadows south-lot ford 700
  trail incline quarry south-lot 600
  trail tramway chapel quarry 1000
  """

const valley_walks = """
  2000\ttarn -mill-lane-> mill -beck-> north-lot -larches-> tarn
  2000\tsouth-lot -orchard-> chapel -church-walk-> ford -meadows-> south-lot
  2600\tnorth-lot -zigzag-> cairn -scree-> tarn -larches-> north-lot
  """

fn from_both_lots(command: Str, options: Str) -> CommandResult {
  run_command("{command} - --from north-lot --from south-lot {options}", input: valley)
}

test "a count puts the car parks' loops together" with scenarios {
  with_tool(() => {
    expect from_both_lots("count", "--max-length 4000")
      == counted("2000\t2\n2500\t1\n2600\t2\n2700\t1\n2800\t1\n3000\t1\n3600\t1\ntotal\t9")

    // The loop around the square passes both.
    expect run_command("count square --from b --from d --from b")
      == counted("8\t1\n10\t1\n12\t1\ntotal\t3")
  })
}

test "a car park that's closed adds nothing" with scenarios {
  with_tool(() => {
    expect from_both_lots("count", "--close north-lot")
      == counted("2000\t1\n2500\t1\n2700\t1\n7700\t1\n8400\t1\n8700\t1\n9400\t1\ntotal\t7")
    expect run_command("count square --from b --close b") == counted("total\t0")
    expect from_both_lots("draw", "--close north-lot --close south-lot --seed 1")
      == CommandResult { stdout: "0 of 0 loops (seed 1)\n" }
  })
}

test "a suggestion starts at its car park, and not at a place to pass" with scenarios {
  with_tool(() => {
    expect from_both_lots("draw", "--pass ford --pass quarry --max-length 4000 --seed 1").stdout
      == "1 of 1 loop (seed 1)\n2700\tsouth-lot -meadows-> ford -church-walk-> chapel -tramway-> quarry -incline-> south-lot\n"
  })
}

test "the log applies to every car park" with scenarios {
  options = "--max-length 4000 --log walks.txt --recent 2"
  with_log(valley_walks, () => {
    expect from_both_lots("count", "{options} --by-familiar").stdout
      == "familiar\tloops\n900\t1\n1100\t1\n1200\t1\n1400\t1\n1700\t1\n2100\t1\ntotal\t6\n"
    expect from_both_lots("draw", "{options} --max-familiar 900 --seed 2").stdout
      == "1 of 1 loop (seed 2)\n2500\tsouth-lot -orchard-> chapel -tramway-> quarry -incline-> south-lot\t# 900 familiar\n"
  })
}

test "a car park has to be a junction" with scenarios {
  with_tool(() => {
    expect run_command("count - --from north-lot --from tramway", input: valley)
      == refusal(2, "no junction named tramway has been declared")
    expect run_command("draw - --from east-lot", input: valley)
      == refusal(2, "no junction named east-lot has been declared")
  })
}

test "short walks are counted from car parks that are far apart in a wide town" with scenarios {
  set_time_limit(120s)
  var streets = model.grid(20, 20)
  for edit track in streets.trails { track.length = 100 }
  command = "count - --from j0 --from j210 --from j384 --max-length 1200"
  with_tool(() => {
    expect run_command(command, input: streets.text())
      == counted("400\t7\n600\t19\n800\t81\n1000\t380\n1200\t1927\ntotal\t2414")
  })
}
