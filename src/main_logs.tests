// Runs the real main with logs of past walks.
import server/scenarios { CommandResult, run_command }
import ./diary
import ./main { counted, refusal, with_tool }
import ./model

const park = """
  # A small park. Lengths are in meters.
  junction gate meadow lake falls summit cabin

  trail main-drive   gate   meadow  600
  trail creek        gate   lake    900
  trail boardwalk    meadow lake    500
  trail north-shore  lake   falls   1200
  trail south-shore  lake   falls   800
  trail switchbacks  falls  summit  1100
  trail ridge        summit meadow  1500
  trail fire-road    summit cabin   700
  trail pines        cabin  gate    1400
  trail scramble     meadow falls   400

  close scramble  # washed out
  pass gate
  """

const walks = """
  # Autumn
  1 of 9 loops (seed 7)
  4200\tgate -main-drive-> meadow -ridge-> summit -fire-road-> cabin -pines-> gate
  2700\tgate -main-drive-> meadow -scramble-> falls -south-shore-> lake -creek-> gate  # before the flood

  # The first again, backward from the cabin, by a watch that reads long
  4350 cabin -fire-road-> summit -ridge-> meadow -main-drive-> gate -pines-> cabin
  1 of 1 loop (seed 12)
  2000\tgate -main-drive-> meadow -boardwalk-> lake -creek-> gate\t# 1500 familiar
  4200\tgate -creek-> lake -north-shore-> falls -north-shore-> lake -creek-> gate  # out and back
  """

fn with_log(log_text: Str, scene: fn()) {
  with_tool(() => {
    scenarios.write_file("park.txt", park)
    scenarios.write_file("walks.txt", log_text)
    scene()
  })
}

test "a count leaves out the loops of the whole log" with scenarios {
  with_log(walks, () => {
    expect run_command("count park.txt --log walks.txt --recent 1")
      == counted("4900\t2\n5000\t1\n5100\t1\n5300\t2\n5500\t1\ntotal\t7")
  })
}

test "a walk that doubles back along a loop rules it out, but one with a spur doesn't"
    with scenarios {
  log_text = """
    13\ta -ab-> b -bc-> c -ac-> a -ac-> c
    16\ta -da-> d -cd-> c -bc-> b -bc-> c -ac-> a
    """
  with_log(log_text, () => {
    expect run_command("count square --log walks.txt") == counted("10\t1\n12\t1\ntotal\t2")
  })
}

test "a draw can be appended to an empty log, until no loop is left" with scenarios {
  with_log("", () => {
    var log_text = ""
    for left in reverse 1..=9 {
      printed = run_command("draw park.txt --log walks.txt -n 1 --seed 1").stdout
      expect printed.starts_with("1 of {left} loop")
      log_text.add(printed)
      scenarios.write_file("walks.txt", log_text)
    }

    expect run_command("draw park.txt --log walks.txt --seed 1").stdout == "0 of 0 loops (seed 1)\n"
    expect run_command("count park.txt --log walks.txt") == counted("total\t0")
  })
}

test "a bad log is explained" with scenarios {
  with_log(
    "# Autumn\n2000\tgate -main-drive-> meadow -ridge-> lake -creek-> gate\n600\tgate -main-drive-> meadow\n",
    () => {
      expect run_command("count park.txt --log walks.txt --recent 1")
        == refusal(1, "walks.txt: line 2: the trail ridge doesn't join meadow and lake")
      expect run_command("draw park.txt --log x") == refusal(2, "\"x\": no such file or folder")
      expect run_command("count square --log walks.txt --recent=-1").exit_code == 2
    },
  )
}

test "the options about a log need one" with scenarios {
  with_tool(() => {
    expect run_command("count square --recent 0") == refusal(2, "--recent needs --log")
    expect run_command("count square --by-familiar") == refusal(2, "--by-familiar needs --log")
    expect run_command("draw square --max-familiar 1000")
      == refusal(2, "--max-familiar needs --log")
  })
}

test "with a log, a suggestion ends with its familiar length" with scenarios {
  command = "draw square --pass d --close b --seed 7 --log walks.txt"
  with_log("0 a -ac-> c\n0 c -cd-> d\n0 a -ab-> b", () => {
    for (option, familiar) in [("", 8), ("--recent 2", 3), ("--recent 0", 0), ("--recent 9", 8)] {
      expect run_command("{command} {option}").stdout
        == "1 of 1 loop (seed 7)\n12\td -cd-> c -ac-> a -da-> d\t# {familiar} familiar\n"
    }
  })
}

test "a limit on familiar length includes its end" with scenarios {
  with_log(walks, () => {
    expect run_command("count park.txt --log walks.txt --recent 2 --max-familiar 1400")
      == counted("4900\t1\n5000\t1\n5100\t1\ntotal\t3")
    expect run_command(
      "draw park.txt --log walks.txt --close ridge --max-familiar 3800 --seed 5"
    ).stdout
      == "1 of 1 loop (seed 5)\n4900\tgate -creek-> lake -south-shore-> falls -switchbacks-> summit -fire-road-> cabin -pines-> gate\t# 3800 familiar\n"
    expect run_command("count park.txt --log walks.txt --max-familiar 0") == counted("total\t0")
  })
}

test "a count can list loops by familiar length" with scenarios {
  with_log(walks, () => {
    expect run_command("count park.txt --log walks.txt --recent 2 --by-familiar").stdout
      == "familiar\tloops\n900\t1\n1100\t1\n1400\t1\n1500\t1\n2100\t1\n2300\t1\n2700\t1\ntotal\t7\n"
    expect run_command("count park.txt --log walks.txt --recent 0 --by-familiar").stdout
      == "familiar\tloops\n0\t7\ntotal\t7\n"
    expect run_command("draw park.txt --log walks.txt --by-familiar").exit_code == 2
  })
}

// Goes around a necklace of 70, by the longer trails up to a junction and then by the shorter.
fn around_necklace(longer_until: Int) -> Text {
  steps = List.filled_by(70, at => " -t{2 * at + Int(at < longer_until)}-> j{(at + 1) % 70}")
  "0 j0{steps.join("")}\n"
}

test "trillions of fresh loops are counted among too many that aren't" with scenarios {
  var ring = model.necklaces([70], 500)
  for edit track in ring.trails { track.length = max(track.length, 300) }
  rows = """
    800\t70
    32600\t10638894058520
    32800\t2163842859360
    33000\t396704524216
    33200\t65033528560
    33400\t9440350920
    33600\t1198774720
    33800\t131115985
    34000\t12103014
    34200\t916895
    34400\t54740
    34600\t2414
    34800\t70
    total\t13275258289484
    """
  with_log(around_necklace(70) + around_necklace(68) + around_necklace(0), () => {
    command = "count - --log walks.txt --recent 1 --max-familiar 3600"
    expect run_command(command, input: ring.text()) == counted(rows)
  })
}

const our_walks = """
  4200\tgate -main-drive-> meadow -ridge-> summit -fire-road-> cabin -pines-> gate
  2000\tgate -main-drive-> meadow -boardwalk-> lake -creek-> gate
  """

const their_walks = """
  5300\tgate -creek-> lake -north-shore-> falls -switchbacks-> summit -fire-road-> cabin -pines-> gate
  2000\tlake -boardwalk-> meadow -main-drive-> gate -creek-> lake
  1600\tlake -south-shore-> falls -south-shore-> lake
  """

fn count_with_two_logs(ours: Str, options: Str) -> CommandResult {
  scenarios.write_file("park.txt", park)
  scenarios.write_file("ours.txt", ours)
  scenarios.write_file("theirs.txt", their_walks)
  run_command("count park.txt {options}")
}

test "two hikers' logs both count, and each has its own recent walks" with scenarios {
  logs = each("--log ours.txt --log theirs.txt", "--log theirs.txt --log ours.txt")
  with_tool(() => {
    expect count_with_two_logs(our_walks, "{logs} --recent 1 --by-familiar").stdout
      == "familiar\tloops\n1100\t1\n1400\t1\n1500\t1\n1700\t1\n1900\t1\n2300\t1\ntotal\t6\n"
  })
}

test "a mistake is reported with its own log's name and line" with scenarios {
  logs = each("--log ours.txt --log theirs.txt", "--log theirs.txt --log ours.txt")
  with_tool(() => {
    expect count_with_two_logs(our_walks.replace("boardwalk", "causeway"), logs)
      == refusal(1, "ours.txt: line 2: no trail named causeway has been declared")
  })
}

// Returns a printed suggestion's trails, with a bit for each, and its familiar length.
fn read_suggestion(line: Str) -> (u64, Int) {
  words = line.words().list()
  trails: List<Size> = words.filter_map(word => {
    Size.of(try (try (try word.strip_prefix("-t")).strip_suffix("->")).to_int())
  })

  (model.trail_bits(trails), words[words.size - 2].to_int() else panic("it ends with a length"))
}

test "with any logs in any order, the suggestions are the loops that are fresh to all" (seed: u64)
    with scenarios {
  (network, log_count) = (model.random_park(seed), 1 + Int(seed % 4))
  past = diary.random_diary(network, seed).dealt(log_count, seed)
  fresh = past.fresh_loops(network)
  logs = List.filled_by(log_count, log => "--log {log}.txt")
  options = "--recent {past.recent} --max-familiar {past.max_familiar}"
  with_tool(() => {
    for log in 0..log_count { scenarios.write_file("{log}.txt", past.text(network, log)) }
    printed = [logs, logs.reversed(), logs + logs].map(given => {
      run_command("draw - -n 99999 --seed 1 {options} {given.join(" ")}", input: network.text())
    })

    expect printed[0].stdout.lines()[1..].map(line => read_suggestion(line)).sorted()
      == fresh.map(found => (found.trails, past.familiar_length(network, found)))
    expect printed[1] == printed[0] and printed[2] == printed[0]
  })
}
