// Runs the real main on networks that are too wide to search as a whole.
import server/scenarios { run_command }
import ./main { counted, refusal, too_wide, with_tool }
import ./model

// A grid of junctions, each with a trail of 100 to the east and one to the south.
fn town(rows: Int, columns: Int) -> Text {
  var junctions = "", trails = ""
  for row in 0..rows {
    for column in 0..columns {
      here = "r{row}c{column}"
      junctions.add("junction {here}\n")
      if column < columns - 1 {
        trails.add("trail e{row}-{column} {here} r{row}c{column + 1} 100\n")
      }

      if row < rows - 1 {
        trails.add("trail s{row}-{column} {here} r{row + 1}c{column} 100\n")
      }
    }
  }

  junctions + trails
}

// With its southward trails listed last, every search for an order of this town gets too wide, but
// not all in the same round.
fn town_with_closures() -> Text {
  streets = town(22, 19).lines().sorted_by(line => line.starts_with("trail s")).join("\n")
  "{streets}\nclose e10-0 e11-1 e13-7 e18-17 e20-7 s9-15 s11-3 s15-10 s17-18 s20-7"
}

test "a short walk is counted in a wide town with closures" with scenarios {
  set_time_limit(120s)
  with_tool(() => {
    expect run_command("count - --pass r5c5 --max-length 800", input: town_with_closures())
      == counted("400\t4\n600\t12\n800\t56\ntotal\t72")
  })
}

test "a wide town is refused if there's no place to pass" with scenarios {
  set_time_limit(120s)
  command = each("count - --max-length 400", "draw - --seed 1")
  with_tool(() => {
    expect run_command(command, input: town_with_closures()) == refusal(4, too_wide)
  })
}

fn expect_loops(network: Str, options: Str, rows: Str, total: Int) {
  with_tool(() => {
    expect run_command("count - {options}", input: network) == counted("{rows}\ntotal\t{total}")
    drawn = run_command("draw - {options} --seed 1", input: network).stdout.lines()
    expect drawn.size == 4 and drawn[0] == "3 of {total.with_commas()} loops (seed 1)"
  })
}

test "a short walk is found from the middle of a town" with scenarios {
  set_time_limit(120s)
  rows = """
    400\t4
    600\t12
    800\t56
    1000\t280
    1200\t1488
    1400\t8232
    1600\t47008
    1800\t274824
    2000\t1636520
    """
  expect_loops(town(30, 30), "--from r15c15 --max-length 2000", rows, 1_968_424)
  expect_loops(town(30, 30), "--from r15c15 --max-length 2200", "{rows}\n2200\t9890584", 11_859_008)
}

test "a short walk is found by way of long trails that every loop takes" with scenarios {
  set_time_limit(120s)
  way = each(1000, 2000)
  lot = "junction lot\ntrail west lot r15c14 {way}\ntrail east lot r15c16 {way}\n"
  lane = "trail lane lot r15c15 {way}"
  (more, options) = each(
    (lot + lane, "--from lot --close lane"),
    (lot + lane, "--pass lot --close lane"),
    (lot, "--from lot"),
    ("trail river r15c14 r15c16 {2 * way}", "--pass river"),
  )

  rows = "{2 * way + 200}\t1\n{2 * way + 400}\t6"
  expect_loops(town(30, 30) + more, "{options} --max-length {2 * way + 400}", rows, 7)
}

test "every car park and place to pass narrows what's within reach" with scenarios {
  set_time_limit(120s)
  (places, length, total) = each(
    ("--from r7c15 --from r29c29", 2200, 92),
    ("--from r23c15", 2200, 92),
    ("--pass r23c15", 2200, 92),
    ("--from r1c15 --from r29c29", 3400, 287),
    ("--from r29c15", 3400, 287),
  )

  options = "{places} --pass e15-14 --pass e15-16 --max-length {length}"
  expect_loops(town(30, 30), options, "{length}\t{total}", total)
}

test "short walks are counted from car parks that are far apart in a wide town" with scenarios {
  set_time_limit(120s)
  var streets = model.grid(20, 20)
  for edit track in streets.trails { track.length = 100 }
  command = "count - --from j0 --from j210 --from j384 --max-length 1200"
  with_tool(() => {
    expect run_command(command, input: streets.text())
      == counted("400\t7\n600\t19\n800\t81\n1000\t380\n1200\t1927\ntotal\t2414")
  })
}

const tangle_of_34 = """
  15-21 6-18 7-17 24-33 26-30 25-32 16-29 7-26 8-9 0-5 17-21 5-19 8-18 3-22 0-14 3-31 14-31 0-23
  10-27 15-23 16-31 7-28 18-28 3-6 20-22 3-15 23-27 4-23 15-16 7-12 25-27 16-24 18-30 5-14 31-33 0-9
  5-23 3-26 1-19 15-18 25-29 7-23 6-27 4-18 12-31 5-25 1-3 10-15 27-31 1-12 2-20 11-32 12-15 21-27
  23-24 23-33 1-14 19-29 2-22 6-22 3-5 29-33 20-30 3-23 2-6 19-22 19-31 9-30 1-25 2-24 11-27 2-33
  6-15 4-6 14-16 7-32 12-28 3-25 10-21 8-33 19-33 30-33 6-8 26-29 3-9 15-29 7-25 21-24 21-33 8-17
  10-14 17-29 0-22 13-25 7-27 4-28 8-10 5-20 11-15 0-24 2-21 7-20 26-33 4-12 18-29 4-21 22-29 1-6
  17-24 19-21 7-13 1-27 4-5 7-31 21-30 9-13 17-26 9-22 0-19 9-31 0-28 15-19 7-15 25-30 21-23 18-33
  14-20 22-33 10-13 12-32 11-30 6-9 1-22
  """

const tangle_of_43 = """
  13-33 4-9 13-42 25-41 29-32 20-29 0-5 34-37 14-31 28-30 0-23 6-11 24-26 41-42 18-19 1-33 7-28 2-41
  20-22 7-37 29-34 20-31 12-27 0-7 12-36 0-16 27-36 10-29 10-38 3-8 3-17 21-41 10-22 15-18 11-39
  25-38 16-35 12-13 20-26 12-22 14-19 5-16 21-34 12-40 14-37 27-31 10-24 10-33 1-30 12-15 6-29 20-28
  39-41 4-20 10-17 1-14 17-32 27-42 11-25 2-31 3-14 31-39 4-22 1-16 0-18 2-15 0-27 30-40 8-40 2-42
  3-7 4-6 12-19 5-13 14-25 21-40 12-37 37-39 28-36 19-33 0-20 0-29 11-38 15-29 5-6 16-37 7-34 1-2
  0-4 22-34 34-36 1-11 27-30 0-13 27-39 17-38 10-32 13-25 0-40 26-31 6-28 4-10 12-23 16-39 21-35
  3-32 11-15 11-24 8-37 9-36 2-30 26-33 18-29 1-6 34-40 22-38 3-34 0-35 6-14 32-33 6-23 1-36 25-37
  18-31 7-31 19-23 23-39 37-38 5-33 0-19 33-34 4-7 21-23 18-42 14-29 17-28 3-38 11-21
  """

test "a short walk is counted in a dense tangle" with scenarios {
  set_time_limit(120s)
  command = "count - --pass j0 --max-length 3"
  with_tool(() => {
    expect run_command(command, input: model.joined(34, tangle_of_34).text())
      == counted("3\t6\ntotal\t6")
    expect run_command(command, input: model.joined(43, tangle_of_43).text())
      == counted("3\t9\ntotal\t9")
  })
}
