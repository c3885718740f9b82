// Runs the real main with car parks.
import server/scenarios { CommandResult, run_command }
import ./main { counted, refusal, with_tool }

const valley = """
  # Two car parks. Lengths are in meters.
  junction mill tarn cairn north-lot ford chapel south-lot quarry
  trail mill-lane mill tarn 700
  trail scree tarn cairn 900
  trail sheep-track cairn mill 600
  trail larches north-lot tarn 500
  trail beck mill north-lot 800
  trail zigzag cairn north-lot 1200
  trail high-road cairn chapel 3000
  trail river-path mill ford 2500
  trail church-walk ford chapel 400
  trail orchard chapel south-lot 900
  trail meadows south-lot ford 700
  trail incline quarry south-lot 600
  trail tramway chapel quarry 1000
  """

const valley_walks = """
  2000\ttarn -mill-lane-> mill -beck-> north-lot -larches-> tarn
  2000\tsouth-lot -orchard-> chapel -church-walk-> ford -meadows-> south-lot
  2600\tnorth-lot -zigzag-> cairn -scree-> tarn -larches-> north-lot
  """

fn from_both_lots(command: Str, options: Str) -> CommandResult {
  run_command("{command} - --from north-lot --from south-lot {options}", input: valley)
}

test "a count puts the car parks' loops together" with scenarios {
  with_tool(() => {
    expect from_both_lots("count", "--max-length 4000")
      == counted("2000\t2\n2500\t1\n2600\t2\n2700\t1\n2800\t1\n3000\t1\n3600\t1\ntotal\t9")

    // The loop around the square passes both.
    expect run_command("count square --from b --from d --from b")
      == counted("8\t1\n10\t1\n12\t1\ntotal\t3")
  })
}

test "a car park that's closed adds nothing" with scenarios {
  with_tool(() => {
    expect from_both_lots("count", "--close north-lot")
      == counted("2000\t1\n2500\t1\n2700\t1\n7700\t1\n8400\t1\n8700\t1\n9400\t1\ntotal\t7")
    expect run_command("count square --from b --close b") == counted("total\t0")
    expect from_both_lots("draw", "--close north-lot --close south-lot --seed 1")
      == CommandResult { stdout: "0 of 0 loops (seed 1)\n" }
  })
}

test "a suggestion starts at its car park, and not at a place to pass" with scenarios {
  with_tool(() => {
    expect from_both_lots("draw", "--pass ford --pass quarry --max-length 4000 --seed 1").stdout
      == "1 of 1 loop (seed 1)\n2700\tsouth-lot -meadows-> ford -church-walk-> chapel -tramway-> quarry -incline-> south-lot\n"
  })
}

test "the log applies to every car park" with scenarios {
  options = "--max-length 4000 --log walks.txt --recent 2"
  with_tool(() => {
    scenarios.write_file("walks.txt", valley_walks)
    expect from_both_lots("count", "{options} --by-familiar").stdout
      == "familiar\tloops\n900\t1\n1100\t1\n1200\t1\n1400\t1\n1700\t1\n2100\t1\ntotal\t6\n"
    expect from_both_lots("draw", "{options} --max-familiar 900 --seed 2").stdout
      == "1 of 1 loop (seed 2)\n2500\tsouth-lot -orchard-> chapel -tramway-> quarry -incline-> south-lot\t# 900 familiar\n"
  })
}

test "a car park has to be a junction" with scenarios {
  with_tool(() => {
    expect run_command("count - --from north-lot --from tramway", input: valley)
      == refusal(2, "no junction named tramway has been declared")
    expect run_command("draw - --from east-lot", input: valley)
      == refusal(2, "no junction named east-lot has been declared")
  })
}
