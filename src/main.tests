// These tests run the real main on a simulated machine.
import server/scenarios { CommandResult, run_command }

// A square with one diagonal, which has three loops.
const square = """
  junction a b c d
  trail ab a b 1
  trail bc b c 2
  trail cd c d 3
  trail da d a 4
  trail ac a c 5
  """

fn with_tool(scene: fn()) {
  scenarios.run(main, autostart: false, files: [("square", square)], scene)
}

fn refusal(exit_code: u8, message: Str) -> CommandResult {
  CommandResult { exit_code, stderr: "loops: {message}\n" }
}

test "it reads a network, or says why it can't" with scenarios {
  with_tool(() => {
    expect run_command("square") == CommandResult { stdout: "4 junctions, 5 trails\n" }
    expect run_command("x") == refusal(2, "\"x\": no such file or folder")
    expect run_command("-", input: "junction a\ntrail t a b 1")
      == refusal(1, "line 2: no junction named b has been declared")
  })
}
