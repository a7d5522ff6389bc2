// These tests run the real main on a simulated machine.
import server/scenarios { CommandResult, run_command }

fn with_tool(scene: fn()) {
  scenarios.run(main, autostart: false, files: [("box.pbm", "P1 4 4 1111 1001 1001 1111")], scene)
}

fn refusal(message: Str) -> CommandResult {
  CommandResult { exit_code: 2, stderr: "tactile: {message}\n" }
}

test "each size of cell, and each format" with scenarios {
  with_tool(() => {
    expect run_command("box.pbm") == CommandResult { stdout: "⠏⠹\n⠉⠉\n" }
    expect run_command("box.pbm --dots 8") == CommandResult { stdout: "⣏⣹\n" }
    expect run_command("box.pbm --format brf") == CommandResult { stdout: "P?\nCC\n" }
    expect run_command("-", input: "P1 1 1 1") == CommandResult { stdout: "⠁\n" }
  })
}

test "bad input is refused before anything is written" with scenarios {
  with_tool(() => {
    expect run_command("x") == refusal("x: no such file or folder")
    expect run_command("-", input: "P1 2 2 1")
      == refusal("-: there are fewer pixels than the header says")
  })
}
