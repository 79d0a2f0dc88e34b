// These tests run the real main on a simulated machine.
import server/scenarios { CommandResult, run_command }

fn with_tool(scene: fn()) {
  scenarios.run(main, autostart: false, files: [("short.log", "..x.\n")], scene)
}

fn refusal(message: Str) -> CommandResult {
  CommandResult { exit_code: 2, stderr: "paddle: {message}\n" }
}

test "the log comes from a file or from standard input" with scenarios {
  with_tool(() => {
    expected = run_command("short.log")
    expect expected.exit_code == 0
    expect expected.stdout.starts_with("4 packets, 1 lost (25.0%)\n\nBursts\n  1 burst, ")
    expect run_command("", input: "1101") == expected
    expect run_command("-", input: "1101") == expected
  })
}

test "a log that's missing, empty or damaged is refused" with scenarios {
  with_tool(() => {
    expect run_command("nowhere") == refusal("\"nowhere\": no such file or folder")
    expect run_command("", input: "# nothing\n") == refusal("the log has no packets")
    expect run_command("", input: "11\n1?") == refusal(
      "line 2, column 2: expected 1 or . for a received packet, or 0 or x for a lost one"
    )
  })
}
