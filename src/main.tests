// These tests run the real main on a simulated machine.
import server/scenarios { CommandResult, run_command, start_command }

fn with_tool(scene: fn()) {
  scenarios.run(main, autostart: false, files: [("shallow", "1 9000\n2 800\n3 70\n4 6\n")], scene)
}

test "the histogram comes from a file or from standard input" with scenarios {
  with_tool(() => {
    from_file = run_command("shallow")
    expect from_file.stdout.contains("10,834")
    expect run_command("", input: "1 9000\n2 800\n3 70\n4 6\n") == from_file
    expect run_command("-", input: "\u{feff}1 9000\n2 800\n3 70\n4 6") == from_file
  })
}

fn refusal(message: Str) -> CommandResult {
  CommandResult { exit_code: 2, stderr: "genome-size: {message}\n" }
}

test "input that can't be used exits with 2, and prints no report" with scenarios {
  with_tool(() => {
    expect run_command("x") == refusal("\"x\": no such file or folder")
    expect run_command("", input: "") == refusal("the histogram has no words")
    expect run_command("", input: "1 5\n2 x\n")
      == refusal("line 2: expected two whole numbers: times seen, and how many words")
  })
}

test "lost output exits with 3" with scenarios {
  with_tool(() => {
    process = start_command("shallow")
    process.close_output()
    expect process.wait_for_exit(1m) == 3
  })
}
