// These tests run the real main on a simulated machine.
import server/scenarios { CommandResult, run_command }

fn with_tool(scene: fn()) {
  scenarios.run(main, autostart: false, files: [("domino", "##\n")], scene)
}

fn refusal(exit_code: u8, message: Str) -> CommandResult {
  CommandResult { exit_code, stderr: "twins: {message}\n" }
}

test "a shape comes from a file or from standard input" with scenarios {
  with_tool(() => {
    from_file = run_command("solve domino")
    expect from_file.exit_code == 0 and not from_file.stdout.is_empty()
    expect run_command("solve", input: "##\n") == from_file
    expect run_command("solve -", input: "##\n") == from_file
  })
}

test "input that isn't a shape is refused" with scenarios {
  with_tool(() => {
    expect run_command("solve missing") == refusal(2, "\"missing\": no such file or folder")
    expect run_command("solve", input: "..\n")
      == refusal(2, "the drawing has no squares: write # for each one")
    expect run_command("solve", input: "##\n#é\n")
      == refusal(2, "line 2, column 2: expected # for a square, or a period or a space for a gap")
  })
}
