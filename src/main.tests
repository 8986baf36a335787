// These tests run the real main on a simulated machine.
import server/scenarios { CommandResult, run_command, write_file }
import ./helpers { example_rules_text }

fn with_tool(scene: fn()) {
  scenarios.run(main, autostart: false, files: [("rules", example_rules_text())], scene)
}

fn refusal(exit_code: u8, message: Str) -> CommandResult {
  CommandResult { exit_code, stderr: "tankwash: {message}\n" }
}

test "rules that are missing or wrong are reported" with scenarios {
  with_tool(() => {
    expect run_command("rules") == CommandResult {}
    expect run_command("x") == refusal(2, `"x": no such file or folder`)
    write_file("rules", "")
    expect run_command("rules") == refusal(1, "rules: the table has no row `after milk`")
  })
}
