// These tests run the real main on a simulated machine.
import server/scenarios { CommandResult, run_command }

fn with_tool(scene: fn()) { scenarios.run(main, autostart: false, files: [], scene) }

test "it lists the stones, or says what's wrong" with scenarios {
  with_tool(() => {
    expect run_command("", input: "== A1\nJO[2]") == CommandResult { stdout: "== A1\n" }
    expect run_command("", input: "JO]") == CommandResult {
      exit_code: 1,
      stderr: "headstone: standard input:1:3: this bracket wasn't opened\n",
    }

    expect run_command("x").exit_code == 2
  })
}
