// These tests run the real main on a simulated machine.
import server/scenarios { CommandResult, run_command }

fn with_tool(scene: fn()) {
  files = [("register", "given,surname,died\nJohn,Smith,1843"), ("bad", "given,surname,died\nA,B,")]
  scenarios.run(main, autostart: false, files: files.map(x => (x.0, x.1.bytes)), scene)
}

test "it lists the stones, or says what's wrong" with scenarios {
  with_tool(() => {
    expect run_command("register", input: "== A1\nJO[2]")
      == CommandResult { stdout: "== A1\nJohn Smith\n" }
    expect run_command("register", input: "JO]") == CommandResult {
      exit_code: 1,
      stderr: "headstone: standard input:1:3: this bracket wasn't opened\n",
    }

    expect run_command("bad")
      == CommandResult { exit_code: 1, stderr: "headstone: bad:2: died needs at least a year\n" }
    expect run_command("x").exit_code == 2
  })
}
