// These tests run the real main on a simulated machine. They cover its options, files and refusals,
// and those in runs/ cover its answers.
import server/scenarios { CommandResult, run_command, write_file }

const demo_register: [u8] = embed "../demo/register.csv"
const demo_stones: [u8] = embed "../demo/stones.txt"
const demo_output: [u8] = embed "../demo/expected.txt"

pub fn with_tool(scene: fn()) {
  files = [("register", demo_register), ("stones", demo_stones)]
  scenarios.run(main, autostart: false, files: files, scene)
}

pub fn refusal(exit_code: u8, message: Str) -> CommandResult {
  CommandResult { exit_code, stderr: "headstone: {message}\n" }
}

test "the demo prints demo/expected.txt" with scenarios {
  with_tool(() => {
    expect run_command("register stones") == CommandResult { stdout: demo_output.utf8_lossy() }
  })
}

test "the margin can be widened, but not narrowed" with scenarios {
  with_tool(() => {
    stone = "JOHN MARSH DIED 1843"
    expect run_command("register", input: stone).stdout.contains("Confident match")
    expect run_command("register --margin 31", input: stone).stdout.contains("between 2 candidates")
    expect run_command("register --margin 11", input: stone).exit_code == 2
  })
}

test "reports come in the stones' order, and a late mistake stops them all" with scenarios {
  with_tool(() => {
    labels = List.filled_by(3 * stones_per_job + 1, at => "== {at}")
    stones = labels.map(label => "{label}\nJOHN MARSH\n").join("")
    output = run_command("register", input: stones).stdout
    expect output.lines().filter(line => line.starts_with("==")).join(",") == labels.join(",")
    expect run_command("register", input: "{stones}==\n]")
      == refusal(1, "standard input:{2 * labels.size + 1}:1: write the stone's name after ==")
  })
}

test "bad input is refused before anything is printed" with scenarios {
  with_tool(() => {
    write_file("bad", "given,surname,died\nA,B,")
    write_file("late", "id,given,surname,born,died\nA,Ann,Cole,1790,1850\nB,John,Cole,1851,1850\n")
    write_file("binary", [u8(0xff)])
    expect run_command("bad stones") == refusal(1, "bad:2: died needs at least a year")
    expect run_command("late stones") == refusal(1, "late:3: born is after the death")
    expect run_command("register binary") == refusal(1, "binary: this isn't UTF-8 text")
    expect run_command("register") == refusal(1, "standard input: there's no inscription")
    expect run_command("register", input: "JOHN\n== B\nJO]")
      == refusal(1, "standard input:3:3: this bracket wasn't opened")
    expect run_command("x") == refusal(2, "\"x\": no such file or folder")
  })
}

test "two stones are never run together" with scenarios {
  with_tool(() => {
    expect run_command("register", input: "== A\nJOHN MARSH 1843== B\nANN MARSH")
      == refusal(1, "standard input:2:16: == has to begin its line")
    expect run_command("register", input: "== A\rJOHN MARSH\r== B\rANN MARSH")
      == run_command("register", input: "== A\nJOHN MARSH\n== B\nANN MARSH")
  })
}

test "a note after the start of a line is refused" with scenarios {
  with_tool(() => {
    expect run_command("register", input: "# mossy\nNATHANIEL PEMBERTON\nDIED 1799 # photo 12\n")
      == refusal(1, "standard input:3:11: # has to begin its line")
  })
}

test "a file can't send control codes to the terminal" with scenarios {
  with_tool(() => {
    write_file("odd", "id,given,surname,died\n\u{1b}[2J,\"John\nB\",Smith,1843")
    output = run_command("odd", input: "== \u{1b}[2J\nJOHN SMITH 1843").stdout
    expect output.contains("John\u{fffd}B Smith") and not output.contains("\u{1b}")
  })
}
