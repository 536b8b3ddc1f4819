// headstone REGISTER [STONES] [--margin N]
import cli
import io
import system
import ./inscription { Stone }
import ./lanes { Bank }
import ./profile { Profile }
import ./register { Register }
import ./report
import ./verdict { Margin }
import ./wordings { Wordings }

// Suggests whose stone each worn inscription is, from a burial register.
data Options {
  register: cli.File,  // a CSV file with the columns given, surname and died
  stones: cli.File?,  // the transcriptions, which are otherwise read from standard input
  margin: Margin = verdict.usual_margin,  // show entries within N points of the best
}

Options is cli.Cli { register as "REGISTER", stones as "STONES" }

// What stops a run: an input that can't be understood, or a file that can't be read or written.
type Failure = bad_input(Text) | io_failed(Text)

// Returns a file's name for messages, and its text.
fn read_text(file: cli.File?) -> (Text, Text) {
  name: Text = file?.text() else "standard input"
  bytes = io.reader_or_stdin(file?.path()).read_all() catch e { fail Failure.io_failed("{e}") }
  (name, bytes.into_text() else fail Failure.bad_input("{name}: this isn't UTF-8 text"))
}

fn read_register(file: cli.File) -> Register {
  (name, text) = read_text(file)
  register.parse(text) catch e { fail Failure.bad_input("{name}:{e.line}: {e.message}") }
}

fn read_stones(file: cli.File?) -> List<Stone> {
  (name, text) = read_text(file)
  stones = inscription.parse(text) catch e {
    fail Failure.bad_input("{name}:{e.line}:{e.column}: {e.mistake.message}")
  }

  if stones.is_empty() { fail Failure.bad_input("{name}: there's no inscription") }
  stones
}

fn run(options: Options) {
  entries = read_register(options.register)
  stones = read_stones(options.stones)
  bank = Bank.new(entries.rows.size, at => Wordings.of(entries.entry(at)))
  for stone in stones {
    scores = bank.scores(Profile.of(stone.marks))
    finding = verdict.judge(stone.marks, entries, scores, options.margin)
    Console.print(report.of_stone(stone, entries, finding))
  }

  Console.print(report.legend)
}

fn report_error(exit_code: u8, message: Str) -> u8 {
  io.report(exit_code, "headstone: {system.unquoted_line(message)}")
}

fn main() -> u8 {
  options = cli.read<Options>("headstone") catch e { return cli.report(e) }
  run(options) catch failure {
    return match failure {
      :bad_input(message) => report_error(1, message)
      :io_failed(message) => report_error(2, message)
    }
  }

  0
}
