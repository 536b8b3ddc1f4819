// headstone REGISTER [STONES] [--margin N] [--summary]
part proofs/main

import cli
import cores
import io
import parallel
import system
import ./catalog { Catalog }
import ./desk { Desk, Jobs }
import ./family
import ./inscription { Transcript }
import ./people { PersonText }
import ./register { Register }
import ./report
import ./search { Searcher }
import ./summary
import ./verdict { Finding, Margin }

// A core takes this many stones at a time.
const stones_per_job = 4

// Suggests whose stone each worn inscription is, from a burial register.
data Options {
  register: cli.File,  // a CSV file with the columns given, surname and died
  stones: cli.File?,  // the transcriptions, which are otherwise read from standard input
  margin: Margin = verdict.usual_margin,  // show entries within N points of the best
  summary: Bool,  // print one line for each person, with tabs between its fields
}

Options is cli.Cli { register as "REGISTER", stones as "STONES" }

// What stops a run: an input that can't be understood, or a file that can't be read or written.
type Failure = bad_input(Text) | io_failed(Text)

// Returns a file's name for messages, and its text.
fn read_text(file: cli.File?) -> (Text, Text) {
  name: Text = file?.text() else "standard input"
  bytes = io.reader_or_stdin(file?.path()).read_all() catch e { fail Failure.io_failed("{e}") }
  (name, bytes.into_text() else fail Failure.bad_input("{name}: this isn't UTF-8 text"))
}

fn read_register(file: cli.File) -> Register {
  (name, text) = read_text(file)
  register.parse(text) catch e { fail Failure.bad_input("{name}:{e.line}: {e.message}") }
}

// Every stone is checked before anything is printed.
fn check_stones(name: Str, transcripts: [Transcript]) {
  if transcripts.is_empty() { fail Failure.bad_input("{name}: there's no inscription") }
  _ = parallel.map(transcripts, transcript => transcript.parse().marks.size) catch e {
    fail Failure.bad_input("{name}:{e.line}:{e.column}: {e.mistake.message}")
  }
}

fn run(options: Options) {
  entries = read_register(options.register)
  (name, text) = read_text(options.stones)
  transcripts = inscription.transcripts(text)
  check_stones(name, transcripts)

  catalog = Catalog.of(entries)
  jobs = transcripts.chunks(stones_per_job).list()
  with Jobs = Desk.new(jobs.size) {
    cores.each(
      min(min(cores.count(), jobs.size), 256),
      _ => work(jobs, transcripts.size, catalog, options),
    )
  }

  if not options.summary { Console.print(report.legend) }
}

// Reports on one job after another, until there are none left.
fn work(jobs: [[Transcript]], stone_count: Size, catalog: Catalog, options: Options) {
  var searcher = Searcher.new(), reports = List<u8>()
  while Jobs.take_next() is some(number) {
    reports.clear()
    for at, transcript in jobs[number] {
      stone = transcript.parse() catch _ { panic("the stones were checked") }
      persons = people.of_stone(stone)
      rescored = List.filled_by(persons.size, person => {
        rescored_count(number * stones_per_job + at + person, stone_count + persons.size - 1)
      })

      for text in reports_on(transcript, persons, catalog, options, rescored, edit searcher) {
        reports.extend(text)
        reports.push('\n')
      }
    }

    Jobs.hand_in(number, reports)
  }
}

// All that's printed for each person on one stone.
fn reports_on(
  transcript: Transcript,
  persons: [PersonText],
  catalog: Catalog,
  options: Options,
  rescored: [Size],
  edit searcher: Searcher,
) -> List<List<u8>> {
  claim result.size == persons.size and any found: List<Finding> {
    family.are_right(found, persons, catalog, options.margin, searcher.scorer.is_sound)
      and family.has_no_entry_twice(found)
      and every at, person in persons {
        if options.summary {
          summary.is_summary(result[at], person, found[at])
            and summary.names_all(result[at], catalog.register, found[at].candidates)
        } else {
          report.is_report(result[at], person, catalog.register, found[at])
        }
      }
  }

  found = family.findings(persons, catalog, options.margin, rescored, edit searcher)
  List.filled_by(persons.size, at => {
    if options.summary {
      summary.of_person(persons[at], catalog.register, found[at])
    } else {
      report.of_person(transcript, persons[at], catalog.register, found[at])
    }
  })
}

// How many of a stone's candidates the scalar aligner checks. One takes up to a fifth as long as a
// whole search, so a short run shares out 64, and a long one has one for every eighth stone.
// The people on a family stone count as that many stones.
fn rescored_count(stone_number: Size, stone_count: Size) -> Size {
  require stone_number < stone_count
  claim if stone_count <= 64 or stone_number % 8 == 0 { result >= 1 }

  if stone_count <= 64 { 64 / stone_count } else { Int(stone_number % 8 == 0) }
}

fn report_error(exit_code: u8, message: Str) -> u8 {
  io.report(exit_code, "headstone: {system.unquoted_line(message)}")
}

fn main() -> u8 {
  options = cli.read<Options>("headstone") catch e { return cli.report(e) }
  run(options) catch failure {
    return match failure {
      :bad_input(message) => report_error(1, message)
      :io_failed(message) => report_error(2, message)
    }
  }

  0
}
