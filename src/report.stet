// Words a finding for the person at the terminal.
part proofs/report

import time
import unicode
import ./inscription { Transcript }
import ./people { PersonText }
import ./printable { is_printable }
import ./register { Date, Register }
import ./restore
import ./spots { Outcome, Spot }
import ./verdict { Candidate, Finding }

pub const legend = """
  Only what's outside brackets was clearly read. [abc] is restored, [...] is unexplained,
  [=a] is what the register has in place of the letter before, and [+a] is missing on the stone.
  """

pub fn of_person(
  transcript: Transcript,
  person: PersonText,
  register: Register,
  finding: Finding,
) -> List<u8> {
  claim is_report(result, person, register, finding)

  var out = heading(person, finding)
  for candidate in finding.candidates { register.prefetch_id(candidate.index) }
  for at, candidate in finding.candidates {
    lines = listing(person, register, candidate)
    proof stays_printed(out, lines, person, register, finding.candidates[..at])
    proof is_printed(out + lines, out.size, out.size + lines.size, person, register, candidate)
    out.extend(lines)
  }

  ending = advice(transcript, person, register, finding)
  proof stays_printed(out, ending.bytes, person, register, finding.candidates)
  out.extend(ending)
  out
}

// A report calls a match confident just if the finding does, and prints every candidate.
pub spec fn is_report(
  report: [u8],
  person: PersonText,
  register: Register,
  finding: Finding,
) -> Bool {
  has_verdict(report, person, finding)
    and every candidate in finding.candidates { prints(report, person, register, candidate) }
}

// The line after the heading is the headline. That's "Confident match.", or else doesn't even
// begin like it.
pub spec fn has_verdict(report: [u8], person: PersonText, finding: Finding) -> Bool {
  start = "== \n".size + person.label.size
  start < report.size
    and headline(finding) returns _
    and appears_at(report, headline(finding).bytes + ['\n'], start)
    and if finding.verdict == :confident {
      appears_at(report, "Confident match.\n".bytes, start)
    } else {
      report[start] != 'C'
    }
}

pub spec fn prints(
  report: [u8],
  person: PersonText,
  register: Register,
  candidate: Candidate,
) -> Bool {
  opaque
  any end in 0..=report.size {
    any start in 0..=end { is_listing(report[start..end], person, register, candidate) }
  }
}

// An entry's lines begin with its id. After its score comes a line of restored text, which has just
// what was clearly read outside its brackets. The next line says if its surname was understood.
pub spec fn is_listing(
  lines: [u8],
  person: PersonText,
  register: Register,
  candidate: Candidate,
) -> Bool {
  opaque
  register.id(candidate.index) returns _
    and ("  ".bytes + register.id(candidate.index).bytes + ": ".bytes).is_prefix_of(lines)
    and any end in 0..lines.size {
      any start in 0..=end {
        is_restored_at(lines, start, end, person, candidate.alignment.score)
          and if candidate.understood_from is some(giver) {
            appears_at(lines, understood_line(giver), end + 1)
          }
      }
    }
}

pub spec fn is_restored_at(
  lines: [u8],
  start: Int,
  end: Int,
  person: PersonText,
  score: Int,
) -> Bool {
  before = " (score ".bytes + signed_decimal(score) + ")\n    ".bytes
  before.size <= start <= end < lines.size
    and lines[start - before.size..start] == before
    and restore.is_faithful(lines[start..end], person.marks)
    and lines[end] == '\n'
}

pub spec fn understood_line(giver: Int) -> [u8] {
  "    Surname understood from person ".bytes + signed_decimal(giver) + ".\n".bytes
}

fn heading(person: PersonText, finding: Finding) -> List<u8> {
  claim has_verdict(result, person, finding)

  concat(["== ", person.label, "\n", headline(finding), "\n"])
}

fn advice(
  transcript: Transcript,
  person: PersonText,
  register: Register,
  finding: Finding,
) -> Text {
  if spots.choose(person.marks, finding) is some(spot) {
    return of_spot(transcript, person, register, spot)
  }

  if finding.verdict is :rivals {
    "  Nothing on the stone is likely to tell them apart.\n"
  } else {
    ""
  }
}

pub fn headline(finding: Finding) -> Text {
  claim is_printable(result.bytes)

  match finding.verdict {
    :nobody => "No candidate: too little of what was read fits any entry."
    :rivals => "Undecided between {finding.candidates.size} candidates."
    :contradicted => "Not confident: a date contradicts the only candidate."
    :doubtful(doubt) => "Not confident: {doubt.reason}."
    :worn_month(_) => "Not confident: a worn month doesn't fit the entry."
    :confident => "Confident match."
  }
}

fn listing(person: PersonText, register: Register, candidate: Candidate) -> List<u8> {
  claim is_listing(result, person, register, candidate)

  restored = restore.restored_text(person.marks, candidate.alignment)
  var out = List<u8>()
  out.reserve(restored.size + 128)
  out.extend("  ")
  out.extend(register.id(candidate.index))
  out.extend(": ")
  add_person(edit out, register, candidate.index)
  spec named = out
  out.extend(" (score ")
  out.extend_number(candidate.alignment.score, 10)
  out.extend(")\n    ")
  spec before = out
  prove before
    == named + (" (score ".bytes + signed_decimal(candidate.alignment.score) + ")\n    ".bytes)
  out.extend(restored)
  out.push('\n')
  if candidate.understood_from is some(giver) {
    out.extend("    Surname understood from person ")
    out.extend_number(giver, 10)
    out.extend(".\n")
  }

  if candidate.conflict is some(date) {
    read = inscription.outline(person.marks[date.first..date.end])
    out.extend("    Contradicted: the stone clearly reads {read}.\n")
  }

  out
}

pub fn add_person(edit out: List<u8>, register: Register, index: Size) {
  claim (old out).is_prefix_of(out)
  claim if is_printable(old out) { is_printable(out) }

  row = register.rows[index]
  given = register.given_names[row.given].text
  out.extend(given)
  if not given.is_empty() { out.push(' ') }
  out.extend(register.surnames[row.surname].text)

  life = row.life()
  if life.born is some(born) { add_date(edit out, ", born ", born) }
  add_date(edit out, ", died ", life.died)
  if life.age is some(age) {
    out.extend(", aged ")
    out.extend_number(age, 10)
  }
}

inline fn add_date(edit out: List<u8>, label: Str, date: Date) {
  claim (old out).is_prefix_of(out)
  claim if is_printable(old out) and is_printable(label.bytes) { is_printable(out) }

  out.extend(label)
  if date.month is some(month) {
    if date.day is some(day) {
      out.extend_number(day, 10)
      out.push(' ')
    }

    out.extend(time.month_names[month - 1])
    out.push(' ')
  }

  out.extend_number(date.year, 10)
}

// Quotes the line of the transcription, and underlines the spot.
fn of_spot(transcript: Transcript, person: PersonText, register: Register, spot: Spot) -> Text {
  start = person.marks[spot.first].place
  last = person.marks[spot.last].place

  // The break at a line's end is a space on the stone, and may be the spot.
  line = transcript.line(start.line) + [' ']
  end = if last.line == start.line { last.end - 1 } else { line.size - 1 }
  indent = " ".repeat(width_of(line[..start.column - 1]))
  underline = "^".repeat(width_of(line[start.column - 1..end]))

  var text = "  Look again at line {start.line}, column {start.column}:\n"
  text.add("    {text_of(line).trim_end()}\n    {indent}{underline}\n")
  match spot.purpose {
    :tell_apart(outcomes) => text.add(of_outcomes(outcomes, register))
    :check_date => text.add(
      "    If this was read correctly, the register is wrong or the stone is someone else's.\n"
    )
    :check_month =>
      text.add("    If this is a month, the register is wrong or the stone is someone else's.\n")
    :confirm(letters) => text.add("    [{letters.lower_ascii()}] would support the candidate.\n")
    :explore => text.add("    Any letter or digit from this gap could help.\n")
  }

  text
}

fn text_of(chars: [Char]) -> Text {
  var text = ""
  for char in chars { text.push_char(char) }
  text
}

fn width_of(chars: [Char]) -> Int { chars.sum(char => unicode.char_width(char)) }

// The candidates have all been listed already, so a long list is cut short here.
fn of_outcomes(outcomes: [Outcome], register: Register) -> Text {
  var text = ""
  for outcome in outcomes.first_items(6) {
    ids = outcome.entries.first_items(4).map(index => register.id(index)).join(", ")
    more = if outcome.entries.size > 4 { " and {outcome.entries.size - 4} more" } else { "" }
    text.add("    [{outcome.text.lower_ascii()}] would point to {ids}{more}.\n")
  }

  if outcomes.size > 6 {
    text.add("    Other readings would point to other candidates.\n")
  }

  text
}
