// Words a finding for the person at the terminal.
import time
import unicode
import ./inscription { Mark, Stone, Transcript }
import ./register { Date, Register }
import ./restore
import ./spots { Outcome, Spot }
import ./verdict { Candidate, Finding }

pub const legend = """
  Only what's outside brackets was clearly read. [abc] is restored, [...] is unexplained,
  [=a] is what the register has in place of the letter before, and [+a] is missing on the stone.
  """

pub fn add_stone(
  edit out: List<u8>,
  transcript: Transcript,
  stone: Stone,
  register: Register,
  finding: Finding,
) {
  out.extend("== {stone.label}\n{headline(finding)}\n")
  for candidate in finding.candidates { register.prefetch_id(candidate.index) }
  for candidate in finding.candidates { add_candidate(edit out, stone.marks, register, candidate) }

  if spots.choose(stone.marks, finding) is some(spot) {
    out.extend(of_spot(transcript, stone, register, spot))
  } else if finding.verdict is :rivals {
    out.extend("  Nothing on the stone is likely to tell them apart.\n")
  }
}

fn headline(finding: Finding) -> Text {
  match finding.verdict {
    :nobody => "No candidate: too little of what was read fits any entry."
    :rivals => "Undecided between {finding.candidates.size} candidates."
    :contradicted => "Not confident: a date contradicts the only candidate."
    :doubtful(doubt) => "Not confident: {doubt.reason}."
    :worn_month(_) => "Not confident: a worn month doesn't fit the entry."
    :confident => "Confident match."
  }
}

fn add_candidate(edit out: List<u8>, marks: [Mark], register: Register, candidate: Candidate) {
  row = register.rows[candidate.index]
  given = register.given_names[row.given].text
  out.extend("  ")
  out.extend(register.id(candidate.index))
  out.extend(": ")
  out.extend(given)
  if not given.is_empty() { out.push(' ') }
  out.extend(register.surnames[row.surname].text)

  life = row.life()
  if life.born is some(born) { add_date(edit out, ", born ", born) }
  add_date(edit out, ", died ", life.died)
  if life.age is some(age) {
    out.extend(", aged ")
    out.extend_number(age, 10)
  }

  out.extend(" (score ")
  out.extend_number(candidate.alignment.score, 10)
  out.extend(")\n    ")
  out.extend(restore.restored_text(marks, candidate.alignment))
  out.push('\n')
  if candidate.conflict is some(date) {
    read = inscription.outline(marks[date.first..date.end])
    out.extend("    Contradicted: the stone clearly reads {read}.\n")
  }
}

inline fn add_date(edit out: List<u8>, label: Str, date: Date) {
  out.extend(label)
  if date.month is some(month) {
    if date.day is some(day) {
      out.extend_number(day, 10)
      out.push(' ')
    }

    out.extend(time.month_names[month - 1])
    out.push(' ')
  }

  out.extend_number(date.year, 10)
}

// Quotes the line of the transcription, and underlines the spot.
fn of_spot(transcript: Transcript, stone: Stone, register: Register, spot: Spot) -> Text {
  start = stone.marks[spot.first].place
  last = stone.marks[spot.last].place

  // The break at a line's end is a space on the stone, and may be the spot.
  line = transcript.line(start.line) + [' ']
  end = if last.line == start.line { last.end - 1 } else { line.size - 1 }
  indent = " ".repeat(width_of(line[..start.column - 1]))
  underline = "^".repeat(width_of(line[start.column - 1..end]))

  var text = "  Look again at line {start.line}, column {start.column}:\n"
  text.add("    {text_of(line).trim_end()}\n    {indent}{underline}\n")
  match spot.purpose {
    :tell_apart(outcomes) => text.add(of_outcomes(outcomes, register))
    :check_date => text.add(
      "    If this was read correctly, the register is wrong or the stone is someone else's.\n"
    )
    :check_month =>
      text.add("    If this is a month, the register is wrong or the stone is someone else's.\n")
    :confirm(letters) => text.add("    [{letters.lower_ascii()}] would support the candidate.\n")
    :explore => text.add("    Any letter or digit from this gap could help.\n")
  }

  text
}

fn text_of(chars: [Char]) -> Text {
  var text = ""
  for char in chars { text.push_char(char) }
  text
}

fn width_of(chars: [Char]) -> Int { chars.sum(char => unicode.char_width(char)) }

// The candidates have all been listed already, so a long list is cut short here.
fn of_outcomes(outcomes: [Outcome], register: Register) -> Text {
  var text = ""
  for outcome in outcomes.first_items(6) {
    ids = outcome.entries.first_items(4).map(index => register.id(index)).join(", ")
    more = if outcome.entries.size > 4 { " and {outcome.entries.size - 4} more" } else { "" }
    text.add("    [{outcome.text.lower_ascii()}] would point to {ids}{more}.\n")
  }

  if outcomes.size > 6 {
    text.add("    Other readings would point to other candidates.\n")
  }

  text
}
