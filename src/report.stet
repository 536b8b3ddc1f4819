// Words a finding for the person at the terminal.
import unicode
import ./inscription { Mark, Stone, Transcript }
import ./register { Entry, Register }
import ./restore
import ./spots { Outcome, Spot }
import ./verdict { Candidate, Finding }

pub const legend = """
  Only what's outside brackets was clearly read. [abc] is restored, [...] is unexplained,
  [=a] is what the register has in place of the letter before, and [+a] is missing on the stone.
  """

pub fn of_stone(
  transcript: Transcript,
  stone: Stone,
  register: Register,
  finding: Finding,
) -> Text {
  var text = "== {stone.label}\n{headline(finding)}\n"
  for candidate in finding.candidates {
    text.add(of_candidate(stone.marks, register.entry(candidate.index), candidate))
  }

  if spots.choose(stone.marks, finding) is some(spot) {
    text.add(of_spot(transcript, stone, register, spot))
  } else if finding.verdict is :rivals {
    text.add("  Nothing on the stone is likely to tell them apart.\n")
  }

  text
}

fn headline(finding: Finding) -> Text {
  match finding.verdict {
    :nobody => "No candidate: too little of what was read fits any entry."
    :rivals => "Undecided between {finding.candidates.size} candidates."
    :contradicted => "Not confident: a date contradicts the only candidate."
    :doubtful(doubt) => "Not confident: {doubt.reason}."
    :worn_month(_) => "Not confident: a worn month doesn't fit the entry."
    :confident => "Confident match."
  }
}

fn of_candidate(marks: [Mark], entry: Entry, candidate: Candidate) -> Text {
  var text = "  {entry.id}: {entry.name}"
  if entry.life.born is some(born) { text.add(", born {born.text()}") }
  text.add(", died {entry.life.died.text()}")
  if entry.life.age is some(age) { text.add(", aged {age}") }
  text.add(" (score {candidate.alignment.score})\n")
  text.add("    {restore.restored_text(marks, candidate.alignment).utf8_lossy()}\n")
  if candidate.conflict is some(date) {
    read = inscription.outline(marks[date.first..date.end])
    text.add("    Contradicted: the stone clearly reads {read}.\n")
  }

  text
}

// Quotes the line of the transcription, and underlines the spot.
fn of_spot(transcript: Transcript, stone: Stone, register: Register, spot: Spot) -> Text {
  start = stone.marks[spot.first].place
  last = stone.marks[spot.last].place
  line = transcript.line(start.line)
  end = if last.line == start.line { last.end - 1 } else { line.size }
  indent = " ".repeat(width_of(line[..start.column - 1]))
  underline = "^".repeat(width_of(line[start.column - 1..end]))

  var text = "  Look again at line {start.line}, column {start.column}:\n"
  text.add("    {text_of(line).trim_end()}\n    {indent}{underline}\n")
  match spot.purpose {
    :tell_apart(outcomes) => text.add(of_outcomes(outcomes, register))
    :check_date => text.add(
      "    If this was read correctly, the register is wrong or the stone is someone else's.\n"
    )
    :check_month =>
      text.add("    If this is a month, the register is wrong or the stone is someone else's.\n")
    :confirm(letters) => text.add("    [{letters.lower_ascii()}] would support the candidate.\n")
    :explore => text.add("    Any letter or digit from this gap could help.\n")
  }

  text
}

fn text_of(chars: [Char]) -> Text {
  var text = ""
  for char in chars { text.push_char(char) }
  text
}

fn width_of(chars: [Char]) -> Int { chars.sum(char => unicode.char_width(char)) }

// The candidates have all been listed already, so a long list is cut short here.
fn of_outcomes(outcomes: [Outcome], register: Register) -> Text {
  var text = ""
  for outcome in outcomes.first_items(6) {
    ids = outcome.entries.first_items(4).map(index => register.id(index)).join(", ")
    more = if outcome.entries.size > 4 { " and {outcome.entries.size - 4} more" } else { "" }
    text.add("    [{outcome.text.lower_ascii()}] would point to {ids}{more}.\n")
  }

  if outcomes.size > 6 {
    text.add("    Other readings would point to other candidates.\n")
  }

  text
}
