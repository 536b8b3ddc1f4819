// Words a finding for the person at the terminal.
import ./inscription { Mark, Stone }
import ./register { Entry }
import ./restore
import ./verdict { Candidate, Finding }

pub const legend = """
  Only what's outside brackets was clearly read. [abc] is restored, [...] is unexplained,
  [=a] is what the register has in place of the letter before, and [+a] is missing on the stone.
  """

pub fn of_stone(stone: Stone, entries: [Entry], finding: Finding) -> Text {
  var text = "== {stone.label}\n{headline(finding)}\n"
  for candidate in finding.candidates {
    text.add(of_candidate(stone.marks, entries[candidate.index], candidate))
  }

  text
}

fn headline(finding: Finding) -> Text {
  match finding.verdict {
    :nobody => "No candidate: too little of what was read fits any entry."
    :rivals => "Undecided between {finding.candidates.size} candidates."
    :contradicted => "Not confident: a date contradicts the only candidate."
    :doubtful(doubt) => "Not confident: {doubt.reason}."
    :confident => "Confident match."
  }
}

fn of_candidate(marks: [Mark], entry: Entry, candidate: Candidate) -> Text {
  var text = "  {entry.id}: {entry.name}"
  if entry.born is some(born) { text.add(", born {born.text()}") }
  text.add(", died {entry.died.text()}")
  if entry.age is some(age) { text.add(", aged {age}") }
  text.add(" (score {candidate.alignment.score})\n")
  text.add("    {restore.restored_text(marks, candidate.alignment).utf8_lossy()}\n")
  if candidate.conflict is some(date) {
    read = inscription.outline(marks[date.first..date.end])
    text.add("    Contradicted: the stone clearly reads {read}.\n")
  }

  text
}
