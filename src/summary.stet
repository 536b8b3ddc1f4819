// Words a finding as one line for a spreadsheet.
import ./inscription { Stone }
import ./register { Register }
import ./report
import ./verdict { Candidate, Finding }

// The heading, the verdict and the candidates, parted by tabs, with no line break at the end.
pub fn of_stone(stone: Stone, register: Register, finding: Finding) -> List<u8> {
  concat([stone.label, "\t", report.headline(finding), "\t", owners(register, finding.candidates)])
}

// Rivals are always shown together, so they share the field.
fn owners(register: Register, candidates: [Candidate]) -> List<u8> {
  var out = List<u8>()
  if candidates.is_empty() { out.push('-') }
  for at, candidate in candidates {
    if at > 0 { out.extend("; ") }
    out.extend(owner(register, candidate))
  }

  out
}

fn owner(register: Register, candidate: Candidate) -> List<u8> {
  var out = concat([register.id(candidate.index), ": "])
  report.add_person(edit out, register, candidate.index)
  if candidate.understood_from is some(person) {
    out.extend(" (Surname understood from person ")
    out.extend_number(person, 10)
    out.push(')')
  }

  out
}
