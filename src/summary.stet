// Words a finding as one line for a spreadsheet.
import ./inscription { Stone }
import ./printable { is_printable }
import ./register { Register }
import ./report
import ./verdict { Candidate, Finding }

// The heading, the verdict and the candidates, parted by tabs, with no line break at the end.
pub fn of_stone(stone: Stone, register: Register, finding: Finding) -> List<u8> {
  claim is_summary(result, stone, finding)

  concat([stone.label, "\t", report.headline(finding), "\t", owners(register, finding.candidates)])
}

// A summary has just two tabs, and no line break. Its first fields are the heading and the verdict.
pub spec fn is_summary(line: [u8], stone: Stone, finding: Finding) -> Bool {
  report.headline(finding) returns _ and {
    verdict_line = report.headline(finding).bytes
    start = stone.label.bytes + ['\t'] + verdict_line + ['\t']
    start.is_prefix_of(line)
      and is_printable(stone.label.bytes)
      and is_printable(verdict_line)
      and is_printable(line[start.size..])
  }
}

// Rivals are always shown together, so they share the field.
fn owners(register: Register, candidates: [Candidate]) -> List<u8> {
  claim is_printable(result)

  var out = List<u8>()
  if candidates.is_empty() { out.push('-') }
  for at, candidate in candidates {
    if at > 0 { out.extend("; ") }
    out.extend(owner(register, candidate))
  }

  out
}

fn owner(register: Register, candidate: Candidate) -> List<u8> {
  claim is_printable(result)

  var out = concat([register.id(candidate.index), ": "])
  report.add_person(edit out, register, candidate.index)
  if candidate.understood_from is some(person) {
    out.extend(" (Surname understood from person ")
    out.extend_number(person, 10)
    out.push(')')
  }

  out
}
