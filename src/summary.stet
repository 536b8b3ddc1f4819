// Words a finding as one line for a spreadsheet.
part proofs/summary

import ./people { PersonText }
import ./printable { is_printable }
import ./register { Register }
import ./report
import ./verdict { Candidate, Finding }

// The heading, the verdict and the candidates, parted by tabs, with no line break at the end.
pub fn of_person(person: PersonText, register: Register, finding: Finding) -> List<u8> {
  claim is_summary(result, person, finding)
  claim names_all(result, register, finding.candidates)

  start = concat([person.label, "\t", report.headline(finding), "\t"])
  field = owners(register, finding.candidates)
  proof stay_named(start, field, [], register, finding.candidates)
  start + field
}

// A summary has just two tabs, and no line break. Its first fields are the heading and the verdict.
pub spec fn is_summary(line: [u8], person: PersonText, finding: Finding) -> Bool {
  report.headline(finding) returns _ and {
    verdict_line = report.headline(finding).bytes
    start = person.label.bytes + ['\t'] + verdict_line + ['\t']
    start.is_prefix_of(line)
      and is_printable(person.label.bytes)
      and is_printable(verdict_line)
      and is_printable(line[start.size..])
  }
}

pub spec fn names_all(line: [u8], register: Register, candidates: [Candidate]) -> Bool {
  every candidate in candidates { names(line, register, candidate) }
}

pub spec fn names(line: [u8], register: Register, candidate: Candidate) -> Bool {
  opaque
  any end in 0..=line.size {
    any start in 0..=end { is_owner(line[start..end], register, candidate) }
  }
}

// A candidate's part begins with its id, and ends by saying if its surname was understood.
pub spec fn is_owner(part: [u8], register: Register, candidate: Candidate) -> Bool {
  opaque
  register.id(candidate.index) returns _
    and (register.id(candidate.index).bytes + ": ".bytes).is_prefix_of(part)
    and if candidate.understood_from is some(giver) {
      ending = " (Surname understood from person ".bytes + signed_decimal(giver) + [')']
      appears_at(part, ending, part.size - ending.size)
    }
}

// Rivals are always shown together, so they share the field.
fn owners(register: Register, candidates: [Candidate]) -> List<u8> {
  claim is_printable(result) and names_all(result, register, candidates)

  var out = List<u8>()
  if candidates.is_empty() { out.push('-') }
  for at, candidate in candidates {
    // The earlier candidates stay named as the field grows.
    invariant is_printable(out) and names_all(out, register, candidates[..at])

    spec before = out
    if at > 0 { out.extend("; ") }
    spec start = out.size
    out.extend(owner(register, candidate))
    proof stay_named([], before, out[before.size..], register, candidates[..at])
    proof is_named(out, start, out.size, register, candidate)
  }

  out
}

fn owner(register: Register, candidate: Candidate) -> List<u8> {
  claim is_printable(result) and is_owner(result, register, candidate)

  var out = concat([register.id(candidate.index), ": "])
  report.add_person(edit out, register, candidate.index)
  if candidate.understood_from is some(giver) {
    out.extend(" (Surname understood from person ")
    out.extend_number(giver, 10)
    out.push(')')
  }

  out
}
