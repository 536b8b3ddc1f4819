// Lemmas that say that a candidate stays printed as its report grows.
part of report

proof fn is_printed(
  report: [u8],
  start: Int,
  end: Int,
  person: PersonText,
  register: Register,
  candidate: Candidate,
) {
  require 0 <= start <= end <= report.size,
    is_listing(report[start..end], person, register, candidate)
  claim prints(report, person, register, candidate)
}

proof fn stays_printed(
  report: [u8],
  more: [u8],
  person: PersonText,
  register: Register,
  candidates: [Candidate],
) {
  require every candidate in candidates { prints(report, person, register, candidate) }

  claim every candidate in candidates { prints(report + more, person, register, candidate) }
}
