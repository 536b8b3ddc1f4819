// Lemmas that say that a candidate stays printed as its report grows.
part of report

proof fn is_printed(
  report: [u8],
  start: Int,
  end: Int,
  stone: Stone,
  register: Register,
  candidate: Candidate,
) {
  require 0 <= start <= end <= report.size,
    is_listing(report[start..end], stone, register, candidate)
  claim prints(report, stone, register, candidate)
}

proof fn stays_printed(
  report: [u8],
  more: [u8],
  stone: Stone,
  register: Register,
  candidates: [Candidate],
) {
  require every candidate in candidates { prints(report, stone, register, candidate) }

  claim every candidate in candidates { prints(report + more, stone, register, candidate) }
}
