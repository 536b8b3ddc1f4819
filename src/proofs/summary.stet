// Lemmas that say that a candidate stays named as its summary grows.
part of summary

proof fn is_named(line: [u8], start: Int, end: Int, register: Register, candidate: Candidate) {
  require 0 <= start <= end <= line.size, is_owner(line[start..end], register, candidate)
  claim names(line, register, candidate)
}

proof fn stays_named(
  before: [u8],
  line: [u8],
  after: [u8],
  register: Register,
  candidate: Candidate,
) {
  require names(line, register, candidate)
  claim names(before + line + after, register, candidate)

  spec whole = before + line + after
  prove every end in 0..=line.size {
    every start in 0..=end {
      if is_owner(line[start..end], register, candidate) { names(whole, register, candidate) }
    }
  } by {
    prove whole[before.size + start..before.size + end] == line[start..end]
    is_named(whole, before.size + start, before.size + end, register, candidate)
  }
}

proof fn stay_named(
  before: [u8],
  line: [u8],
  after: [u8],
  register: Register,
  candidates: [Candidate],
) {
  require names_all(line, register, candidates)
  claim names_all(before + line + after, register, candidates)

  prove every candidate in candidates { names(before + line + after, register, candidate) } by {
    stays_named(before, line, after, register, candidate)
  }
}
