// What claims mean by a year in digits. This goes by the marks alone, and shares nothing with the
// code that finds dates.
import ./inscription { Mark }

// The number that starts at this mark, if it's just four clear digits.
pub spec fn year_at(marks: [Mark], at: Int) -> Int? {
  if digit_at(marks, at - 1) is not none or digit_at(marks, at + 4) is not none { return none }
  1000 * (try digit_at(marks, at))
    + 100 * (try digit_at(marks, at + 1))
    + 10 * (try digit_at(marks, at + 2))
    + (try digit_at(marks, at + 3))
}

// Whether this is a year before 1752, then a slash, and just the last one or two digits of the
// next.
pub spec fn is_dual_at(marks: [Mark], at: Int) -> Bool {
  year = year_at(marks, at) else return false
  first = digit_at(marks, at + 5) else return false
  year < 1752 and marks.get(at + 4)?.joint == :slash and match digit_at(marks, at + 6) {
    none => first == (year + 1) % 10
    some(second) => 10 * first + second == (year + 1) % 100 and digit_at(marks, at + 7) is none
  }
}

pub spec fn digit_at(marks: [Mark], at: Int) -> Int? {
  if marks.get(at)?.reading is some(:clear(symbol)) and '0' <= symbol <= '9' {
    Int(symbol) - 48
  } else {
    none
  }
}
