// Years in Roman numerals.

const numerals: [(Str, Int); 13] = [
  ("M", 1000),
  ("CM", 900),
  ("D", 500),
  ("CD", 400),
  ("C", 100),
  ("XC", 90),
  ("L", 50),
  ("XL", 40),
  ("X", 10),
  ("IX", 9),
  ("V", 5),
  ("IV", 4),
  ("I", 1),
]

const digits = ascii_set("MDCLXVI")

pub fn write(year: Int) -> Text {
  var text = "", rest = year
  for (letters, value) in numerals {
    while rest >= value {
      text.add(letters)
      rest -= value
    }
  }

  text
}

// Also reads the longer forms that masons liked, such as IIII. Words that are as likely to be
// something else aren't years: MD for a doctor, MIX, and MCC as the start of a name.
pub fn read_year(word: Str) -> Int? {
  if word.is_empty() or word.skip(0, digits) < word.size { return none }

  var year = 0, rest = word
  for (letters, value) in numerals {
    for _ in 0..4 {
      rest = rest.strip_prefix(letters) else break
      year += value
    }
  }

  if rest.is_empty() and year > 1500 { year } else { none }
}

// Whether nothing can come before a year that starts like this. MM may be the end of GRIMM.
pub fn is_sure_start(word: Str) -> Bool { word.first_bytes(2) is "MD" | "MC" }

// Whether nothing can come after a year that ends like this.
pub fn is_sure_end(word: Str) -> Bool {
  word.last_bytes(2) is "IV" | "IX" or word.ends_with("IIII")
}

expect write(1843) == "MDCCCXLIII"
expect read_year("MDCCCCXXXXIIII") == 1944
expect read_year(each("MD", "MIX", "MCC", "MILD", "DIED", "")) is none

test "a year that's written reads back" {
  for year in 1501..=2999 { expect read_year(write(year)) == year }
}
