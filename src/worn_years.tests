import ./samples { doubt }

type Year = Int where 1600 <= it <= 1899

// The year as roman.stet writes it, and with the longer forms for its tens, its units or both.
fn numerals(year: Year) -> List<Text> {
  var found = List<Text>()
  for tens in [roman.write(year % 100 / 10 * 10), longer(year % 100 / 10, "X", "L")] {
    for units in [roman.write(year % 10), longer(year % 10, "I", "V")] {
      found.push(roman.write(year / 100 * 100) + tens + units)
    }
  }

  found
}

fn longer(digit: Int, one: Str, five: Str) -> Text {
  five.repeat(digit / 5) + one.repeat(digit % 5)
}

test "a worn Roman year is doubted just if the entry's year can't be what's there" (
  carved: Year,
  form: u8,
  spot: (u8, u8),
  has_stops: Bool,
) {
  numeral = numerals(carved)[form % 4]
  first = 3 + spot.0 % (numeral.size - 2)
  (head, tail) = (numeral[..first], numeral[min(first + 1 + spot.1 % 3, numeral.size)..])
  word = if has_stops { "M.{head[1..]}.[2]{tail}" } else { "{head}[2]{tail}" }
  text = "JOHN SMITH DIED {word}"

  // A year such as MDCCIX[2] is still clear, and dates.tests has those.
  if not dates.find(samples.marks(text)).is_empty() { return }

  for died in [carved, carved - 100, carved - 10, carved + 1, carved + 5, carved + 100] {
    year = Year.of(died) else continue
    can_be = numerals(year).any(own => own.strip_prefix(head)?.ends_with(tail) == true)
    expect (text, year, doubt(text, "John,Smith,,{year},"))
      == (text, year, if can_be { none } else { :stray_number })
  }
}

test "a worn Roman year may be the birth, unless it follows DIED" {
  row = each("John,Smith,1776,1843,", "John,Smith,,1843,67")
  expect doubt("JOHN SMITH {each("", "BORN", "DIED 1843 BORN")} MDCCL[4]", row) is none
  expect doubt("JOHN SMITH {each("DIED MDCCL[4]", "BORN MDCCXL[2]")}", row) == :stray_number
}

test "a gap may part a worn Roman year from the words beside it" {
  text = each("DIED[1]<>[2]", "DIED <>[3]AGED 67", "DIED <>(I/V)II")
  expect doubt("JOHN SMITH {text.replace("<>", "MDCCCXL")}") is none
  expect doubt("JOHN SMITH {text.replace("<>", "MDCCCLX")}") == :stray_number
}

expect doubt("JOHN SMITH {each("MDCLA[2]", "M?CCL[2]", "MD[2]L", "AMDCL[2]", "M.D. C[3]")}") is none
