import ./profile { Profile }
import ./roman
import ./samples
import ./wordings { Wordings }

fn doubt(transcription: Str, row: Str = "John,Smith,,1843-03-27,67") -> Doubt? {
  marks = samples.marks(transcription)
  entry = samples.entry(row)
  alignment = align.trace_best(Profile.of(marks), Wordings.of(entry))
  find(marks, dates.find(marks), entry, alignment, samples.register_of([row, "Paul,Fox,,1800,"]))
}

test "wear alone raises no doubt" {
  stone = each(
    "JOHN SMITH",
    "J[3] SM?T(H/N) DIED 27 [5] 18?3 AGED 6?",
    "JNO SMLTH",
    "JOHNSMITH",
    "OUR DEAR JOHN SMITH",
    "JOHN SON OF PETER SMITH",
    "IN MEMORY OF JOHN SMITH 1776 - 1843",
  )

  expect doubt(stone) is none
}

expect doubt(each("[4] SMITH 1843", "JOHN S[4] 1843", "JOHN 1843", "")) == :name_unread
expect doubt("JOHN SMITH", ",Smith,,1843,") == :name_unread

test "another name isn't taken for wear" {
  stone = each(
    "JOAN SMITH",
    "JOHN SMITHY",
    "JOHN ASMITH",
    "JOHN SMTH",
    "JOHN SMITTH",
    "OHN SMITH",
    "JOHN PAUL SMITH",
    "PAUL JOHN SMITH",
  )
  expect doubt(stone) == :name_differs
}

test "a husband or a parent isn't taken for the owner" {
  stone = each(
    "ANN WIFE OF JOHN SMITH",
    "[4] WIFE OF THE LATE JOHN SMITH",
    "ANN WIFE OF MR JOHN SMITH DIED [12]",
    "PETER SON OF ANN AND JOHN SMITH",
    "HERE [10] DAU OF JOHN SMITH",
  )

  expect doubt(stone) == :name_unread
  expect doubt(stone.replace(" OF ", each(" TO ", " O? "))) == :relative
}

expect doubt(each("ANN W?FE OF JOHN SMITH", "HERE LIE[9]SON OF JOHN SMITH")) == :relative

expect doubt("JOHN SMITH {each("AGED 12", "AGED 61", "DIED 17[2]", "184(8/9)", "5 [5] 1843")}")
  == :stray_number

expect doubt("JOHN SMITH AGED 12", "John,Smith,,1843,") is none
expect doubt("JOHN SMITH AGED 12 17[2]", "John,Smith,,1843,") == :stray_number
expect doubt("JOHN SMITH AGED 52", "John,Smith,1790,1843,") is none
expect doubt("JOHN SMITH AGED 12", "John,Smith,1790,1843,") == :stray_number

type Year = Int where 1600 <= it <= 1899

// The year as roman.stet writes it, and with the longer forms for its tens, its units or both.
fn numerals(year: Year) -> List<Text> {
  var found = List<Text>()
  for tens in [roman.write(year % 100 / 10 * 10), longer(year % 100 / 10, "X", "L")] {
    for units in [roman.write(year % 10), longer(year % 10, "I", "V")] {
      found.push(roman.write(year / 100 * 100) + tens + units)
    }
  }

  found
}

fn longer(digit: Int, one: Str, five: Str) -> Text {
  five.repeat(digit / 5) + one.repeat(digit % 5)
}

test "a worn Roman year is doubted just if the entry's year can't be what's there" (
  carved: Year,
  form: u8,
  spot: (u8, u8),
  has_stops: Bool,
) {
  numeral = numerals(carved)[form % 4]
  first = 3 + spot.0 % (numeral.size - 2)
  (head, tail) = (numeral[..first], numeral[min(first + 1 + spot.1 % 3, numeral.size)..])
  word = if has_stops { "M.{head[1..]}.[2]{tail}" } else { "{head}[2]{tail}" }
  text = "JOHN SMITH DIED {word}"

  // A year such as MDCCIX[2] is still clear, and dates.tests has those.
  if not dates.find(samples.marks(text)).is_empty() { return }

  for died in [carved, carved - 100, carved - 10, carved + 1, carved + 5, carved + 100] {
    year = Year.of(died) else continue
    can_be = numerals(year).any(own => own.strip_prefix(head)?.ends_with(tail) == true)
    expect (text, year, doubt(text, "John,Smith,,{year},"))
      == (text, year, if can_be { none } else { :stray_number })
  }
}

test "a worn Roman year may be the birth, unless it follows DIED" {
  row = each("John,Smith,1776,1843,", "John,Smith,,1843,67")
  expect doubt("JOHN SMITH {each("", "BORN", "DIED 1843 BORN")} MDCCL[4]", row) is none
  expect doubt("JOHN SMITH {each("DIED MDCCL[4]", "BORN MDCCXL[2]")}", row) == :stray_number
}

test "a gap may part a worn Roman year from the words beside it" {
  text = each("DIED[1]<>[2]", "DIED <>[3]AGED 67", "DIED <>(I/V)II")
  expect doubt("JOHN SMITH {text.replace("<>", "MDCCCXL")}") is none
  expect doubt("JOHN SMITH {text.replace("<>", "MDCCCLX")}") == :stray_number
}

expect doubt("JOHN SMITH {each("MDCLA[2]", "M?CCL[2]", "MD[2]L", "AMDCL[2]", "M.D. C[3]")}") is none

// There are few digits, so that two numbers often have the same ones in other places.
type Digit = Int where it is 0 | 1 | 7 | 8

type DigitWear = kept | doubtful | lost | in_gap

fn worn_digits(number: Str, wear: [DigitWear]) -> Text {
  var text = ""
  for at, digit in number.char_list() {
    text.add(match wear[at] {
      :kept => "{digit}"
      :doubtful => "({digit}/5)"
      :lost => "?"
      :in_gap => "[1]"
    })
  }

  text
}

// Whether each two digits that were read side by side stand side by side in this number too.
fn has_each_pair(number: Str, carved: Str, wear: [DigitWear]) -> Bool {
  every at in 1..carved.size {
    wear[at - 1..=at].any(own => own is :lost | :in_gap) or number.contains(carved[at - 1..=at])
  }
}

test "digits that were read side by side are side by side in an entry that isn't doubted" (
  digits: [Digit; 3],
  wear: [DigitWear; 4],
) {
  // A clear year has its own rule.
  if wear.all(own => own == :kept) { return }

  year = "1{digits[0]}{digits[1]}{digits[2]}"
  for first in [1, 7, 8] {
    for second in [0, 1, 7, 8] {
      (own, age) = ("1{first}{second}7", "10{second}")
      for (words, carved, dates, number) in [
        ("DIED <>", year[..], ",{own},", own[..]),
        ("BORN <> DIED 2999", year[..], "{own},2999,", own[..]),
        ("DIED 2999 AGED <>", year[..2], ",2999,{age}", age[..]),
      ] {
        text = "JOHN SMITH {words.replace("<>", worn_digits(carved, wear))}"
        if doubt(text, "John,Smith,{dates}") is not none { continue }
        expect (text, number, has_each_pair(number, carved, wear)) == (text, number, true)
      }
    }
  }
}

expect doubt("JOHN SMITH DIED {each("(1/I)8", "1(8/B)")}[2]", "John,Smith,,1787,") == :stray_number
