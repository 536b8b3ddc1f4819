// Carves ages in months, weeks and days, and tries them on children of every age. The words here
// are kept apart from the program's own lists, so that a gap in those shows.
import ./align
import ./profile { Profile }
import ./samples { doubt }
import ./wordings { Wordings }

table Unit | text: Str | in_a_year: F64 {
  months   | "MONTHS"  | 12.0
  month    | "MONTH"   | 12.0
  mths     | "MTHS"    | 12.0
  mth      | "MTH"     | 12.0
  mos      | "MOS."    | 12.0
  mo       | "MO."     | 12.0
  weeks    | "WEEKS"   | 52.14
  week     | "WEEK"    | 52.14
  wks      | "WKS"     | 52.14
  wk       | "WK"      | 52.14
  days     | "DAYS"    | 365.0
  day      | "DAY"     | 365.0
}

table Joint | text: Str {
  space     | " "
  nothing   | ""
  new_line  | "\n"
}

type Number = Int where 1 <= it <= 99

fn stone(age: Str) -> Text { "JOHN SMITH DIED 1843 {age}" }

fn score(text: Str, age: Int) -> Int {
  align.score(Profile.of(samples.marks(text)), Wordings.of(samples.entry("John,Smith,,1843,{age}")))
}

// Which ages up to 12, and which of these others, account for the stone's.
fn ages_that_fit(age: Str, others: [Int] = []) -> List<Int> {
  (List.filled_by(13, years => Int(years)) + others.filter(years => years > 12)).filter(
    years => doubt(stone(age), "John,Smith,,1843,{years}") is none
  )
}

test "an age in months, weeks or days earns nothing, and fits just the years that it makes" (
  number: Number,
  unit: Unit,
  joint: Joint,
) {
  age = "AGED {number}{joint.text}{unit.text}"
  whole_years = (F64(number) / unit.in_a_year).floor().to_int_clamped(0, 150)
  expect (age, ages_that_fit(age, [number - 1, number])) == (age, [whole_years])
  expect score(stone(age), number) == score(stone(age), 150 - number)
  expect doubt(stone(age), "John,Smith,,1843,") is none
}

test "an age in months, weeks or days isn't taken for years, however it's worn" (
  number: Number,
  unit: Unit,
  spot: u8,
  is_gap: Bool,
) {
  text = "{number} {unit.text.trim_suffix(".")}"
  at = spot % text.size

  // Two letters are too few to tell a word by.
  if at > "{number}".size and unit.text.trim_suffix(".").size <= 3 { return }

  age = "AGED {text[..at]}{if is_gap { "[1]" } else { "?" }}{text[at + 1..]}"

  // A lost digit may leave no number, and 2?MONTHS may well be two years.
  if number < 10 and at <= 1 { return }
  expect (age, doubt(stone(age), "John,Smith,,1843,{number}")) == (age, :stray_number)
}

test "11 MONTHS isn't years if it has weathered alike, has a gap in it, or has no AGED" {
  age = each(
    "AGED 11 MONTH5",
    "AGED 11 WEFKS",
    "AGED 1I MONTHS",
    "AGED 11 [2] MONTHS",
    "11 MONTHS",
    "11 MONTH OLD",
  )
  expect doubt(stone(age), "John,Smith,,1843,11") == :stray_number
}

test "a worn number of months, weeks or days fits the years that it may make" {
  (age, years) = each(
    ("1? MONTHS", "[0, 1]"),
    ("2? MONTHS", "[1, 2]"),
    ("(1/7)1 MONTHS", "[0, 5]"),
    ("11[1]MONTHS", "[0]"),
    ("?0 WEEKS", "[0, 1]"),
    ("7?? DAYS", "[1, 2]"),
  )

  expect "{ages_that_fit("AGED {age}")}" == years
}

test "months, weeks and days add up" {
  (age, years) = each(
    ("11 MONTHS AND 3 WEEKS", 0),
    ("11 MONTHS 30 DAYS", 0),
    ("11 MOS. 5 WKS.", 1),
    ("18 MONTHS & 1 DAY", 1),
    ("364 DAYS", 0),
    ("365 DAYS", 1),
  )

  expect ages_that_fit("AGED {age}") == [years]
}

test "after an age in years, only the years are checked" (
  years: Number,
  number: Number,
  unit: Unit,
) {
  words =
    each(" YEARS AND", " YEARS &", " YRS", " YEAR,", " YE?RS A?D", " AND", " YEARS [1] MONTHS")
  age = "AGED {years}{words} {number} {unit.text}"
  expect (age, doubt(stone(age), "John,Smith,,1843,{years}")) == (age, none)
  expect (age, doubt(stone(age), "John,Smith,,1843,")) == (age, none)
  for other in [0, Int(number)] {
    if other != years {
      expect (age, doubt(stone(age), "John,Smith,,1843,{other}")) == (age, :stray_number)
    }
  }
}

expect ages_that_fit("AGED 2 AND 1 WEEK") == [2]

test "a lost word is only taken for YEARS before months" {
  expect ages_that_fit("AGED 11 [5] 3 MONTHS") == [11]
  expect ages_that_fit(each("AGED 11 [6] 3 DAYS", "AGED 11 [4]S 3 DAYS", "AGED 2.5 MONTHS")) == []
}

test "a birth gives the age to within a year" {
  fits = [1843, 1842, 1841, 1840].map(
    born => doubt(stone("AGED 18 MONTHS"), "John,Smith,{born},1843,") is none
  )
  expect fits == [false, true, true, false]
}

test "a date isn't taken for an age in days" {
  text = each(
    "DIED 14 DAY OF JUNE 1843 AGED 61",
    "DIED 14 DAY OF J?NE 1843",
    "AGED 61 DIED 14 DAY OF JUNE 1843",
    "AGED 61 DIED 14 DAY OF J?NE 1843",
    "IN THE YEAR OF HIS AGE 14 DAY OF JUNE 1843",
    "DIED 1843 DAYS OF SORROW",
    "DIED 1843 AGED 61 [1]E[1]RS",
    "DIED 1843 AGED 61 MO[4] OF TEN",
    "DIED 1843 AGED 61[9]MONTHS",
  )

  // An age that comes before the date earns less than the date, and is left unexplained.
  expected = doubt("JOHN SMITH {text.replace("DAY ", "")}", "John,Smith,,1843-06-14,61")
  expect doubt("JOHN SMITH {text}", "John,Smith,,1843-06-14,61") == expected
  expect expected is none or text.starts_with("AGED")
}
