// Carves dates in the forms that README.md lists, and checks the verdict on each. The words here
// are kept apart from the program's own lists, so that a gap in those shows.
import time { Day, Month }
import ./conflicts
import ./dates
import ./inscription { Mark }
import ./register { Date, Entry, Life, Register }
import ./samples
import ./verdict { Finding, Verdict }

const month_names =
  "JANUARY FEBRUARY MARCH APRIL MAY JUNE JULY AUGUST SEPTEMBER OCTOBER NOVEMBER DECEMBER"

// The month's first three letters, and each later one whose bit is set in `kept`.
fn shortened(month: Month, kept: u8) -> Text {
  name = month_names.words().list()[month - 1]
  var word: Text = name[..3]
  for at, letter in name[3..].bytes {
    if (kept >> at) & 1 == 1 { word.push(letter) }
  }

  word
}

const day_names = """
  FIRST SECOND THIRD FOURTH FIFTH SIXTH SEVENTH EIGHTH NINTH TENTH ELEVENTH TWELFTH THIRTEENTH
  FOURTEENTH FIFTEENTH SIXTEENTH SEVENTEENTH EIGHTEENTH NINETEENTH TWENTIETH TWENTY-FIRST
  TWENTY-SECOND TWENTY-THIRD TWENTY-FOURTH TWENTY-FIFTH TWENTY-SIXTH TWENTY-SEVENTH TWENTY-EIGHTH
  TWENTY-NINTH THIRTIETH THIRTY-FIRST
  """

type DayStyle = digits | suffixed | words | two_lines | one_word

fn day_text(day: Day, style: DayStyle) -> Text {
  name = day_names.words().list()[day - 1]
  match style {
    :digits => "{day}"
    :suffixed => "{day}{name.last_bytes(2)}"
    :words => name
    :two_lines => name.replace("-", "\n")
    :one_word => name.replace("-", "")
  }
}

table Link    | text: Str {
  space       | " "
  comma       | ", "
  new_line    | "\n"
  the         | " THE "
  day_of      | " DAY OF "
  ye          | " YE "
  ad          | " AD "
  a_d         | " A.D. "
  anno_domini | " ANNO DOMINI "
  in_the_year | " IN THE YEAR "
  in_ye_year  | " IN YE YEAR "
  our_lord    | " IN THE YEAR OF\nOUR LORD "
}

table Layout    | text: Str {
  day_first     | "<day>+<month>&<year>"
  month_first   | "<month>+<day>&<year>"
  no_day        | "<month>&<year>"
  no_year       | "<day>+<month>"
  no_year_after | "<month>+<day>"
  only_month    | "<month>"
}

data Carving {
  day: Day,
  style: DayStyle,
  month: Month,
  kept: u8,
  is_roman: Bool,
  layout: Layout,
  links: (Link, Link),
}

fn Carving.text(self) -> Text { @with_month(shortened(@month, @kept)) }

fn Carving.with_month(self, word: Str) -> Text {
  @layout.text
    .replace("<day>", day_text(@day, @style))
    .replace("<month>", word)
    .replace("<year>", if @is_roman { "MDCCXCIX" } else { "1799" })
    .replace("+", @links.0.text)
    .replace("&", @links.1.text)
}

// A quote that ends with a day such as 1ST stops at its last digit.
fn Carving.quoted(self) -> Text {
  text = inscription.outline(samples.marks(@text()))
  if @layout == :no_year_after and @style == :suffixed { text[..text.size - 2] } else { text }
}

// The date is set afterward, since a file can't have a drawn one such as 31 June.
fn register_with(died: Date) -> Register {
  register.with_death(samples.register_of(["Nathaniel,Pemberton,,1799,55"]), 0, died)
}

fn dying(died: Date) -> Entry { register_with(died).entry(0) }

fn judged(marks: [Mark], died: Date) -> Finding { samples.finding(marks, register_with(died)) }

fn stone(date: Str) -> List<Mark> { samples.marks("NATHANIEL PEMBERTON\nDIED {date}") }

// The date has to be his, and has to contradict anyone who differs in a part that it gives.
fn check_verdicts(carving: Carving, other: Date) {
  marks = stone(carving.text())
  own = Date { year: 1799, month: carving.month, day: carving.day }
  expect judged(marks, own).verdict == :confident

  for (part, died) in [
    ("<day>", Date { ..own, day: other.day }),
    ("<month>", Date { ..own, month: other.month }),
    ("<year>", Date { ..own, year: other.year }),
  ] {
    if died == own or not carving.layout.text.contains(part) { continue }
    finding = judged(marks, died)
    expect finding.verdict == :contradicted
    expect finding.candidates[0].conflict.map(
      date => inscription.outline(marks[date.first..date.end])
    ) == carving.quoted()
  }
}

test "a clear date fits its owner, and contradicts anyone else" (
  carving: Carving,
  day: Day,
  month: Month,
) {
  check_verdicts(carving, Date { year: 1800, month, day })
}

test "a date in numbers fits just the deaths that it may be, in either order" {
  for day in 1..=31 {
    for month in 1..=12 {
      for text in ["{day}.{month}.1799", "{month.zero_pad(2)}/{day.zero_pad(2)}/1799"] {
        found = dates.find(stone(text))
        for other_day in [day, month, day % 31 + 1] {
          for other_month in [month, min(day, 12), month % 12 + 1] {
            life = Life { died: Date { year: 1799, month: other_month, day: other_day } }
            is_same =
              (other_day, other_month) == (day, month) or (other_day, other_month) == (month, day)
            expect conflicts.is_possible(found, life) == is_same
          }
        }
      }
    }
  }
}

test "every shortening of a month is read as that month" {
  for month in 1..=12 {
    for kept in 0..64 {
      found = dates.find(stone("{shortened(month, u8(kept))} 1799"))
      expect found.map(date => date.month) == [month]
    }
  }
}

test "every day is read in every style" {
  style = each(DayStyle.all)
  for day in 1..=31 {
    found = dates.find(stone("THE {day_text(day, style)} OF JUNE 1799"))
    expect found.map(date => date.day) == [day]
  }
}

test "a day with its units first fits that day and no other" (carving: Carving) {
  if not carving.layout.text.contains("<day>") { return }

  units = "ONE TWO THREE FOUR FIVE SIX SEVEN EIGHT NINE".words().list()
  for day in [21, 22, 23, 24, 25, 26, 27, 28, 29, 31] {
    usual = Carving { ..carving, day, style: :words }.text()
    for joint in [" ", "-", "\n", ""] {
      words = [units[day % 10 - 1], "AND", if day < 30 { "TWENTIETH" } else { "THIRTIETH" }]
      found = dates.find(stone(usual.replace(day_text(day, :words), words.join(joint))))
      for other in 1..=31 {
        life = Life { died: Date { year: 1799, month: carving.month, day: other } }
        expect (day, conflicts.is_possible(found, life)) == (day, other == day)
      }
    }
  }
}

test "what's left of a worn day is never held against its owner" {
  day = each(2, 13, 21, 24, 31)
  name = day_text(day, :words)
  for first in 0..name.size {
    for end in first + 1..=name.size {
      worn = "{name[..first]}[{end - first}]{name[end..]}"
      found = dates.find(stone("THE {worn} OF JUNE 1799"))
      entry = dying(Date { year: 1799, month: 6, day })
      expect not found.any(date => conflicts.contradicts(date, entry.life))
    }
  }
}

// Which days of May fit a day in words, after some wear.
fn days_that_fit(wear: Str, day: Day) -> List<Int> {
  found = dates.find(stone("{wear} {day_text(day, :words)} OF MAY 1799"))
  List.filled_by(31, at => at + 1).filter(other => {
    conflicts.is_possible(found, Life { died: Date { year: 1799, month: 5, day: other } })
  })
}

test "a gap hides TWENTY or THIRTY just if it has room for all that's missing of it" {
  // These end with the narrowest gaps that could hide TWENTY and THIRTY.
  (before, after, for_twenty, for_thirty) = each(
    ("", "", 6, 6),
    ("T", "Y", 4, 4),
    ("", "TY", 4, 4),
    ("TW", "", 4, 6),
    ("T(H/N)", "TY", 4, 2),
    ("?", "NTY", 2, 99),
  )

  for width in 1..=8 {
    for day in [1, 9, 10] {
      var expected: List<Int> = [day]
      if width >= for_twenty and day < 10 { expected.push(20 + day) }
      if width >= for_thirty and day == 1 { expected.push(31) }
      expect days_that_fit("{before}{"?".repeat(width)}{after}", day) == expected
      expect days_that_fit("{before}[1-{width}]{after}", day) == expected
    }
  }
}

test "five lost letters before FIRST don't make it the 21st" {
  register = samples.register_of(["John,Pemberton,,1799-05-21,"])
  (lost, verdict) = each(("?????", Verdict.contradicted), ("??????", Verdict.confident))
  marks = samples.marks("IN MEMORY OF JOHN PEMBERTON DIED {lost} FIRST OF MAY 1799")
  expect samples.finding(marks, register).verdict == verdict
}

// What has become of one letter. A doubtful one may also be an A, an L or an N.
type Wear = kept | doubtful(Rival) | lost | in_wide_gap
type Rival = a | l | n

fn worn_letter(letter: u8, wear: Wear) -> Text {
  match wear {
    :kept => "{Char(letter)}"
    :doubtful(rival) => "({Char(letter)}/{rival.name})"
    :lost => "?"
    :in_wide_gap => "[3]"
  }
}

// A plain version of whether a worn word could be this month. It tries every shortening, and keeps
// a list of how many of its letters the marks so far may stand for.
fn could_be(word: [Mark], month: Month) -> Bool {
  var spellings = List.filled_by(64, kept => shortened(month, u8(kept)))
  if month == 4 { spellings.push("APL") }
  spellings.any(spelling => {
    var counts: List<Int> = [0]
    for mark in word {
      counts = List.filled_by(spelling.size + 1, count => count).filter(count => {
        if mark.is_gap() { return counts.any(earlier => earlier <= count) }
        counts.has(count - 1) and mark.choices().any(letter => letter == spelling[count - 1])
      })
    }

    counts.has(spelling.size)
  })
}

// A day of one digit beside a worn month may earn too little to be aligned, and is then doubted.
fn has_stray_number(marks: [Mark], died: Date) -> Bool {
  samples.doubt_about_first(marks, register_with(died)) == :stray_number
}

test "three clear letters of a month rule out each month that it can't be, and no other" (
  carving: Carving,
  wear: [(u8, Wear); 3],
  month: Month,
) {
  var word = ""
  for at, letter in shortened(carving.month, ~carving.kept).bytes {
    word.add(worn_letter(letter, wear.first_where(spot => spot.0 % 9 == at)?.1 else :kept))
  }

  letters = samples.marks(word)
  marks = stone(carving.with_month(word))
  is_ruled_out = letters.count(mark => not mark.is_worn()) >= 3 and not could_be(letters, month)
  own = Date { year: 1799, month: carving.month, day: carving.day }
  other = Date { ..own, month }
  expect (judged(marks, own).verdict == :confident) == not has_stray_number(marks, own)
  expect (judged(marks, other).verdict == :confident)
    == not (is_ruled_out or has_stray_number(marks, other))
}

test "after DIED, wear that spares a month never hides it, or counts against its owner" (
  carving: Carving,
  is_short: Bool,
) {
  // Only these spellings are sure to be months if wear touches them.
  name = shortened(carving.month, if is_short { 0 } else { 255 })
  text = " {carving.with_month(name)} AGED 55"
  month_start = text.find_bytes(name) else panic("every layout has a month")

  // Three letters with wear straight after them may begin any word.
  month_end = month_start + name.size + Int(name.size == 3)
  own = Life { died: Date { year: 1799, month: carving.month, day: carving.day }, age: 55 }
  other = Life { ..own, died: Date { ..own.died, month: carving.month % 12 + 1 } }
  for first in 0..text.size {
    for end in [first + 1, min(first + 4, text.size)] {
      if first < month_end and end > month_start { continue }
      worn = "NATHANIEL PEMBERTON DIED{text[..first]}[{end - first}]{text[end..]}"
      found = dates.find(samples.marks(worn))
      fits = [own, other].map(life => conflicts.is_possible(found, life))
      expect (worn, fits) == (worn, [true, false])
    }
  }
}

test "a gap that runs from a month into its day isn't held against its owner" {
  date = each("21 DECEMBER", "DECEMBER 21")
  own = Date { year: 1799, month: 12, day: 21 }
  for first in 0..date.size {
    for end in first + 1..=date.size {
      marks = stone("{date[..first]}[{end - first}]{date[end..]} 1799")
      expect judged(marks, own).verdict == :confident
    }
  }
}

table Epithet | text: Str {
  senior      | "SENR"
  third       | "THE THIRD"
  regiment    | "OF THE 4TH"
  age         | "AGED 21"
  year_of_age | "IN THE YEAR OF HIS AGE THE FIFTY-SIXTH"
}

table Epitaph | text: Str {
  age         | "AGED 21"
  year_of_age | "IN HIS TWENTY-SECOND YEAR"
  rest        | "MAY HE REST IN PEACE"
  soul        | "MAY HER SOUL REST"
  mercy       | "MAY THE LORD HAVE MERCY"
  blessing    | "MAY GOD BLESS HIM"
}

// The day, month and year of each date that's found.
fn parts(text: Str) -> List<(Int?, Int?, Int?)> {
  dates.find(samples.marks("NATHANIEL PEMBERTON\n{text}"))
    .map(date => (date.day, date.month, date.year))
}

test "a whole date reads the same whatever stands before it" (
  carving: Carving,
  epithet: Epithet,
  is_day_first: Bool,
) {
  date = Carving { ..carving, layout: if is_day_first { :day_first } else { :month_first } }.text()
  expect parts("{epithet.text}\n{date}") == [(carving.day, carving.month, 1799)]
}

test "a date after DIED reads the same whatever follows it" (carving: Carving, epitaph: Epitaph) {
  expect parts("DIED {carving.text()}\n{epitaph.text}") == parts("DIED {carving.text()}")
}

table Label | text: Str {
  died      | "DIED"
  departed  | "WHO DEPARTED THIS LIFE"
  passed    | "PASSED AWAY"
  asleep    | "FELL ASLEEP"
  latin     | "OB."
  born      | "BORN"
}

test "a month straight after DIED or the like fits that month and no other" (
  label: Label,
  month: Month,
  kept: u8,
  epitaph: Epitaph,
  rest: List<samples.Piece>,
) {
  words = rest.filter(piece => piece != :nine).map(piece => piece.text).join("")
  for link in ["", "IN", "ON"] {
    text = "NATHANIEL PEMBERTON {label.text} {link} {shortened(month, kept)} {words} {epitaph.text}"
    found = dates.find(samples.marks(text))
    for other in 1..=12 {
      life = Life {
        born: Date { year: 1744, month: other },
        died: Date { year: 1799, month: other },
      }

      expect (text, conflicts.is_possible(found, life)) == (text, other == month)
    }
  }
}

table Birth    | text: Str {
  before_death | "BORN<birth> DIED 19 AUGUST 1832"
  before_year  | "BORN<birth> DIED [2] [6] 1832"
  before_lost  | "BORN AT YORK<birth> DIED 18[2]"
  after_death  | "DIED 19 AUGUST 1832 BORN<birth> AGED 33"
  alone        | "BORN<birth>"
}

test "a birth is never held against its owner, wherever it's worn" (
  carving: Carving,
  birth: Birth,
) {
  text = " {carving.with_month(shortened(carving.month, 255))}"
  born = Date { year: 1799, month: carving.month, day: carving.day }
  life = Life { born, died: Date { year: 1832, month: 8, day: 19 } }
  for first in 0..text.size {
    // With no DIED to come, a day from 15 to 20 that runs into a gap may be the birth's year.
    if birth is :after_death | :alone
        and 15 <= carving.day <= 20
        and text[..first].words().last() == "{carving.day}"
        and text[first - 1].is_digit() {
      continue
    }

    for end in [first + 1, min(first + 4, text.size)] {
      // Nor can an A.D. that has lost its A be told from the D. of a death.
      if text[end..].trim_prefix(".").starts_with("D.") { continue }

      worn = birth.text.replace("<birth>", "{text[..first]}[{end - first}]{text[end..]}")
      found = dates.find(samples.marks("NATHANIEL PEMBERTON {worn}"))
      expect (worn, conflicts.is_possible(found, life)) == (worn, true)

      // Beside a death, it needn't even be in the register.
      if birth != :alone {
        expect (worn, conflicts.is_possible(found, Life { died: life.died })) == (worn, true)
      }
    }
  }
}

table Passing | text: Str {
  passed      | "BORN AT YORK, PASSED AWAY"
  fell        | "BORN IN KENT, FELL AT SEA ON"
  old_style   | "BORN HERE AND DYED"
  first_born  | "OUR FIRST-BORN SON"
  lost        | "BORN [14]"
}

test "a stone's only date has to be the death, if BORN may not be about it" (
  carving: Carving,
  passing: Passing,
  epitaph: Epitaph,
) {
  date = Carving { ..carving, layout: :day_first }.text()
  found = dates.find(samples.marks("NATHANIEL PEMBERTON {passing.text} {date} {epitaph.text}"))
  own = Date { year: 1799, month: carving.month, day: carving.day }
  expect conflicts.is_possible(found, Life { died: own, age: 55 })
  expect not conflicts.is_possible(found, Life { died: Date { ..own, year: 1800 } })
}

// Words before a date that may get it taken for a birth, rightly or not.
table Lead  | text: Str                   | is_sure: Bool {
  born      | "BORN"                      | true
  born_in   | "BORN IN"                   | true
  born_on   | "BORN ON THE"               | true
  initial   | "B."                        | false
  degree    | "B.A., D."                  | false
  fell      | "BORN AT YORK, FELL AT SEA" | false
  osborn    | "[2]BORN"                   | false
  worn      | "BORN [2]"                  | false
  unlabeled | ""                          | false
}

test "with no birth or age to go by, another year needs the death's beside it, or BORN before it" (
  carving: Carving,
  lead: Lead,
) {
  if not carving.layout.text.contains("<year>") { return }

  register = samples.register_of(["Nathaniel,Pemberton,,1860-05-05,"])
  for rest in ["AG?D", "DIED [4]", "DIED 5 MAY", "DIED 1860", "D. MDCCCLX"] {
    text = "NATHANIEL PEMBERTON {lead.text} {carving.text()} {rest}"
    is_confident = samples.finding(samples.marks(text), register).verdict == :confident
    has_death_year = rest is "DIED 1860" | "D. MDCCCLX"
    expect (text, is_confident) == (text, lead.is_sure or has_death_year)
  }
}

// What follows a month that's after its year, and whether the month then counts.
table Sequel | text: Str    | counts: Bool | counts_may: Bool {
  nothing    | ""           | true         | true
  age        | "AGED 55"    | true         | true
  day        | "14"         | true         | true
  day_wear   | "14 AGED 5?" | true         | true
  gap        | "[2] REST"   | true         | false
  broken     | "[...]"      | true         | false
  worn_word  | "H? RESTS"   | true         | false
  clear_word | "HE RESTS"   | false        | false
}

test "a month straight after the year of death fits that month and no other" (
  label: Label,
  month: Month,
  kept: u8,
  link: Link,
  sequel: Sequel,
) {
  if label == :born { return }

  for year in ["1799", "MDCCXCIX", "M.DCC.XCIX"] {
    for word in ["", "IN"] {
      text = "{label.text}{link.text}{year}, {word} {shortened(month, kept)} {sequel.text}"
      found = dates.find(samples.marks("NATHANIEL PEMBERTON {text}"))
      counts = if month == 5 { sequel.counts_may } else { sequel.counts }
      for other in 1..=12 {
        // It doesn't pass for the month of birth.
        life = Life { born: Date { year: 1744, month }, died: Date { year: 1799, month: other } }
        expect (text, conflicts.is_possible(found, life)) == (text, other == month or not counts)
      }
    }
  }
}

test "a worn month after the year of death rules out each month that it can't be" (
  carved: Month,
  lost: u8,
  month: Month,
  has_age: Bool,
) {
  name = shortened(carved, 255)
  word = "{name[..lost % name.size]}?{name[lost % name.size + 1..]}"
  marks = stone("1799 IN {word} {if has_age { "AGED 55" } else { "" }}")
  is_ruled_out = name.size > 3 and not could_be(samples.marks(word), month)
  expect (judged(marks, Date { year: 1799, month }).verdict == :confident) == not is_ruled_out
}

test "a month isn't taken for a year that has one, or that isn't said to be the death's" {
  text = each("DIED JUNE 1799", "DIED JUNE [2] 1799", "DIED 4.6.1799", "BORN 1744", "1799")
  expect parts("{text} MARCH") == parts(text)
}
