// Carves dates in the forms that README.md lists, and checks the verdict on each. The words here
// are kept apart from the program's own lists, so that a gap in those shows.
import time { Day, Month }
import ./align
import ./dates
import ./inscription { Mark }
import ./profile { Profile }
import ./register { Date, Entry }
import ./samples
import ./verdict { Finding }
import ./wordings { Wordings }

const month_names =
  "JANUARY FEBRUARY MARCH APRIL MAY JUNE JULY AUGUST SEPTEMBER OCTOBER NOVEMBER DECEMBER"

// The month's first three letters, and each later one whose bit is set in `kept`.
fn shortened(month: Month, kept: u8) -> Text {
  name = month_names.words().list()[month - 1]
  var word: Text = name[..3]
  for at, letter in name[3..].bytes {
    if (kept >> at) & 1 == 1 { word.push(letter) }
  }

  word
}

table Layout    | text: Str {
  day_first     | "<day> <month> <year>"
  month_first   | "<month> <day>, <year>"
  no_day        | "<month> <year>"
  no_year       | "<day> <month>"
  no_year_after | "<month> <day>"
  only_month    | "<month>"
}

data Carving { day: Day, month: Month, kept: u8, layout: Layout }

fn Carving.text(self) -> Text {
  @layout.text
    .replace("<day>", "{@day}")
    .replace("<month>", shortened(@month, @kept))
    .replace("<year>", "1799")
}

fn judged(marks: [Mark], died: Date) -> Finding {
  entry = Entry { ..samples.entry("Nathaniel,Pemberton,,1799,55"), died }
  score = align.score(Profile.of(marks), Wordings.of(entry))
  verdict.judge(marks, [entry], [score], verdict.usual_margin)
}

fn stone(date: Str) -> List<Mark> { samples.marks("NATHANIEL PEMBERTON\nDIED {date}") }

// The date has to be his, and has to contradict anyone who differs in a part that it gives.
fn check_verdicts(carving: Carving, other: Date) {
  marks = stone(carving.text())
  own = Date { year: 1799, month: carving.month, day: carving.day }
  expect judged(marks, own).verdict == :confident

  for (part, died) in [
    ("<day>", Date { ..own, day: other.day }),
    ("<month>", Date { ..own, month: other.month }),
    ("<year>", Date { ..own, year: other.year }),
  ] {
    if died == own or not carving.layout.text.contains(part) { continue }
    finding = judged(marks, died)
    expect finding.verdict == :contradicted
    expect finding.candidates[0].conflict.map(
      date => inscription.outline(marks[date.first..date.end])
    ) == inscription.outline(samples.marks(carving.text()))
  }
}

test "a clear date fits its owner, and contradicts anyone else" (
  carving: Carving,
  day: Day,
  month: Month,
) {
  check_verdicts(carving, Date { year: 1800, month, day })
}

test "every shortening of a month is read as that month" {
  for month in 1..=12 {
    for kept in 0..64 {
      found = dates.find(stone("{shortened(month, u8(kept))} 1799"))
      expect found.map(date => date.month) == [month]
    }
  }
}
