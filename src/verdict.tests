import ./samples

// Returns the verdict, and the positions of the entries that are shown.
fn outcome(
  transcription: Str,
  rows: [Str],
  margin: Margin = usual_margin,
) -> (Verdict, List<Size>) {
  finding = samples.finding_on(transcription, rows, margin)
  (finding.verdict, finding.candidates.map(candidate => candidate.index))
}

const father = "John,Smith,,1843-03-27,67"
const son = "John,Smith,,1871-06-02,60"
const mother = "Ann,Smith,,1850-01-09,70"

expect outcome("JO[2] SM?TH DIED 18?3", [son, father, mother]) == (:confident, [1])
expect outcome("JO[2] SM?TH DIED 18[2]", [son, father, mother]) == (:rivals, [0, 1])
expect outcome("JOHN SMITH", [father, father]) == (:rivals, [0, 1])
expect outcome("JOHN SMITH DIED 27 MARCH 1848", [father, mother]) == (:contradicted, [0])
expect outcome("J[3] SM[3]", [father]) == (:doubtful(:little_read), [0])
expect outcome("JOAN SMITH DIED 27 MARCH 1843", [father]) == (:doubtful(:name_differs), [0])
expect outcome("JOAN SMITH DIED 27 ?PRIL 1843", [father]) == (:doubtful(:name_differs), [0])
expect outcome("JOHN SMITH", []) == (:nobody, [])

test "a clear month contradicts an entry, though the word beside it is worn" {
  date = each(" JUNE THE THIRT[4] 1843", " JUNE T?E 27 1843", " JUNE MDCC[6]", "[1]JAN 27 1843")
  expect outcome("JOHN SMITH DIED{date}", [father]) == (:contradicted, [0])
}

test "a clear Roman year contradicts an entry, though a gap touches it" {
  date = each("[1]MDCCCLXXI", " 27 [5]MDCCCLXXI", " MDCCCXIX[4]")
  expect outcome("JOHN SMITH DIED{date}", [father]) == (:contradicted, [0])
}

test "a Roman year may have stops in it" {
  expect outcome("JOHN SMITH DIED M.DCCC.XXIII", [father]) == (:contradicted, [0])
  expect outcome("JOHN SMITH DIED MDCCC.XLIII", [father]) == (:confident, [0])
  expect outcome("JOHN SMITH M.D. L.R.C.P. DIED 1843", [father]) == (:confident, [0])
}

test "the digits after a year's slash are accounted for, and are no day" {
  row = "John,Smith,,{each(1748, 1749)}-02-10,"
  stone = each("DIED 1748/9", "DIED 1748/49[4]", "DIED 1748/9 FEBRUARY 10", "B. 1700 D. 1748/9")
  expect outcome("JOHN SMITH {stone}", [row]) == (:confident, [0])
}

test "a birth that's worn isn't taken for the death" {
  stone = each("DIED 1843 BORN ? MAY 1776", "BORN ? MAY 17[2] DIED 1843", "BORN [5] 1776")
  expect outcome("JOHN SMITH {stone}", [father]) == (:confident, [0])
  expect outcome("JOHN SMITH BORN (2/7)7 MARCH 1843", [father]) == (:contradicted, [0])
}

test "a death isn't taken for the birth, if BORN has no date of its own" {
  stone = "JOHN SMITH BORN AT YORK PASSED AWAY 27 MARCH 1843"
  expect outcome(stone, [father]) == (:confident, [0])
  expect outcome(stone, ["John,Smith,,1871-06-02,"]) == (:contradicted, [0])
}

test "the letters after a name don't say whether a birth or a death follows" {
  expect outcome("JOHN SMITH M.D. 1776 - 1843", [father]) == (:confident, [0])
  expect outcome("JOHN SMITH K.C.B. 1832", ["John,Smith,,1850,"]) == (:contradicted, [0])
}

test "stock words and gaps name nobody" {
  stone = each(
    "",
    "[...]",
    "[40]",
    "SACRED TO THE MEMORY OF [12] WHO DIED [9] AGED [2] YEARS",
    "PETER QUICK",
  )
  expect outcome(stone, [father, son, mother]) == (:nobody, [])
}

test "a wider margin brings in more rivals" {
  expect outcome("JOHN SMITH 1843", [mother, son, father]) == (:confident, [2])
  expect outcome("JOHN SMITH 1843", [mother, son, father], 31) == (:rivals, [2, 1])
  expect outcome("JOHN SMITH 1843", [mother, son, father], Int.max_value()) == (:rivals, [2, 1, 0])
}

test "a contradicted entry doesn't hide one that's still possible" {
  husband = "Christopher,Smith,,1871,"
  expect outcome("ANN WIFE TO CHRISTOPHER SMITH 1850", [mother, husband]) == (:rivals, [1, 0])
  expect outcome("ANN WIFE OF CHRISTOPHER SMITH 1850", [mother, husband]) == (:confident, [0])
}

test "a contradicted entry doesn't hide one whose birth is on the stone" {
  rows = ["Nathaniel,Pemberton,,1760-02-03,", "John,Pemberton,1770-06-05,1843-12-09,"]
  expect outcome("NATHANIEL PEMBERTON 5 JUNE 1770 [...]", rows) == (:rivals, [0, 1])
}

test "a rival is one that's up to the margin behind" {
  expect shortlist([87, 100, 88, 100], [true; 4], 100, 12) == [1, 3, 2]
  expect shortlist([87, 100], [true; 2], 101, 12).is_empty()
  expect shortlist([50, 100, 38, 37, 49], [true, false, true, true, false], 50, 12) == [1, 0, 2]
}

// Each of these differs from the father's death in one part that's clear.
table WrongDate      | text: Str {
  year               | "27 MARCH 1848"
  month              | "27TH DAY OF MAY 1843"
  day                | "MAR 21ST 1843"
  numbers            | "27.8.1843"
  numbers_year_first | "1843-03-21"
  roman              | "MDCCCXLII"
  only_year          | "[8]1842"
  only_day           | "21 [5] 1843"
  only_month         | "[2] JUNE [4]"
  worn_year          | "21 MARCH 18[2]"
  century            | "27 MARCH 17[2]"
}

test "a wrong date is never a confident match, however well the rest fits" {
  wrong = each(WrongDate.all)
  label = each("", "DIED", "D[3]")
  rest = each("", "AGED 67 YEARS", "[...]")
  expect outcome("JOHN SMITH {label} 27 MARCH 1843 {rest}", [father]) == (:confident, [0])
  expect outcome("JOHN SMITH {label} {wrong.text} {rest}", [father]).0 != :confident
}
