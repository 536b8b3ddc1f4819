import ./roman
import ./samples

fn part(number: Int?) -> Text {
  if number is some(known) { "{known}" } else { "_" }
}

fn found(transcription: Str) -> Text {
  find(samples.marks(transcription))
    .map(date => "{date.event.name} {part(date.day)}/{part(date.month)}/{part(date.year)}")
    .join(", ")
}

test "dates are found in the usual forms" {
  expect found(
    each(
      "died 3 April 1843",
      "the 3rd day of Apr. 1843",
      "APRIL 3RD, 1843",
      "3.4.1843",
      "3APR1843",
      "3 APRIL MDCCCXLIII",
      "ANN MAY 3 APRIL 1843",
      "AGED 21 APRIL 3 1843",
      "3 APR 1843 MAY SHE REST",
    )
  ) == "death 3/4/1843"
}

expect found(each("JUNE MDCCXCIX", "JUNE IN THE YEAR MDCCXCIX")) == "death _/6/1799"

test "only the parts that were clearly read count" {
  expect found("?3 APRIL 1843") == "death _/4/1843"
  expect found("(3/8) APRIL 1843") == "death _/4/1843"
  expect found("DIED 3 APRIL 18[2]") == "death 3/4/_"
  expect found("DIED APRIL 18[2]") == "death _/4/_"
  expect found("DIED 3 APR[2] 1843") == "death 3/4/_, death _/_/1843"
  expect found("DIED APRIL [2] 1843") == "death _/4/_, death _/_/1843"
  expect found(each("DIED JUNE [4]", "DIED IN JUNE AGED 9", "D[3] JUNE")) == "death _/6/_"
  expect found(each("ANN MAY [4]", "DIED [9] MAY SHE REST", "[4] MAR?")) == ""
  expect found("MAR? 1843") == "death _/_/1843"
  expect found("DIED[4]1843[9]") == "death _/_/1843"
  expect found(each("184(3/8)", "18?3", "MDCCC[3]", "JUNE SMITH", "AGED 3 4", "PLOT 18430", ""))
    == ""
}

test "only a month's usual spellings count if wear touches them" {
  expect found("DIED 3 SEPTR 1843") == "death 3/9/1843"
  expect found("DIED 3 SEPT[2] 1843") == "death 3/9/_, death _/_/1843"
  expect found(each("DIED 3 SEPTR[2] 1843", "DIED 3 ?SEPTR 1843")) == "death _/_/1843"
}

test "a month before a worn word is a date, unless it may be a name or a wish" {
  expect found("{each("DIED", "DIED IN", "DEPARTED THIS LIFE")} MAY TWENTY F?RST") == "death _/5/_"
  expect found("DIED AT YORK JUNE IN THE YE?R") == "death _/6/_"
  expect found(
    each("JOHN MARCH D?ED", "JOHN [2]MAR 3", "DIED 18[2] MAY H? REST", "DIED AT MARCH IN PEACE")
  ) == ""
}

expect found("JA?OB MAY DIED 1843") == "death _/_/1843"

test "a day in words counts where one in digits would" {
  expect found(each("JUNE 1ST[2]", "JUNE FIRST[2]")) == "either 1/6/_"
  expect found(each("?1ST JUNE 1843", "?FIRST JUNE 1843", "?TWENTY-FIRST JUNE 1843"))
    == "death _/6/1843"
  expect found(each("32ND JUNE 1843", "THIRTY-SECOND JUNE 1843")) == "death _/6/1843"
  expect found(each("DIED JUNE [3] 1ST", "DIED JUNE [3] FIRST")) == "death _/6/_"
  expect found(each("ANN MAY 3RD JUNE", "ANN MAY THE THIRD OF JUNE")) == "death 3/6/_"
  expect found(each("HIS FIRST WIFE", "IN HIS TWENTY-SECOND YEAR", "THE FIRST")) == ""
}

test "an age isn't part of a day in words" {
  expect found(each("AGED TWENTY THE FIRST OF JUNE", "YEAR OF HIS AGE THE FIRST OF JUNE"))
    == "death 1/6/_"
}

test "the words beside a date don't take its day or its month" {
  expect found("DIED JUNE {each("4", "THE FOURTH")} MAY SHE REST") == "death 4/6/_"
  expect found("JOHN SMITH THE {each("3RD", "THIRD")} JUNE 4 1843") == "death 4/6/1843"
  expect found(each("DIED 4 MAY SHE WAS GOOD", "ANN MARCH 4 MAY AGED 9")) == "death 4/5/_"
}

test "words and position say which is the birth" {
  expect found("BORN AT YORK A.D. 1790") == "either _/_/1790"
  expect found("BORN AT YORK A.D. 1790 {each("DIED 18[2]", "D[3] 18[2]")}") == "birth _/_/1790"
  expect found("BORN AT YORK {each("DYED", "PASSED AWAY")} 1843 [4]") == "death _/_/1843"
  expect found("BORN AT Y?RK 3 MAY 17[2] - 1843") == "birth 3/5/_, death _/_/1843"
  expect found("BORN JANUARY\n15[1]DAY OF 1799 DIED 18[2]") == "birth _/1/_, birth _/_/1799"
  expect found("BORN ON ? MAY 1790") == "birth _/5/1790"
  expect found("BORN [4] 1843 HE DIED FOR US") == "either _/_/1843"
  expect found("BORN 3 MAY - 19 JUNE 1843") == "birth 3/5/_, death 19/6/1843"
  expect found("b. A.D. 1790") == "birth _/_/1790"
  expect found("d. 1843 b. 1790") == "death _/_/1843, birth _/_/1790"
  expect found("1790 - 1843") == "birth _/_/1790, death _/_/1843"
  expect found("3 MAY 17[2] - 5 JUNE 1843") == "birth 3/5/_, death 5/6/1843"
  expect found("1790 - [4]") == "either _/_/1790"
  expect found("BORN 17[2] D[3] 1843") == "death _/_/1843"
  expect found("JOHN B SMITH 1843") == "death _/_/1843"
}

test "a clear year is found, whatever stands around it" (
  before: List<samples.Piece>,
  after: List<samples.Piece>,
) {
  text = "{before.map(piece => piece.text).join("")} 1843 {after.map(piece => piece.text).join("")}"
  expect find(samples.marks(text)).any(date => date.year == 1843)
}

fn years_in(transcription: Str) -> List<Int> {
  find(samples.marks(transcription)).filter_map(date => date.year)
}

test "a Roman year that wear touches is read just if no other year could be what's there" {
  numerals = List.filled_by(599, at => roman.write(1501 + at))
  for at, numeral in numerals {
    // Masons also wrote IIII for 4, and so on.
    may_go_on = numeral.ends_with("III")
      or numerals.any(other => other != numeral and other.starts_with(numeral))

    // MM and MMI may also be the ends of names.
    expect years_in("DIED[2]{numeral}") == if numeral.starts_with("MM") { [] } else { [1501 + at] }
    expect years_in("DIED {numeral}[2]") == if may_go_on { [] } else { [1501 + at] }
  }
}

test "a Roman year reads the same with a stop after any of its letters" (year: u16, stops: u16) {
  numeral = roman.write(1501 + year % 599)
  var dotted = ""
  for at, letter in numeral.bytes {
    dotted.add("{Char(letter)}{if (stops >> at) & 1 == 1 { "." } else { "" }}")
  }

  for text in ["DIED <>", "DIED 3 JUNE <> AGED 9", "OB.<>\nR.I.P.", "BORN JUNE.A.D.<> [4]"] {
    expect found(text.replace("<>", dotted)) == found(text.replace("<>", numeral))
  }
}

test "letters that stops part are no year, unless all of them spell one" {
  letters = each(
    "M.D.",
    "M.D. L.R.C.P.",
    "M.D.L.R.C.P.",
    "M.D.C.M.",
    "J.M.D.L.",
    "M.D.\nL.",
    "M.D.,C.",
    "M-D-C",
    "M.M.",
  )
  expect years_in("JOHN SMITH {letters} DIED 1843") == [1843]
}

test "wear after a stop may hide the rest of a Roman year" {
  expect years_in("DIED {each("MDCC.[4]", "M.DCC.?CIX", "MDCC.XC[2]", "M.DCC.(X/L)CIX")}") == []
  expect years_in("DIED {each("MDCC.XCIX.[4]", "M.DCC.XCIX[4]", "MDCC.XCIX.AET.9")}") == [1799]
}

test "a B or a D that ends an abbreviation says nothing of the dates after it" {
  ending = each(
    "M.D.",
    "D.D.",
    "B.D.",
    "LL.D.",
    "Ph.D.",
    "M.B.",
    "K.C.B.",
    "LL.B.",
    "?.D.",
    "(A/H).D.",
    "[1].D.",
    "3D",
    "22D",
  )
  for dates in ["1843", "1790 - 1843", "1790 [4]", "MAY 1790 - JUNE 1843", "b. 1790 d. 1843 [4]"] {
    expect found("JOHN SMITH {ending} {dates}") == found("JOHN SMITH {dates}")
  }
}

test "a D on its own marks a death, even after wear or a number" {
  before = each("SMITH", "SMITH 17[2]", "SMITH [4]", "SMIT?", "SMITH AGED 3", "SMITH (J)R")
  expect found("{before} D. 1843 [4]") == "death _/_/1843"
}
