import ./profile { Profile }
import ./samples
import ./wordings { Wordings }

fn doubt(transcription: Str, row: Str = "John,Smith,,1843-03-27,67") -> Doubt? {
  marks = samples.marks(transcription)
  entry = samples.entry(row)
  alignment = align.trace_best(Profile.of(marks), Wordings.of(entry))
  find(marks, dates.find(marks), entry, alignment, samples.register_of([row, "Paul,Fox,,1800,"]))
}

test "wear alone raises no doubt" {
  stone = each(
    "JOHN SMITH",
    "J[3] SM?T(H/N) DIED 27 [5] 18?3 AGED 6?",
    "JNO SMLTH",
    "JOHNSMITH",
    "OUR DEAR JOHN SMITH",
    "JOHN SON OF PETER SMITH",
    "IN MEMORY OF JOHN SMITH 1776 - 1843",
  )

  expect doubt(stone) is none
}

expect doubt(each("[4] SMITH 1843", "JOHN S[4] 1843", "JOHN 1843", "")) == :name_unread
expect doubt("JOHN SMITH", ",Smith,,1843,") == :name_unread

test "another name isn't taken for wear" {
  stone = each(
    "JOAN SMITH",
    "JOHN SMITHY",
    "JOHN ASMITH",
    "JOHN SMTH",
    "JOHN SMITTH",
    "OHN SMITH",
    "JOHN PAUL SMITH",
    "PAUL JOHN SMITH",
  )
  expect doubt(stone) == :name_differs
}

test "a husband or a parent isn't taken for the owner" {
  stone = each(
    "ANN WIFE OF JOHN SMITH",
    "[4] WIFE OF THE LATE JOHN SMITH",
    "ANN WIFE OF MR JOHN SMITH DIED [12]",
    "PETER SON OF ANN AND JOHN SMITH",
    "ANN W?FE OF JOHN SMITH",
    "HERE [10] DAU OF JOHN SMITH",
    "HERE LIE[9]SON OF JOHN SMITH",
  )

  expect doubt(stone) == :relative
}

expect doubt("JOHN SMITH {each("AGED 12", "AGED 61", "DIED 17[2]", "184(8/9)", "5 [5] 1843")}")
  == :stray_number

expect doubt("JOHN SMITH AGED 12", "John,Smith,,1843,") is none
expect doubt("JOHN SMITH AGED 12 17[2]", "John,Smith,,1843,") == :stray_number
expect doubt("JOHN SMITH AGED 52", "John,Smith,1790,1843,") is none
expect doubt("JOHN SMITH AGED 12", "John,Smith,1790,1843,") == :stray_number
