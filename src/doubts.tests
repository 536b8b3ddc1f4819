import ./samples { doubt }

test "wear alone raises no doubt" {
  stone = each(
    "JOHN SMITH",
    "J[3] SM?T(H/N) DIED 27 [5] 18?3 AGED 6?",
    "JNO SMLTH",
    "JOHNSMITH",
    "OUR DEAR JOHN SMITH",
    "JOHN SON OF PETER SMITH",
    "IN MEMORY OF JOHN SMITH 1776 - 1843",
  )

  expect doubt(stone) is none
}

expect doubt(each("[4] SMITH 1843", "JOHN S[4] 1843", "JOHN 1843", "")) == :name_unread
expect doubt("JOHN SMITH", ",Smith,,1843,") == :name_unread

test "another name isn't taken for wear" {
  stone = each(
    "JOAN SMITH",
    "JOHN SMITHY",
    "JOHN ASMITH",
    "JOHN SMTH",
    "JOHN SMITTH",
    "OHN SMITH",
    "JOHN PAUL SMITH",
    "PAUL JOHN SMITH",
  )
  expect doubt(stone) == :name_differs
}

test "a husband or a parent isn't taken for the owner" {
  stone = each(
    "ANN WIFE OF JOHN SMITH",
    "[4] WIFE OF THE LATE JOHN SMITH",
    "ANN WIFE OF MR JOHN SMITH DIED [12]",
    "PETER SON OF ANN AND JOHN SMITH",
    "HERE [10] DAU OF JOHN SMITH",
  )

  expect doubt(stone) == :name_unread
  expect doubt(stone.replace(" OF ", each(" TO ", " O? "))) == :relative
}

expect doubt(each("ANN W?FE OF JOHN SMITH", "HERE LIE[9]SON OF JOHN SMITH")) == :relative
