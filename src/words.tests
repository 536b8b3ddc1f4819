import ./inscription { outline }
import ./samples

// Whether the word could be WIFE, could have been, and resembles it.
fn as_wife(transcription: Str) -> (Bool, Bool, Bool) {
  word = samples.marks(transcription)
  (could_be(word, "WIFE"), could_have_been(word, "WIFE"), resembles(word, "WIFE"))
}

expect as_wife(each("WIFE", "W?E", "[9]WIFE?", "WI(F/Z)E", "[...]")) == (true, true, true)
expect as_wife(each("WIEE", "VLFE", "WI(P/Z)E")) == (false, true, true)
expect as_wife("VLPE") == (false, true, false)
expect as_wife(each("WINE", "WIF", "WIFES", "")) == (false, false, false)

test "each cut ends a word at its own marks" {
  (cut, expected) =
    each((Cut.at_space, "14?PRIL??? A?B"), (Cut.at_digit, "?PRIL? ? A?B"), (Cut.at_gap, "PRIL A?B"))

  marks = samples.marks("14?PRIL(1/I)(8/3)[2], A(C/G)B")
  expect find_words(marks, cut).map(word => outline(marks[word.first..word.end])).join(" ")
    == expected
}

test "a worn word may end anywhere from its third clear letter to the next space" {
  marks = samples.marks("ANN W?FE[2]OF JOHN")
  expect possible_ends(marks, "ANN ".size, 4) == [8, 9, 10, 11]
  expect possible_ends(marks, "ANN ".size, 2) == [8, 9]
  expect possible_ends(marks, "ANN W".size, 4).is_empty()
}
