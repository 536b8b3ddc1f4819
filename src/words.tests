import ./samples

// Whether the word could be WIFE, could have been, and resembles it.
fn as_wife(transcription: Str) -> (Bool, Bool, Bool) {
  word = samples.marks(transcription)
  (could_be(word, "WIFE"), could_have_been(word, "WIFE"), resembles(word, "WIFE"))
}

expect as_wife(each("WIFE", "W?E", "[9]WIFE?", "WI(F/Z)E", "[...]")) == (true, true, true)
expect as_wife(each("WIEE", "VLFE", "WI(P/Z)E")) == (false, true, true)
expect as_wife("VLPE") == (false, true, false)
expect as_wife(each("WINE", "WIF", "WIFES", "")) == (false, false, false)
