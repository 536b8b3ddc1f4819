import ./profile { Profile }
import ./samples
import ./wordings { Wordings }

// The words that don't fit John Marsh, who died on 14 June 1843, with a ? for each worn mark.
fn misfits(transcription: Str, born: Str = "") -> Text {
  marks = samples.marks(transcription)
  entry = samples.entry("John,Marsh,{born},1843-06-14,61")
  alignment = align.trace_best(Profile.of(marks), Wordings.of(entry))
  words(marks)
    .filter(word => is_misfit(marks, word, entry.life, alignment))
    .map(word => inscription.outline(marks[word.first..word.end]))
    .join(" ")
}

test "a word ends at a space, at punctuation or at a digit" {
  date = each("14 ?PRIL 1843", "14-?PRIL,1843", "14?PRIL1843", "1(4/1)?PRIL(1/7)843", "14?PRIL")
  expect misfits("JOHN MARSH {date}") == "?PRIL"
  expect misfits("JOHN MARSH DIED?PRIL 1843") == ""
}

test "a gap is any number of letters, and a doubtful letter isn't a clear one" {
  expect misfits("JOHN MARSH DIED {each("SEPTR?", "SEPTR[...]", "SEPTR[20]")} 1843") == "SEPTR?"
  expect misfits("JOHN MARSH DIED ?BER 1843") == "?BER"
  expect misfits("JOHN MARSH DIED {each("AP[3]", "AP(R)[2]", "JU(L/N)E", "[...]")} 1843") == ""
}

test "the entry's name isn't a month, but the same letters elsewhere may be" {
  expect misfits(each("JOHN MAR[2] 1843", "JOHN MAR[7] 14 JUNE 1843", "JOHN MAR(C/S)H 1843")) == ""
  expect misfits("JOHN MARSH DIED MAR[2] 1843") == "MAR?"
}

test "a word only counts where a clear month would make a date that contradicts" {
  expect misfits("JOHN MARSH SON OF ?ARY DIED 1843") == ""
  expect misfits("JOHN MARSH BORN ?PRIL 1782 DIED 1843", each("", "1782-04")) == ""
  expect misfits("JOHN MARSH BORN ?PRIL 1782 DIED ?UGUST 1843", "1782-05") == "?PRIL ?UGUST"
  expect misfits("JOHN MARSH DIED THE FIRST OF ?UNE 1843") == "?UNE"
}
