import ./samples

// `known` has the columns born, died and age.
fn is_contradicted(transcription: Str, known: Str) -> Bool {
  entry = samples.entry("John,Smith,{known}")
  dates.find(samples.marks(transcription)).any(date => contradicts(date, entry.life))
}

test "dates that fit" {
  (transcription, known) = each(
    ("3 MARCH 1843", ",1843,"),
    ("1843", ",1843-03-03,"),
    ("4.3.1843", ",1843-04-03,"),
    ("4.3.1843", ",1843-03-04,"),
    ("1790 - 1843", ",1843,"),
    ("1790 - 1843", ",1843,52"),
    ("1790 - 1843", ",1843,53"),
    ("1790 - 18[2]", ",1843,53"),
    ("5 MAY 17[2] - [12]", "1790-05-05,1843-03,"),
    ("184(8/9)", ",1843,"),
    ("[6] FIRST OF MAY", ",1843-05-01,"),
    ("[6] FIRST OF MAY", ",1843-05-21,"),
    ("DI[...] FIRST OF MAY", ",1843-05-31,"),
    ("TW(E/F)NTY-SECOND OF MAY", ",1843-05-22,"),
  )

  expect not is_contradicted(transcription, known)
}

test "dates that contradict" {
  (transcription, known) = each(
    ("1848", ",1843,"),
    ("9999", ",1843,"),
    ("0000", ",1843,"),
    ("3 MARCH 1843", ",1843-03-08,"),
    ("3 MAY 18[2]", "1790,1843-03,"),
    ("4.5.1843", ",1843-04-03,"),
    ("1790 - 1843", ",1843,51"),
    ("1790 - 1843", ",1843,54"),
    ("1790 - 1843", "1791,1843,"),
    ("1843 - 1843", "1790,1843,"),
    ("1843 - 1790", "1790,1843,"),
    ("1790", "1790,1843,"),
    ("DIED [5] 1790 [9]", "1790,1843,"),
    ("BORN 1843", "1790,1843,"),
    ("BORN 1850", ",1843,"),
    ("1841 [...]", ",1843,"),
    ("FIRST OF MAY", ",1843-05-21,"),
    ("DIED [3] FIRST OF MAY", ",1843-05-21,"),
    ("[6] 1ST OF MAY", ",1843-05-21,"),
    ("[6] FIRST OF MAY", ",1843-05-30,"),
    ("[6] FIRST OF MAY", ",1843-06-21,"),
    ("[6] TENTH OF MAY", ",1843-05-30,"),
    ("TWEN?Y-FIRST OF MAY", ",1843-05-31,"),
  )

  expect is_contradicted(transcription, known)
}
