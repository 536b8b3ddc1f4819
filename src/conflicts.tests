import ./samples

// `known` has the columns born, died and age.
fn is_contradicted(transcription: Str, known: Str) -> Bool {
  entry = samples.entry("John,Smith,{known}")
  dates.find(samples.marks(transcription)).any(date => contradicts(date, entry.life))
}

test "a date that may be the entry's doesn't contradict it" {
  (transcription, known) = each(
    ("3 MARCH 1843", ",1843,"),
    ("1843", ",1843-03-03,"),
    ("4.3.1843", ",1843-04-03,"),
    ("4.3.1843", ",1843-03-04,"),
    ("1790 - 1843", ",1843,"),
    ("1790 - 1843", ",1843,52"),
    ("1790 - 1843", ",1843,53"),
    ("1790 - 18[2]", ",1843,53"),
    ("5 MAY 17[2] - [12]", "1790-05-05,1843-03,"),
    ("184(8/9)", ",1843,"),
    ("[6] FIRST OF MAY", ",1843-05-01,"),
    ("[6] FIRST OF MAY", ",1843-05-21,"),
    ("DI[...] FIRST OF MAY", ",1843-05-31,"),
    ("TW(E/F)NTY-SECOND OF MAY", ",1843-05-22,"),
  )

  expect not is_contradicted(transcription, known)
}

test "a date that can't be the entry's contradicts it" {
  (transcription, known) = each(
    ("1848", ",1843,"),
    ("9999", ",1843,"),
    ("0000", ",1843,"),
    ("3 MARCH 1843", ",1843-03-08,"),
    ("3 MAY 18[2]", "1790,1843-03,"),
    ("4.5.1843", ",1843-04-03,"),
    ("1790 - 1843", ",1843,51"),
    ("1790 - 1843", ",1843,54"),
    ("1790 - 1843", "1791,1843,"),
    ("1843 - 1843", "1790,1843,"),
    ("1843 - 1790", "1790,1843,"),
    ("1790", "1790,1843,"),
    ("DIED [5] 1790 [9]", "1790,1843,"),
    ("BORN 1843", "1790,1843,"),
    ("BORN 1850", ",1843,"),
    ("1841 [...]", ",1843,"),
    ("FIRST OF MAY", ",1843-05-21,"),
    ("DIED [3] FIRST OF MAY", ",1843-05-21,"),
    ("[6] 1ST OF MAY", ",1843-05-21,"),
    ("[6] FIRST OF MAY", ",1843-05-30,"),
    ("[6] FIRST OF MAY", ",1843-06-21,"),
    ("[6] TENTH OF MAY", ",1843-05-30,"),
    ("TWEN?Y-FIRST OF MAY", ",1843-05-31,"),
  )

  expect is_contradicted(transcription, known)
}

test "a year before 1752, a slash and the end of the next year fit those two, and no other" {
  slash = each("/", " / ")
  for year in [1599, 1609, 1699, 1700, 1744, 1749, 1750, 1751, 1752, 1799] {
    for number in 0..100 {
      for ending in ["{number}", number.zero_pad(2)] {
        is_dual = year < 1752 and "{year + 1}".ends_with(ending)
        found = dates.find(samples.marks("DIED 10 FEBRUARY {year}{slash}{ending}"))
        fitting = [year - 1, year, year + 1, year + 2].filter(died => is_possible(found, Life {
          died: Date { year: died, month: 2, day: 10 },
        }))

        expected: List<Int> = if is_dual { [year, year + 1] } else { [year] }
        expect (year, ending, fitting) == (year, ending, expected)
      }
    }
  }
}

test "a year such as 1749/50 may be the birth, whether the register gives that or an age" {
  stone = each("BORN 1749/50 DIED 1800", "1749/50 - 1800", "10.2.1749/50 [...]")
  expect not is_contradicted(stone, each("1749,1800,", "1750,1800,", ",1800,49", ",1800,51"))
  expect is_contradicted(stone, each("1748,1800,", "1751,1800,", ",1800,48", ",1800,52"))
}

test "only a slash and clear digits give a year a second one" {
  year = each("1749 50", "1749-50", "1749.50", "1749/5(0/6)", "1749/?0", "1749/750", "1749/500")
  expect is_contradicted("DIED {year}", ",1750,")
}
