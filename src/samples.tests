// Helpers that the tests share.
import ./inscription { Mark }
import ./register { Entry }

// Takes a row with the columns given, surname, born, died and age.
pub fn entry(row: Str) -> Entry { register.parse("given,surname,born,died,age\n{row}")[0] }

pub fn marks(transcription: Str) -> List<Mark> {
  inscription.parse("== test\n{transcription}")[0].marks
}
