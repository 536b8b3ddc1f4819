// Helpers that the tests share.
import ./alphabet
import ./inscription { Mark }
import ./register { Entry, Register }
import ./wordings { Phrase, Role, Wordings }

// Takes rows with the columns given, surname, born, died and age.
pub fn register_of(rows: [Str]) -> Register {
  register.parse("given,surname,born,died,age\n{rows.join("\n")}")
}

pub fn entry(row: Str) -> Entry { register_of([row]).entry(0) }

pub fn marks(transcription: Str) -> List<Mark> {
  inscription.transcripts("== test\n{transcription}")[0].parse().marks
}

// Generated stones and wordings use few symbols, so that they often match. E and F look alike.
pub table Piece | text: Str {
  e             | "E"
  f             | "F"
  nine          | "9"
  word          | " EFZ "
  space         | " "
  either        | "(E/Z)"
  one_lost      | "?"
  some_lost     | "[2]"
  any_lost      | "[...]"
}

pub table Word | text: Str {
  e            | "E"
  fe           | "FE"
  efz          | "EFZ"
  two          | "E 9"
  long         | "ZEFFE9E"
}

pub fn stone_of(pieces: [Piece]) -> List<Mark> { marks(pieces.map(piece => piece.text).join("")) }

pub fn wordings_of(words: [(Role, Word)]) -> Wordings {
  slots = Role.all.map(role => {
    var phrases = List<Phrase>()
    for (owner, word) in words {
      if owner == role { phrases.push(alphabet.spell(word.text)) }
    }

    phrases
  })

  Wordings { slots }
}
