// Helpers that the tests share.
import ./alphabet
import ./inscription { Mark }
import ./register { Entry, Register }
import ./wordings { Phrase, Role, Wordings }

// Takes rows with the columns given, surname, born, died and age.
pub fn register_of(rows: [Str]) -> Register {
  register.parse("given,surname,born,died,age\n{rows.join("\n")}")
}

pub fn entry(row: Str) -> Entry { register_of([row]).entry(0) }

pub fn marks(transcription: Str) -> List<Mark> {
  inscription.transcripts("== test\n{transcription}")[0].parse().marks
}

// Generated stones and wordings use few symbols, so that they often match. E and F look alike.
pub table Piece | text: Str {
  e             | "E"
  f             | "F"
  nine          | "9"
  word          | " EFZ "
  space         | " "
  either        | "(E/Z)"
  one_lost      | "?"
  some_lost     | "[2]"
  any_lost      | "[...]"
}

pub table Word | text: Str {
  e            | "E"
  fe           | "FE"
  efz          | "EFZ"
  two          | "E 9"
  long         | "ZEFFE9E"
}

pub fn stone_of(pieces: [Piece]) -> List<Mark> { marks(pieces.map(piece => piece.text).join("")) }

pub fn wordings_of(words: [(Role, Word)]) -> Wordings {
  slots = Role.all.map(role => {
    var phrases = List<Phrase>()
    for (owner, word) in words {
      if owner == role { phrases.push(alphabet.spell(word.text)) }
    }

    phrases
  })

  Wordings { slots }
}

// Generated people have few names and dates, so that they're often rivals.
pub table Given | text: Str {
  john          | "John"
  joan          | "Joan"
  mary_ann      | "Mary Ann"
  initials      | "J B"
  many          | "Elizabeth Margaret Mary Charlotte"
  unrecorded    | ""
}

pub table Surname | text: Str {
  marsh           | "Marsh"
  march           | "March"
  fox             | "Fox"
  mckay           | "McKay"
  saint           | "Saint John"
  long            | "Featherstonehaugh-Cholmondeley"
}

pub table Day | text: Str {
  unknown     | ""
  only_month  | "-03"
  third       | "-03-03"
  late        | "-03-27"
  september   | "-09-22"
  december    | "-12-12"
}

pub data Person { given: Given, surname: Surname, born: Day?, died: Day, year: u8, age: u8? }

pub fn Person.death_year(self) -> Int { 1838 + @year % 12 }
pub fn Person.birth_year(self) -> Int { @death_year() - 1 - (@age else 70) % 80 }

pub fn register_with(people: [Person]) -> Register {
  rows = people.map(person => {
    born = if person.born is some(day) { "{person.birth_year()}{day.text}" } else { "" }
    died = "{person.death_year()}{person.died.text}"
    age = if person.age is some(years) { "{years % 80}" } else { "" }
    "{person.given.text},{person.surname.text},{born},{died},{age}"
  })

  register_of([rows.join("\n")])
}
