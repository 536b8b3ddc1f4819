// Helpers that the tests share.
import ./align
import ./alphabet
import ./catalog { Catalog }
import ./dates
import ./doubts { Doubt }
import ./family_surnames { FamilySurnames, no_family }
import ./inscription { Mark }
import ./profile { Profile }
import ./register { Entry, Register }
import ./search { Searcher }
import ./verdict { Finding, Margin, Verdict }
import ./wordings { Phrase, Role, Wordings }

// Takes rows with the columns given, surname, born, died and age.
pub fn register_of(rows: [Str]) -> Register {
  register.parse("given,surname,born,died,age\n{rows.join("\n")}")
}

pub fn entry(row: Str) -> Entry { register_of([row]).entry(0) }

pub fn marks(transcription: Str) -> List<Mark> {
  inscription.transcripts("== test\n{transcription}")[0].parse().marks
}

pub fn finding(
  marks: [Mark],
  register: Register,
  margin: Margin = verdict.usual_margin,
  family: FamilySurnames = no_family,
) -> Finding {
  var searcher = Searcher.new()
  searcher.finding(Catalog.of(register), marks, family, margin, register.rows.size)
}

pub fn finding_on(
  transcription: Str,
  rows: [Str],
  margin: Margin = verdict.usual_margin,
  family_bits: u8 = 0,
) -> Finding {
  register = register_of(rows)
  finding(marks(transcription), register, margin, family_of(register, family_bits))
}

// The verdict if this is the register's only row.
pub fn verdict_on(transcription: Str, row: Str = "John,Pemberton,,1843,") -> Verdict {
  finding_on(transcription, [row]).verdict
}

// Why the register's first entry would be doubted, if it were the only candidate.
pub fn doubt_about_first(marks: [Mark], register: Register) -> Doubt? {
  first = register.entry(0)
  alignment = align.trace_best(Profile.of(marks), Wordings.of(first))
  doubts.find(marks, dates.find(marks), first, alignment, register)
}

// The register has a Paul too, so that PAUL is known for a given name.
pub fn doubt(transcription: Str, row: Str = "John,Smith,,1843-03-27,67") -> Doubt? {
  doubt_about_first(marks(transcription), register_of([row, "Paul,Fox,,1800,"]))
}

// Bit i says whether the register's surname i is the family's.
pub fn family_of(register: Register, bits: u8) -> FamilySurnames {
  var family = FamilySurnames {}
  for at in 0..min(register.surnames.size, 8) {
    if (bits >> at) & 1 == 1 { family.add(register, u32(at), 1) }
  }

  family
}

// Generated stones and wordings use few symbols, so that they often match. E and F look alike.
pub table Piece | text: Str {
  e             | "E"
  f             | "F"
  nine          | "9"
  word          | " EFZ "
  space         | " "
  either        | "(E/Z)"
  any_of_three  | "(F/Z/9)"
  one_lost      | "?"
  some_lost     | "[2]"
  any_lost      | "[...]"
}

pub table Word | text: Str {
  e            | "E"
  fe           | "FE"
  efz          | "EFZ"
  two          | "E 9"
  long         | "ZEFFE9E"
}

pub fn stone_of(pieces: [Piece]) -> List<Mark> { marks(pieces.map(piece => piece.text).join("")) }

pub type Clause = plain(Piece) | relation | in_law | opening

pub fn stone_with(clauses: [Clause]) -> List<Mark> {
  marks(
    clauses
      .map(clause => match clause {
        :plain(piece) => piece.text
        :relation => " SON OF "
        :in_law => " AUNT IN LAW OF "
        :opening => " HERE LIES "
      })
      .join("")
  )
}

pub fn wordings_of(words: [(Role, Word)]) -> Wordings {
  slots = Role.all.map(role => {
    var phrases = List<Phrase>()
    for (owner, word) in words {
      if owner == role { phrases.push(alphabet.spell(word.text)) }
    }

    phrases
  })

  Wordings { slots }
}

// Generated people have few names and dates, so that they're often rivals.
pub table Given | text: Str {
  john          | "John"
  joan          | "Joan"
  mary_ann      | "Mary Ann"
  initials      | "J B"
  many          | "Elizabeth Margaret Mary Charlotte"
  unrecorded    | ""
}

pub table Surname | text: Str {
  marsh           | "Marsh"
  march           | "March"
  fox             | "Fox"
  mckay           | "McKay"
  saint           | "Saint John"
  long            | "Featherstonehaugh-Cholmondeley"
}

pub table Day | text: Str {
  unknown     | ""
  only_month  | "-03"
  third       | "-03-03"
  late        | "-03-27"
  september   | "-09-22"
  december    | "-12-12"
}

pub data Person { given: Given, surname: Surname, born: Day?, died: Day, year: u8, age: u8? }

pub fn Person.death_year(self) -> Int { 1838 + @year % 12 }
pub fn Person.birth_year(self) -> Int { @death_year() - 1 - (@age else 70) % 80 }

pub fn register_with(people: [Person]) -> Register {
  rows = people.map(person => {
    born = if person.born is some(day) { "{person.birth_year()}{day.text}" } else { "" }
    died = "{person.death_year()}{person.died.text}"
    age = if person.age is some(years) { "{years % 80}" } else { "" }
    "{person.given.text},{person.surname.text},{born},{died},{age}"
  })

  register_of([rows.join("\n")])
}

pub table Opening | text: Str {
  nothing         | ""
  in_memory       | "IN MEMORY OF"
  sacred          | "SACRED TO THE MEMORY OF"
  other           | "OUR DEAR"
  wife            | "JOAN WIFE OF"
  son             | "J SON OF MARY ANN TO THE MEMORY OF"
}

// What may stand before the name of someone who isn't the owner.
pub table Title | text: Str {
  nothing       | ""
  late          | "THE LATE"
  mister        | "MR."
  captain       | "THE ABOVE NAMED\nCAPT."
  both          | "MARY AND"
  ampersand     | "MARY &"
  lost          | "[8]"
}

pub table Layout | text: Str {
  in_words       | "DIED <day> <month> <year> AGED <age> YEARS"
  with_of        | "WHO DEPARTED THIS LIFE <day>TH DAY OF <month> <year>"
  in_numbers     | "B <day>.3.<birth> D 3.<day>.<year>"
  with_birth     | "BORN <month> <birth> DIED <month> <day> <year>"
  only_years     | "<birth> <year>"
  only_birth     | "<day> <month> <birth> ?"
  in_numerals    | "MDCCCXLIII AET <age>"
  undated        | "MAY HE REST"
}

// What has become of a stretch of the stone.
pub table Wear | text: Str | width: Size {
  one_lost     | "?"       | 1
  few_lost     | "[3]"     | 3
  misjudged    | "[4]"     | 7
  many_lost    | "[14]"    | 14
  broken       | "[...]"   | 9
  doubtful     | "(3/O)"   | 1
  misread      | "8"       | 1
  missed       | ""        | 1
}

pub data Carving {
  opening: Opening,
  layout: Layout,
  day: u8,
  wear: List<(u8, Wear)>,
  omits_surname: Bool = false,
}

// A worn stone that may be this person's.
pub fn stone_for(person: Person, carving: Carving) -> List<Mark> {
  (day, month) = [(3, "MARCH"), (27, "MAR"), (22, "SEPTEMBER"), (12, "DECR")][carving.day % 4]
  dates = carving.layout.text
    .replace("<day>", "{day}")
    .replace("<month>", month)
    .replace("<year>", "{person.death_year()}")
    .replace("<birth>", "{person.birth_year()}")
    .replace("<age>", "{(person.age else 70) % 80}")
  surname = if carving.omits_surname { "" } else { person.surname.text }
  text = "{carving.opening.text} {person.given.text} {surname} {dates}"

  var worn = "", at: Size = 0
  while at < text.size {
    if carving.wear.first_where(spot => spot.0 % text.size == at) is some((_, wear)) {
      worn.add(wear.text)
      at += wear.width
    } else {
      // A missed digit can bring full stops together, and a transcription like that is refused.
      if text[at] == '.' and worn.ends_with(".") { worn.push(' ') }
      worn.push(text[at])
      at += 1
    }
  }

  marks(worn)
}

test "a stone can be transcribed when the digit between two full stops is missed" {
  person = Person { given: :john, surname: :march, born: none, died: :december, year: 0, age: none }
  carving = Carving { opening: :nothing, layout: :in_numbers, day: 0, wear: [(126, :missed)] }
  expect stone_for(person, carving) == marks(" John March B 3.3.1767 D 3. .1838")
}
