// Carves stones that give their owner one surname and a relative another, or that leave the
// family's to be understood, and checks who's shown.
import ./samples { finding_on, verdict_on }
import ./verdict { Verdict }

// Every stone here ends with this date, which is Ann Pemberton's.
const died = "DIED 9 JANUARY 1850"
const ann = "Ann,Pemberton,,1850-01-09,"

table Surname | text: Str {
  cole        | "Cole"
  fox         | "Fox"
  mckay       | "McKay"
  mackay      | "MacKay"
  thackeray   | "Thackeray"
  long        | "Featherstonehaugh"
}

fn Surname.is_like(self, other: Surname) -> Bool {
  @text.replace("Mac", "Mc") == other.text.replace("Mac", "Mc")
}

table Given | text: Str {
  ann       | "Ann"
  ann_maria | "Ann Maria"
  jane      | "Jane"
  jane_ann  | "Jane Ann"
}

table Relation | text: Str {
  daughter     | "DAUGHTER OF"
  eldest       | "THE ELDEST SISTER OF"
  niece        | "NIECE OF"
  in_law       | "MOTHER-IN-LAW OF"
  to           | "WIFE TO"
  worn         | "DAUGHTER O?"
}

data Person { given: Given, surname: Surname, is_contradicted: Bool, has_day: Bool }
type FewPeople = List<Person> where it.size <= 6

fn Person.row(self) -> Text {
  date = if @is_contradicted { "1872" } else if @has_day { "1850-01-09" } else { "1850" }
  "{@given.text},{@surname.text},,{date},"
}

test "whoever has only the relative's surname isn't confident, and doesn't hide the owner" (
  own: Surname,
  other: Surname,
  relation: Relation,
  others: FewPeople,
) {
  if own.is_like(other) { return }

  people = others + [Person { given: :ann, surname: other, is_contradicted: false, has_day: true }]
  text = "ANN {own.text} {relation.text} WILLIAM {other.text} {died}"
  finding = finding_on(text, [people.map(person => person.row()).join("\n")])
  shown = finding.candidates.map(candidate => candidate.index)
  scores = finding.candidates.map(candidate => candidate.alignment.score)
  expect scores.reversed().is_sorted() and Set.of(shown).size == shown.size
  expect (finding.verdict == :rivals) == (shown.size > 1)
  if finding.verdict == :confident { expect people[shown[0]].surname.is_like(own) }
  if not shown.has(others.size) { return }

  for index, person in people {
    if person.given is :ann | :ann_maria and person.surname.is_like(own) {
      expect person.is_contradicted or shown.has(index)
    }
  }
}

test "only entries with the stone's own name are shown beside one with a relative's surname" {
  rows = [
    "Ann,Featherstonehaugh", "Jane,Cole", "Jane Ann,Cole", "Anna,Cole", "Ann,Coles", "Ann,Fox",
  ].map(name => "{name},,1850,")
  finding = finding_on("ANN COLE {each(Relation.all).text} JOHN FEATHERSTONEHAUGH {died}", [
    rows.join("\n"),
    "Ann,Cole,,1850-02,",
  ])

  expect (finding.verdict, finding.candidates.size) == (:doubtful(:relative), 1)
}

test "ordinary wording, a kinship, a number or a worn word isn't taken for a surname" {
  words = each(
    "THE",
    "BELOVED",
    "DEARLY LOVED",
    "ELDEST",
    "YOUNGEST",
    "ONLY",
    "SECOND",
    "2ND",
    "THIRD",
    "DIED",
    "WHO WAS",
    "HIS",
    "AFFECTIONATE",
    "LATE",
    "INFANT",
    "STEP",
    "GREAT GRAND",
    "WIFE AND",
    "C?LE",
  )

  // The 2 of 2ND is still a number that the entry doesn't account for.
  expected = if words == "2ND" { Verdict.doubtful(:stray_number) } else { Verdict.confident }
  expect verdict_on("ANN {words} DAUGHTER OF JOHN PEMBERTON {died}", ann) == expected
}

test "a kinship that has weathered alike isn't taken for a surname" {
  expect verdict_on("ANN WIEE OF JOHN PEMBERTON {died}", ann)
    == verdict_on("ANN WIF? OF JOHN PEMBERTON {died}", ann)
}

test "a surname that's only after a second kinship is doubted, and no other" (
  first: Relation,
  second: Relation,
) {
  text = "ANN {first.text} JOHN <> AND {second.text} PETER PEMBERTON {died}"
  for name in ["COLE", "", "[9]", "PEMBERTONS"] {
    expect (text, name, verdict_on(text.replace("<>", name), ann))
      == (text, name, :doubtful(:relative))
  }

  // NIECE OF by itself doesn't pass a surname on.
  if first is :niece { return }
  for name in ["PEMBERTON", "PEMB[3]ON", "PFMBERTON"] {
    expect (text, name, verdict_on(text.replace("<>", name), ann)) == (text, name, :confident)
  }
}

test "a surname that the owner has too isn't doubted" {
  name = each("PEMBERTON", "PFMBFRTON", "PEMB[3]ON", "COLE PEMBERTON", "COLE-PEMBERTON")
  expect verdict_on("ANN {name} DAUGHTER OF JOHN PEMBERTON {died}", ann) == :confident
}

test "a relative who has the owner's given name isn't confident if a worn word may be a surname" {
  (word, verdict) = each(("C?LE", Verdict.doubtful(:relative)), ("ELDEST", Verdict.confident))
  expect verdict_on("ANN {word} DAUGHTER OF ANN PEMBERTON {died}", ann) == verdict
}

// The verdict on someone whose surname is the family's.
fn in_family(transcription: Str, row: Str = "Harriet,Smith,,1850-01-09,70") -> Verdict {
  finding = finding_on(transcription, [row], family_bits: 1)
  expect finding.candidates[0].understood_from == 1
  finding.verdict
}

test "an understood surname counts as read before a clear word that can't be another" {
  word = each("HIS HER THEIR THE BELOVED WHO BORN DIED AGED WIFE NIECE".words().list())
  expect in_family("{each("HARRIET", "HARR[3]")} {word} AND DIED JAN 1850") == :confident
}

expect in_family("HARRIET {each("1850", "9 JAN 1850", "9TH JAN 1850")}") == :confident

test "an understood surname doesn't count as read before an unlisted, worn or lost word" {
  rest = each(" JONES", " HERBERT", " HER[4]", " H?S WIFE", " (H)IS", " [2]", "[2] HIS", "[1]HIS")
  expect in_family("HARRIET{rest} DIED JAN 9 1850") == :doubtful(:name_unread)
  expect in_family("HARR[12] HIS WIFE DIED JAN 9 1850", "Harriet,Featherstonehaugh,,1850-01-09,")
    == :doubtful(:name_unread)
}

test "an understood surname doesn't count as read if WIFE OF goes on with anything but THE ABOVE" {
  relation = each(
    "WIFE OF ",
    "W?FE OF ",
    "WIFE O? ",
    "WIFE [2] ",
    "WIFE TO ",
    "DAU[5] OF ",
    "WIF[2]OF ",
    "WIFE OF[1]",
    "WIFE[1]O[2]",
  )

  text = "HARRIET THE {relation}<> DIED JAN 9 1850"
  expect in_family(text.replace("<>", "THE ABOVE")) == :confident
  other = each("PETER JONES", "THE AB?VE", "THE LATE PETER", "THE ABOVE AND WIDOW OF PETER")
  expect in_family(text.replace("<>", other)) == :doubtful(:name_unread)
}

test "the other doubts still hold for someone whose surname is understood" {
  expect in_family("HARRIAT HIS WIFE DIED JAN 9 1850") == :doubtful(:name_differs)
  expect in_family("HARRIET HIS WIFE DIED 1850 AGED 12") == :doubtful(:stray_number)
  expect in_family("ERECTED BY HARRIET HIS WIFE 1850") == :doubtful(:relative)
  expect in_family("HIS WIFE DIED JANUARY 9 1850 AGED 70") == :doubtful(:name_unread)
}

test "a word that spells an understood surname is a month" {
  expect in_family("MARCH 1850 ELIZABETH HIS WIFE", "Elizabeth,March,,1850-08-02,") == :contradicted
}
