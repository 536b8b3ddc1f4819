// Carves stones that give their owner one surname and a relative another, and checks who's shown.
import ./samples { finding_on, verdict_on }
import ./verdict { Verdict }

// Every stone here ends with this date, which is Ann Pemberton's.
const died = "DIED 9 JANUARY 1850"
const ann = "Ann,Pemberton,,1850-01-09,"

table Surname | text: Str {
  cole        | "Cole"
  fox         | "Fox"
  mckay       | "McKay"
  mackay      | "MacKay"
  thackeray   | "Thackeray"
  long        | "Featherstonehaugh"
}

fn Surname.is_like(self, other: Surname) -> Bool {
  @text.replace("Mac", "Mc") == other.text.replace("Mac", "Mc")
}

table Given | text: Str {
  ann       | "Ann"
  ann_maria | "Ann Maria"
  jane      | "Jane"
  jane_ann  | "Jane Ann"
}

table Relation | text: Str {
  daughter     | "DAUGHTER OF"
  eldest       | "THE ELDEST SISTER OF"
  niece        | "NIECE OF"
  in_law       | "MOTHER-IN-LAW OF"
  to           | "WIFE TO"
  worn         | "DAUGHTER O?"
}

data Person { given: Given, surname: Surname, is_contradicted: Bool, has_day: Bool }
type FewPeople = List<Person> where it.size <= 6

fn Person.row(self) -> Text {
  date = if @is_contradicted { "1872" } else if @has_day { "1850-01-09" } else { "1850" }
  "{@given.text},{@surname.text},,{date},"
}

test "whoever has only the relative's surname isn't confident, and doesn't hide the owner" (
  own: Surname,
  other: Surname,
  relation: Relation,
  others: FewPeople,
) {
  if own.is_like(other) { return }

  people = others + [Person { given: :ann, surname: other, is_contradicted: false, has_day: true }]
  text = "ANN {own.text} {relation.text} WILLIAM {other.text} {died}"
  finding = finding_on(text, [people.map(person => person.row()).join("\n")])
  shown = finding.candidates.map(candidate => candidate.index)
  scores = finding.candidates.map(candidate => candidate.alignment.score)
  expect scores.reversed().is_sorted() and Set.of(shown).size == shown.size
  expect (finding.verdict == :rivals) == (shown.size > 1)
  if finding.verdict == :confident { expect people[shown[0]].surname.is_like(own) }
  if not shown.has(others.size) { return }

  for index, person in people {
    if person.given is :ann | :ann_maria and person.surname.is_like(own) {
      expect person.is_contradicted or shown.has(index)
    }
  }
}

test "nobody else is shown beside them" {
  rows = [
    "Ann,Featherstonehaugh", "Jane,Cole", "Jane Ann,Cole", "Anna,Cole", "Ann,Coles", "Ann,Fox",
  ].map(name => "{name},,1850,")
  finding = finding_on("ANN COLE {each(Relation.all).text} JOHN FEATHERSTONEHAUGH {died}", [
    rows.join("\n"),
    "Ann,Cole,,1850-02,",
  ])

  expect (finding.verdict, finding.candidates.size) == (:doubtful(:relative), 1)
}

test "ordinary wording, a kinship, a number or a worn word isn't taken for a surname" {
  words = each(
    "THE",
    "BELOVED",
    "DEARLY LOVED",
    "ELDEST",
    "YOUNGEST",
    "ONLY",
    "SECOND",
    "2ND",
    "THIRD",
    "DIED",
    "WHO WAS",
    "HIS",
    "AFFECTIONATE",
    "LATE",
    "INFANT",
    "STEP",
    "GREAT GRAND",
    "WIFE AND",
    "C?LE",
  )

  // The 2 of 2ND is still a number that the entry doesn't account for.
  expected = if words == "2ND" { Verdict.doubtful(:stray_number) } else { Verdict.confident }
  expect verdict_on("ANN {words} DAUGHTER OF JOHN PEMBERTON {died}", ann) == expected
}

test "nor is a kinship that has weathered alike" {
  expect verdict_on("ANN WIEE OF JOHN PEMBERTON {died}", ann)
    == verdict_on("ANN WIF? OF JOHN PEMBERTON {died}", ann)
}

test "a surname that's only after a second kinship is doubted, and no other" (
  first: Relation,
  second: Relation,
) {
  text = "ANN {first.text} JOHN <> AND {second.text} PETER PEMBERTON {died}"
  for name in ["COLE", "", "[9]", "PEMBERTONS"] {
    expect (text, name, verdict_on(text.replace("<>", name), ann))
      == (text, name, :doubtful(:relative))
  }

  // NIECE OF by itself doesn't pass a surname on.
  if first is :niece { return }
  for name in ["PEMBERTON", "PEMB[3]ON", "PFMBERTON"] {
    expect (text, name, verdict_on(text.replace("<>", name), ann)) == (text, name, :confident)
  }
}

test "a surname that the owner has too isn't doubted" {
  name = each("PEMBERTON", "PFMBFRTON", "PEMB[3]ON", "COLE PEMBERTON", "COLE-PEMBERTON")
  expect verdict_on("ANN {name} DAUGHTER OF JOHN PEMBERTON {died}", ann) == :confident
}

test "a relative who has the owner's given name isn't confident if a worn word may be a surname" {
  (word, verdict) = each(("C?LE", Verdict.doubtful(:relative)), ("ELDEST", Verdict.confident))
  expect verdict_on("ANN {word} DAUGHTER OF ANN PEMBERTON {died}", ann) == verdict
}
