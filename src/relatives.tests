// Carves stones that name a relative, and checks that the relative is never a confident match. The
// words here are kept apart from the program's own lists, so that a gap in those shows.
import ./samples { Title, finding_on, verdict_on }
import ./verdict { Verdict }

const kin_words = """
  WIFE HUSBAND WIDOW RELICT CONSORT SPOUSE SON SONS DAUGHTER DAUGHTERS DAUR DAU CHILD CHILDREN
  MOTHER FATHER SISTER BROTHER GRANDSON GRANDDAUGHTER NIECE NEPHEW {kin_like_mother}
  """

const kin_like_mother =
  "GRANDMOTHER GRANDFATHER GRANDCHILD AUNT UNCLE COUSIN INFANT HEIR HEIRESS DAUGHR"

const weathered = "CG DO EF FE GC HN IL LE MN NH OC PR RB S5 TI UV WV"

const couple = ["John,Pemberton,,1851,", "Ann,Pemberton,,1850,"]

table Owner | text: Str {
  named     | "ANN"
  lost      | "[4]"
  opened    | "IN MEMORY OF ANN THE BELOVED"
}

table Link | text: Str {
  of       | "OF"
  to       | "TO"
  unto     | "UNTO"
}

table Form    | text: Str {
  plain       | "<>"
  step        | "STEP<>"
  step_apart  | "STEP-<>"
  in_law      | "<>-IN-LAW"
  inlaw       | "<> INLAW"
  one_word    | "<>INLAW"
  step_in_law | "STEP<> IN\nLAW"
}

fn Form.of(self, kin: u8) -> Text {
  words = kin_words.words().list()
  @text.replace("<>", words[kin % words.size])
}

fn about_relatives(text: Str) -> Text {
  marks = samples.marks(text)
  var found = ""
  for at, is_about in marks_about_relatives(marks) {
    if is_about { found.add(outline(marks[at..=at])) }
  }

  found
}

test "whoever is named after WIFE OF or the like is doubted, even if it has lost a letter" (
  owner: Owner,
  kin: u8,
  link: Link,
  title: Title,
  lost: u8?,
) {
  words = kin_words.words().list()
  kinship = words[kin % words.size]
  var relation = "{kinship} {link.text}"

  // Two letters are too few to tell a word by.
  if lost.map(at => at % relation.size) is some(at) and (at >= kinship.size or kinship.size > 3) {
    relation = "{relation[..at]}?{relation[at + 1..]}"
  }

  // After a clear one, his given name isn't matched at all, and a surname alone earns too little.
  expected = Verdict.doubtful(if relation == "{kinship} OF" { :little_read } else { :relative })
  expect verdict_on("{owner.text} {relation} {title.text} JOHN PEMBERTON") == expected
}

test "a rarer kinship, or any with STEP or IN-LAW, is read as MOTHER OF is" (
  kin: u8,
  form: Form,
  family_bits: u8,
) {
  kinship = form.of(kin)
  if form == :plain and not kin_like_mother.words().has(kinship) { return }

  for text in ["ANN <> OF JOHN PEMBERTON", "ANN FOX <> OF JOHN PEMBERTON", "ANN <> OF THE ABOVE"] {
    [found, expected] = [kinship[..], "MOTHER"].map(words => {
      finding =
        finding_on("{text.replace("<>", words)} DIED 185?", couple, family_bits: family_bits)
      (finding.verdict, finding.candidates.map(shown => (shown.index, shown.alignment.score)))
    }) else panic("there are two")

    expect (text, kinship, found) == (text, kinship, expected)
  }
}

// A kinship that doesn't lead on to a relative may be about someone else.
expect finding_on(
  "ANN FOX AND HER {each("INFANT", "COUSIN", "STEPSON")} PEMBERTON DIED 185?",
  couple,
).verdict == :doubtful(:name_differs)

test "whoever is named after a clear kinship and OF isn't confident, whatever is left before it" (
  kin: u8,
  form: Form,
  title: Title,
) {
  for owner in ["", "SARAH", "[5]", "[...]", "J", "J[4]", "HERE LIES J."] {
    for name in ["JOHN PEMBERTON", "JNO PEMBERTON"] {
      text = "{owner} {form.of(kin)} OF {title.text} {name} 1843"
      expect (text, verdict_on(text)) != (text, :confident)
    }
  }
}

expect verdict_on("{each("JOHN", "JNO", "J?HN")} SON OF JOHN PEMBERTON 1843") == :confident
expect verdict_on("J SON OF PETER PEMBERTON 1843") == :confident

test "a relative is doubted if any letter of the kinship or of its OF has weathered alike" (
  kin: u8,
  form: Form,
  title: Title,
) {
  relation = "{form.of(kin)} OF"
  for at in 0..relation.size {
    pair = weathered.words().first_where(pair => pair[0] == relation[at]) else continue
    text = "SARAH {relation[..at]}{pair[1..]}{relation[at + 1..]} {title.text} JOHN PEMBERTON"

    // The kinship of STEP-SON OF is still clear if only the STEP has weathered.
    is_clear = form == :step_apart and at < "STEP".size
    expected = Verdict.doubtful(if is_clear { :little_read } else { :relative })
    expect (text, verdict_on(text)) == (text, expected)
  }
}

test "a relative is doubted if a gap beside OF takes a space, and leaves 3 letters of the kinship" (
  kin: u8,
  form: Form,
  title: Title,
  lost: u8,
  is_unmeasured: Bool,
) {
  kinship = form.of(kin)
  kept = max(kinship.size - lost % 10, (kinship.find('-') else 0) * Int(form == :step_apart) + 4)
  head = kinship.first_bytes(kept)
  gap = if is_unmeasured { "[...]" } else { "[{kinship.size - head.size + 1}]" }
  for relation in ["{head}{gap}OF ", "{head}{gap}F ", "{head}{gap}OF[1]", "{kinship} O[2]"] {
    text = "SARAH {relation}{title.text.trim()} JOHN PEMBERTON".replace("] JOHN", "]JOHN")
    expect (text, verdict_on(text)) == (text, Verdict.doubtful(:relative))
  }
}

expect verdict_on("SARAH {each("WIF[2]OE", "[4] IN LAW OF", "S?N-IN-LAW OF")} JOHN PEMBERTON")
  == :doubtful(:relative)

expect verdict_on("SARAH MOTHER IN [3] OF JOHN PEMBERTON") == :doubtful(:relative)
expect verdict_on("O[4]LO[3] JOHN PEMBERTON") == :confident
expect verdict_on("ERECTED BY HIS MOTHER IN [6] OF JOHN PEMBERTON") == :confident

test "what follows a kinship isn't taken for an OF just because some of it looks alike" {
  rest = each("D[3] JAN 1850", "10 JAN 1850", "[2]E[1] JAN 1850")
  rows = ["Harriet,Pemberton,,1850-01-10,"]
  expect finding_on("HARRIET HIS WIFE {rest}", rows, family_bits: 1).verdict == :confident
}

test "what's about a relative runs from a clear kinship and OF to the next clear opening" {
  kinship = each(kin_words.words().list())
  expect about_relatives("ANN, {kinship}\nOF JOHN [4] 1843") == "{kinship} OF JOHN ? 1843"
  for opening in ["IN MEMORY OF", "SACRED TO THE MEMORY OF", "TO THE MEMORY OF", "HERE LIES[1]"] {
    expect about_relatives("{kinship} OF JOHN {opening} ANN") == "{kinship} OF JOHN"
    expect about_relatives("{kinship} OF J[3]{opening} ANN SON OF") == "{kinship} OF J?SON OF"
  }
}

test "a worn opening doesn't end what's about a relative" {
  text = "SON OF JOHN {each("IN MEM?RY OF", "HERE LIE", "WHERE LIES", "MEMORY OF")} ANN"
  expect about_relatives(text) == text
}

test "a kinship or an OF that's worn, or may be in another word, doesn't begin a relative's text" {
  words = each("W?FE OF", "WIFE O(F)", "[4]SON OF", "JOHNSON OF", "SON OF[2]", "SON OFT", "WIFE TO")
  expect about_relatives("ANN {words} JOHN").is_empty()
}

test "after a clear WIFE OF, no given name is matched or restored, but a surname is" {
  name = each("JOHN", "J", "[4]", "[...]", "THE LATE JOHN")
  text = "IN MEMORY OF ANN WIFE OF {name} PEMBERTON DIED 1843"
  finding = finding_on(text, ["John,Pemberton,,1843,"])
  steps = finding.candidates[0].alignment.by_mark()["IN MEMORY OF ANN ".size..]
  expect not steps.any(own => own.any(step => step.role() == :given))
  expect steps.any(own => own.has(:paired(:surname, 'P')))
  expect finding.verdict is :doubtful(_)
}

test "a kinship that doesn't lead up to the name raises no doubt" {
  kinship = each(kin_words.words().list())
  for text in [
    "IN MEMORY OF OUR DEAR {kinship} JOHN PEMBERTON",
    "JOHN PEMBERTON {kinship} OF MARY",
    "ERECTED BY THE {kinship} OF MR FOX IN MEMORY OF JOHN PEMBERTON",
  ] {
    expect verdict_on(text) == :confident
  }
}
