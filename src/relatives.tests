// Carves stones that name a relative, and checks that the relative is never a confident match. The
// words here are kept apart from the program's own lists, so that a gap in those shows.
import ./samples
import ./verdict { Verdict }

const kin_words = """
  WIFE HUSBAND WIDOW RELICT CONSORT SPOUSE SON SONS DAUGHTER DAUGHTERS DAUR DAU CHILD CHILDREN
  MOTHER FATHER SISTER BROTHER GRANDSON GRANDDAUGHTER NIECE NEPHEW
  """

table Owner | text: Str {
  named     | "ANN"
  lost      | "[4]"
  opened    | "IN MEMORY OF ANN THE BELOVED"
}

table Link | text: Str {
  of       | "OF"
  to       | "TO"
  unto     | "UNTO"
}

table Title | text: Str {
  nothing   | ""
  late      | "THE LATE"
  mister    | "MR."
  captain   | "THE ABOVE NAMED\nCAPT."
  both      | "MARY AND"
  ampersand | "MARY &"
  lost      | "[8]"
}

fn verdict_on(text: Str) -> Verdict {
  samples.finding(samples.marks(text), samples.register_of(["John,Pemberton,,1843,"])).verdict
}

test "whoever is named after WIFE OF or the like is doubted, even if it has lost a letter" (
  owner: Owner,
  kin: u8,
  link: Link,
  title: Title,
  lost: u8?,
) {
  words = kin_words.words().list()
  kinship = words[kin % words.size]
  var relation = "{kinship} {link.text}"

  // Two letters are too few to tell a word by.
  if lost.map(at => at % relation.size) is some(at) and (at >= kinship.size or kinship.size > 3) {
    relation = "{relation[..at]}?{relation[at + 1..]}"
  }

  expect verdict_on("{owner.text} {relation} {title.text} JOHN PEMBERTON") == :doubtful(:relative)
}

test "a kinship that doesn't lead up to the name raises no doubt" {
  kinship = each(kin_words.words().list())
  for text in [
    "IN MEMORY OF OUR DEAR {kinship} JOHN PEMBERTON",
    "JOHN PEMBERTON {kinship} OF MARY",
    "ERECTED BY THE {kinship} OF MR FOX IN MEMORY OF JOHN PEMBERTON",
  ] {
    expect verdict_on(text) == :confident
  }
}
