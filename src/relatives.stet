// Finds words such as WIFE OF, after which a name is a relative's and not the owner's.
import ./inscription { Mark, could_be }

// These may stand between a given name and its surname, as in MARY WIFE OF JOHN SMITH.
const close_kin =
  "WIFE HUSBAND WIDOW RELICT CONSORT SON DAUGHTER DAU CHILD MOTHER FATHER SISTER BROTHER"

const other_kin = "SPOUSE SONS DAUGHTERS DAUR CHILDREN GRANDSON GRANDDAUGHTER NIECE NEPHEW"

const kinships: List<Text> = "{close_kin} {other_kin}".words().map(word => "{word}")
const links: List<Text> = ["OF", "TO", "UNTO"]

const least_clear_letters = 3

// Gaps that touch are one mark, so no kinship has more than a gap on each side of each letter.
const most_marks = 2 * (kinships.max_by(word => word.size)?.size else 0) + 1

pub fn is_close_kin(word: Str) -> Bool { close_kin.words().has(word) }

// A gap may hide a space, so a word may begin or end at one.
pub fn has_relation(marks: [Mark]) -> Bool {
  for first in 0..marks.size {
    if first > 0 and marks[first - 1].is_letter() { continue }
    for end in first + 1..min(marks.size, first + most_marks + 1) {
      if marks[end - 1].is_space() { break }
      if begins_with_link(marks[end..]) and is_kinship(marks[first..end]) { return true }
    }
  }

  false
}

fn is_kinship(word: [Mark]) -> Bool {
  word.count(mark => not mark.is_worn()) >= least_clear_letters
    and kinships.any(kinship => could_be(word, kinship))
}

fn begins_with_link(marks: [Mark]) -> Bool {
  if marks[0].is_letter() { return false }

  rest = if marks[0].is_space() { marks[1..] } else { marks }
  word = rest[..rest.find_where(mark => mark.is_space()) else rest.size]
  links.any(link => could_be(word, link))
}
