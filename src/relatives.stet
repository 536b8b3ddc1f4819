// Finds words such as WIFE OF, after which a name isn't the owner's.
import ./alphabet { Symbol }
import ./inscription { Mark, outline }
import ./wordings
import ./words {
  begins_opening, could_be, could_have_been, first_word, has_clear_words_at, has_whole_words_at,
  most_marks, past_space, possible_ends, resembles,
}

// The kinships come in three kinds, by whether they let the surname after them be the owner's.
// These always do, as in ANN HIS SISTER MARSH and ANN SISTER OF PETER MARSH.
const always_share_surname =
  "WIFE HUSBAND WIDOW RELICT CONSORT SON DAUGHTER DAU CHILD MOTHER FATHER SISTER BROTHER"

// These only do with an OF or the like, as in ANN COUSIN OF PETER MARSH. So does any kinship that
// has STEP or IN-LAW.
const share_surname_if_linked =
  "GRANDMOTHER GRANDFATHER GRANDCHILD AUNT UNCLE COUSIN INFANT HEIR HEIRESS DAUGHR"

// These never do, so ANN NIECE OF PETER MARSH isn't a confident Ann Marsh.
const never_share_surname =
  "SPOUSE SONS DAUGHTERS DAUR CHILDREN GRANDSON GRANDDAUGHTER NIECE NEPHEW"

const kinships: List<Text> =
  "{always_share_surname} {share_surname_if_linked} {never_share_surname}".words()
    .list()
    .flat_map(word => ["{word}", "STEP{word}"])

const longest_kinship = kinships.max_by(word => word.size)?.size else 0

const in_law: List<Text> = [" IN LAW", " INLAW", "INLAW"]
const kin_links = "OF TO UNTO"

// STEP by itself is the start of one, as in STEP-SON.
pub fn is_kinship(word: Str) -> Bool {
  word == "STEP" or kinships.any(kinship => kinship == word.trim_suffix("INLAW"))
}

// Whether these marks, between a given name and a surname, have a kinship that lets the two belong
// together.
pub fn may_share_surname(marks: [Mark]) -> Bool {
  text = outline(marks)
  text.words().any(word => always_share_surname.words().has(word))
    or (has_relation(marks) and text.words().any(word => {
      word is "LAW" | "INLAW" or (is_kinship(word) and not never_share_surname.words().has(word))
    }))
}

// Whether each mark is about a relative. Those are the marks from a clear, whole WIFE OF or the
// like to the last word before the next clear opening.
pub fn marks_about_relatives(marks: [Mark]) -> List<Bool> {
  var is_about = false
  List.filled_by(marks.size, at => {
    if is_about {
      is_about = not begins_opening(marks, past_space(marks, at))
    } else if at == 0 or marks[at - 1].is_space() {
      is_about = begins_clear_relation(marks[at..])
    }

    is_about
  })
}

fn begins_clear_relation(marks: [Mark]) -> Bool {
  word = first_word(marks, :at_space)
  ["OF", "IN LAW OF", "INLAW OF"].any(link => has_whole_words_at(marks, word.size + 1, link))
    and outline(word) != "STEP"
    and is_kinship(outline(word))
}

// Whether this first given name, in any of its forms, is clear after a clear WIFE OF or the like.
pub fn has_namesake(marks: [Mark], given: [Symbol]) -> Bool {
  names = wordings.given_forms(given).flat_map(set => set.heads)
  any at, is_about in marks_about_relatives(marks) {
    is_about and names.any(name => has_clear_words_at(marks, at, name))
  }
}

// Where each WIFE OF or the like begins, worn or clear.
pub fn relation_starts(marks: [Mark]) -> List<Size> {
  var starts = List<Size>(), at: Size = 0
  while at < marks.size {
    end = relation_ends(marks, at).max()
    if end is not none { starts.push(at) }
    at = end else at + 1
  }

  starts
}

pub fn has_relation(marks: [Mark]) -> Bool { not relation_starts(marks).is_empty() }

pub fn begins_with_relation(marks: [Mark]) -> Bool { not relation_ends(marks, 0).is_empty() }

pub fn ends_with_relation(marks: [Mark]) -> Bool {
  any first in 0..marks.size { relation_ends(marks, first).has(marks.size) }
}

// Whether each one goes on with a clear THE ABOVE. One way of reading it is enough, since the gap
// in DAU[5] OF THE ABOVE could be an OF too.
pub fn relates_only_to_the_above(marks: [Mark]) -> Bool {
  every first in 0..marks.size {
    ends = relation_ends(marks, first)
    ends.is_empty() or ends.any(at => has_clear_words_at(marks, past_space(marks, at), "THE ABOVE"))
  }
}

// Where WIFE OF or the like may end, if it begins at this mark. A gap may hide a space, so it may
// begin or end at one. A clear IN LAW is a kinship, however little is left before it.
fn relation_ends(marks: [Mark], first: Size) -> List<Size> {
  if has_clear_words_at(marks, first, "IN LAW") { return link_ends(marks, first + "IN LAW".size) }

  var ends = List<Size>()
  for end in possible_ends(marks, first, longest_kinship) {
    found = link_ends(marks, end) + in_law_ends(marks, end).flat_map(at => link_ends(marks, at))
    if not found.is_empty() and kinships.any(kinship => resembles(marks[first..end], kinship)) {
      ends.extend(found)
    }
  }

  ends
}

// Where IN LAW may end, after a kinship that ends here. A gap may hold some of both.
fn in_law_ends(marks: [Mark], end: Size) -> List<Size> {
  first = end - Int(marks[end - 1].is_gap())
  rest = marks[first..].first_items(most_marks(" IN LAW".size))
  var ends = List<Size>()
  for at in 0..rest.size {
    if not " INLAW".bytes.any(letter => could_have_been(rest[at..=at], [letter])) { break }
    if first + at >= end and in_law.any(letters => could_have_been(rest[..=at], letters)) {
      ends.push(first + at + 1)
    }
  }

  ends
}

// Where a link may end, after a kinship that ends here. If any of an OF is left, a gap may also
// join it to the word on either side, as in WIF[2]OF[1]JOHN.
fn link_ends(marks: [Mark], end: Size) -> List<Size> {
  var ends = List<Size>()
  next = marks.get(end) else return ends
  if next.is_letter() and not marks[end - 1].is_gap() { return ends }

  first = if next.is_letter() { end - 1 } else { past_space(marks, end) }
  word = first_word(marks[first..], :at_space)
  if not next.is_letter() and kin_links.words().any(link => could_be_link(word, link)) {
    ends.push(first + word.size)
  }

  for at, mark in word.first_items(most_marks("OF".size)) {
    link = word[..=at]
    may_end = mark.is_gap() or link.size == word.size
    if may_end and link.any(own => own.is_letter()) and could_be_link(link, "OF") {
      ends.push(first + link.size)
    }
  }

  ends
}

// A link is so short that it needs all of its letters, if one only looks alike. Otherwise the D[3]
// of DIED would be OF.
fn could_be_link(word: [Mark], link: Str) -> Bool {
  could_be(word, link)
    or (word.count(mark => mark.is_letter()) == link.size and resembles(word, link))
}
