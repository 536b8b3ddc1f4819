// Says what a word on a stone could be.
import ./alphabet { Symbol }
import ./inscription { Mark }

// Whether this phrase was clearly read from this mark on, with no other letter joined to it.
pub fn has_clear_words_at(marks: [Mark], at: Size, phrase: Str) -> Bool {
  at + phrase.size <= marks.size
    and (every k in 0..phrase.size {
      marks[at + k].reading is :clear(symbol) and symbol == phrase[k]
    })
    and marks.get(at - 1)?.is_letter() != true
    and marks.get(at + phrase.size)?.is_letter() != true
}

// The same, where no gap touches it either.
pub fn has_whole_words_at(marks: [Mark], at: Size, phrase: Str) -> Bool {
  has_clear_words_at(marks, at, phrase)
    and marks.get(at - 1)?.is_gap() != true
    and marks.get(at + phrase.size)?.is_gap() != true
}

// Whether a word could have had these letters, if all that was read of it is right.
pub fn could_be(word: [Mark], letters: [u8]) -> Bool {
  fits(word, letters, (mark, letter) => mark.shows(letter))
}

// The same, if any of them may have weathered into a look-alike.
pub fn could_have_been(word: [Mark], letters: [u8]) -> Bool {
  fits(word, letters, (mark, letter) => mark.may_have_been(Symbol(letter)))
}

// The same, if at least half of what was read is right. Otherwise the O[4]LO[3] of OUR BELOVED
// would be CHILD.
pub fn resembles(word: [Mark], letters: Str) -> Bool {
  could_have_been(word, letters)
    and 2 * word.count(mark => letters.bytes.any(letter => mark.shows(letter)))
      >= word.count(mark => mark.is_letter())
}

// A gap may be any number of letters, whatever its width.
fn fits(word: [Mark], letters: [u8], may_be: fn(Mark, u8) -> Bool) -> Bool {
  mark = word.first() else return letters.is_empty()
  if mark.is_gap() and fits(word[1..], letters, may_be) { return true }

  letter = letters.first() else return false
  if mark.is_gap() { return fits(word, letters[1..], may_be) }
  may_be(mark, letter) and fits(word[1..], letters[1..], may_be)
}
