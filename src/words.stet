// Says where a word on a stone begins and ends, and what it could be.
import ./alphabet { Symbol }
import ./inscription { Mark, Stretch }
import ./wordings

// A worn word needs this many to be told from others.
const least_clear_letters = 3

// What ends a word. A space always does.
pub type Cut =
  | at_space  // Nothing else does, so 9TH and C?LE are words.
  | at_digit  // So does a digit, even if it's doubtful which, as around the month in 14?PRIL1843.
  | at_gap    // So does a gap, and whatever may be a digit, as before the unit in 1[1]MONTHS.

pub fn Cut.ends_word(self, mark: Mark) -> Bool {
  mark.is_space() or match self {
    :at_space => false
    :at_digit => mark.is_digit()
    :at_gap => mark.is_gap() or mark.may_be_digit()
  }
}

pub inline fn find_words(marks: [Mark], cut: Cut) -> List<Stretch> {
  var found = List<Stretch>(), first: Size = 0
  while first < marks.size {
    end = first + first_word(marks[first..], cut).size
    if end > first { found.push(Stretch { first, end }) }
    first = end + 1
  }

  found
}

// This is empty unless the marks begin with a word.
pub inline fn first_word(marks: [Mark], cut: Cut) -> [Mark] {
  marks[..marks.find_where(mark => cut.ends_word(mark)) else marks.size]
}

// A gap may hide a space, so there's no one way to cut out a worn word. This gives each place where
// one that begins at `first` could end, if it has enough clear letters and was at most `longest`
// letters long. It's for the caller to say whether what follows leaves room for a space.
pub fn possible_ends(marks: [Mark], first: Size, longest: Size) -> List<Size> {
  var ends = List<Size>()
  if follows_letter(marks, first) { return ends }

  var clear_count = 0
  for at, mark in marks[first..].first_items(most_marks(longest)) {
    if Cut.at_space.ends_word(mark) { break }
    if not mark.is_worn() { clear_count += 1 }
    if clear_count >= least_clear_letters { ends.push(first + at + 1) }
  }

  ends
}

// Gaps that touch are one mark, so a word has at most a gap on each side of each letter.
pub fn most_marks(letter_count: Size) -> Size { 2 * letter_count + 1 }

pub fn has_enough_letters(word: [Mark]) -> Bool {
  word.count(mark => not mark.is_worn()) >= least_clear_letters
}

// A word can begin after a space or a gap, but not straight after a letter.
pub fn follows_letter(marks: [Mark], at: Size) -> Bool { marks.get(at - 1)?.is_letter() == true }

// Steps over the space at this mark, if it is one.
pub fn past_space(marks: [Mark], at: Size) -> Size { at + Int(marks.get(at)?.is_space() == true) }

// Whether this phrase was clearly read from this mark on, with no other letter joined to it.
pub fn has_clear_words_at(marks: [Mark], at: Size, phrase: Str) -> Bool {
  at + phrase.size <= marks.size
    and (every k in 0..phrase.size {
      marks[at + k].reading is :clear(symbol) and symbol == phrase[k]
    })
    and not follows_letter(marks, at)
    and marks.get(at + phrase.size)?.is_letter() != true
}

// The same, where no gap touches it either.
pub fn has_whole_words_at(marks: [Mark], at: Size, phrase: Str) -> Bool {
  has_clear_words_at(marks, at, phrase)
    and marks.get(at - 1)?.is_gap() != true
    and marks.get(at + phrase.size)?.is_gap() != true
}

pub fn begins_opening(marks: [Mark], at: Size) -> Bool {
  wordings.openings.any(opening => has_clear_words_at(marks, at, opening))
}

// Whether a word could have had these letters, if all that was read of it is right.
pub fn could_be(word: [Mark], letters: [u8]) -> Bool {
  fits(word, letters, (mark, letter) => mark.shows(letter))
}

// The same, if any of them may have weathered into a look-alike.
pub fn could_have_been(word: [Mark], letters: [u8]) -> Bool {
  fits(word, letters, (mark, letter) => mark.may_have_been(Symbol(letter)))
}

// The same, if at least half of what was read is right. Otherwise the O[4]LO[3] of OUR BELOVED
// would be CHILD.
pub fn resembles(word: [Mark], letters: Str) -> Bool {
  could_have_been(word, letters)
    and 2 * word.count(mark => letters.bytes.any(letter => mark.shows(letter)))
      >= word.count(mark => mark.is_letter())
}

// A gap may be any number of letters, whatever its width.
fn fits(word: [Mark], letters: [u8], may_be: fn(Mark, u8) -> Bool) -> Bool {
  for at, mark in word {
    if mark.is_gap() {
      return any next in at..=letters.size { fits(word[at + 1..], letters[next..], may_be) }
    }

    if at == letters.size or not may_be(mark, letters[at]) { return false }
  }

  word.size == letters.size
}
