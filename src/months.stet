// The words that are read as months. Wordings only use the usual ones, in abbreviations.stet.
import ./abbreviations
import ./alphabet { Symbol }
import ./inscription { Mark }
import ./words { could_be }

// Every spelling, with its month's number.
const spellings: Map<Text, Int> = all_spellings()

const by_month: List<List<Text>> =
  List.filled_by(12, index => spellings.keys().filter(word => spellings[word] == index + 1))

const full_names: List<Text> = abbreviations.month_spellings.map(usual => "{usual.cut(' ').0}")

fn all_spellings() -> Map<Text, Int> {
  var months = Map<Text, Int>()
  for index, usual in abbreviations.month_spellings {
    for word in usual.words() { months[word] = index + 1 }
    for word in shortenings(usual.cut(' ').0) { months[word] = index + 1 }
  }

  months
}

// The name's first three letters, and then any of its others, in order.
fn shortenings(full: Str) -> List<Text> {
  var words: List<Text> = [full[..3]]
  for letter in full[3..].chars { words += words.map(word => "{word}{letter}") }
  words
}

// Every spelling has at least three letters, and nothing else.
pub fn read(word: Str) -> Int? {
  if word.size < 3 or word[0].is_digit() { none } else { spellings.get(word) }
}

pub fn is_usual(word: Str) -> Bool {
  abbreviations.month_spellings.any(usual => usual.words().has(word))
}

pub fn name(month: Int) -> List<Symbol> { alphabet.symbols_of(full_names[month - 1]) }

// The months that a worn word could be.
pub fn that_fit(word: [Mark]) -> List<Int> {
  var found = List<Int>()
  for month in 1..=12 {
    // Few months have all of a word's letters, and the others needn't be tried.
    if word.all(
      mark => mark.is_gap() or full_names[month - 1].bytes.any(letter => mark.shows(letter))
    ) and by_month[month - 1].any(spelling => could_be(word, spelling)) {
      found.push(month)
    }
  }

  found
}

expect shortenings("MARCH") == ["MAR", "MARC", "MARH", "MARCH"]
expect read(each("APRIL", "APRL", "APL")) == 4
expect read(each("MARY", "JANE", "DECD", "JANYR", "JUNEE", "JNY", "JU", "")) is none
