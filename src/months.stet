// The words that are read as months. Wordings only use the usual ones, in abbreviations.stet.
import ./abbreviations

// Every spelling, with its month's number.
pub const spellings: Map<Text, Int> = all_spellings()

fn all_spellings() -> Map<Text, Int> {
  var months = Map<Text, Int>()
  for index, usual in abbreviations.month_spellings {
    for word in usual.words() { months[word] = index + 1 }
    for word in shortenings(usual.cut(' ').0) { months[word] = index + 1 }
  }

  months
}

// The name's first three letters, and then any of its others, in order.
fn shortenings(name: Str) -> List<Text> {
  var words: List<Text> = [name[..3]]
  for letter in name[3..].chars { words += words.map(word => "{word}{letter}") }
  words
}

pub fn is_usual(word: Str) -> Bool {
  abbreviations.month_spellings.any(usual => usual.words().has(word))
}

expect shortenings("MARCH") == ["MAR", "MARC", "MARH", "MARCH"]
expect spellings.get(each("APRIL", "APRL", "APL")) == 4
expect spellings.get(each("MARY", "JANE", "DECD", "JANYR", "JUNEE", "JNY", "JU", "")) is none
