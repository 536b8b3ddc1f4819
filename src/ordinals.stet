// Days that are written out, such as FIRST and TWENTY-SECOND.
import ./inscription { Mark }

const simple = """
  FIRST SECOND THIRD FOURTH FIFTH SIXTH SEVENTH EIGHTH NINTH TENTH ELEVENTH TWELFTH THIRTEENTH
  FOURTEENTH FIFTEENTH SIXTEENTH SEVENTEENTH EIGHTEENTH NINETEENTH TWENTIETH
  """

const tens: [(Str, Int); 2] = [("TWENTY", 20), ("THIRTY", 30)]

// Each ordinal, as one word. They go up to THIRTYNINTH, so that THIRTY-SECOND isn't taken for
// SECOND.
const numbers: Map<Text, Int> = all_numbers()

fn all_numbers() -> Map<Text, Int> {
  var all = Map<Text, Int>()
  all["THIRTIETH"] = 30
  for index, word in simple.words().list() {
    all[word] = index + 1
    if index >= 9 { continue }
    for (prefix, value) in tens { all["{prefix}{word}"] = value + index + 1 }
  }

  all
}

pub fn read(word: Str) -> Int? {
  // This saves looking most words up.
  if word.last_bytes(2) is "ST" | "ND" | "RD" | "TH" { numbers.get(word) } else { none }
}

// What else an ordinal may be, if wear just before it may hide TWENTY or THIRTY.
pub fn with_lost_tens(before: [Mark], word: Str) -> List<Int> {
  if read(word) is none { return [] }
  tens.filter_map(((prefix, _)) => {
    number = try read(prefix + word)
    if can_end_with(before, "{prefix} ") { number } else { none }
  })
}

fn can_end_with(marks: [Mark], text: [u8]) -> Bool {
  symbol = text.last() else return true
  mark = marks.last() else return false
  earlier = marks[..marks.size - 1]
  match mark.reading {
    :open_gap => true
    :gap(_, most) => {
      for hidden in 0..=min(most, text.size) {
        if can_end_with(earlier, text[..text.size - hidden]) { return true }
      }

      false
    }
    :clear(_) | :doubtful(_) => mark.shows(symbol) and can_end_with(earlier, text[..text.size - 1])
  }
}
