// Days that are written out, such as FIRST, TWENTY-SECOND and TWO AND TWENTIETH.
import ./inscription { Mark }

const simple = """
  FIRST SECOND THIRD FOURTH FIFTH SIXTH SEVENTH EIGHTH NINTH TENTH ELEVENTH TWELFTH THIRTEENTH
  FOURTEENTH FIFTEENTH SIXTEENTH SEVENTEENTH EIGHTEENTH NINETEENTH TWENTIETH
  """

const units = "ONE TWO THREE FOUR FIVE SIX SEVEN EIGHT NINE"
const tens: [(Str, Int); 2] = [("TWENTY", 20), ("THIRTY", 30)]

// Each ordinal, as one word. They go up to THIRTYNINTH, so that THIRTY-SECOND isn't taken for
// SECOND.
const numbers: Map<Text, Int> = all_numbers()

fn all_numbers() -> Map<Text, Int> {
  var all = Map<Text, Int>()
  all["THIRTIETH"] = 30
  all["ONEANDTHIRTIETH"] = 31
  for index, unit in units.words().list() { all["{unit}ANDTWENTIETH"] = 21 + index }
  for index, word in simple.words().list() {
    all[word] = index + 1
    if index >= 9 { continue }
    for (prefix, value) in tens { all["{prefix}{word}"] = value + index + 1 }
  }

  all
}

pub fn read(word: Str) -> Int? {
  // This saves looking most words up.
  if word.last_bytes(2) is "ST" | "ND" | "RD" | "TH" { numbers.get(word) } else { none }
}

// What else a day in words may be, if wear just before it may hide TWENTY or THIRTY.
pub fn with_lost_tens(before: [Mark], day: Int) -> List<Int> {
  claim every other: Int { result.has(other) == may_be_left_of(other, before, day) }

  var others = List<Int>()
  if not (1 <= day <= 9) { return others }
  if can_end_with(before, "TWENTY ") { others.push(20 + day) }
  if can_end_with(before, "THIRTY ") { others.push(30 + day) }
  others
}

// Whether a day in words, after these marks, may be what's left of another.
pub spec fn may_be_left_of(other: Int, before: [Mark], day: Int) -> Bool {
  1 <= day <= 9
    and ((other == 20 + day and may_have_held(before, "TWENTY ".bytes, 0))
      or (other == 30 + day and may_have_held(before, "THIRTY ".bytes, 0)))
}

// Lays the text over the end of the marks, a letter at a time from its last. `hidden` letters have
// already gone into the last mark, and a gap takes no more than its greatest width.
pub spec fn may_have_held(marks: [Mark], text: [u8], hidden: Int) -> Bool {
  decreases marks.size + text.size

  letter = text.last() else return true
  mark = marks.last() else return false
  (earlier, rest) = (marks[..marks.size - 1], text[..text.size - 1])
  match mark.reading {
    :open_gap => true
    :gap(_, most) =>
      may_have_held(earlier, text, 0) or (hidden < most and may_have_held(marks, rest, hidden + 1))
    :clear(symbol) => symbol == letter and may_have_held(earlier, rest, 0)
    :doubtful(choices) =>
      (any choice in choices { choice == letter }) and may_have_held(earlier, rest, 0)
  }
}

// After DIED, a gap that has no room for six letters leaves FIRST as the 1st.
pub proof fn narrow_gap_hides_no_tens(before: [Mark], day: Int, other: Int) {
  require before is [.., letter, space, gap, last]
    and letter.reading == :clear('D')
    and space.is_space()
    and gap.reading is :gap(_, most)
    and most < 6
    and last.is_space()
  claim not may_be_left_of(other, before, day)
}

fn can_end_with(marks: [Mark], text: [u8]) -> Bool {
  claim result == may_have_held(marks, text, 0)

  symbol = text.last() else return true
  mark = marks.last() else return false
  earlier = marks[..marks.size - 1]
  match mark.reading {
    :open_gap => true
    :gap(_, most) => {
      for hidden in 0..=min(most, text.size) {
        invariant may_have_held(marks, text, 0)
          == (hidden <= min(most, text.size)
            and may_have_held(marks, text[..text.size - hidden], hidden))

        if can_end_with(earlier, text[..text.size - hidden]) { return true }
      }

      false
    }
    :clear(_) | :doubtful(_) => mark.shows(symbol) and can_end_with(earlier, text[..text.size - 1])
  }
}
