// Reads the volunteers' transcriptions. README.md describes the notation.
import printf
import ./alphabet { Symbol }

// A gap's width, in letters and spaces. Nobody can count a wider one, so that's written as [...].
pub type Width = Int where 1 <= it <= 99

pub type Reading =
  | clear(Symbol)                 // A letter or a digit that was read for sure, or a space.
  | doubtful(List<Symbol>)        // One letter, which is probably one of these.
  | gap(least: Size, most: Size)  // Lost letters.
  | open_gap                      // Any number of lost letters.

// Where something stands in the transcription. These count from 1, and `end` is the next column.
pub data Place { line: Int, column: Int, end: Int }

pub data Mark { reading: Reading, place: Place }

pub data Stone {
  label: Text,
  marks: List<Mark> = [],
  lines: Map<Int, List<Char>> = Map(),  // The transcription's lines, by their numbers.
}

pub table Mistake | message: Str {
  unclosed        | "this bracket isn't closed on its line"
  unopened        | "this bracket wasn't opened"
  bad_gap         | "write a gap as [3], [2-5] or [...], with widths from 1 to 99"
  bad_choice      | "write a doubtful letter as (C), or its alternatives as (C/G)"
  foreign         | "this isn't a Latin letter, a digit or punctuation"
  no_label        | "write the stone's name after =="
}

pub data BadTranscription { line: Int, column: Int, mistake: Mistake }

pub fn Mark.is_worn(self) -> Bool { @reading is not :clear(_) }
pub fn Mark.is_gap(self) -> Bool { @reading is :gap(_, _) | :open_gap }
pub fn Mark.is_space(self) -> Bool { @reading is :clear(' ') }

// Whether this is a digit, even if it's doubtful which.
pub fn Mark.is_digit(self) -> Bool {
  not @is_gap() and @choices().all(symbol => symbol.is_digit())
}

// The symbols that were seen here. A gap has none.
pub fn Mark.choices(self) -> List<Symbol> {
  match @reading {
    :clear(symbol) => [symbol]
    :doubtful(choices) => choices
    :gap(_, _) | :open_gap => []
  }
}

// The marks' clear symbols, with a ? for each worn one.
pub fn outline(marks: [Mark]) -> Text {
  var text = ""
  for mark in marks {
    text.push(if mark.reading is :clear(symbol) { symbol } else { '?' })
  }

  text
}

pub fn parse(text: Str) -> List<Stone> {
  var stones = List<Stone>()
  for index, line in text.trim_prefix("\u{feff}").lines() {
    if line.is_blank() or line.trim().starts_with("#") { continue }
    if line.trim().strip_prefix("==") is some(label) {
      if label.is_blank() {
        fail BadTranscription { line: index + 1, column: 1, mistake: :no_label }
      }

      stones.push(Stone { label: printf.replace_control_chars(label.trim()) })
      continue
    }

    if stones.is_empty() { stones.push(Stone { label: "unnamed stone" }) }
    stones[stones.size - 1].add_line(line.char_list(), index + 1)
  }

  for edit stone in stones {
    if stone.marks.last() is some(last) and last.is_space() { stone.marks.pop() }
  }

  stones
}

fn Stone.add_line(edit self, chars: [Char], line: Int) {
  @lines[line] = chars.map(char => if char.is_space() { ' ' } else { char })
  var at: Size = 0
  while at < chars.size {
    (readings, size) = read_next(chars[at..]) catch mistake {
      fail BadTranscription { line, column: at + 1, mistake }
    }

    for reading in readings {
      @add(reading, Place { line, column: at + 1, end: at + size + 1 })
    }

    at += size
  }

  @add(:clear(' '), Place { line, column: at + 1, end: at + 2 })
}

// Gaps that touch, as in ???, become one gap, and a run of spaces becomes one space.
fn Stone.add(edit self, reading: Reading, place: Place) {
  if edit @marks.last() is some(last) {
    if merged(last.reading, reading) is some(both) {
      last.reading = both
      if last.is_worn() { last.place.end = place.end }
      return
    }
  } else if reading is :clear(' ') {
    return
  }

  @marks.push(Mark { reading, place })
}

fn merged(first: Reading, second: Reading) -> Reading? {
  match (first, second) {
    (:clear(' '), :clear(' ')) => first
    (:gap(a, b), :gap(c, d)) => :gap(a + c, b + d)
    (:open_gap, :open_gap | :gap(_, _)) | (:gap(_, _), :open_gap) => :open_gap
    else => none
  }
}

// Returns what the first piece of notation says, and how many characters it takes.
fn read_next(chars: [Char]) -> (List<Reading>, Size) {
  match chars[0] {
    '?' => ([:gap(1, 1)], 1)
    '[' => {
      close = chars.find(']') else fail Mistake.unclosed
      ([read_gap(text_in(chars[1..close])) else fail Mistake.bad_gap], close + 1)
    }
    '(' => {
      close = chars.find(')') else fail Mistake.unclosed
      ([read_choice(text_in(chars[1..close])) else fail Mistake.bad_choice], close + 1)
    }
    ']' | ')' => fail Mistake.unopened
    '…' | '_' => fail Mistake.bad_gap
    '.' if chars.get(1) == '.' => fail Mistake.bad_gap
    else => {
      symbols = alphabet.spell_char(chars[0]) catch _ { fail Mistake.foreign }
      (symbols.map(symbol => Reading.clear(symbol)), 1)
    }
  }
}

pub fn text_in(chars: [Char]) -> Text { chars.map(char => "{char}").join("") }

fn read_gap(text: Str) -> Reading? {
  if text.trim() is "..." | "…" { return :open_gap }

  (first, second) = text.cut('-')
  width = try read_width(first)
  if second is some(digits) {
    most = try read_width(digits)
    return if width <= most { :gap(width, most) } else { none }
  }

  // A single width is an estimate, and a wider gap is harder to judge.
  slack = 1 + width / 6
  :gap(max(width - slack, 1), width + slack)
}

fn read_width(text: Str) -> Width? { Width.of(try text.trim().parse_digits(10)) }

fn read_choice(text: Str) -> Reading? {
  var choices = List<Symbol>()
  for choice in text.split('/') {
    symbols = alphabet.spell(choice) catch _ { return none }
    [symbol] = symbols else return none
    choices.push_unique(symbol)
  }

  :doubtful(choices)
}
