// Reads the volunteers' transcriptions. README.md describes the notation.
import printf
import ./alphabet { Symbol }
import ./look_alikes
import ./printable { Printable }

// A gap's width, in letters and spaces. Nobody can count a wider one, so that's written as [...].
pub type Width = Int where 1 <= it <= 99

pub type Reading =
  | clear(Symbol)                 // A letter or a digit that was read for sure, or a space.
  | doubtful(List<Symbol>)        // One letter, which is probably one of these.
  | gap(least: Size, most: Size)  // Lost letters.
  | open_gap                      // Any number of lost letters.

// Where something stands in the transcription. These count from 1, and `end` is the next column.
pub data Place { line: Int, column: Int, end: Int }

// Punctuation is read as a space. But one that's just a full stop, or that has a slash, may be
// inside a year.
pub type Joint = plain | stop | slash

pub data Mark { reading: Reading, place: Place, joint: Joint = :plain }

// The marks from `first` up to `end`.
pub data Stretch { first: Size, end: Size }

// One stone's lines, from its == onward. It's kept like this until it's needed, since its marks
// take far more room.
pub data Transcript { first_line: Int, lines: List<Str> }

// `breaks` has the number of marks before each line of just --.
pub data Stone { label: Printable, marks: List<Mark> = [], breaks: List<Size> = [] }

pub table Mistake | message: Str {
  unclosed        | "this bracket isn't closed on its line"
  unopened        | "this bracket wasn't opened"
  bad_gap         | "write a gap as [3], [2-5] or [...], with widths from 1 to 99"
  bad_choice      | "write a doubtful letter as (C), or its alternatives as (C/G)"
  foreign         | "this isn't a Latin letter, a digit or punctuation"
  no_label        | "write the stone's name after =="
  stray_label     | "== has to begin its line"
  stray_comment   | "# has to begin its line"
}

pub data BadTranscription { line: Int, column: Int, mistake: Mistake }

pub fn Mark.is_worn(self) -> Bool { @reading is not :clear(_) }
pub fn Mark.is_gap(self) -> Bool { @reading is :gap(_, _) | :open_gap }
pub fn Mark.is_space(self) -> Bool { @reading is :clear(' ') }

// Whether this is part of a word, even if it's a digit or it's doubtful.
pub fn Mark.is_letter(self) -> Bool { not @is_gap() and not @is_space() }

// Whether this is a digit, even if it's doubtful which.
pub fn Mark.is_digit(self) -> Bool {
  match @reading {
    :clear(symbol) => symbol.is_digit()
    :doubtful(choices) => choices.all(symbol => symbol.is_digit())
    :gap(_, _) | :open_gap => false
  }
}

// Whether a digit was seen here, even as one alternative to a letter.
pub fn Mark.may_be_digit(self) -> Bool {
  @is_digit() or (@reading is :doubtful(choices) and choices.any(symbol => symbol.is_digit()))
}

// Whether this symbol was seen here, for sure or as one of the alternatives.
pub fn Mark.shows(self, symbol: u8) -> Bool {
  match @reading {
    :clear(seen) => seen == symbol
    :doubtful(choices) => choices.any(choice => choice == symbol)
    :gap(_, _) | :open_gap => false
  }
}

// Whether this symbol was seen here, or could have weathered into one that was.
pub fn Mark.may_have_been(self, symbol: Symbol) -> Bool {
  match @reading {
    :clear(seen) => look_alikes.can_be_read_as(symbol, seen)
    :doubtful(choices) => choices.any(choice => look_alikes.can_be_read_as(symbol, choice))
    :gap(_, _) | :open_gap => false
  }
}

// The symbols that were seen here. A gap has none.
pub fn Mark.choices(self) -> List<Symbol> {
  match @reading {
    :clear(symbol) => [symbol]
    :doubtful(choices) => choices
    :gap(_, _) | :open_gap => []
  }
}

// The marks' clear symbols, with a ? for each worn one.
pub fn outline(marks: [Mark]) -> Text {
  var text = ""
  for mark in marks {
    text.push(if mark.reading is :clear(symbol) { symbol } else { '?' })
  }

  text
}

// Cuts a file into its stones.
pub fn transcripts(text: Str) -> List<Transcript> {
  var found = List<Transcript>()
  for index, line in lines_of(text.trim_prefix("\u{feff}")) {
    if label_in(line) is not none or (found.is_empty() and not is_passed_over(line)) {
      found.push(Transcript { first_line: index + 1, lines: [] })
    }

    if edit found.last() is some(last) { last.lines.push(line) }
  }

  found
}

// A line may also end in a CR alone, as old Mac files do.
fn lines_of(text: Str) -> List<Str> {
  var lines = List<Str>()
  for line in text.lines() {
    for part in line.split('\r') { lines.push(part) }
  }

  lines
}

fn label_in(line: Str) -> Str? { line.trim().strip_prefix("==") }
fn is_passed_over(line: Str) -> Bool { line.is_blank() or line.trim().starts_with("#") }

pub fn Transcript.parse(self) -> Stone {
  var stone = Stone { label: "unnamed stone" }
  stone.marks.reserve(@lines.sum(line => line.size + 1))
  for index, line in @lines {
    if label_in(line) is some(label) {
      if label.is_blank() {
        fail BadTranscription { line: @first_line + index, column: 1, mistake: :no_label }
      }

      stone.label = printf.replace_control_chars(label.trim())
    } else if line.trim() == "--" {
      stone.breaks.push(stone.marks.size)
    } else if not is_passed_over(line) {
      stone.add_line(line, @first_line + index)
    }
  }

  if stone.marks.last() is some(last) and last.is_space() { stone.marks.pop() }
  stone.breaks.retain(at => at < stone.marks.size)
  stone
}

// A line, by its number in the file, with one character for each column.
pub fn Transcript.line(self, number: Int) -> List<Char> {
  @lines[number - @first_line].char_list().map(char => if char.is_space() { ' ' } else { char })
}

fn Stone.add_line(edit self, text: Str, line: Int) {
  var at: Size = 0, column = 1
  while at < text.size {
    // Most of a stone is plain letters, which never merge with the mark before them.
    if Symbol.of(text[at].upper_ascii()) is some(symbol) and symbol != ' ' {
      @marks.push(Mark { reading: :clear(symbol), place: Place { line, column, end: column + 1 } })
      (at, column) = (at + 1, column + 1)
      continue
    }

    notation = @add_notation(text[at..], line, column) catch mistake {
      fail BadTranscription { line, column, mistake }
    }

    (at, column) = (at + notation.size, column + notation.char_count())
  }

  @add(:clear(' '), Place { line, column, end: column + 1 })
}

// Gaps that touch, as in ???, become one gap, and a run of spaces becomes one space.
fn Stone.add(edit self, reading: Reading, place: Place, joint: Joint = :plain) {
  if edit @marks.last() is some(last) {
    if merged(last.reading, reading) is some(both) {
      last.reading = both
      last.joint = if last.joint == :slash or joint == :slash { :slash } else { :plain }
      if last.is_worn() { last.place.end = place.end }
      return
    }
  } else if reading is :clear(' ') {
    return
  }

  @marks.push(Mark { reading, place, joint })
}

fn merged(first: Reading, second: Reading) -> Reading? {
  match (first, second) {
    (:clear(' '), :clear(' ')) => first
    (:gap(a, b), :gap(c, d)) => :gap(a + c, b + d)
    (:open_gap, :open_gap | :gap(_, _)) | (:gap(_, _), :open_gap) => :open_gap
    else => none
  }
}

// Adds what the first piece of notation says, and returns that piece.
fn Stone.add_notation(edit self, text: Str, line: Int, column: Int) -> Str {
  (char, size) = text.decode_char(0) else panic("text is UTF-8")
  notation = match char {
    '[' => text[..=text.find(']') else fail Mistake.unclosed]
    '(' => text[..=text.find(')') else fail Mistake.unclosed]
    else => text[..size]
  }

  if notation.has('#') { fail Mistake.stray_comment }

  place = Place { line, column, end: column + notation.char_count() }
  match char {
    ' ' => @add(:clear(' '), place)
    '?' => @add(:gap(1, 1), place)
    '[' => @add(read_gap(notation[1..notation.size - 1]) else fail Mistake.bad_gap, place)
    '(' => @add(read_choice(notation[1..notation.size - 1]) else fail Mistake.bad_choice, place)
    ']' | ')' => fail Mistake.unopened
    '…' | '_' => fail Mistake.bad_gap
    '.' if text.starts_with("..") => fail Mistake.bad_gap
    '.' => @add(:clear(' '), place, :stop)
    '/' => @add(:clear(' '), place, :slash)
    '=' if text.starts_with("==") => fail Mistake.stray_label
    else => {
      symbols = alphabet.spell_char(char) catch _ { fail Mistake.foreign }
      for symbol in symbols { @add(:clear(symbol), place) }
    }
  }

  notation
}

fn read_gap(text: Str) -> Reading? {
  if text.trim() is "..." | "…" { return :open_gap }

  (first, second) = text.cut('-')
  width = try read_width(first)
  if second is some(digits) {
    most = try read_width(digits)
    return if width <= most { :gap(width, most) } else { none }
  }

  // A single width is an estimate, and a wider gap is harder to judge.
  slack = 1 + width / 6
  :gap(max(width - slack, 1), width + slack)
}

fn read_width(text: Str) -> Width? { Width.of(try text.trim().parse_digits(10)) }

fn read_choice(text: Str) -> Reading? {
  var choices = List<Symbol>()
  for choice in text.split('/') {
    symbols = alphabet.spell(choice) catch _ { return none }
    [symbol] = symbols else return none
    choices.push_unique(symbol)
  }

  :doubtful(choices)
}
