// Cuts a stone's marks into the tokens that dates are read from, and says what each one is.
import ./clear_years { digit_at, is_dual_at, year_at }
import ./inscription { Mark }
import ./months
import ./ordinals
import ./roman

// A run of clear letters, a run of clear digits, or a worn mark, which has no text.
// Where wear touches it, it may be part of something longer.
pub data Token {
  text: Text,
  may_start_earlier: Bool,
  may_go_on: Bool,
  is_surname: Bool = false,
  is_dual: Bool = false,
  first: Size,
  end: Size,
}

// These are passed over. Phrases are written without their fillers, and tried in order.
fn is_filler(word: Str) -> Bool {
  word is "ST" | "ND" | "RD" | "TH" | "THE" | "YE" | "DAY" | "OF" | "AD"
}

const filler_phrases: List<List<Text>> = ["IN YEAR OUR LORD", "IN YEAR", "ANNO DOMINI", "A D"].map(
  phrase => phrase.words().map(word => "{word}")
)

pub fn is_death_word(word: Str) -> Bool {
  word is "DIED" | "DEPARTED" | "DECEASED" | "OB" | "OBIT" | "OBIIT" | "ASLEEP" | "KILLED"
    | "DROWNED" | "DYED" | "PASSED"
}

pub fn is_age_word(word: Str) -> Bool { word is "AGED" | "AGE" | "AET" }

pub fn Token.is_worn(self) -> Bool { @text.is_empty() }
pub fn Token.is_whole(self) -> Bool { not (@may_start_earlier or @may_go_on) }
pub fn Token.is_number(self) -> Bool { @text.get(0) is some(first) and first.is_digit() }

// These don't part a date from what leads up to it. They aren't fillers, since they do part a day
// from a month.
pub fn Token.is_in_or_on(self) -> Bool { @text is "IN" | "ON" }

// What leads up to a date that comes after these tokens.
pub fn last_word(tokens: [Token]) -> read Token? {
  tokens.last_where(token => not token.is_in_or_on())
}

// An OB that wear touches may be what's left of JACOB or ROBERT.
pub fn Token.is_event_word(self) -> Bool {
  (@text == "BORN" or is_death_word(@text)) and (@is_whole() or @text != "OB")
}

// The most letters that this may stand for, or none if there's no telling.
pub fn Token.room(self, marks: [Mark]) -> Int? {
  match marks[@first].reading {
    :open_gap => none
    :gap(_, most) => most
    :clear(_) | :doubtful(_) => @end - @first
  }
}

pub fn Token.is_ordinal(self) -> Bool {
  claim if @is_year() { not result }

  ordinals.read(@text) is not none
}

pub fn Token.day(self) -> Int? {
  claim if @is_year() { result is none }

  day = try if @text.size <= 2 { @text.to_int() } else { ordinals.read(@text) }
  if @is_whole() and 1 <= day <= 31 { day } else { none }
}

// A rarer spelling that wear touches may be a piece of another word, as MARH is of MARHAM.
pub fn Token.month(self) -> Int? {
  claim if @is_year() { result is none }

  if @is_surname { return none }
  month = try months.read(@text)
  if @is_whole() or months.is_usual(@text) { month } else { none }
}

// Four digits are a whole year even if wear touches them, but a Roman numeral may have gone on.
pub fn Token.year(self) -> Int? {
  claim if @is_year() { result == @value() }

  if @is_number() and @text.size == 4 { return @text.to_int() }
  if @may_start_earlier and not roman.is_sure_start(@text) { return none }
  if @may_go_on and not roman.is_sure_end(@text) { return none }
  roman.read_year(@text)
}

// Whether this may be the clear start of a longer phrase or day.
pub fn Token.may_lead_on(self) -> Bool {
  @is_whole() and (@text is "TWENTY" | "THIRTY" or filler_phrases.any(phrase => phrase.has(@text)))
}

pub spec fn Token.is_year(self) -> Bool {
  @text.size == 4 and every k in 0..4 { '0' <= @text[k] <= '9' }
}

pub spec fn Token.value(self) -> Int {
  if not @is_year() { return 0 }
  1000 * (Int(@text[0]) - 48)
    + 100 * (Int(@text[1]) - 48)
    + 10 * (Int(@text[2]) - 48)
    + (Int(@text[3]) - 48)
}

pub spec fn has_year(tokens: [Token], year: Int, is_dual: Bool) -> Bool {
  any token in tokens {
    token.is_year() and token.value() == year and token.is_dual == is_dual
  }
}

spec fn keeps_years(tokens: [Token], earlier: [Token]) -> Bool {
  every token in earlier {
    if token.is_year() { has_year(tokens, token.value(), token.is_dual) }
  }
}

// One token for each part of a date, however it's written, and none for fillers.
pub fn joined_tokens(marks: [Mark]) -> List<Token> {
  with_numerals_joined(marks, without_fillers(with_parts_joined(tokens_of(marks))))
}

pub fn tokens_of(marks: [Mark]) -> List<Token> {
  claim every at in 0..marks.size {
    if year_at(marks, at) is some(year) { has_year(result, year, is_dual_at(marks, at)) }
  }

  var tokens = List<Token>()
  tokens.reserve(marks.size)
  for at, mark in marks {
    invariant if tokens.last() is some(last) {
      last.end <= at
        and if last.end == at and last.text.size > 0 and '0' <= last.text[0] <= '9' {
          digit_at(marks, at - 1) is not none
        }
    }

    // Each year that has begun has a token of its own, with all of its digits so far.
    invariant every start in 0..at {
      if year_at(marks, start) is not none {
        if start + 4 < at {
          any token in tokens { token.has_digits(marks, start, start + 4) }
        } else {
          tokens.last() is some(last) and last.has_digits(marks, start, at)
        }
      }
    }

    if mark.is_space() { continue }
    :clear(symbol) = mark.reading else {
      // Wear after FIRST can't make it another day, any more than wear after 1ST can.
      if edit tokens.last() is some(last) and last.end == at and not last.is_ordinal() {
        last.may_go_on = true
      }

      tokens.push(Token {
        text: "",
        may_start_earlier: true,
        may_go_on: true,
        first: at,
        end: at + 1,
      })

      continue
    }

    if edit tokens.last() is some(last)
        and last.end == at
        and not last.is_worn()
        and last.is_number() == symbol.is_digit() {
      last.text.push(symbol)
      last.end = at + 1
    } else {
      tokens.push(Token {
        text: "{Char(symbol)}",
        may_start_earlier: at > 0 and marks[at - 1].is_worn(),
        may_go_on: false,
        is_dual: begins_dual_year(marks, at),
        first: at,
        end: at + 1,
      })
    }
  }

  tokens
}

spec fn Token.has_digits(self, marks: [Mark], start: Int, end: Int) -> Bool {
  @end == end
    and @is_dual == is_dual_at(marks, start)
    and @text.size == end - start
    and every k in 0..@text.size { digit_at(marks, start + k) == Int(@text[k]) - 48 }
}

// Until 1752 the year began on 25 March, so a date before that day was often given both years.
fn begins_dual_year(marks: [Mark], at: Size) -> Bool {
  claim if year_at(marks, at) is not none { result == is_dual_at(marks, at) }

  if marks.get(at + 4)?.joint != :slash { return false }
  (year, size) = number_at(marks, at)
  (ending, ending_size) = number_at(marks, at + 5)
  size == 4 and year < 1752 and match ending_size {
    1 => ending == (year + 1) % 10
    2 => ending == (year + 1) % 100
    else => false
  }
}

// The value and the size of up to four clear digits.
fn number_at(marks: [Mark], at: Int) -> (Int, Size) {
  var number = 0
  for size in 0..4 {
    some(:clear(symbol)) = marks.get(at + size)?.reading else return (number, size)
    if not symbol.is_digit() { return (number, size) }
    number = 10 * number + symbol - '0'
  }

  (number, 4)
}

// Makes one token of TWENTY FIRST, of ONE AND TWENTIETH, or of 1749/50.
fn with_parts_joined(take tokens: List<Token>) -> List<Token> {
  claim keeps_years(result, old tokens)

  var joined = List<Token>()
  joined.reserve(tokens.size)
  for token in take tokens {
    if token.is_ordinal() and ordinal_ending(joined, token) is some((first, ordinal)) {
      joined.truncate(first)
      joined.push(ordinal)
    } else if edit joined.last() is some(last)
        and last.is_dual
        and token.first == last.first + 5
        and token.text.size <= 2 {
      last.end = token.end
    } else {
      joined.push(token)
    }
  }

  joined
}

// The longer ordinal that this one ends, and where it starts among the tokens before it.
fn ordinal_ending(before: [Token], last: Token) -> (Size, Token)? {
  claim if result is some((first, _)) {
    every token in before[first..] { not token.is_year() }
  }

  first = try Size.of(before.size - if before.last()?.text == "AND" { 2 } else { 1 })
  if before[first..].any(token => token.is_worn() or token.is_number()) { return none }
  text = before[first..].map(token => token.text).join("") + last.text
  if ordinals.read(text) is none { return none }
  (first, Token { ..before[first], text, end: last.end })
}

fn without_fillers(take tokens: List<Token>) -> List<Token> {
  claim keeps_years(result, old tokens)

  tokens.retain(token => not is_filler(token.text))
  spec words = tokens
  var kept: Size = 0, at: Size = 0
  while at < tokens.size {
    invariant kept <= at <= tokens.size == words.size
    invariant every later in at..tokens.size { identical(tokens[later], words[later]) }
    invariant keeps_years(tokens[..kept], words[..at])

    if filler_phrases.first_where(phrase => starts_with(tokens[at..], phrase)) is some(phrase) {
      at += phrase.size
    } else {
      tokens.swap(kept, at)
      (kept, at) = (kept + 1, at + 1)
    }
  }

  tokens.truncate(kept)
  tokens
}

fn starts_with(tokens: [Token], phrase: [Text]) -> Bool {
  tokens.size >= phrase.size
    and every at in 0..phrase.size { not tokens[at].is_number() and tokens[at].text == phrase[at] }
}

// Makes one token of M.DCC.XCIX.
fn with_numerals_joined(marks: [Mark], take tokens: List<Token>) -> List<Token> {
  claim keeps_years(result, old tokens)

  if not marks.any(mark => mark.joint == :stop) { return tokens }

  var joined = List<Token>(), at: Size = 0
  while at < tokens.size {
    run = dotted_run(marks, tokens[at..])
    if numeral_of(marks, run, joined) is some(numeral) {
      joined.push(numeral)
    } else {
      joined.extend(run)
    }

    at += run.size
  }

  joined
}

// The first token, and those that only stops part from it. A word such as DIED stands apart.
fn dotted_run(marks: [Mark], tokens: [Token]) -> [Token] {
  for at in 1..tokens.size {
    (last, next) = (tokens[at - 1], tokens[at])
    is_dotted = next.first == last.end + 1 and marks[last.end].joint == :stop
    if not is_dotted or last.stands_apart() or next.stands_apart() { return tokens[..at] }
  }

  tokens
}

// One token for the run, if all of it spells a Roman year.
fn numeral_of(marks: [Mark], run: [Token], before: [Token]) -> Token? {
  claim if result is not none {
    every token in run { not token.is_year() }
  }

  if run.any(token => token.is_number()) { return none }
  text = run.map(token => token.text).join("")
  if roman.read_year(text) is none { return none }

  // Beside a name, M.M. is a medal or two initials.
  if run.size > 1 and text == "MM" and not before.any(token => token.is_event_word()) {
    return none
  }

  last = run[run.size - 1]
  is_worn_after_stop =
    marks[last.end..] is [stop, next, ..] and stop.joint == :stop and next.is_worn()
  Token { ..run[0], text, may_go_on: last.may_go_on or is_worn_after_stop, end: last.end }
}

fn Token.stands_apart(self) -> Bool {
  is_date_part = @is_number() or @is_ordinal() or @month() is not none
  @is_worn() or is_date_part or @is_event_word() or is_age_word(@text)
}
