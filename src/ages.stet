// Finds an age in months, weeks or days, and says whether it can be an entry's.
import ./date_tokens
import ./dates
import ./inscription { Mark, outline }
import ./months
import ./register { Life }
import ./words { Cut, could_be, find_words, possible_ends, resembles }

// A length is in twelfths of a day, so that a month's is whole. Wear is never taken to hide more
// than the usual number of digits, or the 1[1] of a baby's 11 months could be 132.
pub table Unit | plurals: Str      | singulars: Str | length: Int | usual_digits: Int {
  month        | "MONTHS MTHS MOS" | "MONTH MTH MO" | 365         | 2
  week         | "WEEKS WKS"       | "WEEK WK"      | 84          | 2
  day          | "DAYS"            | "DAY"          | 12          | 3
}

const year_length = 12 * Unit.month.length

// With more, even a number of days is more than any age in a register.
const most_digits = 5

// A number, in the marks from `first` up to `end`, and the clear word after it.
pub data Count { first: Size, end: Size, unit: Unit, word_end: Size }

pub fn Count.covers(self, at: Size) -> Bool { @first <= at < @end }

pub fn counts(marks: [Mark]) -> List<Count> {
  var found = List<Count>()
  for word in find_words(marks, :at_gap) {
    end = word.first - Int(marks.get(word.first - 1)?.is_space() == true)
    first = number_start(marks[..end]) else continue
    letters = outline(marks[word.first..word.end])
    unit = unit_of(marks[..first], letters, marks[word.end..]) else continue
    found.push(Count { first, end, unit, word_end: word.end })
  }

  found
}

// Where the number that ends these marks begins. It may begin or end in a gap, and run on through
// one that has no room for a word.
fn number_start(marks: [Mark]) -> Size? {
  var first = marks.size
  for at, mark in reverse marks {
    if not mark.is_gap() and not mark.may_be_digit() { break }

    first = at
    is_narrow = mark.reading is :gap(_, most) and most <= 2
    if mark.is_gap() and if at + 1 == marks.size { holds_years(mark) } else { not is_narrow } {
      break
    }
  }

  if marks[first..].any(mark => mark.may_be_digit()) { first } else { none }
}

// A gap this wide has more than an age's last digit, as in AGED 61[9]MONTHS.
fn holds_years(mark: Mark) -> Bool { mark.reading is :gap(least, _) and least >= "YRS 3".size }

fn unit_of(before: [Mark], word: Str, after: [Mark]) -> Unit? {
  if Unit.all.first_where(unit => unit.plurals.words().has(word)) is some(unit) { return unit }
  unit = try Unit.all.first_where(unit => unit.singulars.words().has(word))

  // MO[4] may be MOTHER, and 14 DAY OF JUNE is a date even after HIS AGE.
  if word == "MO" and after.first()?.is_gap() == true { return none }
  if outline(after).words().list() is ["OF", next, ..] and months.read(next) is not none {
    return none
  }

  if dates.leads_to_age(before) { unit } else { none }
}

// Whether these marks begin with a word that may be MONTHS or the like, even if it's worn.
pub fn may_begin_with_unit(marks: [Mark]) -> Bool {
  // A lost word with no room for YEARS doesn't part it from a number.
  first = marks.find_where(mark => not mark.is_space()) else return false
  is_lost = marks[first..] is [gap, space, ..] and gap.is_gap() and space.is_space()
  rest = marks[first + if is_lost and not holds_years(marks[first]) { 2 } else { 0 }..]
  if rest.first() is some(mark) and holds_years(mark) { return false }

  possible_ends(rest, 0, "MONTHS".size).any(end => {
    may_end = rest[end - 1].is_gap() or end == rest.size or Cut.at_gap.ends_word(rest[end])
    may_end and may_be_unit(rest[..end]) and not may_be_years(rest[..end])
  })
}

fn may_be_unit(word: [Mark]) -> Bool {
  Unit.all.any(unit => {
    unit.plurals.words().any(letters => resembles(word, letters))
      or unit.singulars.words().any(letters => resembles(word, letters))
  })
}

fn may_be_years(word: [Mark]) -> Bool {
  ["YEARS", "YEAR", "YRS", "YR", "Y", "YEARS AND"].any(letters => could_be(word, letters))
}

// Whether the entry accounts for each count. Those of 11 MONTHS AND 3 DAYS are one age.
pub fn are_accounted_for(marks: [Mark], found: [Count], life: Life) -> List<Bool> {
  own = possible_ages(life)
  var answers = List<Bool>()
  while answers.size < found.size {
    run = first_run(marks, found[answers.size..])
    fits = follows_years(marks, run[0], own) or whole_years(marks, run).any(years => own.has(years))
    answers.push(fits)

    // If the register can't check the age, the first count still has to be known for one.
    for _ in 1..run.size { answers.push(fits or own.is_empty()) }
  }

  answers
}

fn first_run(marks: [Mark], found: [Count]) -> [Count] {
  for at in 1..found.size {
    (last, next) = (found[at - 1], found[at])
    between = marks[min(last.word_end, next.first)..next.first]
    is_joined = words_of(between).all(word => could_be(word, "AND"))
    if not is_joined or next.unit.length >= last.unit.length { return found[..at] }
  }

  found
}

fn words_of(marks: [Mark]) -> List<[Mark]> {
  find_words(marks, :at_space).map(word => marks[word.first..word.end])
}

// Whether an age in years leads up to this count, as 61 YEARS AND or AGED 61 does. With no YEARS,
// it has to be one of the entry's, since the alignment can make 62ND of 62 AND.
fn follows_years(marks: [Mark], count: Count, own: [Int]) -> Bool {
  var words = words_of(marks[..count.first]), has_lost_word = false
  while words.pop() is some(word) {
    letters = word[word.find_where(mark => not mark.may_be_digit()) else word.size..]
    earlier = outline(words.last() else [])
    if letters.all(mark => mark.is_gap()) and letters.size < word.size {
      // The lost word may be MONTHS in AGED 11 [6] 3 DAYS. And 2.5 is one number.
      return date_tokens.is_age_word(earlier)
        and (own.is_empty() or own.any(years => could_be(word, "{years}")))
        and (count.unit == :month or not has_lost_word)
        and marks[count.first - 1].joint == :plain
    }

    if could_be(word, "AND") {
      has_lost_word = has_lost_word or word.any(mark => mark.is_worn())
    } else if may_be_years(letters) {
      return not Unit.all.any(unit => unit.plurals.words().any(plural => could_be(letters, plural)))
        and earlier is not "THE" | "YE"
    } else if may_be_unit(word) {
      words.pop()  // This is its number, which is lost or is in words.
    } else {
      return false
    }
  }

  false
}

// A birth gives the age to within a year.
fn possible_ages(life: Life) -> List<Int> {
  if life.age is some(age) { return [age] }
  years = life.died.year - (life.born else return []).year
  if years > 0 { [years - 1, years] } else { [0] }
}

// The whole years that these counts may make. The later ones add the least that they can.
fn whole_years(marks: [Mark], run: [Count]) -> List<Int> {
  var rest = 0
  for count in run[1..] {
    rest += count.unit.length * (values(marks, count).min() else return [])
  }

  values(marks, run[0]).map(value => (value * run[0].unit.length + rest) / year_length)
}

// What a count's number may be.
fn values(marks: [Mark], count: Count) -> List<Int> {
  number = marks[count.first..count.end]
  digits = max(number.count(mark => not mark.is_gap()), count.unit.usual_digits)
  if digits > most_digits { return [] }

  limit = Int(10).pow(digits)
  var found: List<Int> = [0]
  for at, mark in number {
    if not mark.is_gap() {
      found = with_digit(found, mark.choices().map(symbol => u8(symbol)), limit)
      continue
    }

    // A gap at the start, or one that touches the word, may hold no digit.
    (least, most) = if mark.reading is :gap(a, b) { (a, b) } else { (0, digits) }
    is_at_edge = at == 0 or (at + 1 == number.size and not marks[count.end].is_space())
    var longer = replace(edit found, [])
    for lost in 0..=min(most, digits) {
      if is_at_edge or lost >= least { found.extend(longer) }
      longer = with_digit(longer, "0123456789", limit)
    }
  }

  found
}

// Each number with each digit after it, as far as they're below the limit.
fn with_digit(numbers: [Int], symbols: [u8], limit: Int) -> List<Int> {
  digits = symbols.filter_map(symbol => symbol.to_digit(10))
  numbers.flat_map(number => digits.map(digit => 10 * number + digit)).filter(next => next < limit)
}
