// Finds the dates that were read clearly on a stone. This doesn't use any alignment, since an
// alignment is free to pass over a date that doesn't suit it.
part date_events

import ./alphabet { Symbol }
import ./clear_years { is_dual_at, year_at }
import ./date_tokens { Token, is_age_word, is_death_word, joined_tokens, last_word, tokens_of }
import ./inscription { Mark }
import ./ordinals

// The parts of one date that were read clearly. It covers the marks from `first` up to `end`.
pub data ClearDate {
  day: Int? = none,
  other_days: List<Int> = [],  // [6] FIRST may be what's left of the 21st or the 31st.
  month: Int? = none,
  year: Int? = none,
  is_dual: Bool = false,   // 1749/50 may be the next year too.
  can_swap: Bool = false,  // 3.4.1843 may be in March or in April.
  event: Event = :either,
  follows_born: Bool = false,  // Nothing but IN or ON parts it from the whole word BORN.
  first: Size = 0,
  end: Size = 0,
}

// Whether this has a year, and it may be that one.
pub fn ClearDate.may_be_in(self, year: Int) -> Bool {
  @year is some(own) and (own == year or (@is_dual and own < year and own + 1 == year))
}

// A word that begins a date as its month, but is the surname of anyone who has that name. If a B or
// a D stands just before it, that has to be one of their initials too.
pub data Surname { letters: List<Symbol>, first: Size, initial: u8? }

// A word that starts at the mark `surname_at` is no month.
pub fn find(marks: [Mark], surname_at: Size? = none) -> List<ClearDate> {
  claim every date in result { has_fair_other_days(marks, date) }
  claim has_every_year(marks, result)

  var tokens = joined_tokens(marks)
  if edit tokens.first_where(token => token.first == surname_at) is some(name) {
    name.is_surname = true
  }

  dates = dates_in(marks, tokens)
  List.filled_by(dates.size, index => {
    ClearDate { ..dates[index], event: event_of(dates, index, tokens, marks) }
  })
}

// Only the first of each word can be a surname, and none that comes after BORN, DIED or the like.
// One that has a day before it doesn't begin its date.
pub fn possible_surnames(marks: [Mark], found: [ClearDate]) -> List<Surname> {
  var surnames = List<Surname>()
  if not found.any(date => date.month is not none and not marks[date.first].is_digit()) {
    return surnames
  }

  tokens = joined_tokens(marks)
  for at, token in tokens {
    initial: u8? = if at > 0 and is_event_letter(marks, tokens, at - 1, :either) {
      tokens[at - 1].text[0]
    } else {
      none
    }

    if token.month() is not none
        and not tokens[..at].any(earlier => earlier.text == token.text)
        and found.any(date => date.first == token.first) {
      surnames.push(Surname {
        letters: alphabet.symbols_of(token.text),
        first: token.first,
        initial,
      })
    }

    if token.is_event_word() or initial is not none { break }
  }

  surnames
}

// No year in digits is overlooked, whatever stands around it.
pub spec fn has_every_year(marks: [Mark], dates: [ClearDate]) -> Bool {
  every at in 0..marks.size {
    if year_at(marks, at) is some(year) {
      any date in dates { date.year == year and date.is_dual == is_dual_at(marks, at) }
    }
  }
}

spec fn ClearDate.has_year_of(self, token: Token) -> Bool {
  @year == token.value() and @is_dual == token.is_dual
}

// A date's event is only the one that words give it, so far.
fn dates_in(marks: [Mark], tokens: [Token]) -> List<ClearDate> {
  claim every date in result { has_fair_other_days(marks, date) }
  claim every token in tokens {
    if token.is_year() {
      any date in result { date.has_year_of(token) }
    }
  }

  var dates = List<ClearDate>(), event = Event.either, at: Size = 0
  while at < tokens.size {
    // A date only takes a year's token as its own year, so none is passed over.
    invariant every done in 0..min(at, tokens.size) {
      if tokens[done].is_year() {
        any date in dates { date.has_year_of(tokens[done]) }
      }
    }

    found = late_month_at(tokens, at, dates)
      else date_at(tokens, at, event)
      else lone_month_at(tokens, at, event)
    if found is some((date, size)) {
      if is_second_month_of_birth(date, event, dates) { event = :either }

      dates.push(ClearDate {
        ..date,
        other_days: other_days(marks, tokens[at], date),
        event: if date.event == :either { event } else { date.event },
        follows_born: ends_with_born(tokens[..at]),
        first: tokens[at].first,
        end: tokens[at + size - 1].end,
      })

      if date.year is not none { event = :either }
      at += size
    } else {
      event = event_after(marks, tokens, at, event)
      at += 1
    }
  }

  dates
}

// A date only fits another day if the wear before it has room for the rest of that day.
pub spec fn has_fair_other_days(marks: [Mark], date: ClearDate) -> Bool {
  every other in date.other_days {
    date.day is some(day)
      and date.first <= marks.size
      and ordinals.may_be_left_of(other, marks[..date.first], day)
  }
}

fn other_days(marks: [Mark], first: Token, date: ClearDate) -> List<Int> {
  day = date.day else return []
  if first.is_ordinal() { ordinals.with_lost_tens(marks[..first.first], day) } else { [] }
}

// Returns the date that starts at this token, and how many tokens it takes.
fn date_at(tokens: [Token], at: Size, event: Event) -> (ClearDate, Size)? {
  claim if tokens[at].is_year() { result is not none }
  claim if result is some((date, size)) {
    every token in tokens[at..].first_items(size) {
      if token.is_year() { date.has_year_of(token) }
    }
  }

  if tokens[at].year() is some(year) { return (ClearDate { year, is_dual: tokens[at].is_dual }, 1) }
  if at > 0 and tokens[at].is_number() and is_age_word(tokens[at - 1].text) { return none }

  (date, size) = try day_and_month(tokens[at..], event)
  if tokens.get(at + size) is some(next) and next.year() is some(year) {
    return (ClearDate { ..date, year, is_dual: next.is_dual }, size + 1)
  }

  if date.can_swap { none } else { (date, size) }
}

fn day_and_month(tokens: [Token], event: Event) -> (ClearDate, Size)? {
  claim if result is some((_, size)) {
    size <= tokens.size and every at in 0..size { not tokens[at].is_year() }
  }

  [first, second, ..] = tokens else return none
  if first.day() is some(day) {
    // In THE THIRD JUNE 4 1843, June has a day of its own.
    if second.month() is not none
        and tokens.get(2)?.day() is not none
        and tokens.get(3)?.year() is not none {
      return none
    }

    if second.month() is some(month) { return (ClearDate { day, month }, 2) }
    return (ClearDate { day, month: try second.day(), can_swap: true }, 2)
  }

  // Without a day before it, a word has to earn its place as a month. In ANN MAY 3 JUNE, the day
  // belongs to June.
  month = try first.month()
  if may_be_name(first, event) { return none }
  if second.day() is some(day) {
    is_before_month = tokens.get(2)?.month() is not none and not is_wish(tokens[2..])
    return if is_before_month { none } else { (ClearDate { day, month }, 2) }
  }

  next = try tokens[1..].first_where(token => not token.is_worn())
  is_day_or_year = next.is_number() or next.is_ordinal() or next.year() is not none
  if is_day_or_year { (ClearDate { month }, 1) } else { none }
}

// MAR[1] may be MARY. [1]MAR may be LAMAR, unless BORN or DIED has left the name behind.
fn may_be_name(token: Token, event: Event) -> Bool {
  token.text.size <= 3 and (token.may_go_on or (token.may_start_earlier and event == :either))
}

const wish_words = "HE SHE THEY HIS HER THEIR GOD LORD"

// Whether these begin like MAY SHE REST, whose MAY isn't a month.
fn is_wish(tokens: [Token]) -> Bool {
  tokens is [first, second, ..] and first.text == "MAY" and wish_words.words().has(second.text)
}

// What leads up to a month that has no clear day beside it or year after it.
type Lead =
  | event_word     // DIED JUNE, where no wear touches the month
  | earlier_event  // DIED AT YORK JUNE
  | year_of_death  // DIED 1843 JUNE
  | wear           // D[3] JUNE, where no wear touches the month

type Sequel =
  | end_or_age  // JUNE AGED 9
  | wear        // JUNE [4]
  | worn_word   // JUNE IN THE YE?R
  | clear_word  // JUNE IN PEACE

// Whether such a month is a date. MAY has stricter rules, since it may begin a worn MAY HE REST.
table is_date_alone(lead: Lead, sequel: Sequel, is_may: Bool) -> Bool {
  :event_word    | _                    | _     => true
  :earlier_event | :end_or_age or :wear | _     => true
  :earlier_event | :worn_word           | false => true
  :year_of_death | :end_or_age          | _     => true
  :year_of_death | :wear or :worn_word  | false => true
  :wear          | :end_or_age or :wear | _     => true
  _              | _                    | _     => false
}

// A month that's a date by itself, as in DIED [2] JUNE [4].
fn lone_month_at(tokens: [Token], at: Size, event: Event) -> (ClearDate, Size)? {
  (before, token) = (tokens[..at], tokens[at])
  if token.month() is none { return none }

  lead: Lead = if token.is_whole() and ends_with_event_word(before) {
    :event_word
  } else if event != :either {
    :earlier_event
  } else if token.is_whole() and before.last()?.is_worn() == true {
    :wear
  } else {
    return none
  }

  month_after(lead, tokens[at..], event)
}

// A month that comes after its year of death, as in DIED 1843 JUNE and DIED 1843 ON JUNE 14. It's
// part of the death, unless a year of its own follows.
fn late_month_at(tokens: [Token], at: Size, earlier: [ClearDate]) -> (ClearDate, Size)? {
  if tokens[at].month() is none or not awaits_month(earlier, tokens[..at]) { return none }

  (date, size) =
    try (date_at(tokens, at, :either) else month_after(:year_of_death, tokens[at..], :either))
  (ClearDate { ..date, event: if date.year is none { :death } else { :either } }, size)
}

// Whether these tokens end with a year of death that has no month, as in DIED 1843 IN.
fn awaits_month(dates: [ClearDate], before: [Token]) -> Bool {
  [.., last] = dates else return false

  // Wear parts the month from its year in DIED JUNE [2] 1843.
  has_month = last.month is not none
    or (dates is [.., earlier, _] and earlier.event == :death and earlier.year is none)
  last.event == :death and not has_month and last_word(before)?.end == last.end
}

// The month that begins these tokens, if it's a date after this lead.
fn month_after(lead: Lead, tokens: [Token], event: Event) -> (ClearDate, Size)? {
  token = tokens[0]
  is_date = not may_be_name(token, event)
    and is_date_alone(lead, sequel_of(tokens[1..]), token.text == "MAY")
  if is_date { (ClearDate { month: try token.month() }, 1) } else { none }
}

fn sequel_of(after: [Token]) -> Sequel {
  if after.is_empty() or is_age_word(after[0].text) { return :end_or_age }
  if after[0].is_worn() { return :wear }

  // This passes over the clear start of a worn phrase or day, as in IN THE YE?R and TWENTY F?RST.
  next = after.first_where(token => not token.may_lead_on())
  if next?.is_whole() == false { :worn_word } else { :clear_word }
}
