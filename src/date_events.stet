// Tells a birth from a death, first by the words before each date, and then by the dates' order.
// This is a part of dates.stet, since B and D are only such words if a date follows them.
part of dates

pub type Event = birth | death | either

// Whether DIED or the like stands in these marks, with no BORN after it.
pub fn leads_to_death(marks: [Mark]) -> Bool {
  tokens_of(marks).last_where(token => token.is_event_word()) is some(last) and last.text != "BORN"
}

// Whether AGED or the like stands in these marks, with no BORN or DIED after it.
pub fn leads_to_age(marks: [Mark]) -> Bool {
  last = tokens_of(marks).last_where(token => token.is_event_word() or is_age_word(token.text))
  last is some(word) and is_age_word(word.text)
}

// This passes over the rest of DEPARTED THIS LIFE and PASSED AWAY too.
fn ends_with_event_word(tokens: [Token]) -> Bool {
  last = tokens.last_where(
    token => not token.is_in_or_on() and token.text is not "THIS" | "LIFE" | "AWAY"
  )
  last?.is_event_word() == true
}

fn ends_with_born(tokens: [Token]) -> Bool {
  last = last_word(tokens) else return false
  last.text == "BORN" and last.is_whole()
}

// Which event the next date belongs to, going by the words up to this token.
fn event_after(marks: [Mark], tokens: [Token], at: Size, event: Event) -> Event {
  token = tokens[at]
  if token.text == "BORN" { return :birth }
  if is_death_word(token.text) { return :death }

  if is_event_letter(marks, tokens, at, event) {
    return if token.text == "B" { :birth } else { :death }
  }

  // The birth ends with its year, even if that's worn.
  if event == :birth and begins_with_worn_year(tokens[at..]) { :either } else { event }
}

// B and D may also be initials, so a date has to follow.
fn is_event_letter(marks: [Mark], tokens: [Token], at: Size, event: Event) -> Bool {
  tokens[at].text is "B" | "D"
    and tokens[at].is_whole()
    and not ends_abbreviation(marks, tokens, at)
    and at + 1 < tokens.size
    and date_at(tokens, at + 1, event) is not none
}

// Whether this letter goes with what's before it, as in M.D., LL.B., a worn ?.D. and 3D for 3RD.
fn ends_abbreviation(marks: [Mark], tokens: [Token], at: Size) -> Bool {
  last = tokens.get(at - 1) else return false
  if last.is_number() { return last.text.size <= 2 and last.end == tokens[at].first }
  if not last.is_worn() {
    return last.is_whole() and (last.text.size == 1 or last.text is "LL" | "PH")
  }

  stands_alone = last.first == 0 or marks[last.first - 1].is_space()
  stands_alone and last.room(marks) is some(room) and room <= 2
}

// ?790 is what's left of a year. So is 17[2], unless DIED is still to come, when it may be the
// 17th.
fn begins_with_worn_year(tokens: [Token]) -> Bool {
  first = tokens[0]
  if first.is_whole() or not first.is_number() { return false }
  number = first.text.to_int() else return false
  number > 31
    or (15 <= number <= 20 and first.may_go_on and not tokens.any(token => token.text == "DIED"))
}

// A birth has one month, so the second in BORN 3 MAY [4] - 19 JUNE is another date's.
fn is_second_month_of_birth(date: ClearDate, event: Event, earlier: [ClearDate]) -> Bool {
  event == :birth
    and date.month is not none
    and earlier.last() is some(last)
    and last.event == :birth
    and last.month is not none
}

// Settles which event a date is, now that all of them are known.
fn event_of(dates: [ClearDate], index: Size, tokens: [Token], marks: [Mark]) -> Event {
  date = dates[index]
  match date.event {
    :death => :death
    :birth => if is_sure_birth(dates, index, tokens, marks) { :birth } else { :either }
    :either => event_by_position(date, dates[index + 1..], marks[date.end..])
  }
}

// What comes after BORN may have led on to the death, as in BORN [12] 1843 and BORN AT YORK, FELL
// AT SEA 1843. It hasn't if there's too little of it, or if the death is somewhere else.
fn is_sure_birth(dates: [ClearDate], index: Size, tokens: [Token], marks: [Mark]) -> Bool {
  date = dates[index]
  before = tokens[..tokens.partition_point(token => token.first < date.first)]
  label = before.find_last_where(
    token => token.text == "BORN" or (token.text == "B" and token.is_whole())
  ) else panic("a birth follows BORN or B")
  between = before[label + 1..]
  may_be_lost_later =
    marks[date.end..].any(mark => mark.is_worn()) and not between.any(token => token.is_worn())
  is_at_most_a_day(between, marks)
    or may_be_lost_later
    or dates[index + 1..].any(other => other.event != :birth)
    or has_death(dates, tokens)
}

// Four letters would be room for a year, or for DIED.
fn is_at_most_a_day(tokens: [Token], marks: [Mark]) -> Bool {
  var room = 0
  for token in tokens {
    if token.is_whole() and not token.is_number() and not token.is_in_or_on() { return false }
    room += token.room(marks) else return false
  }

  room < 4
}

// Whether words give a death, even if its date is lost.
fn has_death(dates: [ClearDate], tokens: [Token]) -> Bool {
  dates.any(date => date.event == :death) or any at in 1..tokens.size {
    tokens[at - 1].text == "DIED" and (tokens[at].is_worn() or tokens[at].is_number())
  }
}

// Of two dates without labels, the first is the birth. One that nothing can follow is the death.
fn event_by_position(date: ClearDate, later: [ClearDate], rest: [Mark]) -> Event {
  if later.any(other => other.event == :birth) { return :either }

  is_repeated = later.any(other => {
    (date.year is not none and other.year is not none)
      or (date.month is not none and other.month is not none)
  })

  if is_repeated { :birth } else if rest.any(mark => mark.is_worn()) { :either } else { :death }
}
