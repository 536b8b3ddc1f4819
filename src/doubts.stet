// Reasons not to trust an entry that has no rival. The true owner may be missing from the register,
// and then the best entry can be far ahead and still be wrong.
import ./ages
import ./align { Alignment, Step }
import ./dates { ClearDate }
import ./erectors { Credit }
import ./inscription { Mark, Stretch, outline }
import ./profile { Profile }
import ./register { Entry, Life, Register }
import ./relatives
import ./wordings { Role, Wordings }
import ./words { first_word, has_clear_words_at }
import ./worn_years

pub table Doubt | reason: Str {
  little_read   | "too little was read"
  name_unread   | "too little of the name was read"
  name_differs  | "the name isn't quite what was read"
  relative      | "the name may be a relative's"
  stray_number  | "the entry doesn't account for a number on the stone"
  repeated      | "the entry also fits another person on this stone"
}

pub fn find(
  marks: [Mark],
  clear_dates: [ClearDate],
  entry: Entry,
  alignment: Alignment,
  register: Register,
  is_surname_understood: Bool = false,
) -> Doubt? {
  steps = alignment.by_mark()
  given = stretch_of(steps, :given) else return :name_unread

  // A surname that's left out takes no marks.
  surname = stretch_of(steps, :surname) else Stretch { first: given.end, end: given.end }
  is_surname_read = if is_surname_understood {
    needs_no_surname(marks, steps, given)
  } else {
    is_half_read(marks, steps, surname, entry)
  }

  if count_read(marks, steps, given) == 0 or not is_surname_read { return :name_unread }
  if not alignment.leading().is_empty() and not marks[0].is_gap() { return :name_differs }
  if differs(marks, steps, given) or differs(marks, steps, surname) { return :name_differs }

  if may_be_relatives_surname(marks, steps, given, surname, entry) { return :relative }

  // MARY ANN SMITH isn't Mary Jane Smith, but MARY WIFE OF JOHN SMITH may be.
  between = marks[min(given.end, surname.first)..surname.first]
  if outline(between).bytes.any(byte => byte.is_letter())
      and not relatives.may_share_surname(between) {
    return :name_differs
  }

  // Nor is MARY ANN SMITH Ann Smith, though any other word may come before her name.
  before = outline(marks[..given.first])
  if before.words().last() is some(word) and is_given_name(word, register) { return :name_differs }

  start = min(after_opening(marks, steps), given.first)
  if relatives.has_relation(marks[start..given.first]) { return :relative }
  if is_opening_forced(steps) and relatives.ends_with_relation(marks[..start]) { return :relative }
  if erectors.is_erector(marks[..given.first], start, marks[surname.end..]) { return :relative }

  // One letter doesn't make the owner a namesake of the relative in A SON OF ALFRED SMITH.
  if count_read(marks, steps, given) == 1 and is_named_as_relative(marks, entry) {
    return :relative
  }

  is_stray = has_stray_number(marks, steps, clear_dates, entry)
    or may_not_be_years(marks, steps, clear_dates)
    or worn_years.has_misfit(marks, clear_dates, entry.life)
    or has_unchecked_birth(clear_dates, entry.life)
  if is_stray { :stray_number } else { none }
}

fn may_be_relatives_surname(
  marks: [Mark],
  steps: [[Step]],
  given: Stretch,
  surname: Stretch,
  entry: Entry,
) -> Bool {
  if not is_only_after(1, marks, given, surname, entry) { return false }

  // In ANN WIFE OF JOHN COLE AND DAUGHTER OF JOHN MARSH, she's no longer Marsh.
  if is_only_after(2, marks, given, surname, entry) { return true }

  // A worn word is let off, unless the relative has the entry's whole name.
  if clear_word_after(marks, steps, given) is none { return is_named_as_relative(marks, entry) }
  surname_after(marks, steps, given) is not none
}

// The word after the given names, if it may be a surname and the entry's is only a relative's.
pub fn other_surname(marks: [Mark], entry: Entry, alignment: Alignment) -> Text? {
  steps = alignment.by_mark()
  (given, surname) = (try stretch_of(steps, :given), try stretch_of(steps, :surname))
  if not is_only_after(1, marks, given, surname, entry) { return none }
  surname_after(marks, steps, given)
}

fn surname_after(marks: [Mark], steps: [[Step]], given: Stretch) -> Text? {
  word = try clear_word_after(marks, steps, given)
  is_ordinary =
    relatives.is_ordinary(word) or relatives.begins_with_relation(marks[given.end + 1..])
  if is_ordinary { none } else { word }
}

// Whether it takes this many of WIFE OF or the like to get from the given names to the surname. If
// that's on the stone twice, the alignment may have passed over the first.
fn is_only_after(
  count: Int,
  marks: [Mark],
  given: Stretch,
  surname: Stretch,
  entry: Entry,
) -> Bool {
  between = marks[min(given.end, surname.first)..surname.first]
  earlier = between[..relatives.relation_starts(between).get(count - 1) else return false]
  alignment = align.trace_best(Profile.of(earlier), Wordings.of_surname(entry))
  not is_surname_sure(earlier, entry, alignment)
}

// Whether the entry's first given name, in any of its forms, is clear after a clear WIFE OF.
fn is_named_as_relative(marks: [Mark], entry: Entry) -> Bool {
  names = wordings.given_forms(entry.given).flat_map(family => family.heads)
  any at, is_about in relatives.marks_about_relatives(marks) {
    is_about and names.any(name => has_clear_words_at(marks, at, name))
  }
}

// Whether half of the surname was read, with no letter that weather can't explain.
pub fn is_surname_sure(marks: [Mark], entry: Entry, alignment: Alignment) -> Bool {
  steps = alignment.by_mark()
  surname = stretch_of(steps, :surname) else return false
  lacks_start = alignment.leading().any(step => step.role() == :surname) and not marks[0].is_gap()
  is_half_read(marks, steps, surname, entry)
    and not lacks_start
    and not differs(marks, steps, surname)
}

fn is_half_read(marks: [Mark], steps: [[Step]], surname: Stretch, entry: Entry) -> Bool {
  2 * count_read(marks, steps, surname) >= entry.surname.size
}

// An understood surname counts as read if the text can't be giving its person another.
fn needs_no_surname(marks: [Mark], steps: [[Step]], given: Stretch) -> Bool {
  word = clear_word_after(marks, steps, given) else return false
  is_no_surname = word[0].is_digit()
    or relatives.is_kinship(word)
    or word is "HIS" | "HER" | "THEIR" | "THE" | "BELOVED" | "WHO" | "BORN" | "DIED" | "AGED"
  is_no_surname and relatives.relates_only_to_the_above(marks)
}

// The next word may be lost in a gap that the given names only partly fill.
fn clear_word_after(marks: [Mark], steps: [[Step]], given: Stretch) -> Text? {
  if steps[given.end - 1].last()?.role() != :given { return none }
  if not (try marks.get(given.end)).is_space() { return none }

  word = first_word(marks[given.end + 1..], :at_space)
  if word.any(mark => mark.is_worn()) { none } else { outline(word) }
}

// Whether an earlier person's ERECTED leads up to this name.
pub fn is_credited(marks: [Mark], alignment: Alignment, credit: Credit) -> Bool {
  if credit == :closed { return false }

  steps = alignment.by_mark()
  given = stretch_of(steps, :given) else return false
  credit.after(marks[..given.first], after_opening(marks, steps)) == :open
}

// An opening leads up to the owner, whoever was named before it. But a worn HERE LIETH THE BODY OF
// may have been stretched over SON OF, so one that isn't what was read doesn't count.
pub fn after_opening(marks: [Mark], steps: [[Step]]) -> Size {
  opening = stretch_of(steps, :opening) else return 0
  if differs(marks, steps, opening) { 0 } else { opening.end }
}

// IN MEMORY OF can be fitted to the end of MOTHER IN [3] OF, by adding letters that have no room.
fn is_opening_forced(steps: [[Step]]) -> Bool {
  steps.any(of_mark => of_mark.any(step => step is :added(:opening, _)))
}

fn is_given_name(word: Str, register: Register) -> Bool {
  word.size > 1 and register.first_names.has(word)
}

// The marks that a phrase touches.
fn stretch_of(steps: [[Step]], role: Role) -> Stretch? {
  first = try steps.find_where(of_mark => of_mark.any(step => step.role() == role))
  last = try steps.find_last_where(of_mark => of_mark.any(step => step.role() == role))
  Stretch { first, end: last + 1 }
}

fn count_read(marks: [Mark], steps: [[Step]], stretch: Stretch) -> Int {
  var count = 0
  for at in stretch.first..stretch.end {
    if marks[at].is_letter() and is_as_read(marks[at], steps[at]) { count += 1 }
  }

  count
}

// Whether the wording has what was read at this mark, or one of its alternatives.
fn is_as_read(mark: Mark, steps: [Step]) -> Bool {
  align.paired_symbol(steps) is some(symbol) and mark.shows(symbol)
}

// Weather can explain a letter that looks like another, but not one that's unlike it, missing or
// left over. Those may be the difference between two names, as in JOAN and JOHN.
fn differs(marks: [Mark], steps: [[Step]], stretch: Stretch) -> Bool {
  if marks.get(stretch.first - 1) is some(mark)
      and mark.is_letter()
      and steps[stretch.first - 1].has(:aside) {
    return true
  }

  if marks.get(stretch.end) is some(mark) and mark.is_letter() and steps[stretch.end].has(:aside) {
    return true
  }

  for at in stretch.first..stretch.end {
    if marks[at].is_gap() { continue }
    for step in steps[at] {
      match step {
        :paired(_, symbol) => if not marks[at].may_have_been(symbol) { return true }
        :added(_, symbol) => if symbol != ' ' { return true }
        :dropped(_) => if marks[at].is_letter() { return true }
        :parting | :aside => {}
      }
    }
  }

  false
}

// Clear dates have their own rule. This catches the rest, such as the wrong age or century.
fn has_stray_number(
  marks: [Mark],
  steps: [[Step]],
  clear_dates: [ClearDate],
  entry: Entry,
) -> Bool {
  has_no_age = entry.life.birth_years() is none
  counts = ages.counts(marks)
  are_accounted_for = ages.are_accounted_for(marks, counts, entry.life)
  var is_in_age = false
  for at, mark in marks {
    // An age can't be checked if the register has neither an age nor a birth.
    if has_no_age and steps[at].any(step => step.role() == :aged) { is_in_age = true }
    if is_in_age and mark.is_space() and not steps[at - 1].any(step => step.role() == :aged) {
      is_in_age = false
    }

    if not mark.may_be_digit() or is_in_age { continue }
    if clear_dates.any(date => date.first <= at < date.end) { continue }
    if counts.find_where(count => count.covers(at)) is some(index) {
      if are_accounted_for[index] { continue }
      return true
    }

    if mark.is_digit() and not is_as_read(mark, steps[at]) { return true }

    // A wording can have every digit of 18[2] and still be another number, as 1[+7]8[7] is.
    adds_digit = steps[at].any(step => step is :added(_, symbol) and symbol.is_digit())
    if adds_digit and marks.get(at + 1)?.may_be_digit() == true { return true }
  }

  false
}

// A word such as MON?HS takes no points from the number before it, but that isn't sure to be years.
fn may_not_be_years(marks: [Mark], steps: [[Step]], clear_dates: [ClearDate]) -> Bool {
  age = stretch_of(steps, :age) else return false
  ages.may_begin_with_unit(marks[age.end - Int(marks[age.end - 1].is_gap())..])
    and not clear_dates.any(date => date.first <= age.first < date.end)
}

// Any earlier year passes as a birth if the register has neither an age nor a birth. But it may be
// someone else's death, as in B.A., D. 1832.
fn has_unchecked_birth(clear_dates: [ClearDate], life: Life) -> Bool {
  life.birth_years() is none
    and not clear_dates.any(date => date.may_be_in(life.died.year))
    and clear_dates.any(
      date => date.event == :birth and date.year is not none and not date.follows_born
    )
}
