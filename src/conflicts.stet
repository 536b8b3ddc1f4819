// Decides whether a clearly read date contradicts an entry.
import ./clear_years
import ./dates { ClearDate }
import ./inscription { Mark }
import ./register { Date, Life, Register, Row }
import ./stone_dates { StoneDates }

pub fn is_possible(clear_dates: [ClearDate], life: Life) -> Bool {
  not clear_dates.any(date => contradicts(date, life))
}

// Whether this is an entry of the register, which none of the stone's dates contradicts.
pub spec fn allows(stone_dates: StoneDates, register: Register, index: Int) -> Bool {
  if not (0 <= index < register.rows.size) { return false }
  if stone_dates.is_empty() { return true }
  stone_dates.for_entry(register, index) returns _
    and every date in stone_dates.for_entry(register, index) {
      not contradicts(date, register.life(index))
    }
}

// This goes by the marks and the row alone, however dates are found and compared. No year in digits
// is after the death, or is neither of the register's two, unless it's one such as 1749/50 whose
// second year is.
pub spec fn has_no_wrong_year(marks: [Mark], row: Row) -> Bool {
  every at in 0..marks.size {
    if clear_years.year_at(marks, at) is some(year) {
      is_own_year(year, row) or (clear_years.is_dual_at(marks, at) and is_own_year(year + 1, row))
    }
  }
}

spec fn is_own_year(year: Int, row: Row) -> Bool {
  year == row.died.year
    or (year < row.died.year and (year == row.born.year or not (1000 <= row.born.year <= 9999)))
}

pub proof fn allows_no_wrong_year(
  marks: [Mark],
  stone_dates: StoneDates,
  register: Register,
  index: Int,
) {
  require stone_dates.have_every_year(marks), allows(stone_dates, register, index)
  claim has_no_wrong_year(marks, register.rows[index])
}

// Whether this contradicts everyone who died in this year.
pub fn rules_out_year(date: ClearDate, died: Int) -> Bool {
  date.year is some(year) and (year > died or (date.event == :death and not date.may_be_in(died)))
}

// Whether this contradicts everyone who died on this day, in any year.
pub fn rules_out_day(date: ClearDate, month: Int?, day: Int?) -> Bool {
  date.event == :death and not agrees_in_day(date, month, day)
}

pub fn contradicts(date: ClearDate, life: Life) -> Bool {
  // A search can pass over these without trying them.
  claim if rules_out_year(date, life.died.year) { result }
  claim if rules_out_day(date, life.died.month, life.died.day) { result }

  // No stone bears a year after its owner's death.
  claim if date.year is some(year) and year > life.died.year { result }

  // A year that's neither of the register's two never passes, whichever event it's taken for.
  claim if life.born is some(born) {
    if has_other_year(date, born.year) and has_other_year(date, life.died.year) { result }
  }

  // A death with the wrong year, month or day never passes, unless wear may hide part of that day.
  claim if date.event == :death and has_other_year(date, life.died.year) { result }
  claim if date.event == :death and not date.can_swap {
    (if date.month is some(read) and life.died.month is some(month) and read != month { result })
      and (if date.day is some(read) and life.died.day is some(day) and read != day {
        result or date.other_days.has(day)
      })
  }

  // Whichever event a date is taken for, all of it has to fit the death or all of it the birth.
  claim if not result {
    (date.event != :birth and fits(date, life.died))
      or (date.event != :death and if life.born is some(born) { fits(date, born) })
  }

  // If the register has only an age, a birth has to be within a year of what that implies.
  claim if not result and life.born is none and life.age is some(age) {
    not has_other_year(date, life.died.year)
      or not has_other_year(date, life.died.year - age)
      or not has_other_year(date, life.died.year - age - 1)
  }

  // If it has neither, only a date that's taken for a birth can pass without fitting the death.
  claim if not result and life.born is none and life.age is none {
    date.event == :birth or fits(date, life.died)
  }

  // The register's own dates are never held against it, even if parts of them are lost.
  claim if date.event != :birth and fits(date, life.died) { not result }
  claim if date.event != :death and life.born is some(born) and born.year <= life.died.year {
    if fits(date, born)
        and (date.event == :birth or date.year is not none or born.month is not none) {
      not result
    }
  }

  if date.year is some(year) and year > life.died.year { return true }
  match date.event {
    :death => not agrees(date, life.died)
    :birth => not can_be_birth(date, life)
    :either => not agrees(date, life.died)
      and not (can_be_birth(date, life) and is_birth_recorded(date, life))
  }
}

// Whether no part that both have differs, in one of the ways that the date can be read.
pub spec fn fits(date: ClearDate, recorded: Date) -> Bool {
  not has_other_year(date, recorded.year)
    and (is_day_of(date.day, date.month, recorded)
      or (date.can_swap and is_day_of(date.month, date.day, recorded))
      or (recorded.day is some(day)
        and date.other_days.has(day)
        and is_day_of(none, date.month, recorded)))
}

// Only a year such as 1749/50 stands for two.
spec fn has_other_year(date: ClearDate, recorded: Int) -> Bool {
  date.year is some(year) and year != recorded and not (date.is_dual and year + 1 == recorded)
}

spec fn is_day_of(day: Int?, month: Int?, recorded: Date) -> Bool {
  not (differ(day, recorded.day) or differ(month, recorded.month))
}

spec fn differ(a: Int?, b: Int?) -> Bool { a is some(x) and b is some(y) and x != y }

fn agrees(date: ClearDate, recorded: Date) -> Bool {
  (date.year is none or date.may_be_in(recorded.year))
    and agrees_in_day(date, recorded.month, recorded.day)
}

fn agrees_in_day(date: ClearDate, month: Int?, day: Int?) -> Bool {
  day_fits = can_equal(date.day, day) or date.other_days.any(other => day == other)
  as_written = can_equal(date.month, month) and day_fits
  swapped = can_equal(date.day, month) and can_equal(date.month, day)
  as_written or (date.can_swap and swapped)
}

// A part that either side lacks contradicts nothing.
fn can_equal(read: Int?, recorded: Int?) -> Bool {
  read is none or recorded is none or read == recorded
}

fn can_be_birth(date: ClearDate, life: Life) -> Bool {
  if life.born is some(born) { return agrees(date, born) }
  (earliest, latest) = life.birth_years() else return true
  date.year is none or date.may_be_in(earliest) or date.may_be_in(latest)
}

// Almost any date could be a birth that the register doesn't record. So a date that isn't known to
// be a birth only passes as one if the register has something to check it by.
fn is_birth_recorded(date: ClearDate, life: Life) -> Bool {
  if date.year is not none { life.birth_years() is not none } else { life.born?.month is not none }
}
