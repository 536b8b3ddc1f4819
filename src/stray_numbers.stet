// Finds a number on the stone that an entry doesn't account for, though no clear date rules it out.
import ./ages
import ./dates { ClearDate }
import ./overlay { Overlay }
import ./register { Life }
import ./worn_years

pub fn has_any(overlay: Overlay, clear_dates: [ClearDate], life: Life) -> Bool {
  has_stray_digit(overlay, clear_dates, life)
    or may_not_be_years(overlay, clear_dates)
    or worn_years.has_misfit(overlay.marks, clear_dates, life)
    or has_unchecked_birth(clear_dates, life)
}

// Clear dates have their own rule. This catches the rest, such as the wrong age or century.
fn has_stray_digit(overlay: Overlay, clear_dates: [ClearDate], life: Life) -> Bool {
  marks = overlay.marks
  has_no_age = life.birth_years() is none
  counts = ages.counts(marks)
  are_accounted_for = ages.are_accounted_for(marks, counts, life)
  var is_in_age = false
  for at, mark in marks {
    // An age can't be checked if the register has neither an age nor a birth.
    if has_no_age and overlay.has_role_at(at, :aged) { is_in_age = true }
    if is_in_age and mark.is_space() and not overlay.has_role_at(at - 1, :aged) {
      is_in_age = false
    }

    if not mark.may_be_digit() or is_in_age { continue }
    if clear_dates.any(date => date.first <= at < date.end) { continue }
    if counts.find_where(count => count.covers(at)) is some(index) {
      if are_accounted_for[index] { continue }
      return true
    }

    if mark.is_digit() and not overlay.is_as_read(at) { return true }

    // A wording can have every digit of 18[2] and still be another number, as 1[+7]8[7] is.
    adds_digit = overlay.steps[at].any(step => step is :added(_, symbol) and symbol.is_digit())
    if adds_digit and marks.get(at + 1)?.may_be_digit() == true { return true }
  }

  false
}

// A word such as MON?HS takes no points from the number before it, but that isn't sure to be years.
fn may_not_be_years(overlay: Overlay, clear_dates: [ClearDate]) -> Bool {
  age = overlay.stretch_of(:age) else return false
  ages.may_begin_with_unit(overlay.marks[age.end - Int(overlay.marks[age.end - 1].is_gap())..])
    and not clear_dates.any(date => date.first <= age.first < date.end)
}

// Any earlier year passes as a birth if the register has neither an age nor a birth. But it may be
// someone else's death, as in B.A., D. 1832.
fn has_unchecked_birth(clear_dates: [ClearDate], life: Life) -> Bool {
  life.birth_years() is none
    and not clear_dates.any(date => date.may_be_in(life.died.year))
    and clear_dates.any(
      date => date.event == :birth and date.year is not none and not date.follows_born
    )
}
