// Reasons not to trust an entry that has no rival. The true owner may be missing from the register,
// and then the best entry can be far ahead and still be wrong.
import ./align { Alignment }
import ./dates { ClearDate }
import ./erectors { Credit }
import ./inscription { Mark, Stretch, outline }
import ./overlay { Overlay }
import ./own_surnames
import ./register { Entry, Register }
import ./relatives
import ./stray_numbers

pub table Doubt | reason: Str {
  little_read   | "too little was read"
  name_unread   | "too little of the name was read"
  name_differs  | "the name isn't quite what was read"
  relative      | "the name may be a relative's"
  stray_number  | "the entry doesn't account for a number on the stone"
  repeated      | "the entry also fits another person on this stone"
}

// Only one reason is printed, so the order of these tests matters. JOAN MARSH AGED 12 has the wrong
// name and the wrong age for John Marsh, and it's the name that's reported.
pub fn find(
  marks: [Mark],
  clear_dates: [ClearDate],
  entry: Entry,
  alignment: Alignment,
  register: Register,
  is_surname_understood: Bool = false,
) -> Doubt? {
  overlay = Overlay.of(marks, alignment)
  given = overlay.stretch_of(:given) else return :name_unread

  // A surname that's left out takes no marks.
  surname = overlay.stretch_of(:surname) else Stretch { first: given.end, end: given.end }
  is_surname_read = if is_surname_understood {
    own_surnames.may_be_understood(overlay, given)
  } else {
    own_surnames.is_half_read(overlay, surname, entry)
  }

  if overlay.count_read(given) == 0 or not is_surname_read { return :name_unread }
  if has_other_letters(overlay, given, surname) { return :name_differs }
  if own_surnames.may_be_relatives(overlay, given, surname, entry) { return :relative }
  if has_other_name(overlay, given, surname, register) { return :name_differs }
  if may_be_someone_else(overlay, given, surname, entry) { return :relative }
  if stray_numbers.has_any(overlay, clear_dates, entry.life) { return :stray_number }
  none
}

// Whether the name needs letters before the stone begins, or has one that weather can't explain.
fn has_other_letters(overlay: Overlay, given: Stretch, surname: Stretch) -> Bool {
  (not overlay.leading.is_empty() and not overlay.marks[0].is_gap())
    or overlay.differs(given)
    or overlay.differs(surname)
}

fn has_other_name(overlay: Overlay, given: Stretch, surname: Stretch, register: Register) -> Bool {
  // MARY ANN SMITH isn't Mary Jane Smith, but MARY WIFE OF JOHN SMITH may be.
  between = overlay.between(given, surname)
  if outline(between).bytes.any(byte => byte.is_letter())
      and not relatives.may_share_surname(between) {
    return true
  }

  // Nor is it Ann Smith, if the register has a Mary. Any other word may come before her name.
  before = outline(overlay.marks[..given.first])
  before.words().last() is some(word) and word.size > 1 and register.first_names.has(word)
}

// Whether the name may be that of a relative, or of whoever erected the stone.
fn may_be_someone_else(overlay: Overlay, given: Stretch, surname: Stretch, entry: Entry) -> Bool {
  before = overlay.marks[..given.first]
  start = min(overlay.opening_end(), given.first)

  // One letter doesn't make the owner a namesake of the relative in A SON OF ALFRED SMITH.
  is_initial = overlay.count_read(given) == 1
  relatives.has_relation(before[start..])
    or (is_opening_forced(overlay) and relatives.ends_with_relation(before[..start]))
    or (is_initial and relatives.has_namesake(overlay.marks, entry.given))
    or erectors.is_erector(before, start, overlay.marks[surname.end..])
}

// IN MEMORY OF can be fitted to the end of MOTHER IN [3] OF, by adding letters that have no room.
fn is_opening_forced(overlay: Overlay) -> Bool {
  overlay.steps.any(of_mark => of_mark.any(step => step is :added(:opening, _)))
}

// Whether an earlier person's ERECTED leads up to this name.
pub fn is_credited(marks: [Mark], alignment: Alignment, credit: Credit) -> Bool {
  if credit == :closed { return false }

  overlay = Overlay.of(marks, alignment)
  given = overlay.stretch_of(:given) else return false
  credit.after(marks[..given.first], overlay.opening_end()) == :open
}
