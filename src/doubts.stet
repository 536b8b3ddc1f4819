// Reasons not to trust an entry that has no rival. The true owner may be missing from the register,
// and then the best entry can be far ahead and still be wrong.
import ./align { Alignment }
import ./dates { ClearDate }
import ./erectors { Credit }
import ./inscription { Mark, Stretch, outline }
import ./overlay { Overlay }
import ./own_surnames
import ./register { Entry, Register }
import ./relatives
import ./stray_numbers

pub table Doubt | reason: Str {
  little_read   | "too little was read"
  name_unread   | "too little of the name was read"
  name_differs  | "the name isn't quite what was read"
  relative      | "the name may be a relative's"
  stray_number  | "the entry doesn't account for a number on the stone"
  repeated      | "the entry also fits another person on this stone"
}

pub fn find(
  marks: [Mark],
  clear_dates: [ClearDate],
  entry: Entry,
  alignment: Alignment,
  register: Register,
  is_surname_understood: Bool = false,
) -> Doubt? {
  overlay = Overlay.of(marks, alignment)
  given = overlay.stretch_of(:given) else return :name_unread

  // A surname that's left out takes no marks.
  surname = overlay.stretch_of(:surname) else Stretch { first: given.end, end: given.end }
  is_surname_read = if is_surname_understood {
    own_surnames.may_be_understood(overlay, given)
  } else {
    own_surnames.is_half_read(overlay, surname, entry)
  }

  if overlay.count_read(given) == 0 or not is_surname_read { return :name_unread }
  if not alignment.leading().is_empty() and not marks[0].is_gap() { return :name_differs }
  if overlay.differs(given) or overlay.differs(surname) { return :name_differs }

  if own_surnames.may_be_relatives(overlay, given, surname, entry) { return :relative }

  // MARY ANN SMITH isn't Mary Jane Smith, but MARY WIFE OF JOHN SMITH may be.
  between = overlay.between(given, surname)
  if outline(between).bytes.any(byte => byte.is_letter())
      and not relatives.may_share_surname(between) {
    return :name_differs
  }

  // Nor is MARY ANN SMITH Ann Smith, though any other word may come before her name.
  before = outline(marks[..given.first])
  if before.words().last() is some(word) and is_given_name(word, register) { return :name_differs }

  start = min(overlay.opening_end(), given.first)
  if relatives.has_relation(marks[start..given.first]) { return :relative }
  if is_opening_forced(overlay) and relatives.ends_with_relation(marks[..start]) {
    return :relative
  }

  if erectors.is_erector(marks[..given.first], start, marks[surname.end..]) { return :relative }

  // One letter doesn't make the owner a namesake of the relative in A SON OF ALFRED SMITH.
  if overlay.count_read(given) == 1 and relatives.has_namesake(marks, entry.given) {
    return :relative
  }

  if stray_numbers.has_any(overlay, clear_dates, entry.life) { :stray_number } else { none }
}

// Whether an earlier person's ERECTED leads up to this name.
pub fn is_credited(marks: [Mark], alignment: Alignment, credit: Credit) -> Bool {
  if credit == :closed { return false }

  overlay = Overlay.of(marks, alignment)
  given = overlay.stretch_of(:given) else return false
  credit.after(marks[..given.first], overlay.opening_end()) == :open
}

// IN MEMORY OF can be fitted to the end of MOTHER IN [3] OF, by adding letters that have no room.
fn is_opening_forced(overlay: Overlay) -> Bool {
  overlay.steps.any(of_mark => of_mark.any(step => step is :added(:opening, _)))
}

fn is_given_name(word: Str, register: Register) -> Bool {
  word.size > 1 and register.first_names.has(word)
}
