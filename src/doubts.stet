// Reasons not to trust an entry that has no rival. The true owner may be missing from the register,
// and then the best entry can be far ahead and still be wrong.
import ./align { Alignment }
import ./dates { ClearDate }
import ./erectors { Credit }
import ./inscription { Mark, Stretch, outline }
import ./overlay { Overlay }
import ./profile { Profile }
import ./register { Entry, Register }
import ./relatives
import ./stray_numbers
import ./wordings { Wordings }
import ./words { has_clear_words_at }

pub table Doubt | reason: Str {
  little_read   | "too little was read"
  name_unread   | "too little of the name was read"
  name_differs  | "the name isn't quite what was read"
  relative      | "the name may be a relative's"
  stray_number  | "the entry doesn't account for a number on the stone"
  repeated      | "the entry also fits another person on this stone"
}

pub fn find(
  marks: [Mark],
  clear_dates: [ClearDate],
  entry: Entry,
  alignment: Alignment,
  register: Register,
  is_surname_understood: Bool = false,
) -> Doubt? {
  overlay = Overlay.of(marks, alignment)
  given = overlay.stretch_of(:given) else return :name_unread

  // A surname that's left out takes no marks.
  surname = overlay.stretch_of(:surname) else Stretch { first: given.end, end: given.end }
  is_surname_read = if is_surname_understood {
    needs_no_surname(overlay, given)
  } else {
    is_half_read(overlay, surname, entry)
  }

  if overlay.count_read(given) == 0 or not is_surname_read { return :name_unread }
  if not alignment.leading().is_empty() and not marks[0].is_gap() { return :name_differs }
  if overlay.differs(given) or overlay.differs(surname) { return :name_differs }

  if may_be_relatives_surname(overlay, given, surname, entry) { return :relative }

  // MARY ANN SMITH isn't Mary Jane Smith, but MARY WIFE OF JOHN SMITH may be.
  between = overlay.between(given, surname)
  if outline(between).bytes.any(byte => byte.is_letter())
      and not relatives.may_share_surname(between) {
    return :name_differs
  }

  // Nor is MARY ANN SMITH Ann Smith, though any other word may come before her name.
  before = outline(marks[..given.first])
  if before.words().last() is some(word) and is_given_name(word, register) { return :name_differs }

  start = min(overlay.opening_end(), given.first)
  if relatives.has_relation(marks[start..given.first]) { return :relative }
  if is_opening_forced(overlay) and relatives.ends_with_relation(marks[..start]) {
    return :relative
  }

  if erectors.is_erector(marks[..given.first], start, marks[surname.end..]) { return :relative }

  // One letter doesn't make the owner a namesake of the relative in A SON OF ALFRED SMITH.
  if overlay.count_read(given) == 1 and is_named_as_relative(marks, entry) { return :relative }

  if stray_numbers.has_any(overlay, clear_dates, entry.life) { :stray_number } else { none }
}

fn may_be_relatives_surname(
  overlay: Overlay,
  given: Stretch,
  surname: Stretch,
  entry: Entry,
) -> Bool {
  if not is_only_after(1, overlay, given, surname, entry) { return false }

  // In ANN WIFE OF JOHN COLE AND DAUGHTER OF JOHN MARSH, she's no longer Marsh.
  if is_only_after(2, overlay, given, surname, entry) { return true }

  // A worn word is let off, unless the relative has the entry's whole name.
  if overlay.clear_word_after(given) is none { return is_named_as_relative(overlay.marks, entry) }
  surname_after(overlay, given) is not none
}

// The word after the given names, if it may be a surname and the entry's is only a relative's.
pub fn other_surname(marks: [Mark], entry: Entry, alignment: Alignment) -> Text? {
  overlay = Overlay.of(marks, alignment)
  (given, surname) = (try overlay.stretch_of(:given), try overlay.stretch_of(:surname))
  if not is_only_after(1, overlay, given, surname, entry) { return none }
  surname_after(overlay, given)
}

fn surname_after(overlay: Overlay, given: Stretch) -> Text? {
  word = try overlay.clear_word_after(given)
  is_ordinary =
    relatives.is_ordinary(word) or relatives.begins_with_relation(overlay.marks[given.end + 1..])
  if is_ordinary { none } else { word }
}

// Whether it takes this many of WIFE OF or the like to get from the given names to the surname. If
// that's on the stone twice, the alignment may have passed over the first.
fn is_only_after(
  count: Int,
  overlay: Overlay,
  given: Stretch,
  surname: Stretch,
  entry: Entry,
) -> Bool {
  between = overlay.between(given, surname)
  earlier = between[..relatives.relation_starts(between).get(count - 1) else return false]
  alignment = align.trace_best(Profile.of(earlier), Wordings.of_surname(entry))
  not is_surname_sure(earlier, entry, alignment)
}

// Whether the entry's first given name, in any of its forms, is clear after a clear WIFE OF.
fn is_named_as_relative(marks: [Mark], entry: Entry) -> Bool {
  names = wordings.given_forms(entry.given).flat_map(family => family.heads)
  any at, is_about in relatives.marks_about_relatives(marks) {
    is_about and names.any(name => has_clear_words_at(marks, at, name))
  }
}

// Whether half of the surname was read, with no letter that weather can't explain.
pub fn is_surname_sure(marks: [Mark], entry: Entry, alignment: Alignment) -> Bool {
  overlay = Overlay.of(marks, alignment)
  surname = overlay.stretch_of(:surname) else return false
  lacks_start = alignment.leading().any(step => step.role() == :surname) and not marks[0].is_gap()
  is_half_read(overlay, surname, entry) and not lacks_start and not overlay.differs(surname)
}

fn is_half_read(overlay: Overlay, surname: Stretch, entry: Entry) -> Bool {
  2 * overlay.count_read(surname) >= entry.surname.size
}

// An understood surname counts as read if the text can't be giving its person another.
fn needs_no_surname(overlay: Overlay, given: Stretch) -> Bool {
  word = overlay.clear_word_after(given) else return false
  is_no_surname = word[0].is_digit()
    or relatives.is_kinship(word)
    or word is "HIS" | "HER" | "THEIR" | "THE" | "BELOVED" | "WHO" | "BORN" | "DIED" | "AGED"
  is_no_surname and relatives.relates_only_to_the_above(overlay.marks)
}

// Whether an earlier person's ERECTED leads up to this name.
pub fn is_credited(marks: [Mark], alignment: Alignment, credit: Credit) -> Bool {
  if credit == :closed { return false }

  overlay = Overlay.of(marks, alignment)
  given = overlay.stretch_of(:given) else return false
  credit.after(marks[..given.first], overlay.opening_end()) == :open
}

// IN MEMORY OF can be fitted to the end of MOTHER IN [3] OF, by adding letters that have no room.
fn is_opening_forced(overlay: Overlay) -> Bool {
  overlay.steps.any(of_mark => of_mark.any(step => step is :added(:opening, _)))
}

fn is_given_name(word: Str, register: Register) -> Bool {
  word.size > 1 and register.first_names.has(word)
}
