// Says whether an entry's surname is the owner's own. It may have been read, or be understood from
// an earlier person, or be just a relative's.
import ./align { Alignment }
import ./alphabet { Symbol }
import ./conflicts
import ./date_tokens
import ./family_surnames { are_one }
import ./inscription { Mark, Stretch }
import ./ordinals
import ./overlay { Overlay }
import ./profile { Profile }
import ./register { Entry, Register }
import ./relatives
import ./stone_dates { StoneDates }
import ./wordings { Wordings }

// These aren't taken for a surname, after the given names. A word that's often a surname too, such
// as YOUNG, LITTLE or DARLING, isn't one of these.
const ordinary_words = """
  THE YE A AN AND OF IN AT TO FOR BY HIS HER THEIR OUR MY HE SHE WHO WAS IS BORN NEE LATE FORMERLY
  BELOVED LOVED LOVING DEAR DEARLY DEAREST MUCH WELL VERY AFFECTIONATE DEVOTED FAITHFUL DUTIFUL
  ELDEST OLDEST YOUNGEST ELDER OLDER YOUNGER ONLY LAST SOLE SURVIVING TWIN ADOPTED BABY GREAT GRAND
  HALF SPINSTER JUNIOR JUNR SENIOR SENR
  """

// An understood surname isn't in the person's text at all, so fewer words vouch for it. ANN THEIR
// DAUGHTER may be a confident match, but not ANN ELDEST DAUGHTER OF THE ABOVE.
const words_that_vouch = "HIS HER THEIR THE BELOVED WHO BORN DIED AGED"

// Whether half of the surname was read, with no letter that weather can't explain.
pub fn is_sure(marks: [Mark], entry: Entry, alignment: Alignment) -> Bool {
  overlay = Overlay.of(marks, alignment)
  surname = overlay.stretch_of(:surname) else return false
  lacks_start = overlay.leading.any(step => step.role() == :surname) and not marks[0].is_gap()
  is_half_read(overlay, surname, entry) and not lacks_start and not overlay.differs(surname)
}

pub fn is_half_read(overlay: Overlay, surname: Stretch, entry: Entry) -> Bool {
  2 * overlay.count_read(surname) >= entry.surname.size
}

// An understood surname counts as read if the text can't be giving its person another.
pub fn may_be_understood(overlay: Overlay, given: Stretch) -> Bool {
  word = overlay.clear_word_after(given) else return false
  (word[0].is_digit() or relatives.is_kinship(word) or words_that_vouch.words().has(word))
    and relatives.relates_only_to_the_above(overlay.marks)
}

// Whether the entry's surname is only found after WIFE OF or the like, and the owner may have
// another.
pub fn may_be_relatives(overlay: Overlay, given: Stretch, surname: Stretch, entry: Entry) -> Bool {
  if not is_only_after(1, overlay, given, surname, entry) { return false }

  // In ANN WIFE OF JOHN COLE AND DAUGHTER OF JOHN MARSH, she's no longer Marsh.
  if is_only_after(2, overlay, given, surname, entry) { return true }

  // A worn word is let off, unless the relative has the entry's whole name.
  if overlay.clear_word_after(given) is none {
    return relatives.has_namesake(overlay.marks, entry.given)
  }

  surname_after(overlay, given) is not none
}

// The word after the given names, if it may be a surname and the entry's is only a relative's.
pub fn other_surname(marks: [Mark], entry: Entry, alignment: Alignment) -> Text? {
  overlay = Overlay.of(marks, alignment)
  (given, surname) = (try overlay.stretch_of(:given), try overlay.stretch_of(:surname))
  if not is_only_after(1, overlay, given, surname, entry) { return none }
  surname_after(overlay, given)
}

fn surname_after(overlay: Overlay, given: Stretch) -> Text? {
  word = try overlay.clear_word_after(given)
  is_no_surname =
    is_ordinary(word) or relatives.begins_with_relation(overlay.marks[given.end + 1..])
  if is_no_surname { none } else { word }
}

// Whether this word may lead from a given name up to WIFE OF or the like, and be no surname.
fn is_ordinary(word: Str) -> Bool {
  word[0].is_digit()
    or relatives.is_kinship(word)
    or ordinary_words.words().has(word)
    or ordinals.read(word) is not none
    or date_tokens.is_death_word(word)
    or date_tokens.is_age_word(word)
}

// Whether it takes this many of WIFE OF or the like to get from the given names to the surname. If
// that's on the stone twice, the alignment may have passed over the first.
fn is_only_after(
  count: Int,
  overlay: Overlay,
  given: Stretch,
  surname: Stretch,
  entry: Entry,
) -> Bool {
  between = overlay.between(given, surname)
  earlier = between[..relatives.relation_starts(between).get(count - 1) else return false]
  alignment = align.trace_best(Profile.of(earlier), Wordings.of_surname(entry))
  not is_sure(earlier, entry, alignment)
}

// A first given name and a surname.
pub data Name { first: List<Symbol>, surname: List<Symbol> }

// In ANN COLE DAUGHTER OF WILLIAM THACKERAY, Ann Thackeray earns more than Ann Cole, just because
// her name is longer. This gives the stone's own name, if this entry may be hiding it in that way.
pub fn hidden_name(marks: [Mark], register: Register, index: Size, alignment: Alignment) -> Name? {
  // A stone can have thousands of candidates, and this passes over most of them quickly.
  if not has_text_before_surname(alignment) { return none }

  entry = register.entry(index)
  word = try other_surname(marks, entry, alignment)
  Name { first: first_name(entry.given), surname: alphabet.symbols_of(word) }
}

// The uncontradicted entries that have one of these names, in the register's order.
pub fn entries_named(names: [Name], stone_dates: StoneDates, register: Register) -> List<Size> {
  claim every index in result { conflicts.allows(stone_dates, register, index) }

  var found = List<Size>()
  for index, row in register.rows {
    is_named = names.any(name => {
      are_one(register.surnames[row.surname].symbols, name.surname)
        and first_name(register.given_names[row.given].symbols) == name.first
    })

    if is_named
        and conflicts.is_possible(stone_dates.for_entry(register, index), register.life(index)) {
      found.push(index)
    }
  }

  found
}

fn has_text_before_surname(alignment: Alignment) -> Bool {
  first = alignment.steps.find_where(step => step.role() == :surname) else return false
  alignment.steps.get(first - 1) == :aside
}

fn first_name(given: [Symbol]) -> [Symbol] { given[..given.find(' ') else given.size] }
