// Finds the names of whoever erected a stone. The text is read as a list of cues, which are its
// ERECTEDs and its BYs, and a name is judged by the cues before it.
import ./dates
import ./inscription { Mark, outline }
import ./words {
  begins_opening, could_be, first_word, follows_letter, has_clear_words_at, has_whole_words_at,
  past_space, possible_ends,
}

// ERECTED may be worn, and so may a BY that comes straight after it. A later BY has to be clear.
type CueKind = erected | erected_by | by

data Cue { kind: CueKind, first: Size }

fn cues_in(marks: [Mark]) -> List<Cue> {
  var cues = List<Cue>()
  for first in 0..marks.size {
    if cue_at(marks, first) is some(kind) { cues.push(Cue { kind, first }) }
  }

  cues
}

fn cue_at(marks: [Mark], first: Size) -> CueKind? {
  if follows_letter(marks, first) { return none }
  if has_clear_words_at(marks, first, "BY") { return :by }

  // A worn ERECTED only counts if the text goes on.
  var ends = possible_ends(marks, first, "ERECTED".size)
  ends.retain(end => end < marks.size and could_be(marks[first..end], "ERECTED"))
  if ends.any(end => may_be_by(marks, end)) { return :erected_by }
  if not ends.is_empty() or has_clear_words_at(marks, first, "ERECTED") { :erected } else { none }
}

// A gap at the end of ERECTED may have taken some of BY too.
fn may_be_by(marks: [Mark], end: Size) -> Bool {
  begins_with_by(marks[end..]) or (marks[end - 1].is_gap() and begins_with_by(marks[end - 1..]))
}

fn begins_with_by(marks: [Mark]) -> Bool {
  not marks[0].is_letter() and could_be(first_word(marks[past_space(marks, 0)..], :at_space), "BY")
}

// Whether a person's own text says that the name between these marks erected the stone. Any BY of
// an ERECTED counts from `opening_end` on, even that of ERECTED IN MEMORY OF ANN BY JOHN SMITH.
pub fn is_erector(before: [Mark], opening_end: Size, after: [Mark]) -> Bool {
  cues = cues_in(before)

  // A later BY is missed if a gap joins it to the name, as in BY[2]OHN.
  has_later_by = any at in 1..cues.size {
    cues[at - 1].kind != :by
      and cues[at].kind == :by
      and opening_end <= cues[at].first < before.size - "BY".size
  }

  has_later_by
    or cues_in(before[opening_end..]).any(cue => cue.kind == :erected_by)
    or outline(after).starts_with(" ERECTED THIS")
}

// What the cues so far pass on to the next person: nothing, an ERECTED that has no BY yet, or a
// list of erectors that may go on. Unlike in a person's own text, only the last ERECTED counts, and
// any clear opening ends its list.
pub type Credit = closed | awaits_by | open

// `opening_end` is where an alignment ends an opening, which may be worn, or else it's 0.
pub fn Credit.after(self, marks: [Mark], opening_end: Size) -> Credit {
  var credit = self, list_start: Size = 0
  for cue in cues_in(marks) {
    if cue.kind == :by and credit != :awaits_by { continue }
    credit = if cue.kind == :erected { :awaits_by } else { :open }
    list_start = cue.first + 1
  }

  is_ended = credit == :open
    and any at in list_start..marks.size { at + 1 == opening_end or begins_opening(marks, at) }
  if is_ended { :closed } else { credit }
}

// What's left of it as the next person's text begins. It runs on into ALSO JOHN SMITH, but not into
// ALSO JOHN SMITH DIED 1843.
pub fn Credit.carried_into(self, marks: [Mark]) -> Credit {
  if self == :closed or not has_whole_words_at(marks, 0, "ALSO") { return :closed }
  if self == :awaits_by or has_clear_words_at(marks, 0, "ALSO BY") { return self }
  if marks.any(mark => mark.is_digit()) or dates.leads_to_death(marks) { :closed } else { :open }
}
