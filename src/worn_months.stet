// Finds a worn word that looks like a month, but can't be one that fits the entry.
import ./align { Alignment }
import ./conflicts { contradicts }
import ./dates { ClearDate }
import ./inscription { Mark, Stretch }
import ./months
import ./register { Life }
import ./words { find_words, has_enough_letters }

// The words that might be months.
pub fn words(marks: [Mark]) -> List<Stretch> { find_words(marks, :at_digit) }

pub fn is_misfit(marks: [Mark], word: Stretch, life: Life, alignment: Alignment) -> Bool {
  letters = marks[word.first..word.end]
  if not has_enough_letters(letters) or not letters.any(mark => mark.is_worn()) { return false }
  if is_in_name(marks, word, alignment) { return false }

  possible = months.that_fit(letters)
  not possible.is_empty()
    and possible.all(
      month => date_with(marks, word, month, alignment) is some(date) and contradicts(date, life)
    )
}

// Only the letters decide, since a gap may hold both the end of a name and what follows it.
fn is_in_name(marks: [Mark], word: Stretch, alignment: Alignment) -> Bool {
  for at in word.first..word.end {
    is_named = alignment.at(at).any(step => step.role() is some(:given | :surname))
    if not marks[at].is_gap() and not is_named { return false }
  }

  true
}

// The date that the word would be part of, if it were clearly read as this month.
fn date_with(marks: [Mark], word: Stretch, month: Int, alignment: Alignment) -> ClearDate? {
  name = months.name(month).map(letter => Mark { ..marks[word.first], reading: :clear(letter) })

  // If a surname such as March were taken for a later date, this one would be taken for the birth.
  surname_at =
    surname_from(marks, word.end, alignment).map(at => at - word.end + word.first + name.size)
  found = dates.find(marks[..word.first] + name + marks[word.end..], surname_at)
  date = try found.first_where(date => date.first <= word.first < date.end)

  // A day that a gap touches still isn't clear. The 3 of 3[2]ECEMBER may have been 30.
  (edge, neighbor) = if date.first < word.first {
    (marks[word.first], marks.get(word.first - 1))
  } else {
    (marks[word.end - 1], marks.get(word.end))
  }

  if edge.is_gap() and neighbor?.is_digit() == true {
    ClearDate { ..date, day: none }
  } else {
    date
  }
}

fn surname_from(marks: [Mark], first: Size, alignment: Alignment) -> Size? {
  for at in first..marks.size {
    if alignment.at(at).any(step => step.role() == :surname) { return at }
  }

  none
}
