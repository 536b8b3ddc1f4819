// Finds a worn word that looks like a Roman year, but can't be one of the entry's. This doesn't use
// the alignment, which knows only one spelling of a year, and may fit MDCCC[2] to MDCCXCIX.
import ./dates { ClearDate }
import ./inscription { Mark, outline }
import ./register { Life }
import ./roman
import ./words { Cut, could_be, follows_letter }

// Every spelling that begins with MDC, even a longer one such as MDCCCCXXXXIIII, with its year.
const spellings: Map<Text, Int> = all_spellings()

// Each letter may have a gap after it.
const most_marks = 2 * (spellings.keys().max_by(word => word.size)?.size else 0)

fn all_spellings() -> Map<Text, Int> {
  var all = Map<Text, Int>()
  for century in "MDC MDCC MDCCC MDCCCC".words() {
    for tens in " X XX XXX XL XXXX L LX LXX LXXX XC LXXXX".split(' ') {
      for units in " I II III IV IIII V VI VII VIII IX VIIII".split(' ') {
        word = "{century}{tens}{units}"
        all[word] = roman.read_year(word) else panic("this is a year")
      }
    }
  }

  all
}

pub fn has_misfit(marks: [Mark], clear_dates: [ClearDate], life: Life) -> Bool {
  for first, mark in marks {
    if mark.reading is not :clear('M') or follows_letter(marks, first) { continue }
    if clear_dates.any(date => date.first <= first < date.end) { continue }

    years = years_that_fit(marks[first..])
    if years.is_empty() or years.has(life.died.year) { continue }
    (earliest, latest) = life.birth_years() else return true
    may_be_birth = years.any(year => earliest <= year <= latest)
    if not may_be_birth or dates.leads_to_death(marks[..first]) { return true }
  }

  false
}

// The years that the first word could be, if it's worn and begins with a clear MDC. A gap may hide
// a space, so the word ends wherever the most of it could still be a year.
fn years_that_fit(marks: [Mark]) -> List<Int> {
  var word = List<Mark>(), years = List<Int>()
  for at, mark in marks {
    if mark.joint == :stop or (mark.is_gap() and word.last()?.is_gap() == true) { continue }
    if Cut.at_digit.ends_word(mark) or word.size == most_marks { break }
    word.push(mark)
    if not "MDC".starts_with(outline(word.first_items(3))) { break }

    next = marks.get(at + 1)
    goes_on = mark.is_letter() and next?.is_letter() == true and next?.is_digit() == false
    if goes_on or not word.any(letter => letter.is_worn()) { continue }
    found =
      spellings.filter_map((letters, year) => if could_be(word, letters) { year } else { none })
    if not found.is_empty() { years = found }
  }

  years
}
