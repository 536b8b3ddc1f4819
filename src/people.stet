// Cuts a family stone into a stone for each person.
import ./inscription { Mark, Stone }
import ./words { has_whole_words_at }

// A stone that has one person, or no text at all, keeps its name.
pub fn of_stone(take stone: Stone) -> List<Stone> {
  var starts = copy stone.breaks
  for at in 1..stone.marks.size {
    if has_whole_words_at(stone.marks, at, "ALSO") { starts.push(at) }
  }

  if starts.is_empty() { return [stone] }

  starts.sort()
  texts = List
    .filled_by(starts.size + 1, at => {
      text_between(stone.marks, starts.get(at - 1) else 0, starts.get(at) else stone.marks.size)
    })
    .filter(marks => not marks.is_empty())

  if texts.size <= 1 { return [stone] }
  List.filled_by(texts.size, at => Stone {
    label: "{stone.label} (person {at + 1} of {texts.size})",
    marks: texts[at],
  })
}

// No stone ends with a space.
fn text_between(marks: [Mark], first: Size, end: Size) -> [Mark] {
  text = marks[first..end]
  if text.last()?.is_space() == true { text[..text.size - 1] } else { text }
}
