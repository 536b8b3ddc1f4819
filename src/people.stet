// Cuts a stone into a text for each person on it.
import ./inscription { Mark, Stone }
import ./printable { Printable }
import ./words { has_whole_words_at }

// Each of these is matched as if it were all of a stone, so the search just calls it the stone.
pub data PersonText { label: Printable, marks: List<Mark> }

pub fn of_stone(take stone: Stone) -> List<PersonText> {
  var starts = copy stone.breaks
  for at in 1..stone.marks.size {
    if has_whole_words_at(stone.marks, at, "ALSO") { starts.push(at) }
  }

  if starts.is_empty() { return [whole(stone)] }

  starts.sort()
  texts = List
    .filled_by(starts.size + 1, at => {
      text_between(stone.marks, starts.get(at - 1) else 0, starts.get(at) else stone.marks.size)
    })
    .filter(marks => not marks.is_empty())

  if texts.size <= 1 { return [whole(stone)] }
  List.filled_by(texts.size, at => PersonText {
    label: "{stone.label} (person {at + 1} of {texts.size})",
    marks: texts[at],
  })
}

// A stone that has one person, or no text at all, keeps its name.
fn whole(take stone: Stone) -> PersonText {
  PersonText { label: take stone.label, marks: take stone.marks }
}

// No text ends with a space.
fn text_between(marks: [Mark], first: Size, end: Size) -> [Mark] {
  text = marks[first..end]
  if text.last()?.is_space() == true { text[..text.size - 1] } else { text }
}
