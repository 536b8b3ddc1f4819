// Writes out a stone as an alignment restores it. Whatever wasn't clearly read is in [brackets].
import ./align { Alignment, Step }
import ./alphabet { Symbol }
import ./inscription { Mark }

// A byte that can't open or close a bracket.
type NoteByte = u8 where it != '[' and it != ']' and it < 128

pub fn restored_text(marks: [Mark], alignment: Alignment) -> List<u8> {
  // Outside the brackets is all that was clearly read, in order, and nothing else.
  claim unbracketed(result) == clearly_read(marks)
  claim not ends_in_bracket(result)

  var text = List<u8>()
  add_note(edit text, addition(alignment.leading()))
  for at, mark in marks {
    invariant not ends_in_bracket(text) and unbracketed(text) == clearly_read(marks[..at])

    if mark.reading is :clear(symbol) { add_byte(edit text, symbol) }
    for note in notes(mark, alignment.at(at)) {
      invariant not ends_in_bracket(text) and unbracketed(text) == clearly_read(marks[..at + 1])

      add_note(edit text, note)
    }
  }

  text
}

spec fn clearly_read(marks: [Mark]) -> [u8] {
  last = marks.last() else return []
  earlier = clearly_read(marks[..marks.size - 1])
  if last.reading is :clear(symbol) { earlier + [symbol] } else { earlier }
}

// Whether the last bracket in the text is an opening one.
spec fn ends_in_bracket(text: [u8]) -> Bool {
  last = text.last() else return false
  last == '[' or (last != ']' and ends_in_bracket(text[..text.size - 1]))
}

spec fn unbracketed(text: [u8]) -> [u8] {
  last = text.last() else return []
  earlier = text[..text.size - 1]
  if last == '[' or ends_in_bracket(earlier) {
    unbracketed(earlier)
  } else {
    unbracketed(earlier) + [last]
  }
}

fn add_byte(edit text: List<u8>, byte: u8) {
  claim ends_in_bracket(text) == (byte == '[' or (byte != ']' and ends_in_bracket(old text)))
  claim unbracketed(text)
    == if byte == '[' or ends_in_bracket(old text) {
      unbracketed(old text)
    } else {
      unbracketed(old text) + [byte]
    }

  text.push(byte)
}

fn add_note(edit text: List<u8>, note: Str) {
  proved require not ends_in_bracket(text)
  claim not ends_in_bracket(text) and unbracketed(text) == unbracketed(old text)

  if note.is_empty() { return }
  add_byte(edit text, '[')
  for byte in note.bytes {
    invariant ends_in_bracket(text) and unbracketed(text) == unbracketed(old text)

    add_byte(edit text, NoteByte.of(byte.lower_ascii()) else panic("a note has no brackets"))
  }

  add_byte(edit text, ']')
}

// What's printed in brackets for a mark. An empty note is left out.
fn notes(mark: Mark, steps: [Step]) -> List<Text> {
  wanted = align.paired_symbol(steps)
  match mark.reading {
    :clear(symbol) => [correction([symbol], wanted), addition(steps)]
    :doubtful(choices) => {
      kept = if wanted is some(symbol) and choices.has(symbol) {
        choices.filter(choice => choice == symbol)
      } else {
        choices
      }

      [
        kept.map(choice => "{Char(choice)}").join("/") + correction(choices, wanted),
        addition(steps),
      ]
    }
    :gap(_, _) | :open_gap => [gap_filling(steps)]
  }
}

fn correction(read: [Symbol], wanted: Symbol?) -> Text {
  if wanted is some(symbol) and not read.has(symbol) { "={Char(symbol)}" } else { "" }
}

fn addition(steps: [Step]) -> Text {
  var added = ""
  for step in steps {
    if step is :added(_, symbol) { added.push(symbol) }
  }

  if added.is_empty() { "" } else { "+{added}" }
}

// The letters that the wording puts in a gap, with ... for any part that it doesn't account for.
pub fn gap_filling(steps: [Step]) -> Text {
  var filling = ""
  for at, step in steps {
    match step {
      :paired(role, symbol) | :added(role, symbol) => {
        if steps.get(at - 1)?.role() is some(previous) and previous != role { filling.push(' ') }
        filling.push(symbol)
      }
      :parting => filling.push(' ')
      :aside => if not filling.ends_with("...") { filling.add("...") }
      :dropped(_) => {}
    }
  }

  if filling.is_empty() { "..." } else { filling }
}
