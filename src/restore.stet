// Writes out a stone as an alignment restores it. Whatever wasn't clearly read is in [brackets].
import ./align { Alignment, Step }
import ./alphabet { Symbol }
import ./inscription { Mark }
import ./wordings { Role }

// A byte that can't open or close a bracket.
type NoteByte = u8 where it != '[' and it != ']' and it < 128

pub fn restored_text(marks: [Mark], alignment: Alignment) -> List<u8> {
  claim is_faithful(result, marks)

  var text = List<u8>()
  text.reserve(2 * alignment.steps.size)
  add_additions(edit text, alignment.leading())
  for at, mark in marks {
    // Each mark closes its own brackets, so the claim holds for the marks so far.
    invariant not ends_in_bracket(text) and unbracketed(text) == clearly_read(marks[..at])

    steps = alignment.at(at)
    match mark.reading {
      :clear(symbol) => {
        add_byte(edit text, symbol)
        if align.paired_symbol(steps) is some(wanted) and wanted != symbol {
          add_note(edit text, ['=', wanted])
        }

        if steps.size > 1 { add_additions(edit text, steps) }
      }
      :doubtful(choices) => {
        add_choices(edit text, choices, align.paired_symbol(steps))
        add_additions(edit text, steps)
      }
      :gap(_, _) | :open_gap => add_filling(edit text, steps)
    }
  }

  text
}

// Outside the brackets is all that was clearly read, in order, and nothing else.
pub spec fn is_faithful(text: [u8], marks: [Mark]) -> Bool {
  unbracketed(text) == clearly_read(marks) and not ends_in_bracket(text)
}

spec fn clearly_read(marks: [Mark]) -> [u8] {
  last = marks.last() else return []
  earlier = clearly_read(marks[..marks.size - 1])
  if last.reading is :clear(symbol) { earlier + [symbol] } else { earlier }
}

// Whether the last bracket in the text is an opening one.
spec fn ends_in_bracket(text: [u8]) -> Bool {
  last = text.last() else return false
  last == '[' or (last != ']' and ends_in_bracket(text[..text.size - 1]))
}

spec fn unbracketed(text: [u8]) -> [u8] {
  last = text.last() else return []
  earlier = text[..text.size - 1]
  if last == '[' or ends_in_bracket(earlier) {
    unbracketed(earlier)
  } else {
    unbracketed(earlier) + [last]
  }
}

fn add_byte(edit text: List<u8>, byte: u8) {
  claim ends_in_bracket(text) == (byte == '[' or (byte != ']' and ends_in_bracket(old text)))
  claim unbracketed(text)
    == if byte == '[' or ends_in_bracket(old text) {
      unbracketed(old text)
    } else {
      unbracketed(old text) + [byte]
    }

  text.push(byte)
}

fn add_inside(edit text: List<u8>, byte: u8) {
  proved require ends_in_bracket(text)
  claim ends_in_bracket(text) and unbracketed(text) == unbracketed(old text)

  add_byte(edit text, NoteByte.of(byte.lower_ascii()) else panic("a note has no brackets"))
}

fn add_note(edit text: List<u8>, note: [u8]) {
  proved require not ends_in_bracket(text)
  claim not ends_in_bracket(text) and unbracketed(text) == unbracketed(old text)

  add_byte(edit text, '[')
  for byte in note { add_inside(edit text, byte) }
  add_byte(edit text, ']')
}

// A doubtful letter is the one that the wording has, or else all of its alternatives.
fn add_choices(edit text: List<u8>, choices: [Symbol], wanted: Symbol?) {
  proved require not ends_in_bracket(text)
  claim not ends_in_bracket(text) and unbracketed(text) == unbracketed(old text)

  if wanted is some(symbol) and choices.has(symbol) { return add_note(edit text, [symbol]) }

  add_byte(edit text, '[')
  for at, choice in choices {
    if at > 0 { add_inside(edit text, '/') }
    add_inside(edit text, choice)
  }

  if wanted is some(symbol) {
    add_inside(edit text, '=')
    add_inside(edit text, symbol)
  }

  add_byte(edit text, ']')
}

fn add_additions(edit text: List<u8>, steps: [Step]) {
  proved require not ends_in_bracket(text)
  claim not ends_in_bracket(text) and unbracketed(text) == unbracketed(old text)

  if not steps.any(step => step is :added(_, _)) { return }

  add_byte(edit text, '[')
  add_inside(edit text, '+')
  for step in steps {
    if step is :added(_, symbol) { add_inside(edit text, symbol) }
  }

  add_byte(edit text, ']')
}

fn add_filling(edit text: List<u8>, steps: [Step]) {
  proved require not ends_in_bracket(text)
  claim not ends_in_bracket(text) and unbracketed(text) == unbracketed(old text)

  add_byte(edit text, '[')
  fill_gap(steps, byte => add_inside(edit text, byte))
  add_byte(edit text, ']')
}

// Passes on the letters that the wording puts in a gap, with ... for any part that it doesn't
// account for.
pub inline fn fill_gap(steps: [Step], add: fn(u8)) {
  var previous: Role? = none, is_empty = true, is_after_dots = false
  for step in steps {
    match step {
      :paired(role, symbol) | :added(role, symbol) => {
        if previous is some(other) and other != role { add(' ') }
        add(symbol)
        (previous, is_empty, is_after_dots) = (role, false, false)
      }
      :parting => {
        add(' ')
        (previous, is_empty, is_after_dots) = (none, false, false)
      }
      :aside => {
        if not is_after_dots {
          for _ in 0..3 { add('.') }
        }

        (previous, is_empty, is_after_dots) = (none, false, true)
      }
      :dropped(role) => previous = role
    }
  }

  if is_empty {
    for _ in 0..3 { add('.') }
  }
}
