fn parse(text: Str) -> List<Stone> { transcripts(text).map(transcript => transcript.parse()) }

fn readings(text: Str) -> List<Reading> { parse(text)[0].marks.map(mark => mark.reading) }

expect readings("a.  1") == [:clear('A'), :clear(' '), :clear('1')]
expect readings(" A\n\n  B ") == [:clear('A'), :clear(' '), :clear('B')]
expect readings("(c/G/c)(e)") == [:doubtful(['C', 'G']), :doubtful(['E'])]
expect readings("[1]") == [:gap(1, 2)]
expect readings("[3]") == [:gap(2, 4)]
expect readings("[12]") == [:gap(9, 15)]
expect readings("[2-5]??") == [:gap(4, 7)]
expect readings("?[...][3]") == [:open_gap]

test "a file has any number of stones, and comments" {
  stones = parse("\u{feff}# A survey\n== A 1\r\nX\n==B\n== C\nÉ[3]?Y")
  expect stones.map(stone => (stone.label, stone.marks.size)) == [("A 1", 1), ("B", 0), ("C", 3)]
  expect stones[2].marks[1].place == Place { line: 6, column: 2, end: 6 }
  expect parse("# Nothing yet\n").is_empty()
}

test "a mistake is reported with its place" {
  (text, mistake) = each(
    ("[3", Mistake.unclosed),
    ("(C", Mistake.unclosed),
    ("]", Mistake.unopened),
    ("[ohn]", Mistake.bad_gap),
    ("...", Mistake.bad_gap),
    ("__", Mistake.bad_gap),
    ("[]", Mistake.bad_gap),
    ("[0]", Mistake.bad_gap),
    ("[100]", Mistake.bad_gap),
    ("[99999999999999999999]", Mistake.bad_gap),
    ("[5-2]", Mistake.bad_gap),
    ("(CG)", Mistake.bad_choice),
    ("(C/)", Mistake.bad_choice),
    ("(C?)", Mistake.bad_choice),
    ("Ж", Mistake.foreign),
    ("\u{fffd}", Mistake.foreign),
  )

  expect parse("== A\nJÖ{text}") fails BadTranscription { line: 2, column: 3, mistake }
}

expect parse("==") fails BadTranscription { line: 1, column: 1, mistake: :no_label }

test "any text is read or refused" (text: Text) {
  _ = parse(text) catch _ { [] }
}

// Each has the symbols that are clear in it, with ? for wear.
table Notation | text: Str       | outline: Str {
  capital      | "W"             | "W"
  small        | "e"             | "E"
  digit        | "7"             | "7"
  accented     | "é"             | "E"
  combined     | "e\u{301}"      | "E"
  ligature     | "Æ"             | "AE"
  apostrophe   | "’"             | ""
  comma        | ","             | " "
  new_line     | "\r\n"          | " "
  comment      | "\n # JOHN [\n" | " "
  doubtful     | "(C/G)"         | "?"
  gap          | "A[2-6]"        | "A?"
  open_gap     | "B[...]"        | "B?"
}

test "every clear symbol is read, in order, and nothing else is taken for one" (
  notations: List<Notation>,
) {
  text = notations.map(notation => notation.text).join("")
  expected = notations.map(notation => notation.outline).join("").words().list().join(" ")
  expect outline(parse("== A\n{text}")[0].marks) == expected
}

table Join    | text: Str {
  nothing     | ""
  space       | " "
  hard_space  | "\u{a0}"
  line_feed   | "\n"
  return_only | "\r"
  windows     | "\r\n"
  form_feed   | "\u{c}"
  separator   | "\u{2028}"
}

test "each stone of a file is read as itself, or else the file is refused" (
  joins: List<(Join, Join)>,
) {
  var text = ""
  for at, (first, second) in joins { text.add("== {at}\nJOHN{first.text}{second.text}") }
  is_on_own_line = joins.all(((_, second)) => second is :line_feed | :return_only | :windows)
  stones = parse(text) catch e {
    expect e.mistake.message.contains("==") and not is_on_own_line
    return
  }

  expect stones.map(stone => "{stone.label} {outline(stone.marks)}")
    == List.filled_by(joins.size, at => "{at} JOHN")
}

test "a # anywhere in a line starts a comment or is refused, except in a stone's name" (
  notations: List<Notation>,
) {
  line = notations.filter(notation => not notation.text.contains("\n")).map(piece => piece.text)
  chars = line.join("").char_list().map(char => "{char}")
  for at in 0..=chars.size {
    noted = "{chars[..at].join("")}#{chars[at..].join("")}"
    expect parse("== Plot {noted}")[0].label == "Plot {noted}"
    if at == 0 {
      expect parse("== A\n  {noted}")[0].marks.is_empty()
    } else {
      expect parse("== A\n{noted}") fails BadTranscription { line: 2, .. }
    }
  }
}
