import ./samples

table Scrap    | text: Str {
  john         | "JOHN"
  initial      | "J"
  smith        | "SMITH"
  end_of_smith | "ITH"
  wife         | " WIFE OF "
  died         | " DIED "
  born         | " B. "
  aged         | " AGED "
  month        | "MARCH"
  day          | "27"
  century      | "18"
  year         | "1843"
  doubtful     | "(3/8)"
  accent       | "É"
  space        | "\t"
  new_line     | "\n"
  one_lost     | "?"
  some_lost    | "[4]"
  any_lost     | "[...]"
}

const rows: [Str; 4] = [
  "John,Smith,,1843-03-27,27", "John,Smith,1827,1848,", "J,O,,1827-03,", ",Smith,,1843,",
]

fn printed(transcription: Str, entries: Register) -> Text {
  file = "== A\n{transcription}"
  transcript = inscription.transcripts(file)[0]
  person = people.of_stone(transcript.parse())[0]
  of_person(transcript, person, entries, samples.finding(person.marks, entries)).utf8_lossy()
}

fn without_brackets(line: Str) -> Text {
  line.split('[').map(part => "{part.cut(']').1 else part}").join("")
}

test "each candidate is printed with just the clear letters outside brackets" (
  scraps: List<Scrap>,
  size: u8,
) {
  transcription = scraps.map(scrap => scrap.text).join("")
  clear = inscription.outline(samples.marks(transcription)).replace("?", "")
  text = printed(transcription, samples.register_of(rows[..1 + size % 4]))
  lines = text.lines()
  for at, line in lines {
    if line.contains("(score ") { expect without_brackets(lines[at + 1]) == "    {clear}" }
  }
}

test "every rival is printed, however many there are" {
  johns = List.filled_by(40, at => "John,Smith,,{1800 + at / 5},")
  text = printed("JOHN SMITH DIED 180?", samples.register_of([johns.join("\n")]))
  expect text.count("(score ") == 40
  expect text.contains("    [0] would point to line 2, line 3, line 4, line 5 and 1 more.\n")
  expect text.ends_with("    Other readings would point to other candidates.\n")
}

test "the underline allows for tabs and accents, and stops at the line's end" {
  text = printed("JOHN SMITH\nE\u{301}\t27 MAY\n1843", samples.register_of(rows[..1]))
  expect text.contains("line 3, column 4:\n    E\u{301} 27 MAY\n      ^^^^^^\n")
}

test "an entry is printed with just the parts that the register has" {
  (row, line) = each(
    (
      "John,Smith,1700-02-29,1743-03,43",
      "John Smith, born 29 February 1700, died March 1743, aged 43",
    ),
    (",Smith,,1743,", "Smith, died 1743"),
  )

  expect printed("JOHN SMITH 1743", samples.register_of([row])).contains("  line 2: {line} (score ")
}

test "the spot may be the break between two lines" {
  text =
    printed("JOHN MAR\nH 1843", samples.register_of(["John,Marsh,,1843,", "John,Marth,,1843,"]))
  expect text.contains("line 2, column 9:\n    JOHN MAR\n            ^\n")
}
