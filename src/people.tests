import ./inscription { outline }

fn people_on(text: Str) -> List<PersonText> {
  of_stone(inscription.transcripts("== A\n{text}")[0].parse())
}

fn texts(text: Str) -> Text {
  people_on(text).map(person => outline(person.marks)).join("|")
}

expect texts("JOHN, also Ann.\nALSO") == "JOHN|ALSO ANN|ALSO"
expect texts("JOHN [3] ALSO [3]") == "JOHN ?|ALSO ?"
expect texts("--\nJOHN\n -- \n\n--\n.\n--\nALSO ANN\n--\n[...]\n--") == "JOHN|ALSO ANN|?"

test "only a whole, clear ALSO or a line of just -- begins a person" {
  word = each("[1]ALSO", "ALSO?", "AL?O", "(A)LSO", "ALSOP", "WALSO", "--", "\n---\n", "\n# ALSO\n")
  expect people_on("JOHN {word} ANN").size == 1
}

test "a stone that has one person, or no text, keeps its name" {
  text = each("", "--", "--\n--", "ALSO ANN", "--\nANN\n--")
  expect people_on(text).map(person => person.label) == ["A"]
}

table Scrap | text: Str | outline: Str {
  name      | "ANN "    | "ANN "
  year      | "1843."   | "1843 "
  gap       | "[4] "    | "? "
  worn_also | "ALSO? "  | "ALSO? "
  new_line  | "\n"      | ""
  also      | "Also, "  | "|ALSO "
  dashes    | "\n--\n"  | "|"
}

test "every mark goes to the person in whose text it stands, with its place" (scraps: List<Scrap>) {
  text = scraps.map(scrap => scrap.text).join("")
  parts = scraps.map(scrap => scrap.outline).join("")
  expect texts(text)
    == parts.split('|').map(part => part.trim()).filter(part => not part.is_empty()).join("|")

  marks = inscription.transcripts("== A\n{text}")[0].parse().marks
  expect people_on(text).flat_map(person => person.marks.filter(mark => not mark.is_space()))
    == marks.filter(mark => not mark.is_space())
}
