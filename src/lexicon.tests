import ./samples { Person }
import ./wordings { Wordings }

fn phrases_in(lexicon: Lexicon, row: Row, role: Role) -> List<List<Symbol>> {
  span = lexicon.choices[lexicon.choice(lexicon.keys(row), role)]
  List.filled_by(span.end - span.first, at => copy lexicon.symbols_of(span.first + u32(at)))
}

test "an entry's keys lead to just its own phrases, in their order" (people: List<Person>) {
  register = samples.register_with(people)
  lexicon = Lexicon.of(register)
  for index, row in register.rows {
    own = Wordings.of(register.entry(index))
    expect not lexicon.is_oversized(register, row)
    for role in Role.all {
      expect phrases_in(lexicon, row, role) == own.phrases(role).map(phrase => copy phrase[..])
    }
  }
}

test "only a name that's too long is left out" {
  name = "E".repeat(longest_phrase)
  rows = ["{name},{name}", "{name}E,A", "A,{name}E", "A,MC{name[2..]}", ",A"]
  register = samples.register_of([rows.map(row => "{row},,1843,").join("\n")])
  lexicon = Lexicon.of(register)
  expect register.rows.map(row => lexicon.is_oversized(register, row))
    == [false, true, true, true, false]
}

test "the slots besides the names add under 200 symbols" {
  own = Wordings.of(samples.entry(",A,3888-09-22,9888-09-22,"))
  expect own.slots.sum(phrases => phrases.map(phrase => phrase.size).max() else 0) < 200
}

// A lexicon in which every key of entry i is i, so that any slot can hold any phrases.
pub fn of_wordings(entries: [Wordings]) -> Lexicon {
  var lexicon = Lexicon {}
  for role in Role.all {
    lexicon.add_choices([role], entries, entry => [
      PhraseSet { heads: entry.phrases(role).map(phrase => alphabet.text_of(phrase)) },
    ])
  }

  lexicon.finish()
  lexicon
}
