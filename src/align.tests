import ./alphabet
import ./plain
import ./samples { Piece, Word }

type FewWords = List<(Role, Word)> where it.size <= 6
type FewPieces = List<Piece> where it.size <= 12

test "the score is the plain version's" (
  pieces: FewPieces,
  words: FewWords,
  has_family_surname: Bool,
) {
  marks = samples.stone_of(pieces)
  own = Wordings { ..samples.wordings_of(words), has_family_surname }
  expected = plain.score(marks, own)
  expect score(Profile.of(marks), own) == expected
  expect plain.score_by_slots(marks, own) == expected
}

test "the score is the plain version's when all of a real entry's wordings are spelled out" {
  marks = samples.marks(each("J? F(O/C/Q)X D[3] 18?8", "[...]IES JO EOX AET"))
  own = Wordings.of(samples.entry("Jo,Fox,,1843,"))
  expect score(Profile.of(marks), own) == plain.score(marks, own)
}

test "the score is the plain version's for every symbol, read as any other" {
  symbols = alphabet.spell("ABCDEFGHIJKLMNOPQRSTUVWXYZ 0123456789")
  var slots = samples.wordings_of([]).slots
  for seen in symbols {
    marks = samples.marks("AA{Char(seen)}AA")
    for symbol in symbols {
      slots[Int(Role.surname)] = [['A', 'A', symbol, 'A', 'A']]
      own = Wordings { slots }
      expect score(Profile.of(marks), own) == plain.score(marks, own)
    }
  }
}

test "the score is the plain version's for every slot, used or not, and after other text" {
  (role, transcription) = (each(Role.all), each("X", "EFZ ZEFFE9E", "EFZ XX ZEFFE9E"))
  marks = samples.marks(transcription)
  own = samples.wordings_of([(Role.all[max(Int(role) - 1, 0)], :efz), (role, :long)])
  expect score(Profile.of(marks), own) == plain.score(marks, own)
}

fn name_score(transcription: Str, name: Str) -> Int {
  score(Profile.of(samples.marks(transcription)), Wordings.of(samples.entry("{name},,1843,")))
}

test "simple stones get the scores that were worked out by hand" {
  expect name_score("JOHN FOX", "John,Fox") == 7 * 8
  expect name_score("JNO FOX", "John,Fox") == 6 * 8
  expect name_score("JOHN EOX", "John,Fox") == 6 * 8
  expect name_score("JOHN BOX", "John,Fox") == 6 * 8 - 12
  expect name_score("JOHN (E/F)?X", "John,Fox") == 5 * 8 + 6
  expect name_score("JOHN FOX 1843", "John,Fox") == 11 * 8 - 1
  expect name_score("OUR DEAR JOHN FOX RIP", "John,Fox") == 7 * 8
  expect name_score("ANN WIFE OF JOHN FOX", "Ann,Fox") == 6 * 8 - 12
  expect name_score("", "John,Fox") == -12 - 24
}

test "a family surname is left out for free, and written if that scores as much" {
  (transcription, points, is_written) = each(
    ("ANN", 3 * 8, false),
    ("ANN FOX", 6 * 8, true),
    ("ANN [3]", 3 * 8, true),
    ("ANN [...] 1843", 7 * 8 - 1, true),
    ("ANN HIS WIFE [3]", 3 * 8, false),
    ("ANN ZZZ", 3 * 8, false),
  )

  own = Wordings.of(samples.entry("Ann,Fox,,1843,"), has_family_surname: true)
  best = trace_best(Profile.of(samples.marks(transcription)), own)
  expect (best.score, best.has_surname()) == (points, is_written)
}

test "a gap's width tells names apart, unless it's unknown" {
  expect name_score("E[8] FOX", "Elizabeth,Fox") > name_score("E[8] FOX", "Emma,Fox")
  expect name_score("E[2] FOX", "Eva,Fox") > name_score("E[2] FOX", "Ernestine,Fox")
  expect name_score("E[...] FOX", "Eva,Fox") == name_score("E[...] FOX", "Ernestine,Fox")
}

test "a name inside a longer one earns nothing" {
  expect name_score("HANNAH FOX", "Ann,Fox") <= name_score("[6] FOX", "Ann,Fox")
}

test "the traced steps spell a real wording, cover every cell and add up to the score" (
  pieces: List<Piece>,
  words: List<(Role, Word)>,
) {
  stone = Profile.of(samples.stone_of(pieces))
  choices = samples.wordings_of(words)
  alignment = trace_best(stone, choices)
  steps = alignment.leading() + alignment.by_mark().flat_map(of_mark => copy of_mark)

  var total = 0, at: Size = 0, spelled = List.filled(Role.all.size, List<Symbol>())
  for index, step in steps {
    if step.role() is some(role) and steps.get(index - 1)?.role() != role {
      is_detour = steps.get(index - 1) == :aside and spelled.any(phrase => not phrase.is_empty())
      total -= stone.seams[at].edge + if is_detour { role.detour } else { 0 }
    }

    match step {
      :paired(_, symbol) => total += stone.cells[at].fit(symbol)
      :added(_, _) => total -= stone.seams[at].extra
      :dropped(_) => total -= stone.cells[at].skip
      :parting => expect stone.cells[at].can_part
      :aside => {}
    }

    if step is :paired(role, symbol) | :added(role, symbol) { spelled[Int(role)].push(symbol) }
    if step is not :added(_, _) { at += 1 }
    if step.role() is some(role) and steps.get(index + 1)?.role() != role {
      total -= stone.seams[at].edge
    }
  }

  for index, role in Role.all {
    expect spelled[index].is_empty()
      or choices.phrases(role).any(phrase => phrase == spelled[index])
    total -= if spelled[index].is_empty() { role.unused } else { role.used }
  }

  expect (at, total, alignment.score) == (stone.cells.size, score(stone, choices), total)
}
