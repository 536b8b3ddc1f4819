import ./align
import ./alphabet
import ./wordings { Wordings }
import ./plain
import ./samples { Clause, Piece, Word }

type FewWords = List<(Role, Word)> where it.size <= 5
type FewEntries = List<FewWords> where it.size <= 6
type FewPieces = List<Piece> where it.size <= 12

fn lane_scores(stone: Profile, register: [Wordings]) -> List<Int> {
  lexicon = lexicon.of_wordings(register)
  surface = Surface.of(stone)
  var aligner = Aligner.new(), scores = List<Int>()
  for first in 0..register.size by lanes {
    width = min(lanes, register.size - first)
    var column = Column.new()
    column.reset(List<Score>.filled(surface.sites.size, 0))
    for role in Role.all {
      var bundles = List<Bundle>()
      for lane in 0..width {
        span = lexicon.choices[lexicon.choice([u32(first + lane); 8], role)]
        bundles.grow_to(span.end - span.first, [0; lanes])
        for phrase in span.first..span.end { bundles[phrase - span.first][lane] = phrase }
      }

      aligner.add_slot(surface, lexicon, role, bundles, width, 0, false, edit column)
    }

    for lane in 0..width {
      scores.push((column.rows.map(row => row[lane]).max() else 0) - unused_costs)
    }
  }

  scores
}

test "every lane has the plain version's score" (pieces: FewPieces, entries: FewEntries) {
  marks = samples.stone_of(pieces)
  register = entries.map(words => samples.wordings_of(words))
  expect lane_scores(Profile.of(marks), register)
    == register.map(wordings => plain.score(marks, wordings))
}

// Real entries have too many wordings for the plain version, so these use align.stet.
fn expect_same_scores(transcription: Str, register: [Wordings]) {
  stone = Profile.of(samples.marks(transcription))
  expect lane_scores(stone, register) == register.map(wordings => align.score(stone, wordings))
}

test "entries of every shape share a batch" {
  rows = [
    "William Henry,McKay,1790-09-22,1843-12-03,53",
    "Jo,Ng,,1843,",
    ",Featherstonehaugh,1843-01,1843-02,0",
    "Elizabeth,Saint John,,1901-05-31,101",
  ]

  expect_same_scores(
    each(
      "",
      "[...]",
      "IN MEM[3] OF W? H M(A/R)CK[2] B 22.9.1790 DIED DEC 3RD [4] AGED 5?",
      "[30]NG",
    ),
    List.filled_by(lanes + 3, at => Wordings.of(samples.entry(rows[at % rows.size]))),
  )
}

test "scores come back in the register's order, from any batch" {
  size = each(0, 1, lanes, lanes + 1, 1057)
  register = List.filled_by(size, at => {
    samples.wordings_of([(Role.all[at % 3], Word.all[at % 5]), (:age, Word.all[at % 7 % 5])])
  })

  expect_same_scores("FE EFZ E?9", register)
}

// The longest wording that the lanes can be given.
fn longest() -> Wordings {
  var slots = samples.wordings_of([]).slots
  for (role, size) in [(Role.given, 400), (Role.surname, 400), (Role.age, 200)] {
    slots[Int(role)].push(alphabet.spell("E".repeat(size)))
  }

  Wordings { slots }
}

test "the lowest scores fit the lanes" {
  expect_same_scores(each("X", "EEE[...]", "EE[2]E"), [longest(), samples.wordings_of([])])
}

test "the highest scores fit the lanes" {
  stone = Profile.of(samples.marks([400, 400, 200].map(size => "E".repeat(size)).join(" ")))
  expect lane_scores(stone, [longest()]) == [8 * 1000 - 1]
}

type FewClauses = List<Clause> where it.size <= 8

test "both aligners keep given names away from relatives, as the plain version does" (
  clauses: FewClauses,
  names: [(Word, Word); 2],
) {
  marks = samples.stone_with(clauses)
  register = names.map(((given, surname)) => {
    samples.wordings_of([(:opening, :fe), (:given, given), (:surname, surname)])
  })

  stone = Profile.of(marks)
  expected = register.map(wordings => plain.score(marks, wordings))
  expect lane_scores(stone, register) == expected
  expect register.map(wordings => align.score(stone, wordings)) == expected
}

test "a given name doesn't reach across a relative, however much that would earn" {
  half = "Z".repeat(40)
  marks = samples.marks("{half} SON OF HERE LIES {half}")
  wordings = Wordings.of(samples.entry("{half} {half},Q,,1843,"))
  expected = plain.score_by_slots(marks, wordings)

  // That's for the opening and the second half, with the surname missing on the stone.
  expect expected == 56 + 8 * 40 - 12
  expect lane_scores(Profile.of(marks), [wordings]) == [expected]
  expect align.score(Profile.of(marks), wordings) == expected
}

table AgePiece | text: Str {
  nine         | " 9 "
  days         | " 9 DAYS "
  more_days    | " 99 DAYS "
  letter       | " E "
  lost         | " [2] "
}

type FewAgePieces = List<AgePiece> where it.size <= 5

test "both aligners keep an age away from a number of days, as the plain version does" (
  pieces: FewAgePieces,
  roles: [Bool; 2],
) {
  marks = samples.marks(pieces.map(piece => piece.text).join(""))
  register = ["9", "99", "E 9", "9 DAYS"].map(number => {
    var slots = samples.wordings_of([]).slots
    if roles[0] { slots[Int(Role.death_day)].push(alphabet.spell("9")) }
    if roles[1] { slots[Int(Role.years)].push(alphabet.spell("DAYS")) }
    slots[Int(Role.age)].push(alphabet.spell(number))
    Wordings { slots }
  })

  stone = Profile.of(marks)
  expected = register.map(wordings => plain.score(marks, wordings))
  expect lane_scores(stone, register) == expected
  expect register.map(wordings => align.score(stone, wordings)) == expected
}
