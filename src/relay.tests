import ./align
import ./lexicon { Keys, Lexicon }
import ./plain
import ./profile { Profile }
import ./samples { Carving, Person, Piece, Word }
import ./wordings { Wordings }

// Each entry that reaches the floor has to finish with its score. Any other that finishes has to
// get less than the floor.
fn expect_scores(stone: Profile, lexicon: Lexicon, entries: [(Keys, Int)], floor: Int) {
  var aligner = Aligner.new(), relay = Relay.new(), finished = List<Scored>()
  course = Course.of(stone, lexicon, edit aligner)
  runners = List.filled_by(entries.size, at => course.runner(u32(at), entries[at].0, floor))
  relay.add(course, runners, edit aligner, edit finished)
  relay.finish(course, edit aligner, edit finished)

  expected = List.filled_by(entries.size, index => Scored { index, score: entries[index].1 })
  expect finished.filter(entry => entry.score >= floor).sorted_by(entry => entry.index)
    == expected.filter(entry => entry.score >= floor)
}

type FewWords = List<(Role, Word)> where it.size <= 4
type FewEntries = List<FewWords> where 1 <= it.size <= 6
type FewPieces = List<Piece> where it.size <= 12

test "every entry that reaches the floor has the plain version's score" (
  pieces: FewPieces,
  opening: Word,
  entries: FewEntries,
  margin: u8,
) {
  stone = Profile.of(samples.stone_of(pieces))
  register = entries.map(words => {
    samples.wordings_of(words.filter(word => word.0 != :opening) + [(Role.opening, opening)])
  })

  scored = List.filled_by(register.size, at => ([u32(at); 8], plain.score(stone, register[at])))
  floor = scored[0].1 - margin % 16
  expect_scores(stone, lexicon.of_wordings(register), scored, floor)
}

type FewPeople = List<Person> where it.size <= 6

// Each person is run many times, so that batches fill up at every leg.
test "entries drop out at any leg, and the rest keep their scores" (
  owner: Person,
  others: FewPeople,
  carving: Carving,
  margin: u8,
) {
  register = samples.register_with([owner] + others)
  lexicon = Lexicon.of(register)
  stone = Profile.of(samples.stone_for(owner, carving))
  people = List.filled_by(
    register.rows.size,
    at => (lexicon.keys(register.rows[at]), align.score(stone, Wordings.of(register.entry(at)))),
  )

  scored = List.filled_by(2 * lanes + 9, at => people[at * at / 7 % people.size])
  expect_scores(stone, lexicon, scored, people[0].1 - margin)
}
