import ./lexicon
import ./plain
import ./profile { Profile }
import ./samples { Piece, Word }

type FewWords = List<(Role, Word)> where it.size <= 4
type FewEntries = List<FewWords> where 1 <= it.size <= 6
type FewPieces = List<Piece> where it.size <= 12

test "every entry that reaches the floor has the plain version's score, and no other has more" (
  pieces: FewPieces,
  opening: Word,
  entries: FewEntries,
  margin: u8,
) {
  marks = samples.stone_of(pieces)
  register = entries.map(words => {
    samples.wordings_of(words.filter(word => word.0 != :opening) + [(Role.opening, opening)])
  })

  expected = register.map(wordings => plain.score(marks, wordings))
  floor = expected[0] - margin % 16
  phrases = lexicon.of_wordings(register)
  var aligner = Aligner.new(), batch = Batch.new()
  course = Course.of(Profile.of(marks), phrases, edit aligner)
  runners = List.filled_by(register.size, at => course.runner(u32(at), [u32(at); 8]))
  for pace in Pace.all {
    batch.run(course, runners, floor, pace, edit aligner)
    for lane, score in expected {
      expect batch.scores()[lane] <= score
      if score >= floor and pace != :roughly { expect batch.scores()[lane] == score }
    }
  }
}
