import ./family_surnames { FamilySurnames }
import ./lexicon
import ./plain
import ./profile { Profile }
import ./samples { Piece, Word }
import ./wordings { Wordings }

type FewWords = List<(Role, Word)> where it.size <= 4
type FewEntries = List<FewWords> where 1 <= it.size <= 6
type FewPieces = List<Piece> where it.size <= 12

test "every entry that reaches the floor has the plain version's score, and no other has more" (
  pieces: FewPieces,
  opening: Word,
  entries: FewEntries,
  margin: u8,
  family_bits: u8,
) {
  marks = samples.stone_of(pieces)
  var family = FamilySurnames {}
  register = List.filled_by(entries.size, at => {
    if (family_bits >> at) & 1 == 1 { family.givers[u32(at)] = 1 }
    words = entries[at].filter(word => word.0 != :opening) + [(Role.opening, opening)]
    Wordings { ..samples.wordings_of(words), has_family_surname: family.has(u32(at)) }
  })

  expected = register.map(wordings => plain.score(marks, wordings))
  floor = expected[0] - margin % 16
  phrases = lexicon.of_wordings(register)
  var aligner = Aligner.new(), batch = Batch.new()
  course = Course.of(Profile.of(marks), phrases, family, edit aligner)
  runners = List.filled_by(register.size, at => course.runner(u32(at), [u32(at); 8]))
  for pace in Pace.all {
    batch.run(course, runners, floor, pace, edit aligner)
    for lane, score in expected {
      expect batch.scores()[lane] <= score
      if score >= floor and pace != :roughly { expect batch.scores()[lane] == score }
    }
  }
}
