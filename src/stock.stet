// Aligns the stock words alone, as if the stone were nobody's.
import masks
import ./lanes { Aligner, Bundle, Column, Score, Surface, lanes }
import ./lexicon { Lexicon }
import ./wordings { Role }

// These have a score for each seam.
pub data Stock {
  opening: List<Score>,     // The column after the opening, which is the same for every entry.
  opening_lanes: List<u8>,  // The first of its phrases to have that score.
  earned: List<Score>,      // The most that the stock words can earn up to here.
}

// What the stock words earn for anyone whose name is lost in a gap.
pub fn Stock.score(self) -> Int { @earned[@earned.size - 1] }

// Begins the aligner's trail afresh, with the opening.
pub simd fn Stock.of(surface: Surface, lexicon: Lexicon, edit aligner: Aligner) -> Stock {
  var column = Column.new()
  var scores = List<Score>.filled(surface.sites.size, 0), opening = List<Score>()
  var opening_lanes = List<u8>()
  aligner.trail.clear()
  for role in Role.all {
    if not role.is_stock() { continue }

    // With only one wording to align, each of a slot's phrases can have a lane.
    phrases = lexicon.choices[lexicon.choice([0; 8], role)]
    var bundle: Bundle = [0; lanes]
    for phrase in phrases.first..phrases.end { bundle[phrase - phrases.first] = phrase }
    width = phrases.end - phrases.first
    column.reset(scores)
    aligner.add_slot(surface, lexicon, role, [bundle], width, 0, role == :opening, edit column)
    for at, row in column.rows {
      var best = row[0]
      for k in 0..lanes { best = max(best, row[k]) }
      if role == :opening {
        opening_lanes.push(u8(masks.bitmask_x32(k => row[k] == best).trailing_zeros()))
      }

      scores[at] = best
    }

    if role == :opening { opening = scores }
  }

  for at in 1..scores.size { scores[at] = max(scores[at], scores[at - 1]) }
  Stock { opening, opening_lanes, earned: scores }
}
