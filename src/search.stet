// Scores a stone against a whole register.
import ./align
import ./lanes { Aligner, Bundle, Row, Surface, lanes, unused_costs }
import ./lexicon { Keys, Lexicon }
import ./profile { Profile }
import ./register { Register }
import ./wordings { Role, Wordings }

// Returns each entry's score, in the register's order.
pub fn scores(stone: Profile, register: Register, lexicon: Lexicon) -> List<Int> {
  var scores = lane_scores(stone, lexicon, register.rows.map(row => lexicon.keys(row)))
  for index, row in register.rows {
    if lexicon.is_oversized(register, row) {
      scores[index] = align.score(stone, Wordings.of(register.entry(index)))
    }
  }

  scores
}

pub fn lane_scores(stone: Profile, lexicon: Lexicon, entries: [Keys]) -> List<Int> {
  surface = Surface.of(stone)
  var aligner = Aligner.new(), scores = List<Int>(), bundles = List<Bundle>()
  for batch in entries.chunks(lanes) {
    var column = List<Row>.filled(surface.sites.size, [0; lanes])
    for role in Role.all {
      bundles.clear()
      for lane, keys in batch {
        span = lexicon.choices[lexicon.choice(keys, role)]
        bundles.grow_to(span.end - span.first, [0; lanes])
        for phrase in span.first..span.end { bundles[phrase - span.first][lane] = phrase }
      }

      aligner.add_slot(surface, lexicon, role, bundles, batch.size, 0, edit column)
    }

    var top = copy column[0]
    for row in column {
      for k in 0..lanes { top[k] = max(top[k], row[k]) }
    }

    for lane in 0..batch.size { scores.push(top[lane] - unused_costs) }
  }

  scores
}
