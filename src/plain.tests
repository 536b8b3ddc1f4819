// The plain version. It spells out every wording, and tries each phrase on every stretch of the
// stone. It shares only the tables of costs with the real aligners.
import ./alphabet { Symbol }
import ./profile { Profile }
import ./wordings { Role, Wordings }

data Part { role: Role, symbols: List<Symbol> }

pub fn score(stone: Profile, wordings: Wordings) -> Int {
  highest(every_wording(wordings).map(parts => wording_score(stone, parts)))
}

fn highest(scores: [Int]) -> Int { scores.max() else panic("there's always a way") }

fn every_wording(wordings: Wordings) -> List<List<Part>> {
  var all: List<List<Part>> = [[]]
  for role in Role.all {
    for shorter in copy all {
      for phrase in wordings.phrases(role) { all.push(shorter + [Part { role, symbols: phrase }]) }
    }
  }

  all
}

fn wording_score(stone: Profile, parts: [Part]) -> Int {
  var ending_at = List.filled(stone.seams.size, 0)
  for part in parts {
    var ways = List.filled(stone.seams.size, List<Int>())
    for start in 0..stone.seams.size {
      reached = highest(List.filled_by(start + 1, last_end => {
        is_next = start == last_end or (start == last_end + 1 and stone.cells[last_end].can_part)
        ending_at[last_end] - if is_next { 0 } else { part.role.detour }
      }))

      for width, fit in stretch_scores(stone, part.symbols, start) {
        edges = stone.seams[start].edge + stone.seams[start + width].edge
        ways[start + width].push(reached + fit - edges)
      }
    }

    ending_at = ways.map(scores => highest(scores))
  }

  costs = Role.all.sum(role => if parts.any(part => part.role == role) {
    Int(role.used)
  } else {
    Int(role.unused)
  })

  highest(ending_at) - costs
}

// The textbook table for aligning two texts from end to end. Returns the phrase's score for each
// number of cells from `start`.
fn stretch_scores(stone: Profile, phrase: [Symbol], start: Size) -> List<Int> {
  cells = stone.cells[start..]
  unreached: Int? = none
  var best = List.filled(phrase.size + 1, List.filled(cells.size + 1, unreached))
  best[0][0] = 0
  for i in 1..=phrase.size {
    for j in 0..=cells.size {
      var ways = List<Int>()
      if best[i - 1][j] is some(score) { ways.push(score - stone.seams[start + j].extra) }
      if j > 0 and best[i - 1][j - 1] is some(score) {
        ways.push(score + cells[j - 1].fit(phrase[i - 1]))
      }

      if j > 0 and best[i][j - 1] is some(score) { ways.push(score - cells[j - 1].skip) }
      best[i][j] = highest(ways)
    }
  }

  best[phrase.size].map(score => score else panic("the last row is full"))
}
