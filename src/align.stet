// Aligns one entry's wordings with a stone, a number at a time.
//
// A column has a score for each seam: the best that the wording so far can do if it ends there.
// Each slot turns one column into the next, by trying each of its phrases from the same start. So
// the work grows with the sum of the phrases, though the wordings are their product.
import ./alphabet { Symbol }
import ./profile { Profile }
import ./wordings { Phrase, Role, Wordings }

// The score of the best wording. Text before and after it costs nothing.
pub fn score(stone: Profile, wordings: Wordings) -> Int {
  best_of(slot_columns(stone, wordings)[Role.all.size])
}

fn best_of(column: [Int]) -> Int { column.max() else panic("a stone has at least one seam") }

// The column before each slot, and then the one after the last.
fn slot_columns(stone: Profile, wordings: Wordings) -> List<List<Int>> {
  var columns: List<List<Int>> = [List.filled(stone.seams.size, 0)]
  for index, role in Role.all {
    columns.push(after_slot(stone, columns[index], role, wordings.phrases(role)))
  }

  columns
}

fn after_slot(stone: Profile, before: [Int], role: Role, phrases: [Phrase]) -> List<Int> {
  var after = before.map(score => score - role.unused)
  start = start_column(stone, before, role)
  for phrase in phrases {
    var column = copy start
    for symbol in phrase { advance(stone, edit column, symbol) }
    for at, seam in stone.seams { after[at] = max(after[at], column[at] - seam.edge) }
  }

  after
}

// A phrase starts where the last one ended, or a space later, or further on after a detour.
fn start_column(stone: Profile, before: [Int], role: Role) -> List<Int> {
  var start = List<Int>(), best_so_far = before[0]
  for at, seam in stone.seams {
    best_so_far = max(best_so_far, before[at])
    var reached = max(before[at], best_so_far - role.detour)
    if at > 0 and stone.cells[at - 1].can_part { reached = max(reached, before[at - 1]) }
    start.push(reached - seam.edge - role.used)
  }

  start
}

// Adds a symbol to the phrase. It goes in a cell or at a seam, and cells may be skipped after it.
fn advance(stone: Profile, edit column: [Int], symbol: Symbol) {
  var diagonal = column[0]
  column[0] -= stone.seams[0].extra
  for at, cell in stone.cells {
    paired = diagonal + cell.fit(symbol)
    diagonal = column[at + 1]
    column[at + 1] = max(paired, max(diagonal - stone.seams[at + 1].extra, column[at] - cell.skip))
  }
}
