// Aligns one entry's wordings with a stone, a number at a time.
//
// A column has a score for each seam: the best that the wording so far can do if it ends there.
// Each slot turns one column into the next, by trying each of its phrases from the same start. So
// the work grows with the sum of the phrases, though the wordings are their product.
import ./alphabet { Symbol }
import ./profile { Profile }
import ./wordings { Phrase, Role, Wordings }

// The score at a seam that a phrase can't reach. It's far below any other, however long the stone.
const barred = -(1 << 60)

// The score of the best wording. Text before and after it costs nothing.
pub fn score(stone: Profile, wordings: Wordings) -> Int {
  best_of(slot_columns(stone, wordings)[Role.all.size])
}

fn best_of(column: [Int]) -> Int { column.max() else panic("a stone has at least one seam") }

// The column before each slot, and then the one after the last.
fn slot_columns(stone: Profile, wordings: Wordings) -> List<List<Int>> {
  var columns: List<List<Int>> = [List.filled(stone.seams.size, 0)]
  for index, role in Role.all {
    columns.push(after_slot(stone, columns[index], role, wordings))
  }

  columns
}

fn after_slot(stone: Profile, before: [Int], role: Role, wordings: Wordings) -> List<Int> {
  var after = before.map(score => score - wordings.unused(role))
  start = start_column(stone, before, role)
  for phrase in wordings.phrases(role) {
    var column = copy start
    for symbol in phrase { advance(stone, edit column, role, symbol) }
    for at, seam in stone.seams { after[at] = max(after[at], column[at] - seam.edge) }
  }

  after
}

// A phrase starts where the last one ended, or a space later, or further on after a detour.
fn start_column(stone: Profile, before: [Int], role: Role) -> List<Int> {
  var start = List<Int>(), best_so_far = before[0]
  for at, seam in stone.seams {
    best_so_far = max(best_so_far, before[at])
    var reached = max(before[at], best_so_far - role.detour)
    if at > 0 and stone.cells[at - 1].can_part { reached = max(reached, before[at - 1]) }
    start.push(if seam.bars(role) { barred } else { reached - seam.edge - role.used })
  }

  start
}

// Adds a symbol to the phrase. It goes in a cell or at a seam, and cells may be skipped after it.
fn advance(stone: Profile, edit column: [Int], role: Role, symbol: Symbol) {
  var diagonal = column[0]
  column[0] -= stone.seams[0].extra
  for at, cell in stone.cells {
    paired = diagonal + cell.fit(symbol)
    diagonal = column[at + 1]
    seam = stone.seams[at + 1]
    if seam.bars(role) { continue }
    column[at + 1] = max(paired, max(diagonal - seam.extra, column[at] - cell.skip))
  }
}

// What the best wording does at one point of the stone.
pub type Step =
  | paired(Role, Symbol)  // A cell holds this symbol.
  | added(Role, Symbol)   // This symbol has no cell.
  | dropped(Role)         // A cell inside a phrase holds none of its symbols.
  | parting               // A cell is the space between two phrases.
  | aside                 // A cell is outside the wording.

// The steps in their order on the stone. `starts` says where each mark's begin, and then where the
// last one's end.
pub data Alignment { score: Int, steps: List<Step>, starts: List<u32> }

// The steps for a mark's cells, and for symbols that are added just after them.
pub fn Alignment.at(self, mark: Size) -> [Step] { @steps[@starts[mark]..@starts[mark + 1]] }

// The steps for symbols that are added before the first mark.
pub fn Alignment.leading(self) -> [Step] { @steps[..@starts[0]] }

// The steps for each mark.
pub fn Alignment.by_mark(self) -> List<[Step]> {
  List.filled_by(@starts.size - 1, mark => @at(mark))
}

pub fn Alignment.has_surname(self) -> Bool { @steps.any(step => step.role() == :surname) }

pub fn Step.role(self) -> Role? {
  match self {
    :paired(role, _) | :added(role, _) | :dropped(role) => role
    :parting | :aside => none
  }
}

// The symbol that the wording has where the stone has one letter.
pub fn paired_symbol(steps: [Step]) -> Symbol? {
  if steps.first() is some(:paired(_, symbol)) { symbol } else { none }
}

// The wording that earns the best score. A family surname is written if that scores as much.
pub fn trace_best(stone: Profile, wordings: Wordings) -> Alignment {
  claim result.score == score(stone, wordings)

  best = walk_back(stone, wordings)
  if not wordings.has_family_surname { return best }

  // This can only score as much by writing the surname.
  charged = walk_back(stone, Wordings { ..wordings, has_family_surname: false })
  if charged.score == best.score { charged } else { best }
}

// Walks back from the best score to find the wording that earned it. Where it makes no difference
// to the score, a slot is left out, so that as little as possible is guessed.
fn walk_back(stone: Profile, wordings: Wordings) -> Alignment {
  claim result.score == score(stone, wordings)

  columns = slot_columns(stone, wordings)
  last = columns[Role.all.size]
  best = best_of(last)

  var walk = Walk { at: stone.cells.size }
  walk.pass_to(last.find(best) else panic("the best score is in its column"), :aside)
  for index, role in reverse Role.all {
    before = columns[index]
    target = columns[index + 1][walk.at]
    if target == before[walk.at] - wordings.unused(role) { continue }

    start = start_column(stone, before, role)
    walk.through_slot(stone, start, role, wordings.phrases(role), target)
    walk.to_previous_phrase(stone, before, role, start[walk.at])
  }

  walk.pass_to(0, :aside)
  walk.into_alignment(stone, best)
}

// A walk from the stone's end to its start. Each step is kept with the seam at which it ends.
type Walk { at: Size, steps: List<(Size, Step)> = [] }

fn Walk.cross_cell(edit self, step: Step) {
  @steps.push((@at, step))
  @at -= 1
}

fn Walk.pass_to(edit self, seam: Size, step: Step) {
  for _ in seam..@at { @cross_cell(step) }
}

fn Walk.through_slot(
  edit self,
  stone: Profile,
  start: [Int],
  role: Role,
  phrases: [Phrase],
  target: Int,
) {
  for phrase in phrases {
    var columns: List<List<Int>> = [start]
    for index, symbol in phrase {
      columns.push(columns[index])
      advance(stone, edit columns[index + 1], role, symbol)
    }

    if columns[phrase.size][@at] - stone.seams[@at].edge == target {
      for index, symbol in reverse phrase {
        @through_symbol(stone, columns[index], columns[index + 1], role, symbol)
      }

      return
    }
  }

  panic("one of the slot's phrases earned its score")
}

fn Walk.through_symbol(
  edit self,
  stone: Profile,
  before: [Int],
  after: [Int],
  role: Role,
  symbol: Symbol,
) {
  for _ in 0..=@at {
    // This is tried first, so that a gap of unknown width is left open for the earlier phrases.
    if after[@at] == before[@at] - stone.seams[@at].extra {
      return @steps.push((@at, :added(role, symbol)))
    }

    if after[@at] == before[@at - 1] + stone.cells[@at - 1].fit(symbol) {
      return @cross_cell(:paired(role, symbol))
    }

    @cross_cell(:dropped(role))
  }
}

fn Walk.to_previous_phrase(edit self, stone: Profile, before: [Int], role: Role, started: Int) {
  reached = started + stone.seams[@at].edge + role.used
  if @at > 0 and stone.cells[@at - 1].can_part and before[@at - 1] == reached {
    @cross_cell(:parting)
  } else if before[@at] != reached {
    end = before[..@at].find(reached + role.detour) else panic("the phrase followed a detour")
    @pass_to(end, :aside)
  }
}

fn Walk.into_alignment(self, stone: Profile, score: Int) -> Alignment {
  var alignment = Alignment { score, steps: [], starts: [] }
  for (seam, step) in reverse @steps {
    if seam > 0 and stone.cells[seam - 1].mark == alignment.starts.size {
      alignment.starts.push(u32(alignment.steps.size))
    }

    alignment.steps.push(step)
  }

  alignment.starts.push(u32(alignment.steps.size))
  alignment
}
