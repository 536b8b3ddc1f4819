// Takes up to 32 entries through the slots together, and skips the work that can't bring an entry
// up to its floor. An entry that reaches its floor gets its exact score, since nothing is skipped
// on any way of reaching it. Any other may get less than its score.
import masks
import ./bounds { Bounds }
import ./lanes { Aligner, Bundle, Row, Surface, lanes, unreached, unused_costs }
import ./lexicon { Keys, Lexicon }
import ./profile { Profile }
import ./stock { Stock }
import ./wordings { Role }

// What's worked out once for a stone, for all of its entries.
pub data Course { lexicon: read Lexicon, surface: Surface, stock: Stock, bounds: Bounds }

pub fn Course.of(stone: Profile, lexicon: Lexicon, edit aligner: Aligner) -> Course {
  surface = Surface.of(stone)
  stock = Stock.of(surface, lexicon, edit aligner)
  bounds = Bounds.of(surface, stock, lexicon)
  Course { lexicon, surface, stock, bounds }
}

// An entry, part of the way through its slots. Its lead at a seam is its score there less what the
// stock words earn. `peak` is its highest lead, and `need` is the lead at which the bounds of its
// later slots would just bring it to its floor.
pub data Runner { keys: Keys, index: u32, need: i32, peak: i16 = 0 }

// Starts an entry after the opening.
pub fn Course.runner(self, index: u32, keys: Keys, floor: Int) -> Runner {
  Runner { keys, index, need: i32(max(floor, unreached) - @bounds.common - @bounds.of_entry(keys)) }
}

pub fn Runner.is_out(self) -> Bool { @peak < @need }

pub type Batch {
  pub readonly runners: List<Runner> = [],
  column: List<Row> = [],
  from: Size = 0,  // No runner has the lead that it needs before this seam.
  bundles: List<Bundle> = [],
}

pub fn Batch.new() -> Batch { Batch {} }

pub fn Batch.clear(edit self) { @runners.clear() }

pub simd fn Batch.start(edit self, course: Course, runners: [Runner]) {
  require runners.size <= lanes

  @runners.clear()
  @runners.extend(runners)
  @column.clear()
  for score in course.stock.opening { @column.push([score; lanes]) }
  @from = 0
}

// Adds runners that go on from the given lanes of another batch.
pub simd fn Batch.take_over(edit self, other: Batch, arrivals: [(u8, Runner)]) {
  require @runners.size + arrivals.size <= lanes

  if @runners.is_empty() {
    @column.truncate(other.column.size)
    @column.grow_to(other.column.size, [0; lanes])
    @from = other.from
  }

  var sources = [u16(0); lanes], is_new = [i16(0); lanes]
  for (lane, runner) in arrivals {
    (sources[@runners.size], is_new[@runners.size]) = (lane, -1)
    @runners.push(runner)
  }

  @from = min(@from, other.from)
  edit column = @column[..other.column.size]
  for at, row in other.column {
    var moved = [i16(0); lanes], kept = column[at]
    for k in 0..lanes { moved[k] = row[Int(sources[k] & 31)] }
    for k in 0..lanes {
      kept[k] = if is_new[k] != 0 { moved[k] } else { kept[k] }
    }

    column[at] = kept
  }
}

// To go `roughly` is to give up on whatever is more than `beam` behind a runner's best so far.
// That's quicker, but it may give any entry less than its score.
pub type Pace = roughly | exactly | traced

const beam = 8

pub fn Batch.add_slot(
  edit self,
  course: Course,
  role: Role,
  edit aligner: Aligner,
  pace: Pace = :exactly,
) {
  var needs = [i16(32_767); lanes], count: Size = 0
  for lane, edit runner in @runners {
    if runner.is_out() { continue }

    slack =
      min(Int(runner.peak) - runner.need, if pace == :roughly { beam } else { Int.max_value() })
    needs[lane] = i16(max(runner.peak - slack, unreached))
    choice = course.lexicon.choice(runner.keys, role)
    most = course.bounds.of_slot(choice, role)
    runner.need += i32(most)
    count = max(count, add_phrases(course, choice, role, most - slack, lane, edit @bundles))
  }

  if count == 0 { return }

  earned = course.stock.earned
  @from += seams_out_of_reach(@column[@from..], earned[@from..], needs)

  width = @runners.size
  aligner.add_slot(
    course.surface,
    course.lexicon,
    role,
    @bundles[..count],
    width,
    @from,
    pace == :traced,
    edit @column,
  )
  for edit bundle in @bundles[..count] { bundle = [0; lanes] }

  peaks = peaks_of(@column[@from..], earned[@from..])
  for lane, edit runner in @runners { runner.peak = peaks[lane] }
}

// Gives a lane the phrases that may gain at least `least`, in their order, and returns their
// number.
inline fn add_phrases(
  course: Course,
  choice: Size,
  role: Role,
  least: Int,
  lane: Size,
  edit bundles: List<Bundle>,
) -> Size {
  span = course.lexicon.choices[choice]
  phrases = course.lexicon.phrases[span.first..span.end]
  if bundles.size < phrases.size { bundles.grow_to(phrases.size, [0; lanes]) }

  var count: Size = 0
  for at, phrase in phrases {
    is_tried = course.bounds.of_phrase(phrase, role) >= least
    bundles[count][lane] = (span.first + u32(at)) * u32(is_tried)
    count += Int(is_tried)
  }

  count
}

// Counts the seams before the first at which any lane has the lead that it needs.
simd fn seams_out_of_reach(column: [Row], earned: [i16], needs: Row) -> Size {
  require earned.size == column.size

  for at, row in column {
    var leads = [i16(0); lanes]
    for k in 0..lanes { leads[k] = row[k] -% earned[at] }
    if masks.bitmask_x32(k => leads[k] >= needs[k]) != 0 { return at }
  }

  column.size
}

simd fn peaks_of(column: [Row], earned: [i16]) -> Row {
  require earned.size == column.size

  var peaks = [unreached; lanes]
  for at, row in column {
    for k in 0..lanes { peaks[k] = max(peaks[k], row[k] -% earned[at]) }
  }

  peaks
}

// Each lane's score, after the last slot.
pub simd fn Batch.scores(self) -> Row {
  var top = [unreached; lanes]
  for row in @column[@from..] {
    for k in 0..lanes { top[k] = max(top[k], row[k] -% i16(unused_costs)) }
  }

  top
}

// The first seam at which each lane has its score.
pub simd fn Batch.ends(self) -> [u32; lanes] {
  var top = [unreached; lanes], ends = [u32(0); lanes]
  for at in @from..@column.size {
    row = @column[at]
    seam = u32(at)
    for k in 0..lanes {
      ends[k] = if row[k] > top[k] { seam } else { ends[k] }
    }

    for k in 0..lanes { top[k] = max(top[k], row[k]) }
  }

  ends
}
