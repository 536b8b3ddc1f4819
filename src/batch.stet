// Takes up to 32 entries through the slots together, and skips the work that can't bring an entry
// up to a floor. An entry that reaches the floor gets its exact score, since nothing is skipped
// on any way of reaching it. Any other may get less than its score.
import masks
import ./course { Course, Runner }
import ./exact { minus }
import ./family_surnames { waived_cost }
import ./lanes { Aligner, Bundle, Column, Row, Score, are_within, lanes, unreached, unused_costs }
import ./lexicon { Keys }
import ./wordings { Role }

// An entry's lead at a seam is its score there less what the stock words earn. `need` is the lead
// at which the bounds of its later slots would just bring it to the floor.
data Member { keys: Keys, need: Int }

pub type Batch {
  members: List<Member> = [],
  column: Column = Column.new(),
  peaks: Row = [0; lanes],  // Each entry's highest lead.
  from: Size = 0,           // No entry has the lead that it needs before this seam.
  bundles: List<Bundle> = [],
  waived: Row = [0; lanes],  // What each entry earns for leaving its surname to be understood.
}

pub fn Batch.new() -> Batch { Batch {} }

// Takes new runners through all the slots after the opening.
pub fn Batch.run(
  edit self,
  course: Course,
  runners: [Runner],
  floor: Int,
  pace: Pace,
  edit aligner: Aligner,
) {
  require runners.size <= lanes

  var waived: Row = [0; lanes]
  for lane, runner in runners {
    if course.has_family_surname(runner) { waived[lane] = waived_cost }
  }

  if waived == none_waived {
    return @run_once(course, runners, waived, floor, pace, edit aligner)
  }

  // A family surname is only left out if that scores more than any wording that has it.
  untraced: Pace = if pace == :traced { :exactly } else { pace }
  @run_once(course, runners, waived, floor, untraced, edit aligner)
  understood = @scores()
  @run_once(course, runners, none_waived, floor, pace, edit aligner)
  for lane, score in @scores() {
    if understood[lane] <= score or understood[lane] < floor { waived[lane] = 0 }
  }

  if waived != none_waived {
    @run_once(course, runners, waived, floor, pace, edit aligner)
  }
}

const none_waived: Row = [0; lanes]

// A runner whose surname's cost is waived leaves it out.
fn Batch.run_once(
  edit self,
  course: Course,
  runners: [Runner],
  waived: Row,
  floor: Int,
  pace: Pace,
  edit aligner: Aligner,
) {
  @waived = waived
  @members.clear()
  for lane, runner in runners {
    surname = if waived[lane] != 0 {
      Int(waived[lane])
    } else {
      course.bounds.of_slot(course.lexicon.choice(runner.keys, :surname), :surname)
    }

    others = course.bounds.of_slots(runner.keys) - course.bounds.of_surname(runner.keys)
    most = course.bounds.common + others + surname
    @members.push(Member { keys: runner.keys, need: max(floor, unreached) - most })
  }

  @column.reset(course.stock.opening)
  (@peaks, @from) = ([0; lanes], 0)
  if pace == :traced { aligner.trail.rewind() }
  for role in Role.all[1..] { @add_slot(course, role, pace, edit aligner) }
}

// To go `roughly` is to give up on whatever is more than `beam` behind a runner's best so far.
// That's quicker, but it may give any entry less than its score.
pub type Pace = roughly | exactly | traced

const beam = 8

fn Batch.add_slot(edit self, course: Course, role: Role, pace: Pace, edit aligner: Aligner) {
  var needs = [i16(32_767); lanes], count: Size = 0
  for lane, edit member in @members {
    slack = min(@peaks[lane] - member.need, if pace == :roughly { beam } else { Int.max_value() })
    if slack < 0 { continue }

    needs[lane] = i16(max(@peaks[lane] - slack, unreached))
    if role is :surname and @waived[lane] != 0 { continue }

    choice = course.lexicon.choice(member.keys, role)
    most = course.bounds.of_slot(choice, role)
    member.need += most
    count = max(count, add_phrases(course, choice, role, most - slack, lane, edit @bundles))
  }

  if count == 0 { return }

  earned = course.stock.earned
  @from += seams_out_of_reach(@column.rows[@from..], earned[@from..], needs)

  width = @members.size
  aligner.add_slot(
    course.surface,
    course.lexicon,
    role,
    @bundles[..count],
    width,
    @from,
    pace == :traced,
    edit @column,
  )
  for edit bundle in @bundles[..count] { bundle = [0; lanes] }

  @peaks = peaks_of(@column.rows[@from..], earned[@from..])
}

// Gives a lane the phrases that may gain at least `least`, in their order, and returns their
// number.
inline fn add_phrases(
  course: Course,
  choice: Size,
  role: Role,
  least: Int,
  lane: Size,
  edit bundles: List<Bundle>,
) -> Size {
  span = course.lexicon.choices[choice]
  phrases = course.lexicon.phrases[span.first..span.end]
  if bundles.size < phrases.size { bundles.grow_to(phrases.size, [0; lanes]) }

  var count: Size = 0
  for at, phrase in phrases {
    is_tried = course.bounds.of_phrase(phrase, role) >= least
    bundles[count][lane] = (span.first + u32(at)) * u32(is_tried)
    count += Int(is_tried)
  }

  count
}

// Counts the seams before the first at which any lane has the lead that it needs.
simd fn seams_out_of_reach(column: [Row], earned: [Score], needs: Row) -> Size {
  require earned.size == column.size
  proved require are_within(column, 0, 32_767)

  for at, row in column {
    var leads = [i16(0); lanes]
    for k in 0..lanes { leads[k] = minus(row[k], earned[at]) }
    if masks.bitmask_x32(k => leads[k] >= needs[k]) != 0 { return at }
  }

  column.size
}

simd fn peaks_of(column: [Row], earned: [Score]) -> Row {
  require earned.size == column.size
  proved require are_within(column, 0, 32_767)

  var peaks = [unreached; lanes]
  for at, row in column {
    for k in 0..lanes { peaks[k] = max(peaks[k], minus(row[k], earned[at])) }
  }

  peaks
}

// Each lane's score, after the last slot.
pub simd fn Batch.scores(self) -> Row {
  var top = [unreached; lanes]
  for row in @column.rows[@from..] {
    for k in 0..lanes { top[k] = max(top[k], minus(row[k], i16(unused_costs))) }
  }

  for k in 0..lanes { top[k] += @waived[k] }
  top
}

// The first seam at which each lane has its score.
pub simd fn Batch.ends(self) -> [u32; lanes] {
  var top = [unreached; lanes], ends = [u32(0); lanes]
  for at in @from..@column.rows.size {
    row = @column.rows[at]
    seam = u32(at)
    for k in 0..lanes {
      ends[k] = if row[k] > top[k] { seam } else { ends[k] }
    }

    for k in 0..lanes { top[k] = max(top[k], row[k]) }
  }

  ends
}
