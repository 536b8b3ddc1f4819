// All that a search asks of the vector aligners. What each answer has to be is only tested, so the
// search can't be proved outright. It's proved for every run in which those tested claims hold, and
// `is_sound` records whether they have.
import ./align { Alignment }
import ./batch { Batch, Pace }
import ./catalog { Catalog }
import ./conflicts
import ./course { Course, Runner }
import ./family_surnames { FamilySurnames }
import ./lanes { Aligner, Row, lanes, unused_costs }
import ./profile { Profile }
import ./relay { Finisher, Race, Relay }
import ./stone_dates { StoneDates }
import ./wordings { Wordings }

// One person's text, the surnames that it may leave out, and the register that it's compared with.
pub data Inquiry { catalog: read Catalog, stone: read Profile, family: read FamilySurnames }

pub spec fn Inquiry.size(self) -> Int { @catalog.register.rows.size }

pub spec fn Inquiry.allows(self, stone_dates: StoneDates, index: Int) -> Bool {
  conflicts.allows(stone_dates, @catalog.register, index)
}

fn Inquiry.wordings(self, index: Size) -> Wordings {
  Wordings.of(@catalog.register.entry(index), @family.has(@catalog.register.rows[index].surname))
}

pub fn Inquiry.plain_score(self, index: Size) -> Int { align.score(@stone, @wordings(index)) }

// An entry's true score, which is the scalar aligner's.
pub spec fn Inquiry.score(self, index: Int) -> Int {
  opaque
  if 0 <= index < @size() and @plain_score(index) returns _ { @plain_score(index) } else { 0 }
}

fn Inquiry.stock_score(self) -> Int { align.score(@stone, Wordings.of_nobody()) }

// What the stone's stock words earn for anyone whose name is lost in a gap.
pub spec fn Inquiry.base(self) -> Int {
  opaque
  if @stock_score() returns _ { @stock_score() + unused_costs } else { 0 }
}

pub fn Inquiry.trace_plainly(self, index: Size) -> Alignment {
  claim index < @catalog.register.rows.size and result.score == @score(index)

  align.trace_best(@stone, @wordings(index))
}

// No entry scores more than its bound.
pub spec fn has_true_bounds(inquiry: Inquiry, course: Course) -> Bool {
  every index in 0..inquiry.catalog.register.rows.size {
    inquiry.catalog.oversized.has(index)
      or inquiry.score(index) <= inquiry.catalog.bound(course.bounds, index)
  }
}

// Every entry that reaches the floor has finished, with a bound on its score, and no stranger has.
pub spec fn are_finishers(
  inquiry: Inquiry,
  entries: [u32],
  floor: Int,
  finished: [Finisher],
) -> Bool {
  (every finisher in finished { entries.has(finisher.index) }) and every index in entries {
    inquiry.score(index) < floor or has_finished(inquiry, finished, index)
  }
}

pub spec fn has_finished(inquiry: Inquiry, finished: [Finisher], index: Int) -> Bool {
  any finisher in finished {
    finisher.index == index and finisher.bound >= inquiry.score(index)
  }
}

// No entry gets more than its score. One that reaches the floor gets just that, unless it's rough.
pub spec fn are_scores(
  inquiry: Inquiry,
  entries: [u32],
  floor: Int,
  pace: Pace,
  scores: Row,
) -> Bool {
  entries.size <= lanes and every lane, index in entries {
    scores[lane] <= inquiry.score(index)
      and (pace == :roughly or inquiry.score(index) < floor or scores[lane] == inquiry.score(index))
  }
}

// This only affects a search's time and memory.
const runners_at_once = 2048

// Room to work in, which can be used for one stone after another.
pub type Scorer {
  aligner: Aligner = Aligner.new(),
  relay: Relay = Relay.new(),
  batch: Batch = Batch.new(),
  ends: [u32; lanes] = [0; lanes],
  pub readonly is_sound: ProofOnly<Bool> = proof_only(true),
}

pub fn Scorer.new() -> Scorer { Scorer {} }

// Begins on a stone, by bounding every entry's score.
pub fn Scorer.begin(edit self, inquiry: Inquiry) -> Course {
  tested claim is_course(inquiry, result)
  claim @is_sound == (old @is_sound and is_course(inquiry, result))

  course = Course.of(inquiry.stone, inquiry.catalog.lexicon, inquiry.family, edit @aligner)
  @is_sound = proof_only(@is_sound and is_course(inquiry, course))
  course
}

pub spec fn is_course(inquiry: Inquiry, course: Course) -> Bool {
  has_true_bounds(inquiry, course)
    and course.stock.earned.last() is some(base)
    and base == inquiry.base()
}

pub fn Scorer.tighten(edit self, inquiry: Inquiry, edit course: Course) {
  tested claim has_true_bounds(inquiry, course)
  claim @is_sound == (old @is_sound and has_true_bounds(inquiry, course))

  @relay.tighten_days(edit course, inquiry.catalog.stencils)
  @is_sound = proof_only(@is_sound and has_true_bounds(inquiry, course))
}

// Drops entries that can't reach the floor.
pub fn Scorer.race(
  edit self,
  inquiry: Inquiry,
  course: Course,
  entries: [u32],
  floor: Int,
) -> List<Finisher> {
  tested claim are_finishers(inquiry, entries, floor, result)
  claim @is_sound == (old @is_sound and are_finishers(inquiry, entries, floor, result))

  var finished = List<Finisher>()
  race = Race { course, stencils: inquiry.catalog.stencils, floor }
  for part in entries.chunks(runners_at_once) {
    @relay.add(race, runners_for(inquiry.catalog, course, part), edit finished)
  }

  @relay.finish(race, edit finished)
  @is_sound = proof_only(@is_sound and are_finishers(inquiry, entries, floor, finished))
  finished
}

// Scores up to one entry for each lane.
pub fn Scorer.scores(
  edit self,
  inquiry: Inquiry,
  course: Course,
  entries: [u32],
  floor: Int,
  pace: Pace,
) -> Row {
  tested claim are_scores(inquiry, entries, floor, pace, result)
  claim @is_sound == (old @is_sound and are_scores(inquiry, entries, floor, pace, result))

  @batch.run(course, runners_for(inquiry.catalog, course, entries), floor, pace, edit @aligner)
  if pace == :traced { @ends = @batch.ends() }
  scores = @batch.scores()
  @is_sound = proof_only(@is_sound and are_scores(inquiry, entries, floor, pace, scores))
  scores
}

// The best wording of one of the entries that were just scored at the pace `traced`.
pub fn Scorer.trace(edit self, course: Course, lane: Size, score: Int) -> Alignment {
  claim result.score == score and @is_sound == old @is_sound

  @aligner.trail.trace(course, lane, @ends[lane], score)
}

fn runners_for(catalog: Catalog, course: Course, entries: [u32]) -> List<Runner> {
  rows = catalog.register.rows[..]
  List.filled_by(entries.size, at => {
    if entries.get(at + 16) is some(later) { rows.prefetch(later) }
    course.runner(entries[at], catalog.lexicon.keys(rows[entries[at]]))
  })
}
