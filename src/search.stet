// Finds the entries that may be shown for a stone. Every entry gets a bound, and they're scored
// from the highest bound down, until no bound that's left is within the margin of the best score.
import ./align { Alignment }
import ./batch { Batch, Pace }
import ./catalog { Catalog }
import ./conflicts
import ./course { Course, Runner }
import ./dates { ClearDate }
import ./inscription { Mark }
import ./lanes { Aligner, lanes, unreached }
import ./profile { Profile }
import ./relay { Finisher, Race, Relay }
import ./tally
import ./verdict { Candidate, Finding, Margin, Match }
import ./wordings { Wordings }

// These only affect a search's time and memory. Entries are picked in bands of bounds, and the
// first few are tried roughly, to get a floor for the rest.
const band_width = 6
const enough_to_try = 4
const runners_at_once = 2048

// And so do these, which tests lower.
pub data Thresholds {
  tighten_above: Int = 600,   // How many entries would otherwise be scored.
  longest_trail: Int = 2000,  // A trail takes kilobytes for each seam, so a longer stone gets none.
}

// Room to work in, which can be used for one stone after another.
pub type Searcher { aligner: Aligner, relay: Relay, batch: Batch, thresholds: Thresholds }

pub fn Searcher.new(thresholds: Thresholds = Thresholds {}) -> Searcher {
  Searcher { aligner: Aligner.new(), relay: Relay.new(), batch: Batch.new(), thresholds }
}

data Query {
  catalog: read Catalog,
  stone: read Profile,
  course: Course,
  is_tightened: Bool = false,
  least: Int,  // Nobody is shown unless someone has this score.
  margin: Margin,
}

// The first `rescored` candidates are aligned again by the scalar aligner.
pub fn Searcher.finding(
  edit self,
  catalog: Catalog,
  marks: [Mark],
  margin: Margin,
  rescored: Size,
) -> Finding {
  // This holds because it's checked on every call.
  claim are_scores_right(catalog, Profile.of(marks), result.candidates, rescored)

  stone = Profile.of(marks)
  course = Course.of(stone, catalog.lexicon, edit @aligner)
  base = course.stock.score()
  var query = Query { catalog, stone, course, least: base + verdict.points_to_name, margin }

  clear_dates = dates.find(marks)
  var found = @near_best(edit query, [])
  if found.max_by(entry => entry.alignment.score) is some(best)
      and not is_possible(query, clear_dates, best.index) {
    found.append(@near_best(edit query, clear_dates))
  }

  found.sort_by_int(entry => entry.index)
  found.dedup_by(entry => entry.index)
  finding = verdict.judge(marks, clear_dates, catalog.register, base, found, margin)
  if not are_scores_right(catalog, stone, finding.candidates, rescored) {
    panic("the lanes give the scalar aligner's scores")
  }

  finding
}

fn are_scores_right(
  catalog: Catalog,
  stone: Profile,
  candidates: [Candidate],
  rescored: Size,
) -> Bool {
  candidates.all(candidate => is_earned(catalog, stone, candidate))
    and candidates.first_items(rescored)
      .all(candidate => candidate.alignment.score == plain_score(catalog, stone, candidate.index))
}

fn plain_score(catalog: Catalog, stone: Profile, index: Size) -> Int {
  align.score(stone, Wordings.of(catalog.register.entry(index)))
}

// The lexicon lacks an oversized entry's name, but its score is the scalar aligner's own.
fn is_earned(catalog: Catalog, stone: Profile, candidate: Candidate) -> Bool {
  row = catalog.register.rows[candidate.index]
  catalog.oversized.has(candidate.index)
    or tally.is_earned(candidate.alignment, stone, catalog.lexicon, catalog.lexicon.keys(row))
}

fn is_possible(query: Query, clear_dates: [ClearDate], index: Size) -> Bool {
  conflicts.is_possible(clear_dates, query.catalog.register.life(index))
}

// Of the entries that none of these dates contradicts, returns those within the margin of the best,
// or none if the best has too low a score.
fn Searcher.near_best(edit self, edit query: Query, clear_dates: [ClearDate]) -> List<Match> {
  var found = List<Match>()

  // The score that the best is known to have, or else needs.
  var best = query.least
  for index in query.catalog.oversized {
    if not is_possible(query, clear_dates, index) { continue }
    alignment = trace_plainly(query, index)
    best = max(best, alignment.score)
    found.push(Match { index, alignment: Frozen.of(alignment) })
  }

  var shortfalls = query.catalog.sift(query.course.bounds, clear_dates)
  var waiting = List<u32>(), finished = List<Finisher>(), has_tried = false
  var high = shortfalls.highest(), width = band_width
  while high >= max(best - query.margin, shortfalls.lowest()) {
    low = max(high - width + 1, max(best - query.margin, shortfalls.lowest()))
    earlier = waiting.size
    query.catalog.sieve.pick(shortfalls, low, high, edit waiting)
    if not clear_dates.is_empty() or not query.catalog.oversized.is_empty() {
      waiting.retain(
        index => is_possible(query, clear_dates, index) and not query.catalog.oversized.has(index)
      )
    }

    high = low - 1
    width = if waiting.size - earlier < lanes { 2 * width } else { band_width }
    if not has_tried and (waiting.size >= enough_to_try or earlier > 0) {
      best = @improved(query, best, waiting.first_items(lanes), :roughly)
      has_tried = true
      if not query.is_tightened
          and shortfalls.count_from(best - query.margin) > @thresholds.tighten_above {
        @relay.tighten_days(edit query.course, query.catalog.stencils)
        (shortfalls, query.is_tightened) =
          (query.catalog.sift(query.course.bounds, clear_dates), true)
        waiting.clear()
        (high, width) = (shortfalls.highest(), band_width)
      }
    }

    if waiting.size > lanes {
      best = @narrow(query, best, waiting, edit finished)
      waiting.clear()
    }
  }

  // The last few are traced as they're scored, and come first, since they may raise the best. The
  // others are grouped so that few batches need the slots for a day of birth.
  for has_birthday in [true, false] {
    for entry in finished {
      if entry.bound >= best - query.margin and entry.has_birthday == has_birthday {
        waiting.push(entry.index)
      }
    }
  }

  found.reserve(waiting.size)
  for part in waiting.chunks(lanes) { best = @trace_all(query, best, part, edit found) }
  found.retain(entry => entry.alignment.score >= best - query.margin)
  if found.any(entry => entry.alignment.score >= query.least) { found } else { [] }
}

fn trace_plainly(query: Query, index: Size) -> Alignment {
  align.trace_best(query.stone, Wordings.of(query.catalog.register.entry(index)))
}

fn runners_for(query: Query, entries: [u32]) -> List<Runner> {
  rows = query.catalog.register.rows[..]
  List.filled_by(entries.size, at => {
    if entries.get(at + 16) is some(later) { rows.prefetch(later) }
    query.course.runner(entries[at], query.catalog.lexicon.keys(rows[entries[at]]))
  })
}

// Returns a score that the best is sure to have, which is higher than before if one of these has
// it.
fn Searcher.improved(edit self, query: Query, best: Int, entries: [u32], pace: Pace) -> Int {
  @batch.run(query.course, runners_for(query, entries), best + 1, pace, edit @aligner)
  max(best, @batch.scores()[..entries.size].max() else unreached)
}

// Adds those entries that may be within the margin of the best, and returns the best score so far.
fn Searcher.narrow(
  edit self,
  query: Query,
  best: Int,
  entries: [u32],
  edit finished: List<Finisher>,
) -> Int {
  earlier = finished.size
  race = Race { course: query.course, stencils: query.catalog.stencils, floor: best - query.margin }
  for part in entries.chunks(runners_at_once) {
    @relay.add(race, runners_for(query, part), edit finished)
  }

  @relay.finish(race, edit finished)

  top = finished[earlier..].max_by(entry => entry.bound) else return best
  if top.bound > best { @improved(query, best, [top.index], :exactly) } else { best }
}

// Adds those entries that are within the margin of the best, and returns the best score so far.
fn Searcher.trace_all(
  edit self,
  query: Query,
  best_before: Int,
  entries: [u32],
  edit found: List<Match>,
) -> Int {
  course = query.course
  pace: Pace = if query.stone.seams.size <= @thresholds.longest_trail { :traced } else { :exactly }
  @batch.run(course, runners_for(query, entries), best_before - query.margin, pace, edit @aligner)
  scores = @batch.scores()
  ends = @batch.ends()
  best = max(best_before, scores[..entries.size].max() else unreached)
  for lane, index in entries {
    if scores[lane] < best - query.margin { continue }
    alignment = if pace == :traced {
      @aligner.trail.trace(course, lane, ends[lane], scores[lane])
    } else {
      trace_plainly(query, index)
    }

    found.push(Match { index, alignment: Frozen.of(alignment) })
  }

  best
}
