// Finds the entries that may be shown for a stone. Every entry gets a bound, and they're scored
// from the highest bound down, until no bound that's left is within the margin of the best score.
import ./align
import ./batch { Batch, Course, Runner }
import ./conflicts
import ./dates
import ./inscription { Mark }
import ./lanes { Aligner, lanes, unreached }
import ./lexicon { Lexicon }
import ./profile { Profile }
import ./register { Register }
import ./relay { Relay, Scored }
import ./sieve { Shortfalls, Sieve }
import ./verdict { Finding, Margin, Match }
import ./wordings { Role, Wordings }

// These only affect the time that a search takes. Entries are picked in bands of bounds, and the
// first few are tried roughly, to get a floor for the rest.
const band_width = 6
const enough_to_try = 4

// A register that's ready to be searched.
pub type Catalog { pub readonly register: Register, lexicon: Lexicon, sieve: Sieve }

pub fn Catalog.of(take register: Register) -> Catalog {
  lexicon = Lexicon.of(register)
  sieve = Sieve.of(register, lexicon)
  Catalog { register, lexicon, sieve }
}

// Room to work in, which can be used for one stone after another.
pub type Searcher { aligner: Aligner, relay: Relay, batch: Batch }

pub fn Searcher.new() -> Searcher {
  Searcher { aligner: Aligner.new(), relay: Relay.new(), batch: Batch.new() }
}

data Query {
  catalog: read Catalog,
  stone: read Profile,
  course: read Course,
  shortfalls: read Shortfalls,
  least: Int,  // Nobody is shown unless someone has this score.
  margin: Margin,
}

pub fn Searcher.finding(edit self, catalog: Catalog, marks: [Mark], margin: Margin) -> Finding {
  stone = Profile.of(marks)
  course = Course.of(stone, catalog.lexicon, edit @aligner)
  shortfalls = catalog.sieve.shortfalls(course.bounds)
  base = course.stock.score()
  query = Query { catalog, stone, course, shortfalls, least: base + verdict.points_to_name, margin }

  clear_dates = dates.find(marks)
  var found = @near_best(query, [])
  if found.max_by(entry => entry.alignment.score) is some(best)
      and not is_possible(query, clear_dates, best.index) {
    found.append(@near_best(query, clear_dates))
  }

  found.sort_by_int(entry => entry.index)
  found.dedup_by(entry => entry.index)
  verdict.judge(marks, clear_dates, catalog.register, base, found, margin)
}

fn is_possible(query: Query, clear_dates: [dates.ClearDate], index: Size) -> Bool {
  conflicts.is_possible(clear_dates, query.catalog.register.life(index))
}

// Of the entries that none of these dates contradicts, returns those within the margin of the best,
// or none if the best has too low a score.
fn Searcher.near_best(edit self, query: Query, clear_dates: [dates.ClearDate]) -> List<Match> {
  var found = List<Match>(), scored = List<Scored>()

  // The score that the best is known to have, or else needs.
  var best = query.least
  for index in query.catalog.sieve.oversized {
    if not is_possible(query, clear_dates, index) { continue }
    alignment = align.trace_best(query.stone, Wordings.of(query.catalog.register.entry(index)))
    best = max(best, alignment.score)
    found.push(Match { index, alignment })
  }

  var picked = List<u32>(), has_tried = false
  var high = query.shortfalls.highest(), width = band_width
  while high >= max(best - query.margin, query.shortfalls.lowest()) {
    low = max(high - width + 1, max(best - query.margin, query.shortfalls.lowest()))
    earlier = picked.size
    query.catalog.sieve.pick(query.shortfalls, low, high, edit picked)
    if not clear_dates.is_empty() {
      picked.retain(index => is_possible(query, clear_dates, index))
    }

    high = low - 1
    width = if picked.size - earlier < lanes { 2 * width } else { band_width }

    if not has_tried and (picked.size >= enough_to_try or earlier > 0) {
      best = max(best, @rough_best(query, picked.first_items(lanes)))
      has_tried = true
    }

    if picked.size > lanes {
      best = @score_all(query, picked, best, edit scored)
      picked.clear()
    }
  }

  // The last few are traced as they're scored, and come first, since they may raise the best.
  var runners = picked.map(index => runner_for(query, index, best - query.margin))
  for entry in scored {
    if entry.score >= best - query.margin {
      runners.push(runner_for(query, u32(entry.index), entry.score))
    }
  }

  for part in runners.chunks(lanes) { best = @trace_all(query, part, best, edit found) }
  found.retain(entry => entry.alignment.score >= best - query.margin)
  if found.any(entry => entry.alignment.score >= query.least) { found } else { [] }
}

fn highest(scored: [Scored], so_far: Int) -> Int {
  max(scored.max_by(entry => entry.score)?.score else so_far, so_far)
}

fn runner_for(query: Query, index: u32, floor: Int) -> Runner {
  keys = query.catalog.lexicon.keys(query.catalog.register.rows[index])
  query.course.runner(index, keys, floor)
}

// Returns a score that one of these entries is sure to reach.
fn Searcher.rough_best(edit self, query: Query, entries: [u32]) -> Int {
  @batch.start(query.course, entries.map(index => runner_for(query, index, query.least)))
  for role in Role.all[1..] { @batch.add_slot(query.course, role, edit @aligner, :roughly) }

  @batch.scores()[..entries.size].max() else panic("there's an entry to try")
}

// Adds those entries that may be within the margin of the best, and returns the best score so far.
fn Searcher.score_all(
  edit self,
  query: Query,
  entries: [u32],
  best_before: Int,
  edit scored: List<Scored>,
) -> Int {
  var best = best_before, runners = List<Runner>()
  for part in entries.chunks(16 * lanes) {
    runners.clear()
    for index in part {
      runner = runner_for(query, index, best - query.margin)
      if not runner.is_out() { runners.push(runner) }
    }

    earlier = scored.size
    @relay.add(query.course, runners, edit @aligner, edit scored)
    best = highest(scored[earlier..], best)
  }

  earlier = scored.size
  @relay.finish(query.course, edit @aligner, edit scored)
  highest(scored[earlier..], best)
}

// Adds those runners that are within the margin of the best, and returns the best score so far.
fn Searcher.trace_all(
  edit self,
  query: Query,
  runners: [Runner],
  best_before: Int,
  edit found: List<Match>,
) -> Int {
  course = query.course
  @aligner.trail.rewind()
  @batch.start(course, runners)
  for role in Role.all[1..] { @batch.add_slot(course, role, edit @aligner, :traced) }

  scores = @batch.scores()
  ends = @batch.ends()
  best = max(best_before, scores[..runners.size].max() else unreached)
  for lane, runner in runners {
    if scores[lane] < best - query.margin { continue }
    alignment = @aligner.trail.trace(
      course.surface,
      course.lexicon,
      course.stock.opening_lanes,
      lane,
      ends[lane],
      scores[lane],
    )

    found.push(Match { index: runner.index, alignment })
  }

  best
}
