// Finds the entries that are close to the best. Every entry gets a bound, and they're scored from
// the highest bound down, until no bound that's left is within the margin of the best score.
//
// `best` is always a score that some entry is sure to have, or else the least that's worth showing.
// So no entry that's wanted is below the floor, which is `best` less the margin.
import ./batch { Pace }
import ./conflicts
import ./course { Course }
import ./lanes { lanes }
import ./relay { Finisher }
import ./scorer { Inquiry, Scorer, has_finished, has_true_bounds }
import ./sieve { Shortfalls }
import ./stone_dates { StoneDates, no_dates }
import ./verdict { Margin, Match }

// These only affect a search's time and memory. Entries are picked in bands of bounds, and the
// first few are tried roughly, to get a floor for the rest.
const band_width = 6
const enough_to_try = 4

// And so do these, which tests lower.
pub data Thresholds {
  tighten_above: Int = 600,   // How many entries would otherwise be scored.
  longest_trail: Int = 2000,  // A trail takes kilobytes for each seam, so a longer stone gets none.
}

pub data Query {
  inquiry: Inquiry,
  stone_dates: read StoneDates,  // An entry that one of these contradicts is left out.
  least: Int,                    // Nobody is shown unless someone has this score.
  margin: Margin,
  thresholds: Thresholds,
}

pub spec fn Query.size(self) -> Int { @inquiry.size() }
pub spec fn Query.allows(self, index: Int) -> Bool { @inquiry.allows(@stone_dates, index) }
pub spec fn Query.undated(self) -> Query { Query { ..self, stone_dates: no_dates } }

// The highest score of any entry that's allowed, or `least` if that's higher.
pub spec fn Query.top(self) -> Int {
  opaque

  claim result >= @least
  claim every index in 0..@size() {
    if @allows(index) { @inquiry.score(index) <= result }
  }

  claim result == @least
    or any index in 0..@size() { @allows(index) and @inquiry.score(index) == result }

  @top_of_first(@size())
}

spec fn Query.top_of_first(self, count: Int) -> Int {
  claim result >= @least
  claim every index in 0..count {
    if @allows(index) { @inquiry.score(index) <= result }
  }

  claim result == @least
    or any index in 0..count { @allows(index) and @inquiry.score(index) == result }

  if count <= 0 { return @least }
  earlier = @top_of_first(count - 1)
  if @allows(count - 1) { max(earlier, @inquiry.score(count - 1)) } else { earlier }
}

pub spec fn Query.wants(self, index: Int) -> Bool {
  @allows(index) and @inquiry.score(index) >= @top() - @margin
}

// Whether anyone has enough points to be shown.
pub spec fn Query.has_winner(self) -> Bool {
  any index in 0..@size() { @allows(index) and @inquiry.score(index) >= @least }
}

// Whether these have every entry that's wanted, if anyone is to be shown.
pub spec fn Query.is_met_by(self, found: [Match]) -> Bool {
  if @has_winner() {
    every index in 0..@size() {
      if @wants(index) { has_entry(found, index) }
    }
  }
}

pub spec fn has_entry(found: [Match], index: Int) -> Bool {
  any entry in found { entry.index == index }
}

// Each match is an entry of the register, with its true score.
pub spec fn are_true(inquiry: Inquiry, found: [Match]) -> Bool {
  every entry in found {
    entry.index < inquiry.catalog.register.rows.size
      and entry.alignment.score == inquiry.score(entry.index)
  }
}

// Returns the entries that are within the margin of the best, of those that the dates allow.
pub fn find(query: Query, edit course: Course, edit scorer: Scorer) -> List<Match> {
  proved require if scorer.is_sound { has_true_bounds(query.inquiry, course) }
  claim if scorer.is_sound {
    old scorer.is_sound and has_true_bounds(query.inquiry, course)
  }

  claim if scorer.is_sound { are_true(query.inquiry, result) }
  claim if scorer.is_sound {
    every index in 0..query.size() {
      if query.wants(index) { has_entry(result, index) }
    }
  }

  var found = List<Match>()
  var best = add_oversized(query, edit found)
  entries = shortlist(query, edit course, edit best, edit scorer)
  var done: Size = 0
  found.reserve(entries.size)
  while done < entries.size {
    invariant if scorer.is_sound {
      old scorer.is_sound
        and has_true_bounds(query.inquiry, course)
        and best <= query.top()
        and are_true(query.inquiry, found)
    }

    invariant if scorer.is_sound {
      every index in 0..query.size() {
        if query.wants(index) { has_entry(found, index) or lists(entries[done..], index) }
      }
    }

    end = min(done + lanes, entries.size)

    // Only an entry that's allowed can raise `best`.
    prove if scorer.is_sound { query.allows_all(entries[done..end]) }
    trace_all(query, course, entries[done..end], edit best, edit found, edit scorer)
    done = end
  }

  found.retain(entry => entry.alignment.score >= best - query.margin)
  found
}

spec fn lists(entries: [u32], index: Int) -> Bool {
  any own in entries { own == index }
}

spec fn Query.allows_all(self, entries: [u32]) -> Bool {
  every index in entries { @allows(index) }
}

spec fn Query.is_oversized(self, index: Int) -> Bool {
  0 <= index < @size() and @inquiry.catalog.oversized.has(index)
}

pub fn Query.is_possible(self, index: Size) -> Bool {
  claim result == @allows(index)

  register = @inquiry.catalog.register
  conflicts.is_possible(@stone_dates.for_entry(register, index), register.life(index))
}

// Returns the first value for `best`.
fn add_oversized(query: Query, edit found: List<Match>) -> Int {
  proved require found.is_empty()
  claim result <= query.top() and are_true(query.inquiry, found)
  claim every index in 0..query.size() {
    if query.allows(index) and query.is_oversized(index) { has_entry(found, index) }
  }

  var best = query.least
  entries = query.inquiry.catalog.oversized.keys()
  for at, index in entries {
    invariant best <= query.top() and are_true(query.inquiry, found)
    invariant every earlier in entries[..at] {
      if query.allows(earlier) { has_entry(found, earlier) }
    }

    if not query.is_possible(index) { continue }
    alignment = query.inquiry.trace_plainly(index)
    best = max(best, alignment.score)
    found.push(Match { index, alignment: Frozen.of(alignment) })
  }

  best
}

// The entries that have been picked, and those of them that have come through the relay.
data Pool { waiting: List<u32> = [], finished: List<Finisher> = [] }

spec fn Pool.holds(self, query: Query, index: Int) -> Bool {
  lists(@waiting, index) or has_finished(query.inquiry, @finished, index)
}

spec fn Pool.is_allowed(self, query: Query) -> Bool {
  query.allows_all(@waiting) and every finisher in @finished { query.allows(finisher.index) }
}

// The entries that are wanted, and that the lanes have to find.
spec fn Query.seeks(self, index: Int) -> Bool { @wants(index) and not @is_oversized(index) }

spec fn Query.ceiling(self, shortfalls: Shortfalls, index: Int) -> Int {
  @inquiry.catalog.sieve.ceiling(shortfalls, index)
}

spec fn Query.is_bounded_by(self, shortfalls: Shortfalls) -> Bool {
  every index in 0..@size() {
    if @seeks(index) { @ceiling(shortfalls, index) >= @inquiry.score(index) }
  }
}

fn sift(query: Query, course: Course) -> Shortfalls {
  claim query.inquiry.catalog.sieve.fits(result)
  claim if has_true_bounds(query.inquiry, course) { query.is_bounded_by(result) }

  query.inquiry.catalog.sift(course.bounds, query.stone_dates)
}

// Returns the entries that are worth aligning in full.
fn shortlist(query: Query, edit course: Course, edit best: Int, edit scorer: Scorer) -> List<u32> {
  proved require best <= query.top()
  proved require if scorer.is_sound { has_true_bounds(query.inquiry, course) }
  claim if scorer.is_sound {
    old scorer.is_sound
      and has_true_bounds(query.inquiry, course)
      and best <= query.top()
      and query.allows_all(result)
  }

  claim if scorer.is_sound {
    every index in 0..query.size() {
      if query.seeks(index) { lists(result, index) }
    }
  }

  var shortfalls = sift(query, course), pool = Pool {}, has_tried = false
  var high = shortfalls.highest(), width = band_width
  while high >= max(best - query.margin, shortfalls.lowest()) {
    invariant if scorer.is_sound {
      old scorer.is_sound
        and has_true_bounds(query.inquiry, course)
        and best <= query.top()
        and pool.is_allowed(query)
        and query.is_bounded_by(shortfalls)
    }

    // Each entry that's sought is in the pool, or in a band that's still to come.
    invariant if scorer.is_sound {
      every index in 0..query.size() {
        if query.seeks(index) {
          pool.holds(query, index) or query.ceiling(shortfalls, index) <= high
        }
      }
    }

    low = max(high - width + 1, max(best - query.margin, shortfalls.lowest()))
    earlier = pool.waiting.size
    pick(query, shortfalls, low, high, edit pool.waiting)
    high = low - 1
    width = if pool.waiting.size - earlier < lanes { 2 * width } else { band_width }
    if not has_tried and (pool.waiting.size >= enough_to_try or earlier > 0) {
      improve(query, course, pool.waiting.first_items(lanes), :roughly, edit best, edit scorer)
      has_tried = true
      if not course.bounds.is_tightened()
          and shortfalls.count_from(best - query.margin) > query.thresholds.tighten_above {
        scorer.tighten(query.inquiry, edit course)
        shortfalls = sift(query, course)
        pool.waiting.clear()
        (high, width) = (shortfalls.highest(), band_width)
      }
    }

    if pool.waiting.size > lanes { narrow(query, course, edit pool, edit best, edit scorer) }
  }

  in_order(query, pool, best - query.margin)
}

// Adds the entries whose bounds are from `low` to `high`.
fn pick(query: Query, shortfalls: Shortfalls, low: Int, high: Int, edit waiting: List<u32>) {
  proved require query.inquiry.catalog.sieve.fits(shortfalls)
  claim if query.allows_all(old waiting) { query.allows_all(waiting) }
  claim every index in 0..query.size() {
    if query.seeks(index)
        and (lists(old waiting, index) or low <= query.ceiling(shortfalls, index) <= high) {
      lists(waiting, index)
    }
  }

  catalog = query.inquiry.catalog
  catalog.sieve.pick(shortfalls, low, high, edit waiting)
  if not query.stone_dates.is_empty() or not catalog.oversized.is_empty() {
    waiting.retain(index => query.is_possible(index) and not catalog.oversized.has(index))
  }
}

// The last few come first, since they may raise the best. The others are grouped so that few
// batches need the slots for a day of birth.
fn in_order(query: Query, pool: Pool, floor: Int) -> List<u32> {
  claim if pool.is_allowed(query) { query.allows_all(result) }
  claim every index in 0..query.size() {
    if pool.holds(query, index) and query.inquiry.score(index) >= floor { lists(result, index) }
  }

  pool.waiting + finishers(pool.finished, floor, true) + finishers(pool.finished, floor, false)
}

fn finishers(finished: [Finisher], floor: Int, has_birthday: Bool) -> List<u32> {
  claim every index in result {
    any entry in finished { entry.index == index }
  }

  claim every entry in finished {
    if entry.bound >= floor and entry.has_birthday == has_birthday { result.has(entry.index) }
  }

  finished
    .filter(entry => entry.bound >= floor and entry.has_birthday == has_birthday)
    .map(entry => entry.index)
}

// Raises `best` if one of these entries has a higher score.
fn improve(
  query: Query,
  course: Course,
  entries: [u32],
  pace: Pace,
  edit best: Int,
  edit scorer: Scorer,
) {
  claim if scorer.is_sound { old scorer.is_sound }
  claim if scorer.is_sound and old best <= query.top() and query.allows_all(entries) {
    best <= query.top()
  }

  scores = scorer.scores(query.inquiry, course, entries, best + 1, pace)
  if scores[..entries.size].max() is some(score) { best = max(best, score) }
}

// Takes the entries that are waiting through the relay.
fn narrow(query: Query, course: Course, edit pool: Pool, edit best: Int, edit scorer: Scorer) {
  claim if scorer.is_sound { old scorer.is_sound }
  claim if scorer.is_sound and old best <= query.top() and (old pool).is_allowed(query) {
    best <= query.top() and pool.is_allowed(query) and every index in 0..query.size() {
      if query.seeks(index) and (old pool).holds(query, index) { pool.holds(query, index) }
    }
  }

  finished = scorer.race(query.inquiry, course, pool.waiting, best - query.margin)
  pool.waiting.clear()
  pool.finished.extend(finished)
  if finished.max_by(entry => entry.bound) is some(top) and top.bound > best {
    improve(query, course, [top.index], :exactly, edit best, edit scorer)
  }
}

// Adds those entries that are within the margin of the best so far.
fn trace_all(
  query: Query,
  course: Course,
  entries: [u32],
  edit best: Int,
  edit found: List<Match>,
  edit scorer: Scorer,
) {
  claim if scorer.is_sound { old scorer.is_sound }
  claim every entry in old found { has_entry(found, entry.index) }
  claim if scorer.is_sound
      and old best <= query.top()
      and query.allows_all(entries)
      and are_true(query.inquiry, old found) {
    best <= query.top() and are_true(query.inquiry, found) and every index in entries {
      if query.wants(index) { has_entry(found, index) }
    }
  }

  is_short = query.inquiry.stone.seams.size <= query.thresholds.longest_trail
  pace: Pace = if is_short { :traced } else { :exactly }
  scores = scorer.scores(query.inquiry, course, entries, best - query.margin, pace)
  if scores[..entries.size].max() is some(score) { best = max(best, score) }
  spec is_sound = scorer.is_sound
  spec is_fair = is_sound
    and old best <= query.top()
    and query.allows_all(entries)
    and are_true(query.inquiry, old found)
  prove if is_fair { best <= query.top() }
  for lane, index in entries {
    if scores[lane] < best - query.margin { continue }
    alignment = if is_short {
      scorer.trace(course, lane, scores[lane])
    } else {
      query.inquiry.trace_plainly(index)
    }

    found.push(Match { index, alignment: Frozen.of(alignment) })
  }
}
