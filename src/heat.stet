// Takes up to 64 entries through some slots together, in bytes, and lowers each one's bound as it
// turns out that its phrases can't all do their best.
import masks
import ./byte_lanes {
  Codes, Leads, PricedSite, are_after, are_at_most, is_at_most, leads_of, lowest, most_start, width,
  zero,
}
import ./course { Course, Runner }
import ./exact { floored_minus, floored_plus }
import ./family_surnames { waived_cost }
import ./lanes { phrase_cost, unreached }
import ./lexicon { field_of }
import ./pieces { padding }
import ./stencils { Stencil }
import ./wordings { Role }

// A runner's own bound is the one that it arrived with. The one in `bounds` goes with its highest
// lead in the column, which is in `peaks`.
pub type Heat {
  pub readonly runners: List<Runner> = [],
  pub readonly bounds: [i16; width] = [no_runner; width],
  column: List<Leads> = [],
  peaks: Leads = leads_of(0),
  from: Size = 0,  // No runner can reach the floor from before this seam.
}
  claim @from <= @column.size and are_under(@column[@from..], @peaks)

spec fn are_under(column: [Leads], peaks: Leads) -> Bool {
  every at in 0..column.size {
    every k in 0..width { column[at][k] <= peaks[k] }
  }
}

// The bound of an empty lane, which is below any floor.
const no_runner: i16 = unreached - 1

// Room for the columns inside a slot.
pub type Scratch { start: List<Leads> = [], column: List<Leads> = [], spare: List<Leads> = [] }

pub fn Scratch.new() -> Scratch { Scratch {} }
pub fn Heat.new() -> Heat { Heat {} }

pub fn Heat.clear(edit self) {
  @runners.clear()
  @bounds = [no_runner; width]
}

fn Heat.add_runners(edit self, runners: [Runner]) {
  claim @column == old @column and @peaks == old @peaks and @from == old @from

  for at, runner in runners { @bounds[@runners.size + at] = runner.bound }
  @runners.extend(runners)
}

// Starts runners with the same lead at each seam as each other. The highest has to be 0.
pub inline fn Heat.start(edit self, course: Course, runners: [Runner], lead_at: fn(Size) -> Int) {
  require runners.size <= width

  @clear()
  @add_runners(runners)
  @column.clear()
  for at in 0..course.priced_sites.size {
    lead = lead_at(at)
    if lead > 0 { panic("no lead is above the peak") }
    @column.push(leads_of(lead))
  }

  (@peaks, @from) = ([zero; width], 0)
}

// Adds runners that go on from the given lanes of another heat.
pub simd fn Heat.take_over(edit self, other: Heat, lanes: [u8], runners: [Runner]) {
  require lanes.size == runners.size, @runners.size + runners.size <= width

  first = @runners.size
  @add_runners(runners)
  if first == 0 {
    @column.clear()
    @column.grow_to(other.column.size, [lowest; width])
    (@peaks, @from) = ([lowest; width], other.from)
  }

  for at in other.from..@from { @column[at] = [lowest; width] }
  @from = min(@from, other.from)
  prove are_under(@column[@from..], @peaks)

  var sources = [u8(255); width]
  sources[first..first + lanes.size].copy_from(lanes)
  arriving = moved(other.peaks, sources, @peaks)
  for k in 0..width { @peaks[k] = max(@peaks[k], arriving[k]) }
  prove are_under(@column[@from..], @peaks)
  for at in other.from..@column.size { @column[at] = moved(other.column[at], sources, @column[at]) }
}

inline fn moved(from: Leads, sources: [u8; width], kept: Leads) -> Leads {
  claim every k in 0..width {
    result[k] == if sources[k] == 255 { kept[k] } else { from[Int(sources[k] & 63)] }
  }

  var found = [i8(0); width]
  for k in 0..width { found[k] = from[Int(sources[k] & 63)] }
  for k in 0..width {
    found[k] = if sources[k] == 255 { kept[k] } else { found[k] }
  }

  found
}

pub simd fn Heat.add_slot(
  edit self,
  course: Course,
  role: Role,
  stencil: Stencil,
  floor: Int,
  edit scratch: Scratch,
) {
  field = Int(field_of(role))
  gains = course.bounds.of_choices(stencil.choices)
  var keys = [u32(0); width], spent = [i16(0); width]
  for lane, runner in @runners.first_items(width) {
    key = runner.keys[field]
    (keys[lane], spent[lane]) = (key, gains[key])
  }

  cost = phrase_cost(role)
  for k in 0..width { spent[k] = max(spent[k] - cost, 0) }

  // What each lane earns for leaving the slot out.
  var waived = [i8(0); width]
  if role is :surname {
    for lane, runner in @runners.first_items(width) {
      if not course.has_family_surname(runner) { continue }
      (waived[lane], spent[lane]) = (i8(waived_cost), max(spent[lane], waived_cost))
    }
  }

  // Once a field's first slot is run, its others are back to their own bounds.
  overlaps = course.bounds.overlaps[field]
  if not overlaps.is_empty() and field_of(Role.all[Int(role) - 1]) != field_of(role) {
    for lane in 0..@runners.size { spent[lane] -= overlaps[keys[lane]] }
  }

  // A lane whose runner is out gets the stencil's blank quads, and keeps its bound.
  least = i16(max(floor, unreached))
  var offsets = [u32(0); width], needs = [i8(0); width], bounds = @bounds
  for k in 0..width {
    offsets[k] = if bounds[k] >= least { (keys[k] + 1) * stencil.stride } else { 0 }
  }

  for k in 0..width {
    need = max(least.saturating_sub(bounds[k]), i16(lowest) - zero)
    needs[k] = i8(min(need, 1) + zero)
  }

  @from += rebase(@peaks, needs, edit @column[@from..])
  sites = course.priced_sites[@from..]
  scratch.make_room(sites.size)
  edit best = @column[@from..]
  begin_slot(sites, role, best, edit scratch.start[..sites.size])
  if masks.bitmask_x64(k => waived[k] != 0) != 0 { raise(waived, edit best) }
  for bundle in stencil.bundles {
    quads = stencil.quads[bundle.first..]
    if not add_bundle(sites, quads, bundle.end - bundle.first, offsets, edit scratch, edit best) {
      break
    }
  }

  peaks = peaks_of(best)
  for k in 0..width {
    bounds[k] = if bounds[k] >= least {
      bounds[k] - spent[k] + (i16(peaks[k]) - zero)
    } else {
      bounds[k]
    }
  }

  (@bounds, @peaks) = (bounds, peaks)
}

// Ends the wordings. The prices of the cells after a wording were counted, but it can't earn them.
pub simd fn Heat.finish(edit self, course: Course) {
  var ends = [lowest; width]
  for at in @from..@column.size {
    unearned = byte_lanes.Toll(min(course.stock.score() - course.stock.earned[at], 127))
    leads = @column[at]
    for k in 0..width { ends[k] = max(ends[k], floored_minus(leads[k], unearned)) }
  }

  for lane in 0..@runners.size { @bounds[lane] += i16(ends[lane]) - @peaks[lane] }
}

fn Scratch.make_room(edit self, size: Size) {
  if @start.size >= size { return }
  @start.grow_to(size, leads_of(0))
  @column.grow_to(size, leads_of(0))
  @spare.grow_to(size, leads_of(0))
}

// Moves each lane's peak to `zero`, which leaves room for a phrase above it. Returns the number of
// seams before the first at which any lane then has the lead that it needs.
simd fn rebase(peaks: Leads, needs: Leads, edit column: [Leads]) -> Size {
  proved require are_under(column, peaks)
  claim are_at_most(column, zero) and result <= column.size

  for at in 0..column.size {
    var row = column[at]
    for k in 0..width { row[k] = floored_plus(floored_minus(row[k], peaks[k]), zero) }
    column[at] = row
  }

  for at, leads in column {
    if masks.bitmask_x64(k => leads[k] >= needs[k]) != 0 { return at }
  }

  column.size
}

simd fn raise(gains: Leads, edit column: [Leads]) {
  proved require are_at_most(column, zero)

  for at in 0..column.size {
    var row = column[at]
    for k in 0..width { row[k] = floored_plus(row[k], gains[k]) }
    column[at] = row
  }
}

// Works out where the slot's phrases can start.
simd fn begin_slot(sites: [PricedSite], role: Role, best: [Leads], edit start: [Leads]) {
  require best.size == sites.size, start.size == sites.size
  proved require are_at_most(best, zero)
  claim are_after(start, 0)

  cost = i8(phrase_cost(role))
  detour = i8(role.detour)
  var best_so_far = [lowest; width], previous = [lowest; width]
  for at, site in sites {
    invariant are_after(start[..at], 0)
      and is_at_most(best_so_far, zero)
      and is_at_most(previous, zero)

    here = best[at]
    parting = site.price + if site.can_part { 0 } else { detour }
    entry = site.edge + cost
    var reached = [i8(0); width]
    for k in 0..width {
      invariant is_at_most(best_so_far, zero) and every done in 0..k { reached[done] <= most_start }

      best_so_far[k] = max(floored_minus(best_so_far[k], site.price), here[k])
      near = max(here[k], floored_minus(previous[k], parting))
      reached[k] = max(near, floored_minus(best_so_far[k], detour))
      reached[k] = floored_minus(reached[k], entry)
    }

    if site.is_about_relative and role is :given { reached = [lowest; width] }
    (start[at], previous) = (reached, here)
  }
}

// Tries one phrase in each lane. It's in up to `size` quads, from the lane's offset. Returns false
// if no lane has one.
simd fn add_bundle(
  sites: [PricedSite],
  quads: [u32],
  size: Size,
  offsets: [u32; width],
  edit scratch: Scratch,
  edit best: [Leads],
) -> Bool {
  proved require sites.size <= scratch.start.size and are_after(scratch.start[..sites.size], 0)
  claim scratch.start == old scratch.start

  var codes = codes_at(quads, offsets), ceilings = [lowest; width]
  if is_blank(codes[0]) { return false }

  for k in 0..width {
    ceilings[k] = if codes[0][k] == padding { lowest } else { 127 }
  }

  for done in 0..size {
    next = if done + 1 < size {
      codes_at(quads[done + 1..], offsets)
    } else {
      [[padding; width]; 4]
    }

    swap(edit scratch.column, edit scratch.spare)
    before = if done == 0 { scratch.start[..sites.size] } else { scratch.spare[..sites.size] }
    if is_blank(next[0]) {
      count =
        1 + Int(not is_blank(codes[1])) + Int(not is_blank(codes[2])) + Int(not is_blank(codes[3]))
      byte_lanes.end_into(sites, 4 * done, codes[..count], ceilings, before, edit best)
      break
    }

    byte_lanes.go_on(sites, 4 * done, codes, before, edit scratch.column[..sites.size])
    codes = next
  }

  true
}

inline fn codes_at(quads: [u32], offsets: [u32; width]) -> [Codes; 4] {
  var found = [u32(0); width], codes = [[u8(0); width]; 4]
  for k in 0..width { found[k] = quads[offsets[k]] }
  for r in 0..4 {
    for k in 0..width { codes[r][k] = u8.wrap(found[k] >> (8 * r)) }
  }

  codes
}

inline fn is_blank(codes: Codes) -> Bool { masks.bitmask_x64(k => codes[k] != padding) == 0 }

simd fn peaks_of(column: [Leads]) -> Leads {
  claim are_under(column, result)

  var peaks = [lowest; width]
  for leads in column {
    for k in 0..width { peaks[k] = max(peaks[k], leads[k]) }
  }

  peaks
}
