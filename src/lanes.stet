// Aligns many wordings with a stone at once, with one in each lane of a vector. It takes the same
// steps as align.stet, on 16-bit numbers.
//
// Starting a phrase adds at most 24 to a score, and each symbol adds at most 8 and takes at
// most 24. The claims here follow that, to show that no score wraps.
import masks
import ./exact { minus, plus }
import ./lexicon { Lexicon, longest_wording }
import ./pieces { padding }
import ./profile { Fit, Profile }
import ./trail { Move, Start, Trail }
import ./wordings { Role }

pub const lanes = 32

// Lower than any score, with room to take costs from it.
pub const unreached: i16 = -30_000

// A column here leaves out the costs of unused slots, and a phrase earns its slot's back. Then a
// slot needn't be touched if no phrase is worth trying in it. These are the costs that are left
// out.
pub const unused_costs = Role.all.sum(role => Int(role.unused))

pub fn phrase_cost(role: Role) -> i16 {
  claim -24 <= result <= 24

  i16(role.used) - i16(role.unused)
}

pub type Row = [i16; lanes]

// A score between two slots. No wording from the lexicon comes near this limit.
const most_score = 30_000
pub type Score = i16 where 0 <= it <= most_score

// Each lane's score at each seam, between two slots.
pub type Column { pub readonly rows: List<Row> = [], most: Score = 0 }
  claim are_within(@rows, 0, @most)

pub spec fn are_within(rows: [Row], low: Int, high: Int) -> Bool {
  every at in 0..rows.size { is_within(rows[at], low, high) }
}

pub spec fn is_within(row: Row, low: Int, high: Int) -> Bool {
  every k in 0..lanes { low <= row[k] <= high }
}

pub fn Column.new() -> Column { Column {} }

// Gives every lane the same scores.
pub inline fn Column.reset(edit self, scores: [Score]) {
  @rows.clear()
  @most = scores.max() else 0
  for score in scores { @rows.push([i16(score); lanes]) }
}

// One of the lexicon's phrases for each lane, or 0 for none.
pub type Bundle = [u32; lanes]

// A seam, and the cell before it. The first seam has a cell that's never read.
pub data Site {
  kind: u32 = 0,
  skip: Cost = 0,
  can_part: Bool = false,
  is_about_relative: Bool,
  is_in_count: Bool,
  extra: Cost,
  edge: Cost,
}

// Whether this slot's phrases can't start, end or pass here.
inline fn Site.bars(self, role: Role) -> Bool {
  (@is_about_relative and role is :given) or (@is_in_count and role is :age)
}

pub type Cost = i16 where 0 <= it <= 24

// A stone, as the lanes read it. Most of its cells have the same fits as another, so a symbol is
// looked up once for each kind of cell.
pub type Surface {
  pub readonly sites: List<Site>,
  pub readonly kinds: List<[Fit; 64]>,
  pub readonly marks: List<u32>,  // The mark that each cell is part of.
  pub readonly mark_count: Size,
}
  claim @sites.size == @marks.size + 1
  claim every site in @sites { site.kind < @kinds.size }

pub simd fn Surface.of(stone: Profile) -> Surface {
  var sites = List<Site>(), kinds: List<[Fit; 64]> = [with_padding([0; 64])]
  sites.reserve(stone.seams.size)
  for at, seam in stone.seams {
    var site = Site {
      is_about_relative: seam.is_about_relative,
      is_in_count: seam.is_in_count,
      extra: i16(seam.extra),
      edge: i16(seam.edge),
    }

    if stone.cells.get(at - 1) is some(cell) {
      fits = with_padding(cell.fits)
      kind =
        kinds.find_where(other => masks.bitmask_x64(k => other[k] != fits[k]) == 0) else kinds.size
      if kind == kinds.size { kinds.push(fits) }
      site = Site { ..site, kind: u32(kind), skip: i16(cell.skip), can_part: cell.can_part }
    }

    sites.push(site)
  }

  marks = stone.cells.map(cell => u32(cell.mark))
  Surface { sites, kinds, marks, mark_count: marks.last().map(last => Int(last) + 1) else 0 }
}

// Padding leaves a lane as it was, without a test in the loop: it's free at a seam, and in a cell
// it costs no less than a skip, which has been tried already.
fn with_padding(take fits: [Fit; 64]) -> [Fit; 64] {
  fits[Int(padding)] = -24
  fits
}

// Room for the columns inside a slot.
pub type Aligner {
  pub trail: Trail = Trail.new(),
  start: List<Row> = [],
  column: List<Row> = [],
  spare: List<Row> = [],
  fits: List<[Row; 4]> = [],
}

pub fn Aligner.new() -> Aligner { Aligner {} }

// Turns the column before a slot into the one after it. Only the first `width` lanes have phrases,
// and none of those starts before the seam `from`. If it `is_traced`, the slot is added to the
// trail.
pub fn Aligner.add_slot(
  edit self,
  surface: Surface,
  lexicon: Lexicon,
  role: Role,
  bundles: [Bundle],
  width: Size,
  from: Size,
  is_traced: Bool,
  edit column: Column,
) {
  require width <= lanes, column.rows.size == surface.sites.size

  sites = surface.sites[from..]
  @make_room(surface)
  if is_traced { @trail.begin_slot(role, from) }

  trail_size = if is_traced { sites.size } else { 0 }
  edit starts = @trail.starts.next(trail_size, Start { parted: 0, joined: 0, is_high: 0 })
  high = Int(column.most) + 24
  begin_slot(
    sites,
    role,
    column.rows[from..],
    proof_only(high),
    edit @start[..sites.size],
    is_traced,
    edit starts,
  )
  for bundle in bundles {
    invariant sites.size <= @start.size and are_within(@start[..sites.size], -48, high)
    invariant are_within(column.rows, 0, column.most)

    if is_traced { @trail.begin_bundle(bundle) }

    var first_quads = [u32(0); lanes], sizes = [u32(0); lanes], longest: u32 = 0
    for k in 0..width {
      spelling = lexicon.phrases[bundle[k]]
      (first_quads[k], sizes[k]) = (spelling.first_quad, spelling.size)
      longest = max(longest, spelling.size)
    }

    if longest > longest_wording { panic("no phrase is too long for the lanes") }
    most = Score.of(high + 8 * Int(longest)) else panic("no wording is too long for the lanes")
    var done: Size = 0
    while done < longest {
      invariant done <= longest
      invariant if done > 0 {
        sites.size <= @column.size
          and are_within(@column[..sites.size], -48 - 24 * done, high + 8 * done)
      }

      var quads = [lexicon.quads[0]; lanes]
      for k in 0..width {
        quads[k] = lexicon.quads[(Int(first_quads[k]) + done / 4) * Int(done < sizes[k])]
      }

      swap(edit @column, edit @spare)
      before = if done == 0 { @start[..sites.size] } else { @spare[..sites.size] }
      edit after = @column[..sites.size]
      count = min(Int(longest) - done, 4)
      range: ProofOnly<(Int, Int)> = proof_only((-48 - 24 * done, high + 8 * done))
      edit moves = @trail.moves.next(trail_size, [Move { added: 0, paired: 0 }; 4])
      if is_traced {
        add_symbols<1>(
          surface.kinds,
          sites,
          role,
          quads,
          count,
          before,
          range,
          edit after,
          edit @fits,
          edit moves,
        )
      } else {
        add_symbols<0>(
          surface.kinds,
          sites,
          role,
          quads,
          count,
          before,
          range,
          edit after,
          edit @fits,
          edit moves,
        )
      }

      done += count
    }

    edit wins = @trail.wins.next(trail_size, 0)
    column.most = max(column.most, most)
    ended = if longest == 0 { @start[..sites.size] } else { @column[..sites.size] }
    end_phrase(
      sites,
      role,
      bundle,
      ended,
      proof_only(column.most),
      edit column.rows[from..],
      is_traced,
      edit wins,
    )
  }
}

fn Aligner.make_room(edit self, surface: Surface) {
  if @start.size < surface.sites.size {
    @start.grow_to(surface.sites.size, [0; lanes])
    @column.grow_to(surface.sites.size, [0; lanes])
    @spare.grow_to(surface.sites.size, [0; lanes])
  }

  if @fits.size < surface.kinds.size { @fits.grow_to(surface.kinds.size, [[0; lanes]; 4]) }
}

// Works out where the slot's phrases can start.
simd fn begin_slot(
  sites: [Site],
  role: Role,
  best: [Row],
  high: ProofOnly<Int>,
  edit start: [Row],
  is_traced: Bool,
  edit trail: [Start],
) {
  require best.size == sites.size,
    start.size == sites.size,
    not is_traced or trail.size == sites.size
  proved require high <= most_score + 24 and are_within(best, 0, high - 24)
  claim are_within(start, -48, high)

  cost = phrase_cost(role)
  detour = i16(role.detour)
  var best_so_far = [unreached; lanes], previous = [unreached; lanes]
  for at, site in sites {
    invariant are_within(start[..at], -48, high)
    invariant is_within(best_so_far, unreached, max(high - 24, 0))
      and is_within(previous, unreached, max(high - 24, 0))

    here = best[at]

    // If this cell can't be a space, crossing it is made worse than a detour, so it's never chosen.
    parting = if site.can_part { 0 } else { detour + 1 }
    var reached = [i16(0); lanes], parted = [i16(0); lanes]
    for k in 0..lanes {
      parted[k] = minus(previous[k], parting)
      reached[k] = max(max(here[k], parted[k]), minus(best_so_far[k], detour))
    }

    if is_traced {
      trail[at] = Start {
        parted: masks.bitmask_x32(k => reached[k] == parted[k]),
        joined: masks.bitmask_x32(k => reached[k] == here[k]),
        is_high: masks.bitmask_x32(k => here[k] > best_so_far[k]),
      }
    }

    entry = site.edge + cost
    for k in 0..lanes { start[at][k] = minus(reached[k], entry) }
    for k in 0..lanes { best_so_far[k] = max(best_so_far[k], here[k]) }
    previous = here
  }
}

// Adds up to four symbols of each lane's quad to its phrase. `traced` is 1 or 0.
simd fn add_symbols<traced>(
  kinds: [[Fit; 64]],
  sites: [Site],
  role: Role,
  quads: [u32; lanes],
  count: Int,
  before: [Row],
  range: ProofOnly<(Int, Int)>,
  edit after: [Row],
  edit fits: [[Row; 4]],
  edit trail: [[Move; 4]],
) {
  proved require 1 <= count <= 4 and has_room(before, range, count)
  claim are_within(after, range.0 - 24 * count, range.1 + 8 * count)

  match count {
    1 => advance<1, traced>(
      kinds,
      sites,
      role,
      quads,
      before,
      range,
      edit after,
      edit fits,
      edit trail,
    )
    2 => advance<2, traced>(
      kinds,
      sites,
      role,
      quads,
      before,
      range,
      edit after,
      edit fits,
      edit trail,
    )
    3 => advance<3, traced>(
      kinds,
      sites,
      role,
      quads,
      before,
      range,
      edit after,
      edit fits,
      edit trail,
    )
    else => advance<4, traced>(
      kinds,
      sites,
      role,
      quads,
      before,
      range,
      edit after,
      edit fits,
      edit trail,
    )
  }
}

// Whether the scores are in a range that leaves room for this many more symbols.
spec fn has_room(rows: [Row], range: (Int, Int), count: Int) -> Bool {
  are_within(rows, range.0, range.1)
    and unreached <= range.0 - 24 * count
    and 0 <= range.1 <= most_score - 8 * count
}

// Adds n symbols in one pass over the stone.
inline fn advance<n, traced>(
  kinds: [[Fit; 64]],
  sites: [Site],
  role: Role,
  quads: [u32; lanes],
  before: [Row],
  range: ProofOnly<(Int, Int)>,
  edit after: [Row],
  edit fits: [[Row; 4]],
  edit trail: [[Move; 4]],
) {
  require traced == 0 or trail.size == sites.size
  require n <= 4, before.size == sites.size, after.size == sites.size, fits.size >= kinds.size
  proved require has_room(before, range, n)
  claim are_within(after, range.0 - 24 * n, range.1 + 8 * n)

  var codes = [[u8(0); lanes]; n], is_symbol = [[i16(0); lanes]; n]
  for r in 0..n {
    for k in 0..lanes { codes[r][k] = u8.wrap(quads[k] >> (8 * r)) }
    for k in 0..lanes {
      is_symbol[r][k] = if codes[r][k] == padding { 0 } else { -1 }
    }
  }

  edit by_kind = fits[..kinds.size]
  for index, kind in kinds {
    invariant every earlier in 0..index {
      every r in 0..n { is_within(by_kind[earlier][r], -24, 8) }
    }

    for r in 0..n {
      var found = [i8(0); lanes]
      for k in 0..lanes { found[k] = kind[Int(codes[r][k] & 63)] }
      for k in 0..lanes { by_kind[index][r][k] = i16(found[k]) }
    }
  }

  var left = [[unreached; lanes]; n], corner = [unreached; lanes]
  for at, site in sites {
    invariant is_within(corner, unreached, range.1)
    invariant every r in 0..n { is_within(left[r], unreached, range.1 + 8 * (r + 1)) }

    // The next seam is then like the first. What's stored here is never used.
    if site.bars(role) {
      (left, corner, after[at]) = ([[unreached; lanes]; n], [unreached; lanes], before[at])
      continue
    }

    fit = by_kind[site.kind]
    var above = before[at], diagonal = corner
    corner = above
    for r in 0..n {
      invariant is_within(above, range.0 - 24 * r, range.1 + 8 * r)
        and is_within(diagonal, unreached, range.1 + 8 * r)
      invariant every s in 0..n { is_within(left[s], unreached, range.1 + 8 * (s + 1)) }

      var paired = [i16(0); lanes], added = [i16(0); lanes], here = [i16(0); lanes]
      for k in 0..lanes {
        paired[k] = plus(diagonal[k], fit[r][k])
        added[k] = minus(above[k], site.extra & is_symbol[r][k])
        here[k] = max(max(paired[k], added[k]), minus(left[r][k], site.skip))
      }

      if traced == 1 {
        trail[at][r] = Move {
          added: masks.bitmask_x32(k => here[k] == added[k]),
          paired: masks.bitmask_x32(k => here[k] == paired[k]),
        }
      }

      diagonal = left[r]
      left[r] = here
      above = here
    }

    after[at] = above
  }
}

simd fn end_phrase(
  sites: [Site],
  role: Role,
  bundle: Bundle,
  ended: [Row],
  most: ProofOnly<Int>,
  edit best: [Row],
  is_traced: Bool,
  edit wins: [u32],
) {
  require ended.size == sites.size,
    best.size == sites.size,
    not is_traced or wins.size == sites.size
  proved require are_within(ended, unreached, most) and are_within(best, 0, most)
  claim are_within(best, 0, most)

  // A lane that has no phrase is held down to the lowest score, so it keeps what it had.
  var ceiling = [i16(0); lanes]
  for k in 0..lanes {
    ceiling[k] = if bundle[k] == 0 { -32_768 } else { 32_767 }
  }

  for at, site in sites {
    if site.bars(role) {
      if is_traced { wins[at] = 0 }
      continue
    }

    var row = best[at], score = [i16(0); lanes]
    for k in 0..lanes { score[k] = min(minus(ended[at][k], site.edge), ceiling[k]) }
    if is_traced { wins[at] = masks.bitmask_x32(k => score[k] > row[k]) }
    for k in 0..lanes { row[k] = max(row[k], score[k]) }
    best[at] = row
  }
}
