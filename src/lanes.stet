// Aligns many wordings with a stone at once, with one in each lane of a vector. It takes the same
// steps as align.stet, on 16-bit numbers.
//
// A symbol changes a score by at most 24, and a slot by at most 4 * 24. So a wording from the
// lexicon stays within 26,000 of zero, and the wrapping operators below never wrap.
import masks
import ./lexicon { Lexicon }
import ./pieces { padding }
import ./profile { Fit, Profile }
import ./trail { Move, Start, Trail }
import ./wordings { Role }

pub const lanes = 32

// Lower than any score, with room to take costs from it.
pub const unreached: i16 = -30_000

// A column here leaves out the costs of unused slots, and a phrase earns its slot's back. Then a
// slot needn't be touched if no phrase is worth trying in it. These are the costs that are left
// out.
pub const unused_costs = Role.all.sum(role => Int(role.unused))

pub fn phrase_cost(role: Role) -> i16 { i16(role.used) - i16(role.unused) }

pub type Row = [i16; lanes]

// One of the lexicon's phrases for each lane, or 0 for none.
pub type Bundle = [u32; lanes]

// A seam, and the cell before it. The first seam has a cell that's never read.
pub data Site { kind: u32 = 0, skip: i16 = 0, can_part: Bool = false, extra: i16, edge: i16 }

// A stone, as the lanes read it. Most of its cells have the same fits as another, so a symbol is
// looked up once for each kind of cell.
pub type Surface {
  pub readonly sites: List<Site>,
  pub readonly kinds: List<[Fit; 64]>,
  pub readonly marks: List<u32>,  // The mark that each cell is part of.
  pub readonly mark_count: Size,
}

pub simd fn Surface.of(stone: Profile) -> Surface {
  var sites = List<Site>(), kinds: List<[Fit; 64]> = [with_padding([0; 64])]
  sites.reserve(stone.seams.size)
  for at, seam in stone.seams {
    var site = Site { extra: i16(seam.extra), edge: i16(seam.edge) }
    if stone.cells.get(at - 1) is some(cell) {
      fits = with_padding(cell.fits)
      kind =
        kinds.find_where(other => masks.bitmask_x64(k => other[k] != fits[k]) == 0) else kinds.size
      if kind == kinds.size { kinds.push(fits) }
      site = Site { ..site, kind: u32(kind), skip: i16(cell.skip), can_part: cell.can_part }
    }

    sites.push(site)
  }

  marks = stone.cells.map(cell => u32(cell.mark))
  Surface { sites, kinds, marks, mark_count: marks.last().map(last => Int(last) + 1) else 0 }
}

// Padding leaves a lane as it was, without a test in the loop: it's free at a seam, and in a cell
// it costs no less than a skip, which has been tried already.
fn with_padding(take fits: [Fit; 64]) -> [Fit; 64] {
  fits[Int(padding)] = -24
  fits
}

// Room for the columns inside a slot.
pub type Aligner {
  pub trail: Trail = Trail.new(),
  start: List<Row> = [],
  column: List<Row> = [],
  spare: List<Row> = [],
  fits: List<[Row; 4]> = [],
}

pub fn Aligner.new() -> Aligner { Aligner {} }

// Turns the column before a slot into the one after it. Only the first `width` lanes have phrases,
// and none of those starts before the seam `from`. If it `is_traced`, the slot is added to the
// trail.
pub fn Aligner.add_slot(
  edit self,
  surface: Surface,
  lexicon: Lexicon,
  role: Role,
  bundles: [Bundle],
  width: Size,
  from: Size,
  is_traced: Bool,
  edit column: [Row],
) {
  require width <= lanes, column.size == surface.sites.size

  sites = surface.sites[from..]
  edit best = column[from..]
  @make_room(surface)
  if is_traced { @trail.begin_slot(role, from) }

  trail_size = if is_traced { sites.size } else { 0 }
  edit starts = @trail.starts.next(trail_size, Start { parted: 0, joined: 0, is_high: 0 })
  begin_slot(sites, role, best, edit @start[..sites.size], is_traced, edit starts)
  for bundle in bundles {
    if is_traced { @trail.begin_bundle(bundle) }

    var first_quads = [u32(0); lanes], sizes = [u32(0); lanes], longest: u32 = 0
    for k in 0..width {
      spelling = lexicon.phrases[bundle[k]]
      (first_quads[k], sizes[k]) = (spelling.first_quad, spelling.size)
      longest = max(longest, spelling.size)
    }

    for done in 0..Int(longest) by 4 {
      var quads = [lexicon.quads[0]; lanes]
      for k in 0..width {
        quads[k] = lexicon.quads[(Int(first_quads[k]) + done / 4) * Int(done < sizes[k])]
      }

      swap(edit @column, edit @spare)
      before = if done == 0 { @start[..sites.size] } else { @spare[..sites.size] }
      edit after = @column[..sites.size]
      count = Int(longest) - done
      edit moves = @trail.moves.next(trail_size, [Move { added: 0, paired: 0 }; 4])
      if is_traced {
        add_symbols<1>(
          surface.kinds,
          sites,
          quads,
          count,
          before,
          edit after,
          edit @fits,
          edit moves,
        )
      } else {
        add_symbols<0>(
          surface.kinds,
          sites,
          quads,
          count,
          before,
          edit after,
          edit @fits,
          edit moves,
        )
      }
    }

    edit wins = @trail.wins.next(trail_size, 0)
    end_phrase(sites, bundle, @column[..sites.size], edit best, is_traced, edit wins)
  }
}

fn Aligner.make_room(edit self, surface: Surface) {
  if @start.size < surface.sites.size {
    @start.grow_to(surface.sites.size, [0; lanes])
    @column.grow_to(surface.sites.size, [0; lanes])
    @spare.grow_to(surface.sites.size, [0; lanes])
  }

  if @fits.size < surface.kinds.size { @fits.grow_to(surface.kinds.size, [[0; lanes]; 4]) }
}

// Works out where the slot's phrases can start.
simd fn begin_slot(
  sites: [Site],
  role: Role,
  best: [Row],
  edit start: [Row],
  is_traced: Bool,
  edit trail: [Start],
) {
  require best.size == sites.size,
    start.size == sites.size,
    not is_traced or trail.size == sites.size

  cost = phrase_cost(role)
  detour = i16(role.detour)
  var best_so_far = [unreached; lanes], previous = [unreached; lanes]
  for at, site in sites {
    here = best[at]

    // If this cell can't be a space, crossing it is made worse than a detour, so it's never chosen.
    parting = if site.can_part { 0 } else { detour + 1 }
    var reached = [i16(0); lanes], parted = [i16(0); lanes]
    for k in 0..lanes {
      parted[k] = previous[k] -% parting
      reached[k] = max(max(here[k], parted[k]), best_so_far[k] -% detour)
    }

    if is_traced {
      trail[at] = Start {
        parted: masks.bitmask_x32(k => reached[k] == parted[k]),
        joined: masks.bitmask_x32(k => reached[k] == here[k]),
        is_high: masks.bitmask_x32(k => here[k] > best_so_far[k]),
      }
    }

    for k in 0..lanes { start[at][k] = reached[k] -% (site.edge +% cost) }
    for k in 0..lanes { best_so_far[k] = max(best_so_far[k], here[k]) }
    previous = here
  }
}

// Adds up to four symbols of each lane's quad to its phrase. `traced` is 1 or 0.
simd fn add_symbols<traced>(
  kinds: [[Fit; 64]],
  sites: [Site],
  quads: [u32; lanes],
  count: Int,
  before: [Row],
  edit after: [Row],
  edit fits: [[Row; 4]],
  edit trail: [[Move; 4]],
) {
  match count {
    1 => advance<1, traced>(kinds, sites, quads, before, edit after, edit fits, edit trail)
    2 => advance<2, traced>(kinds, sites, quads, before, edit after, edit fits, edit trail)
    3 => advance<3, traced>(kinds, sites, quads, before, edit after, edit fits, edit trail)
    else => advance<4, traced>(kinds, sites, quads, before, edit after, edit fits, edit trail)
  }
}

// Adds n symbols in one pass over the stone.
inline fn advance<n, traced>(
  kinds: [[Fit; 64]],
  sites: [Site],
  quads: [u32; lanes],
  before: [Row],
  edit after: [Row],
  edit fits: [[Row; 4]],
  edit trail: [[Move; 4]],
) {
  require traced == 0 or trail.size == sites.size
  require n <= 4, before.size == sites.size, after.size == sites.size, fits.size >= kinds.size

  var codes = [[u8(0); lanes]; n], is_symbol = [[i16(0); lanes]; n]
  for r in 0..n {
    for k in 0..lanes { codes[r][k] = u8.wrap(quads[k] >> (8 * r)) }
    for k in 0..lanes {
      is_symbol[r][k] = if codes[r][k] == padding { 0 } else { -1 }
    }
  }

  edit by_kind = fits[..kinds.size]
  for index, kind in kinds {
    for r in 0..n {
      var found = [i8(0); lanes]
      for k in 0..lanes { found[k] = kind[Int(codes[r][k] & 63)] }
      for k in 0..lanes { by_kind[index][r][k] = i16(found[k]) }
    }
  }

  var left = [[unreached; lanes]; n], corner = [unreached; lanes]
  for at, site in sites {
    fit = by_kind[site.kind]
    var above = before[at], diagonal = corner
    corner = above
    for r in 0..n {
      var paired = [i16(0); lanes], added = [i16(0); lanes], here = [i16(0); lanes]
      for k in 0..lanes {
        paired[k] = diagonal[k] +% fit[r][k]
        added[k] = above[k] -% (site.extra & is_symbol[r][k])
        here[k] = max(max(paired[k], added[k]), left[r][k] -% site.skip)
      }

      if traced == 1 {
        trail[at][r] = Move {
          added: masks.bitmask_x32(k => here[k] == added[k]),
          paired: masks.bitmask_x32(k => here[k] == paired[k]),
        }
      }

      diagonal = left[r]
      left[r] = here
      above = here
    }

    after[at] = above
  }
}

simd fn end_phrase(
  sites: [Site],
  bundle: Bundle,
  ended: [Row],
  edit best: [Row],
  is_traced: Bool,
  edit wins: [u32],
) {
  require ended.size == sites.size,
    best.size == sites.size,
    not is_traced or wins.size == sites.size

  // A lane that has no phrase is held down to the lowest score, so it keeps what it had.
  var ceiling = [i16(0); lanes]
  for k in 0..lanes {
    ceiling[k] = if bundle[k] == 0 { -32_768 } else { 32_767 }
  }

  for at, site in sites {
    var row = best[at], score = [i16(0); lanes]
    for k in 0..lanes { score[k] = min(ended[at][k] -% site.edge, ceiling[k]) }
    if is_traced { wins[at] = masks.bitmask_x32(k => score[k] > row[k]) }
    for k in 0..lanes { row[k] = max(row[k], score[k]) }
    best[at] = row
  }
}
