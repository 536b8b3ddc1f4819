// Scores a stone against a whole register, with one entry in each lane of a vector. It takes the
// same steps as align.stet, on 16-bit numbers.
import parallel
import ./align
import ./profile { Fit, Profile }
import ./wordings { Phrase, Role, Wordings }

const lanes = 32

// A symbol changes a score by at most 24, and a slot by at most 4 * 24. So a wording of this many
// symbols stays within 26,000 of zero, and the wrapping operators below never wrap. An entry with a
// longer one is scored by align.stet.
const max_lane_symbols = 1000

// No symbol has this code. It fills a lane whose phrase has ended, or that has no phrase.
const padding: u8 = 63

// Entries are prepared this many at a time, so that only their packed form is kept for long.
const group_size = 1024

type Row = [i16; lanes]

// One phrase of each lane's entry. Item i has the code of every phrase's i-th symbol.
type Bundle = List<[u8; lanes]> where it.size > 0

// Up to `lanes` entries, by their positions in the register, and the bundles for each slot.
data Batch { entries: List<Size>, slots: List<List<Bundle>> }

// A register's wordings, packed for the lanes.
pub type Bank { size: Size, batches: List<Batch>, oversized: List<(Size, Wordings)> }

// A seam, and the cell before it. The first seam has a cell that's never read.
data Site { kind: Size = 0, skip: i16 = 0, can_part: Bool = false, extra: i16, edge: i16 }

// A stone, as the lanes read it. Most of its cells have the same fits as another, so a symbol is
// looked up once for each kind of cell.
data Surface { sites: List<Site>, kinds: List<[Fit; 64]> } where sites.size > 0

pub fn Bank.new(size: Size, wordings_of: pure fn(Int) -> Wordings) -> Bank {
  groups = parallel.filled_by(size.ceil_div(group_size), group => {
    first = group * group_size
    pack_group(List.filled_by(min(group_size, size - first), at => wordings_of(first + at)), first)
  })

  var bank = Bank { size, batches: [], oversized: [] }
  for group in take groups {
    bank.batches.append(take group.batches)
    bank.oversized.append(take group.oversized)
  }

  bank
}

// Returns each entry's score, in the register's order.
pub fn Bank.scores(self, stone: Profile) -> List<Int> {
  surface = Surface.of(stone)
  rows = parallel.map(@batches, batch => score_batch(surface, batch))

  var scores = List.filled(@size, 0)
  for index, batch in @batches {
    for lane, entry in batch.entries { scores[entry] = rows[index][lane] }
  }

  for (entry, wordings) in @oversized { scores[entry] = align.score(stone, wordings) }
  scores
}

fn pack_group(group: [Wordings], first: Size) -> Bank {
  var fitting = List<Size>(), oversized = List<(Size, Wordings)>()
  for at, wordings in group {
    if longest_wording(wordings) <= max_lane_symbols {
      fitting.push(at)
    } else {
      oversized.push((first + at, wordings))
    }
  }

  // Entries of about the same size share a batch, so that little of it is padding.
  fitting.sort_by_int(at => group[at].slots.sum(phrases => phrases.sum(phrase => phrase.size)))
  batches = fitting.chunks(lanes).map(members => Batch {
    entries: members.map(at => first + at),
    slots: Role.all.map(role => pack_slot(members.map(at => group[at].phrases(role)))),
  })

  Bank { size: group.size, batches, oversized }
}

fn longest_wording(wordings: Wordings) -> Int {
  wordings.slots.sum(phrases => phrases.map(phrase => phrase.size).max() else 0)
}

fn pack_slot(phrases_by_lane: [[Phrase]]) -> List<Bundle> {
  var bundles = List<Bundle>()
  for lane, phrases in phrases_by_lane {
    for index, phrase in phrases {
      if index == bundles.size { bundles.push([[padding; lanes]]) }
      edit bundle = bundles[index]
      bundle.grow_to(phrase.size, [padding; lanes])
      for at, symbol in phrase { bundle[at][lane] = profile.code(symbol) }
    }
  }

  bundles
}

fn Surface.of(stone: Profile) -> Surface {
  var sites = List<Site>(), kinds = List<[Fit; 64]>()
  for at, seam in stone.seams {
    var site = Site { extra: i16(seam.extra), edge: i16(seam.edge) }
    if stone.cells.get(at - 1) is some(cell) {
      var fits = cell.fits
      fits[Int(padding)] = i8(-cell.skip)
      kinds.push_unique(fits)
      kind = kinds.find(fits) else panic("it was just added")
      site = Site { ..site, kind, skip: i16(cell.skip), can_part: cell.can_part }
    }

    sites.push(site)
  }

  Surface { sites, kinds }
}

simd fn score_batch(surface: Surface, batch: Batch) -> Row {
  sites = surface.sites
  var best = List.filled(sites.size, [i16(0); lanes])
  var start = copy best, column = copy best
  var fits = List.filled(surface.kinds.size, [i16(0); lanes])
  for index, role in Role.all {
    if batch.slots[index].is_empty() and role.unused == 0 { continue }
    begin_slot(sites, role, edit best, edit start)
    for bundle in batch.slots[index] {
      column.copy_from(start)
      for codes in bundle {
        look_up(surface.kinds, codes, edit fits)
        advance(sites, codes, fits, edit column)
      }

      end_phrase(sites, bundle[0], column, edit best)
    }
  }

  var top = best[0]
  for row in best {
    for k in 0..lanes { top[k] = max(top[k], row[k]) }
  }

  top
}

// Finds what each lane's symbol earns in each kind of cell.
inline fn look_up(kinds: [[Fit; 64]], codes: [u8; lanes], edit fits: [Row]) {
  require fits.size == kinds.size

  for index, kind in kinds {
    var found = [i8(0); lanes]
    for k in 0..lanes { found[k] = kind[Int(codes[k] & 63)] }
    for k in 0..lanes { fits[index][k] = i16(found[k]) }
  }
}

// Works out where the slot's phrases can start, and leaves in `best` the scores for using none.
inline fn begin_slot(sites: [Site], role: Role, edit best: [Row], edit start: [Row]) {
  require sites.size > 0, best.size == sites.size, start.size == sites.size

  used = i16(role.used)
  unused = i16(role.unused)
  detour = i16(role.detour)
  var best_so_far = copy best[0], previous = best[0]
  for at, site in sites {
    here = best[at]
    if not site.can_part { previous = here }
    var reached = here, skipped = here
    for k in 0..lanes {
      best_so_far[k] = max(best_so_far[k], here[k])
      reached[k] = max(max(here[k], previous[k]), best_so_far[k] -% detour) -% (site.edge +% used)
      skipped[k] = here[k] -% unused
    }

    (start[at], best[at], previous) = (reached, skipped, here)
  }
}

// Adds a symbol to each lane's phrase. Padding leaves a lane as it was, without a test in the loop:
// it's free at a seam, and in a cell it costs as much as a skip, which has been tried already.
inline fn advance(sites: [Site], codes: [u8; lanes], fits: [Row], edit column: [Row]) {
  require sites.size > 0, column.size == sites.size

  var is_symbol = [i16(0); lanes], diagonal = [i16(0); lanes], left = [i16(0); lanes]
  for k in 0..lanes {
    is_symbol[k] = if codes[k] == padding { 0 } else { -1 }
    diagonal[k] = column[0][k]
    left[k] = diagonal[k] -% (sites[0].extra & is_symbol[k])
  }

  for k in 0..lanes { column[0][k] = left[k] }
  for at in 1..sites.size {
    site = sites[at]
    fit = fits[site.kind]
    for k in 0..lanes {
      above = column[at][k]
      placed = max(diagonal[k] +% fit[k], above -% (site.extra & is_symbol[k]))
      left[k] = max(placed, left[k] -% site.skip)
      diagonal[k] = above
    }

    for k in 0..lanes { column[at][k] = left[k] }
  }
}

inline fn end_phrase(sites: [Site], first_codes: [u8; lanes], column: [Row], edit best: [Row]) {
  require column.size == sites.size, best.size == sites.size

  // A lane that has no phrase is held down to the lowest score, so it keeps what it had.
  var ceiling = [i16(0); lanes]
  for k in 0..lanes {
    ceiling[k] = if first_codes[k] == padding { -32_768 } else { 32_767 }
  }

  for at, site in sites {
    ended = column[at]
    var row = best[at]
    for k in 0..lanes { row[k] = max(row[k], min(ended[k] -% site.edge, ceiling[k])) }
    best[at] = row
  }
}
