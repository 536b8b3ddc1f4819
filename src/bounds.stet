// Works out the most that each entry could score on a stone, by aligning each piece of the lexicon
// with it once.
//
// A phrase's gain is the best that it does anywhere on the stone. An entry's phrases also have to
// stand in order, apart and without many detours, so it scores no more than the sum of their gains.
//
// That alone would count the OF of IN MEMORY OF again for 3RD OF MAY. So each cell has a price,
// which is what the stock words earn there. A phrase pays for the cells that it covers, and every
// entry is given the sum of all the prices. No wording covers a cell twice, so it's still a bound.
import ./lanes { Surface, unused_costs }
import ./lexicon { Field, Keys, Lexicon, field_of }
import ./pieces { Lead, Panel, Sum, padding, panel_width }
import ./stock { Stock }
import ./wordings { Role }

// Lower than any phrase's gain, with room to add another.
const hopeless: i16 = -10_000

pub type Bounds {
  pub readonly by_key: List<List<i16>>,  // What each key of each field can add to the stock score.
  by_node: List<i16>,
  by_choice: List<i16>,
  pub readonly common: Int,  // What every entry's bound starts from.
}

pub simd fn Bounds.of(surface: Surface, stock: Stock, lexicon: Lexicon) -> Bounds {
  var by_node = List.filled(lexicon.pieces.node_count, hopeless)
  by_node[pieces.nothing] = 0
  align_pieces(surface, stock, lexicon.pieces.panels, edit by_node)
  for sum in lexicon.pieces.sums { by_node[sum.to] = max(by_node[sum.to], total(sum, by_node)) }

  var by_choice = List.filled(lexicon.choices.size, hopeless)
  for sum in lexicon.families {
    by_choice[sum.to] = max(by_choice[sum.to], total(sum, by_node))
  }

  // The opening is part of the given name's gain.
  var by_key = Field.all.map(_ => List<i16>())
  for role in Role.all[1..] {
    choices = lexicon.choices_by_role[Int(role)]
    gains = by_choice[choices.first..choices.end]
    edit sums = by_key[Int(field_of(role))]
    sums.grow_to(gains.size, 0)
    add_slot_gains(gains, lanes.phrase_cost(role), edit sums[..gains.size])
  }

  Bounds { by_key, by_node, by_choice, common: stock.score() - unused_costs }
}

inline fn total(sum: Sum, by_node: [i16]) -> i16 { by_node[sum.first] + by_node[sum.second] }

// No gain is far outside the range of a score (lanes.stet), so these can't wrap.
inline fn add_slot_gains(gains: [i16], cost: i16, edit sums: [i16]) {
  require sums.size == gains.size

  for at, gain in gains { sums[at] = sums[at] +% max(gain -% cost, 0) }
}

// The most that an entry's slots after the opening can add to `common`.
pub fn Bounds.of_entry(self, keys: Keys) -> Int {
  var sum = 0
  for field in 0..keys.size { sum += @by_key[field][keys[field]] }
  sum
}

// The most that a slot can add, whether it's used or not.
pub fn Bounds.of_slot(self, choice: Size, role: Role) -> Int {
  max(@by_choice[choice] - lanes.phrase_cost(role), 0)
}

// The most that a slot can add with this phrase.
pub fn Bounds.of_phrase(self, phrase: lexicon.Spelling, role: Role) -> Int {
  Int(@by_node[phrase.head]) + @by_node[phrase.tail] - lanes.phrase_cost(role)
}

// Pieces are aligned in bytes, with this standing for 0. A piece starts with at most 12 points and
// earns at most 8 for each of its 22 symbols, so it never reaches 127. A score that's held at -128
// is higher than it should be, which leaves it a bound.
const zero = -64

type Bytes64 = [i8; panel_width]

// A seam, and the cell before it, whose fits and skip have its price taken off.
data PricedSite { fits: Bytes64, skip: i8, extra: i8, edge: i8 }

simd fn align_pieces(surface: Surface, stock: Stock, panels: [Panel], edit by_node: [i16]) {
  sites = priced_sites(surface, stock)
  var start = List<Bytes64>.filled(sites.size, [0; panel_width])
  var column = copy start, spare = copy start, lead: Lead? = none
  for panel in panels {
    if lead != panel.lead { fill_start(surface, stock, panel.lead, edit start) }
    lead = panel.lead

    var gains = [i8(0); panel_width]
    for done in 0..panel.codes.size by 4 {
      swap(edit column, edit spare)
      before = if done == 0 { start[..] } else { spare[..] }
      codes = panel.codes[done..]
      gains = match codes.size {
        1 => advance<1>(sites, codes, before, edit column)
        2 => advance<2>(sites, codes, before, edit column)
        3 => advance<3>(sites, codes, before, edit column)
        else => advance<4>(sites, codes, before, edit column)
      }
    }

    for lane, node in panel.nodes { by_node[node] = i16(gains[lane]) - zero }
  }
}

inline fn priced_sites(surface: Surface, stock: Stock) -> List<PricedSite> {
  var sites = List<PricedSite>()
  sites.reserve(surface.sites.size)
  for at, site in surface.sites {
    // Charging less than the price only raises a bound, and lets it fit in a byte.
    price = i8(min(stock.earned[at] - stock.earned[max(at - 1, 0)], 100))
    kind = surface.kinds[site.kind]
    var fits = [i8(0); panel_width]
    for k in 0..panel_width { fits[k] = i8(kind[k]) -% price }
    sites.push(PricedSite {
      fits,
      skip: i8(site.skip) + price,
      extra: i8(site.extra),
      edge: i8(site.edge),
    })
  }

  sites
}

// Each piece pays for the edge at its end. One that goes on with a phrase gets that back.
inline fn fill_start(surface: Surface, stock: Stock, lead: Lead, edit start: [Bytes64]) {
  var best_so_far = 0
  for at, site in surface.sites {
    opening: Int = stock.opening[at]
    best_so_far = max(best_so_far, opening)
    parted = if site.can_part { stock.opening[at - 1] } else { opening }
    score = match lead {
      :opening =>
        max(max(opening, parted), best_so_far - Role.given.detour) - stock.earned[at] - site.edge
      :slot => -Int(site.edge)
      :piece => Int(site.edge)
    }

    start[at] = [i8(max(zero + score, -128)); panel_width]
  }
}

// Adds n symbols to each piece, as lanes.stet does, and returns the gains if the pieces end there.
inline fn advance<n>(
  sites: [PricedSite],
  codes: [[u8; panel_width]],
  before: [Bytes64],
  edit after: [Bytes64],
) -> Bytes64 {
  require codes.size >= n, before.size == sites.size, after.size == sites.size

  var symbols = [[u8(0); panel_width]; n], is_symbol = [[i8(0); panel_width]; n]
  for r in 0..n {
    symbols[r] = codes[r]
    for k in 0..panel_width {
      is_symbol[r][k] = if codes[r][k] == padding { 0 } else { -1 }
    }
  }

  var left = [[i8(-128); panel_width]; n], corner = [i8(-128); panel_width]
  var gains = [i8(-128); panel_width]
  for at, site in sites {
    var above = before[at], diagonal = corner
    corner = above
    for r in 0..n {
      var fit = [i8(0); panel_width], here = [i8(0); panel_width]
      for k in 0..panel_width { fit[k] = site.fits[Int(symbols[r][k] & 63)] }
      for k in 0..panel_width {
        added = above[k].saturating_sub(site.extra & is_symbol[r][k])
        placed = max(diagonal[k].saturating_add(fit[k]), added)
        here[k] = max(placed, left[r][k].saturating_sub(site.skip))
      }

      diagonal = left[r]
      left[r] = here
      above = here
    }

    after[at] = above
    for k in 0..panel_width { gains[k] = max(gains[k], above[k].saturating_sub(site.edge)) }
  }

  gains
}
