// Aligns 64 phrases with a stone at once, in bytes. It's twice as fast as lanes.stet, but it only
// gives bounds, since a score that's held at -128 is higher than it should be.
//
// The scores here are leads: each cell has a price, which is what the stock words earn there, and
// that's taken off as the cell is crossed.
import ./lanes { Surface }
import ./pieces { padding }
import ./stock { Stock }

pub const width = 64

// This stands for a lead of 0. A phrase starts at most 24 above it, and earns at most 8 for each of
// its symbols, so one of `most_symbols` is never held at 127, which would make it too low.
pub const zero: i8 = -76
pub const most_symbols = 22

pub const lowest: i8 = -128

pub type Leads = [i8; width]
pub type Codes = [u8; width]

// A seam, and the cell before it. The fits and the skip include the price.
pub data PricedSite { fits: [i8; 64], price: i8, skip: i8, extra: i8, edge: i8, can_part: Bool }

pub simd fn priced_sites(surface: Surface, stock: Stock) -> List<PricedSite> {
  var sites = List<PricedSite>()
  sites.reserve(surface.sites.size)
  for at, site in surface.sites {
    // Charging less than the price only raises a bound, and lets it fit in a byte.
    price = i8(min(stock.earned[at] - stock.earned[max(at - 1, 0)], 100))
    kind = surface.kinds[site.kind]
    var fits = [i8(0); 64]
    for k in 0..64 { fits[k] = i8(kind[k]) -% price }
    sites.push(PricedSite {
      fits,
      price,
      skip: i8(site.skip) + price,
      extra: i8(site.extra),
      edge: i8(site.edge),
      can_part: site.can_part,
    })
  }

  sites
}

pub fn leads_of(lead: Int) -> Leads { [i8(max(zero + lead, lowest)); width] }

// What's done with the leads after some symbols.
const stored = 0
const merged = 1
const reduced = 2

// Adds four symbols to each phrase.
pub simd fn go_on(sites: [PricedSite], codes: [Codes], before: [Leads], edit after: [Leads]) {
  _ = advance<4, stored>(sites, codes, [127; width], before, edit after)
}

// Ends each phrase with one to four symbols, and raises `best` wherever it does better. A lane that
// has no phrase is held down by its ceiling.
pub simd fn end_into(
  sites: [PricedSite],
  codes: [Codes],
  ceilings: Leads,
  before: [Leads],
  edit best: [Leads],
) {
  _ = end<merged>(sites, codes, ceilings, before, edit best)
}

// Ends each phrase with one to four symbols, and returns its best lead at any seam.
pub simd fn end_anywhere(sites: [PricedSite], codes: [Codes], before: [Leads]) -> Leads {
  var unused = List<Leads>()
  end<reduced>(sites, codes, [127; width], before, edit unused)
}

inline fn end<output>(
  sites: [PricedSite],
  codes: [Codes],
  ceilings: Leads,
  before: [Leads],
  edit after: [Leads],
) -> Leads {
  match codes.size {
    1 => advance<1, output>(sites, codes, ceilings, before, edit after)
    2 => advance<2, output>(sites, codes, ceilings, before, edit after)
    3 => advance<3, output>(sites, codes, ceilings, before, edit after)
    else => advance<4, output>(sites, codes, ceilings, before, edit after)
  }
}

// Adds n symbols in one pass over the stone, as lanes.stet does.
inline fn advance<n, output>(
  sites: [PricedSite],
  codes: [Codes],
  ceilings: Leads,
  before: [Leads],
  edit after: [Leads],
) -> Leads {
  require codes.size == n, before.size == sites.size, output == reduced or after.size == sites.size

  var symbols = [[u8(0); width]; n], is_symbol = [[i8(0); width]; n]
  for r in 0..n {
    symbols[r] = codes[r]
    for k in 0..width {
      is_symbol[r][k] = if codes[r][k] == padding { 0 } else { -1 }
    }
  }

  var left = [[lowest; width]; n], corner = [lowest; width], best = [lowest; width]
  for at, site in sites {
    var above = before[at], diagonal = corner
    corner = above
    for r in 0..n {
      var fit = [i8(0); width], here = [i8(0); width]
      for k in 0..width { fit[k] = site.fits[Int(symbols[r][k] & 63)] }
      for k in 0..width {
        added = above[k].saturating_sub(site.extra & is_symbol[r][k])
        placed = max(diagonal[k].saturating_add(fit[k]), added)
        here[k] = max(placed, left[r][k].saturating_sub(site.skip))
      }

      diagonal = left[r]
      left[r] = here
      above = here
    }

    if output == stored {
      after[at] = above
      continue
    }

    if output == merged { best = after[at] }
    for k in 0..width {
      best[k] = max(best[k], min(above[k].saturating_sub(site.edge), ceilings[k]))
    }

    if output == merged { after[at] = best }
  }

  best
}
