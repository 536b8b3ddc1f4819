// Aligns 64 phrases with a stone at once, in bytes. It's twice as fast as lanes.stet, but it only
// gives bounds, since a score that's held at -128 is higher than it should be.
//
// The scores here are leads: each cell has a price, which is what the stock words earn there, and
// that's taken off as the cell is crossed.
import ./exact { floored_minus, floored_plus }
import ./lanes { Surface }
import ./pieces { padding }
import ./stock { Stock }

pub const width = 64

// This stands for a lead of 0. A phrase starts at most 24 above it, and earns at most 8 for each of
// its symbols, so one of `most_symbols` is never held at 127, which would make it too low.
// `advance` checks each phrase's length, and the claims here and in heat.stet show the rest.
pub const zero: i8 = -76
pub const most_start = Int(zero) + 24
pub const most_symbols = 22

pub const lowest: i8 = -128

pub type Leads = [i8; width]
pub type Codes = [u8; width]

// A seam, and the cell before it. The fits and the skip include the price.
pub data PricedSite {
  fits: [PricedFit; 64],
  price: Price,
  skip: Toll,
  extra: Toll,
  edge: Edge,
  can_part: Bool,
  is_about_relative: Bool,  // No given name starts here. One that runs on to here is still a bound.
}

pub type PricedFit = i8 where it <= 8
pub type Price = i8 where 0 <= it <= 100
pub type Toll = i8 where it >= 0
pub type Edge = i8 where 0 <= it <= 24

pub spec fn are_at_most(column: [Leads], most: Int) -> Bool {
  every at in 0..column.size { is_at_most(column[at], most) }
}

pub spec fn is_at_most(leads: Leads, most: Int) -> Bool {
  every k in 0..width { leads[k] <= most }
}

// Whether these leads are no higher than phrases of this many symbols can have.
pub spec fn are_after(column: [Leads], symbols: Int) -> Bool {
  symbols >= 0 and are_at_most(column, most_start + 8 * symbols)
}

pub simd fn priced_sites(surface: Surface, stock: Stock) -> List<PricedSite> {
  var sites = List<PricedSite>()
  sites.reserve(surface.sites.size)
  for at, site in surface.sites {
    // Charging less than the price only raises a bound, and lets it fit in a byte.
    price = Price(min(stock.earned[at] - stock.earned[max(at - 1, 0)], 100))
    kind = surface.kinds[site.kind]
    var fits: [PricedFit; 64] = [0; 64]
    for k in 0..64 { fits[k] = i8(kind[k]) - price }
    sites.push(PricedSite {
      fits,
      price,
      skip: i8(site.skip) + price,
      extra: i8(site.extra),
      edge: i8(site.edge),
      can_part: site.can_part,
      is_about_relative: site.is_about_relative,
    })
  }

  sites
}

pub fn leads_of(lead: Int) -> Leads {
  require lead <= 24
  claim is_at_most(result, max(zero + lead, lowest))

  [i8(max(zero + lead, lowest)); width]
}

// What's done with the leads after some symbols.
const stored = 0
const merged = 1
const reduced = 2

// Adds four symbols to each phrase, which has up to `done` already.
pub simd fn go_on(
  sites: [PricedSite],
  done: Size,
  codes: [Codes],
  before: [Leads],
  edit after: [Leads],
) {
  proved require are_after(before, done)
  claim are_after(after, done + 4)

  _ = advance<4, stored>(sites, done, codes, [127; width], before, edit after)
}

// Ends each phrase with one to four symbols, and raises `best` wherever it does better. A lane that
// has no phrase is held down by its ceiling.
pub simd fn end_into(
  sites: [PricedSite],
  done: Size,
  codes: [Codes],
  ceilings: Leads,
  before: [Leads],
  edit best: [Leads],
) {
  proved require are_after(before, done)

  _ = end<merged>(sites, done, codes, ceilings, before, edit best)
}

// Ends each phrase with one to four symbols, and returns its best lead at any seam.
pub simd fn end_anywhere(
  sites: [PricedSite],
  done: Size,
  codes: [Codes],
  before: [Leads],
) -> Leads {
  proved require are_after(before, done)

  var unused = List<Leads>()
  end<reduced>(sites, done, codes, [127; width], before, edit unused)
}

inline fn end<output>(
  sites: [PricedSite],
  done: Size,
  codes: [Codes],
  ceilings: Leads,
  before: [Leads],
  edit after: [Leads],
) -> Leads {
  proved require are_after(before, done)

  match codes.size {
    1 => advance<1, output>(sites, done, codes, ceilings, before, edit after)
    2 => advance<2, output>(sites, done, codes, ceilings, before, edit after)
    3 => advance<3, output>(sites, done, codes, ceilings, before, edit after)
    else => advance<4, output>(sites, done, codes, ceilings, before, edit after)
  }
}

// Adds n symbols in one pass over the stone, as lanes.stet does.
inline fn advance<n, output>(
  sites: [PricedSite],
  done: Size,
  codes: [Codes],
  ceilings: Leads,
  before: [Leads],
  edit after: [Leads],
) -> Leads {
  require codes.size == n, before.size == sites.size, output == reduced or after.size == sites.size
  require done + n <= most_symbols
  proved require are_after(before, done)
  claim if output == stored { are_after(after, done + n) }

  var symbols = [[u8(0); width]; n], is_symbol = [[i8(0); width]; n]
  for r in 0..n {
    symbols[r] = codes[r]
    for k in 0..width {
      is_symbol[r][k] = if codes[r][k] == padding { 0 } else { -1 }
    }
  }

  prove every r in 0..n {
    every k in 0..width { is_symbol[r][k] is 0 | -1 }
  }

  spec most = most_start + 8 * done
  var left = [[lowest; width]; n], corner = [lowest; width], best = [lowest; width]
  for at, site in sites {
    invariant is_at_most(corner, most)
    invariant every r in 0..n { is_at_most(left[r], most + 8 * (r + 1)) }

    var above = before[at], diagonal = corner
    corner = above
    for r in 0..n {
      invariant is_at_most(above, most + 8 * r) and is_at_most(diagonal, most + 8 * r)
      invariant every s in 0..n { is_at_most(left[s], most + 8 * (s + 1)) }

      var fit = [i8(0); width], here = [i8(0); width]
      for k in 0..width { fit[k] = site.fits[Int(symbols[r][k] & 63)] }
      for k in 0..width {
        added = floored_minus(above[k], site.extra & is_symbol[r][k])
        placed = max(floored_plus(diagonal[k], fit[k]), added)
        here[k] = max(placed, floored_minus(left[r][k], site.skip))
      }

      diagonal = left[r]
      left[r] = here
      above = here
    }

    if output == stored {
      after[at] = above
      continue
    }

    if output == merged { best = after[at] }
    for k in 0..width {
      best[k] = max(best[k], min(floored_minus(above[k], site.edge), ceilings[k]))
    }

    if output == merged { after[at] = best }
  }

  best
}
