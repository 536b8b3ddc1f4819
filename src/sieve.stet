// Adds up every entry's bound, 64 entries at a time, and picks out those whose bounds are high.
import arrays
import hint
import masks
import parallel
import ./bounds { Bounds }
import ./lexicon { Keys, Lexicon }
import ./register { Register }

// A vector can look up this many keys at once, in a page of a table that has this many.
const width = 64

type Bytes64 = [u8; width]

// Beyond this many pages, it's quicker to look keys up one at a time.
const most_pages = 32

// Every field but the stock words'.
const field_count = 7

// One field's keys for a block of entries: which page each is on, after the first, and where on it.
data Strip { pages: Bytes64, places: Bytes64 }

type Lookup = paged(first: u32, count: u32) | scattered(Box<[u32; width]>)

data Block { strips: [Strip; field_count], lookups: [Lookup; field_count] }

// The entries are sorted by name, so that a block's names are on few pages, and so that those which
// are picked out together often have the same given name.
pub type Sieve { order: List<u32>, blocks: List<Block>, pub readonly oversized: List<Size> }

pub fn Sieve.of(register: Register, lexicon: Lexicon) -> Sieve {
  var order = List<u32>(), oversized = List<Size>()
  order.reserve_exact(register.rows.size)
  for index, row in register.rows {
    if lexicon.is_oversized(register, row) { oversized.push(index) } else { order.push(u32(index)) }
  }

  order = sorted_by_key(order, register.surnames.size, index => register.rows[index].surname)
  order = sorted_by_key(order, register.given_names.size, index => register.rows[index].given)
  blocks = parallel.filled_by(order.size.ceil_div(width), block => {
    // The last block is filled up with copies of its last entry.
    members = order[block * width..].first_items(width)
    var keys: [Keys; width] = [[0; 8]; width]
    for k in 0..width {
      keys[k] = lexicon.keys(register.rows[members[min(k, members.size - 1)]])
    }

    Block.of(keys)
  })

  Sieve { order, blocks, oversized }
}

// A counting sort.
fn sorted_by_key(items: [u32], key_count: Size, key_of: fn(u32) -> u32) -> List<u32> {
  var places = List.filled(key_count + 1, 0), sorted = List.filled(items.size, u32(0))
  for item in items { places[Int(key_of(item)) + 1] += 1 }
  for key in 1..key_count { places[key] += places[key - 1] }
  for item in items {
    edit place = places[key_of(item)]
    sorted[place] = item
    place += 1
  }

  sorted
}

fn Block.of(entries: [Keys; width]) -> Block {
  var block = Block {
    strips: [Strip { pages: [0; width], places: [0; width] }; field_count],
    lookups: [Lookup.paged(0, 1); field_count],
  }

  for field in 0..field_count {
    keys = arrays.map(entries, keys => keys[field])
    first = (keys.min() else 0) / width
    count = (keys.max() else 0) / width - first + 1
    if count > most_pages {
      block.lookups[field] = :scattered(Box.of(keys))
      continue
    }

    block.lookups[field] = :paged(first, count)
    block.strips[field] = Strip {
      pages: arrays.map(keys, key => u8(key / width - first)),
      places: arrays.map(keys, key => u8(key % width)),
    }
  }

  block
}

// How far each entry's bound is below `top`, in the sieve's order. A shortfall of over 255 is kept
// as 255, which leaves it a bound.
pub type Shortfalls { top: Int, least: u8, blocks: List<Bytes64> }

pub simd fn Sieve.shortfalls(self, bounds: Bounds) -> Shortfalls {
  var top = bounds.common, tables = List<(Size, List<Bytes64>)>()
  for field, gains in bounds.by_key {
    most = gains.max() else 0
    top += most

    // A field can be passed over if nothing on the stone tells its keys apart.
    if gains.min() != gains.max() { tables.push((field, shortfall_table(gains, most))) }
  }

  var blocks = List<Bytes64>(), least = [u8(255); width]
  blocks.reserve_exact(@blocks.size)
  for block in @blocks {
    var sums = [u8(0); width]
    for (field, pages) in tables {
      found = look_up(block.lookups[field], block.strips[field], pages)
      for k in 0..width { sums[k] = sums[k].saturating_add(found[k]) }
    }

    for k in 0..width { least[k] = min(least[k], sums[k]) }
    blocks.push(sums)
  }

  Shortfalls { top, least: least.min() else 0, blocks }
}

inline fn shortfall_table(gains: [i16], most: i16) -> List<Bytes64> {
  var pages = List<Bytes64>.filled(gains.size.ceil_div(width), [0; width])
  for at, edit page in pages {
    on_page = gains[at * width..].first_items(width)
    for k, gain in on_page { page[k] = u8.wrap(min(most -% gain, 255)) }
  }

  pages
}

inline fn look_up(lookup: Lookup, strip: Strip, table: [Bytes64]) -> Bytes64 {
  var found = [u8(0); width]
  match lookup {
    :paged(first, count) => {
      var pages = strip.pages
      for page in table[first..][..count] {
        var here = [u8(0); width]
        for k in 0..width { here[k] = page[Int(strip.places[k] & 63)] }
        for k in 0..width {
          found[k] = if pages[k] == 0 { here[k] } else { found[k] }
          pages[k] = pages[k] -% 1
        }
      }
    }
    :scattered(keys) => found = look_up_each(keys.value, table)
  }

  found
}

fn look_up_each(keys: [u32; width], table: [Bytes64]) -> Bytes64 {
  hint.no_inline()
  arrays.map(keys, key => table[key / width][key % width])
}

// No entry's bound is above the first of these, or below the second.
pub fn Shortfalls.highest(self) -> Int { @top - @least }
pub fn Shortfalls.lowest(self) -> Int { @top - 255 }

// Adds the positions in the register of the entries whose bounds are from `low` to `high`.
pub simd fn Sieve.pick(self, shortfalls: Shortfalls, low: Int, high: Int, edit found: List<u32>) {
  require shortfalls.lowest() <= low <= high <= shortfalls.highest()

  least = u8(shortfalls.top - high)
  spread = u8(high - low)
  for at, block in shortfalls.blocks {
    var mask = masks.bitmask_x64(k => block[k] -% least <= spread)
    while mask != 0 {
      if @order.get(at * width + masks.first_set_bit(mask)) is some(index) { found.push(index) }
      mask = masks.clear_first_set_bit(mask)
    }
  }
}
