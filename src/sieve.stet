// Adds up every entry's bound, 64 entries at a time, and picks out those whose bounds are high.
import masks
import parallel
import ./lexicon { Field, Lexicon }
import ./register { Register }

// A vector can look up this many keys at once, in a page of a table that has this many.
const width = 64

type Bytes64 = [u8; width]

// Beyond this many pages, it's quicker to look keys up one at a time.
const most_pages = 48

// A block's keys: which page each is on, and where on it.
data Strip { pages: Bytes64, places: Bytes64 }

// A block's keys, which are all within a page's width of the first.
data Run { first: Size, places: Bytes64 }

// One field's keys, for each block of entries.
type Column = sorted(List<Run>) | paged(List<Strip>) | listed(List<[u32; width]>)

// The entries are sorted by name, so that those which are picked out together often have the same
// given name.
pub type Sieve { order: List<u32>, columns: List<Column> }

pub fn Sieve.of(register: Register, lexicon: Lexicon) -> Sieve {
  rows = register.rows[..]
  order = sorted_by_key(rows.size, register.given_names.size, index => rows[index].given)

  // The stock words' field has only one key.
  fields = Field.all.filter(field => field != :stock)
  columns = parallel.map(fields, field => {
    keys = rows.map(row => lexicon.key(row, field))
    if field == :given {
      Column.sorted(by_block(order, keys, block => Run {
        first: block[0],
        places: bytes_of(block, key => u8(key - block[0])),
      }))
    } else if lexicon.key_count(field) <= most_pages * width {
      Column.paged(by_block(order, keys, block => Strip {
        pages: bytes_of(block, key => u8(key / width)),
        places: bytes_of(block, key => u8(key % width)),
      }))
    } else {
      Column.listed(by_block(order, keys, block => block))
    }
  })

  Sieve { order, columns }
}

// The last block is filled up with copies of its last entry.
inline fn by_block<T: Owned>(order: [u32], keys: [u32], pack: fn([u32; width]) -> T) -> List<T> {
  List.filled_by(order.size.ceil_div(width), at => {
    members = order[at * width..].first_items(width)
    var block = [keys[members[members.size - 1]]; width]
    for k, index in members { block[k] = keys[index] }
    pack(block)
  })
}

inline fn bytes_of(keys: [u32; width], byte_of: fn(u32) -> u8) -> Bytes64 {
  var bytes = [u8(0); width]
  for k in 0..width { bytes[k] = byte_of(keys[k]) }
  bytes
}

// A counting sort of the positions up to `size`.
fn sorted_by_key(size: Size, key_count: Size, key_of: fn(Size) -> u32) -> List<u32> {
  var places = List.filled(key_count + 1, 0), sorted = List.filled(size, u32(0))
  for index in 0..size { places[Int(key_of(index)) + 1] += 1 }
  for key in 1..key_count { places[key] += places[key - 1] }
  for index in 0..size {
    edit place = places[key_of(index)]
    sorted[place] = u32(index)
    place += 1
  }

  sorted
}

// How far each entry's bound is below `top`, in the sieve's order. A shortfall of over 255 is kept
// as 255, which leaves it a bound.
pub type Shortfalls { top: Int, least: u8, blocks: List<Bytes64> }

// An entry's bound is `common` plus the gain for its key in each field.
pub fn Sieve.shortfalls(self, common: Int, by_key: [List<i16>]) -> Shortfalls {
  var top = common + by_key[Int(Field.stock)][0]
  var sums = List<Bytes64>.filled(@order.size.ceil_div(width), [0; width]), table = List<u8>()
  for field, column in @columns {
    most = fill_table(by_key[field], edit table)
    top += most

    // A field can be passed over if nothing on the stone tells its keys apart.
    if table.all(shortfall => shortfall == 0) { continue }
    match column {
      :sorted(runs) => add_runs(runs, table, edit sums)
      :paged(strips) => add_strips(strips, table[..table.size - width], edit sums)
      :listed(blocks) => for at, keys in blocks {
        for k, key in keys { sums[at][k] = sums[at][k].saturating_add(table[key]) }
      }
    }
  }

  Shortfalls { top, least: least_of(sums), blocks: sums }
}

// Sets `table` to how far each gain is below the highest, and returns that. The table has whole
// pages, and one to spare for a run that starts near its end.
simd fn fill_table(gains: [i16], edit table: List<u8>) -> i16 {
  var most = gains.first() else 0
  for gain in gains { most = max(most, gain) }

  table.clear()
  table.grow_to(gains.size.round_up(width) + width, 0)
  edit used = table[..gains.size]
  for at, gain in gains { used[at] = u8.wrap(min(most -% gain, 255)) }
  most
}

simd fn add_runs(runs: [Run], table: [u8], edit sums: [Bytes64]) {
  require sums.size == runs.size

  for at, run in runs {
    page = page_at(table, run.first)
    var found = [u8(0); width]
    for k in 0..width { found[k] = page[Int(run.places[k] & 63)] }
    add(found, edit sums[at])
  }
}

simd fn add_strips(strips: [Strip], table: [u8], edit sums: [Bytes64]) {
  page_count = table.size / width
  for first in 0..page_count by 8 {
    match page_count - first {
      1 | 2 => add_pages<2>(strips, table, first, edit sums)
      3 => add_pages<3>(strips, table, first, edit sums)
      4 => add_pages<4>(strips, table, first, edit sums)
      5 | 6 => add_pages<6>(strips, table, first, edit sums)
      else => add_pages<8>(strips, table, first, edit sums)
    }
  }
}

// Adds the items for the keys that are on n pages from the first. Those pages stay in registers.
inline fn add_pages<n>(strips: [Strip], table: [u8], first: Size, edit sums: [Bytes64]) {
  require sums.size == strips.size

  var pages = [[u8(0); width]; n], numbers = [[u8(0); width]; n]
  for p in 0..n {
    if (first + p) * width < table.size { pages[p] = page_at(table, (first + p) * width) }
    numbers[p] = [u8(first + p); width]
  }

  for at, strip in strips {
    var found = [u8(0); width]
    for p in 0..n {
      page = pages[p]
      for k in 0..width {
        item = page[Int(strip.places[k] & 63)]
        found[k] = if strip.pages[k] == numbers[p][k] { item } else { found[k] }
      }
    }

    add(found, edit sums[at])
  }
}

inline fn page_at(table: [u8], start: Size) -> Bytes64 {
  items = table[start..][..width]
  var page = [u8(0); width]
  for k in 0..width { page[k] = items[k] }
  page
}

inline fn add(found: Bytes64, edit sums: Bytes64) {
  var total = sums
  for k in 0..width { total[k] = total[k].saturating_add(found[k]) }
  sums = total
}

simd fn least_of(blocks: [Bytes64]) -> u8 {
  var least = [u8(255); width]
  for block in blocks {
    for k in 0..width { least[k] = min(least[k], block[k]) }
  }

  least.min() else 0
}

// No entry's bound is above the first of these, or below the second.
pub fn Shortfalls.highest(self) -> Int { @top - @least }
pub fn Shortfalls.lowest(self) -> Int { @top - 255 }

// About how many entries have a bound of at least `low`.
pub simd fn Shortfalls.count_from(self, low: Int) -> Int {
  if low > @highest() { return 0 }

  most = u8(@top - max(low, @lowest()))
  var count = 0
  for block in @blocks {
    count += masks.bitmask_x64(k => block[k] <= most).count_ones()
  }

  count
}

// Adds the positions in the register of the entries whose bounds are from `low` to `high`.
pub simd fn Sieve.pick(self, shortfalls: Shortfalls, low: Int, high: Int, edit found: List<u32>) {
  require shortfalls.lowest() <= low <= high <= shortfalls.highest()

  least = u8(shortfalls.top - high)
  spread = u8(high - low)
  for at, block in shortfalls.blocks {
    var mask = masks.bitmask_x64(k => block[k] -% least <= spread)
    while mask != 0 {
      if @order.get(at * width + masks.first_set_bit(mask)) is some(index) { found.push(index) }
      mask = masks.clear_first_set_bit(mask)
    }
  }
}
