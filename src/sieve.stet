// Adds up every entry's bound, 64 entries at a time, and picks out those whose bounds are high.
import masks
import parallel
import ./lexicon { Field, Lexicon }
import ./register { Register, Row }

// A vector can look up this many keys at once, in a page of a table that has this many.
const width = 64

type Bytes64 = [u8; width]

// Beyond this many pages, it's quicker to look keys up one at a time.
const most_pages = 48

// A block's keys: which page each is on, and where on it.
data Strip { pages: Bytes64, places: Bytes64 }

// A block's keys, which are all within a page's width of the first.
data Run { first: Size, places: Bytes64 }

// One field's keys, for each block of entries.
type Column = sorted(List<Run>) | paged(List<Strip>) | listed(List<[u32; width]>)

spec fn Column.block_count(self) -> Int {
  match self {
    :sorted(runs) => runs.size
    :paged(strips) => strips.size
    :listed(blocks) => blocks.size
  }
}

spec fn Column.key(self, at: Int, k: Int) -> Int {
  if not (0 <= at < @block_count() and 0 <= k < width) { return 0 }
  match self {
    :sorted(runs) => runs[at].first + Int(runs[at].places[k] & 63)
    :paged(strips) => strips[at].key(k)
    :listed(blocks) => blocks[at][k]
  }
}

spec fn Strip.key(self, k: Int) -> Int {
  require 0 <= k < width

  Int(@pages[k]) * width + Int(@places[k] & 63)
}

// The entries are sorted by name, so that those which are picked out together often have the same
// given name.
pub type Sieve { order: List<u32>, columns: List<Column> }
  claim has_everyone(@order)
  claim every column in @columns { column.block_count() == @order.size.ceil_div(width) }

spec fn has_everyone(order: [u32]) -> Bool {
  (every index in order { index < order.size }) and every index in 0..order.size {
    any own in order { own == index }
  }
}

pub spec fn Sieve.size(self) -> Int { @order.size }

spec fn Sieve.position(self, index: Int) -> Int { @order.find_where(own => own == index) else 0 }

// The keys that the sieve holds for an entry, by field.
pub spec fn Sieve.keys(self, index: Int) -> [Int] {
  keys_at(@columns, @position(index) / width, @position(index) % width)
}

spec fn keys_at(columns: [Column], at: Int, k: Int) -> [Int] {
  columns.map(column => column.key(at, k))
}

pub fn Sieve.of(register: Register, lexicon: Lexicon) -> Sieve {
  claim result.size() == register.rows.size
  claim every index, row in register.rows { result.keys(index) == lexicon.keys_of(row) }

  rows = register.rows[..]
  order = sorted_by_key(rows.size, register.given_names.size, index => rows[index].given)

  if order.size != rows.size or not is_complete(order) { panic("a sort keeps every entry") }

  // The stock words' field is the last, and has only one key.
  columns =
    parallel.filled_by(Int(Field.stock), field => Column.of(rows, order, lexicon, Field.all[field]))
  Sieve { order, columns }
}

fn is_complete(order: [u32]) -> Bool {
  claim if result { has_everyone(order) }

  var is_seen = List.filled(order.size, false)
  for index in order {
    if index >= order.size { return false }
    is_seen[index] = true
  }

  is_seen.all(seen => seen)
}

fn Column.of(rows: [Row], order: [u32], lexicon: Lexicon, field: Field) -> Column {
  proved require has_everyone(order) and order.size == rows.size
  claim result.block_count() == order.size.ceil_div(width)
  claim every position, index in order {
    result.key(position / width, position % width) == lexicon.key_of(rows[index], field)
  }

  keys = rows.map(row => lexicon.key(row, field))
  count = order.size.ceil_div(width)
  if field == :given {
    Column.sorted(List.filled_by(count, at => Run.of(block_at(order, keys, at))))
  } else if lexicon.key_count(field) <= most_pages * width {
    Column.paged(List.filled_by(count, at => Strip.of(block_at(order, keys, at))))
  } else {
    Column.listed(List.filled_by(count, at => block_at(order, keys, at)))
  }
}

// The last block is filled up with copies of its last entry.
inline fn block_at(order: [u32], keys: [u32], at: Size) -> [u32; width] {
  claim every k in 0..width {
    if at * width + k < order.size { result[k] == keys[order[at * width + k]] }
  }

  members = order[at * width..].first_items(width)
  var block = [keys[members[members.size - 1]]; width]
  for k, index in members { block[k] = keys[index] }
  block
}

inline fn Run.of(keys: [u32; width]) -> Run {
  require keys.all(key => keys[0] <= key < keys[0] + width)
  claim every k in 0..width { result.first + Int(result.places[k] & 63) == keys[k] }

  Run { first: keys[0], places: bytes_of(keys, key => u8(key - keys[0])) }
}

inline fn Strip.of(keys: [u32; width]) -> Strip {
  claim every k in 0..width { result.key(k) == keys[k] }

  Strip {
    pages: bytes_of(keys, key => u8(key / width)),
    places: bytes_of(keys, key => u8(key % width)),
  }
}

inline fn bytes_of(keys: [u32; width], byte_of: fn(u32) -> u8) -> Bytes64 {
  var bytes = [u8(0); width]
  for k in 0..width { bytes[k] = byte_of(keys[k]) }
  bytes
}

// A counting sort of the positions up to `size`.
fn sorted_by_key(size: Size, key_count: Size, key_of: fn(Size) -> u32) -> List<u32> {
  var places = List.filled(key_count + 1, 0), sorted = List.filled(size, u32(0))
  for index in 0..size { places[Int(key_of(index)) + 1] += 1 }
  for key in 1..key_count { places[key] += places[key - 1] }
  for index in 0..size {
    edit place = places[key_of(index)]
    sorted[place] = u32(index)
    place += 1
  }

  sorted
}

// How far each entry's bound is below `top`, in the sieve's order. A shortfall of over 255 is kept
// as 255, which leaves it a bound.
pub type Shortfalls { top: Int, least: u8, blocks: List<Bytes64> }
  claim every block in @blocks {
    every k in 0..width { block[k] >= @least }
  }

// The bound that an entry is picked by.
pub spec fn Sieve.ceiling(self, shortfalls: Shortfalls, index: Int) -> Int {
  claim shortfalls.bottom() <= result <= shortfalls.peak()

  position = @position(index)
  block = shortfalls.blocks.get(position / width) else return shortfalls.peak()
  shortfalls.top - block[position % width]
}

pub spec fn Shortfalls.peak(self) -> Int { @top - @least }
pub spec fn Shortfalls.bottom(self) -> Int { @top - 255 }

pub spec fn Sieve.fits(self, shortfalls: Shortfalls) -> Bool {
  shortfalls.blocks.size == @order.size.ceil_div(width)
}

// The sum of the gains for the first `count` keys.
pub spec fn gains_of(by_key: [List<i16>], keys: [Int], count: Int) -> Int {
  if count <= 0 or count > keys.size or count > by_key.size { return 0 }
  gains_of(by_key, keys, count - 1) + gain_of(by_key[count - 1], keys[count - 1])
}

// A key that has no gain counts as the lowest, since the tables are padded with no shortfall.
pub spec fn gain_of(gains: [i16], key: Int) -> Int {
  if 0 <= key < gains.size { gains[key] } else { -32_768 }
}

spec fn item_of(table: [u8], key: Int) -> Int {
  if 0 <= key < table.size { table[key] } else { 0 }
}

// An entry's bound is `common` plus the gain for its key in each field.
pub fn Sieve.shortfalls(self, common: Int, by_key: [List<i16>]) -> Shortfalls {
  claim @fits(result)
  claim every index in 0..@size() {
    @ceiling(result, index)
      >= common + by_key[Int(Field.stock)][0] + gains_of(by_key, @keys(index), @keys(index).size)
  }

  var top = common + by_key[Int(Field.stock)][0]
  spec start = top
  var sums = List<Bytes64>.filled(@order.size.ceil_div(width), [0; width]), table = List<u8>()
  for field, column in @columns {
    invariant every at in 0..sums.size {
      every k in 0..width {
        top - sums[at][k] >= start + gains_of(by_key, keys_at(@columns, at, k), field)
      }
    }

    most = fill_table(by_key[field], edit table)
    top += most
    add_column(column, table, edit sums)
  }

  Shortfalls { top, least: least_of(sums), blocks: sums }
}

inline fn add_column(column: Column, table: [u8], edit sums: [Bytes64]) {
  proved require sums.size == column.block_count()
  claim every at in 0..sums.size {
    every k in 0..width {
      sums[at][k] <= (old sums)[at][k] + item_of(table, column.key(at, k))
    }
  }

  // A field can be passed over if nothing on the stone tells its keys apart.
  if table.all(shortfall => shortfall == 0) { return }
  match column {
    :sorted(runs) => add_runs(runs, table, edit sums)
    :paged(strips) => add_strips(strips, table[..table.size - width], edit sums)
    :listed(blocks) => for at, keys in blocks {
      var found = [u8(0); width]
      for k, key in keys { found[k] = table[key] }
      add(found, edit sums[at])
    }
  }
}

// Sets `table` to how far each gain is below the highest, and returns that. The table has whole
// pages, and one to spare for a run that starts near its end.
simd fn fill_table(gains: [i16], edit table: List<u8>) -> i16 {
  claim every key: Int { item_of(table, key) <= result - gain_of(gains, key) }

  var most = gains.first() else 0
  for gain in gains { most = max(most, gain) }

  table.clear()
  table.grow_to(gains.size.round_up(width) + width, 0)
  edit used = table[..gains.size]
  for at, gain in gains { used[at] = u8(min(most.saturating_sub(gain), 255)) }
  most
}

simd fn add_runs(runs: [Run], table: [u8], edit sums: [Bytes64]) {
  require sums.size == runs.size
  claim every at in 0..sums.size {
    every k in 0..width {
      sums[at][k]
        <= (old sums)[at][k] + item_of(table, runs[at].first + Int(runs[at].places[k] & 63))
    }
  }

  for at, run in runs {
    page = page_at(table, run.first)
    var found = [u8(0); width]
    for k in 0..width { found[k] = page[Int(run.places[k] & 63)] }
    add(found, edit sums[at])
  }
}

simd fn add_strips(strips: [Strip], table: [u8], edit sums: [Bytes64]) {
  require sums.size == strips.size
  claim every at in 0..sums.size {
    every k in 0..width {
      sums[at][k] <= (old sums)[at][k] + item_of(table, strips[at].key(k))
    }
  }

  page_count = table.size / width
  for group in 0..page_count.ceil_div(8) {
    invariant every at in 0..sums.size {
      every k in 0..width {
        sums[at][k] <= (old sums)[at][k] + item_on_pages(table, strips[at], k, 0, 8 * group)
      }
    }

    first = 8 * group
    match page_count - first {
      1 | 2 => add_pages<2>(strips, table, first, edit sums)
      3 => add_pages<3>(strips, table, first, edit sums)
      4 => add_pages<4>(strips, table, first, edit sums)
      5 | 6 => add_pages<6>(strips, table, first, edit sums)
      else => add_pages<8>(strips, table, first, edit sums)
    }
  }
}

// The item for one of a strip's keys, or 0 if it's not on the pages from `first` up to `end`.
spec fn item_on_pages(table: [u8], strip: Strip, k: Int, first: Int, end: Int) -> Int {
  if 0 <= k < width and first <= strip.pages[k] < end { item_of(table, strip.key(k)) } else { 0 }
}

// Adds the items for the keys that are on n pages from the first. Those pages stay in registers.
inline fn add_pages<n>(strips: [Strip], table: [u8], first: Size, edit sums: [Bytes64]) {
  require sums.size == strips.size
  claim every at in 0..sums.size {
    every k in 0..width {
      sums[at][k] <= (old sums)[at][k] + item_on_pages(table, strips[at], k, first, first + n)
    }
  }

  var pages = [[u8(0); width]; n], numbers = [[u8(0); width]; n]
  for p in 0..n {
    if (first + p) * width < table.size { pages[p] = page_at(table, (first + p) * width) }
    numbers[p] = [u8(first + p); width]
  }

  prove every p in 0..n {
    every k in 0..width {
      pages[p][k] == item_of(table, (first + p) * width + k) and numbers[p][k] == first + p
    }
  }

  for at, strip in strips {
    var found = [u8(0); width]
    for p in 0..n {
      invariant every k in 0..width { found[k] == item_on_pages(table, strip, k, first, first + p) }

      page = pages[p]
      for k in 0..width {
        item = page[Int(strip.places[k] & 63)]
        found[k] = if strip.pages[k] == numbers[p][k] { item } else { found[k] }
      }
    }

    add(found, edit sums[at])
  }
}

inline fn page_at(table: [u8], start: Size) -> Bytes64 {
  claim every k in 0..width { result[k] == item_of(table, start + k) }

  items = table[start..][..width]
  var page = [u8(0); width]
  for k in 0..width { page[k] = items[k] }
  page
}

inline fn add(found: Bytes64, edit sums: Bytes64) {
  claim every k in 0..width { sums[k] <= (old sums)[k] + found[k] }

  var total = sums
  for k in 0..width { total[k] = total[k].saturating_add(found[k]) }
  sums = total
}

simd fn least_of(blocks: [Bytes64]) -> u8 {
  claim every block in blocks {
    every k in 0..width { block[k] >= result }
  }

  var least = [u8(255); width]
  for at, block in blocks {
    invariant every earlier in 0..at {
      every k in 0..width { least[k] <= blocks[earlier][k] }
    }

    for k in 0..width { least[k] = min(least[k], block[k]) }
  }

  least.min() else 0
}

// No entry's bound is above the first of these, or below the second.
pub fn Shortfalls.highest(self) -> Int { @top - @least }
pub fn Shortfalls.lowest(self) -> Int { @top - 255 }

// About how many entries have a bound of at least `low`.
pub simd fn Shortfalls.count_from(self, low: Int) -> Int {
  if low > @highest() { return 0 }

  most = u8(@top - max(low, @lowest()))
  var count = 0
  for block in @blocks {
    count += masks.bitmask_x64(k => block[k] <= most).count_ones()
  }

  count
}

// Adds the positions in the register of the entries whose bounds are from `low` to `high`.
pub simd fn Sieve.pick(self, shortfalls: Shortfalls, low: Int, high: Int, edit found: List<u32>) {
  require shortfalls.lowest() <= low <= high <= shortfalls.highest()
  proved require @fits(shortfalls)
  claim every index in old found { found.has(index) }
  claim every index in found { (old found).has(index) or index < @size() }
  claim every index: u32 {
    if index < @size() and low <= @ceiling(shortfalls, index) <= high { found.has(index) }
  }

  least = u8(shortfalls.top - high)
  spread = u8(high - low)
  for at, block in shortfalls.blocks {
    // This wraps on purpose, which takes a shortfall that's below `least` out of the band.
    mask = masks.bitmask_x64(k => block[k] -% least <= spread)
    add_members(mask, @order, at * width, edit found)
  }
}

// Adds the entries that a block's mask has bits for.
inline fn add_members(mask: u64, order: [u32], first: Size, edit found: List<u32>) {
  claim every index in old found { found.has(index) }
  claim every index in found { (old found).has(index) or order.has(index) }
  claim every position in first..order.size {
    if has_bit(mask, position - first) { found.has(order[position]) }
  }

  var left = mask
  while left != 0 {
    invariant every position in first..order.size {
      if has_bit(mask, position - first) {
        has_bit(left, position - first) or found.has(order[position])
      }
    }

    if order.get(first + masks.first_set_bit(left)) is some(index) { found.push(index) }
    left = masks.clear_first_set_bit(left)
  }
}
