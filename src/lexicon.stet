// Every phrase of a register's wordings, kept once. Entries share most of their phrases, so an
// entry needs only a few keys, each of which picks its choices for one or more slots.
import time { Day, Month }
import ./alphabet { Symbol }
import ./pieces { Collector, Lead, Node, Pieces, Sum, padding }
import ./register { PackedDate, Register, Row }
import ./wordings { PhraseSet, Role }

// No wording here has more symbols than this, so that its scores fit the lanes. A name that has a
// longer phrase is left out, and its entries are `oversized`. The other slots add under 200.
pub const longest_wording = 1000
const longest_phrase = (longest_wording - 200) / 2

// The parts of an entry that decide its phrases. Every entry has the same key for `stock`.
pub type Field = given | surname | birth_day | birth_year | death_day | death_year | age | stock

pub type Keys = [u32; 8]

pub table field_of(role: Role) -> Field {
  :given      => :given
  :surname    => :surname
  :birth_numbers or :birth_day or :birth_month or :birth_day_after => :birth_day
  :birth_year => :birth_year
  :death_numbers or :death_day or :death_month or :death_day_after => :death_day
  :death_year => :death_year
  :age        => :age
  :opening or :born or :died or :aged or :years => :stock
}

// A phrase's symbols start at `4 * first_quad`, and their codes at `first_quad`. Phrase 0 is empty.
pub data Spelling { first_quad: u32, size: u32, head: Node, tail: Node }

pub data Span { first: u32, end: u32 }

pub type Lexicon {
  pub readonly symbols: List<Symbol> = [' '; 4],
  pub readonly quads: List<u32> = [0x0101_0101 * u32(padding)],  // Four codes, lowest byte first.
  pub readonly phrases: List<Spelling> = [Spelling { first_quad: 0, size: 0, head: 0, tail: 0 }],
  pub readonly choices: List<Span> = [],  // The phrases that one key offers for one slot.
  pub readonly choices_by_role: [Span; 18] = [Span { first: 0, end: 0 }; 18],
  pub readonly pieces: Pieces = Pieces {},
  pub readonly phrase_sets: List<Sum> = [],  // A choice, with the best head and tail of one set.
  collector: Collector = Collector.new(),
  pub readonly days: Numbering = Numbering.new(),
  birth_years: Numbering = Numbering.new(),
  pub readonly death_years: Numbering = Numbering.new(),
  ages: Numbering = Numbering.new(),
}

// Gives keys from 0 to the values that come up, so that tables by key have no holes.
pub type Numbering { keys: List<u16>, pub readonly values: List<Size> }
  claim @values.size <= unnumbered
  claim every value, key in @keys { key == unnumbered or @values.get(key) == value }

const unnumbered: u16 = 0xffff

fn Numbering.new() -> Numbering { Numbering { keys: [], values: [] } }

// Returns whether the value is new.
fn Numbering.add(edit self, value: Size) -> Bool {
  require @values.size < unnumbered

  if value >= @keys.size { @keys.grow_to(value + 1, unnumbered) }
  if @keys[value] != unnumbered { return false }
  @keys[value] = u16(@values.size)
  @values.push(value)
  true
}

// Rows that have the same one of these values have the same phrases for its field.
fn day_value(date: PackedDate) -> Size { 32 * Int(date.month) + date.day }

pub fn month_and_day(value: Size) -> (Int?, Int?) { (Month.of(value / 32), Day.of(value % 32)) }

fn birth_year_value(row: Row) -> Size {
  if row.born.year != 0 { return 2 * Int(row.born.year) }
  if row.age is some(age) { 2 * (Int(row.died.year) - age) + 1 } else { 0 }
}

fn age_value(row: Row) -> Size {
  if row.age is some(age) { return 2 * Int(age) + 1 }
  if row.born.year != 0 { 2 * (Int(row.died.year) - row.born.year) } else { 0 }
}

// What `key` returns, for any row.
pub spec fn Lexicon.key_of(self, row: Row, field: Field) -> Int {
  match field {
    :given => row.given
    :surname => row.surname
    :birth_day => @days.key_of(day_value(row.born))
    :birth_year => @birth_years.key_of(birth_year_value(row))
    :death_day => @days.key_of(day_value(row.died))
    :death_year => @death_years.key_of(row.died.year)
    :age => @ages.key_of(age_value(row))
    :stock => 0
  }
}

// The keys for the fields before `stock`.
pub spec fn Lexicon.keys_of(self, row: Row) -> [Int] {
  range_list(0, Int(Field.stock)).map(field => @key_of(row, Field.all[field]))
}

spec fn Numbering.key_of(self, value: Int) -> Int { @keys.get(value) else unnumbered }

pub inline fn Lexicon.key(self, row: Row, field: Field) -> u32 {
  claim result == @key_of(row, field)

  match field {
    :given => row.given
    :surname => row.surname
    :birth_day => @days.keys[day_value(row.born)]
    :birth_year => @birth_years.keys[birth_year_value(row)]
    :death_day => @days.keys[day_value(row.died)]
    :death_year => @death_years.keys[row.died.year]
    :age => @ages.keys[age_value(row)]
    :stock => 0
  }
}

pub inline fn Lexicon.keys(self, row: Row) -> Keys {
  [
    @key(row, :given),
    @key(row, :surname),
    @key(row, :birth_day),
    @key(row, :birth_year),
    @key(row, :death_day),
    @key(row, :death_year),
    @key(row, :age),
    @key(row, :stock),
  ]
}

pub fn Lexicon.key_count(self, field: Field) -> Size {
  role = Role.all.first_where(role => field_of(role) == field) else panic("each field has a slot")
  @choices_by_role[Int(role)].end - @choices_by_role[Int(role)].first
}

pub fn Lexicon.choice(self, keys: Keys, role: Role) -> Size {
  Int(@choices_by_role[Int(role)].first) + keys[Int(field_of(role))]
}

pub fn Lexicon.has_phrases(self, keys: Keys, role: Role) -> Bool {
  phrases = @choices[@choice(keys, role)]
  phrases.first != phrases.end
}

pub fn Lexicon.symbols_of(self, phrase: u32) -> [Symbol] {
  spelling = @phrases[phrase]
  @symbols[4 * Int(spelling.first_quad)..][..spelling.size]
}

// Every entry has a surname, and only a given name may be missing.
pub fn Lexicon.is_oversized(self, register: Register, row: Row) -> Bool {
  @is_left_out(:surname, row.surname)
    or (@is_left_out(:given, row.given) and not register.given_names[row.given].symbols.is_empty())
}

fn Lexicon.is_left_out(self, role: Role, key: u32) -> Bool {
  phrases = @choices[@choices_by_role[Int(role)].first + key]
  phrases.first == phrases.end
}

pub fn Lexicon.of(register: Register) -> Lexicon {
  var lexicon = Lexicon {}, days = List<PackedDate>()
  var births = List<Row>(), deaths = List<Row>(), ages = List<Row>()
  for row in register.rows {
    if lexicon.days.add(day_value(row.born)) { days.push(row.born) }
    if lexicon.days.add(day_value(row.died)) { days.push(row.died) }
    if lexicon.birth_years.add(birth_year_value(row)) { births.push(row) }
    if lexicon.death_years.add(row.died.year) { deaths.push(row) }
    if lexicon.ages.add(age_value(row)) { ages.push(row) }
  }

  for role in Role.all {
    if role.is_stock() { lexicon.add_choices([role], [role], wordings.stock_forms) }
  }

  lexicon.add_choices([:given], register.given_names, name => wordings.given_forms(name.symbols))
  lexicon.add_choices([:surname], register.surnames, name => wordings.surname_forms(name.symbols))
  lexicon.add_choices([:birth_numbers, :death_numbers], days, day => {
    wordings.number_forms(day.unpacked())
  })

  lexicon.add_choices([:birth_day, :birth_day_after, :death_day, :death_day_after], days, day => {
    wordings.day_forms(day.unpacked())
  })

  lexicon.add_choices([:birth_month, :death_month], days, day => {
    wordings.month_forms(day.unpacked())
  })

  lexicon.add_choices([:birth_year], births, row => wordings.birth_year_forms(row.life()))
  lexicon.add_choices([:death_year], deaths, row => wordings.year_forms(row.life().died))
  lexicon.add_choices([:age], ages, row => wordings.age_forms(row.life()))
  lexicon.finish()
  lexicon
}

fn Lexicon.finish(edit self) { @pieces = replace(edit @collector, Collector.new()).finish() }

// Adds a choice for each key of a field, which all of these slots use.
fn Lexicon.add_choices<T>(edit self, roles: [Role], keys: [T], forms_of: fn(T) -> List<PhraseSet>) {
  first = u32(@choices.size)
  lead: Lead = if roles == [:given] { :opening } else { :slot }
  for key in keys { @add_choice(lead, forms_of(key)) }
  for role in roles {
    @choices_by_role[Int(role)] = Span { first, end: u32(@choices.size) }
  }
}

fn Lexicon.add_choice(edit self, lead: Lead, sets: [PhraseSet]) {
  first = u32(@phrases.size)
  if sets.all(set => longest(set.heads) + longest(set.tails) <= longest_phrase) {
    for set in sets {
      if not set.heads.is_empty() { @add_phrase_set(lead, set) }
    }
  }

  @choices.push(Span { first, end: u32(@phrases.size) })
}

fn longest(texts: [Text]) -> Size { texts.max_by(text => text.size)?.size else 0 }

fn Lexicon.add_phrase_set(edit self, lead: Lead, set: PhraseSet) {
  heads = set.heads.map(head => @collector.node(lead, head))
  tails = set.tails.map(tail => @collector.node(:piece, tail))
  for head_at, head in set.heads {
    for tail_at, tail in set.tails {
      @phrases.push(Spelling {
        first_quad: u32(@quads.size),
        size: u32(head.size + tail.size),
        head: heads[head_at],
        tail: tails[tail_at],
      })

      @add_symbols(head, tail)
    }
  }

  first = @collector.best_of(heads)
  @phrase_sets.push(Sum { to: u32(@choices.size), first, second: @collector.best_of(tails) })
}

fn Lexicon.add_symbols(edit self, head: Str, tail: Str) {
  first = @symbols.size
  for byte in head.bytes { @symbols.push(byte) }
  for byte in tail.bytes { @symbols.push(byte) }
  end = @symbols.size
  for at in first..end by 4 {
    var quad: u32 = 0
    for k in 0..4 {
      quad |= u32(if at + k < end { alphabet.code(@symbols[at + k]) } else { padding }) << (8 * k)
    }

    @quads.push(quad)
  }

  @symbols.grow_to(4 * @quads.size, ' ')
}
