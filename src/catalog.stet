// A register that's ready to be searched, and the first pass over it for a stone.
import parallel
import ./bounds { Bounds }
import ./conflicts
import ./dates { ClearDate }
import ./lexicon { Field, Lexicon }
import ./register { Register }
import ./sieve { Shortfalls, Sieve, gain_of, gains_of }
import ./stencils { Stencils }
import ./stone_dates { StoneDates }

pub type Catalog {
  pub readonly register: Register,
  pub readonly lexicon: Lexicon,
  pub readonly stencils: Stencils,
  pub readonly sieve: Sieve,
  pub readonly oversized: Set<Size>,  // The entries that are left to align.stet.
}
  claim @sieve.size() == @register.rows.size
  claim every index, row in @register.rows { @sieve.keys(index) == @lexicon.keys_of(row) }

pub fn Catalog.of(take register: Register) -> Catalog {
  claim identical(result.register, old register)

  lexicon = Lexicon.of(register)
  (stencils, sieve) =
    parallel.both_complete(() => Stencils.of(lexicon), () => Sieve.of(register, lexicon))
  var oversized = Set<Size>()
  for index, row in register.rows {
    if lexicon.is_oversized(register, row) { oversized.add(index) }
  }

  Catalog { register, lexicon, stencils, sieve, oversized }
}

// The most that these bounds allow an entry to score.
pub spec fn Catalog.bound(self, bounds: Bounds, index: Int) -> Int {
  row = @register.rows.get(index) else return 0
  stock = bounds.by_key.get(Int(Field.stock)) else return 0
  bounds.common
    + gain_of(stock, 0)
    + gains_of(bounds.by_key, @lexicon.keys_of(row), Int(Field.stock))
}

// A gain that puts an entry at the bottom of the sieve.
const ruled_out: i16 = -1000

// Most of the entries that these dates contradict can be told by their keys alone.
pub fn Catalog.sift(self, bounds: Bounds, stone_dates: StoneDates) -> Shortfalls {
  claim @sieve.fits(result)

  // An entry that the dates allow keeps its whole bound.
  claim every index in 0..@register.rows.size {
    if conflicts.allows(stone_dates, @register, index) {
      @sieve.ceiling(result, index) >= @bound(bounds, index)
    }
  }

  if stone_dates.is_empty() { return @sieve.shortfalls(bounds.common, bounds.by_key) }

  var by_key = copy bounds.by_key
  rule_out_years(@lexicon, stone_dates, edit by_key[Int(Field.death_year)])
  rule_out_days(@lexicon, stone_dates, edit by_key[Int(Field.death_day)])

  // An entry that has a key which was ruled out is contradicted, by the claims on `contradicts`.
  spec count = Int(Field.stock)
  prove every index, row in @register.rows {
    if conflicts.allows(stone_dates, @register, index) {
      gains_of(by_key, @lexicon.keys_of(row), count)
        == gains_of(bounds.by_key, @lexicon.keys_of(row), count)
    }
  }

  @sieve.shortfalls(bounds.common, by_key)
}

fn rule_out_years(lexicon: Lexicon, stone_dates: StoneDates, edit gains: [i16]) {
  claim every key in 0..gains.size {
    gains[key] == (old gains)[key]
      or (lexicon.death_years.values.get(key) is some(year)
        and stone_dates.always_have(date => conflicts.rules_out_year(date, year)))
  }

  for key, year in lexicon.death_years.values {
    if stone_dates.always_have(date => conflicts.rules_out_year(date, year)) {
      gains[key] = ruled_out
    }
  }
}

fn rule_out_days(lexicon: Lexicon, stone_dates: StoneDates, edit gains: [i16]) {
  claim every key in 0..gains.size {
    gains[key] == (old gains)[key]
      or (lexicon.days.values.get(key) is some(value)
        and stone_dates.always_have(date => rules_out_day(date, value)))
  }

  for key, value in lexicon.days.values {
    if stone_dates.always_have(date => rules_out_day(date, value)) { gains[key] = ruled_out }
  }
}

fn rules_out_day(date: ClearDate, value: Size) -> Bool {
  (month, day) = lexicon.month_and_day(value)
  conflicts.rules_out_day(date, month, day)
}
