// What's worked out once for a stone, for all of its entries.
import ./bounds { Bounds }
import ./byte_lanes { PricedSite }
import ./family_surnames { FamilySurnames }
import ./lanes { Aligner, Surface }
import ./lexicon { Field, Keys, Lexicon }
import ./profile { Profile }
import ./stock { Stock }

pub data Course {
  lexicon: read Lexicon,
  family: read FamilySurnames,
  surface: Surface,
  stock: Stock,
  priced_sites: List<PricedSite>,
  bounds: Bounds,
}

pub fn Course.of(
  stone: Profile,
  lexicon: Lexicon,
  family: FamilySurnames,
  edit aligner: Aligner,
) -> Course {
  surface = Surface.of(stone)
  stock = Stock.of(surface, lexicon, edit aligner)
  priced_sites = byte_lanes.priced_sites(surface, stock)
  var bounds = Bounds.of(priced_sites, stock, lexicon)
  bounds.allow_for(family)
  Course { lexicon, family, surface, stock, priced_sites, bounds }
}

// An entry, with the most that it can score.
pub data Runner { keys: Keys, index: u32, bound: i16 }

pub inline fn Course.runner(self, index: u32, keys: Keys) -> Runner {
  Runner { keys, index, bound: i16(@bounds.common + @bounds.of_entry(keys)) }
}

pub inline fn Course.has_family_surname(self, runner: Runner) -> Bool {
  @family.has(runner.keys[Int(Field.surname)])
}
