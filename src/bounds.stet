// Works out the most that each entry could score on a stone, by aligning each piece of the lexicon
// with it once.
//
// A phrase's gain is the best that it does anywhere on the stone. An entry's phrases also have to
// stand in order, apart and without many detours, so it scores no more than the sum of their gains.
//
// That alone would count the OF of IN MEMORY OF again for 3RD OF MAY. So a phrase pays the prices
// of the cells that it covers (byte_lanes.stet), and every entry is given the sum of all the
// prices. No wording covers a cell twice, so it's still a bound.
import ./byte_lanes { Leads, PricedSite, are_after, leads_of, zero }
import ./family_surnames { FamilySurnames, waived_cost }
import ./lanes { unused_costs }
import ./lexicon { Field, Keys, Lexicon, Span, field_of }
import ./pieces { Lead, Panel, Sum }
import ./stock { Stock }
import ./wordings { Role }

// Lower than any phrase's gain, with room to add another.
const hopeless: i16 = -10_000

pub type Bounds {
  pub readonly by_key: List<List<i16>>,  // What each key of each field can add to the stock score.
  by_node: List<i16>,
  by_choice: List<i16>,

  // By field and key, how far `by_key` has been lowered from the sum of its slots' bounds.
  pub readonly overlaps: List<List<i16>> = Field.all.map(_ => List<i16>()),
  pub readonly common: Int,  // What every entry's bound starts from.
}

pub fn Bounds.of(sites: [PricedSite], stock: Stock, lexicon: Lexicon) -> Bounds {
  var by_node = List.filled(lexicon.pieces.node_count, hopeless)
  by_node[pieces.nothing] = 0
  align_pieces(sites, stock, lexicon.pieces.panels, edit by_node)
  for sum in lexicon.pieces.sums { by_node[sum.to] = max(by_node[sum.to], total(sum, by_node)) }

  var by_choice = List.filled(lexicon.choices.size, hopeless)
  for sum in lexicon.phrase_sets {
    by_choice[sum.to] = max(by_choice[sum.to], total(sum, by_node))
  }

  // The opening is part of the given name's gain.
  var by_key = Field.all.map(_ => List<i16>())
  for role in Role.all[1..] {
    choices = lexicon.choices_by_role[Int(role)]
    gains = by_choice[choices.first..choices.end]
    edit sums = by_key[Int(field_of(role))]
    sums.grow_to(gains.size, 0)
    add_slot_gains(gains, lanes.phrase_cost(role), edit sums[..gains.size])
  }

  Bounds { by_key, by_node, by_choice, common: stock.score() - unused_costs }
}

inline fn total(sum: Sum, by_node: [i16]) -> i16 { by_node[sum.first] + by_node[sum.second] }

simd fn add_slot_gains(gains: [i16], cost: i16, edit sums: [i16]) {
  require sums.size == gains.size

  for at, gain in gains { sums[at] += max(gain - cost, 0) }
}

// The most that an entry's slots after the opening can add to `common`.
pub fn Bounds.of_entry(self, keys: Keys) -> Int {
  var sum = 0
  for field in 0..keys.size { sum += @by_key[field][keys[field]] }
  sum
}

// A family surname earns back its slot's cost even if it's left out.
pub fn Bounds.allow_for(edit self, family: FamilySurnames) {
  edit gains = @by_key[Int(Field.surname)]
  for key, _ in family.givers { gains[key] = max(gains[key], waived_cost) }
}

pub fn Bounds.of_surname(self, keys: Keys) -> Int {
  @by_key[Int(Field.surname)][keys[Int(Field.surname)]]
}

// Lowers a field's bounds to these, which are for all of its slots together.
pub fn Bounds.tighten(edit self, field: Field, gains: [i16]) {
  edit sums = @by_key[Int(field)]
  @overlaps[Int(field)] = List.filled_by(sums.size, key => max(sums[key] - gains[key], 0))
  for key, overlap in @overlaps[Int(field)] { sums[key] -= overlap }
}

pub fn Bounds.is_tightened(self) -> Bool { @overlaps.any(overlaps => not overlaps.is_empty()) }

// The sum of an entry's bounds for each slot after the opening, which is no less than `of_entry`.
pub fn Bounds.of_slots(self, keys: Keys) -> Int {
  var sum = @of_entry(keys)
  for field, overlaps in @overlaps {
    if not overlaps.is_empty() { sum += overlaps[keys[field]] }
  }

  sum
}

// The best gain of each of these choices' phrases, before the slot's own cost.
pub fn Bounds.of_choices(self, choices: Span) -> [i16] { @by_choice[choices.first..choices.end] }

// The most that a slot can add, whether it's used or not.
pub fn Bounds.of_slot(self, choice: Size, role: Role) -> Int {
  max(@by_choice[choice] - lanes.phrase_cost(role), 0)
}

// The most that a slot can add with this phrase.
pub fn Bounds.of_phrase(self, phrase: lexicon.Spelling, role: Role) -> Int {
  Int(@by_node[phrase.head]) + @by_node[phrase.tail] - lanes.phrase_cost(role)
}

simd fn align_pieces(sites: [PricedSite], stock: Stock, panels: [Panel], edit by_node: [i16]) {
  var start = List.filled(sites.size, leads_of(0))
  var column = copy start, spare = copy start, lead: Lead? = none
  for panel in panels {
    if lead != panel.lead { fill_start(sites, stock, panel.lead, edit start) }
    lead = panel.lead

    var done: Size = 0
    while done + 4 < panel.codes.size {
      swap(edit column, edit spare)
      before = if done == 0 { start[..] } else { spare[..] }
      byte_lanes.go_on(sites, done, panel.codes[done..done + 4], before, edit column)
      done += 4
    }

    before = if done == 0 { start[..] } else { column[..] }
    gains = byte_lanes.end_anywhere(sites, done, panel.codes[done..], before)
    for lane, node in panel.nodes { by_node[node] = i16(gains[lane]) - zero }
  }
}

// Each piece pays for the edge at its end. One that goes on with a phrase gets that back.
inline fn fill_start(sites: [PricedSite], stock: Stock, lead: Lead, edit start: [Leads]) {
  proved require are_after(start, 0)
  claim are_after(start, 0)

  var best_so_far = 0
  for at, site in sites {
    opening: Int = stock.opening[at]
    best_so_far = max(best_so_far, opening)
    parted = if site.can_part { stock.opening[at - 1] } else { opening }
    score = match lead {
      :opening if site.is_about_relative => Int(hopeless)
      :opening =>
        max(max(opening, parted), best_so_far - Role.given.detour) - stock.earned[at] - site.edge
      :slot => -Int(site.edge)
      :piece => Int(site.edge)
    }

    start[at] = leads_of(score)
  }
}
