import ./bounds { Bounds }
import ./byte_lanes
import ./lanes { Aligner, Surface }
import ./profile { Profile }
import ./samples { Carving, Person }
import ./stock { Stock }

// Picks the entries a few bounds at a time, and compares them with a plain sum for each.
fn expect_plain_picks(stone: Profile, register: Register, step: Int) {
  lexicon = Lexicon.of(register)
  sieve = Sieve.of(register, lexicon)
  surface = Surface.of(stone)
  var aligner = Aligner.new()
  stock = Stock.of(surface, lexicon, edit aligner)
  bounds = Bounds.of(byte_lanes.priced_sites(surface, stock), stock, lexicon)
  shortfalls = sieve.shortfalls(bounds.common, bounds.by_key)
  plain = register.rows.map(row => {
    max(bounds.common + bounds.of_entry(lexicon.keys(row)), shortfalls.lowest())
  })

  expect plain.max() == shortfalls.highest()
  everyone = List.filled_by(plain.size, index => u32(index))
  for low in shortfalls.lowest()..=shortfalls.highest() by step {
    high = min(low + step - 1, shortfalls.highest())
    var found = List<u32>()
    sieve.pick(shortfalls, low, high, edit found)
    expect found.sorted() == everyone.filter(index => low <= plain[index] <= high)
  }
}

test "the sieve picks just the entries that have the bounds that it's asked for" (
  owner: Person,
  others: List<Person>,
  carving: Carving,
  step: u8,
) {
  stone = Profile.of(samples.stone_for(owner, carving))
  expect_plain_picks(stone, samples.register_with([owner] + others), 1 + Int(step))
}

test "keys may be on several pages, or on too many to try each" {
  size = each(width, 3 * width + 1, 5 * width, 9 * width, most_pages * width + 1)
  rows = List.filled_by(
    size,
    at => "{if at % 5 == 0 { "Jo" } else { "Ann {at % 150}" }},A{at},,{1700 + at % 200},",
  )
  register = samples.register_of([rows.join("\n")])
  expect_plain_picks(Profile.of(samples.marks("JO A1?0 18?0")), register, 16)

  sieve = Sieve.of(register, Lexicon.of(register))
  expect (sieve.columns[Int(Field.surname)] is :listed(_)) == (size > most_pages * width)
}

test "a bound that's far below the top is still picked, last" {
  name = "ABCDEFGHIJ".repeat(4)
  register = samples.register_of(["A,{name},,1843,", "B,Fox,,1900,"])
  expect_plain_picks(Profile.of(samples.marks("A {name} 1843")), register, 1)
}
