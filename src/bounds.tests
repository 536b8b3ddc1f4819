import ./align
import ./lanes { Aligner, Surface }
import ./profile { Profile }
import ./register { Register }
import ./samples { Carving, Person }
import ./wordings { Wordings }

fn entry_bounds(stone: Profile, register: Register) -> List<Int> {
  lexicon = Lexicon.of(register)
  surface = Surface.of(stone)
  var aligner = Aligner.new()
  stock = Stock.of(surface, lexicon, edit aligner)
  expect stock.score() == align.score(stone, Wordings.of_nobody()) + unused_costs

  bounds = Bounds.of(byte_lanes.priced_sites(surface, stock), stock, lexicon)
  register.rows.map(row => bounds.common + bounds.of_entry(lexicon.keys(row)))
}

type FewPeople = List<Person> where it.size <= 5

test "no entry scores more than its bound" (owner: Person, others: FewPeople, carving: Carving) {
  register = samples.register_with([owner] + others)
  stone = Profile.of(samples.stone_for(owner, carving))
  for index, bound in entry_bounds(stone, register) {
    expect bound >= align.score(stone, Wordings.of(register.entry(index)))
  }
}

test "a bound is the score itself if nothing on the stone can be taken for something else" {
  name = each("Fox", "Featherstonehaugh-Cholmondeley-Marjoribanks-Wriothesley")
  register = samples.register_of(["John,{name},,1843,"])
  stone = Profile.of(samples.marks("SACRED TO THE MEMORY OF JOHN {name} DIED 1843"))
  expect entry_bounds(stone, register) == [align.score(stone, Wordings.of(register.entry(0)))]
}

test "a relative's given name adds little to a bound" {
  register = samples.register_of(["Ann,Fox,,1843,", "Thomas,Fox,,1843,"])
  bounds = entry_bounds(Profile.of(samples.marks("ANN WIFE OF THOMAS FOX")), register)
  expect bounds[1] < bounds[0] - 12
}
