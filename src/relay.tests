import ./align
import ./family_surnames { no_family }
import ./lanes { Aligner }
import ./lexicon { Lexicon }
import ./profile { Profile }
import ./register { Register }
import ./samples { Carving, Person }
import ./wordings { Wordings }

// Runs each entry many times, so that heats fill up at every leg. Returns each run's score, and the
// bound that it finished with. The floor is `margin` below the first entry's score.
fn runs(
  stone: Profile,
  register: Register,
  margin: Int,
  is_tightened: Bool = false,
  family_bits: u8 = 0,
) -> List<(Int, Int?)> {
  lexicon = Lexicon.of(register)
  stencils = Stencils.of(lexicon)
  var aligner = Aligner.new(), relay = Relay.new(), finished = List<Finisher>()
  family = samples.family_of(register, family_bits)
  var course = Course.of(stone, lexicon, family, edit aligner)
  if is_tightened { relay.tighten_days(edit course, stencils) }

  scores = List.filled_by(register.rows.size, at => {
    align.score(stone, Wordings.of(register.entry(at), family.has(register.rows[at].surname)))
  })

  entries = List.filled_by(2 * width + 9, at => at * at / 7 % scores.size)
  runners = List.filled_by(entries.size, at => {
    course.runner(u32(at), lexicon.keys(register.rows[entries[at]]))
  })

  race = Race { course, stencils, floor: scores[0] - margin }
  relay.add(race, runners, edit finished)
  relay.finish(race, edit finished)
  expect Set.of(finished.map(runner => runner.index)).size == finished.size
  List.filled_by(
    entries.size,
    at => (
      scores[entries[at]],
      finished.first_where(runner => runner.index == at).map(runner => Int(runner.bound)),
    ),
  )
}

type FewPeople = List<Person> where it.size <= 6

test "every entry that reaches the floor finishes, with a bound on its score" (
  owner: Person,
  others: FewPeople,
  carving: Carving,
  margin: u8,
  is_tightened: Bool,
  family_bits: u8,
) {
  stone = Profile.of(samples.stone_for(owner, carving))
  results = runs(stone, samples.register_with([owner] + others), margin, is_tightened, family_bits)
  for (score, bound) in results {
    if score >= results[0].0 - margin { expect bound is some(most) and most >= score }
  }
}

test "on an ordinary stone, the bounds are the scores, and the rest drop out" {
  stone = Profile.of(samples.marks("IN MEM[3] OF J[3] MAR[2] DIED [2] MAR[2] 184? AGED 6?"))
  register = samples.register_of([
    "John,Marsh,,1843-03-27,67",
    "Joan,March,1780-03-03,1848-03-03,",
    "Mary Ann,Marsh,,1843-03-27,67",
    "John,Marsh,1843-03-27,1905,62",
    "John,Fox,,1843-03-27,67",
  ])

  results = runs(stone, register, 12, family_bits: each(0, 1, 7))
  for (score, bound) in results {
    expect bound == if score >= results[0].0 - 12 { score } else { none }
  }
}

test "the highest leads fit in a byte" {
  name = "E".repeat(each(byte_lanes.most_symbols, byte_lanes.most_symbols + 1))
  stone = Profile.of(samples.marks("{name} {name}"))
  for (score, bound) in runs(stone, samples.register_of(["{name},{name},,1843,"]), 0) {
    expect bound is some(most) and most >= score
  }
}

test "a day is only counted once in a tightened bound" {
  stone = Profile.of(samples.marks("JOHN FOX DIED 27 MARCH"))
  register = samples.register_of(["John,Fox,,1843-03-27,"])
  lexicon = Lexicon.of(register)
  var aligner = Aligner.new(), relay = Relay.new()
  var course = Course.of(stone, lexicon, no_family, edit aligner)
  keys = lexicon.keys(register.rows[0])
  score = align.score(stone, Wordings.of(register.entry(0)))
  expect course.runner(0, keys).bound > score

  relay.tighten_days(edit course, Stencils.of(lexicon))
  expect course.runner(0, keys).bound == score
}
