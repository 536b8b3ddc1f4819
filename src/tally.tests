import ./samples { Carving, Person }
import ./wordings { Wordings }

test "the best alignment earns its score, and no other" (owner: Person, carving: Carving) {
  register = samples.register_with([owner])
  lexicon = Lexicon.of(register)
  stone = Profile.of(samples.stone_for(owner, carving))
  best = align.trace_best(stone, Wordings.of(register.entry(0)))
  for error in -1..=1 {
    alignment = Alignment { ..best, score: best.score + error }
    expect is_earned(alignment, stone, lexicon, lexicon.keys(register.rows[0])) == (error == 0)
  }
}

// Every symbol fits a gap of this stone equally well, so only the wording can be at fault.
fn is_accepted(steps: [Step], score: Int) -> Bool {
  register = samples.register_of(["A,O,,1843,", "B,E,,1843,"])
  lexicon = Lexicon.of(register)
  stone = Profile.of(samples.marks("? ?"))
  is_earned(Alignment { score, steps, starts: [] }, stone, lexicon, lexicon.keys(register.rows[0]))
}

test "the steps have to spell the entry's own wording, and cover the stone" {
  (given, surname) = (Step.paired(:given, 'A'), Step.paired(:surname, 'O'))
  expect is_accepted([given, :parting, surname], 0)
  expect not is_accepted([given, :parting, :paired(:surname, 'E')], 0)
  expect not is_accepted([surname, :parting, given], 0)
  expect not is_accepted([surname, :parting, surname], 12)
  expect is_accepted([surname, :aside, :aside], -12)
  expect not is_accepted([surname, :aside], -12)
  expect not is_accepted([:aside, :aside, :aside, surname], -12)
  expect not is_accepted([:dropped(:surname), :dropped(:surname), surname], -23)
}

test "given names aren't earned from a relative's" {
  register = samples.register_of(["John,Fox,,1843,"])
  lexicon = Lexicon.of(register)
  stone = Profile.of(samples.marks("SUN OF JOHN FOX"))
  best = align.trace_best(stone, Wordings.of(register.entry(0)))
  keys = lexicon.keys(register.rows[0])
  expect is_earned(best, stone, lexicon, keys)
  expect not is_earned(best, Profile.of(samples.marks("SON OF JOHN FOX")), lexicon, keys)
}
