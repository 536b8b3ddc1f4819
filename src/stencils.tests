import ./samples

// The relay only checks the names.
test "the longest dates and ages fit the lanes" {
  register = samples.register_of([",A,1000-09-22,9888-09-22,"])
  stencils = Stencils.of(Lexicon.of(register))
  for role in Role.all[1..] { expect stencils.for_slot(role).fits.all(fits => fits) }
}
