import ./samples

test "a name that's too long for the lanes is scored too" {
  rows = [400, 3, 401, 6000].map(size => ",{"E".repeat(size)},,1843,")
  register = samples.register_of([rows.join("\n")])
  stone = Profile.of(samples.marks(each("X", "EEE[...]", "EE[2]E")))
  expect scores(stone, register, Lexicon.of(register))
    == List.filled_by(4, at => align.score(stone, Wordings.of(register.entry(at))))
}
