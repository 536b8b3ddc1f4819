import ./samples

test "a surname is added however it's written, and keeps its first giver" {
  names = ["McKay", "Mackay", "MCKAY", "Kay", "McKaye", "Makay", "Zoë", "Zoe"]
  register = samples.register_of([names.map(name => "A,{name},,1843,").join("\n")])
  var family = FamilySurnames {}
  family.add(register, each(0, 1), 1)
  family.add(register, 7, 2)
  family.add(register, 2, 3)
  expect family.givers == Map.of_pairs([(u32(0), 1), (1, 1), (2, 1), (6, 2), (7, 2)])
}
