// The surnames that a stone's people have given it so far, which later people may leave out.
import ./alphabet { Symbol }
import ./register { Register }
import ./wordings { Role }

// What an entry that has one of them isn't charged for leaving it out.
pub const waived_cost = i16(Role.surname.unused)

// By a surname's position in the register, the number of the first person who gave it.
pub data FamilySurnames { givers: Map<u32, Int> = Map() }

pub const no_family = FamilySurnames {}

pub inline fn FamilySurnames.has(self, surname: u32) -> Bool {
  not @givers.is_empty() and @givers.has(surname)
}

// The register keeps a surname once for each way in which it's written, so this adds them all.
pub fn FamilySurnames.add(edit self, register: Register, surname: u32, person: Int) {
  if @has(surname) { return }

  symbols = register.surnames[surname].symbols[..]
  for at, other in register.surnames {
    if are_one(symbols, other.symbols) { @givers[u32(at)] = person }
  }
}

// MC and MAC count as one.
pub fn are_one(a: [Symbol], b: [Symbol]) -> Bool {
  if a.size == b.size { a == b } else { is_mac_for(a, b) or is_mac_for(b, a) }
}

fn is_mac_for(mac: [Symbol], mc: [Symbol]) -> Bool {
  mac is ['M', 'A', 'C', ..] and mc is ['M', 'C', ..] and mac[3..] == mc[2..]
}
