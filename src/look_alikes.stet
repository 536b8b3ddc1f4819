// Symbols that weather alike, such as an E that loses its foot and becomes an F.
import ./alphabet { Symbol, code }

const groups = "CGOQ0 DO EF EL FP BPR IJLT1 IY HN MN UV VW VY KR KX S5 B8 Z2 0689 358 56 17 14"

const by_code: List<u64> = List.filled_by(64, own => {
  var bits: u64 = 0
  for group in groups.words() {
    if not group.bytes.any(byte => code(byte) == own) { continue }
    for byte in group.bytes { bits |= u64(1) << code(byte) }
  }

  bits
})

// A bit for the code of each symbol that's in a group with this one.
pub fn of(symbol: Symbol) -> u64 { by_code[Int(code(symbol))] }

// Whether a symbol is the one that was seen, or could have weathered into it.
pub fn can_be_read_as(symbol: Symbol, seen: Symbol) -> Bool {
  seen == symbol or (of(seen) >> code(symbol)) & 1 == 1
}
