// Arithmetic for the inner loops, where a guard would be too slow. A caller has to prove that the
// result is in range.

pub inline fn plus(a: i16, b: i16) -> i16 {
  proved require -32_768 <= a + b <= 32_767
  claim result == a + b

  a +% b
}

pub inline fn minus(a: i16, b: i16) -> i16 {
  proved require -32_768 <= a - b <= 32_767
  claim result == a - b

  a -% b
}

// These two may be held at -128, which leaves a bound, but never at 127, which wouldn't.
pub inline fn floored_plus(a: i8, b: i8) -> i8 {
  proved require a + b <= 127
  claim result == max(a + b, -128)

  a.saturating_add(b)
}

pub inline fn floored_minus(a: i8, b: i8) -> i8 {
  proved require a - b <= 127
  claim result == max(a - b, -128)

  a.saturating_sub(b)
}
