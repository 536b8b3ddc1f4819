// Arithmetic for the inner loops, where a guard would be too slow. A caller has to prove that the
// result is in range. The program's other sums are guarded, unless a comment says why not.

pub inline fn plus(a: i16, b: i16) -> i16 {
  proved require -32_768 <= a + b <= 32_767
  claim result == a + b

  a +% b
}

pub inline fn minus(a: i16, b: i16) -> i16 {
  proved require -32_768 <= a - b <= 32_767
  claim result == a - b

  a -% b
}
