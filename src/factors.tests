// The answer is proved, so this is mainly to see that the method ends, and never overflows.
test "the gcd is the library's, for numbers of any length" (
  a: List<u64>,
  b: List<u64>,
  common: List<u64>,
) {
  factor = Nat.from_limbs(common).add(Nat.from_u64(1))
  (x, y) = (Nat.from_limbs(a).mul(factor), Nat.from_limbs(b).mul(factor))
  expect greatest_common(x, y) == x.gcd(y)
}

test "neighboring Fibonacci numbers, which take the most steps, have no common factor" {
  var a = Nat.zero(), b = Nat.from_u64(1)
  for _ in 0..400 {
    expect greatest_common(a, b) == Nat.from_u64(1)
    (a, b) = (b, a.add(b))
  }
}
