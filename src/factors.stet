// Greatest common divisors. The library has one for big numbers too, but it isn't proved.
import big { Integer, Nat }

// Euclid's definition. The lemma `is_greatest` shows that it deserves its name.
pub spec fn gcd(a: Int, b: Int) -> Int {
  opaque

  decreases max(b, -b)
  claim result >= 0, (result == 0) == (a == 0 and b == 0)

  if b == 0 { max(a, -a) } else { gcd(b, a % b) }
}

pub spec fn divides(factor: Int, n: Int) -> Bool {
  if factor == 0 { n == 0 } else { n % factor == 0 }
}

pub spec fn cofactor(factor: Int, n: Int) -> Int {
  opaque

  claim divides(factor, n) == (result * factor == n)

  if factor == 0 { 0 } else { n / factor }
}

// Bézout's identity: the gcd is a sum of multiples of the two numbers.
pub spec fn bezout(a: Int, b: Int) -> (Int, Int) {
  opaque

  decreases max(b, -b)
  claim result.0 * a + result.1 * b == gcd(a, b)

  if b == 0 {
    return (if a < 0 { -1 } else { 1 }, 0)
  }

  (x, y) = bezout(b, a % b)
  (y, x - a / b * y)
}

proof fn divides_multiple(factor: Int, times: Int, n: Int) {
  require n == times * factor
  claim divides(factor, n)
}

proof fn divides_sum(factor: Int, x: Int, a: Int, y: Int, b: Int) {
  require divides(factor, a), divides(factor, b)
  claim divides(factor, x * a + y * b)
}

pub proof fn is_common(a: Int, b: Int) {
  decreases max(b, -b)
  claim divides(gcd(a, b), a), divides(gcd(a, b), b)

  if b != 0 { is_common(b, a % b) }
}

pub proof fn is_greatest(factor: Int, a: Int, b: Int) {
  require divides(factor, a), divides(factor, b)
  claim divides(factor, gcd(a, b))

  divides_sum(factor, bezout(a, b).0, a, bezout(a, b).1, b)
}

// Dividing by the gcd leaves no common factor.
pub proof fn leaves_none(a: Int, b: Int, rest_of_a: Int, rest_of_b: Int) {
  require b != 0, rest_of_a * gcd(a, b) == a, rest_of_b * gcd(a, b) == b
  claim gcd(rest_of_a, rest_of_b) == 1

  spec (x, y) = bezout(a, b)
  prove (x * rest_of_a + y * rest_of_b) * gcd(a, b) == gcd(a, b)
  prove x * rest_of_a + y * rest_of_b == 1
  is_common(rest_of_a, rest_of_b)
  divides_sum(gcd(rest_of_a, rest_of_b), x, rest_of_a, y, rest_of_b)
}

// If a/b and c/d are the same number, and both are in lowest terms, they're written the same.
pub proof fn lowest_terms_are_unique(a: Int, b: Int, c: Int, d: Int) {
  require b > 0, d > 0, gcd(a, b) == 1, gcd(c, d) == 1, a * d == c * b
  claim a == c, b == d

  divides_multiple(b, bezout(a, b).0 * c + bezout(a, b).1 * d, d)
  divides_multiple(d, bezout(c, d).0 * a + bezout(c, d).1 * b, b)
}

// Euclid's method, with Lehmer's shortcut for long numbers.
pub fn greatest_common(a: Nat, b: Nat) -> Nat {
  claim result.value() == gcd(a.value(), b.value())

  if of_short(a, b) is some(common) { return common }
  var x = a, y = b
  while not y.is_zero() {
    invariant gcd(x.value(), y.value()) == gcd(a.value(), b.value())

    steps = guess_steps(x, y)
    (x, y) = if steps.q != 0 {
      steps.applied(x, y)
    } else {
      division = x.div_rem(y) else panic("the divisor isn't zero")
      (y, division.remainder)
    }

    if of_short(x, y) is some(common) { return common }
  }

  x
}

// Returns none unless both numbers fit in an Int.
fn of_short(a: Nat, b: Nat) -> Nat? {
  claim if result is some(common) { common.value() == gcd(a.value(), b.value()) }

  (x, y) = (try Int.of(try a.to_u64()), try Int.of(try b.to_u64()))
  common = x.gcd(y)
  proof {
    is_common(x, y)
    is_greatest(common, x, y)
  }

  Nat.from_u64(u64(common))
}

// Several of Euclid's steps in one, which turn (a, b) into (p a + q b, r a + s b).
type Steps { p: Int, q: Int, r: Int, s: Int }
  // They can be undone in whole numbers, so they keep the gcd however they were chosen.
  claim @p * @s - @q * @r == 1 or @p * @s - @q * @r == -1

const leading_bits = 60

// Takes as many steps as the numbers' leading bits decide, which may be none.
fn guess_steps(a: Nat, b: Nat) -> Steps {
  dropped = max(max(a.bit_length(), b.bit_length()) - leading_bits, 0)
  var x = bits_above(a, dropped), y = bits_above(b, dropped)
  var steps = Steps { p: 1, q: 0, r: 0, s: 1 }
  while y + steps.r > 0 and y + steps.s > 0 {
    times = (x + steps.p) / (y + steps.r)
    if times != (x + steps.q) / (y + steps.s) { break }
    (x, y) = (y, x - times * y)
    steps = Steps {
      p: steps.r,
      q: steps.s,
      r: steps.p - times * steps.r,
      s: steps.q - times * steps.s,
    }
  }

  steps
}

fn bits_above(n: Nat, dropped: Size) -> Int {
  Int(n.shr(dropped).to_u64() else panic("only the leading bits are left"))
}

fn Steps.applied(self, take a: Nat, take b: Nat) -> (Nat, Nat) {
  claim gcd(result.0.value(), result.1.value()) == gcd(a.value(), b.value())

  (x, y) = (a.to_integer(), b.to_integer())
  first = x.mul_int(@p).add(y.mul_int(@q))
  second = x.mul_int(@r).add(y.mul_int(@s))
  proof {
    steps_keep_gcd(self, x.value(), y.value(), first.value(), second.value())
    ignores_signs(first.value(), second.value())
  }

  (first.magnitude, second.magnitude)
}

proof fn gcd_divides_sums(p: Int, q: Int, r: Int, s: Int, a: Int, b: Int, c: Int, d: Int) {
  require c == p * a + q * b, d == r * a + s * b
  claim divides(gcd(a, b), gcd(c, d))

  is_common(a, b)
  is_greatest(gcd(a, b), c, d)
}

proof fn steps_keep_gcd(steps: Steps, a: Int, b: Int, c: Int, d: Int) {
  require c == steps.p * a + steps.q * b, d == steps.r * a + steps.s * b
  claim gcd(c, d) == gcd(a, b)

  spec (p, q, r, s) = (steps.p, steps.q, steps.r, steps.s)
  gcd_divides_sums(p, q, r, s, a, b, c, d)
  if p * s - q * r == 1 {
    gcd_divides_sums(s, -q, -r, p, c, d, a, b)
  } else {
    gcd_divides_sums(-s, q, r, -p, c, d, a, b)
  }
}

pub proof fn ignores_signs(a: Int, b: Int) {
  claim gcd(max(a, -a), max(b, -b)) == gcd(a, b)

  spec signs = Steps { p: if a < 0 { -1 } else { 1 }, q: 0, r: 0, s: if b < 0 { -1 } else { 1 } }
  steps_keep_gcd(signs, a, b, max(a, -a), max(b, -b))
}
