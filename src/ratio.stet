// Schoolbook fractions, which give claims their meaning. They never run.
//
// Proofs rely on the laws at the end, since multiplying out the tops and bottoms of a whole formula
// is too much for the prover.
import ./factors { gcd }

part proofs/algebra, proofs/signs

// It's in lowest terms, so `==` compares values.
pub spec type Ratio { pub readonly top: Int, pub readonly bottom: Int }
  claim @bottom > 0, gcd(@top, @bottom) == 1

// It's the number top/bottom, which needn't be in lowest terms.
pub spec fn Ratio.stands_for(self, top: Int, bottom: Int) -> Bool {
  bottom > 0 and @top * bottom == top * @bottom
}

pub spec fn of(top: Int, bottom: Int) -> Ratio {
  opaque

  require bottom > 0
  claim result.stands_for(top, bottom)
  claim if gcd(top, bottom) == 1 { result.top == top and result.bottom == bottom }

  common = gcd(top, bottom)
  factors.is_common(top, bottom)
  factors.leaves_none(top, bottom, factors.cofactor(common, top), factors.cofactor(common, bottom))
  Ratio { top: factors.cofactor(common, top), bottom: factors.cofactor(common, bottom) }
}

pub spec fn whole(n: Int) -> Ratio { Ratio { top: n, bottom: 1 } }

pub spec fn half() -> Ratio { Ratio { top: 1, bottom: 2 } }

pub spec fn sum(a: Ratio, b: Ratio) -> Ratio {
  opaque
  of(a.top * b.bottom + b.top * a.bottom, a.bottom * b.bottom)
}

pub spec fn product(a: Ratio, b: Ratio) -> Ratio {
  opaque
  of(a.top * b.top, a.bottom * b.bottom)
}

pub spec fn negative(a: Ratio) -> Ratio {
  opaque
  of(-a.top, a.bottom)
}

pub spec fn difference(a: Ratio, b: Ratio) -> Ratio { sum(a, negative(b)) }

pub spec fn less(a: Ratio, b: Ratio) -> Bool {
  opaque
  a.top * b.bottom < b.top * a.bottom
}

pub spec fn at_most(a: Ratio, b: Ratio) -> Bool { not less(b, a) }

pub spec fn is_within(a: Ratio, low: Ratio, high: Ratio) -> Bool {
  at_most(low, a) and at_most(a, high)
}

pub proof fn is_unique(a: Ratio, b: Ratio, top: Int, bottom: Int) {
  require a.stands_for(top, bottom), b.stands_for(top, bottom)
  claim a == b

  factors.lowest_terms_are_unique(a.top, a.bottom, b.top, b.bottom)
}

// Over a common bottom, ratios add and compare as their tops do.
proof fn over_common(a: Ratio, top_a: Int, b: Ratio, top_b: Int, bottom: Int) {
  require a.stands_for(top_a, bottom), b.stands_for(top_b, bottom)
  claim sum(a, b).stands_for(top_a + top_b, bottom)
  claim less(a, b) == (top_a < top_b)
}

proof fn product_of(a: Ratio, top_a: Int, bottom_a: Int, b: Ratio, top_b: Int, bottom_b: Int) {
  require a.stands_for(top_a, bottom_a), b.stands_for(top_b, bottom_b)
  claim product(a, b).stands_for(top_a * top_b, bottom_a * bottom_b)
}

// Three tops, and the bottom that they're all over.
spec fn in_common(a: Ratio, b: Ratio, c: Ratio) -> (Int, Int, Int, Int) {
  opaque

  claim a.stands_for(result.0, result.3),
    b.stands_for(result.1, result.3),
    c.stands_for(result.2, result.3)

  (
    a.top * b.bottom * c.bottom,
    b.top * a.bottom * c.bottom,
    c.top * a.bottom * b.bottom,
    a.bottom * b.bottom * c.bottom,
  )
}

pub proof fn commutes(a: Ratio, b: Ratio) {
  claim sum(a, b) == sum(b, a), product(a, b) == product(b, a)
}

pub proof fn identities(a: Ratio) {
  claim sum(a, whole(0)) == a, sum(whole(0), a) == a, difference(a, a) == whole(0)
  claim product(a, whole(0)) == whole(0), product(whole(0), a) == whole(0)
  claim product(a, whole(1)) == a, product(whole(-1), a) == negative(a)

  over_common(a, a.top, negative(a), -a.top, a.bottom)
}

pub proof fn zero_adds_nothing(a: Ratio, b: Ratio) {
  about sum(a, b)
  claim if a == whole(0) { sum(a, b) == b }, if b == whole(0) { sum(a, b) == a }
}

pub proof fn sum_associates(a: Ratio, b: Ratio, c: Ratio) {
  claim sum(sum(a, b), c) == sum(a, sum(b, c))

  spec (x, y, z, n) = in_common(a, b, c)
  over_common(a, x, b, y, n)
  over_common(b, y, c, z, n)
  over_common(sum(a, b), x + y, c, z, n)
  over_common(a, x, sum(b, c), y + z, n)
  is_unique(sum(sum(a, b), c), sum(a, sum(b, c)), x + y + z, n)
}

pub proof fn product_associates(a: Ratio, b: Ratio, c: Ratio) {
  claim product(product(a, b), c) == product(a, product(b, c))

  product_of(product(a, b), a.top * b.top, a.bottom * b.bottom, c, c.top, c.bottom)
  product_of(a, a.top, a.bottom, product(b, c), b.top * c.top, b.bottom * c.bottom)
  is_unique(
    product(product(a, b), c),
    product(a, product(b, c)),
    a.top * b.top * c.top,
    a.bottom * b.bottom * c.bottom,
  )
}

pub proof fn distributes(a: Ratio, b: Ratio, c: Ratio) {
  claim product(sum(a, b), c) == sum(product(a, c), product(b, c))

  spec (x, y, z, n) = in_common(a, b, c)
  over_common(a, x, b, y, n)
  product_of(sum(a, b), x + y, n, c, z, n)
  product_of(a, x, n, c, z, n)
  over_common(product(a, c), x * z, product(b, c), y * z, n * n)
  is_unique(product(sum(a, b), c), sum(product(a, c), product(b, c)), (x + y) * z, n * n)
}

pub proof fn product_undoes_quotient(a: Ratio, b: Ratio) {
  require b.top != 0

  spec sign = if b.top < 0 { -1 } else { 1 }
  spec top = sign * (a.top * b.bottom)
  spec bottom = sign * (a.bottom * b.top)
  claim product(of(top, bottom), b) == a

  product_of(of(top, bottom), top, bottom, b, b.top, b.bottom)
  is_unique(product(of(top, bottom), b), a, top * b.top, bottom * b.bottom)
}

pub proof fn order_is_total(a: Ratio, b: Ratio) {
  about less(a, b)

  claim (a == b) == (at_most(a, b) and at_most(b, a)), at_most(a, b) or at_most(b, a)

  if at_most(a, b) and at_most(b, a) { is_unique(a, b, b.top, b.bottom) }
}

pub proof fn order_is_transitive(a: Ratio, b: Ratio, c: Ratio) {
  about less(b, a), less(c, b), less(c, a)

  require at_most(a, b), at_most(b, c)

  claim at_most(a, c)
}

pub proof fn sum_undoes_difference(total: Ratio, taken: Ratio) {
  claim sum(taken, difference(total, taken)) == total, difference(sum(taken, total), taken) == total

  sum_associates(taken, negative(taken), total)
  identities(taken)
}

pub proof fn distributes_from_left(a: Ratio, b: Ratio, c: Ratio) {
  claim product(a, sum(b, c)) == sum(product(a, b), product(a, c))

  distributes(b, c, a)
}
