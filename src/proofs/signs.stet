// How sums and products bear on order. A ratio has the sign of its top.
part of ratio

pub proof fn sign_of_product(a: Ratio, b: Ratio) {
  claim (product(a, b).top > 0) == ((a.top > 0 and b.top > 0) or (a.top < 0 and b.top < 0))
  claim (product(a, b).top == 0) == (a.top == 0 or b.top == 0)
}

pub proof fn sign_of_sum(a: Ratio, b: Ratio) {
  claim less(a, sum(a, b)) == (b.top > 0), less(sum(a, b), a) == (b.top < 0)

  spec (x, y, _, n) = in_common(a, b, b)
  over_common(a, x, b, y, n)
}

pub proof fn sign_of_difference(a: Ratio, b: Ratio) {
  claim less(b, a) == (difference(a, b).top > 0), less(a, b) == (difference(a, b).top < 0)
  claim less(difference(a, b), a) == (b.top > 0), less(a, difference(a, b)) == (b.top < 0)

  sum_undoes_difference(a, b)
  sign_of_sum(b, difference(a, b))
  sign_of_sum(a, negative(b))
}

pub proof fn signs_are_in_order(a: Ratio, b: Ratio) {
  claim if a.top <= 0 < b.top or a.top < 0 <= b.top { less(a, b) and at_most(a, b) }
  claim if b.top <= 0 < a.top or b.top < 0 <= a.top { less(b, a) and at_most(b, a) }
  claim if a.top == 0 == b.top { not less(a, b) and not less(b, a) }
}

// Order is transitive, whichever way round three ratios are.
pub proof fn orders(a: Ratio, b: Ratio, c: Ratio) {
  claim chains(a, b, c), chains(a, c, b), chains(b, a, c)
  claim chains(b, c, a), chains(c, a, b), chains(c, b, a)
}

pub spec fn chains(a: Ratio, b: Ratio, c: Ratio) -> Bool {
  less(b, a) or less(c, b) or at_most(a, c)
}
