// How sums and products bear on order. A ratio has the sign of its top.
part of ratio

pub proof fn sign_of_product(a: Ratio, b: Ratio) {
  claim (product(a, b).top > 0) == ((a.top > 0 and b.top > 0) or (a.top < 0 and b.top < 0))
  claim (product(a, b).top == 0) == (a.top == 0 or b.top == 0)
}

pub proof fn sign_of_sum(a: Ratio, b: Ratio) {
  claim less(a, sum(a, b)) == (b.top > 0), less(sum(a, b), a) == (b.top < 0)

  spec (x, y, _, n) = in_common(a, b, b)
  over_common(a, x, b, y, n)
}

pub proof fn sign_of_difference(a: Ratio, b: Ratio) {
  claim less(b, a) == (difference(a, b).top > 0), less(a, b) == (difference(a, b).top < 0)
  claim less(difference(a, b), a) == (b.top > 0), less(a, difference(a, b)) == (b.top < 0)

  sum_undoes_difference(a, b)
  sign_of_sum(b, difference(a, b))
  sign_of_sum(a, negative(b))
}

pub proof fn signs_are_in_order(a: Ratio, b: Ratio) {
  claim if a.top <= 0 < b.top or a.top < 0 <= b.top { less(a, b) and at_most(a, b) }
  claim if b.top <= 0 < a.top or b.top < 0 <= a.top { less(b, a) and at_most(b, a) }
  claim if a.top == 0 == b.top { not less(a, b) and not less(b, a) }
}

// Order is transitive, whichever way round three ratios are.
pub proof fn orders(a: Ratio, b: Ratio, c: Ratio) {
  claim chains(a, b, c), chains(a, c, b), chains(b, a, c)
  claim chains(b, c, a), chains(c, a, b), chains(c, b, a)
}

pub spec fn chains(a: Ratio, b: Ratio, c: Ratio) -> Bool {
  less(b, a) or less(c, b) or at_most(a, c)
}

// A term can be moved to the other side of a comparison.
pub proof fn moves_across(a: Ratio, shift: Ratio, b: Ratio) {
  claim less(sum(a, shift), b) == less(a, difference(b, shift))
  claim less(b, sum(a, shift)) == less(difference(b, shift), a)

  sum_undoes_difference(b, shift)
  shift_keeps_difference(a, difference(b, shift), shift)
  sign_of_difference(sum(a, shift), b)
  sign_of_difference(a, difference(b, shift))
}

// A straight line keeps the order of two points if it rises, and reverses it if it falls.
pub proof fn scales_order(base: Ratio, slope: Ratio, a: Ratio, b: Ratio) {
  spec (first, second) = (sum(base, product(a, slope)), sum(base, product(b, slope)))
  claim if slope.top > 0 {
    less(first, second) == less(a, b) and less(second, first) == less(b, a)
  }

  claim if slope.top < 0 {
    less(first, second) == less(b, a) and less(second, first) == less(a, b)
  }

  sum_undoes_difference(b, a)
  distributes(a, difference(b, a), slope)
  sum_associates(base, product(a, slope), product(difference(b, a), slope))
  sign_of_sum(first, product(difference(b, a), slope))
  sign_of_product(difference(b, a), slope)
}
