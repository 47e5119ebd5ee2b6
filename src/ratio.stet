// Schoolbook fractions, which give claims their meaning. They're never reduced, and never run.

pub spec data Ratio { top: Int, bottom: Int }

pub spec fn whole(n: Int) -> Ratio { Ratio { top: n, bottom: 1 } }

pub spec fn sum(a: Ratio, b: Ratio) -> Ratio {
  Ratio { top: a.top * b.bottom + b.top * a.bottom, bottom: a.bottom * b.bottom }
}

pub spec fn negative(a: Ratio) -> Ratio { Ratio { top: -a.top, bottom: a.bottom } }

pub spec fn difference(a: Ratio, b: Ratio) -> Ratio { sum(a, negative(b)) }

pub spec fn product(a: Ratio, b: Ratio) -> Ratio {
  Ratio { top: a.top * b.top, bottom: a.bottom * b.bottom }
}

// Both are numbers, and they're the same one. This rules out 0/0, which would equal anything.
pub spec fn equal(a: Ratio, b: Ratio) -> Bool {
  a.bottom > 0 and b.bottom > 0 and a.top * b.bottom == b.top * a.bottom
}

pub spec fn less(a: Ratio, b: Ratio) -> Bool { a.top * b.bottom < b.top * a.bottom }

pub proof fn equality_is_transitive(a: Ratio, b: Ratio, c: Ratio) {
  about equal(a, b), equal(b, c)

  require equal(a, b), equal(b, c)

  claim equal(a, c)
}

// If `total` is a + b, then it's also the sum of anything that equals them.
pub proof fn sum_of_equals(total: Ratio, a: Ratio, same_a: Ratio, b: Ratio, same_b: Ratio) {
  about equal(total, sum(a, b)), equal(a, same_a), equal(b, same_b)

  require equal(total, sum(a, b)), equal(a, same_a), equal(b, same_b)

  claim equal(total, sum(same_a, same_b))
}

pub proof fn product_of_equals(total: Ratio, a: Ratio, same_a: Ratio, b: Ratio, same_b: Ratio) {
  about equal(total, product(a, b)), equal(a, same_a), equal(b, same_b)

  require equal(total, product(a, b)), equal(a, same_a), equal(b, same_b)

  claim equal(total, product(same_a, same_b))
}

pub proof fn sum_undoes_difference(rest: Ratio, total: Ratio, taken: Ratio, same_taken: Ratio) {
  require equal(rest, difference(total, taken)), equal(taken, same_taken)
  claim equal(sum(same_taken, rest), total)

  sum_of_equals(total, taken, same_taken, rest, rest)
}

pub proof fn regroup(total: Ratio, share: Ratio, a: Ratio, b: Ratio) {
  require total.bottom > 0, share.bottom > 0, a.bottom > 0, b.bottom > 0
  claim equal(
    sum(product(difference(total, share), a), product(share, b)),
    sum(product(total, a), product(share, difference(b, a))),
  )

  // Both sides are `common`, with its top and bottom multiplied by one more factor.
  spec left = sum(product(difference(total, share), a), product(share, b))
  spec right = sum(product(total, a), product(share, difference(b, a)))
  spec common = Ratio {
    top: total.top * a.top * share.bottom * b.bottom
      + share.top * total.bottom * (b.top * a.bottom - a.top * b.bottom),
    bottom: total.bottom * share.bottom * a.bottom * b.bottom,
  }

  multiples_are_equal(common, left, share.bottom, right, a.bottom)
}

proof fn multiples_are_equal(common: Ratio, a: Ratio, m: Int, b: Ratio, n: Int) {
  require common.bottom > 0, m > 0, n > 0
  require a.top == common.top * m, a.bottom == common.bottom * m
  require b.top == common.top * n, b.bottom == common.bottom * n
  claim equal(a, b)
}
