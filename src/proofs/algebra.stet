// Rules of algebra that follow from the basic laws.
part of ratio

pub proof fn adds_in_any_order(a: Ratio, b: Ratio, c: Ratio) {
  claim sum(sum(a, b), c) == sum(a, sum(b, c)) == sum(sum(a, c), b)

  sum_associates(a, c, b)
}

pub proof fn sums_regroup(a: Ratio, b: Ratio, c: Ratio, d: Ratio) {
  claim sum(sum(a, b), sum(c, d)) == sum(sum(a, c), sum(b, d))

  sum_associates(b, c, d)
  sum_associates(c, b, d)
}

pub proof fn negates(a: Ratio, b: Ratio) {
  claim negative(sum(a, b)) == sum(negative(a), negative(b))
  claim negative(product(a, b)) == product(negative(a), b)

  distributes_from_left(whole(-1), a, b)
  product_associates(whole(-1), a, b)
}

pub proof fn differences_chain(a: Ratio, b: Ratio, c: Ratio) {
  claim sum(difference(b, a), difference(c, b)) == difference(c, a)

  commutes(difference(b, a), difference(c, b))
  sum_associates(difference(c, b), b, negative(a))
  sum_undoes_difference(c, b)
}

pub proof fn halves_add_up(a: Ratio) {
  claim sum(product(a, half()), product(a, half())) == a

  distributes_from_left(a, half(), half())
  is_unique(sum(half(), half()), whole(1), 4, 4)
}

pub proof fn shift_keeps_difference(a: Ratio, b: Ratio, shift: Ratio) {
  claim difference(sum(a, shift), sum(b, shift)) == difference(a, b)

  negates(b, shift)
  sums_regroup(a, shift, negative(b), negative(shift))
  identities(shift)
}

pub proof fn shift_keeps_lengths(shift: Ratio) {
  claim every at: Ratio {
    every length: Ratio { sum(sum(at, shift), length) == sum(sum(at, length), shift) }
  } by {
    adds_in_any_order(at, shift, length)
  }
}

pub proof fn middle_is_halfway(a: Ratio, b: Ratio) {
  claim difference(b, product(sum(a, b), half())) == product(difference(b, a), half())

  shift_keeps_difference(b, a, b)
  distributes(sum(b, b), negative(sum(a, b)), half())
  negates(sum(a, b), half())
  distributes(b, b, half())
  halves_add_up(b)
}
