// How shear and bending moment change under one even load. Only claims and proofs use this.
import ./diagram { Effect }
import ./ratio { Ratio, difference, half, negative, product, sum, whole }

// The load's intensity, and the two effects at one point under it.
pub spec data Curve { intensity: Ratio, shear: Ratio, moment: Ratio }

pub spec fn flat() -> Curve {
  Curve { intensity: whole(0), shear: whole(0), moment: whole(0) }
}

pub spec fn Curve.value(self, effect: Effect) -> Ratio {
  match effect {
    :shear => @shear
    :moment => @moment
  }
}

pub spec fn Curve.plus(self, other: Curve) -> Curve {
  Curve {
    intensity: sum(@intensity, other.intensity),
    shear: sum(@shear, other.shear),
    moment: sum(@moment, other.moment),
  }
}

// The area under a straight line that has these heights at its ends.
spec fn area(left: Ratio, right: Ratio, width: Ratio) -> Ratio {
  product(product(sum(left, right), width), half())
}

// The same curve, at a point further to the right.
pub spec fn Curve.moved(self, distance: Ratio) -> Curve {
  opaque

  shear = difference(@shear, product(@intensity, distance))
  Curve { intensity: @intensity, shear, moment: sum(@moment, area(@shear, shear, distance)) }
}

pub proof fn adds_in_any_order(a: Curve, b: Curve, c: Curve) {
  claim a.plus(b).plus(c) == a.plus(b.plus(c)) == a.plus(c).plus(b)

  ratio.adds_in_any_order(a.intensity, b.intensity, c.intensity)
  ratio.adds_in_any_order(a.shear, b.shear, c.shear)
  ratio.adds_in_any_order(a.moment, b.moment, c.moment)
}

pub proof fn stays_put(start: Curve) {
  claim start.moved(whole(0)) == start

  ratio.identities(start.intensity)
  ratio.identities(sum(start.shear, start.shear))
  ratio.identities(half())
}

// Two loads' curves can be added, and then moved as one.
pub proof fn superposes(a: Curve, b: Curve, distance: Ratio) {
  claim a.plus(b).moved(distance) == a.moved(distance).plus(b.moved(distance))

  spec (drop_a, drop_b) = (product(a.intensity, distance), product(b.intensity, distance))
  ratio.distributes(a.intensity, b.intensity, distance)
  ratio.negates(drop_a, drop_b)
  ratio.sums_regroup(a.shear, b.shear, negative(drop_a), negative(drop_b))

  spec (end_a, end_b) = (difference(a.shear, drop_a), difference(b.shear, drop_b))
  spec (sides_a, sides_b) = (sum(a.shear, end_a), sum(b.shear, end_b))
  ratio.sums_regroup(a.shear, b.shear, end_a, end_b)
  ratio.distributes(sides_a, sides_b, distance)
  ratio.distributes(product(sides_a, distance), product(sides_b, distance), half())
  ratio.sums_regroup(
    a.moment,
    b.moment,
    area(a.shear, end_a, distance),
    area(b.shear, end_b, distance),
  )
}

// The heights are on one straight line, which falls by `slope`.
proof fn areas_join(
  left: Ratio,
  middle: Ratio,
  right: Ratio,
  slope: Ratio,
  first: Ratio,
  second: Ratio,
) {
  require middle == difference(left, product(slope, first))
  require right == difference(middle, product(slope, second))
  claim sum(area(left, middle, first), area(middle, right, second))
    == area(left, right, sum(first, second))

  // With the outer heights in place of its own, the first part loses what the second gains.
  spec moved = product(product(slope, first), second)
  ratio.product_associates(slope, first, second)
  ratio.product_associates(slope, second, first)
  spec (part_one, part_two) =
    (product(sum(left, middle), first), product(sum(middle, right), second))
  prove product(sum(left, right), first) == difference(part_one, moved) by {
    ratio.sum_associates(left, middle, negative(product(slope, second)))
    ratio.distributes(sum(left, middle), negative(product(slope, second)), first)
    ratio.negates(product(slope, second), first)
  }

  prove product(sum(left, right), second) == sum(part_two, moved) by {
    ratio.sum_undoes_difference(left, product(slope, first))
    ratio.sum_associates(product(slope, first), middle, right)
    ratio.distributes(product(slope, first), sum(middle, right), second)
  }

  ratio.distributes_from_left(sum(left, right), first, second)
  ratio.sums_regroup(part_one, negative(moved), part_two, moved)
  ratio.commutes(moved, negative(moved))
  ratio.identities(moved)
  ratio.distributes(part_one, part_two, half())
}

pub proof fn moves_join(start: Curve, from: Ratio, stop: Ratio, to: Ratio) {
  spec first = difference(stop, from)
  spec second = difference(to, stop)
  claim start.moved(first).moved(second) == start.moved(difference(to, from))

  spec (drop_one, drop_two) = (product(start.intensity, first), product(start.intensity, second))
  ratio.differences_chain(from, stop, to)
  ratio.distributes_from_left(start.intensity, first, second)
  ratio.negates(drop_one, drop_two)
  ratio.sum_associates(start.shear, negative(drop_one), negative(drop_two))

  spec middle = difference(start.shear, drop_one)
  spec right = difference(middle, drop_two)
  areas_join(start.shear, middle, right, start.intensity, first, second)
  ratio.sum_associates(start.moment, area(start.shear, middle, first), area(middle, right, second))
}

// With no load, the shear is level, and the moment grows by force times distance.
pub proof fn when_unloaded(start: Curve, distance: Ratio) {
  require start.intensity == whole(0)
  claim start.moved(distance)
    == Curve { ..start, moment: sum(start.moment, product(start.shear, distance)) }

  ratio.identities(distance)
  ratio.identities(whole(0))
  ratio.distributes(start.shear, start.shear, distance)
  ratio.distributes(product(start.shear, distance), product(start.shear, distance), half())
  ratio.halves_add_up(product(start.shear, distance))
}

pub proof fn stays_flat(distance: Ratio) {
  claim flat().moved(distance) == flat()

  when_unloaded(flat(), distance)
  ratio.identities(distance)
}

// An even load acts as its whole weight would at its middle.
pub proof fn under_a_load(intensity: Ratio, from: Ratio, to: Ratio) {
  spec shear = negative(product(intensity, difference(to, from)))
  spec moment = product(shear, difference(to, product(sum(from, to), half())))
  claim Curve { ..flat(), intensity }.moved(difference(to, from))
    == Curve { intensity, shear, moment }

  ratio.middle_is_halfway(from, to)
  ratio.product_associates(shear, difference(to, from), half())
}

// It still does at `at`, once an opposite load has ended it at `to`.
pub proof fn past_a_load(intensity: Ratio, from: Ratio, to: Ratio, at: Ratio) {
  spec start = Curve { ..flat(), intensity }
  spec end = Curve { ..flat(), intensity: negative(intensity) }
  spec shear = negative(product(intensity, difference(to, from)))
  spec middle = product(sum(from, to), half())
  claim start.moved(difference(at, from)).plus(end.moved(difference(at, to)))
    == Curve { intensity: whole(0), shear, moment: product(shear, difference(at, middle)) }

  spec loaded = start.moved(difference(to, from))
  under_a_load(intensity, from, to)
  moves_join(start, from, to, at)
  superposes(loaded, end, difference(at, to))
  ratio.identities(intensity)
  when_unloaded(loaded.plus(end), difference(at, to))
  ratio.distributes_from_left(shear, difference(to, middle), difference(at, to))
  ratio.differences_chain(middle, to, at)
}

pub spec fn differ_in_sign(a: Ratio, b: Ratio) -> Bool { a.top < 0 < b.top or b.top < 0 < a.top }

// If the load uses up the shear in `reach`, that's the one place where it can change sign.
pub proof fn turns_once(start: Curve, from: Ratio, reach: Ratio, to: Ratio) {
  require product(reach, start.intensity) == start.shear, ratio.less(from, to)

  spec turn = sum(from, reach)
  claim start.moved(difference(turn, from)).shear == whole(0)
  claim if differ_in_sign(start.shear, start.moved(difference(to, from)).shear) {
    ratio.less(from, turn) and ratio.less(turn, to)
  }

  ratio.sum_undoes_difference(reach, from)
  ratio.identities(start.shear)
  moves_join(start, from, turn, to)
  prove start.moved(difference(to, from)).shear
    == negative(product(start.intensity, difference(to, turn)))
  ratio.sign_of_sum(from, reach)
  ratio.sign_of_difference(to, turn)
  ratio.sign_of_product(reach, start.intensity)
  ratio.sign_of_product(start.intensity, difference(to, turn))
  ratio.orders(from, turn, to)
}

// The three values are level, rising or falling.
pub spec fn go_one_way(a: Ratio, b: Ratio, c: Ratio) -> Bool {
  a == b == c or (ratio.less(a, b) and ratio.less(b, c)) or (ratio.less(b, a) and ratio.less(c, b))
}

// The load says which way the shear goes, and the shear says which way the moment goes.
proof fn slopes(start: Curve, distance: Ratio) {
  require distance.top > 0

  spec end = start.moved(distance)
  claim end.intensity == start.intensity
  claim ratio.less(end.shear, start.shear) == (start.intensity.top > 0)
  claim ratio.less(start.shear, end.shear) == (start.intensity.top < 0)
  claim if not differ_in_sign(start.shear, end.shear) {
    ratio.less(start.moment, end.moment) == (start.shear.top > 0 or end.shear.top > 0)
      and ratio.less(end.moment, start.moment) == (start.shear.top < 0 or end.shear.top < 0)
  }

  spec sides = sum(start.shear, end.shear)
  ratio.sign_of_product(start.intensity, distance)
  ratio.sign_of_difference(start.shear, product(start.intensity, distance))
  ratio.sign_of_sum(start.shear, end.shear)
  ratio.signs_are_in_order(start.shear, sides)
  ratio.sign_of_product(sides, distance)
  ratio.sign_of_product(product(sides, distance), half())
}

// While the shear keeps its sign, neither effect turns back.
pub proof fn never_turns(start: Curve, from: Ratio, at: Ratio, to: Ratio) {
  spec middle = start.moved(difference(at, from))
  spec end = start.moved(difference(to, from))

  require ratio.less(from, at), ratio.less(at, to), not differ_in_sign(start.shear, end.shear)

  claim go_one_way(start.shear, middle.shear, end.shear)
  claim go_one_way(start.moment, middle.moment, end.moment)

  moves_join(start, from, at, to)
  ratio.sign_of_difference(at, from)
  ratio.sign_of_difference(to, at)
  slopes(start, difference(at, from))
  slopes(middle, difference(to, at))
  ratio.signs_are_in_order(start.shear, middle.shear)
  ratio.signs_are_in_order(middle.shear, end.shear)
}
