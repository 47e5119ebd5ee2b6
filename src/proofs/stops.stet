// Why a support's extremes are at the cabin's stops.
part of trip

proof fn reactions_are_needed(
  carried: Burden,
  supports: [Support],
  reactions: [Reaction],
  index: Int,
) {
  require statics.is_determinate(supports), statics.act_at_supports(reactions, supports)
  require 0 <= index < reactions.size
  require statics.total_lift(reactions) == carried.weight
  require statics.total_resistance(reactions) == carried.turning
  claim carried.needs(supports, index, :force, reactions[index].force.value())
  claim carried.needs(supports, index, :couple, reactions[index].couple.value())

  if reactions is [first, second] {
    spec (a, at_a) = (first.at.value(), first.force.value())
    spec (b, at_b) = (second.at.value(), second.force.value())
    prove carried.weight == ratio.sum(at_a, at_b) by { unfold statics.total_lift(reactions) 3 }
    prove carried.turning == ratio.sum(ratio.product(at_a, a), ratio.product(at_b, b)) by {
      unfold statics.total_resistance(reactions) 3
    }

    ratio.sum_undoes_difference(at_a, at_b)
    ratio.sum_undoes_difference(at_b, at_a)
    statics.law_of_the_lever(a, b, carried.weight, at_b)
    statics.law_of_the_lever(b, a, carried.weight, at_a)
  } else {
    ratio.identities(reactions[0].couple.value())
  }
}

spec fn comes_on(load: CabinLoad) -> Ratio { ratio.negative(load.ahead.value()) }

spec fn leaves(load: CabinLoad, fixed: Beam) -> Ratio {
  ratio.difference(fixed.length.value(), load.ahead.value())
}

spec fn has_stops(stops: [Fraction], fixed: Beam, cabin: [CabinLoad]) -> Bool {
  every load in cabin {
    (any stop in stops { stop.value() == comes_on(load) })
      and any stop in stops { stop.value() == leaves(load, fixed) }
  }
}

proof fn is_on_between_stops(load: CabinLoad, fixed: Beam, position: CabinPosition) {
  spec at = position.at.value()
  claim crossing.is_on(load, fixed, position) == match position.approach {
    :exactly => ratio.is_within(at, comes_on(load), leaves(load, fixed))
    :from_left => ratio.less(comes_on(load), at) and ratio.at_most(at, leaves(load, fixed))
    :from_right => ratio.at_most(comes_on(load), at) and ratio.less(at, leaves(load, fixed))
  }

  ratio.moves_across(at, load.ahead.value(), ratio.whole(0))
  ratio.moves_across(at, load.ahead.value(), fixed.length.value())
}

// Returns the index of the last stop before a position.
spec fn stop_before(stops: [Fraction], at: Ratio) -> Int? {
  claim if result is some(index) {
    0 <= index < stops.size and ratio.less(stops[index].value(), at)
  }

  claim every stop in stops {
    if ratio.less(stop.value(), at) {
      result is some(index)
        and 0 <= index < stops.size
        and ratio.at_most(stop.value(), stops[index].value())
    }
  }

  last = stops.last() else return none
  best = stop_before(stops[..stops.size - 1], at)
  if not ratio.less(last.value(), at) { return best }
  if best is some(index) and ratio.at_most(last.value(), stops[index].value()) {
    best
  } else {
    stops.size - 1
  }
}

// Returns the index of the first stop after a position.
spec fn stop_after(stops: [Fraction], at: Ratio) -> Int? {
  claim if result is some(index) {
    0 <= index < stops.size and ratio.less(at, stops[index].value())
  }

  claim every stop in stops {
    if ratio.less(at, stop.value()) {
      result is some(index)
        and 0 <= index < stops.size
        and ratio.at_most(stops[index].value(), stop.value())
    }
  }

  last = stops.last() else return none
  best = stop_after(stops[..stops.size - 1], at)
  if not ratio.less(at, last.value()) { return best }
  if best is some(index) and ratio.at_most(stops[index].value(), last.value()) {
    best
  } else {
    stops.size - 1
  }
}

proof fn weighs_nothing(fixed: Beam, cabin: [CabinLoad], position: CabinPosition) {
  require every load in cabin { not crossing.is_on(load, fixed, position) }
  decreases cabin.size
  claim crossing.burden(fixed, cabin, position) == crossing.burden(fixed, cabin, none)

  if cabin.size > 0 { weighs_nothing(fixed, cabin[..cabin.size - 1], position) }
}

spec fn weight_aboard(fixed: Beam, cabin: [CabinLoad], position: CabinPosition) -> Ratio {
  last = cabin.last() else return ratio.whole(0)
  rest = weight_aboard(fixed, cabin[..cabin.size - 1], position)
  if crossing.is_on(last, fixed, position) { ratio.sum(rest, last.force.value()) } else { rest }
}

spec fn have_same_loads(
  fixed: Beam,
  cabin: [CabinLoad],
  a: CabinPosition,
  b: CabinPosition,
) -> Bool {
  every load in cabin {
    crossing.is_on(load, fixed, a) == crossing.is_on(load, fixed, b)
  }
}

// While the same loads are on the beam, their turning effect changes at a steady rate.
proof fn slides(fixed: Beam, cabin: [CabinLoad], from: CabinPosition, to: CabinPosition) {
  require have_same_loads(fixed, cabin, from, to)
  decreases cabin.size

  spec distance = ratio.difference(to.at.value(), from.at.value())
  spec start = crossing.burden(fixed, cabin, from)
  claim crossing.burden(fixed, cabin, to) == Burden {
    weight: start.weight,
    turning: ratio.sum(start.turning, ratio.product(distance, weight_aboard(fixed, cabin, from))),
  }

  ratio.identities(distance)
  if cabin.last() is some(last) {
    spec rest = cabin[..cabin.size - 1]
    spec (force, place) = (last.force.value(), crossing.place_of(last, from))
    slides(fixed, rest, from, to)
    prove crossing.place_of(last, to) == ratio.sum(place, distance) by {
      ratio.sum_undoes_difference(to.at.value(), from.at.value())
      ratio.adds_in_any_order(from.at.value(), last.ahead.value(), distance)
    }

    ratio.distributes_from_left(force, place, distance)
    ratio.distributes_from_left(distance, weight_aboard(fixed, rest, from), force)
    ratio.commutes(force, distance)
    ratio.sums_regroup(
      crossing.burden(fixed, rest, from).turning,
      ratio.product(distance, weight_aboard(fixed, rest, from)),
      ratio.product(force, place),
      ratio.product(distance, force),
    )
  }
}

spec fn is_between(a: Ratio, b: Ratio, c: Ratio) -> Bool {
  ratio.is_within(b, a, c) or ratio.is_within(b, c, a)
}

// The weight is the same, and the turning effect is between the other two.
spec fn is_burden_between(a: Burden, b: Burden, c: Burden) -> Bool {
  a.weight == b.weight == c.weight and is_between(a.turning, b.turning, c.turning)
}

// The position is a stop, or has the cabin off the beam.
spec fn is_tried(position: CabinPosition?, stops: [Fraction]) -> Bool {
  there = position else return true
  stops.has(there.at)
}

// Returns the positions on either side that have been tried.
spec fn neighbors(stops: [Fraction], position: CabinPosition?) -> (CabinPosition?, CabinPosition?) {
  claim is_tried(result.0, stops), is_tried(result.1, stops)

  there = position else return (none, none)
  if stops.has(there.at) { return (position, position) }
  before = stop_before(stops, there.at.value()) else return (none, none)
  after = stop_after(stops, there.at.value()) else return (none, none)
  (
    CabinPosition { at: stops[before], approach: :from_right },
    CabinPosition { at: stops[after], approach: :from_left },
  )
}

proof fn Trip.is_between_neighbors(self, stops: [Fraction], position: CabinPosition?) {
  require has_stops(stops, @fixed, @cabin)

  spec (before, after) = (neighbors(stops, position).0, neighbors(stops, position).1)
  claim is_burden_between(@burden(before), @burden(position), @burden(after))

  if position is some(there) and not stops.has(there.at) {
    spec at = there.at.value()
    prove every stop in stops { stop.value() != at } by {
      fraction.equality_is_by_value(stop, there.at)
    }

    if before is some(from) and after is some(to) {
      prove every load in @cabin {
        crossing.is_on(load, @fixed, there) == crossing.is_on(load, @fixed, from)
          and crossing.is_on(load, @fixed, there) == crossing.is_on(load, @fixed, to)
      } by {
        is_on_between_stops(load, @fixed, there)
        is_on_between_stops(load, @fixed, from)
        is_on_between_stops(load, @fixed, to)
        ratio.orders(comes_on(load), from.at.value(), at)
        ratio.orders(comes_on(load), to.at.value(), at)
        ratio.orders(leaves(load, @fixed), from.at.value(), at)
        ratio.orders(leaves(load, @fixed), to.at.value(), at)
      }

      slides(@fixed, @cabin, there, from)
      slides(@fixed, @cabin, there, to)
      spec rate = weight_aboard(@fixed, @cabin, there)
      spec (back, on) = (ratio.difference(from.at.value(), at), ratio.difference(to.at.value(), at))
      ratio.sign_of_difference(from.at.value(), at)
      ratio.sign_of_difference(to.at.value(), at)
      ratio.sign_of_product(back, rate)
      ratio.sign_of_product(on, rate)
      ratio.sign_of_sum(@burden(position).turning, ratio.product(back, rate))
      ratio.sign_of_sum(@burden(position).turning, ratio.product(on, rate))
    } else {
      prove every load in @cabin { not crossing.is_on(load, @fixed, there) } by {
        is_on_between_stops(load, @fixed, there)
        ratio.order_is_total(at, comes_on(load))
        ratio.order_is_total(at, leaves(load, @fixed))
      }

      weighs_nothing(@fixed, @cabin, there)
    }
  }
}

proof fn need_is_between(
  a: Burden,
  b: Burden,
  c: Burden,
  supports: [Support],
  index: Int,
  component: Component,
  x: Ratio,
  y: Ratio,
  z: Ratio,
) {
  require is_burden_between(a, b, c)
  require a.needs(supports, index, component, x),
    b.needs(supports, index, component, y),
    c.needs(supports, index, component, z)
  claim is_between(x, y, z)

  spec own = supports[if index == 0 { 0 } else { supports.size - 1 }].at.value()
  spec pivot = supports[if index == 0 { supports.size - 1 } else { 0 }].at.value()
  spec arm = if supports.size == 1 { ratio.whole(1) } else { ratio.difference(own, pivot) }
  ratio.sign_of_difference(own, pivot)
  ratio.scales_order(ratio.product(b.weight, pivot), arm, x, y)
  ratio.scales_order(ratio.product(b.weight, pivot), arm, y, z)
}

proof fn Trip.is_ruled_by_stops(
  self,
  stops: [Fraction],
  seen: [Extreme],
  support: Int,
  component: Component,
  position: CabinPosition?,
  value: Ratio,
  lowest: Ratio,
  highest: Ratio,
) {
  require has_stops(stops, @fixed, @cabin), @gives(support, component, position, value)
  require every tried: CabinPosition? {
    if is_tried(tried, stops) {
      any each in seen { each.position == tried }
    }
  }

  require every each in seen {
    @gives(support, component, each.position, each.value.value())
      and ratio.is_within(each.value.value(), lowest, highest)
  }

  claim ratio.is_within(value, lowest, highest)

  spec (before, after) = neighbors(stops, position)
  @is_between_neighbors(stops, position)
  if seen.first_where(each => each.position == before) is some(first)
      and seen.first_where(each => each.position == after) is some(last) {
    spec (x, z) = (first.value.value(), last.value.value())
    need_is_between(
      @burden(before),
      @burden(position),
      @burden(after),
      @fixed.supports,
      support,
      component,
      x,
      value,
      z,
    )

    // Both neighbors' values are in the range, so any that's between them is too.
    ratio.orders(lowest, x, value)
    ratio.orders(lowest, z, value)
    ratio.orders(highest, x, value)
    ratio.orders(highest, z, value)
  }
}
