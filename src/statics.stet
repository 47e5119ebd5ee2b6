// What it means for a beam to be in balance, in a textbook's terms. Only claims use this, and it
// shares no arithmetic with the solver.
import ./beam { Load, Reaction, Support }
import ./ratio { Ratio, difference, equal, product, sum }

pub spec fn weight(load: Load) -> Ratio {
  claim result.bottom > 0

  match load {
    :point(_, force) => force.value()
    :spread(from, to, intensity) => product(intensity.value(), difference(to.value(), from.value()))
  }
}

pub spec fn center(load: Load) -> Ratio {
  claim result.bottom > 0

  match load {
    :point(at, _) => at.value()
    :spread(from, to, _) => product(sum(from.value(), to.value()), Ratio { top: 1, bottom: 2 })
  }
}

// Turning effects are taken about the left end.
pub spec fn turning(load: Load) -> Ratio { product(weight(load), center(load)) }

pub spec fn resistance(reaction: Reaction) -> Ratio {
  sum(product(reaction.force.value(), reaction.at.value()), reaction.couple.value())
}

pub spec fn total_weight(loads: [Load]) -> Ratio {
  last = loads.last() else return ratio.whole(0)
  sum(total_weight(loads[..loads.size - 1]), weight(last))
}

pub spec fn total_turning(loads: [Load]) -> Ratio {
  last = loads.last() else return ratio.whole(0)
  sum(total_turning(loads[..loads.size - 1]), turning(last))
}

pub spec fn total_lift(reactions: [Reaction]) -> Ratio {
  last = reactions.last() else return ratio.whole(0)
  sum(total_lift(reactions[..reactions.size - 1]), last.force.value())
}

pub spec fn total_resistance(reactions: [Reaction]) -> Ratio {
  last = reactions.last() else return ratio.whole(0)
  sum(total_resistance(reactions[..reactions.size - 1]), resistance(last))
}

// Each support gives one reaction, where it stands, and only a wall can give a moment.
pub spec fn act_at_supports(reactions: [Reaction], supports: [Support]) -> Bool {
  reactions.size == supports.size and every i in 0..supports.size {
    reactions[i].at == supports[i].at
      and (supports[i].kind == :wall or reactions[i].couple.value().top == 0)
  }
}

// A cantilever, or a beam on two separate simple supports that aren't both rollers.
pub spec fn is_determinate(supports: [Support]) -> Bool {
  match supports {
    [only] => only.kind == :wall
    [a, b] => a.kind != :wall
      and b.kind != :wall
      and (a.kind == :pin or b.kind == :pin)
      and not equal(a.at.value(), b.at.value())
    else => false
  }
}

// Forces at `a` and `b` that carry the weight, and balance its moment about `a`, also balance its
// turning effect about the left end.
pub proof fn law_of_the_lever(
  a: Ratio,
  b: Ratio,
  span: Ratio,
  load: Ratio,
  about_end: Ratio,
  about_a: Ratio,
  at_a: Ratio,
  at_b: Ratio,
) {
  require a.bottom > 0, b.bottom > 0, load.bottom > 0, at_b.bottom > 0
  require equal(span, difference(b, a)), equal(at_a, difference(load, at_b))
  require equal(sum(product(load, a), about_a), about_end), equal(product(at_b, span), about_a)
  claim equal(sum(product(at_a, a), product(at_b, b)), about_end)

  spec held = sum(product(at_a, a), product(at_b, b))
  spec expanded = sum(product(difference(load, at_b), a), product(at_b, b))
  spec regrouped = sum(product(load, a), product(at_b, difference(b, a)))
  ratio.product_of_equals(about_a, at_b, at_b, span, difference(b, a))
  ratio.product_of_equals(product(at_a, a), at_a, difference(load, at_b), a, a)
  ratio.sum_of_equals(
    about_end,
    product(load, a),
    product(load, a),
    about_a,
    product(at_b, difference(b, a)),
  )
  ratio.sum_of_equals(
    held,
    product(at_a, a),
    product(difference(load, at_b), a),
    product(at_b, b),
    product(at_b, b),
  )

  // Put in the force at `a`, and collect the terms that have the force at `b`.
  ratio.regroup(load, at_b, a, b)

  // That gives held = expanded = regrouped,
  ratio.equality_is_transitive(held, expanded, regrouped)

  // which is the loads' turning effect about the left end.
  ratio.equality_is_transitive(held, regrouped, about_end)
}
