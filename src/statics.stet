// What it means for a beam to be in balance, in a textbook's terms. Only claims use this, and it
// shares no arithmetic with the solver.
import ./beam { Load, Reaction, Support }
import ./ratio { Ratio, difference, product, sum }

pub spec fn weight(load: Load) -> Ratio {
  match load {
    :point(_, force) => force.value()
    :spread(from, to, intensity) => product(intensity.value(), difference(to.value(), from.value()))
  }
}

pub spec fn center(load: Load) -> Ratio {
  match load {
    :point(at, _) => at.value()
    :spread(from, to, _) => product(sum(from.value(), to.value()), ratio.half())
  }
}

// Turning effects are taken about the left end.
pub spec fn turning(load: Load) -> Ratio { product(weight(load), center(load)) }

pub spec fn resistance(reaction: Reaction) -> Ratio {
  sum(product(reaction.force.value(), reaction.at.value()), reaction.couple.value())
}

pub spec fn total_weight(loads: [Load]) -> Ratio {
  last = loads.last() else return ratio.whole(0)
  sum(total_weight(loads[..loads.size - 1]), weight(last))
}

pub spec fn total_turning(loads: [Load]) -> Ratio {
  last = loads.last() else return ratio.whole(0)
  sum(total_turning(loads[..loads.size - 1]), turning(last))
}

pub spec fn total_lift(reactions: [Reaction]) -> Ratio {
  last = reactions.last() else return ratio.whole(0)
  sum(total_lift(reactions[..reactions.size - 1]), last.force.value())
}

pub spec fn total_resistance(reactions: [Reaction]) -> Ratio {
  last = reactions.last() else return ratio.whole(0)
  sum(total_resistance(reactions[..reactions.size - 1]), resistance(last))
}

// Each support gives one reaction, where it stands, and only a wall can give a moment.
pub spec fn act_at_supports(reactions: [Reaction], supports: [Support]) -> Bool {
  reactions.size == supports.size and every i in 0..supports.size {
    reactions[i].at == supports[i].at
      and (supports[i].kind == :wall or reactions[i].couple.value() == ratio.whole(0))
  }
}

// A cantilever, or a beam on two separate simple supports that aren't both rollers.
pub spec fn is_determinate(supports: [Support]) -> Bool {
  match supports {
    [only] => only.kind == :wall
    [a, b] => a.kind != :wall
      and b.kind != :wall
      and (a.kind == :pin or b.kind == :pin)
      and a.at.value() != b.at.value()
    else => false
  }
}

// It's held at just one point, by supports that let it turn.
pub spec fn can_tip(supports: [Support]) -> Bool {
  supports.size > 0 and every each in supports {
    each.kind != :wall and each.at.value() == supports[0].at.value()
  }
}

pub spec fn can_slide(supports: [Support]) -> Bool {
  supports.size > 0 and every each in supports { each.kind == :roller }
}

// Each support has an upright force, and a wall has a moment too.
pub spec fn unknowns(supports: [Support]) -> Int {
  supports.sum(each => if each.kind == :wall { 2 } else { 1 })
}

// Forces at `a` and `b` that carry the weight, and balance its moment about `a`, also balance its
// turning effect about the left end.
pub proof fn law_of_the_lever(a: Ratio, b: Ratio, load: Ratio, at_b: Ratio) {
  spec at_a = difference(load, at_b)
  claim sum(at_a, at_b) == load
  claim sum(product(at_a, a), product(at_b, b))
    == sum(product(load, a), product(at_b, difference(b, a)))

  // Split the load into the two forces,
  ratio.sum_undoes_difference(load, at_b)
  ratio.distributes(at_a, at_b, a)

  // and the arm of the force at `b` into `a` and the span.
  ratio.sum_undoes_difference(b, a)
  ratio.distributes_from_left(at_b, a, difference(b, a))
  ratio.sum_associates(product(at_a, a), product(at_b, a), product(at_b, difference(b, a)))
}
