// What shear and bending moment are, by a textbook's method of sections: cut the beam, and add up
// what acts on the part to the left. Only claims use this, and it shares nothing with the diagrams.
import ./beam { Beam, Load, Reaction }
import ./diagram { Effect }
import ./ratio { Ratio, difference, negative, product, sum }

pub type Side = left | right

// A cut is just to one side of a point, since a value may jump there.
pub spec data Cut { at: Ratio, side: Side }

pub spec fn Cut.is_past(self, point: Ratio) -> Bool {
  match @side {
    :left => ratio.less(point, @at)
    :right => ratio.at_most(point, @at)
  }
}

pub spec fn Cut.is_between(self, from: Ratio, to: Ratio) -> Bool {
  @is_past(from) and not @is_past(to)
}

pub spec fn Cut.is_on(self, subject: Beam) -> Bool {
  @is_between(ratio.whole(0), subject.length.value())
}

pub proof fn Cut.passes_in_order(self, first: Ratio, second: Ratio) {
  claim if ratio.at_most(first, second) and @is_past(second) { @is_past(first) }
}

// The share of an upward force that's left of the cut.
pub spec fn of_force(force: Ratio, at: Ratio, effect: Effect, cut: Cut) -> Ratio {
  match effect {
    :shear => force
    :moment => product(force, difference(cut.at, at))
  }
}

pub spec fn of_reaction(reaction: Reaction, effect: Effect, cut: Cut) -> Ratio {
  if not cut.is_past(reaction.at.value()) { return ratio.whole(0) }
  share = of_force(reaction.force.value(), reaction.at.value(), effect, cut)
  if effect == :moment { difference(share, reaction.couple.value()) } else { share }
}

pub spec fn of_load(load: Load, effect: Effect, cut: Cut) -> Ratio {
  match load {
    :point(at, force) if cut.is_past(at.value()) =>
      of_force(negative(force.value()), at.value(), effect, cut)
    :spread(from, to, intensity) if cut.is_past(from.value()) => {
      // The part that's left of the cut acts at its own middle.
      end = if cut.is_past(to.value()) { to.value() } else { cut.at }
      weight = product(intensity.value(), difference(end, from.value()))
      of_force(negative(weight), product(sum(from.value(), end), ratio.half()), effect, cut)
    }
    else => ratio.whole(0)
  }
}

// The shear or the bending moment at a cut.
pub spec fn total(loads: [Load], reactions: [Reaction], effect: Effect, cut: Cut) -> Ratio {
  decreases loads.size + reactions.size

  if loads.last() is some(load) {
    return sum(total(loads[..loads.size - 1], reactions, effect, cut), of_load(load, effect, cut))
  }

  reaction = reactions.last() else return ratio.whole(0)
  sum(
    total(loads, reactions[..reactions.size - 1], effect, cut),
    of_reaction(reaction, effect, cut),
  )
}

// A point on the graph of shear or of bending moment.
pub spec data Point { effect: Effect, at: Ratio, value: Ratio }

// The beam has that value there, on one side or the other.
pub spec fn has(subject: Beam, reactions: [Reaction], point: Point) -> Bool {
  opaque

  (left, right) = (Cut { at: point.at, side: :left }, Cut { at: point.at, side: :right })
  (left.is_on(subject) and total(subject.loads, reactions, point.effect, left) == point.value)
    or (right.is_on(subject)
      and total(subject.loads, reactions, point.effect, right) == point.value)
}
