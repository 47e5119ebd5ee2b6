// A beam in true positions, and the support forces that hold it in balance.
//
// Positions are measured from the left end. A load is positive if it points down, and a support's
// force is positive if it points up.
import ./fraction { Fraction }
import ./ratio
import ./statics

// `unknowns` counts what balance has to find: an upright force, and for a wall a moment too.
pub table SupportKind | label: Str     | unknowns: Size | stops_sliding: Bool {
  pin                 | "pin"          | 1              | true
  roller              | "roller"       | 1              | false
  wall                | "built-in end" | 2              | true
}

pub data Support { kind: SupportKind, at: Fraction }

pub type Load =
  | point(at: Fraction, force: Fraction)
  | spread(from: Fraction, to: Fraction, intensity: Fraction)

pub data Beam { length: Fraction, supports: List<Support>, loads: List<Load> }

// What one support does to the beam. `couple` is positive if it's anticlockwise.
pub data Reaction { at: Fraction, force: Fraction, couple: Fraction = fraction.whole(0) }

pub type Unsolvable = no_support | tips | slides | indeterminate(unknowns: Int)

pub Unsolvable is Shown {
  fn text(self) -> Text {
    match self {
      :no_support => "the beam is unstable: it has no support"
      :tips => "the beam is unstable: it's held at only one point, and can tip about it"
      :slides => "the beam is unstable: it's only on rollers, and can slide sideways"
      :indeterminate(unknowns) =>
        "the beam can't be solved by balance alone: its supports have {unknowns} unknown upright "
          + "forces and moments, and balance gives only 2 equations for them"
    }
  }
}

pub fn Load.weight(self) -> Fraction {
  claim result.value() == statics.weight(self)

  match self {
    :point(_, force) => force
    :spread(from, to, intensity) => intensity.times(to.minus(from))
  }
}

fn Load.center(self) -> Fraction {
  claim result.value() == statics.center(self)

  match self {
    :point(at, _) => at
    :spread(from, to, _) => from.plus(to).times(fraction.of(1, 2))
  }
}

fn Load.turning(self) -> Fraction {
  claim result.value() == statics.turning(self)

  @weight().times(@center())
}

pub fn total_weight(loads: [Load]) -> Fraction {
  claim result.value() == statics.total_weight(loads)

  var total = fraction.whole(0)
  for load in loads { total = total.plus(load.weight()) }

  total
}

// The loads' clockwise turning effect about the left end.
pub fn total_turning(loads: [Load]) -> Fraction {
  claim result.value() == statics.total_turning(loads)

  var total = fraction.whole(0)
  for load in loads { total = total.plus(load.turning()) }

  total
}

// This depends on the supports alone, since a seesaw is unstable even when its loads are level.
fn obstacle(supports: [Support]) -> Unsolvable? {
  first = supports.first() else return :no_support
  if supports.all(support => support.kind != :wall and support.at == first.at) { return :tips }
  if not supports.any(support => support.kind.stops_sliding) { return :slides }
  unknowns = supports.sum(support => support.kind.unknowns)
  if unknowns > 2 { :indeterminate(unknowns) } else { none }
}

// A beam is only called indeterminate if it's stable.
spec fn Unsolvable.is_true_of(self, supports: [Support]) -> Bool {
  match self {
    :no_support => supports.is_empty()
    :tips => statics.can_tip(supports)
    :slides => statics.can_slide(supports)
    :indeterminate(unknowns) => not (statics.can_tip(supports) or statics.can_slide(supports))
      and unknowns == statics.unknowns(supports) > 2
  }
}

// Fails with the reason that `reactions` would, and solves nothing.
pub fn Beam.check_is_solvable(self) {
  claim succeeds == statics.is_determinate(@supports)
  claim if fails reason { reason.is_true_of(@supports) }

  prove every a in @supports {
    every b in @supports { (a.at == b.at) == (a.at.value() == b.at.value()) }
  } by {
    fraction.equality_is_by_value(a.at, b.at)
  }

  if obstacle(@supports) is some(reason) { fail reason }
}

// Returns a reaction for each support, in the same order.
pub fn Beam.reactions(self) -> List<Reaction> {
  claim succeeds == statics.is_determinate(@supports)
  claim if succeeds { statics.act_at_supports(result, @supports) }
  claim if succeeds { statics.total_lift(result) == statics.total_weight(@loads) }

  claim if succeeds {
    statics.total_resistance(result) == statics.total_turning(@loads)
  }

  claim if fails reason { reason.is_true_of(@supports) }

  @check_is_solvable()
  hold(@supports, total_weight(@loads), total_turning(@loads))
}

// Returns the reactions to loads that have this weight, and this turning effect about the left end.
// The supports have to be ones that `Beam.reactions` solves.
pub fn hold(supports: [Support], weight: Fraction, turning: Fraction) -> List<Reaction> {
  match supports {
    [wall] => hold_by_wall(wall.at, weight, turning)
    [first, second] => hold_at_two_points(first.at, second.at, weight, turning)
    else => panic("two unknowns are one wall or two other supports")
  }
}

fn hold_by_wall(at: Fraction, weight: Fraction, turning: Fraction) -> List<Reaction> {
  claim statics.total_lift(result) == weight.value()
  claim statics.total_resistance(result) == turning.value()

  [Reaction { at, force: weight, couple: turning_about(at, weight, turning) }]
}

fn hold_at_two_points(
  first: Fraction,
  second: Fraction,
  weight: Fraction,
  turning: Fraction,
) -> List<Reaction> {
  require first != second
  claim statics.total_lift(result) == weight.value()
  claim statics.total_resistance(result) == turning.value()

  // Take moments about the first support, whose own force then drops out.
  moment = turning_about(first, weight, turning)
  span = second.minus(first)
  force = moment.over(span)
  rest = weight.minus(force)
  proof {
    statics.law_of_the_lever(first.value(), second.value(), weight.value(), force.value())
  }

  [Reaction { at: first, force: rest }, Reaction { at: second, force }]
}

// Turns the loads' turning effect about the left end into that about `pivot`.
fn turning_about(pivot: Fraction, weight: Fraction, turning: Fraction) -> Fraction {
  claim ratio.sum(ratio.product(weight.value(), pivot.value()), result.value()) == turning.value()

  shift = weight.times(pivot)
  proof ratio.sum_undoes_difference(turning.value(), shift.value())
  turning.minus(shift)
}
