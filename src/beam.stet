// A beam in true positions, and the support forces that hold it in balance.
//
// Positions are measured from the left end. A load is positive if it points down, and a support's
// force is positive if it points up.
import ./fraction { Fraction }

// `unknowns` counts what balance has to find: an upright force, and for a wall a moment too.
pub table SupportKind | label: Str     | unknowns: Size | stops_sliding: Bool {
  pin                 | "pin"          | 1              | true
  roller              | "roller"       | 1              | false
  wall                | "built-in end" | 2              | true
}

pub data Support { kind: SupportKind, at: Fraction }

pub type Load =
  | point(at: Fraction, force: Fraction)
  | spread(from: Fraction, to: Fraction, intensity: Fraction)

pub data Beam { length: Fraction, supports: List<Support>, loads: List<Load> }

// What one support does to the beam. `couple` is positive if it's anticlockwise.
pub data Reaction { at: Fraction, force: Fraction, couple: Fraction = fraction.zero }

pub type Unsolvable = no_support | tips | slides | indeterminate(unknowns: Int)

pub Unsolvable is Shown {
  fn text(self) -> Text {
    match self {
      :no_support => "the beam is unstable: it has no support"
      :tips => "the beam is unstable: it's held at only one point, and can tip about it"
      :slides => "the beam is unstable: it's only on rollers, and can slide sideways"
      :indeterminate(unknowns) =>
        "the beam can't be solved by balance alone: its supports have {unknowns} unknown upright "
          + "forces and moments, and balance gives only 2 equations for them"
    }
  }
}

pub fn Load.weight(self) -> Fraction {
  match self {
    :point(_, force) => force
    :spread(from, to, intensity) => intensity.times(to.minus(from))
  }
}

fn Load.center(self) -> Fraction {
  match self {
    :point(at, _) => at
    :spread(from, to, _) => from.plus(to).times(fraction.of(1, 2))
  }
}

pub fn total_weight(loads: [Load]) -> Fraction { fraction.sum(loads.map(load => load.weight())) }

// The loads' clockwise turning effect about the left end.
pub fn total_turning(loads: [Load]) -> Fraction {
  fraction.sum(loads.map(load => load.weight().times(load.center())))
}

// This depends on the supports alone, since a seesaw is unstable even when its loads are level.
fn obstacle(supports: [Support]) -> Unsolvable? {
  first = supports.first() else return :no_support
  if supports.all(support => support.kind != :wall and support.at == first.at) { return :tips }
  if not supports.any(support => support.kind.stops_sliding) { return :slides }
  unknowns = supports.sum(support => support.kind.unknowns)
  if unknowns > 2 { :indeterminate(unknowns) } else { none }
}

// Returns a reaction for each support, in the same order.
pub fn Beam.reactions(self) -> List<Reaction> {
  if obstacle(@supports) is some(reason) { fail reason }

  weight = total_weight(@loads)
  turning = total_turning(@loads)
  match @supports {
    [wall] => [
      Reaction { at: wall.at, force: weight, couple: turning.minus(weight.times(wall.at)) },
    ]
    [first, second] => {
      // Take moments about the first support, whose own force then drops out.
      force = turning.minus(weight.times(first.at)).over(second.at.minus(first.at))
      [Reaction { at: first.at, force: weight.minus(force) }, Reaction { at: second.at, force }]
    }
    else => panic("two unknowns are one wall or two other supports")
  }
}
