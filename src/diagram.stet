// Shear and bending moment along a beam, and their peaks.
//
// Shear is the running sum of upward forces from the left end. Bending moment is the area under
// the shear so far, and is positive where the beam sags.
import ./beam { Beam, Reaction }
import ./curve { Curve }
import ./fraction { Fraction, zero }
import ./ratio { Ratio }

pub type Effect = shear | moment

// A stretch under one even load. `shear` and `moment` are the values just right of `from`.
pub data Segment {
  from: Fraction,
  to: Fraction,
  intensity: Fraction,
  shear: Fraction,
  moment: Fraction,
}

spec fn Segment.start(self) -> Curve {
  Curve { intensity: @intensity.value(), shear: @shear.value(), moment: @moment.value() }
}

pub spec fn Segment.curve_at(self, at: Ratio) -> Curve {
  @start().moved(ratio.difference(at, @from.value()))
}

pub fn Segment.value(self, effect: Effect, at: Fraction) -> Fraction {
  claim result.value() == @curve_at(at.value()).value(effect)

  distance = at.minus(@from)
  shear = @shear.minus(@intensity.times(distance))
  match effect {
    :shear => shear
    :moment => @moment.plus(@shear.plus(shear).times(distance).times(fraction.of(1, 2)))
  }
}

// Returns where the shear passes through zero, if it does so between the ends.
fn Segment.turning_point(self) -> Fraction? {
  if @intensity.is_zero() { return none }
  at = @from.plus(@shear.over(@intensity))
  if @from.is_below(at) and at.is_below(@to) { at } else { none }
}

// Shrinks the segment to its right end, for the next one to grow from.
fn Segment.advance(edit self) {
  claim @from == old @to
  claim every at: Ratio { @curve_at(at) == (old self).curve_at(at) } by {
    curve.moves_join((old self).start(), (old @from).value(), @from.value(), at)
  }

  (shear, moment) = (@value(:shear, @to), @value(:moment, @to))
  @shear = shear
  @moment = moment
  @from = @to
}

// How much each quantity jumps at one point.
data Jump {
  at: Fraction,
  intensity: Fraction = zero,
  shear: Fraction = zero,
  moment: Fraction = zero,
}

fn jumps_in_order(subject: Beam, reactions: [Reaction]) -> List<Jump> {
  var jumps =
    reactions.map(each => Jump { at: each.at, shear: each.force, moment: each.couple.negated() })
  for load in subject.loads {
    match load {
      :point(at, force) => jumps.push(Jump { at, shear: force.negated() })
      :spread(from, to, intensity) => {
        jumps.push(Jump { at: from, intensity })
        jumps.push(Jump { at: to, intensity: intensity.negated() })
      }
    }
  }

  jumps.push(Jump { at: subject.length })
  jumps.sort_with((a, b) => a.at.is_below(b.at))
  jumps
}

// The segments run from end to end. Neither effect changes direction inside one, so every peak is
// at the end of a segment.
pub type Diagram { pub readonly segments: List<Segment> }

pub fn Diagram.new(subject: Beam, reactions: [Reaction]) -> Diagram {
  var segments = List<Segment>()
  var next = Segment { from: zero, to: zero, intensity: zero, shear: zero, moment: zero }
  for jump in jumps_in_order(subject, reactions) {
    while next.from.is_below(jump.at) {
      next.to = jump.at
      if next.turning_point() is some(at) { next.to = at }
      segments.push(next)
      next.advance()
    }

    next.intensity = next.intensity.plus(jump.intensity)
    next.shear = next.shear.plus(jump.shear)
    next.moment = next.moment.plus(jump.moment)
  }

  if not (next.shear.is_zero() and next.moment.is_zero()) {
    panic("a balanced beam has no shear or moment left past its right end")
  }

  Diagram { segments }
}

// A single point has `from == to`.
pub data Stretch { from: Fraction, to: Fraction }

// `places` lists everywhere that the value is reached, from left to right.
pub data Peak { value: Fraction, places: List<Stretch> }

// Returns the lowest and highest values, or zero for a side that the effect never goes to.
pub fn Diagram.range(self, effect: Effect) -> (Fraction, Fraction) {
  var lowest = zero, highest = zero
  for segment in @segments {
    for value in [segment.value(effect, segment.from), segment.value(effect, segment.to)] {
      if value.is_below(lowest) { lowest = value }
      if highest.is_below(value) { highest = value }
    }
  }

  (lowest, highest)
}

// Returns the positive peak and then the negative one, leaving out any that doesn't exist.
pub fn Diagram.peaks(self, effect: Effect) -> List<Peak> {
  (lowest, highest) = @range(effect)
  [highest, lowest]
    .filter(value => not value.is_zero())
    .map(value => Peak { value, places: @places_of(effect, value) })
}

fn Diagram.places_of(self, effect: Effect, peak: Fraction) -> List<Stretch> {
  var places = List<Stretch>()
  for segment in @segments {
    ends = [segment.from, segment.to].filter(at => segment.value(effect, at) == peak)
    from = ends.first() else continue
    to = ends[ends.size - 1]
    if edit places.last() is some(previous) and previous.to == from {
      previous.to = to
    } else {
      places.push(Stretch { from, to })
    }
  }

  places
}
