// Shear and bending moment along a beam, and their peaks.
//
// Shear is the running sum of upward forces from the left end. Bending moment is the area under
// the shear so far, and is positive where the beam sags.
import ./beam { Beam, Load, Reaction }
import ./curve { Curve }
import ./fraction { Fraction, zero }
import ./ratio { Ratio }
import ./sections { Cut, Point }

part peaks, proofs/sweep, proofs/peaks

pub type Effect = shear | moment

// A stretch under one even load. `shear` and `moment` are the values just right of `from`.
pub data Segment {
  from: Fraction,
  to: Fraction,
  intensity: Fraction,
  shear: Fraction,
  moment: Fraction,
}

spec fn Segment.start(self) -> Curve {
  Curve { intensity: @intensity.value(), shear: @shear.value(), moment: @moment.value() }
}

pub spec fn Segment.curve_at(self, at: Ratio) -> Curve {
  @start().moved(ratio.difference(at, @from.value()))
}

pub spec fn Segment.holds(self, cut: Cut) -> Bool { cut.is_between(@from.value(), @to.value()) }

pub spec fn Segment.spans(self, at: Ratio) -> Bool {
  ratio.is_within(at, @from.value(), @to.value())
}

pub spec fn Segment.has(self, point: Point) -> Bool {
  @spans(point.at) and @curve_at(point.at).value(point.effect) == point.value
}

// All along it, its values are those that the method of sections gives.
pub spec fn Segment.shows(self, loads: [Load], reactions: [Reaction]) -> Bool {
  opaque

  every cut: Cut {
    every effect: Effect {
      if @holds(cut) {
        @curve_at(cut.at).value(effect) == sections.total(loads, reactions, effect, cut)
      }
    }
  }
}

pub fn Segment.value(self, effect: Effect, at: Fraction) -> Fraction {
  claim result.value() == @curve_at(at.value()).value(effect)

  distance = at.minus(@from)
  shear = @shear.minus(@intensity.times(distance))
  match effect {
    :shear => shear
    :moment => @moment.plus(@shear.plus(shear).times(distance).times(fraction.of(1, 2)))
  }
}

// Its shear keeps one sign, so its moment doesn't turn back.
pub spec fn Segment.is_one_way(self) -> Bool {
  ratio.less(@from.value(), @to.value())
    and not curve.differ_in_sign(@shear.value(), @curve_at(@to.value()).shear)
}

// Returns where the shear passes through zero, if it does so between the ends.
fn Segment.turning_point(self) -> Fraction? {
  proved require ratio.less(@from.value(), @to.value())
  claim if result is some(at) {
    ratio.less(@from.value(), at.value())
      and ratio.less(at.value(), @to.value())
      and @curve_at(at.value()).shear == ratio.whole(0)
  } else {
    @is_one_way()
  }

  proof ratio.identities(ratio.difference(@to.value(), @from.value()))
  if @intensity.is_zero() { return none }
  reach = @shear.over(@intensity)
  proof curve.turns_once(@start(), @from.value(), reach.value(), @to.value())
  at = @from.plus(reach)
  if @from.is_below(at) and at.is_below(@to) { at } else { none }
}

// Shrinks the segment to its right end, for the next one to grow from.
fn Segment.advance(edit self) {
  claim @from == old @to
  claim every at: Ratio { @curve_at(at) == (old self).curve_at(at) } by {
    curve.moves_join((old self).start(), (old @from).value(), @from.value(), at)
  }

  (shear, moment) = (@value(:shear, @to), @value(:moment, @to))
  @shear = shear
  @moment = moment
  @from = @to
}

// How much each quantity jumps at one point.
data Jump {
  at: Fraction,
  intensity: Fraction = zero,
  shear: Fraction = zero,
  moment: Fraction = zero,
}

fn Segment.add(edit self, jump: Jump) {
  claim @from == old @from, @start() == (old self).start().plus(jump.start())

  @intensity = @intensity.plus(jump.intensity)
  @shear = @shear.plus(jump.shear)
  @moment = @moment.plus(jump.moment)
}

fn jumps_of(load: Load) -> List<Jump> {
  claim are_jumps_of(result, load)

  match load {
    :point(at, force) => [Jump { at, shear: force.negated() }]
    :spread(from, to, intensity) => {
      if to.is_below(from) { panic("a spread load runs from left to right") }
      [Jump { at: from, intensity }, Jump { at: to, intensity: intensity.negated() }]
    }
  }
}

fn jumps_along(subject: Beam, reactions: [Reaction]) -> List<Jump> {
  claim stand_for(result, subject.loads, reactions)

  var jumps = List<Jump>()
  for index, each in reactions {
    jump = Jump { at: each.at, shear: each.force, moment: each.couple.negated() }
    proof adds_reaction(jumps, jump, reactions, index)
    jumps.push(jump)
  }

  for index, load in subject.loads {
    invariant stand_for(jumps, subject.loads[..index], reactions)

    more = jumps_of(load)
    proof adds_load(jumps, more, subject.loads, index, reactions)
    jumps.append(more)
  }

  jumps
}

// The sort can't be proved to order them, since comparing fractions may run out of memory.
fn check_in_order(jumps: [Jump]) {
  claim is_in_order(jumps), every jump in jumps { ratio.at_most(ratio.whole(0), jump.at.value()) }

  var reached = zero
  for index, jump in jumps {
    invariant is_in_order(jumps[..index]), ratio.at_most(ratio.whole(0), reached.value())
    invariant every done in jumps[..index] {
      ratio.is_within(done.at.value(), ratio.whole(0), reached.value())
    }

    if jump.at.is_below(reached) { panic("every load and support is on the beam") }
    prove every low: Ratio {
      if ratio.at_most(low, reached.value()) { ratio.at_most(low, jump.at.value()) }
    } by {
      ratio.order_is_transitive(low, reached.value(), jump.at.value())
    }

    reached = jump.at
  }
}

// The last one just marks the right end.
fn jumps_in_order(subject: Beam, reactions: [Reaction]) -> List<Jump> {
  claim stand_for(result, subject.loads, reactions), is_in_order(result)
  claim result.size > 0,
    ratio.at_most(ratio.whole(0), result[0].at.value()),
    result[result.size - 1].at == subject.length

  var jumps = jumps_along(subject, reactions)
  spec unsorted = jumps
  jumps.sort_with((a, b) => a.at.is_below(b.at))
  end = Jump { at: subject.length }
  proof sorted_and_ended(unsorted, jumps, end, subject.loads, reactions)
  jumps.push(end)
  check_in_order(jumps)
  jumps
}

// The segments run from end to end. Neither effect changes direction inside one, so every peak is
// at the end of a segment.
pub type Diagram { pub readonly segments: List<Segment> }
  claim every segment in @segments { segment.is_one_way() }

pub spec fn Diagram.has(self, point: Point) -> Bool {
  any segment in @segments { segment.has(point) }
}

// Each segment has some length, and starts where the one before it stops.
pub spec fn run_to(segments: [Segment], end: Ratio) -> Bool {
  last = segments.last() else return end == ratio.whole(0)
  last.to.value() == end
    and ratio.less(last.from.value(), end)
    and run_to(segments[..segments.size - 1], last.from.value())
}

pub fn Diagram.new(subject: Beam, reactions: [Reaction]) -> Diagram {
  // The shear and the bending moment are right at every point of the beam.
  claim every point: Point { result.has(point) == sections.has(subject, reactions, point) }
  claim run_to(result.segments, subject.length.value())
  claim every segment in result.segments { segment.shows(subject.loads, reactions) }

  jumps = jumps_in_order(subject, reactions)
  var segments = List<Segment>()
  var next = Segment { from: zero, to: zero, intensity: zero, shear: zero, moment: zero }
  proof carries_none(next)
  for index, jump in jumps {
    // The next segment starts at the latest jump, and its curve is the sum of all those so far.
    invariant next.from.value()
      == if index == 0 { ratio.whole(0) } else { jumps[index - 1].at.value() }
    invariant next.carries(jumps[..index]), run_to(segments, next.from.value())

    while next.from.is_below(jump.at) {
      invariant ratio.at_most(next.from.value(), jump.at.value())
      invariant next.carries(jumps[..index]), run_to(segments, next.from.value())
      invariant every segment in segments {
        segment.is_one_way() and segment.shows(subject.loads, reactions)
      }

      next.to = jump.at
      if next.turning_point() is some(at) { next.to = at }
      proof stops_in_time(next, jumps, index, subject.loads, reactions)
      segments.push(next)
      next.advance()
    }

    proof ratio.order_is_total(next.from.value(), jump.at.value())
    spec arrived = next
    next.add(jump)
    proof carries_one_more(arrived, next, jumps, index)
  }

  if not (next.shear.is_zero() and next.moment.is_zero()) {
    panic("a balanced beam has no shear or moment left past its right end")
  }

  prove every point: Point {
    (any segment in segments { segment.has(point) }) == sections.has(subject, reactions, point)
  } by {
    has_the_beams_values(segments, subject, reactions, point)
  }

  Diagram { segments }
}

// Returns the values just left and just right of a point, or none for a side that's off the beam.
pub fn Diagram.sides(self, effect: Effect, at: Fraction) -> (Fraction?, Fraction?) {
  left = @segments.first_where(each => each.from.is_below(at) and not each.to.is_below(at))
  right = @segments.first_where(each => not at.is_below(each.from) and at.is_below(each.to))
  (left?.value(effect, at), right?.value(effect, at))
}
