// Generated trips, and a slow model of them that's written from the words of README.md.
import ./beam { Beam, Load, Reaction }
import ./diagram { Effect }
import ./fraction { Fraction, whole, zero }
import ./samples { Holding, Sample, Station, Stretch, point }
import ./trip { Approach, CabinPosition, Trip }

// The forces are small, so that figures often tie. Some are upward, or zero.
type Force = Int where -2 <= it <= 3
type FixedLoad = point(Station, Force) | spread(Stretch, Force)
type FixedLoads = List<FixedLoad> where it.size <= 2
type CabinLoads = List<(Station, Force)> where 1 <= it.size <= 4
pub data Ride { holding: Holding, fixed: FixedLoads, cabin: CabinLoads }

// The cabin's loads come last.
pub fn Ride.sample(self) -> Sample {
  loads: List<samples.SampleLoad> = @fixed.map(load => match load {
    :point(at, force) => :point(at, i8(force))
    :spread(stretch, intensity) => :spread(stretch, i8(intensity))
  })

  Sample {
    holding: @holding,
    loads: loads + @cabin.sorted().map(((at, force)) => :point(at, i8(force))),
  }
}

pub fn Ride.trip(self) -> Trip {
  subject = @sample().beam()
  Trip(subject, List.filled_by(subject.loads.size, index => index >= @fixed.size))
}

// A place, and a nudge to one side of it that's too small to measure.
pub data Spot { at: Fraction, nudge: Int = 0 }

pub fn Spot.is_left_of(self, other: Spot) -> Bool {
  if @at == other.at { @nudge < other.nudge } else { @at.is_below(other.at) }
}

pub fn Spot.is_on_beam(self) -> Bool {
  not (@is_left_of(Spot { at: zero }) or Spot { at: whole(samples.length) }.is_left_of(self))
}

// The beam with the cabin in one position. `cabin` has those of its loads that are on the beam.
pub data Scene { fixed: List<Load>, cabin: List<(Spot, Fraction)>, reactions: List<Reaction> }

pub fn Ride.with_cabin(self, position: CabinPosition?) -> Scene {
  drawn = @sample().beam()
  fixed = copy drawn.loads[..@fixed.size]
  var cabin = List<(Spot, Fraction)>()
  if position is some(there) {
    leftmost = @cabin.sorted()[0].0
    nudge = match there.approach {
      :exactly => 0
      :from_left => -2
      :from_right => 2
    }

    for (at, force) in @cabin {
      spot = Spot { at: there.at.plus(whole(at - leftmost)), nudge }
      if spot.is_on_beam() { cabin.push((spot, whole(force))) }
    }
  }

  loads = fixed + cabin.map(((spot, force)) => Load.point(spot.at, force))
  Scene { fixed, cabin, reactions: Beam { ..drawn, loads }.reactions() }
}

// The method of sections, on the part of the beam that's right of the cut.
fn Scene.value(self, effect: Effect, cut: Spot) -> Fraction {
  var downward = @cabin + @reactions.map(each => (Spot { at: each.at }, each.force.negated()))
  for load in @fixed {
    match load {
      :point(at, force) => downward.push((Spot { at }, force))
      :spread(from, to, intensity) => if cut.at.is_below(to) {
        start = if cut.at.is_below(from) { from } else { cut.at }
        middle = Spot { at: start.plus(to).over(whole(2)) }
        downward.push((middle, intensity.times(to.minus(start))))
      }
    }
  }

  downward.retain(((spot, _)) => cut.is_left_of(spot))
  if effect == :shear { return fraction.sum(downward.map(((_, force)) => force)) }
  couples = @reactions.filter(each => cut.is_left_of(Spot { at: each.at })).map(each => each.couple)
  fraction.sum(couples + downward.map(((spot, force)) => force.times(cut.at.minus(spot.at))))
}

fn Scene.values(self, effect: Effect, at: Fraction, nudges: [Int]) -> List<Fraction> {
  nudges
    .map(nudge => Spot { at, nudge })
    .filter(cut => cut.is_on_beam())
    .map(cut => @value(effect, cut))
}

// Returns what a point sees, on each side of it.
pub fn Scene.values_at(self, effect: Effect, at: Fraction) -> List<Fraction> {
  @values(effect, at, [-1, 1])
}

// Returns that, and what's approached there on the far side of a load that's been nudged from it.
pub fn Scene.values_near(self, effect: Effect, at: Fraction) -> List<Fraction> {
  if not @cabin.any(((spot, _)) => spot.at == at) { return @values_at(effect, at) }
  @values(effect, at, [-3, -1, 1, 3])
}

// Returns every half meter of the beam.
pub fn places() -> List<Fraction> {
  List.filled_by(2 * samples.length + 1, halves => fraction.of(halves, 2))
}

// Returns every half meter of the trip and a little more, in the order that settles a tie.
pub fn positions() -> List<CabinPosition?> {
  var all: List<CabinPosition?> = [none]
  for halves in -2 * samples.length - 1..=2 * samples.length + 1 {
    for approach in [Approach.exactly, :from_left, :from_right] {
      all.push(CabinPosition { at: fraction.of(halves, 2), approach })
    }
  }

  all
}
