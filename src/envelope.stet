// The highest and lowest shear or bending moment that a beam sees as a cabin travels along it.
//
// At any one cut, both change at a steady rate as the cabin moves, until one of its loads passes an
// end of the beam or the cut itself. So it's enough to look along the whole beam with the cabin at
// each of its stops, and just beside each of its loads as it moves from one stop to the next.
import ./beam { Load, Support }
import ./diagram { Diagram, Effect, Segment }
import ./fraction { Fraction, whole, zero }
import ./trip { Approach, CabinPosition, Trip }

// A value that's reached or approached at `place`, as the cabin gets to `cabin` or is off the beam.
data Sighting { value: Fraction, place: Fraction, cabin: Fraction? }

// A tie goes to the leftmost place, and then to the cabin off the beam, or furthest left.
fn Sighting.wins_tie(self, other: Sighting) -> Bool {
  if @value != other.value { return false }
  if @place != other.place { return @place.is_below(other.place) }
  theirs = other.cabin else return false
  mine = @cabin else return true
  mine.is_below(theirs)
}

// What one point of the beam sees. It's zero on a side that the point never goes to.
pub data Range { lowest: Fraction = zero, highest: Fraction = zero }

fn Range.widen(edit self, value: Fraction) {
  if value.is_below(@lowest) { @lowest = value }
  if @highest.is_below(value) { @highest = value }
}

// `ranges` has one for each of `places`.
pub type Envelope {
  effect: Effect,
  pub readonly places: List<Fraction>,
  pub readonly ranges: List<Range>,
  highest: Sighting,
  lowest: Sighting,
}

// `places` are the points to find a range for, in order from the left. Peaks are found anywhere.
pub fn Envelope.new(journey: Trip, effect: Effect, places: [Fraction]) -> Envelope {
  nothing = Sighting { value: zero, place: zero, cabin: none }
  var envelope = Envelope {
    effect,
    places,
    ranges: List.filled(places.size, Range {}),
    highest: nothing,
    lowest: nothing,
  }

  envelope.look_along(journey, none)

  bare = Diagram(journey.fixed, journey.fixed.reactions())
  stops = journey.stops()
  for index, at in stops {
    // An approach only adds something if it has other loads on the beam.
    aboard = journey.loads_on(CabinPosition { at, approach: :exactly })
    for approach in Approach.all {
      position = CabinPosition { at, approach }
      if approach == :exactly or journey.loads_on(position) != aboard {
        envelope.look_along(journey, position)
      }
    }

    if stops.get(index + 1) is some(next) { envelope.ride(journey, bare, at, next) }
  }

  envelope
}

fn Envelope.note(edit self, value: Fraction, place: Fraction, cabin: Fraction?) {
  seen = Sighting { value, place, cabin }
  if @highest.value.is_below(value) or seen.wins_tie(@highest) { @highest = seen }
  if value.is_below(@lowest.value) or seen.wins_tie(@lowest) { @lowest = seen }
}

// Widens the range of each place in a stretch, ends included.
//
// A load that's only approaching a point hasn't passed it, so the shear on that load's far side is
// only seen by other points. `unseen` is an end of the stretch where that's so.
fn Envelope.widen(
  edit self,
  from: Fraction,
  to: Fraction,
  unseen: Fraction?,
  value: fn(Fraction) -> Fraction,
) {
  first = @places.partition_point(place => place.is_below(from))
  for index in first..@places.size {
    place = @places[index]
    if to.is_below(place) { break }
    if @effect == :moment or place != unseen { @ranges[index].widen(value(place)) }
  }
}

// Takes in the whole beam, with the cabin standing still.
fn Envelope.look_along(edit self, journey: Trip, position: CabinPosition?) {
  effect = @effect
  loaded = journey.beam(position)
  for segment in Diagram(loaded, loaded.reactions()).segments {
    for end in [segment.from, segment.to] { @note(segment.value(effect, end), end, position?.at) }
    unseen = if position is some(there) { end_behind_load(segment, journey, there) } else { none }
    @widen(segment.from, segment.to, unseen, place => segment.value(effect, place))
  }
}

// Returns the segment's end if one of the cabin's loads approaches it from inside the segment.
fn end_behind_load(segment: Segment, journey: Trip, position: CabinPosition) -> Fraction? {
  end = match position.approach {
    :exactly => return none
    :from_left => segment.to
    :from_right => segment.from
  }

  if journey.force_at(end, position) is none { none } else { end }
}

// A cut that moves with the cabin, just beside the load that's `ahead`, while none comes on or
// leaves.
data Rider {
  supports: List<Support>,
  weight: Fraction,   // of the cabin's loads that are on the beam
  turning: Fraction,  // of those loads, about the cabin's position
  ahead: Fraction = zero,
  shear: Fraction = zero,   // from the cabin's loads that are left of the cut
  moment: Fraction = zero,  // the same
}

// Adds the cabin's share to that of the other loads, which `segment` has.
fn Rider.value(self, effect: Effect, segment: Segment, place: Fraction) -> Fraction {
  var total = segment.value(effect, place).plus(if effect == :shear { @shear } else { @moment })
  turning = @turning.plus(@weight.times(place.minus(@ahead)))
  for reaction in beam.hold(@supports, @weight, turning) {
    if segment.from.is_below(reaction.at) { continue }
    total = total.plus(match effect {
      :shear => reaction.force
      :moment => reaction.force.times(place.minus(reaction.at)).minus(reaction.couple)
    })
  }

  total
}

// Takes in both sides of each load, as the cabin moves from one stop to the next. `bare` is the
// diagram with no cabin.
fn Envelope.ride(edit self, journey: Trip, bare: Diagram, from: Fraction, to: Fraction) {
  aboard = journey.loads_on(CabinPosition { at: from, approach: :from_right })
  var rider = Rider {
    supports: journey.fixed.supports,
    weight: fraction.sum(aboard.map(load => load.force)),
    turning: fraction.sum(aboard.map(load => load.force.times(load.ahead))),
  }

  for load in aboard {
    rider.moment = rider.moment.plus(rider.shear.times(load.ahead.minus(rider.ahead)))
    rider.ahead = load.ahead
    (start, end) = (from.plus(load.ahead), to.plus(load.ahead))
    @follow(rider, bare, start, end, unseen: end)
    rider.shear = rider.shear.minus(load.force)

    // The moment is the same on both sides of a load.
    if @effect == :shear { @follow(rider, bare, start, end, unseen: start) }
  }
}

// Takes in what a rider sees from one place to another.
fn Envelope.follow(
  edit self,
  rider: Rider,
  bare: Diagram,
  start: Fraction,
  end: Fraction,
  unseen: Fraction,
) {
  effect = @effect
  passed = bare.segments.partition_point(segment => not start.is_below(segment.to))
  for segment in bare.segments[passed..] {
    if not segment.from.is_below(end) { break }
    from = if start.is_below(segment.from) { segment.from } else { start }
    to = if segment.to.is_below(end) { segment.to } else { end }
    for place in ends_and_vertex(from, to, at => rider.value(effect, segment, at)) {
      @note(rider.value(effect, segment, place), place, place.minus(rider.ahead))
    }

    @widen(from, to, unseen, place => rider.value(effect, segment, place))
  }
}

// Returns the places in a stretch where a parabola, or a straight line, can have a peak.
fn ends_and_vertex(
  from: Fraction,
  to: Fraction,
  height: fn(Fraction) -> Fraction,
) -> List<Fraction> {
  middle = from.plus(to).over(whole(2))
  (left, right) = (height(from), height(to))
  bend = left.plus(right).minus(height(middle).times(whole(2)))
  if bend.is_zero() { return [from, to] }
  vertex = middle.plus(left.minus(right).times(to.minus(from)).over(bend.times(whole(4))))
  if from.is_below(vertex) and vertex.is_below(to) { [from, vertex, to] } else { [from, to] }
}

// Returns the lowest and highest values, or zero for a side that the effect never goes to.
pub fn Envelope.range(self) -> Range { Range { lowest: @lowest.value, highest: @highest.value } }

pub data TripPeak { value: Fraction, place: Fraction, position: CabinPosition? }

// Returns the positive peak and then the negative one, leaving out any that never occurs.
pub fn Envelope.peaks(self, journey: Trip) -> List<TripPeak> {
  [@highest, @lowest]
    .filter(seen => not seen.value.is_zero())
    .map(seen => confirmed(journey, @effect, seen))
}

// Solves the beam afresh with the cabin there, to find how it has to get there to give the value.
fn confirmed(journey: Trip, effect: Effect, seen: Sighting) -> TripPeak {
  options: List<CabinPosition?> = if seen.cabin is some(at) {
    Approach.all.map(approach => some(CabinPosition { at, approach }))
  } else {
    [none]
  }

  for position in options {
    peak = TripPeak { value: seen.value, place: seen.place, position }
    if occurs(journey, effect, peak) { return peak }
  }

  panic("a peak occurs with the cabin where it was seen")
}

fn occurs(journey: Trip, effect: Effect, peak: TripPeak) -> Bool {
  loaded = journey.beam(peak.position)
  curves = Diagram(loaded, loaded.reactions())
  (left, right) = curves.sides(effect, peak.place)
  if left == peak.value or right == peak.value { return true }

  // A load that's only approaching the place leaves a gap, which has a shear of its own.
  position = peak.position else return false
  if effect != :shear { return false }
  force = journey.force_at(peak.place, position) else return false
  match position.approach {
    :exactly => false
    :from_left => left == peak.value.plus(force)
    :from_right => right == peak.value.minus(force)
  }
}
