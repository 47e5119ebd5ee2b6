// A beam that a cabin travels along, and what its supports give on the way.
import ./beam { Beam, Load, Reaction, Support }
import ./crossing { Burden }
import ./fraction { Fraction, zero }
import ./ratio { Ratio }
import ./statics

part proofs/stops

// `ahead` is measured from the cabin's leftmost load.
pub data CabinLoad { ahead: Fraction, force: Fraction }

// A tie goes to the first of these that serves.
pub table Approach | words: Str {
  exactly          | "at"
  from_left        | "just left of"
  from_right       | "just right of"
}

// Where the cabin's leftmost load is. A position of none has the cabin off the beam.
pub data CabinPosition { at: Fraction, approach: Approach }

// `fixed` has the loads that stay put. The cabin's are in order from the left, and all apart.
pub type Trip { pub readonly fixed: Beam, pub readonly cabin: List<CabinLoad> }

// `travels` says which of the beam's loads are the cabin's. Those are point loads, in order from
// the left.
pub fn Trip.new(subject: Beam, travels: [Bool]) -> Trip {
  var fixed = Beam { ..subject, loads: [] }, cabin = List<CabinLoad>(), leftmost = zero
  for index, load in subject.loads {
    if not travels[index] {
      fixed.loads.push(load)
      continue
    }

    :point(at, force) = load else panic("only point loads travel")
    if cabin.is_empty() { leftmost = at }
    ahead = at.minus(leftmost)

    // No cut can pass between loads that are in one place.
    if edit cabin.last() is some(previous) and previous.ahead == ahead {
      previous.force = previous.force.plus(force)
    } else {
      cabin.push(CabinLoad { ahead, force })
    }
  }

  Trip { fixed, cabin }
}

// A load that's right at an end is on the beam, but not one that's only come up to it from outside.
fn Trip.is_on(self, load: CabinLoad, position: CabinPosition) -> Bool {
  claim result == crossing.is_on(load, @fixed, position)

  place = position.at.plus(load.ahead)
  match position.approach {
    :exactly => not (place.is_below(zero) or @fixed.length.is_below(place))
    :from_left => zero.is_below(place) and not @fixed.length.is_below(place)
    :from_right => not place.is_below(zero) and place.is_below(@fixed.length)
  }
}

pub fn Trip.loads_on(self, position: CabinPosition) -> List<CabinLoad> {
  @cabin.filter(load => @is_on(load, position))
}

// Returns the force of the cabin's load that's at a place, if there's one there.
pub fn Trip.force_at(self, place: Fraction, position: CabinPosition) -> Fraction? {
  ahead = place.minus(position.at)
  load = try @cabin.get(@cabin.partition_point(each => each.ahead.is_below(ahead)))
  if load.ahead == ahead { load.force } else { none }
}

// Returns the beam with the cabin there. For an approach, it's the beam that's approached.
pub fn Trip.beam(self, position: CabinPosition?) -> Beam {
  claim result.length == @fixed.length, result.supports == @fixed.supports
  claim crossing.burden_of(result.loads) == @burden(position)

  var loads = @fixed.loads
  for index, load in @cabin {
    invariant crossing.burden_of(loads) == crossing.burden(@fixed, @cabin[..index], position)

    if position is some(there) and @is_on(load, there) {
      loads.push(:point(there.at.plus(load.ahead), load.force))
    }
  }

  Beam { length: @fixed.length, supports: @fixed.supports, loads }
}

pub spec fn Trip.burden(self, position: CabinPosition?) -> Burden {
  crossing.burden(@fixed, @cabin, position)
}

// Returns the positions at which a load comes on or leaves, from the left.
pub fn Trip.stops(self) -> List<Fraction> {
  claim has_stops(result, @fixed, @cabin)

  var stops = List<Fraction>()
  for index, load in @cabin {
    invariant has_stops(stops, @fixed, @cabin[..index])

    stops.push(load.ahead.negated())
    stops.push(@fixed.length.minus(load.ahead))
  }

  spec unsorted = stops
  stops.sort_with((a, b) => a.is_below(b))
  stops.dedup()
  prove every stop in unsorted { stops.has(stop) }
  stops
}

// A support's upward force, or its anticlockwise moment.
pub type Component = force | couple

pub data Extreme { value: Fraction, position: CabinPosition? }

// With the cabin there, that's what balance needs of the support.
pub spec fn Trip.gives(
  self,
  support: Int,
  component: Component,
  position: CabinPosition?,
  value: Ratio,
) -> Bool {
  @burden(position).needs(@fixed.supports, support, component, value)
}

fn Trip.reaction(self, support: Int, component: Component, position: CabinPosition?) -> Extreme {
  claim if succeeds {
    result.position == position and @gives(support, component, position, result.value.value())
  }

  reactions = @beam(position).reactions()
  reaction = reactions[support]
  proof reactions_are_needed(@burden(position), @fixed.supports, reactions, support)
  Extreme { value: if component == :force { reaction.force } else { reaction.couple }, position }
}

// Returns the highest and the lowest that a support gives. It changes at a steady rate from one
// stop to the next, so both are at a stop or beside one.
pub fn Trip.extremes(self, support: Int, component: Component) -> (Extreme, Extreme) {
  // No position of the cabin needs more of the support, or less.
  claim if succeeds {
    every position: CabinPosition? {
      every value: Ratio {
        if @gives(support, component, position, value) {
          ratio.is_within(value, result.1.value.value(), result.0.value.value())
        }
      }
    }
  }

  // Each is needed with the cabin where it says.
  claim if succeeds {
    @gives(support, component, result.0.position, result.0.value.value())
      and @gives(support, component, result.1.position, result.1.value.value())
  }

  stops = @stops()
  var seen = List<Extreme>()
  positions = positions_at(stops)
  for position in positions { seen.push(@reaction(support, component, position)) }

  (highest, lowest) = first_extremes(seen)
  prove every position: CabinPosition? {
    every value: Ratio {
      if @gives(support, component, position, value) {
        ratio.is_within(value, lowest.value.value(), highest.value.value())
      }
    }
  } by {
    @is_ruled_by_stops(
      stops,
      seen,
      support,
      component,
      position,
      value,
      lowest.value.value(),
      highest.value.value(),
    )
  }

  (highest, lowest)
}

// Returns the positions that are worth trying, in the order that settles a tie.
fn positions_at(stops: [Fraction]) -> List<CabinPosition?> {
  claim every position: CabinPosition? {
    if is_tried(position, stops) { result.has(position) }
  }

  var positions: List<CabinPosition?> = [none]
  for at in stops {
    positions.push(CabinPosition { at, approach: :exactly })
    positions.push(CabinPosition { at, approach: :from_left })
    positions.push(CabinPosition { at, approach: :from_right })
  }

  positions
}

fn first_extremes(seen: [Extreme]) -> (Extreme, Extreme) {
  claim seen.has(result.0), seen.has(result.1)
  claim every each in seen {
    ratio.is_within(each.value.value(), result.1.value.value(), result.0.value.value())
  }

  var highest = seen[0], lowest = seen[0]
  for each in seen {
    prove every other: Ratio {
      ratio.chains(other, highest.value.value(), each.value.value())
        and ratio.chains(each.value.value(), lowest.value.value(), other)
    } by {
      ratio.orders(other, highest.value.value(), each.value.value())
      ratio.orders(other, lowest.value.value(), each.value.value())
    }

    if highest.value.is_below(each.value) { highest = each }
    if each.value.is_below(lowest.value) { lowest = each }
  }

  (highest, lowest)
}
