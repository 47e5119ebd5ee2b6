// A beam that a cabin travels along, and what its supports give on the way.
import ./beam { Beam, Load, Reaction }
import ./fraction { Fraction, zero }

// `ahead` is measured from the cabin's leftmost load.
pub data CabinLoad { ahead: Fraction, force: Fraction }

// A tie goes to the first of these that serves.
pub table Approach | words: Str {
  exactly          | "at"
  from_left        | "just left of"
  from_right       | "just right of"
}

// Where the cabin's leftmost load is. A position of none has the cabin off the beam.
pub data Position { at: Fraction, approach: Approach }

// `fixed` has the loads that stay put. The cabin's are in order from the left, and all apart.
pub type Trip { pub readonly fixed: Beam, pub readonly cabin: List<CabinLoad> }

// `travels` says which of the beam's loads are the cabin's. Those are point loads, in order from
// the left.
pub fn Trip.new(subject: Beam, travels: [Bool]) -> Trip {
  var fixed = Beam { ..subject, loads: [] }, cabin = List<CabinLoad>(), leftmost = zero
  for index, load in subject.loads {
    if not travels[index] {
      fixed.loads.push(load)
      continue
    }

    :point(at, force) = load else panic("only point loads travel")
    if cabin.is_empty() { leftmost = at }
    ahead = at.minus(leftmost)

    // No cut can pass between loads that are in one place.
    if edit cabin.last() is some(previous) and previous.ahead == ahead {
      previous.force = previous.force.plus(force)
    } else {
      cabin.push(CabinLoad { ahead, force })
    }
  }

  Trip { fixed, cabin }
}

// A load that's right at an end is on the beam, but not one that's only come up to it from outside.
fn Trip.is_on(self, load: CabinLoad, position: Position) -> Bool {
  place = position.at.plus(load.ahead)
  match position.approach {
    :exactly => not (place.is_below(zero) or @fixed.length.is_below(place))
    :from_left => zero.is_below(place) and not @fixed.length.is_below(place)
    :from_right => not place.is_below(zero) and place.is_below(@fixed.length)
  }
}

pub fn Trip.loads_on(self, position: Position) -> List<CabinLoad> {
  @cabin.filter(load => @is_on(load, position))
}

// Returns the force of the cabin's load that's at a place, if there's one there.
pub fn Trip.force_at(self, place: Fraction, position: Position) -> Fraction? {
  ahead = place.minus(position.at)
  load = try @cabin.get(@cabin.partition_point(each => each.ahead.is_below(ahead)))
  if load.ahead == ahead { load.force } else { none }
}

// Returns the beam with the cabin there. For an approach, it's the beam that's approached.
pub fn Trip.beam(self, position: Position?) -> Beam {
  var loaded = @fixed
  if position is some(there) {
    for load in @loads_on(there) {
      loaded.loads.push(:point(there.at.plus(load.ahead), load.force))
    }
  }

  loaded
}

// Returns the positions at which a load comes on or leaves, from the left.
pub fn Trip.stops(self) -> List<Fraction> {
  var stops =
    @cabin.map(load => load.ahead.negated()) + @cabin.map(load => @fixed.length.minus(load.ahead))
  stops.sort_with((a, b) => a.is_below(b))
  stops.dedup()
  stops
}

// A support's upward force, or its anticlockwise moment.
pub type Component = force | couple

pub data Extreme { value: Fraction, position: Position? }

fn Trip.reaction(self, support: Int, component: Component, position: Position?) -> Extreme {
  reaction = @beam(position).reactions()[support]
  Extreme { value: if component == :force { reaction.force } else { reaction.couple }, position }
}

// Returns the highest and the lowest that a support gives. It changes at a steady rate from one
// stop to the next, so both are at a stop or beside one.
pub fn Trip.extremes(self, support: Int, component: Component) -> (Extreme, Extreme) {
  var highest = @reaction(support, component, none), lowest = highest
  for at in @stops() {
    for approach in Approach.all {
      next = @reaction(support, component, Position { at, approach })
      if highest.value.is_below(next.value) { highest = next }
      if next.value.is_below(lowest.value) { lowest = next }
    }
  }

  (highest, lowest)
}
