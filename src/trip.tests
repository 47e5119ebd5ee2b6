import ./fraction { whole }
import ./rides { Ride }
import ./samples { point, spread, support }

fn at(position: Int, approach: Approach) -> CabinPosition {
  CabinPosition { at: whole(position), approach }
}

fn extreme(value: Int, position: CabinPosition?) -> Extreme {
  Extreme { value: whole(value), position }
}

fn cantilever(loads: [Load], travels: [Bool]) -> Trip {
  Trip(Beam { length: whole(6), supports: [support(:wall, 0)], loads }, travels)
}

test "the cabin keeps its order and its spacing, and the other loads stay put" {
  trip = cantilever([point(1, 5), spread(2, 4, 1), point(3, 7)], [true, false, true])
  expect trip.beam(at(4, :exactly)).loads == [spread(2, 4, 1), point(4, 5), point(6, 7)]
  expect trip.beam(at(-1, :exactly)).loads == [spread(2, 4, 1), point(1, 7)]
  expect trip.beam(none).loads == [spread(2, 4, 1)]
}

test "a load that's right at an end is on the beam, and one just outside isn't" {
  trip = cantilever([point(0, 5), point(6, 7)], [true, true])
  expect trip.beam(at(0, :exactly)).loads == [point(0, 5), point(6, 7)]
  expect trip.beam(at(0, :from_left)).loads == [point(6, 7)]
  expect trip.beam(at(0, :from_right)).loads == [point(0, 5)]
  expect trip.extremes(0, :force) == (extreme(12, at(0, :exactly)), extreme(0, none))
}

test "a support force that's only approached counts in full" {
  // The upward load relieves the wall until it has left, and then the other is 4 m out.
  trip = cantilever([point(0, 5), point(2, -1)], [true, true])
  expect trip.extremes(0, :force) == (extreme(5, at(4, :from_right)), extreme(-1, at(-2, :exactly)))
  expect trip.extremes(0, :couple) == (extreme(30, at(6, :exactly)), extreme(-2, at(0, :exactly)))
}

test "a support's extremes are the first of the highest and the lowest that any position gives" (
  ride: Ride,
  component: Component,
) {
  trip = ride.trip()
  scenes = rides.positions().map(position => (position, ride.with_cabin(position)))
  for index in 0..trip.fixed.supports.size {
    seen = scenes.map(((position, scene)) => {
      reaction = scene.reactions[index]
      Extreme {
        value: if component == :force { reaction.force } else { reaction.couple },
        position,
      }
    })

    (highest, lowest) = trip.extremes(index, component)
    expect seen.all(
      each => not (highest.value.is_below(each.value) or each.value.is_below(lowest.value))
    )
    expect seen.first_where(each => each.value == highest.value) == highest
    expect seen.first_where(each => each.value == lowest.value) == lowest
  }
}
