import ./beam { Beam }
import ./rides { Ride }
import ./samples { point, spread, support }

// The point loads travel, and the spread ones stay put.
fn trip_of(supports: [Support], loads: [Load]) -> Trip {
  Trip(Beam { length: whole(6), supports, loads }, loads.map(load => load is :point(_, _)))
}

fn simple_span(loads: [Load]) -> Trip { trip_of([support(:pin, 0), support(:roller, 6)], loads) }

fn ranges(journey: Trip, effect: Effect, places: [Int]) -> List<Text> {
  Envelope(journey, effect, places.map(at => whole(at))).ranges
    .map(range => "{range.lowest} to {range.highest}")
}

test "a single load gives each point the most when it's right there" {
  journey = simple_span([point(1, 6)])
  expect ranges(journey, :shear, [0, 2, 6]) == ["0 to 6", "-2 to 4", "-6 to 0"]
  expect ranges(journey, :moment, [0, 2, 3, 6]) == ["0 to 0", "0 to 8", "0 to 9", "0 to 0"]
}

test "the cabin's share is added to that of the loads that stay put" {
  expect ranges(simple_span([spread(0, 6, 2), point(1, 6)]), :moment, [3]) == ["0 to 18"]
}

test "there's no shear between loads that are in one place" {
  expect ranges(simple_span([point(1, 6), point(1, -6)]), :shear, [3]) == ["0 to 0"]
}

test "each point's range is just what it sees on the whole trip" (ride: Ride, effect: Effect) {
  envelope = Envelope(ride.trip(), effect, rides.places())
  scenes = rides.positions().map(position => ride.with_cabin(position))
  for index, place in rides.places() {
    var seen = scenes.flat_map(scene => scene.values(effect, place)) + [zero]
    seen.sort_with((a, b) => a.is_below(b))
    expect envelope.ranges[index] == Range { lowest: seen[0], highest: seen[seen.size - 1] }
  }
}

// This solves the beam afresh, at positions that are mostly on no grid that the others use.
test "no position of the cabin gives a value beyond the peaks, anywhere on the beam" (
  ride: Ride,
  effect: Effect,
) {
  journey = ride.trip()
  peaks = Envelope(journey, effect, []).range()
  for sevenths in -7 * samples.length..=7 * samples.length {
    loaded = journey.beam(Position { at: fraction.of(sevenths, 7), approach: :exactly })
    (lowest, highest) = Diagram(loaded, loaded.reactions()).range(effect)
    expect not (lowest.is_below(peaks.lowest) or peaks.highest.is_below(highest))
  }
}
