import ./beam { Beam }
import ./rides { Ride }
import ./samples { point, spread, support }

// The point loads travel, and the spread ones stay put.
fn trip_of(supports: [Support], loads: [Load]) -> Trip {
  Trip(Beam { length: whole(6), supports, loads }, loads.map(load => load is :point(_, _)))
}

fn simple_span(loads: [Load]) -> Trip { trip_of([support(:pin, 0), support(:roller, 6)], loads) }

fn ranges(journey: Trip, effect: Effect, places: [Int]) -> List<Text> {
  Envelope(journey, effect, places.map(at => whole(at))).ranges
    .map(range => "{range.lowest} to {range.highest}")
}

test "a single load gives each point the most when it's right there" {
  journey = simple_span([point(1, 6)])
  expect ranges(journey, :shear, [0, 2, 6]) == ["0 to 6", "-2 to 4", "-6 to 0"]
  expect ranges(journey, :moment, [0, 2, 3, 6]) == ["0 to 0", "0 to 8", "0 to 9", "0 to 0"]
}

test "the cabin's share is added to that of the loads that stay put" {
  expect ranges(simple_span([spread(0, 6, 2), point(1, 6)]), :moment, [3]) == ["0 to 18"]
}

test "there's no shear between loads that are in one place" {
  expect ranges(simple_span([point(1, 6), point(1, -6)]), :shear, [3]) == ["0 to 0"]
}

test "a point's range leaves out what only the points beside it see" {
  // Left of 3, the 8 gives over 6 before the 4 comes on to lift the overhang. At 3 it comes too
  // late.
  journey = trip_of([support(:pin, 2), support(:roller, 6)], [point(0, -4), point(3, 8)])
  expect ranges(journey, :shear, [3]) == ["-4 to 4"]
}

test "each point's range is just what it sees on the whole trip" (ride: Ride, effect: Effect) {
  envelope = Envelope(ride.trip(), effect, rides.places())
  scenes = rides.positions().map(position => ride.with_cabin(position))
  for index, place in rides.places() {
    var seen = scenes.flat_map(scene => scene.values_at(effect, place)) + [zero]
    seen.sort_with((a, b) => a.is_below(b))
    expect envelope.ranges[index] == Range { lowest: seen[0], highest: seen[seen.size - 1] }
  }
}

// This solves the beam afresh, at positions that are mostly on no grid that the others use.
test "no position of the cabin gives a value beyond the peaks, anywhere on the beam" (
  ride: Ride,
  effect: Effect,
) {
  journey = ride.trip()
  peaks = Envelope(journey, effect, []).range()
  for sevenths in -7 * samples.length..=7 * samples.length {
    loaded = journey.beam(CabinPosition { at: fraction.of(sevenths, 7), approach: :exactly })
    (lowest, highest) = Diagram(loaded, loaded.reactions()).range(effect)
    expect not (lowest.is_below(peaks.lowest) or peaks.highest.is_below(highest))
  }
}

fn peaks_of(journey: Trip, effect: Effect) -> List<Text> {
  Envelope(journey, effect, []).peaks(journey).map(peak => {
    cabin = if peak.position is some(there) { "{there.approach.words} {there.at}" } else { "off" }
    "{peak.value} at {peak.place}, cabin {cabin}"
  })
}

test "a shear that's only approached, as a load comes up to a support, counts in full" {
  expect peaks_of(simple_span([point(1, 6)]), :shear)
    == ["6 at 0, cabin just right of 0", "-6 at 6, cabin just left of 6"]
}

test "two equal loads peak with one a quarter of their spacing from the middle" {
  // That's P (L - a/2)² / 2L, which the right-hand load gives too, at 3.5.
  expect peaks_of(simple_span([point(1, 12), point(3, 12)]), :moment) == ["25 at 2.5, cabin at 2.5"]
}

test "a peak may be under a spread load, with the cabin at an end" {
  // The cabin lifts the overhang, so the pin gives 8 + 1 × 2 / 4, and the peak is 8.5² / (2 × 4).
  journey = trip_of([support(:pin, 0), support(:roller, 4)], [spread(0, 4, 4), point(0, -1)])
  expect peaks_of(journey, :moment) == ["9.03125 at 2.125, cabin at 6"]
}

test "a peak that the cabin only eases, or can't change, has it off the beam" {
  expect peaks_of(simple_span([spread(0, 6, 2), point(1, -1)]), :moment) == ["9 at 3, cabin off"]
}

test "a cabin whose loads cancel gives no peak" {
  expect peaks_of(simple_span([point(1, 6), point(1, -6)]), each(Effect.all)) == []
}

// Says whether the first comes before the second in `rides.positions`, or would if it were there.
fn is_before(first: CabinPosition?, second: CabinPosition?) -> Bool {
  b = second else return false
  a = first else return true
  if a.at == b.at { Int(a.approach) < Int(b.approach) } else { a.at.is_below(b.at) }
}

test "each peak occurs where it says, and at no place or position that wins a tie with it" (
  ride: Ride,
  effect: Effect,
) {
  journey = ride.trip()
  envelope = Envelope(journey, effect, [])
  peaks = envelope.peaks(journey)
  expect peaks.map(peak => peak.value)
    == [envelope.range().highest, envelope.range().lowest].filter(value => value != zero)

  for peak in peaks {
    expect ride.with_cabin(peak.position).values_near(effect, peak.place).has(peak.value)

    var positions = rides.positions()
    if peak.position is some(there) {
      positions.extend(Approach.all.map(approach => some(CabinPosition { ..there, approach })))
    }

    for position in positions {
      scene = ride.with_cabin(position)
      for place in rides.places() + [peak.place] {
        for value in scene.values_near(effect, place) {
          expect not whole(1).is_below(value.over(peak.value))
          if value == peak.value {
            expect not place.is_below(peak.place)
            expect place != peak.place or not is_before(position, peak.position)
          }
        }
      }
    }
  }
}
