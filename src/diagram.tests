import ./beam { Load, Support }
import ./fraction { whole }
import ./samples { Sample, by_section, point, spread, support }

fn diagram_of(supports: [Support], loads: [Load]) -> Diagram {
  subject = Beam { length: whole(6), supports, loads }
  Diagram(subject, subject.reactions())
}

fn simple_span(loads: [Load]) -> Diagram {
  diagram_of([support(:pin, 0), support(:roller, 6)], loads)
}

fn peak(value: Int, places: [(Int, Int)]) -> Peak {
  Peak {
    value: whole(value),
    places: places.map(((from, to)) => Stretch { from: whole(from), to: whole(to) }),
  }
}

test "an even load peaks at wL²/8 in the middle" {
  diagram = simple_span([spread(0, 6, 2)])
  expect diagram.peaks(:shear) == [peak(6, [(0, 0)]), peak(-6, [(6, 6)])]
  expect diagram.peaks(:moment) == [peak(9, [(3, 3)])]
}

test "a peak inside a spread load is found exactly" {
  at = fraction.of(9, 4)
  expect simple_span([spread(0, 3, 4)]).peaks(:moment)
    == [Peak { value: fraction.of(81, 8), places: [Stretch { from: at, to: at }] }]
}

test "a level peak is a stretch, and a tie lists every place" {
  expect simple_span([point(2, 5), point(4, 5)]).peaks(:moment) == [peak(10, [(2, 4)])]
  expect diagram_of([support(:pin, 2), support(:pin, 4)], [spread(0, 6, 1)]).peaks(:moment)
    == [peak(-2, [(2, 2), (4, 4)])]
}

test "a cantilever hogs at its wall" {
  expect diagram_of([support(:wall, 0)], [point(6, 5)]).peaks(:moment) == [peak(-30, [(0, 0)])]
  expect diagram_of([support(:wall, 6)], [point(0, 5)]).peaks(:moment) == [peak(-30, [(6, 6)])]
}

test "a load straight over a support causes no shear" {
  expect simple_span([point(0, 5), point(6, 7)]).peaks(each(Effect.all)) == []
}

test "the segments cover the beam, and agree with the method of sections" (
  sample: Sample,
  effect: Effect,
) {
  subject = sample.beam()
  var reached = zero
  for segment in Diagram(subject, subject.reactions()).segments {
    expect segment.from == reached
    middle = segment.from.plus(segment.to).over(whole(2))
    for at in [segment.from, middle, segment.to] {
      expect segment.value(effect, at) == by_section(subject, effect, at, at == segment.to)
    }

    reached = segment.to
  }

  expect reached == subject.length
}

test "the peaks are reached, and no section goes beyond them" (sample: Sample, effect: Effect) {
  subject = sample.beam()
  diagram = Diagram(subject, subject.reactions())
  for found in diagram.peaks(effect) {
    expect not found.places.is_empty()
    for place in found.places {
      expect [true, false].any(side => by_section(subject, effect, place.from, side) == found.value)
    }
  }

  (lowest, highest) = diagram.range(effect)
  for quarter in 0..=4 * samples.length {
    for side in [true, false] {
      value = by_section(subject, effect, fraction.of(quarter, 4), side)
      expect not value.is_below(lowest) and not highest.is_below(value)
    }
  }
}
