import ./fraction { whole }
import ./samples { Sample, point, spread, support }

fn reactions_of(supports: [Support], loads: [Load]) -> List<Reaction> {
  Beam { length: whole(6), supports, loads }.reactions()
}

fn forces_of(supports: [Support], loads: [Load]) -> List<Fraction> {
  reactions_of(supports, loads).map(reaction => reaction.force)
}

test "the nearer support takes more of a point load" {
  expect forces_of([support(:pin, 0), support(:roller, 6)], [point(2, 10)])
    == [fraction.of(20, 3), fraction.of(10, 3)]
}

test "a spread load acts at its middle" {
  expect forces_of([support(:pin, 0), support(:pin, 6)], [spread(0, 3, 4)]) == [whole(9), whole(3)]
}

test "a load on an overhang lifts the far support" {
  expect forces_of([support(:pin, 0), support(:pin, 4)], [point(6, 10)]) == [whole(-5), whole(15)]
}

test "a wall resists with a moment, at either end" {
  expect reactions_of([support(:wall, 0)], [point(4, 5)])
    == [Reaction { at: whole(0), force: whole(5), couple: whole(20) }]
  expect reactions_of([support(:wall, 6)], [point(4, 5)])
    == [Reaction { at: whole(6), force: whole(5), couple: whole(-10) }]
}

test "an unstable beam is refused, even if its loads happen to balance" {
  loads = [point(0, 5), point(6, 5)]
  expect reactions_of([], loads) fails :no_support
  expect reactions_of([support(each(:pin, :roller), 3)], loads) fails :tips
  expect reactions_of([support(:pin, 3), support(:pin, 3)], loads) fails :tips
  expect reactions_of([support(:roller, 0), support(:roller, 6)], loads) fails :slides
}

test "a beam with more supports than balance can solve is refused" {
  expect reactions_of(
    [support(:pin, 0), support(:roller, 3), support(:roller, 6)],
    [],
  ) fails :indeterminate(3)
  expect reactions_of([support(:wall, 0), support(:roller, 6)], []) fails :indeterminate(3)
  expect reactions_of([support(:wall, 0), support(:wall, 6)], []) fails :indeterminate(4)
}

test "nothing is left to turn the beam about any point" (sample: Sample, pivot: i8) {
  subject = sample.beam()
  arm = whole(pivot)
  held = subject.reactions().map(each => each.force.times(each.at.minus(arm)).plus(each.couple))
  loaded = subject.loads.map(load => load.weight().times(load.center().minus(arm)))
  expect fraction.sum(held) == fraction.sum(loaded)
}
