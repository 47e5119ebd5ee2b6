import ./fraction { whole }

pub fn step_of(text: Str) -> Step { Step.read(text) else panic("that's a length above zero") }

test "a step is a length, written as in a sketch" {
  expect step_of(each("0.25m", ".25 m", "1/4 m", "25cm", "250 mm")).length == fraction.of(1, 4)
  expect step_of(each("6in", "1/2 ft")).length == fraction.of(1524, 10_000)
}

test "anything but a length above zero isn't a step" {
  expect Step.read(each("0m", "0.0 mm", "0/2 m", "-1m", "+1m", "1/0 m", "/3 m", "1e3m")) is none
  expect Step.read(each("", "1", "m", "1 M", "1 yd", "1 kN", "1 kN/m", "1  m")) is none
  expect Step.read(each("L = 1 m", "1 m each", "5 ft 6 in", "1 m|", "1 m\n2 m", "# 1 m")) is none
}

test "a position goes to the nearest step from the datum, and halfway goes right on both sides" {
  for (hundredths, expected) in [
    (110, "1.1"),
    (134, "1.1"),
    (135, "1.6"),
    (85, "1.1"),
    (84, "0.6"),
    (-15, "0.1"),
    (-16, "-0.4"),
  ] {
    expect "{step_of("0.5m").nearest(fraction.of(hundredths, 100), fraction.of(11, 10))}"
      == expected
  }
}

test "a position may be more steps away than an Int holds" {
  expect step_of("1/1000000000000000000000000000000 m").nearest(whole(7), zero) == whole(7)
}
