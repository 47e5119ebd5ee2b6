fn value_of(amount: Str, unit: Str) -> Fraction? {
  Quantity { amount: try fraction.parse(amount), unit: try parse(unit) }.value()
}

test "each unit has its defined size" {
  expect value_of("2.5", "m") == fraction.of(5, 2)
  expect value_of("1", "kN") == fraction.whole(1000)
  expect value_of("1000", "mm") == value_of("100", "cm")
  expect value_of("1", "in") == value_of("25.4", "mm")
  expect value_of("1", "ft") == value_of("12", "in")
  expect value_of("1", "MN") == value_of("1000", "KN")
  expect value_of("1", "kg") == value_of("9.80665", "N")
  expect value_of("1", "t") == value_of("1000", "kg")
  expect value_of("1", "lb") == value_of("0.45359237", "kg")
  expect value_of("1", "kips") == value_of("1000", "lbf")
  expect value_of("3", "N/mm") == value_of("3", "kN/m")
}

test "other units aren't guessed at" {
  expect parse(each("", "kNm", "mN", "M", "kN/m2", "m/kN", "kN/", "/m")) is none
}
