type Denominator = Int where 1 <= it <= 1000

test "equal values are equal fractions" (top: i16, bottom: Denominator, factor: Denominator) {
  expect of(top * factor, bottom * factor) == of(top, bottom)
}

test "each operation is undone by its opposite" (a: Int, b: Denominator, c: Int, d: Denominator) {
  (x, y) = (of(a, b), of(c, d))
  expect x.plus(y).minus(y) == x
  if not y.is_zero() { expect x.times(y).over(y) == x }
}

test "decimals and fractions are read exactly" {
  expect parse("12") == whole(12)
  expect parse("0.1") == of(1, 10)
  expect parse(".50") == of(1, 2)
  expect parse("10/3") == of(10, 3)
}

test "a malformed number isn't read" {
  expect parse(each("", ".", "1.2.3", "1/0", "1/", "1/2/3", "-1", "1,5", "1e3")) is none
}

test "a number is shown exactly, with a rounded decimal where that helps" {
  expect "{zero} {whole(100)} {of(-5, 2)} {of(1, 64)}" == "0 100 -2.5 0.015625"
  expect "{of(-20, 3)}" == "-20/3 ≈ -6.667"
  expect "{of(1, 30_000)}" == "1/30000 ≈ 0.00003333"
  expect "{of(20, 3).brief()} {of(5, 2).brief()}" == "≈6.667 2.5"
}
