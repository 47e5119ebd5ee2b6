import ./labeling { described }

test "an arrow points down or up, with or without a shaft" {
  sketch = ["1 kN          3 kN", " |     2 kN    ^    4 kN", " v      ↓      |     ↑"]

  expect described(sketch) == "1 kN down 1-1, 2 kN down 8-8, 3 kN up 15-15, 4 kN up 21-21"
}

test "a row may have a bar, with its label over or in it" {
  expect described(["  2 kN/m", "_________", "|   |   |", "v   v   v"]) == "2 kN/m down 0-8"
  expect described(["+-- 2 kN/m --+", "v            v"]) == "2 kN/m down 0-13"
}

test "a minus sign isn't dropped" { expect described(["-5 kN", "v"]).ends_with("(more)") }

test "a minus sign isn't taken for the end of a bar that's drawn in other strokes" {
  expect described(["____-5 kN/m____", "v v v v v v v v"])
    .starts_with("line 1, column 5: this - looks like a minus sign")
}

// In a bar of hyphens, one more couldn't be told from the rest.
test "a load in a bar is read without a minus sign, and refused with one" {
  bar = each("", "+", "├") + each("_", "─").repeat(each(2..=4))
  head = each("v", "^")
  (label, arrows) = each(("5 kN/m", head.repeat(12)), (".5 kN", " ".repeat(6) + head))
  expect described([bar + label, arrows]).starts_with(label)
  expect described(["{bar}-{label}", arrows]).contains("minus sign")
}

test "an arrow that misses the beam, or points both ways, is refused" {
  expect described([" ".repeat(30) + "v 1 kN"]) == "line 1, column 31: this arrow misses the beam"
  expect described(["^", "| 1 kN", "v"]) == "line 1, column 1: this arrow has a head at each end"
}
