// A test for each of the limits in README.md, in the same order.
import server/scenarios
import ./main { expect_refusal }
import ./page
import ./printed { lines_under }
import ./report

const bar = "========================="
const pins = "^                       ^"
const span = "|<-------- 6 m -------->|"

test "a point load that's in step with a row is part of it" {
  expect lines_under("Loads", [
    "   2 kN/m      5 kN",
    "v   v   v   v   v",
    "=====================",
    "^                   o",
    "|<------ 10 m ----->|",
  ])[0] == "2 kN/m  from 0 m to 8 m*  16 kN down"
}

test "upward rows on different lines each stop at their own last head" {
  expect lines_under("Loads", [
    "2 kN/m",
    "^ ^ ^   3 kN/m",
    "| | | ^ ^ ^",
    "===========",
    "^         o",
    "|<- 5 m ->|",
  ]) == ["2 kN/m  from 0 m to 2 m*  4 kN up", "3 kN/m  from 3 m* to 5 m  6 kN up"]
}

test "lengths in a chain aren't measured from a common origin" {
  expect lines_under("Beam", [
    "         v 1 kN",
    "===================",
    "^                 o",
    "|--2 m-->|--6 m-->|",
  ]) == ["from 0 m to 8 m"]
}

test "a row whose short arrows all stop at a label is solved as even" {
  expect lines_under("Loads", ["6 kN/m| |", "v v v v v", "=========", "^       o", "|--4 m--|"])
    == ["6 kN/m  from 0 m to 4 m  24 kN down"]
}

test "a row whose only tall arrows are two equal ends is solved as even" {
  expect lines_under("Loads", ["  1 kN/m", "|           |", "v   v   v   v", bar, pins, span])
    == ["1 kN/m  from 0 m to 3 m*  3 kN down"]
}

test "a length on an outside arrow's tail measures the stretch that it's written in" {
  loads = "    10 kN      5 kN\n    v          v"
  outside = "->| |<-- 0.3 m |<-- 4 m ->|"
  expect lines_under("Loads", [loads, "  {bar}", "  {pins}", outside, "  {span}"])
    == ["10 kN  at 1.7 m  10 kN down", "5 kN   at 2 m    5 kN down"]
}

test "a bare | under the beam isn't a support" {
  prop = "^           |           ^"
  expect lines_under("Support forces", ["10 kN", "v", bar, prop, "/".repeat(25), span])
    == ["pin  at 0 m  10 kN up", "pin  at 6 m  0 kN"]
}

test "an O under a support is a wheel" {
  expect lines_under("Support forces", ["10 kN", "v", bar, pins, "O", span])
    == ["roller  at 0 m  10 kN up", "pin     at 6 m  0 kN"]
}

test "near another support, o1 and B oC are its name, and a roller is lost" {
  name = each("o1", "B oC")
  expect lines_under("Support forces", ["10 kN", "v", bar, "{pins} {name}", span])[1..]
    == ["{name} (pin)  at 6 m  0 kN"]
}

test "a name goes to one load, even from over the gap between two" {
  loads = "   cabin\n1 kN    2 kN\nv       v"
  expect lines_under("Loads", [loads, bar, pins, span])
    == ["cabin 1 kN  at 0 m   1 kN down", "2 kN        at 2 m*  2 kN down"]
}

test "half of is only a name" {
  expect lines_under("Support forces", ["half of 10 kN", "v", bar, pins, span])
    == ["pin  at 0 m  10 kN up", "pin  at 6 m  0 kN"]
}

test "a name in capitals is refused if it begins or ends with an O" with scenarios {
  lines = [
    "        10 kN",
    "          v",
    "  =========================",
    "  ^                       o",
    " IN                      {each("OUT", "TWO")}",
    "  |<-2 m->|<---- 4 m ---->|",
  ]

  expect_refusal("", lines, "line 5, column 26", "wheel")
}

test "a no-break space in a label is refused, unless a name rejoins its load" {
  expect report.write(["9\u{a0}kN", "v", bar, pins, span].join("\n")) fails page.Mistake {
    at: some(_),
    ..,
  }

  expect lines_under("Loads", ["snow\u{a0}2 kN/m", "v".repeat(25), bar, pins, span])
    == ["snow 2 kN/m  from 0 m to 6 m  12 kN down"]
}
