// Whether a row is even.
import server/scenarios { CommandResult, run_command }
import ./labeling { described, marks_at }
import ./main { with_tool }
import ./printed { forces_of, lines_under }
import ./sketch { refusal_of }

type Height = Int where 1 <= it <= 4

type Heights = List<Height> where 2 <= it.size <= 7

// Draws arrows four columns apart. They stand on the beam, or else hang from one line.
fn row_of(heights: [Height], is_upward: Bool, is_hanging: Bool) -> List<Text> {
  tallest = heights.max() else panic("a row has arrows")
  List.filled_by(tallest, row => {
    cells = heights.map(height => {
      top = if is_hanging { 0 } else { tallest - height }
      bottom = top + height - 1
      if row < top or row > bottom {
        " "
      } else if is_upward {
        if row == top { "^" } else { "|" }
      } else {
        if row == bottom { "v" } else { "|" }
      }
    })

    cells.join("   ")
  })
}

test "a row is read as one spread load just if it's level or a box" (
  heights: Heights,
  is_upward: Bool,
  is_hanging: Bool,
  label_over: u8,
) {
  last = heights.size - 1
  label = " ".repeat(Int(label_over) % (4 * last + 1)) + "2 kN/m"
  found = described([label, row_of(heights, is_upward, is_hanging).join("\n")])

  inner = heights[1..last]
  is_level = heights.all(height => height == heights[0])
  is_box = heights[0] == heights[last] and inner.all(height => height == inner[0] < heights[0])
  has_level_heads = is_upward == is_hanging
  if is_level or (is_box and has_level_heads) {
    expect found == "2 kN/m {if is_upward { "up" } else { "down" }} 0-{4 * last}"
  } else {
    expect found.starts_with("line ")
    expect found.contains("height") == not is_box
  }
}

test "a spread load whose arrows differ in height is refused" with scenarios {
  tapering = [
    "                6 kN/m",
    "                   |",
    "               |   |",
    "           |   |   |",
    "       |   |   |   |",
    "   v   v   v   v   v",
  ].join("\n")
  force_forgotten = ["           |", "    2 kN/m |", "   v v v v v v v v v"].join("\n")
  span = "\n   =================\n   ^               o\n   |<---- 6 m ---->|\n"
  reason = "this arrow differs in height from others in its row: a spread load must be even, and a "
    + "point load needs its own force"

  with_tool(() => {
    expect run_command("", input: tapering + span)
      == CommandResult { exit_code: 1, stderr: "beams: line 6, column 8: {reason}\n" }
    expect run_command("", input: force_forgotten + span)
      == CommandResult { exit_code: 1, stderr: "beams: line 3, column 12: {reason}\n" }
  })
}

test "a taper is refused for its height, wherever its labels are" {
  taper = "        |\n    |   |\nv   v   v"
  expect described([each("1 kN/m  6 kN/m", "            6 kN/m"), taper]).contains("height")
}

test "an arrow with its own force may be any height, and doesn't excuse the rest" {
  expect described(["2 kN/m", "|   |   |", "v   v   v   v 5 kN"])
    == "2 kN/m down 0-12, 5 kN down 12-12"
  expect described(["2 kN/m", "    |   |", "v   v   v   v 5 kN"]).contains("height")
}

test "a boxed spread load may have a taller point load in it" {
  expect lines_under("Loads", [
    "         10 kN",
    "           |",
    "   +-2 kN/m|-------+",
    "   |       |       |",
    "   v v v v v v v v v",
    "   =================",
    "   ^               o",
    "   |<-2 m->|<-4 m->|",
  ]) == ["2 kN/m  from 0 m to 6 m  12 kN down", "10 kN   at 2 m           10 kN down"]
}

test "an upward arrow's shaft may run into a wall" {
  load = ["2 kN/m", "^ ^ ^ ^ ^"].join("\n")
  shafts = each("| | | | |", "|       |", "|", "| | | | |\n|")
  expect refusal_of([load, shafts, "|========", "|--4 m--|"]) == "accepted"
  expect refusal_of([load, "  | | | |", "|========", "|--4 m--|"]).contains("height")
}

test "a label may cut shafts short" {
  shafts = each(
    "|  |2 kN/m  |",
    "2 kN/m|  |  |",
    "|  |2 kN/m  |\n|  |  |  |  |",
    "|  |        |\n|  |2 kN/m  |",
    "|   2 kN/m  |",
  )

  expect described([shafts, "v  v  v  v  v"]) == "2 kN/m down 0-12"
  expect described(["|  2 kN/m | |", "v v v v v v v"]) == "2 kN/m down 0-12"
}

test "a name between the tails of two whole shafts doesn't hide them" {
  expect described([" snow", "|    |", "|    | 2 kN/m", "v    v    v"]) == "snow 2 kN/m down 0-10"
}

type Pitch = Int where 1 <= it <= 3

type Spaces = Int where 0 <= it <= 3

test "a label across an even row may have one space on each side, but no more" (
  pitch: Pitch,
  before: Spaces,
  after: Spaces,
  label_over: u8,
  is_upward: Bool,
  is_tall: Bool,
) {
  columns = List.filled_by(12 / pitch + 1, index => index * pitch)
  first = Int(label_over) % 13
  cut = columns.filter(column => first - before <= column < first + 6 + after)
  tall = columns.filter(column => not cut.has(column))

  var tails = marks_at(tall, "|").pad_end(19)
  tails = "{tails[..first]}2 kN/m{tails[first + 6..]}"
  var lines: List<Text> = [tails, marks_at(columns, if is_upward { "^" } else { "v" })]
  if is_tall { lines.insert(1, marks_at(columns, "|")) }
  if is_upward { lines.reverse() }
  found = described([lines.join("\n")])

  is_box = tall == [0, 12]
  is_even = tall.is_empty() or is_box or cut.all(column => first - 1 <= column <= first + 6)
  expect found.contains("differs in height") == not is_even

  // A label that cuts an upward shaft is under its row, so it's refused for that, spaces or not.
  if is_even and not is_upward { expect found == "2 kN/m down 0-12" }
}

test "a label with a space on each side doesn't make a spread load uneven" {
  load = "  |||||||| 2 kN/m |||||||||\n  vvvvvvvvvvvvvvvvvvvvvvvvv"
  expect forces_of(load, [printed.bare_span, "  |<-------- 6 m -------->|"])
    == printed.forces_for_row
}

test "shafts that are short beyond a label's spaces are still refused" with scenarios {
  lines = [
    "  2 kN/m        | | | | | |",
    "  v v v v v v v v v v v v v",
    "  =========================",
    "  ^                       o",
    "  |<-------- 6 m -------->|",
  ]

  with_tool(() => {
    result = run_command("", input: lines.join("\n"))
    expect result.exit_code == 1 and result.stdout == ""
    expect result.stderr.starts_with("beams: line 2, column 11: this arrow differs in height")
  })
}

test "a label doesn't excuse a tall arrow, or a short one that it misses" {
  for (lines, place) in [
    ("  2 kN/m\n    |\nv v v v v v", "line 3, column 5"),
    ("2 kN/m  cabin\n          |\nv v v v v v", "line 3, column 11"),
    ("|   2 kN/m| |\nv v v v v v v", "line 2, column 3"),
    ("|--2 kN/m-| |\nv v v v v v v", "line 2, column 3"),
    ("  2 kN/m\n        |\nv v v v v v", "line 3, column 9"),
    ("        |\n 6 kN/m |\nv   v   v", "line 3, column 1"),
    ("        |\n6 kN/m  |\nv   v   v", "line 3, column 1"),
  ] {
    expect described([lines]).starts_with("{place}: this arrow differs in height")
  }
}
