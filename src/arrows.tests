import ./labeling { read_loads }

// Returns the loads that are drawn over a beam of 30 columns, or the refusal.
fn described(lines: [Str]) -> Text {
  {
    var drawing = page.parse(lines.join("\n") + "\n" + "=".repeat(30))
    outline = frame.read_beam(edit drawing)
    loads = read_loads(edit drawing, outline).map(load => {
      "{load.text()} {if load.is_upward { "up" } else { "down" }} {load.area.left}-{load.area.right}"
    })

    loads.join(", ") + if drawing.strokes.is_empty() { "" } else { " (more)" }
  } catch e {
    "{e}"
  }
}

test "an arrow points down or up, with or without a shaft" {
  sketch = ["1 kN          3 kN", " |     2 kN    ^    4 kN", " v      ↓      |     ↑"]

  expect described(sketch) == "1 kN down 1-1, 2 kN down 8-8, 3 kN up 15-15, 4 kN up 21-21"
}

test "a row may be dense, sparse or squeezed at its end" {
  expect described([
    "  2 kN/m",
    each("vvvvvvvvvvvv", "v  v  v  v v", "v v v v v vv", "v          v"),
  ]) == "2 kN/m down 0-11"
}

test "a row that grows denser isn't read as one even load" {
  expect described(["2 kN/m", "v v v v vvvvvvvv"])
    .starts_with("line 2, column 10: this arrow is closer to its neighbors")
  expect described(["6 kN/m", "v   v   v  v  v v vvv"])
    .starts_with("line 2, column 12: this arrow is closer to its neighbors")
  expect described(["2 kN/m         1 kN  1 kN", "v     v     v    v    v"])
    .starts_with("line 2, column 18: this arrow is closer to its neighbors")
}

test "a row may have a bar, with its label over or in it" {
  expect described(["  2 kN/m", "_________", "|   |   |", "v   v   v"]) == "2 kN/m down 0-8"
  expect described(["+-- 2 kN/m --+", "v            v"]) == "2 kN/m down 0-13"
}

test "a wider gap separates two rows, or a row from a point load" {
  expect described(["1 kN/m  2 kN/m", "vvvvvvv vvvvvv"]) == "1 kN/m down 0-6, 2 kN/m down 8-13"
  expect described(["1 kN  2 kN   3 kN/m", "v     v    v   v   v"])
    == "1 kN down 0-0, 2 kN down 6-6, 3 kN/m down 11-19"
}

test "a row isn't cut short because the next load is drawn more densely" {
  expect described(["  2 kN/m         5 kN/m", "v    v    v    v v v v v v"])
    .starts_with("line 2, column 16: this arrow is in step with the row beside it")
  expect described(["2 kN/m        4 kN   9 kN", "v       v       v    v"])
    .starts_with("line 2, column 17: this arrow is in step with the row beside it")
}

test "evenly spaced arrows that each have a force aren't a row" {
  expect described(["1 kN  2 kN  3 kN", "v     v     v"])
    == "1 kN down 0-0, 2 kN down 6-6, 3 kN down 12-12"
}

test "a point load may stand in a row or over it" {
  expect described(["          5 kN", "2 kN/m     |", "vvvvvvvvvvvv"])
    == "2 kN/m down 0-11, 5 kN down 11-11"
  expect described(["2 kN/m  v 5 kN", "vvvvvvvvvvvvvvvv"]) == "2 kN/m down 0-15, 5 kN down 8-8"
}

test "rows may be stacked" {
  expect described(["1 kN/m", "vvvvvv 3 kN/m", "vvvvvvvvvvvvvvvv"])
    == "1 kN/m down 0-5, 3 kN/m down 0-15"
}

test "a name over a load joins its label" {
  expect described(["cabin", "8 kN", " v"]) == "cabin 8 kN down 1-1"
}

test "a name over a label goes with that label, and not to a load further down" {
  expect described(["           cabin", "        v  8 kN", "2 kN/m", "vvvvvvvvvvvvvvvvvv"])
    == "2 kN/m down 0-17, cabin 8 kN down 8-8"
  expect described(["1 kN v cabin", "       8 kN", "        v"])
    .contains("could belong to more than one load")
}

test "a row's last arrow isn't lost to the name beside it" {
  expect described([each("v v v v = 2 kN/m", "v v v vw = 2 kN/m")])
    .starts_with("line 1, column 7: this v could be an arrow or part of a name")
}

test "a minus sign isn't dropped" { expect described(["-5 kN", "v"]).ends_with("(more)") }

test "a minus sign isn't taken for the end of a bar that's drawn in other strokes" {
  expect described(["____-5 kN/m____", "v v v v v v v v"])
    .starts_with("line 1, column 5: this - looks like a minus sign")
}

// In a bar of hyphens, one more couldn't be told from the rest.
test "a load in a bar is read without a minus sign, and refused with one" {
  bar = each("", "+", "├") + each("_", "─").repeat(each(2..=4))
  head = each("v", "^")
  (label, arrows) = each(("5 kN/m", head.repeat(12)), (".5 kN", " ".repeat(6) + head))
  expect described([bar + label, arrows]).starts_with(label)
  expect described(["{bar}-{label}", arrows]).contains("minus sign")
}

test "an arrow with no label is refused, even next to a row" {
  expect described(["v"]).starts_with("line 1, column 1: this arrow has no label")
  expect described(["2 kN/m", "vvvvvv   v       v"])
    .starts_with("line 2, column 10: this arrow has no label")
}

test "an arrow that's out of step doesn't join a row because another is further off" {
  expect described(["2 kN/m", "v v v v  v" + each("", "          v 5 kN")])
    .starts_with("line 2, column 10: this arrow has no label")
}

test "a label of the wrong kind is refused" {
  expect described(["12 kN", "vvvvvv"]).contains("or write a spread load as in 2 kN/m")
  expect described(["2 kN/m", "v"]).contains("has no row of arrows of its own")
}

test "an arrow that misses the beam, or points both ways, is refused" {
  expect described([" ".repeat(30) + "v 1 kN"]) == "line 1, column 31: this arrow misses the beam"
  expect described(["^", "| 1 kN", "v"]) == "line 1, column 1: this arrow has a head at each end"
}

type Height = Int where 1 <= it <= 4
type Heights = List<Height> where 2 <= it.size <= 7

// Draws arrows four columns apart. They stand on the beam, or else hang from one line.
fn row_of(heights: [Height], is_upward: Bool, is_hanging: Bool) -> List<Text> {
  tallest = heights.max() else panic("a row has arrows")
  List.filled_by(tallest, row => {
    cells = heights.map(height => {
      top = if is_hanging { 0 } else { tallest - height }
      bottom = top + height - 1
      if row < top or row > bottom {
        " "
      } else if is_upward {
        if row == top { "^" } else { "|" }
      } else {
        if row == bottom { "v" } else { "|" }
      }
    })

    cells.join("   ")
  })
}

test "a row is read as one spread load just if it's level or a box" (
  heights: Heights,
  is_upward: Bool,
  is_hanging: Bool,
  label_over: u8,
) {
  last = heights.size - 1
  label = " ".repeat(Int(label_over) % (4 * last + 1)) + "2 kN/m"
  found = described([label, row_of(heights, is_upward, is_hanging).join("\n")])

  inner = heights[1..last]
  is_level = heights.all(height => height == heights[0])
  is_box = heights[0] == heights[last] and inner.all(height => height == inner[0] < heights[0])
  has_level_heads = is_upward == is_hanging
  if is_level or (is_box and has_level_heads) {
    expect found == "2 kN/m {if is_upward { "up" } else { "down" }} 0-{4 * last}"
  } else {
    expect found.starts_with("line ")
    expect found.contains("height") == not is_box
  }
}

test "a label may cut shafts short" {
  shafts = each(
    "|  |2 kN/m  |",
    "2 kN/m|  |  |",
    "|  |2 kN/m  |\n|  |  |  |  |",
    "|  |        |\n|  |2 kN/m  |",
    "|   2 kN/m  |",
  )

  expect described([shafts, "v  v  v  v  v"]) == "2 kN/m down 0-12"
  expect described(["|  2 kN/m | |", "v v v v v v v"]) == "2 kN/m down 0-12"
}

test "a name between the tails of two whole shafts doesn't hide them" {
  expect described([" snow", "|    |", "|    | 2 kN/m", "v    v    v"]) == "snow 2 kN/m down 0-10"
}

type Pitch = Int where 1 <= it <= 3
type Spaces = Int where 0 <= it <= 3

test "a label across an even row may have one space on each side, but no more" (
  pitch: Pitch,
  before: Spaces,
  after: Spaces,
  label_over: u8,
  is_upward: Bool,
  is_tall: Bool,
) {
  columns = List.filled_by(12 / pitch + 1, index => index * pitch)
  first = Int(label_over) % 13
  cut = columns.filter(column => first - before <= column < first + 6 + after)
  tall = columns.filter(column => not cut.has(column))

  var tails = marks_at(tall, "|").pad_end(19)
  tails = "{tails[..first]}2 kN/m{tails[first + 6..]}"
  var lines: List<Text> = [tails, marks_at(columns, if is_upward { "^" } else { "v" })]
  if is_tall { lines.insert(1, marks_at(columns, "|")) }
  if is_upward { lines.reverse() }
  found = described([lines.join("\n")])

  is_box = tall == [0, 12]
  is_even = tall.is_empty() or is_box or cut.all(column => first - 1 <= column <= first + 6)
  expect found.contains("differs in height") == not is_even

  // A label that cuts an upward shaft is under its row, so it's refused for that, spaces or not.
  if is_even and not is_upward { expect found == "2 kN/m down 0-12" }
}

fn marks_at(columns: [Int], mark: Str) -> Text {
  var line = ""
  for column in columns { line = line.pad_end(column) + mark }
  line
}

type Step = Int where 1 <= it <= 8
type ArrowCount = Int where 2 <= it <= 4

// Evenly spaced arrows, which are one spread load or else several point loads.
data Run { step: Step, count: ArrowCount }

fn Run.columns(self, first: Int) -> List<Int> {
  List.filled_by(@count, index => first + index * @step)
}

// Returns the columns of each load's ends, or none if they're refused.
fn ends_read(lines: [Text]) -> List<(Int, Int)>? {
  {
    var drawing = page.parse(lines.join("\n") + "\n" + "=".repeat(80))
    outline = frame.read_beam(edit drawing)
    read_loads(edit drawing, outline).map(load => (load.area.left, load.area.right))
  } catch _ {
    none
  }
}

test "arrows that change from one step to another are never one even load" (
  runs: [Run; 3],
  is_upward: Bool,
) {
  // A step that's kept for just one gap could be a squeeze.
  var columns: List<Int> = [0]
  for run in runs {
    for _ in 0..run.count { columns.push(columns[columns.size - 1] + 1 + run.step % 4) }
  }

  found = ends_read(["1N/m", marks_at(columns, if is_upward { "^" } else { "v" })])
  is_even = runs.all(run => run.step % 4 == runs[0].step % 4)
  expect (columns, found is not none) == (columns, is_even)
}

test "a row is still even with an arrow squeezed into its middle, or a point load between two" {
  expect described(["2 kN/m", each("v  v  v v  v  v", "v v v vv v v vv")]) == "2 kN/m down 0-14"
  expect described(["       1N", "1 N/m  |", "v v v vvv v v"]) == "1 N/m down 0-12, 1N down 7-7"
}

test "two rows on a line are read as meant, or refused if they meet or nearly do" (
  left: Run,
  right: Run,
  is_upward: Bool,
) {
  for between in 0..=10 {
    first = left.columns(4)
    second = right.columns(first[left.count - 1] + between)
    meant = [first, second].map(row => (row[0], row[row.size - 1]))
    lines: List<Text> = [
      " 1N/m".pad_end(meant[1].1) + "2N/m",
      marks_at(Set.of(first + second).keys(), if is_upward { "^" } else { "v" }),
    ]

    found = ends_read(lines)
    if found is not none or between > max(left.step, right.step) {
      expect (lines, found) == (lines, meant)
    }
  }
}

// A point load that keeps the row's step is part of the row too, so the row may be longer.
test "a row is never cut short by the point loads beside it" (
  row: Run,
  points: Run,
  is_row_first: Bool,
) {
  // Each force needs room for its label.
  forces = Run { ..points, step: max(points.step, 4) }
  (left, right) = if is_row_first { (row, forces) } else { (forces, row) }
  for between in 0..=10 {
    first = left.columns(4)
    second = right.columns(first[left.count - 1] + between)
    (spread, loaded) = if is_row_first { (first, second) } else { (second, first) }
    (from, to) = (spread[0], spread[spread.size - 1])
    lines: List<Text> = [
      " ".repeat(if is_row_first { from - 3 } else { to }) + "1N/m",
      marks_at(loaded, "1N"),
      marks_at(Set.of(first + second).keys(), "v"),
    ]

    found = ends_read(lines)
    if between > max(left.step, right.step) {
      expect (lines, found) == (lines, (loaded.map(at => (at, at)) + [(from, to)]).sorted())
    } else if found is some(loads) {
      expect (lines, loads.any(((start, end)) => start <= from and to <= end)) == (lines, true)
    }
  }
}

test "a row needs two neighbors with no force, just if a point load is outside it on its line" {
  labels = "1N  2N/m            3N"
  expect described([labels, "v       v           v"])
    == "line 2, column 21: it isn't clear whether the row of arrows in columns 1 to 9 runs on to "
      + "this point load: draw the row with more arrows, or on a different line"
  expect described([labels, "v   v   v           v"]) == "1N down 0-0, 2N/m down 0-8, 3N down 20-20"
  expect described([labels, "v       v           ^"]) == "1N down 0-0, 2N/m down 0-8, 3N up 20-20"
  expect described([labels, "v       v           |", "                    v"])
    == "1N down 0-0, 2N/m down 0-8, 3N down 20-20"
  expect described(["1N  2N/m            3N/m", "v       v           vvvv"])
    == "1N down 0-0, 2N/m down 0-8, 3N/m down 20-23"
}

// The places of up to three point loads, which may be in a row, between its arrows or outside it.
type Place = Int where 0 <= it <= 14
type Places = List<Place> where it.size <= 3

// Places are three columns apart, to leave room for each force.
test "a spread load is solved over all of its row, or refused, wherever point loads share its line" (
  row: Run,
  start: Place,
  places: Places,
  is_upward: Bool,
) {
  spread = Run { ..row, step: 1 + row.step % 4 }.columns(start % 8).map(place => 3 * place)
  (from, to) = (spread[0], spread[spread.size - 1])
  for ends in [List<Int>(), [from], [to], [from, to]] {
    loaded = Set.of(places.map(place => 3 * place) + ends).keys().sorted()
    heads = marks_at(Set.of(spread + loaded).keys().sorted(), if is_upward { "^" } else { "v" })
    for column in from..to by 3 {
      lines: List<Text> = [" ".repeat(column) + "1N/m", marks_at(loaded, "1N"), heads]
      loads = ends_read(lines) else continue
      expect (lines, loads.any(((first, last)) => first <= from and to <= last)) == (lines, true)
    }
  }
}

test "a row keeps all of its arrows, or is refused, whatever name is written beside it" (
  row: Run,
  is_on_left: Bool,
) {
  columns = row.columns(10)
  meant = [(10, columns[row.count - 1])]
  for head in ["v", "V", "↓", "^"] {
    for name in ["w", "snow", "vehicle", "Pv", "=", ":"] {
      for spaces in 0..=2 {
        (arrows, apart) = (marks_at(columns, head), " ".repeat(spaces))
        lines: List<Text> = if is_on_left {
          [" ".repeat(10) + "1N/m", (name + apart).pad_start(10) + arrows.trim_start()]
        } else {
          [arrows + apart + name + " 1N/m"]
        }

        found = ends_read(lines)
        if found is not none or (spaces > 0 and name is "w" | "snow") {
          expect (lines, found) == (lines, meant)
        }
      }
    }
  }
}

test "a label doesn't excuse a tall arrow, or a short one that it misses" {
  for (lines, place) in [
    ("  2 kN/m\n    |\nv v v v v v", "line 3, column 5"),
    ("2 kN/m  cabin\n          |\nv v v v v v", "line 3, column 11"),
    ("|   2 kN/m| |\nv v v v v v v", "line 2, column 3"),
    ("|--2 kN/m-| |\nv v v v v v v", "line 2, column 3"),
    ("  2 kN/m\n        |\nv v v v v v", "line 3, column 9"),
    ("        |\n 6 kN/m |\nv   v   v", "line 3, column 1"),
    ("        |\n6 kN/m  |\nv   v   v", "line 3, column 1"),
  ] {
    expect described([lines]).starts_with("{place}: this arrow differs in height")
  }
}

test "a taper is refused for its height, wherever its labels are" {
  taper = "        |\n    |   |\nv   v   v"
  expect described([each("1 kN/m  6 kN/m", "            6 kN/m"), taper]).contains("height")
}

test "an arrow with its own force may be any height, and doesn't excuse the rest" {
  expect described(["2 kN/m", "|   |   |", "v   v   v   v 5 kN"])
    == "2 kN/m down 0-12, 5 kN down 12-12"
  expect described(["2 kN/m", "    |   |", "v   v   v   v 5 kN"]).contains("height")
}

test "upward loads of different heights may be side by side, each with its label" {
  expect described(["         3 kN/m", "1 N/m   ^ ^ ^ ^", "^ ^ ^ ^ | | | |"])
    == "1 N/m up 0-6, 3 kN/m up 8-14"
}

// The first label is beside the tall arrow, and may be over either of the others or both.
test "crowded point loads are read just if their labels can be shared out in one way" {
  (first, second) = (each("1 kN", "cabin 1 kN", "full cabin = 1 kN"), each(7..=8))
  for third in second + 2..=18 {
    found =
      described(["|  {first}", "v 2 kN".pad_end(second) + "v".pad_end(third - second) + "v 3 kN"])
    if second < 3 + first.size {
      expect found.contains("could belong to more than one arrow")
    } else {
      expect found == "{first} down 0-0, 2 kN down {second}-{second}, 3 kN down {third}-{third}"
    }
  }
}

test "a label beside one row and over two others isn't given to it by a guess" {
  expect described(["|||  wet snow and ice = 1 N/m", "vvv  2 N/m  vvv   vvv 3 N/m"])
    .contains("could belong to more than one row")
}

test "a name beside one load and over two others is refused" {
  expect described(["1 N v full cabin", "   2 N v     v 3 N"])
    .contains("could belong to more than one load")
}

test "a label beside its arrow may be over both a spread load and a point load" {
  expect described(["1 N/m  v full cabin 2 N", "vvvvvvvvvvvvv     v 3 N"])
    == "1 N/m down 0-12, full cabin 2 N down 7-7, 3 N down 18-18"
}
