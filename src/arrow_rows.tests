// Which arrows make a row, and where it ends.
import server/scenarios
import ./labeling { described, marks_at, read_loads }
import ./main { expect_refusal }
import ./printed { expect_report }

test "a row may be dense, sparse or squeezed at its end" {
  expect described([
    "  2 kN/m",
    each("vvvvvvvvvvvv", "v  v  v  v v", "v v v v v vv", "v          v"),
  ]) == "2 kN/m down 0-11"
}

test "a row that grows denser isn't read as one even load" {
  expect described(["2 kN/m", "v v v v vvvvvvvv"])
    .starts_with("line 2, column 10: this arrow is closer to its neighbors")
  expect described(["6 kN/m", "v   v   v  v  v v vvv"])
    .starts_with("line 2, column 12: this arrow is closer to its neighbors")
  expect described(["2 kN/m         1 kN  1 kN", "v     v     v    v    v"])
    .starts_with("line 2, column 18: this arrow is closer to its neighbors")
}

test "a wider gap separates two rows, or a row from a point load" {
  expect described(["1 kN/m  2 kN/m", "vvvvvvv vvvvvv"]) == "1 kN/m down 0-6, 2 kN/m down 8-13"
  expect described(["1 kN  2 kN   3 kN/m", "v     v    v   v   v"])
    == "1 kN down 0-0, 2 kN down 6-6, 3 kN/m down 11-19"
}

test "a row isn't cut short because the next load is drawn more densely" {
  expect described(["  2 kN/m         5 kN/m", "v    v    v    v v v v v v"])
    .starts_with("line 2, column 16: this arrow is in step with the row beside it")
  expect described(["2 kN/m        4 kN   9 kN", "v       v       v    v"])
    .starts_with("line 2, column 17: this arrow is in step with the row beside it")
}

test "evenly spaced arrows that each have a force aren't a row" {
  expect described(["1 kN  2 kN  3 kN", "v     v     v"])
    == "1 kN down 0-0, 2 kN down 6-6, 3 kN down 12-12"
}

test "a point load may stand in a row or over it" {
  expect described(["          5 kN", "2 kN/m     |", "vvvvvvvvvvvv"])
    == "2 kN/m down 0-11, 5 kN down 11-11"
  expect described(["2 kN/m  v 5 kN", "vvvvvvvvvvvvvvvv"]) == "2 kN/m down 0-15, 5 kN down 8-8"
}

test "rows may be stacked" {
  expect described(["1 kN/m", "vvvvvv 3 kN/m", "vvvvvvvvvvvvvvvv"])
    == "1 kN/m down 0-5, 3 kN/m down 0-15"
}

test "a row's last arrow isn't lost to the name beside it" {
  expect described([each("v v v v = 2 kN/m", "v v v vw = 2 kN/m")])
    .starts_with("line 1, column 7: this v could be an arrow or part of a name")
}

test "an arrow that's out of step doesn't join a row because another is further off" {
  expect described(["2 kN/m", "v v v v  v" + each("", "          v 5 kN")])
    .starts_with("line 2, column 10: this arrow has no label")
}

type Step = Int where 1 <= it <= 8

type ArrowCount = Int where 2 <= it <= 4

// Evenly spaced arrows, which are one spread load or else several point loads.
data Run { step: Step, count: ArrowCount }

fn Run.columns(self, first: Int) -> List<Int> {
  List.filled_by(@count, index => first + index * @step)
}

// Returns the columns of each load's ends, or none if they're refused.
fn ends_read(lines: [Text]) -> List<(Int, Int)>? {
  {
    var drawing = page.parse(lines.join("\n") + "\n" + "=".repeat(80))
    outline = frame.read_beam(edit drawing)
    read_loads(edit drawing, outline).map(load => (load.area.left, load.area.right))
  } catch _ {
    none
  }
}

test "arrows that change from one step to another are never one even load" (
  runs: [Run; 3],
  is_upward: Bool,
) {
  // A step that's kept for just one gap could be a squeeze.
  var columns: List<Int> = [0]
  for run in runs {
    for _ in 0..run.count { columns.push(columns[columns.size - 1] + 1 + run.step % 4) }
  }

  found = ends_read(["1N/m", marks_at(columns, if is_upward { "^" } else { "v" })])
  is_even = runs.all(run => run.step % 4 == runs[0].step % 4)
  expect (columns, found is not none) == (columns, is_even)
}

test "a row is still even with an arrow squeezed into its middle, or a point load between two" {
  expect described(["2 kN/m", each("v  v  v v  v  v", "v v v vv v v vv")]) == "2 kN/m down 0-14"
  expect described(["       1N", "1 N/m  |", "v v v vvv v v"]) == "1 N/m down 0-12, 1N down 7-7"
}

test "two rows on a line are read as meant, or refused if they meet or nearly do" (
  left: Run,
  right: Run,
  is_upward: Bool,
) {
  for between in 0..=10 {
    first = left.columns(4)
    second = right.columns(first[left.count - 1] + between)
    meant = [first, second].map(row => (row[0], row[row.size - 1]))
    lines: List<Text> = [
      " 1N/m".pad_end(meant[1].1) + "2N/m",
      marks_at(Set.of(first + second).keys(), if is_upward { "^" } else { "v" }),
    ]

    found = ends_read(lines)
    if found is not none or between > max(left.step, right.step) {
      expect (lines, found) == (lines, meant)
    }
  }
}

// A point load that keeps the row's step is part of the row too, so the row may be longer.
test "a row is never cut short by the point loads beside it" (
  row: Run,
  points: Run,
  is_row_first: Bool,
) {
  // Each force needs room for its label.
  forces = Run { ..points, step: max(points.step, 4) }
  (left, right) = if is_row_first { (row, forces) } else { (forces, row) }
  for between in 0..=10 {
    first = left.columns(4)
    second = right.columns(first[left.count - 1] + between)
    (spread, loaded) = if is_row_first { (first, second) } else { (second, first) }
    (from, to) = (spread[0], spread[spread.size - 1])
    lines: List<Text> = [
      " ".repeat(if is_row_first { from - 3 } else { to }) + "1N/m",
      marks_at(loaded, "1N"),
      marks_at(Set.of(first + second).keys(), "v"),
    ]

    found = ends_read(lines)
    if between > max(left.step, right.step) {
      expect (lines, found) == (lines, (loaded.map(at => (at, at)) + [(from, to)]).sorted())
    } else if found is some(loads) {
      expect (lines, loads.any(((start, end)) => start <= from and to <= end)) == (lines, true)
    }
  }
}

test "a row needs two neighbors with no force, just if a point load is outside it on its line" {
  labels = "1N  2N/m            3N"
  expect described([labels, "v       v           v"])
    == "line 2, column 21: it isn't clear whether the row of arrows in columns 1 to 9 runs on to "
      + "this point load: draw the row with more arrows, or on a different line"
  expect described([labels, "v   v   v           v"]) == "1N down 0-0, 2N/m down 0-8, 3N down 20-20"
  expect described([labels, "v       v           ^"]) == "1N down 0-0, 2N/m down 0-8, 3N up 20-20"
  expect described([labels, "v       v           |", "                    v"])
    == "1N down 0-0, 2N/m down 0-8, 3N down 20-20"
  expect described(["1N  2N/m            3N/m", "v       v           vvvv"])
    == "1N down 0-0, 2N/m down 0-8, 3N/m down 20-23"
}

test "a short row among point loads isn't moved or cut short" with scenarios {
  moved = [
    "  5 kN                    8 kN",
    "   |        2 kN/m         |",
    "   |       ________________|",
    "   |       |               |",
    "   v       v               v",
    "   =========================",
    "   ^                       o",
    "   |< 2 m >|<---- 4 m ---->|",
  ]

  cut_short = [
    "  5 kN             10 kN",
    "   |        2 kN/m   |",
    "   |_________________|______",
    "   |           |     |     |",
    "   v           v     v     v",
    "   =========================",
    "   ^                       o",
    "   |<-------- 8 m -------->|",
  ]

  expect_refusal("", moved, "line 5, column 28", "row")
  expect_refusal("", cut_short, "line 5, column 4", "row")
}

test "a row among point loads, names with an o, and a tail that reaches are all still solved" {
  output = """
       5 kN                    8 kN
        |               2 kN/m  |
        |           ____________|
        |           |     |     |
        v           v     v     v
        =========================
        ^                       o
      Outer                    two
        <--- 2 m --->--- 4 m --->

    Shear (kN)
        ▄▄▄▄▄▄▄▄▄▄▄▄▄              ≈2.667
        ██████████████▄
        ███████████████▄
        ─────────────────────────  0
                         ▀███████
                          ▀██████
                            ▀████
                             ▀███
                               ▀█
                                ▀  ≈-5.333

    Bending moment (kN·m)
                      ▄███▄        ≈7.111
                     ███████
                   ▄█████████
                 ▄████████████
               ▄██████████████▄
             ▄█████████████████
           ▄████████████████████
         ▄██████████████████████
        ─────────────────────────  0

    Beam
      from 0 m to 6 m

    Loads
      5 kN    at 0 m           5 kN down
      2 kN/m  from 2 m to 6 m  8 kN down
      8 kN    at 6 m           8 kN down

    Support forces
      Outer (pin)   at 0 m  23/3 ≈ 7.667 kN up
      two (roller)  at 6 m  40/3 ≈ 13.333 kN up

    Balance
      forces              loads 21 kN down         supports 21 kN up
      about the left end  loads 80 kN·m clockwise  supports 80 kN·m anticlockwise

    Peaks
      positive shear  8/3 ≈ 2.667 kN     from 0 m to 2 m
      negative shear  -16/3 ≈ -5.333 kN  at 6 m
      sagging moment  64/9 ≈ 7.111 kN·m  at 10/3 ≈ 3.333 m
    """
  expect_report(output)
}

// The places of up to three point loads, which may be in a row, between its arrows or outside it.
type Place = Int where 0 <= it <= 14

type Places = List<Place> where it.size <= 3

// Places are three columns apart, to leave room for each force.
test "a spread load is solved over all of its row, or refused, wherever point loads share its line" (
  row: Run,
  start: Place,
  places: Places,
  is_upward: Bool,
) {
  spread = Run { ..row, step: 1 + row.step % 4 }.columns(start % 8).map(place => 3 * place)
  (from, to) = (spread[0], spread[spread.size - 1])
  for ends in [List<Int>(), [from], [to], [from, to]] {
    loaded = Set.of(places.map(place => 3 * place) + ends).keys().sorted()
    heads = marks_at(Set.of(spread + loaded).keys().sorted(), if is_upward { "^" } else { "v" })
    for column in from..to by 3 {
      lines: List<Text> = [" ".repeat(column) + "1N/m", marks_at(loaded, "1N"), heads]
      loads = ends_read(lines) else continue
      expect (lines, loads.any(((first, last)) => first <= from and to <= last)) == (lines, true)
    }
  }
}

test "a row keeps all of its arrows, or is refused, whatever name is written beside it" (
  row: Run,
  is_on_left: Bool,
) {
  columns = row.columns(10)
  meant = [(10, columns[row.count - 1])]
  for head in ["v", "V", "↓", "^"] {
    for name in ["w", "snow", "vehicle", "Pv", "=", ":"] {
      for spaces in 0..=2 {
        (arrows, apart) = (marks_at(columns, head), " ".repeat(spaces))
        lines: List<Text> = if is_on_left {
          [" ".repeat(10) + "1N/m", (name + apart).pad_start(10) + arrows.trim_start()]
        } else {
          [arrows + apart + name + " 1N/m"]
        }

        found = ends_read(lines)
        if found is not none or (spaces > 0 and name is "w" | "snow") {
          expect (lines, found) == (lines, meant)
        }
      }
    }
  }
}
