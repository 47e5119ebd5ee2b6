import server/scenarios
import ./main { expect_refusal }

// Returns the beam's columns, its supports and how many strokes are unread, or the refusal.
fn described(lines: [Str]) -> Text {
  {
    var drawing = page.parse(lines.join("\n"))
    var frame = read_beam(edit drawing)
    frame.read_supports(edit drawing)
    supports = frame.supports.map(each => "{each.name}:{each.kind}@{each.column}").join(" ")
    "{frame.left}-{frame.right} {supports} ({drawing.strokes.size} unread)"
  } catch e {
    "{e}"
  }
}

test "triangles are pins, and wheels are rollers" {
  expect described(["=========", "^ △ /_\\ o"]) == "0-8 :pin@0 :pin@2 :pin@5 :roller@8 (0 unread)"
}

test "a roller in the next column doesn't make a pin a roller" {
  expect described(["=========", "    ^o"]) == "0-8 :pin@4 :roller@5 (0 unread)"
}

test "a two-column triangle at an end is at that end" {
  expect described([" =======", each(`/\     /\`, ` /\   /\`)]) == "1-7 :pin@1 :pin@7 (0 unread)"
}

test "a support may have a base, wheels and ground" {
  sketch = [
    `  ==========`,
    `  ^        ^`,
    ` /_\      /_\`,
    `/////     ooo`,
    `  A      -----  `,
    `           B`,
  ]

  expect described(sketch) == "2-11 A:pin@2 B:roller@11 (0 unread)"
}

test "wheels under a tall or a wide triangle make it a roller" {
  base = each(
    [`  ^`, ` / \`, `/___\`, `o o o`],
    [`  ^`, ` /_\`, ` ---`, ` ooo`],
    [`/___\`, `o   o`, "", ""],
  )

  expect described(["  =====", base.join("\n")]) == "2-6 :roller@2 (0 unread)"
}

type Wheels = no_wheels | middle | corners | full
type Levels = Int where 0 <= it <= 3
type HalfWidth = Int where 0 <= it <= 2

// A triangle that widens by a column on each side at each level, and what it stands on.
data Stand { top: HalfWidth, levels: Levels, has_plate: Bool, wheels: Wheels }

// Each line has an odd width, and goes under the middle of the one before.
fn Stand.lines(self) -> List<Text> {
  var lines = List.filled_by(@levels + 1, level => {
    half = @top + level
    inside = if level == 0 or level == @levels { "_" } else { " " }
    if half == 0 { "^" } else { "/{inside.repeat(2 * half - 1)}\\" }
  })

  width = lines[@levels].size
  if @has_plate { lines.push("-".repeat(width)) }
  match @wheels {
    :no_wheels => {}
    :corners if width > 1 => lines.push("o{" ".repeat(width - 2)}o")
    :middle | :corners => lines.push("o")
    :full => lines.push("o".repeat(width))
  }

  lines
}

// The ground runs under the shorter support, and on to the other, so it may touch its wheels.
test "a triangle of any size is a roller just if it has wheels of its own" (
  left: Stand,
  right: Stand,
  has_ground: Bool,
) {
  halves = [left.lines(), right.lines()]
  (first, second) = (halves[0].size, halves[1].size)
  lines = List.filled_by(max(first, second) + 1, row => {
    fill = if has_ground and row == min(first, second) { "/" } else { " " }
    halves
      .map(half => {
        middle = half.get(row) else fill
        side = fill.repeat(6 - middle.size / 2)
        side + middle + side
      })
      .join("")
  })

  kinds = [left, right].map(each => if each.wheels == :no_wheels { "pin" } else { "roller" })
  expect described(["=".repeat(26), lines.join("\n")])
    == "0-25 :{kinds[0]}@6 :{kinds[1]}@19 (0 unread)"
}

test "a name may be beside its support or at the beam's end" {
  expect described(["A =======", "  ^     o B"]) == "2-8 A:pin@2 B:roller@8 (0 unread)"
}

// The wheels are a roller beside the pin, a roller far from it, or the pin's own.
test "wheels are read as a roller or refused, however near to them a name is written" {
  (wheels, name) = (each("o", "O", "○", "oo", "oO"), each("C", "AB", "É", "E\u{301}", "Left", "O1"))
  for (row, column) in [("^  ", 3), ("^".pad_end(12), 12), ("^\n", 0)] {
    for apart in ["", " "] {
      var written: List<Text> = [wheels + apart + name]
      if not apart.is_empty() or name is not "Left" | "O1" { written.push(name + apart + wheels) }
      for text in written {
        found = described(["=".repeat(20), row + text])
        if apart.is_empty() and wheels != "○" {
          place = "line {2 + row.count("\n")}, column {column + 1}: "
          expect (text, found.starts_with(place) and found.contains("wheel")) == (text, true)
        } else {
          // A wheel that's left unread is refused with the rest of the sketch.
          expect (text, found.contains(":roller@") or not found.ends_with("(0 unread)"))
            == (text, true)
        }
      }
    }
  }
}

test "a roller that touches its name isn't dropped" with scenarios {
  top = "        10 kN\n          v\n  ====================="
  span = "  |<------ 6 m ------>|"
  expect_refusal("", [top, "  ^                ^  oC", span], "line 4, column 23", "wheel")
  expect_refusal(
    "",
    [top, "  ^                   ^", "  oA                  oB", span],
    "line 5, column 3",
    "wheel",
  )
}

test "a name may have an o that touches no capital, or that isn't at either end" {
  name = each("Outer", "two", "O1", "Ooze", "o1", "A1o", "Tower", "BoB", "To town", "O\u{308}L")
  expect described(["=======", "^", name]) == "0-6 {name}:pin@0 (0 unread)"
}

test "a line across an end is a wall, which the beam reaches" {
  expect described(["/|", "/|=====", "/|", " A"]) == "1-6 A:wall@1 (0 unread)"
  expect described(["=====|\\"]) == "0-5 :wall@5 (0 unread)"
}

test "a triangle that doesn't touch the beam stays unread" {
  expect described(["=======", "^     ^", `   /\`]) == "0-6 :pin@0 :pin@6 (2 unread)"
}

test "a missing or broken beam, or a support beside it, is refused" {
  expect described(each([""], ["-----"])).starts_with("there's no beam")
  expect described(["====o===="]).starts_with("line 1, column 6: this = is apart from the beam")
  expect described(["====", "===="]).starts_with("line 2, column 1: this = is apart from the beam")
  expect described(["====", "^    ^"]) == "line 2, column 6: this support isn't under the beam"
}
