// Returns the beam's columns, its supports and how many strokes are unread, or the refusal.
fn described(lines: [Str]) -> Text {
  {
    var drawing = page.parse(lines.join("\n"))
    var frame = read_beam(edit drawing)
    frame.read_supports(edit drawing)
    supports = frame.supports.map(each => "{each.name}:{each.kind}@{each.column}").join(" ")
    "{frame.left}-{frame.right} {supports} ({drawing.strokes.size} unread)"
  } catch e {
    "{e}"
  }
}

test "triangles are pins, and wheels are rollers" {
  expect described(["=========", "^ △ /_\\ o"]) == "0-8 :pin@0 :pin@2 :pin@5 :roller@8 (0 unread)"
}

test "a roller in the next column doesn't make a pin a roller" {
  expect described(["=========", "    ^o"]) == "0-8 :pin@4 :roller@5 (0 unread)"
}

test "a two-column triangle at an end is at that end" {
  expect described([" =======", each(`/\     /\`, ` /\   /\`)]) == "1-7 :pin@1 :pin@7 (0 unread)"
}

test "a support may have a base, wheels and ground" {
  sketch = [
    `  ==========`,
    `  ^        ^`,
    ` /_\      /_\`,
    `/////     ooo`,
    `  A      -----  `,
    `           B`,
  ]

  expect described(sketch) == "2-11 A:pin@2 B:roller@11 (0 unread)"
}

test "wheels under a tall or a wide triangle make it a roller" {
  base = each(
    [`  ^`, ` / \`, `/___\`, `o o o`],
    [`  ^`, ` /_\`, ` ---`, ` ooo`],
    [`/___\`, `o   o`, ``, ``],
  )

  expect described(["  =====", base.join("\n")]) == "2-6 :roller@2 (0 unread)"
}

test "a name may be beside its support or at the beam's end" {
  expect described(["A =======", "  ^     o B"]) == "2-8 A:pin@2 B:roller@8 (0 unread)"
}

test "a line across an end is a wall, which the beam reaches" {
  expect described(["/|", "/|=====", "/|", " A"]) == "1-6 A:wall@1 (0 unread)"
  expect described(["=====|\\"]) == "0-5 :wall@5 (0 unread)"
}

test "a triangle that doesn't touch the beam stays unread" {
  expect described(["=======", "^     ^", `   /\`]) == "0-6 :pin@0 :pin@6 (2 unread)"
}

test "a missing or broken beam, or a support beside it, is refused" {
  expect described(each([""], ["-----"])).starts_with("there's no beam")
  expect described(["====o===="]).starts_with("line 1, column 6: this = is apart from the beam")
  expect described(["====", "===="]).starts_with("line 2, column 1: this = is apart from the beam")
  expect described(["====", "^    ^"]) == "line 2, column 6: this support isn't under the beam"
}
