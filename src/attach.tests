// Treats each v as an arrow, and returns their labels in reading order, or the refusal.
fn attached(lines: [Str]) -> Text {
  drawing = page.parse(lines.join("\n")) catch e { return "{e}" }
  areas = drawing
    .cells_where((_, stroke) => stroke == :down)
    .map(at => Area { top: at.row, bottom: at.row, left: at.column, right: at.column })
  labels = labels_for(areas, drawing.labels, :arrow) catch e { return "{e}" }
  labels.map(label => label?.text else "-").join(", ")
}

test "a label goes to the arrow that it's over or beside" {
  expect attached(["1 kN    2 kN", "  v     v"]) == "1 kN, 2 kN"
  expect attached(["1 kN v      v  2 kN"]) == "1 kN, 2 kN"
  expect attached(["1 kN", "", "    v       v"]) == "1 kN, -"
}

test "a label between two arrows goes to the one that no other label needs" {
  expect attached(["v 1 kN v 2 kN v 3 kN"]) == "1 kN, 2 kN, 3 kN"
  expect attached(["1 kN v 2 kN v 3 kN v"]) == "1 kN, 2 kN, 3 kN"
}

test "a label beside an arrow isn't confused by a row underneath" {
  expect attached(["v 1 kN", "  vv"]) == "1 kN, -, -"
}

test "a label that could go either way is refused" {
  expect attached(each(["v 1 kN v"], ["  1 kN", "  v v"]))
    .starts_with("line 1, column 3: \"1 kN\" could belong to more than one arrow")
}

test "a label that's left over is refused" {
  expect attached(each(["v      1 kN"], ["2 kN v 1 kN"]))
    .starts_with("line 1, column 8: \"1 kN\" has no arrow of its own")
  expect attached(["v", "1 kN"]).starts_with("line 2, column 1: \"1 kN\" has no arrow of its own")
}
