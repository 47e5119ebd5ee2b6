// Which arrow or row each label goes to.

// Returns the loads that are drawn over a beam of 30 columns, or the refusal.
pub fn described(lines: [Str]) -> Text {
  {
    var drawing = page.parse(lines.join("\n") + "\n" + "=".repeat(30))
    outline = frame.read_beam(edit drawing)
    loads = read_loads(edit drawing, outline).map(load => {
      "{load.text()} {if load.is_upward { "up" } else { "down" }} {load.area.left}-{load.area.right}"
    })

    loads.join(", ") + if drawing.strokes.is_empty() { "" } else { " (more)" }
  } catch e {
    "{e}"
  }
}

pub fn marks_at(columns: [Int], mark: Str) -> Text {
  var line = ""
  for column in columns { line = line.pad_end(column) + mark }
  line
}

test "a name over a load joins its label" {
  expect described(["cabin", "8 kN", " v"]) == "cabin 8 kN down 1-1"
}

test "a name over a label goes with that label, and not to a load further down" {
  expect described(["           cabin", "        v  8 kN", "2 kN/m", "vvvvvvvvvvvvvvvvvv"])
    == "2 kN/m down 0-17, cabin 8 kN down 8-8"
  expect described(["1 kN v cabin", "       8 kN", "        v"])
    .contains("could belong to more than one load")
}

test "an arrow with no label is refused, even next to a row" {
  expect described(["v"]).starts_with("line 1, column 1: this arrow has no label")
  expect described(["2 kN/m", "vvvvvv   v       v"])
    .starts_with("line 2, column 10: this arrow has no label")
}

test "a label of the wrong kind is refused" {
  expect described(["12 kN", "vvvvvv"]).contains("or write a spread load as in 2 kN/m")
  expect described(["2 kN/m", "v"]).contains("has no row of arrows of its own")
}

test "upward loads of different heights may be side by side, each with its label" {
  expect described(["         3 kN/m", "1 N/m   ^ ^ ^ ^", "^ ^ ^ ^ | | | |"])
    == "1 N/m up 0-6, 3 kN/m up 8-14"
}

// The first label is beside the tall arrow, and may be over either of the others or both.
test "crowded point loads are read just if their labels can be shared out in one way" {
  (first, second) = (each("1 kN", "cabin 1 kN", "full cabin = 1 kN"), each(7..=8))
  for third in second + 2..=18 {
    found =
      described(["|  {first}", "v 2 kN".pad_end(second) + "v".pad_end(third - second) + "v 3 kN"])
    if second < 3 + first.size {
      expect found.contains("could belong to more than one arrow")
    } else {
      expect found == "{first} down 0-0, 2 kN down {second}-{second}, 3 kN down {third}-{third}"
    }
  }
}

test "a label beside one row and over two others isn't given to it by a guess" {
  expect described(["|||  wet snow and ice = 1 N/m", "vvv  2 N/m  vvv   vvv 3 N/m"])
    .contains("could belong to more than one row")
}

test "a name beside one load and over two others is refused" {
  expect described(["1 N v full cabin", "   2 N v     v 3 N"])
    .contains("could belong to more than one load")
}

test "a label beside its arrow may be over both a spread load and a point load" {
  expect described(["1 N/m  v full cabin 2 N", "vvvvvvvvvvvvv     v 3 N"])
    == "1 N/m down 0-12, full cabin 2 N down 7-7, 3 N down 18-18"
}
