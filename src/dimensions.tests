// Reads a page that has no beam, as if it were all under one.
pub fn read_all(edit drawing: Page) -> List<Dimension> {
  spaced = heads.find_spaced(drawing, -1)
  read_dimensions(edit drawing, -1, spaced)
}

// Returns each dimension's columns and length, or the refusal.
pub fn described(lines: [Str]) -> Text {
  {
    var drawing = page.parse(lines.join("\n"))
    written = read_all(edit drawing)
    if drawing.cells_where((_, stroke) => stroke != :upright).first() is some(at) {
      fail mistake(at, "this mark is left unread")
    }

    written.map(each => "{each.left}-{each.right}: {each.length}").join(", ")
  } catch e {
    "{e}"
  }
}

test "a chain of dimensions may be drawn in several styles" {
  expect described([
    each(
      "|<- 2 m ->|<- 3 m ->|",
      "|---2m----|---3m----|",
      "+-- 2 m --+-- 3 m --+",
      "|   2 m   | 3000 mm |",
      "<-- 2 m --><- 3 m -->",
      "├── 2 m ──┼─ L=3 m ─┤",
    ),
  ]) == "0-10: 2, 10-20: 3"
}

test "a length may be over or under its line, or beside a narrow one" {
  expect described(["  2 m   3 m", "|-----|-----|"]) == "0-6: 2, 6-12: 3"
  expect described(["|-----|-----|", "  2 m   3 m", "|-----------|", "     5 m"])
    == "0-6: 2, 6-12: 3, 0-12: 5"
  expect described(["|--| 0.3 m"]) == "0-3: 0.3"
}

test "extension lines and blank spans give no length" {
  expect described(["|     |     |", "|-2 m-|-----|"]) == "0-6: 2"
  expect described(["|     |", "  2 m", "|-----|"]) == "0-6: 2"
}

test "a length that has no span to itself is refused" {
  expect described(["--- 2 m ---"]).starts_with("line 1, column 5: \"2 m\" has no dimension line")
  expect described(["| 5 ft 6 in |"])
    .starts_with("line 1, column 8: \"6 in\" has no dimension line")
  expect described(["|--|--|", "  2 m"]).contains("could belong to more than one dimension line")
  expect described(["| 0 m |"]) == "line 1, column 3: a dimension can't be zero"
}

test "feet and inches aren't split between two stretches" {
  expect described(["   5 ft 6 in", each("|<-----|------->|", "|------|--------|")])
    .starts_with("line 1, column 4: \"5 ft\" and \"6 in\" could be one length")
}

test "a length in two units is refused anywhere over or under a line, but two lengths aren't" {
  line = each("|<--------|-------->|", "|---------|---------|", "|<------->|<------->|")
  length = each("5 ft 6 in", "5ft 6in", "1 m 50 cm", "1 m 500 mm", "2 cm 5 mm", "L = 5 ft 6 in")
  for column in 0..line.size {
    text = " ".repeat(column) + length
    for sketch in ["{text}\n{line}", "{line}\n{text}"] {
      expect (sketch, described([sketch]).starts_with("line ")) == (sketch, true)
    }
  }

  expect described(["       2 m 3 m", line]) == "0-10: 2, 10-20: 3"
  expect described([each("      1 m  50 cm", "       1 m|50 cm"), line]) == "0-10: 1, 10-20: 0.5"
}
