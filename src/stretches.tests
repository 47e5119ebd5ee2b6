// Which line takes a length.
import ./dimensions { described }
import ./drafts { DrawnArrows, Gap, stacked }
import ./printed { forces_of, lines_under }

test "a length measures from head to head, whatever extension lines pass by" (
  drawn: DrawnArrows,
  gaps: [Gap; 6],
) {
  (lines, meant) = stacked(drawn, gaps, ["<>"])
  expect described([lines.join("\n")]) == meant.join(", ")
}

test "a length measures the whole of a plain line, whatever extension lines pass by" (
  drawn: DrawnArrows,
  gaps: [Gap; 6],
) {
  (lines, meant) = stacked(drawn, gaps, each(["--", "--"], ["--", "<>"], ["<>", "--"]))
  expect described([lines.join("\n")]) == meant.join(", ")
}

test "an arrow with one head measures its own stretch, or is refused" (
  drawn: DrawnArrows,
  gaps: [Gap; 6],
) {
  (lines, meant) = stacked(drawn, gaps, [each("<-", "->")])
  found = described([lines.join("\n")])
  if not found.starts_with("line ") { expect found == meant.join(", ") }
}

test "an extension line that passes beside a length doesn't take it from its arrow" {
  expect forces_of(printed.ten_kn_on_bare_beam, [
    "  ^       |           o",
    "  |       |  6 m      |",
    "  |<----------------->|",
    "  |  2 m  |           |",
    "  |<----->|           |",
  ]) == printed.forces_for_ten_kn
}

test "an extension line that passes beside a length doesn't take it from its plain line" {
  expect forces_of(printed.ten_kn_on_bare_beam, [
    "  ^       |           o",
    "  |       |  6 m      |",
    "  |-------------------|",
    "  |  2 m  |           |",
    "  |-------|           |",
  ]) == printed.forces_for_ten_kn
  expect lines_under("Support forces", [
    "       5 kN       8 kN",
    "         v         v",
    "  ===========================",
    "  ^      |         |        o",
    "  +------+         |        |",
    "  | 2 m  |         |        |",
    "  +----------------+        |",
    "  |      |  5 m    |        |",
    "  +-------------------------+",
    "  |      |   7 m   |        |",
  ]) == ["pin     at 0 m  41/7 ≈ 5.857 kN up", "roller  at 7 m  50/7 ≈ 7.143 kN up"]
}

test "each part of a crossed arrow may have its length in, over or under it" {
  expect described(
    each(
      ["|<- 2 m -|- 4 m ->|", ""],
      ["|<- 2 m -|------->|", "            4 m"],
      ["|<- 2 m -|------->|", "|        |  4 m   |"],
      ["|  2 m   |  4 m   |", "|<-------|------->|"],
      ["   2 m      4 m", "|<-------+------->|"],
    )
  ) == "0-9: 2, 9-18: 4"
}

test "a crossed dimension is two, if each part has a length" {
  expect forces_of(printed.ten_kn_on_bare_beam, [
    "  ^                   o",
    "  |<-2 m--|--- 4 m -->|",
  ]) == printed.forces_for_ten_kn
}

test "lengths between ticks keep their own stretches if no arrow needs them" {
  chain = "|  2 m   |  4 m   |"
  expect described([chain, "|<--------------->|"]) == "0-9: 2, 9-18: 4"
  expect described([chain, "|<-------|- 6 m ->|"]) == "0-9: 2, 9-18: 4, 0-18: 6"
  expect described([chain, "|<--------------->|", "  6 m"]) == "0-9: 2, 9-18: 4, 0-18: 6"
  expect described(["|--2 m---|--------|", "|          6 m    |", "|<--------------->|"])
    == "0-9: 2, 0-18: 6"
}

test "a length whose stretch is in doubt is refused, with its place" {
  cases: List<(Text, Text)> = [
    // Some parts have a length, but not all.
    ("|<-2 m-|---|-3 m->|", "line 1, column 14"),
    // The 6 m could be the whole arrow's, or that of a part.
    ("|<-----|- 6 m --->|\n| 2 m  |", "line 1, column 11"),
    ("|<-2 m-|--------->|\n|         6 m     |", "line 2, column 11"),
    // Either length could be the arrow's.
    ("|      |  6 m     |\n|<--------------->|\n| 2 m  |", "line 1, column 11"),
    ("|<---->|\n| 2 m  |  6 m     |\n|<--------------->|", "line 2, column 11"),
    // The length could be the arrow's, or that of the gap beside it.
    (each("|<->| 1 m        |", "|<->  1 m        |"), "line 1, column 7"),
    // It could be two arrows, or one with a piece missing.
    ("|<---|    |-6 m-->|", "line 1, column 13"),
    // There's one head, and the line doesn't run from a tick to the next.
    (each("|-2 m-->    |", "|-2 m-|---->|", "|<2 m-----|--", "|-2 m-|---->"), "line 1, column 3"),
  ]

  for (sketch, place) in cases {
    expect described([sketch]).starts_with("{place}: it isn't clear which stretch")
  }

  expect described(["|<--------------->|", "| 2 m  |", each("|<---->|", "|------|")])
    .starts_with("line 2, column 3: \"2 m\" could belong to more than one dimension line")
}

test "a plain line takes the one length that no other line needs" {
  (length, line) = ("|      |  6 m     |", "|-----------------|")
  expect described([length, each(line, "| --------------- |")]) == "0-18: 6"
  expect described([length, line, "| 2 m  |", "|------|"]) == "0-18: 6, 0-7: 2"
  expect described(["|------|----------|", "| 2 m  |  4 m     |", line, length])
    == "0-7: 2, 7-18: 4, 0-18: 6"
}

test "a length whose ticks reach beyond a plain line isn't that line's" {
  expect described(["|      | 6 m          |", "|-----------------|"])
    .starts_with("line 1, column 10: \"6 m\" could be meant for the dimension on line 2")
  expect described(["|      |           6 m  |", "|-----------------|"]) == "7-24: 6"
  expect described(["|      |  6 m     |", "|-----------------|", "|    8 m              |"])
    == "0-18: 6, 0-22: 8"
  expect described([
    "|------|",
    "| 6 m      |      |",
    each("|-----------------|", "|<--------------->|"),
  ]) == "0-18: 6"
}

test "lengths between ticks keep their own stretches if no plain line needs them" {
  chain = "|  2 m   |  4 m   |"
  expect described([chain, "|-----------------|"]) == "0-9: 2, 9-18: 4"
  expect described([chain, "|------ 6 m ------|"]) == "0-9: 2, 9-18: 4, 0-18: 6"
  expect described([chain, "|-----------------|", "  6 m"]) == "0-9: 2, 9-18: 4, 0-18: 6"
  expect described(["|  2 m   |", "|--------<- 4 m ->|"]) == "0-9: 2, 9-18: 4"
  expect described(["|  2 m   |", "|---     |<-4 m-->|"])
    .starts_with("line 2, column 4: this line stops short of a tick")
}

test "a length that may or may not be a plain line's is refused, with its place" {
  line = "|-----------------|"
  expect described(["|      |  6 m     |", line, "| 2 m  |"])
    .starts_with("line 1, column 11: it isn't clear which stretch")
  expect described([each("| 2 m  | 3 m  |   |", "| 2 m  | 3 m          |"), line])
    .starts_with("line 1, column 3: it isn't clear which stretch")
  expect described(["| 2 m  |          |", "|------           |"])
    .starts_with("line 2, column 7: this line stops short of a tick")
  expect described([line, "| 2 m  |", "|------|"])
    .starts_with("line 2, column 3: \"2 m\" could belong to more than one dimension line")
}

test "a length beside its line doesn't go to the next stretch because an extension line follows" {
  line = each("|----|", "|--->|", "|<--------->|")
  expect described(["{line} 0.5 m"]) == "0-{line.size - 1}: 0.5"
  expect described(["{line} 0.5 m        |"])
    .starts_with("line 1, column {line.size + 2}: it isn't clear which stretch")
}

type Dashes = Int where 1 <= it <= 10

type Spaces = Int where 0 <= it <= 12

// A length that's in the middle of two ticks, beside a line that could have held it, is theirs.
test "a length that's up against a blank line is refused, if it's between two ticks as well" (
  dashes: Dashes,
  far: Spaces,
  is_on_left: Bool,
) {
  for (start, end) in [("|<", ">|"), ("|<", "-|"), ("|-", ">|"), ("|-", "-|"), ("+-", "-+")] {
    for near in 0..=2 {
      line = start + "-".repeat(dashes) + end
      (by_line, by_tick) = (" ".repeat(near), " ".repeat(far))
      sketch = if is_on_left {
        "|{by_tick}0.5 m{by_line}{line}"
      } else {
        "{line}{by_line}0.5 m{by_tick}|"
      }

      (left, found) = (if is_on_left { sketch.size - line.size } else { 0 }, described([sketch]))
      if dashes >= "0.5 m".size and far <= near + 1 {
        gap = if is_on_left { "0-{left}" } else { "{line.size - 1}-{sketch.size - 1}" }
        expect (sketch, found) == (sketch, "{gap}: 0.5")
      } else {
        expect (sketch, found.contains("it isn't clear which stretch")) == (sketch, true)
      }
    }
  }
}
