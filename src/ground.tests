import ./printed { forces_of }
import ./report

// Returns whether each dash in what's drawn under a beam is ground.
fn dashes_in(lines: [Str]) -> List<Bool> {
  drawing = page.parse(lines.join("\n"))
  ground = Ground(drawing, -1, drawing.labels)
  drawing.cells_where((_, stroke) => stroke == :dash).map(at => ground.cells.has(at))
}

test "the dashes that a support stands on are ground, whatever extension lines pass by" {
  sketch = each(
    "  ^           o\n ---         ---",
    "  ^           o\n - -         -",
    "  ^   |   |   o\n -----|---|-----",
    "  ^   |       o\n--+-- |     --|--",
    "| ^     |     o |\n|---    |    ---|",
    "|  ^        o  |\n| ---      --- |",
    "|  ^           o  |\n| ---   6 m   --- |",
    "|   ^   |\n|  /_\\  |\n|  ---  |\n|  ooo  |\n|  ---  |",
    "|^|\n|//|\n ---",
  )

  expect not dashes_in([sketch]).has(false)
}

test "a line isn't ground just because it's close under a support" {
  sketch = each(
    "^           o\n|-----------|",
    "|  ^     o  |\n| --------- |",
    "|  ^     o  |\n|<--------->|",
    "^     o     |\n|------     |",
    "^           o\n|     ------|",
    "| ^         o\n|-------    |",
    "|  ^        o\n|---2 m     |",
    "^           o\n\n---       ---",
  )

  expect not dashes_in([sketch]).has(true)
}

test "ground that extension lines meet or cross isn't a line that stops short" {
  ground = each(
    "  ---      |              ---",
    "  -|-      |              -|-",
    "  -|-------|---------------|-",
    "  ---------|--------|--------",
  )

  expect forces_of(printed.twelve_kn_on_span, [
    ground,
    "   |       |",
    "   |<-2 m->|<---- 4 m ---->|",
  ]) == printed.forces_for_twelve_kn
}

test "dashes under a support are a line if they have a length, and have to reach their ticks" {
  top = "===============\n    ^         o"
  expect report.write(top + "\n|------       |\n|             |\n|<--- 6 m --->|")
    .contains("to 6 m")
  for line in ["|------       |\n   2 m", "|  --- 2 m    |", "|------2 m    |"] {
    expect report.write("{top}\n{line}") fails page.Mistake {
      message: "this line stops short of a tick: draw it all the way to one at each end, as in |-- 2 m --|",
      ..,
    }
  }
}

test "ground isn't a blank line, even where extension lines cross it" {
  ground = each(
    "  ---------------------------",
    "  -|-------|---------------|-",
    "  -|-      |              -|-",
  )

  expect forces_of(printed.twelve_kn_on_span, [
    ground,
    "   |",
    "   |  2 m  |",
    "   |",
    "   |    6 m                |",
  ]) == printed.forces_for_twelve_kn
}
