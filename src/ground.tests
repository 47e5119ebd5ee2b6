// Returns whether each dash in what's drawn under a beam is ground.
fn dashes_in(lines: [Str]) -> List<Bool> {
  drawing = page.parse(lines.join("\n"))
  ground = Ground(drawing, -1, drawing.labels)
  drawing.cells_where((_, stroke) => stroke == :dash).map(at => ground.cells.has(at))
}

test "the dashes that a support stands on are ground, whatever extension lines pass by" {
  sketch = each(
    "  ^           o\n ---         ---",
    "  ^           o\n - -         -",
    "  ^   |   |   o\n -----|---|-----",
    "  ^   |       o\n--+-- |     --|--",
    "| ^     |     o |\n|---    |    ---|",
    "|  ^        o  |\n| ---      --- |",
    "|  ^           o  |\n| ---   6 m   --- |",
    "|   ^   |\n|  /_\\  |\n|  ---  |\n|  ooo  |\n|  ---  |",
    "|^|\n|//|\n ---",
  )

  expect not dashes_in([sketch]).has(false)
}

test "a line isn't ground just because it's close under a support" {
  sketch = each(
    "^           o\n|-----------|",
    "|  ^     o  |\n| --------- |",
    "|  ^     o  |\n|<--------->|",
    "^     o     |\n|------     |",
    "^           o\n|     ------|",
    "| ^         o\n|-------    |",
    "|  ^        o\n|---2 m     |",
    "^           o\n\n---       ---",
  )

  expect not dashes_in([sketch]).has(true)
}
