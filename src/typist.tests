// Types a plan in a mix of the styles that README.md allows, and reads it back.
import random { Rng }
import ./attach { Area }
import ./crowds { Piece, Spacing }
import ./page { Cell }
import ./plans { Plan, PlannedDimension, PlannedSupport, pick }
import ./sketch { Sketch }

// The beam is in row 0. `columns` and `ticks` have a column for each station.
pub data Canvas {
  columns: List<Int>,
  ticks: List<Int>,
  pieces: List<Piece>,
  cells: Map<Cell, Char> = Map(),
  first_length_unit: Text = "",
}

pub fn Canvas.write(edit self, row: Int, column: Int, text: Str) {
  for index, character in text.char_list() {
    @cells[Cell { row, column: column + index }] = character
  }
}

fn Canvas.bottom(self) -> Int { @cells.keys().map(at => at.row).max() else 0 }

pub fn Canvas.text(self) -> Text {
  top = @cells.keys().map(at => at.row).min() else 0
  var lines = List.filled(@bottom() - top + 1, List<Char>())
  for at, character in @cells {
    lines[at.row - top].grow_to(at.column + 1, ' ')
    lines[at.row - top][at.column] = character
  }

  lines.map(line => line.map(character => "{character}").join("") + "\n").join("")
}

// This leaves room for a label to the left of the beam.
const margin = 24

pub fn typed(plan: Plan, spacing: Spacing, edit rng: Rng) -> Canvas {
  columns = any_columns(plan, edit rng)
  pieces = crowds.arrange(plan.loads, columns, spacing, edit rng)
  ticks = columns.map(column => column + pick(edit rng, [0, 0, -1, 1]))
  var canvas = Canvas { columns, ticks, pieces }
  canvas.write(0, margin, pick(edit rng, ["=", "═"]).repeat(columns[columns.size - 1] - margin + 1))
  for support in plan.supports {
    canvas.add_support(support, columns[support.station], edit rng)
  }

  canvas.add_dimensions(plan.dimensions, edit rng)
  for piece in pieces {
    for word in piece.marks + piece.labels { canvas.write(word.row, word.left, word.text) }
  }

  canvas
}

// The spacing has nothing to do with the true lengths, but each length fits in its line.
fn any_columns(plan: Plan, edit rng: Rng) -> List<Int> {
  var columns: List<Int> = [margin]
  for station in 1..plan.stations.size {
    var column = columns[station - 1] + 5 + rng.below(6)
    for each in plan.dimensions {
      if each.to == station {
        column = max(column, columns[each.from] + each.length.size + 7)
      }
    }

    // Two supports need room for their names and bases.
    if plan.supports is [first, second] and second.station == station {
      column = max(column, columns[first.station] + 11)
    }

    columns.push(column)
  }

  columns
}

// Each is three columns wide, with its lines parted by commas.
const pins: List<Text> = [" ^", " △", ` /\`, `/_\`, ` ^,/_\`, ` ^,/_\,///`, " △,---"]
const rollers: List<Text> = [" o", " ^, o", `/_\,ooo`, ` ^,/_\,o o,---`, " o,///"]

fn Canvas.add_support(edit self, support: PlannedSupport, column: Int, edit rng: Rng) {
  if support.kind == :wall {
    depth = rng.below(2)
    face = if column == margin { pick(edit rng, ["/|", " |"]) } else { pick(edit rng, [`|\`, "|"]) }
    for row in 0..=depth {
      @write(row, if column == margin { column - 1 } else { column }, face)
    }

    @write(depth + 1, column, support.name)
    return
  }

  lines = pick(edit rng, if support.kind == :pin { pins } else { rollers })
  for index, line in lines.split(',').list() { @write(index + 1, column - 1, line) }
  (row, left) = pick(edit rng, [
    (lines.count(",") + 2, column),
    (1, column + 3),
    (1, column - 2 - support.name.size),
  ])
  @write(row, left, support.name)
}

// Dimensions share a line wherever they fit. A station's tick is in the same column on every line.
fn Canvas.add_dimensions(edit self, dimensions: [PlannedDimension], edit rng: Rng) {
  var lines = List<List<PlannedDimension>>()
  for next in dimensions {
    index = lines.find_where(line => line.all(each => each.to <= next.from or next.to <= each.from))
      else lines.size
    lines.grow_to(index + 1, [])
    lines[index].push(next)
  }

  @first_length_unit = lines[0].sorted_by(each => each.from)[0].unit
  for line in lines {
    top = @bottom() + 1
    (row, length_row) = pick(edit rng, [(top, top), (top, top), (top + 1, top), (top, top + 1)])
    if rng.below(2) == 0 {
      for column in copy @ticks {
        if row != length_row { @write(length_row, column, "|") }
        @write(row, column, "|")
      }
    }

    for each in line {
      (left, right) = (@ticks[each.from], @ticks[each.to])
      @add_line(row, left, right, edit rng)
      @write(length_row, left + 3 + rng.below(right - left - 4 - each.length.size), each.length)
    }
  }
}

// Extension lines may cross an arrow, but they would end a plain line.
fn Canvas.add_line(edit self, row: Int, left: Int, right: Int, edit rng: Rng) {
  (start, dash, end, is_arrow) = pick(edit rng, [
    ("|<", "-", ">|", true),
    ("| <", "-", "> |", true),
    ("│←", "─", "→│", true),
    ("|", "-", "|", false),
    ("+", "-", "+", false),
    ("| ", "-", " |", false),
  ])

  for column in left + 1..right {
    if not (is_arrow and @cells.has(Cell { row, column })) { @write(row, column, dash) }
  }

  @write(row, left, start)
  @write(row, right + 1 - end.char_count(), end)
}

// Returns "right", the refusal, or the part that was misread.
fn verdict(plan: Plan, text: Str) -> Text {
  drawn: Sketch = sketch.parse(text) catch e { return "refused: {e}" }
  (found, meant) = (drawn.beam(), plan.beam())
  if found.length != meant.length { return "wrong length" }
  if found.supports != meant.supports { return "wrong supports" }
  if drawn.outline.supports.map(each => each.name) != plan.supports.map(each => each.name) {
    return "wrong names"
  }

  if drawn.written.map(each => each.label.text).sorted()
      != plan.dimensions.map(each => each.length).sorted() {
    return "wrong dimensions"
  }

  if drawn.loads.map(each => each.name()).sorted() != plan.loads.map(each => each.name).sorted() {
    return "wrong names of loads"
  }

  loads = List.filled_by(
    found.loads.size,
    index => "{drawn.loads[index].text().replace(" = ", " ")} {found.loads[index]}",
  )
  meant_loads = plan.loads.map(each => "{each.label()} {plan.load(each)}")
  if loads.sorted() == meant_loads.sorted() {
    "right"
  } else {
    "wrong loads: {loads.filter(each => not meant_loads.has(each))}"
  }
}

// Each run tries several, since few sketches have any one odd meeting of marks.
const sketches_per_run = 10

test "a sketch in any mix of styles is read as it was meant, if its labels stand clear" (
  seed: u64,
) {
  var rng = random.new(seed)
  for _ in 0..sketches_per_run {
    plan = Plan(edit rng)
    text = typed(plan, :clear, edit rng).text()
    found = verdict(plan, text)
    expect (text, found) == (text, "right")
  }
}

test "a crowded sketch is read as it was meant, or refused" (seed: u64) {
  var rng = random.new(seed)
  for _ in 0..sketches_per_run {
    plan = Plan(edit rng)
    text = typed(plan, :crowded, edit rng).text()
    found = verdict(plan, text)
    if not found.starts_with("refused: line ") { expect (text, found) == (text, "right") }
  }
}

test "a sketch is refused if any one load loses its label" (seed: u64) {
  var rng = random.new(seed)
  plan = Plan(edit rng)
  whole = typed(plan, :crowded, edit rng)
  for piece in whole.pieces {
    var canvas = copy whole
    for label in piece.labels {
      canvas.write(label.row, label.left, " ".repeat(label.text.size))
    }

    expect sketch.parse(canvas.text()) fails page.Mistake { at: some(_), .. }
  }
}

// Returns the cells that pass a test of their character and the one before it.
fn cells_in(text: Str, test: fn(Char, Char) -> Bool) -> List<Cell> {
  var cells = List<Cell>()
  for row, line in text.lines() {
    characters = " {line}".char_list()
    for column in 0..characters.size - 1 {
      if test(characters[column], characters[column + 1]) { cells.push(Cell { row, column }) }
    }
  }

  cells
}

fn starts_number(before: Char, character: Char) -> Bool {
  character is '0'..='9' | '.' and before is not '0'..='9' | 'a'..='z' | 'A'..='Z' | '.' | '/'
}

fn expect_nothing_dropped(text: Str, drawn: Sketch) {
  numbers = cells_in(text, starts_number)
  expect numbers.count(at => at.row < drawn.outline.row) == drawn.loads.size
  expect numbers.count(at => at.row >= drawn.outline.row) == drawn.written.size

  for (heads, is_upward) in [("v↓", false), ("^↑", true)] {
    for at in cells_in(text, (_, character) => heads.chars.has(character)) {
      is_triangle = is_upward and at.row == drawn.outline.row + 1
      expect is_triangle
        or drawn.loads.any(load => load.is_upward == is_upward and covers(load.area, at))
    }
  }

  for at in cells_in(text, (_, character) => character is '△' | '^') {
    expect at.row < drawn.outline.row or drawn.outline.supports.any(each => covers(each.area, at))
  }
}

fn covers(area: Area, at: Cell) -> Bool {
  area.top <= at.row <= area.bottom and area.left <= at.column <= area.right
}

test "after a slip of the hand, a sketch is refused, or has all its numbers, arrows and supports" (
  seed: u64,
) {
  var rng = random.new(seed)
  plan = Plan(edit rng)
  whole = typed(plan, :crowded, edit rng)
  for _ in 0..sketches_per_run {
    var canvas = copy whole
    near = pick(edit rng, whole.cells.keys())
    at = near.moved(rng.below(3) - 1, rng.below(5) - 2)
    canvas.write(at.row, at.column, pick(edit rng, [
      " ", "↓", "↑", "^", "△", "|", "-", " 7 kN ", " 7 N/m ", " 7 m ",
    ]))
    text = canvas.text()
    drawn = sketch.parse(text) catch _ { continue }
    expect_nothing_dropped(text, drawn)
  }
}
