// Finds what's drawn on one row of dimensions, and where each piece of it ends.
import ./attach { Area }
import ./page { Cell, Label, Page, Stroke }

// `left` and `right` are the columns of its ends. It isn't clear if an arrowhead suggests other
// ends, and then it can't be given a length.
pub data Span { row: Int, left: Int, right: Int, is_clear: Bool = true }

pub fn Span.area(self) -> Area {
  Area { top: @row, bottom: @row, left: @left + 1, right: @right - 1 }
}

pub fn Span.holds(self, label: Label) -> Bool {
  label.at.row == @row and @left < label.at.column < @right
}

pub fn Span.ends(self) -> (Int, Int) { (@left, @right) }

// A gap has only a length between its ticks. A plain line has no head, and the rest are arrows.
pub type Kind = gap | plain | one_headed | two_headed

// Only an arrow can have several parts, which are between the ticks that cross it. A plain line
// `stops_short` if it isn't drawn all the way from one tick to the next. A gap
// `is_pointed_at` if heads touch both of its ticks from outside, as in -->|1 m|<--.
pub data Line {
  kind: Kind,
  whole: Span,
  parts: List<Span>,
  stops_short: Bool = false,
  is_pointed_at: Bool = false,
}

// Returns a row's lines from the left. `cells` are its strokes, and `lengths` are written in it.
pub fn lines_in(drawing: Page, cells: [Cell], lengths: [Label]) -> List<Line> {
  var row = Row {
    index: cells[0].row,
    ticks: Set.of(ticks_in(drawing, cells)),
    arrows: arrows_in(drawing, cells),
  }

  row.cuts = row.ticks
  for (left, right) in row.arrows { row.cuts.extend([left, right]) }
  for length in lengths {
    for column in length.at.column..=length.last { row.written.add(column) }
  }

  // A line may run on past the outermost ticks.
  margins = [cells[0].column - 1, cells[cells.size - 1].column + 1]
  columns = (row.cuts.keys() + margins).sorted()
  row.runs(drawing, columns).flat_map(run => row.lines_of(drawing, run))
}

data Row {
  index: Int,
  ticks: Set<Int>,
  arrows: Set<(Int, Int)>,    // the ends of those that have both heads
  cuts: Set<Int> = Set(),     // the ticks and those ends
  written: Set<Int> = Set(),  // the columns that lengths cover
}

// A line with no | or + has its arrowheads as ticks, where >< is a single one.
fn ticks_in(drawing: Page, cells: [Cell]) -> List<Int> {
  ticks = cells.filter(at => drawing.has_tick(at))
  if not ticks.is_empty() { return ticks.map(at => at.column) }

  cells
    .filter(
      at => drawing.has(at, :right)
        or (drawing.has(at, :left) and not drawing.has(at.moved(0, -1), :right))
    )
    .map(at => at.column)
}

fn is_drawn(drawing: Page, at: Cell) -> Bool { drawing.has(at, :dash) or drawing.has_head(at) }

fn arrows_in(drawing: Page, cells: [Cell]) -> Set<(Int, Int)> {
  heads = cells.filter(at => drawing.has_head(at))
  var arrows = Set<(Int, Int)>()
  for index in 1..heads.size {
    (first, last) = (heads[index - 1], heads[index])
    if not (drawing.has(first, :left) and drawing.has(last, :right)) { continue }
    is_shared = drawing.has(first.moved(0, -1), :right)
    left =
      tick_touching(drawing, first) else (if is_shared { first.column - 1 } else { first.column })
    arrows.add((left, tick_touching(drawing, last) else last.column))
  }

  arrows
}

// Returns the column of the tick at a head's point, as in |< or |<<, or else at its back, as in <|.
fn tick_touching(drawing: Page, head: Cell) -> Int? {
  (stroke, step) = if drawing.has(head, :left) { (Stroke.left, -1) } else { (Stroke.right, 1) }
  var ahead = head
  while drawing.has(ahead, stroke) { ahead = ahead.moved(0, step) }
  [ahead, head.moved(0, -step)].first_where(at => drawing.has_tick(at))?.column
}

fn Row.at(self, column: Int) -> Cell { Cell { row: @index, column } }

// Returns the columns between a span's ends whose cells pass the test.
fn Row.columns_where(self, span: Span, test: fn(Cell) -> Bool) -> List<Int> {
  var columns = List<Int>()
  for column in span.left + 1..span.right {
    if test(@at(column)) { columns.push(column) }
  }

  columns
}

fn Row.has_line(self, drawing: Page, span: Span) -> Bool {
  not @columns_where(span, at => is_drawn(drawing, at)).is_empty()
}

fn Row.has_length(self, span: Span) -> Bool {
  not @columns_where(span, at => @written.has(at.column)).is_empty()
}

// Cuts the row at the columns, and groups the spans that one line runs through.
fn Row.runs(self, drawing: Page, columns: [Int]) -> List<List<Span>> {
  var crossed = Set<Int>()
  for (left, right) in @arrows {
    for column in left + 1..right { crossed.add(column) }
  }

  var runs = List<List<Span>>()
  for index in 1..columns.size {
    span = Span { row: @index, left: columns[index - 1], right: columns[index] }
    continues = runs.last()?.last() is some(before)
      and (crossed.has(span.left) or @joins(drawing, before, span))
    if not continues { runs.push([]) }
    runs[runs.size - 1].push(span)
  }

  runs
}

// A line runs through a tick if it's drawn on both sides, with no head there to stop it.
fn Row.joins(self, drawing: Page, before: Span, after: Span) -> Bool {
  @has_line(drawing, before)
    and @has_line(drawing, after)
    and not [-1, 0, 1].any(step => drawing.has_head(@at(after.left + step)))
}

fn Row.lines_of(self, drawing: Page, run: [Span]) -> List<Line> {
  whole = Span { ..run[0], right: run[run.size - 1].right }
  if @arrows.has(whole.ends()) { return [@two_headed(drawing, whole, run)] }

  // A span with neither a line nor a length is just the space between two extension lines.
  used = run
    .filter(span => @cuts.has(span.left) and @cuts.has(span.right))
    .filter(
      span => is_drawn(drawing, @at(span.left + 1)) or @has_length(span) or @fills(drawing, span)
    )
    .map(span => Span { ..span, is_clear: @ticks.has(span.left) and @ticks.has(span.right) })
  if used.is_empty() { return [] }
  if not @columns_where(whole, at => drawing.has_head(at)).is_empty() {
    return [@one_headed(drawing, whole, run)]
  }

  used.map(span => {
    if not @has_line(drawing, span) { return @gap(drawing, span) }
    Line { kind: :plain, whole: span, parts: [span], stops_short: not @fills(drawing, span) }
  })
}

fn Row.gap(self, drawing: Page, span: Span) -> Line {
  is_pointed_at =
    drawing.has(@at(span.left - 1), :right) and drawing.has(@at(span.right + 1), :left)
  Line { kind: :gap, whole: span, parts: [span], is_pointed_at }
}

// If there's nothing between two of its ticks, it may be two arrows that have one head each.
fn Row.two_headed(self, drawing: Page, whole: Span, run: [Span]) -> Line {
  wide = run.filter(span => span.right - span.left > 1)
  parts = wide.filter(span => {
    @has_line(drawing, span)
      or @has_length(span)
      or [span.left, span.right].any(end => drawing.has_head(@at(end)))
  })

  Line { kind: :two_headed, whole: Span { ..whole, is_clear: parts.size == wide.size }, parts }
}

// Nothing marks such an arrow's tail, so it's only clear where it runs from one tick to the next.
fn Row.one_headed(self, drawing: Page, whole: Span, run: [Span]) -> Line {
  parts = run.map(span => Span { ..span, is_clear: @fills(drawing, span) })
  Line {
    kind: :one_headed,
    whole: Span { ..whole, is_clear: parts is [only] and only.is_clear },
    parts,
  }
}

// Returns whether the heads touch ticks, and the line or its length comes within a space of both.
fn Row.fills(self, drawing: Page, span: Span) -> Bool {
  filled = @columns_where(span, at => is_drawn(drawing, at) or @written.has(at.column))
  @ticks.has(span.left)
    and @ticks.has(span.right)
    and filled.any(column => column <= span.left + 2)
    and filled.any(column => column >= span.right - 2)
    and filled.all(
      column => not drawing.has_head(@at(column)) or tick_touching(drawing, @at(column)) is not none
    )
}
