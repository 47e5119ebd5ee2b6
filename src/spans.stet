// Cuts one row of dimensions into spans, at its ticks and the ends of its arrows.
import ./attach { Area }
import ./page { Cell, Label, Page, Stroke }

// `left` and `right` are the columns of its ends. It isn't clear if an arrowhead suggests other
// ends, and then it can't be given a length.
pub data Span { row: Int, left: Int, right: Int, is_clear: Bool = true }

pub fn Span.area(self) -> Area {
  Area { top: @row, bottom: @row, left: @left + 1, right: @right - 1 }
}

pub fn Span.holds(self, label: Label) -> Bool {
  label.at.row == @row and @left < label.at.column < @right
}

pub fn Span.ends(self) -> (Int, Int) { (@left, @right) }

pub fn Span.overlaps(self, other: Span) -> Bool {
  @row == other.row and @left < other.right and other.left < @right
}

// Returns the rows where some of the gaps make a chain, which runs from one end of this span to the
// other with no break.
pub fn Span.rows_with_chain(self, gaps: [Span]) -> Set<Int> {
  var covered = Map<Int, Int>()
  for gap in Set.of(gaps.filter(gap => @left <= gap.left and gap.right <= @right)) {
    covered.get_or_insert(gap.row, 0) += gap.right - gap.left
  }

  covered.retain((_, width) => width == @right - @left)
  Set.of(covered.keys())
}

// The spans that one line runs through, or else a single span. `whole` covers them all.
pub data Run { whole: Span, spans: List<Span> }

// A cut is a column where a line may end. `spans` run from each cut to the next, and the first and
// the last are margins, since a line may run on past the outermost cuts.
pub type Row {
  pub readonly drawing: read Page,
  pub readonly index: Int,
  pub readonly cells: List<Cell>,     // its strokes, from the left
  pub readonly lengths: List<Label>,  // those that are written in it
  pub readonly spans: List<Span> = [],
  pub readonly runs: List<Run> = [],
  ticks: Set<Int>,
  arrows: Set<(Int, Int)>,    // the ends of those that have both heads
  cuts: Set<Int> = Set(),     // the ticks and those ends
  written: Set<Int> = Set(),  // the columns that lengths cover
}

// Returns each row under the beam that has any strokes.
pub fn rows_under(drawing: Page, beam_row: Int, lengths: [Label]) -> List<Row> {
  from drawing

  var rows = List<Row>()
  for cells in drawing.cells_where((at, _) => at.row > beam_row).chunks_by(at => at.row) {
    rows.push(Row(drawing, cells, lengths.filter(label => label.at.row == cells[0].row)))
  }

  rows
}

fn Row.new(drawing: Page, cells: [Cell], take lengths: List<Label>) -> Row {
  from drawing

  var row = Row {
    drawing,
    index: cells[0].row,
    cells,
    lengths,
    ticks: Set.of(ticks_in(drawing, cells)),
    arrows: arrows_in(drawing, cells),
  }

  row.cuts = row.ticks
  for (left, right) in row.arrows { row.cuts.extend([left, right]) }
  for length in row.lengths {
    for column in length.at.column..=length.last { row.written.add(column) }
  }

  columns = (row.cuts.keys() + [cells[0].column - 1, cells[cells.size - 1].column + 1]).sorted()
  row.spans = List.filled_by(columns.size - 1, index => Span {
    row: cells[0].row,
    left: columns[index],
    right: columns[index + 1],
  })

  row.runs = row.find_runs()
  row
}

// A line with no | or + has its arrowheads as ticks, where >< is a single one.
fn ticks_in(drawing: Page, cells: [Cell]) -> List<Int> {
  ticks = cells.filter(at => drawing.has_tick(at))
  if not ticks.is_empty() { return ticks.map(at => at.column) }

  cells
    .filter(
      at => drawing.has(at, :right)
        or (drawing.has(at, :left) and not drawing.has(at.moved(0, -1), :right))
    )
    .map(at => at.column)
}

fn arrows_in(drawing: Page, cells: [Cell]) -> Set<(Int, Int)> {
  heads = cells.filter(at => drawing.has_head(at))
  var arrows = Set<(Int, Int)>()
  for index in 1..heads.size {
    (first, last) = (heads[index - 1], heads[index])
    if not (drawing.has(first, :left) and drawing.has(last, :right)) { continue }
    is_shared = drawing.has(first.moved(0, -1), :right)
    left =
      tick_touching(drawing, first) else (if is_shared { first.column - 1 } else { first.column })
    arrows.add((left, tick_touching(drawing, last) else last.column))
  }

  arrows
}

// Returns the column of the tick at a head's point, as in |< or |<<, or else at its back, as in <|.
fn tick_touching(drawing: Page, head: Cell) -> Int? {
  (stroke, step) = if drawing.has(head, :left) { (Stroke.left, -1) } else { (Stroke.right, 1) }
  var ahead = head
  while drawing.has(ahead, stroke) { ahead = ahead.moved(0, step) }
  [ahead, head.moved(0, -step)].first_where(at => drawing.has_tick(at))?.column
}

fn Row.find_runs(self) -> List<Run> {
  var crossed = Set<Int>()
  for (left, right) in @arrows {
    for column in left + 1..right { crossed.add(column) }
  }

  var runs = List<Run>()
  for index, span in @spans {
    if index > 0 and (crossed.has(span.left) or @joins(@spans[index - 1], span)) {
      edit run = runs[runs.size - 1]
      run.whole.right = span.right
      run.spans.push(span)
    } else {
      runs.push(Run { whole: span, spans: [span] })
    }
  }

  runs
}

// A line runs through a tick if it's drawn on both sides, with no head there to stop it.
fn Row.joins(self, before: Span, after: Span) -> Bool {
  @has_line(before)
    and @has_line(after)
    and not [-1, 0, 1].any(step => @has_head(after.left + step))
}

// These say what's in one column.

pub fn Row.at(self, column: Int) -> Cell { Cell { row: @index, column } }

pub fn Row.has(self, column: Int, stroke: Stroke) -> Bool { @drawing.has(@at(column), stroke) }

pub fn Row.has_head(self, column: Int) -> Bool { @drawing.has_head(@at(column)) }

pub fn Row.has_loose_head(self, column: Int) -> Bool {
  @has_head(column) and tick_touching(@drawing, @at(column)) is none
}

pub fn Row.is_drawn(self, column: Int) -> Bool { @has(column, :dash) or @has_head(column) }

// A length that's written in a line counts as part of it.
pub fn Row.is_filled(self, column: Int) -> Bool { @is_drawn(column) or @written.has(column) }

pub fn Row.is_cut(self, column: Int) -> Bool { @cuts.has(column) }

// These say what's between a span's ends.

pub fn Span.first_column(self, test: fn(Int) -> Bool) -> Int? {
  for column in @left + 1..@right {
    if test(column) { return column }
  }

  none
}

pub fn Span.last_column(self, test: fn(Int) -> Bool) -> Int? {
  for column in reverse @left + 1..@right {
    if test(column) { return column }
  }

  none
}

pub fn Span.any_column(self, test: fn(Int) -> Bool) -> Bool { @first_column(test) is not none }

pub fn Row.has_line(self, span: Span) -> Bool { span.any_column(column => @is_drawn(column)) }

pub fn Row.has_length(self, span: Span) -> Bool { span.any_column(column => @written.has(column)) }

pub fn Row.has_both_heads(self, span: Span) -> Bool { @arrows.has(span.ends()) }

pub fn Row.is_arrow(self, span: Span) -> Bool {
  @has_both_heads(span) or span.any_column(column => @has_head(column))
}

pub fn Row.is_between_ticks(self, span: Span) -> Bool {
  @ticks.has(span.left) and @ticks.has(span.right)
}

pub fn Row.is_margin(self, span: Span) -> Bool { not (@is_cut(span.left) and @is_cut(span.right)) }

// Says whether heads touch both of its ticks from outside, as in -->|1 m|<--.
pub fn Row.is_pointed_at(self, span: Span) -> Bool {
  @has(span.left - 1, :right) and @has(span.right + 1, :left)
}
