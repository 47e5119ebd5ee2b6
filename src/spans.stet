// Finds what's drawn on one row of dimensions, and where each piece of it ends.
import ./attach { Area }
import ./ground { Ground }
import ./page { Cell, Label, Mistake, Page, Stroke, is_within_a_space, mistake }

// `left` and `right` are the columns of its ends. It isn't clear if an arrowhead suggests other
// ends, and then it can't be given a length.
pub data Span { row: Int, left: Int, right: Int, is_clear: Bool = true }

pub fn Span.area(self) -> Area {
  Area { top: @row, bottom: @row, left: @left + 1, right: @right - 1 }
}

pub fn Span.holds(self, label: Label) -> Bool {
  label.at.row == @row and @left < label.at.column < @right
}

pub fn Span.ends(self) -> (Int, Int) { (@left, @right) }

pub fn Span.overlaps(self, other: Span) -> Bool {
  @row == other.row and @left < other.right and other.left < @right
}

// A gap has only a length between its ticks. A plain line has no head, and the rest are arrows.
pub type Kind = gap | plain | one_headed | two_headed

// Only an arrow can have several parts, which are between the ticks that cross it. A plain line
// `stops_short` if it isn't drawn all the way from one tick to the next. A gap
// `is_pointed_at` if heads touch both of its ticks from outside, as in -->|1 m|<--.
pub data Line {
  kind: Kind,
  whole: Span,
  parts: List<Span>,
  stops_short: Bool = false,
  is_pointed_at: Bool = false,
}

pub type Row {
  index: Int,
  ticks: Set<Int>,
  arrows: Set<(Int, Int)>,    // the ends of those that have both heads
  cuts: Set<Int> = Set(),     // the ticks and those ends
  columns: List<Int> = [],    // the cuts in order, between a margin on each side
  written: Set<Int> = Set(),  // the columns that lengths cover
}

// `cells` are the row's strokes, and `lengths` are written in it.
pub fn Row.new(drawing: Page, cells: [Cell], lengths: [Label]) -> Row {
  var row = Row {
    index: cells[0].row,
    ticks: Set.of(ticks_in(drawing, cells)),
    arrows: arrows_in(drawing, cells),
  }

  row.cuts = row.ticks
  for (left, right) in row.arrows { row.cuts.extend([left, right]) }
  for length in lengths {
    for column in length.at.column..=length.last { row.written.add(column) }
  }

  // A line may run on past the outermost ticks.
  margins = [cells[0].column - 1, cells[cells.size - 1].column + 1]
  row.columns = (row.cuts.keys() + margins).sorted()
  row
}

// Returns the row's lines from the left.
pub fn Row.lines(self, drawing: Page) -> List<Line> {
  @runs(drawing).flat_map(run => @lines_of(drawing, run))
}

// A line with no | or + has its arrowheads as ticks, where >< is a single one.
fn ticks_in(drawing: Page, cells: [Cell]) -> List<Int> {
  ticks = cells.filter(at => drawing.has_tick(at))
  if not ticks.is_empty() { return ticks.map(at => at.column) }

  cells
    .filter(
      at => drawing.has(at, :right)
        or (drawing.has(at, :left) and not drawing.has(at.moved(0, -1), :right))
    )
    .map(at => at.column)
}

fn is_drawn(drawing: Page, at: Cell) -> Bool { drawing.has(at, :dash) or drawing.has_head(at) }

fn arrows_in(drawing: Page, cells: [Cell]) -> Set<(Int, Int)> {
  heads = cells.filter(at => drawing.has_head(at))
  var arrows = Set<(Int, Int)>()
  for index in 1..heads.size {
    (first, last) = (heads[index - 1], heads[index])
    if not (drawing.has(first, :left) and drawing.has(last, :right)) { continue }
    is_shared = drawing.has(first.moved(0, -1), :right)
    left =
      tick_touching(drawing, first) else (if is_shared { first.column - 1 } else { first.column })
    arrows.add((left, tick_touching(drawing, last) else last.column))
  }

  arrows
}

// Returns the column of the tick at a head's point, as in |< or |<<, or else at its back, as in <|.
fn tick_touching(drawing: Page, head: Cell) -> Int? {
  (stroke, step) = if drawing.has(head, :left) { (Stroke.left, -1) } else { (Stroke.right, 1) }
  var ahead = head
  while drawing.has(ahead, stroke) { ahead = ahead.moved(0, step) }
  [ahead, head.moved(0, -step)].first_where(at => drawing.has_tick(at))?.column
}

fn Row.at(self, column: Int) -> Cell { Cell { row: @index, column } }

// Returns the columns between a span's ends whose cells pass the test.
fn Row.columns_where(self, span: Span, test: fn(Cell) -> Bool) -> List<Int> {
  var columns = List<Int>()
  for column in span.left + 1..span.right {
    if test(@at(column)) { columns.push(column) }
  }

  columns
}

fn Row.has_line(self, drawing: Page, span: Span) -> Bool {
  not @columns_where(span, at => is_drawn(drawing, at)).is_empty()
}

fn Row.is_arrow(self, drawing: Page, whole: Span) -> Bool {
  @arrows.has(whole.ends()) or not @columns_where(whole, at => drawing.has_head(at)).is_empty()
}

// Returns the columns of a span's line, with any length that's written in it.
fn Row.filled(self, drawing: Page, span: Span) -> List<Int> {
  @columns_where(span, at => is_drawn(drawing, at) or @written.has(at.column))
}

fn Row.has_length(self, span: Span) -> Bool {
  not @columns_where(span, at => @written.has(at.column)).is_empty()
}

// Returns the stretch from one of the row's columns to the next.
fn Row.span_after(self, index: Int) -> Span {
  Span { row: @index, left: @columns[index], right: @columns[index + 1] }
}

fn whole_of(run: [Span]) -> Span { Span { ..run[0], right: run[run.size - 1].right } }

// Cuts the row at its columns, and groups the spans that one line runs through.
fn Row.runs(self, drawing: Page) -> List<List<Span>> {
  var crossed = Set<Int>()
  for (left, right) in @arrows {
    for column in left + 1..right { crossed.add(column) }
  }

  var runs = List<List<Span>>()
  for index in 0..@columns.size - 1 {
    span = @span_after(index)
    continues = runs.last()?.last() is some(before)
      and (crossed.has(span.left) or @joins(drawing, before, span))
    if not continues { runs.push([]) }
    runs[runs.size - 1].push(span)
  }

  runs
}

// A line runs through a tick if it's drawn on both sides, with no head there to stop it.
fn Row.joins(self, drawing: Page, before: Span, after: Span) -> Bool {
  @has_line(drawing, before)
    and @has_line(drawing, after)
    and not [-1, 0, 1].any(step => drawing.has_head(@at(after.left + step)))
}

fn Row.lines_of(self, drawing: Page, run: [Span]) -> List<Line> {
  whole = whole_of(run)
  if @arrows.has(whole.ends()) { return [@two_headed(drawing, whole, run)] }

  // A span with neither a line nor a length is just the space between two extension lines.
  used = run
    .filter(span => @cuts.has(span.left) and @cuts.has(span.right))
    .filter(
      span => is_drawn(drawing, @at(span.left + 1)) or @has_length(span) or @fills(drawing, span)
    )
    .map(span => Span { ..span, is_clear: @ticks.has(span.left) and @ticks.has(span.right) })
  if used.is_empty() { return [] }
  if @is_arrow(drawing, whole) { return [@one_headed(drawing, whole, run)] }

  used.map(span => {
    has_own_head = drawing.has(@at(span.left), :left) or drawing.has(@at(span.right), :right)
    if not (@has_line(drawing, span) or has_own_head) { return @gap(drawing, span) }
    Line { kind: :plain, whole: span, parts: [span], stops_short: not @fills(drawing, span) }
  })
}

fn Row.gap(self, drawing: Page, span: Span) -> Line {
  Line { kind: :gap, whole: span, parts: [span], is_pointed_at: @is_pointed_at(drawing, span) }
}

fn Row.is_pointed_at(self, drawing: Page, span: Span) -> Bool {
  drawing.has(@at(span.left - 1), :right) and drawing.has(@at(span.right + 1), :left)
}

// If there's nothing between two of its ticks, it may be two arrows that have one head each.
fn Row.two_headed(self, drawing: Page, whole: Span, run: [Span]) -> Line {
  wide = run.filter(span => span.right - span.left > 1)
  parts = wide.filter(span => {
    @has_line(drawing, span)
      or @has_length(span)
      or [span.left, span.right].any(end => drawing.has_head(@at(end)))
  })

  Line { kind: :two_headed, whole: Span { ..whole, is_clear: parts.size == wide.size }, parts }
}

// Nothing marks such an arrow's tail, so it's only clear where it runs from one tick to the next.
fn Row.one_headed(self, drawing: Page, whole: Span, run: [Span]) -> Line {
  parts = run.map(span => Span { ..span, is_clear: @fills(drawing, span) })
  Line {
    kind: :one_headed,
    whole: Span { ..whole, is_clear: parts is [only] and only.is_clear },
    parts,
  }
}

// Returns whether the heads touch ticks, and the line or its length comes within a space of both.
fn Row.fills(self, drawing: Page, span: Span) -> Bool {
  filled = @filled(drawing, span)
  @ticks.has(span.left)
    and @ticks.has(span.right)
    and filled.any(column => is_within_a_space(column, span.left))
    and filled.any(column => is_within_a_space(column, span.right))
    and filled.all(
      column => not drawing.has_head(@at(column)) or tick_touching(drawing, @at(column)) is not none
    )
}

// Fails if a line with no arrowheads stops more than a space short of a tick.
pub fn Row.check_lines_reach(self, drawing: Page, ground: Ground) {
  for run in @runs(drawing) {
    if @is_arrow(drawing, whole_of(run)) { continue }
    for span in run {
      if not @has_plain_line(drawing, span, ground) or @touches_head(drawing, span) { continue }
      filled = @filled(drawing, span)
      (first, last) = (filled[0], filled[filled.size - 1])
      if not @reaches(first, span.left) { fail stops_short(@at(first)) }
      if not @reaches(last, span.right) { fail stops_short(@at(last)) }
    }
  }
}

// On a row with no ticks, a line may end at another arrow's head. Fails if it has a length in it,
// and stops more than a space short of that head.
pub fn Row.check_tails_reach(self, drawing: Page, ground: Ground) {
  for index in 0..@columns.size - 1 {
    span = @span_after(index)
    if not (@ticks.has(span.left) and @ticks.has(span.right) and @has_length(span)) { continue }
    filled = @filled(drawing, span)
    tails = [
      (filled[0], span.left, Stroke.right),
      (filled[filled.size - 1], span.right, Stroke.left),
    ].filter(((_, end, head)) => drawing.has(@at(end), head))

    // A length that's alone between two other arrows needs no line.
    if tails.size == 2 and not @has_plain_line(drawing, span, ground) { continue }
    if tails.first_where(((tail, end, _)) => not @reaches(tail, end)) is some((tail, _, _)) {
      fail mistake(
        @at(tail),
        "this line stops short of the next arrowhead: give it a head of its own at each end, as in "
          + "<-- 2 m -->",
      )
    }
  }
}

// Fails if a length is in a line that has no tick at its outer end. That line measures nothing, so
// its length would go to one that's over, under or beside it. `cells` are the row's strokes.
pub fn Row.check_lengths_have_ends(
  self,
  drawing: Page,
  cells: [Cell],
  lengths: [Label],
  ground: Ground,
) {
  for length in lengths {
    is_between_cuts = @columns[1] < length.at.column < @columns[@columns.size - 2]
    if not is_between_cuts and is_in_line(drawing, cells, length, ground) {
      fail mistake(
        length.at,
        "\"{length.text}\" has no dimension line of its own, as the line that it's in lacks a tick: "
          + "draw one at each end, as in |<-- 2 m -->|",
      )
    }
  }
}

// A length is in a line that comes within a space of it, or goes on past it on both sides.
fn is_in_line(drawing: Page, cells: [Cell], length: Label, ground: Ground) -> Bool {
  next = cells.partition_point(at => at.column < length.at.column)
  var ticks = List<Cell>(), marks = List<Cell>()
  for (index, head) in [(next - 1, Stroke.left), (next, Stroke.right)] {
    at = cells.get(index) else continue
    if drawing.has_tick(at) { ticks.push(at) }
    if drawing.has(at, :dash) or drawing.has(at, head) { marks.push(at) }
  }

  marks.any(mark => {
    is_near = [length.at.column, length.last].any(end => is_within_a_space(mark.column, end))
    (is_near or ticks.size + marks.size == 2) and ground.is_line_beside(drawing, mark, length)
  })
}

pub fn stops_short(at: Cell) -> Mistake {
  mistake(
    at,
    "this line stops short of a tick: draw it all the way to one at each end, as in |-- 2 m --|",
  )
}

fn Row.reaches(self, column: Int, end: Int) -> Bool {
  @cuts.has(end) and is_within_a_space(column, end)
}

// Such dashes carry on from an arrow, as in --<- 2 m ->--.
fn Row.touches_head(self, drawing: Page, span: Span) -> Bool {
  [(span.left, 1), (span.right, -1)].any(
    ((end, step)) => drawing.has_head(@at(end)) and is_drawn(drawing, @at(end + step))
  )
}

fn Row.has_plain_line(self, drawing: Page, span: Span, ground: Ground) -> Bool {
  dashes = @columns_where(span, at => drawing.has(at, :dash))
  if not (@cuts.has(span.left) and @cuts.has(span.right))
      and (@has_length(span) or @runs_on(drawing, span, dashes)) {
    return false
  }

  dashes.any(column => ground.is_line(@at(column)))
}

// Returns whether the dashes in a margin are just the end of the dimension next to it.
fn Row.runs_on(self, drawing: Page, margin: Span, dashes: [Int]) -> Bool {
  if @cuts.is_empty() { return false }
  (tick, next) = if @cuts.has(margin.right) {
    (margin.right, @span_after(1))
  } else {
    (margin.left, @span_after(@columns.size - 3))
  }

  dashes.any(column => @reaches(column, tick)) and not @filled(drawing, next).is_empty()
}

// Returns the row's dimension lines as they're drawn, even those that can't be given a length.
pub fn Row.drawn(self, drawing: Page, ground: Ground) -> List<Span> {
  @runs(drawing).flat_map(run => {
    whole = whole_of(run)
    if @is_arrow(drawing, whole) { return [@as_drawn(drawing, whole)] }
    run.filter(span => @has_plain_line(drawing, span, ground)).map(span => @as_drawn(drawing, span))
  })
}

// Returns whether the line just points in at one of the stretches, from outside. Two such arrows
// may look like one with a break in it, as in -->|1 m|<--  -->|1 m|<--.
pub fn Row.is_outside_arrow(self, drawing: Page, line: Span, stretches: [Span]) -> Bool {
  pointed_at = stretches.filter(each => {
    (each.right == line.left or each.left == line.right) and @is_pointed_at(drawing, each)
  })

  if not @arrows.has(line.ends()) { return not pointed_at.is_empty() }
  pointed_at.any(each => each.right == line.left)
    and pointed_at.any(each => each.left == line.right)
    and not @columns_where(line, at => not drawing.strokes.has(at)).is_empty()
}

// Where a line doesn't reach an end of its span, it ends at its own last mark.
fn Row.as_drawn(self, drawing: Page, span: Span) -> Span {
  if @arrows.has(span.ends()) { return span }
  filled = @filled(drawing, span)
  (first, last) = (filled[0], filled[filled.size - 1])
  Span {
    ..span,
    left: if @reaches(first, span.left) { span.left } else { first },
    right: if @reaches(last, span.right) { span.right } else { last },
  }
}
