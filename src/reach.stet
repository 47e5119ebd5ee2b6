// Decides whether a line reaches its ends, and refuses one that doesn't.
//
// A line reaches an end if its last mark on that side is within a space of a cut: a tick, or the
// end of an arrow. `Tip.reaches` is that rule, and the rest of this file says which lines it
// applies to.
import ./ground { Ground }
import ./page { Cell, Label, Mistake, Stroke, is_within_a_space, mistake }
import ./spans { Row, Span }
import ./stretches { Measured }

// One end of a line. `mark` is the column of its last dash, head or length, and `end` is where its
// span ends. `facing` is the head that another arrow would have there.
data Tip { mark: Int, end: Int, facing: Stroke }

fn Tip.reaches(self, row: Row) -> Bool { row.is_cut(@end) and is_within_a_space(@mark, @end) }

// Returns the left tip and then the right, or neither if there's nothing in the span.
fn tips_of(row: Row, span: Span) -> List<Tip> {
  first = span.first_column(column => row.is_filled(column)) else return []
  last = span.last_column(column => row.is_filled(column)) else panic("there's a first")
  [
    Tip { mark: first, end: span.left, facing: :right },
    Tip { mark: last, end: span.right, facing: :left },
  ]
}

// Says whether a line is drawn from one tick to the next, with any heads touching ticks.
pub fn is_tick_to_tick(row: Row, span: Span) -> Bool {
  row.is_between_ticks(span)
    and tips_of(row, span) is [left, right]
    and left.reaches(row)
    and right.reaches(row)
    and not span.any_column(column => row.has_loose_head(column))
}

// Where a line doesn't reach an end of its span, it ends at its own last mark.
pub fn as_drawn(row: Row, span: Span) -> Span {
  if row.has_both_heads(span) { return span }
  ends = tips_of(row, span).map(tip => if tip.reaches(row) { tip.end } else { tip.mark })
  Span { ..span, left: ends[0], right: ends[1] }
}

// Fails if one of the row's lines falls short, in any of three ways.
pub fn check_row(row: Row, ground: Ground) {
  if first_short(row, plain_tips(row, ground)) is some(at) { fail short_of_tick(at) }
  if first_short(row, tails(row, ground)) is some(at) { fail short_of_head(at) }
  if row.lengths.first_where(each => is_in_endless_line(row, each, ground)) is some(length) {
    fail lacks_tick(length)
  }
}

// `check_row` lets a short line by if it's ground, or carries on from an arrow. Fails if such a
// line has then taken a length from over or under it.
pub fn check_measured(measured: Measured) {
  if measured.kind == :short and not measured.span.holds(measured.label) {
    fail short_of_tick(Cell { row: measured.span.row, column: measured.label.at.column })
  }
}

fn first_short(row: Row, tips: [Tip]) -> Cell? {
  tips.first_where(tip => not tip.reaches(row)).map(tip => row.at(tip.mark))
}

// Returns both tips of each line that has no arrowheads.
fn plain_tips(row: Row, ground: Ground) -> List<Tip> {
  row.runs.flat_map(run => {
    if row.is_arrow(run.whole) { return [] }
    run.spans
      .filter(span => has_plain_line(row, span, ground) and not carries_on_arrow(row, span))
      .flat_map(span => tips_of(row, span))
  })
}

// Says whether the span has dashes that are a line of their own. In a margin, they may instead be
// the end of the dimension next to it, or have a length, which `is_in_endless_line` deals with.
pub fn has_plain_line(row: Row, span: Span, ground: Ground) -> Bool {
  if row.is_margin(span) and (row.has_length(span) or runs_on(row, span)) { return false }
  span.any_column(column => row.has(column, :dash) and ground.is_line(row.at(column)))
}

// Says whether the dashes in a margin are just the end of the dimension next to it.
fn runs_on(row: Row, margin: Span) -> Bool {
  if row.spans.size == 1 { return false }
  (tick, next) = if row.is_cut(margin.right) {
    (margin.right, row.spans[1])
  } else {
    (margin.left, row.spans[row.spans.size - 2])
  }

  margin.any_column(column => row.has(column, :dash) and is_within_a_space(column, tick))
    and next.any_column(column => row.is_filled(column))
}

// Says whether the span's dashes touch a head at one of its ends, as in --<- 2 m ->--.
fn carries_on_arrow(row: Row, span: Span) -> Bool {
  [(span.left, 1), (span.right, -1)].any(
    ((end, step)) => row.has_head(end) and row.is_drawn(end + step)
  )
}

// On a row with no ticks, a line may end at another arrow's head. Returns the tips that do, of the
// lines that have a length in them.
fn tails(row: Row, ground: Ground) -> List<Tip> {
  row.spans.filter(span => row.is_between_ticks(span) and row.has_length(span)).flat_map(span => {
    tips = tips_of(row, span).filter(tip => row.has(tip.end, tip.facing))

    // A length that's alone between two other arrows needs no line.
    if tips.size == 2 and not has_plain_line(row, span, ground) { [] } else { tips }
  })
}

// Says whether the length is in a line that has no cut to reach at its outer end. That line
// measures nothing, so its length would go to one that's over, under or beside it.
fn is_in_endless_line(row: Row, length: Label, ground: Ground) -> Bool {
  (first_cut, last_cut) = (row.spans[0].right, row.spans[row.spans.size - 1].left)
  if first_cut < length.at.column < last_cut { return false }

  next = row.cells.partition_point(at => at.column < length.at.column)
  var ticks = List<Cell>(), marks = List<Cell>()
  for (index, head) in [(next - 1, Stroke.left), (next, Stroke.right)] {
    at = row.cells.get(index) else continue
    if row.drawing.has_tick(at) { ticks.push(at) }
    if row.has(at.column, :dash) or row.has(at.column, head) { marks.push(at) }
  }

  // A length is in a line that comes within a space of it, or goes on past it on both sides.
  marks.any(mark => {
    is_near = [length.at.column, length.last].any(end => is_within_a_space(mark.column, end))
    (is_near or ticks.size + marks.size == 2) and ground.is_line_beside(row.drawing, mark, length)
  })
}

fn short_of_tick(at: Cell) -> Mistake {
  mistake(
    at,
    "this line stops short of a tick: draw it all the way to one at each end, as in |-- 2 m --|",
  )
}

fn short_of_head(at: Cell) -> Mistake {
  mistake(
    at,
    "this line stops short of the next arrowhead: give it a head of its own at each end, as in "
      + "<-- 2 m -->",
  )
}

fn lacks_tick(length: Label) -> Mistake {
  mistake(
    length.at,
    "\"{length.text}\" has no dimension line of its own, as the line that it's in lacks a tick: "
      + "draw one at each end, as in |<-- 2 m -->|",
  )
}
