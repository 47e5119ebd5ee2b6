// Tells the ground under a support from a dimension line, since both are drawn with dashes.
import ./frame
import ./page { Cell, Label, Page }

// Returns the cells of the supports, their bases and the ground that they stand on.
pub fn find(drawing: Page, beam_row: Int, lengths: [Label]) -> Set<Cell> {
  var line_ends =
    Set.of(drawing.cells_where((at, _) => drawing.has_tick(at) or drawing.has_head(at)))
  for length in lengths {
    line_ends.extend([length.at, Cell { ..length.at, column: length.last }])
  }

  var ground = Set.of(drawing.cells_where((at, stroke) => {
    at.row == beam_row + 1
      and stroke is :caret | :triangle | :wheel | :slash | :underscore | :backslash
  }))

  for bar in bars_under(drawing, beam_row + 1) {
    if is_ground(drawing, bar, ground, line_ends) { ground.extend(bar) }
  }

  ground
}

// Returns the unbroken runs of strokes that a base may have, in reading order. An extension line
// may cross one.
fn bars_under(drawing: Page, row: Int) -> List<List<Cell>> {
  cells = drawing.cells_where((at, _) => {
    is_crossing = drawing.has_tick(at)
      and is_base(drawing, at.moved(0, -1))
      and is_base(drawing, at.moved(0, 1))
    at.row > row and (is_base(drawing, at) or is_crossing)
  })

  var bars = List<List<Cell>>()
  for index, at in cells {
    if index == 0 or cells[index - 1] != at.moved(0, -1) { bars.push([]) }
    bars[bars.size - 1].push(at)
  }

  bars
}

fn is_base(drawing: Page, at: Cell) -> Bool {
  frame.base_strokes.any(stroke => drawing.has(at, stroke))
}

// A bar is ground if some of `above` stands on it, unless it ends as a dimension line does. It may
// meet an extension line on one side, so long as it runs no further than that on the other.
fn is_ground(drawing: Page, bar: [Cell], above: Set<Cell>, line_ends: Set<Cell>) -> Bool {
  (first, last) = (bar[0], bar[bar.size - 1])
  standing =
    List.filled_by(bar.size + 2, index => first.moved(-1, index - 1)).filter(at => above.has(at))
  if standing.is_empty() { return false }
  if not bar.any(at => drawing.has(at, :dash)) { return true }

  // Dashes that lead from a length to a support, and stop under it, are that length's line.
  (left, right) = (standing[0].column, standing[standing.size - 1].column)
  if first.column < left and last.column <= right and meets_length(drawing, first, -1, line_ends) {
    return false
  }

  if left <= first.column and right < last.column and meets_length(drawing, last, 1, line_ends) {
    return false
  }

  match (end_beyond(first, -1, line_ends), end_beyond(last, 1, line_ends)) {
    (none, none) => true
    (some(end), none) => end < left and last.column - right <= left - end
    (none, some(end)) => right < end and left - first.column <= end - right
    (some(_), some(_)) => false
  }
}

fn meets_length(drawing: Page, at: Cell, step: Int, line_ends: Set<Cell>) -> Bool {
  end_beyond(at, step, line_ends) is some(column) and not drawing.strokes.has(Cell { ..at, column })
}

// Returns the column of the tick, head or length that a bar reaches, or stops one space short of.
fn end_beyond(at: Cell, step: Int, line_ends: Set<Cell>) -> Int? {
  [at.moved(0, step), at.moved(0, 2 * step)].first_where(next => line_ends.has(next))?.column
}
