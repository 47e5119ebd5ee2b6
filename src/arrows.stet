// Reads the load arrows above a beam.
import ./attach { Area }
import ./frame { Frame }
import ./page { Cell, Page, mistake }

// `area` is what's drawn as the arrow. An upward one's shaft may go on for `rows_in_wall`, where it
// looks like the top of a built-in end.
pub data Arrow {
  head: Cell,
  area: Area,
  is_upward: Bool,
  rows_in_wall: Int,
  has_force: Bool = false,
}

pub fn Arrow.height(self) -> Int { @area.bottom - @area.top + 1 }

// Returns the cell that's some rows beyond the tail that's drawn.
pub fn Arrow.past_tail(self, rows: Int) -> Cell {
  Cell { ..@head, row: if @is_upward { @area.bottom + rows } else { @area.top - rows } }
}

pub fn Arrow.tail_row(self) -> Int { @past_tail(@rows_in_wall).row }

// A label may be beside any of its shaft, even the part that looks like the top of a wall.
pub fn Arrow.whole_area(self) -> Area {
  Area { ..@area, bottom: @area.bottom + @rows_in_wall, needs_label: true }
}

// Returns the arrows in reading order, and erases them with any bars that join their tails.
pub fn read_arrows(edit drawing: Page, outline: Frame) -> List<Arrow> {
  heads =
    drawing.cells_where((at, stroke) => at.row < outline.row and stroke is :down | :up | :caret)
  var arrows = List<Arrow>()
  for head in heads {
    if not outline.spans(head.column) { fail mistake(head, "this arrow misses the beam") }
    is_upward = not drawing.has(head, :down)
    step = if is_upward { 1 } else { -1 }
    var tail = head
    while tail.row + step < outline.row and drawing.erase(tail.moved(step, 0), :upright) {
      tail = tail.moved(step, 0)
    }

    if is_upward and tail != head and drawing.has(tail.moved(1, 0), :down) {
      fail mistake(head, "this arrow has a head at each end")
    }

    _ = drawing.strokes.swap_remove(head)
    area = Area {
      top: min(head.row, tail.row),
      bottom: max(head.row, tail.row),
      left: head.column,
      right: head.column,
    }

    meets_wall = is_upward and outline.has_wall_top(tail.moved(1, 0))
    rows_in_wall = if meets_wall { outline.row - tail.row - 1 } else { 0 }
    arrows.push(Arrow { head, area, is_upward, rows_in_wall })
  }

  for arrow in arrows {
    erase_bar(edit drawing, Cell { row: arrow.area.top - 1, column: arrow.head.column })
  }

  arrows
}

fn is_bar(drawing: Page, at: Cell) -> Bool {
  drawing.strokes.get(at) is some(:dash | :underscore | :cross)
}

// A lone dash isn't a bar. It may be a minus sign, which mustn't be dropped.
fn erase_bar(edit drawing: Page, at: Cell) {
  if not is_bar(drawing, at) { return }
  var first = at, last = at
  while is_bar(drawing, first.moved(0, -1)) { first = first.moved(0, -1) }
  while is_bar(drawing, last.moved(0, 1)) { last = last.moved(0, 1) }
  if first == last { return }
  for column in first.column..=last.column {
    _ = drawing.strokes.swap_remove(Cell { row: at.row, column })
  }
}
