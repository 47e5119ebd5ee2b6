// Deals with arrowheads that point at a tick across a single space, as in | <-- 2 m --> |.
import ./frame { DrawnSupport }
import ./page { Cell, Page, Stroke, mistake }

// `step` is -1 if it points left, and 1 if it points right.
pub data SpacedHead { at: Cell, stroke: Stroke, step: Int }

fn SpacedHead.space(self) -> Cell { @at.moved(0, @step) }

fn SpacedHead.tick(self) -> Cell { @at.moved(0, page.across_a_space * @step) }

// Returns those under the beam, in reading order.
pub fn find_spaced(drawing: Page, beam_row: Int) -> List<SpacedHead> {
  label_starts = Set.of(drawing.labels.map(label => label.at))
  drawing
    .cells_where((at, _) => at.row > beam_row and drawing.has_head(at))
    .map(at => {
      if drawing.has(at, :left) {
        SpacedHead { at, stroke: :left, step: -1 }
      } else {
        SpacedHead { at, stroke: :right, step: 1 }
      }
    })
    .filter(head => {
      drawing.has_tick(head.tick())
        and not (drawing.strokes.has(head.space()) or label_starts.has(head.space()))
    })
}

// Returns the drawing with each of those arrows a column longer, so that its head touches the tick.
pub fn closed_up(drawing: Page, spaced: [SpacedHead]) -> Page {
  var closed = drawing
  for head in spaced {
    // A double head, as in <<, moves as one.
    var back = head.at
    while drawing.has(back.moved(0, -head.step), head.stroke) { back = back.moved(0, -head.step) }
    closed.strokes[head.space()] = head.stroke
    closed.strokes[back] = :dash
  }

  closed
}

// Fails if a head is under a point of its own, since that could be meant in place of the tick.
// A wide support is in all of its columns, but it's no rival if it's the one that the tick marks.
pub fn check_are_clear(spaced: [SpacedHead], points: Set<Int>, supports: [DrawnSupport]) {
  for head in spaced {
    is_under_support = supports.any(each => {
      each.area.left <= head.at.column <= each.area.right
        and (each.column - head.tick().column).abs() > 1
    })

    if is_under_support or points.has(head.at.column) {
      fail mistake(
        head.at,
        "this arrowhead could mean the point in its own column, or the tick in column "
          + "{head.tick().column + 1}: make it touch the tick, or take the tick away",
      )
    }
  }
}
