// Reads the dimension lines below a beam.
import ./blanks
import ./dimension_lines { Line, lines_in }
import ./fraction { Fraction }
import ./ground { Ground }
import ./heads
import ./page { Cell, Label, Page, mistake }
import ./reach
import ./spans
import ./stretches
import ./units { LengthUnit }

// `length` is in meters, and `unit` is the one that it was written in.
pub data Dimension {
  row: Int,
  left: Int,
  right: Int,
  length: Fraction,
  unit: LengthUnit,
  label: Label,
  heads: List<Int> = [],  // the columns of any ends that are arrowheads with no tick
}

// Returns what to call the end that's in the column.
pub fn Dimension.mark_at(self, column: Int) -> Str {
  if @heads.has(column) { "arrowhead" } else { "tick" }
}

pub spec fn has_tick(written: [Dimension], column: Int) -> Bool {
  any dimension in written { column == dimension.left or column == dimension.right }
}

// Returns the columns of the dimensions' ends, in order and with no repeats.
pub fn ends_of(written: [Dimension]) -> List<Int> {
  claim every column: Int { result.has(column) == has_tick(written, column) }
  claim every j in 0..result.size {
    every i in 0..j { result[i] < result[j] }
  }

  var columns = written.flat_map(dimension => [dimension.left, dimension.right]).sorted()
  columns.dedup()
  columns
}

// Returns the dimensions that have a length, in reading order.
pub fn read_dimensions(edit drawing: Page, beam_row: Int) -> List<Dimension> {
  lengths = drawing.take_labels(
    label => label.at.row > beam_row and label.quantity?.unit is some(:length(_))
  )
  closed = heads.closed_up(drawing, beam_row)
  footing = Ground(closed, beam_row, lengths)
  rows = spans.rows_under(closed, beam_row, lengths)
  var lines = List<Line>()
  for row in rows {
    reach.check_row(row, footing)
    found = lines_in(row)
    if found.is_empty() { continue }
    lines.extend(found)

    // A | stays, since it may also be part of a wall.
    for at in row.cells {
      if drawing.strokes.get(at) is some(:dash | :left | :right | :cross) {
        _ = drawing.strokes.swap_remove(at)
      }
    }
  }

  measured = stretches.measure(lines, lengths)
  var dimensions = List<Dimension>()
  for each in measured {
    reach.check_measured(each)
    (span, label) = (each.span, each.label)
    quantity = label.quantity else panic("a dimension's label has a quantity")
    if quantity.amount.is_zero() { fail mistake(label.at, "a dimension can't be zero") }
    dimensions.push(Dimension {
      row: span.row,
      left: span.left,
      right: span.right,
      length: quantity.value(),
      unit: unit_of(label),
      label,
      heads: [span.left, span.right].filter(column => closed.has_head(Cell {
        row: span.row,
        column,
      })),
    })
  }

  for index in 1..lengths.size { check_are_apart(closed, lengths[index - 1], lengths[index]) }

  blanks.check_none_is_missed(rows, footing, measured)
  dimensions
}

// Over two stretches, "5 ft 6 in" would pass for a length for each.
fn check_are_apart(drawing: Page, first: Label, second: Label) {
  between = Cell { ..first.at, column: first.last + 1 }
  if second.at != between.moved(0, 1) or drawing.strokes.has(between) { return }
  if unit_of(second).micrometers < unit_of(first).micrometers {
    fail mistake(
      first.at,
      "\"{first.text}\" and \"{second.text}\" could be one length: write it in one unit, or put two "
        + "spaces between them",
    )
  }
}

fn unit_of(length: Label) -> LengthUnit {
  some(:length(unit)) = length.quantity?.unit else panic("a length was chosen by its unit")
  unit
}
