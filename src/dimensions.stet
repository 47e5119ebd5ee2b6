// Reads the dimension lines below a beam.
import ./blanks
import ./dimension_lines { Line, lines_in }
import ./fraction { Fraction }
import ./ground { Ground }
import ./heads { SpacedHead }
import ./page { Cell, Label, Page, mistake }
import ./reach
import ./spans
import ./stretches { Measured }
import ./units { LengthUnit }

// `length` is in meters, and `unit` is the one that it was written in.
pub data Dimension {
  row: Int,
  left: Int,
  right: Int,
  length: Fraction,
  unit: LengthUnit,
  label: Label,
  heads: List<Int> = [],  // the columns of any ends that are arrowheads with no tick
}

// Returns what to call the end that's in the column.
pub fn Dimension.mark_at(self, column: Int) -> Str {
  if @heads.has(column) { "arrowhead" } else { "tick" }
}

pub spec fn has_tick(written: [Dimension], column: Int) -> Bool {
  any dimension in written { column == dimension.left or column == dimension.right }
}

// Returns the columns of the dimensions' ends, in order and with no repeats.
pub fn ends_of(written: [Dimension]) -> List<Int> {
  claim every column: Int { result.has(column) == has_tick(written, column) }
  claim every j in 0..result.size {
    every i in 0..j { result[i] < result[j] }
  }

  var columns = written.flat_map(dimension => [dimension.left, dimension.right]).sorted()
  columns.dedup()
  columns
}

// Returns the dimensions that have a length, in reading order, and erases their lines and lengths.
// The `spaced` heads are read as if they touched their ticks, but any that's left over stays where
// it was typed, so that it's refused in its own column.
pub fn read_dimensions(edit drawing: Page, beam_row: Int, spaced: [SpacedHead]) -> List<Dimension> {
  lengths = drawing.take_labels(
    label => label.at.row > beam_row and label.quantity?.unit is some(:length(_))
  )
  (written, lines) = read(heads.closed_up(drawing, spaced), beam_row, lengths)
  erase_rows(edit drawing, Set.of(lines.map(line => line.whole.row)))
  written
}

// Returns the dimensions, and all the lines that were found. The checks are in the order that their
// refusals are given in.
fn read(drawing: Page, beam_row: Int, lengths: [Label]) -> (List<Dimension>, List<Line>) {
  footing = Ground(drawing, beam_row, lengths)
  rows = spans.rows_under(drawing, beam_row, lengths)
  for row in rows { reach.check_row(row, footing) }

  lines = rows.flat_map(row => lines_in(row))
  measured = stretches.measure(lines, lengths)
  for each in measured {
    reach.check_measured(each)
    check_is_not_zero(each.label)
  }

  for index in 1..lengths.size { check_are_apart(drawing, lengths[index - 1], lengths[index]) }
  blanks.check_none_is_missed(rows, footing, measured)

  (measured.map(each => dimension_of(drawing, each)), lines)
}

fn dimension_of(drawing: Page, measured: Measured) -> Dimension {
  Measured { span, label, .. } = measured
  Dimension {
    row: span.row,
    left: span.left,
    right: span.right,
    length: label.chosen_quantity().value(),
    unit: unit_of(label),
    label,
    heads: [span.left, span.right].filter(column => drawing.has_head(Cell {
      row: span.row,
      column,
    })),
  }
}

// A | stays, since it may also be part of a wall.
fn erase_rows(edit drawing: Page, rows: Set<Int>) {
  drawing.strokes.retain(
    (at, stroke) => not (stroke is :dash | :left | :right | :cross and rows.has(at.row))
  )
}

fn check_is_not_zero(length: Label) {
  if length.chosen_quantity().amount.is_zero() {
    fail mistake(length.at, "a dimension can't be zero")
  }
}

// Over two stretches, "5 ft 6 in" would pass for a length for each.
fn check_are_apart(drawing: Page, first: Label, second: Label) {
  between = Cell { ..first.at, column: first.last + 1 }
  if second.at != between.moved(0, 1) or drawing.strokes.has(between) { return }
  if unit_of(second).micrometers < unit_of(first).micrometers {
    fail mistake(
      first.at,
      "\"{first.text}\" and \"{second.text}\" could be one length: write it in one unit, or put two "
        + "spaces between them",
    )
  }
}

fn unit_of(length: Label) -> LengthUnit {
  some(:length(unit)) = length.quantity?.unit else panic("a length was chosen by its unit")
  unit
}
