// Reads the dimension lines below a beam.
import ./attach { Area }
import ./fraction { Fraction }
import ./page { Cell, Label, Page, mistake }
import ./units { LengthUnit }

// `length` is in meters, and `unit` is the one that it was written in.
pub data Dimension {
  row: Int,
  left: Int,
  right: Int,
  length: Fraction,
  unit: LengthUnit,
  label: Label,
}

// Returns the dimensions that have a length, in reading order.
pub fn read_dimensions(edit drawing: Page, beam_row: Int) -> List<Dimension> {
  lengths = drawing.take_labels(
    label => label.at.row > beam_row and label.quantity?.unit is some(:length(_))
  )
  var spans = List<Area>()
  for line in drawing.cells_where((at, _) => at.row > beam_row).chunks_by(at => at.row) {
    found = spans_in(drawing, line, lengths)
    if found.is_empty() { continue }
    spans.extend(found)

    // A | stays, since it may also be part of a wall.
    for at in line {
      if drawing.strokes.get(at) is some(:dash | :left | :right | :cross) {
        _ = drawing.strokes.swap_remove(at)
      }
    }
  }

  var dimensions = List<Dimension>()
  for index, attached in attach.labels_for(spans, lengths, :dimension) {
    label = attached else continue
    quantity = label.quantity else panic("a dimension's label has a quantity")
    :length(unit) = quantity.unit else panic("a dimension's label was chosen by its unit")
    if quantity.amount.is_zero() { fail mistake(label.at, "a dimension can't be zero") }
    span = spans[index]
    dimensions.push(Dimension {
      row: span.top,
      left: span.left - 1,
      right: span.right + 1,
      length: quantity.value(),
      unit,
      label,
    })
  }

  dimensions
}

// Returns the gaps between a line's ticks that hold a line or a length. The others are just the
// space between two extension lines.
fn spans_in(drawing: Page, line: [Cell], lengths: [Label]) -> List<Area> {
  row = line[0].row
  ticks = ticks_in(drawing, line)
  var spans = List<Area>()
  for index in 1..ticks.size {
    span = Area { top: row, bottom: row, left: ticks[index - 1] + 1, right: ticks[index] - 1 }
    is_drawn = drawing.strokes.get(Cell { row, column: span.left }) is some(:dash | :left | :right)
    if is_drawn
        or lengths.any(
          label => label.at.row == row and span.left <= label.at.column <= span.right
        ) {
      spans.push(span)
    }
  }

  spans
}

// A line with no | or + has its arrowheads as ticks, where >< is a single one.
fn ticks_in(drawing: Page, line: [Cell]) -> List<Int> {
  ticks = line.filter(at => drawing.has(at, :upright) or drawing.has(at, :cross))
  if not ticks.is_empty() { return ticks.map(at => at.column) }

  line
    .filter(
      at => drawing.has(at, :right)
        or (drawing.has(at, :left) and not drawing.has(at.moved(0, -1), :right))
    )
    .map(at => at.column)
}
