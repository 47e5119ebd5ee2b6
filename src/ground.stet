// Tells the ground under a support from a dimension line, since both are drawn with dashes.
//
// Dashes are ground if a support stands on them, unless they end as a line does or a length is
// written in them. Ground needn't reach a tick, and isn't a line that lacks a length. But any
// dashes may take a length from over or under them, so `reach.check_measured` doesn't ask what they
// are.
import ./frame
import ./page { Cell, Label, Page }

pub type Ground {
  cells: Set<Cell>,        // the supports, their bases and the bars that they stand on
  length_ends: Set<Cell>,  // the first and the last cell of each length
}

pub fn Ground.new(drawing: Page, beam_row: Int, lengths: [Label]) -> Ground {
  supports = drawing.cells_where((at, stroke) => {
    at.row == beam_row + 1
      and stroke is :caret | :triangle | :wheel | :slash | :underscore | :backslash
  })

  var ground = Ground {
    cells: Set.of(supports),
    length_ends: Set.of(lengths.flat_map(length => [length.at, length.end()])),
  }

  for bar in bars_under(drawing, beam_row + 1) {
    if ground.is_ground(drawing, bar) { ground.cells.extend(bar) }
  }

  ground
}

// Says whether a dash is part of a dimension line. One that's within a space of a length is, even
// if a support stands on it.
pub fn Ground.is_line(self, dash: Cell) -> Bool {
  not @cells.has(dash)
    or [-1, 1].any(step => dash.find_within_a_space(step, at => @length_ends.has(at)) is not none)
}

// The same, for the mark beside a length that's past its row's outermost ticks. Such a length may
// just be written in a break in the ground, as in --- 6 m ---. So ground is only its line if it
// carries on from a length that's at a tick, as in |2 m----.
pub fn Ground.is_line_beside(self, drawing: Page, mark: Cell, length: Label) -> Bool {
  if not @cells.has(mark) { return true }
  neighbors = [(length.at, -1), (length.end(), 1)].filter_map(
    ((end, step)) => end.find_within_a_space(step, at => drawing.strokes.has(at))
  )
  neighbors.has(mark) and neighbors.any(at => drawing.has_tick(at))
}

// Returns the unbroken runs of strokes that a base may have, in reading order. An extension line
// may cross one.
fn bars_under(drawing: Page, row: Int) -> List<List<Cell>> {
  cells = drawing.cells_where((at, _) => {
    is_crossing = drawing.has_tick(at)
      and is_base(drawing, at.moved(0, -1))
      and is_base(drawing, at.moved(0, 1))
    at.row > row and (is_base(drawing, at) or is_crossing)
  })

  var bars = List<List<Cell>>()
  for index, at in cells {
    if index == 0 or cells[index - 1] != at.moved(0, -1) { bars.push([]) }
    bars[bars.size - 1].push(at)
  }

  bars
}

fn is_base(drawing: Page, at: Cell) -> Bool {
  frame.base_strokes.any(stroke => drawing.has(at, stroke))
}

// A bar is ground if some of what's been found so far stands on it, unless it ends as a line does.
fn Ground.is_ground(self, drawing: Page, bar: [Cell]) -> Bool {
  (first, last) = (bar[0], bar[bar.size - 1])
  feet =
    List.filled_by(bar.size + 2, index => first.moved(-1, index - 1)).filter(at => @cells.has(at))
  if feet.is_empty() { return false }
  if not bar.any(at => drawing.has(at, :dash)) { return true }

  left = @side_of(drawing, first, feet[0], -1)
  right = @side_of(drawing, last, feet[feet.size - 1], 1)
  not (left.starts_line(right) or right.starts_line(left))
}

// One side of a bar. Distances are counted outward from the outermost foot that stands on it.
data Side {
  overhang: Int,
  to_stop: Int?,  // to any tick, head or length that's within a space of the bar's tip
  stops_at_length: Bool,
}

fn Ground.side_of(self, drawing: Page, tip: Cell, foot: Cell, outward: Int) -> Side {
  stop = tip.find_within_a_space(
    outward,
    at => drawing.has_tick(at) or drawing.has_head(at) or @length_ends.has(at),
  )

  Side {
    overhang: (tip.column - foot.column) * outward,
    to_stop: stop.map(at => (at.column - foot.column) * outward),
    stops_at_length: stop is some(at) and @length_ends.has(at),
  }
}

// Says whether the bar is a dimension line that starts on this side.
fn Side.starts_line(self, other: Side) -> Bool {
  to_stop = @to_stop else return false

  // Dashes that lead from a length to a support, and stop under it, are that length's line.
  if @stops_at_length and @overhang > 0 and other.overhang <= 0 { return true }

  // Ground may meet an extension line on one side, clear of the support, so long as it runs no
  // further than that on the other.
  other.to_stop is not none or to_stop <= 0 or other.overhang > to_stop
}
