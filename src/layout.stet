// Turns the columns of a sketch into true positions. Written dimensions come first, and character
// spacing only shares out what they leave open.
import ./dimensions { Dimension }
import ./fraction { Fraction, whole }
import ./page { Cell, Mistake, mistake }
import ./ticks { Ticks }

// `is_by_spacing` is true unless dimensions tie the point to the widest dimensioned stretch.
pub data Position { at: Fraction, is_by_spacing: Bool }

// Holds a position for every column from the first point or tick to the last.
pub type Layout { first: Int, positions: List<Position> }

pub fn Layout.position(self, column: Int) -> Position { @positions[column - @first] }

// `points` are the columns of the beam's ends, its supports and its loads' ends. Positions are
// measured from the leftmost.
pub fn Layout.new(points: [Int], written: [Dimension]) -> Layout {
  claim if succeeds { written.all(dimension => result.keeps(dimension)) }

  if written.is_empty() {
    fail Mistake {
      at: none,
      message: "there's no dimension: draw one under the beam, as in |<-- 6 m -->|",
    }
  }

  tick_columns = Set.of(written.flat_map(dimension => [dimension.left, dimension.right]))
  snapped = Map.of(points, point => (point, snap(point, tick_columns)))
  check_ticks_are_used(written, Set.of(snapped.values()))

  placed = ticks.place(written)
  columns = (tick_columns.keys() + points).sorted()
  var positions = List<Position>()
  for column in columns[0]..=columns[columns.size - 1] {
    positions.push(position_among(placed, snapped.get(column) else column))
  }

  origin = positions[0].at
  for edit position in positions { position.at = position.at.minus(origin) }

  layout = Layout { first: columns[0], positions }
  if not written.all(dimension => layout.keeps(dimension)) { panic("a group moves as one piece") }
  layout
}

fn Layout.keeps(self, dimension: Dimension) -> Bool {
  @position(dimension.left).at.plus(dimension.length) == @position(dimension.right).at
}

// A point that misses a tick by one column is taken to be at that tick.
fn snap(point: Int, tick_columns: Set<Int>) -> Int {
  if tick_columns.has(point) { return point }
  match [point - 1, point + 1].filter(column => tick_columns.has(column)) {
    [] => point
    [tick] => tick
    else => fail Mistake {
      at: none,
      message: "column {point + 1} is between two ticks: line it up with one of them",
    }
  }
}

// A tick that marks nothing was probably meant for a point nearby, which spacing would then place.
fn check_ticks_are_used(written: [Dimension], used: Set<Int>) {
  for dimension in written {
    for column in [dimension.left, dimension.right] {
      if not used.has(column) {
        mark = if dimension.heads.has(column) { "arrowhead" } else { "tick" }
        fail mistake(
          Cell { row: dimension.row, column },
          "this {mark} isn't under an end of the beam, a support, an arrow or an end of a row",
        )
      }
    }
  }
}

fn position_among(placed: Ticks, column: Int) -> Position {
  next = ticks.count_left_of(placed.all, column)
  if placed.all.get(next) is some(tick) and tick.column == column {
    return Position { at: tick.at, is_by_spacing: tick.group != placed.main_group }
  }

  base = placed.all[max(next - 1, 0)]
  per_column = if 0 < next < placed.all.size {
    placed.all[next].at.minus(base.at).over(whole(placed.all[next].column - base.column))
  } else {
    placed.per_column
  }

  Position { at: base.at.plus(per_column.times(whole(column - base.column))), is_by_spacing: true }
}
