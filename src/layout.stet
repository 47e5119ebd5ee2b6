// Turns the columns of a sketch into true positions. Written dimensions come first, and character
// spacing only shares out what they leave open.
import ./dimensions { Dimension, has_tick }
import ./fraction { Fraction, whole }
import ./grid { Step }
import ./page { Cell, Mistake, mistake }
import ./ratio { Ratio }
import ./ticks { Tick, Ticks }

part proofs/origin

// `is_by_spacing` is true unless dimensions tie the point to the widest dimensioned stretch. A
// point that's at a tick has that tick's `group`.
pub data Position { at: Fraction, is_by_spacing: Bool, group: Int? = none }

// Holds a position for every column from the first point or tick to the last.
pub type Layout { first: Int, positions: List<Position> }

pub fn Layout.position(self, column: Int) -> Position {
  claim @at(column) == result.at.value()

  @positions[column - @first]
}

// Says whether spacing has no say in how far apart two points are, even if it decides where they
// sit.
pub fn Layout.fixes_distance(self, left: Int, right: Int) -> Bool {
  left == right or (@position(left).group is some(group) and @position(right).group == group)
}

pub spec fn Layout.at(self, column: Int) -> Ratio {
  if 0 <= column - @first < @positions.size {
    @positions[column - @first].at.value()
  } else {
    ratio.whole(0)
  }
}

// A tick marks a point in its own column, or in the next one if that has no tick.
pub spec fn marks(tick: Int, point: Int, written: [Dimension]) -> Bool {
  point == tick or ((point == tick - 1 or point == tick + 1) and not has_tick(written, point))
}

spec fn all_mark(written: [Dimension], points: [Int]) -> Bool {
  every dimension in written {
    (any point in points { marks(dimension.left, point, written) })
      and any point in points { marks(dimension.right, point, written) }
  }
}

// Each end of a dimension marks a point, and all the points that they mark are its length apart.
pub spec fn Layout.keeps(self, points: [Int], written: [Dimension]) -> Bool {
  all_mark(written, points) and every dimension in written {
    every left in points {
      every right in points {
        if marks(dimension.left, left, written) and marks(dimension.right, right, written) {
          ratio.sum(@at(left), dimension.length.value()) == @at(right)
        }
      }
    }
  }
}

// `points` are the columns of the beam's ends, its supports and its loads' ends. Positions are
// measured from the first of them. With a `step`, those that spacing places are snapped to it.
pub fn Layout.new(points: [Int], written: [Dimension], step: Step? = none) -> Layout {
  claim if succeeds { result.keeps(points, written) }
  claim if succeeds { points.size > 0 and result.at(points[0]) == ratio.whole(0) }

  if written.is_empty() {
    fail Mistake {
      at: none,
      message: "there's no dimension: draw one under the beam, as in |<-- 6 m -->|",
    }
  }

  lined_up = line_up_all(points, written)
  var placed = ticks.place(written)
  if step is some(each) { snap_points(edit placed, lined_up.values(), written, each) }

  columns = (placed.all.map(tick => tick.column) + points).sorted()
  (first, last) = (columns[0], columns[columns.size - 1])
  prove every point in points { first <= point <= last }
  origin = position_among(placed, lined_up[points[0]]).at
  layout = Layout { first, positions: positions_from(origin, first, last, placed, lined_up) }
  proof follows_ticks(layout, origin.value(), placed, points, written)
  proof ratio.identities(origin.value())
  layout
}

// Snaps the points that are in these columns. A snapped sketch has to come out as if dimensions had
// put its points there, and every column is placed from the ticks on each side of it. So a point
// that has no tick is first given a stand-in, which takes the columns beside it along when it
// moves.
fn snap_points(edit placed: Ticks, columns: [Int], written: [Dimension], step: Step) {
  proved require ticks.are_ends_of(placed.all, written), ticks.keep(placed.all, written)
  claim if succeeds {
    ticks.are_ends_of(placed.all, written) and ticks.keep(placed.all, written)
  }

  add_stand_ins(edit placed, columns)
  placed.all = step.snap(placed, written)
}

fn add_stand_ins(edit placed: Ticks, columns: [Int]) {
  proved require ticks.is_in_order(placed.all)
  claim ticks.is_in_order(placed.all), every tick in old placed.all { placed.all.has(tick) }

  var all_columns = (placed.all.map(tick => tick.column) + columns).sorted()
  all_columns.dedup()
  prove every tick in placed.all { all_columns.has(tick.column) }
  placed.all = all_columns.map(column => tick_or_stand_in(column, placed))
}

// A stand-in is where spacing puts it. No dimension ties it to another tick, so it keeps its *.
fn tick_or_stand_in(column: Int, placed: Ticks) -> Tick {
  claim result.column == column
  claim if ticks.is_in_order(placed.all) {
    every tick in placed.all {
      if tick.column == column { result == tick }
    }
  }

  position = position_among(placed, column)
  group = position.group else return Tick.untied(column, position.at)
  Tick { column, group, at: position.at }
}

fn positions_from(
  origin: Fraction,
  first: Int,
  last: Int,
  placed: Ticks,
  lined_up: Map<Int, Int>,
) -> List<Position> {
  claim result.size == last - first + 1
  claim every point, column in lined_up {
    if first <= point <= last {
      result[point - first].at.value()
        == ratio.difference(position_among(placed, column).at.value(), origin.value())
    }
  }

  List.filled_by(last - first + 1, index => {
    position = position_among(placed, lined_up.get(first + index) else (first + index))
    Position { ..position, at: position.at.minus(origin) }
  })
}

// Returns the column that each point is taken to be in.
fn line_up_all(points: [Int], written: [Dimension]) -> Map<Int, Int> {
  claim if succeeds { all_mark(written, points) }
  claim if succeeds {
    every point in points {
      result.get(point) is some(column) and every tick: Int {
        if has_tick(written, tick) { (column == tick) == marks(tick, point, written) }
      }
    }
  }

  tick_columns = Set.of(dimensions.ends_of(written))
  prove every column: Int { tick_columns.has(column) == has_tick(written, column) }
  var lined_up = Map<Int, Int>(), used = Set<Int>()
  for point in points {
    invariant every column in used {
      any done in points { is_lined_up(done, column, tick_columns) }
    }

    column = line_up(point, tick_columns)
    lined_up[point] = column
    used.add(column)
  }

  check_ticks_are_used(written, used)
  lined_up
}

spec fn is_lined_up(point: Int, column: Int, tick_columns: Set<Int>) -> Bool {
  if tick_columns.has(point) { return column == point }
  point - 1 <= column <= point + 1 and every tick in tick_columns {
    if tick == point - 1 or tick == point + 1 { column == tick }
  }
}

// A point that misses a tick by one column is taken to be at that tick.
fn line_up(point: Int, tick_columns: Set<Int>) -> Int {
  claim if succeeds { is_lined_up(point, result, tick_columns) }

  if tick_columns.has(point) { return point }
  match [point - 1, point + 1].filter(column => tick_columns.has(column)) {
    [] => point
    [tick] => tick
    else => fail Mistake {
      at: none,
      message: "column {point + 1} is between two ticks: line it up with one of them",
    }
  }
}

// A tick that marks nothing was probably meant for a point nearby, which spacing would then place.
fn check_ticks_are_used(written: [Dimension], used: Set<Int>) {
  claim if succeeds {
    every dimension in written { used.has(dimension.left) and used.has(dimension.right) }
  }

  for dimension in written {
    for column in [dimension.left, dimension.right] {
      if not used.has(column) {
        mark = dimension.mark_at(column)
        fail mistake(
          Cell { row: dimension.row, column },
          "this {mark} isn't under an end of the beam, a support, an arrow or an end of a row",
        )
      }
    }
  }
}

fn position_among(placed: Ticks, column: Int) -> Position {
  claim if ticks.is_in_order(placed.all) {
    every tick in placed.all {
      if tick.column == column { result.at == tick.at and result.group == tick.group }
    }
  }

  next = ticks.count_left_of(placed.all, column)
  if placed.all.get(next) is some(tick) and tick.column == column {
    return Position {
      at: tick.at,
      is_by_spacing: tick.group != placed.main_group,
      group: tick.group,
    }
  }

  base = placed.all[max(next - 1, 0)]
  per_column = if 0 < next < placed.all.size {
    placed.all[next].at.minus(base.at).over(whole(placed.all[next].column - base.column))
  } else {
    placed.per_column
  }

  Position { at: base.at.plus(per_column.times(whole(column - base.column))), is_by_spacing: true }
}
