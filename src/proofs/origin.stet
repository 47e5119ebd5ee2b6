// Why the points keep the dimensions if their ticks do, wherever they're measured from.
part of layout

proof fn follows_ticks(
  layout: Layout,
  origin: Ratio,
  placed: Ticks,
  points: [Int],
  written: [Dimension],
) {
  require ticks.are_ends_of(placed.all, written),
    ticks.keep(placed.all, written),
    all_mark(written, points)
  require every point in points {
    every tick in placed.all {
      if has_tick(written, tick.column) and marks(tick.column, point, written) {
        layout.at(point) == ratio.difference(tick.at.value(), origin)
      }
    }
  }

  claim layout.keeps(points, written)

  ratio.shift_keeps_lengths(ratio.negative(origin))
}
