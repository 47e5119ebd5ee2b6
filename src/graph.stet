// Draws a diagram in the same columns as the sketch, so it's stretched wherever the sketch is.
import ./diagram { Diagram, Effect }
import ./envelope { Envelope, TripPeak }
import ./fraction { Fraction, whole, zero }

// From the lowest value to the highest. A row of text holds two steps.
const total_steps = 16

// How many steps a column's bar reaches on each side of the axis. At a jump it may have both.
data Bar { above: Int = 0, below: Int = 0 }

// Returns the graph's lines. `positions` has the true position of each of the beam's columns, and
// `unit` is the size of the unit for the numbers at the right.
pub fn draw(curves: Diagram, effect: Effect, positions: [Fraction], unit: Fraction) -> List<Text> {
  (lowest, highest) = curves.range(effect)
  lines_of(bars_of(curves, effect, positions, highest.minus(lowest)), lowest, highest, unit)
}

// The same, for an envelope that has a range for each of the beam's columns.
pub fn draw_envelope(seen: Envelope, peaks: [TripPeak], unit: Fraction) -> List<Text> {
  (lowest, highest) = (seen.range().lowest, seen.range().highest)
  range = highest.minus(lowest)
  var bars = List.filled(seen.places.size, Bar {})
  for column, each in seen.ranges {
    bars[column].reach(each.lowest, range)
    bars[column].reach(each.highest, range)
  }

  for peak in peaks {
    bars[nearest_column(seen.places, peak.place)].reach(peak.value, range)
  }

  lines_of(bars, lowest, highest, unit)
}

fn lines_of(bars: [Bar], lowest: Fraction, highest: Fraction, unit: Fraction) -> List<Text> {
  rows_above = (bars.map(bar => bar.above).max() else 0).ceil_div(2)
  rows_below = (bars.map(bar => bar.below).max() else 0).ceil_div(2)

  var lines = List<Text>()
  for row in reverse 0..rows_above {
    line = bars.map(bar => block(bar.above - 2 * row, "▄")).join("")
    lines.push(if row == rows_above - 1 { "{line}  {highest.over(unit).brief()}" } else { line })
  }

  lines.push("{"─".repeat(bars.size)}  0")
  for row in 0..rows_below {
    line = bars.map(bar => block(bar.below - 2 * row, "▀")).join("")
    lines.push(if row == rows_below - 1 { "{line}  {lowest.over(unit).brief()}" } else { line })
  }

  lines
}

fn block(steps: Int, half: Str) -> Text {
  if steps >= 2 { "█" } else if steps == 1 { half } else { " " }
}

fn bars_of(curves: Diagram, effect: Effect, positions: [Fraction], range: Fraction) -> List<Bar> {
  var bars = List.filled(positions.size, Bar {})
  for segment in curves.segments {
    first = positions.partition_point(at => at.is_below(segment.from))
    end = positions.partition_point(at => not segment.to.is_below(at))
    for column in first..end {
      bars[column].reach(segment.value(effect, positions[column]), range)
    }

    // A peak may fall between two columns, and must still be seen.
    bars[nearest_column(positions, segment.to)].reach(segment.value(effect, segment.to), range)
  }

  bars
}

// Any value but zero gets at least one step, so that its sign shows.
fn Bar.reach(edit self, value: Fraction, range: Fraction) {
  if value.is_zero() { return }
  steps = value.abs().over(range).times(whole(total_steps)).nearest_int()
    else panic("a value is within the range")
  if value.is_negative() {
    @below = max(@below, max(steps, 1))
  } else {
    @above = max(@above, max(steps, 1))
  }
}

fn nearest_column(positions: [Fraction], at: Fraction) -> Int {
  next = positions.partition_point(position => position.is_below(at))
  is_previous_nearer =
    next > 0 and at.minus(positions[next - 1]).is_below(positions[next].minus(at))
  if is_previous_nearer { next - 1 } else { next }
}
