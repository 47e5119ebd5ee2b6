import random
import ./beam { Beam, Load }
import ./figures
import ./plans { Plan }
import ./printed
import ./report
import ./samples { by_section, point, spread, support }
import ./trip { Trip }
import ./typist { Canvas }

fn drawn(loads: [Load], effect: Effect, positions: [Int]) -> List<Text> {
  subject = Beam { length: whole(8), supports: [support(:pin, 0), support(:pin, 8)], loads }
  draw(Diagram(subject, subject.reactions()), effect, positions.map(at => whole(at)), whole(1))
}

const even_spacing: List<Int> = [0, 1, 2, 3, 4, 5, 6, 7, 8]

test "the column under a point load shows both sides of its jump" {
  expect drawn([point(2, 4)], :shear, even_spacing) == [
    "███        3",
    "███      ",
    "███      ",
    "███      ",
    "███      ",
    "███      ",
    "─────────  0",
    "  ███████",
    "  ███████  -1",
  ]
}

test "a spread load bends a beam in a parabola" {
  expect drawn([spread(0, 8, 2)], :moment, even_spacing) == [
    "   ▄█▄     16",
    "   ███   ",
    "  █████  ",
    "  █████  ",
    " ▄█████▄ ",
    " ███████ ",
    " ███████ ",
    " ███████ ",
    "─────────  0",
  ]
}

test "a peak between two columns is drawn in the nearer one" {
  expect drawn([spread(0, 8, 2)], :moment, [0, 1, 6, 8])[0] == "  █   16"
}

test "a value that's tiny beside the peak still shows its sign" {
  // The right support takes (1000 - 7 × 142) / 8.
  lines = drawn([point(1, 1000), point(7, -142)], :shear, even_spacing)
  expect lines[lines.size - 2..] == ["─────────  0", " ███████▀  -142.75"]
}

test "a beam with no loads has just an axis" { expect drawn([], :shear, [0, 4, 8]) == ["───  0"] }

// The point loads travel, and the spread ones stay put.
fn enveloped(loads: [Load], effect: Effect, positions: [Int]) -> List<Text> {
  subject = Beam { length: whole(8), supports: [support(:pin, 0), support(:pin, 8)], loads }
  journey = Trip(subject, loads.map(load => load is :point(_, _)))
  seen = Envelope(journey, effect, positions.map(at => whole(at)))
  draw_envelope(seen, seen.peaks(journey), whole(1))
}

test "an envelope's column reaches both the highest and the lowest value of its point" {
  expect enveloped([point(2, 4)], :shear, even_spacing) == [
    "█▄         4",
    "███▄     ",
    "█████▄   ",
    "███████▄ ",
    "─────────  0",
    " ▀███████",
    "   ▀█████",
    "     ▀███",
    "       ▀█  -4",
  ]
}

test "an envelope's peak between two columns is drawn in the nearer one, or the right if they tie" {
  expect enveloped([point(2, 4)], :moment, [0, 3, 7, 8])[0] == " █    8"
  expect enveloped([point(2, 4)], :moment, [0, 2, 6, 8])[0] == "  █   8"
}

// Returns the point of the beam that's drawn in a column.
fn position_in(column: Int, plan: Plan, canvas: Canvas) -> Fraction {
  if canvas.columns.find(column) is some(station) { return plan.stations[station] }
  next = max(canvas.ticks.count(tick => tick < column), 1)
  share = fraction.of(column - canvas.ticks[next - 1], canvas.ticks[next] - canvas.ticks[next - 1])
  plan.stations[next - 1].plus(plan.stations[next].minus(plan.stations[next - 1]).times(share))
}

fn half_rows_in(lines: [List<Char>], column: Int) -> Int {
  lines.sum(line => match line.get(column) else ' ' {
    '█' => 2
    '▄' | '▀' => 1
    else => 0
  })
}

// Returns how many half rows the highest of the values needs over the axis.
fn half_rows_for(values: [Fraction], range: Fraction) -> Int {
  heights = values
    .filter(value => zero.is_below(value))
    .filter_map(value => value.times(whole(16)).over(range).nearest_int())
  heights.map(height => max(height, 1)).max() else 0
}

test "each column of a printed graph shows the point of the beam that's above it" (
  seed: u64,
  effect: Effect,
) {
  var rng = random.new(seed)
  plan = Plan(edit rng)
  canvas = typist.typed(plan, :clear, edit rng)
  subject = plan.beam()
  left = canvas.columns[0]
  positions = List.filled_by(
    canvas.columns[canvas.columns.size - 1] - left + 1,
    index => position_in(left + index, plan, canvas),
  )
  var values = positions.map(at => [true, false].map(side => by_section(subject, effect, at, side)))

  // A turning point between two columns is drawn in the nearer, or the right one if they tie.
  curves = Diagram(subject, subject.reactions())
  for at in curves.segments.map(segment => segment.to).filter(end => not positions.has(end)) {
    next = positions.count(position => position.is_below(at))
    is_left_nearer = at.plus(at).is_below(positions[next - 1].plus(positions[next]))
    values[if is_left_nearer { next - 1 } else { next }].push(by_section(subject, effect, at, true))
  }

  output = report.write(canvas.text())
  title = if effect == :shear { "Shear (" } else { "Bending moment (" }
  symbol = (output.cut_text(title).1 else "").cut(')').0
  lines = printed.section_of(output, "{title}{symbol})")
  axis = lines.find("{" ".repeat(left)}{"─".repeat(positions.size)}  0")
    else panic("the axis is under the whole beam")
  cells = lines.map(line => line.char_list())
  (lowest, highest) = curves.range(effect)
  for index, shown in values {
    expect half_rows_in(cells[..axis], left + index) == half_rows_for(shown, highest.minus(lowest))
    expect half_rows_in(cells[axis + 1..], left + index)
      == half_rows_for(shown.map(value => value.negated()), highest.minus(lowest))
  }

  unit = plans.size_of(symbol)
  for (line, peak) in [(lines[0], highest), (lines[lines.size - 1], lowest)] {
    expect figures.is_brief_for(line.words().last() else "", peak.over(unit))
  }
}
