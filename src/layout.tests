import ./page { Label }

fn dimension(left: Int, right: Int, length: Int) -> Dimension {
  label = Label {
    at: Cell { row: 0, column: left },
    last: left,
    text: "{length} m",
    quantity: none,
  }

  Dimension { row: 0, left, right, length: whole(length), unit: :meter, label }
}

// Returns the points' positions, with * on those placed by spacing, or the refusal.
fn placed(points: [Int], spans: [(Int, Int, Int)], step: Str? = none) -> Text {
  layout = Layout(
    points,
    spans.map(((left, right, length)) => dimension(left, right, length)),
    step.map(text => grid.step_of(text)),
  ) catch e {
    return "{e}"
  }

  points
    .map(point => layout.position(point))
    .map(each => "{each.at}{if each.is_by_spacing { "*" } else { "" }}")
    .join(" ")
}

test "written dimensions outrank spacing" {
  expect placed([0, 30, 40], [(0, 30, 1), (30, 40, 9)]) == "0 1 10"
}

test "dimensions may be overall, from either end, or repeated" {
  expect placed([0, 10, 20, 40], [(20, 40, 3), (0, 40, 10), (0, 10, 1), (10, 20, 6)]) == "0 1 7 10"
}

test "a point with no dimension is placed by spacing between its neighbors" {
  expect placed([0, 10, 20, 30, 40], [(0, 10, 7), (0, 40, 10)]) == "0 7 8* 9* 10"
}

test "an overhang with no dimension is drawn to the scale of the rest" {
  expect placed([0, 10, 30, 35], [(10, 30, 8)]) == "0* 4 12 14*"
}

test "a dimension that isn't tied to the others keeps its length" {
  expect placed([0, 10, 15, 45], [(0, 45, 10), (10, 15, 6)]) == "0 1* 7* 10"
}

test "dimensions fix a distance if they tie its ends to each other, wherever those sit" {
  // Column 16 is one off its tick, and no tick marks column 25 or 35.
  layout = Layout(
    [0, 10, 16, 20, 25, 35, 45],
    [dimension(0, 45, 10), dimension(10, 15, 1), dimension(15, 20, 2)],
  )
  for (left, right) in [(0, 45), (10, 16), (10, 20), (25, 25)] {
    expect layout.fixes_distance(left, right)
  }

  for (left, right) in [(0, 10), (20, 45), (20, 25), (25, 35), (35, 45)] {
    expect not layout.fixes_distance(left, right)
  }
}

test "a loose dimension leaves room for the next, however it's spaced" {
  expect placed([0, 30, 40, 42, 44, 48], [(0, 48, 19), (30, 40, 5), (42, 44, 5)])
    == "0 7.5* 12.5* 13* 18* 19"
}

test "a point one column from a tick is at that tick" {
  expect placed([0, 1, 11, 39], [(0, 10, 2), (10, 40, 3)]) == "0 0 2 5"
}

test "dimensions that can't all be true are refused" {
  expect placed([0, 10, 40], [(0, 10, 2), (10, 40, 3), (0, 40, 6)])
    == "line 1, column 1: \"6 m\" contradicts the other dimensions, which make it 5 m"
  expect placed([0, 10, 40], [(0, 10, 7), (0, 40, 6)])
    .starts_with("the dimensions put the tick in column 41 to the left of the one in column 11")
  expect placed([0, 10, 20, 40], [(10, 20, 7), (0, 40, 6)])
    .starts_with("the dimensions put the tick in column 11 to the left of the one in column 1,")
}

test "a missing dimension, a stray tick or a point between two ticks is refused" {
  expect placed([0, 40], []).starts_with("there's no dimension")
  expect placed([0, 12, 40], [(0, 10, 2)]).starts_with("line 1, column 11: this tick isn't under")
  expect placed([0, 10, 40], [(0, 9, 2), (11, 40, 2)]).starts_with("column 11 is between two ticks")
}

test "snapping moves just the points with a *, and counts from the leftmost that has none" {
  (points, spans) = ([0, 7, 17, 24, 31, 37, 43], [(7, 17, 3), (17, 37, 4)])
  expect placed(points, spans).starts_with("0* 49/30 ≈ 1.633 139/30")
  expect placed(points, spans, "2m") == "0* 2 5 6* 8* 9 10*"
  expect placed(points, spans, "0.8m") == "0* 1.6 4.6 6.4* 7.2* 8.6 10.4*"
}

test "halfway goes right, on either side of the dimensions" {
  expect placed([0, 15, 30, 55, 70], [(15, 55, 4)]) == "0* 1.5 3* 5.5 7*"
  expect placed([0, 15, 30, 55, 70], [(15, 55, 4)], "1m") == "0* 1 3* 5 7*"
}

test "points can't be snapped together, or past each other" {
  refusal = "can't snap to steps of 4m: the points at columns"
  expect placed([0, 5, 40], [(0, 40, 8)], "4m") == "{refusal} 1 and 6 would meet"
  expect placed([0, 39, 60], [(0, 60, 3)], "3m").ends_with("columns 40 and 61 would meet")
  expect placed([0, 50, 60], [(0, 60, 3)], "4m") == "{refusal} 51 and 61 would change order"
  expect placed([0, 40, 45], [(0, 40, 5)], "4m") == "{refusal} 41 and 46 would change order"
}

test "points that were in one place may stay there, but not be snapped out of order" {
  (points, spans) = ([0, 10, 15, 15, 20, 40], [(0, 10, 3), (0, 20, 3), (0, 40, 8)])
  expect placed(points, spans, "1.5m") == "0 3 3* 3* 3 8"
  expect placed(points, spans, "2m").ends_with("columns 16 and 21 would change order")
  expect placed(points, spans, "2.5m").ends_with("columns 11 and 16 would change order")
}

test "a dimension that isn't tied to the others is snapped only if it keeps its length" {
  (points, spans) = ([0, 11, 12, 15, 45], [(0, 45, 10), (12, 15, 6)])
  expect placed(points, spans, "1.5m") == "0 1.5* 1.5* 7.5* 10"
  expect placed(points, spans, "0.8m")
    == "line 1, column 13: can't snap to steps of 0.8m: \"6 m\" isn't a whole number of steps, so "
      + "moving its ends would change it: tie it to the other dimensions"
}

test "a snapped point takes the columns on each side along with it" {
  layout = Layout([0, 2, 6], [dimension(0, 6, 4)], grid.step_of("1m"))
  expect List.filled_by(7, column => "{layout.position(column).at}").join(" ")
    == "0 0.5 1 1.75 2.5 3.25 4"
}

type Point = Int where 0 <= it <= 5
data Span { from: Point, to: Point } where from < to
type Spans = List<Span> where 1 <= it.size <= 6
type Gap = Int where 2 <= it <= 30

// `columns` and `lengths` are two unrelated spacings of the same six points.
fn dimensions_of(spans: [Span], columns: [Int], lengths: [Gap]) -> List<Dimension> {
  spans.map(
    span => dimension(columns[span.from], columns[span.to], lengths[span.from..span.to].sum())
  )
}

test "true dimensions are kept, and the points stay in order" (
  spans: Spans,
  gaps: [Gap; 5],
  lengths: [Gap; 5],
) {
  columns = List.filled_by(6, point => gaps[..point].sum())
  written = dimensions_of(spans, columns, lengths)
  layout = Layout(columns, written)
  for each in written {
    expect layout.position(each.right).at.minus(layout.position(each.left).at) == each.length
  }

  for point in 1..6 {
    expect not layout.position(columns[point]).at.is_below(layout.position(columns[point - 1]).at)
  }
}

type Miss = Int where -1 <= it <= 1
type NarrowGap = Int where 1 <= it <= 5

// The diagrams rely on this, since it keeps every load and support between the beam's ends.
test "points stay in order, however closely they crowd around the ticks" (
  spans: Spans,
  gaps: [NarrowGap; 5],
  lengths: [Gap; 5],
  misses: [Miss; 6],
) {
  columns = List.filled_by(6, point => gaps[..point].sum())
  points = List.filled_by(6, point => columns[point] + misses[point]).sorted()
  layout = Layout(points, dimensions_of(spans, columns, lengths)) catch e {
    expect e.message.contains("between two ticks") or e.message.contains("this tick isn't under")
    return
  }

  for column in points[0]..points[5] {
    expect not layout.position(column + 1).at.is_below(layout.position(column).at)
  }
}

test "the points with no * are those that one chain of dimensions ties together" (
  spans: Spans,
  gaps: [Gap; 5],
  lengths: [Gap; 5],
  misses: [Miss; 6],
) {
  columns = List.filled_by(6, point => gaps[..point].sum() + point)
  points = List.filled_by(6, point => columns[point] + misses[point])
  layout = Layout(points, dimensions_of(spans, columns, lengths))
  exact = [0, 1, 2, 3, 4, 5].filter(point => not layout.position(points[point]).is_by_spacing)

  var tied = Set.of([exact[0]])
  for _ in spans {
    for span in spans {
      if tied.has(span.from) or tied.has(span.to) { tied.extend([span.from, span.to]) }
    }
  }

  expect exact.size > 1 and exact == tied.keys().sorted()
}

test "a snapped layout is the one that a dimension to each point would give, in every column" (
  spans: Spans,
  gaps: [Gap; 5],
  lengths: [Gap; 5],
  misses: [Miss; 6],
) {
  columns = List.filled_by(6, point => gaps[..point].sum() + 2 * point)
  points = List.filled_by(6, point => columns[point] + misses[point])
  written = dimensions_of(spans, columns, lengths)

  // The lengths are whole meters, so this step keeps them all, and it's finer than any gap.
  snapped = Layout(points, written, grid.step_of("1/100000 m"))
  marks = List.filled_by(6, point => {
    if spans.any(span => span.from == point or span.to == point) {
      columns[point]
    } else {
      points[point]
    }
  })

  dimensioned = Layout(points, List.filled_by(5, index => Dimension {
    ..dimension(marks[0], marks[index + 1], 1),
    length: snapped.position(points[index + 1]).at,
  }))

  estimated = Layout(points, written)
  for column in points[0]..=points[5] {
    expect snapped.position(column).at == dimensioned.position(column).at
  }

  for left in points {
    expect snapped.position(left).is_by_spacing == estimated.position(left).is_by_spacing
    for right in points {
      expect snapped.fixes_distance(left, right) == estimated.fixes_distance(left, right)
    }
  }
}
