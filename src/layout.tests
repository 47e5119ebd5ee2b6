import ./page { Label }

fn dimension(left: Int, right: Int, length: Int) -> Dimension {
  label = Label {
    at: Cell { row: 0, column: left },
    last: left,
    text: "{length} m",
    quantity: none,
  }

  Dimension { row: 0, left, right, length: whole(length), unit: :meter, label }
}

// Returns the points' positions, with * on those placed by spacing, or the refusal.
fn placed(points: [Int], spans: [(Int, Int, Int)]) -> Text {
  layout = Layout(
    points,
    spans.map(((left, right, length)) => dimension(left, right, length)),
  ) catch e {
    return "{e}"
  }

  points
    .map(point => layout.position(point))
    .map(each => "{each.at}{if each.is_by_spacing { "*" } else { "" }}")
    .join(" ")
}

test "written dimensions outrank spacing" {
  expect placed([0, 30, 40], [(0, 30, 1), (30, 40, 9)]) == "0 1 10"
}

test "dimensions may be overall, from either end, or repeated" {
  expect placed([0, 10, 20, 40], [(20, 40, 3), (0, 40, 10), (0, 10, 1), (10, 20, 6)]) == "0 1 7 10"
}

test "a point with no dimension is placed by spacing between its neighbors" {
  expect placed([0, 10, 20, 30, 40], [(0, 10, 7), (0, 40, 10)]) == "0 7 8* 9* 10"
}

test "an overhang with no dimension is drawn to the scale of the rest" {
  expect placed([0, 10, 30, 35], [(10, 30, 8)]) == "0* 4 12 14*"
}

test "a dimension that isn't tied to the others keeps its length" {
  expect placed([0, 10, 15, 45], [(0, 45, 10), (10, 15, 6)]) == "0 1* 7* 10"
}

test "a loose dimension leaves room for the next, however it's spaced" {
  expect placed([0, 30, 40, 42, 44, 48], [(0, 48, 19), (30, 40, 5), (42, 44, 5)])
    == "0 7.5* 12.5* 13* 18* 19"
}

test "a point one column from a tick is at that tick" {
  expect placed([0, 1, 11, 39], [(0, 10, 2), (10, 40, 3)]) == "0 0 2 5"
}

test "dimensions that can't all be true are refused" {
  expect placed([0, 10, 40], [(0, 10, 2), (10, 40, 3), (0, 40, 6)])
    == "line 1, column 1: \"6 m\" contradicts the other dimensions, which make it 5 m"
  expect placed([0, 10, 40], [(0, 10, 7), (0, 40, 6)])
    .starts_with("the dimensions put the tick in column 41 to the left of the one in column 11")
  expect placed([0, 10, 20, 40], [(10, 20, 7), (0, 40, 6)])
    .starts_with("the dimensions put the tick in column 11 to the left of the one in column 1,")
}

test "a missing dimension, a stray tick or a point between two ticks is refused" {
  expect placed([0, 40], []).starts_with("there's no dimension")
  expect placed([0, 12, 40], [(0, 10, 2)]).starts_with("line 1, column 11: this tick isn't under")
  expect placed([0, 10, 40], [(0, 9, 2), (11, 40, 2)]).starts_with("column 11 is between two ticks")
}

type Point = Int where 0 <= it <= 5
data Span { from: Point, to: Point } where from < to
type Spans = List<Span> where 1 <= it.size <= 6
type Gap = Int where 2 <= it <= 30

// `columns` and `lengths` are two unrelated spacings of the same six points.
test "true dimensions are kept, and the points stay in order" (
  spans: Spans,
  gaps: [Gap; 5],
  lengths: [Gap; 5],
) {
  columns = List.filled_by(6, point => gaps[..point].sum())
  written = spans.map(
    span => dimension(columns[span.from], columns[span.to], lengths[span.from..span.to].sum())
  )
  layout = Layout(columns, written)
  for each in written {
    expect layout.position(each.right).at.minus(layout.position(each.left).at) == each.length
  }

  for point in 1..6 {
    expect not layout.position(columns[point]).at.is_below(layout.position(columns[point - 1]).at)
  }
}
