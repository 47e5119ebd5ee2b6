// Groups arrows into the rows that could be spread loads, and refuses one whose ends are in doubt.
import ./arrows { Arrow }
import ./attach { Area }
import ./frame { Frame }
import ./page { Cell, Label, mistake }

// Returns the rows whose heads are on one line.
pub fn by_heads(drawn: [Arrow]) -> List<List<Arrow>> { rows_of(drawn, arrow => arrow.head.row) }

// Returns the rows whose tails are on one line.
pub fn by_tails(drawn: [Arrow]) -> List<List<Arrow>> {
  rows_of(drawn.sorted_by(arrow => arrow.head.column), arrow => arrow.tail_row())
}

// Returns the rows that could be spread loads. `level` is the line that a row's arrows share, and
// those on each line have to be in order from the left.
fn rows_of(drawn: [Arrow], level: fn(Arrow) -> Int) -> List<List<Arrow>> {
  var rows = List<List<Arrow>>()
  for _, line in drawn.group_by(arrow => (level(arrow), arrow.is_upward)) {
    for index, arrow in line {
      if index == 0 or not continues_row(line, index) { rows.push([]) }
      rows[rows.size - 1].push(arrow)
    }
  }

  rows.filter(row => row.size > 1 and not row.all(arrow => arrow.has_force))
}

// An arrow continues a row if the gap before it is no wider than the gaps on either side of that.
// If one of those matches it, the other may be a column narrower, as it is when a row's last arrow
// is squeezed in to fit. The wider gap isn't allowed that if one of its arrows has a force.
fn continues_row(line: [Arrow], index: Int) -> Bool {
  gap = gap_before(line, index)
  neighbors = [index - 1, index + 1]
    .filter(other => 0 < other < line.size)
    .map(other => gap_before(line, other))
  if neighbors.all(other => gap <= other) { return true }

  not (line[index - 1].has_force or line[index].has_force)
    and neighbors.has(gap)
    and neighbors.all(other => gap <= other + 1)
}

fn gap_before(line: [Arrow], index: Int) -> Int {
  line[index].head.column - line[index - 1].head.column
}

// Returns the widest gap between a row's arrows.
fn step_of(row: [Arrow]) -> Int {
  List.filled_by(row.size - 1, index => gap_before(row, index + 1)).max()
    else panic("a row has two arrows")
}

// The area is as tall as the shortest arrow, since a taller one may be a point load.
pub fn area_of(row: [Arrow]) -> Area {
  var area = Area { ..row[0].whole_area(), right: row[row.size - 1].area.right }
  for arrow in row {
    area.top = max(area.top, arrow.area.top)
    area.bottom = min(area.bottom, arrow.whole_area().bottom)
  }

  area
}

// Fails if one of the rows changes its step, or may not end where it seems to. `drawn` has every
// arrow, and `lookalikes` are the letters that could be one.
pub fn check_are_clear(rows: [List<Arrow>], drawn: [Arrow], lookalikes: Set<Cell>) {
  heads = Set.of(drawn.map(arrow => (arrow.head, arrow.is_upward)))
  for row in rows {
    check_keeps_step(row)
    check_ends_are_clear(row, heads)
    check_none_is_in_name(row, lookalikes)
    check_step_is_known(row, drawn)
  }
}

// One narrower gap is an arrow that's squeezed in, but two running are a denser stretch. A point
// load that stands between two of the row's own arrows doesn't count.
fn check_keeps_step(row: [Arrow]) {
  step = step_of(row)
  var own = List<Arrow>()
  for index, arrow in row {
    is_between =
      0 < index < row.size - 1 and gap_before(row, index) + gap_before(row, index + 1) <= step
    if not (arrow.has_force and is_between) { own.push(arrow) }
  }

  for index in 1..own.size - 1 {
    if gap_before(own, index) < step and gap_before(own, index + 1) < step {
      fail mistake(
        own[index].head,
        "this arrow is closer to its neighbors than others in its row: a spread load must be "
          + "evenly spaced, so draw any other load on a different line",
      )
    }
  }
}

// Returns where a row's next arrow would be, at either end, whether or not it's squeezed in.
fn next_places(row: [Arrow]) -> List<Cell> {
  step = step_of(row)
  [step - 1, step]
    .filter(gap => gap > 0)
    .flat_map(gap => [row[0].head.moved(0, -gap), row[row.size - 1].head.moved(0, gap)])
}

// An arrow that's nearer to another load is left out of a row, but it may be where the two meet.
// `heads` has every arrow, with whether it's upward.
fn check_ends_are_clear(row: [Arrow], heads: Set<(Cell, Bool)>) {
  if next_places(row).first_where(at => heads.has((at, row[0].is_upward))) is some(rival) {
    fail mistake(
      rival,
      "this arrow is in step with the row beside it, so it isn't clear where that row ends: draw "
        + "the loads further apart, or on different lines",
    )
  }
}

// Returns where a label over the beam begins or ends with a v.
pub fn letters_like_heads(labels: [Label], outline: Frame) -> Set<Cell> {
  var cells = List<Cell>()
  for label in labels {
    text = label.text.lower_ascii()
    if text.starts_with("v") { cells.push(label.at) }
    if text.ends_with("v") { cells.push(label.end()) }
  }

  Set.of(cells.filter(at => outline.spans(at.column)))
}

// A name that touches a row's last v swallows it. If that arrow had a shaft, it would be left over.
fn check_none_is_in_name(row: [Arrow], lookalikes: Set<Cell>) {
  if row[0].is_upward or row.all(arrow => arrow.height() > 1) { return }
  if next_places(row).first_where(at => lookalikes.has(at)) is some(letter) {
    fail mistake(letter, "this v could be an arrow or part of a name: write the label over its row")
  }
}

// Only two neighbors with no force show a row's own step. Without them, the step may be a gap to a
// point load, and the row may really run to any other that's on its line.
fn check_step_is_known(row: [Arrow], drawn: [Arrow]) {
  for index in 1..row.size {
    if not (row[index - 1].has_force or row[index].has_force) { return }
  }

  (first, last) = (row[0], row[row.size - 1])
  if drawn.first_where(arrow => {
    arrow.has_force
      and (arrow.head.row, arrow.is_upward) == (first.head.row, first.is_upward)
      and not (first.head.column <= arrow.head.column <= last.head.column)
  }) is some(rival) {
    fail mistake(
      rival.head,
      "it isn't clear whether the row of arrows in columns {first.head.column + 1} to "
        + "{last.head.column + 1} runs on to this point load: draw the row with more arrows, or "
        + "on a different line",
    )
  }
}
