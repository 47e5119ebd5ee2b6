// Reads the load arrows above a beam, and gives each load its label.
import ./attach { Area }
import ./fraction { Fraction }
import ./frame { Frame }
import ./page { Cell, Label, Page, Stroke, mistake }
import ./units { Quantity }

// A single arrow, or a row of them. `label` is the text that `quantity` came from, with any name.
// `name` includes any words that are written apart from the label, and `own_name` doesn't.
pub data DrawnLoad {
  area: Area,
  is_upward: Bool,
  label: Text,
  label_area: Area,
  name: Text,
  own_name: Text,
  quantity: Quantity,
}

pub fn DrawnLoad.is_spread(self) -> Bool { @quantity.unit is :intensity(_, _) }

pub fn DrawnLoad.label_start(self) -> Cell {
  Cell { row: @label_area.top, column: @label_area.left }
}

// Returns the force or the intensity, which is positive if it's downward.
pub fn DrawnLoad.value(self) -> Fraction {
  if @is_upward { @quantity.value().negated() } else { @quantity.value() }
}

// The shaft may go on unseen past its tail, for `rows_in_label` or `rows_in_wall`. The first
// includes the space on each side of a label, and `ends_at_space` says that the tail is at one.
data Arrow {
  head: Cell,
  area: Area,
  is_upward: Bool,
  rows_in_label: Int,
  rows_in_wall: Int,
  ends_at_space: Bool,
  has_force: Bool = false,
}

fn Arrow.height(self) -> Int { @area.bottom - @area.top + 1 }

fn Arrow.hidden_rows(self) -> Int { @rows_in_label + @rows_in_wall }

fn Arrow.tail_row(self) -> Int {
  if @is_upward { @area.bottom + @rows_in_wall } else { @area.top }
}

// A label may be beside any of its shaft, even the part that looks like the top of a wall.
fn Arrow.whole_area(self) -> Area {
  Area { ..@area, bottom: @area.bottom + @rows_in_wall, needs_label: true }
}

// Returns the loads in order from the left.
pub fn read_loads(edit drawing: Page, outline: Frame) -> List<DrawnLoad> {
  var arrows = read_arrows(edit drawing, outline), loads = List<DrawnLoad>()
  lookalikes =
    Set.of(drawing.labels.flat_map(letters_like_heads).filter(at => outline.spans(at.column)))

  forces = drawing.take_labels(
    label => label.at.row < outline.row and label.quantity?.unit is some(:force(_))
  )
  intensities = drawing.take_labels(
    label => label.at.row < outline.row and label.quantity?.unit is some(:intensity(_, _))
  )
  for index, label in attach.labels_for(areas_for_forces(arrows, intensities), forces, :arrow) {
    if label is some(force) {
      arrows[index].has_force = true
      loads.push(labeled(arrows[index].whole_area(), arrows[index].is_upward, force))
    }
  }

  loads.extend(spread_loads(arrows, intensities, lookalikes))

  names = drawing.take_labels(label => label.at.row < outline.row and label.quantity is none)
  numbers = loads.map(load => load.label_area)
  for index, label in attach.names_for(loads.map(load => load.area), numbers, names) {
    if label is some(name) {
      edit load = loads[index]
      load.label = "{name.text} {load.label}"
      load.name = "{name.text} {load.name}".trim_end()
    }
  }

  loads.sorted_by(load => (load.area.left, load.area.right))
}

// Returns where a label begins or ends with a v.
fn letters_like_heads(label: Label) -> List<Cell> {
  text = label.text.lower_ascii()
  var cells = List<Cell>()
  if text.starts_with("v") { cells.push(label.at) }
  if text.ends_with("v") { cells.push(Cell { ..label.at, column: label.last }) }
  cells
}

// An arrow can only do without a force if it's in a row that has an intensity nearby.
fn areas_for_forces(arrows: [Arrow], intensities: [Label]) -> List<Area> {
  rows = rows_of(arrows, arrow => arrow.head.row)
  row_areas = rows.map(row => area_of(row))
  var in_spreads = Set<Cell>()
  for index in intensities.flat_map(label => attach.candidates(label, row_areas, :row)) {
    in_spreads.extend(rows[index].map(arrow => arrow.head))
  }

  arrows.map(arrow => Area { ..arrow.whole_area(), needs_label: not in_spreads.has(arrow.head) })
}

// Fails unless each arrow with no force is in an even row that has a label.
fn spread_loads(arrows: [Arrow], intensities: [Label], lookalikes: Set<Cell>) -> List<DrawnLoad> {
  rows = rows_of(arrows, arrow => arrow.head.row)

  // A taper with level tails has no row of heads. It fails below, and this gives the real reason.
  var by_tails = List<List<Arrow>>()
  if not intensities.is_empty() {
    for row in rows { check_is_even(row) }
    by_tails = rows_by_tails(arrows)
  }

  labels = attach.labels_for(rows.map(row => area_of(row)), intensities, :row) catch e {
    for row in by_tails { check_is_even(row) }
    fail e
  }

  var spreads = List<(List<Arrow>, Label)>(), in_spreads = Set<Cell>()
  for index, label in labels {
    if label is some(intensity) {
      in_spreads.extend(rows[index].map(arrow => arrow.head))
      spreads.push((rows[index], intensity))
    }
  }

  if arrows.first_where(arrow => not arrow.has_force and not in_spreads.has(arrow.head))
      is some(bare) {
    for row in by_tails {
      if row.any(arrow => arrow.head == bare.head) { check_is_even(row) }
    }

    fail mistake(
      bare.head,
      "this arrow has no label, such as 10 kN, or 2 kN/m for an evenly spaced row",
    )
  }

  heads = Set.of(arrows.map(arrow => (arrow.head, arrow.is_upward)))
  spreads.map(((row, intensity)) => {
    check_keeps_step(row)
    check_ends_are_clear(row, heads)
    check_none_is_in_name(row, lookalikes)
    check_step_is_known(row, arrows)
    labeled(area_of(row), row[0].is_upward, intensity)
  })
}

fn labeled(area: Area, is_upward: Bool, label: Label) -> DrawnLoad {
  quantity = label.quantity else panic("a load's label was chosen by its unit")
  label_area = Area {
    top: label.at.row,
    bottom: label.at.row,
    left: label.at.column,
    right: label.last,
  }

  DrawnLoad {
    area,
    is_upward,
    label: label.text,
    label_area,
    name: label.name,
    own_name: label.name,
    quantity,
  }
}

// Returns the arrows in reading order, and erases them with any bars that join their tails.
fn read_arrows(edit drawing: Page, outline: Frame) -> List<Arrow> {
  heads =
    drawing.cells_where((at, stroke) => at.row < outline.row and stroke is :down | :up | :caret)
  var arrows = List<Arrow>(), written = Set<Cell>(), spaces = Set<Cell>()
  for label in drawing.labels {
    for column in label.at.column..=label.last { written.add(Cell { row: label.at.row, column }) }
    for side in [label.at.moved(0, -1), Cell { row: label.at.row, column: label.last + 1 }] {
      if not drawing.strokes.has(side) { spaces.add(side) }
    }
  }

  spaces = spaces.difference(written)
  written.add_all(spaces)

  for head in heads {
    if not outline.spans(head.column) { fail mistake(head, "this arrow misses the beam") }
    is_upward = not drawing.has(head, :down)
    step = if is_upward { 1 } else { -1 }
    var tail = head
    while tail.row + step < outline.row and drawing.erase(tail.moved(step, 0), :upright) {
      tail = tail.moved(step, 0)
    }

    if is_upward and tail != head and drawing.has(tail.moved(1, 0), :down) {
      fail mistake(head, "this arrow has a head at each end")
    }

    _ = drawing.strokes.swap_remove(head)
    area = Area {
      top: min(head.row, tail.row),
      bottom: max(head.row, tail.row),
      left: head.column,
      right: head.column,
    }

    var rows_in_label = 0
    while written.has(tail.moved(step * (rows_in_label + 1), 0)) { rows_in_label += 1 }
    meets_wall = is_upward and outline.has_wall_top(tail.moved(1, 0))
    rows_in_wall = if meets_wall { outline.row - tail.row - 1 } else { 0 }
    ends_at_space = spaces.has(tail.moved(step, 0)) and not meets_wall
    arrows.push(Arrow { head, area, is_upward, rows_in_label, rows_in_wall, ends_at_space })
  }

  for arrow in arrows {
    erase_bar(edit drawing, Cell { row: arrow.area.top - 1, column: arrow.head.column })
  }

  arrows
}

fn is_bar(drawing: Page, at: Cell) -> Bool {
  drawing.strokes.get(at) is some(:dash | :underscore | :cross)
}

// A lone dash isn't a bar. It may be a minus sign, which mustn't be dropped.
fn erase_bar(edit drawing: Page, at: Cell) {
  if not is_bar(drawing, at) { return }
  var first = at, last = at
  while is_bar(drawing, first.moved(0, -1)) { first = first.moved(0, -1) }
  while is_bar(drawing, last.moved(0, 1)) { last = last.moved(0, 1) }
  if first == last { return }
  for column in first.column..=last.column {
    _ = drawing.strokes.swap_remove(Cell { row: at.row, column })
  }
}

// Returns the rows that could be spread loads. `level` is the line that a row's arrows share, and
// those on each line have to be in order from the left.
fn rows_of(arrows: [Arrow], level: fn(Arrow) -> Int) -> List<List<Arrow>> {
  var rows = List<List<Arrow>>()
  for _, line in arrows.group_by(arrow => (level(arrow), arrow.is_upward)) {
    for index, arrow in line {
      if index == 0 or not continues_row(line, index) { rows.push([]) }
      rows[rows.size - 1].push(arrow)
    }
  }

  rows.filter(row => row.size > 1 and not row.all(arrow => arrow.has_force))
}

// Where the tails are level, no label has cut a shaft short.
fn rows_by_tails(arrows: [Arrow]) -> List<List<Arrow>> {
  uncut = arrows.map(arrow => Arrow { ..arrow, rows_in_label: 0 })
  rows_of(uncut.sorted_by(arrow => arrow.head.column), arrow => arrow.tail_row())
}

// An arrow continues a row if the gap before it is no wider than the gaps on either side of that.
// If one of those matches it, the other may be a column narrower, as it is when a row's last arrow
// is squeezed in to fit. The wider gap isn't allowed that if one of its arrows has a force.
fn continues_row(line: [Arrow], index: Int) -> Bool {
  gap = gap_before(line, index)
  neighbors = [index - 1, index + 1]
    .filter(other => 0 < other < line.size)
    .map(other => gap_before(line, other))
  if neighbors.all(other => gap <= other) { return true }

  not (line[index - 1].has_force or line[index].has_force)
    and neighbors.has(gap)
    and neighbors.all(other => gap <= other + 1)
}

fn gap_before(line: [Arrow], index: Int) -> Int {
  line[index].head.column - line[index - 1].head.column
}

// Returns the widest gap between a row's arrows.
fn step_of(row: [Arrow]) -> Int {
  List.filled_by(row.size - 1, index => gap_before(row, index + 1)).max()
    else panic("a row has two arrows")
}

// One narrower gap is an arrow that's squeezed in, but two running are a denser stretch. A point
// load that stands between two of the row's own arrows doesn't count.
fn check_keeps_step(row: [Arrow]) {
  step = step_of(row)
  var own = List<Arrow>()
  for index, arrow in row {
    is_between =
      0 < index < row.size - 1 and gap_before(row, index) + gap_before(row, index + 1) <= step
    if not (arrow.has_force and is_between) { own.push(arrow) }
  }

  for index in 1..own.size - 1 {
    if gap_before(own, index) < step and gap_before(own, index + 1) < step {
      fail mistake(
        own[index].head,
        "this arrow is closer to its neighbors than others in its row: a spread load must be "
          + "evenly spaced, so draw any other load on a different line",
      )
    }
  }
}

// Returns where a row's next arrow would be, at either end, whether or not it's squeezed in.
fn next_places(row: [Arrow]) -> List<Cell> {
  step = step_of(row)
  [step - 1, step]
    .filter(gap => gap > 0)
    .flat_map(gap => [row[0].head.moved(0, -gap), row[row.size - 1].head.moved(0, gap)])
}

// An arrow that's nearer to another load is left out of a row, but it may be where the two meet.
// `heads` has every arrow, with whether it's upward.
fn check_ends_are_clear(row: [Arrow], heads: Set<(Cell, Bool)>) {
  if next_places(row).first_where(at => heads.has((at, row[0].is_upward))) is some(rival) {
    fail mistake(
      rival,
      "this arrow is in step with the row beside it, so it isn't clear where that row ends: draw "
        + "the loads further apart, or on different lines",
    )
  }
}

// A name that touches a row's last v swallows it. If that arrow had a shaft, it would be left over.
fn check_none_is_in_name(row: [Arrow], lookalikes: Set<Cell>) {
  if row[0].is_upward or row.all(arrow => arrow.height() > 1) { return }
  if next_places(row).first_where(at => lookalikes.has(at)) is some(letter) {
    fail mistake(letter, "this v could be an arrow or part of a name: write the label over its row")
  }
}

// Only two neighbors with no force show a row's own step. Without them, the step may be a gap to a
// point load, and the row may really run to any other that's on its line.
fn check_step_is_known(row: [Arrow], arrows: [Arrow]) {
  for index in 1..row.size {
    if not (row[index - 1].has_force or row[index].has_force) { return }
  }

  (first, last) = (row[0], row[row.size - 1])
  if arrows.first_where(arrow => {
    arrow.has_force
      and (arrow.head.row, arrow.is_upward) == (first.head.row, first.is_upward)
      and not (first.head.column <= arrow.head.column <= last.head.column)
  }) is some(rival) {
    fail mistake(
      rival.head,
      "it isn't clear whether the row of arrows in columns {first.head.column + 1} to "
        + "{last.head.column + 1} runs on to this point load: draw the row with more arrows, or "
        + "on a different line",
    )
  }
}

fn check_is_even(row: [Arrow]) {
  if odd_one_of(row) is some(odd) {
    fail mistake(
      odd,
      "this arrow differs in height from others in its row: a spread load must be even, and a "
        + "point load needs its own force",
    )
  }
}

// Returns the head of the first arrow that isn't the row's usual height, and has no excuse.
fn odd_one_of(row: [Arrow]) -> Cell? {
  counted =
    (if is_box(row) { row[1..row.size - 1] } else { row }).filter(arrow => not arrow.has_force)
  tallest = try counted.map(arrow => arrow.height()).max()

  // One of the tallest is still clear of a label if it only comes up to the space beside it.
  in_full = counted
    .filter(
      arrow => arrow.hidden_rows() == 0 or (arrow.ends_at_space and arrow.height() == tallest)
    )
    .map(arrow => arrow.height())
  commonest = in_full.group_by(height => height).values().max_by(same => same.size)?.first()
  usual = commonest else tallest

  counted.first_where(arrow => {
    // A label may just rest on short arrows, so it doesn't excuse a lone one that rises past it.
    may_be_cut_short = arrow.hidden_rows() > 0
      and (in_full.size > 1 or arrow.height() + arrow.hidden_rows() >= usual)
    arrow.height() > usual or (arrow.height() < usual and not may_be_cut_short)
  })?.head
}

// A box's end arrows are as tall as each other, and taller than the rest.
fn is_box(row: [Arrow]) -> Bool {
  (first, last) = (row[0], row[row.size - 1])
  height = max(first.height(), last.height())
  [first, last].all(end => end.height() + end.rows_in_wall >= height)
    and row[1..row.size - 1].all(arrow => arrow.has_force or arrow.height() < height)
}

// The area is as tall as the shortest arrow, since a taller one may be a point load.
fn area_of(row: [Arrow]) -> Area {
  var area = Area { ..row[0].whole_area(), right: row[row.size - 1].area.right }
  for arrow in row {
    area.top = max(area.top, arrow.area.top)
    area.bottom = min(area.bottom, arrow.whole_area().bottom)
  }

  area
}
