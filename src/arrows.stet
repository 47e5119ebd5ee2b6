// Reads the load arrows above a beam, and gives each load its label.
import ./attach { Area }
import ./fraction { Fraction }
import ./frame { Frame }
import ./heights { Cover }
import ./page { Cell, Label, Mistake, Page, Stroke, mistake }
import ./units { Quantity }

// A single arrow, or a row of them. `label` is the text that `quantity` came from, with any name.
// `name` includes any words that are written apart from the label, and `own_name` doesn't.
pub data DrawnLoad {
  area: Area,
  is_upward: Bool,
  label: Text,
  label_area: Area,
  name: Text,
  own_name: Text,
  quantity: Quantity,
}

pub fn DrawnLoad.is_spread(self) -> Bool { @quantity.unit is :intensity(_, _) }

pub fn DrawnLoad.label_start(self) -> Cell {
  Cell { row: @label_area.top, column: @label_area.left }
}

// Returns the force or the intensity, which is positive if it's downward.
pub fn DrawnLoad.value(self) -> Fraction {
  if @is_upward { @quantity.value().negated() } else { @quantity.value() }
}

// `area` is what's drawn as the arrow. An upward one's shaft may go on for `rows_in_wall`, where it
// looks like the top of a built-in end.
pub data Arrow {
  head: Cell,
  area: Area,
  is_upward: Bool,
  rows_in_wall: Int,
  has_force: Bool = false,
}

pub fn Arrow.height(self) -> Int { @area.bottom - @area.top + 1 }

// Returns the cell that's some rows beyond the tail that's drawn.
pub fn Arrow.past_tail(self, rows: Int) -> Cell {
  Cell { ..@head, row: if @is_upward { @area.bottom + rows } else { @area.top - rows } }
}

fn Arrow.tail_row(self) -> Int { @past_tail(@rows_in_wall).row }

// A label may be beside any of its shaft, even the part that looks like the top of a wall.
fn Arrow.whole_area(self) -> Area {
  Area { ..@area, bottom: @area.bottom + @rows_in_wall, needs_label: true }
}

// Returns the loads in order from the left.
pub fn read_loads(edit drawing: Page, outline: Frame) -> List<DrawnLoad> {
  cover = Cover(drawing)
  var arrows = read_arrows(edit drawing, outline), loads = List<DrawnLoad>()
  lookalikes =
    Set.of(drawing.labels.flat_map(letters_like_heads).filter(at => outline.spans(at.column)))

  forces = drawing.take_labels(
    label => label.at.row < outline.row and label.quantity?.unit is some(:force(_))
  )
  intensities = drawing.take_labels(
    label => label.at.row < outline.row and label.quantity?.unit is some(:intensity(_, _))
  )
  for index, label in attach.labels_for(areas_for_forces(arrows, intensities), forces, :arrow) {
    if label is some(force) {
      arrows[index].has_force = true
      loads.push(labeled(arrows[index].whole_area(), arrows[index].is_upward, force))
    }
  }

  loads.extend(spread_loads(arrows, intensities, cover, lookalikes))

  names = drawing.take_labels(label => label.at.row < outline.row and label.quantity is none)
  numbers = loads.map(load => load.label_area)
  for index, label in attach.names_for(loads.map(load => load.area), numbers, names) {
    if label is some(name) {
      edit load = loads[index]
      load.label = "{name.text} {load.label}"
      load.name = "{name.text} {load.name}".trim_end()
    }
  }

  loads.sorted_by(load => (load.area.left, load.area.right))
}

// Returns where a label begins or ends with a v.
fn letters_like_heads(label: Label) -> List<Cell> {
  text = label.text.lower_ascii()
  var cells = List<Cell>()
  if text.starts_with("v") { cells.push(label.at) }
  if text.ends_with("v") { cells.push(Cell { ..label.at, column: label.last }) }
  cells
}

// An arrow can only do without a force if it's in a row that has an intensity nearby.
fn areas_for_forces(arrows: [Arrow], intensities: [Label]) -> List<Area> {
  rows = rows_of(arrows, arrow => arrow.head.row)
  row_areas = rows.map(row => area_of(row))
  var in_spreads = Set<Cell>()
  for index in intensities.flat_map(label => attach.candidates(label, row_areas, :row)) {
    in_spreads.extend(rows[index].map(arrow => arrow.head))
  }

  arrows.map(arrow => Area { ..arrow.whole_area(), needs_label: not in_spreads.has(arrow.head) })
}

// Fails unless each arrow with no force is in an even row that has a label.
fn spread_loads(
  arrows: [Arrow],
  intensities: [Label],
  cover: Cover,
  lookalikes: Set<Cell>,
) -> List<DrawnLoad> {
  // With no intensity, nothing was meant as a row, and so heights don't matter.
  if intensities.is_empty() {
    if first_bare(arrows, []) is some(head) { fail unlabeled(head) }
    return []
  }

  rows = rows_of(arrows, arrow => arrow.head.row)
  heights.check_are_even(rows, cover)
  spreads = label_rows(rows, arrows, intensities) catch e {
    check_is_no_taper(arrows, e.bare)
    fail e.reason
  }

  heads = Set.of(arrows.map(arrow => (arrow.head, arrow.is_upward)))
  spreads.map(((row, intensity)) => {
    check_keeps_step(row)
    check_ends_are_clear(row, heads)
    check_none_is_in_name(row, lookalikes)
    check_step_is_known(row, arrows)
    labeled(area_of(row), row[0].is_upward, intensity)
  })
}

// Why the rows and the intensities don't pair off. `bare` is the head of an arrow that's left over,
// or none if it's a label that is.
data Unmatched { reason: Mistake, bare: Cell? }

// Returns the rows that have an intensity, each with its own.
fn label_rows(
  rows: [List<Arrow>],
  arrows: [Arrow],
  intensities: [Label],
) -> List<(List<Arrow>, Label)> {
  labels = attach.labels_for(rows.map(row => area_of(row)), intensities, :row) catch reason {
    fail Unmatched { reason, bare: none }
  }

  var spreads = List<(List<Arrow>, Label)>()
  for index, label in labels {
    if label is some(intensity) { spreads.push((rows[index], intensity)) }
  }

  if first_bare(arrows, spreads.flat_map(((row, _)) => row.map(arrow => arrow.head)))
      is some(head) {
    fail Unmatched { reason: unlabeled(head), bare: head }
  }

  spreads
}

// Returns the head of the first arrow that has no force, and isn't one of those in spread loads.
fn first_bare(arrows: [Arrow], in_spreads: [Cell]) -> Cell? {
  taken = Set.of(in_spreads)
  arrows.first_where(arrow => not arrow.has_force and not taken.has(arrow.head))?.head
}

fn unlabeled(head: Cell) -> Mistake {
  mistake(head, "this arrow has no label, such as 10 kN, or 2 kN/m for an evenly spaced row")
}

// A taper with level tails has no row of heads, so a label or one of its arrows is left over. Fails
// with the real reason if that's so. Where the tails are level, no label has cut a shaft short.
fn check_is_no_taper(arrows: [Arrow], bare: Cell?) {
  suspects =
    rows_by_tails(arrows).filter(row => bare is none or row.any(arrow => arrow.head == bare))
  heights.check_are_even(suspects, Cover.nothing())
}

fn labeled(area: Area, is_upward: Bool, label: Label) -> DrawnLoad {
  quantity = label.quantity else panic("a load's label was chosen by its unit")
  label_area = Area {
    top: label.at.row,
    bottom: label.at.row,
    left: label.at.column,
    right: label.last,
  }

  DrawnLoad {
    area,
    is_upward,
    label: label.text,
    label_area,
    name: label.name,
    own_name: label.name,
    quantity,
  }
}

// Returns the arrows in reading order, and erases them with any bars that join their tails.
fn read_arrows(edit drawing: Page, outline: Frame) -> List<Arrow> {
  heads =
    drawing.cells_where((at, stroke) => at.row < outline.row and stroke is :down | :up | :caret)
  var arrows = List<Arrow>()
  for head in heads {
    if not outline.spans(head.column) { fail mistake(head, "this arrow misses the beam") }
    is_upward = not drawing.has(head, :down)
    step = if is_upward { 1 } else { -1 }
    var tail = head
    while tail.row + step < outline.row and drawing.erase(tail.moved(step, 0), :upright) {
      tail = tail.moved(step, 0)
    }

    if is_upward and tail != head and drawing.has(tail.moved(1, 0), :down) {
      fail mistake(head, "this arrow has a head at each end")
    }

    _ = drawing.strokes.swap_remove(head)
    area = Area {
      top: min(head.row, tail.row),
      bottom: max(head.row, tail.row),
      left: head.column,
      right: head.column,
    }

    meets_wall = is_upward and outline.has_wall_top(tail.moved(1, 0))
    rows_in_wall = if meets_wall { outline.row - tail.row - 1 } else { 0 }
    arrows.push(Arrow { head, area, is_upward, rows_in_wall })
  }

  for arrow in arrows {
    erase_bar(edit drawing, Cell { row: arrow.area.top - 1, column: arrow.head.column })
  }

  arrows
}

fn is_bar(drawing: Page, at: Cell) -> Bool {
  drawing.strokes.get(at) is some(:dash | :underscore | :cross)
}

// A lone dash isn't a bar. It may be a minus sign, which mustn't be dropped.
fn erase_bar(edit drawing: Page, at: Cell) {
  if not is_bar(drawing, at) { return }
  var first = at, last = at
  while is_bar(drawing, first.moved(0, -1)) { first = first.moved(0, -1) }
  while is_bar(drawing, last.moved(0, 1)) { last = last.moved(0, 1) }
  if first == last { return }
  for column in first.column..=last.column {
    _ = drawing.strokes.swap_remove(Cell { row: at.row, column })
  }
}

// Returns the rows that could be spread loads. `level` is the line that a row's arrows share, and
// those on each line have to be in order from the left.
fn rows_of(arrows: [Arrow], level: fn(Arrow) -> Int) -> List<List<Arrow>> {
  var rows = List<List<Arrow>>()
  for _, line in arrows.group_by(arrow => (level(arrow), arrow.is_upward)) {
    for index, arrow in line {
      if index == 0 or not continues_row(line, index) { rows.push([]) }
      rows[rows.size - 1].push(arrow)
    }
  }

  rows.filter(row => row.size > 1 and not row.all(arrow => arrow.has_force))
}

fn rows_by_tails(arrows: [Arrow]) -> List<List<Arrow>> {
  rows_of(arrows.sorted_by(arrow => arrow.head.column), arrow => arrow.tail_row())
}

// An arrow continues a row if the gap before it is no wider than the gaps on either side of that.
// If one of those matches it, the other may be a column narrower, as it is when a row's last arrow
// is squeezed in to fit. The wider gap isn't allowed that if one of its arrows has a force.
fn continues_row(line: [Arrow], index: Int) -> Bool {
  gap = gap_before(line, index)
  neighbors = [index - 1, index + 1]
    .filter(other => 0 < other < line.size)
    .map(other => gap_before(line, other))
  if neighbors.all(other => gap <= other) { return true }

  not (line[index - 1].has_force or line[index].has_force)
    and neighbors.has(gap)
    and neighbors.all(other => gap <= other + 1)
}

fn gap_before(line: [Arrow], index: Int) -> Int {
  line[index].head.column - line[index - 1].head.column
}

// Returns the widest gap between a row's arrows.
fn step_of(row: [Arrow]) -> Int {
  List.filled_by(row.size - 1, index => gap_before(row, index + 1)).max()
    else panic("a row has two arrows")
}

// One narrower gap is an arrow that's squeezed in, but two running are a denser stretch. A point
// load that stands between two of the row's own arrows doesn't count.
fn check_keeps_step(row: [Arrow]) {
  step = step_of(row)
  var own = List<Arrow>()
  for index, arrow in row {
    is_between =
      0 < index < row.size - 1 and gap_before(row, index) + gap_before(row, index + 1) <= step
    if not (arrow.has_force and is_between) { own.push(arrow) }
  }

  for index in 1..own.size - 1 {
    if gap_before(own, index) < step and gap_before(own, index + 1) < step {
      fail mistake(
        own[index].head,
        "this arrow is closer to its neighbors than others in its row: a spread load must be "
          + "evenly spaced, so draw any other load on a different line",
      )
    }
  }
}

// Returns where a row's next arrow would be, at either end, whether or not it's squeezed in.
fn next_places(row: [Arrow]) -> List<Cell> {
  step = step_of(row)
  [step - 1, step]
    .filter(gap => gap > 0)
    .flat_map(gap => [row[0].head.moved(0, -gap), row[row.size - 1].head.moved(0, gap)])
}

// An arrow that's nearer to another load is left out of a row, but it may be where the two meet.
// `heads` has every arrow, with whether it's upward.
fn check_ends_are_clear(row: [Arrow], heads: Set<(Cell, Bool)>) {
  if next_places(row).first_where(at => heads.has((at, row[0].is_upward))) is some(rival) {
    fail mistake(
      rival,
      "this arrow is in step with the row beside it, so it isn't clear where that row ends: draw "
        + "the loads further apart, or on different lines",
    )
  }
}

// A name that touches a row's last v swallows it. If that arrow had a shaft, it would be left over.
fn check_none_is_in_name(row: [Arrow], lookalikes: Set<Cell>) {
  if row[0].is_upward or row.all(arrow => arrow.height() > 1) { return }
  if next_places(row).first_where(at => lookalikes.has(at)) is some(letter) {
    fail mistake(letter, "this v could be an arrow or part of a name: write the label over its row")
  }
}

// Only two neighbors with no force show a row's own step. Without them, the step may be a gap to a
// point load, and the row may really run to any other that's on its line.
fn check_step_is_known(row: [Arrow], arrows: [Arrow]) {
  for index in 1..row.size {
    if not (row[index - 1].has_force or row[index].has_force) { return }
  }

  (first, last) = (row[0], row[row.size - 1])
  if arrows.first_where(arrow => {
    arrow.has_force
      and (arrow.head.row, arrow.is_upward) == (first.head.row, first.is_upward)
      and not (first.head.column <= arrow.head.column <= last.head.column)
  }) is some(rival) {
    fail mistake(
      rival.head,
      "it isn't clear whether the row of arrows in columns {first.head.column + 1} to "
        + "{last.head.column + 1} runs on to this point load: draw the row with more arrows, or "
        + "on a different line",
    )
  }
}

// The area is as tall as the shortest arrow, since a taller one may be a point load.
fn area_of(row: [Arrow]) -> Area {
  var area = Area { ..row[0].whole_area(), right: row[row.size - 1].area.right }
  for arrow in row {
    area.top = max(area.top, arrow.area.top)
    area.bottom = min(area.bottom, arrow.whole_area().bottom)
  }

  area
}
