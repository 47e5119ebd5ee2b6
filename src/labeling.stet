// Reads the loads above a beam, by giving its label to each arrow or row of arrows.
import ./arrow_rows { area_of }
import ./arrows { Arrow, read_arrows }
import ./attach { Area }
import ./fraction { Fraction }
import ./frame { Frame }
import ./heights { Cover }
import ./page { Cell, Label, Mistake, Page, mistake }

// A single arrow, or a row of them. `label` has its number, and `words_apart` is any name that's
// written apart from that, such as on the line above.
pub data DrawnLoad { area: Area, is_upward: Bool, label: Label, words_apart: Text? = none }

pub fn DrawnLoad.is_spread(self) -> Bool { @label.quantity?.unit is some(:intensity(_, _)) }

// These two put any words that are apart in front of the label's own.
pub fn DrawnLoad.name(self) -> Text { @after_words_apart(@label.name) }

pub fn DrawnLoad.text(self) -> Text { @after_words_apart(@label.text) }

fn DrawnLoad.after_words_apart(self, own: Str) -> Text {
  words = @words_apart else return own
  "{words} {own}".trim_end()
}

// Returns the force or the intensity, which is positive if it's downward.
pub fn DrawnLoad.value(self) -> Fraction {
  size = @label.chosen_quantity().value()
  if @is_upward { size.negated() } else { size }
}

// Returns the loads in order from the left.
pub fn read_loads(edit drawing: Page, outline: Frame) -> List<DrawnLoad> {
  cover = Cover(drawing)
  var drawn = read_arrows(edit drawing, outline), loads = List<DrawnLoad>()
  lookalikes = arrow_rows.letters_like_heads(drawing.labels, outline)

  forces = drawing.take_labels(
    label => label.at.row < outline.row and label.quantity?.unit is some(:force(_))
  )
  intensities = drawing.take_labels(
    label => label.at.row < outline.row and label.quantity?.unit is some(:intensity(_, _))
  )
  for index, label in attach.labels_for(areas_for_forces(drawn, intensities), forces, :arrow) {
    if label is some(force) {
      edit arrow = drawn[index]
      arrow.has_force = true
      loads.push(DrawnLoad { area: arrow.whole_area(), is_upward: arrow.is_upward, label: force })
    }
  }

  loads.extend(spread_loads(drawn, intensities, cover, lookalikes))

  names = drawing.take_labels(label => label.at.row < outline.row and label.quantity is none)
  numbers = loads.map(load => area_of_label(load.label))
  for index, label in attach.names_for(loads.map(load => load.area), numbers, names) {
    loads[index].words_apart = label?.text
  }

  loads.sorted_by(load => (load.area.left, load.area.right))
}

// An arrow can only do without a force if it's in a row that has an intensity nearby.
fn areas_for_forces(drawn: [Arrow], intensities: [Label]) -> List<Area> {
  rows = arrow_rows.by_heads(drawn)
  row_areas = rows.map(row => area_of(row))
  var in_spreads = Set<Cell>()
  for index in intensities.flat_map(label => attach.candidates(label, row_areas, :row)) {
    in_spreads.extend(rows[index].map(arrow => arrow.head))
  }

  drawn.map(arrow => Area { ..arrow.whole_area(), needs_label: not in_spreads.has(arrow.head) })
}

// Fails unless each arrow with no force is in an even row that has a label.
fn spread_loads(
  drawn: [Arrow],
  intensities: [Label],
  cover: Cover,
  lookalikes: Set<Cell>,
) -> List<DrawnLoad> {
  // With no intensity, nothing was meant as a row, and so heights don't matter.
  if intensities.is_empty() {
    if first_bare(drawn, []) is some(head) { fail unlabeled(head) }
    return []
  }

  rows = arrow_rows.by_heads(drawn)
  heights.check_are_even(rows, cover)
  spreads = label_rows(rows, drawn, intensities) catch e {
    check_is_no_taper(drawn, e.bare)
    fail e.reason
  }

  arrow_rows.check_are_clear(spreads.map(((row, _)) => row), drawn, lookalikes)
  spreads.map(((row, label)) => DrawnLoad {
    area: area_of(row),
    is_upward: row[0].is_upward,
    label,
  })
}

// Why the rows and the intensities don't pair off. `bare` is the head of an arrow that's left over,
// or none if it's a label that is.
data Unmatched { reason: Mistake, bare: Cell? }

// Returns the rows that have an intensity, each with its own.
fn label_rows(
  rows: [List<Arrow>],
  drawn: [Arrow],
  intensities: [Label],
) -> List<(List<Arrow>, Label)> {
  labels = attach.labels_for(rows.map(row => area_of(row)), intensities, :row) catch reason {
    fail Unmatched { reason, bare: none }
  }

  var spreads = List<(List<Arrow>, Label)>()
  for index, label in labels {
    if label is some(intensity) { spreads.push((rows[index], intensity)) }
  }

  if first_bare(drawn, spreads.flat_map(((row, _)) => row.map(arrow => arrow.head))) is some(head) {
    fail Unmatched { reason: unlabeled(head), bare: head }
  }

  spreads
}

// Returns the head of the first arrow that has no force, and isn't one of those in spread loads.
fn first_bare(drawn: [Arrow], in_spreads: [Cell]) -> Cell? {
  taken = Set.of(in_spreads)
  drawn.first_where(arrow => not arrow.has_force and not taken.has(arrow.head))?.head
}

fn unlabeled(head: Cell) -> Mistake {
  mistake(head, "this arrow has no label, such as 10 kN, or 2 kN/m for an evenly spaced row")
}

// A taper with level tails has no row of heads, so a label or one of its arrows is left over. Fails
// with the real reason if that's so. Where the tails are level, no label has cut a shaft short.
fn check_is_no_taper(drawn: [Arrow], bare: Cell?) {
  suspects =
    arrow_rows.by_tails(drawn).filter(row => bare is none or row.any(arrow => arrow.head == bare))
  heights.check_are_even(suspects, Cover.nothing())
}

fn area_of_label(label: Label) -> Area {
  Area { top: label.at.row, bottom: label.at.row, left: label.at.column, right: label.last }
}
