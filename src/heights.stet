// Decides whether a row's arrows are all one height, as a spread load's have to be.
//
// A shaft may go on unseen past its tail, behind a label or down the top of a wall. README.md has
// the whole rule, under "A spread load must be even".
import ./arrows { Arrow }
import ./page { Cell, Page, mistake }

// `cells` are where labels could hide a shaft: their own text, and the space on each side of it.
pub type Cover { cells: Set<Cell>, spaces: Set<Cell> }

// Call this before any arrows are erased, since a column that has a stroke isn't a space.
pub fn Cover.new(drawing: Page) -> Cover {
  var text = Set<Cell>(), sides = Set<Cell>()
  for label in drawing.labels {
    for column in label.at.column..=label.last { text.add(Cell { row: label.at.row, column }) }
    for side in [label.at.moved(0, -1), label.end().moved(0, 1)] {
      if not drawing.strokes.has(side) { sides.add(side) }
    }
  }

  Cover { cells: text.union(sides), spaces: sides.difference(text) }
}

pub fn Cover.nothing() -> Cover { Cover { cells: Set(), spaces: Set() } }

// `height` is what's drawn, and `hidden` is how many more rows there may be. `ends_at_space` says
// that the tail only comes up to the space beside a label.
data Shaft { head: Cell, height: Int, hidden: Int, ends_at_space: Bool }

fn shaft_of(arrow: Arrow, cover: Cover) -> Shaft {
  var covered = 0
  while cover.cells.has(arrow.past_tail(covered + 1)) { covered += 1 }

  Shaft {
    head: arrow.head,
    height: arrow.height(),
    hidden: covered + arrow.rows_in_wall,
    ends_at_space: cover.spaces.has(arrow.past_tail(1)),
  }
}

// Fails at the first arrow that isn't its row's usual height, and has no excuse.
pub fn check_are_even(rows: [List<Arrow>], cover: Cover) {
  for row in rows {
    if odd_one_of(counted_in(row).map(arrow => shaft_of(arrow, cover))) is some(odd) {
      fail mistake(
        odd,
        "this arrow differs in height from others in its row: a spread load must be even, and a "
          + "point load needs its own force",
      )
    }
  }
}

// An arrow with a force of its own may be any height, and so may the ends of a box.
fn counted_in(row: [Arrow]) -> List<Arrow> {
  (if is_box(row) { row[1..row.size - 1] } else { row }).filter(arrow => not arrow.has_force)
}

// A box's end arrows are as tall as each other, and taller than the rest.
fn is_box(row: [Arrow]) -> Bool {
  (first, last) = (row[0], row[row.size - 1])
  height = max(first.height(), last.height())
  [first, last].all(end => end.height() + end.rows_in_wall >= height)
    and row[1..row.size - 1].all(arrow => arrow.has_force or arrow.height() < height)
}

// The usual height is the commonest among the shafts that are seen in full, or else the tallest.
fn odd_one_of(shafts: [Shaft]) -> Cell? {
  tallest = try shafts.map(shaft => shaft.height).max()

  // One of the tallest is still clear of a label if it only comes up to the space beside it.
  in_full = shafts
    .filter(shaft => shaft.hidden == 0 or (shaft.ends_at_space and shaft.height == tallest))
    .map(shaft => shaft.height)
  commonest = in_full.group_by(height => height).values().max_by(same => same.size)?.first()
  usual = commonest else tallest

  shafts.first_where(shaft => {
    // A label may just rest on short arrows, so it doesn't excuse a lone one that rises past it.
    may_be_cut_short =
      shaft.hidden > 0 and (in_full.size > 1 or shaft.height + shaft.hidden >= usual)
    shaft.height > usual or (shaft.height < usual and not may_be_cut_short)
  })?.head
}
