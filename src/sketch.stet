// Reads a whole sketch, and makes sure that no part of it goes unread.
import ./beam { Beam, Load, Support }
import ./dimensions { Dimension }
import ./frame { DrawnSupport, Frame }
import ./grid { Step }
import ./heads
import ./labeling { DrawnLoad }
import ./layout { Layout }
import ./page { Cell, Page, mistake }
import ./ratio { Ratio }

part proofs/placing

pub type Sketch {
  pub readonly outline: Frame,
  pub readonly loads: List<DrawnLoad>,
  pub readonly written: List<Dimension>,
  pub readonly points: List<Int>,
  pub readonly scale: Layout,
}
  claim every column: Int { @points.has(column) == is_point(@outline, @loads, column) }
  claim @points.size > 0, @points[0] == @outline.left
  claim @scale.keeps(@points, @written), @scale.at(@outline.left) == ratio.whole(0)
  claim every dimension in @written {
    is_unshared(dimension.left, @outline, @loads, @written)
      and is_unshared(dimension.right, @outline, @loads, @written)
  }

// If the tick marks a point load, it marks no point load in another column, and no support that the
// load is drawn clear of.
spec fn is_unshared(tick: Int, outline: Frame, loads: [DrawnLoad], written: [Dimension]) -> Bool {
  every load in loads {
    if not load.is_spread() and layout.marks(tick, load.area.left, written) {
      (every other in loads {
        if not other.is_spread() and layout.marks(tick, other.area.left, written) {
          other.area.left == load.area.left
        }
      })
        and every support in outline.supports {
          if layout.marks(tick, support.column, written) {
            support.area.left <= load.area.left <= support.area.right
          }
        }
    }
  }
}

pub fn parse(text: Str) -> Sketch {
  var drawing = page.parse(text)
  var outline = frame.read_beam(edit drawing)
  spaced = heads.find_spaced(drawing, outline.row)
  written = dimensions.read_dimensions(edit drawing, outline.row, spaced)
  outline.read_supports(edit drawing)
  loads = labeling.read_loads(edit drawing, outline)
  check_all_is_read(drawing, outline.row)

  points = points_of(outline, loads)
  heads.check_are_clear(spaced, Set.of(points), outline.supports)
  check_ticks_are_unshared(outline, loads, written)
  scale = Layout(points, written)

  for load in loads {
    if load.is_spread()
        and scale.position(load.area.left).at == scale.position(load.area.right).at {
      fail mistake(
        Cell { row: load.area.top, column: load.area.left },
        "the dimensions leave this row of arrows no length",
      )
    }
  }

  Sketch { outline, loads, written, points, scale }
}

// Returns the sketch with each estimated point moved to a whole number of steps.
pub fn Sketch.snapped(take self, step: Step) -> Sketch {
  Sketch { ..self, scale: Layout(@points, @written, step) }
}

// Returns the columns of the beam's ends, its supports and its loads' ends.
fn points_of(outline: Frame, loads: [DrawnLoad]) -> List<Int> {
  claim result.size > 0, result[0] == outline.left
  claim every column: Int { result.has(column) == is_point(outline, loads, column) }

  var points: List<Int> = [outline.left, outline.right]
  for support in outline.supports { points.push(support.column) }
  for load in loads {
    points.push(load.area.left)
    if load.is_spread() { points.push(load.area.right) }
  }

  points
}

spec fn is_point(outline: Frame, loads: [DrawnLoad], column: Int) -> Bool {
  column == outline.left
    or column == outline.right
    or (any support in outline.supports { support.column == column })
    or any load in loads {
      load.area.left == column or (load.is_spread() and load.area.right == column)
    }
}

// All that a tick marks is put in one place, which would take a load's shear or moment away.
fn check_ticks_are_unshared(outline: Frame, loads: [DrawnLoad], written: [Dimension]) {
  claim if succeeds {
    every dimension in written {
      is_unshared(dimension.left, outline, loads, written)
        and is_unshared(dimension.right, outline, loads, written)
    }
  }

  ticks = Set.of(dimensions.ends_of(written))
  for dimension in written {
    for tick in [dimension.left, dimension.right] {
      if sharers_of(tick, ticks, outline, loads) is some(both) {
        fail mistake(
          Cell { row: dimension.row, column: tick },
          "this {dimension.mark_at(tick)} marks {both}: give each its own tick, or draw them in "
            + "one column if they're in one place",
        )
      }
    }
  }
}

// Names a point load and something apart from it, if the tick marks both.
fn sharers_of(tick: Int, ticks: Set<Int>, outline: Frame, loads: [DrawnLoad]) -> Text? {
  first = if ticks.has(tick - 1) { tick } else { tick - 1 }
  last = if ticks.has(tick + 1) { tick } else { tick + 1 }
  load = try loads.first_where(each => not each.is_spread() and first <= each.area.left <= last)
  column = load.area.left
  if loads.first_where(each => {
    not each.is_spread() and first <= each.area.left <= last and each.area.left != column
  }) is some(other) {
    return "the loads in columns {column + 1} and {other.area.left + 1}"
  }

  support = try outline.supports.first_where(each => {
    first <= each.column <= last and not (each.area.left <= column <= each.area.right)
  })

  "the load in column {column + 1} and the support in column {support.column + 1}"
}

fn check_all_is_read(drawing: Page, beam_row: Int) {
  if drawing.labels.first() is some(label) {
    fail mistake(
      label.at,
      "\"{label.text}\" is out of place: loads go above the beam, and dimensions below it",
    )
  }

  // Under the beam, a | is a tick or an extension line.
  unread = drawing.cells_where((at, stroke) => not (stroke == :upright and at.row > beam_row))
  if unread.first() is some(at) {
    fail mistake(
      at,
      "this mark isn't part of an arrow above the beam, or of a support or a dimension below it",
    )
  }
}

// A column of the sketch, and a true position.
pub spec data Anchor { column: Int, at: Ratio }

// An end, a support or a load is drawn in that column, and the beam has it at that position.
pub spec fn Sketch.has(self, subject: Beam, anchor: Anchor) -> Bool {
  opaque

  anchor == Anchor { column: @outline.left, at: ratio.whole(0) }
    or anchor == Anchor { column: @outline.right, at: subject.length.value() }
    or (any i in 0..min(@outline.supports.size, subject.supports.size) {
      anchor == Anchor { column: @outline.supports[i].column, at: subject.supports[i].at.value() }
    })
    or any i in 0..min(@loads.size, subject.loads.size) {
      is_end_of(@loads[i], subject.loads[i], anchor)
    }
}

spec fn is_end_of(drawn: DrawnLoad, load: Load, anchor: Anchor) -> Bool {
  match load {
    :point(at, _) => anchor == Anchor { column: drawn.area.left, at: at.value() }
    :spread(from, to, _) => anchor == Anchor { column: drawn.area.left, at: from.value() }
      or anchor == Anchor { column: drawn.area.right, at: to.value() }
  }
}

spec fn Sketch.marks(self, subject: Beam, tick: Int, anchor: Anchor) -> Bool {
  @has(subject, anchor) and layout.marks(tick, anchor.column, @written)
}

pub spec fn Sketch.keeps(self, subject: Beam, dimension: Dimension) -> Bool {
  opaque

  (any left: Anchor { @marks(subject, dimension.left, left) })
    and (any right: Anchor { @marks(subject, dimension.right, right) })
    and every left: Anchor {
      every right: Anchor {
        if @marks(subject, dimension.left, left) and @marks(subject, dimension.right, right) {
          ratio.sum(left.at, dimension.length.value()) == right.at
        }
      }
    }
}

// Returns the beam in newtons and meters, with its supports and loads in the sketch's order.
pub fn Sketch.beam(self) -> Beam {
  // Each dimension runs between two of the beam's ends, supports or loads, and whichever of those
  // it marks are its length apart in the beam that's solved.
  claim every dimension in @written { @keeps(result, dimension) } by {
    @placing_keeps(result, dimension)
  }

  claim @is_placed_as(result)

  Beam {
    length: @scale.position(@outline.right).at,
    supports: @outline.supports.map(support => @placed_support(support)),
    loads: @loads.map(load => @placed(load)),
  }
}

fn Sketch.placed_support(self, drawn: DrawnSupport) -> Support {
  claim result.kind == drawn.kind, result.at.value() == @scale.at(drawn.column)

  Support { kind: drawn.kind, at: @scale.position(drawn.column).at }
}

fn Sketch.placed(self, load: DrawnLoad) -> Load {
  claim @places(load, result)

  from = @scale.position(load.area.left).at
  if load.is_spread() {
    :spread(from, @scale.position(load.area.right).at, load.value())
  } else {
    :point(from, load.value())
  }
}

spec fn Sketch.places(self, drawn: DrawnLoad, load: Load) -> Bool {
  match load {
    :point(at, _) => not drawn.is_spread() and at.value() == @scale.at(drawn.area.left)
    :spread(from, to, _) => drawn.is_spread()
      and from.value() == @scale.at(drawn.area.left)
      and to.value() == @scale.at(drawn.area.right)
  }
}

// The beam has each support and load that was read, where the layout puts it, and no others.
spec fn Sketch.is_placed_as(self, subject: Beam) -> Bool {
  subject.length.value() == @scale.at(@outline.right)
    and subject.supports.size == @outline.supports.size
    and subject.loads.size == @loads.size
    and (every i, drawn in @outline.supports {
      subject.supports[i].kind == drawn.kind
        and subject.supports[i].at.value() == @scale.at(drawn.column)
    })
    and every i, drawn in @loads { @places(drawn, subject.loads[i]) }
}
