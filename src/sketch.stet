// Reads a whole sketch, and makes sure that no part of it goes unread.
import ./arrows { DrawnLoad }
import ./beam { Beam, Load, Support }
import ./dimensions
import ./frame { Frame }
import ./heads
import ./layout { Layout }
import ./page { Cell, Page, mistake }
import ./units { LengthUnit }

// `length_unit` is that of the first dimension.
pub data Sketch { outline: Frame, loads: List<DrawnLoad>, scale: Layout, length_unit: LengthUnit }

pub fn parse(text: Str) -> Sketch {
  var drawing = page.parse(text)
  var outline = frame.read_beam(edit drawing)
  spaced = heads.find_spaced(drawing, outline.row)
  written = dimensions.read_dimensions(edit drawing, outline.row)
  outline.read_supports(edit drawing)
  loads = arrows.read_loads(edit drawing, outline)
  check_all_is_read(drawing, outline.row)

  points = points_of(outline, loads)
  heads.check_are_clear(spaced, Set.of(points), outline.supports)
  scale = Layout(points, written)

  for load in loads {
    if load.is_spread()
        and scale.position(load.area.left).at == scale.position(load.area.right).at {
      fail mistake(
        Cell { row: load.area.top, column: load.area.left },
        "the dimensions leave this row of arrows no length",
      )
    }
  }

  Sketch { outline, loads, scale, length_unit: written[0].unit }
}

// Returns the columns of the beam's ends, its supports and its loads' ends.
pub fn points_of(outline: Frame, loads: [DrawnLoad]) -> List<Int> {
  var points = outline.supports.map(support => support.column)
  points.extend([outline.left, outline.right])
  for load in loads { points.extend([load.area.left, load.area.right]) }
  points
}

fn check_all_is_read(drawing: Page, beam_row: Int) {
  if drawing.labels.first() is some(label) {
    fail mistake(
      label.at,
      "\"{label.text}\" is out of place: loads go above the beam, and dimensions below it",
    )
  }

  // Under the beam, a | is a tick or an extension line.
  unread = drawing.cells_where((at, stroke) => not (stroke == :upright and at.row > beam_row))
  if unread.first() is some(at) {
    fail mistake(
      at,
      "this mark isn't part of an arrow above the beam, or of a support or a dimension below it",
    )
  }
}

// Returns the beam in newtons and meters, with its supports and loads in the sketch's order.
pub fn Sketch.beam(self) -> Beam {
  Beam {
    length: @scale.position(@outline.right).at,
    supports: @outline.supports.map(each => Support {
      kind: each.kind,
      at: @scale.position(each.column).at,
    }),
    loads: @loads.map(load => @placed(load)),
  }
}

fn Sketch.placed(self, load: DrawnLoad) -> Load {
  from = @scale.position(load.area.left).at
  if load.is_spread() {
    :spread(from, @scale.position(load.area.right).at, load.value())
  } else {
    :point(from, load.value())
  }
}
