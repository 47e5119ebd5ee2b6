// Why a beam that's placed by a layout keeps the dimensions that the layout does.
part of sketch

spec fn Sketch.places(self, drawn: DrawnLoad, load: Load) -> Bool {
  match load {
    :point(at, _) => not drawn.is_spread() and at.value() == @scale.at(drawn.area.left)
    :spread(from, to, _) => drawn.is_spread()
      and from.value() == @scale.at(drawn.area.left)
      and to.value() == @scale.at(drawn.area.right)
  }
}

// The beam has each support and load that was read, where the layout puts it, and no others.
spec fn Sketch.is_placed_as(self, subject: Beam) -> Bool {
  subject.length.value() == @scale.at(@outline.right)
    and subject.supports.size == @outline.supports.size
    and subject.loads.size == @loads.size
    and (every i, drawn in @outline.supports {
      subject.supports[i].kind == drawn.kind
        and subject.supports[i].at.value() == @scale.at(drawn.column)
    })
    and every i, drawn in @loads { @places(drawn, subject.loads[i]) }
}

proof fn Sketch.placing_keeps(self, subject: Beam, dimension: Dimension) {
  require @is_placed_as(subject), @written.has(dimension)
  claim @keeps(subject, dimension)

  prove every anchor: Anchor {
    if @has(subject, anchor) {
      @points.has(anchor.column) and anchor.at == @scale.at(anchor.column)
    }
  }

  prove every column in @points { @has(subject, Anchor { column, at: @scale.at(column) }) }
}
