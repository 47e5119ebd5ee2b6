// Why a beam that's placed by a layout keeps the dimensions that the layout does.
part of sketch

proof fn Sketch.placing_keeps(self, subject: Beam, dimension: Dimension) {
  require @is_placed_as(subject), @written.has(dimension)
  claim @keeps(subject, dimension)

  prove every anchor: Anchor {
    if @has(subject, anchor) {
      @points.has(anchor.column) and anchor.at == @scale.at(anchor.column)
    }
  }

  prove every column in @points { @has(subject, Anchor { column, at: @scale.at(column) }) }
}
