// Why moving a whole group of ticks keeps every dimension.
part of ticks

spec fn is_moved(
  before: [Tick],
  after: [Tick],
  group: Int,
  shift: Fraction,
  new_group: Int,
) -> Bool {
  after.size == before.size and every i in 0..before.size {
    after[i].column == before[i].column
      and if before[i].group == group {
        after[i].group == new_group
          and after[i].at.value() == ratio.sum(before[i].at.value(), shift.value())
      } else {
        after[i] == before[i]
      }
  }
}

proof fn moves_as_one(
  before: [Tick],
  after: [Tick],
  group: Int,
  shift: Fraction,
  new_group: Int,
  written: [Dimension],
) {
  require is_moved(before, after, group, shift, new_group)
  claim if are_ends_of(before, written) { are_ends_of(after, written) }
  claim if keep(before, written) { keep(after, written) }

  ratio.shift_keeps_lengths(shift.value())
}
