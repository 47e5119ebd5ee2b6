// Why one sweep over the sorted jumps gives what the method of sections does.
part of diagram

spec fn Jump.start(self) -> Curve {
  Curve { intensity: @intensity.value(), shear: @shear.value(), moment: @moment.value() }
}

// What the jump adds at a cut.
spec fn Jump.share(self, cut: Cut) -> Curve {
  if cut.is_past(@at.value()) {
    @start().moved(ratio.difference(cut.at, @at.value()))
  } else {
    curve.flat()
  }
}

spec fn shares(jumps: [Jump], cut: Cut) -> Curve {
  last = jumps.last() else return curve.flat()
  shares(jumps[..jumps.size - 1], cut).plus(last.share(cut))
}

spec fn stand_for(jumps: [Jump], loads: [Load], reactions: [Reaction]) -> Bool {
  opaque

  every cut: Cut {
    shares(jumps, cut).shear == sections.total(loads, reactions, :shear, cut)
      and shares(jumps, cut).moment == sections.total(loads, reactions, :moment, cut)
  }
}

proof fn adds_reaction(jumps: [Jump], jump: Jump, reactions: [Reaction], count: Int) {
  require 0 <= count < reactions.size, stand_for(jumps, [], reactions[..count])
  require jump.at == reactions[count].at, jump.intensity.value() == ratio.whole(0)
  require jump.shear == reactions[count].force
  require jump.moment.value() == ratio.negative(reactions[count].couple.value())
  claim stand_for(jumps + [jump], [], reactions[..count + 1])

  prove every cut: Cut {
    jump.share(cut).shear == sections.of_reaction(reactions[count], :shear, cut)
      and jump.share(cut).moment == sections.of_reaction(reactions[count], :moment, cut)
  } by {
    spec arm = ratio.difference(cut.at, jump.at.value())
    curve.when_unloaded(jump.start(), arm)
    ratio.commutes(jump.moment.value(), ratio.product(jump.shear.value(), arm))
  }
}

spec fn are_jumps_of(jumps: [Jump], load: Load) -> Bool {
  match load {
    :point(at, force) => jumps is [only]
      and only.at == at
      and only.start() == Curve { ..curve.flat(), shear: ratio.negative(force.value()) }
    :spread(from, to, intensity) => jumps is [first, last]
      and first.at == from
      and last.at == to
      and first.start() == Curve { ..curve.flat(), intensity: intensity.value() }
      and last.start() == Curve { ..curve.flat(), intensity: ratio.negative(intensity.value()) }
      and ratio.at_most(from.value(), to.value())
  }
}

proof fn shares_of_load(jumps: [Jump], load: Load, cut: Cut) {
  require are_jumps_of(jumps, load)
  claim shares(jumps, cut).shear == sections.of_load(load, :shear, cut)
  claim shares(jumps, cut).moment == sections.of_load(load, :moment, cut)

  if load is :spread(from, to, intensity) {
    prove shares(jumps, cut) == jumps[0].share(cut).plus(jumps[1].share(cut))
    cut.passes_in_order(from.value(), to.value())
    curve.under_a_load(intensity.value(), from.value(), cut.at)
    curve.past_a_load(intensity.value(), from.value(), to.value(), cut.at)
  } else {
    curve.when_unloaded(jumps[0].start(), ratio.difference(cut.at, jumps[0].at.value()))
  }
}

proof fn shares_join(a: [Jump], b: [Jump], cut: Cut) {
  decreases b.size
  claim shares(a + b, cut) == shares(a, cut).plus(shares(b, cut))

  if b.last() is some(last) {
    shares_join(a, b[..b.size - 1], cut)
    curve.adds_in_any_order(shares(a, cut), shares(b[..b.size - 1], cut), last.share(cut))
  }
}

proof fn adds_load(jumps: [Jump], more: [Jump], loads: [Load], count: Int, reactions: [Reaction]) {
  require 0 <= count < loads.size, stand_for(jumps, loads[..count], reactions)
  require are_jumps_of(more, loads[count])
  claim stand_for(jumps + more, loads[..count + 1], reactions)

  prove every cut: Cut {
    shares(jumps + more, cut).shear == sections.total(loads[..count + 1], reactions, :shear, cut)
      and shares(jumps + more, cut).moment
        == sections.total(loads[..count + 1], reactions, :moment, cut)
  } by {
    shares_of_load(more, loads[count], cut)
    shares_join(jumps, more, cut)
  }
}

proof fn takes_one_out(jumps: [Jump], index: Int, cut: Cut) {
  require 0 <= index < jumps.size
  claim shares(jumps, cut) == shares(jumps.without(index), cut).plus(jumps[index].share(cut))

  spec (before, after) = (jumps[..index], jumps[index + 1..])
  shares_join(jumps[..index + 1], after, cut)
  curve.adds_in_any_order(shares(before, cut), jumps[index].share(cut), shares(after, cut))
}

proof fn order_is_ignored(a: [Jump], b: [Jump], cut: Cut) {
  require is_permutation(a, b)
  decreases a.size
  claim shares(a, cut) == shares(b, cut)

  if a.last() is some(last) and b.find(last) is some(index) {
    takes_one_out(b, index, cut)
    order_is_ignored(a[..a.size - 1], b.without(index), cut)
  }
}

proof fn sorted_and_ended(
  unsorted: [Jump],
  jumps: [Jump],
  end: Jump,
  loads: [Load],
  reactions: [Reaction],
) {
  require stand_for(unsorted, loads, reactions), is_permutation(jumps, unsorted)
  require end.start() == curve.flat()
  claim stand_for(jumps + [end], loads, reactions)

  prove every cut: Cut { shares(jumps + [end], cut) == shares(unsorted, cut) } by {
    order_is_ignored(jumps, unsorted, cut)
    curve.stays_flat(ratio.difference(cut.at, end.at.value()))
  }
}

// From its left end on, the segment's curve is the sum of these jumps' shares.
spec fn Segment.carries(self, jumps: [Jump]) -> Bool {
  opaque

  every cut: Cut {
    if cut.is_past(@from.value()) { @curve_at(cut.at) == shares(jumps, cut) }
  }
}

proof fn carries_none(first: Segment) {
  require first.start() == curve.flat()
  claim first.carries([])

  prove every at: Ratio { first.curve_at(at) == curve.flat() } by {
    curve.stays_flat(ratio.difference(at, first.from.value()))
  }
}

proof fn carries_one_more(before: Segment, after: Segment, jumps: [Jump], count: Int) {
  require 0 <= count < jumps.size, before.carries(jumps[..count])
  require after.from.value() == before.from.value() == jumps[count].at.value()
  require after.start() == before.start().plus(jumps[count].start())
  claim after.carries(jumps[..count + 1])

  prove every cut: Cut {
    if cut.is_past(after.from.value()) { after.curve_at(cut.at) == shares(jumps[..count + 1], cut) }
  } by {
    curve.superposes(
      before.start(),
      jumps[count].start(),
      ratio.difference(cut.at, after.from.value()),
    )
  }
}

proof fn later_jumps_add_nothing(jumps: [Jump], count: Int, cut: Cut) {
  require 0 <= count < jumps.size, is_in_order(jumps), not cut.is_past(jumps[count].at.value())
  decreases jumps.size
  claim shares(jumps, cut) == shares(jumps[..count], cut)

  cut.passes_in_order(jumps[count].at.value(), jumps[jumps.size - 1].at.value())
  if count < jumps.size - 1 { later_jumps_add_nothing(jumps[..jumps.size - 1], count, cut) }
}

spec fn is_in_order(jumps: [Jump]) -> Bool {
  every j in 0..jumps.size {
    every i in 0..j { ratio.at_most(jumps[i].at.value(), jumps[j].at.value()) }
  }
}

// A segment is right if it stops by the first jump that it doesn't carry.
proof fn stops_in_time(
  segment: Segment,
  jumps: [Jump],
  count: Int,
  loads: [Load],
  reactions: [Reaction],
) {
  require 0 <= count < jumps.size, is_in_order(jumps), stand_for(jumps, loads, reactions)
  require segment.carries(jumps[..count]),
    ratio.at_most(segment.to.value(), jumps[count].at.value())
  claim segment.shows(loads, reactions)

  prove every cut: Cut {
    if segment.holds(cut) { segment.curve_at(cut.at) == shares(jumps, cut) }
  } by {
    cut.passes_in_order(segment.to.value(), jumps[count].at.value())
    later_jumps_add_nothing(jumps, count, cut)
  }
}
