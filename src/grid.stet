// Snaps estimated positions to a round step.
import ./dimensions { Dimension }
import ./fraction { Fraction, zero }
import ./page { Cell, Mistake }
import ./ratio { Ratio }
import ./ticks { Tick, Ticks }

// `length` is in meters, and `written` is how the user gave it.
pub type Step { length: Fraction, written: Text }
  claim @length.value().top > 0

pub Step is Shown {
  fn text(self) -> Text { @written }
}

pub Step is FromText {
  misfit = "must be a length above zero, such as 0.5m or 6in"

  fn read(text: Str) -> Step? {
    quantity = try page.parse_quantity(text)
    if quantity.unit is not :length(_) or not zero.is_below(quantity.value()) { return none }
    Step { length: quantity.value(), written: text }
  }
}

spec fn Step.past(self, datum: Ratio, steps: Ratio) -> Ratio {
  ratio.sum(datum, ratio.product(steps, @length.value()))
}

// `to` is a whole number of steps from the datum, and at most half a step from `at`. Halfway goes
// right.
spec fn Step.rounds(self, at: Ratio, datum: Ratio, to: Ratio) -> Bool {
  any count: Ratio {
    count.bottom == 1
      and to == @past(datum, count)
      and ratio.at_most(@past(datum, ratio.of(2 * count.top - 1, 2)), at)
      and ratio.less(at, @past(datum, ratio.of(2 * count.top + 1, 2)))
  }
}

fn Step.nearest(self, at: Fraction, datum: Fraction) -> Fraction {
  claim @rounds(at.value(), datum.value(), result.value())

  steps = at.minus(datum).over(@length)
  count = steps.nearest_whole()
  proof {
    spec n = count.value().top
    ratio.sum_undoes_difference(at.value(), datum.value())
    ratio.scales_order(datum.value(), @length.value(), steps.value(), ratio.of(2 * n - 1, 2))
    ratio.scales_order(datum.value(), @length.value(), steps.value(), ratio.of(2 * n + 1, 2))
  }

  datum.plus(count.times(@length))
}

spec fn is_first_fixed(estimated: Ticks, index: Int) -> Bool {
  0 <= index < estimated.all.size
    and estimated.all[index].group == estimated.main_group
    and every i in 0..index { estimated.all[i].group != estimated.main_group }
}

// The main group stays put, and each other tick is rounded, counting from the main group's first.
spec fn Step.moves(self, estimated: Ticks, moved: [Tick]) -> Bool {
  moved.size == estimated.all.size and any first in 0..moved.size {
    is_first_fixed(estimated, first) and every i, tick in estimated.all {
      moved[i].column == tick.column
        and moved[i].group == tick.group
        and if tick.group == estimated.main_group {
          moved[i].at == tick.at
        } else {
          @rounds(tick.at.value(), estimated.all[first].at.value(), moved[i].at.value())
        }
    }
  }
}

// No two are in the opposite order to the drawing, and those that were apart still are.
spec fn stay_apart(before: [Tick], after: [Tick]) -> Bool {
  before.size == after.size and every j in 0..after.size {
    every i in 0..j {
      ratio.less(after[i].at.value(), after[j].at.value())
        or (after[i].at.value() == after[j].at.value()
          and before[i].at.value() == before[j].at.value())
    }
  }
}

// Returns the ticks, with each that's outside the main group moved to its nearest step.
pub fn Step.snap(self, estimated: Ticks, written: [Dimension]) -> List<Tick> {
  proved require ticks.are_ends_of(estimated.all, written), ticks.keep(estimated.all, written)
  claim if succeeds {
    @moves(estimated, result) and stay_apart(estimated.all, result)
  }

  claim if succeeds {
    ticks.are_ends_of(result, written) and ticks.keep(result, written)
  }

  moved = @move_estimates(estimated)
  @check_order(estimated.all, moved)
  @check_lengths(moved, written)
  moved
}

fn Step.move_estimates(self, estimated: Ticks) -> List<Tick> {
  claim @moves(estimated, result)

  datum = estimated.all.first_where(tick => tick.group == estimated.main_group)
    else panic("the main group has ticks")
  estimated.all.map(tick => {
    if tick.group == datum.group { tick } else { Tick { ..tick, at: @nearest(tick.at, datum.at) } }
  })
}

fn Step.check_order(self, before: [Tick], after: [Tick]) {
  proved require before.size == after.size
  claim succeeds == stay_apart(before, after)

  for index in 1..after.size {
    invariant after.is_empty() or stay_apart(before[..index], after[..index])

    (left, right) = (after[index - 1], after[index])
    proof {
      fraction.equality_is_by_value(left.at, right.at)
      fraction.equality_is_by_value(before[index - 1].at, before[index].at)
      ratio.order_is_total(left.at.value(), right.at.value())
    }

    prove every low: Ratio { ratio.chains(left.at.value(), right.at.value(), low) } by {
      ratio.orders(low, left.at.value(), right.at.value())
    }

    is_swapped = right.at.is_below(left.at)
    if is_swapped or (left.at == right.at and before[index - 1].at != before[index].at) {
      fail @refusal(
        none,
        "the points at columns {left.column + 1} and {right.column + 1} would "
          + if is_swapped { "change order" } else { "meet" },
      )
    }
  }
}

// Both ends of a dimension that isn't tied to the others are estimated, and they move separately.
fn Step.check_lengths(self, moved: [Tick], written: [Dimension]) {
  proved require ticks.are_ends_of(moved, written)
  claim if succeeds {
    every dimension in written {
      every left in moved {
        every right in moved {
          if left.column == dimension.left and right.column == dimension.right {
            ratio.sum(left.at.value(), dimension.length.value()) == right.at.value()
          }
        }
      }
    }
  }

  for dimension in written {
    left = moved[ticks.count_left_of(moved, dimension.left)]
    right = moved[ticks.count_left_of(moved, dimension.right)]
    if left.at.plus(dimension.length) != right.at {
      fail @refusal(
        dimension.label.at,
        "\"{dimension.label.text}\" isn't a whole number of steps, so moving its ends would change "
          + "it: tie it to the other dimensions",
      )
    }
  }
}

fn Step.refusal(self, at: Cell?, reason: Str) -> Mistake {
  Mistake { at, message: "can't snap to steps of {@written}: {reason}" }
}
