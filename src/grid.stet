// Snaps estimated positions to a round step.
import ./dimensions { Dimension }
import ./fraction { Fraction, zero }
import ./page { Cell, Mistake }
import ./ticks { Tick, Ticks }

// `length` is in meters, and `written` is how the user gave it.
pub type Step { length: Fraction, written: Text }

pub Step is Shown {
  fn text(self) -> Text { @written }
}

pub Step is FromText {
  misfit = "must be a length above zero, such as 0.5m or 6in"

  fn read(text: Str) -> Step? {
    quantity = try page.parse_quantity(text)
    if quantity.unit is not :length(_) or not zero.is_below(quantity.value()) { return none }
    Step { length: quantity.value(), written: text }
  }
}

// Returns the nearest position that's a whole number of steps from `datum`. Halfway goes right.
fn Step.nearest(self, at: Fraction, datum: Fraction) -> Fraction {
  count = at.minus(datum).over(@length).nearest_whole()
  datum.plus(count.times(@length))
}

// Returns the ticks, with each that's outside the main group moved to its nearest step.
pub fn Step.snap(self, estimated: Ticks, written: [Dimension]) -> List<Tick> {
  moved = @move_estimates(estimated)
  @check_order(estimated.all, moved)
  @check_lengths(moved, written)
  moved
}

fn Step.move_estimates(self, estimated: Ticks) -> List<Tick> {
  datum = estimated.all.first_where(tick => tick.group == estimated.main_group)
    else panic("the main group has ticks")
  estimated.all.map(tick => {
    if tick.group == datum.group { tick } else { Tick { ..tick, at: @nearest(tick.at, datum.at) } }
  })
}

fn Step.check_order(self, before: [Tick], after: [Tick]) {
  for index in 1..after.size {
    (left, right) = (after[index - 1], after[index])
    is_swapped = right.at.is_below(left.at)
    if is_swapped or (left.at == right.at and before[index - 1].at != before[index].at) {
      fail @refusal(
        none,
        "the points at columns {left.column + 1} and {right.column + 1} would "
          + if is_swapped { "change order" } else { "meet" },
      )
    }
  }
}

// Both ends of a dimension that isn't tied to the others are estimated, and they move separately.
fn Step.check_lengths(self, moved: [Tick], written: [Dimension]) {
  for dimension in written {
    left = moved[ticks.count_left_of(moved, dimension.left)]
    right = moved[ticks.count_left_of(moved, dimension.right)]
    if left.at.plus(dimension.length) != right.at {
      fail @refusal(
        dimension.label.at,
        "\"{dimension.label.text}\" isn't a whole number of steps, so moving its ends would change "
          + "it: tie it to the other dimensions",
      )
    }
  }
}

fn Step.refusal(self, at: Cell?, reason: Str) -> Mistake {
  Mistake { at, message: "can't snap to steps of {@written}: {reason}" }
}
