// The round step that estimated positions are snapped to.
import ./fraction { Fraction, zero }
import ./page

// `length` is in meters, and `written` is how the user gave it.
pub type Step { length: Fraction, written: Text }

pub Step is Shown {
  fn text(self) -> Text { @written }
}

pub Step is FromText {
  misfit = "must be a length above zero, such as 0.5m or 6in"

  fn read(text: Str) -> Step? {
    quantity = try page.parse_quantity(text)
    if quantity.unit is not :length(_) or not zero.is_below(quantity.value()) { return none }
    Step { length: quantity.value(), written: text }
  }
}

// Returns the nearest position that's a whole number of steps from `datum`. Halfway goes right.
fn Step.nearest(self, at: Fraction, datum: Fraction) -> Fraction {
  count = at.minus(datum).over(@length).nearest_whole()
  datum.plus(count.times(@length))
}
