// The peaks of a diagram, and the places where they're reached.
part of diagram

// A single point has `from == to`.
pub data Stretch { from: Fraction, to: Fraction }

pub spec fn Stretch.spans(self, at: Ratio) -> Bool {
  ratio.is_within(at, @from.value(), @to.value())
}

pub spec fn cover(places: [Stretch], at: Ratio) -> Bool {
  any place in places { place.spans(at) }
}

// `places` lists everywhere that the value is reached, from left to right.
pub data Peak { value: Fraction, places: List<Stretch> }

// Nowhere on the beam is the shear or the bending moment beyond its peaks. Each peak is reached, at
// all of the places that it lists and nowhere else.
pub proof fn peaks_are_true(subject: Beam, reactions: [Reaction], point: Point) {
  claim if Diagram(subject, reactions) returns curves {
    if curves.peaks(point.effect) returns peaks {
      agree_at(peaks, point, sections.has(subject, reactions, point))
    }
  }
}

pub spec fn agree_at(peaks: [Peak], point: Point, is_reached: Bool) -> Bool {
  (not is_reached
      or point.value == ratio.whole(0)
      or any peak in peaks { peak.bounds(point.value) })
    and every peak in peaks {
      peak.places.size > 0
        and (every place in peak.places { place.spans(place.from.value()) })
        and (peak.value.value() != point.value or cover(peak.places, point.at) == is_reached)
    }
}

pub spec fn Segment.stays_within(self, effect: Effect, lowest: Ratio, highest: Ratio) -> Bool {
  every at: Ratio {
    if @spans(at) {
      ratio.is_within(@curve_at(at).value(effect), lowest, highest)
    }
  }
}

spec fn Segment.has_at_an_end(self, effect: Effect, value: Ratio) -> Bool {
  @curve_at(@from.value()).value(effect) == value or @curve_at(@to.value()).value(effect) == value
}

// Returns the lowest and highest values, or zero for a side that the effect never goes to.
pub fn Diagram.range(self, effect: Effect) -> (Fraction, Fraction) {
  claim ratio.is_within(ratio.whole(0), result.0.value(), result.1.value())
  claim every segment in @segments {
    segment.stays_within(effect, result.0.value(), result.1.value())
  } by {
    segment.is_within_ends(effect, result.0.value(), result.1.value())
  }

  claim @is_zero_or_reached(effect, result.0.value()), @is_zero_or_reached(effect, result.1.value())

  var lowest = zero, highest = zero
  for index, segment in @segments {
    invariant every done in @segments[..index] {
      done.ends_within(effect, lowest.value(), highest.value())
    }

    invariant @is_zero_or_reached(effect, lowest.value()),
      @is_zero_or_reached(effect, highest.value())

    widen(edit lowest, edit highest, segment.value(effect, segment.from))
    widen(edit lowest, edit highest, segment.value(effect, segment.to))
  }

  (lowest, highest)
}

pub spec fn Diagram.is_zero_or_reached(self, effect: Effect, value: Ratio) -> Bool {
  value == ratio.whole(0) or any segment in @segments { segment.has_at_an_end(effect, value) }
}

fn widen(edit lowest: Fraction, edit highest: Fraction, value: Fraction) {
  claim lowest == old lowest or lowest == value, highest == old highest or highest == value
  claim ratio.is_within(value.value(), lowest.value(), highest.value())
  claim every other: Ratio {
    if ratio.is_within(other, (old lowest).value(), (old highest).value()) {
      ratio.is_within(other, lowest.value(), highest.value())
    }
  } by {
    ratio.orders(other, value.value(), (old lowest).value())
    ratio.orders(other, value.value(), (old highest).value())
  }

  if value.is_below(lowest) { lowest = value }
  if highest.is_below(value) { highest = value }
}

// The value is on the peak's side of zero, and no further out.
pub spec fn Peak.bounds(self, value: Ratio) -> Bool {
  ratio.is_within(value, ratio.whole(0), @value.value())
    or ratio.is_within(value, @value.value(), ratio.whole(0))
}

// The places are all those where the effect has this value, and no others.
pub spec fn are_places_of(
  places: [Stretch],
  segments: [Segment],
  effect: Effect,
  value: Ratio,
) -> Bool {
  (every place in places { place.spans(place.from.value()) }) and every at: Ratio {
    cover(places, at) == any segment in segments { segment.has(Point { effect, at, value }) }
  }
}

// Returns the positive peak and then the negative one, leaving out any that doesn't exist.
pub fn Diagram.peaks(self, effect: Effect) -> List<Peak> {
  claim every point: Point {
    if point.effect == effect and @has(point) and point.value != ratio.whole(0) {
      any peak in result { peak.bounds(point.value) }
    }
  }

  claim every peak in result {
    peak.places.size > 0 and are_places_of(peak.places, @segments, effect, peak.value.value())
  }

  (lowest, highest) = @range(effect)
  prove every point: Point {
    if point.effect == effect and @has(point) {
      ratio.is_within(point.value, lowest.value(), highest.value())
    }
  }

  prove every segment in @segments { segment.ends_within(effect, lowest.value(), highest.value()) }
  var peaks = List<Peak>()
  if not highest.is_zero() {
    peaks.push(Peak { value: highest, places: @places_of(effect, highest) })
  }

  if not lowest.is_zero() {
    peaks.push(Peak { value: lowest, places: @places_of(effect, lowest) })
  }

  peaks
}

fn Diagram.places_of(self, effect: Effect, peak: Fraction) -> List<Stretch> {
  proved require every segment in @segments { segment.keeps_to_one_side(effect, peak.value()) }
  claim are_places_of(result, @segments, effect, peak.value())
  claim if any segment in @segments { segment.has_at_an_end(effect, peak.value()) } {
    result.size > 0
  }

  var places = List<Stretch>()
  for segment in @segments {
    if segment.place_of(effect, peak) is some(place) { add_place(edit places, place) }
  }

  places
}

fn Segment.place_of(self, effect: Effect, peak: Fraction) -> Stretch? {
  proved require @is_one_way(), @keeps_to_one_side(effect, peak.value())
  claim (result is not none) == @has_at_an_end(effect, peak.value())
  claim if result is some(place) { place.spans(place.from.value()) }
  claim every at: Ratio {
    @has(Point { effect, at, value: peak.value() }) == (result is some(place) and place.spans(at))
  } by {
    if @spans(at) { @is_ruled_by_ends(effect, at, peak.value()) }
    ratio.order_is_total(at, @to.value())
  }

  (first, last) = (@value(effect, @from), @value(effect, @to))
  proof fraction.equality_is_by_value(first, peak)
  proof fraction.equality_is_by_value(last, peak)
  if first != peak and last != peak { return none }
  Stretch {
    from: if first == peak { @from } else { @to },
    to: if last == peak { @to } else { @from },
  }
}

fn add_place(edit places: List<Stretch>, place: Stretch) {
  proved require place.spans(place.from.value()),
    every each in places { each.spans(each.from.value()) }
  claim places.size > 0, every each in places { each.spans(each.from.value()) }
  claim every at: Ratio {
    cover(places, at) == (cover(old places, at) or place.spans(at))
  }

  if edit places.last() is some(previous) and previous.to == place.from {
    proof stretches_join(previous, place)
    previous.to = place.to
  } else {
    places.push(place)
  }
}
