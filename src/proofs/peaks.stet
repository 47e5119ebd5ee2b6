// Why a peak can be found from the ends of the segments alone.
part of diagram

proof fn Segment.is_ruled_by_ends(self, effect: Effect, at: Ratio, bound: Ratio) {
  require @is_one_way(), @spans(at)

  spec first = @curve_at(@from.value()).value(effect)
  spec value = @curve_at(at).value(effect)
  spec last = @curve_at(@to.value()).value(effect)
  spec is_inside = at != @from.value() and at != @to.value()
  claim if ratio.at_most(first, bound) and ratio.at_most(last, bound) {
    ratio.at_most(value, bound) and (not is_inside or (value == bound) == (first == bound == last))
  }

  claim if ratio.at_most(bound, first) and ratio.at_most(bound, last) {
    ratio.at_most(bound, value) and (not is_inside or (value == bound) == (first == bound == last))
  }

  ratio.order_is_total(at, @from.value())
  ratio.order_is_total(at, @to.value())
  if is_inside {
    ratio.identities(@from.value())
    curve.stays_put(@start())
    curve.never_turns(@start(), @from.value(), at, @to.value())
    ratio.orders(first, value, bound)
    ratio.orders(value, last, bound)
  }
}

proof fn Segment.is_within_ends(self, effect: Effect, lowest: Ratio, highest: Ratio) {
  require @is_one_way(), @ends_within(effect, lowest, highest)
  claim every at: Ratio {
    if @spans(at) {
      ratio.is_within(@curve_at(at).value(effect), lowest, highest)
    }
  } by {
    @is_ruled_by_ends(effect, at, lowest)
    @is_ruled_by_ends(effect, at, highest)
  }
}

spec fn Segment.ends_within(self, effect: Effect, lowest: Ratio, highest: Ratio) -> Bool {
  ratio.is_within(@curve_at(@from.value()).value(effect), lowest, highest)
    and ratio.is_within(@curve_at(@to.value()).value(effect), lowest, highest)
}

proof fn each_cut_has_a_segment(segments: [Segment], end: Ratio, cut: Cut) {
  require run_to(segments, end)
  decreases segments.size
  claim ratio.at_most(ratio.whole(0), end)
  claim cut.is_between(ratio.whole(0), end) == any segment in segments { segment.holds(cut) }

  if segments.last() is some(last) {
    each_cut_has_a_segment(segments[..segments.size - 1], last.from.value(), cut)
    ratio.order_is_total(last.from.value(), end)
    cut.passes_in_order(ratio.whole(0), last.from.value())
  }
}

proof fn has_the_beams_values(
  segments: [Segment],
  subject: Beam,
  reactions: [Reaction],
  point: Point,
) {
  require run_to(segments, subject.length.value())
  require every segment in segments {
    segment.is_one_way() and segment.shows(subject.loads, reactions)
  }

  claim (any segment in segments { segment.has(point) }) == sections.has(subject, reactions, point)

  spec (left, right) = (Cut { at: point.at, side: :left }, Cut { at: point.at, side: :right })
  spec is_on_left = sections.total(subject.loads, reactions, point.effect, left) == point.value
  spec is_on_right = sections.total(subject.loads, reactions, point.effect, right) == point.value
  each_cut_has_a_segment(segments, subject.length.value(), left)
  each_cut_has_a_segment(segments, subject.length.value(), right)
  prove every segment in segments {
    segment.has(point)
      == ((segment.holds(left) and is_on_left) or (segment.holds(right) and is_on_right))
  } by {
    ratio.order_is_total(point.at, segment.from.value())
  }
}

spec fn Segment.keeps_to_one_side(self, effect: Effect, bound: Ratio) -> Bool {
  (first, last) = (@curve_at(@from.value()).value(effect), @curve_at(@to.value()).value(effect))
  (ratio.at_most(first, bound) and ratio.at_most(last, bound))
    or (ratio.at_most(bound, first) and ratio.at_most(bound, last))
}

proof fn stretches_join(a: Stretch, b: Stretch) {
  require a.spans(a.from.value()), b.spans(b.from.value()), a.to.value() == b.from.value()
  claim ratio.at_most(a.from.value(), b.to.value())
  claim every at: Ratio {
    ratio.is_within(at, a.from.value(), b.to.value()) == (a.spans(at) or b.spans(at))
  } by {
    ratio.orders(a.from.value(), a.to.value(), at)
    ratio.orders(b.from.value(), b.to.value(), at)
  }
}
