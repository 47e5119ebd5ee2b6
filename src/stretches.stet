// Decides which stretches the lengths measure, where extension lines allow more than one reading.
//
// An arrow that ticks cross may be one dimension or several. And a length between two ticks may be
// a dimension by itself, as in | 2 m |, or belong to the line just over or under it.
//
// So each line first chooses how it's read, from the lengths that are in it or near it. Those
// readings and the gaps make a list of slots, and each length is then attached to a slot.
import ./attach { Area }
import ./dimension_lines { Kind, Line }
import ./page { Cell, Label, Mistake, mistake }
import ./spans { Span }

// A length that isn't in a line. `gap` is the span between the ticks on either side of it, if any.
data Length { label: Label, gap: Span? }

data Choice {
  line: Line,
  inside: List<Label> = [],
  nearby: List<Length> = [],  // the other lengths that are close enough to be its own
  open: List<Length> = [],    // those of them that it may have, and hasn't lost to another line
  is_settled: Bool = false,   // whether it has taken the ones that it needs
}

// A line or one of its parts, and the length that it needs from outside its line.
data Reading { span: Span, kind: Kind, length: Length? = none }

// A stretch that may be given a length. `place` is its own span, unless it's a gap that stands in
// for a line.
data Slot { span: Span, kind: Kind, place: Span, needs_length: Bool = false }

fn doubt(label: Label) -> Mistake {
  mistake(
    label.at,
    "it isn't clear which stretch \"{label.text}\" measures: write each length in an arrow of its "
      + "own, with an arrowhead at each end, as in |<-- 2 m -->|",
  )
}

// `kind` is what's drawn in `span`. `place` is the line that took the length, or its own gap if
// none did.
pub data Measured { span: Span, kind: Kind, label: Label, place: Span }

// Returns the spans that have a length, in reading order.
pub fn measure(lines: [Line], lengths: [Label]) -> List<Measured> {
  gap_lines = lines.filter(line => line.kind == :gap)
  gaps = gap_lines.map(line => line.whole)
  var choices = choices_for(lines.filter(line => line.kind != :gap), gaps, lengths)
  share_out(edit choices)
  for choice in choices { choice.check_none_is_beside(gap_lines, lengths) }

  slots = slots_for(gaps, choices.flat_map(choice => choice.readings()))
  fill(slots, lengths, barred_lines(choices, slots))
}

// Returns the slots in reading order. A gap and a line that needs its length make one slot. The gap
// stands in for a line that has the same ends, and gives way to one that has others.
fn slots_for(gaps: [Span], readings: [Reading]) -> List<Slot> {
  var gap_slots = Map.of(gaps, gap => (gap, Slot { span: gap, kind: :gap, place: gap }))
  for reading in readings {
    if reading.length?.gap is some(gap) and not can_stand_in(gap, reading.span) {
      _ = gap_slots.swap_remove(gap)
    }
  }

  var line_slots = List<Slot>()
  for Reading { span, kind, length } in readings {
    if length?.gap is some(gap) and edit gap_slots.get(gap) is some(stand_in) {
      stand_in.place = span
    } else {
      line_slots.push(Slot { span, kind, place: span, needs_length: length is not none })
    }
  }

  (gap_slots.values() + line_slots).sorted_by(slot => (slot.place.row, slot.place.left))
}

fn can_stand_in(gap: Span, line: Span) -> Bool {
  gap.is_clear and line.is_clear and gap.ends() == line.ends()
}

// Returns the lines that each length is near to, but can't belong to, by where the length is. That
// only matters once its gap has given way, since a length that's in a slot goes to that one.
fn barred_lines(choices: [Choice], slots: [Slot]) -> Map<Cell, List<Span>> {
  slot_spans = Set.of(slots.map(slot => slot.span))
  var barred = Map<Cell, List<Span>>()
  for choice in choices {
    for length in choice.nearby {
      gap = length.gap else continue
      if slot_spans.has(gap) or may_have(choice.line, length) { continue }
      barred.get_or_insert(length.label.at, []).push(choice.line.whole)
    }
  }

  barred
}

// Gives each length a slot, and fails unless there's just one way to.
fn fill(slots: [Slot], lengths: [Label], barred: Map<Cell, List<Span>>) -> List<Measured> {
  areas = slots.map(slot => Area { ..slot.span.area(), needs_label: slot.needs_length })
  options = lengths.map(label => {
    lines = barred.get(label.at) else return attach.candidates(label, areas, :dimension)
    allowed = List.filled_by(slots.size, index => index).filter(at => not lines.has(slots[at].span))
    attach.candidates(label, allowed.map(at => areas[at]), :dimension).map(at => allowed[at])
  })

  var measured = List<Measured>()
  for index, attached in attach.share_out(slots.size, lengths, options, :dimension) {
    label = attached else continue
    Slot { span, kind, place, .. } = slots[index]
    if not span.is_clear { fail doubt(label) }
    measured.push(Measured { span, kind, label, place })
  }

  measured
}

fn choices_for(lines: [Line], gaps: [Span], lengths: [Label]) -> List<Choice> {
  var choices = lines.map(line => Choice { line })
  areas = lines.map(line => line.whole.area())
  for label in lengths {
    if lines.find_where(line => line.whole.holds(label)) is some(index) {
      choices[index].inside.push(label)
      continue
    }

    length = Length { label, gap: gaps.first_where(gap => gap.holds(label)) }
    others = if length.gap is none { attach.candidates(label, areas, :dimension) } else { [] }
    for index, area in areas {
      if area.is_stacked_with(label) or others.has(index) { choices[index].nearby.push(length) }
    }
  }

  for edit choice in choices {
    choice.open = choice.nearby.filter(length => may_have(choice.line, length))
  }

  choices
}

// A line with no heads can't have a length whose own ticks reach beyond its ends.
fn may_have(line: Line, length: Length) -> Bool {
  gap = length.gap else return true
  line.kind is not :plain | :short
    or (line.whole.left <= gap.left and gap.right <= line.whole.right)
}

// Takes each length that one line needs away from the others, which may leave them one choice too.
// Two lines that need the same length both keep it, and attaching it then fails.
fn share_out(edit choices: [Choice]) {
  loop {
    var needed = Set<Cell>()
    for edit choice in choices {
      if choice.is_settled or not choice.needs_closest() { continue }
      choice.is_settled = true
      needed.extend(choice.closest().map(length => length.label.at))
    }

    if needed.is_empty() { return }
    for edit choice in choices {
      if not choice.is_settled {
        choice.open.retain(length => not needed.has(length.label.at))
      }
    }
  }
}

// Returns the open lengths that are just over or under the line, or if there are none, the rest.
fn Choice.closest(self) -> List<Length> {
  stacked = @open.filter(length => @line.whole.area().is_stacked_with(length.label))
  if stacked.is_empty() { @open } else { stacked }
}

// A line with no length in it needs its only one, or a row of them that has one for each part.
fn Choice.needs_closest(self) -> Bool {
  if not @inside.is_empty() { return false }
  labels = @closest().map(length => length.label)
  labels.size == 1
    or (labels.all(label => label.at.row == labels[0].at.row)
      and @one_for_each_part(labels) is not none)
}

// Returns the labels in the order of the parts, if each part has just one.
fn Choice.one_for_each_part(self, labels: [Label]) -> List<Label>? {
  if labels.size != @line.parts.size { return none }
  areas = @line.parts.map(part => part.area())
  attached = attach.labels_for(areas, labels, :dimension) catch _ { return none }
  attached.filter_map(label => label)
}

fn Choice.readings(self) -> List<Reading> {
  if @line.parts.size > 1 {
    loose = @open.filter(length => length.gap is none)
    if (@in_parts(@open) else @in_parts(loose)) is some(readings) {
      check_gaps_match(readings)
      @check_is_not_overall(readings)
      return readings
    }

    if @inside.get(1) is some(second) { fail doubt(second) }
  }

  if not @inside.is_empty() { return [@as_whole()] }

  // A short line may not mean the next tick, so it can't overrule a length's own ticks.
  if @line.kind == :short {
    if @open.any(length => length.gap?.ends() == @line.whole.ends()) { return [@as_whole()] }

    if @closest() is [length] and length.gap is not none { fail doubt(length.label) }
  }

  if @closest() is [length] {
    is_alone = @nearby.count(other => other.label.at.row == length.label.at.row) == 1
    if length.gap is not none and not is_alone { fail doubt(length.label) }
    return [@as_whole(length)]
  }

  if @open.all(length => length.gap is not none) { @check_may_be_blank() }
  [@as_whole()]
}

fn Choice.as_whole(self, length: Length? = none) -> Reading {
  Reading { span: @line.whole, kind: @line.kind, length }
}

// Reads the arrow as a dimension for each part, if that uses just these lengths and its own.
fn Choice.in_parts(self, outside: [Length]) -> List<Reading>? {
  labels = try @one_for_each_part(@inside + outside.map(length => length.label))
  List.filled_by(labels.size, index => Reading {
    span: @line.parts[index],
    kind: @line.kind,
    length: outside.first_where(length => length.label.at == labels[index].at),
  })
}

// Lengths that are scattered over several rows are only the parts' own if their ticks agree.
fn check_gaps_match(readings: [Reading]) {
  rows = readings.map(reading => reading.length?.label.at.row else reading.span.row)
  if rows.all(row => row == rows[0]) { return }
  for reading in readings {
    length = reading.length else continue
    if length.gap is some(gap) and gap.ends() != reading.span.ends() { fail doubt(length.label) }
  }
}

// An arrow's only length may be an overall one, if the others are shorter and can do without it.
fn Choice.check_is_not_overall(self, readings: [Reading]) {
  [own] = @inside else return
  var left_over = own.chosen_quantity().value()
  for length in readings.filter_map(reading => reading.length) {
    if length.gap is none { return }
    left_over = left_over.minus(length.label.chosen_quantity().value())
  }

  if not left_over.is_negative() { fail doubt(own) }
}

// A line may go without a length if the gaps just over or under it measure it, whole or in a chain.
// blanks.stet asks the same of the gaps that are further off, once it's known which no line took.
fn Choice.check_may_be_blank(self) {
  whole = @line.whole
  touching = @open.filter_map(length => length.gap)
  if whole.is_clear and touching.any(gap => gap.ends() == whole.ends()) { return }
  chained = whole.rows_with_chain(touching)
  if touching.any(gap => not chained.has(gap.row)) { fail doubt(@open[0].label) }
}

// A length may be written beside its line, and so land in a gap. That's likely if the line is too
// short to hold it, or if it's off the middle of the gap, toward the line.
fn Choice.check_none_is_beside(self, gaps: [Line], lengths: [Label]) {
  if not (@inside.is_empty() and @open.is_empty()) { return }
  whole = @line.whole
  with_ends = Area { ..whole.area(), left: whole.left, right: whole.right }
  for label in lengths {
    if not with_ends.is_beside(label) { continue }
    gap = gaps.first_where(each => each.whole.holds(label)) else continue
    if gap.is_pointed_at and @line.kind == :one_headed { continue }

    (before, after) = (label.at.column - gap.whole.left, gap.whole.right - label.last)
    (near, far) = if whole.left < label.at.column { (before, after) } else { (after, before) }
    fits_between_heads = label.last - label.at.column <= whole.right - whole.left - 4
    if not fits_between_heads or far > near + 1 { fail doubt(label) }
  }
}
