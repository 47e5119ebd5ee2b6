// Refuses a length that may have been meant for a dimension line that was left with none.
//
// This comes after every length is attached, and looks at those that no line took, however many
// rows away they are. Like `Choice.check_may_be_blank`, it excuses the ones in an end-to-end chain.
import ./ground { Ground }
import ./page { Label, mistake }
import ./reach
import ./spans { Row, Span }
import ./stretches { Measured }

pub fn check_none_is_missed(rows: [Row], ground: Ground, measured: [Measured]) {
  stretches = measured.map(each => each.span)
  var blank = List<Span>(), untaken = copy measured
  for row in rows {
    for line in drawn_in(row, ground) {
      if measured.any(each => each.place.overlaps(line)) {
        untaken.retain(each => not each.place.overlaps(line))
      } else if not is_outside_arrow(row, line, stretches) {
        blank.push(line)
      }
    }
  }

  // A length that's just over or under a line, between that line's own ticks, is that line's,
  // whatever is on its other side.
  matched = blank.filter(line => untaken.any(each => is_next_to(each.span, line)))
  blank.retain(line => not matched.has(line))
  untaken.retain(each => not matched.any(line => is_next_to(each.span, line)))

  for line in blank {
    in_line = untaken.filter(each => is_over_or_under(each.label, line))
    chained = line.rows_with_chain(in_line.map(each => each.span))
    if in_line.first_where(each => not chained.has(each.span.row)) is some(stray) {
      fail mistake(
        stray.label.at,
        "\"{stray.label.text}\" could be meant for the dimension on line {line.row + 1}, which has "
          + "no length: write that one's length in it, as in |<-- 2 m -->|, or take it away",
      )
    }
  }
}

// Returns the row's dimension lines as they're drawn, even those that can't be given a length.
fn drawn_in(row: Row, ground: Ground) -> List<Span> {
  row.runs.flat_map(run => {
    if row.is_arrow(run.whole) { return [reach.as_drawn(row, run.whole)] }
    run.spans
      .filter(span => reach.has_plain_line(row, span, ground))
      .map(span => reach.as_drawn(row, span))
  })
}

// Returns whether the line just points in at one of the stretches, from outside. Two such arrows
// may look like one with a break in it, as in -->|1 m|<--  -->|1 m|<--.
fn is_outside_arrow(row: Row, line: Span, stretches: [Span]) -> Bool {
  pointed_at = stretches.filter(each => {
    (each.right == line.left or each.left == line.right) and row.is_pointed_at(each)
  })

  if not row.has_both_heads(line) { return not pointed_at.is_empty() }
  pointed_at.any(each => each.right == line.left)
    and pointed_at.any(each => each.left == line.right)
    and line.any_column(column => not row.drawing.strokes.has(row.at(column)))
}

fn is_next_to(gap: Span, line: Span) -> Bool {
  gap.ends() == line.ends() and (gap.row - line.row).abs() == 1
}

fn is_over_or_under(label: Label, line: Span) -> Bool {
  line.left < label.last and label.at.column < line.right
}
