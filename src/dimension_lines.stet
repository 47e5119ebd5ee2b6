// Says what kind of line is drawn in each run of a row.
import ./reach
import ./spans { Row, Run, Span }

pub type Kind =
  | gap    // only a length between two ticks, as in |  2 m  |
  | plain  // no head, and drawn from one tick to the next
  | short  // no head, and not drawn that far
  | one_headed
  | two_headed

// Only an arrow can have several parts, which are between the ticks that cross it. A gap
// `is_pointed_at` if heads touch both of its ticks from outside, as in -->|1 m|<--.
pub data Line { kind: Kind, whole: Span, parts: List<Span>, is_pointed_at: Bool = false }

// Returns the row's lines from the left.
pub fn lines_in(row: Row) -> List<Line> { row.runs.flat_map(run => lines_of(row, run)) }

fn lines_of(row: Row, run: Run) -> List<Line> {
  if row.has_both_heads(run.whole) { return [two_headed(row, run)] }

  used = run.spans.filter(span => is_used(row, span))
  if used.is_empty() { return [] }
  if row.is_arrow(run.whole) { return [one_headed(row, run)] }
  used.map(span => headless(row, Span { ..span, is_clear: row.is_between_ticks(span) }))
}

// A span with neither a line nor a length is just the space between two extension lines.
fn is_used(row: Row, span: Span) -> Bool {
  not row.is_margin(span)
    and (row.is_drawn(span.left + 1) or row.has_length(span) or reach.is_tick_to_tick(row, span))
}

// On a row with no ticks, the span may still have a head of its own as one of its ends.
fn headless(row: Row, span: Span) -> Line {
  if not (row.has_line(span) or row.has(span.left, :left) or row.has(span.right, :right)) {
    return Line { kind: :gap, whole: span, parts: [span], is_pointed_at: row.is_pointed_at(span) }
  }

  Line {
    kind: if reach.is_tick_to_tick(row, span) { :plain } else { :short },
    whole: span,
    parts: [span],
  }
}

// If there's nothing between two of its ticks, it may be two arrows that have one head each.
fn two_headed(row: Row, run: Run) -> Line {
  wide = run.spans.filter(span => span.right - span.left > 1)
  parts = wide.filter(span => {
    row.has_line(span)
      or row.has_length(span)
      or row.has_head(span.left)
      or row.has_head(span.right)
  })

  Line { kind: :two_headed, whole: Span { ..run.whole, is_clear: parts.size == wide.size }, parts }
}

// Nothing marks such an arrow's tail, so it's only clear where it runs from one tick to the next.
fn one_headed(row: Row, run: Run) -> Line {
  parts = run.spans.map(span => Span { ..span, is_clear: reach.is_tick_to_tick(row, span) })
  Line {
    kind: :one_headed,
    whole: Span { ..run.whole, is_clear: parts is [only] and only.is_clear },
    parts,
  }
}
