// Arrowheads that are a space from their ticks.
import ./dimensions { described }
import ./drafts { DrawnArrows, Gap, stacked }
import ./printed { forces_of, lines_under }
import ./sketch { parse, refusal_of }

test "an arrowhead ends at the tick that's one space away" {
  expect forces_of(printed.row_on_span, ["  | <------- 6 m -------> |"]) == printed.forces_for_row
  expect lines_under("Support forces", [
    "            12 kN             3 kN",
    "              v                 v",
    "  ===============================",
    "  ^           |         o",
    "  |    2 m    |",
    "  | <-------> | <- 3 m->|",
    "  |           |",
    "  |<----------|- 7 m ---------> |",
  ]) == ["pin     at 0 m  6 kN up", "roller  at 5 m  9 kN up"]
}

test "an arrowhead that could mean its tick or the end of a row is refused" {
  load = "            2 kN/m\n    v v v v v v v v v v v"
  expect forces_of(load, [printed.bare_span, "  | <------- 6 m -------> |"]) fails page.Mistake {
    at: some(page.Cell { row: 4, column: 4 }),
    ..,
  }
}

test "an arrowhead that's two spaces from a tick and marks nothing is called an arrowhead" {
  expect forces_of(printed.row_on_span, ["  |  <------ 6 m ------>  |"]) fails page.Mistake {
    at: some(page.Cell { row: 4, column: 5 }),
    message: "this arrowhead isn't under an end of the beam, a support, an arrow or an end of a row",
  }
}

test "a stray head is refused in its own column, even a space from a tick" {
  expect described(["| <----"]) == "line 1, column 3: this mark is left unread"
}

// Moves some of the heads that touch a tick one column back from it, as the bits choose.
fn spaced_out(sketch: Str, bits: u16) -> Text {
  var spaced = copy sketch.bytes, count = 0
  for (touching, apart) in [("|<-", "| <"), ("+<-", "+ <"), ("->|", "> |"), ("->+", "> +")] {
    for at in 0..sketch.size {
      if not sketch[at..].starts_with(touching) { continue }
      if (bits >> (count % 16)) & 1 == 0 {
        for step in 0..3 { spaced[at + step] = apart[step] }
      }

      count += 1
    }
  }

  spaced.utf8_lossy()
}

test "a space between a head and its tick changes nothing" (
  drawn: DrawnArrows,
  gaps: [Gap; 6],
  bits: u16,
) {
  sketch = stacked(drawn, gaps, [each("<>", "<-", "->")]).0.join("\n")
  spaced = spaced_out(sketch, bits)

  // If a stray head is refused, it's at the place where it's typed.
  var meant = described([sketch])
  for row, line in spaced.lines() {
    column = line.find('<') else continue
    if line[..column].ends_with("| ")
        and meant == "line {row + 1}, column {column}: this mark is left unread" {
      meant = "line {row + 1}, column {column + 1}: this mark is left unread"
    }
  }

  expect described([spaced]) == meant
}

test "a wide support over a spaced head is a doubt, unless the tick marks it" {
  expect refusal_of(["===============", each(`^          /\`, `^         /_\`), "|---- 4 m --> |"])
    .starts_with("line 3, column 13: this arrowhead could mean")
  expect refusal_of(["===============", `^           /_\`, "|---- 4 m --> |"]) == "accepted"
}

// What may be drawn near an end of a dimension.
type Point = force | support | row_start | row_end | beam_start | beam_end

// Returns a beam whose pin and roller are in columns 4 and 20, with one more point at the column.
// Returns none if that kind of point can't be there.
fn beam_with(point_kind: Point, column: Int) -> Text? {
  (indent, bar, supports) = (" ".repeat(column), "=".repeat(25), "    ^               o")
  lines: List<Text> = match point_kind {
    :force => ["{indent}v 1 kN", bar, supports]
    :support if column < 12 => [bar, "{indent}^".pad_end(20) + "o"]
    :support => [bar, "    ^".pad_end(column) + "o"]
    :row_start if column < 24 => [
      "{indent}1 kN/m",
      "{indent}{"v".repeat(25 - column)}",
      bar,
      supports,
    ]
    :row_end if column > 0 => ["1 kN/m", "v".repeat(column + 1), bar, supports]
    :beam_start if column < 12 => ["{indent}{bar[column..]}", "            ^       o"]
    :beam_end if column > 12 => [bar[..column + 1], "    ^       o"]
    else => return none
  }

  lines.join("\n") + "\n"
}

test "a head that's a space from its tick gives the same beam, unless it's under another point" {
  column = each(0..25)
  top = beam_with(each(Point.all), column) else return
  spaced = each(
    "    | <--- 6 m ---> |",
    "    | <--- 6 m ---->|",
    "    |<---- 6 m ---> |",
    "    | <--- 6 m -----|",
    "    |----- 6 m ---> |",
    "    | <-----------> |\n           6 m",
    "    | <-----------> |\n    |      6 m      |",
  )

  touching = spaced.replace("| <", "|<-").replace("> |", "->|")
  refusal = refusal_of([top + spaced])
  if (column == 6 and spaced.contains("| <")) or (column == 18 and spaced.contains("> |")) {
    expect refusal.starts_with("line {top.count("\n") + 1}, column {column + 1}: this arrowhead")
  } else {
    expect refusal == refusal_of([top + touching])
    if refusal == "accepted" {
      expect parse(top + spaced).beam() == parse(top + touching).beam()
    }
  }
}
