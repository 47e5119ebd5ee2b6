import ./fraction { whole }
import ./samples { Sample, Typing, point, spread, support }

fn refusal_of(lines: [Str]) -> Text {
  _ = parse(lines.join("\n")) catch e { return "{e}" }
  "accepted"
}

test "a sketch becomes a beam in newtons and meters" {
  lines = [
    `          10 kN`,
    `            |      2 N/mm`,
    `            v     vvvvvvvvv`,
    `===========================`,
    `/\          |     |       o`,
    `|<- 200 cm >|<1 m>|< 3 m >|`,
  ]

  expect parse(lines.join("\n")).beam() == Beam {
    length: whole(6),
    supports: [support(:pin, 0), support(:roller, 6)],
    loads: [point(2, 10_000), spread(3, 6, 2000)],
  }
}

test "a beam reads back the same, however it's spaced" (sample: Sample, typing: Typing) {
  (found, drawn) = (parse(sample.typed(typing)).beam(), sample.beam())
  expect found.length == drawn.length
  expect found.supports == drawn.supports
  expect found.loads.size == drawn.loads.size
  for load in drawn.loads {
    expect found.loads.count(each => each == load) == drawn.loads.count(each => each == load)
  }
}

test "a force under the beam isn't taken for a support, or dropped" {
  expect refusal_of(["=========", "^   ^   o", "    |", "   5 kN", "|--4 m--|"])
    == "line 4, column 4: \"5 kN\" is out of place: loads go above the beam, and dimensions below it"
}

test "a mark that means nothing is refused" {
  expect refusal_of([each("|", "-5 kN v", "--->", "/"), "=========", "^       o", "|--4 m--|"])
    .starts_with("line 1, column 1: this mark isn't part of")
  expect refusal_of(["=========", "^   v   o", "|--4 m--|"])
    .starts_with("line 2, column 5: this mark")
}

test "a spread load can't shrink to nothing" {
  expect refusal_of(["1 kN/m", "vv", "=========", "^       o", "|--4 m--|"])
    == "line 2, column 1: the dimensions leave this row of arrows no length"
}

test "an upward arrow's shaft may run into a wall" {
  load = ["2 kN/m", "^ ^ ^ ^ ^"].join("\n")
  shafts = each("| | | | |", "|       |", "|", "| | | | |\n|")
  expect refusal_of([load, shafts, "|========", "|--4 m--|"]) == "accepted"
  expect refusal_of([load, "  | | | |", "|========", "|--4 m--|"]).contains("height")
}

test "a label may be beside a shaft that runs into a wall" {
  load = each("^\n| 2 kN", "^ ^ ^\n| | | 2 kN/m")
  expect refusal_of([load, "|========", "|--4 m--|"]) == "accepted"
}

test "a wide support over a spaced head is a doubt, unless the tick marks it" {
  expect refusal_of(["===============", each(`^          /\`, `^         /_\`), "|---- 4 m --> |"])
    .starts_with("line 3, column 13: this arrowhead could mean")
  expect refusal_of(["===============", `^           /_\`, "|---- 4 m --> |"]) == "accepted"
}

test "an arrowhead that marks nothing isn't called a tick" {
  dimension = each("|--4 m-->   |", "|<-4 m-->   |", "<--4 m-->", "   <--4 m-->|")
  refusal = refusal_of(["=============", "^           o", dimension])
  expect refusal.contains("arrowhead") and not refusal.contains("tick")
}

// What may be drawn near an end of a dimension.
type Point = force | support | row_start | row_end | beam_start | beam_end

// Returns a beam whose pin and roller are in columns 4 and 20, with one more point at the column.
// Returns none if that kind of point can't be there.
fn beam_with(point_kind: Point, column: Int) -> Text? {
  (indent, bar, supports) = (" ".repeat(column), "=".repeat(25), "    ^               o")
  lines: List<Text> = match point_kind {
    :force => ["{indent}v 1 kN", bar, supports]
    :support if column < 12 => [bar, "{indent}^".pad_end(20) + "o"]
    :support => [bar, "    ^".pad_end(column) + "o"]
    :row_start if column < 24 => [
      "{indent}1 kN/m",
      "{indent}{"v".repeat(25 - column)}",
      bar,
      supports,
    ]
    :row_end if column > 0 => ["1 kN/m", "v".repeat(column + 1), bar, supports]
    :beam_start if column < 12 => ["{indent}{bar[column..]}", "            ^       o"]
    :beam_end if column > 12 => [bar[..column + 1], "    ^       o"]
    else => return none
  }

  lines.join("\n") + "\n"
}

test "a head that's a space from its tick gives the same beam, unless it's under another point" {
  column = each(0..25)
  top = beam_with(each(Point.all), column) else return
  spaced = each(
    "    | <--- 6 m ---> |",
    "    | <--- 6 m ---->|",
    "    |<---- 6 m ---> |",
    "    | <--- 6 m -----|",
    "    |----- 6 m ---> |",
    "    | <-----------> |\n           6 m",
    "    | <-----------> |\n    |      6 m      |",
  )

  touching = spaced.replace("| <", "|<-").replace("> |", "->|")
  refusal = refusal_of([top + spaced])
  if (column == 6 and spaced.contains("| <")) or (column == 18 and spaced.contains("> |")) {
    expect refusal.starts_with("line {top.count("\n") + 1}, column {column + 1}: this arrowhead")
  } else {
    expect refusal == refusal_of([top + touching])
    if refusal == "accepted" {
      expect parse(top + spaced).beam() == parse(top + touching).beam()
    }
  }
}
