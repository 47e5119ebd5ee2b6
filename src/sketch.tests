import ./fraction { whole }
import ./samples { Sample, Typing, point, spread, support }

fn refusal_of(lines: [Str]) -> Text {
  _ = parse(lines.join("\n")) catch e { return "{e}" }
  "accepted"
}

test "a sketch becomes a beam in newtons and meters" {
  lines = [
    `          10 kN`,
    `            |      2 N/mm`,
    `            v     vvvvvvvvv`,
    `===========================`,
    `/\          |     |       o`,
    `|<- 200 cm >|<1 m>|< 3 m >|`,
  ]

  expect parse(lines.join("\n")).beam() == Beam {
    length: whole(6),
    supports: [support(:pin, 0), support(:roller, 6)],
    loads: [point(2, 10_000), spread(3, 6, 2000)],
  }
}

test "a beam reads back the same, however it's spaced" (sample: Sample, typing: Typing) {
  (found, drawn) = (parse(sample.typed(typing)).beam(), sample.beam())
  expect found.length == drawn.length
  expect found.supports == drawn.supports
  expect found.loads.size == drawn.loads.size
  for load in drawn.loads {
    expect found.loads.count(each => each == load) == drawn.loads.count(each => each == load)
  }
}

test "a force under the beam isn't taken for a support, or dropped" {
  expect refusal_of(["=========", "^   ^   o", "    |", "   5 kN", "|--4 m--|"])
    == "line 4, column 4: \"5 kN\" is out of place: loads go above the beam, and dimensions below it"
}

test "a mark that means nothing is refused" {
  expect refusal_of([each("|", "-5 kN v", "--->", "/"), "=========", "^       o", "|--4 m--|"])
    .starts_with("line 1, column 1: this mark isn't part of")
  expect refusal_of(["=========", "^   v   o", "|--4 m--|"])
    .starts_with("line 2, column 5: this mark")
}

test "a spread load can't shrink to nothing" {
  expect refusal_of(["1 kN/m", "vv", "=========", "^       o", "|--4 m--|"])
    == "line 2, column 1: the dimensions leave this row of arrows no length"
}

test "an upward arrow's shaft may run into a wall" {
  load = ["2 kN/m", "^ ^ ^ ^ ^"].join("\n")
  shafts = each("| | | | |", "|       |", "|", "| | | | |\n|")
  expect refusal_of([load, shafts, "|========", "|--4 m--|"]) == "accepted"
  expect refusal_of([load, "  | | | |", "|========", "|--4 m--|"]).contains("height")
}
