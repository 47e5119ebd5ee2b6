import server/scenarios
import ./fraction { whole }
import ./main { expect_refusal }
import ./printed { forces_of, lines_under }
import ./report
import ./samples { Sample, Typing, point, spread, support }

pub fn refusal_of(lines: [Str]) -> Text {
  _ = parse(lines.join("\n")) catch e { return "{e}" }
  "accepted"
}

test "a sketch becomes a beam in newtons and meters" {
  lines = [
    `          10 kN`,
    `            |      2 N/mm`,
    `            v     vvvvvvvvv`,
    `===========================`,
    `/\          |     |       o`,
    `|<- 200 cm >|<1 m>|< 3 m >|`,
  ]

  expect parse(lines.join("\n")).beam() == Beam {
    length: whole(6),
    supports: [support(:pin, 0), support(:roller, 6)],
    loads: [point(2, 10_000), spread(3, 6, 2000)],
  }
}

test "a beam reads back the same, however it's spaced" (sample: Sample, typing: Typing) {
  (found, drawn) = (parse(sample.typed(typing)).beam(), sample.beam())
  expect found.length == drawn.length
  expect found.supports == drawn.supports
  expect found.loads.size == drawn.loads.size
  for load in drawn.loads {
    expect found.loads.count(each => each == load) == drawn.loads.count(each => each == load)
  }
}

test "a name that's over a load's label is part of that load's name" {
  lines = [
    `grip      full`,
    `1 kN      cabin: 2 kN   3 kN`,
    `v         v             v`,
    `=========================`,
    `^                       o`,
    `|<-------- 6 m -------->|`,
  ]
  expect parse(lines.join("\n")).loads.map(load => load.name()) == ["grip", "full cabin", ""]
}

test "a force under the beam isn't taken for a support, or dropped" {
  expect refusal_of(["=========", "^   ^   o", "    |", "   5 kN", "|--4 m--|"])
    == "line 4, column 4: \"5 kN\" is out of place: loads go above the beam, and dimensions below it"
}

test "a mark that means nothing is refused" {
  expect refusal_of([each("|", "-5 kN v", "--->", "/"), "=========", "^       o", "|--4 m--|"])
    .starts_with("line 1, column 1: this mark isn't part of")
  expect refusal_of(["=========", "^   v   o", "|--4 m--|"])
    .starts_with("line 2, column 5: this mark")
}

test "a spread load can't shrink to nothing" {
  expect refusal_of(["1 kN/m", "vv", "=========", "^       o", "|--4 m--|"])
    == "line 2, column 1: the dimensions leave this row of arrows no length"
}

test "a label may be beside a shaft that runs into a wall" {
  load = each("^\n| 2 kN", "^ ^ ^\n| | | 2 kN/m")
  expect refusal_of([load, "|========", "|--4 m--|"]) == "accepted"
}

test "an arrowhead that marks nothing isn't called a tick" {
  dimension = each("|--4 m-->   |", "|<-4 m-->   |", "<--4 m-->", "   <--4 m-->|")
  refusal = refusal_of(["=============", "^           o", dimension])
  expect refusal.contains("arrowhead") and not refusal.contains("tick")
}

test "a load beside a support isn't put on it by the support's tick" {
  expect forces_of("  10 kN\n   v", [
    printed.bare_span,
    "  |<-------- 6 m -------->|",
  ]) fails page.Mistake { at: some(page.Cell { row: 4, column: 2 }), .. }

  expect report.write(
    [
      "             6 kN         10 kN",
      "               v            v",
      "   ==========================",
      "   ^                       o",
      "   |<-- 3 m -->|<-- 3 m -->|",
    ].join("\n")
  ) fails page.Mistake { at: some(page.Cell { row: 4, column: 27 }), .. }
}

test "a load beside a support keeps its place if each has a tick of its own" {
  lines = [
    "   10 kN                 4 kN         3 kN",
    "    v                     v            v",
    "   ======================================",
    `   ^                      /_\`,
    "   ||<------- 5.8 m ------>|<--- 2 m -->|",
    "   |<-------- 6 m -------->|",
  ]

  expect lines_under("Loads", lines)
    == ["10 kN  at 0.2 m  10 kN down", "4 kN   at 6 m    4 kN down", "3 kN   at 8 m    3 kN down"]
  expect lines_under("Support forces", lines)
    == ["pin  at 0 m  26/3 ≈ 8.667 kN up", "pin  at 6 m  25/3 ≈ 8.333 kN up"]
}

// A support that acts in column 20. `left` is its first column.
table Prop | text: Str | left: Int {
  pin      | "^"       | 20
  narrow   | `/\`      | 20
  wide     | `/_\`     | 19
  wider    | `/___\`   | 18
  wall     | "|"       | 20
}

fn Prop.is_under(self, column: Int) -> Bool { @left <= column < @left + @text.size }

// Returns a beam that runs from `far` to a prop in column 20, and three columns on unless that's a
// wall. Each tick has a dimension of its own, to `far`, at a meter to the column.
fn crowded_at(prop: Prop, far: Int, forces: [Int], ticks: [Int]) -> Text {
  var lines = forces.map(column => "{" ".repeat(column)}v 1 kN\n")
  if prop == :wall {
    lines.push(if far == 0 { "=".repeat(20) + "|" } else { " ".repeat(20) + "|" + "=".repeat(20) })
  } else {
    under = " ".repeat(prop.left) + prop.text
    lines.push(" ".repeat(min(far, 17)) + "=".repeat(24))
    lines.push(if far == 0 { "o{under[1..]}" } else { under.pad_end(far) + "o" })
  }

  for tick in ticks {
    length = (far - tick).abs()
    lines.push("{" ".repeat(min(far, tick))}|{"{length} m".pad_end(length - 1, '-')}|")
  }

  lines.join("\n")
}

type Near = Int where 18 <= it <= 22
type FewNear = List<Near> where 1 <= it.size <= 3

test "points that are drawn apart stay apart, unless a load is over its support" (
  drawn_forces: FewNear,
  ticks: FewNear,
) {
  for prop in Prop.all {
    for far in [0, 40] {
      // Nothing is drawn behind a wall.
      forces = drawn_forces.filter(at => prop != :wall or min(far, 20) <= at <= max(far, 20))
      text = crowded_at(prop, far, forces, ticks)
      marked = ticks.map(tick => {
        [Int(tick) - 1, tick, tick + 1].filter(at => at == tick or ticks.all(other => other != at))
      })

      is_shared = marked.any(columns => {
        loads = Set.of(forces.filter(at => columns.has(at)))
        loads.size > 1 or (columns.has(20) and loads.any(at => not prop.is_under(at)))
      })

      found = parse(text) catch e {
        is_for_sharing = e.message.contains("its own tick") and e.at is not none
        expect (text, is_for_sharing) == (text, is_shared)
        expect is_shared
          or e.message.contains("between two ticks")
          or e.message.contains("this tick isn't under")
        continue
      }

      for at in forces {
        others = if prop.is_under(at) { forces } else { forces + [20] }
        for other in others {
          is_together = found.scale.position(at).at == found.scale.position(other).at
          expect (text, is_together) == (text, at == other)
        }
      }
    }
  }
}

test "a sketch whose dimensions contradict each other is refused" with scenarios {
  lines = [
    "        10 kN",
    "          v",
    "  =========================",
    "  ^                       o",
    "  |<-2 m->|<---- 4 m ---->|",
    "  |<-------- 7 m -------->|",
  ]

  expect_refusal("", lines, "line 6, column 14", "contradicts")
}
