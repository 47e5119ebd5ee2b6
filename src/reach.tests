// Lines that stop short of their ends, or lack a tick.
import server/scenarios
import ./dimensions { described, read_all }
import ./drafts { overwrite }
import ./main { expect_refusal }
import ./printed { forces_of }

// Where a line's length is written. A ticked one is between the line's own two extension lines.
type Writing = at_start | in_middle | at_end | over | under | ticked_over | ticked_under | nowhere

// The line has ticks in columns 0 and 20, and runs from `first` to `last`.
fn plain_line(tick: Str, first: Int, last: Int, writing: Writing) -> List<Text> {
  var line = tick + (" ".repeat(first - 1) + "-".repeat(last - first + 1)).pad_end(19) + tick
  (loose, ticked) = ("         2 m", "|        2 m        |")
  match writing {
    :at_start => overwrite(edit line, first, "2 m")
    :in_middle => overwrite(edit line, 8, " 2 m ")
    :at_end => overwrite(edit line, last - 2, "2 m")
    :over => return [loose, line]
    :under => return [line, loose]
    :ticked_over => return [ticked, line]
    :ticked_under => return [line, ticked]
    :nowhere => {}
  }

  [line]
}

test "a line with no heads measures from tick to tick if it reaches both, and is refused if not" {
  (tick, writing) = (each("|", "+"), each(Writing.all))
  for first in 1..=6 {
    for last in 14..=19 {
      for (neighbor, its_length) in [("", ""), ("<- 3 m ->|", "20-30: 3")] {
        lines = plain_line(tick, first, last, writing)
          .map(line => if line.contains("-") { line + neighbor } else { line })
        found = described([lines.join("\n")])
        if first <= 2 and last >= 18 {
          meant = [if writing == :nowhere { "" } else { "0-20: 2" }, its_length]
          expect (lines, found) == (lines, meant.filter(each => not each.is_empty()).join(", "))
        } else {
          row = if writing is :over | :ticked_over { 2 } else { 1 }
          place = "line {row}, column {(if first > 2 { first } else { last }) + 1}: "
          expect (lines, found.starts_with(place) and found.contains("tick")) == (lines, true)
        }
      }
    }
  }
}

test "a line that stops under a load doesn't measure on to the next tick" {
  expect forces_of(printed.twelve_kn_on_span, ["   |--2 m---               |"]) fails page.Mistake {
    at: some(page.Cell { row: 4, column: 11 }),
    ..,
  }

  expect forces_of(printed.twelve_kn_on_span, ["   |-- 2 m | ---- 4 m ---- |"])
    == printed.forces_for_twelve_kn
}

test "a line that stops a space short of its ticks isn't lost beside another" {
  expect described(["|       |   | 4 m |", each("|--2 m--| ------- |", "|<-2 m->| ------> |")])
    == "0-8: 2, 8-18: 4"
}

test "a line may run on past its outermost ticks or its heads, but needs a tick at each end" {
  expect described([each("--|--2 m--|--", "- |  2 m  | -", "--<--2 m-->--  |")]) == "2-10: 2"
  expect described(["|  2 m  |", each("|-----", "  -----", "|       |---")]).contains("of a tick")
  expect described([each("|--2 m--|---   |", "|--2 m--|   ---")]).contains("of a tick")
}

// Each end of the line is a head of its own, or else a tail that's some spaces from another arrow.
test "on a row with no ticks, a tail has to come within a space of the next head" {
  middle = each("--- 4 m ---", "4 m ---", "--- 4 m", "-4 m-", "--  4 m  --")
  for spaces_before in [none, some(0), some(1), some(2), some(3), some(10)] {
    for spaces_after in [none, some(0), some(1), some(2), some(3), some(10)] {
      start = if spaces_before is some(count) { "<- 2 m ->" + " ".repeat(count) } else { "<-" }
      end = if spaces_after is some(count) { " ".repeat(count) + "<- 3 m ->" } else { "->" }
      row = start + middle + end
      found = described([row])

      var meant = List<Text>(), left = 0, right = row.size - 1
      if spaces_before is not none {
        left = 8
        meant.push("0-8: 2")
      }

      if spaces_after is not none { right -= 8 }
      meant.push("{left}-{right}: 4")
      if spaces_after is not none { meant.push("{right}-{right + 8}: 3") }

      if (spaces_before else 0) >= 2 {
        expect (row, found.starts_with("line 1, column {start.size + 1}: ")) == (row, true)
      } else if (spaces_after else 0) >= 2 {
        expect (row, found.starts_with("line 1, column {row.size - end.size}: ")) == (row, true)
      } else {
        expect (row, found) == (row, meant.join(", "))
      }
    }
  }
}

test "a head with only a length for its tail has to reach too, but a lone length or a blank needn't" {
  expect described(["<- 2 m ->     4 m >"]).starts_with("line 1, column 15: this line stops short")
  expect described(["<- 2 m ->     4 m     <- 3 m ->"]) == "0-8: 2, 8-22: 4, 22-30: 3"
  expect described(["<- 2 m ->     ---->"]) == "0-8: 2"
  expect described(["<- 2 m ->--- 4 m ---    >"]) == "0-8: 2, 8-24: 4"
}

test "an arrow with one head isn't stretched across blank space" with scenarios {
  lines = [
    "          10 kN       5 kN",
    "            v          v",
    "  =================================",
    "  ^         |          |          o",
    "  <-- 2 m -->          --- 4 m --->",
    "            |<-- 3 m ->|",
  ]

  expect_refusal("", lines, "line 5, column 24", "stops short")
}

// Turns a row around, but not its lengths.
fn mirrored(row: Str) -> Text {
  flipped = row.pad_end(32).char_list().reversed().map(each => match each {
    '<' => ">"
    '>' => "<"
    else => "{each}"
  })

  flipped.join("").replace("m 2", "2 m").replace("m 3", "3 m").replace("m 8", "8 m")
}

// Returns the rows that the length is written on and measured on, unless it's refused.
fn rows_of(length: Str, lines: [Text]) -> (Int, Int)? {
  var drawing = page.parse(lines.join("\n"))
  written = read_all(edit drawing) catch _ { return none }
  found = written.first_where(each => each.label.text == length) else panic("no length is dropped")
  (found.label.at.row, found.row)
}

// The line is in columns 16 to 30. Supports may stand right on it, so that it passes for ground.
test "a length that's written in a line is measured on that line or refused, whatever is near it" {
  (start, end) = (each("|<", "|-", "| ", "<-", "--"), each(">|", "-+", " |", "->", "--"))
  for middle in ["--- 3 m ---", "3 m--------", "--------3 m", "--  3 m  --", "----3 m----"] {
    for supports in ["", "o".pad_start(31), "^".pad_start(17) + "o".pad_start(14)] {
      // Dashes that have a support on them, and meet nothing else, really are ground.
      if "{start}{middle}{end}" == "----  3 m  ----" and supports.has('^') { continue }

      for neighbor in ["", "|<---- 2 m ---->", "|-------------->", "<---- 2 m ---->"] {
        row = neighbor.pad_end(16) + start + middle + end
        for other in [
          "",
          "|<---- 8 m -----|------------>|",
          "|<--------------------------->|",
          "                |-------------|",
        ] {
          for lines in [[supports, row, other], [supports, other, row]] {
            for typed in [lines.map(line => copy line), lines.map(mirrored)] {
              (written_on, measured_on) = rows_of("3 m", typed) else continue
              expect (typed, measured_on) == (typed, written_on)
            }
          }
        }
      }
    }
  }
}

test "a line that lacks a tick doesn't give its length to a blank line beside it" {
  expect described([each("|--|-3 m--->", "|--|-3 m----", "|--|<3 m----")])
    == "line 1, column 6: \"3 m\" has no dimension line of its own, as the line that it's in lacks "
      + "a tick: draw one at each end, as in |<-- 2 m -->|"
}

test "a line that lacks a tick doesn't turn the overall length into a part's" with scenarios {
  top = [
    "          10 kN       5 kN",
    "            v          v",
    "  =================================",
    "  ^         |          |          o",
  ].join("\n")

  for line in ["-- 3 m --->", "<- 3 m ----", "-- 3 m ----"] {
    right = "  |<- 2 m ->|          |{line}\n  |<------- 8 m -------|--------->|"
    expect_refusal("", [top, right], "line 5, column 28", "tick")
  }

  for line in ["<-- 2 m --", "--- 2 m ->", "--- 2 m --"] {
    left = "  {line}|          |<- 3 m -->|\n  |<--------|------- 8 m -------->|"
    expect_refusal("", [top, left], "line 5, column 7", "tick")
  }
}

test "a length that has a head and no dashes isn't given to another line" {
  expect described([each("<- 2 m -> 4 m >", "<- 2 m -> < 4 m"), "|<----------->|"])
    .starts_with("line 1, column ")
}

test "a length that only shares a row with ground, or with another line's end, isn't in a line" {
  expect rows_of("6 m", [" ^       o", each("--- 6 m ---", "-|- 6 m ---"), " |<----->|"]) == (1, 2)
  expect described([each("--|-2 m-|--  4 m", "->| 2 m |<-  4 m"), "        |<-------->|"])
    == "2-8: 2, 8-19: 4"
  expect described(["<----> 0.5 m"]) == "0-5: 0.5"
}
