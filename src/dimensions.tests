import ./drafts { Extensions, Gap, overwrite }
import ./printed { expect_report }

// Reads a page that has no beam, as if it were all under one.
pub fn read_all(edit drawing: Page) -> List<Dimension> {
  spaced = heads.find_spaced(drawing, -1)
  read_dimensions(edit drawing, -1, spaced)
}

// Returns each dimension's columns and length, or the refusal.
pub fn described(lines: [Str]) -> Text {
  {
    var drawing = page.parse(lines.join("\n"))
    written = read_all(edit drawing)
    if drawing.cells_where((_, stroke) => stroke != :upright).first() is some(at) {
      fail mistake(at, "this mark is left unread")
    }

    written.map(each => "{each.left}-{each.right}: {each.length}").join(", ")
  } catch e {
    "{e}"
  }
}

test "a chain of dimensions may be drawn in several styles" {
  expect described([
    each(
      "|<- 2 m ->|<- 3 m ->|",
      "|---2m----|---3m----|",
      "+-- 2 m --+-- 3 m --+",
      "|   2 m   | 3000 mm |",
      "<-- 2 m --><- 3 m -->",
      "├── 2 m ──┼─ L=3 m ─┤",
    ),
  ]) == "0-10: 2, 10-20: 3"
}

test "a length may be over or under its line, or beside a narrow one" {
  expect described(["  2 m   3 m", "|-----|-----|"]) == "0-6: 2, 6-12: 3"
  expect described(["|-----|-----|", "  2 m   3 m", "|-----------|", "     5 m"])
    == "0-6: 2, 6-12: 3, 0-12: 5"
  expect described(["|--| 0.3 m"]) == "0-3: 0.3"
}

test "extension lines and blank spans give no length" {
  expect described(["|     |     |", "|-2 m-|-----|"]) == "0-6: 2"
  expect described(["|     |", "  2 m", "|-----|"]) == "0-6: 2"
}

test "a length that has no span to itself is refused" {
  expect described(["--- 2 m ---"]).starts_with("line 1, column 5: \"2 m\" has no dimension line")
  expect described(["| 5 ft 6 in |"])
    .starts_with("line 1, column 8: \"6 in\" has no dimension line")
  expect described(["|--|--|", "  2 m"]).contains("could belong to more than one dimension line")
  expect described(["| 0 m |"]) == "line 1, column 3: a dimension can't be zero"
}

test "feet and inches aren't split between two stretches" {
  expect described(["   5 ft 6 in", each("|<-----|------->|", "|------|--------|")])
    .starts_with("line 1, column 4: \"5 ft\" and \"6 in\" could be one length")
}

test "a length in two units is refused anywhere over or under a line, but two lengths aren't" {
  line = each("|<--------|-------->|", "|---------|---------|", "|<------->|<------->|")
  length = each("5 ft 6 in", "5ft 6in", "1 m 50 cm", "1 m 500 mm", "2 cm 5 mm", "L = 5 ft 6 in")
  for column in 0..line.size {
    text = " ".repeat(column) + length
    for sketch in ["{text}\n{line}", "{line}\n{text}"] {
      expect (sketch, described([sketch]).starts_with("line ")) == (sketch, true)
    }
  }

  expect described(["       2 m 3 m", line]) == "0-10: 2, 10-20: 3"
  expect described([each("      1 m  50 cm", "       1 m|50 cm"), line]) == "0-10: 1, 10-20: 0.5"
}

test "a line that stops a space short of its ticks isn't lost beside another" {
  expect described(["|       |   | 4 m |", each("|--2 m--| ------- |", "|<-2 m->| ------> |")])
    == "0-8: 2, 8-18: 4"
}

// Where a line's length is written. A ticked one is between the line's own two extension lines.
type Writing = at_start | in_middle | at_end | over | under | ticked_over | ticked_under | nowhere

// The line has ticks in columns 0 and 20, and runs from `first` to `last`.
fn plain_line(tick: Str, first: Int, last: Int, writing: Writing) -> List<Text> {
  var line = tick + (" ".repeat(first - 1) + "-".repeat(last - first + 1)).pad_end(19) + tick
  (loose, ticked) = ("         2 m", "|        2 m        |")
  match writing {
    :at_start => overwrite(edit line, first, "2 m")
    :in_middle => overwrite(edit line, 8, " 2 m ")
    :at_end => overwrite(edit line, last - 2, "2 m")
    :over => return [loose, line]
    :under => return [line, loose]
    :ticked_over => return [ticked, line]
    :ticked_under => return [line, ticked]
    :nowhere => {}
  }

  [line]
}

test "a line with no heads measures from tick to tick if it reaches both, and is refused if not" {
  (tick, writing) = (each("|", "+"), each(Writing.all))
  for first in 1..=6 {
    for last in 14..=19 {
      for (neighbor, its_length) in [("", ""), ("<- 3 m ->|", "20-30: 3")] {
        lines = plain_line(tick, first, last, writing)
          .map(line => if line.contains("-") { line + neighbor } else { line })
        found = described([lines.join("\n")])
        if first <= 2 and last >= 18 {
          meant = [if writing == :nowhere { "" } else { "0-20: 2" }, its_length]
          expect (lines, found) == (lines, meant.filter(each => not each.is_empty()).join(", "))
        } else {
          row = if writing is :over | :ticked_over { 2 } else { 1 }
          place = "line {row}, column {(if first > 2 { first } else { last }) + 1}: "
          expect (lines, found.starts_with(place) and found.contains("tick")) == (lines, true)
        }
      }
    }
  }
}

test "a line may run on past its outermost ticks or its heads, but needs a tick at each end" {
  expect described([each("--|--2 m--|--", "- |  2 m  | -", "--<--2 m-->--  |")]) == "2-10: 2"
  expect described(["|  2 m  |", each("|-----", "  -----", "|       |---")]).contains("of a tick")
  expect described([each("|--2 m--|---   |", "|--2 m--|   ---")]).contains("of a tick")
}

// Each end of the line is a head of its own, or else a tail that's some spaces from another arrow.
test "on a row with no ticks, a tail has to come within a space of the next head" {
  middle = each("--- 4 m ---", "4 m ---", "--- 4 m", "-4 m-", "--  4 m  --")
  for spaces_before in [none, some(0), some(1), some(2), some(3), some(10)] {
    for spaces_after in [none, some(0), some(1), some(2), some(3), some(10)] {
      start = if spaces_before is some(count) { "<- 2 m ->" + " ".repeat(count) } else { "<-" }
      end = if spaces_after is some(count) { " ".repeat(count) + "<- 3 m ->" } else { "->" }
      row = start + middle + end
      found = described([row])

      var meant = List<Text>(), left = 0, right = row.size - 1
      if spaces_before is not none {
        left = 8
        meant.push("0-8: 2")
      }

      if spaces_after is not none { right -= 8 }
      meant.push("{left}-{right}: 4")
      if spaces_after is not none { meant.push("{right}-{right + 8}: 3") }

      if (spaces_before else 0) >= 2 {
        expect (row, found.starts_with("line 1, column {start.size + 1}: ")) == (row, true)
      } else if (spaces_after else 0) >= 2 {
        expect (row, found.starts_with("line 1, column {row.size - end.size}: ")) == (row, true)
      } else {
        expect (row, found) == (row, meant.join(", "))
      }
    }
  }
}

test "a head with only a length for its tail has to reach too, but a lone length or a blank needn't" {
  expect described(["<- 2 m ->     4 m >"]).starts_with("line 1, column 15: this line stops short")
  expect described(["<- 2 m ->     4 m     <- 3 m ->"]) == "0-8: 2, 8-22: 4, 22-30: 3"
  expect described(["<- 2 m ->     ---->"]) == "0-8: 2"
  expect described(["<- 2 m ->--- 4 m ---    >"]) == "0-8: 2, 8-24: 4"
}

type Distance = Int where 2 <= it <= 5

// A row of extension lines. Each but the last may have a length somewhere before the next.
data LengthRow { ticks: Extensions, offsets: [u8?; 6] }

// Returns the row, and each length's first column with the columns of its ticks.
fn LengthRow.typed(self, columns: [Int]) -> (Text, List<(Int, Int, Int)>) {
  var row = " ".repeat(columns[6] + 1), lengths = List<(Int, Int, Int)>()
  ticks = [0, 1, 2, 3, 4, 5, 6].filter(station => @ticks[station]).map(station => columns[station])
  for index, left in ticks {
    overwrite(edit row, left, "|")
    right = ticks.get(index + 1) else break
    offset = @offsets[index] else continue
    column = left + 1 + Int(offset) % (right - left - 3)
    overwrite(edit row, column, "1 m")
    lengths.push((column, left, right))
  }

  (row, lengths)
}

test "lengths that are far over or under a blank line are refused, unless they run the whole of it" (
  length_row: LengthRow,
  gaps: [Gap; 6],
  distance: Distance,
  is_over: Bool,
) {
  columns = List.filled_by(7, station => gaps[..station].sum())
  (row, lengths) = length_row.typed(columns)
  for to in 1..7 {
    for from in 0..to {
      (left, right) = (columns[from], columns[to])
      over = lengths.filter(((column, _, _)) => left < column + 2 and column < right)
      is_chain = over.all(((_, start, end)) => left <= start and end <= right)
        and over.sum(((_, start, end)) => end - start) == right - left

      for (start, end) in [("|<", ">|"), ("|<", "-|"), ("|-", ">|"), ("+-", "-+"), ("<-", "->")] {
        line = " ".repeat(left) + start + "-".repeat(right - left - 3) + end
        found =
          described([(if is_over { [row, line] } else { [line, row] }).join("\n".repeat(distance))])
        meant = if over.is_empty() or is_chain {
          lengths.map(((_, first, last)) => "{first}-{last}: 1").join(", ")
        } else {
          "refused"
        }

        is_refused = found.starts_with("line {if is_over { 1 } else { distance + 1 }}, column ")
        expect (row, line, if is_refused { "refused" } else { found }) == (row, line, meant)
      }
    }
  }
}

const missed = "could be meant for the dimension on line"

test "a chain excuses only its own lengths, and has to be on one line, of lengths that no line took" {
  (chain, line) = ("|  2 m   |  4 m   |", "|<--------------->|")
  expect described([chain, "", line, "", "|       6 m       |"]) == "0-9: 2, 9-18: 4, 0-18: 6"
  expect described([chain, "", line, "", "|  2 m   |"])
    .starts_with("line 5, column 4: \"2 m\" {missed} 3")
  expect described(["|        |  6 m   |", "", line, "", "|  2 m   |"]).contains(missed)
  expect described([each("|<-2 m-->|  4 m   |", "{chain}\n|<------>|"), "", line]).contains(missed)
}

test "a length that a line takes may be over a blank line, and any may be over one that isn't" {
  line = "|<--------------->|"
  expect described([each("|<-2 m-->|", "|  2 m   |\n|--------|", "  2 m\n|<------>|"), "", line])
    == "0-9: 2"
  expect described(["|  2 m   |", "", line, each("  6 m", "|       6 m       |")])
    == "0-9: 2, 0-18: 6"
  expect described(["|  2 m   |", line, "|       6 m       |"]) == "0-9: 2, 0-18: 6"
}

test "a blank arrow with one head ends where it's drawn to" {
  expect described(["|  2 m  |", "", "|------->         |"]) == "0-8: 2"
  expect described(["|           6 m   |", "", "|------->         |"]) == "0-18: 6"
  expect described([
    each("|    6 m          |", "|    2 m       |"),
    "",
    each("|------->         |", "|   <-----|<-1 m->|", "   ------>|<-1 m->|"),
  ]).contains(missed)
}

test "the outside arrows of a narrow dimension aren't blank lines" {
  narrow =
    each("|   -->|1 m|<--   |", "|----->|1 m|<-----|", "|  --> |1 m| <--  |", "    -->|1 m|<--")
  expect described([narrow, "", "|   6 m           |"]) == "7-11: 1, 0-18: 6"
  expect described([narrow, "", "|            6 m  |"]) == "7-11: 1, 0-18: 6"

  // With lengths of their own, they're dimensions like any other.
  expect described(["|-2 m->|1 m|<-3 m-|", "", "  |<->|"]) == "0-7: 2, 7-11: 1, 11-18: 3"

  overall = "|           6 m           |"
  expect described(["-->|1 m|<--     -->|1 m|<--", "", overall]) == "3-7: 1, 19-23: 1, 0-26: 6"
  expect described(["-->|1 m|<--------->|1 m|<--", "", overall]).contains(missed)
  expect described(["|------------->|   |<-----|", "", overall]).contains(missed)
}

// Turns a row around, but not its lengths.
fn mirrored(row: Str) -> Text {
  flipped = row.pad_end(32).char_list().reversed().map(each => match each {
    '<' => ">"
    '>' => "<"
    else => "{each}"
  })

  flipped.join("").replace("m 2", "2 m").replace("m 3", "3 m").replace("m 8", "8 m")
}

// Returns the rows that the length is written on and measured on, unless it's refused.
fn rows_of(length: Str, lines: [Text]) -> (Int, Int)? {
  var drawing = page.parse(lines.join("\n"))
  written = read_all(edit drawing) catch _ { return none }
  found = written.first_where(each => each.label.text == length) else panic("no length is dropped")
  (found.label.at.row, found.row)
}

// The line is in columns 16 to 30. Supports may stand right on it, so that it passes for ground.
test "a length that's written in a line is measured on that line or refused, whatever is near it" {
  (start, end) = (each("|<", "|-", "| ", "<-", "--"), each(">|", "-+", " |", "->", "--"))
  for middle in ["--- 3 m ---", "3 m--------", "--------3 m", "--  3 m  --", "----3 m----"] {
    for supports in ["", "o".pad_start(31), "^".pad_start(17) + "o".pad_start(14)] {
      // Dashes that have a support on them, and meet nothing else, really are ground.
      if "{start}{middle}{end}" == "----  3 m  ----" and supports.has('^') { continue }

      for neighbor in ["", "|<---- 2 m ---->", "|-------------->", "<---- 2 m ---->"] {
        row = neighbor.pad_end(16) + start + middle + end
        for other in [
          "",
          "|<---- 8 m -----|------------>|",
          "|<--------------------------->|",
          "                |-------------|",
        ] {
          for lines in [[supports, row, other], [supports, other, row]] {
            for typed in [lines.map(line => copy line), lines.map(mirrored)] {
              (written_on, measured_on) = rows_of("3 m", typed) else continue
              expect (typed, measured_on) == (typed, written_on)
            }
          }
        }
      }
    }
  }
}

test "a line that lacks a tick doesn't give its length to a blank line beside it" {
  expect described([each("|--|-3 m--->", "|--|-3 m----", "|--|<3 m----")])
    == "line 1, column 6: \"3 m\" has no dimension line of its own, as the line that it's in lacks "
      + "a tick: draw one at each end, as in |<-- 2 m -->|"
}

test "a length that has a head and no dashes isn't given to another line" {
  expect described([each("<- 2 m -> 4 m >", "<- 2 m -> < 4 m"), "|<----------->|"])
    .starts_with("line 1, column ")
}

test "a length that only shares a row with ground, or with another line's end, isn't in a line" {
  expect rows_of("6 m", [" ^       o", each("--- 6 m ---", "-|- 6 m ---"), " |<----->|"]) == (1, 2)
  expect described([each("--|-2 m-|--  4 m", "->| 2 m |<-  4 m"), "        |<-------->|"])
    == "2-8: 2, 8-19: 4"
  expect described(["<----> 0.5 m"]) == "0-5: 0.5"
}

test "a narrow dimension with outside arrows is read under bases, ground and names" {
  output = """
             12 kN     6 kN
               v       v
       =================================
       ^       |       |               ^
      /_\\      |       |              /_\\
      ---      |       |              ooo
       A       |       |               B
       |    -->| 0.5 m |<--            |
       |       |                       |
       |<-2 m->|                       |
       |<------------- 6 m ----------->|

    Shear (kN)
       █████████                          11.5
       █████████
       █████████
       █████████
       █████████
       ─────────────────────────────────  0
               ▀▀▀▀▀▀▀▀█████████████████
                       █████████████████
                       █████████████████  -6.5

    Bending moment (kN·m)
               █████████▄                 23
              ████████████▄
             ███████████████▄
            ██████████████████▄
           █████████████████████▄
          ████████████████████████▄
         ███████████████████████████▄
        ██████████████████████████████▄
       ─────────────────────────────────  0

    Beam
      from 0 m to 6 m

    Loads
      12 kN  at 2 m    12 kN down
      6 kN   at 2.5 m  6 kN down

    Support forces
      A (pin)     at 0 m  11.5 kN up
      B (roller)  at 6 m  6.5 kN up

    Balance
      forces              loads 18 kN down         supports 18 kN up
      about the left end  loads 39 kN·m clockwise  supports 39 kN·m anticlockwise

    Peaks
      positive shear  11.5 kN  from 0 m to 2 m
      negative shear  -6.5 kN  from 2.5 m to 6 m
      sagging moment  23 kN·m  at 2 m
    """
  expect_report(output)
}
