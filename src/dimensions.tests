import ./printed { expect_report }
import ./samples { Stretch }

// Reads a page that has no beam, as if it were all under one.
pub fn read_all(edit drawing: Page) -> List<Dimension> {
  spaced = heads.find_spaced(drawing, -1)
  read_dimensions(edit drawing, -1, spaced)
}

// Returns each dimension's columns and length, or the refusal.
fn described(lines: [Str]) -> Text {
  {
    var drawing = page.parse(lines.join("\n"))
    written = read_all(edit drawing)
    if drawing.cells_where((_, stroke) => stroke != :upright).first() is some(at) {
      fail mistake(at, "this mark is left unread")
    }

    written.map(each => "{each.left}-{each.right}: {each.length}").join(", ")
  } catch e {
    "{e}"
  }
}

test "a chain of dimensions may be drawn in several styles" {
  expect described([
    each(
      "|<- 2 m ->|<- 3 m ->|",
      "|---2m----|---3m----|",
      "+-- 2 m --+-- 3 m --+",
      "|   2 m   | 3000 mm |",
      "<-- 2 m --><- 3 m -->",
      "├── 2 m ──┼─ L=3 m ─┤",
    ),
  ]) == "0-10: 2, 10-20: 3"
}

test "a length may be over or under its line, or beside a narrow one" {
  expect described(["  2 m   3 m", "|-----|-----|"]) == "0-6: 2, 6-12: 3"
  expect described(["|-----|-----|", "  2 m   3 m", "|-----------|", "     5 m"])
    == "0-6: 2, 6-12: 3, 0-12: 5"
  expect described(["|--| 0.3 m"]) == "0-3: 0.3"
}

test "extension lines and blank spans give no length" {
  expect described(["|     |     |", "|-2 m-|-----|"]) == "0-6: 2"
  expect described(["|     |", "  2 m", "|-----|"]) == "0-6: 2"
}

test "a length that has no span to itself is refused" {
  expect described(["--- 2 m ---"]).starts_with("line 1, column 5: \"2 m\" has no dimension line")
  expect described(["| 5 ft 6 in |"])
    .starts_with("line 1, column 8: \"6 in\" has no dimension line")
  expect described(["|--|--|", "  2 m"]).contains("could belong to more than one dimension line")
  expect described(["| 0 m |"]) == "line 1, column 3: a dimension can't be zero"
}

test "feet and inches aren't split between two stretches" {
  expect described(["   5 ft 6 in", each("|<-----|------->|", "|------|--------|")])
    .starts_with("line 1, column 4: \"5 ft\" and \"6 in\" could be one length")
}

test "a length in two units is refused anywhere over or under a line, but two lengths aren't" {
  line = each("|<--------|-------->|", "|---------|---------|", "|<------->|<------->|")
  length = each("5 ft 6 in", "5ft 6in", "1 m 50 cm", "1 m 500 mm", "2 cm 5 mm", "L = 5 ft 6 in")
  for column in 0..line.size {
    text = " ".repeat(column) + length
    for sketch in ["{text}\n{line}", "{line}\n{text}"] {
      expect (sketch, described([sketch]).starts_with("line ")) == (sketch, true)
    }
  }

  expect described(["       2 m 3 m", line]) == "0-10: 2, 10-20: 3"
  expect described([each("      1 m  50 cm", "       1 m|50 cm"), line]) == "0-10: 1, 10-20: 0.5"
}

type Gap = Int where 7 <= it <= 12
type Place = inside | over | under

// The stations where a row has an extension line.
type Extensions = [Bool; 7]

// An arrow between two stations, with its length anywhere along it. Each end has a tick if an
// extension line is there, and otherwise just its head.
data DrawnArrow {
  stretch: Stretch,
  place: Place,
  offset: u8,
  on_line: Extensions,
  by_length: Extensions,
  has_crosses: Bool,
}

type DrawnArrows = List<DrawnArrow> where 1 <= it.size <= 4

fn overwrite(edit row: Text, column: Int, text: Str) {
  row = "{row[..column]}{text}{row[column + text.size..]}"
}

// `heads` is the left and the right one, with a dash for one that's missing.
fn DrawnArrow.typed(self, columns: [Int], heads: Str, length: Str) -> List<Text> {
  (from, to) = (@stretch.from, @stretch.to)
  (left, right) = (columns[from], columns[to])
  var line = " ".repeat(columns[6] + 1), beside = " ".repeat(columns[6] + 1)
  overwrite(edit line, left, "-".repeat(right - left + 1))
  for station, column in columns {
    if @on_line[station] {
      overwrite(edit line, column, if @has_crosses { "+" } else { "|" })
    }

    if @by_length[station] { overwrite(edit beside, column, "|") }
  }

  overwrite(edit line, if @on_line[from] { left + 1 } else { left }, heads[..1])
  overwrite(edit line, if @on_line[to] { right - 1 } else { right }, heads[1..])
  column = left + 2 + Int(@offset) % (right - left - 2 - length.size)
  if @place == :inside {
    overwrite(edit line, column, length)
  } else {
    overwrite(edit beside, column, length)
  }

  if @place == :over { [beside, line] } else { [line, beside] }
}

// With no heads, a line has a tick at each end and none between, and its length's ticks don't reach
// beyond those ends.
fn DrawnArrow.as_plain(self) -> DrawnArrow {
  (from, to) = (@stretch.from, @stretch.to)
  var plain = self
  for station in from..=to { plain.on_line[station] = station == from or station == to }
  plain.by_length[from] = @by_length[..from + 1].has(true)
  plain.by_length[to] = @by_length[to..].has(true)
  plain
}

// Returns the lines of a sketch, and how its dimensions should be described. The lengths are all
// different, so that they can't be swapped unseen. The lines take turns at the styles of heads.
fn stacked(drawn: [DrawnArrow], gaps: [Gap], styles: [Str]) -> (List<Text>, List<Text>) {
  columns = List.filled_by(7, station => gaps[..station].sum())
  var lines = List<Text>(), meant = List<Text>()
  for index, arrow in drawn {
    heads = styles[index % styles.size]
    styled = if heads == "--" { arrow.as_plain() } else { arrow }
    lines.extend(styled.typed(columns, heads, "{index + 1} m"))
    meant.push("{columns[arrow.stretch.from]}-{columns[arrow.stretch.to]}: {index + 1}")
  }

  (lines.filter(line => line.chars.any(each => each is not ' ' | '|')), meant)
}

test "a length measures from head to head, whatever extension lines pass by" (
  drawn: DrawnArrows,
  gaps: [Gap; 6],
) {
  (lines, meant) = stacked(drawn, gaps, ["<>"])
  expect described([lines.join("\n")]) == meant.join(", ")
}

test "a length measures the whole of a plain line, whatever extension lines pass by" (
  drawn: DrawnArrows,
  gaps: [Gap; 6],
) {
  (lines, meant) = stacked(drawn, gaps, each(["--", "--"], ["--", "<>"], ["<>", "--"]))
  expect described([lines.join("\n")]) == meant.join(", ")
}

test "an arrow with one head measures its own stretch, or is refused" (
  drawn: DrawnArrows,
  gaps: [Gap; 6],
) {
  (lines, meant) = stacked(drawn, gaps, [each("<-", "->")])
  found = described([lines.join("\n")])
  if not found.starts_with("line ") { expect found == meant.join(", ") }
}

// Moves some of the heads that touch a tick one column back from it, as the bits choose.
fn spaced_out(sketch: Str, bits: u16) -> Text {
  var spaced = copy sketch.bytes, count = 0
  for (touching, apart) in [("|<-", "| <"), ("+<-", "+ <"), ("->|", "> |"), ("->+", "> +")] {
    for at in 0..sketch.size {
      if not sketch[at..].starts_with(touching) { continue }
      if (bits >> (count % 16)) & 1 == 0 {
        for step in 0..3 { spaced[at + step] = apart[step] }
      }

      count += 1
    }
  }

  spaced.utf8_lossy()
}

test "a space between a head and its tick changes nothing" (
  drawn: DrawnArrows,
  gaps: [Gap; 6],
  bits: u16,
) {
  sketch = stacked(drawn, gaps, [each("<>", "<-", "->")]).0.join("\n")
  spaced = spaced_out(sketch, bits)

  // If a stray head is refused, it's at the place where it's typed.
  var meant = described([sketch])
  for row, line in spaced.lines() {
    column = line.find('<') else continue
    if line[..column].ends_with("| ")
        and meant == "line {row + 1}, column {column}: this mark is left unread" {
      meant = "line {row + 1}, column {column + 1}: this mark is left unread"
    }
  }

  expect described([spaced]) == meant
}

type Dashes = Int where 1 <= it <= 10
type Spaces = Int where 0 <= it <= 12

// A length that's in the middle of two ticks, beside a line that could have held it, is theirs.
test "a length that's up against a blank line is refused, if it's between two ticks as well" (
  dashes: Dashes,
  far: Spaces,
  is_on_left: Bool,
) {
  for (start, end) in [("|<", ">|"), ("|<", "-|"), ("|-", ">|"), ("|-", "-|"), ("+-", "-+")] {
    for near in 0..=2 {
      line = start + "-".repeat(dashes) + end
      (by_line, by_tick) = (" ".repeat(near), " ".repeat(far))
      sketch = if is_on_left {
        "|{by_tick}0.5 m{by_line}{line}"
      } else {
        "{line}{by_line}0.5 m{by_tick}|"
      }

      (left, found) = (if is_on_left { sketch.size - line.size } else { 0 }, described([sketch]))
      if dashes >= "0.5 m".size and far <= near + 1 {
        gap = if is_on_left { "0-{left}" } else { "{line.size - 1}-{sketch.size - 1}" }
        expect (sketch, found) == (sketch, "{gap}: 0.5")
      } else {
        expect (sketch, found.contains("it isn't clear which stretch")) == (sketch, true)
      }
    }
  }
}

test "an arrow ends at the tick that its head touches or is a space from, or else at the head" {
  expect described([each("|<- 2 m -->|", "|<<-|2 m->>|", "<-+ 2 m --->   |")]) == "0-11: 2"
  expect described(["<|--|2 m--|>"]) == "1-10: 2"
  expect described([each("| <- 2 m -> |", "| <<-2 m->> |", "+ <|-2 m-|> +")]) == "0-12: 2"
  expect described([each("|  <- 2 m ->  |", " |-<- 2 m ->-|", " |A<- 2 m ->B|")]) == "3-11: 2"
  expect described(["|<- 2 m --><- 3 m -->|"]) == "0-10: 2, 10-21: 3"
}

test "a stray head is refused in its own column, even a space from a tick" {
  expect described(["| <----"]) == "line 1, column 3: this mark is left unread"
}

test "each part of a crossed arrow may have its length in, over or under it" {
  expect described(
    each(
      ["|<- 2 m -|- 4 m ->|", ""],
      ["|<- 2 m -|------->|", "            4 m"],
      ["|<- 2 m -|------->|", "|        |  4 m   |"],
      ["|  2 m   |  4 m   |", "|<-------|------->|"],
      ["   2 m      4 m", "|<-------+------->|"],
    )
  ) == "0-9: 2, 9-18: 4"
}

test "lengths between ticks keep their own stretches if no arrow needs them" {
  chain = "|  2 m   |  4 m   |"
  expect described([chain, "|<--------------->|"]) == "0-9: 2, 9-18: 4"
  expect described([chain, "|<-------|- 6 m ->|"]) == "0-9: 2, 9-18: 4, 0-18: 6"
  expect described([chain, "|<--------------->|", "  6 m"]) == "0-9: 2, 9-18: 4, 0-18: 6"
  expect described(["|--2 m---|--------|", "|          6 m    |", "|<--------------->|"])
    == "0-9: 2, 0-18: 6"
}

test "one head is enough from a tick to the next, and heads may point in from outside" {
  expect described([each("|- 2 m ->|- 4 m ->|", "|- 2 m --|- 4 m ->|")]) == "0-9: 2, 9-18: 4"
  expect described(["|<- 2 m -|   |- 4 m ->|"]) == "0-9: 2, 13-22: 4"
  expect described([each("-->|1 m|<--", "|->|1 m|<-|")]) == "3-7: 1"
}

test "a length whose stretch is in doubt is refused, with its place" {
  cases: List<(Text, Text)> = [
    // Some parts have a length, but not all.
    ("|<-2 m-|---|-3 m->|", "line 1, column 14"),
    // The 6 m could be the whole arrow's, or that of a part.
    ("|<-----|- 6 m --->|\n| 2 m  |", "line 1, column 11"),
    ("|<-2 m-|--------->|\n|         6 m     |", "line 2, column 11"),
    // Either length could be the arrow's.
    ("|      |  6 m     |\n|<--------------->|\n| 2 m  |", "line 1, column 11"),
    ("|<---->|\n| 2 m  |  6 m     |\n|<--------------->|", "line 2, column 11"),
    // The length could be the arrow's, or that of the gap beside it.
    (each("|<->| 1 m        |", "|<->  1 m        |"), "line 1, column 7"),
    // It could be two arrows, or one with a piece missing.
    ("|<---|    |-6 m-->|", "line 1, column 13"),
    // There's one head, and the line doesn't run from a tick to the next.
    (each("|-2 m-->    |", "|-2 m-|---->|", "|<2 m-----|--", "|-2 m-|---->"), "line 1, column 3"),
  ]

  for (sketch, place) in cases {
    expect described([sketch]).starts_with("{place}: it isn't clear which stretch")
  }

  expect described(["|<--------------->|", "| 2 m  |", each("|<---->|", "|------|")])
    .starts_with("line 2, column 3: \"2 m\" could belong to more than one dimension line")
}

test "a length beside its line doesn't go to the next stretch because an extension line follows" {
  line = each("|----|", "|--->|", "|<--------->|")
  expect described(["{line} 0.5 m"]) == "0-{line.size - 1}: 0.5"
  expect described(["{line} 0.5 m        |"])
    .starts_with("line 1, column {line.size + 2}: it isn't clear which stretch")
}

test "a plain line takes the one length that no other line needs" {
  (length, line) = ("|      |  6 m     |", "|-----------------|")
  expect described([length, each(line, "| --------------- |")]) == "0-18: 6"
  expect described([length, line, "| 2 m  |", "|------|"]) == "0-18: 6, 0-7: 2"
  expect described(["|------|----------|", "| 2 m  |  4 m     |", line, length])
    == "0-7: 2, 7-18: 4, 0-18: 6"
}

test "a line that stops a space short of its ticks isn't lost beside another" {
  expect described(["|       |   | 4 m |", each("|--2 m--| ------- |", "|<-2 m->| ------> |")])
    == "0-8: 2, 8-18: 4"
}

test "a tick in a plain line ends it" {
  expect described(["|      |  6 m     |", each("|------|----------|", "+------+----------+")])
    == "7-18: 6"
  expect described(["|------|- 6 m ----|"]) == "7-18: 6"
}

test "a length whose ticks reach beyond a plain line isn't that line's" {
  expect described(["|      | 6 m          |", "|-----------------|"])
    .starts_with("line 1, column 10: \"6 m\" {missed} 2")
  expect described(["|      |           6 m  |", "|-----------------|"]) == "7-24: 6"
  expect described(["|      |  6 m     |", "|-----------------|", "|    8 m              |"])
    == "0-18: 6, 0-22: 8"
  expect described([
    "|------|",
    "| 6 m      |      |",
    each("|-----------------|", "|<--------------->|"),
  ]) == "0-18: 6"
}

test "lengths between ticks keep their own stretches if no plain line needs them" {
  chain = "|  2 m   |  4 m   |"
  expect described([chain, "|-----------------|"]) == "0-9: 2, 9-18: 4"
  expect described([chain, "|------ 6 m ------|"]) == "0-9: 2, 9-18: 4, 0-18: 6"
  expect described([chain, "|-----------------|", "  6 m"]) == "0-9: 2, 9-18: 4, 0-18: 6"
  expect described(["|  2 m   |", "|--------<- 4 m ->|"]) == "0-9: 2, 9-18: 4"
  expect described(["|  2 m   |", "|---     |<-4 m-->|"])
    .starts_with("line 2, column 4: this line stops short of a tick")
}

test "a length that may or may not be a plain line's is refused, with its place" {
  line = "|-----------------|"
  expect described(["|      |  6 m     |", line, "| 2 m  |"])
    .starts_with("line 1, column 11: it isn't clear which stretch")
  expect described([each("| 2 m  | 3 m  |   |", "| 2 m  | 3 m          |"), line])
    .starts_with("line 1, column 3: it isn't clear which stretch")
  expect described(["| 2 m  |          |", "|------           |"])
    .starts_with("line 2, column 7: this line stops short of a tick")
  expect described([line, "| 2 m  |", "|------|"])
    .starts_with("line 2, column 3: \"2 m\" could belong to more than one dimension line")
}

// Where a line's length is written. A ticked one is between the line's own two extension lines.
type Writing = at_start | in_middle | at_end | over | under | ticked_over | ticked_under | nowhere

// The line has ticks in columns 0 and 20, and runs from `first` to `last`.
fn plain_line(tick: Str, first: Int, last: Int, writing: Writing) -> List<Text> {
  var line = tick + (" ".repeat(first - 1) + "-".repeat(last - first + 1)).pad_end(19) + tick
  (loose, ticked) = ("         2 m", "|        2 m        |")
  match writing {
    :at_start => overwrite(edit line, first, "2 m")
    :in_middle => overwrite(edit line, 8, " 2 m ")
    :at_end => overwrite(edit line, last - 2, "2 m")
    :over => return [loose, line]
    :under => return [line, loose]
    :ticked_over => return [ticked, line]
    :ticked_under => return [line, ticked]
    :nowhere => {}
  }

  [line]
}

test "a line with no heads measures from tick to tick if it reaches both, and is refused if not" {
  (tick, writing) = (each("|", "+"), each(Writing.all))
  for first in 1..=6 {
    for last in 14..=19 {
      for (neighbor, its_length) in [("", ""), ("<- 3 m ->|", "20-30: 3")] {
        lines = plain_line(tick, first, last, writing)
          .map(line => if line.contains("-") { line + neighbor } else { line })
        found = described([lines.join("\n")])
        if first <= 2 and last >= 18 {
          meant = [if writing == :nowhere { "" } else { "0-20: 2" }, its_length]
          expect (lines, found) == (lines, meant.filter(each => not each.is_empty()).join(", "))
        } else {
          row = if writing is :over | :ticked_over { 2 } else { 1 }
          place = "line {row}, column {(if first > 2 { first } else { last }) + 1}: "
          expect (lines, found.starts_with(place) and found.contains("tick")) == (lines, true)
        }
      }
    }
  }
}

test "a line may run on past its outermost ticks or its heads, but needs a tick at each end" {
  expect described([each("--|--2 m--|--", "- |  2 m  | -", "--<--2 m-->--  |")]) == "2-10: 2"
  expect described(["|  2 m  |", each("|-----", "  -----", "|       |---")]).contains("of a tick")
  expect described([each("|--2 m--|---   |", "|--2 m--|   ---")]).contains("of a tick")
}

// Each end of the line is a head of its own, or else a tail that's some spaces from another arrow.
test "on a row with no ticks, a tail has to come within a space of the next head" {
  middle = each("--- 4 m ---", "4 m ---", "--- 4 m", "-4 m-", "--  4 m  --")
  for spaces_before in [none, some(0), some(1), some(2), some(3), some(10)] {
    for spaces_after in [none, some(0), some(1), some(2), some(3), some(10)] {
      start = if spaces_before is some(count) { "<- 2 m ->" + " ".repeat(count) } else { "<-" }
      end = if spaces_after is some(count) { " ".repeat(count) + "<- 3 m ->" } else { "->" }
      row = start + middle + end
      found = described([row])

      var meant = List<Text>(), left = 0, right = row.size - 1
      if spaces_before is not none {
        left = 8
        meant.push("0-8: 2")
      }

      if spaces_after is not none { right -= 8 }
      meant.push("{left}-{right}: 4")
      if spaces_after is not none { meant.push("{right}-{right + 8}: 3") }

      if (spaces_before else 0) >= 2 {
        expect (row, found.starts_with("line 1, column {start.size + 1}: ")) == (row, true)
      } else if (spaces_after else 0) >= 2 {
        expect (row, found.starts_with("line 1, column {row.size - end.size}: ")) == (row, true)
      } else {
        expect (row, found) == (row, meant.join(", "))
      }
    }
  }
}

test "a head with only a length for its tail has to reach too, but a lone length or a blank needn't" {
  expect described(["<- 2 m ->     4 m >"]).starts_with("line 1, column 15: this line stops short")
  expect described(["<- 2 m ->     4 m     <- 3 m ->"]) == "0-8: 2, 8-22: 4, 22-30: 3"
  expect described(["<- 2 m ->     ---->"]) == "0-8: 2"
  expect described(["<- 2 m ->--- 4 m ---    >"]) == "0-8: 2, 8-24: 4"
}

type Distance = Int where 2 <= it <= 5

// A row of extension lines. Each but the last may have a length somewhere before the next.
data LengthRow { ticks: Extensions, offsets: [u8?; 6] }

// Returns the row, and each length's first column with the columns of its ticks.
fn LengthRow.typed(self, columns: [Int]) -> (Text, List<(Int, Int, Int)>) {
  var row = " ".repeat(columns[6] + 1), lengths = List<(Int, Int, Int)>()
  ticks = [0, 1, 2, 3, 4, 5, 6].filter(station => @ticks[station]).map(station => columns[station])
  for index, left in ticks {
    overwrite(edit row, left, "|")
    right = ticks.get(index + 1) else break
    offset = @offsets[index] else continue
    column = left + 1 + Int(offset) % (right - left - 3)
    overwrite(edit row, column, "1 m")
    lengths.push((column, left, right))
  }

  (row, lengths)
}

test "lengths that are far over or under a blank line are refused, unless they run the whole of it" (
  length_row: LengthRow,
  gaps: [Gap; 6],
  distance: Distance,
  is_over: Bool,
) {
  columns = List.filled_by(7, station => gaps[..station].sum())
  (row, lengths) = length_row.typed(columns)
  for to in 1..7 {
    for from in 0..to {
      (left, right) = (columns[from], columns[to])
      over = lengths.filter(((column, _, _)) => left < column + 2 and column < right)
      is_chain = over.all(((_, start, end)) => left <= start and end <= right)
        and over.sum(((_, start, end)) => end - start) == right - left

      for (start, end) in [("|<", ">|"), ("|<", "-|"), ("|-", ">|"), ("+-", "-+"), ("<-", "->")] {
        line = " ".repeat(left) + start + "-".repeat(right - left - 3) + end
        found =
          described([(if is_over { [row, line] } else { [line, row] }).join("\n".repeat(distance))])
        meant = if over.is_empty() or is_chain {
          lengths.map(((_, first, last)) => "{first}-{last}: 1").join(", ")
        } else {
          "refused"
        }

        is_refused = found.starts_with("line {if is_over { 1 } else { distance + 1 }}, column ")
        expect (row, line, if is_refused { "refused" } else { found }) == (row, line, meant)
      }
    }
  }
}

const missed = "could be meant for the dimension on line"

test "a chain excuses only its own lengths, and has to be on one line, of lengths that no line took" {
  (chain, line) = ("|  2 m   |  4 m   |", "|<--------------->|")
  expect described([chain, "", line, "", "|       6 m       |"]) == "0-9: 2, 9-18: 4, 0-18: 6"
  expect described([chain, "", line, "", "|  2 m   |"])
    .starts_with("line 5, column 4: \"2 m\" {missed} 3")
  expect described(["|        |  6 m   |", "", line, "", "|  2 m   |"]).contains(missed)
  expect described([each("|<-2 m-->|  4 m   |", "{chain}\n|<------>|"), "", line]).contains(missed)
}

test "a length that a line takes may be over a blank line, and any may be over one that isn't" {
  line = "|<--------------->|"
  expect described([each("|<-2 m-->|", "|  2 m   |\n|--------|", "  2 m\n|<------>|"), "", line])
    == "0-9: 2"
  expect described(["|  2 m   |", "", line, each("  6 m", "|       6 m       |")])
    == "0-9: 2, 0-18: 6"
  expect described(["|  2 m   |", line, "|       6 m       |"]) == "0-9: 2, 0-18: 6"
}

test "a blank arrow with one head ends where it's drawn to" {
  expect described(["|  2 m  |", "", "|------->         |"]) == "0-8: 2"
  expect described(["|           6 m   |", "", "|------->         |"]) == "0-18: 6"
  expect described([
    each("|    6 m          |", "|    2 m       |"),
    "",
    each("|------->         |", "|   <-----|<-1 m->|", "   ------>|<-1 m->|"),
  ]).contains(missed)
}

test "the outside arrows of a narrow dimension aren't blank lines" {
  narrow =
    each("|   -->|1 m|<--   |", "|----->|1 m|<-----|", "|  --> |1 m| <--  |", "    -->|1 m|<--")
  expect described([narrow, "", "|   6 m           |"]) == "7-11: 1, 0-18: 6"
  expect described([narrow, "", "|            6 m  |"]) == "7-11: 1, 0-18: 6"

  // With lengths of their own, they're dimensions like any other.
  expect described(["|-2 m->|1 m|<-3 m-|", "", "  |<->|"]) == "0-7: 2, 7-11: 1, 11-18: 3"

  overall = "|           6 m           |"
  expect described(["-->|1 m|<--     -->|1 m|<--", "", overall]) == "3-7: 1, 19-23: 1, 0-26: 6"
  expect described(["-->|1 m|<--------->|1 m|<--", "", overall]).contains(missed)
  expect described(["|------------->|   |<-----|", "", overall]).contains(missed)
}

// Turns a row around, but not its lengths.
fn mirrored(row: Str) -> Text {
  flipped = row.pad_end(32).char_list().reversed().map(each => match each {
    '<' => ">"
    '>' => "<"
    else => "{each}"
  })

  flipped.join("").replace("m 2", "2 m").replace("m 3", "3 m").replace("m 8", "8 m")
}

// Returns the rows that the length is written on and measured on, unless it's refused.
fn rows_of(length: Str, lines: [Text]) -> (Int, Int)? {
  var drawing = page.parse(lines.join("\n"))
  written = read_all(edit drawing) catch _ { return none }
  found = written.first_where(each => each.label.text == length) else panic("no length is dropped")
  (found.label.at.row, found.row)
}

// The line is in columns 16 to 30. Supports may stand right on it, so that it passes for ground.
test "a length that's written in a line is measured on that line or refused, whatever is near it" {
  (start, end) = (each("|<", "|-", "| ", "<-", "--"), each(">|", "-+", " |", "->", "--"))
  for middle in ["--- 3 m ---", "3 m--------", "--------3 m", "--  3 m  --", "----3 m----"] {
    for supports in ["", "o".pad_start(31), "^".pad_start(17) + "o".pad_start(14)] {
      // Dashes that have a support on them, and meet nothing else, really are ground.
      if "{start}{middle}{end}" == "----  3 m  ----" and supports.has('^') { continue }

      for neighbor in ["", "|<---- 2 m ---->", "|-------------->", "<---- 2 m ---->"] {
        row = neighbor.pad_end(16) + start + middle + end
        for other in [
          "",
          "|<---- 8 m -----|------------>|",
          "|<--------------------------->|",
          "                |-------------|",
        ] {
          for lines in [[supports, row, other], [supports, other, row]] {
            for typed in [lines.map(line => copy line), lines.map(mirrored)] {
              (written_on, measured_on) = rows_of("3 m", typed) else continue
              expect (typed, measured_on) == (typed, written_on)
            }
          }
        }
      }
    }
  }
}

test "a line that lacks a tick doesn't give its length to a blank line beside it" {
  expect described([each("|--|-3 m--->", "|--|-3 m----", "|--|<3 m----")])
    == "line 1, column 6: \"3 m\" has no dimension line of its own, as the line that it's in lacks "
      + "a tick: draw one at each end, as in |<-- 2 m -->|"
}

test "a length that has a head and no dashes isn't given to another line" {
  expect described([each("<- 2 m -> 4 m >", "<- 2 m -> < 4 m"), "|<----------->|"])
    .starts_with("line 1, column ")
}

test "a length that only shares a row with ground, or with another line's end, isn't in a line" {
  expect rows_of("6 m", [" ^       o", each("--- 6 m ---", "-|- 6 m ---"), " |<----->|"]) == (1, 2)
  expect described([each("--|-2 m-|--  4 m", "->| 2 m |<-  4 m"), "        |<-------->|"])
    == "2-8: 2, 8-19: 4"
  expect described(["<----> 0.5 m"]) == "0-5: 0.5"
}

test "a narrow dimension with outside arrows is read under bases, ground and names" {
  output = """
             12 kN     6 kN
               v       v
       =================================
       ^       |       |               ^
      /_\\      |       |              /_\\
      ---      |       |              ooo
       A       |       |               B
       |    -->| 0.5 m |<--            |
       |       |                       |
       |<-2 m->|                       |
       |<------------- 6 m ----------->|

    Shear (kN)
       █████████                          11.5
       █████████
       █████████
       █████████
       █████████
       ─────────────────────────────────  0
               ▀▀▀▀▀▀▀▀█████████████████
                       █████████████████
                       █████████████████  -6.5

    Bending moment (kN·m)
               █████████▄                 23
              ████████████▄
             ███████████████▄
            ██████████████████▄
           █████████████████████▄
          ████████████████████████▄
         ███████████████████████████▄
        ██████████████████████████████▄
       ─────────────────────────────────  0

    Beam
      from 0 m to 6 m

    Loads
      12 kN  at 2 m    12 kN down
      6 kN   at 2.5 m  6 kN down

    Support forces
      A (pin)     at 0 m  11.5 kN up
      B (roller)  at 6 m  6.5 kN up

    Balance
      forces              loads 18 kN down         supports 18 kN up
      about the left end  loads 39 kN·m clockwise  supports 39 kN·m anticlockwise

    Peaks
      positive shear  11.5 kN  from 0 m to 2 m
      negative shear  -6.5 kN  from 2.5 m to 6 m
      sagging moment  23 kN·m  at 2 m
    """
  expect_report(output)
}
