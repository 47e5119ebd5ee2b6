// Draws generated dimension lines among extension lines.
import ./samples { Stretch }

pub type Gap = Int where 7 <= it <= 12

pub type Place = inside | over | under

// The stations where a row has an extension line.
pub type Extensions = [Bool; 7]

// An arrow between two stations, with its length anywhere along it. Each end has a tick if an
// extension line is there, and otherwise just its head.
pub data DrawnArrow {
  stretch: Stretch,
  place: Place,
  offset: u8,
  on_line: Extensions,
  by_length: Extensions,
  has_crosses: Bool,
}

pub type DrawnArrows = List<DrawnArrow> where 1 <= it.size <= 4

pub fn overwrite(edit row: Text, column: Int, text: Str) {
  row = "{row[..column]}{text}{row[column + text.size..]}"
}

// `heads` is the left and the right one, with a dash for one that's missing.
fn DrawnArrow.typed(self, columns: [Int], heads: Str, length: Str) -> List<Text> {
  (from, to) = (@stretch.from, @stretch.to)
  (left, right) = (columns[from], columns[to])
  var line = " ".repeat(columns[6] + 1), beside = " ".repeat(columns[6] + 1)
  overwrite(edit line, left, "-".repeat(right - left + 1))
  for station, column in columns {
    if @on_line[station] {
      overwrite(edit line, column, if @has_crosses { "+" } else { "|" })
    }

    if @by_length[station] { overwrite(edit beside, column, "|") }
  }

  overwrite(edit line, if @on_line[from] { left + 1 } else { left }, heads[..1])
  overwrite(edit line, if @on_line[to] { right - 1 } else { right }, heads[1..])
  column = left + 2 + Int(@offset) % (right - left - 2 - length.size)
  if @place == :inside {
    overwrite(edit line, column, length)
  } else {
    overwrite(edit beside, column, length)
  }

  if @place == :over { [beside, line] } else { [line, beside] }
}

// With no heads, a line has a tick at each end and none between, and its length's ticks don't reach
// beyond those ends.
fn DrawnArrow.as_plain(self) -> DrawnArrow {
  (from, to) = (@stretch.from, @stretch.to)
  var plain = self
  for station in from..=to { plain.on_line[station] = station == from or station == to }
  plain.by_length[from] = @by_length[..from + 1].has(true)
  plain.by_length[to] = @by_length[to..].has(true)
  plain
}

// Returns the lines of a sketch, and how its dimensions should be described. The lengths are all
// different, so that they can't be swapped unseen. The lines take turns at the styles of heads.
pub fn stacked(drawn: [DrawnArrow], gaps: [Gap], styles: [Str]) -> (List<Text>, List<Text>) {
  columns = List.filled_by(7, station => gaps[..station].sum())
  var lines = List<Text>(), meant = List<Text>()
  for index, arrow in drawn {
    heads = styles[index % styles.size]
    styled = if heads == "--" { arrow.as_plain() } else { arrow }
    lines.extend(styled.typed(columns, heads, "{index + 1} m"))
    meant.push("{columns[arrow.stretch.from]}-{columns[arrow.stretch.to]}: {index + 1}")
  }

  (lines.filter(line => line.chars.any(each => each is not ' ' | '|')), meant)
}
