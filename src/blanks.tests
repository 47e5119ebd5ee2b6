// Lengths that may have been meant for a line that has none.
import ./dimensions { described }
import ./drafts { Extensions, Gap, overwrite }
import ./printed { expect_report, forces_of }

test "a length that misses its line isn't given to the ticks beside it" {
  expect forces_of(printed.twelve_kn_on_span, [
    "   |       |      6 m      |",
    "   |       |               |",
    "   |<--------------------->|",
    "   |< 2 m >|",
  ]) fails page.Mistake { at: some(page.Cell { row: 4, column: 18 }), .. }
  expect forces_of(printed.twelve_kn_on_span, [
    "   |  2 m                  |",
    "   |-------|               |",
  ]) fails page.Mistake { at: some(page.Cell { row: 4, column: 6 }), .. }
}

test "a chain of lengths may be far from a line that it runs the whole of, and under ground" {
  expect forces_of(printed.twelve_kn_on_span, [
    "  ---------------------------",
    "   |  2 m  |      4 m      |",
    "   |       |               |",
    "   |<--------------------->|",
  ]) == printed.forces_for_twelve_kn
}

type Distance = Int where 2 <= it <= 5

// A row of extension lines. Each but the last may have a length somewhere before the next.
data LengthRow { ticks: Extensions, offsets: [u8?; 6] }

// Returns the row, and each length's first column with the columns of its ticks.
fn LengthRow.typed(self, columns: [Int]) -> (Text, List<(Int, Int, Int)>) {
  var row = " ".repeat(columns[6] + 1), lengths = List<(Int, Int, Int)>()
  ticks = [0, 1, 2, 3, 4, 5, 6].filter(station => @ticks[station]).map(station => columns[station])
  for index, left in ticks {
    overwrite(edit row, left, "|")
    right = ticks.get(index + 1) else break
    offset = @offsets[index] else continue
    column = left + 1 + Int(offset) % (right - left - 3)
    overwrite(edit row, column, "1 m")
    lengths.push((column, left, right))
  }

  (row, lengths)
}

test "lengths that are far over or under a blank line are refused, unless they run the whole of it" (
  length_row: LengthRow,
  gaps: [Gap; 6],
  distance: Distance,
  is_over: Bool,
) {
  columns = List.filled_by(7, station => gaps[..station].sum())
  (row, lengths) = length_row.typed(columns)
  for to in 1..7 {
    for from in 0..to {
      (left, right) = (columns[from], columns[to])
      over = lengths.filter(((column, _, _)) => left < column + 2 and column < right)
      is_chain = over.all(((_, start, end)) => left <= start and end <= right)
        and over.sum(((_, start, end)) => end - start) == right - left

      for (start, end) in [("|<", ">|"), ("|<", "-|"), ("|-", ">|"), ("+-", "-+"), ("<-", "->")] {
        line = " ".repeat(left) + start + "-".repeat(right - left - 3) + end
        found =
          described([(if is_over { [row, line] } else { [line, row] }).join("\n".repeat(distance))])
        meant = if over.is_empty() or is_chain {
          lengths.map(((_, first, last)) => "{first}-{last}: 1").join(", ")
        } else {
          "refused"
        }

        is_refused = found.starts_with("line {if is_over { 1 } else { distance + 1 }}, column ")
        expect (row, line, if is_refused { "refused" } else { found }) == (row, line, meant)
      }
    }
  }
}

const missed = "could be meant for the dimension on line"

test "a chain excuses only its own lengths, and has to be on one line, of lengths that no line took" {
  (chain, line) = ("|  2 m   |  4 m   |", "|<--------------->|")
  expect described([chain, "", line, "", "|       6 m       |"]) == "0-9: 2, 9-18: 4, 0-18: 6"
  expect described([chain, "", line, "", "|  2 m   |"])
    .starts_with("line 5, column 4: \"2 m\" {missed} 3")
  expect described(["|        |  6 m   |", "", line, "", "|  2 m   |"]).contains(missed)
  expect described([each("|<-2 m-->|  4 m   |", "{chain}\n|<------>|"), "", line]).contains(missed)
}

test "a length that a line takes may be over a blank line, and any may be over one that isn't" {
  line = "|<--------------->|"
  expect described([each("|<-2 m-->|", "|  2 m   |\n|--------|", "  2 m\n|<------>|"), "", line])
    == "0-9: 2"
  expect described(["|  2 m   |", "", line, each("  6 m", "|       6 m       |")])
    == "0-9: 2, 0-18: 6"
  expect described(["|  2 m   |", line, "|       6 m       |"]) == "0-9: 2, 0-18: 6"
}

test "a blank arrow with one head ends where it's drawn to" {
  expect described(["|  2 m  |", "", "|------->         |"]) == "0-8: 2"
  expect described(["|           6 m   |", "", "|------->         |"]) == "0-18: 6"
  expect described([
    each("|    6 m          |", "|    2 m       |"),
    "",
    each("|------->         |", "|   <-----|<-1 m->|", "   ------>|<-1 m->|"),
  ]).contains(missed)
}

test "the outside arrows of a narrow dimension aren't blank lines" {
  narrow =
    each("|   -->|1 m|<--   |", "|----->|1 m|<-----|", "|  --> |1 m| <--  |", "    -->|1 m|<--")
  expect described([narrow, "", "|   6 m           |"]) == "7-11: 1, 0-18: 6"
  expect described([narrow, "", "|            6 m  |"]) == "7-11: 1, 0-18: 6"

  // With lengths of their own, they're dimensions like any other.
  expect described(["|-2 m->|1 m|<-3 m-|", "", "  |<->|"]) == "0-7: 2, 7-11: 1, 11-18: 3"

  overall = "|           6 m           |"
  expect described(["-->|1 m|<--     -->|1 m|<--", "", overall]) == "3-7: 1, 19-23: 1, 0-26: 6"
  expect described(["-->|1 m|<--------->|1 m|<--", "", overall]).contains(missed)
  expect described(["|------------->|   |<-----|", "", overall]).contains(missed)
}

test "a narrow dimension with outside arrows is read under bases, ground and names" {
  output = """
             12 kN     6 kN
               v       v
       =================================
       ^       |       |               ^
      /_\\      |       |              /_\\
      ---      |       |              ooo
       A       |       |               B
       |    -->| 0.5 m |<--            |
       |       |                       |
       |<-2 m->|                       |
       |<------------- 6 m ----------->|

    Shear (kN)
       █████████                          11.5
       █████████
       █████████
       █████████
       █████████
       ─────────────────────────────────  0
               ▀▀▀▀▀▀▀▀█████████████████
                       █████████████████
                       █████████████████  -6.5

    Bending moment (kN·m)
               █████████▄                 23
              ████████████▄
             ███████████████▄
            ██████████████████▄
           █████████████████████▄
          ████████████████████████▄
         ███████████████████████████▄
        ██████████████████████████████▄
       ─────────────────────────────────  0

    Beam
      from 0 m to 6 m

    Loads
      12 kN  at 2 m    12 kN down
      6 kN   at 2.5 m  6 kN down

    Support forces
      A (pin)     at 0 m  11.5 kN up
      B (roller)  at 6 m  6.5 kN up

    Balance
      forces              loads 18 kN down         supports 18 kN up
      about the left end  loads 39 kN·m clockwise  supports 39 kN·m anticlockwise

    Peaks
      positive shear  11.5 kN  from 0 m to 2 m
      negative shear  -6.5 kN  from 2.5 m to 6 m
      sagging moment  23 kN·m  at 2 m
    """
  expect_report(output)
}
