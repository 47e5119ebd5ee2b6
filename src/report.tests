import tasks
import ./fraction { whole }
import ./printed { expect_report, lines_under, section_of }
import ./samples { Sample, Typing }

const station: [u8] = embed "../examples/station.txt"
const by_eye: [u8] = embed "../examples/by_eye.txt"
const readme: [u8] = embed "../README.md"

test "an overhanging beam matches a calculation by hand" {
  lines = station.utf8_lossy()
  expect lines_under("Loads", [lines])
    == ["3 kN/m       from 0 m to 7 m  21 kN down", "cabin 10 kN  at 9 m           10 kN down"]

  // B = (21 × 3.5 + 10 × 9) / 7, and the sagging peak is A² / (2 × 3), at A / 3.
  expect lines_under("Support forces", [lines])
    == ["A (pin)     at 0 m  107/14 ≈ 7.643 kN up", "B (roller)  at 7 m  327/14 ≈ 23.357 kN up"]
  expect lines_under("Balance", [lines]) == [
    "forces              loads 31 kN down            supports 31 kN up",
    "about the left end  loads 163.5 kN·m clockwise  supports 163.5 kN·m anticlockwise",
  ]

  expect lines_under("Peaks", [lines]) == [
    "positive shear  10 kN                    from 7 m to 9 m",
    "negative shear  -187/14 ≈ -13.357 kN     at 7 m",
    "sagging moment  11449/1176 ≈ 9.736 kN·m  at 107/42 ≈ 2.548 m",
    "hogging moment  -20 kN·m                 at 7 m",
  ]
}

test "the README shows the whole output for its example" {
  expect readme.contains("```text\n{write(station.utf8_lossy())}```")
}

test "the README shows all the results for its example's trip" {
  results =
    write(station.utf8_lossy(), "cabin").cut_text("\n\n").1 else panic("results follow the sketch")
  expect readme.contains("```text\n{results}```")
}

test "the README shows where its example's load is, with and without a step" {
  for (step, place) in [(none, "at 126/29 ≈ 4.345 m*"), (some(grid.step_of("0.5m")), "at 4.5 m*")] {
    expect section_of(write(by_eye.utf8_lossy(), step: step), "Loads")
      == ["  10 kN  {place}  10 kN down"]
    expect readme.contains("`{place}`")
  }
}

test "a wall gives a moment, and results are in the sketch's units" {
  expect lines_under("Support forces", ["        v 2 kip", "|========", "|-10 ft-|"])
    == ["built-in end  at 0 ft  2 kip up, and 20 kip·ft anticlockwise"]
  expect lines_under("Support forces", ["v 1000 kg", "==========|", "|-2000 mm-|"])
    == ["built-in end  at 2 m  9.80665 kN up, and 19.6133 kN·m clockwise"]
}

test "the first dimension gives the unit, however the ticks by the lengths fall" {
  lines = [
    "===================",
    "^                 o",
    "|  | 2 m | 10 ft  |",
    "|<------>|<------>|",
  ]
  expect lines_under("Beam", ["         v 1 kN", lines.join("\n")]) == ["from 0 m to 5.048 m"]
}

test "a support that has to hold the beam down says so" {
  expect lines_under("Support forces", ["    ^ 4 N", "=========", "^       ^", "|1 m|1 m|"])[0]
    == "pin  at 0 m  2 N down (it holds the beam down)"
}

test "a position that comes from spacing is marked, and no other is" {
  loose = ["  v 4 N", "=========", "^       ^", "|--4 m--|"]
  expect lines_under("Loads", loose) == ["4 N  at 1 m*  4 N down"]
  expect lines_under("Beam", loose)[1].starts_with("* Estimated from character spacing")
  expect not write(station.utf8_lossy()).contains("*")
}

test "a beam with no loads has no peaks" {
  expect lines_under("Peaks", ["=======", "^     ^", "|-4 m-|"])
    == ["shear   0 kN    everywhere", "moment  0 kN·m  everywhere"]
}

test "a note can't send control codes to the terminal" {
  expect write("# \u{1b}[2J\tx\n=======\n^     ^\n|-4 m-|").starts_with("# \u{fffd}[2J x\n")
}

// Returns whether a graph has anything over its axis in a column, and anything under it.
fn sides_drawn(output: Str, title: Str, column: Int) -> (Bool, Bool) {
  cells = section_of(output, title).map(line => line.char_list().get(column) else ' ')
  axis = cells.find('─') else panic("the axis runs under the whole beam")
  (cells[..axis].any(cell => cell != ' '), cells[axis + 1..].any(cell => cell != ' '))
}

test "under each dimensioned point, the graphs show the signs that the beam has there" (
  sample: Sample,
  typing: Typing,
) {
  text = sample.typed(typing)
  output = write(text)
  subject = sample.beam()
  segments = Diagram(subject, subject.reactions()).segments
  drawn = sketch.parse(text)
  for meters in 0..=samples.length {
    column = typing.column(meters)
    if not drawn.points.has(column) { continue }
    at = whole(meters)
    for (effect, title) in [(Effect.shear, "Shear (N)"), (Effect.moment, "Bending moment (N·m)")] {
      values = segments
        .filter(each => each.from == at or each.to == at)
        .map(each => each.value(effect, at))
      (above, below) = sides_drawn(output.replace("(kN", "(N"), title, column)
      is_positive = values.any(value => fraction.zero.is_below(value))
      is_negative = values.any(value => value.is_negative())
      expect (above or not is_positive) and (below or not is_negative)

      // Only a spread load can have a peak between columns, which is drawn as well.
      if sample.loads.all(load => load is :point(_, _)) {
        expect (above, below) == (is_positive, is_negative)
      }
    }
  }
}

const typos = " \n=|+-_/\\^ov<>019.mkN#é"

test "a damaged sketch is solved or refused" (damage: [(u16, u8, Bool); 3]) {
  var characters = station.utf8_lossy().char_list()
  for (position, choice, is_inserted) in damage {
    index = Int(position) % characters.size
    typo = typos.char_list()[Int(choice) % typos.char_count()]
    if is_inserted { characters.insert(index, typo) } else { characters[index] = typo }
  }

  text = characters.map(character => "{character}").join("")
  _ = tasks.isolated(
    limits: tasks.Limits { cpu: :total(1s), memory: 1 << 28 },
    () => write(text) catch e { "{e}" },
  )
}

test "the whole report of a bracket, with masses, millimeters and an upward load" {
  output = """
              500 kg            2 t
                ^                |
     /|         |                v
     /|===========================
     /|
      |<-1500 mm|<--- 2500 mm -->|

    Shear (kN)
                ██████████████████  19.6133
                ██████████████████
      ████████████████████████████
      ████████████████████████████
      ████████████████████████████
      ████████████████████████████
      ████████████████████████████
      ████████████████████████████
      ────────────────────────────  0

    Bending moment (kN·m)
      ────────────────────────────  0
      █████████████████████████▀▀
      ██████████████████████▀▀
      ███████████████████▀▀
      ████████████████▀
      █████████████▀
      ██████████▀
      ██████▀▀
      ██▀▀                          ≈-71.098

    Beam
      from 0 m to 4 m

    Loads
      500 kg  at 1.5 m  4.903325 kN up
      2 t     at 4 m    19.6133 kN down

    Support forces
      built-in end  at 0 m  14.709975 kN up, and 5687857/80000 ≈ 71.098 kN·m anticlockwise

    Balance
      forces              loads 14.709975 kN down                      supports 14.709975 kN up
      about the left end  loads 5687857/80000 ≈ 71.098 kN·m clockwise  supports 5687857/80000 ≈ 71.098 kN·m anticlockwise

    Peaks
      positive shear  19.6133 kN                     from 1.5 m to 4 m
      hogging moment  -5687857/80000 ≈ -71.098 kN·m  at 0 m
    """
  expect_report(output)
}

test "the whole report of rows that meet, with a peak in two places" {
  output = """
       2 kN/m                    2 kN/m
      v v v v v     1 kN/m    v v v v v
              v v v v v v v v v
      =================================
              ^               o
      +- 2 m -+----- 6 m -----+- 2 m -+

    Shear (kN)
                              █▄         4
              █▄▄             ███▄
              ████▄           █████▄
              ███████▄        ███████▄
      ─────────────────────────────────  0
       ▀███████        ▀███████
         ▀█████           ▀████
           ▀███             ▀▀█
             ▀█                          -4

    Bending moment (kN·m)
                    ▄███▄                0.5
      ─────────────────────────────────  0
       ▀▀██████████▀     ▀██████████▀▀
          ████████         ████████
           ██████           ██████
            ████▀           ▀████
             ███             ███
             ▀█               █▀
              █               █          -4

    Beam
      from 0 m to 10 m

    Loads
      2 kN/m  from 0 m to 2 m   4 kN down
      1 kN/m  from 2 m to 8 m   6 kN down
      2 kN/m  from 8 m to 10 m  4 kN down

    Support forces
      pin     at 2 m  7 kN up
      roller  at 8 m  7 kN up

    Balance
      forces              loads 14 kN down         supports 14 kN up
      about the left end  loads 70 kN·m clockwise  supports 70 kN·m anticlockwise

    Peaks
      positive shear  4 kN      at 8 m
      negative shear  -4 kN     at 2 m
      sagging moment  0.5 kN·m  at 5 m
      hogging moment  -4 kN·m   at 2 m, and at 8 m
    """
  expect_report(output)
}
