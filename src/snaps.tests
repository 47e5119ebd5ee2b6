// Whole reports of snapped sketches.
import random
import server/scenarios
import ./fraction { Fraction, whole, zero }
import ./grid { step_of }
import ./main { expect_refusal }
import ./plans { Plan, pick }
import ./printed { expect_report, section_of }
import ./report
import ./samples { Sample, Typing }
import ./sketch { Sketch }
import ./typist

test "a load that's drawn by eye" {
  output = """
                  10 kN
                    v
      ==============================
      ^                            o
      |<---------- 6 m ----------->|

    Shear (kN)
      ███████████████                 5
      ███████████████
      ███████████████
      ███████████████
      ──────────────────────────────  0
                    ████████████████
                    ████████████████
                    ████████████████
                    ████████████████  -5

    Bending moment (kN·m)
                   ▄█▄                15
                 ▄█████▄
                ▄████████▄
              ▄████████████▄
            ▄███████████████▄
          ▄███████████████████▄
         ▄██████████████████████▄
       ▄██████████████████████████▄
      ──────────────────────────────  0

    Beam
      from 0 m to 6 m
      * Estimated from character spacing, as no dimension fixes it. The results depend on it.

    Loads
      10 kN  at 3 m*  10 kN down

    Support forces
      pin     at 0 m  5 kN up
      roller  at 6 m  5 kN up

    Balance
      forces              loads 10 kN down         supports 10 kN up
      about the left end  loads 30 kN·m clockwise  supports 30 kN·m anticlockwise

    Peaks
      positive shear  5 kN     from 0 m to 3 m
      negative shear  -5 kN    from 3 m to 6 m
      sagging moment  15 kN·m  at 3 m
    """
  expect_report(output, step: "0.5m")
}

test "estimated ends, with steps counted from the first support" {
  output = """
    # Only the span is known
     4 kN                 20 kN
      v                     v
      ==========================================
            ^                            o
            A                            B
            |<--------- 6.4 m ---------->|

    Shear (kN)
            █████████████████                     9.84375
            █████████████████
            █████████████████
            █████████████████
      ──────────────────────────────────────────  0
      ███████               ██████████████
      ▀▀▀▀▀▀▀               ██████████████
                            ██████████████
                            ██████████████        -10.15625

    Bending moment (kN·m)
                           ▄█▄                    29.453125
                         ▄█████▄
                       ▄████████▄
                     ▄████████████▄
                   ▄████████████████▄
                 ▄████████████████████▄
               ▄████████████████████████▄
      ──────────────────────────────────────────  0
       ▀▀▀███▀▀                                   -5

    Beam
      from 0 m* to 9 m*
      * Estimated from character spacing, as no dimension fixes it. The results depend on it.

    Loads
      4 kN   at 0 m*     4 kN down
      20 kN  at 4.75 m*  20 kN down

    Support forces
      A (pin)     at 1.25 m  13.84375 kN up
      B (roller)  at 7.65 m  10.15625 kN up

    Balance
      forces              loads 24 kN down         supports 24 kN up
      about the left end  loads 95 kN·m clockwise  supports 95 kN·m anticlockwise

    Peaks
      positive shear  9.84375 kN      from 1.25 m to 4.75 m
      negative shear  -10.15625 kN    from 4.75 m to 7.65 m
      sagging moment  29.453125 kN·m  at 4.75 m
      hogging moment  -5 kN·m         at 1.25 m
    """
  expect_report(output, step: "250 mm")
}

test "an estimated left end, which positions are still printed from" {
  output = """
     2 kN             8 kN
      v               v
      ==============================
           ^                       o
           |<-------- 6 m -------->|

    Shear (kN)
           ▄▄▄▄▄▄▄▄▄▄▄▄               ≈4.333
           ████████████
           ████████████
           ████████████
           ████████████
      ──────────────────────────────  0
      ██████          ██████████████
      ██████          ██████████████
                      ██████████████
                      ▀▀▀▀▀▀▀▀▀▀▀▀▀▀  ≈-3.667

    Bending moment (kN·m)
                      █               11
                    ▄███▄
                   ▄██████▄
                  ██████████▄
                ▄█████████████▄
               ▄████████████████▄
             ▄████████████████████▄
      ──────────────────────────────  0
       ▀▀▀██▀                         -2

    Beam
      from 0 m* to 7 m
      * Estimated from character spacing, as no dimension fixes it. The results depend on it.

    Loads
      2 kN  at 0 m*  2 kN down
      8 kN  at 4 m*  8 kN down

    Support forces
      pin     at 1 m  19/3 ≈ 6.333 kN up
      roller  at 7 m  11/3 ≈ 3.667 kN up

    Balance
      forces              loads 10 kN down         supports 10 kN up
      about the left end  loads 32 kN·m clockwise  supports 32 kN·m anticlockwise

    Peaks
      positive shear  13/3 ≈ 4.333 kN    from 1 m to 4 m
      negative shear  -11/3 ≈ -3.667 kN  from 4 m to 7 m
      sagging moment  11 kN·m            at 4 m
      hogging moment  -2 kN·m            at 1 m
    """
  expect_report(output, step: "0.5m")
}

test "a spread load, in the sketch's units and not the step's" {
  output = """
                 2 kip/ft
              v v v v v v v v
      |===============================
      |<----------- 12 ft ---------->|

    Shear (kip)
      █████████▄                        11
      ███████████▄
      ████████████▄
      ██████████████▄
      ████████████████▄
      ██████████████████▄
      ███████████████████▄
      █████████████████████▄
      ────────────────────────────────  0

    Bending moment (kip·ft)
      ────────────────────────────────  0
      ████████████████▀▀▀▀▀▀
      █████████████▀
      ███████████▀
      █████████▀
      ███████▀
      █████▀
      ███▀
      █▀                                -63.25

    Beam
      from 0 ft to 12 ft
      * Estimated from character spacing, as no dimension fixes it. The results depend on it.

    Loads
      2 kip/ft  from 3 ft* to 8.5 ft*  11 kip down

    Support forces
      built-in end  at 0 ft  11 kip up, and 63.25 kip·ft anticlockwise

    Balance
      forces              loads 11 kip down             supports 11 kip up
      about the left end  loads 63.25 kip·ft clockwise  supports 63.25 kip·ft anticlockwise

    Peaks
      positive shear  11 kip         from 0 ft to 3 ft
      hogging moment  -63.25 kip·ft  at 0 ft
    """
  expect_report(output, step: "6in")
}

test "an estimated support beside a load that a dimension fixes" {
  output = """
                 8 kN      4 kN
                  v          v
      =========================================
      ^                                o
      |<- 2.35 m >|
      |<------------------ 8 m -------------->|

    Shear (kN)
      ▄▄▄▄▄▄▄▄▄▄▄▄▄                              ≈6.457
      █████████████
      █████████████
      █████████████
      █████████████
      ─────────────────────────────────────────  0
                  ██████████████████████
                             ███████████
                             ███████████
                             ▀▀▀▀▀▀▀▀▀▀▀         ≈-5.543

    Bending moment (kN·m)
                 ▄██▄▄                           ≈15.174
                ▄████████▄▄
              ▄███████████████▄
             ▄█████████████████▄
           ▄█████████████████████▄
          ▄████████████████████████▄
        ▄████████████████████████████
       ▄██████████████████████████████▄
      ─────────────────────────────────────────  0

    Beam
      from 0 m to 8 m
      * Estimated from character spacing, as no dimension fixes it. The results depend on it.

    Loads
      8 kN  at 2.35 m  8 kN down
      4 kN  at 5 m*    4 kN down

    Support forces
      pin     at 0 m   226/35 ≈ 6.457 kN up
      roller  at 7 m*  194/35 ≈ 5.543 kN up

    Balance
      forces              loads 12 kN down           supports 12 kN up
      about the left end  loads 38.8 kN·m clockwise  supports 38.8 kN·m anticlockwise

    Peaks
      positive shear  226/35 ≈ 6.457 kN       from 0 m to 2.35 m
      negative shear  -194/35 ≈ -5.543 kN     from 5 m to 7 m
      sagging moment  5311/350 ≈ 15.174 kN·m  at 2.35 m
    """
  expect_report(output, step: "1m")
}

test "a cabin is snapped where it's drawn, and then travels" {
  output = """
       cabin 6 kN    cabin 6 kN   motor 4 kN
              v        v             v
      ======================================
      ^                                    o
      |<--------------- 8 m -------------->|

    Shear envelope (kN)
      ▄▄▄                                     11
      ███████▄▄▄▄
      ████████████████▄▄▄▄▄
      ██████████████████████████▄▄▄▄▄▄
      ──────────────────────────────────────  0
         ▀▀▀▀▀▀▀▀▀▀█████████████████████████
                       ▀▀▀▀▀████████████████
                                 ▀▀▀▀███████
                                     ███████
                                         ▀▀▀  -14

    Bending moment envelope (kN·m)
                  ▄▄▄██▄██████▄▄              ≈20.667
               ▄█████████████████▄▄
             ▄██████████████████████▄
           ▄██████████████████████████
          ▄████████████████████████████▄
         ███████████████████████████████▄
        █████████████████████████████████▄
       ████████████████████████████████████
      ──────────────────────────────────────  0

    Beam
      from 0 m to 8 m
      * Estimated from character spacing, as no dimension fixes it. The results depend on it.

    Loads
      cabin 6 kN  travels             6 kN down
      cabin 6 kN  travels 2 m* ahead  6 kN down
      motor 4 kN  at 7 m*             4 kN down

    Extreme support forces
      pin     at 0 m  11 kN up   cabin at 0 m
      pin     at 0 m  0.5 kN up  cabin off the beam
      roller  at 8 m  14 kN up   cabin at 6 m
      roller  at 8 m  3.5 kN up  cabin off the beam

    Peaks
      positive shear  11 kN               at 0 m             cabin just right of 0 m
      negative shear  -14 kN              at 8 m             cabin just left of 6 m
      sagging moment  62/3 ≈ 20.667 kN·m  at 14/3 ≈ 4.667 m  cabin at 8/3 ≈ 2.667 m
    """
  expect_report(output, travel: "cabin", step: "1m")
}

// Follows "Snapping estimates to a step" in README.md, by trying each step in turn. Returns each
// point's column, and its position from the left end.
fn snapped_by_hand(drawn: Sketch, step: Fraction) -> List<(Int, Fraction)> {
  columns = Set.of(drawn.points).keys().sorted()
  estimates = columns.map(column => drawn.scale.position(column))
  datum = estimates.filter(each => not each.is_by_spacing)[0].at
  moved = estimates.map(each => {
    if not each.is_by_spacing { return each.at }
    var at = datum
    while each.at.is_below(at) { at = at.minus(step) }
    while not at.minus(each.at).abs().is_below(at.plus(step).minus(each.at).abs()) {
      at = at.plus(step)
    }

    at
  })

  List.filled_by(columns.size, index => (columns[index], moved[index].minus(moved[0])))
}

// No two points are in one place to begin with, and each is right at its tick.
fn can_be_snapped(drawn: Sketch, points: [(Int, Fraction)]) -> Bool {
  places = Map.of_pairs(points)
  drawn.written.all(each => places[each.right].minus(places[each.left]) == each.length)
    and List
      .filled_by(points.size - 1, index => points[index].1.is_below(points[index + 1].1))
      .all(is_in_order => is_in_order)
}

// Returns the lines after the sketch, without any * or the padding that one brings to a table.
fn unstarred(output: Str) -> List<Text> {
  (graphs, tables) = (output.cut_text("\n\n").1 else "").cut_text("\nBeam\n")
  rows = (tables else "").lines().filter(line => not line.contains("* Estimated"))
  [graphs] + rows.map(line => line.replace("*", "").words().list().join(" "))
}

// Returns the unit of each point's position, with any *, and the * that begins the note. Where the
// cabin is for an extreme isn't a point.
fn stars_in(output: Str) -> List<Text> {
  ["Beam", "Loads", "Support forces", "Extreme support forces"]
    .flat_map(title => section_of(output, title))
    .map(
      line => line.trim()
        .cut_text("  W ").0
        .words()
        .filter(word => word is "m" | "m*" | "*")
        .join(" ")
    )
}

type WideGap = Int where 7 <= it <= 12

test "a snapped sketch is reported as if dimensions had put its points there, or is refused" (
  sample: Sample,
  gaps: [WideGap; 6],
  seed: u64,
) {
  var rng = random.new(seed)
  typing = Typing {
    margin: 1,
    gaps: [gaps[0], gaps[1], gaps[2], gaps[3], gaps[4], gaps[5]],
    is_chained: rng.below(3) > 0,
    has_shafts: false,
  }

  // Some point loads are given a name, and some dimensions are left out.
  var drawing = List<Text>(), dimensions = List<Text>()
  for line in sample.typed(typing).lines() {
    if line.contains(" m") {
      dimensions.push(line)
    } else if line.ends_with(" N") and rng.below(2) == 0 {
      drawing.push("{" ".repeat(line.size - line.trim().size)}W {line.trim()}")
    } else {
      drawing.push(line)
    }
  }

  // Every other link of a chain leaves dimensions that aren't tied to each other.
  if rng.below(2) == 0 {
    dimensions = List.filled_by(dimensions.size.ceil_div(2), index => dimensions[2 * index])
  } else {
    rng.shuffle(edit dimensions)
    dimensions.truncate(1 + rng.below(dimensions.size.ceil_div(2)))
  }

  quick = (drawing + dimensions).join("\n")
  travel: Str? = if quick.contains("W") and rng.below(2) == 0 { "W" } else { none }
  drawn = sketch.parse(quick)
  for hundredths in [25, 35, 100, 150] {
    step = step_of("{hundredths} cm")
    points = snapped_by_hand(drawn, fraction.of(hundredths, 100))
    output = report.write(quick, travel, step) catch e {
      expect "{e}".contains("snap") and not can_be_snapped(drawn, points)
      continue
    }

    expect can_be_snapped(drawn, points)
    lines = points[1..].map(((column, at)) => " |{"{at}m".pad_end(column - 2, '-')}|")
    expect unstarred(output) == unstarred(report.write((drawing + lines).join("\n"), travel))
    expect stars_in(output) == stars_in(report.write(quick, travel))
  }
}

test "a sketch with no estimates is left as it is, whatever the step" (seed: u64) {
  var rng = random.new(seed)
  text = typist.typed(Plan(edit rng), :clear, edit rng).text()
  step = step_of(pick(edit rng, ["1mm", "0.7m", "5in", "100m"]))
  expect report.write(text, step: step) == report.write(text)
}

test "a loose dimension that isn't a whole number of steps is refused" with scenarios {
  lines = [
    "        6 kN     6 kN",
    "          v        v",
    "  =================================",
    "  ^                               o",
    "          |<1.35 m>|",
    "  |<------------ 8 m ------------>|",
  ]

  expect_refusal("--snap 0.5m", lines, "line 5, column 13", "whole number of steps")
}
