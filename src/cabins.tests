// Whole reports of a cabin's trip.
import server/scenarios { run_command }
import ./main { expect_refusal, with_tool }
import ./page
import ./printed { expect_report, lines_under, section_of }
import ./report

test "one load on a simple span" {
  output = """
          cabin 10 kN
               v
       =========================
       ^                       o
       |<-------- 6 m -------->|

    Shear envelope (kN)
       ██▄▄▄                      10
       ████████▄▄▄
       ██████████████▄▄▄
       ████████████████████▄▄▄▄
       ─────────────────────────  0
        ▀▀▀▀████████████████████
               ▀▀▀██████████████
                     ▀▀▀████████
                           ▀▀▀██  -10

    Bending moment envelope (kN·m)
                ▄█████▄           15
              ▄█████████▄
            ▄█████████████▄
           ▄███████████████▄
          ▄█████████████████▄
         ▄███████████████████▄
        ▄█████████████████████▄
        ███████████████████████
       ─────────────────────────  0

    Beam
      from 0 m to 6 m

    Loads
      cabin 10 kN  travels  10 kN down

    Extreme support forces
      pin     at 0 m  10 kN up  cabin at 0 m
      pin     at 0 m  0 kN      cabin off the beam
      roller  at 6 m  10 kN up  cabin at 6 m
      roller  at 6 m  0 kN      cabin off the beam

    Peaks
      positive shear  10 kN    at 0 m  cabin just right of 0 m
      negative shear  -10 kN   at 6 m  cabin just left of 6 m
      sagging moment  15 kN·m  at 3 m  cabin at 3 m
    """
  expect_report(output, travel: "cabin")
}

test "a cabin among other loads, on a beam with an overhang" {
  output = """
    # Station beam, with a cabin on the overhang
                 3 kN/m               cabin 10 kN
      v v v v v v v v v v v v v v v        |
                                           v
      ======================================
      ^                           o
      A                           B
      |<---------- 7 m ---------->|<- 2 m >|

    Shear envelope (kN)
      ██▄▄                                    20.5
      ██████▄▄▄
      ███████████▄▄               ██████████
      ████████████████▄▄▄         ██████████
      ──────────────────────────────────────  0
                ▀▀▀████████████████
                      ▀▀███████████
                          ▀▀▀██████
                               ▀▀██           -20.5

    Bending moment envelope (kN·m)
               ▄▄███████▄▄                    35.875
            ▄███████████████▄
          ▄███████████████████▄
        ▄███████████████████████▄
       ▄█████████████████████████▄
      ──────────────────────────────────────  0
                           ▀▀████████████▀▀
                               ▀██████▀▀
                                 ▀█▀          -20

    Beam
      from 0 m to 9 m

    Loads
      3 kN/m       from 0 m to 7 m  21 kN down
      cabin 10 kN  travels          10 kN down

    Extreme support forces
      A (pin)     at 0 m  20.5 kN up             cabin at 0 m
      A (pin)     at 0 m  107/14 ≈ 7.643 kN up   cabin at 9 m
      B (roller)  at 7 m  327/14 ≈ 23.357 kN up  cabin at 9 m
      B (roller)  at 7 m  10.5 kN up             cabin off the beam

    Peaks
      positive shear  20.5 kN      at 0 m    cabin just right of 0 m
      negative shear  -20.5 kN     at 7 m    cabin just left of 7 m
      sagging moment  35.875 kN·m  at 3.5 m  cabin at 3.5 m
      hogging moment  -20 kN·m     at 7 m    cabin at 9 m
    """
  expect_report(output, travel: "cabin")
}

test "two loads whose dimension isn't tied to the beam" {
  output = """
       W = 6 kN      W = 6 kN
              v       v
      =================================
      ^                               o
              |<-2 m->|
      |<------------ 8 m ------------>|

    Shear envelope (kN)
      ██▄▄▄▄                             10.5
      █████████▄▄▄▄
      ████████████████▄▄▄▄
      ███████████████████████▄▄▄▄▄▄▄▄▄
      ─────────────────────────────────  0
       ▀▀▀▀▀▀▀▀▀███████████████████████
                   ▀▀▀▀████████████████
                          ▀▀▀▀█████████
                                 ▀▀▀▀██  -10.5

    Bending moment envelope (kN·m)
                ▄▄█████████▄▄            18.375
              ▄███████████████▄
            ▄███████████████████▄
           ▄█████████████████████▄
          █████████████████████████
         ███████████████████████████
        █████████████████████████████
       ███████████████████████████████
      ─────────────────────────────────  0

    Beam
      from 0 m to 8 m

    Loads
      W = 6 kN  travels            6 kN down
      W = 6 kN  travels 2 m ahead  6 kN down

    Extreme support forces
      pin     at 0 m  10.5 kN up  W at 0 m
      pin     at 0 m  0 kN        W off the beam
      roller  at 8 m  10.5 kN up  W at 6 m
      roller  at 8 m  0 kN        W off the beam

    Peaks
      positive shear  10.5 kN      at 0 m    W just right of 0 m
      negative shear  -10.5 kN     at 8 m    W just left of 6 m
      sagging moment  18.375 kN·m  at 3.5 m  W at 3.5 m
    """
  expect_report(output, travel: "W")
}

test "a cabin that's partly off a beam with two overhangs" {
  output = """
      cabin 8 kN        cabin 12 kN      motor 2 kN
          v                   v               v
      =========================================
              ^                       o
              A                       B
      |<-2 m->|<-------- 6 m -------->|<-2 m->|
          |<------ 5 m ------>|

    Shear envelope (kN)
                                      █████████  14
              ████▄▄▄▄▄▄▄▄▄           █████████
              ███████████████▄▄       █████████
              █████████████████████████████████
      ─────────────────────────────────────────  0
      █████████████████████████████████
      █████████      ▀▀████████████████
      █████████           ▀▀▀▀▀▀▀██████
      ▀▀▀▀▀▀▀▀▀                    ▀▀██          -14

    Bending moment envelope (kN·m)
                    ▄▄▄████▄▄                    ≈16.056
                 ▄▄█████████████▄▄
               ▄████████████████████▄
      ─────────────────────────────────────────  0
       ▀█████████████████████████████████████▀
         ▀██████████████████████████████████▀
           ▀█████████████▀▀▀ ▀▀▀▀█████████▀
            ▀██████▀▀▀            ▀██████
              ▀                     ▀▀█▀         -28

    Beam
      from 0 m to 10 m

    Loads
      cabin 8 kN   travels            8 kN down
      cabin 12 kN  travels 5 m ahead  12 kN down
      motor 2 kN   at 10 m            2 kN down

    Extreme support forces
      A (pin)     at 2 m  16 kN up                                       cabin at 0 m
      A (pin)     at 2 m  10/3 ≈ 3.333 kN down (it holds the beam down)  cabin at 10 m
      B (roller)  at 8 m  68/3 ≈ 22.667 kN up                            cabin at 5 m
      B (roller)  at 8 m  4/3 ≈ 1.333 kN down (it holds the beam down)   cabin at -5 m

    Peaks
      positive shear  14 kN                 at 8 m             cabin just right of 3 m
      negative shear  -14 kN                at 8 m             cabin just left of 3 m
      sagging moment  289/18 ≈ 16.056 kN·m  at 29/6 ≈ 4.833 m  cabin at -1/6 ≈ -0.1667 m
      hogging moment  -28 kN·m              at 8 m             cabin at 5 m
    """
  expect_report(output, travel: "cabin")
}

test "a cantilever, with a distance ahead that's estimated" {
  output = """
     grip: 3 kip    grip
          |         1 kip
          v           v
      ========================|
      |<------- 12 ft ------->|

    Shear envelope (kip)
      ─────────────────────────  0
      █████████████████████████
      █████████████████████████
      █████████████████████████
      █████████████████████████
      █████████████████████████
      █████████████████████████
                  █████████████
                  █████████████  -4

    Bending moment envelope (kip·ft)
      ─────────────────────────  0
       ▀▀██████████████████████
           ▀▀██████████████████
              ▀▀███████████████
                  ▀████████████
                     ▀█████████
                       ▀▀██████
                          ▀████
                             ▀█  -42

    Beam
      from 0 ft to 12 ft
      * Estimated from character spacing, as no dimension fixes it. The results depend on it.

    Loads
      grip: 3 kip  travels              3 kip down
      grip 1 kip   travels 6 ft* ahead  1 kip down

    Extreme support forces
      built-in end  at 12 ft  4 kip up             grip at 0 ft
      built-in end  at 12 ft  0 kip                grip off the beam
      built-in end  at 12 ft  0 kip·ft             grip off the beam
      built-in end  at 12 ft  42 kip·ft clockwise  grip at 0 ft

    Peaks
      negative shear  -4 kip      at 6 ft   grip at 0 ft
      hogging moment  -42 kip·ft  at 12 ft  grip at 0 ft
    """
  expect_report(output, travel: "grip")
}

test "a title with a # leaves the cabin whole, and a label with a longer name stays put" {
  output = """
    # Station beam
       cabin 5 kN   cabin 5 kN    parked cabin 3 kN
                v     v             v
      ===============================
      ^                             o
      O1                            O2
      |<- 2 m ->|1.2 m|
      |<----------- 6 m ----------->|

    Shear envelope (kN)
      ██▄▄▄▄                           9
      █████████▄▄▄
      ████████████████▄▄▄
      ██████████████████████▄▄▄▄▄▄▄▄
      ───────────────────────────────  0
       ▀▀▀▀▀▀▀▀██████████████████████
                  ▀▀▀████████████████
                         ▀▀▀█████████
                               ▀▀▀▀██  -9

    Bending moment envelope (kN·m)
                ▄▄███████▄▄            12.15
              ▄█████████████▄
            ▄█████████████████▄
           █████████████████████
          ███████████████████████
         █████████████████████████
        ███████████████████████████
       █████████████████████████████
      ───────────────────────────────  0

    Beam
      from 0 m to 6 m

    Loads
      cabin 5 kN         travels              5 kN down
      cabin 5 kN         travels 1.2 m ahead  5 kN down
      parked cabin 3 kN  at 6 m               3 kN down

    Extreme support forces
      O1 (pin)     at 0 m  9 kN up   cabin at 0 m
      O1 (pin)     at 0 m  0 kN      cabin off the beam
      O2 (roller)  at 6 m  12 kN up  cabin at 4.8 m
      O2 (roller)  at 6 m  3 kN up   cabin off the beam

    Peaks
      positive shear  9 kN        at 0 m    cabin just right of 0 m
      negative shear  -9 kN       at 6 m    cabin just left of 4.8 m
      sagging moment  12.15 kN·m  at 2.7 m  cabin at 2.7 m
    """
  expect_report(output, travel: "cabin")
}

test "a cabin with an upward load, on a cantilever" {
  output = """
       cabin 8 kN   cabin 2 kN
              |       ^
              v       |
      |========================
      |<-2 m->|<-2 m->|<-2 m->|

    Shear envelope (kN)
      ▄▄▄▄▄▄▄▄▄▄▄▄▄▄▄▄▄▄▄▄▄▄▄▄▄  8
      █████████████████████████
      █████████████████████████
      █████████████████████████
      █████████████████████████
      █████████████████████████
      █████████████████████████
      ─────────────────────────  0
      █████████████████████████
      ▀▀▀▀▀▀▀▀▀▀▀▀▀▀▀▀▀▀▀▀▀▀▀▀▀  -2

    Bending moment envelope (kN·m)
      ▄▄▄▄▄▄▄▄▄▄▄▄▄▄▄▄▄▄▄▄▄▄▄▄   4
      ─────────────────────────  0
      ██████████████████████▀▀
      ███████████████████▀
      ████████████████▀
      ████████████▀▀
      █████████▀▀
      ██████▀
      ███▀
      ▀                          -48

    Beam
      from 0 m to 6 m

    Loads
      cabin 8 kN  travels            8 kN down
      cabin 2 kN  travels 2 m ahead  2 kN up

    Extreme support forces
      built-in end  at 0 m  8 kN up                             cabin just right of 4 m
      built-in end  at 0 m  2 kN down (it holds the beam down)  cabin at -2 m
      built-in end  at 0 m  48 kN·m anticlockwise               cabin at 6 m
      built-in end  at 0 m  4 kN·m clockwise                    cabin at 0 m

    Peaks
      positive shear  8 kN      at 0 m  cabin just right of 4 m
      negative shear  -2 kN     at 0 m  cabin just right of -2 m
      sagging moment  4 kN·m    at 0 m  cabin at 0 m
      hogging moment  -48 kN·m  at 0 m  cabin at 6 m
    """
  expect_report(output, travel: "cabin")
}

const span = "\n=========================\n^                       o\n|<-------- 6 m -------->|\n"

fn rows_under(title: Str, text: Str) -> List<Text> { lines_under(title, [text], travel: "W") }

test "a name has to match exactly, and a load with another stays put" {
  loads = "W: 1 kN  w 1 kN  W2 1 kN\nv        v       v"
  expect rows_under("Loads", loads + span) == [
    "W: 1 kN  travels     1 kN down",
    "w 1 kN   at 2.25 m*  1 kN down",
    "W2 1 kN  at 4.25 m*  1 kN down",
  ]
}

test "words apart from a label may make the name that travels, and never make an empty one" {
  text = "full\nW 1 kN   W\nv        2 kN\n         v" + span
  expect section_of(report.write(text, "full W"), "Loads").map(row => row.contains("travels"))
    == [true, false]
  expect report.write(text, "") fails page.Mistake { at: none, .. }
}

test "the note about estimates is printed just if a * is" {
  expect rows_under("Beam", "     W 1 kN\n     v" + span).size == 1
  expect rows_under("Beam", "     W 1 kN   2 kN\n     v        v" + span).size == 2
  expect rows_under("Beam", "     W 1 kN   W 2 kN\n     v        v" + span).size == 2

  // A load that stays put has its own *, even in the cabin's column.
  expect rows_under("Beam", "     W 1 kN\n     v\n     2 kN\n     v" + span).size == 2
}

test "loads that are drawn in one column are no distance apart, and that's no estimate" {
  text = "     W 1 kN\n     v\n     W 2 kN\n     v" + span
  expect rows_under("Beam", text) == ["from 0 m to 6 m"]
  expect rows_under("Loads", text)
    == ["W 1 kN  travels            1 kN down", "W 2 kN  travels 0 m ahead  2 kN down"]
}

test "a figure that's always zero has no place, and no position" {
  expect rows_under("Peaks", "  W 0 kN\n  v" + span)
    == ["shear   0 kN    everywhere", "moment  0 kN·m  everywhere"]
}

type LabelName = unnamed | cabin | parked_cabin
type Words = no_words | over_label | far_over | left_of_arrow | right_of_arrow

// A load with a name in its label, words apart from that, both or neither.
data Hanger { name: LabelName, words: Words }

fn Hanger.written_name(self) -> Text {
  if @name == :unnamed { "" } else { @name.name.replace("_", " ") }
}

fn Hanger.words_at(self, place: Words) -> Str {
  if @words == place { "Up line" } else { "" }
}

// Returns four lines of 24 columns, with the arrow in column 8.
fn Hanger.lines(self, weight: Int) -> List<Text> {
  [
    "     {@words_at(:far_over)}",
    "     {@words_at(:over_label)}",
    "     " + "{@written_name()} {weight} kN".trim(),
    "{@words_at(:left_of_arrow).pad_end(8)}v {@words_at(:right_of_arrow)}",
  ].map(line => line.pad_end(24))
}

test "a load whose label names the cabin travels, or is refused for the words apart from it" (
  hangers: [Hanger; 3],
) {
  drawn = List.filled_by(3, index => hangers[index].lines(index + 1))
  lines = List.filled_by(4, row => drawn.map(each => each[row]).join(""))
    + ["=".repeat(72), "^".pad_end(71) + "o", "|6 m".pad_end(71, '-') + "|"]
  text = lines.join("\n")
  is_changed = hangers.any(each => each.name == :cabin and each.words != :no_words)

  output = report.write(text, "cabin") catch e {
    reason = if is_changed { "\"Up line cabin\"" } else { "no load is named" }
    expect (text, "{e}".contains(reason)) == (text, true)
    expect is_changed or hangers.all(each => each.name != :cabin)
    return
  }

  travels = section_of(output, "Loads").map(line => line.contains("travels"))
  expect (text, travels) == (text, hangers.map(each => each.name == :cabin))
  expect not is_changed
}

test "an unstable beam is refused before a name that no load has" with scenarios {
  lines = [
    "        10 kN",
    "          v",
    "  =========================",
    "  o                       o",
    "  |<-2 m->|<---- 4 m ---->|",
  ]

  expect_refusal("--travel cabin", lines, "the beam is unstable", "only on rollers")
}

test "a title over a label doesn't leave half of the cabin behind" with scenarios {
  lines = [
    "                Station beam",
    "   cabin 5 kN   cabin 5 kN",
    "            v     v",
    "  ===============================",
    "  ^                             o",
    "  |<- 2 m ->|1.2 m|",
    "  |<----------- 6 m ----------->|",
  ]

  expect_refusal("--travel cabin", lines, "line 2, column 17", "\"Station beam cabin\"")
  with_tool(() => {
    expect run_command("", input: lines.join("\n")).stdout.contains("Station beam cabin 5 kN")
  })
}
