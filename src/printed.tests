// Helpers for the tests that solve a whole sketch, and read what's printed.
import ./grid { step_of }
import ./report

// Returns the lines under a heading, or none of them if the report lacks it.
pub fn section_of(output: Str, heading: Str) -> List<Text> {
  body = output.cut_text("\n\n{heading}\n").1 else return []
  body.cut_text("\n\n").0.lines().map(line => "{line}")
}

// Solves a sketch, and returns the lines under a heading, without their indentation.
pub fn lines_under(heading: Str, sketch_lines: [Str], travel: Str? = none) -> List<Text> {
  section_of(report.write(sketch_lines.join("\n"), travel), heading).map(line => line.trim())
}

// A report begins with its sketch, so that's written just once.
pub fn expect_report(output: Str, travel: Str? = none, step: Str? = none) {
  typed = output.cut_text("\n\n").0
  expect report.write(typed, travel, step.map(text => step_of(text))) == output + "\n"
}

// Returns the support forces of a sketch that begins with `top`, such as one of those below.
pub fn forces_of(top: Str, lines: [Str]) -> List<Text> {
  lines_under("Support forces", [top, lines.join("\n")])
}

// These are the tops of sketches. Each is followed by its support forces when it spans 6 m, with
// any point load at 2 m.
pub const ten_kn_on_bare_beam = """
          10 kN
            v
    =====================
  """

pub const forces_for_ten_kn: List<Text> = [
  "pin     at 0 m  20/3 ≈ 6.667 kN up",
  "roller  at 6 m  10/3 ≈ 3.333 kN up",
]

pub const twelve_kn_on_span = """
           12 kN
             v
     =========================
     ^                       o
  """

pub const forces_for_twelve_kn: List<Text> = ["pin     at 0 m  8 kN up", "roller  at 6 m  4 kN up"]

pub const row_on_span = """
              2 kN/m
    v v v v v v v v v v v v v
    =========================
    ^                       o
  """

pub const forces_for_row: List<Text> = ["pin     at 0 m  6 kN up", "roller  at 6 m  6 kN up"]

// This goes under a load, on the same beam as the row's.
pub const bare_span = "  =========================\n  ^                       o"
