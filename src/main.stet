// beams [--travel NAME] [--snap STEP] [FILE]
//
// Reads a sketch from the named file or standard input, and prints its solution.
import cli
import io
import system
import ./grid { Step }
import ./report

// Solves a beam that's sketched in text, and draws its shear and bending diagrams underneath.
//
// Draw the beam as a line of =, with a ^ under it for each support. Above it, put a v with a label
// such as 10 kN for a weight, or vvvvv with 2 kN/m for a spread load. Below it, give true lengths
// as in |<-- 2 m -->|<-- 4 m -->|. A line that begins with # is a note.
//
// With --travel, every point load with that name, as in cabin 10 kN, crosses the beam as one cabin.
// The results are then the worst of the whole trip, and say where the cabin is for each.
//
// A point that no dimension fixes is estimated from the spacing, and marked with *. With --snap, it
// moves to the nearest whole number of steps from the leftmost point that has no *.
data Options {
  travel: Text?,          // move the point loads with this name along the beam
  snap: Step?,            // round estimated positions to this length, such as 0.5m or 6in
  file: cli.FileOrDash?,  // the sketch, which is read from standard input if it's left out
}

Options is cli.Cli {
  travel as "--travel NAME", snap as "--snap STEP", file as "FILE"
}

const refused: u8 = 1
const unreadable_input: u8 = 2
const lost_output: u8 = 3

fn read_input(file: cli.FileOrDash?) -> List<u8> {
  reader = io.reader_or_stdin(file?.path())
  reader.read_all()
}

// Prints the message on standard error, with any control characters escaped, and returns the code.
fn report_error(exit_code: u8, message: Str) -> u8 {
  io.report(exit_code, "beams: {system.unquoted_line(message)}")
}

fn main() -> u8 {
  options = cli.read<Options>("beams") catch e { return cli.report(e) }
  input = read_input(options.file) catch e { return report_error(unreadable_input, "{e}") }
  text = input.utf8() else return report_error(unreadable_input, "the sketch isn't UTF-8 text")
  output = report.write(text.trim_prefix("\u{feff}"), options.travel, options.snap) catch e {
    return report_error(refused, "{e}")
  }

  io.with_stdout(add => add(output)) catch e {
    return report_error(lost_output, "the output is incomplete: {e}")
  }

  0
}
