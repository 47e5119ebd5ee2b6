import ./beam { Beam, Load }
import ./samples { point, spread, support }

fn drawn(loads: [Load], effect: Effect, positions: [Int]) -> List<Text> {
  subject = Beam { length: whole(8), supports: [support(:pin, 0), support(:pin, 8)], loads }
  draw(Diagram(subject, subject.reactions()), effect, positions.map(at => whole(at)), whole(1))
}

const even_spacing: List<Int> = [0, 1, 2, 3, 4, 5, 6, 7, 8]

test "the column under a point load shows both sides of its jump" {
  expect drawn([point(2, 4)], :shear, even_spacing) == [
    "███        3",
    "███      ",
    "███      ",
    "███      ",
    "███      ",
    "███      ",
    "─────────  0",
    "  ███████",
    "  ███████  -1",
  ]
}

test "a spread load bends a beam in a parabola" {
  expect drawn([spread(0, 8, 2)], :moment, even_spacing) == [
    "   ▄█▄     16",
    "   ███   ",
    "  █████  ",
    "  █████  ",
    " ▄█████▄ ",
    " ███████ ",
    " ███████ ",
    " ███████ ",
    "─────────  0",
  ]
}

test "a peak between two columns is drawn in the nearer one" {
  expect drawn([spread(0, 8, 2)], :moment, [0, 1, 6, 8])[0] == "  █   16"
}

test "a value that's tiny beside the peak still shows its sign" {
  // The right support takes (1000 - 7 × 142) / 8.
  lines = drawn([point(1, 1000), point(7, -142)], :shear, even_spacing)
  expect lines[lines.size - 2..] == ["─────────  0", " ███████▀  -142.75"]
}

test "a beam with no loads has just an axis" { expect drawn([], :shear, [0, 4, 8]) == ["───  0"] }
