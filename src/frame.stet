// Reads the beam's line and its supports from a page.
import unicode
import ./attach { Area }
import ./beam { SupportKind }
import ./page { Cell, Label, Mistake, Page, Stroke, mistake }

pub data DrawnSupport { kind: SupportKind, column: Int, area: Area, name: Text = "" }

// `left` and `right` are the columns of the beam's ends. The supports are in order from the left.
pub data Frame { row: Int, left: Int, right: Int, supports: List<DrawnSupport> = [] }

pub fn Frame.spans(self, column: Int) -> Bool { @left <= column <= @right }

pub fn Frame.has_wall_top(self, at: Cell) -> Bool {
  @supports.any(
    each => each.kind == :wall and Cell { row: each.area.top, column: each.column } == at
  )
}

pub fn read_beam(edit drawing: Page) -> Frame {
  starts =
    drawing.cells_where((at, _) => [0, 1, 2].all(step => drawing.has(at.moved(0, step), :beam)))
  start = starts.first() else fail Mistake {
    at: none,
    message: "there's no beam: draw it as a line of =, as in =======",
  }

  var frame = Frame { row: start.row, left: start.column, right: start.column - 1 }
  while drawing.erase(Cell { row: frame.row, column: frame.right + 1 }, :beam) { frame.right += 1 }

  if drawing.cells_where((_, stroke) => stroke == :beam).first() is some(stray) {
    fail mistake(
      stray,
      "this = is apart from the beam, which has to be one line with no gaps or hinges",
    )
  }

  frame
}

// Call this once the dimension lines are read, so that their dashes aren't taken for the ground.
pub fn Frame.read_supports(edit self, edit drawing: Page) {
  left_wall = erase_wall(edit drawing, Cell { row: @row, column: @left - 1 }, -1)
  right_wall = erase_wall(edit drawing, Cell { row: @row, column: @right + 1 }, 1)
  if left_wall is not none { @left -= 1 }
  if right_wall is not none { @right += 1 }

  var supports =
    drawing.cells_where((at, _) => at.row == @row + 1).filter_map(at => @support_at(drawing, at))
  var wheels = List<Cell>()
  for support in supports {
    if not @spans(support.column) {
      fail mistake(
        Cell { row: @row + 1, column: support.column },
        "this support isn't under the beam",
      )
    }

    wheels.extend(erase_with_base(edit drawing, @row + 1, support.area))
  }

  for wheel in wheels { put_on_wheel(edit supports, wheel.column) }

  if left_wall is some(top) { supports.insert(0, @wall_from(top)) }
  if right_wall is some(top) { supports.push(@wall_from(top)) }

  names = drawing.take_labels(label => label.at.row >= @row and label.quantity is none)
  for name in names { check_hides_no_wheel(name) }
  for index, label in attach.labels_for(supports.map(support => support.area), names, :support) {
    if label is some(name) { supports[index].name = name.text }
  }

  @supports = supports
}

// A wheel is a letter too, so a name that touches a roller swallows it.
fn check_hides_no_wheel(name: Label) {
  letters = unicode.nfc(name.text).char_list()
  if has_wheels_before_capital(letters) or has_wheels_before_capital(letters.reversed()) {
    fail mistake(
      name.at,
      "\"{name.text}\" could be a wheel that touches a name: put a space between them, or choose "
        + "another name",
    )
  }
}

// Returns whether the letters begin with wheels and then a capital, which may be an O, as in oO1.
fn has_wheels_before_capital(letters: [Char]) -> Bool {
  for index in 1..letters.size {
    if letters[index - 1] is not 'o' | 'O' { return false }
    if unicode.is_upper(letters[index]) { return true }
  }

  false
}

fn Frame.wall_from(self, top: Cell) -> DrawnSupport {
  DrawnSupport {
    kind: :wall,
    column: top.column,
    area: Area { top: top.row, bottom: @row + 1, left: top.column, right: top.column },
  }
}

// Erases a line of | that passes through `at`, with the hatching behind it, if there is one.
// Returns its top.
fn erase_wall(edit drawing: Page, at: Cell, outward: Int) -> Cell? {
  if not drawing.has(at, :upright) { return none }
  var top = at
  while drawing.has(top.moved(-1, 0), :upright) { top = top.moved(-1, 0) }
  var face = top
  while drawing.erase(face, :upright) {
    var behind = face.moved(0, outward)
    while drawing.erase(behind, :slash) or drawing.erase(behind, :backslash) {
      behind = behind.moved(0, outward)
    }

    face = face.moved(1, 0)
  }

  top
}

// Returns the support whose leftmost stroke is at `at`, just under the beam.
fn Frame.support_at(self, drawing: Page, at: Cell) -> DrawnSupport? {
  last = try last_column_of_support(drawing, at)

  // The apex of /\ is between two columns. It takes the left one, unless the right is a beam end.
  (left_of_apex, right_of_apex) = ((at.column + last) / 2, (at.column + last + 1) / 2)
  column = if right_of_apex == @left or right_of_apex == @right {
    right_of_apex
  } else {
    left_of_apex
  }

  area = Area { top: @row, bottom: at.row, left: at.column, right: last }
  DrawnSupport { kind: if drawing.has(at, :wheel) { :roller } else { :pin }, column, area }
}

fn last_column_of_support(drawing: Page, at: Cell) -> Int? {
  match try drawing.strokes.get(at) {
    :caret | :triangle | :wheel => at.column
    :slash => {
      var next = at.moved(0, 1)
      while drawing.has(next, :underscore) { next = next.moved(0, 1) }
      if drawing.has(next, :backslash) { next.column } else { none }
    }
    else => none
  }
}

pub const base_strokes: List<Stroke> = [:slash, :backslash, :underscore, :dash, :wheel]

// Erases a support, and the base, wheels and hatched ground that touch it from below. Returns
// those wheels.
fn erase_with_base(edit drawing: Page, row: Int, area: Area) -> List<Cell> {
  var erased = List<Cell>(), wheels = List<Cell>()
  for column in area.left..=area.right {
    _ = drawing.strokes.swap_remove(Cell { row, column })
    erased.push(Cell { row, column })
  }

  while erased.pop() is some(at) {
    for down in 0..=1 {
      for across in -1..=1 {
        next = at.moved(down, across)
        if next.row == row { continue }
        if drawing.has(next, :wheel) { wheels.push(next) }
        if base_strokes.any(stroke => drawing.erase(next, stroke)) { erased.push(next) }
      }
    }
  }

  wheels
}

// The ground may join one support to another's wheels, so a wheel goes to whichever is nearest.
fn put_on_wheel(edit supports: [DrawnSupport], column: Int) {
  distances = supports.map(each => max(each.area.left - column, column - each.area.right))
  nearest = distances.min()
  for index, distance in distances {
    if distance == nearest { supports[index].kind = :roller }
  }
}
