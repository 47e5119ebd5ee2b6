// Splits a sketch into drawing strokes and labels, each at its place on the page.
import scan { Scanner }
import unicode
import ./fraction
import ./units { Quantity }

// Both count from 0, and columns are those of a terminal, where some characters take two.
pub data Cell { row: Int, column: Int }

pub fn Cell.moved(self, rows: Int, columns: Int) -> Cell {
  Cell { row: @row + rows, column: @column + columns }
}

// Marks that have one space between them are this many columns apart. Under the beam, that's as
// good as touching.
pub const across_a_space = 2

pub fn is_within_a_space(column: Int, other: Int) -> Bool {
  (column - other).abs() <= across_a_space
}

// Returns the nearer of the next cell and the one across a space, if either passes the test. `step`
// is -1 to look left, and 1 to look right.
pub fn Cell.find_within_a_space(self, step: Int, test: fn(Cell) -> Bool) -> Cell? {
  [@moved(0, step), @moved(0, across_a_space * step)].first_where(test)
}

// Why a sketch can't be read, and where, unless it's about the whole sketch.
pub data Mistake { at: Cell?, message: Text }

pub Mistake is Shown {
  fn text(self) -> Text {
    at = @at else return @message
    "line {at.row + 1}, column {at.column + 1}: {@message}"
  }
}

pub fn mistake(at: Cell, message: Str) -> Mistake { Mistake { at, message } }

pub table Stroke | characters: Str {
  beam           | "=═"
  upright        | "|│"
  cross          | "+├┤┼"
  dash           | "-─"
  underscore     | "_"
  slash          | "/"
  backslash      | "\\"
  caret          | "^▲"
  triangle       | "△Δ∆"
  wheel          | "oO○"
  down           | "vV↓▼"
  up             | "↑"
  left           | "<←"
  right          | ">→"
}

fn stroke_of(character: Char) -> Stroke? {
  Stroke.all.first_where(stroke => stroke.characters.chars.has(character))
}

// A name, a quantity or both, as in "A", "10 kN" or "cabin = 10 kN". `last` is its last column.
pub data Label { at: Cell, last: Int, text: Text, quantity: Quantity?, name: Text = "" }

// This is for a label that was picked out by its unit.
pub fn Label.chosen_quantity(self) -> Quantity {
  @quantity else panic("a label with a unit has a quantity")
}

pub fn Label.end(self) -> Cell { Cell { row: @at.row, column: @last } }

// Each reader removes what it understands, so whatever is left in the end is a mistake.
pub data Page { strokes: Map<Cell, Stroke> = Map(), labels: List<Label> = [] }

pub fn Page.has(self, at: Cell, stroke: Stroke) -> Bool { @strokes.get(at) == stroke }

pub fn Page.has_tick(self, at: Cell) -> Bool { @strokes.get(at) is some(:upright | :cross) }

pub fn Page.has_head(self, at: Cell) -> Bool { @strokes.get(at) is some(:left | :right) }

// Removes the stroke if it's there, and returns whether it was.
pub fn Page.erase(edit self, at: Cell, stroke: Stroke) -> Bool {
  @has(at, stroke) and @strokes.swap_remove(at) is not none
}

// Returns the cells with strokes that pass the test, in reading order.
pub fn Page.cells_where(self, test: fn(Cell, Stroke) -> Bool) -> List<Cell> {
  @strokes
    .filter_map((at, stroke) => if test(at, stroke) { at } else { none })
    .sorted_by(at => (at.row, at.column))
}

// Removes and returns the labels that pass the test.
pub fn Page.take_labels(edit self, test: fn(Label) -> Bool) -> List<Label> {
  taken = @labels.filter(test)
  @labels.retain(label => not test(label))
  taken
}

pub fn parse(text: Str) -> Page {
  var page = Page {}
  for row, line in text.lines() {
    if not line.trim_start().starts_with("#") { page.add_line(row, line) }
  }

  page
}

fn Page.add_line(edit self, row: Int, line: Str) {
  var scanner = scan.new(line), column = 0
  while scanner.peek() is some(character) {
    at = Cell { row, column }
    start = scanner.offset()
    if starts_label(scanner) {
      if starts_number(scanner) { @check_no_slash_before(at) }
      (name, quantity) = read_label(edit scanner, at)
      if quantity?.unit.force_part() is not none { check_no_minus(line[..start], at) }
      text = scanner.text_since(start)
      last = column + unicode.display_width(text) - 1
      @labels.push(Label { at, last, text, quantity, name })
    } else if stroke_of(character) is some(stroke) {
      @strokes[at] = stroke
      _ = scanner.next()
    } else if character is ' ' | '\u{a0}' {
      _ = scanner.next()
    } else if character == '\t' {
      fail mistake(at, "a tab has no fixed width, so line the sketch up with spaces")
    } else {
      fail mistake(at, "'{character}' isn't part of a sketch (begin a line of notes with #)")
    }

    column += unicode.display_width(scanner.text_since(start))
  }
}

// Near a support, the / of "/3 m" would pass for hatching, and the length be read as 3 m.
fn Page.check_no_slash_before(self, number: Cell) {
  if @has(number.moved(0, -1), :slash) {
    fail mistake(number.moved(0, -1), "this / has no number before it, as 10/3 has")
  }
}

// `before` is the text left of a load's label. A - at its end would pass for part of a bar.
fn check_no_minus(before: Str, label: Cell) {
  if before.ends_with("_-") or before.ends_with("─-") {
    fail mistake(
      label.moved(0, -1),
      "this - looks like a minus sign: let the arrow give the direction",
    )
  }
}

fn starts_label(scanner: Scanner) -> Bool { starts_number(scanner) or starts_name(scanner) }

fn starts_number(scanner: Scanner) -> Bool {
  scanner.rest.trim_prefix(".").get(0) is some(byte) and byte.is_digit()
}

// A word such as vvv or o is part of the drawing, unless it's given a value, as in "V = 5 kN".
fn starts_name(scanner: Scanner) -> Bool {
  if not (scanner.peek() is some(first) and unicode.is_letter(first)) { return false }
  var ahead = scanner
  word = ahead.eat_chars_while(is_in_word)
  word.chars.any(letter => stroke_of(letter) is none)
    or (word.char_count() == 1 and eat_equals(edit ahead) and starts_number(ahead))
}

fn is_in_word(character: Char) -> Bool {
  unicode.is_letter(character)
    or character.is_digit()
    or unicode.category(character) is :nonspacing_mark | :spacing_mark
}

// Consumes = or :, with a space on either side. If there's neither, it consumes just one space.
fn eat_equals(edit scanner: Scanner) -> Bool {
  _ = scanner.eat(" ")
  if not (scanner.eat("=") or scanner.eat(":")) { return false }
  _ = scanner.eat(" ")
  true
}

// Returns the name, without any = or :, and the quantity. The words of a label are one space apart.
fn read_label(edit scanner: Scanner, at: Cell) -> (Text, Quantity?) {
  start = scanner.offset()
  var name = ""
  while not starts_number(scanner) {
    word = scanner.eat_chars_while(is_in_word)
    if starts_number(scanner) { fail runs_into_number(word, at) }
    name = scanner.text_since(start)

    var ahead = scanner
    has_equals = eat_equals(edit ahead)
    if not (starts_number(ahead) or (starts_name(ahead) and not has_equals)) {
      check_hides_no_quantity(name, at)
      return (name, none)
    }

    scanner = ahead
  }

  (name, read_quantity(edit scanner, at))
}

fn runs_into_number(name: Str, at: Cell) -> Mistake {
  mistake(at, "\"{name}\" runs into a number: put a space or = after a name")
}

// Over a row of arrows, "P10 kN" would pass for the row's name, and its force would be dropped.
fn check_hides_no_quantity(name: Str, at: Cell) {
  last_digit = name.bytes.find_last_where(byte => byte.is_digit()) else return
  if units.parse(name[last_digit + 1..].trim()) is not none { fail runs_into_number(name, at) }
}

const number_characters = ascii_set("0123456789./")

fn read_quantity(edit scanner: Scanner, at: Cell) -> Quantity {
  number = scanner.eat_while(number_characters)
  amount = fraction.parse(number) else fail mistake(at, "\"{number}\" isn't a number")
  _ = scanner.eat(" ")
  symbol = scanner.eat_chars_while(character => is_in_word(character) or character == '/')
  unit = units.parse(symbol) else fail mistake(
    at,
    "{number} needs a unit such as m, kN or kN/m"
      + if symbol.is_empty() { "" } else { ", not \"{symbol}\"" },
  )

  // Such a word may change the meaning, as in "kN m", "kN per m" or "kN each".
  if scanner.rest.starts_with(" ") and starts_name(scan.new(scanner.rest[1..])) {
    fail mistake(at, "a word follows {number} {symbol}: put a name before its number")
  }

  Quantity { amount, unit }
}

// Reads a number and its unit as a sketch has them, if that's all there is.
pub fn parse_quantity(text: Str) -> Quantity? {
  var scanner = scan.new(text)
  quantity = read_quantity(edit scanner, Cell { row: 0, column: 0 }) catch _ { return none }
  if scanner.rest.is_empty() { quantity } else { none }
}
