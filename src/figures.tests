// Reads the printed figures back in their units, and compares them with the beam that was meant.
import random
import ./beam { Beam }
import ./diagram { Diagram, Effect }
import ./envelope { Envelope }
import ./fraction { Fraction, whole, zero }
import ./page
import ./plans { Plan, size_of }
import ./printed { section_of }
import ./report
import ./trip { CabinPosition, Trip }
import ./typist

// Reads a number as in "-2.5" or "20/3".
fn number_in(word: Str) -> Fraction? {
  size = try fraction.parse(word.trim_prefix("-"))
  if word.starts_with("-") { size.negated() } else { size }
}

// A rounded decimal has three places and four digits or more, and is the nearest with its places.
pub fn is_rounding_of(decimal: Str, exact: Fraction) -> Bool {
  value = number_in(decimal) else return false
  places = (decimal.cut('.').1 else "").size
  last_place = number_in("1/1" + "0".repeat(places)) else panic("that's a number")
  not last_place.is_below(value.minus(exact).abs().times(whole(2)))
    and places >= 3
    and not value.abs().over(last_place).is_below(whole(1000))
}

// Says whether "2.5" or "≈6.667" stands for the number.
pub fn is_brief_for(word: Str, exact: Fraction) -> Bool {
  if word.strip_prefix("≈") is some(decimal) {
    is_rounding_of(decimal, exact)
  } else {
    number_in(word) == exact
  }
}

type Digits = Int where 0 <= it <= 8
type Divisor = Int where 1 <= it <= 5000

test "a number reads back exactly, and is a decimal just if six places hold it" (
  top: i32,
  divisor: Divisor,
  zeros: Digits,
) {
  bottom = divisor * Int(10).pow(zeros)
  number = fraction.of(top, bottom)
  shown = "{number}"
  (exact, rounded) = shown.cut_text(" ≈ ")
  is_short = Int(top) * 1_000_000 % bottom == 0
  expect number_in(exact) == number
  expect exact.contains("/") == not is_short
  expect (rounded is some(decimal) and is_rounding_of(decimal, number)) == not is_short
  expect is_brief_for(number.brief(), number)
}

// Stands for a figure, by its value in newtons and meters and the unit that it's printed in.
fn figure(value: Fraction, unit: Str) -> Text {
  "[{value.numerator}/{value.denominator} in {unit}]"
}

// Replaces each figure as above, and leaves single spaces between the words.
fn read_back(line: Str) -> Text {
  words = line.words().list()
  var read = List<Text>(), index = 0
  while words.get(index) is some(word) {
    index += 1
    number = number_in(word) else {
      read.push(word)
      continue
    }

    if words[index] == "≈" and is_rounding_of(words[index + 1], number) { index += 2 }
    unit = words[index].trim_suffix(",")
    read.push(figure(number.times(size_of(unit)), unit) + words[index][unit.size..])
    index += 1
  }

  read.join(" ")
}

// What the report has to say, in these units.
data Expected { plan: Plan, subject: Beam, length: Text, force: Text }

fn Expected.moment(self) -> Text { "{@force}·{@length}" }

fn Expected.place(self, from: Fraction, to: Fraction) -> Text {
  if from == to { return "at {figure(from, @length)}" }
  "from {figure(from, @length)} to {figure(to, @length)}"
}

fn directed(value: Fraction, unit: Str, positive: Str, negative: Str) -> Text {
  if zero.is_below(value) { return "{figure(value, unit)} {positive}" }
  if value.is_below(zero) { return "{figure(value.negated(), unit)} {negative}" }
  figure(zero, unit)
}

fn Expected.loads(self) -> List<Text> {
  @plan.loads.map(each => {
    place = @place(@plan.stations[each.from], @plan.stations[each.to])
    weight = directed(@plan.load(each).weight(), @force, "down", "up")
    "{each.label()} {place} {weight}"
  })
}

fn Expected.supports(self) -> List<Text> {
  var lines = List<Text>()
  for index, reaction in @subject.reactions() {
    support = @plan.supports[index]
    kind = if support.kind == :wall { "built-in end" } else { support.kind.name }
    var line: Text = if support.name.is_empty() { kind } else { "{support.name} ({kind})" }
    line += " {@place(reaction.at, reaction.at)} "
    line += directed(reaction.force, @force, "up", "down (it holds the beam down)")
    if support.kind == :wall {
      line += ", and " + directed(reaction.couple, @moment(), "anticlockwise", "clockwise")
    }

    lines.push(line)
  }

  lines
}

fn Expected.balance(self) -> List<Text> {
  (weight, turning) = (beam.total_weight(@subject.loads), beam.total_turning(@subject.loads))
  [
    "forces loads {directed(weight, @force, "down", "up")} "
      + "supports {directed(weight, @force, "up", "down")}",
    "about the left end loads {directed(turning, @moment(), "clockwise", "anticlockwise")} "
      + "supports {directed(turning, @moment(), "anticlockwise", "clockwise")}",
  ]
}

fn Expected.peaks(self) -> List<Text> {
  curves = Diagram(@subject, @subject.reactions())
  var lines = List<Text>()
  for (effect, positive, negative) in [
    (Effect.shear, "positive", "negative"),
    (Effect.moment, "sagging", "hogging"),
  ] {
    unit = if effect == :shear { @force } else { @moment() }
    peaks = curves.peaks(effect)
    if peaks.is_empty() { lines.push("{effect} {figure(zero, unit)} everywhere") }
    for peak in peaks {
      side = if zero.is_below(peak.value) { positive } else { negative }
      places = peak.places.map(each => @place(each.from, each.to)).join(", and ")
      lines.push("{side} {effect} {figure(peak.value, unit)} {places}")
    }
  }

  lines
}

// Returns the units that forces may be printed in, as several loads may be leftmost.
fn force_units(plan: Plan) -> List<Text> {
  leftmost = plan.loads.map(each => each.from).min() else return ["kN"]
  plan.loads.filter(each => each.from == leftmost).map(each => {
    unit = each.quantity.trim_chars(digits).cut('/').0
    if unit is "kg" | "t" { "kN" } else { "{unit}" }
  })
}

const digits = ascii_set("0123456789./ ")

test "every printed figure, in its unit, is that of the beam that was meant" (seed: u64) {
  var rng = random.new(seed)
  plan = Plan(edit rng)
  canvas = typist.typed(plan, :clear, edit rng)
  output = report.write(canvas.text())
  force = (output.cut_text("\nShear (").1 else "").cut(')').0
  expect force_units(plan).has(force)

  meant = Expected {
    plan,
    subject: plan.beam(),
    length: if canvas.first_length_unit is "mm" | "cm" { "m" } else { canvas.first_length_unit },
    force,
  }

  expect output.contains("\nBending moment ({meant.moment()})\n")
  expect section_of(output, "Beam").map(read_back) == [meant.place(zero, meant.subject.length)]
  expect section_of(output, "Support forces").map(read_back) == meant.supports()
  expect section_of(output, "Balance").map(read_back) == meant.balance()
  expect section_of(output, "Peaks").map(read_back) == meant.peaks()

  loads = section_of(output, "Loads").map(line => {
    (label, figures) = line.trim().cut_text("  ")
    "{label.replace(" = ", " ")} {read_back(figures else "")}"
  })

  expect loads.sorted() == meant.loads().sorted()
}

fn Expected.cabin(self, position: CabinPosition?) -> Text {
  there = position else return "cabin off the beam"
  words = match there.approach {
    :exactly => "at"
    :from_left => "just left of"
    :from_right => "just right of"
  }

  "cabin {words} {figure(there.at, @length)}"
}

fn Expected.extremes(self, journey: Trip) -> List<Text> {
  var lines = List<Text>()
  for index, line in @supports() {
    // The name and the place are as they are with no cabin.
    start = line.cut(']').0 + "]"
    (up, down) = journey.extremes(index, :force)
    for each in [up, down] {
      force = directed(each.value, @force, "up", "down (it holds the beam down)")
      lines.push("{start} {force} {@cabin(each.position)}")
    }

    if @plan.supports[index].kind != :wall { continue }
    (anticlockwise, clockwise) = journey.extremes(index, :couple)
    for each in [anticlockwise, clockwise] {
      couple = directed(each.value, @moment(), "anticlockwise", "clockwise")
      lines.push("{start} {couple} {@cabin(each.position)}")
    }
  }

  lines
}

fn Expected.trip_peaks(self, journey: Trip) -> List<Text> {
  var lines = List<Text>()
  for (effect, positive, negative) in [
    (Effect.shear, "positive", "negative"),
    (Effect.moment, "sagging", "hogging"),
  ] {
    unit = if effect == :shear { @force } else { @moment() }
    peaks = Envelope(journey, effect, []).peaks(journey)
    if peaks.is_empty() { lines.push("{effect} {figure(zero, unit)} everywhere") }
    for peak in peaks {
      side = if zero.is_below(peak.value) { positive } else { negative }
      whereabouts = "{@place(peak.place, peak.place)} {@cabin(peak.position)}"
      lines.push("{side} {effect} {figure(peak.value, unit)} {whereabouts}")
    }
  }

  lines
}

test "every printed figure of a trip, in its unit, is that of the cabin that was meant" (
  seed: u64,
) {
  var rng = random.new(seed)
  var plan = Plan(edit rng)
  plan.loads.sort_by(each => each.from)
  for edit each in plan.loads {
    each.name = if each.from == each.to and rng.below(4) > 0 { "cabin" } else { "cabin2" }
  }

  canvas = typist.typed(plan, :clear, edit rng)
  cabin = plan.loads.filter(each => each.name == "cabin")
  if cabin.is_empty() {
    expect report.write(canvas.text(), "cabin") fails page.Mistake { at: none, .. }
    return
  }

  // The units are those that it has with no cabin.
  output = report.write(canvas.text(), "cabin")
  meant = Expected {
    plan,
    subject: plan.beam(),
    length: if canvas.first_length_unit is "mm" | "cm" { "m" } else { canvas.first_length_unit },
    force: (report.write(canvas.text()).cut_text("\nShear (").1 else "").cut(')').0,
  }

  journey = Trip(meant.subject, plan.loads.map(each => each.name == "cabin"))
  expect output.contains("\nShear envelope ({meant.force})\n")
  expect output.contains("\nBending moment envelope ({meant.moment()})\n")
  expect section_of(output, "Beam").map(read_back) == [meant.place(zero, meant.subject.length)]
  expect section_of(output, "Extreme support forces").map(read_back) == meant.extremes(journey)
  expect section_of(output, "Peaks").map(read_back) == meant.trip_peaks(journey)

  travels = section_of(output, "Loads").filter_map(line => line.cut_text("  travels").1)
  expect travels.map(rest => read_back(rest.cut_text("  ").0))
    == List.filled_by(cabin.size, index => {
      ahead = plan.stations[cabin[index].from].minus(plan.stations[cabin[0].from])
      if index == 0 { "" } else { "{figure(ahead, meant.length)} ahead" }
    })
}
