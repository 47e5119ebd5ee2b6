// Solves a sketch, and writes out the results for checking.
import printf
import unicode
import ./beam { Beam, Load, Reaction }
import ./diagram { Diagram, Effect, Stretch }
import ./envelope { Envelope }
import ./fraction { Fraction }
import ./frame { DrawnSupport }
import ./graph
import ./grid { Step }
import ./labeling { DrawnLoad }
import ./page { Cell, Mistake, mistake }
import ./sketch { Sketch }
import ./trip { CabinPosition, Trip }
import ./units { Measure }

part travel

// What's the same whether or not a cabin travels. `length` and `force` are the units of the
// results.
data Report { drawn: Sketch, subject: Beam, length: Measure, force: Measure }

fn Report.new(take drawn: Sketch) -> Report {
  subject = drawn.beam()
  length = drawn.written[0].unit.for_results()
  force = (drawn.loads.first()?.label.quantity?.unit.force_part() else :kilonewton).for_results()
  Report { drawn, subject, length, force }
}

// `travel` is the name of the loads that travel, if any do. Estimates are snapped to any `step`.
pub fn write(text: Str, travel: Str? = none, step: Step? = none) -> Text {
  // An option never hides a reason that the sketch would be refused for without it. So refusals
  // come in this order: the sketch, its supports, the cabin's name, and last of all the snapping.
  var report = Report(sketch.parse(text))
  report.subject.check_is_solvable()
  cabin: Cabin? = if travel is some(name) { find_cabin(report.drawn.loads, name) } else { none }
  if step is some(each) { report = Report(report.drawn.snapped(each)) }

  results = if cabin is some(each) {
    report.travel_sections(each)
  } else {
    report.standing_sections()
  }

  ([echo(text)] + results).filter(section => not section.is_empty()).join("\n")
}

// Returns the results with every load where it's drawn.
fn Report.standing_sections(self) -> List<Text> {
  reactions = @subject.reactions()
  curves = Diagram(@subject, reactions)
  load_places = @drawn.loads.map(load => @place_as_drawn(load))
  [
    @graph_section(curves, :shear, "Shear"),
    @graph_section(curves, :moment, "Bending moment"),
    @beam_section(load_places),
    @load_section(load_places),
    @support_section(reactions),
    @balance_section(reactions),
    @peak_section(curves),
  ]
}

// A line of notes may hold anything, so its control characters are kept from the terminal.
fn echo(text: Str) -> Text {
  text.trim_end()
    .lines()
    .map(line => printf.replace_control_chars(line.trim_end().replace("\t", " ")) + "\n")
    .join("")
}

fn section(title: Str, rows: [List<Text>]) -> Text {
  if rows.is_empty() { return "" }
  "{title}\n" + unicode.format_table(rows, []).lines().map(line => "  {line.trim_end()}\n").join("")
}

fn Report.measure(self, effect: Effect) -> Measure {
  match effect {
    :shear => @force
    :moment => @force.times(@length)
  }
}

// Returns the true position of each of the beam's columns.
fn Report.places(self) -> List<Fraction> {
  outline = @drawn.outline
  List.filled_by(
    outline.right - outline.left + 1,
    index => @drawn.scale.position(outline.left + index).at,
  )
}

fn Report.graph_section(self, curves: Diagram, effect: Effect, title: Str) -> Text {
  @under_beam(effect, title, graph.draw(curves, effect, @places(), @measure(effect).size))
}

fn Report.under_beam(self, effect: Effect, title: Str, lines: [Text]) -> Text {
  margin = " ".repeat(@drawn.outline.left)
  "{title} ({@measure(effect).symbol})\n"
    + lines.map(line => "{(margin + line).trim_end()}\n").join("")
}

fn Report.is_estimate(self, column: Int) -> Bool { @drawn.scale.position(column).is_by_spacing }

fn Report.position(self, column: Int) -> Text {
  @show_length(@drawn.scale.position(column).at, @is_estimate(column))
}

fn Report.show_length(self, length: Fraction, is_estimate: Bool) -> Text {
  @length.show(length) + if is_estimate { "*" } else { "" }
}

// What the list of loads says about where one is. It `is_estimate` if that has a *.
data LoadPlace { words: Text, is_estimate: Bool }

fn Report.place_as_drawn(self, load: DrawnLoad) -> LoadPlace {
  (left, right) = (load.area.left, load.area.right)
  words = if load.is_spread() {
    "from {@position(left)} to {@position(right)}"
  } else {
    "at {@position(left)}"
  }

  LoadPlace { words, is_estimate: @is_estimate(left) or @is_estimate(right) }
}

fn Report.beam_section(self, load_places: [LoadPlace]) -> Text {
  outline = @drawn.outline
  var rows: List<List<Text>> = [["from {@position(outline.left)} to {@position(outline.right)}"]]
  if @has_estimate(load_places) {
    rows.push([
      "* Estimated from character spacing, as no dimension fixes it. The results depend on it.",
    ])
  }

  section("Beam", rows)
}

// Says whether any position is printed with a *.
fn Report.has_estimate(self, load_places: [LoadPlace]) -> Bool {
  outline = @drawn.outline
  columns = outline.supports.map(support => support.column) + [outline.left, outline.right]
  columns.any(column => @is_estimate(column)) or load_places.any(place => place.is_estimate)
}

fn Report.load_section(self, load_places: [LoadPlace]) -> Text {
  section("Loads", List.filled_by(@drawn.loads.size, index => @load_row(index, load_places[index])))
}

fn Report.load_row(self, index: Int, place: LoadPlace) -> List<Text> {
  (drawn, load) = (@drawn.loads[index], @subject.loads[index])
  force = "{@force.show(load.weight().abs())} {if drawn.is_upward { "up" } else { "down" }}"
  [drawn.text(), place.words, force]
}

fn Report.support_section(self, reactions: [Reaction]) -> Text {
  supports = @drawn.outline.supports
  section(
    "Support forces",
    List.filled_by(supports.size, index => @support_row(supports[index], reactions[index])),
  )
}

fn Report.support_row(self, support: DrawnSupport, reaction: Reaction) -> List<Text> {
  var effect = @support_force(reaction.force)
  if support.kind == :wall { effect += ", and {@support_moment(reaction.couple)}" }

  [support_name(support), "at {@position(support.column)}", effect]
}

fn support_name(support: DrawnSupport) -> Text {
  if support.name.is_empty() { support.kind.label } else { "{support.name} ({support.kind.label})" }
}

fn Report.support_force(self, force: Fraction) -> Text {
  directed(@force, force, "up", "down (it holds the beam down)")
}

fn Report.support_moment(self, couple: Fraction) -> Text {
  directed(@measure(:moment), couple, "anticlockwise", "clockwise")
}

fn directed(measure: Measure, value: Fraction, positive: Str, negative: Str) -> Text {
  if value.is_zero() { return measure.show(value) }
  "{measure.show(value.abs())} {if value.is_negative() { negative } else { positive }}"
}

// The supports' side is added up afresh, so that a reader can see the two sides agree.
fn Report.balance_section(self, reactions: [Reaction]) -> Text {
  lift = fraction.sum(reactions.map(each => each.force))
  resistance = fraction.sum(reactions.map(each => each.force.times(each.at).plus(each.couple)))
  moment = @measure(:moment)
  section("Balance", [
    [
      "forces",
      "loads {directed(@force, beam.total_weight(@subject.loads), "down", "up")}",
      "supports {directed(@force, lift, "up", "down")}",
    ],
    [
      "about the left end",
      "loads {directed(moment, beam.total_turning(@subject.loads), "clockwise", "anticlockwise")}",
      "supports {directed(moment, resistance, "anticlockwise", "clockwise")}",
    ],
  ])
}

table peak_name(effect: Effect, is_negative: Bool) -> Str {
  :shear  | false => "positive shear"
  :shear  | true  => "negative shear"
  :moment | false => "sagging moment"
  :moment | true  => "hogging moment"
}

fn Report.peak_section(self, curves: Diagram) -> Text {
  var rows = List<List<Text>>()
  for effect in Effect.all {
    peaks = curves.peaks(effect)
    if peaks.is_empty() { rows.push(@zero_row(effect)) }

    for peak in peaks {
      places = peak.places.map(place => @stretch(place)).join(", and ")
      rows.push(@peak_row(effect, peak.value, places))
    }
  }

  section("Peaks", rows)
}

fn Report.zero_row(self, effect: Effect) -> List<Text> {
  [effect.name, @measure(effect).show(fraction.zero), "everywhere"]
}

fn Report.peak_row(self, effect: Effect, value: Fraction, places: Str) -> List<Text> {
  [peak_name(effect, value.is_negative()), @measure(effect).show(value), places]
}

fn Report.stretch(self, place: Stretch) -> Text {
  if place.from == place.to { return "at {@length.show(place.from)}" }
  "from {@length.show(place.from)} to {@length.show(place.to)}"
}
