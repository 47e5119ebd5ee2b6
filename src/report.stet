// Solves a sketch, and writes out the results for checking.
import printf
import unicode
import ./beam { Beam, Load, Reaction }
import ./diagram { Diagram, Effect, Stretch }
import ./envelope { Envelope }
import ./fraction { Fraction }
import ./frame { DrawnSupport }
import ./graph
import ./grid { Step }
import ./labeling { DrawnLoad }
import ./page { Cell, Mistake, mistake }
import ./sketch { Sketch }
import ./trip { Position, Trip }
import ./units { Measure }

part travel

data Report {
  drawn: Sketch,
  subject: Beam,
  reactions: List<Reaction>,
  curves: Diagram,
  length: Measure,
  force: Measure,
  cabin: Cabin?,
}

// `travel` is the name of the loads that travel, if any do. Estimates are snapped to any `step`.
pub fn write(text: Str, travel: Str? = none, step: Step? = none) -> Text {
  // It's solved as it's drawn first, so that snapping never hides another reason to refuse it.
  var report = solve(sketch.parse(text), travel)
  if step is some(each) { report = solve(report.drawn.snapped(each), travel) }

  results = if report.cabin is some(cabin) {
    report.travel_sections(cabin)
  } else {
    report.sections()
  }

  ([echo(text)] + results).filter(section => not section.is_empty()).join("\n")
}

fn solve(take drawn: Sketch, travel: Str?) -> Report {
  subject = drawn.beam()
  reactions = subject.reactions()
  Report {
    drawn,
    subject,
    reactions,
    curves: Diagram(subject, reactions),
    length: drawn.written[0].unit.for_results(),
    force: (drawn.loads.first()?.label.quantity?.unit.force_part() else :kilonewton).for_results(),
    cabin: if travel is some(name) { find_cabin(drawn.loads, name) } else { none },
  }
}

fn Report.sections(self) -> List<Text> {
  [
    @graph_section(:shear, "Shear"),
    @graph_section(:moment, "Bending moment"),
    @beam_section(),
    @load_section(),
    @support_section(),
    @balance_section(),
    @peak_section(),
  ]
}

// A line of notes may hold anything, so its control characters are kept from the terminal.
fn echo(text: Str) -> Text {
  text.trim_end()
    .lines()
    .map(line => printf.replace_control_chars(line.trim_end().replace("\t", " ")) + "\n")
    .join("")
}

fn section(title: Str, rows: [List<Text>]) -> Text {
  if rows.is_empty() { return "" }
  "{title}\n" + unicode.format_table(rows, []).lines().map(line => "  {line.trim_end()}\n").join("")
}

fn Report.measure(self, effect: Effect) -> Measure {
  match effect {
    :shear => @force
    :moment => @force.times(@length)
  }
}

// Returns the true position of each of the beam's columns.
fn Report.places(self) -> List<Fraction> {
  outline = @drawn.outline
  List.filled_by(
    outline.right - outline.left + 1,
    index => @drawn.scale.position(outline.left + index).at,
  )
}

fn Report.graph_section(self, effect: Effect, title: Str) -> Text {
  @under_beam(effect, title, graph.draw(@curves, effect, @places(), @measure(effect).size))
}

fn Report.under_beam(self, effect: Effect, title: Str, lines: [Text]) -> Text {
  margin = " ".repeat(@drawn.outline.left)
  "{title} ({@measure(effect).symbol})\n"
    + lines.map(line => "{(margin + line).trim_end()}\n").join("")
}

fn Report.position(self, column: Int) -> Text {
  position = @drawn.scale.position(column)
  @length.show(position.at) + if position.is_by_spacing { "*" } else { "" }
}

fn Report.beam_section(self) -> Text {
  outline = @drawn.outline
  var rows: List<List<Text>> = [["from {@position(outline.left)} to {@position(outline.right)}"]]
  if @has_estimate() {
    rows.push([
      "* Estimated from character spacing, as no dimension fixes it. The results depend on it.",
    ])
  }

  section("Beam", rows)
}

// Says whether any position is printed with a *. Where a cabin is drawn isn't printed.
fn Report.has_estimate(self) -> Bool {
  outline = @drawn.outline
  var columns = outline.supports.map(support => support.column) + [outline.left, outline.right]
  for load in @drawn.loads {
    if @cabin is some(cabin) and cabin.has(load) {
      if @is_ahead_by_spacing(cabin, load) { return true }
    } else {
      columns.extend([load.area.left, load.area.right])
    }
  }

  columns.any(column => @drawn.scale.position(column).is_by_spacing)
}

fn Report.load_section(self) -> Text {
  section("Loads", List.filled_by(@drawn.loads.size, index => @load_row(index)))
}

fn Report.load_row(self, index: Int) -> List<Text> {
  (drawn, load) = (@drawn.loads[index], @subject.loads[index])
  force = "{@force.show(load.weight().abs())} {if drawn.is_upward { "up" } else { "down" }}"
  place = if @cabin is some(cabin) and cabin.has(drawn) {
    @place_in_cabin(cabin, index)
  } else if drawn.is_spread() {
    "from {@position(drawn.area.left)} to {@position(drawn.area.right)}"
  } else {
    "at {@position(drawn.area.left)}"
  }

  [drawn.text(), place, force]
}

fn Report.support_section(self) -> Text {
  supports = @drawn.outline.supports
  section(
    "Support forces",
    List.filled_by(supports.size, index => @support_row(supports[index], @reactions[index])),
  )
}

fn Report.support_row(self, support: DrawnSupport, reaction: Reaction) -> List<Text> {
  var effect = @support_force(reaction.force)
  if support.kind == :wall { effect += ", and {@support_moment(reaction.couple)}" }

  [support_name(support), "at {@position(support.column)}", effect]
}

fn support_name(support: DrawnSupport) -> Text {
  if support.name.is_empty() { support.kind.label } else { "{support.name} ({support.kind.label})" }
}

fn Report.support_force(self, force: Fraction) -> Text {
  directed(@force, force, "up", "down (it holds the beam down)")
}

fn Report.support_moment(self, couple: Fraction) -> Text {
  directed(@measure(:moment), couple, "anticlockwise", "clockwise")
}

fn directed(measure: Measure, value: Fraction, positive: Str, negative: Str) -> Text {
  if value.is_zero() { return measure.show(value) }
  "{measure.show(value.abs())} {if value.is_negative() { negative } else { positive }}"
}

// The supports' side is added up afresh, so that a reader can see the two sides agree.
fn Report.balance_section(self) -> Text {
  lift = fraction.sum(@reactions.map(each => each.force))
  resistance = fraction.sum(@reactions.map(each => each.force.times(each.at).plus(each.couple)))
  moment = @measure(:moment)
  section("Balance", [
    [
      "forces",
      "loads {directed(@force, beam.total_weight(@subject.loads), "down", "up")}",
      "supports {directed(@force, lift, "up", "down")}",
    ],
    [
      "about the left end",
      "loads {directed(moment, beam.total_turning(@subject.loads), "clockwise", "anticlockwise")}",
      "supports {directed(moment, resistance, "anticlockwise", "clockwise")}",
    ],
  ])
}

table peak_name(effect: Effect, is_negative: Bool) -> Str {
  :shear  | false => "positive shear"
  :shear  | true  => "negative shear"
  :moment | false => "sagging moment"
  :moment | true  => "hogging moment"
}

fn Report.peak_section(self) -> Text {
  var rows = List<List<Text>>()
  for effect in Effect.all {
    peaks = @curves.peaks(effect)
    if peaks.is_empty() { rows.push(@zero_row(effect)) }

    for peak in peaks {
      places = peak.places.map(place => @stretch(place)).join(", and ")
      rows.push(@peak_row(effect, peak.value, places))
    }
  }

  section("Peaks", rows)
}

fn Report.zero_row(self, effect: Effect) -> List<Text> {
  [effect.name, @measure(effect).show(fraction.zero), "everywhere"]
}

fn Report.peak_row(self, effect: Effect, value: Fraction, places: Str) -> List<Text> {
  [peak_name(effect, value.is_negative()), @measure(effect).show(value), places]
}

fn Report.stretch(self, place: Stretch) -> Text {
  if place.from == place.to { return "at {@length.show(place.from)}" }
  "from {@length.show(place.from)} to {@length.show(place.to)}"
}
