// Solves a sketch, and writes out the results for checking.
import printf
import unicode
import ./arrows { DrawnLoad }
import ./beam { Beam, Load, Reaction }
import ./diagram { Diagram, Effect, Stretch }
import ./fraction { Fraction }
import ./frame { DrawnSupport }
import ./graph
import ./sketch { Sketch }
import ./units { Measure }

data Report {
  drawn: Sketch,
  subject: Beam,
  reactions: List<Reaction>,
  curves: Diagram,
  length: Measure,
  force: Measure,
}

pub fn write(text: Str) -> Text {
  drawn = sketch.parse(text)
  subject = drawn.beam()
  reactions = subject.reactions()
  report = Report {
    drawn,
    subject,
    reactions,
    curves: Diagram(subject, reactions),
    length: drawn.written[0].unit.for_results(),
    force: (drawn.loads.first()?.quantity.unit.force_part() else :kilonewton).for_results(),
  }

  sections = [
    echo(text),
    report.graph_section(:shear, "Shear"),
    report.graph_section(:moment, "Bending moment"),
    report.beam_section(),
    report.load_section(),
    report.support_section(),
    report.balance_section(),
    report.peak_section(),
  ]
  sections.filter(section => not section.is_empty()).join("\n")
}

// A line of notes may hold anything, so its control characters are kept from the terminal.
fn echo(text: Str) -> Text {
  text.trim_end()
    .lines()
    .map(line => printf.replace_control_chars(line.trim_end().replace("\t", " ")) + "\n")
    .join("")
}

fn section(title: Str, rows: [List<Text>]) -> Text {
  if rows.is_empty() { return "" }
  "{title}\n" + unicode.format_table(rows, []).lines().map(line => "  {line.trim_end()}\n").join("")
}

fn Report.measure(self, effect: Effect) -> Measure {
  match effect {
    :shear => @force
    :moment => @force.times(@length)
  }
}

fn Report.graph_section(self, effect: Effect, title: Str) -> Text {
  outline = @drawn.outline
  positions = List.filled_by(
    outline.right - outline.left + 1,
    index => @drawn.scale.position(outline.left + index).at,
  )
  measure = @measure(effect)
  margin = " ".repeat(outline.left)
  lines = graph.draw(@curves, effect, positions, measure.size)
  "{title} ({measure.symbol})\n" + lines.map(line => "{(margin + line).trim_end()}\n").join("")
}

fn Report.position(self, column: Int) -> Text {
  position = @drawn.scale.position(column)
  @length.show(position.at) + if position.is_by_spacing { "*" } else { "" }
}

fn Report.beam_section(self) -> Text {
  outline = @drawn.outline
  var rows: List<List<Text>> = [["from {@position(outline.left)} to {@position(outline.right)}"]]
  if @drawn.points.any(column => @drawn.scale.position(column).is_by_spacing) {
    rows.push([
      "* Estimated from character spacing, as no dimension fixes it. The results depend on it.",
    ])
  }

  section("Beam", rows)
}

fn Report.load_section(self) -> Text {
  section(
    "Loads",
    List.filled_by(
      @drawn.loads.size,
      index => @load_row(@drawn.loads[index], @subject.loads[index]),
    ),
  )
}

fn Report.load_row(self, drawn: DrawnLoad, load: Load) -> List<Text> {
  force = "{@force.show(load.weight().abs())} {if drawn.is_upward { "up" } else { "down" }}"
  place = if drawn.is_spread() {
    "from {@position(drawn.area.left)} to {@position(drawn.area.right)}"
  } else {
    "at {@position(drawn.area.left)}"
  }

  [drawn.label, place, force]
}

fn Report.support_section(self) -> Text {
  supports = @drawn.outline.supports
  section(
    "Support forces",
    List.filled_by(supports.size, index => @support_row(supports[index], @reactions[index])),
  )
}

fn Report.support_row(self, support: DrawnSupport, reaction: Reaction) -> List<Text> {
  var effect = directed(@force, reaction.force, "up", "down (it holds the beam down)")
  if support.kind == :wall {
    effect += ", and {directed(@measure(:moment), reaction.couple, "anticlockwise", "clockwise")}"
  }

  name = if support.name.is_empty() {
    support.kind.label
  } else {
    "{support.name} ({support.kind.label})"
  }

  [name, "at {@position(support.column)}", effect]
}

fn directed(measure: Measure, value: Fraction, positive: Str, negative: Str) -> Text {
  if value.is_zero() { return measure.show(value) }
  "{measure.show(value.abs())} {if value.is_negative() { negative } else { positive }}"
}

// The supports' side is added up afresh, so that a reader can see the two sides agree.
fn Report.balance_section(self) -> Text {
  lift = fraction.sum(@reactions.map(each => each.force))
  resistance = fraction.sum(@reactions.map(each => each.force.times(each.at).plus(each.couple)))
  moment = @measure(:moment)
  section("Balance", [
    [
      "forces",
      "loads {directed(@force, beam.total_weight(@subject.loads), "down", "up")}",
      "supports {directed(@force, lift, "up", "down")}",
    ],
    [
      "about the left end",
      "loads {directed(moment, beam.total_turning(@subject.loads), "clockwise", "anticlockwise")}",
      "supports {directed(moment, resistance, "anticlockwise", "clockwise")}",
    ],
  ])
}

table peak_name(effect: Effect, is_negative: Bool) -> Str {
  :shear  | false => "positive shear"
  :shear  | true  => "negative shear"
  :moment | false => "sagging moment"
  :moment | true  => "hogging moment"
}

fn Report.peak_section(self) -> Text {
  var rows = List<List<Text>>()
  for effect in Effect.all {
    peaks = @curves.peaks(effect)
    if peaks.is_empty() {
      rows.push([effect.name, @measure(effect).show(fraction.zero), "everywhere"])
    }

    for peak in peaks {
      rows.push([
        peak_name(effect, peak.value.is_negative()),
        @measure(effect).show(peak.value),
        peak.places.map(place => @stretch(place)).join(", and "),
      ])
    }
  }

  section("Peaks", rows)
}

fn Report.stretch(self, place: Stretch) -> Text {
  if place.from == place.to { return "at {@length.show(place.from)}" }
  "from {@length.show(place.from)} to {@length.show(place.to)}"
}
