// The results for a cabin that travels along the beam.
part of report

// `leftmost` is an index into the sketch's loads.
data Cabin { name: Text, leftmost: Int }

fn Cabin.has(self, load: DrawnLoad) -> Bool { load.name() == @name }

fn find_cabin(loads: [DrawnLoad], name: Str) -> Cabin {
  check_none_is_renamed(loads, name)
  leftmost = loads.find_where(load => not name.is_empty() and load.name() == name)
    else fail Mistake {
      at: none,
      message: "no load is named \"{name}\", so none can travel: give all that's before a load's number",
    }

  cabin = Cabin { name, leftmost }
  if loads.first_where(load => cabin.has(load) and load.is_spread()) is some(spread) {
    fail mistake(
      spread.label.at,
      "\"{spread.text()}\" is a spread load, and only point loads can travel: give it another name",
    )
  }

  cabin
}

// A title with no # joins the name of the load under it, which would then stay behind.
fn check_none_is_renamed(loads: [DrawnLoad], name: Str) {
  if name.is_empty() { return }
  if loads.first_where(load => load.label.name == name and load.name() != name) is some(renamed) {
    fail mistake(
      renamed.label.at,
      "words apart from this label change its name to \"{renamed.name()}\", so it wouldn't travel: "
        + "begin a title with #, or write the whole name in the label if the load stays put",
    )
  }
}

fn Report.travel_sections(self, cabin: Cabin) -> List<Text> {
  travels = @drawn.loads.map(load => cabin.has(load))
  journey = Trip(@subject, travels)
  var graphs = List<Text>(), peak_rows = List<List<Text>>()
  for (effect, title) in [(Effect.shear, "Shear envelope"), (:moment, "Bending moment envelope")] {
    seen = Envelope(journey, effect, @places())
    peaks = seen.peaks(journey)
    graphs.push(@under_beam(effect, title, graph.draw_envelope(seen, peaks, @measure(effect).size)))

    if peaks.is_empty() { peak_rows.push(@zero_row(effect)) }
    for peak in peaks {
      row = @peak_row(effect, peak.value, "at {@length.show(peak.place)}")
      peak_rows.push(row + [@whereabouts(cabin, peak.position)])
    }
  }

  load_places = List.filled_by(@drawn.loads.size, index => {
    if travels[index] {
      @place_in_cabin(cabin, index)
    } else {
      @place_as_drawn(@drawn.loads[index])
    }
  })

  graphs + [
    @beam_section(load_places),
    @load_section(load_places),
    @extreme_section(cabin, journey),
    section("Peaks", peak_rows),
  ]
}

// Where the cabin is drawn isn't printed, so only a distance within it can be an estimate.
fn Report.place_in_cabin(self, cabin: Cabin, index: Int) -> LoadPlace {
  if index == cabin.leftmost { return LoadPlace { words: "travels", is_estimate: false } }
  scale = @drawn.scale
  (first, own) = (@drawn.loads[cabin.leftmost].area.left, @drawn.loads[index].area.left)
  ahead = scale.position(own).at.minus(scale.position(first).at)
  is_estimate = not scale.fixes_distance(first, own)
  LoadPlace { words: "travels {@show_length(ahead, is_estimate)} ahead", is_estimate }
}

fn Report.whereabouts(self, cabin: Cabin, position: CabinPosition?) -> Text {
  there = position else return "{cabin.name} off the beam"
  "{cabin.name} {there.approach.words} {@length.show(there.at)}"
}

fn Report.extreme_section(self, cabin: Cabin, journey: Trip) -> Text {
  var rows = List<List<Text>>()
  for index, support in @drawn.outline.supports {
    for component in trip.Component.all {
      if component == :couple and support.kind != :wall { continue }
      (highest, lowest) = journey.extremes(index, component)
      for extreme in [highest, lowest] {
        rows.push([
          support_name(support),
          "at {@position(support.column)}",
          match component {
            :force => @support_force(extreme.value)
            :couple => @support_moment(extreme.value)
          },
          @whereabouts(cabin, extreme.position),
        ])
      }
    }
  }

  section("Extreme support forces", rows)
}
