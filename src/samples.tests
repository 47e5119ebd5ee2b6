// Beams for tests, which are written out or generated.
import ./beam { Beam, Load, Support, SupportKind }
import ./diagram { Effect }
import ./fraction { Fraction, whole, zero }

pub fn support(kind: SupportKind, at: Int) -> Support { Support { kind, at: whole(at) } }

pub fn point(at: Int, force: Int) -> Load { :point(whole(at), whole(force)) }

pub fn spread(from: Int, to: Int, intensity: Int) -> Load {
  :spread(whole(from), whole(to), whole(intensity))
}

// There are few positions, so that loads and supports often meet.
pub const length = 6
pub type Station = Int where 0 <= it <= length
pub data Stretch { from: Station, to: Station } where from < to
pub type Holding = left_wall | right_wall | two_supports(Stretch)
pub type SampleLoad = point(Station, i8) | spread(Stretch, i8)
pub type SampleLoads = List<SampleLoad> where it.size <= 6
pub data Sample { holding: Holding, loads: SampleLoads }

pub fn Sample.beam(self) -> Beam {
  supports: List<Support> = match @holding {
    :left_wall => [support(:wall, 0)]
    :right_wall => [support(:wall, length)]
    :two_supports(span) => [support(:pin, span.from), support(:roller, span.to)]
  }

  loads = @loads.map(load => match load {
    :point(at, force) => point(at, force)
    :spread(stretch, intensity) => spread(stretch.from, stretch.to, intensity)
  })

  Beam { length: whole(length), supports, loads }
}

// The method of sections: cut the beam, and balance the part on the right. That's the other part
// from the one that the code sums. `takes_cut` counts the forces at the cut as being on the right.
pub fn by_section(subject: Beam, effect: Effect, cut: Fraction, takes_cut: Bool) -> Fraction {
  var downward = List<(Fraction, Fraction)>(), couples = zero
  for reaction in subject.reactions() {
    downward.push((reaction.at, reaction.force.negated()))
    if cut.is_below(reaction.at) or (takes_cut and cut == reaction.at) {
      couples = couples.plus(reaction.couple)
    }
  }

  for load in subject.loads {
    match load {
      :point(at, force) => downward.push((at, force))
      :spread(from, to, intensity) => if cut.is_below(to) {
        start = if cut.is_below(from) { from } else { cut }
        downward.push((start.plus(to).over(whole(2)), intensity.times(to.minus(start))))
      }
    }
  }

  downward.retain(((at, _)) => cut.is_below(at) or (takes_cut and cut == at))
  match effect {
    :shear => fraction.sum(downward.map(((_, force)) => force))
    :moment =>
      couples.minus(fraction.sum(downward.map(((at, force)) => force.times(at.minus(cut)))))
  }
}

// A way to type a sample, with any spacing between its stations.
pub type Gap = Int where 4 <= it <= 12
pub data Typing { margin: Station, gaps: [Gap; length], is_chained: Bool, has_shafts: Bool }

pub fn Typing.column(self, station: Int) -> Int { @margin + @gaps[..station].sum() }

// Draws each load on its own lines, and dimensions every station that has something at it.
pub fn Sample.typed(self, typing: Typing) -> Text {
  var lines = List<Text>(), used = Set.of([0, length])
  for load in @loads {
    (from, to, value, unit) = match load {
      :point(at, force) => (at, at, Int(force), "N")
      :spread(stretch, intensity) => (stretch.from, stretch.to, Int(intensity), "N/m")
    }

    used.extend([from, to])
    indent = " ".repeat(typing.column(from))
    width = typing.column(to) - typing.column(from) + 1
    lines.push("{indent}{value.abs()} {unit}")
    if value < 0 { lines.push(indent + "^".repeat(width)) }
    if typing.has_shafts { lines.push(indent + "|".repeat(width)) }
    if value >= 0 { lines.push(indent + "v".repeat(width)) }
  }

  margin = " ".repeat(typing.margin)
  bar = "=".repeat(typing.gaps.sum())
  match @holding {
    :left_wall => lines.push("{margin}|{bar}")
    :right_wall => lines.push("{margin}{bar}|")
    :two_supports(span) => {
      used.extend([span.from, span.to])
      lines.push("{margin}={bar}")
      lines.push("^".pad_start(typing.column(span.from) + 1).pad_end(typing.column(span.to)) + "o")
    }
  }

  stations = used.keys().sorted()
  for index in 1..stations.size {
    (from, to) = (stations[if typing.is_chained { index - 1 } else { 0 }], stations[index])
    inside = "{to - from} m".pad_end(typing.column(to) - typing.column(from) - 1, '-')
    lines.push("{" ".repeat(typing.column(from))}|{inside}|")
  }

  lines.join("\n") + "\n"
}
