// Beams for tests, which are written out or generated.
import ./beam { Beam, Load, Support, SupportKind }
import ./fraction { whole }

pub fn support(kind: SupportKind, at: Int) -> Support { Support { kind, at: whole(at) } }

pub fn point(at: Int, force: Int) -> Load { :point(whole(at), whole(force)) }

pub fn spread(from: Int, to: Int, intensity: Int) -> Load {
  :spread(whole(from), whole(to), whole(intensity))
}

// There are few positions, so that loads and supports often meet.
pub const length = 6
pub type Station = Int where 0 <= it <= length
pub data Stretch { from: Station, to: Station } where from < to
pub type Holding = left_wall | right_wall | two_supports(Stretch)
pub type SampleLoad = point(Station, i8) | spread(Stretch, i8)
pub type SampleLoads = List<SampleLoad> where it.size <= 6
pub data Sample { holding: Holding, loads: SampleLoads }

pub fn Sample.beam(self) -> Beam {
  supports: List<Support> = match @holding {
    :left_wall => [support(:wall, 0)]
    :right_wall => [support(:wall, length)]
    :two_supports(span) => [support(:pin, span.from), support(:roller, span.to)]
  }

  loads = @loads.map(load => match load {
    :point(at, force) => point(at, force)
    :spread(stretch, intensity) => spread(stretch.from, stretch.to, intensity)
  })

  Beam { length: whole(length), supports, loads }
}
