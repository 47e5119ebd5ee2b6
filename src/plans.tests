// Generated beams as an engineer means them, with names, mixed units and awkward numbers.
import random { Rng }
import ./beam { Beam, Load, Support, SupportKind }
import ./fraction { Fraction, whole }

pub fn pick<T: Copy>(edit rng: Rng, choices: [T]) -> T { choices[rng.below(choices.size)] }

// The sizes are written out again, so that a slip in the program's own table is seen.
pub fn size_of(unit: Str) -> Fraction {
  if unit.cut('/') is (force, some(length)) { return size_of(force).over(size_of(length)) }
  if unit.cut_text("·") is (force, some(length)) { return size_of(force).times(size_of(length)) }
  match unit {
    "m" | "N" => whole(1)
    "cm" => fraction.of(1, 100)
    "mm" => fraction.of(1, 1000)
    "in" => fraction.of(254, 10_000)
    "ft" => size_of("in").times(whole(12))
    "kN" => whole(1000)
    "MN" => whole(1_000_000)
    "kg" => fraction.of(980_665, 100_000)
    "t" => size_of("kg").times(whole(1000))
    "lb" => size_of("kg").times(fraction.of(45_359_237, 100_000_000))
    "kip" => size_of("lb").times(whole(1000))
    else => panic("there's no such unit")
  }
}

// These name the points of interest, or stations, by their indexes. A point load has `from == to`.
pub data PlannedLoad {
  from: Int,
  to: Int,
  is_upward: Bool,
  name: Text,
  quantity: Text,
  size: Fraction,
}

pub fn PlannedLoad.label(self) -> Text {
  if @name.is_empty() { @quantity } else { "{@name} {@quantity}" }
}

pub data PlannedSupport { kind: SupportKind, station: Int, name: Text }
pub data PlannedDimension { from: Int, to: Int, length: Text, unit: Text }

// The dimensions fix every station.
pub data Plan {
  stations: List<Fraction>,
  supports: List<PlannedSupport>,
  loads: List<PlannedLoad> = [],
  dimensions: List<PlannedDimension> = [],
}

pub fn Plan.new(edit rng: Rng) -> Plan {
  last = 1 + rng.below(6)
  is_metric = rng.below(3) > 0
  step = if is_metric { fraction.of(1, 1 + rng.below(4)) } else { size_of("in").times(whole(3)) }
  var stations: List<Fraction> = [fraction.zero]
  for index in 0..last {
    stations.push(stations[index].plus(step.times(whole(1 + rng.below(9)))))
  }

  var plan = Plan { stations, supports: any_supports(edit rng, last) }
  for station in 0..=last {
    is_used = station == 0 or station == last or plan.supports.any(each => each.station == station)
    for _ in 0..rng.below(2) + (if is_used { 0 } else { 1 }) {
      plan.loads.insert(rng.below(plan.loads.size + 1), any_load(edit rng, station, last))
    }
  }

  for to in 1..=last {
    for _ in 0..pick(edit rng, [1, 1, 1, 2]) {
      any_earlier = rng.below(to)
      from = pick(edit rng, [to - 1, to - 1, 0, any_earlier])
      unit =
        pick(edit rng, if is_metric { ["m", "m", "cm", "mm"] } else { ["ft", "ft", "in", "mm"] })
      length = quantity_of(
        edit rng,
        plan.stations[to].minus(plan.stations[from]).over(size_of(unit)),
        unit,
      )
      plan.dimensions.insert(rng.below(plan.dimensions.size + 1), PlannedDimension {
        from,
        to,
        length,
        unit,
      })
    }
  }

  plan
}

fn any_supports(edit rng: Rng, last: Int) -> List<PlannedSupport> {
  left = rng.below(last)
  right = left + 1 + rng.below(last - left)
  places: List<(SupportKind, Int)> = match rng.below(6) {
    0 => [(:wall, 0)]
    1 => [(:wall, last)]
    2 => [(:pin, left), (:pin, right)]
    3 => [(:roller, left), (:pin, right)]
    else => [(:pin, left), (:roller, right)]
  }

  names = pick(edit rng, [["A", "B"], ["R2", "R1"], ["", "B"], ["", ""]])
  List.filled_by(places.size, index => PlannedSupport {
    kind: places[index].0,
    station: places[index].1,
    name: names[index],
  })
}

fn any_load(edit rng: Rng, station: Int, last: Int) -> PlannedLoad {
  other = if rng.below(2) == 0 { station } else { rng.below(last + 1) }
  var unit: Text = pick(edit rng, ["kN", "kN", "N", "MN", "kg", "t", "lb", "kip"])
  if other != station {
    unit += pick(edit rng, ["/m", "/m", "/cm", "/mm", "/ft", "/in"])
  }

  top = 1 + rng.below(40)
  amount = fraction.of(top, pick(edit rng, [1, 1, 2, 3, 10]))
  PlannedLoad {
    from: min(station, other),
    to: max(station, other),
    is_upward: rng.below(4) == 0,
    name: pick(edit rng, ["", "", "", "P", "W2", "cabin"]),
    quantity: quantity_of(edit rng, amount, unit),
    size: amount.times(size_of(unit)),
  }
}

fn quantity_of(edit rng: Rng, amount: Fraction, unit: Str) -> Text {
  hundredths = amount.times(whole(100))
  number = if hundredths.denominator.to_int() == 1
      and hundredths.numerator.to_int() is some(count) {
    "{count / 100}.{(count % 100).zero_pad(2)}".without_trailing_zeros()
  } else {
    "{amount.numerator}/{amount.denominator}"
  }

  "{number}{pick(edit rng, [" ", " ", ""])}{unit}"
}

pub fn Plan.load(self, planned: PlannedLoad) -> Load {
  size = if planned.is_upward { planned.size.negated() } else { planned.size }
  (from, to) = (@stations[planned.from], @stations[planned.to])
  if from == to { :point(from, size) } else { :spread(from, to, size) }
}

pub fn Plan.beam(self) -> Beam {
  Beam {
    length: @stations[@stations.size - 1],
    supports: @supports.map(each => Support { kind: each.kind, at: @stations[each.station] }),
    loads: @loads.map(planned => @load(planned)),
  }
}
