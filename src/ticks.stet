// Finds the true position of each tick on the dimension lines.
//
// Ticks that dimensions tie together form a group, which can only move as one piece. The widest
// group is fixed. Character spacing decides where any other sits, within the play that it has.
import ./dimensions { Dimension }
import ./fraction { Fraction, whole, zero }
import ./page { Mistake, mistake }
import ./ratio

part proofs/groups

// A group takes its number from the column of one of its ticks, so no two groups share a number.
pub data Tick { column: Int, group: Int, at: Fraction }

// Returns a tick that's tied to no other, and so is a group by itself.
pub fn Tick.untied(column: Int, at: Fraction) -> Tick { Tick { column, group: column, at } }

// `all` is in order from the left, and its positions are from an arbitrary origin. `per_column` is
// the average scale of the main group, which is the widest.
pub data Ticks { all: List<Tick>, main_group: Int, per_column: Fraction }

pub spec fn is_in_order(ticks: [Tick]) -> Bool {
  every j in 0..ticks.size {
    every i in 0..j { ticks[i].column < ticks[j].column }
  }
}

// There's just one tick for each end of a dimension.
pub spec fn are_ends_of(ticks: [Tick], written: [Dimension]) -> Bool {
  is_in_order(ticks) and every dimension in written {
    (any i in 0..ticks.size { ticks[i].column == dimension.left })
      and any i in 0..ticks.size { ticks[i].column == dimension.right }
  }
}

// Each dimension's two ticks are in one group, and its length apart.
pub spec fn keep(ticks: [Tick], written: [Dimension]) -> Bool {
  every dimension in written {
    every i in 0..ticks.size {
      every j in 0..ticks.size { suit(ticks[i], ticks[j], dimension) }
    }
  }
}

spec fn suit(left: Tick, right: Tick, dimension: Dimension) -> Bool {
  left.column != dimension.left
    or right.column != dimension.right
    or (left.group == right.group
      and ratio.sum(left.at.value(), dimension.length.value()) == right.at.value())
}

pub fn count_left_of(ticks: [Tick], column: Int) -> Size {
  claim if is_in_order(ticks) {
    every i in 0..ticks.size {
      if ticks[i].column == column { result == i }
    }
  }

  ticks.partition_point(tick => tick.column < column)
}

pub fn place(written: [Dimension]) -> Ticks {
  require not written.is_empty()
  claim if succeeds {
    are_ends_of(result.all, written) and keep(result.all, written)
  }

  var ticks = tie_together(written)
  groups = ticks
    .group_by(tick => tick.group)
    .values()
    .sorted_by(group => group[0].column - group[group.size - 1].column)
  (first, last) = (groups[0][0], groups[0][groups[0].size - 1])
  per_column = last.at.minus(first.at).over(whole(last.column - first.column))

  var fixed = Set.of([first.group])
  for members in groups[1..] {
    // Spacing only moves whole groups, so it can't break a dimension, whatever shift it chooses.
    invariant keep(ticks, written)

    group = members[0].group
    shift = shift_by_spacing(ticks, fixed, group, per_column)
    spec before = ticks
    move_group(edit ticks, group, shift, group)
    proof moves_as_one(before, ticks, group, shift, group, written)
    fixed.add(group)
  }

  check_order(ticks)
  Ticks { all: ticks, main_group: first.group, per_column }
}

fn tie_together(written: [Dimension]) -> List<Tick> {
  claim if succeeds { are_ends_of(result, written) and keep(result, written) }

  columns = dimensions.ends_of(written)
  var ticks = columns.map(column => Tick.untied(column, zero))
  prove every dimension in written { columns.has(dimension.left) and columns.has(dimension.right) }
  for index in 0..written.size { tie(edit ticks, written, index) }

  ticks
}

// Adds one more dimension to those that the ticks keep.
fn tie(edit ticks: [Tick], written: [Dimension], index: Size) {
  proved require index < written.size, are_ends_of(ticks, written), keep(ticks, written[..index])
  claim if succeeds {
    are_ends_of(ticks, written) and keep(ticks, written[..index + 1])
  }

  dimension = written[index]
  left = copy ticks[count_left_of(ticks, dimension.left)]
  right = copy ticks[count_left_of(ticks, dimension.right)]
  distance = right.at.minus(left.at)
  proof ratio.sum_undoes_difference(right.at.value(), left.at.value())
  if left.group != right.group {
    shift = dimension.length.minus(distance)
    spec before = ticks
    move_group(edit ticks, right.group, shift, left.group)
    proof {
      moves_as_one(before, ticks, right.group, shift, left.group, written[..index])
      ratio.sum_undoes_difference(dimension.length.value(), distance.value())
      ratio.sum_associates(left.at.value(), distance.value(), shift.value())
    }
  } else if distance != dimension.length {
    fail contradiction(dimension, distance)
  }
}

fn move_group(edit ticks: [Tick], group: Int, shift: Fraction, new_group: Int) {
  claim is_moved(old ticks, ticks, group, shift, new_group)

  for edit tick in ticks {
    if tick.group == group {
      tick.at = tick.at.plus(shift)
      tick.group = new_group
    }
  }
}

fn contradiction(dimension: Dimension, distance: Fraction) -> Mistake {
  implied = "{distance.over(dimension.unit.size())} {dimension.unit.symbol}"
  mistake(
    dimension.label.at,
    "\"{dimension.label.text}\" contradicts the other dimensions, which make it {implied}",
  )
}

fn check_order(ticks: [Tick]) {
  for index in 1..ticks.size {
    if ticks[index].at.is_below(ticks[index - 1].at) {
      fail Mistake {
        at: none,
        message: "the dimensions put the tick in column {ticks[index].column + 1} to the left of "
          + "the one in column {ticks[index - 1].column + 1}, but it's drawn to the right",
      }
    }
  }
}

// How far a group can move to one side, and how many columns of gaps would close on the way.
data Play { length: Fraction, columns: Int }

// Shares the play between the group's two sides, in the same proportion as the columns.
fn shift_by_spacing(ticks: [Tick], fixed: Set<Int>, group: Int, per_column: Fraction) -> Fraction {
  mirrored =
    ticks.reversed().map(tick => Tick { ..tick, column: -tick.column, at: tick.at.negated() })
  match (play_to_left(ticks, fixed, group), play_to_left(mirrored, fixed, group)) {
    (some(left), some(right)) => {
      share = fraction.of(left.columns, left.columns + right.columns)
      left.length.plus(right.length).times(share).minus(left.length)
    }
    (some(left), none) => per_column.times(whole(left.columns)).minus(left.length)
    (none, some(right)) => right.length.minus(per_column.times(whole(right.columns)))
    (none, none) => panic("a fixed tick is on one side or the other")
  }
}

// Returns none if nothing would stop the group. It pushes loose groups ahead of it, so that they
// still have room when their turn comes. This is a shortest path, found by Bellman and Ford's
// method.
fn play_to_left(ticks: [Tick], fixed: Set<Int>, group: Int) -> Play? {
  var plays = Map.of(fixed.keys(), each => (each, Play { length: zero, columns: 0 }))
  for _ in ticks {
    var has_changed = false
    for index in 1..ticks.size {
      (before, tick) = (ticks[index - 1], ticks[index])
      if fixed.has(tick.group) or tick.group == before.group { continue }
      ahead = plays.get(before.group) else continue
      play = Play {
        length: ahead.length.plus(tick.at.minus(before.at)),
        columns: ahead.columns + tick.column - before.column,
      }

      if plays.get(tick.group) is some(known) and not play.length.is_below(known.length) {
        continue
      }

      plays[tick.group] = play
      has_changed = true
    }

    if not has_changed { break }
  }

  plays.get(group)
}
