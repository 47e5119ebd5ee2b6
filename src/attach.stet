// Decides which part of the drawing each label belongs to.
import ./page { Cell, Label, mistake }
import ./pairing

// The rows and columns that something is drawn in, with all four edges included. If it needs a
// label, it's a candidate for any that's just over or under it, whatever is beside that label.
pub data Area { top: Int, bottom: Int, left: Int, right: Int, needs_label: Bool = false }

// What a label can belong to. `hint` says what to do about one that can't be attached.
pub table Target | noun: Str        | may_be_above: Bool | hint: Str {
  support        | "support"        | true               | "put a name under its support, and begin a note with #"
  arrow          | "arrow"          | false              | "put a force over its own arrow, or write a spread load as in 2 kN/m"
  row            | "row of arrows"  | false              | "put it over two or more evenly spaced arrows"
  load           | "load"           | false              | "put a name over its arrow, and begin a note with #"
  dimension      | "dimension line" | true               | "write it between two ticks, as in |<-- 2 m -->|"
}

const most_spaces_beside = 2

// These are 0 where the two overlap, and 1 where they touch.
fn Area.rows_from(self, label: Label) -> Int {
  max(max(@top - label.at.row, label.at.row - @bottom), 0)
}

fn Area.columns_from(self, label: Label) -> Int {
  max(max(@left - label.last, label.at.column - @right), 0)
}

pub fn Area.is_stacked_with(self, label: Label) -> Bool {
  @rows_from(label) == 1 and @columns_from(label) == 0
}

pub fn Area.is_beside(self, label: Label) -> Bool {
  @rows_from(label) == 0 and @columns_from(label) <= most_spaces_beside + 1
}

// Returns the indexes of the areas that a reader could take the label to mean.
pub fn candidates(label: Label, areas: [Area], target: Target) -> List<Int> {
  var around = List<Int>(), beside = List<Int>(), stacked = List<Int>(), in_line = List<Int>()
  for index, area in areas {
    if area.bottom < label.at.row and not target.may_be_above { continue }
    match (area.rows_from(label), area.columns_from(label)) {
      (0, 0) => around.push(index)
      (0, columns) if columns <= most_spaces_beside + 1 => beside.push(index)
      (1, 0) => stacked.push(index)
      (_, 0 | 1) => in_line.push(index)
      else => {}
    }
  }

  if not around.is_empty() { return around }

  // A label beside one arrow may have a whole row of others underneath, which it isn't about.
  if not beside.is_empty() and stacked.size > 1 {
    needy = stacked.filter(index => areas[index].needs_label)
    if needy.is_empty() or target == :arrow { return beside + needy }
  }

  if not (beside.is_empty() and stacked.is_empty()) { return beside + stacked }

  nearest = in_line.map(index => areas[index].rows_from(label)).min()
  in_line.filter(index => areas[index].rows_from(label) == nearest)
}

// Returns each area's label, if it has one. It fails unless there's exactly one way to attach them
// all.
pub fn labels_for(areas: [Area], labels: [Label], target: Target) -> List<Label?> {
  claim if succeeds {
    result.size == areas.size and holds_each_once(result, labels)
  }

  share_out(areas.size, labels, labels.map(label => candidates(label, areas, target)), target)
}

// The same, for the names of loads. `written` has where each load's number is, since a name that's
// just over that goes with it, and not with whatever is further down.
pub fn names_for(areas: [Area], written: [Area], names: [Label]) -> List<Label?> {
  claim if succeeds { result.size == areas.size and holds_each_once(result, names) }

  options = names.map(name => {
    var under = List<Int>()
    for index, number in written {
      if name.at.row < number.top and number.is_stacked_with(name) { under.push(index) }
    }

    near = candidates(name, areas, :load)
    if under.is_empty() { return near }
    for index in near {
      if areas[index].is_beside(name) or areas[index].is_stacked_with(name) {
        under.push_unique(index)
      }
    }

    under
  })

  share_out(areas.size, names, options, :load)
}

// No label is dropped, made up or attached twice.
pub spec fn holds_each_once(attached: [Label?], labels: [Label]) -> Bool {
  every label: Label { attached.count_of(label) == labels.count_of(label) }
}

// `options` lists the indexes that each label could go to.
pub fn share_out(
  count: Size,
  labels: [Label],
  options: [List<Int>],
  target: Target,
) -> List<Label?> {
  proved require options.size == labels.size
  claim if succeeds { result.size == count and holds_each_once(result, labels) }

  // Each label has one of its own options, and every way to pair them puts it there.
  claim if succeeds {
    every i in 0..labels.size {
      any option in options[i] { result.get(option) == some(some(labels[i])) }
    }
  }

  claim if succeeds {
    every other: List<Int> {
      if pairing.is_pairing(other, options) {
        every i in 0..labels.size { result.get(other[i]) == some(some(labels[i])) }
      }
    }
  }

  chosen = pairing.only_one(options) catch e {
    fail unattached(labels[e.index], e.has_options, target)
  }

  var attached = List<Label?>.filled(count, none)
  for index, label in labels {
    invariant every i in 0..index { attached.get(chosen[i]) == some(some(labels[i])) }
    invariant every later in index..labels.size {
      not (attached.get(chosen[later]) is some(some(_)))
    }

    attached[chosen[index]] = label
  }

  attached
}

fn unattached(label: Label, has_options: Bool, target: Target) -> page.Mistake {
  problem = if has_options {
    "could belong to more than one {target.noun}"
  } else {
    "has no {target.noun} of its own"
  }

  mistake(label.at, "\"{label.text}\" {problem}: {target.hint}")
}
