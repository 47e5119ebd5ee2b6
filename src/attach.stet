// Decides which part of the drawing each label belongs to.
import ./page { Cell, Label, mistake }
import ./pairing

// The rows and columns that something is drawn in, with all four edges included. If it needs a
// label, it's a candidate for any that's just over or under it, whatever is beside that label.
pub data Area {
  top: Int,
  bottom: Int,
  left: Int,
  right: Int,
  needs_label: Bool = false,
  barred: List<Cell> = [],  // where the labels are that it can't have
}

// What a label can belong to. `hint` says what to do about one that can't be attached.
pub table Target | noun: Str        | may_be_above: Bool | hint: Str {
  support        | "support"        | true               | "put a name under its support, and begin a note with #"
  arrow          | "arrow"          | false              | "put a force over its own arrow, or write a spread load as in 2 kN/m"
  row            | "row of arrows"  | false              | "put it over two or more evenly spaced arrows"
  load           | "load"           | false              | "put a name over its arrow, and begin a note with #"
  dimension      | "dimension line" | true               | "write it between two ticks, as in |<-- 2 m -->|"
}

const most_spaces_beside = 2

// These are 0 where the two overlap, and 1 where they touch.
fn Area.rows_from(self, label: Label) -> Int {
  max(max(@top - label.at.row, label.at.row - @bottom), 0)
}

fn Area.columns_from(self, label: Label) -> Int {
  max(max(@left - label.last, label.at.column - @right), 0)
}

pub fn Area.is_stacked_with(self, label: Label) -> Bool {
  @rows_from(label) == 1 and @columns_from(label) == 0
}

pub fn Area.is_beside(self, label: Label) -> Bool {
  @rows_from(label) == 0 and @columns_from(label) <= most_spaces_beside + 1
}

// Returns the indexes of the areas that a reader could take the label to mean.
pub fn candidates(label: Label, areas: [Area], target: Target) -> List<Int> {
  var around = List<Int>(), beside = List<Int>(), stacked = List<Int>(), in_line = List<Int>()
  for index, area in areas {
    if area.bottom < label.at.row and not target.may_be_above { continue }
    if area.barred.has(label.at) { continue }
    match (area.rows_from(label), area.columns_from(label)) {
      (0, 0) => around.push(index)
      (0, columns) if columns <= most_spaces_beside + 1 => beside.push(index)
      (1, 0) => stacked.push(index)
      (_, 0 | 1) => in_line.push(index)
      else => {}
    }
  }

  if not around.is_empty() { return around }

  // A label beside one arrow may have a whole row of others underneath, which it isn't about.
  if not beside.is_empty() and stacked.size > 1 {
    needy = stacked.filter(index => areas[index].needs_label)
    if needy.is_empty() or target == :arrow { return beside + needy }
  }

  if not (beside.is_empty() and stacked.is_empty()) { return beside + stacked }

  nearest = in_line.map(index => areas[index].rows_from(label)).min()
  in_line.filter(index => areas[index].rows_from(label) == nearest)
}

// Returns each area's label, if it has one. It fails unless there's exactly one way to attach them
// all.
pub fn labels_for(areas: [Area], labels: [Label], target: Target) -> List<Label?> {
  // No label is dropped, made up or attached twice.
  claim if succeeds {
    result.size == areas.size
      and every label: Label { result.count_of(label) == labels.count_of(label) }
  }

  options = labels.map(label => candidates(label, areas, target))
  chosen = pairing.only_one(options) catch e {
    fail unattached(labels[e.index], e.has_options, target)
  }

  var attached = List<Label?>.filled(areas.size, none)
  for index, label in labels {
    invariant attached.size == areas.size
    invariant every later in index..labels.size {
      not (attached.get(chosen[later]) is some(some(_)))
    }

    invariant every each: Label { attached.count_of(each) == labels[..index].count_of(each) }

    attached[chosen[index]] = label
  }

  attached
}

fn unattached(label: Label, has_options: Bool, target: Target) -> page.Mistake {
  problem = if has_options {
    "could belong to more than one {target.noun}"
  } else {
    "has no {target.noun} of its own"
  }

  mistake(label.at, "\"{label.text}\" {problem}: {target.hint}")
}
