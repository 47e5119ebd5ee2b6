// Pairs each of some things with one of its options, without ever guessing.

// The thing at `index` has no option left, or else several.
pub data Unpaired { index: Int, has_options: Bool }

// Each thing has one of its own options, and no two have the same.
pub spec fn is_pairing(chosen: [Int], options: [List<Int>]) -> Bool {
  chosen.size == options.size and every i in 0..options.size {
    options[i].has(chosen[i]) and every j in 0..options.size { i == j or chosen[i] != chosen[j] }
  }
}

// Returns the option that each thing gets. A thing is only settled once it has a single option
// left.
pub fn only_one(options: [List<Int>]) -> List<Int> {
  claim if succeeds { is_pairing(result, options) }

  // There was no other way to pair them.
  claim if succeeds {
    every other: List<Int> {
      if is_pairing(other, options) { other == result }
    }
  }

  var left = copy options, is_settled = List.filled(options.size, false)
  while next_to_settle(left, is_settled) is some(index) {
    invariant is_narrowed(left, options), are_settled(left, is_settled)

    if left[index].size != 1 {
      fail Unpaired { index, has_options: not left[index].is_empty() }
    }

    reserve(edit left, index)
    is_settled[index] = true
  }

  left.map(each => each[0])
}

// Returns the first open thing that has no choice, or else the first open one.
fn next_to_settle(left: [List<Int>], is_settled: [Bool]) -> Int? {
  claim if result is some(index) {
    is_settled.get(index) == false
  } else {
    not is_settled.has(false)
  }

  first = try is_settled.find(false)
  for index in first..is_settled.size {
    if not is_settled[index] and left[index].size <= 1 { return index }
  }

  first
}

// Takes a thing's only option away from the others.
fn reserve(edit left: [List<Int>], owner: Int) {
  proved require 0 <= owner < left.size, left[owner].size == 1
  claim is_reserved(old left, left, owner)

  taken = left[owner][0]
  for index in 0..left.size {
    if index != owner { left[index].retain(option => option != taken) }
  }
}

spec fn is_reserved(before: [List<Int>], after: [List<Int>], owner: Int) -> Bool {
  0 <= owner < before.size
    and before[owner].size == 1
    and after.size == before.size
    and every i in 0..before.size {
      after[i]
        == if i == owner {
          before[i]
        } else {
          before[i].filter(option => option != before[owner][0])
        }
    }
}

// Only options that no pairing uses have been taken away.
spec fn is_narrowed(left: [List<Int>], options: [List<Int>]) -> Bool {
  left.size == options.size
    and (every i in 0..left.size {
      every option in left[i] { options[i].has(option) }
    })
    and every other: List<Int> {
      if is_pairing(other, options) { is_pairing(other, left) }
    }
}

// Each settled thing has a single option, which no other has.
spec fn are_settled(left: [List<Int>], is_settled: [Bool]) -> Bool {
  is_settled.size == left.size and every i in 0..left.size {
    if is_settled[i] {
      left[i].size == 1 and every j in 0..left.size { i == j or not left[j].has(left[i][0]) }
    }
  }
}
