fn all_pairings(options: [List<Int>]) -> List<List<Int>> {
  last = options.last() else return [[]]
  all_pairings(options[..options.size - 1]).flat_map(
    chosen => last.filter(option => not chosen.has(option)).map(option => chosen + [option])
  )
}

// The claims would let it refuse everything. This tries each way for up to 3 things to have 4
// options.
test "things are paired whenever there's just one way to do it" {
  count = each(0..=3)
  for bits in 0..(1 << (4 * count)) {
    options = List.filled_by(
      count,
      thing => [0, 1, 2, 3].filter(option => (bits >> (4 * thing + option)) & 1 == 1),
    )
    if all_pairings(options) is [only] {
      expect only_one(options) == only
    } else {
      expect only_one(options) fails Unpaired { .. }
    }
  }
}
