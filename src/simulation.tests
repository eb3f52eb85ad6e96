// Twelve jars have a minimum of 29 and a worst case of 30.
test "a tally counts a table as lucky only if it's under the minimum" {
  var tally = Tally.new(12)
  for tastings in [29, 27, 30, 28] { tally.add(tastings) }
  expect tally == Tally {
    jars: 12,
    minimum: 29,
    worst_case: 30,
    tables: 4,
    lucky_tables: 2,
    fewest: 27,
    most: 30,
    total: 114,
  }
}

test "a ranking that's misordered, or repeats or drops a jar, is noticed" {
  places: List<u32> = [2, 0, 1]
  expect is_right([1, 2, 0], places)
  expect not is_right([2, 1, 0], places)
  expect not is_right([1, 2, 2], places)
  expect not is_right([1, 2], places)
}

// Knuth's average for 8 jars is 623,232 / 40,320, or 15.457. The luckiest table takes 4 tastings to
// pair the jars, 4 to rank the winners and 2 + 1 + 2 to place the losers.
test "random tables come close to the true average" {
  tally = random_tables(8, 10_000, 1)
  expect tally.tables == 10_000 and tally.fewest == 13 and tally.most == 16
  expect 154_300 < tally.total < 154_800
}

test "each ordering comes up once" {
  for size, orderings in [1, 1, 2, 6, 24, 120, 720] {
    var places = List.filled_by(size, i => u32(i)), seen = Set<List<u32>>()
    loop {
      expect seen.add(places)
      if not next_ordering(edit places) { break }
    }

    expect seen.size == orderings
  }
}
