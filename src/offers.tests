// The smallest table has a grid, and the largest has pair numbers that need all 64 bits.
const table_sizes: List<JarCount> = [4, max_grid_jars, max_grid_jars + 1, JarCount.max_value()]

type Spot = first | second | next_to_last | last

fn jar_at(spot: Spot, jars: JarCount) -> Jar { [0, 1, jars - 2, jars - 1][Int(spot)] }

test "a repeat is noticed just when a plain set has the pair already" (pairs: List<(Spot, Spot)>) {
  for jars in table_sizes {
    var offers = Offers.new(jars), seen = Set<(Spot, Spot)>(), has_repeat = false
    for (a, b) in pairs {
      offers.add(jar_at(a, jars), jar_at(b, jars))
      if seen.has((a, b)) or seen.has((b, a)) { has_repeat = true }
      seen.add((a, b))
      expect offers.has_repeat() == has_repeat
    }
  }
}

test "a pair is a repeat the other way round, but not at the next table" {
  var offers = Offers.new(each(table_sizes))
  for _ in 0..2 {
    offers.add(1, 2)
    offers.add(0, 3)
    expect not offers.has_repeat()
    offers.add(2, 1)
    expect offers.has_repeat()
    offers.clear()
  }
}
