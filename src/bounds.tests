// Knuth's tables in section 5.3.1, for 0 to 33 jars. They're also A003070 and A001768 in the OEIS.
const published_minimums = [
  0, 0, 1, 3, 5, 7, 10, 13, 16, 19, 22, 26, 29, 33, 37, 41, 45, 49, 53, 57, 62, 66, 70, 75, 80, 84,
  89, 94, 98, 103, 108, 113, 118, 123,
]

const published_worst_cases = [
  0, 0, 1, 3, 5, 7, 10, 13, 16, 19, 22, 26, 30, 34, 38, 42, 46, 50, 54, 58, 62, 66, 71, 76, 81, 86,
  91, 96, 101, 106, 111, 116, 121, 126,
]

test "both bounds match the published tables" {
  for jars, expected in published_minimums { expect minimum(u32(jars)) == expected }
  for jars, expected in published_worst_cases { expect worst_case(u32(jars)) == expected }
}

test "the minimum is the fewest answers that can tell every ranking apart" {
  var rankings = Nat.from_u64(1)
  for jars in 2..=300 {
    rankings = rankings.mul(Nat.from_u64(u64(jars)))
    answers = minimum(u32(jars))
    expect Nat.from_u64(2).pow(answers).compare(rankings) >= 0
    expect Nat.from_u64(2).pow(answers - 1).compare(rankings) < 0
  }
}

test "the worst case matches Knuth's closed form" {
  for jars in 2..=1000 {
    last_cost = (3 * jars - 1).bit_width() - 2
    log_6n = (6 * jars).bit_width() - 1
    expect worst_case(u32(jars)) == jars * last_cost - (1 << log_6n) / 3 + log_6n / 2
  }
}
