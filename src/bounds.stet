// The two numbers that a judge's tastings are measured against.
import big { Nat }

pub type JarCount = u32

// Returns the fewest tastings that any method could promise for this many jars. There are n!
// possible rankings, and an unlucky answer rules out half of them at best, so it's log2(n!) rounded
// up. It's worked out in whole numbers, since a float could round to the wrong side.
pub fn minimum(jars: JarCount) -> Int {
  rankings = product(1, Int(jars) + 1)
  is_power_of_two = rankings.count_ones() == 1
  rankings.bit_length() - Int(is_power_of_two)
}

// Multiplies the numbers in first..end. Splitting them in half keeps the two factors alike in size,
// which is much quicker for a long range than taking one number at a time.
fn product(first: Size, end: Size) -> Nat {
  if end <= first { return Nat.from_u64(1) }
  if end == first + 1 { return Nat.from_u64(u64(first)) }
  middle = (first + end) / 2
  product(first, middle).mul(product(middle, end))
}

// Returns the most tastings that merge insertion can need. It's the sum of log2(3k/4), rounded up,
// for each k from 1 to n (Knuth, The Art of Computer Programming, section 5.3.1).
pub fn worst_case(jars: JarCount) -> Int {
  var total = 0, cost = 0
  for k in 1..=Int(jars) {
    if 3 * k > 4 << cost { cost += 1 }
    total += cost
  }

  total
}
