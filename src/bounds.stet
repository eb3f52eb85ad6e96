// The two numbers that a judge's tastings are measured against.
import big { Nat }

pub type JarCount = u32

// The base-2 logarithm, rounded up.
pub spec fn log2_up(n: Int) -> Int {
  decreases max(n, 0)
  claim result >= 0 and n <= 1 << result
  claim result == 0 or 1 << (result - 1) < n

  if n <= 1 { 0 } else { 1 + log2_up((n + 1) / 2) }
}

pub spec fn factorial(n: Int) -> Int {
  claim result >= 1

  if n <= 1 { 1 } else { n * factorial(n - 1) }
}

// Ford-Johnson's known worst case, which is the sum of log2(3k/4), rounded up, for each k from 1 to
// n (Knuth, The Art of Computer Programming, section 5.3.1).
pub spec fn known_worst_case(n: Int) -> Int {
  claim result >= 0

  if n <= 0 { 0 } else { known_worst_case(n - 1) + log2_up(3 * n) - 2 }
}

// Returns the fewest tastings that any method could promise for this many jars. There are n!
// possible rankings, and an unlucky answer rules out half of them at best, so it's log2(n!) rounded
// up. It's worked out in whole numbers, since a float could round to the wrong side.
pub fn minimum(jars: JarCount) -> Int {
  claim result == log2_up(factorial(jars))

  rankings = product(1, Int(jars) + 1)
  others = rankings.checked_sub(Nat.from_u64(1)) else panic("there's always a ranking")
  proof bits_are_log2(factorial(jars))
  others.bit_length()
}

// Multiplies the numbers in first..end. Splitting them in half keeps the two factors alike in size,
// which is much quicker for a long range than taking one number at a time.
fn product(first: Size, end: Size) -> Nat {
  proved require 1 <= first <= end
  claim factorial(first - 1) * result.value() == factorial(end - 1)

  if end <= first { return Nat.from_u64(1) }
  if end == first + 1 { return Nat.from_u64(u64(first)) }
  middle = (first + end) / 2
  product(first, middle).mul(product(middle, end))
}

proof fn bits_are_log2(n: Int) { claim big.bit_size(n - 1) == log2_up(n) }

// Returns the most tastings that merge insertion can need.
pub fn worst_case(jars: JarCount) -> Int {
  claim result == known_worst_case(jars)

  var total = 0, cost = 0
  for k in 1..Int(jars) + 1 {
    // The terms before k have been added, and `cost` is the last of them.
    invariant total == known_worst_case(k - 1)
    invariant cost == max(log2_up(3 * (k - 1)) - 2, 0)

    if 3 * k > 4 << cost { cost += 1 }
    total += cost
  }

  total
}
