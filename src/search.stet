// The binary search that places one jar in a chain of ranked jars.
import ./scorecard { Jar, Pair, Scorecard }

// Returns where a jar belongs in a chain that's sorted worst first.
pub inline fn find_place<E>(
  jar: Jar,
  chain: [Jar],
  edit card: Scorecard,
  prefers_first: fn(Pair) -> Bool fails E,
) -> Size {
  claim if succeeds { result <= chain.size }

  var low: Size = 0, high = chain.size
  while low < high {
    position = low + probe(high - low)
    if card.taste(jar, chain[position], prefers_first) {
      low = position + 1
    } else {
      high = position
    }
  }

  low
}

// Returns which of `size` candidates to taste against.
//
// Unless there are 2^k - 1 of them, some places can be found in one tasting fewer than the rest.
// Merge insertion's losers land low more often than high, so this gives all of those short searches
// to the lowest places. It has the same worst case as taking the middle jar, and a better average
// (Stober and Weiss, "On the Average Case of MergeInsertion").
fn probe(size: Size) -> Size {
  require size > 0
  claim result < size

  // Either answer leaves a search that's at least one tasting shorter at worst.
  claim result.bit_width() < size.bit_width()
  claim (size - 1 - result).bit_width() < size.bit_width()

  power = 1 << (size.bit_width() - 1)
  max(size - power, power / 2 - 1)
}
