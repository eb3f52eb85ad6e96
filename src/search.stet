// The binary search that places one jar in a chain of ranked jars.
must only panic explicitly

import ./scorecard { Jar, Pair, Scorecard }

// Returns where a jar belongs in a chain that's sorted worst first.
pub inline fn find_place<E>(
  jar: Jar,
  chain: [Jar],
  edit card: Scorecard,
  prefers_first: fn(Pair) -> Bool fails E,
) -> Size {
  proved require is_new_to(jar, chain, card)

  // The jar beat the one just below its place and lost to the one just above, and no answer that
  // was given here puts it anywhere else.
  claim if succeeds { is_narrowed(jar, chain, result, result, old card, card) }

  // It takes no more tastings than any search has to allow for.
  claim card.tastings + Int(fails) <= old card.tastings + chain.size.bit_width()
  claim card.unscored_since(old card) == Int(fails)

  var low: Size = 0, high = chain.size
  while low < high {
    invariant is_narrowed(jar, chain, low, high, old card, card)
    invariant card.unscored_since(old card) == 0
    invariant card.tastings + (high - low).bit_width() <= old card.tastings + chain.size.bit_width()

    position = low + probe(high - low)
    if card.taste(jar, chain[position], prefers_first) {
      low = position + 1
    } else {
      high = position
    }
  }

  low
}

// The chain has no jar twice, and this one can still be tasted against any of them.
pub spec fn is_new_to(jar: Jar, chain: [Jar], card: Scorecard) -> Bool {
  chain.all_distinct(other => other) and every other in chain { card.is_new_pair(jar, other) }
}

// The tastings between the two cards show that the jar's place is from `low` to `high`.
pub spec fn is_narrowed(
  jar: Jar,
  chain: [Jar],
  low: Int,
  high: Int,
  was: Scorecard,
  now: Scorecard,
) -> Bool {
  0 <= low <= high <= chain.size
    and (low == 0 or now.beat(jar, chain[low - 1]))
    and (high == chain.size or now.beat(chain[high], jar))
    and now.keeps(was)
    and every a: Jar {
      every b: Jar {
        if now.beat(a, b) and not was.beat(a, b) {
          (a == jar and chain[..low].has(b)) or (b == jar and chain[high..].has(a))
        }
      }
    }
}

// Returns which of `size` candidates to taste against.
//
// Unless there are 2^k - 1 of them, some places can be found in one tasting fewer than the rest.
// Merge insertion's losers land low more often than high, so this gives all of those short searches
// to the lowest places. It has the same worst case as taking the middle jar, and a better average
// (Stober and Weiss, "On the Average Case of MergeInsertion").
fn probe(size: Size) -> Size {
  require size > 0
  claim result < size

  // Either answer leaves a search that's at least one tasting shorter at worst.
  claim result.bit_width() < size.bit_width()
  claim (size - 1 - result).bit_width() < size.bit_width()

  power = 1 << (size.bit_width() - 1)
  max(size - power, power / 2 - 1)
}
