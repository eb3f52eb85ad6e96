// A simulated judge, who gives each jar a secret place and always prefers the one that's higher.
part proofs/orderings

import random
import ./bounds { JarCount, factorial, known_worst_case, log2_up }
import ./merge_insertion { Ranker }
import ./offers { Offers }
import ./scorecard { Jar }

pub type TableCount = Int where it >= 1

// The tastings that some tables of one size took.
pub data Tally {
  jars: JarCount,
  minimum: Int,
  worst_case: Int,
  tables: Int = 0,
  // Those that came in under the minimum.
  lucky_tables: Int = 0,
  fewest: Int,
  most: Int = 0,
  total: Int = 0,
}

fn Tally.new(jars: JarCount) -> Tally {
  claim result.minimum == log2_up(factorial(jars)) and result.worst_case == known_worst_case(jars)

  worst_case = bounds.worst_case(jars)
  Tally { jars, minimum: bounds.minimum(jars), worst_case, fewest: worst_case }
}

fn Tally.add(edit self, tastings: Int) {
  claim @lucky_tables == old @lucky_tables + if tastings < @minimum { 1 } else { 0 }
  claim @minimum == old @minimum and @worst_case == old @worst_case

  if tastings > @worst_case { panic("a table took more tastings than the worst case") }
  @tables += 1
  @lucky_tables += Int(tastings < @minimum)
  @fewest = min(@fewest, tastings)
  @most = max(@most, tastings)
  @total += tastings
}

pub fn random_tables(jars: JarCount, tables: TableCount, seed: u64) -> Tally {
  var tally = Tally.new(jars), ranker = Ranker.new(jars), offered = Offers.new(jars)
  var places = List.filled_by(jars, i => u32(i)), rng = random.new(seed)
  for _ in 0..tables {
    rng.shuffle(edit places)
    tally.add(judge_table(edit ranker, edit offered, places))
  }

  tally
}

pub fn every_ordering(jars: JarCount) -> Tally {
  var tally = Tally.new(jars), ranker = Ranker.new(jars), offered = Offers.new(jars)
  var places = List.filled_by(jars, i => u32(i))
  loop {
    tally.add(judge_table(edit ranker, edit offered, places))
    if not next_ordering(edit places) { return tally }
  }
}

// Steps to the next ordering in dictionary order, or returns false if this one is the last.
fn next_ordering(edit places: [u32]) -> Bool {
  claim is_permutation(places, old places)

  // It only stops at the last ordering. Each step is forwards, and skips none.
  spec is_ordering = (old places).all_distinct(place => place)
  claim if is_ordering { result == not is_falling(old places, 0) }
  claim if is_ordering and result { is_earlier(old places, places) }
  claim if is_ordering and result {
    every other: List<u32> {
      if is_permutation(other, places) {
        not (is_earlier(old places, other) and is_earlier(other, places))
      }
    }
  }

  // The falling run at the end has no later ordering, so the item before it has to go up.
  var run = places.size - 1
  while run > 0 and places[run - 1] > places[run] {
    invariant is_falling(places, run)

    run -= 1
  }

  if run <= 0 { return false }

  var successor = places.size - 1
  while places[successor] < places[run - 1] { successor -= 1 }

  places.swap(run - 1, successor)
  places[run..].reverse()
  proof if is_ordering { step_skips_none(old places, places, run - 1) }
  true
}

// Returns the tastings that it took. places[jar] is where the jar belongs, with 0 for the best.
fn judge_table(edit ranker: Ranker, edit offered: Offers, places: [u32]) -> Int {
  claim terminates
  claim last Offers.has_repeat returned false
  claim last is_right returned true

  // The pairs are looked at after the last tasting, and before they're forgotten.
  claim before Offers.clear(_) { Ranker.rank never called }
  claim before Offers.has_repeat(_) { Ranker.rank returned _ }

  offered.clear()
  ranker.rank(pair => {
    claim Offers.add(_, pair.first, pair.second) called

    offered.add(pair.first, pair.second)
    places[pair.first] < places[pair.second]
  })

  if offered.has_repeat() { panic("a pair was offered twice") }
  if not is_right(ranker.ranking, places) { panic("a ranking isn't the judge's own order") }
  ranker.card.tastings
}

fn is_right(ranking: [Jar], places: [u32]) -> Bool {
  claim result
    == (ranking.size == places.size
      and every place, jar in ranking { places.get(jar) is some(own) and own == place })

  if ranking.size != places.size { return false }
  for place, jar in ranking {
    if places[jar] != place { return false }
  }

  true
}
