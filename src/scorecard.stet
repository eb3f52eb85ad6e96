// The ranker's own list of a table's tastings. The judge can only be offered a Pair, and only
// `taste` makes one, so each tasting is scored on a card.
must only panic explicitly

// A jar's position among the entries, from 0.
pub type Jar = u32

// The jar's number on the screen and in a record, from 1.
pub fn number_of(jar: Jar) -> Int { Int(jar) + 1 }

pub type Pair { pub readonly first: Jar, pub readonly second: Jar }

// One tasting, as the judge saw it.
pub data Verdict { better: Jar, worse: Jar }

pub fn Pair.verdict(self, is_first_better: Bool) -> Verdict {
  (better, worse) = if is_first_better { (@first, @second) } else { (@second, @first) }
  Verdict { better, worse }
}

pub type Scorecard {
  pub readonly tastings: Int = 0,
  // Only proofs read these, so they take no time or memory.
  pub readonly verdicts: ProofOnly<List<Verdict>> = proof_only([]),
}
  claim @tastings == @verdicts.size
  // No pair is tasted twice, in either order.
  claim every j in 0..@verdicts.size {
    every i in 0..j { not is_same_pair(@verdicts[i], @verdicts[j]) }
  }

spec fn is_same_pair(a: Verdict, b: Verdict) -> Bool {
  (a.better == b.better and a.worse == b.worse) or (a.better == b.worse and a.worse == b.better)
}

pub fn Scorecard.new() -> Scorecard {
  claim result.tastings == 0
  claim every a: Jar {
    every b: Jar { not result.beat(a, b) }
  }

  Scorecard {}
}

// The judge has tasted these two together, and preferred the first.
pub spec fn Scorecard.beat(self, better: Jar, worse: Jar) -> Bool {
  opaque

  @verdicts.has(Verdict { better, worse })
}

// These are two different jars, and haven't been tasted together.
pub spec fn Scorecard.is_new_pair(self, a: Jar, b: Jar) -> Bool {
  a != b and not @beat(a, b) and not @beat(b, a)
}

// No verdict on the earlier card has been lost.
pub spec fn Scorecard.keeps(self, earlier: Scorecard) -> Bool {
  every a: Jar {
    every b: Jar {
      if earlier.beat(a, b) { @beat(a, b) }
    }
  }
}

// How many of a function's tastings haven't been added to this card. That should only be one that
// the judge left unanswered.
pub spec fn Scorecard.unscored_since(self, earlier: Scorecard) -> Int {
  Scorecard.taste.calls.size - (@tastings - earlier.tastings)
}

// The judge has been consistent, and always preferred the jar that has the higher of these scores.
pub spec fn Scorecard.is_explained_by(self, scores: [Int]) -> Bool {
  every verdict in @verdicts {
    scores.get(verdict.better) is some(high)
      and scores.get(verdict.worse) is some(low)
      and high > low
  }
}

// Offers the judge a pair, and returns true if the first is the better.
pub inline fn Scorecard.taste<E>(
  edit self,
  first: Jar,
  second: Jar,
  prefers_first: fn(Pair) -> Bool fails E,
) -> Bool {
  // Callers prove this before the offer is made, so it covers one that's never answered too.
  proved require @is_new_pair(first, second)
  claim @tastings == old @tastings + if succeeds { 1 } else { 0 }
  claim if succeeds {
    latest = if result { (first, second) } else { (second, first) }
    every a: Jar {
      every b: Jar { @beat(a, b) == ((old self).beat(a, b) or (a, b) == latest) }
    }
  }

  // The judge is offered this pair just once, and the result is what they said.
  claim offer.calls.size == 1
  claim before offer(pair, _) { pair.first == first and pair.second == second }
  claim if succeeds { last offer returned result }

  answer = offer(Pair { first, second }, prefers_first)
  (better, worse) = if answer { (first, second) } else { (second, first) }
  @verdicts = proof_only(@verdicts + [Verdict { better, worse }])
  @tastings += 1
  answer
}

// A claim can't name the calls of a callback, so they all go through here.
inline fn offer<E>(pair: Pair, prefers_first: fn(Pair) -> Bool fails E) -> Bool {
  prefers_first(pair)
}
