// Proofs about the first half of a round: pairing the jars, and finding the partners again.
part of merge_insertion

spec fn all_different(jars: [Jar]) -> Bool { jars.all_distinct(jar => jar) }

spec fn is_either_order(a: Jar, b: Jar, first: Jar, second: Jar) -> Bool {
  (a == first and b == second) or (a == second and b == first)
}

spec fn BeatenJars.has_room_for(self, jars: [Jar]) -> Bool {
  every jar in jars { jar < @latest.size and jar < @previous.size }
}

// The top of a winner's stack, and what's below a loser on the stack that it's in.
spec fn BeatenJars.top(self, winner: Jar) -> Jar { @latest.get(winner) else 0 }
spec fn BeatenJars.below(self, loser: Jar) -> Jar { @previous.get(loser) else 0 }

spec fn BeatenJars.tops(self, winners: [Jar]) -> [Jar] { winners.map(winner => @top(winner)) }

// The losers of a round whose winners are at the front of `jars`, with any odd jar last.
spec fn BeatenJars.losers(self, jars: [Jar]) -> [Jar] {
  @tops(jars[..jars.size / 2]) + jars[jars.size / 2 * 2..]
}

// Each winner has one more jar on its stack, and only the links of this round's jars have changed.
spec fn BeatenJars.has_pushed(self, was: BeatenJars, winners: [Jar], round: [Jar]) -> Bool {
  (every winner in winners { @below(@top(winner)) == was.top(winner) })
    and (every jar: Jar { winners.has(jar) or @top(jar) == was.top(jar) })
    and (every jar: Jar { round.has(jar) or @below(jar) == was.below(jar) })
}

spec fn BeatenJars.has_popped(self, was: BeatenJars, winners: [Jar]) -> Bool {
  @previous == was.previous and every jar: Jar {
    @top(jar) == if winners.has(jar) { was.below(was.top(jar)) } else { was.top(jar) }
  }
}

// A round has popped all that it pushed, so the earlier rounds' stacks are as they were.
spec fn BeatenJars.is_restored(self, was: BeatenJars, round: [Jar]) -> Bool {
  @has_pushed(was, [], round)
}

proof fn popping_restores(
  was: BeatenJars,
  pushed: BeatenJars,
  now: BeatenJars,
  winners: [Jar],
  round: [Jar],
) {
  require pushed.has_pushed(was, winners, round), now.has_popped(pushed, winners)
  claim now.is_restored(was, round)
}

proof fn pairs_are_a_permutation(winners: [Jar], losers: [Jar], jars: [Jar]) {
  require losers.size == winners.size, jars.size == 2 * winners.size
  require every k in 0..winners.size {
    is_either_order(winners[k], losers[k], jars[2 * k], jars[2 * k + 1])
  }

  claim is_permutation(winners + losers, jars)

  n = winners.size
  if n > 0 {
    pairs_are_a_permutation(winners[..n - 1], losers[..n - 1], jars[..2 * n - 2])
  }
}

proof fn pairing_is_a_permutation(round: [Jar], paired: [Jar], beaten: BeatenJars) {
  spec pairs = round.size / 2

  require paired.size == round.size, paired[pairs..] == round[pairs..]
  require every k in 0..pairs {
    is_either_order(paired[k], beaten.top(paired[k]), round[2 * k], round[2 * k + 1])
  }

  claim is_permutation(paired[..pairs] + beaten.losers(paired), round)

  pairs_are_a_permutation(paired[..pairs], beaten.tops(paired[..pairs]), round[..2 * pairs])
  prove paired[2 * pairs..] == round[2 * pairs..]
}

proof fn same_members(a: [Jar], b: [Jar]) {
  require is_permutation(a, b)
  claim every jar: Jar { a.has(jar) == b.has(jar) }
  claim all_different(a) == all_different(b)
}

// Jars that are all different are split into two parts that have none in common.
proof fn parts_are_apart(a: [Jar], b: [Jar], whole: [Jar]) {
  require is_permutation(a + b, whole), all_different(whole)
  claim all_different(a) and all_different(b)
  claim every jar: Jar {
    whole.has(jar) == (a.has(jar) or b.has(jar)) and not (a.has(jar) and b.has(jar))
  }
}

// Sorting the winners leaves each with the same partner.
proof fn reordering_keeps_pairs(
  round: [Jar],
  paired: [Jar],
  sorted: [Jar],
  was: BeatenJars,
  pushed: BeatenJars,
  now: BeatenJars,
) {
  spec pairs = round.size / 2

  require paired.size == round.size, sorted.size == round.size, all_different(round)
  require is_permutation(paired[..pairs] + pushed.losers(paired), round)
  require pushed.has_pushed(was, paired[..pairs], round)
  require is_permutation(sorted[..pairs], paired[..pairs]), sorted[pairs..] == paired[pairs..]
  require now.is_restored(pushed, paired[..pairs])

  claim is_permutation(sorted[..pairs] + now.losers(sorted), round)
  claim now.has_pushed(was, sorted[..pairs], round)

  permutation_map(sorted[..pairs], paired[..pairs], winner => pushed.top(winner))
  prove now.tops(sorted[..pairs]) == pushed.tops(sorted[..pairs])
  parts_are_apart(paired[..pairs], pushed.losers(paired), round)
}

proof fn room_for_pairs(round: [Jar], jars: [Jar], beaten: BeatenJars) {
  spec winners = jars[..jars.size / 2]

  require beaten.has_room_for(round), is_permutation(winners + beaten.losers(jars), round)

  claim beaten.has_room_for(winners) and beaten.has_room_for(beaten.tops(winners))

  same_members(winners + beaten.losers(jars), round)
}

// None of these jars has been tasted against another of them.
spec fn are_strangers(jars: [Jar], card: Scorecard) -> Bool {
  every a: Jar {
    every b: Jar {
      if card.beat(a, b) { not (jars.has(a) and jars.has(b)) }
    }
  }
}

// The tastings between the two cards were all among these jars.
spec fn has_only_tasted(jars: [Jar], was: Scorecard, now: Scorecard) -> Bool {
  now.keeps(was) and every a: Jar {
    every b: Jar {
      if now.beat(a, b) and not was.beat(a, b) { jars.has(a) and jars.has(b) }
    }
  }
}

// The tastings between the two cards were each winner's against the jar on top of its stack.
spec fn has_paired(winners: [Jar], beaten: BeatenJars, was: Scorecard, now: Scorecard) -> Bool {
  every a: Jar {
    every b: Jar {
      now.beat(a, b) == (was.beat(a, b) or (winners.has(a) and b == beaten.top(a)))
    }
  }
}

// The losers sit out the winners' tastings, so each has still only met its partner.
proof fn losers_are_waiting(
  round: [Jar],
  paired: [Jar],
  sorted: [Jar],
  pushed: BeatenJars,
  now: BeatenJars,
  start: Scorecard,
  middle: Scorecard,
  card: Scorecard,
) {
  spec pairs = round.size / 2
  spec winners = sorted[..pairs]
  spec losers = now.losers(sorted)

  require paired.size == round.size, sorted.size == round.size, all_different(round), pairs >= 1
  require is_permutation(winners + losers, round), is_permutation(winners, paired[..pairs])
  require now.is_restored(pushed, paired[..pairs])
  require are_strangers(round, start), has_paired(paired[..pairs], pushed, start, middle)
  require has_only_tasted(paired[..pairs], middle, card), is_ranked(winners, card)

  claim Round { winners, losers, start: card }.is_ready() and has_only_tasted(round, start, card)
  claim every jar: Jar { (winners + losers).has(jar) == round.has(jar) }

  same_members(winners + losers, round)
  same_members(winners, paired[..pairs])
  parts_are_apart(winners, losers, round)
  prove every k in 0..pairs { losers[k] == pushed.top(winners[k]) }
  prove every k in 0..losers.size { Round { winners, losers, start: card }.is_waiting(k, card) }
}
