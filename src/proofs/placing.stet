// Proofs about the second half of a round: placing the losers among the sorted winners.
part of merge_insertion

// What `place_losers` is given.
spec data Round { winners: List<Jar>, losers: List<Jar>, start: Scorecard }

spec fn Round.has_jars(self) -> Bool {
  1 <= @winners.size <= @losers.size <= @winners.size + 1 and all_different(@winners + @losers)
}

spec fn Round.is_ready(self) -> Bool {
  @has_jars()
    and is_ranked(@winners, @start)
    and every i in 0..@losers.size { @is_waiting(i, @start) }
}

// Of this round's jars, losers[i] has only met its partner, and lost. The odd jar has met none.
spec fn Round.is_waiting(self, i: Int, card: Scorecard) -> Bool {
  0 <= i < @losers.size
    and (i >= @winners.size or card.beat(@winners[i], @losers[i]))
    and every jar: Jar {
      if @winners.has(jar) or @losers.has(jar) {
        not card.beat(@losers[i], jar)
          and if card.beat(jar, @losers[i]) { i < @winners.size and jar == @winners[i] }
      }
    }
}

// No loser has been placed among winners[from..], so they're still at the top of the chain.
spec fn Round.ends_with_winners(self, chain: [Jar], from: Int) -> Bool {
  from >= 0
    and @winners.size <= chain.size
    and every j in from..@winners.size { chain[j + chain.size - @winners.size] == @winners[j] }
}

// This is where the partner of losers[i] is, or the end of the chain if that's the odd jar.
spec fn Round.is_ceiling(self, ceiling: Int, chain: [Jar], i: Int) -> Bool {
  if 0 <= i < @winners.size {
    0 <= ceiling < chain.size and chain[ceiling] == @winners[i]
  } else {
    ceiling == chain.size
  }
}

// The batch is first..end, and has been placed from `next` on. So have all the earlier batches.
spec fn Round.has_placed(
  self,
  chain: [Jar],
  card: Scorecard,
  first: Int,
  next: Int,
  end: Int,
) -> Bool {
  opaque

  @has_jars()
    and 1 <= first <= next <= end <= @losers.size
    and chain.size == @winners.size + first + end - next
    and is_permutation(chain, @winners + @losers[..first] + @losers[next..end])
    and is_ranked(chain, card)
    and @ends_with_winners(chain, end)
    and has_only_tasted(@winners + @losers, @start, card)
    and every i in first..@losers.size { next <= i < end or @is_waiting(i, card) }
}

proof fn Round.begins(self, chain: [Jar]) {
  require @is_ready(), chain == [@losers[0]] + @winners
  claim @has_placed(chain, @start, 1, 1, 1)
}

proof fn Round.batch_begins(self, chain: [Jar], card: Scorecard, first: Int, end: Int) {
  require @has_placed(chain, card, first, first, first), first < end <= @losers.size
  claim @has_placed(chain, card, first, end, end) and @is_ceiling(end - 1 + first, chain, end - 1)
}

proof fn Round.batch_ends(self, chain: [Jar], card: Scorecard, first: Int, end: Int) {
  require @has_placed(chain, card, first, first, end)
  claim @has_placed(chain, card, end, end, end)
}

proof fn Round.ends(self, chain: [Jar], card: Scorecard) {
  spec all = @losers.size

  require @has_placed(chain, card, all, all, all)

  claim is_permutation(chain, @winners + @losers) and is_ranked(chain, card)
  claim has_only_tasted(@winners + @losers, @start, card)
}

// The chain has each winner, and each loser that has been placed, and has no jar twice.
proof fn Round.members(self, chain: [Jar], first: Int, next: Int, end: Int) {
  require @has_jars(), 0 <= first <= next <= end <= @losers.size
  require is_permutation(chain, @winners + @losers[..first] + @losers[next..end])
  claim all_different(chain) and all_different(@losers)
  claim every jar in chain { @winners.has(jar) or @losers.has(jar) }
  claim every jar in @winners { chain.has(jar) }
  claim every k in 0..@losers.size { chain.has(@losers[k]) == (k < first or next <= k < end) }
}

// The only jar in the chain that losers[i] has met is its partner, and the search stops short of
// it.
proof fn Round.next_is_new(
  self,
  chain: [Jar],
  card: Scorecard,
  first: Int,
  i: Int,
  end: Int,
  ceiling: Int,
) {
  require @has_placed(chain, card, first, i + 1, end), 1 <= first <= i < end <= @losers.size
  require @is_ceiling(ceiling, chain, i)
  claim search.is_new_to(@losers[i], chain[..ceiling], card)
}

// One step of a batch: losers[i] goes in at the place that its search found.
proof fn Round.places_one(
  self,
  chain: [Jar],
  was: Scorecard,
  after: [Jar],
  now: Scorecard,
  first: Int,
  i: Int,
  end: Int,
  ceiling: Int,
  place: Int,
) {
  require @has_placed(chain, was, first, i + 1, end), first <= i < end <= @losers.size, first >= 1
  require @is_ceiling(ceiling, chain, i), ceiling < first + end
  require search.is_narrowed(@losers[i], chain[..ceiling], place, place, was, now)
  require after == chain[..place] + [@losers[i]] + chain[place..]
  claim @has_placed(after, now, first, i, end)

  @members(chain, first, i + 1, end)
  @stays_ranked(chain, was, after, now, i, ceiling, place)
  @others_still_wait(chain[..ceiling], was, now, i, place)
  one_more_is_placed(chain, after, @winners + @losers[..first], @losers, i, end, place)
  prove has_only_tasted(@winners + @losers, @start, now)
}

proof fn one_more_is_placed(
  chain: [Jar],
  after: [Jar],
  earlier: [Jar],
  losers: [Jar],
  i: Int,
  end: Int,
  place: Int,
) {
  require 0 <= i < end <= losers.size, 0 <= place <= chain.size
  require is_permutation(chain, earlier + losers[i + 1..end])
  require after == chain[..place] + [losers[i]] + chain[place..]
  claim is_permutation(after, earlier + losers[i..end])
}

// The search's answers put the loser between its neighbours, and so does its loss to its partner.
proof fn Round.stays_ranked(
  self,
  chain: [Jar],
  was: Scorecard,
  after: [Jar],
  now: Scorecard,
  i: Int,
  ceiling: Int,
  place: Int,
) {
  require @is_waiting(i, was), @is_ceiling(ceiling, chain, i), is_ranked(chain, was)
  require all_different(chain), not chain.has(@losers[i])
  require every jar in chain { @winners.has(jar) or @losers.has(jar) }
  require search.is_narrowed(@losers[i], chain[..ceiling], place, place, was, now)
  require after == chain[..place] + [@losers[i]] + chain[place..]
  claim is_ranked(after, now)
}

// A loser that isn't in the chain yet has no part in another one's search.
proof fn Round.others_still_wait(
  self,
  searched: [Jar],
  was: Scorecard,
  now: Scorecard,
  i: Int,
  place: Int,
) {
  require all_different(@losers), 0 <= i < @losers.size
  require search.is_narrowed(@losers[i], searched, place, place, was, now)
  claim every k in 0..@losers.size {
    if k != i and not searched.has(@losers[k]) and @is_waiting(k, was) { @is_waiting(k, now) }
  }
}

// winners[i] beat winners[i - 1], so it's higher in the chain.
proof fn Round.next_partner_is_below(
  self,
  chain: [Jar],
  card: Scorecard,
  first: Int,
  i: Int,
  end: Int,
  ceiling: Int,
) {
  require @has_placed(chain, card, first, i, end),
    is_ranked(@winners, @start),
    1 <= i < @losers.size
  require @is_ceiling(ceiling, chain, i)
  claim chain[..ceiling].has(@winners[i - 1])
}
