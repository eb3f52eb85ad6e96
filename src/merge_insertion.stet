// Ford-Johnson merge insertion (Knuth, The Art of Computer Programming, section 5.3.1).
//
// The jars are sorted in place, worst first, and turned around at the end. A Ranker allocates all
// that it needs when it's made, so one of them can rank any number of tables of the same size.
must only panic explicitly

part proofs/pairing, proofs/placing, proofs/cost, proofs/ranking

import ./bounds { JarCount, known_worst_case, log2_up }
import ./scorecard { Jar, Pair, Scorecard }
import ./search

pub type Ranker {
  // These two are the outcome of the latest call to `rank`. The ranking has the best jar first.
  pub readonly ranking: List<Jar>,
  pub readonly card: Scorecard,
  beaten: BeatenJars,
  // The current round's pairs, in the order of their winners.
  winners: List<Jar>,
  losers: List<Jar>,
}
  claim @ranking.size <= JarCount.max_value()
  claim @beaten.latest.size == @ranking.size and @beaten.previous.size == @ranking.size
  claim @winners.size == @ranking.size and @losers.size == @ranking.size

// For each jar, a stack of those that it knocked out. The recursion reorders the winners, and this
// is how they find their partners again. A jar is only knocked out once, so it needs just one link.
type BeatenJars { latest: List<Jar>, previous: List<Jar> }

fn BeatenJars.push(edit self, winner: Jar, loser: Jar) {
  proved require winner < @latest.size and loser < @previous.size

  @previous[loser] = replace(edit @latest[winner], loser)
}

// Only call this to undo pushes. An empty stack holds leftovers, and isn't marked.
inline fn BeatenJars.pop_each(edit self, winners: [Jar], edit losers: [Jar]) {
  proved require all_different(winners) and losers.size == winners.size
  proved require @has_room_for(winners) and @has_room_for(@tops(winners))
  claim losers == (old self).tops(winners)
  claim @latest.size == old @latest.size and @has_popped(old self, winners)

  for i, winner in winners {
    invariant @latest.size == old @latest.size and @has_popped(old self, winners[..i])

    losers[i] = @latest[winner]
    @latest[winner] = @previous[losers[i]]
  }
}

pub fn Ranker.new(jars: JarCount) -> Ranker {
  claim result.ranking.size == jars

  blank = List.filled(jars, Jar(0))
  Ranker {
    ranking: blank,
    card: Scorecard.new(),
    beaten: BeatenJars { latest: blank, previous: blank },
    winners: blank,
    losers: blank,
  }
}

// Ranks the jars, and calls `prefers_first` once for each tasting. If that fails, so does this, and
// what's left in `ranking` means nothing.
pub fn Ranker.rank<E>(edit self, prefers_first: fn(Pair) -> Bool fails E) {
  claim @ranking.size == old @ranking.size

  // Every jar is in the ranking exactly once, whatever the judge says.
  claim if succeeds {
    every i, jar in @ranking.sorted() { jar == i }
  }

  // Each jar beat the one below it, and no answer goes against the ranking.
  claim if succeeds { is_ranked(@ranking.reversed(), @card) }

  // So if any scores explain the answers, the ranking is an ordinary sort by those scores.
  claim if succeeds {
    every scores: List<Int> {
      if scores.size == @ranking.size and @card.is_explained_by(scores) {
        every j in 0..@ranking.size {
          every i in 0..j { scores[@ranking[i]] > scores[@ranking[j]] }
        }
      }
    }
  }

  // The tastings stay within the worst case, even with one that the judge left unanswered.
  claim @card.tastings + Int(fails) <= known_worst_case(@ranking.size)

  // The card has every tasting, so none was made on a spare card or lost by starting again.
  claim Scorecard.taste.calls.size == @card.tastings + Int(fails)

  for i, edit jar in @ranking { jar = Jar(i) }
  spec entries = @ranking
  @card = Scorecard.new()
  sort(edit @ranking, edit @beaten, edit @winners, edit @losers, edit @card, prefers_first)
  @ranking.reverse()
  proof sorts_to_entries(@ranking, entries)
  proof scores_fall(@ranking, @card)
}

// The chain is worst first. Each jar in it beat the one before, and none beat a later one.
spec fn is_ranked(chain: [Jar], card: Scorecard) -> Bool {
  (every i in 1..chain.size { card.beat(chain[i], chain[i - 1]) }) and every j in 0..chain.size {
    every i in 0..j { not card.beat(chain[i], chain[j]) }
  }
}

fn sort<E>(
  edit jars: [Jar],
  edit beaten: BeatenJars,
  edit winners: [Jar],
  edit losers: [Jar],
  edit card: Scorecard,
  prefers_first: fn(Pair) -> Bool fails E,
) {
  proved require all_different(jars) and beaten.has_room_for(jars)
  proved require are_strangers(jars, card)
  proved require winners.size >= jars.size and losers.size >= jars.size
  claim beaten.latest.size == old beaten.latest.size
  claim beaten.previous.size == old beaten.previous.size
  claim if succeeds {
    is_permutation(jars, old jars) and beaten.is_restored(old beaten, old jars)
  }

  claim if succeeds {
    is_ranked(jars, card) and has_only_tasted(old jars, old card, card)
  }

  claim card.tastings + Int(fails) <= old card.tastings + known_worst_case(jars.size)
  claim card.unscored_since(old card) == Int(fails)

  if jars.size < 2 { return }

  proof worst_case_by_rounds(jars.size)
  pairs = jars.size / 2
  pair_up(edit jars, edit beaten, edit card, prefers_first)
  spec paired = jars
  spec stacks = beaten
  spec paired_card = card
  proof parts_are_apart(jars[..pairs], beaten.losers(jars), old jars)
  sort(edit jars[..pairs], edit beaten, edit winners, edit losers, edit card, prefers_first)
  proof reordering_keeps_pairs(old jars, paired, jars, old beaten, stacks, beaten)
  proof losers_are_waiting(old jars, paired, jars, stacks, beaten, old card, paired_card, card)
  proof room_for_pairs(old jars, jars, beaten)

  winners[..pairs].copy_from(jars[..pairs])
  spec unpopped = beaten
  beaten.pop_each(winners[..pairs], edit losers[..pairs])
  if jars.size % 2 == 1 { losers[pairs] = jars[jars.size - 1] }
  prove losers[..jars.size - pairs] == unpopped.losers(jars)
  proof popping_restores(old beaten, unpopped, beaten, winners[..pairs], old jars)
  place_losers(edit jars, winners[..pairs], losers[..jars.size - pairs], edit card, prefers_first)
}

// Pairs the jars, and gathers the winners at the front. An odd jar stays where it is, at the back.
inline fn pair_up<E>(
  edit jars: [Jar],
  edit beaten: BeatenJars,
  edit card: Scorecard,
  prefers_first: fn(Pair) -> Bool fails E,
) {
  proved require all_different(jars) and beaten.has_room_for(jars)
  proved require are_strangers(jars, card)
  claim beaten.latest.size == old beaten.latest.size
  claim beaten.previous.size == old beaten.previous.size
  claim if succeeds {
    is_permutation(jars[..jars.size / 2] + beaten.losers(jars), old jars)
  }

  claim if succeeds {
    beaten.has_pushed(old beaten, jars[..jars.size / 2], old jars)
      and has_paired(jars[..jars.size / 2], beaten, old card, card)
  }

  claim card.tastings + Int(fails) <= old card.tastings + jars.size / 2
  claim card.unscored_since(old card) == Int(fails)

  for i in 0..jars.size / 2 {
    invariant card.unscored_since(old card) == 0

    // Gathering the winners never overwrites a jar that's still to be paired.
    invariant jars[i..] == (old jars)[i..]
    invariant every k in 0..i {
      is_either_order(jars[k], beaten.top(jars[k]), (old jars)[2 * k], (old jars)[2 * k + 1])
    }

    // Each winner so far has beaten just one jar, which is on top of its stack.
    invariant beaten.has_pushed(old beaten, jars[..i], old jars)
      and has_paired(jars[..i], beaten, old card, card)

    (first, second) = (jars[2 * i], jars[2 * i + 1])
    is_first = card.taste(first, second, prefers_first)
    (winner, loser) = if is_first { (first, second) } else { (second, first) }
    jars[i] = winner
    beaten.push(winner, loser)
  }

  proof pairing_is_a_permutation(old jars, jars, beaten)
}

// The chain starts with the sorted winners, and has room for the losers after them. losers[i] was
// beaten by winners[i], so it only has to be placed among the jars below that one. If there's
// an odd jar, it's the last of the losers, and may go anywhere.
//
// A binary search of 2^k - 1 jars takes no more tastings than one of 2^(k - 1). So the losers go in
// batches that end at the Jacobsthal numbers 1, 3, 5, 11, 21 and so on, and each batch goes in
// backwards. That keeps all of a batch's searches within the same 2^k - 1 jars.
fn place_losers<E>(
  edit chain: [Jar],
  winners: [Jar],
  losers: [Jar],
  edit card: Scorecard,
  prefers_first: fn(Pair) -> Bool fails E,
) {
  spec round = Round { winners, losers, start: old card }
  proved require chain.size == winners.size + losers.size and chain[..winners.size] == winners
  proved require round.is_ready()
  claim if succeeds {
    is_permutation(chain, winners + losers) and is_ranked(chain, card)
  }

  claim if succeeds { has_only_tasted(winners + losers, old card, card) }

  claim card.tastings + Int(fails) <= old card.tastings + placing_cost(losers.size)
  claim card.unscored_since(old card) == Int(fails)

  // The worst winner's partner belongs at the bottom, which costs no tasting.
  insert(edit chain[..winners.size + 1], 0, losers[0])
  proof round.begins(chain[..winners.size + 1])

  var size = winners.size + 1, batch_start = 1, batch_end = 3
  while batch_start < losers.size {
    spec placed = min(batch_start, losers.size)

    invariant card.unscored_since(old card) == 0
    invariant card.tastings <= old card.tastings + placing_cost(placed)
    invariant is_batch(batch_start, batch_end) and size == winners.size + placed
    invariant round.has_placed(chain[..size], card, placed, placed, placed)

    end = min(batch_end, losers.size)
    proof round.batch_begins(chain[..size], card, batch_start, end)

    // This follows each loser's partner, and for the odd jar it's the end of the chain. At first
    // it has the earlier winners below it, and the losers from the earlier batches.
    var ceiling = (end - 1) + batch_start
    for i in reverse batch_start..end {
      invariant card.unscored_since(old card) == 0
      invariant card.tastings
        <= old card.tastings + placing_cost(batch_start) + placing_cost(end) - placing_cost(i)

      // losers[i..end] are in the chain, and the next one's search stops at its partner.
      invariant round.has_placed(chain[..size], card, batch_start, i, end)
        and round.is_ceiling(ceiling, chain[..size], i - 1)
        and ceiling < batch_start + end

      spec before = chain[..size]
      spec earlier = card
      proof round.next_is_new(before, card, batch_start, i, end, ceiling)
      proof search_is_paid_for(ceiling, batch_start, batch_end, i, end, losers.size)
      place = search.find_place(losers[i], chain[..ceiling], edit card, prefers_first)
      size += 1
      insert(edit chain[..size], place, losers[i])
      proof round.places_one(
        before,
        earlier,
        chain[..size],
        card,
        batch_start,
        i,
        end,
        ceiling,
        place,
      )

      // The next partner is at or just below the same spot, past any of this batch's losers.
      proof round.next_partner_is_below(chain[..size], card, batch_start, i, end, ceiling + 1)
      while chain[ceiling] != winners[i - 1] { ceiling -= 1 }
    }

    proof round.batch_ends(chain[..size], card, batch_start, end)
    (batch_start, batch_end) = (batch_end, batch_end + 2 * batch_start)
  }

  proof round.ends(chain, card)
}

// Moves the jars from `place` up by one, over the last slot, and puts `jar` in the gap.
fn insert(edit chain: [Jar], place: Int, jar: Jar) {
  proved require 0 <= place < chain.size
  claim chain == (old chain)[..place] + [jar] + (old chain)[place..chain.size - 1]
  claim is_permutation(chain, (old chain)[..chain.size - 1] + [jar])

  chain.copy_items(place, place + 1, chain.size - 1 - place)
  chain[place] = jar
}
