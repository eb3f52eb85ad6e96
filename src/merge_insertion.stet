// Ford-Johnson merge insertion (Knuth, The Art of Computer Programming, section 5.3.1).
//
// The jars are sorted in place, worst first, and turned around at the end. A Ranker allocates all
// that it needs when it's made, so one of them can rank any number of tables of the same size.
import ./bounds { JarCount }
import ./scorecard { Jar, Pair, Scorecard }
import ./search

pub type Ranker {
  // These two are the outcome of the latest call to `rank`. The ranking has the best jar first.
  pub readonly ranking: List<Jar>,
  pub readonly card: Scorecard,
  beaten: BeatenJars,
  // The current round's pairs, in the order of their winners.
  winners: List<Jar>,
  losers: List<Jar>,
}

// For each jar, a stack of those that it knocked out. The recursion reorders the winners, and this
// is how they find their partners again. A jar is only knocked out once, so it needs just one link.
type BeatenJars { latest: List<Jar>, previous: List<Jar> }

fn BeatenJars.push(edit self, winner: Jar, loser: Jar) {
  @previous[loser] = replace(edit @latest[winner], loser)
}

// Only call this to undo a push. An empty stack holds leftovers, and isn't marked.
fn BeatenJars.pop(edit self, winner: Jar) -> Jar {
  loser = @latest[winner]
  @latest[winner] = @previous[loser]
  loser
}

pub fn Ranker.new(jars: JarCount) -> Ranker {
  blank = List.filled(jars, Jar(0))
  Ranker {
    ranking: blank,
    card: Scorecard.new(),
    beaten: BeatenJars { latest: blank, previous: blank },
    winners: blank,
    losers: blank,
  }
}

// Ranks the jars, and calls `prefers_first` once for each tasting. If that fails, so does this, and
// what's left in `ranking` means nothing.
pub fn Ranker.rank<E>(edit self, prefers_first: fn(Pair) -> Bool fails E) {
  tested claim @ranking.size == old @ranking.size
  tested claim if succeeds {
    every i, jar in @ranking.sorted() { jar == i }
  }

  tested claim @card.tastings <= bounds.worst_case(JarCount(@ranking.size))

  for i, edit jar in @ranking { jar = Jar(i) }
  @card = Scorecard.new()
  sort(edit @ranking, edit @beaten, edit @winners, edit @losers, edit @card, prefers_first)
  @ranking.reverse()
}

fn sort<E>(
  edit jars: [Jar],
  edit beaten: BeatenJars,
  edit winners: [Jar],
  edit losers: [Jar],
  edit card: Scorecard,
  prefers_first: fn(Pair) -> Bool fails E,
) {
  if jars.size < 2 { return }

  // Pair the jars, and gather the winners at the front. An odd jar stays where it is, at the back.
  pairs = jars.size / 2
  for i in 0..pairs {
    (first, second) = (jars[2 * i], jars[2 * i + 1])
    is_first = card.taste(first, second, prefers_first)
    (winner, loser) = if is_first { (first, second) } else { (second, first) }
    jars[i] = winner
    beaten.push(winner, loser)
  }

  sort(edit jars[..pairs], edit beaten, edit winners, edit losers, edit card, prefers_first)

  winners[..pairs].copy_from(jars[..pairs])
  for i in 0..pairs { losers[i] = beaten.pop(winners[i]) }
  if jars.size % 2 == 1 { losers[pairs] = jars[jars.size - 1] }
  place_losers(edit jars, winners[..pairs], losers[..jars.size - pairs], edit card, prefers_first)
}

// The chain starts with the sorted winners, and has room for the losers after them. losers[i] was
// beaten by winners[i], so it only has to be placed among the jars below that one. If there's
// an odd jar, it's the last of the losers, and may go anywhere.
//
// A binary search of 2^k - 1 jars takes no more tastings than one of 2^(k - 1). So the losers go in
// batches that end at the Jacobsthal numbers 1, 3, 5, 11, 21 and so on, and each batch goes in
// backwards. That keeps all of a batch's searches within the same 2^k - 1 jars.
fn place_losers<E>(
  edit chain: [Jar],
  winners: [Jar],
  losers: [Jar],
  edit card: Scorecard,
  prefers_first: fn(Pair) -> Bool fails E,
) {
  // The worst winner's partner belongs at the bottom, which costs no tasting.
  insert(edit chain[..winners.size + 1], 0, losers[0])

  var size = winners.size + 1, batch_start = 1, batch_end = 3
  while batch_start < losers.size {
    end = min(batch_end, losers.size)

    // This follows each loser's partner, and for the odd jar it's the end of the chain. At first
    // it has the earlier winners below it, and the losers from the earlier batches.
    var ceiling = (end - 1) + batch_start
    for i in reverse batch_start..end {
      place = search.find_place(losers[i], chain[..ceiling], edit card, prefers_first)
      size += 1
      insert(edit chain[..size], place, losers[i])

      // The next partner is at or just below the same spot, past any of this batch's losers.
      while chain[ceiling] != winners[i - 1] { ceiling -= 1 }
    }

    (batch_start, batch_end) = (batch_end, batch_end + 2 * batch_start)
  }
}

// Moves the jars from `place` up by one, over the last slot, and puts `jar` in the gap.
fn insert(edit chain: [Jar], place: Int, jar: Jar) {
  chain.copy_items(place, place + 1, chain.size - 1 - place)
  chain[place] = jar
}
