import random
import ./scorecard { Verdict }

// Ranks the jars, checks the rules that hold whatever the judge says, and returns the verdicts.
fn rank_and_check(edit ranker: Ranker, prefers_first: fn(Jar, Jar) -> Bool) -> List<Verdict> {
  size = ranker.ranking.size
  var verdicts = List<Verdict>(), offered = Set<(Jar, Jar)>()
  ranker.rank(Pair { first, second } => {
    expect first != second
    expect offered.add((min(first, second), max(first, second)))
    answer = prefers_first(first, second)
    (better, worse) = if answer { (first, second) } else { (second, first) }
    verdicts.push(Verdict { better, worse })
    answer
  })

  expect ranker.ranking.sorted() == all_jars(size)
  expect ranker.card.tastings == verdicts.size
  expect ranker.card.tastings <= bounds.worst_case(JarCount(size))

  var places = List.filled(size, 0)
  for place, jar in ranker.ranking { places[jar] = place }
  expect verdicts.all(verdict => places[verdict.better] < places[verdict.worse])
  verdicts
}

// Also checks the ranking against an ordinary sort, for a judge who prefers the higher score.
fn rank_by_scores(edit ranker: Ranker, scores: [Int]) -> List<Verdict> {
  verdicts = rank_and_check(edit ranker, (first, second) => scores[first] > scores[second])
  expect ranker.ranking == all_jars(scores.size).sorted_by(jar => -scores[jar])
  verdicts
}

fn all_jars(size: Size) -> List<Jar> { List.filled_by(size, i => Jar(i)) }

// Reads `number` as the choices of a shuffle, so 0 to n! - 1 give each ordering once.
fn nth_ordering(size: Size, number: Int) -> List<Int> {
  var scores = List<Int>(), rest = number
  for score in 0..size {
    scores.insert(rest % (score + 1), score)
    rest /= score + 1
  }

  scores
}

test "every ordering of up to 8 jars keeps the rules, and the totals are Knuth's" {
  // Knuth gives the tastings that all n! orderings take together, in section 5.3.1.
  var orderings = 1
  for size, published_total in [0, 0, 2, 16, 112, 832, 6912, 62_784, 623_232] {
    orderings *= max(size, 1)
    var ranker = Ranker.new(JarCount(size)), total = 0, most = 0
    for number in 0..orderings {
      tastings = rank_by_scores(edit ranker, nth_ordering(size, number)).size
      total += tastings
      most = max(most, tastings)
    }

    expect most == bounds.worst_case(JarCount(size))
    expect total == published_total
  }
}

test "a judge who answers by whim gets a ranking that agrees with every answer" (
  size: u8,
  seed: u64,
) {
  var ranker = Ranker.new(size), rng = random.new(seed)
  _ = rank_and_check(edit ranker, (_, _) => rng.chance(0.5))
}

// Always preferring the jar that's being placed takes the longest path through every search.
test "a judge who always gives the same answer keeps the rules" {
  answer = each(true, false)
  for size in 0..=100 {
    var ranker = Ranker.new(JarCount(size))
    _ = rank_and_check(edit ranker, (_, _) => answer)
  }
}

type Full {}

test "a judge's failure ends the tastings at once, and the ranker can be used again" {
  var ranker = Ranker.new(12), offers = 0
  expect ranker.rank(_ => {
    offers += 1
    if offers == 15 { fail Full {} }
    true
  }) fails Full {}

  expect offers == 15 and ranker.card.tastings == 14
  _ = rank_by_scores(edit ranker, nth_ordering(12, 123_456_789))
}

// The plain version, as a textbook gives it. It returns the jars worst first, and shares no code
// with the real one.
fn plain_sort(jars: [Jar], scores: [Int], edit verdicts: List<Verdict>) -> List<Jar> {
  if jars.size < 2 { return copy jars }

  var partners = Map<Jar, Jar>()
  for i in 0..jars.size / 2 {
    verdict = plain_taste(jars[2 * i], jars[2 * i + 1], scores, edit verdicts)
    partners[verdict.better] = verdict.worse
  }

  winners = plain_sort(partners.keys(), scores, edit verdicts)
  var losers = winners.map(winner => partners.get(winner) else panic("a winner has a partner"))
  if jars.size % 2 == 1 { losers.push(jars[jars.size - 1]) }

  var chain = copy winners
  for i in range_of(losers.size).sorted_by(i => (plain_batch(i + 1), -i)) {
    ceiling = if i == winners.size {
      chain.size
    } else {
      chain.find(winners[i]) else panic("a winner is in the chain")
    }

    chain.insert(plain_place(losers[i], chain[..ceiling], scores, edit verdicts), losers[i])
  }

  chain
}

// Searches a full binary tree that's just deep enough to have a leaf for each place. The lowest
// places get the spare leaves, one each, so they're found a tasting sooner.
fn plain_place(jar: Jar, chain: [Jar], scores: [Int], edit verdicts: List<Verdict>) -> Int {
  var leaves = range_of(chain.size + 1), spare = 0
  while leaves.size.count_ones() > 1 {
    leaves.insert(2 * spare, spare)
    spare += 1
  }

  while leaves[0] != leaves[leaves.size - 1] {
    half = leaves.size / 2
    is_higher = plain_taste(jar, chain[leaves[half - 1]], scores, edit verdicts).better == jar
    leaves = if is_higher { copy leaves[half..] } else { copy leaves[..half] }
  }

  leaves[0]
}

fn plain_taste(first: Jar, second: Jar, scores: [Int], edit verdicts: List<Verdict>) -> Verdict {
  verdict = if scores[first] > scores[second] {
    Verdict { better: first, worse: second }
  } else {
    Verdict { better: second, worse: first }
  }

  verdicts.push(verdict)
  verdict
}

// Counting losers from 1, batch k ends at (2^(k + 1) + (-1)^k) / 3.
fn plain_batch(loser: Int) -> Int {
  var k = 1
  while (2.pow(k + 1) + (-1).pow(k)) / 3 < loser { k += 1 }
  k
}

fn range_of(size: Size) -> List<Int> { List.filled_by(size, i => i) }

fn compare_with_plain(size: JarCount, seed: u64) {
  var ranker = Ranker.new(size), rng = random.new(seed), scores = range_of(size)

  // The second table shows that the first leaves nothing behind in the ranker.
  for _ in 0..2 {
    rng.shuffle(edit scores)
    var expected = List<Verdict>()
    worst_first = plain_sort(all_jars(size), scores, edit expected)
    expect rank_by_scores(edit ranker, scores) == expected
    expect ranker.ranking == worst_first.reversed()
  }
}

test "it offers the same pairs in the same order as the plain version" (size: u8, seed: u64) {
  compare_with_plain(size, seed)
}

test "it matches the plain version on either side of each batch's end" {
  for batch_end in [3, 5, 11, 21, 43, 85, 171, 341, 683] {
    for size in 2 * batch_end - 2..=2 * batch_end + 2 { compare_with_plain(JarCount(size), 1) }
  }
}
