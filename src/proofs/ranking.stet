// From what `sort` claims to what `Ranker.rank` does.
part of merge_insertion

proof fn sorts_to_entries(ranking: [Jar], entries: [Jar]) {
  require is_permutation(ranking, entries), every i, jar in entries { jar == i }
  require ranking.size <= JarCount.max_value()
  claim ranking.sorted() == entries
}

proof fn scores_fall(ranking: [Jar], card: Scorecard) {
  require is_ranked(ranking.reversed(), card), every jar in ranking { jar < ranking.size }
  claim every scores: List<Int> {
    if scores.size == ranking.size and card.is_explained_by(scores) {
      every j in 0..ranking.size {
        every i in 0..j { scores[ranking[i]] > scores[ranking[j]] }
      }
    }
  } by {
    falls_at_each_step(ranking, card, scores)
  }
}

// Each jar beat the next, so the scores fall at each step, and so between any two places.
proof fn falls_at_each_step(ranking: [Jar], card: Scorecard, scores: [Int]) {
  require is_ranked(ranking.reversed(), card), every jar in ranking { jar < scores.size }
  require card.is_explained_by(scores)
  claim every j in 0..ranking.size {
    every i in 0..j { scores[ranking[i]] > scores[ranking[j]] }
  }
}
