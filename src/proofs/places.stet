// Why counting a jar's betters gives its best place, and reversing the verdicts gives its worst.
part of standings

// Any jar that beat a marked one is marked too.
spec fn marks_enough(marks: [Bool], verdicts: [Verdict]) -> Bool {
  every verdict in verdicts {
    verdict.better < marks.size
      and verdict.worse < marks.size
      and if marks[verdict.worse] { marks[verdict.better] }
  }
}

// No possible ranking puts a marked jar below this one.
spec fn marks_only_betters(marks: [Bool], jar: Int, verdicts: [Verdict]) -> Bool {
  0 <= jar < marks.size and every scores: List<Int> {
    if is_possible(scores, marks.size, verdicts) {
      every i in 0..marks.size {
        if marks[i] { scores[i] >= scores[jar] }
      }
    }
  }
}

proof fn marks_give_best_place(
  marks: [Bool],
  jar: Int,
  verdicts: [Verdict],
  upwards: [Verdict],
  example: [Int],
) {
  require is_possible(example, marks.size, verdicts), is_permutation(upwards, verdicts)
  require marks_enough(marks, upwards), marks_only_betters(marks, jar, upwards), marks[jar]
  require every score in example { -marks.size <= score <= marks.size }
  claim is_best_place(marks.count(mark => mark), jar, marks.size, verdicts)

  prove every scores: List<Int> {
    if is_possible(scores, marks.size, verdicts) {
      place_of(jar, scores) >= marks.count(mark => mark)
    }
  } by {
    prove is_possible(scores, marks.size, upwards)
    counts_compare(marks, scores, scores[jar])
  }

  // Lifting the marked jars above all the rest goes against no verdict.
  prove is_possible(example, marks.size, upwards)

  lifted =
    range_list(0, marks.size).map(i => example[i] + if marks[i] { 3 * marks.size } else { 0 })
  prove is_possible(lifted, marks.size, verdicts)
  counts_compare(marks, lifted, lifted[jar])
  prove place_of(jar, lifted) == marks.count(mark => mark)
}

proof fn counts_compare(marks: [Bool], scores: [Int], bar: Int) {
  require marks.size == scores.size
  claim if (every i in 0..marks.size {
    if marks[i] { scores[i] >= bar }
  }) {
    marks.count(mark => mark) <= scores.count(score => score >= bar)
  }

  claim if (every i in 0..marks.size {
    if scores[i] >= bar { marks[i] }
  }) {
    marks.count(mark => mark) >= scores.count(score => score >= bar)
  }

  if marks.size > 0 {
    counts_compare(marks[..marks.size - 1], scores[..marks.size - 1], bar)
  }
}

proof fn worst_is_best_reversed(
  place: Int,
  jar: Int,
  jars: Int,
  verdicts: [Verdict],
  opposites: [Verdict],
) {
  require 0 <= jar < jars, are_opposites(verdicts, opposites)
  require is_best_place(place, jar, jars, opposites)
  claim is_worst_place(jars + 1 - place, jar, jars, verdicts)

  prove every scores: List<Int> {
    if is_possible(scores, jars, verdicts) { place_of(jar, scores) <= jars + 1 - place }
  } by {
    reversing(scores, jar, verdicts, opposites)
  }

  prove every scores: List<Int> {
    if is_possible(scores, jars, opposites) and place_of(jar, scores) == place {
      is_worst_place(jars + 1 - place, jar, jars, verdicts)
    }
  } by {
    reversing(scores, jar, opposites, verdicts)
  }
}

spec fn are_opposites(a: [Verdict], b: [Verdict]) -> Bool {
  a.size == b.size
    and every i in 0..a.size { a[i].better == b[i].worse and a[i].worse == b[i].better }
}

// Unlike plain negation, this keeps every score within an Int's range.
spec fn upside_down(scores: [Int]) -> [Int] { scores.map(score => -1 - score) }

proof fn reversing(scores: [Int], jar: Int, verdicts: [Verdict], opposites: [Verdict]) {
  require 0 <= jar < scores.size, are_opposites(verdicts, opposites)
  require is_possible(scores, scores.size, verdicts)
  claim is_possible(upside_down(scores), scores.size, opposites)
  claim place_of(jar, upside_down(scores)) == scores.size + 1 - place_of(jar, scores)

  both_sides(scores, upside_down(scores), scores[jar])
}

// Each score is counted from above or from below, and one that's on the bar is counted twice.
proof fn both_sides(scores: [Int], opposite: [Int], bar: Int) {
  require scores.all_distinct(score => score), opposite.size == scores.size
  require every i in 0..scores.size { opposite[i] == -1 - scores[i] }
  claim scores.count(score => score >= bar) + opposite.count(score => score >= -1 - bar)
    == scores.size + Int(scores.has(bar))

  if scores.size > 0 {
    both_sides(scores[..scores.size - 1], opposite[..scores.size - 1], bar)
  }
}
