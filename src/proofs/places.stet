// Why counting a jar's betters gives its best place, and reversing the verdicts gives its worst.
part of standings

// Any jar that beat a marked one is marked too.
spec fn marks_enough(marks: [Bool], verdicts: [Verdict]) -> Bool {
  every verdict in verdicts {
    verdict.better < marks.size
      and verdict.worse < marks.size
      and if marks[verdict.worse] { marks[verdict.better] }
  }
}

// No possible ranking puts a marked jar below this one.
spec fn marks_only_betters(marks: [Bool], jar: Int, verdicts: [Verdict]) -> Bool {
  0 <= jar < marks.size and every scores: List<Int> {
    if is_possible(scores, marks.size, verdicts) {
      every i in 0..marks.size {
        if marks[i] { scores[i] >= scores[jar] }
      }
    }
  }
}

proof fn marks_give_best_place(
  marks: [Bool],
  jar: Int,
  verdicts: [Verdict],
  upwards: [Verdict],
  example: [Int],
) {
  require is_possible(example, marks.size, verdicts), is_permutation(upwards, verdicts)
  require marks_enough(marks, upwards), marks_only_betters(marks, jar, upwards), marks[jar]
  require every score in example { -marks.size <= score <= marks.size }
  claim is_best_place(marks.count(mark => mark), jar, marks.size, verdicts)

  prove every scores: List<Int> {
    if is_possible(scores, marks.size, verdicts) {
      place_of(jar, scores) >= marks.count(mark => mark)
    }
  }

  // Lifting the marked jars above all the rest goes against no verdict.
  prove is_possible(example, marks.size, upwards)

  lifted =
    range_list(0, marks.size).map(i => example[i] + if marks[i] { 3 * marks.size } else { 0 })
  prove is_possible(lifted, marks.size, verdicts)
}

proof fn worst_is_best_reversed(
  place: Int,
  jar: Int,
  jars: Int,
  verdicts: [Verdict],
  opposites: [Verdict],
) {
  require 0 <= jar < jars, are_opposites(verdicts, opposites)
  require is_best_place(place, jar, jars, opposites)
  claim is_worst_place(jars + 1 - place, jar, jars, verdicts)

  prove every scores: List<Int> {
    if is_possible(scores, jars, verdicts) { place_of(jar, scores) <= jars + 1 - place }
  } by {
    reversing(scores, jar, verdicts, opposites)
  }

  prove every scores: List<Int> {
    if is_possible(scores, jars, opposites) and place_of(jar, scores) == place {
      is_worst_place(jars + 1 - place, jar, jars, verdicts)
    }
  } by {
    reversing(scores, jar, opposites, verdicts)
  }
}

spec fn are_opposites(a: [Verdict], b: [Verdict]) -> Bool {
  a.size == b.size
    and every i in 0..a.size { a[i].better == b[i].worse and a[i].worse == b[i].better }
}

// Unlike plain negation, this keeps every score within an Int's range.
spec fn upside_down(scores: [Int]) -> [Int] { scores.map(score => -1 - score) }

proof fn reversing(scores: [Int], jar: Int, verdicts: [Verdict], opposites: [Verdict]) {
  require 0 <= jar < scores.size, are_opposites(verdicts, opposites)
  require is_possible(scores, scores.size, verdicts)
  claim is_possible(upside_down(scores), scores.size, opposites)
  claim place_of(jar, upside_down(scores)) == scores.size + 1 - place_of(jar, scores)
}
