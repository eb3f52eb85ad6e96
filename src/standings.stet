// The places that each jar could still take, part way through a judging.
//
// Here a ranking is a different score for each jar, and the highest score is first.
part proofs/places

import ./scorecard { Jar, Verdict }

// Places count from 1.
pub data Standing { best: Int, worst: Int, jar: Jar }

spec fn is_possible(scores: [Int], jars: Int, verdicts: [Verdict]) -> Bool {
  scores.size == jars and scores.all_distinct(score => score) and every verdict in verdicts {
    verdict.better < jars
      and verdict.worse < jars
      and scores[verdict.better] > scores[verdict.worse]
  }
}

spec fn place_of(jar: Int, scores: [Int]) -> Int {
  own = scores.get(jar) else return 0
  scores.count(score => score >= own)
}

// No possible ranking puts the jar any higher, and one of them puts it just there.
spec fn is_best_place(place: Int, jar: Int, jars: Int, verdicts: [Verdict]) -> Bool {
  (every scores: List<Int> {
    if is_possible(scores, jars, verdicts) { place_of(jar, scores) >= place }
  })
    and any scores: List<Int> {
      is_possible(scores, jars, verdicts) and place_of(jar, scores) == place
    }
}

spec fn is_worst_place(place: Int, jar: Int, jars: Int, verdicts: [Verdict]) -> Bool {
  (every scores: List<Int> {
    if is_possible(scores, jars, verdicts) { place_of(jar, scores) <= place }
  })
    and any scores: List<Int> {
      is_possible(scores, jars, verdicts) and place_of(jar, scores) == place
    }
}

// Returns each jar's standing, in the jars' order. `example` has to be one of the rankings that
// agree with the verdicts, with the best jar first, and it makes no difference which.
pub fn of(verdicts: [Verdict], example: [Jar]) -> List<Standing> {
  claim result.size == example.size
  claim every i, standing in result {
    standing.jar == i
      and is_best_place(standing.best, i, example.size, verdicts)
      and is_worst_place(standing.worst, i, example.size, verdicts)
  }

  jars = example.size
  var scores = List.filled(jars, 0)
  for place, jar in example { scores[jar] = jars - place }

  // A jar's worst place is its best, counted from the bottom, with every verdict the other way.
  opposites = verdicts.map(verdict => Verdict { better: verdict.worse, worse: verdict.better })
  best = best_places(verdicts, scores)
  from_bottom = best_places(opposites, scores.map(score => -score))
  prove every i in 0..jars { is_worst_place(jars + 1 - from_bottom[i], i, jars, verdicts) } by {
    worst_is_best_reversed(from_bottom[i], i, jars, verdicts, opposites)
  }

  List.filled_by(jars, i => Standing {
    best: best[i],
    worst: jars + 1 - from_bottom[i],
    jar: Jar(i),
  })
}

// A jar is below all those that beat it, directly or through others, and could be just below them.
fn best_places(verdicts: [Verdict], example: [Int]) -> List<Int> {
  // The example is a possible ranking. That's checked here, since it comes through a callback that
  // the ranker's claims can't follow.
  require every j in 0..example.size {
    every i in 0..j { example[i] != example[j] }
  }

  require every score in example { -example.size <= score <= example.size }
  require every verdict in verdicts {
    verdict.better < example.size
      and verdict.worse < example.size
      and example[verdict.better] > example[verdict.worse]
  }

  claim result.size == example.size
  claim every jar, place in result { is_best_place(place, jar, example.size, verdicts) }

  upwards = verdicts.sorted_by(verdict => example[verdict.worse])
  var places = List<Int>()
  for jar in 0..example.size {
    marks = mark_betters(jar, upwards, example.size)
    proof marks_give_best_place(marks, jar, verdicts, upwards, example)
    places.push(marks.count(mark => mark))
  }

  places
}

// Marks the jar and all those that beat it, directly or through others.
fn mark_betters(jar: Size, verdicts: [Verdict], jars: Size) -> List<Bool> {
  proved require jar < jars
  proved require every verdict in verdicts { verdict.better < jars and verdict.worse < jars }

  // Each jar's wins come before its losses, so one pass is enough.
  proved require every j in 0..verdicts.size {
    every i in 0..j + 1 { verdicts[j].better != verdicts[i].worse }
  }

  claim result.size == jars and result[jar]
  claim marks_enough(result, verdicts) and marks_only_betters(result, jar, verdicts)

  var marks = List.filled(jars, false)
  marks[jar] = true
  for at, verdict in verdicts {
    // The marks are complete for the verdicts so far, and none has gone on a jar without cause.
    invariant marks_enough(marks, verdicts[..at]) and marks_only_betters(marks, jar, verdicts)

    if marks[verdict.worse] { marks[verdict.better] = true }
  }

  marks
}
