// The places that each jar could still take, part way through a judging.
import ./scorecard { Jar, Verdict }

// Places count from 1.
pub data Standing { best: Int, worst: Int, jar: Jar }

// Returns each jar's standing, in the jars' order. `example` has to be one of the rankings that
// agree with the verdicts, and it makes no difference which.
//
// A jar is below all those that beat it, directly or through others, and could be just below them.
// Likewise it could be just above all those that it beat.
pub fn of(verdicts: [Verdict], example: [Jar]) -> List<Standing> {
  jars = example.size
  var scores = List.filled(jars, 0)
  for place, jar in example { scores[jar] = jars - place }

  wins = verdicts.sorted_by(verdict => -scores[verdict.better])
  losses = verdicts
    .map(verdict => Verdict { better: verdict.worse, worse: verdict.better })
    .sorted_by(verdict => scores[verdict.better])
  List.filled_by(jars, i => {
    jar = Jar(i)
    Standing { best: reach(jar, losses, jars), worst: jars + 1 - reach(jar, wins, jars), jar }
  })
}

// Counts the jar and all those that it beat, directly or through others. One pass is enough, since
// each jar's losses come before its wins.
fn reach(jar: Jar, verdicts: [Verdict], jars: Size) -> Int {
  var is_reached = List.filled(jars, false)
  is_reached[jar] = true
  for verdict in verdicts {
    if is_reached[verdict.better] { is_reached[verdict.worse] = true }
  }

  is_reached.count(flag => flag)
}
