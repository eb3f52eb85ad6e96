import random
import ./bounds { JarCount }
import ./helpers { judge_by_whim }
import ./merge_insertion { Ranker }

fn all_rankings(jars: Int) -> List<List<Jar>> {
  if jars == 0 { return [[]] }
  all_rankings(jars - 1).flat_map(shorter => {
    List.filled_by(jars, at => shorter[..at] + [Jar(jars - 1)] + shorter[at..])
  })
}

fn place_in(ranking: [Jar], jar: Jar) -> Int { 1 + (ranking.find(jar) else panic("it's ranked")) }

fn agrees(ranking: [Jar], verdict: Verdict) -> Bool {
  place_in(ranking, verdict.better) < place_in(ranking, verdict.worse)
}

// A jar's standing is just the places that it has among the rankings that agree with the verdicts.
fn expect_places_of(possible: [List<Jar>], standings: [Standing]) {
  expect standings.size == possible[0].size
  for i, Standing { best, worst, jar } in standings {
    expect jar == i
    expect Set.of(possible.map(ranking => place_in(ranking, jar)))
      == Set.of(List.filled_by(worst + 1 - best, step => best + step))
  }
}

test "at each point of every judging of up to 5 jars, the places are just the possible ones" {
  jars = each(1..=5)
  var ranker = Ranker.new(JarCount(jars))
  for taste in all_rankings(jars) {
    var possible = all_rankings(jars), verdicts = List<Verdict>()
    ranker.rank(pair => {
      expect_places_of(possible, of(verdicts, possible[0]))
      answer = agrees(taste, pair.verdict(true))
      verdicts.push(pair.verdict(answer))
      possible.retain(ranking => agrees(ranking, pair.verdict(answer)))
      answer
    })

    expect_places_of([ranker.ranking], of(verdicts, ranker.ranking))
  }
}

test "any verdicts on 7 jars give the possible places, whichever ranking is the example" (
  seed: u64,
) {
  var rng = random.new(seed), possible = all_rankings(7), verdicts = List<Verdict>()
  for _ in 0..rng.below(20) {
    verdict = Verdict { better: Jar(rng.below(7)), worse: Jar(rng.below(7)) }
    if possible.any(ranking => agrees(ranking, verdict)) {
      verdicts.push(verdict)
      possible.retain(ranking => agrees(ranking, verdict))
    }
  }

  expect_places_of(possible, of(verdicts, possible[rng.below(possible.size)]))
}

test "a finished judging's standings are its ranking" (size: u8, seed: u64) {
  var rng = random.new(seed)
  (verdicts, ranking) = judge_by_whim(size, edit rng)
  expect_places_of([ranking], of(verdicts, ranking))
}
