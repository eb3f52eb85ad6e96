// What several modules' tests share.
import random { Rng }
import unicode
import ./bounds { JarCount }
import ./merge_insertion { Ranker }
import ./scorecard { Jar, Verdict }

// Every character with one of Unicode's properties, such as Thai, White_Space or L for letters.
pub fn chars_of(property: Str) -> List<Char> {
  ranges = unicode.property_ranges(property) else panic("Unicode has that property")
  var chars = List<Char>()
  for range in ranges.chunks(2) {
    for code in range[0]..=range[1] {
      chars.push(Char.of(u32(code)) else panic("these ranges only hold characters"))
    }
  }

  chars
}

// Ranks the jars by tossing a coin at each pair. Returns the verdicts and the ranking.
pub fn judge_by_whim(jars: JarCount, edit rng: Rng) -> (List<Verdict>, List<Jar>) {
  var ranker = Ranker.new(jars), verdicts = List<Verdict>()
  ranker.rank(pair => {
    answer = rng.chance(0.5)
    verdicts.push(pair.verdict(answer))
    answer
  })

  (verdicts, ranker.ranking)
}
