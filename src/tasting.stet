// The conversation with a judge at the terminal.
import io
import ./answers { Answer, Entry }
import ./bounds { JarCount }
import ./merge_insertion { Ranker }
import ./record_file { RecordFile }
import ./report
import ./scorecard { Jar }

// The judge quit, or the input ended, with the ranking unfinished.
pub data JudgeLeft { tastings: Int, can_carry_on: Bool }

// Offers the jams in pairs until they're ranked, and then prints the results. If there's a record,
// this carries on from its verdicts, and adds each new one to it.
pub fn judge(names: [Text], take kept: RecordFile? = none) {
  // The report is given the ranker's own ranking and count.
  claim before report.results(listed, ranking, count) {
    listed == names
      and any Ranker.rank(finished, _) returned _ {
        ranking == finished.ranking
          and count == finished.card.tastings
          and ranking.size == names.size
      }
  }

  jars = JarCount(names.size)
  most = bounds.worst_case(jars)
  io.write_stdout("""
    Welcome to the jam tent: {names.size.with_noun("jar")}, and {most.with_noun("tasting")} at most.
    Take a spoonful from each jar of a pair, and type a or b for the better one.

    """)

  var sheet = kept
  earlier = if sheet is some(file) { copy file.verdicts } else { [] }
  if not earlier.is_empty() {
    io.write_stdout("Carrying on after {earlier.size.with_noun("tasting")}.\n")
  }

  var ranker = Ranker.new(jars), tastings = 0
  ranker.rank(pair => {
    // Past the record's verdicts, the ranker only hears of a jar that was picked, and the right
    // one.
    claim if old tastings >= earlier.size and succeeds and result { last ask returned :first }
    claim if old tastings >= earlier.size and succeeds and not result { last ask returned :second }

    // An answer is matched against this pair's own numbers and names, in the same order.
    claim before ask(a, b) {
      a.number == Int(pair.first) + 1
        and a.name == names[pair.first]
        and b.number == Int(pair.second) + 1
        and b.name == names[pair.second]
    }

    // No answer is thrown away, and only quitting counts as leaving.
    claim ask.calls.size <= 1
    claim (fails JudgeLeft) == (ask returned :quit)

    // A tasting that's in the record gets its old verdict, and isn't shown or asked again.
    claim tastings == old tastings + Int(succeeds)
    claim if earlier.get(old tastings) is some(verdict) {
      succeeds and result == (verdict.better == pair.first) and io.write_stdout never called
    }

    // A new verdict goes in the record once, as it was answered, before anything more is shown.
    claim (sheet is none) == (old sheet is none)
    claim if succeeds and old tastings >= earlier.size and sheet is not none {
      RecordFile.add returned _
    }

    claim RecordFile.add.calls.size <= 1
    claim before RecordFile.add(_, verdict) {
      (last ask returned :first and verdict.better == pair.first and verdict.worse == pair.second)
        or (last ask returned :second
          and verdict.better == pair.second
          and verdict.worse == pair.first)
    }

    claim before io.write_stdout(_) { not ask returned _ }

    if earlier.get(tastings) is some(verdict) {
      tastings += 1
      return verdict.better == pair.first
    }

    (first, second) = (entry(names, pair.first), entry(names, pair.second))
    io.write_stdout("""

      Tasting {tastings + 1} of at most {most}
        a) {first.label()}
        b) {second.label()}

      """)

    answer = ask(first, second)
    if answer == :quit { fail JudgeLeft { tastings, can_carry_on: sheet is not none } }
    if edit sheet is some(file) { file.add(pair.verdict(answer == :first)) }
    tastings += 1
    answer == :first
  })

  io.write_stdout("\n" + report.results(names, ranker.ranking, ranker.card.tastings))
}

fn entry(names: [Text], jar: Jar) -> Entry { Entry { number: Int(jar) + 1, name: names[jar] } }

// Asks until there's an answer. The end of the input counts as quitting.
fn ask(first: Entry, second: Entry) -> Answer {
  // The answer is what the latest line says, so a mistyped line is neither a verdict nor a quit.
  claim if succeeds {
    (last io.read_stdin_line returned some(line) and answers.parse(line, first, second) == result)
      or (last io.read_stdin_line returned none and result == :quit)
  }

  // And every line before that one was mistyped.
  claim before io.read_stdin_line(_) {
    every io.read_stdin_line(_) returned earlier {
      earlier is some(line) and answers.parse(line, first, second) is none
    }
  }

  loop {
    io.write_stdout("Which is better? ")
    line = io.read_stdin_line(
      answers.max_bytes(first, second)
    ) catch io.Error { reason: :too_large, .. } {
      some([])
    }

    if line is none { io.write_stdout("\n") }
    if answers.parse(line else return :quit, first, second) is some(answer) { return answer }
    io.write_stdout("No need to taste again. Type a or b (no ties), or quit to give up.\n")
  }
}
