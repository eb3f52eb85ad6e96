// The conversation with a judge at the terminal.
import io
import ./answers { Answer, Entry }
import ./bounds { JarCount }
import ./merge_insertion { Ranker }
import ./record_file { RecordFile }
import ./report
import ./scorecard { Jar, Pair, Verdict, number_of }

// The judge quit, or the input ended, with the ranking unfinished.
pub data JudgeLeft { before_tasting: Int, can_carry_on: Bool }

// A pair to put to the judge. The screen counts it as "Tasting {number} of at most {most}".
type Tasting { pair: Pair, number: Int, most: Int }

// Offers the jams in pairs until they're ranked, and then prints the results. If there's a record,
// this carries on from its verdicts, and adds each new one to it.
pub fn judge(names: [Text], take record: RecordFile? = none) {
  // The report is given the ranker's own ranking and count.
  claim before report.results(listed, ranking, count) {
    listed == names
      and any Ranker.rank(finished, _) returned _ {
        ranking == finished.ranking
          and count == finished.card.tastings
          and ranking.size == names.size
      }
  }

  // Every answer and every new verdict goes through hold_tasting, whose claims cover them.
  claim never uses ask except [hold_tasting]
  claim never uses RecordFile.add except [hold_tasting]

  jars = JarCount(names.size)
  most = bounds.worst_case(jars)
  earlier = if record?.verdicts is some(verdicts) { copy verdicts } else { [] }
  welcome(jars, most, earlier.size)

  var ranker = Ranker.new(jars), tastings = 0
  ranker.rank(pair => {
    // A tasting that's in the record gets its old verdict, unseen. Any other is held just once.
    claim tastings == old tastings + 1 and (record is none) == (old record is none)
    claim if earlier.get(old tastings) is some(verdict) {
      succeeds and result == (verdict.better == pair.first) and io.write_stdout never called
    } else {
      hold_tasting.calls.size == 1
        and if succeeds { was_held(pair, names, record is not none, result) }
    }

    // Nothing more is shown until an answer has been dealt with, and only quitting is leaving.
    claim before io.write_stdout(_) { not ask returned _ }
    claim (fails JudgeLeft) == (ask returned :quit)

    tastings += 1
    if earlier.get(tastings - 1) is some(verdict) { return verdict.better == pair.first }
    hold_tasting(Tasting { pair, number: tastings, most }, names, edit record)
  })

  io.write_stdout("\n" + report.results(names, ranker.ranking, ranker.card.tastings))
}

fn welcome(jars: Int, most: Int, earlier: Int) {
  io.write_stdout("""
    Welcome to the jam tent: {jars.with_noun("jar")}, and {most.with_noun("tasting")} at most.
    Take a spoonful from each jar of a pair, and type a or b for the better one.

    """)

  if earlier > 0 {
    io.write_stdout("Carrying on after {earlier.with_noun("tasting")}.\n")
  }
}

// Gets the judge's verdict, and adds it to the record if there is one. Returns true if the pair's
// first jar is the better.
fn hold_tasting(tasting: Tasting, names: [Text], edit record: RecordFile?) -> Bool {
  // The verdict goes to the jar that was picked, and no answer is thrown away.
  claim if succeeds and result { last ask returned :first }
  claim if succeeds and not result { last ask returned :second }
  claim ask.calls.size <= 1

  // An answer is matched against this pair's own numbers and names, in the same order.
  spec pair = tasting.pair
  claim before ask(a, b) {
    stands_for(a, pair.first, names) and stands_for(b, pair.second, names)
  }

  // The verdict goes in the record once, as it was answered.
  claim (record is none) == (old record is none)
  claim if succeeds and record is not none { RecordFile.add returned _ }
  claim RecordFile.add.calls.size <= 1
  claim before RecordFile.add(_, verdict) { is_as_answered(verdict, pair) }

  answer = offer(tasting, names)
  if answer == :quit {
    fail JudgeLeft { before_tasting: tasting.number, can_carry_on: record is not none }
  }

  record?.add(tasting.pair.verdict(answer == :first))
  answer == :first
}

fn offer(tasting: Tasting, names: [Text]) -> Answer {
  (first, second) = (entry(names, tasting.pair.first), entry(names, tasting.pair.second))
  io.write_stdout("""

    Tasting {tasting.number} of at most {tasting.most}
      a) {first.label()}
      b) {second.label()}

    """)

  ask(first, second)
}

fn entry(names: [Text], jar: Jar) -> Entry { Entry { number: number_of(jar), name: names[jar] } }

// Asks until there's an answer. The end of the input counts as quitting.
fn ask(first: Entry, second: Entry) -> Answer {
  // The answer is what the latest line says, so a mistyped line is neither a verdict nor a quit.
  claim if succeeds {
    (last io.read_stdin_line returned some(line) and answers.parse(line, first, second) == result)
      or (last io.read_stdin_line returned none and result == :quit)
  }

  // And every line before that one was mistyped.
  claim before io.read_stdin_line(_) {
    every io.read_stdin_line(_) returned earlier {
      earlier is some(line) and answers.parse(line, first, second) is none
    }
  }

  loop {
    io.write_stdout("Which is better? ")
    line = io.read_stdin_line(
      answers.max_bytes(first, second)
    ) catch io.Error { reason: :too_large, .. } {
      some([])
    }

    if line is none { io.write_stdout("\n") }
    if answers.parse(line else return :quit, first, second) is some(answer) { return answer }
    io.write_stdout("No need to taste again. Type a or b (no ties), or quit to give up.\n")
  }
}

// This pair's tasting was held, with these names and any record, and had this outcome.
spec fn was_held(pair: Pair, names: [Text], has_record: Bool, is_first_better: Bool) -> Bool {
  any hold_tasting(tasting, listed, record) returned outcome {
    tasting.pair == pair
      and listed == names
      and (record is not none) == has_record
      and outcome == is_first_better
  }
}

spec fn stands_for(shown: Entry, jar: Jar, names: [Text]) -> Bool {
  shown.number == jar + 1 and names.get(jar) is some(name) and shown.name == name
}

spec fn is_as_answered(verdict: Verdict, pair: Pair) -> Bool {
  (last ask returned :first and verdict.better == pair.first and verdict.worse == pair.second)
    or (last ask returned :second and verdict.better == pair.second and verdict.worse == pair.first)
}
