// The conversation with a judge at the terminal.
import io
import unicode
import ./bounds { JarCount }
import ./merge_insertion { Ranker }
import ./record_file { RecordFile }
import ./report
import ./scorecard { Jar }

// The judge quit, or the input ended, with the ranking unfinished.
pub data JudgeLeft { tastings: Int, can_carry_on: Bool }

type Answer = first | second | quit

// A jar on offer, as the screen shows it.
type Entry { number: Int, name: Str }

// Offers the jams in pairs until they're ranked, and then prints the results. If there's a record,
// this carries on from its verdicts, and adds each new one to it.
pub fn judge(names: [Text], take kept: RecordFile? = none) {
  // The report is given the ranker's own ranking and count.
  claim before report.results(listed, ranking, count) {
    listed == names
      and any Ranker.rank(finished, _) returned _ {
        ranking == finished.ranking
          and count == finished.card.tastings
          and ranking.size == names.size
      }
  }

  jars = JarCount(names.size)
  most = bounds.worst_case(jars)
  io.write_stdout("""
    Welcome to the jam tent: {names.size.with_noun("jar")}, and {most.with_noun("tasting")} at most.
    Take a spoonful from each jar of a pair, and type a or b for the better one.

    """)

  var sheet = kept
  earlier = if sheet is some(file) { copy file.verdicts } else { [] }
  if not earlier.is_empty() {
    io.write_stdout("Carrying on after {earlier.size.with_noun("tasting")}.\n")
  }

  var ranker = Ranker.new(jars), tastings = 0
  ranker.rank(pair => {
    // Past the record's verdicts, the ranker only hears of a jar that was picked, and the right
    // one.
    claim if old tastings >= earlier.size and succeeds and result { last ask returned :first }
    claim if old tastings >= earlier.size and succeeds and not result { last ask returned :second }

    // An answer is matched against this pair's own numbers and names, in the same order.
    claim before ask(a, b) {
      a.number == Int(pair.first) + 1
        and a.name == names[pair.first]
        and b.number == Int(pair.second) + 1
        and b.name == names[pair.second]
    }

    // No answer is thrown away, and only quitting counts as leaving.
    claim ask.calls.size <= 1
    claim (fails JudgeLeft) == (ask returned :quit)

    // A tasting that's in the record gets its old verdict, and isn't shown or asked again.
    claim tastings == old tastings + Int(succeeds)
    claim if earlier.get(old tastings) is some(verdict) {
      succeeds and result == (verdict.better == pair.first) and io.write_stdout never called
    }

    // A new verdict goes in the record once, as it was answered, before anything more is shown.
    claim (sheet is none) == (old sheet is none)
    claim if succeeds and old tastings >= earlier.size and sheet is not none {
      RecordFile.add returned _
    }

    claim RecordFile.add.calls.size <= 1
    claim before RecordFile.add(_, verdict) {
      (last ask returned :first and verdict.better == pair.first and verdict.worse == pair.second)
        or (last ask returned :second
          and verdict.better == pair.second
          and verdict.worse == pair.first)
    }

    claim before io.write_stdout(_) { not ask returned _ }

    if earlier.get(tastings) is some(verdict) {
      tastings += 1
      return verdict.better == pair.first
    }

    (first, second) = (entry(names, pair.first), entry(names, pair.second))
    io.write_stdout("""

      Tasting {tastings + 1} of at most {most}
        a) {first.label()}
        b) {second.label()}

      """)

    answer = ask(first, second)
    if answer == :quit { fail JudgeLeft { tastings, can_carry_on: sheet is not none } }
    if edit sheet is some(file) { file.add(pair.verdict(answer == :first)) }
    tastings += 1
    answer == :first
  })

  io.write_stdout("\n" + report.results(names, ranker.ranking, ranker.card.tastings))
}

fn entry(names: [Text], jar: Jar) -> Entry { Entry { number: Int(jar) + 1, name: names[jar] } }

fn Entry.label(self) -> Text { "{@name} (jar {@number})" }

// Asks until there's an answer. The end of the input counts as quitting.
fn ask(first: Entry, second: Entry) -> Answer {
  // The answer is what the latest line says, so a mistyped line is neither a verdict nor a quit.
  claim if succeeds {
    (last io.read_stdin_line returned some(line) and parse_answer(line, first, second) == result)
      or (last io.read_stdin_line returned none and result == :quit)
  }

  // And every line before that one was mistyped.
  claim before io.read_stdin_line(_) {
    every io.read_stdin_line(_) returned earlier {
      earlier is some(line) and parse_answer(line, first, second) is none
    }
  }

  loop {
    io.write_stdout("Which is better? ")
    line = io.read_stdin_line(
      max_answer_bytes(first, second)
    ) catch io.Error { reason: :too_large, .. } {
      some([])
    }

    if line is none { io.write_stdout("\n") }
    if parse_answer(line else return :quit, first, second) is some(answer) { return answer }
    io.write_stdout("No need to taste again. Type a or b (no ties), or quit to give up.\n")
  }
}

// A longer line is just one more mistyped answer. There's room for either name in full, which can
// take three times the bytes with other capitals, or with its accents typed separately.
fn max_answer_bytes(first: Entry, second: Entry) -> Size {
  max(1024, 4 * max(first.name.size, second.name.size))
}

// Returns none for a mistyped answer, which includes one that fits both jars.
fn parse_answer(line: [u8], first: Entry, second: Entry) -> Answer? {
  // A line that says a, b or quit means that, whatever the jams are called.
  claim if parse_keyword(line) is some(answer) { result == answer }

  // Any other but a single letter picks a jar just when it fits that one alone, and never quits.
  claim if line.utf8() is some(text) {
    seen = as_seen(text)
    if parse_keyword(seen) is some(answer) {
      result == answer
    } else if is_single_letter(seen) {
      result is none
    } else {
      (result == :first) == (first.fits(seen) and not second.fits(seen))
        and (result == :second) == (second.fits(seen) and not first.fits(seen))
        and result != :quit
    }
  } else {
    result is none
  }

  // One stray key can't pick a jar by its name.
  claim if line.utf8() is some(text) and as_seen(text).char_list() is [c] and unicode.is_letter(c) {
    result == parse_keyword(as_seen(text))
  }

  // However the jams are named, a jar's number never counts for its rival.
  claim if line.utf8() is some(text) and as_seen(text) == "{first.number}" { result != :second }
  claim if line.utf8() is some(text) and as_seen(text) == "{second.number}" { result != :first }

  // Nor can names decide between two jams that share one.
  claim if first.name == second.name and result is not none and line.utf8() is some(text) {
    seen = as_seen(text)
    parse_keyword(seen) is not none or seen == "{first.number}" or seen == "{second.number}"
  }

  proof keyword_is_plain(line)
  prove not unicode.is_letter('\u{fffd}')
  typed = as_seen(try line.utf8())
  if parse_keyword(typed) is some(answer) { return answer }

  // It could be a slip for the key beside it.
  if is_single_letter(typed) { return none }

  match (first.fits(typed), second.fits(typed)) {
    (true, false) => :first
    (false, true) => :second
    else => none
  }
}

fn Entry.fits(self, typed: Str) -> Bool {
  typed == "{@number}" or is_start_of(typed, as_seen(@name))
}

// Leaves out what a steward can't see: invisible characters, the kind of each space, and the spaces
// at either end.
fn as_seen(text: Str) -> Text {
  claim if text.is_ascii() { result == unicode.trim(text) }

  var seen = ""
  for c in text.chars {
    invariant if text.is_ascii() { _rest.is_ascii() and seen.bytes + _rest.bytes == text.bytes }

    if unicode.is_default_ignorable(c) { continue }
    seen.push_char(if unicode.category(c) == :space_separator { ' ' } else { c })
  }

  unicode.trim(seen)
}

// The screen shows U+FFFD in place of a name's control characters and direction marks.
fn without_replacements(text: Str) -> Text {
  if not text.char_list().has('\u{fffd}') { return text }
  unicode.trim(text.replace("\u{fffd}", ""))
}

// What an answer and a name are compared by. Capitals don't matter, but accents do. A word
// processor's quotes and dashes count as the keyboard's.
fn key_of(text: Str) -> Text {
  var key = ""
  for c in unicode.name_key(without_replacements(text)).chars {
    match c {
      '‘' | '’' => key.add("'")
      '“' | '”' => key.add("\"")
      '–' | '—' => key.add("-")
      _ if has_sign(c) => key.add(unicode.nfd("{c}"))
      else => key.push_char(c)
    }
  }

  key
}

fn is_start_of(typed: Str, name: Str) -> Bool {
  key = key_of(name)
  rest = key.strip_prefix(key_of(typed)) else return false

  // Some accents stay apart from their letter in a key, and the answer mustn't stop between them.
  drops_accent = rest.chars.first() is some(next) and is_accent(next)
  rest.size < key.size and not drops_accent
}

// This doesn't go by the key, where one letter can become two, as ß does.
fn is_single_letter(typed: Str) -> Bool {
  chars = without_replacements(typed).char_list()
  first = chars.first() else return false
  (unicode.is_letter(first) or is_sign(first))
    and chars[1..].all(c => is_accent(c) or continues_korean_syllable(c))
}

fn continues_korean_syllable(c: Char) -> Bool { c is '\u{1160}'..='\u{11ff}' }

// A mark that's part of the letter before it. Latin, Greek and Japanese use the inherited ones.
fn is_accent(c: Char) -> Bool {
  unicode.category(c) == :nonspacing_mark
    and unicode.script(c) is :inherited | :cyrillic | :hebrew | :arabic | :syriac
}

// A mark that counts as a letter of its own, such as a vowel sign in Hindi or a tone mark in Thai.
fn is_sign(c: Char) -> Bool {
  unicode.category(c) is :nonspacing_mark | :spacing_mark and not is_accent(c)
}

// A few letters, such as ऱ, have a sign built in.
fn has_sign(c: Char) -> Bool {
  unicode.is_letter(c) and unicode.nfd("{c}").chars.any(is_sign)
}

// A lone q doesn't quit, because it's next to a on the keyboard and quitting ends the sitting.
fn parse_keyword(line: [u8]) -> Answer? {
  spec typed = line.trim()
  claim (result == :first) == (typed == "a" or typed == "A")
  claim (result == :second) == (typed == "b" or typed == "B")
  claim (result == :quit) == typed.equals_no_case_ascii("quit")

  word = line.trim().lower_ascii()
  match try word.utf8() {
    "a" => :first
    "b" => :second
    "quit" => :quit
    else => none
  }
}

// Leaving out what can't be seen changes no line that already says a, b or quit.
proof fn keyword_is_plain(line: [u8]) {
  claim if parse_keyword(line) is not none { line.is_ascii() }
  claim if parse_keyword(line) is not none {
    line.utf8() is some(text) and unicode.trim(text).bytes == line.trim()
  }
}
