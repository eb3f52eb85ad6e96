// The text of a judging's record: a heading that lists the jars, and then a line for each verdict.
import ./bounds { JarCount }
import ./entries
import ./merge_insertion { Ranker }
import ./scorecard { Jar, Pair, Verdict, number_of }

const title = "Jam judge record"

pub type Record {
  pub readonly names: List<Text>,
  pub readonly verdicts: List<Verdict>,
  // One of the rankings that agree with the verdicts, with the best jar first.
  pub readonly possible_ranking: List<Jar>,
  // How many bytes count. Any after these are a line that a crash cut off.
  pub readonly counted_bytes: Size,
}

// The first line that's wrong or missing. The reason completes "line 4 of the record".
pub data Damage { line: Int, reason: Text }

pub fn heading(names: [Text]) -> Text {
  var text = "{title}\njars: {names.size}\n"
  for i, name in names { text.add("jar {number_of(Jar(i))}: {name}\n") }
  text
}

// This doesn't include the line's ending.
pub fn verdict_line(tasting: Int, verdict: Verdict) -> Text {
  "tasting {tasting}: jar {number_of(verdict.better)} beat jar {number_of(verdict.worse)}"
}

// Reads a record, whose jars have to be the `expected` ones if those are given.
pub fn parse(contents: [u8], expected: [Text]? = none) -> Record {
  var lines = Lines { contents }
  names = read_heading(edit lines, expected)

  // Only the ranker knows which pair each line should have. Once the lines run out, any answers
  // will do, since they only pick one of the rankings that are still possible.
  var ranker = Ranker.new(JarCount(names.size)), verdicts = List<Verdict>()
  ranker.rank(pair => {
    line = lines.next() else return true
    verdict = read_verdict(line, verdicts.size + 1, pair)
    verdicts.push(verdict)
    verdict.better == pair.first
  })

  if lines.next() is some(line) { fail line.damage("comes after the last tasting") }
  Record { names, verdicts, possible_ranking: ranker.ranking, counted_bytes: lines.counted_bytes }
}

fn read_heading(edit lines: Lines, expected: [Text]?) -> List<Text> {
  first = lines.next_of_heading(title)
  if first.bytes != title.bytes { fail first.damage("should be \"{title}\"") }

  count_line = lines.next_of_heading("jars: COUNT")
  jars = parse_count(count_line.bytes)
    else fail count_line.damage("should be \"jars: COUNT\", with a plain number from 1 up")
  if expected is some(listed) and jars != listed.size {
    fail count_line.damage("gives a different count from the entries, which have {listed.size}")
  }

  var names = List<Text>()
  for i in 0..jars {
    number = number_of(Jar(i))
    line = lines.next_of_heading("jar {number}: NAME")
    name = read_name(line, number)
    if expected is some(listed) and name != listed[i] {
      fail line.damage("gives a different name from the entries, where jar {number} is {listed[i]}")
    }

    names.push(name)
  }

  names
}

fn read_name(line: Line, number: Int) -> Text {
  bytes = line.bytes.strip_prefix("jar {number}: ")
    else fail line.damage("should be \"jar {number}: NAME\"")
  name = bytes.utf8() else fail line.damage("isn't UTF-8")
  if entries.shown_name(name) != name {
    fail line.damage("has a name that's blank, or has a control character or space around it")
  }

  name
}

fn read_verdict(line: Line, tasting: Int, pair: Pair) -> Verdict {
  for verdict in [pair.verdict(true), pair.verdict(false)] {
    if line.bytes == verdict_line(tasting, verdict).bytes { return verdict }
  }

  fail line.damage(match parse_tasting_number(line.bytes) {
    none => "should be \"tasting {tasting}: jar NUMBER beat jar NUMBER\""
    some(number) if number != tasting => "is numbered out of turn, and should be tasting {tasting}"
    some(_) => "has the wrong pair, and should have jars {number_of(pair.first)} and {number_of(pair.second)}"
  })
}

fn parse_count(line: [u8]) -> Size? { parse_number(try line.strip_prefix("jars: ")) }

// Returns none unless the whole line is in a verdict's form.
fn parse_tasting_number(line: [u8]) -> Size? {
  (tasting, jars) = (try line.strip_prefix("tasting ")).cut_bytes(": jar ")
  (better, worse) = (try jars).cut_bytes(" beat jar ")
  if parse_number(better) is none or parse_number(try worse) is none { return none }
  parse_number(tasting)
}

// There's no largest table, so a huge count is in the right form. Its list of jars just runs out.
fn parse_number(digits: [u8]) -> Size? {
  if digits.starts_with("0") { none } else { digits.parse_size_clamped() }
}

// Goes through the lines that have an ending. It counts those so far, and their bytes.
type Lines { contents: [u8], counted_bytes: Size = 0, count: Int = 0 }

type Line { number: Int, bytes: List<u8> }

fn Line.damage(self, reason: Str) -> Damage { Damage { line: @number, reason } }

fn Lines.next(edit self) -> Line? {
  rest = @contents[@counted_bytes..]
  size = try rest.find('\n')
  line = Line { number: @count + 1, bytes: rest[..size] }
  @counted_bytes += size + 1
  @count += 1
  line
}

// A heading is saved all at once, so no crash explains one that stops short.
fn Lines.next_of_heading(edit self, form: Str) -> Line {
  if @next() is some(line) { return line }
  problem = if @counted_bytes == @contents.size { "is missing" } else { "has no ending" }
  fail Damage { line: @count + 1, reason: "{problem}, and should be \"{form}\"" }
}
