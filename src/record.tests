import random
import ./helpers { judge_by_whim }

const names: List<Text> = ["Damson", "Quince", "Marrow"]

const finished: List<Text> = [
  "Jam judge record",
  "jars: 3",
  "jar 1: Damson",
  "jar 2: Quince",
  "jar 3: Marrow",
  "tasting 1: jar 2 beat jar 1",
  "tasting 2: jar 1 beat jar 3",
]

fn text_of(lines: [Text]) -> Text { lines.map(line => "{line}\n").join("") }

fn damage(contents: [u8], expected: [Text]? = none) -> Text {
  _ = parse(contents, expected) catch e { return "{e.line} {e.reason}" }
  "none"
}

test "a record has a title, its jars and its verdicts, with no commas in its numbers" {
  expect heading(names) + verdict_line(1, Verdict { better: 1, worse: 0 }) + "\n"
    == text_of(finished[..6])
  expect heading(List.filled(1000, "Plum")).contains("\njars: 1000\n")
  expect verdict_line(1234, Verdict { better: 999, worse: 1000 })
    == "tasting 1234: jar 1000 beat jar 1001"
}

test "a judging reads back from wherever it stopped" (size: u8, seed: u64) {
  var rng = random.new(seed)
  (verdicts, ranking) = judge_by_whim(JarCount(size) + 1, edit rng)
  jams = List.filled_by(Int(size) + 1, i => "jar {i % 7}: Mûre")
  for count in [0, rng.below(verdicts.size + 1), verdicts.size] {
    text = heading(jams) + text_of(List.filled_by(count, i => verdict_line(i + 1, verdicts[i])))
    record = parse(text, jams)
    expect record.names == jams and record.verdicts == verdicts[..count]
    expect record.counted_bytes == text.size
    if count == verdicts.size { expect record.possible_ranking == ranking }
  }
}

test "any name that the entries can give reads back" (line: Text) {
  jams = entries.parse("{line}\nPlum\n{line}")
  expect parse(heading(jams), jams).names == jams
}

test "after the jars, a last line with no ending doesn't count" {
  count = each(0..=2)
  whole = text_of(finished[..5 + count])
  for tail in [concat([finished[5]]), concat([finished[6]]), concat(["tast"]), [0, 0xff, '\r']] {
    record = parse(concat([whole, tail]), names)
    expect record.verdicts.size == count and record.counted_bytes == whole.size
  }
}

test "a record that stops short in its heading is refused" {
  text = heading(names)
  size = each(0..text.size)
  cut = text[..size]
  problem = if cut.is_empty() or cut.ends_with("\n") { "is missing" } else { "has no ending" }
  expect damage(cut).starts_with("{cut.count("\n") + 1} {problem}, and should be")
}

test "a wrong line is refused with its number and the reason" {
  bad_count = "should be \"jars: COUNT\", with a plain number from 1 up"
  bad_name = "has a name that's blank, or has a control character or space around it"
  bad_verdict = "should be \"tasting 2: jar NUMBER beat jar NUMBER\""
  bad_pair = "has the wrong pair, and should have jars 3 and 1"
  cases: List<(Int, List<Text>, Text)> = [
    (1, ["", "Damson", "Jam judge record\r", "\u{feff}Jam judge record"], "should be \"{title}\""),
    (2, ["jars: 0", "jars: 03", "jars: +3", "jars: 3 ", "jars:3", "jars: 1,000"], bad_count),
    (4, ["jar 3: Quince", "jar 02: Quince", "jar 2:", ""], "should be \"jar 2: NAME\""),
    (4, ["jar 2: ", "jar 2:  Quince", "jar 2: Quince\r", "jar 2: \u{200b}"], bad_name),
    (4, ["jar 2: Qu\tince", "jar 2: Qu\u{1b}[2Jince", "jar 2: Qu\u{202e}ince"], bad_name),
    (7, ["", "tasting 2: jar 1 beat jar 3 ", "tasting 02: jar 1 beat jar 3"], bad_verdict),
    (7, ["tasting 2: jar 1 beat jar 03", "tasting 2: jar 1 beat", "jar 4: Plum"], bad_verdict),
    (
      7,
      [finished[5], "tasting 3: jar 1 beat jar 3"],
      "is numbered out of turn, and should be tasting 2",
    ),
    (7, ["tasting 2: jar 2 beat jar 3", "tasting 2: jar 3 beat jar 3"], bad_pair),
    (7, ["tasting 2: jar 4294967297 beat jar 3"], bad_pair),
    (8, ["tasting 3: jar 2 beat jar 3", ""], "comes after the last tasting"),
  ]

  for (number, lines, reason) in cases {
    for line in lines {
      // The damage further on mustn't be reported first.
      text = text_of(finished[..number - 1] + [line, "smudge"])
      expect damage(text) == "{number} {reason}"
      expect damage(text, names) == "{number} {reason}"
    }
  }

  expect damage(concat([text_of(finished[..3]), "jar 2: M", [u8(0xfb)], "re\n"])) == "4 isn't UTF-8"
}

test "a count that's too large shows where the list of jars runs out" {
  count = each("4", "4294967295", "9".repeat(30))
  expect damage(heading(names).replace("jars: 3", "jars: {count}"))
    == "6 is missing, and should be \"jar 4: NAME\""
}

test "a record of other entries is refused at the first difference" {
  text = text_of(finished[..5] + ["smudge"])
  expect damage(text, names[..2]) == "2 gives a different count from the entries, which have 2"
  expect damage(text, names + ["Plum"])
    == "2 gives a different count from the entries, which have 4"
  expect damage(text, names.sorted())
    == "4 gives a different name from the entries, where jar 2 is Marrow"
}

test "a record with any byte changed is refused by that line, or is just what would be written" (
  at: u8,
  byte: u8,
) {
  var contents = text_of(finished).into_bytes()
  position = Int(at) % contents.size
  contents[position] = byte
  record = parse(contents, names) catch e {
    expect e.line == contents[..position].count(b => b == '\n') + 1
    return
  }

  lines = List.filled_by(record.verdicts.size, i => verdict_line(i + 1, record.verdicts[i]))
  expect (heading(names) + text_of(lines)).bytes == contents[..record.counted_bytes]
}
