import ./entries
import ./helpers { chars_of }

// What a line means when jars 7 and 12 are on offer, under these names.
fn answer_to(line: Str, first: Str, second: Str) -> Answer? {
  parse(line, Entry { number: 7, name: first }, Entry { number: 12, name: second })
}

test "a number has to be whole and plain, and on offer" {
  expect answer_to(each("7", " 7\t"), "Damson", "Quince") == :first
  expect answer_to("12", "Damson", "Quince") == :second

  typo = each("1", "2", "3", "07", "+7", "7.", "77", "1 2", "jar 7", "\u{ff17}", "9".repeat(30))
  expect answer_to(typo, "Damson", "Quince") is none
}

test "a, b and quit mean the same whatever the jams are called" {
  expect answer_to(each("a", " A "), "Bramble", each("Apricot", "A")) == :first
  expect answer_to(each("b", " B "), each("Bramble", "B"), "Apricot") == :second
  expect answer_to(each("quit", " Quit "), each("Quite Sharp", "Quit"), "Damson") == :quit
}

test "a lone letter is mistyped, but two letters start a name" {
  expect answer_to("q", "Damson", each("Quince", "Q", "Marrow")) is none
  expect answer_to("\u{1ecd}", "\u{1ecc}\u{300}sàn", "Damson") is none
  expect answer_to("i", "İncir", "Damson") is none
  expect answer_to("qu", "Damson", "Quince") == :second
}

const scripts_with_accents: List<unicode.Script> = [
  :inherited,
  :latin,
  :greek,
  :cyrillic,
  :hebrew,
  :arabic,
  :hiragana,
  :katakana,
  :hangul,
  :han,
]

test "no single letter of Unicode's but a or b is a verdict, however it's encoded" {
  set_time_limit(120s)
  for c in chars_of("L") {
    if c is 'a' | 'A' | 'b' | 'B' { continue }
    expect answer_to("{c}", "{c}", "9") is none

    // In other scripts, what comes apart from a letter is a second letter.
    apart = unicode.nfd("{c}")
    if apart.chars.all(part => scripts_with_accents.has(unicode.script(part))) {
      expect answer_to(apart, "{c}", "9") is none
    }
  }
}

test "accents and what can't be seen don't make one letter into two" {
  letter = each("a", "q", "ß", "İ", "ọ", "ж") + each("\u{300}", "\u{301}\u{323}")
  unseen = each("", " ", "\u{200b}")
  expect answer_to("{unseen}{letter}{unseen}", "{letter}x jam", "Damson") is none
  expect answer_to("{unseen}{letter}x{unseen}", "{letter}x jam", "Damson") == :first
}

test "capitals don't matter, nor how an accent is encoded" {
  (typed, name) = each(
    ("ÉGLAN", "églantine"),
    ("églan", "E\u{301}glantine"),
    ("e\u{301}g", "Églantine"),
    ("STRASSE", "Straße"),
    ("ΒΎΣ", "Βύσσινο"),
    ("İNC", "İncir"),
  )

  expect answer_to(typed, "Damson", name) == :second
}

test "an accent can't be left off, even from the answer's last letter" {
  expect answer_to("pe", "Pear", each("Pêche", "Pe\u{302}che")) == :first
  expect answer_to("pê", "Pear", "Pêche") == :second

  // Unicode has no single character for these letters with their accents, in lower case.
  expect answer_to("k\u{1ecd}", "K\u{1ecd}\u{300}sàn", "Damson") is none
  expect answer_to("vi", "VİŞNE", "Damson") is none
}

// Those of South and Southeast Asia.
const scripts_with_signs = """
  Devanagari Bengali Gurmukhi Gujarati Oriya Tamil Telugu Kannada Malayalam Sinhala Thaana Tibetan
  Meetei_Mayek Chakma Thai Lao Khmer Myanmar Tai_Tham Tagalog Javanese Balinese Sundanese
  """

test "in scripts like Hindi's and Thai, every mark is a letter of its own" {
  script = chars_of(each(scripts_with_signs.words().map(word => copy word)))
  letter = script.first_where(unicode.is_letter) else panic("a script has letters")
  for mark in script {
    if not unicode.category(mark).label.starts_with("M") { continue }
    if unicode.is_default_ignorable(mark) { continue }

    start = "{letter}{letter}"
    expect answer_to(start, "{start}{mark}", "Damson") == :first
    expect answer_to(start, "{start}{mark}", "{start}{letter}") is none
    expect answer_to("{start}{mark}", "{start}{mark}", "{start}{letter}") == :first
    expect answer_to("{letter}{mark}", "{letter}{mark}{letter}", "Damson") == :first
    expect answer_to("{mark}", "{mark}{letter}", "Damson") is none
  }

  // That holds even where Unicode has one character for a letter and its mark.
  for joined in script.filter(unicode.is_letter) {
    [bare, _, ..] = unicode.nfd("{joined}").char_list() else continue
    expect answer_to("{letter}{bare}", "{letter}{joined}", "Damson") == :first
  }
}

test "in other scripts, a mark is an accent and stays with its letter" {
  (letter, accent) = each(
    ("q", "\u{302}"),
    ("ω", "\u{304}"),
    ("и", "\u{301}"),
    ("и", "\u{483}"),
    ("ת", "\u{5b8}"),
    ("ت", "\u{64f}"),
    ("か", "\u{3099}"),
    ("か", "\u{309a}"),
  )

  expect answer_to("{letter}{letter}", "{letter}{letter}{accent}", "Damson") is none
  expect answer_to("{letter}{accent}", "{letter}{accent}{letter}", "Damson") is none
  expect answer_to("{letter}{accent}{letter}", "{letter}{accent}{letter}", "Damson") == :first
}

// Each has its spellings, which all count as the same.
table Letter | small: Str | capital: Str | other: Str {
  e          | "e"        | "E"          | "e"
  e_acute    | "é"        | "É"          | "E\u{301}"
  one        | "1"        | "1"          | "1"
  two        | "2"        | "2"          | "2"
  space      | " "        | " "          | " "
  apostrophe | "'"        | "‘"          | "’"
  quote      | "\""       | "“"          | "”"
  dash       | "-"        | "–"          | "—"
}

type Spelling = small | capital | other
type Spelled = List<(Letter, Spelling)>

fn text_of(spelled: Spelled) -> Text {
  spelled
    .map(((letter, spelling)) => copy match spelling {
      :small => letter.small
      :capital => letter.capital
      :other => letter.other
    })
    .join("")
}

// An answer fits a jar if it's the jar's number or starts its name, and isn't a single letter. This
// works on letters and not on text, so it shares nothing with src/spelling.stet.
fn plainly_fits(typed: Spelled, number: [Letter], name: Spelled) -> Bool {
  (answer, whole) = (letters_of(typed), letters_of(name))
  if answer is [:e] | [:e_acute] { return false }
  answer == number or (not answer.is_empty() and whole.first_items(answer.size) == answer)
}

fn letters_of(spelled: Spelled) -> List<Letter> {
  letters = spelled.map(((letter, _)) => letter)
  start = letters.find_where(letter => letter != :space) else return []
  last = letters.find_last_where(letter => letter != :space) else return []
  copy letters[start..last + 1]
}

test "answers match a plain model" (common: Spelled, first_end: Spelled, second_end: Spelled) {
  (first, second) = (common + first_end, common + second_end)
  for source in [first, second, first_end] {
    for size in 0..=source.size {
      typed = source[..size].map(((letter, _)) => (letter, Spelling.all[size % 3]))
      fits_first = plainly_fits(typed, [:two], first)
      fits_second = plainly_fits(typed, [:one, :two], second)
      answer = parse(
        text_of(typed),
        Entry { number: 2, name: text_of(first) },
        Entry { number: 12, name: text_of(second) },
      )

      expect answer
        == if fits_first == fits_second { none } else if fits_first { :first } else { :second }
    }
  }
}

test "two spellings match just when they're of the same letter" {
  (typed, written) = (each(Letter.all), each(Letter.all))
  (answer, name) =
    (text_of([(typed, each(Spelling.all))]), text_of([(written, each(Spelling.all))]))
  expect answer_to("my{answer}j", "My{name}Jam", "Damson")
    == if typed == written { :first } else { none }
}

// Joined files and pasted lists leave these in names.
test "a name is matched as it looks on the screen" {
  name = each("\u{feff}Plum Jam", "\u{200b} Plum Jam", "Pl\u{ad}um Jam", "Plum\u{a0}Jam")
  expect answer_to(each("plum j", name), name, "Damson") == :first
  expect answer_to("plum jam", name, "Plum Jam with Ginger") is none
}

test "whatever can't be seen in an entry, and wherever it is, the name answers to itself" {
  (before, after) = each(("", "Plum"), ("", " Plum"), ("Pl", "um"), ("Plum", ""), ("Plum ", ""))
  for c in chars_of("Cc") + chars_of("Default_Ignorable_Code_Point") + ['\u{2028}', '\u{fffd}'] {
    if c is '\t' | '\n' { continue }  // A tab shows as a space, and a line feed ends the entry.
    name = entries.parse("{before}{c}{after}")[0]
    for typed in ["plum", name] {
      expect answer_to(typed, name, "Damson") == :first
      expect answer_to(typed, name, "Plum and Ginger") is none
    }
  }
}

test "a replacement character never changes which names an answer fits" {
  (typed, name) = each(
    ("", "Plum"),
    ("p", "Plum"),
    ("a", "Apricot"),
    ("e\u{301}", "Églantine"),
    ("mu", "Mu\u{302}re"),
    ("mu\u{302}", "Mûre"),
    ("जाम", "जामुन"),
  )

  expected = if typed is "mu\u{302}" | "जाम" { some(Answer.second) } else { none }
  gap = each("\u{fffd}", "\u{fffd}\u{fffd}")
  spoiled_name = name.chars.map(c => "{gap}{c}").join("")
  spoiled_answer = typed.chars.map(c => "{gap}{c}").join("") + " {gap}"
  expect answer_to(spoiled_answer, "Damson", each(name, spoiled_name)) == expected
  if typed != "a" { expect answer_to(typed, "Damson", spoiled_name) == expected }
}

test "no kind of space around an answer matters, or turns a letter into a name" {
  space = each("\u{a0}", "\u{3000}", "\u{b}", "\u{200b}")
  expect answer_to("{space}a{space}", "Bramble", "Apricot") == :first
  expect answer_to("{space}quit{space}", "Quite Sharp", "Damson") == :quit
  expect answer_to("{space}12{space}", "Damson", "Quince") == :second
  expect answer_to("{space}dam{space}", "Damson", "Quince") == :first
  expect answer_to(space, "{space}Damson", "Quince") is none
}
