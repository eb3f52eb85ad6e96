// What a typed line means, when two jars are on offer.
import unicode
import ./spelling { Seen, as_seen }

pub type Answer = first | second | quit

// A jar on offer, as the screen shows it.
pub data Entry { number: Int, name: Str }

pub fn Entry.label(self) -> Text { "{@name} (jar {@number})" }

// A longer line is just one more mistyped answer. There's room for either name in full, which can
// take three times the bytes with other capitals, or with its accents typed separately.
pub fn max_bytes(first: Entry, second: Entry) -> Size {
  max(1024, 4 * max(first.name.size, second.name.size))
}

// Returns none for a mistyped answer, which includes one that fits both jars.
pub fn parse(line: [u8], first: Entry, second: Entry) -> Answer? {
  // A line that says a, b or quit means that, whatever the jams are called.
  claim if keyword_in(line.trim()) is some(answer) { result == answer }

  // Any other but a single letter picks a jar just when it fits that one alone, and never quits.
  claim if line.utf8() is some(text) {
    seen = as_seen(text)
    if parse_keyword(seen) is some(answer) {
      result == answer
    } else if seen.is_single_letter() {
      result is none
    } else {
      (result == :first) == (first.fits(seen) and not second.fits(seen))
        and (result == :second) == (second.fits(seen) and not first.fits(seen))
        and result != :quit
    }
  } else {
    result is none
  }

  // One stray key can't pick a jar by its name.
  claim if line.utf8() is some(text) {
    seen = as_seen(text)
    if seen.text.char_list() is [c] and unicode.is_letter(c) { result == parse_keyword(seen) }
  }

  // However the jams are named, a jar's number never counts for its rival.
  claim if is_number_of(line, first) { result != :second }
  claim if is_number_of(line, second) { result != :first }

  // Nor can names decide between two jams that share one.
  claim if first.name == second.name and result is not none and line.utf8() is some(text) {
    parse_keyword(as_seen(text)) is not none
      or is_number_of(line, first)
      or is_number_of(line, second)
  }

  proof keyword_is_plain(line)
  typed = as_seen(try line.utf8())
  if parse_keyword(typed) is some(answer) { return answer }

  // It could be a slip for the key beside it.
  if typed.is_single_letter() { return none }

  match (first.fits(typed), second.fits(typed)) {
    (true, false) => :first
    (false, true) => :second
    else => none
  }
}

// A lone q doesn't quit, because it's next to a on the keyboard and quitting ends the sitting.
fn parse_keyword(typed: Seen) -> Answer? {
  claim result == keyword_in(typed.text)

  match typed.text.lower_ascii() {
    "a" => :first
    "b" => :second
    "quit" => :quit
    else => none
  }
}

fn Entry.fits(self, typed: Seen) -> Bool {
  typed.text == "{@number}" or typed.is_start_of(as_seen(@name))
}

spec fn keyword_in(word: [u8]) -> Answer? {
  if word == "a" or word == "A" { return :first }
  if word == "b" or word == "B" { return :second }
  if word.equals_no_case_ascii("quit") { :quit } else { none }
}

spec fn is_number_of(line: [u8], entry: Entry) -> Bool {
  line.utf8() is some(text) and as_seen(text).text == "{entry.number}"
}

// Leaving out what can't be seen changes no line that already says a, b or quit.
proof fn keyword_is_plain(line: [u8]) {
  claim if keyword_in(line.trim()) is not none { line.is_ascii() }
  claim if keyword_in(line.trim()) is not none {
    line.utf8() is some(text) and unicode.trim(text).bytes == line.trim()
  }
}
