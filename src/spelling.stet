// How an answer is compared with a jam's name, in any of Unicode's scripts.
//
// Text is tidied in three steps, and each form has its own type:
// 1. Seen is what a steward can see. Keywords and jars' numbers are read from this.
// 2. Legible also leaves out each U+FFFD. Letters are counted in this.
// 3. Folded also has just one spelling for each letter. Names are matched in this.
import unicode

// Text with no invisible characters, only one kind of space, and no space at either end.
pub type Seen { pub readonly text: Text }

// Seen text with no replacement characters.
type Legible { text: Text }

// Legible text in lower case, with the keyboard's quotes and dashes. It keeps its accents.
type Folded { text: Text }

// The screen shows this in place of a name's control characters and direction marks.
const replacement = '\u{fffd}'

pub fn as_seen(text: Str) -> Seen {
  claim if text.is_ascii() { result.text == unicode.trim(text) }

  var seen = ""
  for c in text.chars {
    invariant if text.is_ascii() { _rest.is_ascii() and seen.bytes + _rest.bytes == text.bytes }

    if unicode.is_default_ignorable(c) { continue }
    seen.push_char(if unicode.category(c) == :space_separator { ' ' } else { c })
  }

  Seen { text: unicode.trim(seen) }
}

fn Seen.legible(self) -> Legible {
  // The last line would give the same text, but the proof of is_single_letter can't follow it.
  if not @text.char_list().has(replacement) { return Legible { text: @text } }
  Legible { text: unicode.trim(@text.replace("{replacement}", "")) }
}

fn Legible.folded(self) -> Folded {
  var text = ""
  for c in unicode.name_key(@text).chars {
    match c {
      '‘' | '’' => text.add("'")
      '“' | '”' => text.add("\"")
      '–' | '—' => text.add("-")
      _ if has_sign(c) => text.add(unicode.nfd("{c}"))  // An answer may stop before the sign.
      else => text.push_char(c)
    }
  }

  Folded { text }
}

// Returns true if this is all of the name, or one or more whole letters from its start.
pub fn Seen.is_start_of(self, name: Seen) -> Bool {
  @legible().folded().is_start_of(name.legible().folded())
}

fn Folded.is_start_of(self, name: Folded) -> Bool {
  if @text.is_empty() { return false }
  rest = name.text.strip_prefix(@text) else return false

  // Some accents stay apart from their letter, and the answer mustn't stop between the two.
  not (rest.chars.first() is some(next) and is_accent(next))
}

// This doesn't go by the folded text, where one letter can become two, as ß does.
pub fn Seen.is_single_letter(self) -> Bool {
  claim if @text.char_list() is [c] and unicode.is_letter(c) { result }

  chars = @legible().text.char_list()
  first = chars.first() else return false
  (unicode.is_letter(first) or is_sign(first))
    and chars[1..].all(c => is_accent(c) or continues_korean_syllable(c))
}

// A syllable such as 딸 can also be encoded in parts, which are a consonant, a vowel and perhaps a
// final consonant. The ranges are from Unicode's block of those parts, Hangul Jamo.
fn continues_korean_syllable(c: Char) -> Bool {
  is_vowel = c is '\u{1160}'..='\u{11a7}'
  is_final_consonant = c is '\u{11a8}'..='\u{11ff}'
  is_vowel or is_final_consonant
}

// A mark that's part of the letter before it. Latin, Greek and Japanese use the inherited ones.
fn is_accent(c: Char) -> Bool {
  unicode.category(c) == :nonspacing_mark
    and unicode.script(c) is :inherited | :cyrillic | :hebrew | :arabic | :syriac
}

// A mark that counts as a letter of its own, such as a vowel sign in Hindi or a tone mark in Thai.
fn is_sign(c: Char) -> Bool {
  unicode.category(c) is :nonspacing_mark | :spacing_mark and not is_accent(c)
}

// A few letters, such as ऱ, have a sign built in.
fn has_sign(c: Char) -> Bool {
  unicode.is_letter(c) and unicode.nfd("{c}").chars.any(is_sign)
}
