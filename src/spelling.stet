// How an answer is compared with a jam's name, in any of Unicode's scripts.
import unicode

// Leaves out what a steward can't see: invisible characters, the kind of each space, and the spaces
// at either end.
pub fn as_seen(text: Str) -> Text {
  claim if text.is_ascii() { result == unicode.trim(text) }

  var seen = ""
  for c in text.chars {
    invariant if text.is_ascii() { _rest.is_ascii() and seen.bytes + _rest.bytes == text.bytes }

    if unicode.is_default_ignorable(c) { continue }
    seen.push_char(if unicode.category(c) == :space_separator { ' ' } else { c })
  }

  unicode.trim(seen)
}

// The screen shows U+FFFD in place of a name's control characters and direction marks.
fn without_replacements(text: Str) -> Text {
  if not text.char_list().has('\u{fffd}') { return text }
  unicode.trim(text.replace("\u{fffd}", ""))
}

// What an answer and a name are compared by. Capitals don't matter, but accents do. A word
// processor's quotes and dashes count as the keyboard's.
fn key_of(text: Str) -> Text {
  var key = ""
  for c in unicode.name_key(without_replacements(text)).chars {
    match c {
      '‘' | '’' => key.add("'")
      '“' | '”' => key.add("\"")
      '–' | '—' => key.add("-")
      _ if has_sign(c) => key.add(unicode.nfd("{c}"))
      else => key.push_char(c)
    }
  }

  key
}

pub fn is_start_of(typed: Str, name: Str) -> Bool {
  key = key_of(name)
  rest = key.strip_prefix(key_of(typed)) else return false

  // Some accents stay apart from their letter in a key, and the answer mustn't stop between them.
  drops_accent = rest.chars.first() is some(next) and is_accent(next)
  rest.size < key.size and not drops_accent
}

// This doesn't go by the key, where one letter can become two, as ß does.
pub fn is_single_letter(typed: Str) -> Bool {
  chars = without_replacements(typed).char_list()
  first = chars.first() else return false
  (unicode.is_letter(first) or is_sign(first))
    and chars[1..].all(c => is_accent(c) or continues_korean_syllable(c))
}

fn continues_korean_syllable(c: Char) -> Bool { c is '\u{1160}'..='\u{11ff}' }

// A mark that's part of the letter before it. Latin, Greek and Japanese use the inherited ones.
fn is_accent(c: Char) -> Bool {
  unicode.category(c) == :nonspacing_mark
    and unicode.script(c) is :inherited | :cyrillic | :hebrew | :arabic | :syriac
}

// A mark that counts as a letter of its own, such as a vowel sign in Hindi or a tone mark in Thai.
fn is_sign(c: Char) -> Bool {
  unicode.category(c) is :nonspacing_mark | :spacing_mark and not is_accent(c)
}

// A few letters, such as ऱ, have a sign built in.
fn has_sign(c: Char) -> Bool {
  unicode.is_letter(c) and unicode.nfd("{c}").chars.any(is_sign)
}
