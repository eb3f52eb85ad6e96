// The list of entries, which has one jam on each line.
import printf
import unicode

pub type Problem = no_jams | not_utf8(line: Int)

const byte_order_mark = "\u{feff}"

// Returns the jams' names, made safe to print. Two may be the same, since jars go by their numbers.
pub fn parse(contents: [u8]) -> List<Text> {
  var names = List<Text>(), line_number = 0
  for line in (contents.strip_prefix(byte_order_mark) else contents).split('\n') {
    line_number += 1
    text = line.utf8() else fail Problem.not_utf8(line_number)
    if shown_name(text) is some(name) { names.push(name) }
  }

  if names.is_empty() { fail Problem.no_jams }
  names
}

// Returns the name on a line as the screen shows it, or none if the line is blank.
pub fn shown_name(line: Str) -> Text? {
  name = unicode.trim(line)
  if not shows_something(name) { return none }
  printf.replace_control_chars(name.replace("\t", " "))
}

// Joined files and pasted text leave invisible characters on lines that look blank. Str.is_blank
// only knows some of them.
fn shows_something(line: Str) -> Bool {
  line.chars.any(c => not c.is_space() and not unicode.is_default_ignorable(c))
}
