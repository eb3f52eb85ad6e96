import ./helpers { chars_of }

test "blank lines and the space around a name are dropped" {
  expect parse("\u{feff}Damson\r\n\n  Mûre\tsauvage \n \t\nDamson")
    == ["Damson", "Mûre sauvage", "Damson"]
}

test "a name can't control the terminal" {
  expect parse("Plum\u{1b}[2J\rPear") == ["Plum\u{fffd}[2J\u{fffd}Pear"]
}

test "a line with only a control character, such as Ctrl-Z, is a jar" {
  expect parse("Damson\nQuince\n\u{1a}") == ["Damson", "Quince", "\u{fffd}"]
}

test "a list with no jams, or one that isn't UTF-8, is refused" {
  expect parse(each("", "\n \n")) fails :no_jams
  expect parse(['a', '\n', '\n', 0xff]) fails :not_utf8(3)
}

test "no space or invisible character of Unicode's makes a jar" {
  for c in chars_of(each("White_Space", "Default_Ignorable_Code_Point")) {
    expect parse("Damson\n{c}\n {c}{c} \nQuince") == ["Damson", "Quince"]
  }
}

table Piece      | text: Str {
  space          | " "
  tab            | "\t"
  no_break_space | "\u{a0}"
  order_mark     | "\u{feff}"
  zero_width     | "\u{200b}"
  direction_mark | "\u{200e}"
  soft_hyphen    | "\u{ad}"
  jam            | "Jam"
}

test "the jars are just the lines that show something, in order" (lines: List<List<Piece>>) {
  var contents = "", expected = List<Text>()
  for i, pieces in lines {
    label = "Jam {i}."
    contents.add(pieces.map(piece => copy piece.text).join("").replace("Jam", label) + "\n")
    if pieces.has(:jam) { expected.push(label) }
  }

  if expected.is_empty() {
    expect parse(contents) fails :no_jams
    return
  }

  names = parse(contents)
  expect names.size == expected.size
  for i, name in names { expect name.contains(expected[i]) }
}

test "a name keeps the invisible characters that shape it" {
  name = each("توت\u{200c}فرنگی", "Plum ❤\u{fe0f}")
  expect parse(name) == [name]
}
