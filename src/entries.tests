test "blank lines and the space around a name are dropped" {
  expect parse("\u{feff}Damson\r\n\n  Mûre\tsauvage \n \t\nDamson")
    == ["Damson", "Mûre sauvage", "Damson"]
}

test "a name can't control the terminal" {
  expect parse("Plum\u{1b}[2J\rPear") == ["Plum\u{fffd}[2J\u{fffd}Pear"]
}

test "a list with no jams, or one that isn't UTF-8, is refused" {
  expect parse(each("", "\n \n")) fails :no_jams
  expect parse(['a', '\n', '\n', 0xff]) fails :not_utf8(3)
}
