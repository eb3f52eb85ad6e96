// What a line means when jars 7 and 12 are on offer, under these names.
fn answer_to(line: Str, first: Str, second: Str) -> Answer? {
  parse_answer(line, Entry { number: 7, name: first }, Entry { number: 12, name: second })
}

test "a number has to be whole and plain, and on offer" {
  expect answer_to(each("7", " 7\t"), "Damson", "Quince") == :first
  expect answer_to("12", "Damson", "Quince") == :second

  typo = each("1", "2", "3", "07", "+7", "7.", "77", "1 2", "jar 7", "\u{ff17}", "9".repeat(30))
  expect answer_to(typo, "Damson", "Quince") is none
}
