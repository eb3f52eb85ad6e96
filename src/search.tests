// Returns the positions that are tasted while finding a jar that belongs at `place`.
fn tasted_positions(size: Size, place: Int) -> List<Int> {
  var tasted = List<Int>(), card = Scorecard.new()
  found = find_place(Jar(size), List.filled_by(size, i => Jar(i)), edit card, pair => {
    expect pair.first == size
    tasted.push(pair.second)
    pair.second < place
  })

  expect found == place and card.tastings == tasted.size
  tasted
}

test "every place is found within the fewest tastings that could be promised, with no repeats" {
  for size in 0..=130 {
    for place in 0..=size {
      tasted = tasted_positions(size, place)
      expect tasted.size <= size.bit_width()
      expect Set.of(tasted).size == tasted.size
      expect tasted.all(position => position < size)
    }
  }
}

test "the lowest places get the short searches, and there are as many of them as can be" {
  for size in 1..=130 {
    longest = size.bit_width()
    short_searches = (1 << longest) - (size + 1)
    for place in 0..=size {
      expect tasted_positions(size, place).size == longest - Int(place < short_searches)
    }
  }
}
