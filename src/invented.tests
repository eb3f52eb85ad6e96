test "no name is repeated until all of them have been used" (seed: u64) {
  var rng = random.new(seed)
  count = makers.size * fruits.size * flavourings.size
  expect Set.of(jams(count, edit rng)).size == count
}
