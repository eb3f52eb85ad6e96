// Made-up entries, for a judge who has no fete to go to.
import random { Rng }

const makers: List<Text> = [
  "Mrs Pell", "The Vicar", "Colonel Thrupp", "Miss Abara", "Old Tom", "Dr Chaudhry", "Brown Owl",
  "Lady Fenwick", "The Postman", "Granny Wozniak", "Constable Dibb", "The Organist", "Young Alfie",
]

const fruits: List<Text> = [
  "Damson", "Gooseberry", "Quince", "Rhubarb", "Greengage", "Bramble", "Strawberry", "Raspberry",
  "Blackcurrant", "Apricot", "Medlar", "Loganberry", "Crab Apple", "Marrow", "Fig", "Sour Cherry",
  "Elderberry",
]

const flavourings: List<Text> = [
  "Ginger",
  "Elderflower",
  "Sloe Gin",
  "Vanilla",
  "Black Pepper",
  "Lavender",
  "Earl Grey",
  "Chilli",
  "Rosemary",
  "Far Too Much Sherry",
  "Cardamom",
  "Burnt Sugar",
  "Mint",
  "Just the One Wasp",
  "Star Anise",
  "Lemon Peel",
  "Horseradish",
  "Honey",
  "Something from the Hedge",
]

// Each list is shuffled and then dealt round and round, so a small table shares no maker or
// ingredient. The lists' sizes are different primes, so no whole name comes up twice until all of
// them have been used.
pub fn jams(count: Size, edit rng: Rng) -> List<Text> {
  maker = shuffled(makers, edit rng)
  fruit = shuffled(fruits, edit rng)
  flavouring = shuffled(flavourings, edit rng)
  List.filled_by(count, i => "{deal(maker, i)}'s {deal(fruit, i)} and {deal(flavouring, i)}")
}

fn shuffled(take words: List<Text>, edit rng: Rng) -> List<Text> {
  rng.shuffle(edit words)
  words
}

fn deal(words: [Text], turn: Int) -> Str { words[turn % words.size] }
