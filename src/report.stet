// What's printed when the judging is over.
import unicode
import ./bounds { JarCount }
import ./merge_insertion { Jar }

// The judge takes one from each jar of the pair.
const spoonfuls_per_tasting = 2

pub fn results(names: [Text], ranking: [Jar], tastings: Int) -> Text {
  jars = JarCount(names.size)
  minimum = bounds.minimum(jars)
  var places = List<List<Text>>()
  for i, jar in ranking {
    places.push(["  {ordinal(i + 1)}", "jar {Int(jar) + 1}", names[jar]])
  }

  costs = cost_table([
    cost_row("You had", tastings),
    cost_row("Information-theoretic minimum (worst case)", minimum),
    cost_row("Ford-Johnson's worst case", bounds.worst_case(jars)),
  ])

  ranked = unicode.format_table(places, [:right, :left, :left])
  "The ranking\n{ranked}\n{costs}\n{remark(tastings, minimum)}\n"
}

fn cost_table(rows: [List<Text>]) -> Text {
  heading: List<Text> = ["", "tastings", "spoonfuls"]
  unicode.format_table([heading] + rows, [:left, :right, :right])
}

fn cost_row(label: Str, tastings: Int) -> List<Text> {
  [label, tastings.with_commas(), (tastings * spoonfuls_per_tasting).with_commas()]
}

fn remark(tastings: Int, minimum: Int) -> Text {
  gap = ((tastings - minimum).abs() * spoonfuls_per_tasting).with_noun("spoonful")
  if tastings < minimum { return "Lucky you! That's {gap} under the minimum." }
  if tastings > minimum { return "That's {gap} over the minimum. Have a cup of tea." }
  "That's exactly the minimum. No method could have promised you less jam."
}

fn ordinal(n: Int) -> Text {
  if 11 <= n % 100 <= 13 { return "{n}th" }
  match n % 10 {
    1 => "{n}st"
    2 => "{n}nd"
    3 => "{n}rd"
    else => "{n}th"
  }
}
