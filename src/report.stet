// What's printed of a judging: its results, or its standings so far.
import unicode
import ./bounds { JarCount, factorial, known_worst_case, log2_up }
import ./scorecard { Jar, number_of }
import ./simulation { Tally }
import ./standings { Standing }

// The judge takes one from each jar of the pair.
const spoonfuls_per_tasting = 2

pub fn results(names: [Text], ranking: [Jar], tastings: Int) -> Text {
  // The table and the remark are both given the true bounds for this many jars.
  spec true_minimum = log2_up(factorial(names.size))
  claim before cost_table(_, least, most) {
    least == true_minimum and most == known_worst_case(names.size)
  }

  claim before remark(had, least) { had == tastings and least == true_minimum }

  jars = JarCount(names.size)
  minimum = bounds.minimum(jars)
  var places = List<Standing>()
  for i, jar in ranking { places.push(Standing { best: i + 1, worst: i + 1, jar }) }

  costs = cost_table([cost_row("You had", tastings)], minimum, bounds.worst_case(jars))
  ranked = place_table(names, places)
  "The ranking\n{ranked}\n{costs}\n{remark(tastings, minimum)}\n"
}

pub fn so_far(names: [Text], places: [Standing], tastings: Int) -> Text {
  rows = places.sorted_by(row => (row.best, row.worst, row.jar))
  "The standings after {tastings.with_noun("tasting")}\n{place_table(names, rows)}"
}

fn place_table(names: [Text], rows: [Standing]) -> Text {
  cells = rows.map(Standing { best, worst, jar } => {
    span = if best == worst { ordinal(best) } else { "{ordinal(best)} to {ordinal(worst)}" }
    row: List<Text> = ["  {span}", "jar {number_of(jar)}", names[jar]]
    row
  })

  unicode.format_table(cells, [:right, :left, :left])
}

pub fn summary(tally: Tally) -> Text {
  average = F64(tally.total) / F64(tally.tables)
  average_spoonfuls = average * F64(spoonfuls_per_tasting)
  rows: List<List<Text>> = [
    cost_row("Fewest", tally.fewest),
    ["Average", average.to_fixed(2).with_commas(), average_spoonfuls.to_fixed(2).with_commas()],
    cost_row("Most", tally.most),
  ]

  """
    Judged {tally.tables.with_noun("table")} of {Int(tally.jars).with_noun("jar")}. Every ranking was right.

    {cost_table(rows, tally.minimum, tally.worst_case)}
    Luck brought {tally.lucky_tables.with_noun("table")} in under the minimum.

    """
}

// Sets the rows above the two bounds.
fn cost_table(rows: [List<Text>], minimum: Int, worst_case: Int) -> Text {
  var lines: List<List<Text>> = [["", "tastings", "spoonfuls"]]
  lines.extend(rows)
  lines.push(cost_row("Information-theoretic minimum (worst case)", minimum))
  lines.push(cost_row("Ford-Johnson's worst case", worst_case))
  unicode.format_table(lines, [:left, :right, :right])
}

fn cost_row(label: Str, tastings: Int) -> List<Text> {
  claim if tastings >= 0 {
    result == [label.bytes, decimal_with_commas(tastings), decimal_with_commas(2 * tastings)]
  }

  [label, tastings.with_commas(), (tastings * spoonfuls_per_tasting).with_commas()]
}

fn remark(tastings: Int, minimum: Int) -> Text {
  claim result.starts_with("Lucky") == (tastings < minimum)

  gap = ((tastings - minimum).abs() * spoonfuls_per_tasting).with_noun("spoonful")
  if tastings < minimum { return "Lucky you! That's {gap} under the minimum." }
  if tastings > minimum { return "That's {gap} over the minimum. Have a cup of tea." }
  "That's exactly the minimum. No method could have promised you less jam."
}

fn ordinal(n: Int) -> Text {
  if 11 <= n % 100 <= 13 { return "{n}th" }
  match n % 10 {
    1 => "{n}st"
    2 => "{n}nd"
    3 => "{n}rd"
    else => "{n}th"
  }
}
