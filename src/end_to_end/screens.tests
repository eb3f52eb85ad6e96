// What a judging is expected to print, and how to read back what it did print.

pub fn welcome(jars: Int, most: Int) -> Text {
  """
    Welcome to the jam tent: {jars} jars, and {most} tastings at most.
    Take a spoonful from each jar of a pair, and type a or b for the better one.

    """
}

pub fn question(tasting: Int, most: Int, first: Str, second: Str) -> Text {
  "\nTasting {tasting} of at most {most}\n  a) {first}\n  b) {second}\nWhich is better? "
}

// What follows a mistyped answer.
pub const asked_again =
  "No need to taste again. Type a or b (no ties), or quit to give up.\nWhich is better? "

// The error for a judge who leaves, and has a record to carry on from.
pub fn left_before(tasting: Int) -> Text {
  "jam-judge: the judge left before tasting {tasting}, so there's no ranking; "
    + "run the same command to carry on\n"
}

// One tasting's question, from its number to just before the prompt. A crash may have cut it short.
pub type Question { text: Text }

pub data Offer { name: Text, number: Text }

pub fn questions_on(screen: Str) -> List<Question> {
  screen.split_text("\nTasting ").list()[1..].map(tasting => {
    // However often a question is asked, its jars are only offered once.
    expect tasting.count("\n  a) ") <= 1 and tasting.count("\n  b) ") <= 1
    Question { text: tasting.cut_text("Which is").0 }
  })
}

pub fn Question.number(self) -> Str { @text.cut_text(" of").0 }

// Returns the jars that are offered as a and as b.
pub fn Question.offers(self) -> (Offer, Offer) {
  [_, first, second] = @text.lines() else panic("a question offers two jars")
  (read_offer(first, "a"), read_offer(second, "b"))
}

fn read_offer(line: Str, letter: Str) -> Offer {
  label = line.strip_prefix("  {letter}) ") else panic("an offer has its letter")
  (name, some(number)) = label.cut_text(" (jar ") else panic("an offer has a number")
  Offer { name, number: number.trim_suffix(")") }
}

// Returns all that follows the ranking's heading, which is nothing if the judging isn't finished.
pub fn results_on(screen: Str) -> Text { copy (screen.cut_text("The ranking\n").1 else "") }
