// The ways to answer, and what happens to an answer that's mistyped.
import server/scenarios { CommandResult, read_file, run_command, write_file }
import ../bounds { JarCount }
import ../main { TentSize, with_tool }
import ./sample { taste_with_record }
import ./screens { asked_again, questions_on, results_on }

// Checks that the typed lines do just what the letters do, on the screen and in the record. Each ?
// among the letters stands for a line that's asked again.
fn expect_same_as_letters(entries: Str, typed: Str, letters: Str) {
  with_tool(() => {
    write_file("entries", entries)
    lines = letters.words().map(word => "{word}\n").join("")
    by_letter = run_command("taste entries --record lettered", input: lines)
    expect by_letter.stdout.count(asked_again) == letters.count("?")
    expect run_command(taste_with_record, input: typed) == by_letter
    expect read_file("sheet") == read_file("lettered")
  })
}

test "a jar's number does what its letter does" with scenarios {
  expect_same_as_letters("Damson\nQuince\nMarrow\n", "2\n 3 \n2\n", "b a b")
}

test "a name or its start does what its letter does" with scenarios {
  expect_same_as_letters(
    "Damson\nVictoria Plum\nMarrow\nGooseberry\nÉglantine\n",
    "victoria plum\n  MARROW\t\nVictoria P\neglantine\néglan\nvic\ndam\ndam\n",
    "b a a ? a b a a",
  )
}

test "a demo takes whatever names and numbers it shows" (jars: TentSize, ways: List<(Bool, Bool)>)
    with scenarios {
  plan = ways + List.filled(bounds.worst_case(JarCount(jars)), (true, true))
  letters = plan.map(((is_a, _)) => if is_a { "a\n" } else { "b\n" })
  demo = "demo --jars {jars} --seed 1"
  with_tool(() => {
    by_letter = run_command(demo, input: letters.join(""))
    var typed = ""
    for i, asked in questions_on(by_letter.stdout) {
      (is_a, is_by_name) = plan[i]
      (first, second) = asked.offers()
      better = if is_a { first } else { second }
      typed.add("{if is_by_name { better.name } else { better.number }}\n")
    }

    expect run_command(demo, input: typed) == by_letter
  })
}

test "a mistyped answer changes nothing, and isn't a tasting" with scenarios {
  typo = each("", " ", "q", "qq", "ab", "a b", "4", "01", "both", "\u{e1}", "a".repeat(5000))
  with_tool(() => {
    clean = run_command("taste three", input: "a\na\nb\n")
    messy = run_command("taste three", input: "{typo}\n A \r\na\n{typo}\n{typo}\nB")
    expect clean.stdout.contains(
      "  1st  jar 1  Damson\n  2nd  jar 3  Marrow\n  3rd  jar 2  Quince\n"
    )
    expect messy.stdout.count(asked_again) == 3
    expect CommandResult { ..messy, stdout: messy.stdout.replace(asked_again, "") } == clean
  })
}

test "an answer that isn't UTF-8 is only mistyped" with scenarios {
  with_tool(() => {
    result = run_command("taste three", input: concat([[u8(0xff)], "\nb\nb\n"]))
    expect result.exit_code == 0 and result.stdout.count(asked_again) == 1
  })
}

test "an answer that fits neither jar on offer is asked again" with scenarios {
  expect_same_as_letters(
    "Damson\nGooseberry Fool\nMarrow\n",
    "3\nmarrow\n02\nberry\ndamsons\ngooseberry  fool\n\ngoose\ndamson\n",
    "? ? ? ? ? ? ? b b",
  )
}

test "an answer that fits both names is asked again, even if it's all of one" with scenarios {
  expect_same_as_letters(
    "Plum\nPlum and Ginger\nStrawberry\nstrawberry\n",
    "plum\nplum and\nStrawberry\nstraw\n4\nplum\nstrawberry\n",
    "? b ? ? b a b",
  )
}

test "an answer that's one jar's number and starts the other's name is asked again" with scenarios {
  expect_same_as_letters(
    "Medlar\nQuite Sharp Lemon\n" + "Damson\n".repeat(8) + "12 Fruit Medley\nMarrow\n",
    "quite\n3\n6\n7\n1\n10\n12\n112\n11\nQUIT\n",
    "b a b a ? b ? ? a quit",
  )
}

test "a stray key is asked again, even if it's accented or is a whole name" with scenarios {
  (entries, typed, letters) = each(
    ("Damson\nQuince\n", "q\n Q \nd\nda\n", "? ? ? a"),
    (
      "Strawberry\nGooseberry\nÉglantine\nX\n",
      "s\ng\ngo\né\ne\u{301}\nx\n4\nx\n2\nég\n",
      "? ? b ? ? ? b ? a b",
    ),
  )

  expect_same_as_letters(entries, typed, letters)
}

test "a line may have 1,024 bytes, or more for a long name" with scenarios {
  (entries, typed, letters) = each(
    ("Damson\nQuince\n", "dam".pad_end(1024) + "\n" + "quince".pad_end(1023) + "\n", "? b"),
    ("Damson\n{"é".repeat(600)}\n", "E\u{301}".repeat(600) + "\r\n", "b"),
  )

  expect_same_as_letters(entries, typed, letters)
}

test "a last answer with no line ending counts, even after the longest lines" with scenarios {
  typed = "dam".pad_end(1024) + "\n" + "quince".pad_end(1023) + "\ndam"
  expect_same_as_letters("Damson\nQuince\nMarrow\n", typed, "? b b")
}

test "an answer is matched as it looks, whatever its spaces and invisible characters"
    with scenarios {
  expect_same_as_letters(
    "Plum\u{a0}Jam\nPl\u{ad}um Rum\nStraße\n",
    "plum\n\u{a0}plum j\u{200b}\nSTRASSE\n\u{a0}b\u{200b}\n",
    "? a a b",
  )
}

test "apostrophes, quotes and dashes that look alike match" with scenarios {
  (entries, typed, letters) = each(
    (
      "Mrs Pell’s Plum\nMrs Pell's Fig\nDamson\n",
      "mrs pell's\nmrs pell’s\nmrs pell's plum\nMRS PELL’S F\n",
      "? ? a b",
    ),
    (
      "“Best” Plum\n\"Best\" Fig\nPlum – Red\nPlum - Gold\n",
      """
        "best"
        "best" p
        plum -
        plum — g
        plum - gold
        ‘best’
        “best” plum
        plum - r
        ‘best’
        "best" plum

        """,
      "? a ? b b ? ? a ? b",
    ),
  )

  expect_same_as_letters(entries, typed, letters)
}

test "a name keeps its own apostrophe on the screen and in the record" with scenarios {
  with_tool(() => {
    write_file("entries", "Mrs Pell’s Plum\nMrs Pell's Fig\nDamson\n")
    judged = run_command(taste_with_record, input: "mrs pell's plum\nMRS PELL’S F\n")
    places = "  1st  jar 1  Mrs Pell’s Plum\n  2nd  jar 2  Mrs Pell's Fig\n  3rd  jar 3  Damson\n"
    expect judged.stdout.contains("  a) Mrs Pell’s Plum (jar 1)\n  b) Mrs Pell's Fig (jar 2)\n")
    expect results_on(judged.stdout).starts_with(places)
    expect run_command("standings sheet").stdout == "The standings after 2 tastings\n" + places
  })
}

test "in Hindi and Thai, an answer may stop before a vowel sign or other mark" with scenarios {
  (entries, typed, letters) = each(
    ("जामुन\nजामफल\nआम\n", "जाम\nजामफ\nजाम\n", "? b b"),
    ("มะม่วง\nมะขาม\nMûre\nMulberry\n", "ม\nมะ\nมะม\nmu\nมะม\nmur\nmû\n", "? ? a b a ? b"),
  )

  expect_same_as_letters(entries, typed, letters)
}

test "a Chinese character or Korean syllable is one letter, and a Hebrew point is an accent"
    with scenarios {
  expect_same_as_letters(
    "梅\n딸기\nתות\u{5b8}\nFig\n",
    "梅\n딸\n\u{1104}\u{1161}\u{11af}\n딸기\nתות\nתות\u{5b8}\n2\nfi\n",
    "? ? ? b ? a a b",
  )
}

test "a pasted name answers to itself, and its old record still opens" with scenarios {
  sheet = """
    Jam judge record
    jars: 4
    jar 1: Damson
    jar 2: Marrow
    jar 3: \u{fffd}Plum
    jar 4: Plum and Ginger
    tasting 1: jar 1 beat jar 2

    """

  with_tool(() => {
    write_file("entries", "Damson\nMarrow\n\u{200e}Plum\nPlum and Ginger\n")
    write_file("sheet", sheet)
    write_file("lettered", sheet)
    by_letter = run_command("taste entries --record lettered", input: "?\n?\n?\na\nb\na\nb\n")
    expect by_letter.exit_code == 0
    expect results_on(by_letter.stdout).starts_with("  1st  jar 3  \u{fffd}Plum\n")
    expect run_command(
      taste_with_record,
      input: "plum\n\u{fffd}plum\n\u{fffd}\n3\nplum\nplum a\ndam\n",
    ) == by_letter
    expect read_file("sheet") == read_file("lettered")
  })
}

test "a replacement character spoils a letter or a number, and a lone quote starts a name"
    with scenarios {
  expect_same_as_letters("“Best” Plum\nApricot\n", "\u{fffd}a\n\u{fffd}2\n\"\n", "? ? a")
}
