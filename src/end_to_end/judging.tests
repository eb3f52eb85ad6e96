// One sitting with no record, from the entries to the results.
import server/scenarios { CommandResult, becomes_true, run_command, start_command, write_file }
import ../bounds { JarCount }
import ../main { TentSize, with_tool }
import ./screens { question, questions_on, results_on, welcome }

type Typed = a | b | oops

test "a whole judging" with scenarios {
  with_tool(() => {
    // A terminal would echo each answer and its line break after the question.
    expect run_command("taste three", input: "b\nb\n") == CommandResult {
      stdout: """
        Welcome to the jam tent: 3 jars, and 3 tastings at most.
        Take a spoonful from each jar of a pair, and type a or b for the better one.

        Tasting 1 of at most 3
          a) Damson (jar 1)
          b) Quince (jar 2)
        Which is better?{" "}
        Tasting 2 of at most 3
          a) Marrow (jar 3)
          b) Damson (jar 1)
        Which is better?{" "}
        The ranking
          1st  jar 2  Quince
          2nd  jar 1  Damson
          3rd  jar 3  Marrow

                                                    tastings  spoonfuls
        You had                                            2          4
        Information-theoretic minimum (worst case)         3          6
        Ford-Johnson's worst case                          3          6

        Lucky you! That's 2 spoonfuls under the minimum.

        """,
    }
  })
}

// Twelve jars are the fewest that can take more tastings than the minimum.
test "an unlucky judging goes over the minimum" with scenarios {
  names: List<Text> = [
    "Strawberry", "Raspberry", "Blackcurrant", "Gooseberry", "Damson", "Victoria Plum", "Apricot",
    "Quince", "Greengage", "Bramble", "Hedgerow", "Cherry",
  ]

  // The jars that are offered as a and as b, tasting by tasting.
  firsts = [
    1, 3, 5, 7, 9, 11, 1, 5, 9, 1, 12, 12, 4, 4, 9, 9, 8, 8, 10, 10, 11, 11, 11, 6, 6, 6, 2, 2, 2,
    2,
  ]
  seconds = [
    2, 4, 6, 8, 10, 12, 4, 7, 12, 5, 5, 1, 5, 7, 7, 4, 4, 3, 3, 8, 4, 7, 9, 4, 10, 3, 6, 11, 5, 7,
  ]

  var questions = ""
  for i, a in firsts {
    b = seconds[i]
    questions.add(question(i + 1, 30, "{names[a - 1]} (jar {a})", "{names[b - 1]} (jar {b})"))
  }

  results = """

    The ranking
       1st  jar 1   Strawberry
       2nd  jar 12  Cherry
       3rd  jar 5   Damson
       4th  jar 2   Raspberry
       5th  jar 7   Apricot
       6th  jar 11  Hedgerow
       7th  jar 9   Greengage
       8th  jar 4   Gooseberry
       9th  jar 6   Victoria Plum
      10th  jar 3   Blackcurrant
      11th  jar 10  Bramble
      12th  jar 8   Quince

                                                tastings  spoonfuls
    You had                                           30         60
    Information-theoretic minimum (worst case)        29         58
    Ford-Johnson's worst case                         30         60

    That's 2 spoonfuls over the minimum. Have a cup of tea.

    """

  answers = "abaaabaabaabbbbabbbaababaaaaba".chars.map(letter => "{letter}\n").join("")
  with_tool(() => {
    write_file("entries", names.join("\n") + "\n")
    expect run_command("taste entries", input: answers)
      == CommandResult { stdout: welcome(12, 30) + questions + results }
  })
}

test "a lone jar wins without a tasting" with scenarios {
  (entries, name) =
    each(("Damson", "Damson"), ("\u{feff}\r\n \u{200b}\n Victoria\tPlum ", "Victoria Plum"))
  with_tool(() => {
    write_file("entries", entries)
    expect run_command("taste entries") == CommandResult {
      stdout: """
        Welcome to the jam tent: 1 jar, and 0 tastings at most.
        Take a spoonful from each jar of a pair, and type a or b for the better one.

        The ranking
          1st  jar 1  {name}

                                                    tastings  spoonfuls
        You had                                            0          0
        Information-theoretic minimum (worst case)         0          0
        Ford-Johnson's worst case                          0          0

        That's exactly the minimum. No method could have promised you less jam.

        """,
    }
  })
}

// The proofs stop at the ranker, so this checks the same rules on what the judge sees.
test "whatever is typed, the screen keeps the rules" (jars: TentSize, typed: List<Typed>)
    with scenarios {
  lines = typed + List.filled(bounds.worst_case(JarCount(jars)), Typed.a)
  answers = lines.filter(line => line != :oops)
  with_tool(() => {
    result =
      run_command("demo --jars {jars} --seed 1", input: lines.map(line => "{line.name}\n").join(""))
    expect result.exit_code == 0

    rows = results_on(result.stdout).lines().map(line => line.words().map(word => copy word))
    ranking = rows[..jars].map(row => row[2])
    expect Set.of(ranking) == Set.of(List.filled_by(jars, i => "{i + 1}"))

    var pairs = Set<List<Text>>()
    for i, asked in questions_on(result.stdout) {
      (first, second) = asked.offers()
      pair: List<Text> = [first.number, second.number]
      expect pairs.add(pair.sorted())
      expect ranking.first_where(jar => pair.has(jar))
        == if answers[i] == :a { first.number } else { second.number }
      expect asked.number() == "{i + 1}"
    }

    expect pairs.size <= bounds.worst_case(JarCount(jars))
    expect rows.has(["You", "had", "{pairs.size}", "{2 * pairs.size}"])
  })
}

test "each question is on the screen before its answer is read" with scenarios {
  with_tool(() => {
    tent = start_command("taste three", has_terminal: true)
    for questions in 1..=2 {
      expect becomes_true(1s, () => tent.stdout().count("Which is better? ") == questions)
      tent.type_text("b\r")
    }

    expect tent.wait_for_exit(1s) == 0
  })
}

test "a judge who leaves gets no ranking" with scenarios {
  input = each("a\n", "a\nQuit\na\na\n", "a\noops")
  with_tool(() => {
    result = run_command("taste three", input: input)
    expect result.exit_code == 1 and not result.stdout.contains("The ranking")
    expect result.stderr == "jam-judge: the judge left before tasting 2, so there's no ranking\n"
  })
}

test "the judging stops if nobody can see the questions" with scenarios {
  with_tool(() => {
    tent = start_command("taste three")
    tent.close_output()
    tent.type_text("a\na\na\n")
    expect tent.wait_for_exit(1m) == 2
  })
}

test "a line that only looks blank isn't a jar" with scenarios {
  // Two files that each began with a byte-order mark, and then a list that was pasted from the web.
  entries = each(
    "\u{feff}Damson\r\nQuince\r\n\u{feff}\r\nMarrow\r\n",
    "Damson\n\u{200b}\nQuince\n \u{200e} \nMarrow\n",
  )

  answers = "b\n".repeat(7)
  with_tool(() => {
    write_file("entries", entries)
    expect run_command("taste entries", input: answers)
      == run_command("taste three", input: answers)
  })
}

test "a file that can't be used is refused before any tasting" with scenarios {
  with_tool(() => {
    write_file("empty", "\n")
    write_file("blank", "\n \u{200b}\n\t\n")
    write_file("latin", concat(["Plum\nM", [u8(0xfb)], "re\n"]))
    for (file, message) in [
      ("missing", "\"missing\": no such file or folder"),
      ("empty", "the file lists no jams"),
      ("blank", "the file lists no jams"),
      ("latin", "line 2 of the file isn't UTF-8"),
    ] {
      expect run_command("taste {file}")
        == CommandResult { exit_code: 2, stderr: "jam-judge: {message}\n" }
    }
  })
}
