// Starting a record, carrying on from it, and showing its standings.
import server/scenarios { CommandResult, read_file, run_command, start_command, write_file }
import ../main { with_tool }
import ./sample { entries_text, five_answers, record_heading, taste_with_record, two_verdict_lines }
import ./screens { asked_again, left_before, question, questions_on, results_on, welcome }

test "a judging stops, shows its standings, carries on and gives its results again" with scenarios {
  results = """

    The ranking
      1st  jar 5  Bramble
      2nd  jar 2  Quince
      3rd  jar 3  Marrow
      4th  jar 4  Gooseberry
      5th  jar 1  Damson

                                                tastings  spoonfuls
    You had                                            6         12
    Information-theoretic minimum (worst case)         7         14
    Ford-Johnson's worst case                          7         14

    Lucky you! That's 2 spoonfuls under the minimum.

    """

  with_tool(() => {
    write_file("entries", "Damson\nQuince\nMarrow\nGooseberry\nBramble\n")
    expect run_command(taste_with_record, input: "b\nx\na\na\nquit\n") == CommandResult {
      exit_code: 1,
      stdout: welcome(5, 7)
        + question(1, 7, "Damson (jar 1)", "Quince (jar 2)")
        + question(2, 7, "Marrow (jar 3)", "Gooseberry (jar 4)")
        + asked_again
        + question(3, 7, "Quince (jar 2)", "Marrow (jar 3)")
        + question(4, 7, "Bramble (jar 5)", "Marrow (jar 3)"),
      stderr: left_before(4),
    }

    expect run_command("standings sheet") == CommandResult {
      stdout: """
        The standings after 3 tastings
          1st to 2nd  jar 2  Quince
          1st to 5th  jar 5  Bramble
          2nd to 4th  jar 3  Marrow
          2nd to 5th  jar 1  Damson
          3rd to 5th  jar 4  Gooseberry

        """,
    }

    expect run_command(taste_with_record, input: "a\na\nb\na\n") == CommandResult {
      stdout: welcome(5, 7)
        + "Carrying on after 3 tastings.\n"
        + question(4, 7, "Bramble (jar 5)", "Marrow (jar 3)")
        + question(5, 7, "Bramble (jar 5)", "Quince (jar 2)")
        + question(6, 7, "Damson (jar 1)", "Gooseberry (jar 4)")
        + results,
    }

    // Its input stays open, so it would wait for ever if it read any.
    again = start_command(taste_with_record)
    expect again.wait_for_exit(1s) == 0
    expect again.stdout() == welcome(5, 7) + "Carrying on after 6 tastings.\n" + results
  })
}

test "a missing or empty record is started, and one with no verdicts isn't announced"
    with scenarios {
  before = each(none, some(""), some(record_heading))
  with_tool(() => {
    write_file("entries", entries_text)
    if before is some(text) { write_file("sheet", text) }
    expect run_command(taste_with_record, input: "quit\n") == CommandResult {
      exit_code: 1,
      stdout: welcome(4, 5) + question(1, 5, "Damson (jar 1)", "Quince (jar 2)"),
      stderr: left_before(1),
    }

    expect read_file("sheet") == record_heading
  })
}

test "entries that can't be used start no record" with scenarios {
  with_tool(() => {
    write_file("entries", "\n")
    expect run_command(taste_with_record).exit_code == 2 and read_file("sheet") is none
  })
}

test "a judging by name carries on from its record" with scenarios {
  with_tool(() => {
    write_file("entries", entries_text)
    expect run_command(taste_with_record, input: "quince\n3\na\nquit\n").stderr == left_before(4)
    expect read_file("sheet")
      == record_heading + two_verdict_lines + "tasting 3: jar 2 beat jar 3\n"

    rest = run_command(taste_with_record, input: "dam\nmarrow\n")
    whole = run_command("taste entries --record whole", input: five_answers.join("")).stdout
    expect rest.exit_code == 0 and questions_on(rest.stdout) == questions_on(whole)[3..]
    expect results_on(rest.stdout) == results_on(whole)
    expect read_file("sheet") == read_file("whole")
  })
}

test "the next verdict replaces a line that was cut off" with scenarios {
  cut_off = each("tasting 3: jar 3 beat jar 2", "t", "\u{0}".repeat(100))
  with_tool(() => {
    write_file("entries", entries_text)
    write_file("sheet", record_heading + two_verdict_lines + cut_off)
    expect run_command(taste_with_record, input: "a\n") == CommandResult {
      exit_code: 1,
      stdout: welcome(4, 5)
        + "Carrying on after 2 tastings.\n"
        + question(3, 5, "Quince (jar 2)", "Marrow (jar 3)")
        + question(4, 5, "Damson (jar 1)", "Gooseberry (jar 4)")
        + "\n",
      stderr: left_before(4),
    }

    expect read_file("sheet")
      == record_heading + two_verdict_lines + "tasting 3: jar 2 beat jar 3\n"
  })
}

test "a file that's refused as a record is left as it was" with scenarios {
  (sheet, line) = each(
    (copy entries_text, 1),
    (record_heading.replace("jars: 4", "jars: 3"), 2),
    (record_heading.replace("Quince", "Plum") + two_verdict_lines + "tasting 3", 4),
    (copy record_heading.trim_end(), 6),
    (record_heading + two_verdict_lines + "tasting 3: jar 2 beat jar 4\ntasting 4", 9),
  )

  with_tool(() => {
    write_file("entries", entries_text)
    write_file("sheet", sheet)
    result = run_command(taste_with_record, input: "a\n")
    expect result.exit_code == 2 and result.stdout == ""
    expect result.stderr.starts_with("jam-judge: line {line} of the record ")
    expect read_file("sheet") == sheet
  })
}

test "a record is refused once an invisible character has left the entries" with scenarios {
  with_tool(() => {
    write_file("entries", "Damson\n\u{feff}Quince\n")
    expect run_command(taste_with_record).stderr == left_before(1)

    write_file("entries", "Damson\nQuince\n")
    reason = "gives a different name from the entries, where jar 2 is Quince"
    expect run_command(taste_with_record)
      == CommandResult { exit_code: 2, stderr: "jam-judge: line 4 of the record {reason}\n" }
  })
}

test "the standings give each jar's places, and change nothing" with scenarios {
  sheet =
    record_heading + two_verdict_lines + "tasting 3: jar 2 beat jar 3\n" + each("", "tasting 4: j")
  with_tool(() => {
    write_file("sheet", sheet)
    expect run_command("standings sheet") == CommandResult {
      stdout: """
        The standings after 3 tastings
                 1st  jar 2  Quince
          2nd to 3rd  jar 3  Marrow
          2nd to 4th  jar 1  Damson
          3rd to 4th  jar 4  Gooseberry

        """,
    }

    expect read_file("sheet") == sheet
  })
}

test "there are no standings of a record that's missing, empty or damaged" with scenarios {
  with_tool(() => {
    write_file("empty", "")
    write_file("sheet", record_heading + two_verdict_lines + "tasting 3: jar 2 beat jar 4\n")
    for (file, message) in [
      ("missing", "\"missing\": no such file or folder"),
      ("empty", "line 1 of the record is missing, and should be \"Jam judge record\""),
      ("sheet", "line 9 of the record has the wrong pair, and should have jars 2 and 3"),
    ] {
      expect run_command("standings {file}")
        == CommandResult { exit_code: 2, stderr: "jam-judge: {message}\n" }
    }

    expect read_file("missing") is none
  })
}
