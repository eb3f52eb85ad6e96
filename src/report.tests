test "the results give the ranking, and then the spoonfuls beside both bounds" {
  expect results(["Damson", "Quince", "Marrow"], [1, 2, 0], 2) == """
    The ranking
      1st  jar 2  Quince
      2nd  jar 3  Marrow
      3rd  jar 1  Damson

                                                tastings  spoonfuls
    You had                                            2          4
    Information-theoretic minimum (worst case)         3          6
    Ford-Johnson's worst case                          3          6

    Lucky you! That's 2 spoonfuls under the minimum.

    """
}

// Twelve jars are the fewest for which the minimum, 29, and the worst case, 30, differ.
test "luck is measured against the minimum, and not against the worst case" {
  names = List.filled_by(12, i => "Jam {i}")
  ranking = List.filled_by(12, i => Jar(i))
  expect results(names, ranking, 26)
    .ends_with("\nLucky you! That's 6 spoonfuls under the minimum.\n")
  expect results(names, ranking, 29)
    .ends_with("\nThat's exactly the minimum. No method could have promised you less jam.\n")
  expect results(names, ranking, 30).ends_with("""
    You had                                           30         60
    Information-theoretic minimum (worst case)        29         58
    Ford-Johnson's worst case                         30         60

    That's 2 spoonfuls over the minimum. Have a cup of tea.

    """)
}

expect [1, 2, 3, 4, 11, 12, 13, 21, 22, 23, 101, 111].map(n => ordinal(n)).join(" ")
  == "1st 2nd 3rd 4th 11th 12th 13th 21st 22nd 23rd 101st 111th"

test "a summary gives the spread of the tastings, and how often luck struck" {
  tally = Tally {
    jars: 12,
    minimum: 29,
    worst_case: 30,
    tables: 3,
    lucky_tables: 1,
    fewest: 27,
    most: 30,
    total: 86,
  }

  expect summary(tally) == """
    Judged 3 tables of 12 jars. Every ranking was right.

                                                tastings  spoonfuls
    Fewest                                            27         54
    Average                                        28.67      57.33
    Most                                              30         60
    Information-theoretic minimum (worst case)        29         58
    Ford-Johnson's worst case                         30         60

    Luck brought 1 table in under the minimum.

    """
}

test "the standings go by best place, then worst place, then jar number" {
  places: List<Standing> = [
    Standing { best: 10, worst: 10, jar: 0 },
    Standing { best: 2, worst: 11, jar: 9 },
    Standing { best: 2, worst: 11, jar: 1 },
    Standing { best: 2, worst: 3, jar: 10 },
  ]

  expect so_far(List.filled_by(11, i => "Jam {i + 1}"), places, 1200) == """
    The standings after 1,200 tastings
       2nd to 3rd  jar 11  Jam 11
      2nd to 11th  jar 2   Jam 2
      2nd to 11th  jar 10  Jam 10
             10th  jar 1   Jam 1

    """
  expect so_far([], [], 1).starts_with("The standings after 1 tasting\n")
}
