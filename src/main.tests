// These tests run the real main on a simulated machine. They cover the options and the simulated
// judge, and those in end_to_end/ cover a judge at the terminal.
import server/scenarios { CommandResult, run_command }

// Runs a scene on a machine that has the tool, and a file of entries called "three".
pub fn with_tool(scene: fn()) {
  scenarios.run(main, autostart: false, files: [("three", "Damson\nQuince\nMarrow\n")], scene)
}

// A table that's small enough to judge many times over.
pub type TentSize = Int where 1 <= it <= 14

test "the demo's jams depend on its seed" with scenarios {
  answers = "a\n".repeat(7)
  with_tool(() => {
    first = run_command("demo --jars 5 --seed 1", input: answers)
    expect first.exit_code == 0
    expect first.stdout.starts_with("Welcome to the jam tent: 5 jars, and 7 tastings at most.\n")
    expect run_command("demo --jars 5 --seed 1", input: answers) == first
    expect run_command("demo --jars 5 --seed 2", input: answers) != first
  })
}

test "a count that's out of range is refused" with scenarios {
  command = each("demo --jars", "simulate --jars", "simulate --tables", "check --jars")
  count = each("0", "-1", "9223372036854775808", "lots")
  with_tool(() => {
    result = run_command("{command} {count}")
    expect result.exit_code == 2 and result.stdout == ""
  })
}

test "too many jars is refused with the true range" with scenarios {
  with_tool(() => {
    expect run_command("demo --jars 4294967296") == CommandResult {
      exit_code: 2,
      stderr: "jam-judge: --jars must be 1 to 4294967295 (see --help)\n",
    }
  })
}

test "a simulation depends on its seed" with scenarios {
  with_tool(() => {
    first = run_command("simulate --tables 50 --seed 1")
    expect first.exit_code == 0
    expect first.stdout.starts_with("Judged 50 tables of 36 jars. Every ranking was right.\n")
    expect run_command("simulate --tables 50 --seed 1") == first
    expect run_command("simulate --tables 50 --seed 2") != first
  })
}

// Of the 120 orderings, 8 take 6 tastings and the rest take 7.
test "check tries every ordering" with scenarios {
  with_tool(() => {
    expect run_command("check --jars 5") == CommandResult {
      stdout: """
        Judged 120 tables of 5 jars. Every ranking was right.

                                                    tastings  spoonfuls
        Fewest                                             6         12
        Average                                         6.93      13.87
        Most                                               7         14
        Information-theoretic minimum (worst case)         7         14
        Ford-Johnson's worst case                          7         14

        Luck brought 8 tables in under the minimum.

        """,
    }
  })
}

test "check counts the lucky orderings of six jars" with scenarios {
  with_tool(() => {
    expect run_command("check --jars 6") == CommandResult {
      stdout: """
        Judged 720 tables of 6 jars. Every ranking was right.

                                                    tastings  spoonfuls
        Fewest                                             8         16
        Average                                         9.60      19.20
        Most                                              10         20
        Information-theoretic minimum (worst case)        10         20
        Ford-Johnson's worst case                         10         20

        Luck brought 272 tables in under the minimum.

        """,
    }
  })
}
