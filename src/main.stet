// The command line, and the exit code for each way that a run can end.
import cli
import io
import random
import system
import ./bounds { JarCount }
import ./entries
import ./invented
import ./record
import ./record_file
import ./report
import ./simulation { TableCount }
import ./standings
import ./tasting

// Ranks the jams at a village fete, with very few paired tastings.
type Command =
  | taste(file: cli.File, Taste)  // judge the jams in a file, which has one name on each line
  | standings(record: cli.File)   // show the places that each jar in a record could still take
  | demo(Demo)                    // judge some invented jams
  | simulate(Simulate)            // have a simulated judge rank many shuffled tables
  | check(Check)                  // have a simulated judge rank every ordering of a small table

data Taste {
  record: cli.File?,  // keep the judging in this file, and carry on from what it has
}

data Demo {
  jars: TableSize = 6,  // how many jams to invent
  seed: u64?,           // get the same jams each time
}

data Simulate {
  jars: TableSize = 36,         // how many jars are on each table
  tables: TableCount = 10_000,  // how many tables to judge
  seed: u64?,                   // get the same tables each time
}

data Check {
  jars: TableSize = 8,  // how many jars, where 12 take minutes and 14 take hours
}

type TableSize = Int where 1 <= it <= 0xffff_ffff  // A jar is numbered by a u32.

Command is cli.Cli
Taste is cli.Cli { record as "--record RECORD" }
Demo is cli.Cli
Simulate is cli.Cli
Check is cli.Cli

fn seed_or_random(seed: u64?) -> u64 { seed else Random.bytes(8).load_le64(0) }

// This takes no lock, so it works during a judging. A line that's half written has no ending yet.
fn show_standings(path: Path) {
  claim never uses files except [files.read]

  judged = record.parse(io.read(path))
  places = standings.of(judged.verdicts, judged.possible_ranking)
  io.write_stdout(report.so_far(judged.names, places, judged.verdicts.size))
}

fn run(command: Command) {
  match command {
    :taste(file, options) => {
      names = entries.parse(io.read(file.path()))
      tasting.judge(names, options.record.map(kept => record_file.open(kept.path(), names)))
    }
    :standings(file) => show_standings(file.path())
    :demo(options) => {
      var rng = random.new(seed_or_random(options.seed))
      tasting.judge(invented.jams(options.jars, edit rng))
    }
    :simulate(options) => {
      seed = seed_or_random(options.seed)
      tally = simulation.random_tables(JarCount(options.jars), options.tables, seed)
      io.write_stdout(report.summary(tally))
    }
    :check(options) =>
      io.write_stdout(report.summary(simulation.every_ordering(JarCount(options.jars))))
  }
}

fn main() -> u8 {
  command = cli.read<Command>("jam-judge") catch e { return cli.report(e) }
  run(command) catch e {
    return match e {
      tasting.JudgeLeft(left) => {
        advice: LogLine = if left.can_carry_on { "; run the same command to carry on" } else { "" }
        io.report(
          1,
          "jam-judge: the judge left before tasting {left.before_tasting}, so there's no ranking{advice}",
        )
      }
      entries.Problem(:no_jams) => io.report(2, "jam-judge: the file lists no jams")
      entries.Problem(:not_utf8(line)) =>
        io.report(2, "jam-judge: line {line} of the file isn't UTF-8")
      record.Damage(damage) => io.report(
        2,
        "jam-judge: line {damage.line} of the record {system.unquoted_line(damage.reason)}",
      )
      record_file.InUse(_) => io.report(2, "jam-judge: another judging is using the record")
      io.Error(error) => io.report(2, "jam-judge: {error}")
    }
  }

  0
}
