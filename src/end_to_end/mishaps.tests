// A record that meets a crash, a failing disk, another judge or someone's edit.
import server/scenarios {
  DiskFault, HostProcess, becomes_true, power_loss, read_file, read_file_bytes, remove_file,
  run_command, set_disk_fault, start_command, write_file,
}
import ../bounds { JarCount }
import ../main { TentSize, with_tool }
import ./sample { entries_text, five_answers, record_heading, taste_with_record, two_verdict_lines }
import ./screens { left_before, questions_on, results_on }

const in_use = "jam-judge: another judging is using the record\n"

const has_changed = "jam-judge: \"sheet\": it has changed since it was read\n"

type Stop = go_on | quit | kill | power_cut

type Edit = overwrite(u8) | swap_with_next | insert(u8) | remove | cut_here

type Answered = Int where 0 <= it <= 4  // Of five_answers, with at least one still to come.

fn edited(before: [u8], position: u8, change: Edit) -> List<u8> {
  var bytes = copy before
  at = Int(position) % bytes.size
  match change {
    :overwrite(byte) => bytes[at] = byte
    :swap_with_next => bytes.swap(at, (at + 1) % bytes.size)
    :insert(byte) => bytes.insert(at, byte)
    :remove => _ = bytes.remove(at)
    :cut_here => bytes.truncate(at)
  }

  bytes
}

// Starts a sitting, gives it these answers, and returns once it's waiting at the next pair.
fn waiting_after(answers: [Text]) -> HostProcess {
  tent = start_command(taste_with_record)
  tent.type_text(answers.join(""))
  expect becomes_true(1s, () => questions_on(tent.stdout()).size == answers.size + 1)
  tent
}

// Disturbs a waiting sitting's record, and then types more. It has to stop, and show nothing more.
fn expect_stop(tent: HostProcess, typed: Str, disturb: fn()) {
  screen = tent.stdout()
  disturb()
  tent.type_text(typed)
  expect tent.wait_for_exit(1s) == 2 and tent.stdout() == screen
}

test "however often the judge stops, it's the same as one sitting" (
  jars: TentSize,
  turns: List<(Bool, Stop)>,
) with scenarios {
  plan = turns + List.filled(bounds.worst_case(JarCount(jars)), (true, Stop.go_on))
  answers = plan.map(((is_a, _)) => if is_a { "a\n" } else { "b\n" })
  with_tool(() => {
    write_file("entries", List.filled_by(jars, i => "Jam {i % 3}\n").join(""))
    whole = run_command("taste entries", input: answers.join("")).stdout
    questions = questions_on(whole)

    var tent = start_command(taste_with_record), first = 0
    for i in 0..questions.size {
      expect becomes_true(1s, () => questions_on(tent.stdout()) == questions[first..i + 1])
      if plan[i].1 != :go_on {
        match plan[i].1 {
          :kill => tent.signal(:kill)
          :power_cut => power_loss()
          else => tent.type_text("quit\n")
        }

        expect tent.wait_for_exit(1s) is not none
        (tent, first) = (start_command(taste_with_record), i)
      }

      tent.type_text(answers[i])
    }

    expect tent.wait_for_exit(1s) == 0
    expect questions_on(tent.stdout()) == questions[first..]
    expect results_on(tent.stdout()) == results_on(whole)
  })
}

test "whatever fails, no verdict is lost once the screen has moved on" with scenarios {
  // The cut-off line has the other answer, and mustn't get mixed with its replacement.
  (sheet, answered) = each(
    (none, 0),
    (some(""), 0),
    (some(record_heading + two_verdict_lines + "tasting 3: jar 3 beat jar 2"), 2),
  )

  with_tool(() => {
    write_file("entries", entries_text)
    whole = run_command("taste entries --record whole", input: five_answers.join("")).stdout
    if sheet is some(text) { write_file("sheet", text) }

    screen = simulate(
      () => run_command(taste_with_record, input: five_answers[answered..].join("")).stdout
    )
    shown = answered + questions_on(screen).size + Int(screen.contains("The ranking"))

    // What the next sitting takes as answered has to last too.
    glance = run_command(taste_with_record).stdout
    power_loss()
    expect run_command(taste_with_record).stdout == glance

    kept =
      (read_file_bytes("sheet") else []).count(byte => byte == '\n') - record_heading.count("\n")
    expect max(shown - 1, answered) <= kept <= shown

    rest = run_command(taste_with_record, input: five_answers[kept..].join(""))
    expect rest.exit_code == 0 and questions_on(rest.stdout) == questions_on(whole)[kept..]
    expect results_on(rest.stdout) == results_on(whole)
    expect read_file("sheet") == read_file("whole")
  })
}

test "a record that can't be started stops the judging before the welcome" with scenarios {
  fault = each(DiskFault.full, DiskFault.error)
  with_tool(() => {
    write_file("entries", entries_text)
    set_disk_fault(fault)
    result = run_command(taste_with_record, input: "a\n")
    expect result.exit_code == 2 and result.stdout == ""

    set_disk_fault(:ok)
    expect run_command(taste_with_record).stderr == left_before(1)
  })
}

test "a verdict that can't be kept stops the judging there" with scenarios {
  fault = each(DiskFault.full, DiskFault.error, DiskFault.error_after(1))
  with_tool(() => {
    write_file("entries", entries_text)
    expect_stop(waiting_after([]), "a\na\n", () => set_disk_fault(fault))

    set_disk_fault(:ok)
    expect run_command(taste_with_record).stderr == left_before(1)
  })
}

test "a record in use refuses another judging, but shows its standings" with scenarios {
  is_new = each(true, false)
  with_tool(() => {
    write_file("entries", entries_text)
    if not is_new { write_file("sheet", record_heading) }
    tent = waiting_after(five_answers[..2])

    other = start_command(taste_with_record, piped_input: "a\n")
    expect other.wait_for_exit(10ms) == 2 and other.stdout() == "" and other.stderr() == in_use
    expect run_command("standings sheet").stdout.starts_with("The standings after 2 tastings\n")
    expect read_file("sheet") == record_heading + two_verdict_lines

    tent.signal(:kill)
    expect run_command(taste_with_record, input: "a\n").stderr == left_before(4)
  })
}

test "of judges who start a record at the same time, just one gets it" with scenarios {
  with_tool(() => {
    write_file("entries", entries_text)
    simulate(only: [], () => {
      tents = List.filled_by(3, _ => start_command(taste_with_record))
      for tent in tents { tent.type_text("b\na\n") }
      expect becomes_true(1m, () => tents.count(tent => tent.stderr() == in_use) == 2)

      for tent in tents { tent.close_input() }
      expect tents.map(tent => tent.wait_for_exit(1m) else -1).sorted() == [1, 2, 2]
    })

    expect read_file("sheet") == record_heading + two_verdict_lines
  })
}

test "a record that's changed during a judging stops it at the next verdict" with scenarios {
  is_removed = each(true, false)
  with_tool(() => {
    write_file("entries", entries_text)
    expect_stop(waiting_after([]), "a\n", () => {
      if is_removed {
        remove_file("sheet")
      } else {
        write_file("sheet", record_heading + two_verdict_lines)
      }
    })
  })
}

test "a verdict that's corrected during a judging stops it, and is carried on from" with scenarios {
  corrected = record_heading + "tasting 1: jar 2 beat jar 1\n"
  with_tool(() => {
    write_file("entries", entries_text)
    tent = waiting_after(["a\n"])
    expect_stop(tent, "a\n".repeat(4), () => write_file("sheet", corrected))
    expect tent.stderr() == has_changed
    expect read_file("sheet") == corrected

    rest = run_command(taste_with_record, input: five_answers[1..].join(""))
    whole = run_command("taste entries --record whole", input: five_answers.join("")).stdout
    expect rest.exit_code == 0 and results_on(rest.stdout) == results_on(whole)
    expect read_file("sheet") == read_file("whole")
  })
}

test "any change to a record, while any pair waits, stops the judging and is left as it is" (
  answered: Answered,
  carried_over: Answered,
  is_cut_off: Bool,
  position: u8,
  change: Edit,
) with scenarios {
  earlier = min(carried_over, answered)
  with_tool(() => {
    write_file("entries", entries_text)
    if earlier > 0 {
      expect run_command(taste_with_record, input: five_answers[..earlier].join("")).exit_code == 1
      kept = read_file("sheet") else panic("there's a record")
      if is_cut_off { write_file("sheet", kept + "tasting") }
    }

    tent = waiting_after(five_answers[earlier..answered])
    before = read_file_bytes("sheet") else panic("there's a record")
    after = edited(before, position, change)
    rest = five_answers[answered..].join("")
    if after == before {
      tent.type_text(rest)
      expect tent.wait_for_exit(1s) == 0
    } else {
      expect_stop(tent, rest, () => write_file("sheet", after))
      expect tent.stderr() == has_changed
      expect read_file_bytes("sheet") == after
    }
  })
}
