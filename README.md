# Village Fete Jam Judge

There is only so much jam one judge can eat. This terminal command ranks the jams at a village fete
with very few tastings. It offers the jars two at a time and asks which is better, choosing each
pair by Ford-Johnson merge insertion. At the end it prints the ranking and the spoonfuls eaten.

## Judging a table of jams

Build the program, list the entries in a file with one name on each line, and start tasting:

    stet build -o tmp/jam-judge
    printf 'Damson\nQuince\nMarrow\n' > tmp/entries
    tmp/jam-judge taste tmp/entries

Answer `b` and then `dam`, and this is what you'll see:

    Welcome to the jam tent: 3 jars, and 3 tastings at most.
    Take a spoonful from each jar of a pair, and type a or b for the better one.

    Tasting 1 of at most 3
      a) Damson (jar 1)
      b) Quince (jar 2)
    Which is better? b

    Tasting 2 of at most 3
      a) Marrow (jar 3)
      b) Damson (jar 1)
    Which is better? dam

    The ranking
      1st  jar 2  Quince
      2nd  jar 1  Damson
      3rd  jar 3  Marrow

                                                tastings  spoonfuls
    You had                                            2          4
    Information-theoretic minimum (worst case)         3          6
    Ford-Johnson's worst case                          3          6

    Lucky you! That's 2 spoonfuls under the minimum.

The minimum is log2(n!) tastings, rounded up. No method can promise fewer for every ordering of n
jars, though a lucky ordering may take fewer.

The program has three commands that need no entries. Each takes `--jars N`, and `--seed N` makes
`demo` or `simulate` repeatable.
- `tmp/jam-judge demo` lets you judge six invented jams.
- `tmp/jam-judge simulate --tables 10000` has a simulated judge rank shuffled tables of 36 jars.
- `tmp/jam-judge check` has that judge rank every ordering of 8 jars.

The program exits with 1 if the judge leaves early, and with 2 for a bad option, an unusable file, a
record that's in use or has changed, or input or output that fails. If a table is too large for
memory, it exits with 102 or the system kills it.

## Answering

Answer with the better jar's letter, number or name, or `quit` to give up. If you mistype, you're
asked again, with no need for another taste. Here are some answers to this pair:

      a) Plum (jar 7)
      b) Plum and Ginger (jar 12)

| You type | The better jar | Why |
|-|-|-|
| `a` | Plum | It's that jar's letter. |
| `7` | Plum | It's that jar's number. |
| `plum and ginger`, `Plum a` | Plum and Ginger | It's that jam's name, or the start of it. |
| `plum` | You're asked again | It fits both, and a whole name gets no preference. |
| `p` | You're asked again | It's a single letter, which could be a stray key. |
| `1`, `07`, `ginger` | You're asked again | It fits neither. A number has to be whole, with no leading zero. |

Capitals and spaces around the answer don't matter, but accents and spaces inside a name do. Jars
that aren't on offer play no part. `a`, `b` and `quit` keep their meanings whatever the jams are
called. Any other single letter is mistyped, even if it's accented or is a jam's whole name. So type
`ap` for Apricot and `qu` for Quince.
[NOTES.md](NOTES.md) has the finer rules, such as those for punctuation and for other scripts.

**An answer that's typed twice counts for the next pair too,** before anyone has tasted it, and a
verdict can't be taken back. So wait for each pair to be shown.

## Keeping a record

A record is a file of the judge's verdicts, which lets you stop and carry on later:

    tmp/jam-judge taste tmp/entries --record tmp/record

Each verdict is then safely on disk before anything more is shown. After quitting or a crash, run
the same command to carry on from the first unanswered pair. A finished record gives its results
again. A missing or empty one is started afresh, and one `taste` at a time can use it. If you answer
`b` and then `quit`, the record holds this:

    Jam judge record
    jars: 3
    jar 1: Damson
    jar 2: Quince
    jar 3: Marrow
    tasting 1: jar 2 beat jar 1

`tmp/jam-judge standings tmp/record` gives each jar's best and worst place among all the rankings
that agree with the verdicts, so a prize can be announced as soon as it's settled. It changes
nothing, and works while the judging goes on.

    The standings after 1 tasting
      1st to 2nd  jar 2  Quince
      1st to 3rd  jar 3  Marrow
      2nd to 3rd  jar 1  Damson

If the record's text changes while a pair waits, the judging stops at that verdict with exit 2, and
says so. It doesn't keep that verdict or show a ranking, and leaves the record as you saved it. The
same command then carries on from your correction, so long as the later lines still have the pairs
that would have been offered. A change in the instant that a verdict is being written isn't guarded
against.

After the list of jars, a last line with no ending was cut off by a crash, and doesn't count. Both
commands refuse any other damage, and `taste` refuses a record of other entries. They name the first
line that's wrong or missing, say why, and leave the file as it was.

## Speed

On one core, the simulated judge ranks about 500,000 tables of 36 jars a second. `check` takes under
a second for 10 jars, and two minutes for 12. Placing a jar shifts those above it, so a huge table
takes quadratic time: 0.4 seconds for 100,000 jars, and 40 for a million. Memory grows with the
table. For a million jars, a demo takes 100 MB, and `simulate`, which remembers each pair, 170 MB.

The standings take quadratic time too: 0.02 seconds for a thousand jars, and 2 for ten thousand.
Keeping a record costs two syncs of the disk for each verdict, and one read of the whole record to
see that it hasn't changed. For a thousand jars, the read takes well under a millisecond.

## What's proved

The compiler proves these rules for a table of any size and for any answers. They are about what the
program works out, and not about how it's printed.

**The ranking**
- Every jar is in a finished ranking exactly once.
- Each jar beat the one just below it, and no verdict goes against the ranking. So if the verdicts
  are consistent, it's the ranking that an ordinary sort would give.
- The ranker never chooses a pair twice, in either order, or sets a jar against itself.
- Its tastings never exceed Ford-Johnson's known worst case, even counting one that's left unanswered.
- The minimum is exactly log2(n!), rounded up, and the worst case is exactly Knuth's formula. The
  closing remark begins with "Lucky" just when your tastings are under the minimum.

**Your answers**
- `a`, `b` and `quit` mean the same whatever the jams are called. No other letter picks a jar if it's
  the only character left once the line is tidied.
- Any other answer that isn't taken for a single letter picks a jar just when it fits that one alone.
- A jar's number never picks the other jar, and a name never decides between two jams whose names
  are exactly the same.
- A new verdict goes to the jar that you picked. A mistyped line is never a verdict, and an answer
  that picks a jar is never asked for again.
- You're only taken to have left at `quit` or the end of the input.

**A record and its standings**
- Once a judging has its record open, each new verdict is written to it once, as you answered, and
  synced to the disk before anything more is shown.
- The record is read again before each verdict is written. Nothing is cut or added unless that finds
  just the bytes that this judging last read and wrote.
- A verdict that a sitting has carried over is used, and its pair isn't shown or asked again.
- Starting a record only saves over a file that was found empty, and `standings` changes no file.
- For the verdicts that the standings are given, no ranking that agrees with them puts a jar above
  its best place or below its worst, and there's one that puts it at each of those two.

**The simulated judge**
- Judging a table always ends, and only the judge's own order passes as a right ranking.
- A table is counted as lucky just when its tastings are under the true minimum.
- Each step of `check` goes to the very next ordering, and it can step from every one but the last.

## What's only tested

- **Input and output.** No proof covers reading the entries and the options, inventing jams, the exit
  codes or what's printed, including which jars are shown as `a` and `b`, the ranking and its figures.
- **Passing a tasting on.** The ranking's rules are proved of the ranker's own list of tastings. Only
  tests show that each is put to the judge once, and that the answer comes back unchanged.
- **Which answers fit a jar.** Only tests cover tidying a line, matching it with a name, the limit on
  its length, and what else is taken for a single letter.
- **That no verdict is lost.** Only tests cover a record's wording, keeping its earlier lines, reading
  it back and surviving a crash. The same goes for which records are refused, keeping a second
  `taste` out, and noticing a record that's been moved or replaced.
- **The rest of the standings.** Only tests show that they're given all of the record's verdicts, that
  a jar could take each place in between, and that a finished record's standings are its ranking.
- **The simulated judge's totals.** Only tests cover those, its memory of the pairs, and that `check`
  starts at the first ordering and judges each one.

The tests try every ordering of up to 8 jars, and compare the ranker, the answers and the standings
with separate, plain models. They also simulate kills, power cuts and failing disks, and run the
built program on a thousand jars.

A few things are checked as the program runs. `simulate` and `check` panic if a ranking is wrong, a
pair is offered twice or a table goes over the worst case. The standings start from one ranking that
agrees with the verdicts, and panic if it doesn't. Any index or sum that isn't proved safe is guarded.

## Working on the code

`stet prove` checks the proofs, and `stet prove --list-claims` lists every claim. `stet test --scripts`
runs the tests.

| To see | Read, in src/ |
|-|-|
| The commands and the exit codes | main.stet |
| Where the jams come from | entries.stet and invented.stet |
| The conversation with the judge | tasting.stet |
| What an answer means | answers.stet and spelling.stet |
| The ranker and its rules | merge_insertion.stet, search.stet and scorecard.stet |
| The minimum, the worst case and the printed results | bounds.stet and report.stet |
| A record's text, its file and its standings | record.stet, record_file.stet and standings.stet |
| The simulated judge | simulation.stet and offers.stet |
| The lemmas behind the claims | proofs/ |

A module's tests are in the .tests file beside it. Those in src/end_to_end/ run whole commands on a
simulated machine, and the scripts in test/ run the built program.
