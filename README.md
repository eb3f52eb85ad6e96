# Village Fete Jam Judge

There is only so much jam one judge can eat. This command offers a fete's entries two at a time,
asks which is better, and ranks them by Ford-Johnson merge insertion, which needs very few tastings.
Then it sets your spoonfuls against the information-theoretic minimum for the worst case, and tells
you if luck brought you in under it.

## Running it

    stet build -o tmp/jam-judge

    tmp/jam-judge demo                                # judge six invented jams
    printf 'Damson\nQuince\nMarrow\n' > tmp/entries
    tmp/jam-judge taste tmp/entries                   # judge your own, one name on each line
    tmp/jam-judge taste tmp/entries --record tmp/log  # the same, but you can stop and carry on
    tmp/jam-judge standings tmp/log                   # the places that each jar could still take
    tmp/jam-judge simulate --jars 36 --tables 10000   # a simulated judge, on shuffled tables
    tmp/jam-judge check --jars 8                      # the same, on every ordering of a small table

Only a line feed ends a line of entries. Windows line endings work, but a file with carriage returns
alone is read as one jam.

`demo` takes `--jars` too, and `--seed N` makes it or `simulate` repeatable. Answer with the
better jar's letter, number or name, or `quit` to give up. If you mistype, you're asked again, with
no need for another taste.

    Tasting 2 of at most 3
      a) Marrow (jar 3)
      b) Damson (jar 1)
    Which is better? dam

    The ranking
      1st  jar 2  Quince
      2nd  jar 1  Damson
      3rd  jar 3  Marrow

                                                tastings  spoonfuls
    You had                                            2          4
    Information-theoretic minimum (worst case)         3          6
    Ford-Johnson's worst case                          3          6

    Lucky you! That's 2 spoonfuls under the minimum.

The minimum is log2(n!) tastings, rounded up. No method can promise fewer for every ordering of n
jars, though a lucky ordering may take fewer.

It exits with 1 if the judge leaves early, and with 2 for a bad option, an unusable file, a record
that's in use or has changed, or input or output that fails. If a table is too large for memory, it
exits with 102 or the system kills it.

## Answering

Type what the judge said. Here are some answers to this pair:

      a) Plum (jar 7)
      b) Plum and Ginger (jar 12)

| You type | The better jar | Why |
|-|-|-|
| `a` | Plum | It's that jar's letter. |
| `7` | Plum | It's that jar's number. |
| `plum and ginger`, `Plum a` | Plum and Ginger | It's that jam's name, or the start of it. |
| `plum` | You're asked again | It fits both, and a whole name gets no preference. |
| `p` | You're asked again | It's a single letter, which could be a stray key. |
| `1`, `07`, `ginger` | You're asked again | It fits neither. A number has to be whole, with no leading zero. |

Capitals and spaces around the answer don't matter, but accents and spaces inside a name do. Jars
that aren't on offer play no part. `a`, `b` and `quit` keep their meanings whatever the jams are
called. Any other single letter is mistyped, even if it's accented or is a jam's whole name. So type
`ap` for Apricot and `qu` for Quince.

When an answer is compared with a name, these hold for both. Names on the screen and in the record
stay as they are.
- ‘ and ’ count as ', “ and ” count as ", and the dashes – and — count as -.
- In Hindi, Thai and scripts like them, a vowel sign or other mark is a letter of its own, so an
  answer may stop just before one. `जाम` fits both जामुन and जामफल. An accent is part of its letter, so
  `mu` doesn't fit Mûre.
- A � doesn't count. It's shown in place of a control character or a direction mark, which a pasted
  name can have, so `plum` fits �Plum.

**An answer that's typed twice counts for the next pair too,** before anyone has tasted it, and a
verdict can't be taken back. So wait for each pair to be shown.

## Keeping a record

With `--record RECORD`, each verdict is safely on disk before anything more is shown. After quitting
or a crash, run the same command to carry on from the first unanswered pair. A finished record gives
its results again. A missing or empty one is started afresh, and one `taste` at a time can use it.

    Jam judge record
    jars: 3
    jar 1: Damson
    jar 2: Quince
    jar 3: Marrow
    tasting 1: jar 2 beat jar 1

If the record's text changes while a pair waits, the judging stops at that verdict with exit 2, and
says so. It doesn't keep that verdict or show a ranking, and leaves the record as you saved it. The
same command then carries on from your correction, so long as the later lines still have the pairs
that would have been offered.

`standings RECORD` gives each jar's best and worst place among all the rankings that agree with the
verdicts, so a prize can be announced as soon as it's settled. It changes nothing, and works while
the judging goes on.

    The standings after 1 tasting
      1st to 2nd  jar 2  Quince
      1st to 3rd  jar 3  Marrow
      2nd to 3rd  jar 1  Damson

After the list of jars, a last line with no ending was cut off by a crash, and doesn't count. Both
commands refuse any other damage, and `taste` refuses a record of other entries. They name the first
line that's wrong or missing, say why, and leave the file as it was.

## Speed

On one core, the simulated judge ranks about 500,000 tables of 36 jars a second. `check` takes under
a second for 10 jars, and two minutes for 12. Placing a jar shifts those above it, so a huge table
takes quadratic time: 0.4 seconds for 100,000 jars, and 40 for a million. Memory grows with the
table. For a million jars, a demo takes 100 MB, and `simulate`, which remembers each pair, 170 MB.

The standings take quadratic time too: 0.02 seconds for a thousand jars, and 2 for ten thousand.
Keeping a record costs two syncs of the disk for each verdict, and one read of the whole record to
see that it hasn't changed. For a thousand jars, the read takes well under a millisecond.

## What's proved, and what isn't

The proofs cover the working out, and not what you see. **Reading the entries and the options, and
what's printed, are only tested.** That includes the jars shown as `a` and `b`, the order of the
printed ranking, and the figures in the results and the standings.

**Proved of the ranking,** for a table of any size and any answers:
- Every jar is in a finished ranking exactly once.
- Each jar beat the one just below it, and no answer goes against the ranking. So if your answers
  are consistent, it's the ranking that an ordinary sort would give.
- No pair is offered twice, in either order, and no jar is offered against itself.
- The tastings never exceed Ford-Johnson's known worst case, even counting one that's left
  unanswered. Placing a jar among n others takes at most log2(n + 1) tastings, rounded up.
- No index or arithmetic in the ranker goes out of range, apart from the count of tastings, which is
  checked as it runs.

These rules are proved of the ranker's own list of tastings. It's only tested that each tasting on
that list is put to the judge just once, and that the answer comes back unchanged.

**Proved of your answers:**
- `a`, `b` and `quit` mean the same whatever the jams are called.
- No other letter picks a jar if it's the only character left once the line is tidied of spaces and
  invisible characters. The tidying is only tested, and so is a letter with a separate accent or a �.
- Any answer that isn't taken for a single letter picks a jar just when it fits that one and not the
  other. **Which answers fit a jar is only tested,** including capitals, accents, marks, punctuation,
  invisible characters and the limit on a line. So is that two letters aren't taken for one.
- A jar's number never picks the other jar, and a name never decides between two jams whose names
  are exactly the same.
- A new verdict always goes to the jar that you picked, whether by letter, number or name. A mistyped
  line is never a verdict, and an answer that picks a jar is never asked for again.
- You're only taken to have left at `quit` or the end of the input.

**Proved of the results:**
- The minimum is exactly log2(n!), rounded up, and the worst case is exactly Knuth's formula. Those
  formulas are taken from the literature.
- The closing remark begins with "Lucky" just when your tastings are under the minimum.

**Proved of a record:**
- Once a judging has its record open, each new verdict is written to it once, as you answered, and
  synced to the disk before anything more is shown.
- Before a verdict is written, the record is read again. Nothing is cut from it or added to it unless
  it has just the bytes that this judging last read and wrote.
- A verdict that was read from the record is used, and its pair isn't shown or asked again.
- Starting a record only saves over a file that was found empty, and `standings` changes no file.

**That no verdict is lost is only tested.** The proofs don't cover keeping the earlier lines, a line's
wording, reading the record back or surviving a crash. Nor do they cover which records are refused,
keeping a second `taste` out, or noticing a record that's been moved or swapped for another file.
A change in the instant that a verdict is being written isn't guarded against.

**Proved of the standings,** for the verdicts that they're given:
- No ranking that agrees with the verdicts puts a jar above its best place or below its worst, and
  there's one that puts it at each of those two.

It's only tested that they're given all of the record's verdicts, that a jar could take every place
in between, and that a finished record's standings are its ranking.

**Proved of `simulate` and `check`:**
- Judging a table always ends, and only the judge's own order passes as a right ranking.
- They use the true minimum and worst case, and call a count of tastings lucky just when it's under
  the minimum.
- Each step of `check` goes to the very next ordering, and it can step from every one but the last.

Their counts and totals, and noticing a repeated pair, are only tested. So is that `check` starts at
the first ordering and judges each one.

**Tested:**
- The ranker's rules again, as the judge sees them: on every ordering of up to 8 jars, where the
  total tastings also equal Knuth's, and for a judge who answers by whim. On shuffled tables of up
  to 1,368 jars, each question is compared with that of a separate, plain version.
- The same rules on the screen, for generated mixes of answers and typos, with up to 14 jars.
- Answers by name and number against the same answers by letter, on the screen and in the record, and
  on the screen for a thousand jars. Which answers fit, against a plain model on generated names.
- Each of Unicode's letters as an answer, each mark of 23 scripts like Hindi's and Thai, and each
  invisible or control character in an entry.
- A judging with any mix of quits, kills and power cuts between tastings, against one sitting. A
  kill, a power cut or a failing disk during a small judging's file operations. Judges who start on
  the same record at once. A real kill and a real lock, with a thousand jars.
- A record with a generated change, while any pair of a small judging waits, and a real one that's
  copied over with its size and time kept.
- The standings against a list of every ranking, at each point of every judging of up to 5 jars, and
  for generated verdicts on 7.
- Each kind of damage to a record, and records with a byte changed at random.
- Both bounds match the published tables, and `check` meets each ordering once (up to 6 jars).
- The simulated judge's memory of its pairs agrees with a plain set.
- Reading the entries, the invented jams, the prompts, the reports and the exit codes.

**Checked at run time:** `simulate` and `check` panic if a ranking is wrong, a pair is offered twice
or a table goes over the worst case. The standings start from one ranking that agrees with the
verdicts, and panic if it doesn't. Outside the ranker, indexes and arithmetic that aren't proved
safe are guarded.

The algorithm is in src/merge_insertion.stet and src/search.stet, and the bounds are in
src/bounds.stet. The rules are the claims on `Ranker.rank` and in src/scorecard.stet, and the lemmas
behind them are in src/proofs/. A record's text is in src/record.stet, its file is in
src/record_file.stet, and the standings are in src/standings.stet. Answers are read in
src/answers.stet. `stet prove --list-claims` lists every claim.
