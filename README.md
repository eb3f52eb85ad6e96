# Village Fete Jam Judge

There is only so much jam one judge can eat. This command offers a fete's entries two at a time,
asks which is better, and ranks them by Ford-Johnson merge insertion, which needs very few tastings.
Then it sets your spoonfuls against the information-theoretic minimum for the worst case, and tells
you if luck brought you in under it.

## Running it

    stet build -o tmp/jam-judge

    tmp/jam-judge demo                                # judge six invented jams
    printf 'Damson\nQuince\nMarrow\n' > tmp/entries
    tmp/jam-judge taste tmp/entries                   # judge your own, one name on each line
    tmp/jam-judge simulate --jars 36 --tables 10000   # a simulated judge, on shuffled tables
    tmp/jam-judge check --jars 8                      # the same, on every ordering of a small table

`demo` takes `--jars` too, and `--seed N` makes it or `simulate` repeatable. Answer `a` or `b`, or
`quit` to give up. If you mistype, you're asked again, with no need for another taste.

    Tasting 2 of at most 3
      a) Marrow (jar 3)
      b) Damson (jar 1)
    Which is better? b

    The ranking
      1st  jar 2  Quince
      2nd  jar 1  Damson
      3rd  jar 3  Marrow

                                                tastings  spoonfuls
    You had                                            2          4
    Information-theoretic minimum (worst case)         3          6
    Ford-Johnson's worst case                          3          6

    Lucky you! That's 2 spoonfuls under the minimum.

The minimum is log2(n!) tastings, rounded up. No method can promise fewer for every ordering of n
jars, though a lucky ordering may take fewer.

It exits with 1 if the judge leaves early, and with 2 for a bad option, an unusable file, or input
or output that fails.

## Speed

On one core, the simulated judge ranks about 500,000 tables of 36 jars a second. `check` takes under
a second for 10 jars, and a minute and a half for 12. Placing a jar shifts those above it, so a huge
table takes quadratic time: 0.3 seconds for 100,000 jars, and 40 for a million. Memory grows with
the table, and a demo of a million jars takes 100 MB.

## What's proved, and what isn't

**Proved:** in the search that places a jar, the jar that's picked to taste against is one of those
still in question, and the candidates on either side of it need at least one tasting fewer at worst.
The place that's found is within the part of the ranking that was searched. Each step of `check`
only rearranges the table. That's all: the ranking as a whole isn't proved.

**Tested:**
- The ranking matches an ordinary sort and has every jar once, no pair is offered twice, and the
  tastings stay within the worst case. These are tried on every ordering of up to 8 jars, where the
  total tastings also equal Knuth's, and on shuffled tables of up to 1,368 jars, where each question
  is compared with a plain version's.
- A judge who answers by whim still gets a ranking that agrees with every answer.
- Both bounds match the published tables, and `check` meets each ordering once (up to 6 jars).
- The prompts, mistyped answers, the report and the exit codes.

**Checked at run time:** `simulate` and `check` panic if a ranking is wrong or a table goes over the
worst case. Indexes and arithmetic that aren't proved safe are guarded.

The algorithm is in src/merge_insertion.stet and src/search.stet, and the bounds are in
src/bounds.stet.
