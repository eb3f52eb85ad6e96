# Reviews

## 2027-01-06, of 50f9995

Two bugs, both seen in the built program.

### 1. A record that's replaced during a judging can go unnoticed, and is then left unusable

The steward corrects a verdict in the record while `taste` waits at the next pair:

    printf 'Damson\nQuince\nMarrow\nGooseberry\n' > entries
    (echo a; sleep 1
     sed 's/jar 1 beat jar 2/jar 2 beat jar 1/' log > fixed; cp fixed log
     yes a | head) | jam-judge taste entries --record log

**Right answer.** It stops at the next verdict with exit 2. NOTES.md says so of a record that's
"moved, replaced or added to", and it does stop after `mv`. The corrected record was a good one to
carry on from.

**What it did.** It gave no warning, added four more verdicts and exited with 0. It ranked Damson
first, though the record says that Quince beat it. Then `standings` and `taste` both refused the
record: "line 9 of the record has the wrong pair". On 36 jars the same correction left 141 verdicts in
a record that's refused from the 19th on. Copying another judge's record of the same length over it
does the same.

### 2. In Hindi, an answer that starts both names can pick one of them

    printf 'केला\nकिशमिश\n' > entries
    echo क | jam-judge taste entries

**Right answer.** I'm asked again (NOTES.md, rules 5 and 11). Both names begin with क and a vowel
sign. So it fits both if the sign is a letter, and neither if it's an accent.

**What it did.** It took किशमिश as the better jar. Likewise `क` picks काजू against आम, but `जाम` is
mistyped for जामुन against आम. This is minor at an English fete.

### For the owner to decide

These follow the rules as written, but could give a wrong verdict or ranking with no warning.
- **Apostrophes.** With "Mrs Pell’s Plum" (curly, as a word processor writes it) and "Mrs Pell's
  Fig" on offer, `mrs pell's` picks the fig. Against Damson, it doesn't fit the plum.
- **A lone `q`** picks Quince, and so does `qui`. NOTES.md already asks about this.
- **`a` and `b` as the start of a name.** With a) Bramble and b) Apricot, `a` picks Bramble, though
  `d` would pick Damson. The ticket asks for this.
- **Turkish capitals.** With "İncir" and "incir reçeli" on offer, `incir` picks the second.
- **A direction mark before a name,** as pasted text can have. U+200E and "Plum" shows as "�Plum",
  and against "Plum and Ginger", `plum` picks the latter.
- **Entries with carriage returns alone** are one jam, which wins untasted with exit 0. The owner has
  accepted this.

### Tried, with no fault found

- 400 live judgings of 1 to 60 jars against a separate model: 41,358 answers by letter, number, name
  and typo, with quits, kills and cut-off lines. Each record, standing, ranking and bound agreed.
- Names that look like answers or a record's lines, repeated names, and control and invisible
  characters through a record and back.
- Each cased or accented letter in a name. Only Turkish `ı` misses its capital, and only ancient
  Greek's iota subscript can be left off (`α` fits ᾳ).
- A record cut at every byte, 89 kills during one judging, and 200 races of four judges for one record.
- A record that's moved, emptied or added to while in use, reached by a link, or is the entries, a
  pipe or a folder. Closed and full streams, a real terminal, and the program piped into itself.
- `check` for 10 jars, `simulate` for 1, 48, 8,192 and 8,193, and the standings of a thousand.

## 2027-01-06, second review, of 51b5bb8

No new bug. The code hasn't changed since the review above, and **both of its bugs are still there.**
The first also happens just before the last verdict. The second happens in Thai too, where `ม` picks
มะม่วง over มังคุด.

### For the owner to decide

The rules could fairly be read to allow each of these, but a steward could be caught out.
- **An answer typed twice.** A second `a` and Enter, typed or pasted before the next pair is shown,
  is that pair's verdict. It goes in the record untasted, and can't be taken back.
- **Half an answer, and then the end of the input.** At a terminal, `qui` and Ctrl-D twice gives
  Quince the verdict over Damson, and the judging goes on. `printf qui` gives the same verdict.
- **A doubled space in a name.** With `Plum  and Ginger` (two spaces) and `Plum and Apple` on offer,
  `plum and` picks the apple. The ticket says that spaces inside a name matter.
- **A line with only a control character is a jar.** Entries that end with an old DOS Ctrl-Z, as in
  `printf 'Damson\nQuince\n\032'`, get a third jar called "�", which is offered and ranked.
- **Tidying the entries between sittings.** Joining two files can leave a byte-order mark before
  "Quince". If that's later removed, `taste` refuses the record for "a different name", though both
  look the same. Nothing is lost, but the message doesn't show what to put back.

### Tried, with no fault found

- 3,000 records with lines dropped, repeated, swapped, reversed or added to, or one record after
  another, through both commands. Each refusal named the same line as a separate model, and no file
  was changed.
- A limit on the record's size at each of its 225 bytes, as for a full disk. Each run stopped with
  exit 2, and carried on afterwards to the same record.
- 5,789 `standings` during 843 sittings on 300 jars, with cut-off lines between them. None failed or
  went backwards.
- Fifteen changes during a judging, each before the first, second and last verdict: an editor's save,
  a renamed folder, a hard link, a removed verdict and so on. Only bug 1 above did harm. Touching the
  record before a sitting's first verdict also stops it with exit 2.
- Dangling and redirected links, a record's permissions, odd file names, the record as standard input
  or output, the two files swapped, and entries from a pipe or a terminal.
- About 150,000 characters, each in a name and alone, through a record to the standings. Answers in
  Korean, Japanese, Vietnamese, Hebrew, Arabic and emoji, and at both limits on a line's length.
- Ctrl-C, a hang-up, suspending and line editing at a terminal, and input that doesn't block.
- Each option's limits, `simulate`'s averages against `check`'s for 5 and 8 jars, `check` for 11,
  the 4,199 invented names, a demo of 30,000 jars, and the standings of 10,000.
