# Reviews

## 2027-01-06, of 50f9995

Two bugs, both seen in the built program.

### 1. A record that's replaced during a judging can go unnoticed, and is then left unusable

The steward corrects a verdict in the record while `taste` waits at the next pair:

    printf 'Damson\nQuince\nMarrow\nGooseberry\n' > entries
    (echo a; sleep 1
     sed 's/jar 1 beat jar 2/jar 2 beat jar 1/' log > fixed; cp fixed log
     yes a | head) | jam-judge taste entries --record log

**Right answer.** It stops at the next verdict with exit 2. NOTES.md says so of a record that's
"moved, replaced or added to", and it does stop after `mv`. The corrected record was a good one to
carry on from.

**What it did.** It gave no warning, added four more verdicts and exited with 0. It ranked Damson
first, though the record says that Quince beat it. Then `standings` and `taste` both refused the
record: "line 9 of the record has the wrong pair". On 36 jars the same correction left 141 verdicts in
a record that's refused from the 19th on. Copying another judge's record of the same length over it
does the same.

### 2. In Hindi, an answer that starts both names can pick one of them

    printf 'केला\nकिशमिश\n' > entries
    echo क | jam-judge taste entries

**Right answer.** I'm asked again (NOTES.md, rules 5 and 11). Both names begin with क and a vowel
sign. So it fits both if the sign is a letter, and neither if it's an accent.

**What it did.** It took किशमिश as the better jar. Likewise `क` picks काजू against आम, but `जाम` is
mistyped for जामुन against आम. This is minor at an English fete.

### For the owner to decide

These follow the rules as written, but could give a wrong verdict or ranking with no warning.
- **Apostrophes.** With "Mrs Pell’s Plum" (curly, as a word processor writes it) and "Mrs Pell's
  Fig" on offer, `mrs pell's` picks the fig. Against Damson, it doesn't fit the plum.
- **A lone `q`** picks Quince, and so does `qui`. NOTES.md already asks about this.
- **`a` and `b` as the start of a name.** With a) Bramble and b) Apricot, `a` picks Bramble, though
  `d` would pick Damson. The ticket asks for this.
- **Turkish capitals.** With "İncir" and "incir reçeli" on offer, `incir` picks the second.
- **A direction mark before a name,** as pasted text can have. U+200E and "Plum" shows as "�Plum",
  and against "Plum and Ginger", `plum` picks the latter.
- **Entries with carriage returns alone** are one jam, which wins untasted with exit 0. The owner has
  accepted this.

### Tried, with no fault found

- 400 live judgings of 1 to 60 jars against a separate model: 41,358 answers by letter, number, name
  and typo, with quits, kills and cut-off lines. Each record, standing, ranking and bound agreed.
- Names that look like answers or a record's lines, repeated names, and control and invisible
  characters through a record and back.
- Each cased or accented letter in a name. Only Turkish `ı` misses its capital, and only ancient
  Greek's iota subscript can be left off (`α` fits ᾳ).
- A record cut at every byte, 89 kills during one judging, and 200 races of four judges for one record.
- A record that's moved, emptied or added to while in use, reached by a link, or is the entries, a
  pipe or a folder. Closed and full streams, a real terminal, and the program piped into itself.
- `check` for 10 jars, `simulate` for 1, 48, 8,192 and 8,193, and the standings of a thousand.
