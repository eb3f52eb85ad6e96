# Notes

## Rules that must always hold
1. If my answers are consistent, the ranking is the one that an ordinary sort would give.
2. Every jar is in the ranking exactly once, whatever I answer.
3. I'm never offered the same pair twice. A pair that I left unanswered is still the same tasting
   when I carry on, and counts once.
4. I never taste more pairs than Ford-Johnson's known worst case.
5. A mistyped answer never counts as a verdict, and never costs me a spoonful. Any answer but `a`,
   `b` or `quit` is mistyped if it fits both of the jars on offer, or neither. So is any other single
   letter, even if it's accented or is a jam's whole name.
6. An answer by name or number has just the same effect as that jar's letter: the same next
   question, the same line in the record and the same results.
7. The spoonfuls and the minimum that I'm shown are exact, and I'm called lucky just when I came in
   under the minimum.
8. With a record, however often I stop, even by a crash, no verdict is lost once the screen has
   moved on. I'm never asked an answered pair again, and I get the same questions and results as in
   one sitting.
9. The standings give each jar exactly the places that the verdicts leave possible, and a finished
   record's standings are its ranking.
10. A file that's refused as a record is left exactly as it was.
11. If the record's text changes while a pair waits, the judging stops at that verdict and leaves the
    record as it found it. So it does if the record is moved or replaced, even by the same text, or
    is saved unchanged before a sitting's first verdict.

## Other rules

### Entries
- A file of entries has to be UTF-8 and list at least one jam. Space around a name is dropped, a tab
  shows as a space, and any other control character or direction mark as U+FFFD.
- Only a line feed ends a line of entries. Windows line endings work, but a file with carriage returns
  alone is read as one jam.
- Jars are numbered from 1 in the file's order, not counting blank lines. Two jars may share a name.
- A line is blank if it has only spaces and invisible characters. A line with only a control
  character that isn't a kind of space, such as Ctrl-Z, is a jar.
- There's no largest table, though `--jars` stops at 4,294,967,295, which is the last jar number.
- Invented names start to repeat after 4,199 jars.

### Answers
- A tasting is two spoonfuls, one from each jar, and there are no ties.
- Answers and names are compared as they look. Invisible characters don't count, a no-break space is
  a space, and an accented letter is the same whether it's one character or two. Names on the
  screen and in the record stay as they are.
- In answers and names, ‘ and ’ count as ', “ and ” count as ", and the dashes – and — count as -.
- A U+FFFD (�) is left out of both when an answer is compared with a name, so `plum` fits �Plum. But
  with one in it, an answer isn't `a`, `b`, `quit` or a jar's number.
- Capitals follow Unicode's default rules, so `STRASSE` fits Straße, but `incir` doesn't fit İncir.
- An accent is part of its letter, so `mu` doesn't fit Mûre. The marks of Latin, Greek, Cyrillic and
  Japanese are accents, and so are the vowel points of Hebrew, Arabic and Syriac.
- Any other script's own marks, such as Hindi's and Thai's, are letters of their own, so an answer may
  stop just before one. `जाम` fits both जामुन and जामफल.
- One Chinese character or Korean syllable is a single letter, so a jam called 梅 is picked by `a`, `b`
  or its number. `ß` is a single letter too, though `ss` fits it.
- A lone digit, symbol or punctuation mark isn't a letter, and can start a name.
- A line of over 1,024 bytes, counting its ending, is mistyped. If a name on offer has over 256
  bytes, the limit is four times its size, so that it can be typed whole.
- A last answer with no line ending counts, so `qui` and then the end of the input picks Quince.
- The end of the input is the same as `quit`. There's no ranking, and without a record nothing is
  saved.
- An inconsistent judge is never caught out, because no question's answer follows from earlier ones.

### Records
- A record's form is exact. It's refused for a carriage return, a byte-order mark, a blank line, a
  leading zero, a count of no jars, or a name that the screen would have shown differently.
- A record's names have to be exactly those of the entries. Removing an invisible character from a
  name between sittings gets the record refused, though the two names look the same.
- A record that's cut off in its list of jars is refused. A crash never leaves one like that, since
  the whole list is saved at once. So starting a record needs a folder that can be written.
- A cut-off last line stays in the record until the next verdict, and so for good in a finished one.
- `standings` refuses an empty record, as missing its line 1.
- `taste` needs a record that it can write, even a finished one. `standings` serves for one that's
  read-only.
