# Notes

## Open questions
- **Are Hebrew and Arabic like Hindi and Thai?** Here they aren't. Their vowel points, and Syriac's,
  are still accents, so an answer can't stop just before one. So are the marks of Latin, Greek,
  Cyrillic and Japanese. Any other script's own marks count as letters.
- **Is a Chinese character or a Korean syllable a single letter?** Here it is, as Unicode has it, so
  a jam called 梅 is picked by `a`, `b` or its number. It can be a whole word, but being asked again
  costs less than a wrong verdict.

## Rules that must always hold
1. If my answers are consistent, the ranking is the one that an ordinary sort would give.
2. Every jar is in the ranking exactly once, whatever I answer.
3. I'm never offered the same pair twice. A pair that I left unanswered is still the same tasting
   when I carry on, and counts once.
4. I never taste more pairs than Ford-Johnson's known worst case.
5. A mistyped answer never counts as a verdict, and never costs me a spoonful. It's mistyped if
   it isn't `a`, `b` or `quit`, and doesn't fit just one of the two jars on offer. No single letter
   but `a` or `b` ever counts, even if it's accented or is a jam's whole name.
6. The spoonfuls and the minimum that I'm shown are exact, and I'm called lucky just when I came in
   under the minimum.
7. With a record, however often I stop, even by a crash, no verdict is lost once the screen has
   moved on. I'm never asked an answered pair again, and I get the same questions and results as in
   one sitting.
8. The standings give each jar exactly the places that the verdicts leave possible, and a finished
   record's standings are its ranking.
9. A file that's refused as a record is left exactly as it was.
10. An answer by name or number has just the same effect as that jar's letter: the same next
    question, the same line in the record and the same results.
11. An answer that fits both jars never picks one of them.
12. If the record's text changes while a pair waits, the judging stops at that verdict and leaves the
    record as it found it.

## Other rules
- A tasting is two spoonfuls, one from each jar.
- There's no largest table, though `--jars` stops at 4,294,967,295, which is the last jar number.
- Jars are numbered from 1 in the file's order, not counting blank lines. A line is blank if it has
  only spaces and invisible characters. Two jars may share a name.
- A file of entries has to be UTF-8 and list at least one jam. Space around a name is dropped, a tab
  shows as a space, and any other control character or direction mark as U+FFFD.
- Answers and names are compared as they look. Invisible characters don't count, a no-break space is
  a space, and an accented letter is the same whether it's one character or two.
- A U+FFFD is only left out when an answer is compared with a name. With one in it, an answer isn't
  `a`, `b`, `quit` or a jar's number.
- Capitals follow Unicode's default rules, so `STRASSE` fits Straße, but `incir` doesn't fit İncir.
- A line of over 1,024 bytes, counting its ending, is mistyped. If a name on offer has over 256
  bytes, the limit is four times its size, so that it can be typed whole.
- There are no ties, and an answer can't be taken back, since that would offer its pair again.
- `ß` is a single letter, though `ss` fits it. A lone digit, symbol or punctuation mark isn't a
  letter, and can start a name.
- The end of the input is the same as `quit`. There's no ranking, and without a record nothing is
  saved.
- An inconsistent judge is never caught out, because no question's answer follows from earlier ones.
- Invented names start to repeat after 4,199 jars.
- A record's form is exact. It's refused for a carriage return, a byte-order mark, a blank line, a
  leading zero, a count of no jars, or a name that the screen would have shown differently.
- A record that's cut off in its list of jars is refused. A crash never leaves one like that, since
  the whole list is saved at once. So starting a record needs a folder that can be written.
- A cut-off last line stays in the record until the next verdict, and so for good in a finished one.
- `standings` refuses an empty record, as missing its line 1.
- A record that's moved or replaced while `taste` is using it stops the judging like one that's
  changed, even if its text is the same. So does saving it unchanged before a sitting's first verdict.
- `taste` needs a record that it can write, even a finished one. `standings` serves for one that's
  read-only.
