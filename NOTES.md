# Notes

## Open questions
- **How many spoonfuls is a tasting?** The spec doesn't say. Here it's two, one from each jar. The
  report gives both tastings and spoonfuls, so it reads correctly either way.
- **Should there be a largest table?** The spec gives none, so `--jars` takes up to 4,294,967,295.
  A demo needs about 100 bytes a jar, so the largest run out of memory, and `check` takes days from
  15 jars. A limit would refuse those at once.
- **Should a lone carriage return end a line of entries?** Here only a line feed does. So a file
  with old Mac line endings is read as one jam, which wins without a tasting.
- **Should a judging that's cut short be saved?** Here it isn't, so a stray Ctrl-C or Ctrl-D loses
  every tasting so far. The answers could be kept in a file, to carry on from.

## Rules that must always hold
1. If my answers are consistent, the ranking is the one that an ordinary sort would give.
2. Every jar is in the ranking exactly once, whatever I answer.
3. I'm never offered the same pair twice.
4. I never taste more pairs than Ford-Johnson's known worst case.
5. A mistyped answer never counts as a verdict, and never costs me a spoonful.
6. The spoonfuls and the minimum that I'm shown are exact, and I'm called lucky just when I came in
   under the minimum.

## Other rules
- Jars are numbered from 1 in the file's order, not counting blank lines. A line is blank if it has
  only spaces and invisible characters. Two jars may share a name.
- A file of entries has to be UTF-8 and list at least one jam. Space around a name is dropped, a tab
  shows as a space, and any other control character or direction mark as U+FFFD.
- An answer may be in either case, with spaces around it. A line of over 1,024 bytes, counting its
  ending, is mistyped.
- There are no ties, and an answer can't be taken back, since that would offer its pair again.
- A lone `q` is a mistyped answer and doesn't quit, because it's next to `a` on the keyboard.
- The end of the input is the same as `quit`. There's no ranking, and nothing is saved.
- An inconsistent judge is never caught out, because no question's answer follows from earlier ones.
- Invented names start to repeat after 4,199 jars.
