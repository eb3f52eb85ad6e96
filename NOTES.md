# Notes

## Open questions
- **How many spoonfuls is a tasting?** The spec doesn't say. Here it's two, one from each jar. The
  report gives both tastings and spoonfuls, so it reads correctly either way.

## Rules that must always hold
1. If my answers are consistent, the ranking is the one that an ordinary sort would give.
2. Every jar is in the ranking exactly once, whatever I answer.
3. I'm never offered the same pair twice.
4. I never taste more pairs than Ford-Johnson's known worst case.
5. A mistyped answer never counts as a verdict, and never costs me a spoonful.
6. The spoonfuls and the minimum that I'm shown are exact, and I'm called lucky just when I came in
   under the minimum.
