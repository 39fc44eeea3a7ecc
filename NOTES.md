# Notes

## Open questions
SPEC.md is a short brief, so these were decided here. The owner may want them otherwise.

- **Should mothers and fathers have different limits?** Charts don't say who is which, and a name or
  a side of the equals sign would be a guess. So one pair of limits covers both, and either parent
  may die the year before a birth.
- **Which of two contradictory dates is wrong?** The program can't know. It prints both as written,
  and infers nothing from either.
- **Whom did Ann marry in `John = (1) Mary = (2) Ann`?** John, as in printed pedigrees, and the
  history notes that reading. Without the numbers, she married Mary.

## Rules that must always hold
1. A child belongs to the couple whose line actually reaches it, however close another name is. If
   the lines don't settle it, I'm told, and the child isn't given to anyone.
2. Two people are never made one just because they share a name.
3. The dates that my relatives wrote come out as they wrote them, even the wrong ones.
4. If the written dates and the age limits are right, the true year is inside every inferred range.
5. Every inferred range names the written dates that it came from.
6. If the dates can't all be right, I'm told which ones clash, and where they are on the charts.
7. Everyone on the charts is in the history once, under one number.
