# Notes

## Open questions
- **Is `3 May 1815 at Leeds` a bare date?** The ticket's definition has no place in it, so it isn't.
  Under a sign it's still read as a birth, and needs `m.` to be a marriage date.
- **Should a `+` in the middle of a bar, with nothing under it, be reported?** It isn't. If a child's
  only upright is missing there, the child gets no parents, and at most a note says so.

## Rules that must always hold
1. A child belongs to the couple whose line actually reaches it, however close another name is. If
   the lines don't settle it, I'm told, and the child isn't given to anyone.
2. Two people are never made one just because they share a name.
3. The dates that my relatives wrote come out as they wrote them, even the wrong ones.
4. If the written dates and the age limits are right, the true year is inside every inferred range.
5. Every inferred range names the written dates that it came from.
6. If the dates can't all be right, I'm told which ones clash, and where they are on the charts.
7. Everyone on the charts is in the history once, under one number.
8. Typing a couple's marriage date in any of its places adds no person, changes nobody's parents,
   and loses nobody's dates.
9. A marriage date is never given to another couple.
10. A bare date that's read as a marriage date gives the same people, parents and years as it would
    with `m.` before it.
11. A date typed with `b.` or `d.` is never taken for a marriage date.

## Other rules
- One pair of age limits covers mothers and fathers, and either may die the year before a birth.
- Both dates of a contradiction are printed as written, and nothing is inferred from either.
- In `John = (1) Mary = (2) Ann`, Ann married John, and the history notes that reading. Without the
  numbers, she married Mary.
- If a line runs from Tom to a stub, and on from its partner to another Tom, they're one man only if
  both have the same birth year written. Otherwise the second is his son, with a note if either year
  is missing. A mark typed beside both names settles it.
- A bare date that isn't a marriage date is a birth.
- A capital letter in brackets is always a mark, so `(B)`, `(C)`, `(D)` and `(M)` never stand for
  `b.`, `c.`, `d.` or `m.`.
- A `+` before a date, with a space or without, marks a death unless a line or a sign meets it.
- `1802-70` ends in the next year that ends in 70, and is printed whole.
- "Before" and "after" include their own year. Days and months are printed, but not compared.
- A marriage date, or any other dated remark, is printed but narrows nothing.
- A couple's marriage date is printed as typed, on both spouses' "Married" lines.
- Directly under a sign, any text with a year that begins `m.`, `m ` or `married` is a marriage date.
  Elsewhere the date has to follow that word directly, and be the only one.
- A marriage date with a birth or a death run into it, as in `m. 1815 b. 1795`, is reported and not
  used. Directly under the sign, the couple's line still goes on under it.
- The columns of a name, which a bare date may cover, take in all its rows, and leave out its number,
  mark and dates.
- A bare date isn't a marriage date if it's a spouse at another sign, as in `1816 = Ann`, or if the
  text before it in its row is just a word such as `b.`, however far away.
- Another couple's line that passes under a bare date doesn't count as going on from it.
- `M. May 1816` is a name and a birth, like `M. Webb 1816`, except directly under a sign.
  `m. May 1816` and `M. 1816` are marriage dates.
- A marriage date that covers two couples' signs is reported and given to neither, even directly
  under the signs. Each couple's line still goes straight down through it.
- No line runs through any other marriage date that's nobody's.
- Anyone's dates, and remarks in lower case, are read past a row that has a couple's marriage date.
  The rest of a name, or a person's mark, isn't.
- A couple's line can go on under any column of their marriage date, or only under their sign if
  another line comes down on the date. A bar that's clear of the sign is theirs only if it could hang
  from nothing else.
- A rough date such as `c. 1800` helps to narrow other years, but isn't narrowed itself.
- Spouses were alive at the same time. No age at marriage is supposed.
- A latest year that isn't past yet isn't printed, and with no latest death a person "may be living".
- Relationships that no dates could satisfy, such as being one's own ancestor, are a contradiction.
  They stay in the history, but nothing is inferred through them.
- Dates that are set aside can leave their neighbors clashing with each other, which is listed too.
- A line from under one name gives the children that parent alone, even if the person is married.
- A bar that hangs from nothing belongs to the line that it crosses, if it crosses just one, has no
  visible break and has no unmatched stub at its top or side. A gap of one cell between it and a `+`,
  or the loose end of an upright, is a break.
- A marriage number counts for the spouse across the sign, unless only the nearer one married more
  than once. Numbers on both sides of one sign aren't used.
- Names that share a mark have to agree, ignoring case: one may be the other's first words, and the
  longer is printed.
- A capitalized line under a name, before any dates, continues the name. Other text is a remark.
- Text that's joined to nothing is listed in the notes, and is only a person if it has dates under it.
- An equals sign with a name on one side only is a marriage to someone unknown, and is reported.
- Children are listed from left to right, a sheet at a time in the order that the sheets were given.
- A file that isn't UTF-8 stops the run, and control characters are printed as �.
