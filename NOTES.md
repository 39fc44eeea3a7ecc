# Notes

## Rules that must always hold
1. A child belongs to the couple whose line actually reaches it, however close another name is. If
   the lines don't settle it, the user is told, and the child isn't given to anyone.
2. Everyone on the charts is in the history once, under one number, and two people are never made
   one just because they share a name.
3. Written dates and ages come out as they were typed, even the wrong ones.
4. If the written dates, the ages and the limits are right, the true year is inside every inferred
   range. A right age at a burial never causes a contradiction.
5. Each end of an inferred range names the written date that it came from, of whatever kind.
6. If the dates can't all be right, the user is told which ones clash, and where they are on the
   charts.
7. A marriage date is never given to another couple. Typing it in any of its places adds no person,
   changes nobody's parents, and loses nobody's dates.
8. A bare date that's read as a marriage date gives the same people, parents and years as it would
   with `m.` before it.
9. A baptism, burial or marriage date is never printed or cited as a birth or a death, and a date
   that's typed with `b.`, `d.`, `bap.` or `bur.` is never taken for a marriage date.
10. Adding a baptism, burial or marriage date never widens a range, unless a contradiction is listed
    or its row is then reported.
11. Dates two spaces after a name give the same people, parents and years as with one space, unless
    they're under another name, a line comes down on them, or they're a marriage date.
12. Adding an age to the date of a death or a burial changes nobody's name or parents, so long as the
    text stays clear of other names and lines. It may change a name whose date was reported as
    unreadable.
13. A spouse typed under one child never marries another whose text is two spaces clear of the sign.
14. Rewording a mark's caption, within the forms that README.md gives, changes nobody's name or
    parents, so long as the text stays clear of other names, dates, signs and lines.

## Other rules
These are the rules that neither SPEC.md nor README.md gives.

### Names and remarks
- A capitalized row under a name, before any dates, continues the name. Other text is a remark.
- Text that's joined to nothing is listed in the notes, and is only a person if it has dates under it.
- Text in lower case under two names, or directly under a sign and no name, is listed in the notes,
  and the couple's line goes on through it. A person directly under a sign is reported.
- A child whose name begins with a small letter is reported even in brackets, as `(twins)` is, but
  not if the first word has a capital, as `d'Arcy` has.
- `May 1802-1870` in a name's place is someone called May. `May 1802` there is a date, with a note.
- `Jean Bapt. Roux` is a name. `M. May 1816` is a name and a birth, like `M. Webb 1816`, except
  directly under a sign. `m. May 1816` and `M. 1816` are marriage dates.

### A person's dates
- `1802-70` ends in the next year that ends in 70, and is printed whole.
- A `+` before a date, with a space or without, marks a death unless a line or a sign meets it.
- A place belongs to the last date in its row. After a birth or a death, it's a remark.
- A baptism or a burial can follow a life, as in `1790-1850, bur. 1851`. One that's directly before a
  life, as in `bap.  1790-1850`, is reported.
- In a name's row, `Died`, `Born`, `Abt` and the like begin the dates, though some are surnames too.
  A date there is reported and not used if it follows `m.`, if other words part it from its `b.` or
  `bur.`, or if it's bare and follows words in lower case other than `of`, `van` and the like.
- Typing a name's row in capitals changes no year, unless it's then reported or has `bp.` or `chr.`.
- `JOHN D. MAY 1870` is reported like `JOHN D. 1870`, since May could be a month. `JOHN D.` with
  `1870` in the row under it is a birth.
- Dates two spaces after any row of a name are cited at the name's place. A heading isn't another
  name for them to be under. `bur. 1870` counts as dates, but `June (1802-70)` and `? 1802` don't.
- A dated remark, such as `div. 1820` or `m. 1815` under a name, is printed but narrows nothing. A
  birth, baptism, death or burial in a remark, as in `farmer, d. 1870`, is reported too. So are dates
  one or two spaces after a later row of a name, since `Ashby 1798` looks just like `Emigrated 1850`.
- A bare date goes on from a word such as `d.`, `c.`, `m.` or `bur.` that's earlier in the same
  person's row, or in their row above. Under `1802-` it's the death. It's reported and not used after
  a row that ends in an unfinished date, as `b. 1790, m.` does, or if its word is just before it but
  under another name.
- A bare date is under a remark even with a couple's marriage date in the row between. A name, a
  baptism, a burial or other dates with a place aren't a remark, and under `born at Ely` a year is
  still the birth.
- Dates that run together under two names are shared out, unless that would part two that could be
  one life in order, such as a baptism and the burial after it. Then they're reported and not used.
- An age can follow its date's closing bracket, or be two spaces from its date unless it's then under
  another name or a line comes down on it. One whose date is left unread in a name is left there too.
- `aged 3` with `months`, `weeks` or the like in the next row isn't an age in years, and its row is
  reported. After an age, such a word never begins a place.
- A baptism, a death or a burial with no year is a remark, even after a name or among dates. Such a
  death counts anywhere in a remark, as in `wife died young` and `d. of John`. So does `† ?`, and
  `D. ?` unless it directly follows a name. `D. YOUNG` doesn't count.

### Signs and marriage numbers
- An equals sign with a name on one side only is a marriage to someone unknown, and is reported. A
  sign with no name, or one person on both sides, is reported too. Three or more in a row may
  decorate a title, and need no names, unless they're under a person and would join someone. `╤` and
  `╦` are equals signs.
- For how far a sign reaches, the text over it is a person if it's a spouse, a line meets it, or it's
  a name with a mark, or with dates under it. Otherwise it's a title. A sign is still under a person
  past words that are nobody's, a marriage date, and an earlier spouse's sign and dates.
- The history has a note where numbered spouses are read as marrying one person. Without the numbers,
  each spouse married their neighbor. Numbers that count up may skip one, and those that end a row
  may be in any order if they're all different. The last of those spouses' numbers isn't used again
  for their next sign.
- A marriage number counts for the spouse across the sign, unless only the nearer one married more
  than once. Numbers on both sides of one sign aren't used.
- A number that's two spaces after a spouse is theirs, even if it's over or under another row. Any
  other bracketed number is reported if it's over or under any row of a spouse's label.
  `(B) (1) Mary` counts like `(1) Mary`.

### Marriage dates
- Directly under a sign, any text with a year that begins `m.`, `m ` or `married` is a marriage date.
  Elsewhere the date has to follow that word directly, and be the only one.
- A marriage date is printed as typed, on both spouses' "Married" lines. It only narrows years if any
  place begins with `in`, `at`, `near` or a capitalized word, so `m. 1815 or later at Ely` is
  reported. With one spouse missing, it's a marriage to "someone unknown".
- A marriage date isn't used if it covers two couples' signs, even directly under them, or if a birth
  or a death runs into it, as in `m. 1815 b. 1795` or `m. 1815 1795-1860`. Both are reported. Each
  couple's line still goes straight down through the first kind, and through the second if it's
  directly under the sign. No line runs through any other marriage date that's nobody's.
- A couple's line can go on under any column of their marriage date, or only under their sign if
  another line comes down on the date. A bar that's clear of the sign is theirs only if it could hang
  from nothing else. Another couple's line that passes under a bare date doesn't go on from it.
- Anyone's dates, and remarks in lower case, are read past a row that has a couple's marriage date.
  The rest of a name, or a person's mark, isn't.
- The place after a bare marriage date has `in`, `at` or a capitalized word in it, and no mark,
  second year or word such as `d.`, so `1816 Tom` is such a date. Its columns count as the date's,
  for covering a sign or a spouse's name, except that under an upright only the date's own columns
  can cover a name. A name's columns take in all its rows, and leave out its number, mark and dates.
- A bare date isn't a marriage date if it's a spouse at another sign, as in `1816 = Ann`, or if the
  text directly above it, or before it in its row however far away, ends in a word such as `b.`, with
  at most a day and a month after that.

### Lines
- A line from under one name gives the children that parent alone, even if the person is married.
- Lines that meet without a `+` are joined, unless another stroke stops just short of making it a
  crossing. That's reported, and what's cut off hangs from nobody.
- A bar that hangs from nothing belongs to the line that it crosses, if it crosses just one, has no
  visible break and has no unmatched stub at its top or side. A gap of one cell between it and a `+`,
  or the loose end of an upright, is a break.
- A `+` with nothing above or below it is reported, and so is a level line that ends within a space
  of the side of a name.
- A bar's end isn't loose if it turns up or down there. A name that the middle of a bar passes over
  isn't reported, and nor is one under a border that joins nobody.
- No line hangs from text that's typed across it: a later row of someone's label, or a name that
  begins in lower case or is only punctuation. What's below hangs from nobody, and is reported.
- A line meets an unknown stroke such as `:` if they touch, even at a corner, or if the couple's line
  could go on there under their dates or their marriage date. A `|` line below it is reported as
  hanging from nobody. An unknown stroke takes in any `+`, `-` or `_` that's read as punctuation
  beside it, as in `-:-`. One that nothing meets is only in the notes.

### Marks and captions
- A capital letter in brackets is always a mark, whatever the letter, so `(B)`, `(C)`, `(D)` and
  `(M)` never stand for `b.`, `c.`, `d.` or `m.`.
- Names that share a mark have to agree, ignoring case: one may be the other's first words, and the
  longer is printed.
- If a line runs from Tom to a stub, and on from its partner to another Tom, they're one man only if
  both have the same birth year written. Otherwise the second is his son, with a note if either year
  is missing. People with no name, or `?`, are never one in this way.
- A mark with a line under it can be a person's under their remarks too, and if its partner is typed
  in the same way. The mark's own columns have to be under the label, and not just its caption.
- In a caption, a year is four digits, so `from p. 123` has none. A caption may be in brackets. The
  words on each side of a mark are judged by themselves, so `from sheet one (A) Tom` is Tom. A
  caption that runs on under another couple's sign is reported as a shared line.

### Ranges of years
- One pair of age limits covers mothers and fathers, and either may die the year before a birth.
- Spouses were alive at the same time. No age is supposed at a marriage with no date that was read.
- "Before" and "after" include their own year. Days and months are printed, but not compared.
- A rough date such as `c. 1800` helps to narrow other years, but isn't narrowed itself.
- Where a birth or a death gives the same end of a range as another kind of date, it's the one cited.
- An age can carry another date's year from the birth to the death, or back. The range then adds
  "using the age at" and the aged date. So a range or a clash can name a death along with an aged
  burial.
- A birth that clashes still counts as written, so that no age is supposed at baptism. A reported
  year that may be something else doesn't count, as in `Emigrated 1850`, `1851 Census`,
  `JOHN D. 1870` and `wife b. 1701`.
- A latest year that isn't past yet isn't printed. With no latest death a person "may be living",
  unless a death with no year, or any burial of their own, was typed for them. With nothing to infer
  from, the history says "Year of death unknown".

### Contradictions
- Nothing is inferred from any date of a contradiction. Dates that are set aside can leave their
  neighbors clashing with each other, which is listed too.
- A contradiction that rests on a third date's age lists all its dates, under "These dates don't fit
  together". An age is worded "is said to have died aged", even at a burial.
- A person has one baptism, one burial and one age at death, and a couple has one marriage, so two
  dates or ages for one of these can clash.
- A mistyped baptism, burial or age can clash with relatives several generations away, if no births
  are written between them. A year that's still to come, as in `b. 2980`, is no contradiction by
  itself.
- Whatever no dates could satisfy is listed under "No dates could make all of these true". If it's a
  relationship, such as being one's own ancestor, it stays in the history, but nothing is inferred
  through it. If it's an age, which is past `--max-lifespan` or too young for the person's child or
  dated marriage, the age is set aside with its year, and the relationships are still used.

### Input and output
- Children are listed from left to right, a sheet at a time in the order that the sheets were given.
- A file that isn't UTF-8 stops the run, and control characters are printed as �.
- The default `--min-marriage-age` is refused too if it's above `--max-lifespan`.
