# Reviews

## 2027-01-09, at 41440cc
I typed about 100 small charts and 270 labels by hand: remarriages, marks and captions, crossings,
titles, and dates and ages that are wrapped, spaced out or in capitals. Those found the bugs below.

These found nothing: 450,000 random jumbles (no panic or hang); 1,500 random families with ages and
rough dates (every true year was in its range); 3,000 more with mistyped years or tight limits (no
panic or hang); 30,000 people with 2% of their dates wrong (2 s); very long rows; a byte-order mark
and CRLF; a folder, empty input and a full disk; one sheet given twice; the history fed back in.

### Bugs, worst first
Each exits with 0, with no contradiction, unclear place or note.

**1. A mark's caption becomes a person, and takes the couple's children.**

    John = Ann
         |
        (A) see sheet 2

        (A) from sheet one
         |
        Tom

Tom is John and Ann's child, as he is with `from sheet 1`: their line reaches him (SPEC.md, and rule
1 in NOTES.md), and a caption is part of its line. At the least it should be reported. The history
has a person called "from sheet one", who is their child and Tom's only parent. The extra generation
skews the years too: with births of 1800, 1802 and 1825, it lists two false contradictions. The same
happens with `from sheet B`, `from p. 1`, `from page 1 of 3`, `continued from first sheet` and
`Children of John and Ann`, and with `cont. overleaf` at both marks.

**2. One more spouse in a numbered row marries the two wives to each other.**

    John = (1) Mary = (2) Ann = Bob
         |          |         |
        Al         Bo        Cy

Bo is John and Ann's child. NOTES.md says that in `John = (1) Mary = (2) Ann`, Ann married John, and
that's how it's read without `= Bob`. If Bob makes it doubtful, rule 1 asks for a report. The
history has Mary "Married Ann", and Bo as "Child of Mary [1] and Ann [3]". John has one wife, and
his `(2)` goes to Ann's marriage to Bob. So too with `= (1) Bob`, and in the mirrored row.

**3. A death that's parted from its `?-` is printed as a birth.**

    John Webb = Ann
    ?-
    1870

He died in 1870, as he does with `?-1870`, and with `1802-` over `1870`. The history says "Born
1870" and "Died between 1870 and 1980", against rule 4, and the `?-` is printed nowhere. `?-  1870`
in one row under the name, with two spaces, does the same. So does `-  1870`, with a remark of `-`.

**4. Two years that are parted from their `b.`, `d.` or `m.` are read as a whole life.**

    John Webb = Ann
    d.
    1850-51

He died in 1850 or 1851. It should be reported and not used, as `d. 1850-51` is, and `bur.` over
`1850-51`. The history says "Born 1850" and "Died 1850-51 (that is, 1851)". Two spaces under a name
do the same: `d.  1850-51`. `b.  1802-03` invents a death in 1803. `m.` over `1815-16` gives a birth
and a death, against rule 13.

**5. In capitals, words that qualify a date are taken for a place, and the year is used as exact.**

    John Webb Ashby Hale Roe = Ann
    D. 1870 OR LATER

It should be reported, as `d. 1870 or later` is, or read as "after". The history says "Died 1870",
"Remark: OR LATER" and "Born between 1760 and 1870", so a true year can be outside its range (rule
4). So too with `B. 1802 OR EARLIER`, `B. 1802 APPROX` and `b. 1802 Approx.`. `M. 1825 OR LATER`
under a sign narrows as 1825, though NOTES.md says that `m. 1815 or later at Ely` is reported.

**6. An infant's age in months or weeks is read as years.**

    John Webb Ashby Hale Roe = Ann
    d. 1870 aged 6
    months of fever

He was born in 1869 or 1870. NOTES.md says that with `months` in the next row it isn't an age in
years, and is reported. The history says "Born between 1863 and 1864". So too over `months and 2
days`, `months (twin)` and `weeks, of croup`. In one row, `D. 1870 AGED 3 MONS` and `D. 1870 AGED 18
MTS` are read as 3 and 18 years.

### For the owner to decide
These may be deliberate, but can mislead. They exit with 0 unless it says otherwise.

Gaps that README.md or NOTES.md names, each of which I saw:
- A right age at a January burial can give a false contradiction (exit 1): `b. 31 Dec 1801`,
  `d. Dec 1870` and `bur. Jan 1871 aged 68`. He was 68 when he died. With no birth written, the
  range would miss his year.
- All six rows of "What isn't reported" are as described. The worst are the married child under a
  corner with no `+`, who loses their parents with no note, and the name under a `:`, who is left out
  of the history if undated. `Emigrated` over `1850` has kin in a name's row: `TOM WEBB KILLED 1916`,
  `Tom Webb (Ob. 1870)` and `Tom Webb, Mayor 1880-82` all give a birth.
- If a couple's upright is missing, their children go to a couple whose line crosses their bar.
- A name under the middle of a bar, with no `|`, gets only a note, and is left out if undated.
- Days and months aren't compared, so `b. 3 Dec 1800` over `d. 1 Jan 1800` is no contradiction.
- Adding an age can change a name that was reported, against rule 16: `John -1850 in Leeds` is all
  name, and with `aged 68` after the year he's "John".

Others:
- Under `m. Mary Hale` in Tom's label, `b. 1835` and `d. 1860` are Tom's, though they may be hers.
  Likewise `soldier` or `fl.` over `1914-1918` is a birth and a death.
- `mar. 1825` and `dec. 1870` are births in March and December. They may mean married and deceased.
- `no issue` or `see sheet B` at the end of a line is a child with that name, and so is `(a)`.
- Numbers other than `(1)` or `1` stay in the name, so in `John = 1. Mary = 2. Ann` the wives marry
  each other. So too with `1st`, `[1]` and `(i)`.
- A title directly over one spouse joins that name. Under `Compiled 1974`, he's called "Compiled"
  and was born in 1974.
- Someone whose death is reported as unreadable (exit 1) still "may be living": `b. 1950` over
  `d. 1950 aged 3 months`. With `d. ?` they wouldn't be.

I didn't try the gap among three crowded lines, or the 16,000 impossible ages that the last session
timed at 2.6 minutes.

## 2027-01-09, second review, at b497815
The code is the same as in the review above, so its bugs still stand. I looked elsewhere, with about
80 charts and 85 labels typed by hand: where marriage numbers go, signs with a spouse missing from
their row, marks under names, other characters for lines, and words after a date. I also drew 10,000
random charts of two to four couples whose lines cross, in four styles of stroke, and rubbed one
stroke out of half of them. Those found bug 3. Every whole chart with a row between its bars was
read rightly.

### Bugs, worst first
Each exits with 0, with no contradiction or unclear place. There's no note unless it says so.

**1. An `=` with no name on one side marries whoever is next in its row, however far away.**

       John = Ann
            |
       +----+-------+
       |            |
      Sue          Tom
      b. 1820      = Mary
                   |
                  Bob

Mary is Tom's wife. The sign should be reported as having a name on only one side (NOTES.md), as it
is without `b. 1820`. The history has Sue "Married Mary", Bob as "Child of Sue [3] and Mary [4]" and
Tom unmarried, against rule 1. Likewise, in a row of children `Tom =           Bob = Sue`, where
Tom's wife was left blank, Tom marries his sister's husband, and his child is "Child of Tom and Bob".

**2. When both spouses of a remarriage are numbered, the two wives marry each other.**

    Mary = (1) John (2) = (2) Ann
         |              |
        Al             Bo

John married Mary and then Ann, who had been married before. Bo is John and Ann's child, as he is
with `= Ann` or `= (1) Ann`. NOTES.md says that numbers on both sides of one sign aren't used. The
history has Mary "Married (2) Ann" and Bo as "Child of Mary [1] and Ann [3]", with a note that the
numbered spouses married the unnumbered person. `Bob (2) = (1) Ann (2) = John` marries Bob to John.

**3. A bar with a gap beside a box junction goes to another couple.**

    John = Ann   Bob = Sue
         │           │
         └───────────│────┐
                     │    │
                ┌────┴ ───│────┐
                │         │    │
               Cy        Al    Di

Di is Bob and Sue's child, and one `─` is missing. It should be reported and Di given to nobody, as
it is when typed `+ ---`. README.md says that one stroke rubbed out gives nobody the wrong parents
unless it leaves a faultless chart, and NOTES.md that a bar with a visible break isn't joined to the
line that it crosses. The history has Di as "Child of John [1] and Ann [2]". So too beside `┬`, and
in plain characters with a gap of two after the `+`, as in `+----+  --|----+`.

**4. A mark under a lone parent's name merges him with a son of the same name.** Two sheets:

    John = Ann            Tom
         |                (A)
         Tom               |
         (A)              Tom
                          b. 1850

A mark directly under a name says that the two names are one person (README.md), so the Tom of 1850
is John's grandson, as he is with `Tom (A)` atop the second sheet. The history has one Tom, "Child of
John [1] and Ann [2]", "Born 1850", against rules 2 and 7. A note says that the upper Tom "isn't
joined to anything". If John and Ann's line ends at a bare `(A)`, and Tom's child on the second sheet
is Sue, she becomes their child, and Tom is left out.

**5. Marriage numbers over or under a row, or before a mark, are dropped without a word.**

         (1)     (2)
    John  =  Mary =  Ann
          |       |
         Al      Bo

Bo is John and Ann's child, as with `John = (1) Mary = (2) Ann`. At the least, the numbers should be
in the notes, as other text that's joined to nothing is. They're printed nowhere, and Bo is "Child of
Mary [1] and Ann [3]". So too with the numbers under the signs or the names. In one row,
`John = Mary (1) = Ann (2)` is read rightly, but `John = Mary (1) (B) = Ann (2)`, where `(B)` marks
Mary on another sheet, and `John = Mary  (1) = Ann  (2)` both marry Mary to Ann. With `(2)` and `(1)`
over the wives in `Ann = John = Mary`, his marriages are listed in the wrong order.

**6. A date with its word after it is printed as a birth.**

    John Webb = Ann
    1871 (bur.)

He was buried in 1871. It should be read so, or reported as `1825 (m.)` is (rule 13). The history says
"Born 1871", "Died between 1871 and 1981" and "Remark: (bur.)". So too with `1870 (died)`, `1870 d.`,
`3 May 1871 (buried)`, `1802 (bapt.)` and `3 May 1825 Married`. `1802-1871 (bur.)` gives "Died 1871".

**7. A name in two rows is two people if its first row runs on over the `=`.**

    John = Ann
         |
      Thomas Henry
      Webb = Mary

A capitalized line under a name continues it (NOTES.md), as it does here with `Thom` for
`Thomas Henry`. A line comes down on it, so it's no heading. The history has "Thomas Henry", who is
John and Ann's unmarried child, and "Webb", who has no parents and married Mary, against rule 7.

### For the owner to decide
These exit with 0 unless it says otherwise.

The two gaps that the last review left:
- A gap among crowded lines does give wrong parents, with a report (exit 1). It takes only two
  couples, and not the three that README.md speaks of, if their bars are in neighboring rows.
- With `--max-lifespan 80` and every age 90, 2,000 impossible ages take 1 s, 4,000 take 6 s and
  16,000 take 85 s. No typed chart is that large.

Others:
- Lines in heavy box characters, `┃ ┏━┻━┓`, aren't followed, and get only notes, where `║` is an
  unclear place. The children have no parents, and are left out if undated. So too with `I` typed
  for the `|` under a sign. Between a bar and a child, `I` or `▼` joins the name: "I Tom".
- A relative's dates in a name's row are the person's own. `Ann, widow of John Roe (d. 1820)` died in
  1820, and `Mary dau. of Wm Hale (1770-1840)` gets those years.
- `JOHN C. 1802-1870` is an exact birth, though `JOHN C. 1802` is reported since it may be rough.
- `Tom - 1820` is a death. `Tom Webb [1234]` and `Tom Webb OBE (1919)` are births.
- `born between` over `1800-1805`, or `died between` over `1850-1860`, is a birth and a death. And
  `d. 1870` over `or later` is exact.
- `3 May 1802 - 12 June` over `1870` is a death in 1812 and a second birth (exit 1).
- A typewriter's `l802-l870`, and `unknown-1870` or `____-1870`, are remarks with no report.
- With `b. 1950`, someone who's `deceased`, `stillborn`, `killed 1970` or `†` "may be living".
- A key such as `* = emigrated`, or a title such as `=== Webb Family === Sheet 1 ===`, is a married
  couple.
- A number for birth order is taken for a marriage's: in `2 Sue = Bob`, Bob "Married (2) Sue".
- In `Tom  (A) = Mary`, with two spaces, the child Tom and Mary's husband are two people.
