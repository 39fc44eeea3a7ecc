# Reviews

## 2027-01-09, at 41440cc
I typed about 100 small charts and 270 labels by hand: remarriages, marks and captions, crossings,
titles, and dates and ages that are wrapped, spaced out or in capitals. Those found the bugs below.

These found nothing: 450,000 random jumbles (no panic or hang); 1,500 random families with ages and
rough dates (every true year was in its range); 3,000 more with mistyped years or tight limits (no
panic or hang); 30,000 people with 2% of their dates wrong (2 s); very long rows; a byte-order mark
and CRLF; a folder, empty input and a full disk; one sheet given twice; the history fed back in.

### Bugs, worst first
Each exits with 0, with no contradiction, unclear place or note.

**1. A mark's caption becomes a person, and takes the couple's children.**

    John = Ann
         |
        (A) see sheet 2

        (A) from sheet one
         |
        Tom

Tom is John and Ann's child, as he is with `from sheet 1`: their line reaches him (SPEC.md, and rule
1 in NOTES.md), and a caption is part of its line. At the least it should be reported. The history
has a person called "from sheet one", who is their child and Tom's only parent. The extra generation
skews the years too: with births of 1800, 1802 and 1825, it lists two false contradictions. The same
happens with `from sheet B`, `from p. 1`, `from page 1 of 3`, `continued from first sheet` and
`Children of John and Ann`, and with `cont. overleaf` at both marks.

**2. One more spouse in a numbered row marries the two wives to each other.**

    John = (1) Mary = (2) Ann = Bob
         |          |         |
        Al         Bo        Cy

Bo is John and Ann's child. NOTES.md says that in `John = (1) Mary = (2) Ann`, Ann married John, and
that's how it's read without `= Bob`. If Bob makes it doubtful, rule 1 asks for a report. The
history has Mary "Married Ann", and Bo as "Child of Mary [1] and Ann [3]". John has one wife, and
his `(2)` goes to Ann's marriage to Bob. So too with `= (1) Bob`, and in the mirrored row.

**3. A death that's parted from its `?-` is printed as a birth.**

    John Webb = Ann
    ?-
    1870

He died in 1870, as he does with `?-1870`, and with `1802-` over `1870`. The history says "Born
1870" and "Died between 1870 and 1980", against rule 4, and the `?-` is printed nowhere. `?-  1870`
in one row under the name, with two spaces, does the same. So does `-  1870`, with a remark of `-`.

**4. Two years that are parted from their `b.`, `d.` or `m.` are read as a whole life.**

    John Webb = Ann
    d.
    1850-51

He died in 1850 or 1851. It should be reported and not used, as `d. 1850-51` is, and `bur.` over
`1850-51`. The history says "Born 1850" and "Died 1850-51 (that is, 1851)". Two spaces under a name
do the same: `d.  1850-51`. `b.  1802-03` invents a death in 1803. `m.` over `1815-16` gives a birth
and a death, against rule 13.

**5. In capitals, words that qualify a date are taken for a place, and the year is used as exact.**

    John Webb Ashby Hale Roe = Ann
    D. 1870 OR LATER

It should be reported, as `d. 1870 or later` is, or read as "after". The history says "Died 1870",
"Remark: OR LATER" and "Born between 1760 and 1870", so a true year can be outside its range (rule
4). So too with `B. 1802 OR EARLIER`, `B. 1802 APPROX` and `b. 1802 Approx.`. `M. 1825 OR LATER`
under a sign narrows as 1825, though NOTES.md says that `m. 1815 or later at Ely` is reported.

**6. An infant's age in months or weeks is read as years.**

    John Webb Ashby Hale Roe = Ann
    d. 1870 aged 6
    months of fever

He was born in 1869 or 1870. NOTES.md says that with `months` in the next row it isn't an age in
years, and is reported. The history says "Born between 1863 and 1864". So too over `months and 2
days`, `months (twin)` and `weeks, of croup`. In one row, `D. 1870 AGED 3 MONS` and `D. 1870 AGED 18
MTS` are read as 3 and 18 years.

### For the owner to decide
These may be deliberate, but can mislead. They exit with 0 unless it says otherwise.

Gaps that README.md or NOTES.md names, each of which I saw:
- A right age at a January burial can give a false contradiction (exit 1): `b. 31 Dec 1801`,
  `d. Dec 1870` and `bur. Jan 1871 aged 68`. He was 68 when he died. With no birth written, the
  range would miss his year.
- All six rows of "What isn't reported" are as described. The worst are the married child under a
  corner with no `+`, who loses their parents with no note, and the name under a `:`, who is left out
  of the history if undated. `Emigrated` over `1850` has kin in a name's row: `TOM WEBB KILLED 1916`,
  `Tom Webb (Ob. 1870)` and `Tom Webb, Mayor 1880-82` all give a birth.
- If a couple's upright is missing, their children go to a couple whose line crosses their bar.
- A name under the middle of a bar, with no `|`, gets only a note, and is left out if undated.
- Days and months aren't compared, so `b. 3 Dec 1800` over `d. 1 Jan 1800` is no contradiction.
- Adding an age can change a name that was reported, against rule 16: `John -1850 in Leeds` is all
  name, and with `aged 68` after the year he's "John".

Others:
- Under `m. Mary Hale` in Tom's label, `b. 1835` and `d. 1860` are Tom's, though they may be hers.
  Likewise `soldier` or `fl.` over `1914-1918` is a birth and a death.
- `mar. 1825` and `dec. 1870` are births in March and December. They may mean married and deceased.
- `no issue` or `see sheet B` at the end of a line is a child with that name, and so is `(a)`.
- Numbers other than `(1)` or `1` stay in the name, so in `John = 1. Mary = 2. Ann` the wives marry
  each other. So too with `1st`, `[1]` and `(i)`.
- A title directly over one spouse joins that name. Under `Compiled 1974`, he's called "Compiled"
  and was born in 1974.
- Someone whose death is reported as unreadable (exit 1) still "may be living": `b. 1950` over
  `d. 1950 aged 3 months`. With `d. ?` they wouldn't be.

I didn't try the gap among three crowded lines, or the 16,000 impossible ages that the last session
timed at 2.6 minutes.
