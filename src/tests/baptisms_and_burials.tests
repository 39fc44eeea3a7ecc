// Tests the dates from parish registers, and the limit on the age at baptism.
import server/scenarios { run_command }
import ../helpers { tree_of }
import ./command { expect_history, longer_opening, opening, with_tool }

// Each # is a date with its word.
const date_places: List<Text> = [
  "Jonathan Webb of Ely #",
  "Jonathan Webb of Ely b. 1790, #",
  "Jonathan Webb of Ely (#)",
  "Jonathan Webb of Ely and of Leeds\n#",
  "Jonathan Webb of Ely and of Leeds\nfarmer\n#",
  "Jonathan Webb of Ely and of Leeds\nfarmer, #",
  "Jonathan Webb of Ely and of Leeds\nb. 1790, #",
  "Jonathan Webb of Ely and of Leeds\n1790-1850 #",
  "Jonathan Webb of Ely and of Leeds\nbap. 1790 at Ely, #",
  "Jonathan Webb of Ely and of Leeds\n#, d. 1850",
]

test "a baptism, a burial or a marriage date is never read as a birth or a death" {
  word =
    each("bap.", "Bapt.", "chr.", "Christened", "bur.", "BURIED", "bur. at Ely", "m.", "Married")
  date = each("1820", "c. 1820", "3 May 1820 at Ely", "1820/1")
  for layout in date_places {
    for gap in [" ", "  ", "\n"] {
      text = layout.replace("#", word + gap + date)
      tree = tree_of("Al\n|\n" + text)
      for written in tree.people.flat_map(person => person.dates) {
        expect written.date.year != 1820 or not written.date.event.is_birth_or_death()
      }
    }
  }
}

test "baptisms and burials go wherever births and deaths can" with scenarios {
  chart = """
    Al Roe (bap. 1790, bur. 1850) = Eve
                                  | b. 1789 chr. 1820, d. 1860
                                  |
                                 Bo  BAPT. c. 1822
                                 Buried bef. 1880


    Zed Hall
    buried 1900
    """
  expected = """
    1. Al Roe  (a:1:1)
       Born between 1785 and 1790 (inferred)
         Not before 1785: 5 years before the baptism of Al Roe [1], written 1790 at a:1:1
         Not after 1790: the year of the baptism of Al Roe [1], written 1790 at a:1:1
       Baptized 1790
       Died between 1849 and 1850 (inferred)
         Not before 1849: 1 year before the burial of Al Roe [1], written 1850 at a:1:1
         Not after 1850: the year of the burial of Al Roe [1], written 1850 at a:1:1
       Buried 1850
       Married Eve [2]
         Child: Bo [3]

    2. Eve  (a:1:33)
       Born 1789
       Baptized 1820
       Died 1860
       Married Al Roe [1]
         Child: Bo [3]

    Family 1, generation 2

    3. Bo  (a:4:30)
       Child of Al Roe [1] and Eve [2]
       Born between 1812 and 1827 (inferred)
         Not before 1812: 5 years before the baptism of Bo [3], written c. 1822 at a:4:30 and taken as 1817
         Not after 1827: the year of the baptism of Bo [3], written c. 1822 at a:4:30 and taken as 1827
       Baptized c. 1822
       Died between 1817 and 1880 (inferred)
         Not before 1817: the year of the baptism of Bo [3], written c. 1822 at a:4:30 and taken as 1817
         Not after 1880: the year of the burial of Bo [3], written bef. 1880 at a:5:30
       Buried bef. 1880

    Family 2, generation 1

    4. Zed Hall  (a:8:1)
       Born between 1789 and 1900 (inferred)
         Not before 1789: 111 years before the burial of Zed Hall [4], written 1900 at a:9:1
         Not after 1900: the year of the burial of Zed Hall [4], written 1900 at a:9:1
       Died between 1899 and 1900 (inferred)
         Not before 1899: 1 year before the burial of Zed Hall [4], written 1900 at a:9:1
         Not after 1900: the year of the burial of Zed Hall [4], written 1900 at a:9:1
       Buried 1900

    CONTRADICTIONS

    None were found.

    NOTES

    a:8:1: No line or equals sign reaches Zed Hall.

    """
  expect_history([chart], longer_opening() + expected)
}

test "a chart from parish registers gets years of birth and death" with scenarios {
  chart = """
    William Webb             =     Sarah Pugh
    bap. 4 Jun 1788 at Ely   |     bap. 1792
    bur. 1860             m. 1812  bur. 1821
                             |
                       +-----+-----+
                       |           |
                     Henry        Mary
                     bap. 1813
    """
  expected = """
    1. William Webb  (a:1:1)
       Born between 1783 and 1788 (inferred)
         Not before 1783: 5 years before the baptism of William Webb [1], written 4 Jun 1788 at a:2:1
         Not after 1788: the year of the baptism of William Webb [1], written 4 Jun 1788 at a:2:1
       Baptized 4 Jun 1788 at Ely
       Died between 1859 and 1860 (inferred)
         Not before 1859: 1 year before the burial of William Webb [1], written 1860 at a:3:1
         Not after 1860: the year of the burial of William Webb [1], written 1860 at a:3:1
       Buried 1860
       Married Sarah Pugh [2], m. 1812
         Child: Henry [3]
         Child: Mary [4]

    2. Sarah Pugh  (a:1:32)
       Born between 1787 and 1792 (inferred)
         Not before 1787: 5 years before the baptism of Sarah Pugh [2], written 1792 at a:2:32
         Not after 1792: the year of the baptism of Sarah Pugh [2], written 1792 at a:2:32
       Baptized 1792
       Died between 1820 and 1821 (inferred)
         Not before 1820: 1 year before the burial of Sarah Pugh [2], written 1821 at a:3:32
         Not after 1821: the year of the burial of Sarah Pugh [2], written 1821 at a:3:32
       Buried 1821
       Married William Webb [1], m. 1812
         Child: Henry [3]
         Child: Mary [4]

    Family 1, generation 2

    3. Henry  (a:7:18)
       Child of William Webb [1] and Sarah Pugh [2]
       Born between 1808 and 1813 (inferred)
         Not before 1808: 5 years before the baptism of Henry [3], written 1813 at a:8:18
         Not after 1813: the year of the baptism of Henry [3], written 1813 at a:8:18
       Baptized 1813
       Died between 1813 and 1923 (inferred)
         Not before 1813: the year of the baptism of Henry [3], written 1813 at a:8:18
         Not after 1923: 110 years after the baptism of Henry [3], written 1813 at a:8:18

    4. Mary  (a:7:31)
       Child of William Webb [1] and Sarah Pugh [2]
       Born between 1801 and 1822 (inferred)
         Not before 1801: 9 years after the baptism of Sarah Pugh [2], written 1792 at a:2:32
         Not after 1822: 1 year after the burial of Sarah Pugh [2], written 1821 at a:3:32
       Died between 1801 and 1932 (inferred)
         Not before 1801: 9 years after the baptism of Sarah Pugh [2], written 1792 at a:2:32
         Not after 1932: 111 years after the burial of Sarah Pugh [2], written 1821 at a:3:32

    CONTRADICTIONS

    None were found.

    """
  expect_history([chart], longer_opening() + expected)
}

test "register dates narrow years across sheets, and an earlier spouse may still be alive"
    with scenarios {
  chart = """
    Sarah Pugh (A)   =   William Webb
                         1788-1860
    """
  other = """
    Sarah Pugh (A)   =   Tom Hall
    bap. 1792     m. 1862
    bur. 1870
    """
  expected = """
    1. Sarah Pugh  (a:1:1, b:1:1)
       Born between 1787 and 1792 (inferred)
         Not before 1787: 5 years before the baptism of Sarah Pugh [1], written 1792 at b:2:1
         Not after 1792: the year of the baptism of Sarah Pugh [1], written 1792 at b:2:1
       Baptized 1792
       Died between 1869 and 1870 (inferred)
         Not before 1869: 1 year before the burial of Sarah Pugh [1], written 1870 at b:3:1
         Not after 1870: the year of the burial of Sarah Pugh [1], written 1870 at b:3:1
       Buried 1870
       Married William Webb [2]
       Married Tom Hall [3], m. 1862

    2. William Webb  (a:1:22)
       Born 1788
       Died 1860
       Married Sarah Pugh [1]

    3. Tom Hall  (b:1:22)
       Born between 1752 and 1850 (inferred)
         Not before 1752: 110 years before the marriage of Sarah Pugh [1] and Tom Hall [3], written 1862 at b:2:15
         Not after 1850: 12 years before the marriage of Sarah Pugh [1] and Tom Hall [3], written 1862 at b:2:15
       Died between 1862 and 1960 (inferred)
         Not before 1862: the year of the marriage of Sarah Pugh [1] and Tom Hall [3], written 1862 at b:2:15
         Not after 1960: 98 years after the marriage of Sarah Pugh [1] and Tom Hall [3], written 1862 at b:2:15
       Married Sarah Pugh [1], m. 1862

    CONTRADICTIONS

    None were found.

    """
  expect_history([chart, other], longer_opening() + expected)
}

test "a burial can clash with a child's baptism" with scenarios {
  chart = """
    John Webb = Ann Cole
    1790-1850 | b. 1795
              | bur. 1820 at Ely
              |
             Tom
             bap. 1830
             d. 1880
    """
  expected = """
    1. John Webb  (a:1:1)
       Born 1790
       Died 1850
       Married Ann Cole [2]
         Child: Tom [3]

    2. Ann Cole  (a:1:13)
       Born 1795
       Died between 1808 and 1905 (inferred)
         Not before 1808: 13 years after the birth of Ann Cole [2], written 1795 at a:2:13
         Not after 1905: 110 years after the birth of Ann Cole [2], written 1795 at a:2:13
       Buried 1820 at Ely (see the contradictions)
       Married John Webb [1]
         Child: Tom [3]

    Family 1, generation 2

    3. Tom  (a:5:10)
       Child of John Webb [1] and Ann Cole [2]
       Born between 1809 and 1851 (inferred)
         Not before 1809: 14 years after the birth of Ann Cole [2], written 1795 at a:2:13
         Not after 1851: 1 year after the death of John Webb [1], written 1850 at a:2:1
       Baptized 1830 (see the contradictions)
       Died 1880

    CONTRADICTIONS

    a:6:10: These two dates don't fit together:
       - the baptism of Tom [3], written 1830 at a:6:10
       - the burial of Ann Cole [2], written 1820 at a:3:13
       Tom [3] must have been at most 5 when baptized.
       Ann Cole [2] can't have died more than a year before their child Tom [3] was born.
       Ann Cole [2] can't have been buried before dying.

    """
  expect_history([chart], longer_opening() + expected, exit_code: 1)
}

test "baptisms, burials and marriages can clash with births and deaths" with scenarios {
  chart = """
    John Webb = Ann Cole
    1790-1810 | 1791-1860
           m. 1815


    Tom Price = Eve Hall
    1780-1850 | 1806-1870
           m. 1817


    Cy Pugh     =     Di Lee
    1792-1850         1800-1855
    bap. 1791         bap. 1856
    bur. 1852
    """
  expected = """
    1. John Webb  (a:1:1)
       Born 1790
       Died 1810 (see the contradictions)
       Married Ann Cole [2], m. 1815 (see the contradictions)

    2. Ann Cole  (a:1:13)
       Born 1791
       Died 1860
       Married John Webb [1], m. 1815 (see the contradictions)

    Family 2, generation 1

    3. Tom Price  (a:6:1)
       Born 1780
       Died 1850
       Married Eve Hall [4], m. 1817 (see the contradictions)

    4. Eve Hall  (a:6:13)
       Born 1806 (see the contradictions)
       Died 1870
       Married Tom Price [3], m. 1817 (see the contradictions)

    Family 3, generation 1

    5. Cy Pugh  (a:11:1)
       Born 1792 (see the contradictions)
       Baptized 1791 (see the contradictions)
       Died 1850 (see the contradictions)
       Buried 1852 (see the contradictions)
       Married Di Lee [6]

    6. Di Lee  (a:11:19)
       Born 1800
       Baptized 1856 (see the contradictions)
       Died 1855 (see the contradictions)
       Married Cy Pugh [5]

    CONTRADICTIONS

    a:3:8: These two dates don't fit together:
       - the marriage of John Webb [1] and Ann Cole [2], written 1815 at a:3:8
       - the death of John Webb [1], written 1810 at a:2:1
       John Webb [1] can't have died before marrying Ann Cole [2].
    a:7:13: These two dates don't fit together:
       - the birth of Eve Hall [4], written 1806 at a:7:13
       - the marriage of Tom Price [3] and Eve Hall [4], written 1817 at a:8:8
       Eve Hall [4] must have been at least 12 when marrying Tom Price [3].
    a:12:1: These two dates don't fit together:
       - the birth of Cy Pugh [5], written 1792 at a:12:1
       - the baptism of Cy Pugh [5], written 1791 at a:13:1
       Cy Pugh [5] can't have been baptized before being born.
    a:13:19: These two dates don't fit together:
       - the baptism of Di Lee [6], written 1856 at a:13:19
       - the death of Di Lee [6], written 1855 at a:12:19
       Di Lee [6] can't have died before being baptized.
    a:14:1: These two dates don't fit together:
       - the burial of Cy Pugh [5], written 1852 at a:14:1
       - the death of Cy Pugh [5], written 1850 at a:12:1
       Cy Pugh [5] can't have died more than a year before being buried.

    """
  expect_history([chart], longer_opening() + expected, exit_code: 1)
}

test "two dates for one baptism, burial or marriage can clash" with scenarios {
  (chart, lines) = each(
    ("Al\nbap. 1800\nchr. 1801", "Baptized 1800 #\n   Baptized 1801 #\n"),
    ("Al (A)\nbur. 1800\n\nAl (A)\nbur. 1801 at Ely", "Buried 1800 #\n   Buried 1801 at Ely #\n"),
    ("Al = Bo\nm. 1815\nm. 1816\nm. c. 1815", "Married Bo [2], m. 1815 #, m. 1816 #, m. c. 1815\n"),
    ("Al (A) = Bo (B)\n     1815\n\nBo (B) = Al (A)\n    m. 1816", "Al [1], 1815 #, m. 1816 #\n"),
  )
  with_tool(() => {
    run = run_command("", input: chart)
    expect run.exit_code == 1 and run.stdout.count("don't fit together") == 1
    expect run.stdout.contains(lines.replace("#", "(see the contradictions)"))
  })
}

test "a baptism or a marriage date that can't be read is printed as typed, and reported"
    with scenarios {
  chart = """
    John Webb     =     Ann Cole
           m. 1725 or 1726
    bap. 1701/2   |     1705-1760
                  |
                 Tom
                 1730-1790
                 emigrated
                 3 May 1750 at Leeds
    """
  expected = """
    1. John Webb  (a:1:1)
       Born between 1660 and 1716 (inferred)
         Not before 1660: 70 years before the birth of Tom [3], written 1730 at a:6:14
         Not after 1716: 14 years before the birth of Tom [3], written 1730 at a:6:14
       Died between 1729 and 1826 (inferred)
         Not before 1729: 1 year before the birth of Tom [3], written 1730 at a:6:14
         Not after 1826: 96 years after the birth of Tom [3], written 1730 at a:6:14
       Remark: bap. 1701/2
       Married Ann Cole [2], m. 1725 or 1726
         Child: Tom [3]

    2. Ann Cole  (a:1:21)
       Born 1705
       Died 1760
       Married John Webb [1], m. 1725 or 1726
         Child: Tom [3]

    Family 1, generation 2

    3. Tom  (a:5:14)
       Child of John Webb [1] and Ann Cole [2]
       Born 1730
       Died 1790
       Remark: emigrated
       Remark: 3 May 1750 at Leeds

    CONTRADICTIONS

    None were found.

    UNCLEAR PLACES

    a:2:8: The dates in "m. 1725 or 1726" couldn't be read, so they weren't used.
    a:3:1: The dates in "bap. 1701/2" couldn't be read, so they weren't used.
    a:8:14: The dates in "3 May 1750 at Leeds" couldn't be read, so they weren't used.

    """
  expect_history([chart], opening + expected, exit_code: 1)
}
