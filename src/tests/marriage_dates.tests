// Tests the histories of charts with marriage dates, worded or bare.
import server/scenarios { run_command }
import ./command { expect_history, longer_opening, opening, with_tool }

test "a marriage date can go under the couple's dates" with scenarios {
  chart = """
    John Webb = Ann Cole
    1790-1850 | 1795-1860
           m. 1815
              |
            Thomas
            b. 1816
    """
  expected = """
    1. John Webb  (a:1:1)
       Born 1790
       Died 1850
       Married Ann Cole [2], m. 1815
         Child: Thomas [3]

    2. Ann Cole  (a:1:13)
       Born 1795
       Died 1860
       Married John Webb [1], m. 1815
         Child: Thomas [3]

    Family 1, generation 2

    3. Thomas  (a:5:9)
       Child of John Webb [1] and Ann Cole [2]
       Born 1816
       Died between 1816 and 1926 (inferred)
         Not before 1816: the year of the birth of Thomas [3], written 1816 at a:6:9
         Not after 1926: 110 years after the birth of Thomas [3], written 1816 at a:6:9

    CONTRADICTIONS

    None were found.

    """
  expect_history([chart], longer_opening() + expected)
}

test "a marriage date can go between the names and their dates" with scenarios {
  chart = """
    John Webb = Ann Cole
           m. 1815
    1790-1850 | 1795-1860
              |
            Thomas
            b. 1816
    """
  expected = """
    1. John Webb  (a:1:1)
       Born 1790
       Died 1850
       Married Ann Cole [2], m. 1815
         Child: Thomas [3]

    2. Ann Cole  (a:1:13)
       Born 1795
       Died 1860
       Married John Webb [1], m. 1815
         Child: Thomas [3]

    Family 1, generation 2

    3. Thomas  (a:5:9)
       Child of John Webb [1] and Ann Cole [2]
       Born 1816
       Died between 1816 and 1926 (inferred)
         Not before 1816: the year of the birth of Thomas [3], written 1816 at a:6:9
         Not after 1926: 110 years after the birth of Thomas [3], written 1816 at a:6:9

    CONTRADICTIONS

    None were found.

    """
  expect_history([chart], longer_opening() + expected)
}

test "a marriage date needs no upright, and an initial M is a name" with scenarios {
  chart = """
    John Webb     =     Ann Cole
    1790-1850           1795-1860
               m. 1815
                  |
                M. Webb 1816
    """
  expected = """
    1. John Webb  (a:1:1)
       Born 1790
       Died 1850
       Married Ann Cole [2], m. 1815
         Child: M. Webb [3]

    2. Ann Cole  (a:1:21)
       Born 1795
       Died 1860
       Married John Webb [1], m. 1815
         Child: M. Webb [3]

    Family 1, generation 2

    3. M. Webb  (a:5:13)
       Child of John Webb [1] and Ann Cole [2]
       Born 1816
       Died between 1816 and 1926 (inferred)
         Not before 1816: the year of the birth of M. Webb [3], written 1816 at a:5:13
         Not after 1926: 110 years after the birth of M. Webb [3], written 1816 at a:5:13

    CONTRADICTIONS

    None were found.

    """
  expect_history([chart], longer_opening() + expected)
}

test "each of two marriages has its own date and children" with scenarios {
  chart = """
    Sarah Pugh (1) = William Webb = (2) Jane Price
    b. 1792        | b. 1788      |     b. 1800
    d. 1821        | d. 1860      |     d. 1871
                   |              |
                m. 1812     married 3 May 1823
                   |         +----+----+
                 Mary      George     Ellen
               1813-1880   1824-1854  1826-1900
    """
  expected = """
    1. William Webb  (a:1:18)
       Born 1788
       Died 1860
       Married (1) Sarah Pugh [2], m. 1812
         Child: Mary [4]
       Married (2) Jane Price [3], married 3 May 1823
         Child: George [5]
         Child: Ellen [6]

    2. Sarah Pugh  (a:1:1)
       Born 1792
       Died 1821
       Married William Webb [1], m. 1812
         Child: Mary [4]

    3. Jane Price  (a:1:33)
       Born 1800
       Died 1871
       Married William Webb [1], married 3 May 1823
         Child: George [5]
         Child: Ellen [6]

    Family 1, generation 2

    4. Mary  (a:7:14)
       Child of Sarah Pugh [2] and William Webb [1]
       Born 1813
       Died 1880

    5. George  (a:7:24)
       Child of William Webb [1] and Jane Price [3]
       Born 1824
       Died 1854

    6. Ellen  (a:7:35)
       Child of William Webb [1] and Jane Price [3]
       Born 1826
       Died 1900

    CONTRADICTIONS

    None were found.

    """
  expect_history([chart], longer_opening() + expected)
}

test "a mark can go under a marriage date" with scenarios {
  chart = """
    John Webb = Ann Cole
    1790-1850 | 1795-1860
          (m. 1815)
             (A)
    """
  expected = """
    1. John Webb  (a:1:1)
       Born 1790
       Died 1850
       Married Ann Cole [2], (m. 1815)
         Child: Thomas [3]

    2. Ann Cole  (a:1:13)
       Born 1795
       Died 1860
       Married John Webb [1], (m. 1815)
         Child: Thomas [3]

    Family 1, generation 2

    3. Thomas  (b:3:1)
       Child of John Webb [1] and Ann Cole [2]
       Born 1816
       Died 1880

    CONTRADICTIONS

    None were found.

    """
  expect_history([chart, "(A)\n |\nThomas\n1816-1880\n"], longer_opening() + expected)
}

test "an upright can end at a marriage date" with scenarios {
  chart = """
    John Webb = Ann Cole
    1790-1850 | 1795-1860
              |
           m. 1815 at Ludlow
    """
  expected = """
    1. John Webb  (a:1:1)
       Born 1790
       Died 1850
       Married Ann Cole [2], m. 1815 at Ludlow

    2. Ann Cole  (a:1:13)
       Born 1795
       Died 1860
       Married John Webb [1], m. 1815 at Ludlow

    CONTRADICTIONS

    None were found.

    """
  expect_history([chart], longer_opening() + expected)
}

test "the dates under a marriage date can contradict others" with scenarios {
  chart = """
    John Webb = Ann Cole
           m. 1815
    1790-1850 | 1795-1820
              |
            Thomas
            1825-1880
    """
  expected = """
    1. John Webb  (a:1:1)
       Born 1790
       Died 1850
       Married Ann Cole [2], m. 1815
         Child: Thomas [3]

    2. Ann Cole  (a:1:13)
       Born 1795
       Died 1820 (see the contradictions)
       Married John Webb [1], m. 1815
         Child: Thomas [3]

    Family 1, generation 2

    3. Thomas  (a:5:9)
       Child of John Webb [1] and Ann Cole [2]
       Born 1825 (see the contradictions)
       Died 1880

    CONTRADICTIONS

    a:6:9: These two dates don't fit together:
       - the birth of Thomas [3], written 1825 at a:6:9
       - the death of Ann Cole [2], written 1820 at a:3:13
       Ann Cole [2] can't have died more than a year before their child Thomas [3] was born.

    """
  expect_history([chart], longer_opening() + expected, exit_code: 1)
}

test "a year under the sign is the couple's marriage date" with scenarios {
  chart = """
    John Webb   =   Ann Cole
              1815
                |
               Tom
    """
  expected = """
    1. John Webb  (a:1:1)
       Born between 1705 and 1803 (inferred)
         Not before 1705: 110 years before the marriage of John Webb [1] and Ann Cole [2], written 1815 at a:2:11
         Not after 1803: 12 years before the marriage of John Webb [1] and Ann Cole [2], written 1815 at a:2:11
       Died between 1815 and 1913 (inferred)
         Not before 1815: the year of the marriage of John Webb [1] and Ann Cole [2], written 1815 at a:2:11
         Not after 1913: 98 years after the marriage of John Webb [1] and Ann Cole [2], written 1815 at a:2:11
       Married Ann Cole [2], 1815
         Child: Tom [3]

    2. Ann Cole  (a:1:17)
       Born between 1705 and 1803 (inferred)
         Not before 1705: 110 years before the marriage of John Webb [1] and Ann Cole [2], written 1815 at a:2:11
         Not after 1803: 12 years before the marriage of John Webb [1] and Ann Cole [2], written 1815 at a:2:11
       Died between 1815 and 1913 (inferred)
         Not before 1815: the year of the marriage of John Webb [1] and Ann Cole [2], written 1815 at a:2:11
         Not after 1913: 98 years after the marriage of John Webb [1] and Ann Cole [2], written 1815 at a:2:11
       Married John Webb [1], 1815
         Child: Tom [3]

    Family 1, generation 2

    3. Tom  (a:4:12)
       Child of John Webb [1] and Ann Cole [2]
       Born between 1719 and 1873 (inferred)
         Not before 1719: 96 years before the marriage of John Webb [1] and Ann Cole [2], written 1815 at a:2:11
         Not after 1873: 58 years after the marriage of John Webb [1] and Ann Cole [2], written 1815 at a:2:11
       Died between 1719 and 1983 (inferred)
         Not before 1719: 96 years before the marriage of John Webb [1] and Ann Cole [2], written 1815 at a:2:11
         Not after 1983: 168 years after the marriage of John Webb [1] and Ann Cole [2], written 1815 at a:2:11

    CONTRADICTIONS

    None were found.

    """
  expect_history([chart], longer_opening() + expected)
}

test "a year under the sign isn't the birth of a spouse that it overlaps" with scenarios {
  chart = """
    John Webb = Ann Cole
             1815
              |
            Thomas
            1816-1880
    """
  expected = """
    1. John Webb  (a:1:1)
       Born between 1746 and 1802 (inferred)
         Not before 1746: 70 years before the birth of Thomas [3], written 1816 at a:5:9
         Not after 1802: 14 years before the birth of Thomas [3], written 1816 at a:5:9
       Died between 1815 and 1912 (inferred)
         Not before 1815: 1 year before the birth of Thomas [3], written 1816 at a:5:9
         Not after 1912: 96 years after the birth of Thomas [3], written 1816 at a:5:9
       Married Ann Cole [2], 1815
         Child: Thomas [3]

    2. Ann Cole  (a:1:13)
       Born between 1746 and 1802 (inferred)
         Not before 1746: 70 years before the birth of Thomas [3], written 1816 at a:5:9
         Not after 1802: 14 years before the birth of Thomas [3], written 1816 at a:5:9
       Died between 1815 and 1912 (inferred)
         Not before 1815: 1 year before the birth of Thomas [3], written 1816 at a:5:9
         Not after 1912: 96 years after the birth of Thomas [3], written 1816 at a:5:9
       Married John Webb [1], 1815
         Child: Thomas [3]

    Family 1, generation 2

    3. Thomas  (a:4:9)
       Child of John Webb [1] and Ann Cole [2]
       Born 1816
       Died 1880

    CONTRADICTIONS

    None were found.

    """
  expect_history([chart], longer_opening() + expected)
}

test "a bare date can go under the couple's dates" with scenarios {
  chart = """
    John Webb = Ann Cole
    1790-1850 | 1795-1860
          3 May 1815
              |
            Thomas
            1816-1880
    """
  expected = """
    1. John Webb  (a:1:1)
       Born 1790
       Died 1850
       Married Ann Cole [2], 3 May 1815
         Child: Thomas [3]

    2. Ann Cole  (a:1:13)
       Born 1795
       Died 1860
       Married John Webb [1], 3 May 1815
         Child: Thomas [3]

    Family 1, generation 2

    3. Thomas  (a:5:9)
       Child of John Webb [1] and Ann Cole [2]
       Born 1816
       Died 1880

    CONTRADICTIONS

    None were found.

    """
  expect_history([chart], longer_opening() + expected)
}

test "a bare date can go between the names and their dates" with scenarios {
  chart = """
    John Webb = Ann Cole
            1815
    1790-1850 | 1795-1860
              |
            Thomas
            1816-1880
    """
  expected = """
    1. John Webb  (a:1:1)
       Born 1790
       Died 1850
       Married Ann Cole [2], 1815
         Child: Thomas [3]

    2. Ann Cole  (a:1:13)
       Born 1795
       Died 1860
       Married John Webb [1], 1815
         Child: Thomas [3]

    Family 1, generation 2

    3. Thomas  (a:5:9)
       Child of John Webb [1] and Ann Cole [2]
       Born 1816
       Died 1880

    CONTRADICTIONS

    None were found.

    """
  expect_history([chart], longer_opening() + expected)
}

test "a bare date can have a mark or a bar under it" with scenarios {
  chart = """
    Sarah Pugh (1) = William Webb = (2) Jane Price
    1792-1821      | 1788-1860    |     1800-1871
                   |              |
                (1812)         c. 1823
                  (A)        +----+----+
                           George     Ellen
                           1824-1854  1826-1900
    """
  expected = """
    1. William Webb  (a:1:18)
       Born 1788
       Died 1860
       Married (1) Sarah Pugh [2], (1812)
         Child: Mary [4]
       Married (2) Jane Price [3], c. 1823
         Child: George [5]
         Child: Ellen [6]

    2. Sarah Pugh  (a:1:1)
       Born 1792
       Died 1821
       Married William Webb [1], (1812)
         Child: Mary [4]

    3. Jane Price  (a:1:33)
       Born 1800
       Died 1871
       Married William Webb [1], c. 1823
         Child: George [5]
         Child: Ellen [6]

    Family 1, generation 2

    4. Mary  (b:3:1)
       Child of Sarah Pugh [2] and William Webb [1]
       Born 1813
       Died 1880

    5. George  (a:6:24)
       Child of William Webb [1] and Jane Price [3]
       Born 1824
       Died 1854

    6. Ellen  (a:6:35)
       Child of William Webb [1] and Jane Price [3]
       Born 1826
       Died 1900

    CONTRADICTIONS

    None were found.

    """
  expect_history([chart, "(A)\n |\nMary\n1813-1880\n"], longer_opening() + expected)
}

test "a year that covers a spouse's whole name is their birth" with scenarios {
  chart = """
    Jo = Ann Cole
    1790
       |
      Tom
      1816-1880
    """
  expected = """
    1. Jo  (a:1:1)
       Born 1790
       Died between 1815 and 1900 (inferred)
         Not before 1815: 1 year before the birth of Tom [3], written 1816 at a:5:3
         Not after 1900: 110 years after the birth of Jo [1], written 1790 at a:2:1
       Married Ann Cole [2]
         Child: Tom [3]

    2. Ann Cole  (a:1:6)
       Born between 1746 and 1802 (inferred)
         Not before 1746: 70 years before the birth of Tom [3], written 1816 at a:5:3
         Not after 1802: 14 years before the birth of Tom [3], written 1816 at a:5:3
       Died between 1815 and 1912 (inferred)
         Not before 1815: 1 year before the birth of Tom [3], written 1816 at a:5:3
         Not after 1912: 96 years after the birth of Tom [3], written 1816 at a:5:3
       Married Jo [1]
         Child: Tom [3]

    Family 1, generation 2

    3. Tom  (a:4:3)
       Child of Jo [1] and Ann Cole [2]
       Born 1816
       Died 1880

    CONTRADICTIONS

    None were found.

    """
  expect_history([chart], opening + expected)
}

test "a year that an upright ends at is a child with no name" with scenarios {
  chart = """
    John Webb = Ann Cole
    1790-1850 | 1795-1860
              |
             1816
    """
  expected = """
    1. John Webb  (a:1:1)
       Born 1790
       Died 1850
       Married Ann Cole [2]
         Child: ? [3]

    2. Ann Cole  (a:1:13)
       Born 1795
       Died 1860
       Married John Webb [1]
         Child: ? [3]

    Family 1, generation 2

    3. ?  (a:4:10)
       Child of John Webb [1] and Ann Cole [2]
       Born 1816
       Died between 1816 and 1926 (inferred)
         Not before 1816: the year of the birth of ? [3], written 1816 at a:4:10
         Not after 1926: 110 years after the birth of ? [3], written 1816 at a:4:10

    CONTRADICTIONS

    None were found.

    """
  expect_history([chart], opening + expected)
}

test "a bare marriage date can have a place" with scenarios {
  chart = """
    John Webb          =          Ann Cole
    1790-1850          |          1795-1860
              3 May 1815 at Leeds
                       |
                      Tom
                      1816-1880
    """
  expected = """
    1. John Webb  (a:1:1)
       Born 1790
       Died 1850
       Married Ann Cole [2], 3 May 1815 at Leeds
         Child: Tom [3]

    2. Ann Cole  (a:1:31)
       Born 1795
       Died 1860
       Married John Webb [1], 3 May 1815 at Leeds
         Child: Tom [3]

    Family 1, generation 2

    3. Tom  (a:5:19)
       Child of John Webb [1] and Ann Cole [2]
       Born 1816
       Died 1880

    CONTRADICTIONS

    None were found.

    """
  expect_history([chart], longer_opening() + expected)
}

test "a rough marriage date narrows both spouses' years" with scenarios {
  chart = """
    John Webb = Ann Cole
              |
      (m. c. 1815 at Ely)
              |
             Tom
             1812-1880
    """
  expected = """
    1. John Webb  (a:1:1)
       Born between 1742 and 1796 (inferred)
         Not before 1742: 70 years before the birth of Tom [3], written 1812 at a:6:10
         Not after 1796: 21 years before the marriage of John Webb [1] and Ann Cole [2], written c. 1815 at a:3:3 and taken as 1817
       Died between 1813 and 1906 (inferred)
         Not before 1813: the year of the marriage of John Webb [1] and Ann Cole [2], written c. 1815 at a:3:3 and taken as 1813
         Not after 1906: 89 years after the marriage of John Webb [1] and Ann Cole [2], written c. 1815 at a:3:3 and taken as 1817
       Married Ann Cole [2], (m. c. 1815 at Ely)
         Child: Tom [3]

    2. Ann Cole  (a:1:13)
       Born between 1742 and 1796 (inferred)
         Not before 1742: 70 years before the birth of Tom [3], written 1812 at a:6:10
         Not after 1796: 21 years before the marriage of John Webb [1] and Ann Cole [2], written c. 1815 at a:3:3 and taken as 1817
       Died between 1813 and 1906 (inferred)
         Not before 1813: the year of the marriage of John Webb [1] and Ann Cole [2], written c. 1815 at a:3:3 and taken as 1813
         Not after 1906: 89 years after the marriage of John Webb [1] and Ann Cole [2], written c. 1815 at a:3:3 and taken as 1817
       Married John Webb [1], (m. c. 1815 at Ely)
         Child: Tom [3]

    Family 1, generation 2

    3. Tom  (a:5:10)
       Child of John Webb [1] and Ann Cole [2]
       Born 1812
       Died 1880

    CONTRADICTIONS

    None were found.

    """
  expect_history(
    [chart],
    longer_opening(marriage_age: 21) + expected,
    options: "--about 2 --min-marriage-age 21",
  )
}

test "a marriage to someone unknown, to a parent or at the lowest age is explained" with scenarios {
  (options, chart, words) = each(
    (
      "",
      "Al    =\n-1810 |\n   m. 1815",
      "the marriage of Al [1] and someone unknown, written 1815",
    ),
    (
      "--max-lifespan 20",
      "Al (A)\n|\nBo = Al (A)\nm. 1815",
      "stdin:3:4: Al [1] can't have died before marrying Bo [2].",
    ),
    (
      "",
      "Al    =    Bo\n   m. 1815\n           b. 1803",
      "Not before 1815: 12 years after the birth of Bo [2]",
    ),
  )
  with_tool(() => {
    expect run_command(options, input: chart).stdout.contains(words)
  })
}
