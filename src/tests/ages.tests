// Tests ages at a death or a burial: how they're read, what they narrow, and how they clash.
import server/scenarios { run_command }
import ../helpers { name_places, reading, reading_anywhere, tree_of }
import ./command { expect_history, longer_opening, opening, with_tool }

// Each @ is where an age can go.
const aged_dates: List<Text> = [
  " d. 1850@",
  "  d. 1850@ at Ely",
  "  d.  1850@",
  " DIED 3 MAY 1850@",
  " 1790-1850@",
  "  1790-50@ in Leeds",
  " (1790-1850@)",
  " (1790-1850)@",
  " + c. 1850@",
  " d. 1850 (?)@, buried at Ely",
  " d. ?, bur. 1850@",
  "  d. 1850@  bur. 1851",
]

fn ages_in(chart: Str) -> List<Int> {
  tree = tree_of(chart)
  tree.people.flat_map(person => person.dates).filter_map(written => Int(try written.date.age))
}

fn check_only_age_is_added(chart_with: fn(Str) -> Text, age: Str, years: Int) {
  (plain, aged) = (reading_anywhere(chart_with("")), reading_anywhere(chart_with(age)))

  // Dates after a "?" or a later row of a name are kept as a remark, and reported.
  if plain.contains("unclear") {
    expect aged.contains(age) and aged.replace(age, "") == plain
  } else {
    expect aged == plain and ages_in(chart_with(age)) == [years]
  }
}

const ages: List<(Text, Int)> = [(" aged 60", 60), (", AGED 5", 5), (" aet. 101", 101)]

test "an age in a name's row changes nobody's name, parents, years or remarks" {
  (layout, name, (age, years)) = (each(name_places), each("Jo", "?"), each(ages))
  wide = layout.replace(" ".repeat(40), " ".repeat(50)).replace("+---", "+" + "-".repeat(13))
  for typed in aged_dates {
    check_only_age_is_added(
      words => wide.replace("#", (name + typed.replace("@", words)).pad_end(50)),
      age,
      years,
    )
  }
}

test "an age under a name changes nothing else, even if its year is parted from its word" {
  parted: List<Text> = [
    "d.\n1850@",
    "1790-\n1850@",
    "Buried 3 May\n1850@ at Ely",
    "D. 1850@ ELY",
    "buried at Ely, d.\n1850@",
  ]
  (typed, (age, years)) = (each(aged_dates + parted), each(ages))
  check_only_age_is_added(words => {
    rows = typed.trim().replace("@", words).lines().map(row => row.pad_end(50) + "|")
    "Jonathan Webb of Ludlow and of Leeds".pad_end(50)
      + "= Ann\n{rows.join("\n")}\n"
      + " ".repeat(50)
      + "Cy"
  }, age, years)
}

test "a year with an age is reported if its word is under another name" {
  expect reading(["Al = Bo", "d.  1870{each("", " aged 68")}"])
    == "Al <d.>, Bo; Al=Bo:; unclear a:2:5"
  expect reading(["Bo = Al", "     d.  1870 aged 68"]) == "Bo, Al <d.>; Bo=Al:; unclear a:2:10"
}

test "an age that's two spaces from its date, or from its word, is read as with one" {
  (age, years) = each(("  aged 60", 60), (",  AGED 5", 5), (" aet.  5", 5), ("  Aet.  101", 101))
  typed = each(aged_dates + ["\nd.\n1850@", "\n1790-\n1850@", "\nbur. 1850@ at Ely"])
  check_only_age_is_added(words => {
    rows = "Jonathan Webb of Ludlow{typed.replace("@", words)}".lines().map(row => row.pad_end(70))
    "{rows[0]}= Ann\n{rows[1..].join("\n")}"
  }, age, years)
}

test "an age two spaces away isn't joined if it's under another name or a line, or isn't an age" {
  expect reading(["Alfred = Beatrice", "d. 1850  aged 60"])
    == "Alfred 1850, Beatrice <aged 60>; Alfred=Beatrice:"
  expect ages_in("Al = Bo\n+--+--------+\nCy d. 1850  AGED 60") == []
  (date, age) = each(("b. 1850", "aged 60"), ("d. 1850", "aged 3 months"), ("d. 1850", "aged"))
  expect reading(["Jonathan Webb of Ludlow = Bo", "{date}  {age}"]).contains("1850 <{age}>")
}

test "an age is printed with its date, and can agree with a written birth" with scenarios {
  chart = """
    John Webb         = Ann Cole
    1802-1870 aged 68 | b. 1805 d. 1860 aged 54
                      |
                     Tom
                     1830-1851
                     bur. 1851 aged 21 at Ely
    """
  expected = """
    1. John Webb  (a:1:1)
       Born 1802
       Died 1870 aged 68
       Married Ann Cole [2]
         Child: Tom [3]

    2. Ann Cole  (a:1:21)
       Born 1805
       Died 1860 aged 54
       Married John Webb [1]
         Child: Tom [3]

    Family 1, generation 2

    3. Tom  (a:4:18)
       Child of John Webb [1] and Ann Cole [2]
       Born 1830
       Died 1851
       Buried 1851 aged 21 at Ely

    CONTRADICTIONS

    None were found.

    """
  expect_history([chart], longer_opening() + expected)
}

test "an age in months, or in a row of its own, isn't read" with scenarios {
  chart = """
    John Webb = Ann Cole
    d. 1875   | 1805-1860
    aged 68   |
             Tom
             b. 1830
             d. 1831 aged 3 months
    """
  expected = """
    1. John Webb  (a:1:1)
       Born between 1765 and 1816 (inferred)
         Not before 1765: 110 years before the death of John Webb [1], written 1875 at a:2:1
         Not after 1816: 14 years before the birth of Tom [3], written 1830 at a:5:10
       Died 1875
       Remark: aged 68
       Married Ann Cole [2]
         Child: Tom [3]

    2. Ann Cole  (a:1:13)
       Born 1805
       Died 1860
       Married John Webb [1]
         Child: Tom [3]

    Family 1, generation 2

    3. Tom  (a:4:10)
       Child of John Webb [1] and Ann Cole [2]
       Born 1830
       Died between 1830 and 1940 (inferred)
         Not before 1830: the year of the birth of Tom [3], written 1830 at a:5:10
         Not after 1940: 110 years after the birth of Tom [3], written 1830 at a:5:10
       Remark: d. 1831 aged 3 months

    CONTRADICTIONS

    None were found.

    UNCLEAR PLACES

    a:6:10: The dates in "d. 1831 aged 3 months" couldn't be read, so they weren't used.

    """
  expect_history([chart], opening + expected, exit_code: 1)
}

test "an age at death narrows a birth, and the relatives' years" with scenarios {
  chart = """
    John Webb       = Ann Cole
    d. 1870 aged 68 |
                    |
                   Tom
    """
  expected = """
    1. John Webb  (a:1:1)
       Born between 1801 and 1802 (inferred)
         Not before 1801: 69 years before the death of John Webb [1], written 1870 aged 68 at a:2:1
         Not after 1802: 68 years before the death of John Webb [1], written 1870 aged 68 at a:2:1
       Died 1870 aged 68
       Married Ann Cole [2]
         Child: Tom [3]

    2. Ann Cole  (a:1:19)
       Born between 1745 and 1857 (inferred)
         Not before 1745: 125 years before the death of John Webb [1], written 1870 aged 68 at a:2:1
         Not after 1857: 13 years before the death of John Webb [1], written 1870 aged 68 at a:2:1
       Died between 1814 and 1967 (inferred)
         Not before 1814: 56 years before the death of John Webb [1], written 1870 aged 68 at a:2:1
         Not after 1967: 97 years after the death of John Webb [1], written 1870 aged 68 at a:2:1
       Married John Webb [1]
         Child: Tom [3]

    Family 1, generation 2

    3. Tom  (a:4:16)
       Child of John Webb [1] and Ann Cole [2]
       Born between 1815 and 1871 (inferred)
         Not before 1815: 55 years before the death of John Webb [1], written 1870 aged 68 at a:2:1
         Not after 1871: 1 year after the death of John Webb [1], written 1870 aged 68 at a:2:1
       Died between 1815 and 1981 (inferred)
         Not before 1815: 55 years before the death of John Webb [1], written 1870 aged 68 at a:2:1
         Not after 1981: 111 years after the death of John Webb [1], written 1870 aged 68 at a:2:1

    CONTRADICTIONS

    None were found.

    """
  expect_history([chart], opening + expected)
}

test "an age can follow a comma, be in capitals or be 0" with scenarios {
  chart = """
    Ann Cole d. 3 May 1860, aet. 55 at Ely = JOHN WEBB
                                           | D. 1870 AGED 68
                                           |
                                          Tom
                                          d. 1830 aged 0
    """
  expected = """
    1. Ann Cole  (a:1:1)
       Born between 1804 and 1805 (inferred)
         Not before 1804: 56 years before the death of Ann Cole [1], written 3 May 1860, aet. 55 at a:1:1
         Not after 1805: 55 years before the death of Ann Cole [1], written 3 May 1860, aet. 55 at a:1:1
       Died 3 May 1860, aet. 55
       Remark: at Ely
       Married JOHN WEBB [2]
         Child: Tom [3]

    2. JOHN WEBB  (a:1:42)
       Born between 1801 and 1802 (inferred)
         Not before 1801: 69 years before the death of JOHN WEBB [2], written 1870 AGED 68 at a:2:42
         Not after 1802: 68 years before the death of JOHN WEBB [2], written 1870 AGED 68 at a:2:42
       Died 1870 AGED 68
       Married Ann Cole [1]
         Child: Tom [3]

    Family 1, generation 2

    3. Tom  (a:4:39)
       Child of Ann Cole [1] and JOHN WEBB [2]
       Born between 1829 and 1830 (inferred)
         Not before 1829: 1 year before the death of Tom [3], written 1830 aged 0 at a:5:39
         Not after 1830: the year of the death of Tom [3], written 1830 aged 0 at a:5:39
       Died 1830 aged 0

    CONTRADICTIONS

    None were found.

    """
  expect_history([chart], opening + expected)
}

test "an age and a baptism narrow a birth together" with scenarios {
  chart = """
    John Webb       = Ann Cole
    bap. 1802         bap. 1805
    d. 1870 aged 68   d. 1860 aged 54
    """
  expected = """
    1. John Webb  (a:1:1)
       Born between 1801 and 1802 (inferred)
         Not before 1801: 69 years before the death of John Webb [1], written 1870 aged 68 at a:3:1
         Not after 1802: 68 years before the death of John Webb [1], written 1870 aged 68 at a:3:1
       Baptized 1802
       Died 1870 aged 68
       Married Ann Cole [2]

    2. Ann Cole  (a:1:19)
       Born in 1805 (inferred)
         Not before 1805: 55 years before the death of Ann Cole [2], written 1860 aged 54 at a:3:19
         Not after 1805: the year of the baptism of Ann Cole [2], written 1805 at a:2:19
       Baptized 1805
       Died 1860 aged 54
       Married John Webb [1]

    CONTRADICTIONS

    None were found.

    """
  expect_history([chart], longer_opening() + expected)
}

test "an age at a burial counts from the year of the death" with scenarios {
  chart = """
    John Webb               = Ann Cole
    b. 31 Dec 1800            bur. 1870 aged 68
    d. 30 Dec 1869
    bur. 2 Jan 1870 aged 68
    """
  expected = """
    1. John Webb  (a:1:1)
       Born 31 Dec 1800
       Died 30 Dec 1869
       Buried 2 Jan 1870 aged 68
       Married Ann Cole [2]

    2. Ann Cole  (a:1:27)
       Born between 1800 and 1802 (inferred)
         Not before 1800: 70 years before the burial of Ann Cole [2], written 1870 aged 68 at a:2:27
         Not after 1802: 68 years before the burial of Ann Cole [2], written 1870 aged 68 at a:2:27
       Died between 1869 and 1870 (inferred)
         Not before 1869: 1 year before the burial of Ann Cole [2], written 1870 aged 68 at a:2:27
         Not after 1870: the year of the burial of Ann Cole [2], written 1870 aged 68 at a:2:27
       Buried 1870 aged 68
       Married John Webb [1]

    CONTRADICTIONS

    None were found.

    """
  expect_history([chart], longer_opening() + expected)
}

test "an age can be on a rough death, or on a burial beside a written death" with scenarios {
  chart = """
    John Webb          = Ann Cole
    d. c. 1870 aged 68   d. 1860
                         bur. 1860 aged 54
    """
  expected = """
    1. John Webb  (a:1:1)
       Born between 1796 and 1807 (inferred)
         Not before 1796: 69 years before the death of John Webb [1], written c. 1870 aged 68 at a:2:1 and taken as 1865
         Not after 1807: 68 years before the death of John Webb [1], written c. 1870 aged 68 at a:2:1 and taken as 1875
       Died c. 1870 aged 68
       Married Ann Cole [2]

    2. Ann Cole  (a:1:22)
       Born between 1805 and 1806 (inferred)
         Not before 1805: 55 years before the death of Ann Cole [2], written 1860 at a:2:22, using the age at the burial of Ann Cole [2], written 1860 aged 54 at a:3:22
         Not after 1806: 54 years before the death of Ann Cole [2], written 1860 at a:2:22, using the age at the burial of Ann Cole [2], written 1860 aged 54 at a:3:22
       Died 1860
       Buried 1860 aged 54
       Married John Webb [1]

    CONTRADICTIONS

    None were found.

    """
  expect_history([chart], longer_opening() + expected)
}

test "an age counts from the true year of a rough date, or of the death before a burial"
    with scenarios {
  (rows, line) = each(
    ("d. c. 1870 aged 68", "Born between 1796 and 1807 (inferred)"),
    ("d. bef. 1870 aged 68", "Born 1802 or earlier (inferred)"),
    ("d. aft. 1870 aged 68", "Born 1801 or later (inferred)"),
    ("d. 1870 aged 110", "Born in 1760 (inferred)"),
    (
      "d. 1870\nbur. 1870 aged 68",
      "1801: 69 years before the death of Al [1], written 1870 at stdin:2:1, using the age at the "
        + "burial of Al [1], written 1870 aged 68 at stdin:3:1",
    ),
    ("d. 1869\nbur. 1870 aged 68", "Born between 1800 and 1801 (inferred)"),
    (
      "b. 1802\nbur. 1870 aged 68",
      "1870: 68 years after the birth of Al [1], written 1802 at stdin:2:1, using the age at the "
        + "burial of Al [1], written 1870 aged 68 at stdin:3:1",
    ),
    (
      "b. 1802\nbur. c. 1870 aged 68",
      "1871: 69 years after the birth of Al [1], written 1802 at stdin:2:1, using the age at the "
        + "burial of Al [1], written c. 1870 aged 68 at stdin:3:1",
    ),
  )
  with_tool(() => {
    run = run_command("--this-year 2027", input: "Al\n{rows}")
    expect run.exit_code == 0 and run.stdout.contains(" {line}\n")
  })
}

test "an age can clash with a written birth" with scenarios {
  chart = """
    John Webb       = Ann Cole
    b. 1800           b. 1800
    d. 1870 aged 68   d. 1860 aged 61
    """
  expected = """
    1. John Webb  (a:1:1)
       Born 1800 (see the contradictions)
       Died 1870 aged 68 (see the contradictions)
       Married Ann Cole [2]

    2. Ann Cole  (a:1:19)
       Born 1800 (see the contradictions)
       Died 1860 aged 61 (see the contradictions)
       Married John Webb [1]

    CONTRADICTIONS

    a:2:19: These two dates don't fit together:
       - the birth of Ann Cole [2], written 1800 at a:2:19
       - the death of Ann Cole [2], written 1860 aged 61 at a:3:19
       Ann Cole [2] is said to have died aged 61.
    a:3:1: These two dates don't fit together:
       - the death of John Webb [1], written 1870 aged 68 at a:3:1
       - the birth of John Webb [1], written 1800 at a:2:1
       John Webb [1] is said to have died aged 68.

    """
  expect_history([chart], opening + expected, exit_code: 1)
}

test "an age can clash with a child's birth" with scenarios {
  chart = """
    John Webb       = Ann Cole
    d. 1870 aged 68 |
                    |
                   Tom
                   b. 1814
    """
  expected = """
    1. John Webb  (a:1:1)
       Year of birth unknown
       Died 1870 aged 68 (see the contradictions)
       Married Ann Cole [2]
         Child: Tom [3]

    2. Ann Cole  (a:1:19)
       Year of birth unknown
       Year of death unknown
       Married John Webb [1]
         Child: Tom [3]

    Family 1, generation 2

    3. Tom  (a:4:16)
       Child of John Webb [1] and Ann Cole [2]
       Born 1814 (see the contradictions)
       Year of death unknown

    CONTRADICTIONS

    a:2:1: These two dates don't fit together:
       - the death of John Webb [1], written 1870 aged 68 at a:2:1
       - the birth of Tom [3], written 1814 at a:5:16
       John Webb [1] is said to have died aged 68.
       John Webb [1] must have been at least 14 when their child Tom [3] was born.

    """
  expect_history([chart], opening + expected, exit_code: 1)
}

test "nothing is inferred from an age whose date is in a contradiction" with scenarios {
  with_tool(() => {
    run = run_command("", input: "Al              = Bo\nb. 1800           b. 1810\nd. 1870 aged 20")
    expect run.exit_code == 1 and run.stdout.count("don't fit together") == 1
    expect run.stdout.contains("Born 1810\n   Died between 1810 and 1920 (inferred)")

    // Were Al to have died at 20, he'd have been born within 21 years of Tom.
    other = run_command("", input: "Al\nd. 1870 aged 20\nbur. 1880\n|\nTom\nb. 1865")
    expect other.stdout.contains("Born between 1795 and 1851 (inferred)")
  })
}

test "an age that no years could fit is a contradiction, and is printed as typed" with scenarios {
  age = each("111", "1870", "2147483648", "9".repeat(30))
  with_tool(() => {
    run = run_command("", input: "Al\nd. 1870 aged {age}")
    expect run.exit_code == 1
    expect run.stdout.contains("unknown\n   Died 1870 aged {age} (see the contradictions)\n")
    expect run.stdout.contains(
      "stdin:2:1: No dates could make all of these true:\n"
        + "   stdin:2:1: Al [1] is said to have died aged {age}.\n"
        + "   stdin:1:1: Al [1] can't have lived more than 110 years.\n"
    )
  })
}

test "a parent who died as a child is still a parent" with scenarios {
  with_tool(() => {
    run = run_command("", input: "Al\nd. 1870 aged 8\n|\nTom\nb. 1850")
    expect run.exit_code == 1
      and run.stdout.contains("stdin:2:1: Al [1] is said to have died aged 8.")
    expect run.stdout.contains("Born between 1780 and 1836 (inferred)")
  })
}

test "an age past the longest life is set aside, and the child still narrows the birth"
    with scenarios {
  chart = """
    Al
    d. 1870 aged 111
    |
    Tom
    1850-1900
    """
  expected = """
    1. Al  (a:1:1)
       Born between 1780 and 1836 (inferred)
         Not before 1780: 70 years before the birth of Tom [2], written 1850 at a:5:1
         Not after 1836: 14 years before the birth of Tom [2], written 1850 at a:5:1
       Died 1870 aged 111 (see the contradictions)
       With someone unknown
         Child: Tom [2]

    Family 1, generation 2

    2. Tom  (a:4:1)
       Child of Al [1]
       Born 1850
       Died 1900

    CONTRADICTIONS

    a:2:1: No dates could make all of these true:
       a:2:1: Al [1] is said to have died aged 111.
       a:1:1: Al [1] can't have lived more than 110 years.

    """
  expect_history([chart], opening + expected, exit_code: 1)
}

test "every date that an age's contradiction needs is listed" with scenarios {
  (chart, lines) = each(
    (
      "Al\nd. 1870 aged 68\nbur. 1870 aged 50",
      """
        stdin:2:1: These two dates don't fit together:
           - the death of Al [1], written 1870 aged 68 at stdin:2:1
           - the burial of Al [1], written 1870 aged 50 at stdin:3:1
           Al [1] is said to have died aged 68.
           Al [1] is said to have died aged 50.
        """,
    ),
    (
      "Al\nb. 1800\nd. bef. 1870 aged 30\n|\nTom\nb. 1850",
      """
        stdin:6:1: These dates don't fit together:
           - the birth of Tom [2], written 1850 at stdin:6:1
           - the birth of Al [1], written 1800 at stdin:2:1
           - the death of Al [1], written bef. 1870 aged 30 at stdin:3:1
           Al [1] can't have died more than a year before their child Tom [2] was born.
           Al [1] is said to have died aged 30.
        """,
    ),
  )
  with_tool(() => {
    run = run_command("", input: chart)
    expect run.exit_code == 1 and run.stdout.contains(lines)
    expect run.stdout.count("(see the contradictions)") == lines.count("   - ")
  })
}
