// These tests run the real main on a simulated machine.
import server/scenarios { CommandResult, run_command, start_command, write_file }
import ./tests/command { expect_history, opening, with_tool }

test "the command writes a numbered history" with scenarios {
  expected = """
    FAMILY HISTORY

    Inferred years suppose that parents were 14 to 70 years old, and that nobody lived past 110.

    Family 1, generation 1

    1. Al  (stdin:1:1)
       Born 1798
       Died c. 1870
       Married Bo [2]
         Child: Cy [3]

    2. Bo  (stdin:1:16)
       Born 3 May 1802
       Died 1880
       Remark: in York
       Married Al [1]
         Child: Cy [3]

    Family 1, generation 2

    3. Cy  (stdin:4:13)
       Child of Al [1] and Bo [2]
       Born 1830
       Died 1830-31 (that is, 1831)

    CONTRADICTIONS

    None were found.

    """
  chart = """
    Al           = Bo
    1798-c. 1870 | b. 3 May 1802
                 | d. 1880 in York
                Cy
                1830-31
    """
  with_tool(() => {
    expect run_command("", input: chart) == CommandResult { stdout: expected }
  })
}

// The lines that begin a family's generation, or a person.
fn outline(history: Str) -> List<Text> {
  history.lines()
    .filter(line => line.starts_with("Family") or line.contains("  ("))
    .map(line => line.cut_text("  (").0.text())
}

test "each generation is numbered in turn, with spouses after those they married" with scenarios {
  with_tool(() => {
    write_file("other", "Zed = Amy")
    expect outline(run_command("in other").stdout) == [
      "Family 1, generation 1",
      "1. John",
      "2. Mary",
      "3. Ann",
      "Family 1, generation 2",
      "4. Tom",
      "5. Sue",
      "6. Bob",
      "Family 2, generation 1",
      "7. Zed",
      "8. Amy",
    ]
  })
}

test "an unclear chart, or one with nobody on it, exits with 1" with scenarios {
  with_tool(() => {
    unclear = run_command("", input: "Al = Bo\n   |\n")
    expect unclear.exit_code == 1
    expect unclear.stdout.contains("UNCLEAR PLACES\n\nstdin:2:4: This line stops")
    empty = run_command("")
    expect empty.exit_code == 1 and empty.stdout.contains("Nobody was found")
  })
}

test "tab stops can be set" with scenarios {
  with_tool(() => {
    chart = "Abe = Bo\n\t|\n\tCy"
    expect run_command("--tab-width 4", input: chart).stdout.contains("Child of Abe [1] and Bo [2]")
    expect not run_command("", input: chart).stdout.contains("Child of")
  })
}

test "a chart that can't be read stops the run" with scenarios {
  with_tool(() => {
    expect run_command("in x")
      == CommandResult { exit_code: 2, stderr: "families: \"x\": no such file or folder\n" }
    write_file("odd", each([u8(0xe9), 32], [u8(65), 0]))
    expect run_command("odd") == CommandResult {
      exit_code: 2,
      stderr: "families: \"odd\": not plain text; save it as text in UTF-8\n",
    }
  })
}

test "a reader that goes away ends the tool with 141" with scenarios {
  with_tool(() => {
    process = start_command("in")
    process.close_output()
    expect process.wait_for_exit(1m) == 141
  })
}

const undated_mother = """
  Al        = Bo
  1800-1870 |
       +----+----+
       Cy        Di
       1830      c. 1845
  """

test "a missing year gets a range that names the dates it came from" with scenarios {
  expected = """
    2. Bo  (stdin:1:13)
       Born between 1770 and 1816 (inferred)
         Not before 1770: 70 years before the birth of Di [4], written c. 1845 at stdin:5:16 and taken as 1840
         Not after 1816: 14 years before the birth of Cy [3], written 1830 at stdin:5:6
       Died between 1839 and 1926 (inferred)
         Not before 1839: 1 year before the birth of Di [4], written c. 1845 at stdin:5:16 and taken as 1840
         Not after 1926: 96 years after the birth of Cy [3], written 1830 at stdin:5:6
    """
  with_tool(() => {
    run = run_command("--this-year 2027", input: undated_mother)
    expect run.exit_code == 0 and run.stdout.contains(expected)
    expect run.stdout.contains("Born c. 1845\n   Died between 1840 and 1960 (inferred)")
  })
}

test "the limits can be adjusted" with scenarios {
  with_tool(() => {
    limits = "--min-parent-age 20 --max-parent-age 45 --max-lifespan 90 --about 2"
    history = run_command(limits, input: undated_mother).stdout
    expect history.contains("Born between 1798 and 1810")
      and history.contains("Died between 1842 and 1900")
    expect run_command("--max-parent-age 29", input: undated_mother).exit_code == 1
    refused = run_command(
      each("--min-parent-age 71", "--min-parent-age 0", "--max-lifespan 13", "--about -1")
    )
    expect refused.exit_code == 2 and refused.stdout == ""
  })
}

test "open ranges, and people who may be living, are worded as such" with scenarios {
  (chart, wording) = each(
    ("Al\n1950", "May be living, or died 1950 or later (inferred)"),
    ("Al\n1916", "Died between 1916 and 2026 (inferred)"),
    ("Al\nd. bef. 1900", "Born 1900 or earlier (inferred)"),
    ("Al\n1800\n|\nBo\nd. 1814", "Born in 1814 (inferred)"),
    ("Al = Bo", "Year of birth unknown\n   Year of death unknown"),
  )
  with_tool(() => {
    expect run_command("--this-year 2027", input: chart).stdout.contains(wording)
  })
}

test "this year is the clock's, unless an option gives it" with scenarios {
  (options, wording) = each(
    ("", "   Died between 1916 and 2026 (inferred)"),
    ("--this-year 2026", "   May be living, or died 1916 or later (inferred)"),
  )
  with_tool(() => {
    expect run_command(options, input: "Al\n1916").stdout.contains(wording)
  })
}

test "contradictory dates are listed with their places, left as written, and not built on"
    with scenarios {
  expected = """
    CONTRADICTIONS

    upper:2:1: These two dates don't fit together:
       - the birth of Al [1], written 1800 at upper:2:1
       - the birth of Cy [3], written 3 May 1820 at lower:6:2
       Al [1] must have been at least 14 when their child Bo [2] was born.
       Bo [2] must have been at least 14 when their child Cy [3] was born.

    """
  with_tool(() => {
    write_file("upper", "Al\n1800\n |\n(A)")
    write_file("lower", "(A)\n |\n Bo\n |\n Cy\n 3 May 1820")
    run = run_command("upper lower")
    expect run.exit_code == 1 and run.stdout.ends_with(expected)
    expect run.stdout.contains("Born 1800 (see the contradictions)")
    expect run.stdout.contains("Born 3 May 1820 (see the contradictions)")
    expect not run.stdout.contains("(inferred)")
  })
}

test "each kind of contradiction is explained" with scenarios {
  (chart, reason) = each(
    ("Al\n1870-1869", "Al [1] can't have died before being born."),
    ("Al\n1800-1911", "Al [1] can't have lived more than 110 years."),
    ("Al\n1800\n|\nBo\n1871", "Al [1] must have been at most 70 when their child Bo [2] was born."),
    ("Al\n-1828\n|\nBo\n1830", "Al [1] can't have died more than a year before their child Bo [2]"),
    ("Al   =  Bo\n-1828   1829", "Al [1] can't have died before their spouse Bo [2] was born."),
    (
      "Al (A)  Al (A)\n1800    1801",
      "written 1801 at stdin:2:9\n   - the birth of Al [1], written 1800",
    ),
    ("(A)\n |\n Al\n |\n Bo\n |\n(A)", "No dates could make all of these true:"),
  )
  with_tool(() => {
    run = run_command("", input: chart)
    expect run.exit_code == 1 and run.stdout.contains(reason)
  })
}

test "a bar that just ends over a child is reported" with scenarios {
  chart = """
    John Webb = Ann Cole
              |
       +------+--------
       |
      Tom             Sam = Eve
    """
  expected = """
    1. John Webb  (a:1:1)
       Year of birth unknown
       Year of death unknown
       Married Ann Cole [2]
         Child: Tom [3]

    2. Ann Cole  (a:1:13)
       Year of birth unknown
       Year of death unknown
       Married John Webb [1]
         Child: Tom [3]

    Family 1, generation 2

    3. Tom  (a:5:3)
       Child of John Webb [1] and Ann Cole [2]
       Year of birth unknown
       Year of death unknown

    Family 2, generation 1

    4. Sam  (a:5:19)
       Year of birth unknown
       Year of death unknown
       Married Eve [5]

    5. Eve  (a:5:25)
       Year of birth unknown
       Year of death unknown
       Married Sam [4]

    CONTRADICTIONS

    None were found.

    UNCLEAR PLACES

    a:3:19: This line stops without reaching a name or another line.

    """
  expect_history([chart], opening + expected, exit_code: 1)
}

test "a colon isn't followed, and is no part of a name" with scenarios {
  chart = """
    John = Ann
         |
      +--+---+
      |      :
     Tom    Sam = Eve
    """
  expected = """
    1. John  (a:1:1)
       Year of birth unknown
       Year of death unknown
       Married Ann [2]
         Child: Tom [3]

    2. Ann  (a:1:8)
       Year of birth unknown
       Year of death unknown
       Married John [1]
         Child: Tom [3]

    Family 1, generation 2

    3. Tom  (a:5:2)
       Child of John [1] and Ann [2]
       Year of birth unknown
       Year of death unknown

    Family 2, generation 1

    4. Sam  (a:5:9)
       Year of birth unknown
       Year of death unknown
       Married Eve [5]

    5. Eve  (a:5:15)
       Year of birth unknown
       Year of death unknown
       Married Sam [4]

    CONTRADICTIONS

    None were found.

    UNCLEAR PLACES

    a:4:10: ":" isn't a name, or a line that can be followed.

    """
  expect_history([chart], opening + expected, exit_code: 1)
}

test "the ages at baptism and at marriage have their ranges" with scenarios {
  with_tool(() => {
    refused = run_command(
      each(
        "--max-baptism-age -1",
        "--max-baptism-age 10000",
        "--min-marriage-age 0",
        "--min-marriage-age 111",
        "--min-marriage-age 10000 --max-lifespan 9999",
        "--max-lifespan 11 --min-parent-age 5",
      ) + " in"
    )
    expect refused.exit_code == 2 and refused.stdout == ""
    allowed = each("--max-baptism-age 9999", "--min-marriage-age 1", "--min-marriage-age 110")
    expect run_command("{allowed} in").exit_code == 0
  })
}

test "a caption isn't a child, and a child in small letters is reported" with scenarios {
  chart = """
    Mary = John = Ann
         |      |
     no issue  (A) cont. overleaf
    """
  other = """
    (A) from sheet one
     |
    Tom = Sue
        |
       (B) SEE SHEET B

    (B) Children of Tom and Sue
     |
    Eve
    """
  expected = """
    1. John  (a:1:8)
       Year of birth unknown
       Year of death unknown
       Married Mary [2]
         Child: no issue [4]
       Married Ann [3]
         Child: Tom [5]

    2. Mary  (a:1:1)
       Year of birth unknown
       Year of death unknown
       Married John [1]
         Child: no issue [4]

    3. Ann  (a:1:15)
       Year of birth unknown
       Year of death unknown
       Married John [1]
         Child: Tom [5]

    Family 1, generation 2

    4. no issue  (a:3:2)
       Child of Mary [2] and John [1]
       Year of birth unknown
       Year of death unknown

    5. Tom  (b:3:1)
       Child of John [1] and Ann [3]
       Year of birth unknown
       Year of death unknown
       Married Sue [6]
         Child: Eve [7]

    6. Sue  (b:3:7)
       Year of birth unknown
       Year of death unknown
       Married Tom [5]
         Child: Eve [7]

    Family 1, generation 3

    7. Eve  (b:9:1)
       Child of Tom [5] and Sue [6]
       Year of birth unknown
       Year of death unknown

    CONTRADICTIONS

    None were found.

    UNCLEAR PLACES

    a:3:2: "no issue" begins with a small letter, so it may not be a name. It was read as a child.

    """
  expect_history([chart, other], opening + expected, exit_code: 1)
}

test "a mark under a lone parent's name doesn't merge him with his son" with scenarios {
  chart = """
    John = Ann
         |
        Tom
        (A)
    """
  other = """
    Tom
    (A)
     |
    Tom
    b. 1850
    """
  expected = """
    1. John  (a:1:1)
       Born between 1710 and 1822 (inferred)
         Not before 1710: 140 years before the birth of Tom [4], written 1850 at b:5:1
         Not after 1822: 28 years before the birth of Tom [4], written 1850 at b:5:1
       Died between 1779 and 1932 (inferred)
         Not before 1779: 71 years before the birth of Tom [4], written 1850 at b:5:1
         Not after 1932: 82 years after the birth of Tom [4], written 1850 at b:5:1
       Married Ann [2]
         Child: Tom [3]

    2. Ann  (a:1:8)
       Born between 1710 and 1822 (inferred)
         Not before 1710: 140 years before the birth of Tom [4], written 1850 at b:5:1
         Not after 1822: 28 years before the birth of Tom [4], written 1850 at b:5:1
       Died between 1779 and 1932 (inferred)
         Not before 1779: 71 years before the birth of Tom [4], written 1850 at b:5:1
         Not after 1932: 82 years after the birth of Tom [4], written 1850 at b:5:1
       Married John [1]
         Child: Tom [3]

    Family 1, generation 2

    3. Tom  (a:3:5, b:1:1)
       Child of John [1] and Ann [2]
       Born between 1780 and 1836 (inferred)
         Not before 1780: 70 years before the birth of Tom [4], written 1850 at b:5:1
         Not after 1836: 14 years before the birth of Tom [4], written 1850 at b:5:1
       Died between 1849 and 1946 (inferred)
         Not before 1849: 1 year before the birth of Tom [4], written 1850 at b:5:1
         Not after 1946: 96 years after the birth of Tom [4], written 1850 at b:5:1
       With someone unknown
         Child: Tom [4]

    Family 1, generation 3

    4. Tom  (b:4:1)
       Child of Tom [3]
       Born 1850
       Died between 1850 and 1960 (inferred)
         Not before 1850: the year of the birth of Tom [4], written 1850 at b:5:1
         Not after 1960: 110 years after the birth of Tom [4], written 1850 at b:5:1

    CONTRADICTIONS

    None were found.

    """
  expect_history([chart, other], opening + expected)
}

test "lines in box characters can cross, and each wife keeps her own child" with scenarios {
  chart = """
    Mary (1) = John = (2) Ann
             │      │
             └──────┼─────┐
                    │     │
                   Ben   Tom
    """
  expected = """
    1. John  (a:1:12)
       Year of birth unknown
       Year of death unknown
       Married (1) Mary [2]
         Child: Tom [4]
       Married (2) Ann [3]
         Child: Ben [5]

    2. Mary  (a:1:1)
       Year of birth unknown
       Year of death unknown
       Married John [1]
         Child: Tom [4]

    3. Ann  (a:1:19)
       Year of birth unknown
       Year of death unknown
       Married John [1]
         Child: Ben [5]

    Family 1, generation 2

    4. Tom  (a:5:22)
       Child of Mary [2] and John [1]
       Year of birth unknown
       Year of death unknown

    5. Ben  (a:5:16)
       Child of John [1] and Ann [3]
       Year of birth unknown
       Year of death unknown

    CONTRADICTIONS

    None were found.

    """
  expect_history([chart], opening + expected)
}

test "standard input can hold several sheets, and the limits are stated" with scenarios {
  expected = """
    FAMILY HISTORY

    Inferred years suppose that parents were 20 to 45 years old, and that nobody lived past 90.

    Family 1, generation 1

    1. Abe  (stdin:1:1)
       Born between 1785 and 1810 (inferred)
         Not before 1785: 45 years before the birth of Cy [3], written 1830 at stdin:7:1
         Not after 1810: 20 years before the birth of Cy [3], written 1830 at stdin:7:1
       Died between 1829 and 1900 (inferred)
         Not before 1829: 1 year before the birth of Cy [3], written 1830 at stdin:7:1
         Not after 1900: 70 years after the birth of Cy [3], written 1830 at stdin:7:1
       Married Bo [2]
         Child: Cy [3]

    2. Bo  (stdin:1:7)
       Born between 1785 and 1810 (inferred)
         Not before 1785: 45 years before the birth of Cy [3], written 1830 at stdin:7:1
         Not after 1810: 20 years before the birth of Cy [3], written 1830 at stdin:7:1
       Died between 1829 and 1900 (inferred)
         Not before 1829: 1 year before the birth of Cy [3], written 1830 at stdin:7:1
         Not after 1900: 70 years after the birth of Cy [3], written 1830 at stdin:7:1
       Married Abe [1]
         Child: Cy [3]

    Family 1, generation 2

    3. Cy  (stdin:6:1)
       Child of Abe [1] and Bo [2]
       Born 1830
       Died 1890

    CONTRADICTIONS

    None were found.

    """
  options = "--tab-width 4 --min-parent-age 20 --max-parent-age 45 --max-lifespan 90"
  charts = "Abe = Bo\n\t|\n   (A)\n\u{c}(A)\n |\nCy\n1830-1890\n"
  with_tool(() => {
    expect run_command("--this-year 2027 {options}", input: charts)
      == CommandResult { stdout: expected }
  })
}

test "a line that two couples share, and a mark with no partner, are unclear places"
    with scenarios {
  chart = """
    Al = Bo  Cy = Di
       +---+----+
           Ed

    Gus = Flo
        |
       (A)
    """
  expected = """
    1. Al  (a:1:1)
       Year of birth unknown
       Year of death unknown
       Married Bo [2]

    2. Bo  (a:1:6)
       Year of birth unknown
       Year of death unknown
       Married Al [1]

    Family 2, generation 1

    3. Cy  (a:1:10)
       Year of birth unknown
       Year of death unknown
       Married Di [4]

    4. Di  (a:1:15)
       Year of birth unknown
       Year of death unknown
       Married Cy [3]

    Family 3, generation 1

    5. Ed  (a:3:8)
       Year of birth unknown
       Year of death unknown

    Family 4, generation 1

    6. Gus  (a:5:1)
       Year of birth unknown
       Year of death unknown
       Married Flo [7]

    7. Flo  (a:5:7)
       Year of birth unknown
       Year of death unknown
       Married Gus [6]

    CONTRADICTIONS

    None were found.

    UNCLEAR PLACES

    a:2:4: This line hangs from more than one couple, so its children weren't given to any:
       Al and Bo, at a:1:4
       Cy and Di, at a:1:13
    a:7:4: Mark (A) isn't continued anywhere. Is a sheet missing?

    """
  expect_history([chart], opening + expected, exit_code: 1)
}

test "a mark leads to the same man if both have his birth, and otherwise to his son"
    with scenarios {
  chart = """
    Tom          Sam
    1800-1870     |
     |           (B)
    (A)
    """
  other = """
    (A)          (B)
     |            |
    Tom          Sam
    1800
    """
  expected = """
    1. Tom  (a:1:1, b:3:1)
       Born 1800
       Died 1870

    Family 2, generation 1

    2. Sam  (a:1:14)
       Year of birth unknown
       Year of death unknown
       With someone unknown
         Child: Sam [3]

    Family 2, generation 2

    3. Sam  (b:3:14)
       Child of Sam [2]
       Year of birth unknown
       Year of death unknown

    CONTRADICTIONS

    None were found.

    NOTES

    a:3:14: Mark (B) was read as leading from Sam to a child of the same name. If they're one person, type the mark beside both names in place of the line.
       The mark is also at b:1:14

    """
  expect_history([chart, other], opening + expected)
}

test "a lowest age for parents that's above the highest is refused by name" with scenarios {
  with_tool(() => {
    refused = run_command("--this-year 2027 --min-parent-age 71", input: "Al = Bo\n")
    expect refused.exit_code == 2 and refused.stdout == ""
    expect refused.stderr.contains("--min-parent-age")
  })
}
