// Tests the command's options, its input and its exit codes.
import server/scenarios { CommandResult, run_command, start_command, write_file }
import ./tests/command { undated_mother, with_tool }

test "the command writes a numbered history" with scenarios {
  expected = """
    FAMILY HISTORY

    Inferred years suppose that parents were 14 to 70 years old, and that nobody lived past 110.

    Family 1, generation 1

    1. Al  (stdin:1:1)
       Born 1798
       Died c. 1870
       Married Bo [2]
         Child: Cy [3]

    2. Bo  (stdin:1:16)
       Born 3 May 1802
       Died 1880
       Remark: in York
       Married Al [1]
         Child: Cy [3]

    Family 1, generation 2

    3. Cy  (stdin:4:13)
       Child of Al [1] and Bo [2]
       Born 1830
       Died 1830-31 (that is, 1831)

    CONTRADICTIONS

    None were found.

    """
  chart = """
    Al           = Bo
    1798-c. 1870 | b. 3 May 1802
                 | d. 1880 in York
                Cy
                1830-31
    """
  with_tool(() => {
    expect run_command("", input: chart) == CommandResult { stdout: expected }
  })
}

test "an unclear chart, or one with nobody on it, exits with 1" with scenarios {
  with_tool(() => {
    unclear = run_command("", input: "Al = Bo\n   |\n")
    expect unclear.exit_code == 1
    expect unclear.stdout.contains("UNCLEAR PLACES\n\nstdin:2:4: This line stops")
    empty = run_command("")
    expect empty.exit_code == 1 and empty.stdout.contains("Nobody was found")
  })
}

test "tab stops can be set" with scenarios {
  with_tool(() => {
    chart = "Abe = Bo\n\t|\n\tCy"
    expect run_command("--tab-width 4", input: chart).stdout.contains("Child of Abe [1] and Bo [2]")
    expect not run_command("", input: chart).stdout.contains("Child of")
  })
}

test "a chart that can't be read stops the run" with scenarios {
  with_tool(() => {
    expect run_command("in x")
      == CommandResult { exit_code: 2, stderr: "families: \"x\": no such file or folder\n" }
    write_file("odd", each([u8(0xe9), 32], [u8(65), 0]))
    expect run_command("odd") == CommandResult {
      exit_code: 2,
      stderr: "families: \"odd\": not plain text; save it as text in UTF-8\n",
    }
  })
}

test "a reader that goes away ends the tool with 141" with scenarios {
  with_tool(() => {
    process = start_command("in")
    process.close_output()
    expect process.wait_for_exit(1m) == 141
  })
}

test "the limits can be adjusted" with scenarios {
  with_tool(() => {
    limits = "--min-parent-age 20 --max-parent-age 45 --max-lifespan 90 --about 2"
    history = run_command(limits, input: undated_mother).stdout
    expect history.contains("Born between 1798 and 1810")
      and history.contains("Died between 1842 and 1900")
    expect run_command("--max-parent-age 29", input: undated_mother).exit_code == 1
    refused = run_command(
      each("--min-parent-age 71", "--min-parent-age 0", "--max-lifespan 13", "--about -1")
    )
    expect refused.exit_code == 2 and refused.stdout == ""
  })
}

test "this year is the clock's, unless an option gives it" with scenarios {
  (options, wording) = each(
    ("", "   Died between 1916 and 2026 (inferred)"),
    ("--this-year 2026", "   May be living, or died 1916 or later (inferred)"),
  )
  with_tool(() => {
    expect run_command(options, input: "Al\n1916").stdout.contains(wording)
  })
}

test "the ages at baptism and at marriage have their ranges" with scenarios {
  with_tool(() => {
    refused = run_command(
      each(
        "--max-baptism-age -1",
        "--max-baptism-age 10000",
        "--min-marriage-age 0",
        "--min-marriage-age 111",
        "--min-marriage-age 10000 --max-lifespan 9999",
        "--max-lifespan 11 --min-parent-age 5",
      ) + " in"
    )
    expect refused.exit_code == 2 and refused.stdout == ""
    allowed = each("--max-baptism-age 9999", "--min-marriage-age 1", "--min-marriage-age 110")
    expect run_command("{allowed} in").exit_code == 0
  })
}

test "standard input can hold several sheets, and the limits are stated" with scenarios {
  expected = """
    FAMILY HISTORY

    Inferred years suppose that parents were 20 to 45 years old, and that nobody lived past 90.

    Family 1, generation 1

    1. Abe  (stdin:1:1)
       Born between 1785 and 1810 (inferred)
         Not before 1785: 45 years before the birth of Cy [3], written 1830 at stdin:7:1
         Not after 1810: 20 years before the birth of Cy [3], written 1830 at stdin:7:1
       Died between 1829 and 1900 (inferred)
         Not before 1829: 1 year before the birth of Cy [3], written 1830 at stdin:7:1
         Not after 1900: 70 years after the birth of Cy [3], written 1830 at stdin:7:1
       Married Bo [2]
         Child: Cy [3]

    2. Bo  (stdin:1:7)
       Born between 1785 and 1810 (inferred)
         Not before 1785: 45 years before the birth of Cy [3], written 1830 at stdin:7:1
         Not after 1810: 20 years before the birth of Cy [3], written 1830 at stdin:7:1
       Died between 1829 and 1900 (inferred)
         Not before 1829: 1 year before the birth of Cy [3], written 1830 at stdin:7:1
         Not after 1900: 70 years after the birth of Cy [3], written 1830 at stdin:7:1
       Married Abe [1]
         Child: Cy [3]

    Family 1, generation 2

    3. Cy  (stdin:6:1)
       Child of Abe [1] and Bo [2]
       Born 1830
       Died 1890

    CONTRADICTIONS

    None were found.

    """
  options = "--tab-width 4 --min-parent-age 20 --max-parent-age 45 --max-lifespan 90"
  charts = "Abe = Bo\n\t|\n   (A)\n\u{c}(A)\n |\nCy\n1830-1890\n"
  with_tool(() => {
    expect run_command("--this-year 2027 {options}", input: charts)
      == CommandResult { stdout: expected }
  })
}

test "a lowest age for parents that's above the highest is refused by name" with scenarios {
  with_tool(() => {
    refused = run_command("--this-year 2027 --min-parent-age 71", input: "Al = Bo\n")
    expect refused.exit_code == 2 and refused.stdout == ""
    expect refused.stderr.contains("--min-parent-age")
  })
}
