// Tests the order and the wording of the history.
import server/scenarios { run_command, write_file }
import ./tests/command { undated_mother, with_tool }

// The lines that begin a family's generation, or a person.
fn outline(history: Str) -> List<Text> {
  history.lines()
    .filter(line => line.starts_with("Family") or line.contains("  ("))
    .map(line => line.cut_text("  (").0.text())
}

test "each generation is numbered in turn, with spouses after those they married" with scenarios {
  with_tool(() => {
    write_file("other", "Zed = Amy")
    expect outline(run_command("in other").stdout) == [
      "Family 1, generation 1",
      "1. John",
      "2. Mary",
      "3. Ann",
      "Family 1, generation 2",
      "4. Tom",
      "5. Sue",
      "6. Bob",
      "Family 2, generation 1",
      "7. Zed",
      "8. Amy",
    ]
  })
}

test "a missing year gets a range that names the dates it came from" with scenarios {
  expected = """
    2. Bo  (stdin:1:13)
       Born between 1770 and 1816 (inferred)
         Not before 1770: 70 years before the birth of Di [4], written c. 1845 at stdin:5:16 and taken as 1840
         Not after 1816: 14 years before the birth of Cy [3], written 1830 at stdin:5:6
       Died between 1839 and 1926 (inferred)
         Not before 1839: 1 year before the birth of Di [4], written c. 1845 at stdin:5:16 and taken as 1840
         Not after 1926: 96 years after the birth of Cy [3], written 1830 at stdin:5:6
    """
  with_tool(() => {
    run = run_command("--this-year 2027", input: undated_mother)
    expect run.exit_code == 0 and run.stdout.contains(expected)
    expect run.stdout.contains("Born c. 1845\n   Died between 1840 and 1960 (inferred)")
  })
}

test "open ranges, and people who may be living, are worded as such" with scenarios {
  (chart, wording) = each(
    ("Al\n1950", "May be living, or died 1950 or later (inferred)"),
    ("Al\n1916", "Died between 1916 and 2026 (inferred)"),
    ("Al\nd. bef. 1900", "Born 1900 or earlier (inferred)"),
    ("Al\n1800\n|\nBo\nd. 1814", "Born in 1814 (inferred)"),
    ("Al = Bo", "Year of birth unknown\n   Year of death unknown"),
  )
  with_tool(() => {
    expect run_command("--this-year 2027", input: chart).stdout.contains(wording)
  })
}

test "contradictory dates are listed with their places, left as written, and not built on"
    with scenarios {
  expected = """
    CONTRADICTIONS

    upper:2:1: These two dates don't fit together:
       - the birth of Al [1], written 1800 at upper:2:1
       - the birth of Cy [3], written 3 May 1820 at lower:6:2
       Al [1] must have been at least 14 when their child Bo [2] was born.
       Bo [2] must have been at least 14 when their child Cy [3] was born.

    """
  with_tool(() => {
    write_file("upper", "Al\n1800\n |\n(A)")
    write_file("lower", "(A)\n |\n Bo\n |\n Cy\n 3 May 1820")
    run = run_command("upper lower")
    expect run.exit_code == 1 and run.stdout.ends_with(expected)
    expect run.stdout.contains("Born 1800 (see the contradictions)")
    expect run.stdout.contains("Born 3 May 1820 (see the contradictions)")
    expect not run.stdout.contains("(inferred)")
  })
}

test "each kind of contradiction is explained" with scenarios {
  (chart, reason) = each(
    ("Al\n1870-1869", "Al [1] can't have died before being born."),
    ("Al\n1800-1911", "Al [1] can't have lived more than 110 years."),
    ("Al\n1800\n|\nBo\n1871", "Al [1] must have been at most 70 when their child Bo [2] was born."),
    ("Al\n-1828\n|\nBo\n1830", "Al [1] can't have died more than a year before their child Bo [2]"),
    ("Al   =  Bo\n-1828   1829", "Al [1] can't have died before their spouse Bo [2] was born."),
    (
      "Al (A)  Al (A)\n1800    1801",
      "written 1801 at stdin:2:9\n   - the birth of Al [1], written 1800",
    ),
    ("(A)\n |\n Al\n |\n Bo\n |\n(A)", "No dates could make all of these true:"),
  )
  with_tool(() => {
    run = run_command("", input: chart)
    expect run.exit_code == 1 and run.stdout.contains(reason)
  })
}
