// These tests run the real main on a simulated machine.
import server/scenarios { CommandResult, run_command, start_command, write_file }

const remarried = """
  Mary = John = Ann
       | 1798 |
      Tom    Sue = Bob
             nurse
  """

fn with_tool(scene: fn()) {
  scenarios.run(main, autostart: false, files: [("in", remarried)], scene)
}

test "it writes a numbered history" with scenarios {
  expected = """
    FAMILY HISTORY

    Family 1, generation 1

    1. Al  (stdin:1:1)
       Born 1798
       Died c. 1870
       Married Bo [2]
         Child: Cy [3]

    2. Bo  (stdin:1:16)
       Born 3 May 1802
       Died 1880
       Remark: in York
       Married Al [1]
         Child: Cy [3]

    Family 1, generation 2

    3. Cy  (stdin:4:13)
       Child of Al [1] and Bo [2]
       Born 1830
       Died 1830-31

    CONTRADICTIONS

    None were found.

    """
  chart = """
    Al           = Bo
    1798-c. 1870 | b. 3 May 1802
                 | d. 1880 in York
                Cy
                1830-31
    """
  with_tool(() => {
    expect run_command("", input: chart) == CommandResult { stdout: expected }
  })
}

// The lines that begin a family's generation, or a person.
fn outline(history: Str) -> List<Text> {
  history.lines()
    .filter(line => line.starts_with("Family") or line.contains("  ("))
    .map(line => line.cut_text("  (").0.text())
}

test "each generation is numbered in turn, with spouses after those they married" with scenarios {
  with_tool(() => {
    write_file("other", "Zed = Amy")
    expect outline(run_command("in other").stdout) == [
      "Family 1, generation 1",
      "1. John",
      "2. Mary",
      "3. Ann",
      "Family 1, generation 2",
      "4. Tom",
      "5. Sue",
      "6. Bob",
      "Family 2, generation 1",
      "7. Zed",
      "8. Amy",
    ]
  })
}

test "an unclear chart, or one with nobody on it, exits with 1" with scenarios {
  with_tool(() => {
    unclear = run_command("", input: "Al = Bo\n   |\n")
    expect unclear.exit_code == 1
    expect unclear.stdout.contains("UNCLEAR PLACES\n\nstdin:2:4: This line stops")
    empty = run_command("")
    expect empty.exit_code == 1 and empty.stdout.contains("Nobody was found")
  })
}

test "tab stops can be set" with scenarios {
  with_tool(() => {
    chart = "Abe = Bo\n\t|\n\tCy"
    expect run_command("--tab-width 4", input: chart).stdout.contains("Child of Abe [1] and Bo [2]")
    expect not run_command("", input: chart).stdout.contains("Child of")
  })
}

test "a chart that can't be read stops the run" with scenarios {
  with_tool(() => {
    expect run_command("in x")
      == CommandResult { exit_code: 2, stderr: "families: \"x\": no such file or folder\n" }
    write_file("odd", each([u8(0xe9), 32], [u8(65), 0]))
    expect run_command("odd") == CommandResult {
      exit_code: 2,
      stderr: "families: \"odd\": not plain text; save it as text in UTF-8\n",
    }
  })
}

test "a reader that goes away ends the tool with 141" with scenarios {
  with_tool(() => {
    process = start_command("in")
    process.close_output()
    expect process.wait_for_exit(1m) == 141
  })
}
