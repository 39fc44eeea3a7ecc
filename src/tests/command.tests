// Helpers that run the real main on a simulated machine.
import server/scenarios { CommandResult, run_command, write_file }
import ../main

const remarried = """
  Mary = John = Ann
       | 1798 |
      Tom    Sue = Bob
             nurse
  """

pub fn with_tool(scene: fn()) {
  scenarios.run(main.main, autostart: false, files: [("in", remarried)], scene)
}

// Runs the command on the sheets, which it calls a and b, and compares all that it prints.
pub fn expect_history(sheets: [Str], history: Str, exit_code: Int = 0, options: Str = "") {
  files = ["a", "b"].first_items(sheets.size)
  with_tool(() => {
    for at, file in files { write_file(file, sheets[at]) }
    expect run_command("--this-year 2027 {options} {files.join(" ")}")
      == CommandResult { exit_code, stdout: history }
  })
}

pub const opening = """
  FAMILY HISTORY

  Inferred years suppose that parents were 14 to 70 years old, and that nobody lived past 110.

  Family 1, generation 1


  """

// The opening of a history in which a baptism, a burial or a marriage date was read.
pub fn longer_opening(baptism_age: Int = 5, marriage_age: Int = 12) -> Text {
  opening.replace(
    "110.\n",
    "110.\nThey also suppose baptism by age {baptism_age} unless a birth is written, burial by the "
      + "year after death, and marriage at {marriage_age} or older.\n",
  )
}

pub const undated_mother = """
  Al        = Bo
  1800-1870 |
       +----+----+
       Cy        Di
       1830      c. 1845
  """
