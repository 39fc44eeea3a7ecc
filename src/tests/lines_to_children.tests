// Tests lines that cross, are shared, stop short or can't be followed, and who's at their ends.
import server/scenarios
import ../helpers { reading, tree_of }
import ./command { expect_history, opening }

test "lines in box characters can cross, and each wife keeps her own child" with scenarios {
  chart = """
    Mary (1) = John = (2) Ann
             │      │
             └──────┼─────┐
                    │     │
                   Ben   Tom
    """
  expected = """
    1. John  (a:1:12)
       Year of birth unknown
       Year of death unknown
       Married (1) Mary [2]
         Child: Tom [4]
       Married (2) Ann [3]
         Child: Ben [5]

    2. Mary  (a:1:1)
       Year of birth unknown
       Year of death unknown
       Married John [1]
         Child: Tom [4]

    3. Ann  (a:1:19)
       Year of birth unknown
       Year of death unknown
       Married John [1]
         Child: Ben [5]

    Family 1, generation 2

    4. Tom  (a:5:22)
       Child of Mary [2] and John [1]
       Year of birth unknown
       Year of death unknown

    5. Ben  (a:5:16)
       Child of John [1] and Ann [3]
       Year of birth unknown
       Year of death unknown

    CONTRADICTIONS

    None were found.

    """
  expect_history([chart], opening + expected)
}

test "a line that two couples share, and a mark with no partner, are unclear places"
    with scenarios {
  chart = """
    Al = Bo  Cy = Di
       +---+----+
           Ed

    Gus = Flo
        |
       (A)
    """
  expected = """
    1. Al  (a:1:1)
       Year of birth unknown
       Year of death unknown
       Married Bo [2]

    2. Bo  (a:1:6)
       Year of birth unknown
       Year of death unknown
       Married Al [1]

    Family 2, generation 1

    3. Cy  (a:1:10)
       Year of birth unknown
       Year of death unknown
       Married Di [4]

    4. Di  (a:1:15)
       Year of birth unknown
       Year of death unknown
       Married Cy [3]

    Family 3, generation 1

    5. Ed  (a:3:8)
       Year of birth unknown
       Year of death unknown

    Family 4, generation 1

    6. Gus  (a:5:1)
       Year of birth unknown
       Year of death unknown
       Married Flo [7]

    7. Flo  (a:5:7)
       Year of birth unknown
       Year of death unknown
       Married Gus [6]

    CONTRADICTIONS

    None were found.

    UNCLEAR PLACES

    a:2:4: This line hangs from more than one couple, so its children weren't given to any:
       Al and Bo, at a:1:4
       Cy and Di, at a:1:13
    a:7:4: Mark (A) isn't continued anywhere. Is a sheet missing?

    """
  expect_history([chart], opening + expected, exit_code: 1)
}

test "a bar that just ends over a child is reported" with scenarios {
  chart = """
    John Webb = Ann Cole
              |
       +------+--------
       |
      Tom             Sam = Eve
    """
  expected = """
    1. John Webb  (a:1:1)
       Year of birth unknown
       Year of death unknown
       Married Ann Cole [2]
         Child: Tom [3]

    2. Ann Cole  (a:1:13)
       Year of birth unknown
       Year of death unknown
       Married John Webb [1]
         Child: Tom [3]

    Family 1, generation 2

    3. Tom  (a:5:3)
       Child of John Webb [1] and Ann Cole [2]
       Year of birth unknown
       Year of death unknown

    Family 2, generation 1

    4. Sam  (a:5:19)
       Year of birth unknown
       Year of death unknown
       Married Eve [5]

    5. Eve  (a:5:25)
       Year of birth unknown
       Year of death unknown
       Married Sam [4]

    CONTRADICTIONS

    None were found.

    UNCLEAR PLACES

    a:3:19: This line stops without reaching a name or another line.

    """
  expect_history([chart], opening + expected, exit_code: 1)
}

test "a colon isn't followed, and is no part of a name" with scenarios {
  chart = """
    John = Ann
         |
      +--+---+
      |      :
     Tom    Sam = Eve
    """
  expected = """
    1. John  (a:1:1)
       Year of birth unknown
       Year of death unknown
       Married Ann [2]
         Child: Tom [3]

    2. Ann  (a:1:8)
       Year of birth unknown
       Year of death unknown
       Married John [1]
         Child: Tom [3]

    Family 1, generation 2

    3. Tom  (a:5:2)
       Child of John [1] and Ann [2]
       Year of birth unknown
       Year of death unknown

    Family 2, generation 1

    4. Sam  (a:5:9)
       Year of birth unknown
       Year of death unknown
       Married Eve [5]

    5. Eve  (a:5:15)
       Year of birth unknown
       Year of death unknown
       Married Sam [4]

    CONTRADICTIONS

    None were found.

    UNCLEAR PLACES

    a:4:10: ":" isn't a name, or a line that can be followed.

    """
  expect_history([chart], opening + expected, exit_code: 1)
}

const unknown_strokes: List<Text> = [
  ":", "/", "\\", "v", "║", "╬", "╨", "/ \\", "v v", "\\v/", "::", "+:", "-:-",
]

test "a stroke that isn't known is reported once, wherever a line would have met it" {
  top = each(
    "",
    "\n       |",
    "\n       +",
    "\n1790-",
    "\n    m. 1815",
    "\n       |\n     1815",
    "\n       +---",
  )
  (stroke, row) = (each(unknown_strokes), top.count("\n") + 2)
  found = reading(["Alfred = Bo{top}", "       {stroke}", "      Sam = Eve"])
  [people, first, second, report] =
    found.split_text("; ").list() else panic("{found} has four parts")
  expect people.replace(" 1790", "") == "Alfred, Bo, Sam, Eve" and not first.contains("Sam")
  expect second == "Sam=Eve:" and report == "unclear a:{row}:8"
}

test "an unknown stroke under a bar or at its end is reported, and the other children are kept" {
  (bar, stroke) =
    (each("+--+----+", "+--+-----", "+--+--------", "+--+----", "┌──┴────┐"), each(unknown_strokes))
  expect reading(["Al = Bo", bar, "|       {stroke}", "Cy      Sam = Eve"])
    == "Al, Bo, Cy, Sam, Eve; Al=Bo: Cy; Sam=Eve:; unclear a:3:9"
  expect reading(["Al = Bo", "+--+--- {stroke}", "Cy      Sam = Eve"])
    == "Al, Bo, Cy, Sam, Eve; Al=Bo: Cy; Sam=Eve:; unclear a:2:9"
}

test "a run of strokes that aren't known is reported where the line meets it" {
  expect reading(["Al = Bo", "   |", "   :", "   :", "  Sam = Eve"])
    == "Al, Bo, Sam, Eve; Al=Bo:; Sam=Eve:; unclear a:3:4"
}

test "an unknown stroke that no line meets is only noted, and a name keeps such characters" {
  stroke = each(unknown_strokes)
  expect reading([stroke, "Sam = Eve"]) == "Sam, Eve; Sam=Eve:; note a:1:1"
  expect reading(["Sam = {stroke}"]).starts_with("Sam; Sam:; unclear a:1:5")
  name = each("V", "Viv", "vv", "Ann / Nan", "Otto v Bismarck")
  expect reading(["Al ╦ Bo", "   |", "   {name}", "   1800"])
    == "Al, Bo, {name} 1800; Al=Bo: {name}" + if name == "vv" { "; unclear a:3:4" } else { "" }
}

test "a child whose name begins with a small letter is kept and reported, however the line comes" {
  (name, is_name) = each(
    ("no issue", false),
    ("daughter", false),
    ("(twins)", false),
    ("élève", false),
    ("see sheet B", false),
    ("van Dyke", true),
    ("de la Mare", true),
    ("d'Arcy", true),
    ("Daughter", true),
    ("?", true),
  )
  chart = each(
    "Al = Bo\n   |\n   #",
    "Al\n |\n # = Cy",
    "Al = Bo\n+--+--+\nCy    #\n      b. 1820",
    "Al = Bo\n  (A)\n\n(A)\n |\n # (B)\n\n# (B) = Cy",
  )
  if name.starts_with("see") and chart.contains("(B)") { return }  // There it's a caption.
  tree = tree_of(chart.replace("#", name))
  expect tree.people.count(person => person.name == name and person.parents is not none) == 1
  expect tree.findings.count(finding => finding.kind == :unclear) == if is_name { 0 } else { 1 }
}
