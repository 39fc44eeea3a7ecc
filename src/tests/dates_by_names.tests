// Tests whose dates are whose, when they're typed after a name or under a remark.
import server/scenarios
import ../helpers { name_places, reading, reading_anywhere }
import ./command { expect_history, opening }

// Each _ is a gap of one or two spaces.
const spaced_dates: List<Text> = [
  "_1790",
  "_1790-1850",
  "_(1790-1850)",
  "_3 May 1790",
  "_c. 1790",
  "_b. 1790 in Leeds",
  "_+ 1850",
  "_? - 1850",
  "_b. 1790_d. 1850",
  " b. 1790_d. 1850",
  "_b._1790_died_1850",
  " d._1850",
  "_18O2-1850",
  "_d._?",
  "_bapt. 1790",
  "_b. 1790_bur._1850",
  " Buried_1850",
  "_b. 1790_died_young",
  " d._young",
  "_1790-1850_bur. 1851",
  "_chr._1790_buried at Ely",
]

test "dates two spaces after a name are read as they are with one" {
  (layout, name) = (each(name_places), each("John", "John Webb", "JOHN D.", "Jo (B)", "?"))
  for typed in spaced_dates {
    found = [" ", "  "].map(gap => {
      reading_anywhere(layout.replace("#", (name + typed.replace("_", gap)).pad_end(40)))
    })

    expect found[1] == found[0]
  }
}

test "dates after a name stay with another name, a line or a sign that they're under" {
  expect reading(["         Alfred = Bo", "Cy = Di  1790"])
    == "Alfred 1790, Bo, Cy, Di; Alfred=Bo:; Cy=Di:"
  expect reading(["Al =     Bo  b. 1790", "    Cy = Di  d. 1850"]).starts_with("Al, Bo 1790 1850, ")
  expect reading(["Al = Bo", "+--+-+", "Tom  1816-80"]) == "Al, Bo, Tom, ? 1816 1880; Al=Bo: Tom ?"
  date = each("1815", "m. 1815")
  expect reading(["Alfred  = Bo", "Webb  {date}"]) == "Alfred Webb, Bo; Alfred Webb=Bo: <{date}>"
}

test "only dates go with the name before them, and only from two spaces away" {
  name = each("June (1802-70)", "(1) Di 1802", "D. Cole 1802", "C", "?", "? 1802")
  expect reading(["Al = Bo  {name} = Cy"]).starts_with("Al, Bo, ")
  expect reading(["Al = Bo   1790"]) == "Al, Bo; Al=Bo:; unclear a:1:11"
  expect reading(["Al = Bo", "     smith  1790"]) == "Al, Bo <smith>; Al=Bo:; unclear a:2:13"
  above = each("", "farmer at Ely\n", "b. 1790 at Ely\n")
  left = if above.is_empty() { "May 1790" } else { "Mayor" }
  found = reading(["Jonathan Webb of Ludlow\n{above}{left}  d. 1850"])
  expect found.contains(" 1850") and not found.contains("unclear")
}

test "a spouse who is only dates is reported, unless a name, a mark or a line says who it is" {
  typed = each("1790", "1790-1850", "(b. 1790)", "d. 1850 in Leeds", "?-?", "d. ?", "d. young")
  row = each("{typed} = Ann", "{typed} (1) = Ann", "{typed}      = Ann\nd. 1860")
  expect reading([row]).ends_with("?=Ann:; unclear a:1:1")
  expect reading(["Ann = {typed} = Sue"]).ends_with("?=Sue:; unclear a:1:7")
  expect not reading([each("John", "Al\n|"), row]).contains("unclear")
  expect not reading(["(A) {typed} = Ann", "\u{c}John (A)"]).contains("unclear")
}

test "dates can be two spaces after a name" with scenarios {
  chart = """
    John Webb  1790-1850 = Ann Cole  (1795-1860)
                         |
                        Tom  b. 1816  d. 1880
    """
  expected = """
    1. John Webb  (a:1:1)
       Born 1790
       Died 1850
       Married Ann Cole [2]
         Child: Tom [3]

    2. Ann Cole  (a:1:24)
       Born 1795
       Died 1860
       Married John Webb [1]
         Child: Tom [3]

    Family 1, generation 2

    3. Tom  (a:3:21)
       Child of John Webb [1] and Ann Cole [2]
       Born 1816
       Died 1880

    CONTRADICTIONS

    None were found.

    """
  expect_history([chart], opening + expected)
}

test "a spouse who is only dates is reported" with scenarios {
  chart = """
    John Webb   1790-1850 = Ann Cole
                          | 1795-1860
                         Tom
                         1816-1880
    """
  expected = """
    1. ?  (a:1:13)
       Born 1790
       Died 1850
       Married Ann Cole [2]
         Child: Tom [3]

    2. Ann Cole  (a:1:25)
       Born 1795
       Died 1860
       Married ? [1]
         Child: Tom [3]

    Family 1, generation 2

    3. Tom  (a:3:22)
       Child of ? [1] and Ann Cole [2]
       Born 1816
       Died 1880

    CONTRADICTIONS

    None were found.

    UNCLEAR PLACES

    a:1:13: These dates have no name, so they were read as an unknown spouse.

    NOTES

    a:1:1: "John Webb" isn't joined to anything, so it wasn't read as a person.

    """
  expect_history([chart], opening + expected, exit_code: 1)
}

test "a year after a name that ends in D. isn't guessed at" with scenarios {
  chart = """
    JOHN WEBB D. 1870 = ANN COLE (D. 1860)
                      | B. 1795
                      |
                    JOHN D. 1816-1880
    """
  expected = """
    1. JOHN WEBB D. 1870  (a:1:1)
       Born between 1746 and 1802 (inferred)
         Not before 1746: 70 years before the birth of JOHN D. [3], written 1816 at a:4:17
         Not after 1802: 14 years before the birth of JOHN D. [3], written 1816 at a:4:17
       Died between 1815 and 1912 (inferred)
         Not before 1815: 1 year before the birth of JOHN D. [3], written 1816 at a:4:17
         Not after 1912: 96 years after the birth of JOHN D. [3], written 1816 at a:4:17
       Married ANN COLE [2]
         Child: JOHN D. [3]

    2. ANN COLE  (a:1:21)
       Born 1795
       Died 1860
       Married JOHN WEBB D. 1870 [1]
         Child: JOHN D. [3]

    Family 1, generation 2

    3. JOHN D.  (a:4:17)
       Child of JOHN WEBB D. 1870 [1] and ANN COLE [2]
       Born 1816
       Died 1880

    CONTRADICTIONS

    None were found.

    UNCLEAR PLACES

    a:1:1: The dates in "JOHN WEBB D. 1870" couldn't be read, so they weren't used.

    """
  expect_history([chart], opening + expected, exit_code: 1)
}

test "a year under a remark isn't a birth" with scenarios {
  chart = """
    John Webb = Ann Cole
    farmer    | 1795-1860
    1790-1850 |
            Thomas
            emigrated
            1850
    """
  expected = """
    1. John Webb  (a:1:1)
       Born 1790
       Died 1850
       Remark: farmer
       Married Ann Cole [2]
         Child: Thomas [3]

    2. Ann Cole  (a:1:13)
       Born 1795
       Died 1860
       Married John Webb [1]
         Child: Thomas [3]

    Family 1, generation 2

    3. Thomas  (a:4:9)
       Child of John Webb [1] and Ann Cole [2]
       Born between 1809 and 1851 (inferred)
         Not before 1809: 14 years after the birth of Ann Cole [2], written 1795 at a:2:13
         Not after 1851: 1 year after the death of John Webb [1], written 1850 at a:3:1
       Died between 1809 and 1961 (inferred)
         Not before 1809: 14 years after the birth of Ann Cole [2], written 1795 at a:2:13
         Not after 1961: 111 years after the death of John Webb [1], written 1850 at a:3:1
       Remark: emigrated
       Remark: 1850

    CONTRADICTIONS

    None were found.

    UNCLEAR PLACES

    a:6:9: The dates in "1850" couldn't be read, so they weren't used.

    """
  expect_history([chart], opening + expected, exit_code: 1)
}

test "someone whom no line reaches is still a person if their only year is under a remark" {
  expect reading(["Thomas", "emigrated", "1850"])
    == "Thomas <emigrated> <1850>; unclear a:3:1; note a:1:1"
  expect reading(["d. ?", "1850"]) == "; unclear a:1:1"
}

test "a year with a place under a remark shows a person, but a heading's year doesn't" {
  date = each("1850 at Leeds", "3 May 1850 at Leeds")
  expect reading(["Thomas", "emigrated", date])
    == "Thomas <emigrated> <{date}>; unclear a:3:1; note a:1:1"
  expect reading(["The Webbs", "taken from the", "1851 Census"]) == "; note a:1:1"
}
