// Tests continuation marks on names and lines, and the captions beside them.
import server/scenarios
import ../helpers { reading, reading_anywhere }
import ./command { expect_history, opening }

test "a mark leads to the same man if both have his birth, and otherwise to his son"
    with scenarios {
  chart = """
    Tom          Sam
    1800-1870     |
     |           (B)
    (A)
    """
  other = """
    (A)          (B)
     |            |
    Tom          Sam
    1800
    """
  expected = """
    1. Tom  (a:1:1, b:3:1)
       Born 1800
       Died 1870

    Family 2, generation 1

    2. Sam  (a:1:14)
       Year of birth unknown
       Year of death unknown
       With someone unknown
         Child: Sam [3]

    Family 2, generation 2

    3. Sam  (b:3:14)
       Child of Sam [2]
       Year of birth unknown
       Year of death unknown

    CONTRADICTIONS

    None were found.

    NOTES

    a:3:14: Mark (B) was read as leading from Sam to a child of the same name. If they're one person, type the mark beside both names in place of the line.
       The mark is also at b:1:14

    """
  expect_history([chart, other], opening + expected)
}

test "a mark under a lone parent's name doesn't merge him with his son" with scenarios {
  chart = """
    John = Ann
         |
        Tom
        (A)
    """
  other = """
    Tom
    (A)
     |
    Tom
    b. 1850
    """
  expected = """
    1. John  (a:1:1)
       Born between 1710 and 1822 (inferred)
         Not before 1710: 140 years before the birth of Tom [4], written 1850 at b:5:1
         Not after 1822: 28 years before the birth of Tom [4], written 1850 at b:5:1
       Died between 1779 and 1932 (inferred)
         Not before 1779: 71 years before the birth of Tom [4], written 1850 at b:5:1
         Not after 1932: 82 years after the birth of Tom [4], written 1850 at b:5:1
       Married Ann [2]
         Child: Tom [3]

    2. Ann  (a:1:8)
       Born between 1710 and 1822 (inferred)
         Not before 1710: 140 years before the birth of Tom [4], written 1850 at b:5:1
         Not after 1822: 28 years before the birth of Tom [4], written 1850 at b:5:1
       Died between 1779 and 1932 (inferred)
         Not before 1779: 71 years before the birth of Tom [4], written 1850 at b:5:1
         Not after 1932: 82 years after the birth of Tom [4], written 1850 at b:5:1
       Married John [1]
         Child: Tom [3]

    Family 1, generation 2

    3. Tom  (a:3:5, b:1:1)
       Child of John [1] and Ann [2]
       Born between 1780 and 1836 (inferred)
         Not before 1780: 70 years before the birth of Tom [4], written 1850 at b:5:1
         Not after 1836: 14 years before the birth of Tom [4], written 1850 at b:5:1
       Died between 1849 and 1946 (inferred)
         Not before 1849: 1 year before the birth of Tom [4], written 1850 at b:5:1
         Not after 1946: 96 years after the birth of Tom [4], written 1850 at b:5:1
       With someone unknown
         Child: Tom [4]

    Family 1, generation 3

    4. Tom  (b:4:1)
       Child of Tom [3]
       Born 1850
       Died between 1850 and 1960 (inferred)
         Not before 1850: the year of the birth of Tom [4], written 1850 at b:5:1
         Not after 1960: 110 years after the birth of Tom [4], written 1850 at b:5:1

    CONTRADICTIONS

    None were found.

    """
  expect_history([chart, other], opening + expected)
}

test "a person's mark gives the same family under their label as beside their name" {
  (name, rows) = (each("Tom", "TOM Webb"), each("", "\nb. 1820", "\n1820-90\nfarmer"))
  (mark, child) = (each("(A)", "[A] from sheet one"), each("Tom", "Sue"))
  line = each(
    " |\n{child}",
    " |\n{child}\nb. 1850",
    " |\n +----+\n{child}  Di",
    " |\n(B)\n\n(B)\n |\n{child}",
  )
  other = each(
    "Al = Bo\n   |\n  Tom\n  (A)",
    "Al = Bo\n   |\n  Tom (A)",
    "(A)\nTom = Jo",
    "Tom\n(A)\n |\nEd",
  )
  expect reading_anywhere("{other}\n\u{c}{name}{rows}\n{mark}\n{line}")
    == reading_anywhere("{other}\n\u{c}{name} (A){rows}\n{line}")
}

test "a bar can hang from a mark under a name, whose caption can run on under a neighbor" {
  expect reading(["Tom (A) = Jo", "", "Tom", "(A)", " +----+", "Tom   Di"])
    .starts_with("Tom, Jo, Tom, Di; Tom=Jo:; Tom: Tom Di;")
  expect reading(["Tom (A)", "", "Tom   Alfred Webb = Bo", "(A) from sheet one", " |", "Di"])
    .starts_with("Tom, Alfred Webb, Bo, Di; Alfred Webb=Bo:; Tom: Di")
}

test "the words over a mark are a title if its partner isn't on a name that agrees" {
  upper = each("Al = Bo\n   |\n  (A)", "Al = Bo\n   |\n  Sue (A)")
  title = each("Tom", "The Webbs")
  expect reading([upper, "\u{c}{title}", "(A)", " |", "Sue"])
    .starts_with("Al, Bo, Sue; Al=Bo: Sue; note")
}

test "a caption isn't a child, and a child in small letters is reported" with scenarios {
  chart = """
    Mary = John = Ann
         |      |
     no issue  (A) cont. overleaf
    """
  other = """
    (A) from sheet one
     |
    Tom = Sue
        |
       (B) SEE SHEET B

    (B) Children of Tom and Sue
     |
    Eve
    """
  expected = """
    1. John  (a:1:8)
       Year of birth unknown
       Year of death unknown
       Married Mary [2]
         Child: no issue [4]
       Married Ann [3]
         Child: Tom [5]

    2. Mary  (a:1:1)
       Year of birth unknown
       Year of death unknown
       Married John [1]
         Child: no issue [4]

    3. Ann  (a:1:15)
       Year of birth unknown
       Year of death unknown
       Married John [1]
         Child: Tom [5]

    Family 1, generation 2

    4. no issue  (a:3:2)
       Child of Mary [2] and John [1]
       Year of birth unknown
       Year of death unknown

    5. Tom  (b:3:1)
       Child of John [1] and Ann [3]
       Year of birth unknown
       Year of death unknown
       Married Sue [6]
         Child: Eve [7]

    6. Sue  (b:3:7)
       Year of birth unknown
       Year of death unknown
       Married Tom [5]
         Child: Eve [7]

    Family 1, generation 3

    7. Eve  (b:9:1)
       Child of Tom [5] and Sue [6]
       Year of birth unknown
       Year of death unknown

    CONTRADICTIONS

    None were found.

    UNCLEAR PLACES

    a:3:2: "no issue" begins with a small letter, so it may not be a name. It was read as a child.

    """
  expect_history([chart, other], opening + expected, exit_code: 1)
}

test "neither a caption's capitals nor its last word changes how its neighbors are read" {
  expect reading(["Alfred = Bo", "   {each("See", "SEE")} (A) Cy", "   |"])
    == reading(["Alfred = Bo", "   see (A) Cy", "   |"])
  expect reading(["Al = Bo", "     See (A)  1830-"]) == reading(["Al = Bo", "     see (A)  1830-"])
  expect reading(["Al (A) see p. 123", "Bo  d. 1820"])
    == reading(["Al (A) see p. two", "Bo  d. 1820"])
  expect reading(["Al = Bo           Alfred = Di", "  (A) see sheet {each("B", "b")}     1815"])
    .contains("Alfred=Di: <1815>")
}
