// Tests who married whom, and in what order, when spouses are numbered.
import random
import server/scenarios
import ../helpers { reading, reading_anywhere, tree_of }
import ./command { expect_history, opening }

test "numbered spouses married the same person, even if the last has another spouse"
    with scenarios {
  chart = """
    John = (1) Mary = (2) Ann = Bob
         |          |         |
        Al         Bo        Cy
    """
  expected = """
    1. John  (a:1:1)
       Year of birth unknown
       Year of death unknown
       Married (1) Mary [2]
         Child: Al [5]
       Married (2) Ann [3]
         Child: Bo [6]

    2. Mary  (a:1:8)
       Year of birth unknown
       Year of death unknown
       Married John [1]
         Child: Al [5]

    3. Ann  (a:1:19)
       Year of birth unknown
       Year of death unknown
       Married John [1]
         Child: Bo [6]
       Married Bob [4]
         Child: Cy [7]

    4. Bob  (a:1:29)
       Year of birth unknown
       Year of death unknown
       Married Ann [3]
         Child: Cy [7]

    Family 1, generation 2

    5. Al  (a:3:5)
       Child of John [1] and Mary [2]
       Year of birth unknown
       Year of death unknown

    6. Bo  (a:3:16)
       Child of John [1] and Ann [3]
       Year of birth unknown
       Year of death unknown

    7. Cy  (a:3:26)
       Child of Ann [3] and Bob [4]
       Year of birth unknown
       Year of death unknown

    CONTRADICTIONS

    None were found.

    NOTES

    a:1:17: The numbered spouses in this row were all read as marrying the unnumbered person.

    """
  expect_history([chart], opening + expected)
}

test "no sign reaches past someone who is numbered on both sides" with scenarios {
  chart = """
    Mary = (1) John (2) = (2) Ann
         |              |
        Al             Bo
    """
  expected = """
    1. John  (a:1:8)
       Year of birth unknown
       Year of death unknown
       Married (1) Mary [2]
         Child: Al [4]
       Married Ann [3]
         Child: Bo [5]

    2. Mary  (a:1:1)
       Year of birth unknown
       Year of death unknown
       Married John [1]
         Child: Al [4]

    3. Ann  (a:1:23)
       Year of birth unknown
       Year of death unknown
       Married John [1]
         Child: Bo [5]

    Family 1, generation 2

    4. Al  (a:3:5)
       Child of Mary [2] and John [1]
       Year of birth unknown
       Year of death unknown

    5. Bo  (a:3:20)
       Child of John [1] and Ann [3]
       Year of birth unknown
       Year of death unknown

    CONTRADICTIONS

    None were found.

    """
  expect_history([chart], opening + expected)
}

test "a marriage number can go before the spouse's dates" with scenarios {
  chart = """
    John = Mary (1) 1802-1830 = Ann (2) 1810-1880
                              |
                             Tom
    """
  expected = """
    1. John  (a:1:1)
       Born between 1754 and 1830 (inferred)
         Not before 1754: 56 years before the birth of Ann [3], written 1810 at a:1:29
         Not after 1830: the year of the death of Mary [2], written 1830 at a:1:8
       Died between 1823 and 1940 (inferred)
         Not before 1823: 13 years after the birth of Ann [3], written 1810 at a:1:29
         Not after 1940: 110 years after the death of Mary [2], written 1830 at a:1:8
       Married (1) Mary [2]
       Married (2) Ann [3]
         Child: Tom [4]

    2. Mary  (a:1:8)
       Born 1802
       Died 1830
       Married John [1]

    3. Ann  (a:1:29)
       Born 1810
       Died 1880
       Married John [1]
         Child: Tom [4]

    Family 1, generation 2

    4. Tom  (a:3:26)
       Child of John [1] and Ann [3]
       Born between 1824 and 1880 (inferred)
         Not before 1824: 14 years after the birth of Ann [3], written 1810 at a:1:29
         Not after 1880: 70 years after the birth of Ann [3], written 1810 at a:1:29
       Died between 1824 and 1990 (inferred)
         Not before 1824: 14 years after the birth of Ann [3], written 1810 at a:1:29
         Not after 1990: 180 years after the birth of Ann [3], written 1810 at a:1:29

    CONTRADICTIONS

    None were found.

    NOTES

    a:1:27: The numbered spouses in this row were all read as marrying the unnumbered person.

    """
  expect_history([chart], opening + expected)
}

test "a number two spaces after a man with two wives is only for the next" with scenarios {
  chart = """
    Mary = John  (2) = Ann
    """
  expected = """
    1. John  (a:1:8)
       Year of birth unknown
       Year of death unknown
       Married Mary [2]
       Married (2) Ann [3]

    2. Mary  (a:1:1)
       Year of birth unknown
       Year of death unknown
       Married John [1]

    3. Ann  (a:1:20)
       Year of birth unknown
       Year of death unknown
       Married John [1]

    CONTRADICTIONS

    None were found.

    """
  expect_history([chart], opening + expected)
}

test "a marriage number over a spouse is reported, and isn't used" with scenarios {
  chart = """
    (2)          (1)
    Ann = John = Mary
        |      |
       Bo     Al
    """
  expected = """
    1. John  (a:2:7)
       Year of birth unknown
       Year of death unknown
       Married Ann [2]
         Child: Bo [4]
       Married Mary [3]
         Child: Al [5]

    2. Ann  (a:2:1)
       Year of birth unknown
       Year of death unknown
       Married John [1]
         Child: Bo [4]

    3. Mary  (a:2:14)
       Year of birth unknown
       Year of death unknown
       Married John [1]
         Child: Al [5]

    Family 1, generation 2

    4. Bo  (a:4:4)
       Child of Ann [2] and John [1]
       Year of birth unknown
       Year of death unknown

    5. Al  (a:4:11)
       Child of John [1] and Mary [3]
       Year of birth unknown
       Year of death unknown

    CONTRADICTIONS

    None were found.

    UNCLEAR PLACES

    a:1:1: "(2)" is over or under a marriage, so it wasn't used. Type it beside the spouse's name.
    a:1:14: "(1)" is over or under a marriage, so it wasn't used. Type it beside the spouse's name.

    """
  expect_history([chart], opening + expected, exit_code: 1)
}

// Joins the people with signs, and hangs a child from each. Returns each child's parents, and then
// each unclear place.
fn parents_along(people: [Text], above: Str = "", below: Str = "") -> List<Text> {
  row = people.join(" = ")
  under_signs = row.bytes.map(byte => if byte == '=' { u8('|') } else { u8(' ') }).utf8_lossy()
  text = [above.text(), row, below.text(), under_signs, under_signs.replace("|", "?")]
    .filter(line => not line.is_empty())
    .join("\n")
  tree = tree_of(text)
  tree.people.filter_map(child => {
    tree.families[try child.parents].parents
      .map(parent => tree.people[parent].name)
      .sorted()
      .join("=")
  })
    + tree.findings
      .filter(each => each.message.contains("over or under"))
      .map(each => "{each.place}")
}

// Each @ is a name, and each # its number.
const numbered_names: List<Text> = [
  "(#) @",
  "@ (#)",
  "@  (#)",
  "(#) @ 1802-1830",
  "@ 1802-1830 (#)",
  "@ (#) 1802-1830",
  "@ (#)  1802-1830",
  "@  (#) 1802-1830",
  "@  (#)  1802-1830",
  "@ (#), b. 3 May 1802",
  "@ (#) (1802-30)",
  "@ (#) d. young",
  "@ (#) (B#)",
  "@  (#) (B#)",
  "@ (B#) (#)",
  "(B#) (#) @",
  "@ (#) (B#) 1802-1830",
]

test "spouses whose numbers count up all married one person, however the row goes on" (seed: u32) {
  var rng = random.new(seed), number = 0
  var people: List<Text> = ["John"], expected = List<Text>()
  wives = ["Ann", "Di", "Eve", "Fay"].first_items(rng.between(2, 4))
  for wife in wives {
    number += rng.between(1, 2)
    form = numbered_names[rng.below(numbered_names.size)]
    people.push(form.replace("@", wife).replace("#", "{number}"))
    expected.push("{wife}=John")
  }

  // With a number that's new, Zak would be one more of John's.
  if rng.chance(0.7) {
    people.push(["Zak", "({number}) Zak", "Zak ({number})"][rng.below(3)])
    expected.push("{wives[wives.size - 1]}=Zak")
  }

  expect parents_along(people) == expected
  expect parents_along(people.reversed()) == expected.reversed()
}

test "someone who is numbered on both sides married both their neighbors" {
  (left, right) = (each("Ann", "Ann (1)", "Ann (2)"), each("Di", "(1) Di", "(2) Di", "(3) Di"))
  john = each("(1) John (2)", "(2) John (1)", "(1)  John  (2)", "(1) John (2) 1800-1870")
  expect parents_along([left, john, right]) == ["Ann=John", "Di=John"]
}

test "a number over or under any part of a marriage is reported, and changes nobody's parents" {
  (column, is_over) = (each(0..22), each(true, false))
  people: List<Text> = ["John", "Mary", "Ann"]
  uprights = "     |      |".pad_end(25)
  found = if is_over {
    parents_along(people, above: " ".repeat(column) + "(2)")
  } else {
    parents_along(people, below: "{uprights[..column]}(2){uprights[column + 3..]}")
  }

  expect found[..2] == ["John=Mary", "Ann=Mary"]
  expect found[2..].join("")
    == if column < 17 { "a:{if is_over { 1 } else { 2 }}:{column + 1}" } else { "" }
}

test "a number before a spouse's dates or mark is no part of their name or their dates" {
  after = each(" 1802-1830", ", b. 1802 in Leeds", " (1802-30)", " d. young", " d.  1830", " (B)")
  (layout, gap) = (each("Al = #", "# = Al"), each(" ", "  "))
  row = layout.replace("#", "Di{gap}(2){after}")
  expect reading_anywhere(row) == reading_anywhere(layout.replace("#", "Di{after}"))
  tree = tree_of(row)
  expect tree.families[0].ordinal?.number == 2
  expect tree.people.all(
    person => person.dates.all(written => not written.date.typed.contains("(2)"))
  )
}

test "a number under a spouse's dates is reported, unless it counts in its own row" {
  expect reading(["Al = Bo", "     1800", "     (2)"]) == "Al, Bo 1800; Al=Bo:; unclear a:3:6"
  row = each("Al = Bo  (2)", "Al =  (2)  Bo", "Al  (2)  = Bo")
  expect not reading([row, "Jonathan Webb = Di"]).contains("unclear")
  expect reading(["The Webbs", "=========", "   (2)"]) == "; note a:1:1"
}

test "a spouse is kept even if their initial and number make them look like a marriage date" {
  expect reading(["Al = M. (1) May 1815"]) == "Al, M. May 1815; Al=M. May:"
}
