// Tests how far an equals sign reaches when a spouse is typed under someone.
import random
import server/scenarios
import ../helpers { reading, tree_of }
import ./command { expect_history, opening }

test "a spouse who is typed under a child doesn't marry the next child along" with scenarios {
  chart = """
         John = Ann
              |
     +--------+-+-----------+
     |          |           |
    Sue        Tom         Eve
    b. 1820    = Mary      = Hal
               |
              Bob
    """
  expected = """
    1. John  (a:1:6)
       Born between 1750 and 1806 (inferred)
         Not before 1750: 70 years before the birth of Sue [3], written 1820 at a:6:1
         Not after 1806: 14 years before the birth of Sue [3], written 1820 at a:6:1
       Died between 1819 and 1916 (inferred)
         Not before 1819: 1 year before the birth of Sue [3], written 1820 at a:6:1
         Not after 1916: 96 years after the birth of Sue [3], written 1820 at a:6:1
       Married Ann [2]
         Child: Sue [3]
         Child: Tom [4]
         Child: Eve [5]

    2. Ann  (a:1:13)
       Born between 1750 and 1806 (inferred)
         Not before 1750: 70 years before the birth of Sue [3], written 1820 at a:6:1
         Not after 1806: 14 years before the birth of Sue [3], written 1820 at a:6:1
       Died between 1819 and 1916 (inferred)
         Not before 1819: 1 year before the birth of Sue [3], written 1820 at a:6:1
         Not after 1916: 96 years after the birth of Sue [3], written 1820 at a:6:1
       Married John [1]
         Child: Sue [3]
         Child: Tom [4]
         Child: Eve [5]

    Family 1, generation 2

    3. Sue  (a:5:1)
       Child of John [1] and Ann [2]
       Born 1820
       Died between 1820 and 1930 (inferred)
         Not before 1820: the year of the birth of Sue [3], written 1820 at a:6:1
         Not after 1930: 110 years after the birth of Sue [3], written 1820 at a:6:1

    4. Tom  (a:5:12)
       Child of John [1] and Ann [2]
       Born between 1764 and 1876 (inferred)
         Not before 1764: 56 years before the birth of Sue [3], written 1820 at a:6:1
         Not after 1876: 56 years after the birth of Sue [3], written 1820 at a:6:1
       Died between 1764 and 1986 (inferred)
         Not before 1764: 56 years before the birth of Sue [3], written 1820 at a:6:1
         Not after 1986: 166 years after the birth of Sue [3], written 1820 at a:6:1

    5. Eve  (a:5:24)
       Child of John [1] and Ann [2]
       Born between 1764 and 1876 (inferred)
         Not before 1764: 56 years before the birth of Sue [3], written 1820 at a:6:1
         Not after 1876: 56 years after the birth of Sue [3], written 1820 at a:6:1
       Died between 1764 and 1986 (inferred)
         Not before 1764: 56 years before the birth of Sue [3], written 1820 at a:6:1
         Not after 1986: 166 years after the birth of Sue [3], written 1820 at a:6:1

    Family 2, generation 1

    6. Mary  (a:6:14)
       Year of birth unknown
       Year of death unknown
       Married someone unknown
         Child: Bob [7]

    Family 2, generation 2

    7. Bob  (a:8:11)
       Child of Mary [6]
       Year of birth unknown
       Year of death unknown

    Family 3, generation 1

    8. Hal  (a:6:26)
       Year of birth unknown
       Year of death unknown
       Married someone unknown

    CONTRADICTIONS

    None were found.

    UNCLEAR PLACES

    a:6:12: This equals sign has a name on only one side. Type ? for an unknown spouse.
    a:6:24: This equals sign has a name on only one side. Type ? for an unknown spouse.

    """
  expect_history([chart], opening + expected, exit_code: 1)
}

// Types columns of rows side by side, two spaces apart where they're closest.
fn side_by_side(columns: [List<Text>]) -> List<Text> {
  var rows = List.filled(columns.map(column => column.size).max() else 0, "".text()), width = 0
  for column in columns {
    for at, text in column { rows[at] = rows[at].pad_end(width) + text }
    width = (rows.map(row => row.size).max() else 0) + 2
  }

  rows
}

// The ways to show that text is a person. Each # is their name.
const person_tops: List<Text> = ["|\n#", "\n# (A@)", "\n# = Jo", "\n#\nb. 1820", "|\n#\n(A@)"]

const rows_under_names: List<Text> = ["d. 1880", "1820-1880", "a farmer", "m. 1845", "see sheet 2"]

test "spouses who are typed under people marry nobody from another column" (seed: u32) {
  var rng = random.new(seed), columns = List<List<Text>>(), wives = 0
  for at in 0..3 {
    top = person_tops[rng.below(person_tops.size)].replace("#", "Thomas").replace("@", "{at}")
    var column = top.lines().map(row => row.text())
    for _ in 0..rng.below(3) {
      column.push(rows_under_names[rng.below(rows_under_names.size)])
    }

    (form, count) = (["= Di", "= (1) Di", "Di =", "== Di"][rng.below(4)], rng.below(3))
    for _ in 0..count {
      column.push(form)
      if form.starts_with("= ") and rng.chance(0.3) { column.push("  b. 1825") }
      if rng.chance(0.3) { column.push("m. 1850") }
    }

    wives += count
    columns.push(column)
  }

  tree = tree_of(side_by_side(columns).join("\n"))
  couples =
    tree.families.map(each => each.parents.map(parent => tree.people[parent].name).join("="))
  expect couples.all(couple => couple is "Di" | "Thomas=Jo")
  expect couples.count(couple => couple == "Di") == wives
  expect tree.findings.count(finding => finding.message.contains("only one side")) == wives
}

test "a sign under a person reaches one space, and any other sign as far as it has to" {
  expect reading(["|", "Thomas", "Al = Bo"]).contains("Al=Bo:")
  expect reading(["|", "Thomas", "Al  = Bo"]).contains("; Bo:; unclear a:3:5")
  expect reading(["Sue      Thomas = Jo", "b. 1820  (1) = Di"]).starts_with("Sue 1820, ")
  expect reading(["Tom =      Bob = Sue"]) == "Tom, Bob, Sue; Tom=Bob:; Bob=Sue:"
  title = each("The Webbs of Ludlow", "Webbs 1750-1900", "see sheet 2")
  expect reading([title, "John   =   Ann"]).starts_with("John, Ann; John=Ann:")
}

test "a sign is still under a person past a caption, or an earlier spouse's dates" {
  rows = each(["see sheet 2", "d. 1880"], ["= Eve", "  b. 1825"])
  expect reading([
    "Al = Bo   Thomas = Jo",
    "          {rows[0]}",
    "          {rows[1]}",
    "Sue       = Di",
  ]).contains("; Di:; ")
}

test "a sign under a person is reported if it's long, or if numbers would carry it further" {
  expect reading(["Sue      Tom = Jo", "b. 1820  === Di"]).contains("; Di:; unclear a:2:10")
  expect reading(["             Tom = Jo", "Sue = (1) Al = (2) Di"])
    .ends_with("; Sue=Al:; Di:; note a:2:14; unclear a:2:14")
}
