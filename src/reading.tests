// Tests of how whole charts are read, where that's the work of several modules.
import random
import ./helpers { name_places, reading, reading_anywhere, tree_of }

// Each _ is a gap of one or two spaces.
const spaced_dates: List<Text> = [
  "_1790",
  "_1790-1850",
  "_(1790-1850)",
  "_3 May 1790",
  "_c. 1790",
  "_b. 1790 in Leeds",
  "_+ 1850",
  "_? - 1850",
  "_b. 1790_d. 1850",
  " b. 1790_d. 1850",
  "_b._1790_died_1850",
  " d._1850",
  "_18O2-1850",
  "_d._?",
  "_bapt. 1790",
  "_b. 1790_bur._1850",
  " Buried_1850",
  "_b. 1790_died_young",
  " d._young",
  "_1790-1850_bur. 1851",
  "_chr._1790_buried at Ely",
]

test "dates two spaces after a name are read as they are with one" {
  (layout, name) = (each(name_places), each("John", "John Webb", "JOHN D.", "Jo (B)", "?"))
  for typed in spaced_dates {
    found = [" ", "  "].map(gap => {
      reading_anywhere(layout.replace("#", (name + typed.replace("_", gap)).pad_end(40)))
    })

    expect found[1] == found[0]
  }
}

test "dates after a name stay with another name, a line or a sign that they're under" {
  expect reading(["         Alfred = Bo", "Cy = Di  1790"])
    == "Alfred 1790, Bo, Cy, Di; Alfred=Bo:; Cy=Di:"
  expect reading(["Al =     Bo  b. 1790", "    Cy = Di  d. 1850"]).starts_with("Al, Bo 1790 1850, ")
  expect reading(["Al = Bo", "+--+-+", "Tom  1816-80"]) == "Al, Bo, Tom, ? 1816 1880; Al=Bo: Tom ?"
  date = each("1815", "m. 1815")
  expect reading(["Alfred  = Bo", "Webb  {date}"]) == "Alfred Webb, Bo; Alfred Webb=Bo: <{date}>"
}

test "only dates go with the name before them, and only from two spaces away" {
  name = each("June (1802-70)", "(1) Di 1802", "D. Cole 1802", "C", "?", "? 1802")
  expect reading(["Al = Bo  {name} = Cy"]).starts_with("Al, Bo, ")
  expect reading(["Al = Bo   1790"]) == "Al, Bo; Al=Bo:; unclear a:1:11"
  expect reading(["Al = Bo", "     smith  1790"]) == "Al, Bo <smith>; Al=Bo:; unclear a:2:13"
  above = each("", "farmer at Ely\n", "b. 1790 at Ely\n")
  left = if above.is_empty() { "May 1790" } else { "Mayor" }
  found = reading(["Jonathan Webb of Ludlow\n{above}{left}  d. 1850"])
  expect found.contains(" 1850") and not found.contains("unclear")
}

test "a spouse who is only dates is reported, unless a name, a mark or a line says who it is" {
  typed = each("1790", "1790-1850", "(b. 1790)", "d. 1850 in Leeds", "?-?", "d. ?", "d. young")
  row = each("{typed} = Ann", "{typed} (1) = Ann", "{typed}      = Ann\nd. 1860")
  expect reading([row]).ends_with("?=Ann:; unclear a:1:1")
  expect reading(["Ann = {typed} = Sue"]).ends_with("?=Sue:; unclear a:1:7")
  expect not reading([each("John", "Al\n|"), row]).contains("unclear")
  expect not reading(["(A) {typed} = Ann", "\u{c}John (A)"]).contains("unclear")
}

const unknown_strokes: List<Text> = [
  ":", "/", "\\", "v", "║", "╬", "╨", "/ \\", "v v", "\\v/", "::", "+:", "-:-",
]

test "a stroke that isn't known is reported once, wherever a line would have met it" {
  top = each(
    "",
    "\n       |",
    "\n       +",
    "\n1790-",
    "\n    m. 1815",
    "\n       |\n     1815",
    "\n       +---",
  )
  (stroke, row) = (each(unknown_strokes), top.count("\n") + 2)
  found = reading(["Alfred = Bo{top}", "       {stroke}", "      Sam = Eve"])
  [people, first, second, report] =
    found.split_text("; ").list() else panic("{found} has four parts")
  expect people.replace(" 1790", "") == "Alfred, Bo, Sam, Eve" and not first.contains("Sam")
  expect second == "Sam=Eve:" and report == "unclear a:{row}:8"
}

test "an unknown stroke under a bar or at its end is reported, and the other children are kept" {
  (bar, stroke) =
    (each("+--+----+", "+--+-----", "+--+--------", "+--+----", "┌──┴────┐"), each(unknown_strokes))
  expect reading(["Al = Bo", bar, "|       {stroke}", "Cy      Sam = Eve"])
    == "Al, Bo, Cy, Sam, Eve; Al=Bo: Cy; Sam=Eve:; unclear a:3:9"
  expect reading(["Al = Bo", "+--+--- {stroke}", "Cy      Sam = Eve"])
    == "Al, Bo, Cy, Sam, Eve; Al=Bo: Cy; Sam=Eve:; unclear a:2:9"
}

test "a run of strokes that aren't known is reported where the line meets it" {
  expect reading(["Al = Bo", "   |", "   :", "   :", "  Sam = Eve"])
    == "Al, Bo, Sam, Eve; Al=Bo:; Sam=Eve:; unclear a:3:4"
}

test "an unknown stroke that no line meets is only noted, and a name keeps such characters" {
  stroke = each(unknown_strokes)
  expect reading([stroke, "Sam = Eve"]) == "Sam, Eve; Sam=Eve:; note a:1:1"
  expect reading(["Sam = {stroke}"]).starts_with("Sam; Sam:; unclear a:1:5")
  name = each("V", "Viv", "vv", "Ann / Nan", "Otto v Bismarck")
  expect reading(["Al ╦ Bo", "   |", "   {name}", "   1800"])
    == "Al, Bo, {name} 1800; Al=Bo: {name}" + if name == "vv" { "; unclear a:3:4" } else { "" }
}

test "someone whom no line reaches is still a person if their only year is under a remark" {
  expect reading(["Thomas", "emigrated", "1850"])
    == "Thomas <emigrated> <1850>; unclear a:3:1; note a:1:1"
  expect reading(["d. ?", "1850"]) == "; unclear a:1:1"
}

test "a year with a place under a remark shows a person, but a heading's year doesn't" {
  date = each("1850 at Leeds", "3 May 1850 at Leeds")
  expect reading(["Thomas", "emigrated", date])
    == "Thomas <emigrated> <{date}>; unclear a:3:1; note a:1:1"
  expect reading(["The Webbs", "taken from the", "1851 Census"]) == "; note a:1:1"
}

// Types columns of rows side by side, two spaces apart where they're closest.
fn side_by_side(columns: [List<Text>]) -> List<Text> {
  var rows = List.filled(columns.map(column => column.size).max() else 0, "".text()), width = 0
  for column in columns {
    for at, text in column { rows[at] = rows[at].pad_end(width) + text }
    width = (rows.map(row => row.size).max() else 0) + 2
  }

  rows
}

// The ways to show that text is a person. Each # is their name.
const person_tops: List<Text> = ["|\n#", "\n# (A@)", "\n# = Jo", "\n#\nb. 1820", "|\n#\n(A@)"]

const rows_under_names: List<Text> = ["d. 1880", "1820-1880", "a farmer", "m. 1845", "see sheet 2"]

test "spouses who are typed under people marry nobody from another column" (seed: u32) {
  var rng = random.new(seed), columns = List<List<Text>>(), wives = 0
  for at in 0..3 {
    top = person_tops[rng.below(person_tops.size)].replace("#", "Thomas").replace("@", "{at}")
    var column = top.lines().map(row => row.text())
    for _ in 0..rng.below(3) {
      column.push(rows_under_names[rng.below(rows_under_names.size)])
    }

    (form, count) = (["= Di", "= (1) Di", "Di =", "== Di"][rng.below(4)], rng.below(3))
    for _ in 0..count {
      column.push(form)
      if form.starts_with("= ") and rng.chance(0.3) { column.push("  b. 1825") }
      if rng.chance(0.3) { column.push("m. 1850") }
    }

    wives += count
    columns.push(column)
  }

  tree = tree_of(side_by_side(columns).join("\n"))
  couples =
    tree.families.map(each => each.parents.map(parent => tree.people[parent].name).join("="))
  expect couples.all(couple => couple is "Di" | "Thomas=Jo")
  expect couples.count(couple => couple == "Di") == wives
  expect tree.findings.count(finding => finding.message.contains("only one side")) == wives
}

test "a sign under a person reaches one space, and any other sign as far as it has to" {
  expect reading(["|", "Thomas", "Al = Bo"]).contains("Al=Bo:")
  expect reading(["|", "Thomas", "Al  = Bo"]).contains("; Bo:; unclear a:3:5")
  expect reading(["Sue      Thomas = Jo", "b. 1820  (1) = Di"]).starts_with("Sue 1820, ")
  expect reading(["Tom =      Bob = Sue"]) == "Tom, Bob, Sue; Tom=Bob:; Bob=Sue:"
  title = each("The Webbs of Ludlow", "Webbs 1750-1900", "see sheet 2")
  expect reading([title, "John   =   Ann"]).starts_with("John, Ann; John=Ann:")
}

test "a sign is still under a person past a caption, or an earlier spouse's dates" {
  rows = each(["see sheet 2", "d. 1880"], ["= Eve", "  b. 1825"])
  expect reading([
    "Al = Bo   Thomas = Jo",
    "          {rows[0]}",
    "          {rows[1]}",
    "Sue       = Di",
  ]).contains("; Di:; ")
}

test "a sign under a person is reported if it's long, or if numbers would carry it further" {
  expect reading(["Sue      Tom = Jo", "b. 1820  === Di"]).contains("; Di:; unclear a:2:10")
  expect reading(["             Tom = Jo", "Sue = (1) Al = (2) Di"])
    .ends_with("; Sue=Al:; Di:; note a:2:14; unclear a:2:14")
}

// Joins the people with signs, and hangs a child from each. Returns each child's parents, and then
// each unclear place.
fn parents_along(people: [Text], above: Str = "", below: Str = "") -> List<Text> {
  row = people.join(" = ")
  under_signs = row.bytes.map(byte => if byte == '=' { u8('|') } else { u8(' ') }).utf8_lossy()
  text = [above.text(), row, below.text(), under_signs, under_signs.replace("|", "?")]
    .filter(line => not line.is_empty())
    .join("\n")
  tree = tree_of(text)
  tree.people.filter_map(child => {
    tree.families[try child.parents].parents
      .map(parent => tree.people[parent].name)
      .sorted()
      .join("=")
  })
    + tree.findings
      .filter(each => each.message.contains("over or under"))
      .map(each => "{each.place}")
}

// Each @ is a name, and each # its number.
const numbered_names: List<Text> = [
  "(#) @",
  "@ (#)",
  "@  (#)",
  "(#) @ 1802-1830",
  "@ 1802-1830 (#)",
  "@ (#) 1802-1830",
  "@ (#)  1802-1830",
  "@  (#) 1802-1830",
  "@  (#)  1802-1830",
  "@ (#), b. 3 May 1802",
  "@ (#) (1802-30)",
  "@ (#) d. young",
  "@ (#) (B#)",
  "@  (#) (B#)",
  "@ (B#) (#)",
  "(B#) (#) @",
  "@ (#) (B#) 1802-1830",
]

test "spouses whose numbers count up all married one person, however the row goes on" (seed: u32) {
  var rng = random.new(seed), number = 0
  var people: List<Text> = ["John"], expected = List<Text>()
  wives = ["Ann", "Di", "Eve", "Fay"].first_items(rng.between(2, 4))
  for wife in wives {
    number += rng.between(1, 2)
    form = numbered_names[rng.below(numbered_names.size)]
    people.push(form.replace("@", wife).replace("#", "{number}"))
    expected.push("{wife}=John")
  }

  // With a number that's new, Zak would be one more of John's.
  if rng.chance(0.7) {
    people.push(["Zak", "({number}) Zak", "Zak ({number})"][rng.below(3)])
    expected.push("{wives[wives.size - 1]}=Zak")
  }

  expect parents_along(people) == expected
  expect parents_along(people.reversed()) == expected.reversed()
}

test "someone who is numbered on both sides married both their neighbors" {
  (left, right) = (each("Ann", "Ann (1)", "Ann (2)"), each("Di", "(1) Di", "(2) Di", "(3) Di"))
  john = each("(1) John (2)", "(2) John (1)", "(1)  John  (2)", "(1) John (2) 1800-1870")
  expect parents_along([left, john, right]) == ["Ann=John", "Di=John"]
}

test "a number over or under any part of a marriage is reported, and changes nobody's parents" {
  (column, is_over) = (each(0..22), each(true, false))
  people: List<Text> = ["John", "Mary", "Ann"]
  uprights = "     |      |".pad_end(25)
  found = if is_over {
    parents_along(people, above: " ".repeat(column) + "(2)")
  } else {
    parents_along(people, below: "{uprights[..column]}(2){uprights[column + 3..]}")
  }

  expect found[..2] == ["John=Mary", "Ann=Mary"]
  expect found[2..].join("")
    == if column < 17 { "a:{if is_over { 1 } else { 2 }}:{column + 1}" } else { "" }
}

test "a number before a spouse's dates or mark is no part of their name or their dates" {
  after = each(" 1802-1830", ", b. 1802 in Leeds", " (1802-30)", " d. young", " d.  1830", " (B)")
  (layout, gap) = (each("Al = #", "# = Al"), each(" ", "  "))
  row = layout.replace("#", "Di{gap}(2){after}")
  expect reading_anywhere(row) == reading_anywhere(layout.replace("#", "Di{after}"))
  tree = tree_of(row)
  expect tree.families[0].ordinal?.number == 2
  expect tree.people.all(
    person => person.dates.all(written => not written.date.typed.contains("(2)"))
  )
}

test "a number under a spouse's dates is reported, unless it counts in its own row" {
  expect reading(["Al = Bo", "     1800", "     (2)"]) == "Al, Bo 1800; Al=Bo:; unclear a:3:6"
  row = each("Al = Bo  (2)", "Al =  (2)  Bo", "Al  (2)  = Bo")
  expect not reading([row, "Jonathan Webb = Di"]).contains("unclear")
  expect reading(["The Webbs", "=========", "   (2)"]) == "; note a:1:1"
}

test "a child whose name begins with a small letter is kept and reported, however the line comes" {
  (name, is_name) = each(
    ("no issue", false),
    ("daughter", false),
    ("(twins)", false),
    ("élève", false),
    ("see sheet B", false),
    ("van Dyke", true),
    ("de la Mare", true),
    ("d'Arcy", true),
    ("Daughter", true),
    ("?", true),
  )
  chart = each(
    "Al = Bo\n   |\n   #",
    "Al\n |\n # = Cy",
    "Al = Bo\n+--+--+\nCy    #\n      b. 1820",
    "Al = Bo\n  (A)\n\n(A)\n |\n # (B)\n\n# (B) = Cy",
  )
  if name.starts_with("see") and chart.contains("(B)") { return }  // There it's a caption.
  tree = tree_of(chart.replace("#", name))
  expect tree.people.count(person => person.name == name and person.parents is not none) == 1
  expect tree.findings.count(finding => finding.kind == :unclear) == if is_name { 0 } else { 1 }
}

test "neither a caption's capitals nor its last word changes how its neighbors are read" {
  expect reading(["Alfred = Bo", "   {each("See", "SEE")} (A) Cy", "   |"])
    == reading(["Alfred = Bo", "   see (A) Cy", "   |"])
  expect reading(["Al = Bo", "     See (A)  1830-"]) == reading(["Al = Bo", "     see (A)  1830-"])
  expect reading(["Al (A) see p. 123", "Bo  d. 1820"])
    == reading(["Al (A) see p. two", "Bo  d. 1820"])
  expect reading(["Al = Bo           Alfred = Di", "  (A) see sheet {each("B", "b")}     1815"])
    .contains("Alfred=Di: <1815>")
}

test "a person's mark gives the same family under their label as beside their name" {
  (name, rows) = (each("Tom", "TOM Webb"), each("", "\nb. 1820", "\n1820-90\nfarmer"))
  (mark, child) = (each("(A)", "[A] from sheet one"), each("Tom", "Sue"))
  line = each(
    " |\n{child}",
    " |\n{child}\nb. 1850",
    " |\n +----+\n{child}  Di",
    " |\n(B)\n\n(B)\n |\n{child}",
  )
  other = each(
    "Al = Bo\n   |\n  Tom\n  (A)",
    "Al = Bo\n   |\n  Tom (A)",
    "(A)\nTom = Jo",
    "Tom\n(A)\n |\nEd",
  )
  expect reading_anywhere("{other}\n\u{c}{name}{rows}\n{mark}\n{line}")
    == reading_anywhere("{other}\n\u{c}{name} (A){rows}\n{line}")
}

test "a bar can hang from a mark under a name, whose caption can run on under a neighbor" {
  expect reading(["Tom (A) = Jo", "", "Tom", "(A)", " +----+", "Tom   Di"])
    .starts_with("Tom, Jo, Tom, Di; Tom=Jo:; Tom: Tom Di;")
  expect reading(["Tom (A)", "", "Tom   Alfred Webb = Bo", "(A) from sheet one", " |", "Di"])
    .starts_with("Tom, Alfred Webb, Bo, Di; Alfred Webb=Bo:; Tom: Di")
}

test "the words over a mark are a title if its partner isn't on a name that agrees" {
  upper = each("Al = Bo\n   |\n  (A)", "Al = Bo\n   |\n  Sue (A)")
  title = each("Tom", "The Webbs")
  expect reading([upper, "\u{c}{title}", "(A)", " |", "Sue"])
    .starts_with("Al, Bo, Sue; Al=Bo: Sue; note")
}
