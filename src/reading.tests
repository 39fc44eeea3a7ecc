// Tests of how whole charts are read, where that's the work of several modules.
import ./helpers { reading, reading_anywhere, tree_of }

const unknown_strokes: List<Text> = [
  ":", "/", "\\", "v", "║", "╬", "╨", "/ \\", "v v", "\\v/", "::", "+:", "-:-",
]

test "a stroke that isn't known is reported once, wherever a line would have met it" {
  top = each(
    "",
    "\n       |",
    "\n       +",
    "\n1790-",
    "\n    m. 1815",
    "\n       |\n     1815",
    "\n       +---",
  )
  (stroke, row) = (each(unknown_strokes), top.count("\n") + 2)
  found = reading(["Alfred = Bo{top}", "       {stroke}", "      Sam = Eve"])
  [people, first, second, report] =
    found.split_text("; ").list() else panic("{found} has four parts")
  expect people.replace(" 1790", "") == "Alfred, Bo, Sam, Eve" and not first.contains("Sam")
  expect second == "Sam=Eve:" and report == "unclear a:{row}:8"
}

test "an unknown stroke under a bar or at its end is reported, and the other children are kept" {
  (bar, stroke) =
    (each("+--+----+", "+--+-----", "+--+--------", "+--+----", "┌──┴────┐"), each(unknown_strokes))
  expect reading(["Al = Bo", bar, "|       {stroke}", "Cy      Sam = Eve"])
    == "Al, Bo, Cy, Sam, Eve; Al=Bo: Cy; Sam=Eve:; unclear a:3:9"
  expect reading(["Al = Bo", "+--+--- {stroke}", "Cy      Sam = Eve"])
    == "Al, Bo, Cy, Sam, Eve; Al=Bo: Cy; Sam=Eve:; unclear a:2:9"
}

test "a run of strokes that aren't known is reported where the line meets it" {
  expect reading(["Al = Bo", "   |", "   :", "   :", "  Sam = Eve"])
    == "Al, Bo, Sam, Eve; Al=Bo:; Sam=Eve:; unclear a:3:4"
}

test "an unknown stroke that no line meets is only noted, and a name keeps such characters" {
  stroke = each(unknown_strokes)
  expect reading([stroke, "Sam = Eve"]) == "Sam, Eve; Sam=Eve:; note a:1:1"
  expect reading(["Sam = {stroke}"]).starts_with("Sam; Sam:; unclear a:1:5")
  name = each("V", "Viv", "vv", "Ann / Nan", "Otto v Bismarck")
  expect reading(["Al ╦ Bo", "   |", "   {name}", "   1800"])
    == "Al, Bo, {name} 1800; Al=Bo: {name}" + if name == "vv" { "; unclear a:3:4" } else { "" }
}

test "a child whose name begins with a small letter is kept and reported, however the line comes" {
  (name, is_name) = each(
    ("no issue", false),
    ("daughter", false),
    ("(twins)", false),
    ("élève", false),
    ("see sheet B", false),
    ("van Dyke", true),
    ("de la Mare", true),
    ("d'Arcy", true),
    ("Daughter", true),
    ("?", true),
  )
  chart = each(
    "Al = Bo\n   |\n   #",
    "Al\n |\n # = Cy",
    "Al = Bo\n+--+--+\nCy    #\n      b. 1820",
    "Al = Bo\n  (A)\n\n(A)\n |\n # (B)\n\n# (B) = Cy",
  )
  if name.starts_with("see") and chart.contains("(B)") { return }  // There it's a caption.
  tree = tree_of(chart.replace("#", name))
  expect tree.people.count(person => person.name == name and person.parents is not none) == 1
  expect tree.findings.count(finding => finding.kind == :unclear) == if is_name { 0 } else { 1 }
}

test "neither a caption's capitals nor its last word changes how its neighbors are read" {
  expect reading(["Alfred = Bo", "   {each("See", "SEE")} (A) Cy", "   |"])
    == reading(["Alfred = Bo", "   see (A) Cy", "   |"])
  expect reading(["Al = Bo", "     See (A)  1830-"]) == reading(["Al = Bo", "     see (A)  1830-"])
  expect reading(["Al (A) see p. 123", "Bo  d. 1820"])
    == reading(["Al (A) see p. two", "Bo  d. 1820"])
  expect reading(["Al = Bo           Alfred = Di", "  (A) see sheet {each("B", "b")}     1815"])
    .contains("Alfred=Di: <1815>")
}

test "a person's mark gives the same family under their label as beside their name" {
  (name, rows) = (each("Tom", "TOM Webb"), each("", "\nb. 1820", "\n1820-90\nfarmer"))
  (mark, child) = (each("(A)", "[A] from sheet one"), each("Tom", "Sue"))
  line = each(
    " |\n{child}",
    " |\n{child}\nb. 1850",
    " |\n +----+\n{child}  Di",
    " |\n(B)\n\n(B)\n |\n{child}",
  )
  other = each(
    "Al = Bo\n   |\n  Tom\n  (A)",
    "Al = Bo\n   |\n  Tom (A)",
    "(A)\nTom = Jo",
    "Tom\n(A)\n |\nEd",
  )
  expect reading_anywhere("{other}\n\u{c}{name}{rows}\n{mark}\n{line}")
    == reading_anywhere("{other}\n\u{c}{name} (A){rows}\n{line}")
}

test "a bar can hang from a mark under a name, whose caption can run on under a neighbor" {
  expect reading(["Tom (A) = Jo", "", "Tom", "(A)", " +----+", "Tom   Di"])
    .starts_with("Tom, Jo, Tom, Di; Tom=Jo:; Tom: Tom Di;")
  expect reading(["Tom (A)", "", "Tom   Alfred Webb = Bo", "(A) from sheet one", " |", "Di"])
    .starts_with("Tom, Alfred Webb, Bo, Di; Alfred Webb=Bo:; Tom: Di")
}

test "the words over a mark are a title if its partner isn't on a name that agrees" {
  upper = each("Al = Bo\n   |\n  (A)", "Al = Bo\n   |\n  Sue (A)")
  title = each("Tom", "The Webbs")
  expect reading([upper, "\u{c}{title}", "(A)", " |", "Sue"])
    .starts_with("Al, Bo, Sue; Al=Bo: Sue; note")
}
