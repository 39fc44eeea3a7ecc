import ./family
import ./grid { Sheet, scan }

// Shows the people with their years and remarks, then the families with their marriage dates and
// children, and then the findings.
fn reading(rows: [Str]) -> Text {
  tree = family.recover(scan([Sheet { file: "a", text: rows.join("\n") }]))
  people = tree.people.map(person => {
    years = person.dates.map(written => "{written.date.year}")
    ([person.name] + years + person.remarks.map(remark => "<{remark}>")).join(" ")
  })

  families = tree.families.map(couple => {
    parents = couple.parents.map(parent => tree.people[parent].name).join("=")
    children = couple.children.map(child => tree.people[child].name)
    ([parents + ":"] + couple.remarks.map(remark => "<{remark}>") + children).join(" ")
  })

  found = tree.findings.map(finding => "{finding.kind.name} {finding.place}")
  ([people.join(", ")] + families + found).join("; ")
}

test "a marriage date is the couple's past their upright, dates and remarks" {
  expect reading(["Al   = Bo", each("1790 |", "1790"), "  m. 1815", "     |", "     Cy"])
    == "Al 1790, Bo, Cy; Al=Bo: <m. 1815> Cy"
  expect reading(["Al   = Bo", "1790", "     |", "  m. 1815"]) == "Al 1790, Bo; Al=Bo: <m. 1815>"
  expect reading(["Al =    Bo", "farmer", "m. 1815", "   |", "   Cy"])
    == "Al <farmer>, Bo, Cy; Al=Bo: <m. 1815> Cy"
  expect reading(["Al === Bo", "   |", "   m. 1815", "   m. 1816", "    |", "    Cy"])
    == "Al, Bo, Cy; Al=Bo: <m. 1815> <m. 1816> Cy"
}

test "a bar can cross the upright above a marriage date" {
  expect reading([
    "Al = Bo = Cy",
    "   +----|-------+",
    "     m. 1815    Di",
    "        |",
    "        Ed",
  ]) == "Al, Bo, Cy, Di, Ed; Al=Bo: Di; Bo=Cy: <m. 1815> Ed"
}

test "a marriage date under a name is that person's remark" {
  expect reading(["Alfred   = Bo", "m. 1815"]) == "Alfred <m. 1815>, Bo; Alfred=Bo:"
  expect reading(["Al = Bo", "   |", "   Cy", " m. 1840"]) == "Al, Bo, Cy <m. 1840>; Al=Bo: Cy"
  expect reading(["Al = Bo", "   |", "  1816", " m. 1840"]) == "Al, Bo, ? 1816 <m. 1840>; Al=Bo: ?"
  expect reading(["Al      = Bo", "1790    |", "smith   Cy", "       m. 1840"])
    == "Al 1790 <smith>, Bo, Cy <m. 1840>; Al=Bo: Cy"
  expect reading(["Alfred Webb      = Bo", "smith  m. 1815"])
    == "Alfred Webb <smith> <m. 1815>, Bo; Alfred Webb=Bo:"
}

test "a name under a marriage date keeps its own dates and line" {
  expect reading(["Alfred = Bo", "    m. 1815", "    Cyril", "    1816", "       |", "       Di"])
    == "Alfred, Bo, Cyril 1816, Di; Alfred=Bo: <m. 1815>; Cyril: Di"
}

test "directly under the sign, a marriage date can be worded loosely" {
  date = each("m. at Ely, Easter 1815", "Married on 3 May 1815", "m. 1815 div. 1820")
  expect reading(["Al = Bo", date, "   |", "   Cy"]) == "Al, Bo, Cy; Al=Bo: <{date}> Cy"
}

test "a marriage date that's nobody's is unclear, and no line runs through it" {
  expect reading(["Al = Bo", "", "m. 1815"]) == "Al, Bo; Al=Bo:; unclear a:3:1"
  expect reading(["Al = Bo", "", "m. 1815", "   |", "   Cy"])
    == "Al, Bo, Cy; Al=Bo:; unclear a:3:1; unclear a:4:4; unclear a:4:4"
  expect reading(["Al", "|", "m. 1815", "|", "Cy"])
    == "Al, Cy; Al:; unclear a:3:1; unclear a:2:1; unclear a:4:1; unclear a:4:1"
  expect reading(["Al = Bo", "   +------+", "m. 1815   Cy"])
    == "Al, Bo, Cy; Al=Bo: Cy; unclear a:3:1"
  expect reading(["Al = m. 1815"]) == "Al; Al:; unclear a:1:4; unclear a:1:6"
  expect reading(["Al = Bo   Cy = Di", "          1790", "m. 1815"])
    == "Al, Bo, Cy 1790, Di; Al=Bo:; Cy=Di:; unclear a:3:1"
}

test "a marriage date under two signs is given to neither, and each couple keeps its line" {
  expect reading(["Al = Bo = Cy", "   m. 1815", "   |    |", "   Di   Ed"])
    == "Al, Bo, Cy, Di, Ed; Al=Bo: Di; Bo=Cy: Ed; unclear a:2:4"
  expect reading(["Al = Bo = Cy", "   |    |", "   m. 1815", "   |    |", "   Di   Ed"])
    == "Al, Bo, Cy, Di, Ed; Al=Bo: Di; Bo=Cy: Ed; unclear a:3:4"
}

test "spouses keep the dates and remarks that are below their marriage date" {
  expect reading(["Alfred = Bo", "    m. 1815", each("b. 1790  b. 1795", "b. 1790 b. 1795")])
    == "Alfred 1790, Bo 1795; Alfred=Bo: <m. 1815>"
  expect reading(["Al      = Bo", "b. 1790 | b. 1795", "     m. 1815", "d. 1850   d. 1860"])
    == "Al 1790 1850, Bo 1795 1860; Al=Bo: <m. 1815>"
  expect reading(["Al    = Bo", "   m. 1815", "smith | May 1795", "1790  Cy"])
    == "Al 1790 <smith>, Bo 1795, Cy; Al=Bo: <m. 1815> Cy"
  expect reading(["Al =       Bo", "m. 1815", "1790-1850", "   |", "   Cy"])
    == "Al 1790 1850, Bo, Cy; Al=Bo: <m. 1815> Cy"
}

test "the row of a marriage date costs the couple's neighbors no dates" {
  expect reading(["Al   = Bo   = Cy    Di", "  m. 1815", "1790   1795   1800  1805"])
    == "Al 1790, Bo 1795, Cy 1800, Di 1805; Al=Bo: <m. 1815>; Bo=Cy:; note a:1:21"
}

test "dates under a marriage date aren't given to a name in other columns" {
  expect reading(["Al   =   Bo", "  m. 1815", "   1816"])
    == "Al, Bo; Al=Bo: <m. 1815>; unclear a:3:4"
  expect reading(["Al = Bo", "m. 1815", "1790-1850"]) == "Al, Bo; Al=Bo: <m. 1815>; unclear a:3:1"
}

test "a couple's line goes on under any column of their marriage date" {
  margin = " ".repeat(each(0..7))
  line = each("  |", "+-+-+\n|   |", "┌─┴─┐", "__|__\n|   |", "-----\n|   |")
  (names, children) = if line == "  |" { ("  Cy", "Cy") } else { ("Cy  Di", "Cy Di") }
  below = "{line}\n{names}".lines().map(row => margin + row).join("\n")
  expect reading([each("Al   = Bo", "Al   = Bo\n     |"), "  m. 1815", below])
    == "Al, Bo, {children.replace(" ", ", ")}; Al=Bo: <m. 1815> {children}"
}

test "a mark can hang under any column of a marriage date" {
  mark = " ".repeat(each(0..9)) + each("(A)", "[A] see sheet 2")
  expect reading(["Al   = Bo", "  m. 1815", mark, "\u{c}(A)", " |", " Cy"])
    == "Al, Bo, Cy; Al=Bo: <m. 1815> Cy"
}

test "a line that misses a marriage date hangs from nobody" {
  expect reading(["Al = Bo", "m. 1815", "       |", "       Cy"])
    == "Al, Bo, Cy; Al=Bo: <m. 1815>; unclear a:3:8; unclear a:3:8"
}

test "a marriage date takes no child from a bar or a caption that passes under it" {
  below = each(
    "   +----------+\n              Di",
    "   |----------|\n              Di",
    "   └──────────┐\n              Di",
    "   +---------(A)\n\u{c}(A)\n |\n Di",
    "  (A) see sheet 2\n\u{c}(A)\n |\n Di",
  )
  expect reading(["Al = Bo    = Cy", "   |       |", "m. 1812  m. 1823", below])
    == "Al, Bo, Cy, Di; Al=Bo: <m. 1812> Di; Bo=Cy: <m. 1823>"
}

test "a marriage date takes no child from a line that it's typed over" {
  found = reading([
    "Al = Bo    Cy",
    "   |       |",
    "m. 1815 at Ludlow",
    each("   |       |", "   |      ++-"),
    "   Di      Ed",
  ])
  expect found.starts_with(
    "Al, Bo, Cy, Di, Ed; Al=Bo: <m. 1815 at Ludlow> Di; Cy:; unclear a:2:12;"
  )
}
