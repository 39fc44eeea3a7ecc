import random
import ./helpers { reading, tree_of }

test "a marriage date is the couple's past their upright, dates and remarks" {
  expect reading(["Al   = Bo", each("1790 |", "1790"), "  m. 1815", "     |", "     Cy"])
    == "Al 1790, Bo, Cy; Al=Bo: <m. 1815> Cy"
  expect reading(["Al   = Bo", "1790", "     |", "  m. 1815"]) == "Al 1790, Bo; Al=Bo: <m. 1815>"
  expect reading(["Al =    Bo", "farmer", "m. 1815", "   |", "   Cy"])
    == "Al <farmer>, Bo, Cy; Al=Bo: <m. 1815> Cy"
  expect reading(["Al === Bo", "   |", "   m. 1815", "   m. 1816", "    |", "    Cy"])
    == "Al, Bo, Cy; Al=Bo: <m. 1815> <m. 1816> Cy"
}

test "a bar can cross the upright above a marriage date" {
  expect reading([
    "Al = Bo = Cy",
    "   +----|-------+",
    "     m. 1815    Di",
    "        |",
    "        Ed",
  ]) == "Al, Bo, Cy, Di, Ed; Al=Bo: Di; Bo=Cy: <m. 1815> Ed"
}

test "a marriage date under a name is that person's remark" {
  expect reading(["Alfred   = Bo", "m. 1815"]) == "Alfred <m. 1815>, Bo; Alfred=Bo:"
  expect reading(["Al = Bo", "   |", "   Cy", " m. 1840"]) == "Al, Bo, Cy <m. 1840>; Al=Bo: Cy"
  expect reading(["Al = Bo", "   |", "  1816", " m. 1840"]) == "Al, Bo, ? 1816 <m. 1840>; Al=Bo: ?"
  expect reading(["Al      = Bo", "1790    |", "smith   Cy", "       m. 1840"])
    == "Al 1790 <smith>, Bo, Cy <m. 1840>; Al=Bo: Cy"
  expect reading(["Alfred Webb      = Bo", "smith  m. 1815"])
    == "Alfred Webb <smith> <m. 1815>, Bo; Alfred Webb=Bo:"
}

test "a name under a marriage date keeps its own dates and line" {
  expect reading(["Alfred = Bo", "    m. 1815", "    Cyril", "    1816", "       |", "       Di"])
    == "Alfred, Bo, Cyril 1816, Di; Alfred=Bo: <m. 1815>; Cyril: Di"
}

test "directly under the sign, a marriage date can be worded loosely, and is then reported" {
  date = each(
    "m. at Ely, Easter 1815",
    "Married on 3 May 1815",
    "m. 1815 div. 1820",
    "m. 1815 bur. 1850",
  )
  expect reading(["Al = Bo", date, "   |", "   Cy"])
    == "Al, Bo, Cy; Al=Bo: <{date}> Cy; unclear a:2:1"
}

test "a marriage date that runs into a birth or a death is reported, and the line goes on" {
  date = each("m. 1815 b. 1795", "m. 1815, d. c. 1860 in Ely", "(married 1815; died 1860)")
  expect reading(["Al = Bo", date, "   |", "   Cy"]) == "Al, Bo, Cy; Al=Bo: Cy; unclear a:2:1"
}

test "a marriage date that's nobody's is unclear, and no line runs through it" {
  expect reading(["Al = Bo", "", "m. 1815"]) == "Al, Bo; Al=Bo:; unclear a:3:1"
  expect reading(["Al = Bo", "", "m. 1815", "   |", "   Cy"])
    == "Al, Bo, Cy; Al=Bo:; unclear a:3:1; unclear a:4:4; unclear a:4:4"
  expect reading(["Al", "|", "m. 1815", "|", "Cy"])
    == "Al, Cy; Al:; unclear a:3:1; unclear a:2:1; unclear a:4:1; unclear a:4:1"
  expect reading(["Al = Bo", "   +------+", "m. 1815   Cy"])
    == "Al, Bo, Cy; Al=Bo: Cy; unclear a:3:1"
  expect reading(["Al = m. 1815"]) == "Al; Al:; unclear a:1:4; unclear a:1:6"
  expect reading(["Al = Bo   Cy = Di", "          1790", "m. 1815"])
    == "Al, Bo, Cy 1790, Di; Al=Bo:; Cy=Di:; unclear a:3:1"
}

test "a marriage date under two signs is given to neither, and each couple keeps its line" {
  expect reading(["Al = Bo = Cy", "   m. 1815", "   |    |", "   Di   Ed"])
    == "Al, Bo, Cy, Di, Ed; Al=Bo: Di; Bo=Cy: Ed; unclear a:2:4"
  expect reading(["Al = Bo = Cy", "   |    |", "   m. 1815", "   |    |", "   Di   Ed"])
    == "Al, Bo, Cy, Di, Ed; Al=Bo: Di; Bo=Cy: Ed; unclear a:3:4"
}

test "spouses keep the dates and remarks that are below their marriage date" {
  expect reading(["Alfred = Bo", "    m. 1815", each("b. 1790  b. 1795", "b. 1790 b. 1795")])
    == "Alfred 1790, Bo 1795; Alfred=Bo: <m. 1815>"
  expect reading(["Al      = Bo", "b. 1790 | b. 1795", "     m. 1815", "d. 1850   d. 1860"])
    == "Al 1790 1850, Bo 1795 1860; Al=Bo: <m. 1815>"
  expect reading(["Al    = Bo", "   m. 1815", "smith | May 1795", "*1790 |", "      Cy"])
    == "Al 1790 <smith>, Bo 1795, Cy; Al=Bo: <m. 1815> Cy"
  expect reading(["Al =       Bo", "m. 1815", "1790-1850", "   |", "   Cy"])
    == "Al 1790 1850, Bo, Cy; Al=Bo: <m. 1815> Cy"
}

test "the row of a marriage date costs the couple's neighbors no dates" {
  expect reading(["Al   = Bo   = Cy    Di", "  m. 1815", "1790   1795   1800  1805"])
    == "Al 1790, Bo 1795, Cy 1800, Di 1805; Al=Bo: <m. 1815>; Bo=Cy:; note a:1:21"
}

test "dates under a marriage date aren't given to a name in other columns" {
  expect reading(["Al   =   Bo", "  m. 1815", "   1816"])
    == "Al, Bo; Al=Bo: <m. 1815>; unclear a:3:4"
  expect reading(["Al = Bo", "m. 1815", "1790-1850"]) == "Al, Bo; Al=Bo: <m. 1815>; unclear a:3:1"
}

test "a couple's line goes on under any column of their marriage date" {
  margin = " ".repeat(each(0..7))
  line = each("  |", "+-+-+\n|   |", "┌─┴─┐", "__|__\n|   |", "-----\n|   |")
  (names, children) = if line == "  |" { ("  Cy", "Cy") } else { ("Cy  Di", "Cy Di") }
  below = "{line}\n{names}".lines().map(row => margin + row).join("\n")
  expect reading([each("Al   = Bo", "Al   = Bo\n     |"), "  m. 1815", below])
    == "Al, Bo, {children.replace(" ", ", ")}; Al=Bo: <m. 1815> {children}"
}

test "a mark can hang under any column of a marriage date" {
  mark = " ".repeat(each(0..9)) + each("(A)", "[A] see sheet 2")
  expect reading(["Al   = Bo", "  m. 1815", mark, "\u{c}(A)", " |", " Cy"])
    == "Al, Bo, Cy; Al=Bo: <m. 1815> Cy"
}

test "a line that misses a marriage date hangs from nobody" {
  expect reading(["Al = Bo", "m. 1815", "       |", "       Cy"])
    == "Al, Bo, Cy; Al=Bo: <m. 1815>; unclear a:3:8; unclear a:3:8"
}

test "a marriage date takes no child from a bar or a caption that passes under it" {
  below = each(
    "   +----------+\n              Di",
    "   |----------|\n              Di",
    "   └──────────┐\n              Di",
    "   +---------(A)\n\u{c}(A)\n |\n Di",
    "  (A) see sheet 2\n\u{c}(A)\n |\n Di",
  )
  expect reading(["Al = Bo    = Cy", "   |       |", "m. 1812  m. 1823", below])
    == "Al, Bo, Cy, Di; Al=Bo: <m. 1812> Di; Bo=Cy: <m. 1823>"
}

test "a marriage date takes no child from a line that it's typed over" {
  found = reading([
    "Al = Bo    Cy",
    "   |       |",
    "m. 1815 at Ludlow",
    each("   |       |", "   |      ++-"),
    "   Di      Ed",
  ])
  expect found.starts_with(
    "Al, Bo, Cy, Di, Ed; Al=Bo: <m. 1815 at Ludlow> Di; Cy:; unclear a:2:12;"
  )
}

test "a bare date is a birth if it covers every column of a name, and not if it leaves one" {
  expect reading(["Jo = Ann", "1790"]) == "Jo 1790, Ann; Jo=Ann:"
  expect reading(["Jo = Ann", " 1815"]) == "Jo, Ann; Jo=Ann: <1815>"
  expect reading(["Jo = Ann", "  (1795)"]) == "Jo, Ann 1795; Jo=Ann:"
  expect reading(["Jo = Ann", " (1815)"]) == "Jo, Ann; Jo=Ann: <(1815)>"
  expect reading(["? = Ann", "1790"]) == "? 1790, Ann; ?=Ann:"
  expect reading(["Ann = 山田", "   (1795)"]) == "Ann, 山田; Ann=山田: <(1795)>"
  expect reading(["Ann = 山田", "    (1795)"]) == "Ann, 山田 1795; Ann=山田:"
  expect reading(["Al = (1) Jo = (2) Ann", "         1790"]).starts_with("Al, Jo 1790, Ann;")
}

test "a name's columns take in all its rows, and leave out its number, mark and dates" {
  expect reading(["(1) Jo = Ann", "    1790"]) == "Jo 1790, Ann; Jo=Ann:"
  expect reading(["(A) Jo = Ann", "    1790", "\u{c}Jo (A)"]) == "Jo 1790, Ann; Jo=Ann:"
  expect reading(["Ann = Jo d. 1850", "    1790"]) == "Ann, Jo 1850 1790; Ann=Jo:"
  expect reading(["   Jo = Ann", "Ashby", "   1815"]) == "Jo Ashby, Ann; Jo Ashby=Ann: <1815>"
}

test "a mark that stands for a spouse counts as their name" {
  expect reading(["(A) = Ann", "(1790)", "\u{c}Jo (A)"]) == "Jo 1790, Ann; Jo=Ann:"
  expect reading(["(A) = Ann", "  1815", "\u{c}Jo (A)"]) == "Jo, Ann; Jo=Ann: <1815>"
}

test "a bare date below the couple's marriage date is someone's birth" {
  date = each("m. 1815", "1815")
  expect reading(["Alfred = Bo", "     {date}", "    1790"])
    == "Alfred 1790, Bo; Alfred=Bo: <{date}>"
  expect reading(["Alfred = Bo", "     {date}", "       |", "     1816", "       |", "       Di"])
    == "Alfred, Bo, ? 1816, Di; Alfred=Bo: <{date}> ?; ?: Di"
}

test "a bare date that an upright ends at is a child, unless a line goes on under it" {
  upper = "Alfred = Bo\n       |\n     1816"
  expect reading([upper]) == "Alfred, Bo, ? 1816; Alfred=Bo: ?"
  expect reading([upper, "     d. 1820"]) == "Alfred, Bo, ? 1816 1820; Alfred=Bo: ?"
  expect reading([upper, "    (A) = Cy", "\u{c}Di (A)"])
    == "Alfred, Bo, ? 1816, Di, Cy; Alfred=Bo: ?; Di=Cy:"
  line = each("       |\n       Cy", "     |\n     Cy", "+-------\nCy", "   (A)\n\u{c}(A)\n |\n Cy")
  expect reading([upper, line]) == "Alfred, Bo, Cy; Alfred=Bo: <1816> Cy"
}

test "another couple's line that passes under a child with no name doesn't go on from it" {
  below = each(
    "   +-----------------+\n                     Di",
    "   +------------+\n                Di",
    "   └─────────────────┐\n                     Di",
    "   +------------(A)\n\u{c}(A)\n |\n Di",
  )
  expect reading(["Al = Bo Cole = Cyril", "   |         |", "   |        1816", below])
    == "Al, Bo Cole, Cyril, ? 1816, Di; Al=Bo Cole: Di; Bo Cole=Cyril: ?"
}

test "a line from another sheet that passes under a child with no name doesn't go on from it" {
  expect reading([
    "     Alfred = Bo",
    "            |-----+",
    "           1816   Cy",
    "(A)-------------+",
    "                Di",
    "\u{c}Ed = Flo\n  (A)",
  ]) == "Alfred, Bo, ? 1816, Cy, Di, Ed, Flo; Alfred=Bo: ? Cy; Ed=Flo: Di"
}

test "a couple's line can go on from a bare date across another's bar" {
  expect reading([
    "Al = Bo Cole = Cyril",
    "   |         |",
    "   |        1815",
    "   +---------{each("|", "-")}-----+",
    "             |     Di",
    "             Ed",
  ]) == "Al, Bo Cole, Cyril, Di, Ed; Al=Bo Cole: Di; Bo Cole=Cyril: <1815> Ed"
}

test "a bare date with no upright over it needs no line under it" {
  expect reading(["Alfred    = Bo", "1790-1850", "        1815"])
    == "Alfred 1790 1850, Bo; Alfred=Bo: <1815>"
}

test "a bare date that's clear of the sign, or out of its reach, isn't the couple's" {
  expect reading(["Alfred = Bo", "   1790"]) == "Alfred 1790, Bo; Alfred=Bo:"
  expect reading(["Alfred = Bo", "", "     1815"]) == "Alfred, Bo; Alfred=Bo:; unclear a:3:6"
  expect reading(["Alfred = Bo", "       |", "       Cy", "     1816", "       |", "       Di"])
    == "Alfred, Bo, Cy 1816, Di; Alfred=Bo: Cy; Cy: Di"
}

test "a bare date beside another sign is still a spouse" {
  expect reading(["Alfred = Bo", "       |", "     1816 = Cy", "       |", "       Di"])
    .starts_with("Alfred, Bo, ? 1816, Cy, Di; Alfred=Bo: ?; ?=Cy:; ?: Di;")
}

test "a date keeps its word across two spaces" {
  expect reading(["Alfred Webb = Bo", "b.   3/5/1790"]) == "Alfred Webb 1790, Bo; Alfred Webb=Bo:"
}

test "a mark beside a bare date isn't a word such as b. or d." {
  mark = "({Char(u8(each(65..=90)))})"
  expect reading([
    "Mary Hale = John Ashby   =   Ann Roe",
    "          |              |",
    "         {mark}           1832",
    "                         |",
    "                        Tom",
    "",
    " {mark}",
    "  |",
    " Sam",
  ])
    == "Mary Hale, John Ashby, Ann Roe, Tom, Sam; Mary Hale=John Ashby: Sam; "
      + "John Ashby=Ann Roe: <1832> Tom"
}

const neighbors: List<Text> = [
  "(B)", "[D]", "(C)", "(M)", "(B2)", "see (D)", "Di (B)", "D. Webb", "M. Webb", "Di", "?", "(2)",
  "smith", "1790", "b. 1790", "d. 1850", "1790-", "m. 1820", "|", "+--+", "Di = Ed",
]

test "a marriage date reads as an upright would, whatever is beside it" {
  date = each("1815", "(c. 1815)", "m. 1815")
  (neighbor, is_on_left) = (each(neighbors), each(true, false))
  (left, right) = if is_on_left { (neighbor, "") } else { ("", neighbor) }
  var rows: List<Text> = ["Alfred = Bo Cole", "       |", "       |", "       |", "       Cy"]
  for edit row in rows { row = " ".repeat(10) + row }
  at = each(1, 2)
  rows[at] = "{left.pad_end(17)}{"|".pad_end(12)}{right}"
  plain = reading(rows)
  rows[at] = "{left.pad_end(15)}{date.pad_end(14)}{right}"
  expect plain.contains("Alfred=Bo Cole: Cy")
  expect reading(rows) == plain.replace("Alfred=Bo Cole:", "Alfred=Bo Cole: <{date}>")
}

test "a bare date doesn't make a heading of the name over it" {
  date = each("May 1815", "3 May 1815", "[1815]")
  expect reading(["Alfred Webb = Bo Cole", "smith   {date}"])
    == "Alfred Webb <smith>, Bo Cole; Alfred Webb=Bo Cole: <{date}>"
}

test "a bare date under two signs is given to neither couple" {
  expect reading(["Al  = Bo = Cy", "   Robinson", "    (1815)", "    |    |", "    Di   Ed"])
    == "Al, Bo Robinson, Cy, Di, Ed; Al=Bo Robinson: Di; Bo Robinson=Cy: Ed; unclear a:3:5"
}

const couple_rows: List<Text> = [
  "Alfred Webb = Bo Cole",
  "Alfred      =      Bo",
  "         Al = Bo",
  "Alfred Webb = Bo   = Cy",
  "    Alfred === (2) Bo",
]

const scraps: List<Text> = [
  "|", "|", "|", "+--+--+", "--|--", "-----", "(A)", "Cy", "smith", "1790", "1790-1850", "m. 1820",
]

// A couple with their sign in column 12, and then rows of scraps, with `date` under the sign in
// one.
fn jumble(seed: u32, date: Str) -> List<Text> {
  var rng = random.new(seed), rows: List<Text> = [couple_rows[rng.below(couple_rows.size)]]
  date_row = rng.between(1, 3)
  for row in 1..6 {
    middle = if row == date_row { date } else { scraps[rng.below(scraps.size)] }
    left = if rng.chance(0.5) { "" } else { scraps[rng.below(scraps.size)].first_bytes(4) }
    right = if rng.chance(0.5) { "" } else { scraps[rng.below(scraps.size)] }
    rows.push("{left.pad_end(12 - rng.below(min(middle.size, 7)))}{middle}  {right}")
  }

  rows + ["\u{c}(A)\n |\n Di"]
}

test "a bare date that's a marriage date reads as it would with its word" (seed: u32) {
  (bare, worded) = each(
    ("(1815)", "m.1815"),
    ("May 1815", "m.3/1815"),
    ("3 May 1815", "m May 1815"),
    ("(1815) at Ely", "m.1815 at Ely"),
  )
  found = reading(jumble(seed, bare))
  (_people, families) = found.cut(';')
  if families?.contains("<{bare}>") == true {
    expect found.replace(bare, worded) == reading(jumble(seed, worded))
  }
}

test "a birth, a death or a lifespan is never a marriage date" (seed: u32) {
  date = each("b. 1815", "d.1815", "(b. c. 1815)", "died 1815", "*1815", "1815-", "1815-50")
  before = if date.starts_with("1815") { "" } else { each("", "m. 1812 ", "Married, ", "M. Webb ") }
  tree = tree_of(jumble(seed, before + date).join("\n"))
  expect not tree.families.any(couple => couple.dates.any(given => given.text.contains("1815")))
}

test "a birth or a death that's parted from its word is still no marriage date" {
  word = each("b.", "d.", "d. c.", "d. 3 May", "bap.", "chr.", "buried")
  date = each("{word.pad_start(8)}  1850", "{word.pad_start(11)}\n          1850")
  expect reading(["Alfred Webb =    Bo Cole", date])
    == "Alfred Webb 1850, Bo Cole; Alfred Webb=Bo Cole:"
  expect reading(["Alfred {word} = Bo", "1850".pad_start(word.size + 9)])
    == "Alfred 1850, Bo; Alfred=Bo:"
}

const places: List<Text> = [" at Leeds", " in church", " Leeds", ", St Mary's", " - near Ludlow"]

test "a bare date with a place is the couple's wherever it would be with its word" {
  (date, place) = (each("1815", "3 May 1815", "c. 1815", "1815?"), each(places))
  for text in ["{date}{place}", "({date}){place}", "[{date}{place}]", "m. {date}{place}"] {
    for above in ["", "\n1790         |"] {
      for below in ["|\n             Cy", "+--+\n                Cy"] {
        found = reading([
          "Alfred Webb  ={"Bo Cole".pad_start(40)}{above}",
          "            {text}",
          "             {below}",
        ])
        expect found.replace(" 1790", "")
          == "Alfred Webb, Bo Cole, Cy; Alfred Webb=Bo Cole: <{text}> Cy"
      }
    }
  }
}

test "a date with a place is a birth where a bare date would be" {
  date = "May 1790 at Ely"
  expect reading(["Alfred Webb      = Bo", date])
    == "Alfred Webb 1790 <at Ely>, Bo; Alfred Webb=Bo:"
  expect reading(["Jo =             Ann", date]) == "Jo 1790 <at Ely>, Ann; Jo=Ann:"
  expect reading(["Alfred  =        Bo", "     m. 1815", "  {date}"])
    == "Alfred 1790 <at Ely>, Bo; Alfred=Bo: <m. 1815>"
  expect reading(["Alfred  =        Bo", "        |", "  {date}"])
    == "Alfred, Bo, ? 1790 <at Ely>; Alfred=Bo: ?"
}

test "only a place can follow a bare marriage date" {
  rest = each(
    "- Leeds",
    "-50 Leeds",
    " - ? Leeds",
    " - present",
    " farmer",
    " d. Leeds",
    " D. ?",
    " (A)",
    " at Ely 1850",
  )
  expect reading(["Alfred  =             Bo", "   May 1790{rest}"])
      .cut_text("=Bo:").1
      ?.contains("<")
    == false
}

test "a year under a remark can be a marriage date, and is the remark's past one" {
  expect reading(["Alfred = Bo", "farmer", "    1815"]) == "Alfred <farmer>, Bo; Alfred=Bo: <1815>"
  expect reading(["Alfred = Bo", "left", "    m. 1815", "1850"])
    == "Alfred <left> <1850>, Bo; Alfred=Bo: <m. 1815>; unclear a:4:1"
}

test "on the couple's upright, a place that runs on under a spouse's name doesn't make a birth" {
  (margin, date) = (each(1..=10), each("3 May 1815 at Leeds", "(May 1815) at St Mary's, Leeds"))
  row = " ".repeat(margin) + date
  found = reading(["John Webb = Ann Cole", "          |", row, "          |", "         Tom"])
  if margin == 10 {
    expect found.starts_with("John Webb, Ann Cole, ? 1815 ")  // The date itself covers her name.
  } else {
    expect found == "John Webb, Ann Cole, Tom; John Webb=Ann Cole: <{date}> Tom"
  }
}
