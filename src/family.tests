import ./grid { Sheet }
import ./helpers { tree_of_sheets }

fn tree_of(texts: [Str]) -> Tree {
  tree_of_sheets(List.filled_by(texts.size, at => Sheet { file: "{at + 1}", text: texts[at] }))
}

// Shows each family with its children, and then the kind and place of each finding.
fn families_in(texts: [Str]) -> Text {
  tree = tree_of(texts)
  shown = tree.families.map(family => {
    parents = family.parents.map(parent => tree.people[parent].name).join("=")
    ([parents + ":"] + family.children.map(child => tree.people[child].name)).join(" ")
  })

  (shown + tree.findings.map(finding => "{finding.kind.name} {finding.place}")).join("; ")
}

test "a child belongs to the couple whose line reaches it, and not to the one above it" {
  chart = """
    Mary (1) = John = (2) Ann
             |      |
             +------|-------+-----+
                    |       |     |
       +------------+       Tom   |
       |                          Sue
       Ben
    """
  expect families_in([chart]) == "Mary=John: Tom Sue; John=Ann: Ben"
}

test "a bar hangs from the upright that crosses it, if nothing else feeds it" {
  chart = each(
    "   Al = Bo\n      |\n -----|-----\n |    |    |\n Cy   Di   Ed",
    "   Al = Bo\n      |\n -----------\n |    |    |\n Cy   Di   Ed",
    "   Al = Bo\n -----------\n |    |    |\n Cy   Di   Ed",
    "   Al = Bo\n  ____|____\n |    |    |\n Cy   Di   Ed",
    "   Al = Bo\n ┌────┼────┐\n Cy   Di   Ed",
  )
  expect families_in([chart]) == "Al=Bo: Cy Di Ed"
}

test "a bar that crosses two couples' lines, or has lost its own, is given to neither" {
  two = """
    Abe = Bo  Cy = Di
        |        |
    +---|--------|---+
    Ed  Fy       Gi  Hu
    """
  expect families_in([two]) == "Abe=Bo: Fy; Cy=Di: Gi; unclear 1:3:1"
  missed = """
    Al = Bo  Cy = Di
        |       |
        +-------|----+
                Ed   Flo
    """
  expect families_in([missed]) == "Al=Bo:; Cy=Di: Ed; unclear 1:2:5; unclear 1:2:5"
}

test "a bar that's parted from its own line by a gap isn't given to the line that it crosses" {
  rows = each(
    "+--|--------\n|  Fy\nEd",
    "+--|------- +\n|  Fy\nEd",
    "+--|------- +---+\n|  Fy           Gus\nEd",
    "   |\n+--|--------+--\n|  Fy\nEd",
  )
  tree = tree_of(["Al = Bo  Cy = Di\n   |        |\n{rows}"])
  expect tree.families[0].children.map(child => tree.people[child].name) == ["Fy"]
  expect tree.findings.any(finding => finding.details.any(detail => detail.starts_with("Ed, at")))
}

test "a line that runs directly under another couple's equals sign isn't theirs" {
  expect families_in(["Al = Bo  Cy = Di\n   +-------------+\n                 Ed"])
    == "Al=Bo: Ed; Cy=Di:"
}

test "a child that two couples' lines reach is given to neither" {
  expect families_in(["Al = Bo  Cy = Di\n   +---+----+\n       Ed"])
    == "Al=Bo:; Cy=Di:; unclear 1:2:4"
  expect families_in(["Al = Bo = Di\n   |    |\n   Edmund"])
    == "Al=Bo:; Bo=Di:; contradiction 1:3:4"
}

test "a line from one spouse's name doesn't make the other a parent" {
  expect families_in(["Al = Bo\n     |\n     Cy"]) == "Al=Bo:; Bo: Cy; note 1:1:6"
  expect families_in(["Bo\n1800\n|\nCy"]) == "Bo: Cy"
}

test "people who share a name stay apart" {
  tree = tree_of(["John = Mary\n     |\n  +--+--+\n John  John = Mary", "John = Mary"])
  expect tree.people.size == 7 and tree.families.size == 3
}

test "text that's joined to nothing is reported" {
  expect families_in(["+-------+\n| Title |\n+-------+"]) == "note 1:2:3"
  expect families_in(["1800-1870"]) == "unclear 1:1:1"
  expect tree_of(["Ashbys 1750-1900"]).people.is_empty()
  expect tree_of(["John\n1800-1870"]).people.size == 1
  expect families_in(["Al = Bo\n   |\n-------\n Cy"]) == "Al=Bo:; note 1:4:2; unclear 1:2:4"
}

test "a marriage between siblings is questioned" {
  expect families_in(["Al = Bo\n+--+---+\nCy  =  Di"]) == "Al=Bo: Cy Di; Cy=Di:; unclear 1:3:5"
}

// John's wives in order, each with the number that his marriage to her has.
fn wives_in(text: Str) -> Text {
  tree = tree_of([text])
  john = tree.people.find_where(person => person.name == "John") else panic("John is on the chart")
  wives = tree.people[john].families.map(index => {
    family = tree.families[index]
    wife = family.parents.first_where(parent => parent != john) else panic("he has a wife")
    "{tree.people[wife].name} {family.number_for(john) else 0}"
  })

  (wives + tree.findings.map(finding => finding.kind.name.text())).join(", ")
}

test wives_in {
  "Ann = John = Mary"               => "Ann 0, Mary 0"
  "Ann (2) = John = (1) Mary"       => "Mary 1, Ann 2"
  "Ann = (2) John (1) = Mary"       => "Mary 1, Ann 2"
  "Ann (2) = John = Mary"           => "Mary 0, Ann 2"
  "John = (2) Ann = (1) Mary"       => "Mary 1, Ann 2, note"
  "Ann (1) = John = (2) Mary = Bob" => "Ann 1, Mary 2"
  "Ann = John  (2) = Mary"          => "Ann 0, Mary 2"
  "Ann = John = Mary  (1) = Bob"    => "Mary 1, Ann 0"
  "John = Ann   (2)"                => "Ann 0"
  "John (2) = (1) Ann"              => "Ann 0"
  "Ann (1) = John = (1) Mary"       => "Ann 1, Mary 1, contradiction"
}

test "a stub continues a line on another sheet, whichever sheet comes first" {
  upper = each("Al = Bo\n   |\n  (A) see sheet 2", "Al = Bo\n  [A]", "Al = Bo\n   +---> (A)")
  lower = each(
    "from sheet 1\n  (A)\n   |\n+--+--+\nCy    Di",
    "  (A)\n-------\n|     |\nCy    Di",
    "(A)--+---+\n     Cy  Di",
    "  (A)\n   |\n---|---\n|     |\nCy    Di",
  )
  expect families_in(if each(true, false) { [upper[..], lower] } else { [lower[..], upper] })
    == "Al=Bo: Cy Di"
}

test "each letter goes to its own couple, and a bar can run over several sheets" {
  sheets = [
    "Al = Bo = Cy\n   |    |\n  (B)   +---(A)\n        Di",
    "(A)--+--(C)    (B)\n     Ed         |\n                Flo",
    "(C)--+\n     Gus",
  ]
  expect families_in(sheets) == "Al=Bo: Flo; Bo=Cy: Di Ed Gus"
}

test "a letter that's typed once, or three times, isn't followed" {
  expect families_in(["Al = Bo\n   |\n  (A)"]) == "Al=Bo:; unclear 1:3:3"
  expect families_in(["Al = Bo\n  (A)", "Cy = Di\n  (A)", "(A)\n |\n Ed"])
    == "Al=Bo:; Cy=Di:; unclear 1:2:3; unclear 3:2:2"
}

test "a line whose sheet is missing isn't given to a couple that it crosses" {
  chart = """
    (A)  Al = Bo
     |      |
     +------|----+
            Cy   Di
    """
  expect families_in([chart]) == "Al=Bo: Cy; unclear 1:1:1; unclear 1:2:2"
  expect families_in(["  Al = Bo\n     |\n(A)--|---+\n     Cy  Di"])
    == "Al=Bo: Cy; unclear 1:3:1; unclear 1:3:4"
}

test "a stub that joins two couples' lines gives their children to neither" {
  expect families_in(["Al = Bo\n  (A)", "Cy = Di\n   +--(A)\n   Ed"])
    == "Al=Bo:; Cy=Di:; unclear 2:2:4"
}

test "a mark on a name continues that person" {
  upper = each("Al = Bo\n   |\n Tom (A)\n 1830", "Al = Bo\n   |\n Tom\n 1830\n (A)\n see sheet 2")
  lower = each(
    "(A) Tom Ashby = Sue\n              |\n              Ed",
    "(A)\nTom Ashby = Sue\n          |\n          Ed",
    "(A)\n |\nTom Ashby = Sue\n          |\n          Ed",
  )
  expect families_in([upper[..], lower]) == "Al=Bo: Tom Ashby; Tom Ashby=Sue: Ed"
  expect tree_of([upper[..], lower]).people.size == 5
}

test "a line can end in a mark that's on the child's name, and a mark can stand for a spouse" {
  expect families_in(["Al = Bo\n   |\n  (A)", "(A) Tom = Sue"]) == "Al=Bo: Tom; Tom=Sue:"
  expect families_in(["Al = Bo\n   |\n Tom (A)", "(A) = Sue"]) == "Al=Bo: Tom; Tom=Sue:"
}

test "a mark doesn't make two different names one person" {
  expect families_in(["Tom (A) = Sue", "Tommy (A) = Jo"]) == "Tom=Sue:; Tommy=Jo:; unclear 1:1:1"
  expect families_in(["Tom (A) = Sue", "(A)\n |\n Ed"]) == "Tom=Sue:; unclear 1:1:1; unclear 2:2:2"
  expect families_in(["Tom (A) = Sue", "(A)"]) == "Tom=Sue:; unclear 1:1:1"
}

test "a line from Tom to a stub leads to his son Tom, unless they were born in the same year" {
  father = "Tom\n1800\n |\n(A)"
  expect families_in([father, "(A)\n |\nTom = Jo"]) == "Tom=Jo:; Tom: Tom; note 1:4:1"
  expect families_in([father, "(A)\n |\nTom = Jo\n1830"]) == "Tom=Jo:; Tom: Tom"
  expect families_in([father, "(A)\n |\nTom = Jo\n1800"]) == "Tom=Jo:"
  expect tree_of([father, "(A)\n |\nTom = Jo\n1800"]).people.size == 2
  expect tree_of([father, "(A)\n |\nTom = Jo\nbef. 1800"]).people.size == 3
}

test "a spouse who's typed again is only the same person by a mark of her own" {
  expect families_in(["Tom (A) = Sue", "Tom (A) = Sue\n        |\n        Ed"])
    == "Tom=Sue:; Tom=Sue: Ed; note 2:1:11"
  expect families_in(["Tom (A) = Sue (B)", "Sue (B) = Tom (A)\n        |\n        Ed"])
    == "Tom=Sue: Ed"
}

test "someone who's continued under other parents is given to neither" {
  expect families_in(["Al = Bo\n   |\n Tom (A)", "Cy = Di\n   |\n Tom (A)"])
    == "Al=Bo:; Cy=Di:; contradiction 1:3:2"
}

test "a letter without brackets is a name" {
  expect families_in(["Al = Bo\n   |\n   A"]) == "Al=Bo: A; note 1:3:4"
}

test "two children whose names run together are reported" {
  expect families_in(["Al = Bo\n+--+-+\nTom Ann"]) == "Al=Bo: Tom Ann; unclear 1:3:1"
  expect families_in(["Al = Bo\n+--+-----+\nTom Lee  Ann"]) == "Al=Bo: Tom Lee Ann"
}

test "a child is kept when another line crosses the only stroke above it" {
  expect families_in(["Al = Bo   Cy = Di\n   +---------|-----+\n             Ed    Flo"])
    == "Al=Bo: Flo; Cy=Di: Ed"
}

test "a line reaches its child, whatever it hangs from and wherever it's crossed" {
  (top, parents) = each(
    ("Cy = Di", "Cy=Di"),
    ("Cy = Di\n   |\nm. 1815", "Cy=Di"),
    ("Cy = Di\n   |\n  1815", "Cy=Di"),
    ("Cyril", "Cyril"),
    ("Cy = Di\n  (A)\n\n  (A)\n   |", "Cy=Di"),
  )
  var rows = top.lines().map(row => "   |      {row}")
  rows[0] = "Al = Bo   {top.lines()[0]}"
  rows.grow_by(each(0..3), "   |         |")
  rows.push(each("   +---------|-----+", "   └─────────┼─────┐"))
  rows.grow_by(each(0..3), "             |     |")
  rows.push("             Ed    Flo")
  expect families_in([rows.join("\n")]) == "Al=Bo: Flo; {parents}: Ed"
}

test "a gap beside a crossing doesn't make a junction of it" {
  (rows, found) = each(
    ("+--+------- |----+\nGus         Ed   Flo", "Al=Bo: Gus; Cy=Di: Ed; unclear 1:3:13"),
    ("   |\n   +--------|----+\n            Ed   Flo", "Al=Bo: Flo; Cy=Di:; unclear"),
  )
  expect families_in(["Al = Bo  Cy = Di\n   |        |\n{rows}"]).starts_with(found)
}

test "a bar with no pluses can pass under a couple who have no children" {
  expect families_in(["Al = Bo = Cy\n   |\n---------\n|       |\nDi      Ed"])
    == "Al=Bo: Di Ed; Bo=Cy:"
}

test "a bar that misses a child is reported, though it reaches the others" {
  expect families_in(["Al = Bo\n+--+--+---------+\nCy     Di = Ed  Fy"])
    == "Al=Bo: Cy Fy; Di=Ed:; unclear 1:2:7"
  expect families_in(["Al = Bo\n+--+-----Di = Ed\nCy"]) == "Al=Bo: Cy; Di=Ed:; unclear 1:2:10"
}

test "wherever a child is typed along a bar, they're reached or it's reported" {
  bar = each("+--+--------+--------+", "|--|--------|--------|", "┌──┴────────┬────────┐")
  (column, depth) = (each(5..18), each(0..3))
  drops = "|                    |\n".repeat(depth)
  names = "Cy".pad_end(column) + "Di".pad_end(21 - column) + "Ed"
  tree = tree_of(["Al = Bo\n   |\n{bar}\n{drops}{names}"])
  is_reached = depth == 0 and column <= 12 < column + 2
  expect tree.families[0].children.size == if is_reached { 3 } else { 2 }
  expect tree.findings.any(finding => finding.kind == :unclear) != is_reached
}

test "a line that runs into either side of a name is reported, in any style" {
  (dashes, gap) = (each("----", "____", "────", "--->"), each("", " "))
  chart = each(
    "  Al = Bo\n  +--+{dashes}{gap}Di = Ed\n  Cy",
    "{" ".repeat(gap.size + 8)}Al = Bo\nEd = Di{gap}{dashes}+--+\n{" ".repeat(gap.size + 14)}Cy",
  )
  tree = tree_of([chart])
  expect tree.families.map(family => family.children.size) == [1, 0]
  expect tree.findings is [Finding { kind: :unclear, .. }]
}

test "a line doesn't hang from someone whose dates are typed over it" {
  chart = """
    Al = Bo    Cy = Di
       |          |
      Tom         |
      b. 1802 in Leeds
                  |
                  Ed
    """
  expect families_in([chart])
    == "Al=Bo: Tom; Cy=Di:; unclear 1:3:15; unclear 1:5:15; unclear 1:5:15"
}

test "a remark under an equals sign isn't a parent" {
  expect families_in(["John Webb = Ann Cole\n     of Ludlow\n          |\n         Tom"])
    == "John Webb=Ann Cole: Tom; note 1:2:6"
  expect families_in(["John Webb = Ann Cole\n      no issue"]) == "John Webb=Ann Cole:; note 1:2:7"
}

test "text that's typed across a line, and isn't a name, takes none of its children" {
  text = each("of Ludlow", "(divorced)", "m. at Ely", "farmer", ":", "/ \\")
  var rows: List<Text> = ["{each("John     =      Ann", "Jonathan = Ann")}", "         |"]
  rows.insert(each(1, 2), " ".repeat(9 - each(0..text.size)) + text)
  if rows[1].contains("|") { rows.push("         |") }
  tree = tree_of([(rows + ["         Tom"]).join("\n")])
  tom = tree.people.first_where(person => person.name == "Tom") else panic("Tom is on the chart")
  expect tom.parents == 0
    or (tom.parents is none and tree.findings.any(finding => finding.kind == :unclear))
}

test "a neighbor's label that's typed across a line takes none of its children" {
  (text, margin) = (each("b. 1802 in Leeds", "1802 - c. 1870", "farmer at Leeds"), each(6..14))
  (couple, upright) = ("Cy = Di", "|".pad_start(margin + 1))
  tree = tree_of([
    [
      "{" ".repeat(margin - 3)}{couple}",
      upright,
      "Tom{upright[3..]}",
      text,
      upright,
      "Ed".pad_start(margin + 2),
    ].join("\n"),
  ])
  ed = tree.people.first_where(person => person.name == "Ed") else panic("Ed is on the chart")
  expect ed.parents is none and tree.findings.any(finding => finding.kind == :unclear)
}

test "someone who's typed directly under a sign, with no line, is reported" {
  name = each("Cy", "Ludlow", "1816-80")
  expect families_in(["Al    =       Bo\n      {name}\n      |\n      Di"])
    .ends_with("unclear 1:2:7")
}

test "an equals sign that marries nobody is reported" {
  expect families_in(["John\n =\nMary\n |\nTom"]) == "Mary: Tom; unclear 1:2:2; note 1:1:1"
}

test "every equals sign joins two people, or is reported" {
  sides: List<Text> = ["", "Tom", "Tom (A)", "(A)", "?", "(1)", "|", "m. 1815"]
  (left, sign, right) = (each(sides), each("=", "=="), each(sides))
  tree = tree_of(["{left.pad_end(8)}{sign} {right}"])
  expect (tree.families is [family] and family.parents.size == 2)
    or tree.findings.any(finding => finding.kind == :unclear and finding.place.column == 9)
}

test "a row of equals signs can underline a title" {
  expect families_in(["======\nAl\n|\nBo"]) == "Al: Bo"
}

test "a child with no name isn't taken for a parent who was born in the same year" {
  expect families_in(["Al   = Bo\n1800 |\n    (A)", "(A)\n |\n1800"]) == "Al=Bo: ?"
}

test "cutting a line with a mark changes nothing, unless its two ends have one name" {
  (parent, child) = each(("Al", "Cy"), ("Al", ""), ("", "Cy"), ("", ""), ("?", "?"), ("?", ""))
  (upper, lower) = ("{parent}\n1800\n|", "|\n{child}\n{each(1800, 1830)}".replace("\n\n", "\n"))
  expect families_in(["{upper}\n(A)", "(A)\n{lower}"]) == families_in(["{upper}\n{lower}"])
}

test "a bar's loose end is reported just if it's over a name, with at most one row between" {
  bar = each("+--+--------", "|--|________", "┌──┴────────", "+--+------->")
  (column, depth, is_mirrored) = (each(7..14), each(0..3), each(false, true))
  var rows: List<Text> = ["Al = Bo", "   |", bar]
  rows.grow_by(depth, "|")
  rows.push("Cy".pad_end(column) + each("Sam", "Sam = Eve"))
  if is_mirrored {
    if bar.has('>') or not bar.bytes.is_ascii() { return }
    rows = rows.map(row => row.pad_end(24).bytes.reversed().utf8_lossy())
  }

  tree = tree_of([rows.join("\n")])
  expect tree.families[0].children.size == 1
  places = tree.findings.filter(finding => finding.kind == :unclear).map(each => "{each.place}")
  is_over_name = depth <= 1 and column <= 11 < column + 3
  expect places.join(" ")
    == if is_over_name { "1:3:{if is_mirrored { 13 } else { 12 }}" } else { "" }
}

test "a bar can end over a name that a line reaches, or at the foot of a sheet" {
  expect families_in(["Al = Bo\n+--+--+--\nCy    Dinah"]) == "Al=Bo: Cy Dinah"
  expect families_in(["Al = Bo\n+--+---\nCy    Sam (A)", "Di = Ed\n  (A)"])
    == "Al=Bo: Cy; Di=Ed: Sam"
  expect families_in(["   Al = Bo\n(A)---+---", "     Samuel = Eve\n\n(A)\n |\nCy"])
    == "Al=Bo: Cy; Samuel=Eve:"
  expect families_in(["──────\nAlfred = Bo"]) == "Alfred=Bo:"
}
