// Tests deaths and burials with no year, which decide who may be living.
import server/scenarios
import ../helpers { history_of, reading }
import ./command { expect_history, longer_opening, opening }

test "someone who died in an unknown year isn't said to be living" with scenarios {
  chart = """
    Tom Webb   =   Ann Cole
    b. 1950        1952-
    d. ?
    """
  expected = """
    1. Tom Webb  (a:1:1)
       Born 1950
       Died 1952 or later (inferred)
         Not before 1952: the year of the birth of Ann Cole [2], written 1952 at a:2:16
       Remark: d. ?
       Married Ann Cole [2]

    2. Ann Cole  (a:1:16)
       Born 1952
       May be living, or died 1952 or later (inferred)
         Not before 1952: the year of the birth of Ann Cole [2], written 1952 at a:2:16
       Married Tom Webb [1]

    CONTRADICTIONS

    None were found.

    """
  expect_history([chart], opening + expected)
}

test "nobody who was buried is said to be living" with scenarios {
  chart = """
    Tom Webb        =     Ann Cole
    bap. 1950             b. 1952
    bur. aft. 1990        buried at Ely
    """
  expected = """
    1. Tom Webb  (a:1:1)
       Born in 1950 (inferred)
         Not before 1950: the year of the baptism of Tom Webb [1], written 1950 at a:2:1
         Not after 1950: the year of the baptism of Tom Webb [1], written 1950 at a:2:1
       Baptized 1950
       Died 1989 or later (inferred)
         Not before 1989: 1 year before the burial of Tom Webb [1], written aft. 1990 at a:3:1
       Buried aft. 1990
       Married Ann Cole [2]

    2. Ann Cole  (a:1:23)
       Born 1952
       Died 1952 or later (inferred)
         Not before 1952: the year of the birth of Ann Cole [2], written 1952 at a:2:23
       Remark: buried at Ely
       Married Tom Webb [1]

    CONTRADICTIONS

    None were found.

    """
  expect_history([chart], longer_opening(0) + expected, options: "--max-baptism-age 0")
}

// The lines of the first person's entry, without the places that move with the text.
fn first_entry(chart: Str) -> List<Text> {
  history_of(chart)
    .split_text("\n\n")
    .list()[3]
    .lines()
    .map(line => { line.cut_text("  (a:").0.cut_text(" at a:").0.text() })
}

// Each # is a death with no year.
const death_places: List<Text> = [
  "Thomas Webb\nb. 1950\n#",
  "Thomas Webb\n#\nb. 1950",
  "Thomas Webb\nb. 1950 #",
  "Thomas Webb\nb. 1950, #",
  "Thomas Webb\n(b. 1950; #)",
  "Thomas Webb\nb. 1950  #",
  "Thomas Webb\n#, b. 1950",
  "Thomas Webb #\nb. 1950",
  "Thomas Webb  #\nb. 1950",
  "Thomas Webb b. 1950 #",
  "Thomas Webb  b. 1950  #",
]

test "a death or a burial with no year is kept as a remark, and only changes the words for the death" {
  death = each(
    "bur. ?",
    "bur.",
    "buried",
    "Buried at Ely",
    "BUR. AT ELY",
    "bur. 3 May",
    "d. ?",
    "d.?",
    "d. young",
    "d.",
    "died",
    "died ?",
    "Died young",
    "DIED",
    "d. at sea",
    "d. 3 May",
    "d.s.p.",
    "† ?",
  )
  plain = first_entry("Thomas Webb\nb. 1950")
  expect plain.has("   May be living, or died 1950 or later (inferred)")
  expected =
    plain.map(line => line.replace("May be living, or died", "Died")) + ["   Remark: {death}"]
  for layout in death_places {
    chart = layout.replace("#", death) + "\n\u{c}"
    lines = first_entry(chart.replace("Thomas Webb", "Thomas Webb (A)") + "Thomas Webb (A)")
    expect lines == expected
  }
}

test "a death with no year counts in capitals, in a longer remark, in two pieces or on a mark" {
  chart = each(
    "TOM\nB. 1950\nD. ?",
    "TOM\nB. 1950 D. ?",
    "TOM (D. ?)\nB. 1950",
    "Tom\nb. 1950\nfarmer, died young",
    "Tom\nb. 1950\nd. young, div. 1990",
    "Tom\nb. 1950\nd.  ?",
    "Tom (A)\nb. 1950\n\nTom (A)\n(d. young)",
  )
  expect first_entry(chart).has("   Died 1950 or later (inferred)")
}

test "a burial after a death with no year is read" {
  lines = first_entry("Tom\nb. 1950\nd. young, bur. 1990")
  expect lines.has("   Died between 1989 and 1990 (inferred)") and lines.has("   Remark: d. young")
}

test "someone's own burial shows that they died, even if it isn't used" {
  chart = each(
    "Tom\nb. 1950\nbur. 1951/2",
    "Tom bur. 1951/2\nb. 1950",
    "Tom\nb. 1950\nfarmer, buried at Ely",
    "Tom\nb. 1950\ndrowned and buried at sea",
    "Tom\nb. 1950\nwas buried at Ely",
    "Tom\nb. 1950\nfarmer (bur. 1990)",
    "Tom\nb. 1950\nbap. 1950 at Ely bur. 1990",
    "Tom\nbap. ?, b. 1950, bur. ?",
  )
  expect first_entry(chart).has("   Died 1950 or later (inferred)")
}

test "an open life, an initial D or someone else's burial doesn't show a death" {
  chart = each(
    "Tom\n1950-",
    "Tom\n1950-?",
    "Tom\nb. 1950\nstudied law",
    "Tom\nb. 1950\npaid 6d. a week",
    "Tom\nb. 1950\nsee D. Webb",
    "Tom D. ?\nb. 1950",
    "Tom d'Arcy\nb. 1950",
    "D. van Dyke\nb. 1950",
    "D. ap Rhys\nb. 1950",
    "Tom\nb. 1950\nwife buried at Ely",
    "Tom\nb. 1950\nwife bur. 1990",
    "Tom\nb. 1950\nwife was buried at Ely",
    "Tom\nb. 1950\nof Bury, burgess",
    "Tom Bur\nb. 1950",
    "Tom\nb. 1950\nbap. ?",
  )
  expect first_entry(chart).has("   May be living, or died 1950 or later (inferred)")
}

test "a death with no year isn't parted from its birth, or left behind by a marriage date" {
  expect reading(["Alfred = Bo", "b. 1950 d. ?"]) == "Alfred, Bo; Alfred=Bo:; unclear a:2:1"
  death = each("d. ?", "Died young")
  expect reading(["Alfred Webb = Bo", "         m. 1975", death])
    == "Alfred Webb <{death}>, Bo; Alfred Webb=Bo: <m. 1975>"
}

test "a death with no year can be a child, but no line hangs from one that's typed across it" {
  upper = "Al = Bo\n   |\n d. young"
  expect reading([upper]) == "Al, Bo, ? <d. young>; Al=Bo: ?"
  expect reading([upper, "   |", "   Cy"])
    .starts_with("Al, Bo, ? <d. young>, Cy; Al=Bo: ?; unclear")
}
