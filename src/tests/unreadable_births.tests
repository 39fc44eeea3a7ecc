// Tests that a birth counts as written even if it can't be read, so that no age is supposed at
// baptism.
import server/scenarios
import ../helpers { history_of }
import ./command { expect_history, longer_opening }

test "a birth that can't be read still lifts the age limit for baptism" with scenarios {
  chart = """
    John Webb = Ann Cole
    b. 1701/2   1705-1760
    bap. 1730
    """
  expected = """
    1. John Webb  (a:1:1)
       Born between 1620 and 1730 (inferred)
         Not before 1620: 110 years before the baptism of John Webb [1], written 1730 at a:3:1
         Not after 1730: the year of the baptism of John Webb [1], written 1730 at a:3:1
       Baptized 1730
       Died between 1730 and 1840 (inferred)
         Not before 1730: the year of the baptism of John Webb [1], written 1730 at a:3:1
         Not after 1840: 110 years after the baptism of John Webb [1], written 1730 at a:3:1
       Remark: b. 1701/2
       Married Ann Cole [2]

    2. Ann Cole  (a:1:13)
       Born 1705
       Died 1760
       Married John Webb [1]

    CONTRADICTIONS

    None were found.

    UNCLEAR PLACES

    a:2:1: The dates in "b. 1701/2" couldn't be read, so they weren't used.

    """
  expect_history([chart], longer_opening() + expected, exit_code: 1)
}

// The earliest birth of someone who has these rows, and on another sheet a baptism in 1730.
fn earliest_birth(rows: Str) -> Text {
  chart = rows.replace("#", "Jonathan B. d'Arcy-Webb (A)")
  history = history_of("{chart}\n\u{c}Jonathan (A)\nbap. 1730")
  expect history.contains("couldn't be read")
  history.cut_text("Born between ").1?.cut(' ').0 else ""
}

test "any birth that's reported as unreadable counts as written" {
  birth = each(
    "b. 1701/2",
    "Born 1701 or 1702",
    "(*1701/2)",
    "B. 1701/2",
    "b. 17O1 d. 1760",
    "d. 1760, b. 1701/2",
    "b. 1701 at Ely, d. 1760",
    "b. 1701 d. 1760/1",
    "1701/2",
    "c. May 1701/2",
    "1701 or 1702",
    "1701/2-1760",
    "17O1-1760",
    "1701 bur. 1760",
  )
  expect earliest_birth(each("#\n", "# ") + birth) == "1620"
  rows = each(
    "#\nb.\n1701/2",
    "#\nb.  1701/2",
    "#\nfarmer, b. 1701",
    "#\nfarmer\n1701/2-1760",
    "#\nAshby b. 1701",
    "#\nAshby (1701-1760)",
  )
  expect earliest_birth(rows) == "1620"
}

test "an unreadable date that isn't a birth doesn't count as a written birth" {
  date =
    each("d. 1760/1", "-1760/1", "? - c. 1760/1", "bap. 1730/1", "b. ?, d. 1760/1", "D. 1760/1")
  expect earliest_birth(each("#\n", "# ") + date) == "1725"
  rows = each(
    "# m. 1750",
    "# D. 1760",
    "# killed at Sedan 1760",
    "# d.\n1760/1",
    "#\nm.  1750/1",
    "#\nbur.  1760/1",
    "#\n1751 Census",
    "#\nEmigrated 1750",
    "#\nemigrated\n1750",
    "#\nemigrated\n1750/1",
    "#\nwife b. 1701",
  )
  expect earliest_birth(rows) == "1725"
}
