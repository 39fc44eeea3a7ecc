// What the tests of several modules share.
import random
import ./family { Tree }
import ./grid { Grid, Sheet }
import ./history
import ./timeline { Limits }

pub fn grid_of(text: Str) -> Grid { grid.scan([Sheet { file: "a", text }]) }

pub fn tree_of_sheets(sheets: [Sheet]) -> Tree { family.recover(grid.scan(sheets)) }

pub fn tree_of(text: Str) -> Tree { tree_of_sheets([Sheet { file: "a", text }]) }

const default_limits = Limits {
  min_parent_age: 14,
  max_parent_age: 70,
  max_lifespan: 110,
  max_baptism_age: 5,
  min_marriage_age: 12,
  about: 5,
}

pub fn printed(tree: Tree, limits: Limits = default_limits) -> Text {
  history.write(tree, timeline.work_out(tree, limits), 2027)
}

pub fn history_of(text: Str) -> Text { printed(tree_of(text)) }

// Shows the people with their years and remarks, then the families with their marriage dates and
// children, and then the findings.
pub fn reading(rows: [Str]) -> Text {
  tree = tree_of(rows.join("\n"))
  people = tree.people.map(person => {
    years = person.dates.map(written => "{written.date.year}")
    ([person.name] + years + person.remarks.map(remark => "<{remark}>")).join(" ")
  })

  families = tree.families.map(couple => {
    parents = couple.parents.map(parent => tree.people[parent].name).join("=")
    children = couple.children.map(child => tree.people[child].name)
    ([parents + ":"] + couple.dates.map(date => "<{date.text}>") + children).join(" ")
  })

  found = tree.findings.map(finding => "{finding.kind.name} {finding.place}")
  ([people.join(", ")] + families + found).join("; ")
}

// Leaves out the places of the findings, which move with the text.
pub fn reading_anywhere(chart: Str) -> Text {
  reading([chart]).split_text("; ").map(part => part.cut_text(" a:").0.text()).join("; ")
}

// Each # is a name and its dates, in a field of 40 columns.
pub const name_places: List<Text> = [
  "#= Ann",
  "Ann = #",
  "Ann (1) = #= (2) Sue",
  "Al = (1) #= (2) Sue",
  "#= Ann\n                                        |\n                                        Cy",
  "Al = Bo\n   |\n   #\n   farmer\n    |\n    Cy",
  "Al = Bo\n   +---------------------------------------+\n   #Di",
  "The Webbs of Ludlow, and all who were married to them\n#= Ann",
  "Sir\n#= Ann",
  "Sir Jonathan Henry\n#= Ann",
  "     (A)\n#= Ann\n\u{c}(A) = Sue",
]

const caption_starts: List<Text> = [
  "see", "See", "SEE", "from", "From", "cont.", "Cont", "continued", "CONTINUED.", "children of",
  "Children Of",
]

const caption_ends: List<Text> = [
  "", "sheet one", "sheet B", "sheet b", "p. 123", "overleaf", "Al & Bo", "Al, d. young", "3 May",
]

pub fn any_caption(edit rng: random.Rng) -> Text {
  start = caption_starts[rng.below(caption_starts.size)]
  "{start} {caption_ends[rng.below(caption_ends.size)]}".trim()
}
