// Reads all that's drawn on the charts, before anything on them is taken to be a person. Every pass
// over the charts begins in this file, and they go in this order:
//
// 1. `close_gaps` joins the pieces that are two spaces apart but belong together: first each age to
//    its date, and then dates to their name.
// 2. `draft_words` finds who is beside each equals sign, and gathers all the words into labels.
// 3. `follow_lines` traces the lines, joins them from mark to mark, and settles their crossings.
//
// Each step has a question that only a later one can answer, so some are taken more than once:
//
// - Step 1 needs to know what's a name, so it has a draft made before each kind of joining, if
//   there is anything of that kind to join.
// - Only the labels show that a sign reached into another column. `draft_words` then confines that
//   sign, and starts again.
// - Only the lines show that a bare date was a child, and not a marriage date. `read_charts` then
//   notes that child, and goes back to step 2.
import ./continuations
import ./descents
import ./findings { Finding }
import ./gathering { Draft }
import ./grid { Grid }
import ./kinship
import ./labels { Labels }
import ./lines { Line }
import ./marriages { Marriage }
import ./reach
import ./spacing
import ./spouse_checks
import ./stems { Stems }
import ./unknown_strokes

// Everything in a reading goes by the pieces of its `grid`, whose gaps have been closed.
// `same_people` has the pairs of labels that continuation marks join.
pub data Reading {
  grid: Grid,
  labels: Labels,
  stems: Stems,
  marriages: List<Marriage>,
  descents: List<Line>,
  same_people: List<(Int, Int)>,
  findings: List<Finding>,
  drawn: ProofOnly<List<Line>>,  // the lines on each sheet, before marks and crossings join them
}

pub fn read_charts(take scanned: Grid) -> Reading {
  // Two labels are never paired without a mark, however alike their names are.
  claim kinship.share_marks(result.same_people, result.drawn, result.labels, result.marriages)
  claim kinship.are_under_signs(result.stems.marriages_of_date, result.grid, result.marriages)
  claim kinship.dates_are_nobody(result.labels, result.stems, result.marriages)

  var grid = close_gaps(scanned), children = Set<Int>()
  loop {
    draft = draft_words(grid, children)
    var chart = follow_lines(grid, draft)
    dead_ends = descents.dead_ends(chart.grid, chart.stems, chart.descents)
    if dead_ends.is_empty() { return chart }
    children.extend(dead_ends)
    grid = take chart.grid
  }
}

fn close_gaps(take scanned: Grid) -> Grid {
  var grid = scanned
  ages = spacing.ages_apart(grid)
  if not ages.is_empty() { grid = spacing.join_ages(grid, draft_words(grid), ages) }
  if spacing.has_dates_apart(grid) { grid = spacing.join_dates(grid, draft_words(grid)) }
  grid
}

// `children` has the bare dates that are known to be children with no name.
pub fn draft_words(grid: Grid, children: Set<Int> = Set()) -> Draft {
  claim kinship.are_under_signs(result.stems.marriages_of_date, grid, result.marriages.all)
  claim kinship.dates_are_nobody(result.labels, result.stems, result.marriages.all)

  var confined = Set<Int>()
  loop {
    var findings = List<Finding>()
    found = marriages.find(grid, edit findings, confined)
    var draft = gathering.gather(grid, found, findings, children)
    continuations.adopt_stubs(grid, edit draft.labels)
    too_far = reach.overreaching(grid, draft.marriages, draft.labels)
    if too_far.is_empty() { return draft }
    confined.extend(too_far)
  }
}

// The doubts about a draft, which needn't be looked for in one that's thrown away.
pub fn check_draft(grid: Grid, draft: Draft) -> List<Finding> {
  spouse_checks.nameless(grid, draft.marriages, draft.labels)
    + spouse_checks.stray_numbers(grid, draft.marriages, draft.labels)
    + unknown_strokes.check(grid, draft.stems, draft.marriages.signs)
}

fn follow_lines(take grid: Grid, take draft: Draft) -> Reading {
  claim kinship.share_marks(result.same_people, result.drawn, result.labels, result.marriages)
  claim result.grid == old grid and result.marriages == old draft.marriages.all
  claim result.labels == old draft.labels and result.stems == old draft.stems

  var findings = draft.findings + check_draft(grid, draft)
  drawing = lines.trace_lines(grid, draft)
  continued = continuations.join(grid, draft.labels, draft.marriages, drawing, edit findings)
  Reading {
    grid,
    labels: draft.labels,
    stems: draft.stems,
    marriages: draft.marriages.all,
    descents: descents.settle(continued.drawing),
    same_people: continued.same_people,
    findings,
    drawn: proof_only(drawing.lines),
  }
}
