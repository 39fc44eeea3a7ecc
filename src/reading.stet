// Reads all that's drawn on the charts, before anything on them is taken to be a person.
import ./continuations
import ./couples
import ./descents
import ./findings { Finding }
import ./gathering { Draft }
import ./grid { Grid }
import ./kinship
import ./labels { Labels }
import ./lines { Line }
import ./marriages { Marriage }
import ./stems { Stems }

// `same_people` has the pairs of labels that continuation marks join.
pub data Reading {
  labels: Labels,
  stems: Stems,
  marriages: List<Marriage>,
  descents: List<Line>,
  same_people: List<(Int, Int)>,
  findings: List<Finding>,
  drawn: ProofOnly<List<Line>>,  // the lines on each sheet, before marks and crossings join them
}

// Only following the lines shows whose line is under a bare date. So if one that was taken for a
// marriage date turns out to be a child, the charts are read again.
pub fn read_charts(grid: Grid) -> Reading {
  // Two labels are never paired without a mark, however alike their names are.
  claim kinship.share_marks(result.same_people, result.drawn, result.labels, result.marriages)
  claim kinship.are_under_signs(result.stems.marriages_of_date, grid, result.marriages)
  claim kinship.dates_are_nobody(result.labels, result.stems, result.marriages)

  var children = Set<Int>()
  loop {
    draft = couples.find(grid, children)
    drawing = lines.trace_lines(grid, draft)
    Draft { marriages: found, labels: names, stems, findings: drafted } = take draft
    var findings = drafted
    continued = continuations.join(grid, names, found, drawing, edit findings)
    whole_lines = descents.settle(continued.drawing)
    dead_ends = descents.dead_ends(grid, stems, whole_lines)
    if dead_ends.is_empty() {
      return Reading {
        labels: names,
        stems,
        marriages: found.all,
        descents: whole_lines,
        same_people: continued.same_people,
        findings,
        drawn: proof_only(drawing.lines),
      }
    }

    children.extend(dead_ends)
  }
}
