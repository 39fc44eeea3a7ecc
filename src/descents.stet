// Puts traced lines together into descents: each is all of one line, from parents to children.
import graph
import ./grid { Grid }
import ./lines { Drawing, Line, Source }
import ./stems { Stems }

// Whether a line has parents of its own, or would have if it were whole.
fn is_fed(line: Line) -> Bool { not line.sources.is_empty() or line.is_cut }

// `--|--` is typed both where two lines cross, and where a bar hangs from an upright. So lines that
// would otherwise hang from nothing are joined to the line that they cross, if there's just one.
pub fn settle(drawing: Drawing) -> List<Line> {
  var joined = graph.UnionFind.new()
  for (a, b) in drawing.crossings {
    if not is_fed(drawing.lines[a]) and not is_fed(drawing.lines[b]) { _ = joined.union(a, b) }
  }

  var feeders = Map<Int, Set<Int>>()
  for (a, b) in drawing.crossings {
    for (fed, other) in [(a, b), (b, a)] {
      if is_fed(drawing.lines[fed]) and not is_fed(drawing.lines[other]) {
        _ = feeders.get_or_insert(joined.find(other), Set()).add(fed)
      }
    }
  }

  for line, candidates in feeders {
    if candidates.keys() is [only] { _ = joined.union(line, only) }
  }

  var descents = Map<Int, Line>()
  for index, line in drawing.lines {
    descents.get_or_insert(joined.find(index), Line {}).absorb(line)
  }

  // A bar that nothing else could feed hangs from the marriage date that it's directly under.
  for root, edit line in descents {
    if not is_fed(line) and not feeders.has(root) and not line.children.is_empty() {
      line.sources = line.dates_over.map(marriage => Source.marriage(marriage))
    }
  }

  // A bar may end over a name, so long as some line reaches that name.
  reached = Set.of(drawing.lines.flat_map(line => line.children))
  for _, edit line in descents {
    for (end, label) in copy line.overhangs {
      if not reached.has(label) { line.loose_ends.push(end) }
    }
  }

  descents.values().filter(line => not line.pieces.is_empty())
}

// The tentative marriage dates that no line goes on from, since the one under them is just passing.
pub fn dead_ends(grid: Grid, stems: Stems, descents: [Line]) -> List<Int> {
  if stems.tentative.is_empty() { return [] }
  var owned = Set<Int>(), going_on = Set<Int>()
  for line in descents {
    if line.sources.is_empty() { continue }
    owned.extend(line.pieces)
    above_date = Set.of(line.pieces.filter_map(piece => stems.marriage_of_upright.get(piece)))
    for source in line.sources {
      if source is :marriage(marriage) and not above_date.has(marriage) {
        _ = going_on.add(marriage)
      }
    }
  }

  stems.tentative.filter(date => {
    grid.below(date).any(lower => owned.has(lower))
      and not stems.marriages_of_date[date].any(marriage => going_on.has(marriage))
  })
}
