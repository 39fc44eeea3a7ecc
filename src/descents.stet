// Puts traced lines together into descents: each is all of one line, from parents to children.
import graph
import ./lines { Drawing, Line, Source }

// Whether a line has parents of its own, or would have if it were whole.
fn is_fed(line: Line) -> Bool { not line.sources.is_empty() or line.is_cut }

// `--|--` is typed both where two lines cross, and where a bar hangs from an upright. So lines that
// would otherwise hang from nothing are joined to the line that they cross, if there's just one.
pub fn settle(drawing: Drawing) -> List<Line> {
  var joined = graph.UnionFind.new()
  for (a, b) in drawing.crossings {
    if not is_fed(drawing.lines[a]) and not is_fed(drawing.lines[b]) { _ = joined.union(a, b) }
  }

  var feeders = Map<Int, Set<Int>>()
  for (a, b) in drawing.crossings {
    for (fed, other) in [(a, b), (b, a)] {
      if is_fed(drawing.lines[fed]) and not is_fed(drawing.lines[other]) {
        _ = feeders.get_or_insert(joined.find(other), Set()).add(fed)
      }
    }
  }

  for line, candidates in feeders {
    if candidates.keys() is [only] { _ = joined.union(line, only) }
  }

  var descents = Map<Int, Line>()
  for index, line in drawing.lines {
    descents.get_or_insert(joined.find(index), Line {}).absorb(line)
  }

  // A bar that nothing else could feed hangs from the marriage date that it's directly under.
  for root, edit line in descents {
    if not is_fed(line) and not feeders.has(root) and not line.children.is_empty() {
      line.sources = line.dates_over.map(marriage => Source.marriage(marriage))
    }
  }

  descents.values().filter(line => not line.pieces.is_empty())
}
