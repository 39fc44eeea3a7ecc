// Pairs up continuation marks, and joins the lines that they continue.
import graph
import ./findings { Finding }
import ./grid { Grid }
import ./lines { Drawing, Line }
import ./marks { Position, Stub }

// One place where a letter is typed.
type End { piece: Int, line: Int, position: Position }

// Returns the drawing with each set of joined lines made into one.
fn merge_lines(drawing: Drawing, joined: graph.UnionFind) -> Drawing {
  roots = joined.labels(drawing.lines.size)
  var lines = List.filled(drawing.lines.size, Line {})
  for index, line in drawing.lines { lines[roots[index]].absorb(line) }
  Drawing { lines, crossings: drawing.crossings.map(((a, b)) => (Int(roots[a]), Int(roots[b]))) }
}

// A letter has to be typed exactly twice. With more, there's no telling which two belong together.
pub fn join(
  grid: Grid,
  stubs: Map<Int, Stub>,
  take drawing: Drawing,
  edit findings: List<Finding>,
) -> Drawing {
  var ends = Map<Text, List<End>>(), joined = graph.UnionFind.new()
  for index, line in drawing.lines {
    for piece in line.stubs {
      end = End { piece, line: index, position: stubs[piece].position }
      ends.get_or_insert(stubs[piece].letter, []).push(end)
    }
  }

  for letter, unsorted in ends {
    found = unsorted.sorted_by(end => end.piece)
    if found is [one, other] {
      _ = joined.union(one.line, other.line)
      continue
    }

    for end in found {
      drawing.lines[end.line].is_unfinished = true
      if end.position != :bottom { drawing.lines[end.line].is_cut = true }
    }

    message = if found.size == 1 {
      "Mark ({letter}) isn't continued anywhere. Is a sheet missing?"
    } else {
      "Mark ({letter}) is typed more than twice, so it wasn't followed. It's also at:"
    }

    details = found[1..].map(end => "{grid.place(end.piece)}")
    findings.push(Finding { kind: :unclear, place: grid.place(found[0].piece), message, details })
  }

  merge_lines(drawing, joined)
}
