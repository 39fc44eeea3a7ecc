// Strokes such as ":" and "/ \" aren't followed. This finds the lines that meet them.
import ./findings { Finding }
import ./grid { Grid }
import ./stems { Stems }

// The strokes that touch an unknown one, or run into it from the side.
pub fn strokes_meeting(grid: Grid, id: Int) -> List<Int> {
  grid.around(id).filter(near => grid.stroke(near) is not none)
    + [-1, 1].filter_map(step => grid.stroke_beside(id, step))
}

// Whether a couple's line could begin at a piece, or go on there from their marriage date.
fn is_under_couple(grid: Grid, stems: Stems, signs: Set<Int>, id: Int) -> Bool {
  stems.unknown_strokes.has(id)
    or grid.above(id).any(upper => stems.reaches(upper))
    or grid.around(id).any(near => signs.has(near) and grid.pieces[near].row < grid.pieces[id].row)
}

// One that no line meets is only stray text, and a run of them is listed by its top.
pub fn check(grid: Grid, stems: Stems, signs: Set<Int>) -> List<Finding> {
  var found = List<Finding>()
  for id, piece in grid.pieces {
    :unknown_stroke(typed) = piece.shape else continue
    if not strokes_meeting(grid, id).is_empty() or is_under_couple(grid, stems, signs, id) {
      message = "\"{typed}\" isn't a name, or a line that can be followed."
      found.push(Finding { kind: :unclear, place: grid.place(id), message })
    } else if not grid.around(id).any(near => near < id and grid.is_unknown_stroke(near)) {
      message = "\"{typed}\" isn't joined to anything, so it wasn't read as a person."
      found.push(Finding { kind: :note, place: grid.place(id), message })
    }
  }

  found
}
