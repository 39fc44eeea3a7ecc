// Reports the spouses and the marriage numbers that probably aren't what the typist meant.
import ./findings { Finding }
import ./grid { Grid }
import ./labels { Labels }
import ./marriages { Marriages }
import ./text/marriage_numbers
import ./text/parser
import ./text/undated_events

// Reports each spouse who has dates in place of a name, and whom no mark or line identifies.
pub fn nameless(grid: Grid, found: Marriages, labels: Labels) -> List<Finding> {
  found.spouses.filter_map(spouse => {
    label = labels.all[labels.of_piece[spouse]]
    if label.name_piece() is not none or not label.marks.is_empty() { return none }
    if grid.hangs(label.pieces[0]) { return none }
    text = marriage_numbers.split(try grid.words(spouse)).name
    if parser.split_before_place(text) is none and not undated_events.is_undated_event(text) {
      return none
    }

    message = "These dates have no name, so they were read as an unknown spouse."
    Finding { kind: :unclear, place: grid.place(label.pieces[0]), message }
  })
}

// Reports each bracketed number that's over or under a sign or a spouse, and isn't one in its row.
pub fn stray_numbers(grid: Grid, found: Marriages, labels: Labels) -> List<Finding> {
  married = Set.of(found.spouses.map(spouse => labels.of_piece[spouse]))
  var strays = List<Finding>()
  for id, piece in grid.pieces {
    :words(typed) = piece.shape else continue
    if marriage_numbers.lone(typed)?.form != :bracketed { continue }
    if found.spouses.has(id) or found.lone_numbers.has(id) { continue }
    is_by_marriage = (grid.above(id) + grid.below(id)).any(near => {
      found.signs.has(near) or (labels.of_piece.get(near) is some(label) and married.has(label))
    })

    if is_by_marriage {
      message = "\"{typed}\" is over or under a marriage, so it wasn't used. Type it beside the "
        + "spouse's name."
      strays.push(Finding { kind: :unclear, place: grid.place(id), message })
    }
  }

  strays
}
