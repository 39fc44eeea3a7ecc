// A sign under a person is for that person's spouse, so it mustn't reach into the next column. This
// finds the signs that did.
import ./grid { Grid }
import ./labels { Label, Labels }
import ./marriages { Marriages }

// Whether a label over a row is someone's, and isn't a title, as far as can be told before lines
// are followed. A sign in that row can't show it, since its reach is what's in question.
fn is_person(label: Label, row: Int, grid: Grid, spouses: Set<Int>) -> Bool {
  is_joined = grid.hangs(label.pieces[0]) or label.pieces.any(piece => {
    (spouses.has(piece) and grid.pieces[piece].row < row)
      or grid.below(piece).any(lower => grid.stroke(lower)?.up == :reaches)
  })

  name = label.name_piece() else return is_joined
  is_joined or not label.marks.is_empty() or label.has_dates_under(grid.place(name))
}

// The signs that are under a person's label, and join someone who isn't close. In a list of spouses
// the next sign down counts too, even past the last spouse's dates, or words that are nobody's.
pub fn overreaching(grid: Grid, found: Marriages, labels: Labels) -> List<Int> {
  var signs = Set<Int>(), listed = Set<Int>(), too_far = List<Int>()
  for marriage in found.all {
    sign = grid.pieces[marriage.sign]
    for row in reverse 0..sign.row {
      uppers = grid.within(row, sign.start, sign.end)
      owners = uppers.filter_map(upper => labels.of_piece.get(upper))
      nearby =
        grid.within(row, sign.start - 2, sign.end + 2).filter_map(id => labels.of_piece.get(id))
      if owners.any(label => is_person(labels.all[label], sign.row, grid, found.spouses))
          or uppers.any(upper => signs.has(upper))
          or (uppers.is_empty() and nearby.any(label => listed.has(label))) {
        _ = signs.add(marriage.sign)
        break
      }

      if uppers.all(upper => grid.words(upper) is none) { break }
    }

    if not signs.has(marriage.sign) { continue }
    for partner in marriage.partners {
      if partner.is_close_to(marriage.sign, grid) {
        _ = listed.add(labels.of_piece[partner.piece])
      } else {
        too_far.push(marriage.sign)
      }
    }
  }

  too_far
}
