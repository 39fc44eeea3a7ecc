// Reads the marriages and the labels together, since each depends on the other.
import ./continuations
import ./findings { Finding }
import ./gathering { Draft }
import ./grid { Grid }
import ./kinship
import ./labels { Label, Labels }
import ./marriages { Marriages }
import ./spouse_checks
import ./unknown_strokes

// Whether a label over a row is someone's, and isn't a title, as far as can be told before lines
// are followed. A sign in that row can't show it, since its reach is what's in question.
fn is_person(label: Label, row: Int, grid: Grid, spouses: Set<Int>) -> Bool {
  is_joined = grid.hangs(label.pieces[0]) or label.pieces.any(piece => {
    (spouses.has(piece) and grid.pieces[piece].row < row)
      or grid.below(piece).any(lower => grid.stroke(lower)?.up == :reaches)
  })

  name = label.name_piece() else return is_joined
  is_joined or not label.marks.is_empty() or label.has_dates_under(grid.place(name))
}

// The signs that are under a person's label, and join someone who isn't close. In a list of spouses
// the next sign down counts too, even past the last spouse's dates, or words that are nobody's.
fn overreaching(grid: Grid, names: Labels, found: Marriages) -> List<Int> {
  var signs = Set<Int>(), listed = Set<Int>(), too_far = List<Int>()
  for marriage in found.all {
    sign = grid.pieces[marriage.sign]
    for row in reverse 0..sign.row {
      uppers = grid.within(row, sign.start, sign.end)
      owners = uppers.filter_map(upper => names.of_piece.get(upper))
      nearby =
        grid.within(row, sign.start - 2, sign.end + 2).filter_map(id => names.of_piece.get(id))
      if owners.any(label => is_person(names.all[label], sign.row, grid, found.spouses))
          or uppers.any(upper => signs.has(upper))
          or (uppers.is_empty() and nearby.any(label => listed.has(label))) {
        _ = signs.add(marriage.sign)
        break
      }

      if uppers.all(upper => grid.words(upper) is none) { break }
    }

    if not signs.has(marriage.sign) { continue }
    for partner in marriage.partners {
      if partner.is_close_to(marriage.sign, grid) {
        _ = listed.add(names.of_piece[partner.piece])
      } else {
        too_far.push(marriage.sign)
      }
    }
  }

  too_far
}

// A sign under a person is for that person's spouse, so it mustn't reach into the next column. Only
// the labels show which signs those are, so if one reached too far, the charts are read again.
// `children` has the bare dates that are known to be children with no name.
pub fn find(grid: Grid, children: Set<Int> = Set()) -> Draft {
  claim kinship.are_under_signs(result.stems.marriages_of_date, grid, result.marriages.all)
  claim kinship.dates_are_nobody(result.labels, result.stems, result.marriages.all)

  var confined = Set<Int>()
  loop {
    var findings = List<Finding>()
    var draft = gathering.gather(grid, marriages.find(grid, edit findings, confined), children)
    continuations.adopt_stubs(grid, edit draft.labels)
    signs = overreaching(grid, draft.labels, draft.marriages)
    if signs.is_empty() {
      draft.findings = findings
        + draft.findings
        + spouse_checks.nameless(grid, draft.marriages, draft.labels)
        + spouse_checks.stray_numbers(grid, draft.marriages, draft.labels)
        + unknown_strokes.check(grid, draft.stems, draft.marriages.signs)
      return draft
    }

    confined.extend(signs)
  }
}
