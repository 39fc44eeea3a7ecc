// Reads the marriages and the labels together, since each depends on the other.
import ./findings { Finding }
import ./grid { Grid }
import ./kinship
import ./labels { Label, Labels }
import ./marriages { Marriage }
import ./stems

pub data Couples { marriages: List<Marriage>, labels: Labels }

// Whether a label over a row is someone's, and isn't a title, as far as can be told before lines
// are followed. A sign in that row can't show it, since its reach is what's in question.
fn is_person(label: Label, row: Int, grid: Grid, spouses: Set<Int>) -> Bool {
  is_joined = stems.hangs(grid, label.pieces[0]) or label.pieces.any(piece => {
    (spouses.has(piece) and grid.pieces[piece].row < row)
      or grid.below(piece).any(lower => grid.stroke(lower)?.up == :reaches)
  })

  name = label.name_piece() else return is_joined
  is_joined or not label.marks.is_empty() or label.has_dates_under(grid.place(name))
}

// The signs that are under a person's label. So is the next sign down, in a list of spouses, even
// past words that are in no label, such as a marriage date.
fn signs_under_people(grid: Grid, names: Labels, found: [Marriage]) -> Set<Int> {
  spouses = Set.of(found.flat_map(marriage => marriage.partners.map(partner => partner.piece)))
  var signs = Set<Int>()
  for sign, piece in grid.pieces {
    if piece.shape is not :equals { continue }
    for row in reverse 0..piece.row {
      uppers = grid.within(row, piece.start, piece.end)
      owners = uppers.filter_map(upper => names.of_piece.get(upper))
      has_person = owners.any(label => is_person(names.all[label], piece.row, grid, spouses))
      if has_person or uppers.any(upper => signs.has(upper)) { _ = signs.add(sign) }
      if not owners.is_empty() or uppers.all(upper => grid.words(upper) is none) { break }
    }
  }

  signs
}

// A sign under a person is for that person's spouse, so it mustn't reach into the next column. Only
// the labels show which signs those are, so if one reached too far, the charts are read again.
// `children` has the bare dates that are known to be children with no name.
pub fn find(grid: Grid, edit findings: List<Finding>, children: Set<Int> = Set()) -> Couples {
  claim kinship.are_under_signs(result.labels.stems.marriages_of_date, grid, result.marriages)
  claim kinship.dates_are_nobody(result.labels, result.marriages)

  var confined = Set<Int>()
  loop {
    var doubts = List<Finding>()
    found = marriages.find(grid, edit doubts, confined)
    names = labels.gather(grid, found, edit doubts, children)
    under_people = signs_under_people(grid, names, found)
    overreaching = found.filter(marriage => {
      under_people.has(marriage.sign)
        and not marriage.partners.all(partner => partner.is_close_to(marriage.sign, grid))
    })

    if overreaching.is_empty() {
      findings.append(doubts)
      return Couples { marriages: found, labels: names }
    }

    confined.extend(overreaching.map(marriage => marriage.sign))
  }
}
