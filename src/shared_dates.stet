// Neighbors' dates can run together into one piece, as in "b. 1802 b. 1805". This shares them out.
import unicode
import ./findings { Place }
import ./grid { Grid }
import ./stems { Stems }
import ./text/parser
import ./text/undated_events

// The words of a piece that go to one label.
pub data Share { label: Int, words: Text, place: Place }

// Returns the shares if every one is dates and is under one label, and no life is cut in two.
pub fn share_out(grid: Grid, stems: Stems, label_of_piece: Map<Int, Int>, id: Int) -> List<Share>? {
  piece = grid.pieces[id]
  var shares = List<Share>(), start = piece.start, pending = ""
  for word in (try grid.words(id)).split(' ') {
    pending += word
    if not word.bytes.any(byte => byte.is_digit() or byte == '?') {
      pending += " "
      continue
    }

    end = start + unicode.display_width(pending)
    uppers = stems.above(grid, piece.row, start, end)
    [label] = uppers.filter_map(upper => label_of_piece.get(upper)) else return none
    if edit shares.last() is some(last) and last.label == label {
      last.words += " {pending}"
    } else {
      place = Place { ..grid.place(id), column: start + 1 }
      shares.push(Share { label, words: pending, place })
    }

    start = end + 1
    pending = ""
  }

  are_dates = pending.is_empty() and shares.all(share => parser.parse(share.words) is not none)
  splits_life = any at in 1..shares.size {
    could_be_one_life(shares[at - 1].words, shares[at].words)
  }

  if are_dates and not splits_life { shares } else { none }
}

// Whether one text reads as going on to a later event of another's life, as a death after a birth.
fn could_be_one_life(left: Str, right: Str) -> Bool {
  before = parser.parse(left) else return false
  last = before.last()?.event else return false
  next = if undated_events.find(right) is some(undated) and undated.rest.is_empty() {
    undated.mentions[0].event
  } else {
    parser.parse("{left} {right}")?.get(before.size)?.event else return false
  }

  Int(next) > Int(last)
}
