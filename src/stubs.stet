// Finds the marks that stand by themselves, at the ends of lines.
import unicode
import ./grid { Grid }
import ./text/captions
import ./text/marks

// Which end of its line a stub is at.
pub type Position = top | side | bottom

// A mark that stands by itself, at the end of a line. If it has an `owner`, it's a mark of that
// label, and only links the line to it.
pub data Stub { letter: Text, position: Position, owner: Int? = none }

// `start..end` are the columns of the mark without its caption.
pub data LoneMark { letter: Text, start: Int, end: Int }

// The mark in a piece that has nothing else in it but a caption.
pub fn lone_mark(grid: Grid, id: Int) -> LoneMark? {
  text = try grid.words(id)
  marked = marks.split(text)
  [letter] = marked.letters else return none
  if not marked.rest.is_empty() { return none }
  at = try (text.bytes.find_bytes("({letter})") else text.bytes.find_bytes("[{letter}]"))
  start = grid.pieces[id].start + unicode.display_width(text[..at])
  LoneMark { letter, start, end: start + letter.size + 2 }
}

// Returns the stubs by their pieces. A mark with no line, directly above or below some words,
// belongs to those words and isn't a stub.
pub fn find(grid: Grid, spouses: Set<Int>) -> Map<Int, Stub> {
  var stubs = Map<Int, Stub>()
  for id in 0..grid.pieces.size {
    letter = lone_mark(grid, id)?.letter else continue
    if spouses.has(id) { continue }

    (above, below) = (grid.above(id), grid.below(id))
    hangs = grid.hangs(id) or above.any(upper => grid.is_sign(upper))
    leads_down = below.any(lower => grid.stroke(lower)?.up is some(:reaches | :turns))
    is_by_words = (above + below).any(
      near => grid.words(near) is some(text) and not captions.is_caption(text, :near_mark)
    )
    if hangs {
      stubs[id] = Stub { letter, position: :bottom }
    } else if grid.is_beside_line(id) {
      stubs[id] = Stub { letter, position: :side }
    } else if leads_down or not is_by_words {
      stubs[id] = Stub { letter, position: :top }
    }
  }

  stubs
}
