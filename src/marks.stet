// Finds continuation marks: a capital letter in brackets, such as (A) or [B2].
import unicode
import ./grid { Grid }

pub data Marked { letters: List<Text>, rest: Text }

const caption_words: List<Text> = [
  "see", "to", "from", "on", "go", "cont", "contd", "cont'd", "continued", "continues", "sheet",
  "page", "chart", "next", "previous",
]

// Whether the text only directs the reader, as "see sheet 2" does. Page is also a surname.
pub fn is_caption(text: Str) -> Bool {
  words = text.words().map(word => word.trim_chars(punctuation).lower_ascii())
  text != "Page"
    and words.any(word => caption_words.has(word))
    and words.all(word => caption_words.has(word) or (word.size <= 3 and word.to_u64() is not none))
}

// Beside a mark, it's enough that the text begins as a caption does, and has no year.
fn is_caption_beside_mark(text: Str) -> Bool {
  words = text.replace(".", " ").words().map(word => word.trim_chars(punctuation).lower_ascii())
  is_begun = words is ["see" | "from" | "cont" | "continued", ..] | ["children", "of", ..]
  has_year = text.bytes.split_where(byte => not byte.is_digit()).any(digits => digits.size == 4)
  (is_begun and not has_year) or is_caption(text)
}

const punctuation = ascii_set(".,:()[]")

// The letter of a mark that the text begins with.
pub fn letter_at(text: Str) -> Str? {
  closer = match try text.get(0) {
    '(' => u8(')')
    '[' => u8(']')
    else => return none
  }

  if text.get(1) is not some('A'..='Z') { return none }
  end = 2 + try text.bytes[2..].find_where(byte => not byte.is_digit())
  if text[end] == closer { text[1..end] } else { none }
}

// Takes the marks out of a text, with any caption that's beside them.
pub fn split(text: Str) -> Marked {
  var letters = List<Text>(), parts = List<Str>(), start = 0
  for at, byte in text.bytes {
    if byte is '(' | '[' and letter_at(text[at..]) is some(letter) {
      letters.push(letter)
      parts.push(text[start..at].trim())
      start = at + letter.size + 2
    }
  }

  if letters.is_empty() { return Marked { letters, rest: text } }
  parts.push(text[start..].trim())
  Marked {
    letters,
    rest: parts.filter(part => not part.is_empty() and not is_caption_beside_mark(part)).join(" "),
  }
}

// Whether the text begins with a mark's caption, as "See sheet 2 (A)" does.
pub fn starts_with_caption(text: Str) -> Bool {
  for at, byte in text.bytes {
    if byte is '(' | '[' and letter_at(text[at..]) is not none {
      return is_caption_beside_mark(text[..at].trim())
    }
  }

  false
}

// Which end of its line a stub is at.
pub type Position = top | side | bottom

// A mark that stands by itself, at the end of a line. If it has an `owner`, it's a mark of that
// label, and only links the line to it.
pub data Stub { letter: Text, position: Position, owner: Int? = none }

// `start..end` are the columns of the mark without its caption.
pub data LoneMark { letter: Text, start: Int, end: Int }

// The mark in a piece that has nothing else in it but a caption.
pub fn lone_mark(grid: Grid, id: Int) -> LoneMark? {
  text = try grid.words(id)
  marked = split(text)
  [letter] = marked.letters else return none
  if not marked.rest.is_empty() { return none }
  at = try (text.bytes.find_bytes("({letter})") else text.bytes.find_bytes("[{letter}]"))
  start = grid.pieces[id].start + unicode.display_width(text[..at])
  LoneMark { letter, start, end: start + letter.size + 2 }
}

// Returns the stubs by their pieces. A mark with no line, directly above or below some words,
// belongs to those words and isn't a stub.
pub fn find_stubs(grid: Grid, spouses: Set<Int>) -> Map<Int, Stub> {
  var stubs = Map<Int, Stub>()
  for id in 0..grid.pieces.size {
    letter = lone_mark(grid, id)?.letter else continue
    if spouses.has(id) { continue }

    (above, below) = (grid.above(id), grid.below(id))
    hangs = grid.hangs(id) or above.any(upper => grid.is_sign(upper))
    leads_down = below.any(lower => grid.stroke(lower)?.up is some(:reaches | :turns))
    is_by_words =
      (above + below).any(near => grid.words(near) is some(text) and not is_caption(text))
    if hangs {
      stubs[id] = Stub { letter, position: :bottom }
    } else if grid.is_beside_line(id) {
      stubs[id] = Stub { letter, position: :side }
    } else if leads_down or not is_by_words {
      stubs[id] = Stub { letter, position: :top }
    }
  }

  stubs
}
