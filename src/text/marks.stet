// Finds continuation marks: a capital letter in brackets, such as (A) or [B2].

pub data Marked { letters: List<Text>, rest: Text }

const caption_words: List<Text> = [
  "see", "to", "from", "on", "go", "cont", "contd", "cont'd", "continued", "continues", "sheet",
  "page", "chart", "next", "previous",
]

// Whether the text only directs the reader, as "see sheet 2" does. Page is also a surname.
pub fn is_caption(text: Str) -> Bool {
  words = text.words().map(word => word.trim_chars(punctuation).lower_ascii())
  text != "Page"
    and words.any(word => caption_words.has(word))
    and words.all(word => caption_words.has(word) or (word.size <= 3 and word.to_u64() is not none))
}

// Beside a mark, it's enough that the text begins as a caption does, and has no year.
fn is_caption_beside_mark(text: Str) -> Bool {
  words = text.replace(".", " ").words().map(word => word.trim_chars(punctuation).lower_ascii())
  is_begun = words is ["see" | "from" | "cont" | "continued", ..] | ["children", "of", ..]
  has_year = text.bytes.split_where(byte => not byte.is_digit()).any(digits => digits.size == 4)
  (is_begun and not has_year) or is_caption(text)
}

const punctuation = ascii_set(".,:()[]")

// The letter of a mark that the text begins with.
pub fn letter_at(text: Str) -> Str? {
  closer = match try text.get(0) {
    '(' => u8(')')
    '[' => u8(']')
    else => return none
  }

  if text.get(1) is not some('A'..='Z') { return none }
  end = 2 + try text.bytes[2..].find_where(byte => not byte.is_digit())
  if text[end] == closer { text[1..end] } else { none }
}

// Takes the marks out of a text, with any caption that's beside them.
pub fn split(text: Str) -> Marked {
  var letters = List<Text>(), parts = List<Str>(), start = 0
  for at, byte in text.bytes {
    if byte is '(' | '[' and letter_at(text[at..]) is some(letter) {
      letters.push(letter)
      parts.push(text[start..at].trim())
      start = at + letter.size + 2
    }
  }

  if letters.is_empty() { return Marked { letters, rest: text } }
  parts.push(text[start..].trim())
  Marked {
    letters,
    rest: parts.filter(part => not part.is_empty() and not is_caption_beside_mark(part)).join(" "),
  }
}

// Whether the text begins with a mark's caption, as "See sheet 2 (A)" does.
pub fn starts_with_caption(text: Str) -> Bool {
  for at, byte in text.bytes {
    if byte is '(' | '[' and letter_at(text[at..]) is not none {
      return is_caption_beside_mark(text[..at].trim())
    }
  }

  false
}
