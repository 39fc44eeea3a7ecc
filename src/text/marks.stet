// Finds continuation marks: a capital letter in brackets, such as (A) or [B2].
import ./captions

pub data Marked { letters: List<Text>, rest: Text }

// The letter of a mark that the text begins with.
pub fn letter_at(text: Str) -> Str? {
  closer = match try text.get(0) {
    '(' => u8(')')
    '[' => u8(']')
    else => return none
  }

  if text.get(1) is not some('A'..='Z') { return none }
  end = 2 + try text.bytes[2..].find_where(byte => not byte.is_digit())
  if text[end] == closer { text[1..end] } else { none }
}

// Takes the marks out of a text, with any caption that's beside them.
pub fn split(text: Str) -> Marked {
  var letters = List<Text>(), parts = List<Str>(), start = 0
  for at, byte in text.bytes {
    if byte is '(' | '[' and letter_at(text[at..]) is some(letter) {
      letters.push(letter)
      parts.push(text[start..at].trim())
      start = at + letter.size + 2
    }
  }

  if letters.is_empty() { return Marked { letters, rest: text } }
  parts.push(text[start..].trim())
  parts.retain(part => not part.is_empty() and not captions.is_caption(part, :beside_mark))
  Marked { letters, rest: parts.join(" ") }
}

// Whether the text begins with a mark's caption, as "See sheet 2 (A)" does.
pub fn starts_with_caption(text: Str) -> Bool {
  for at, byte in text.bytes {
    if byte is '(' | '[' and letter_at(text[at..]) is not none {
      return captions.is_caption(text[..at].trim(), :beside_mark)
    }
  }

  false
}
