// Guesses whether the words after a date say where it happened.
import ./marks
import ./parser
import ./prose { is_capitalized }
import ./tokens { is_date_word, number_of, tokens_of }
import ./undated_events

const around_places = ascii_set("([,")

// Whether words could say where something happened, and don't say what it was or whose.
pub fn is_place(text: Str) -> Bool {
  words = text.split(' ').map(word => word.trim_chars(around_places))
  words.any(word => word is "in" | "at" or is_capitalized(word))
    and not words.any(is_date_word)
    and undated_events.find(text.trim()) is none
    and marks.split(text).letters.is_empty()
}

// The bare date that a text is, leaving out any place after it, as in "3 May 1815 at Leeds".
pub fn bare_before_place(text: Str) -> Str? {
  if parser.is_bare(text) { return text }
  tokens = tokens_of(text)
  at = try tokens.find_last_where(token => number_of(token, 4) is not none)
  rest = text[tokens[at].end..]

  // In "1802- Leeds" and "1802 - 70 Leeds" the dash is part of a life.
  is_life = tokens.get(at + 1) is some(dash)
    and dash.word == "-"
    and (dash.start == tokens[at].end or tokens.get(at + 2)?.word[0] is some('?' | '0'..='9'))
  if parser.read_date(text, tokens[..at + 1], :birth) is none or is_life or not is_place(rest) {
    return none
  }

  text[..tokens[at].end + rest.find_or_end(' ')]
}

// Whether the text is a bare date, with or without a place. "1851 Census" isn't one.
pub fn is_bare_with_any_place(text: Str) -> Bool {
  if parser.split_before_place(text) is some(split) {
    return parser.is_bare(text.trim_suffix(split.place))
  }

  date = bare_before_place(text) else return false
  date.to_int() is none or not is_capitalized(text[date.size..].trim())
}
