// Recognizes and reads a couple's marriage date.
import ../dates { Date }
import ./locations
import ./parser
import ./prose { is_capitalized, openers }
import ./tokens { marriage_words, mentions_year, number_of, starts_with_initial, tokens_of }

// Whether the text is a marriage date, such as "m. 1825" or "(married 3 May 1825 at Leeds)". With a
// second year it may hold someone's birth or death, so it isn't one.
pub fn is_marriage(text: Str) -> Bool {
  if text.trim_chars(openers).get(0) is not some('m' | 'M') { return false }
  tokens = tokens_of(text)
  if not tokens[0].is_marriage_word() or starts_with_initial(text, tokens[0]) { return false }
  year = tokens.find_last_where(token => number_of(token, 4) is not none) else return false
  is_lifespan =
    tokens.get(year + 1)?.word == "-" and tokens.get(year + 2)?.word[0].is_letter() != true
  not is_lifespan and parser.read_date(text, tokens[1..year + 1], :birth) is not none
}

// Whether the text has a year and begins with a word for a marriage, however it goes on, as "m. at
// Leeds, Easter 1825" does. A word of one letter has to end at a full stop or a space.
pub fn is_loose_marriage(text: Str) -> Bool {
  lower = text.lower_ascii().trim_prefix("(").text()
  mentions_year(lower) and marriage_words.any(word => {
    rest = lower.strip_prefix(word) else return false
    word.size > 1 or rest.get(0) is some('.' | ' ')
  })
}

// Reads a couple's marriage date, bare or not, if it's one date with nothing after it but a place.
pub fn read_marriage(text: Str) -> Date? {
  tokens = tokens_of(text)
  start = if (try tokens.first()).is_marriage_word() { 1 } else { 0 }
  year = try tokens.find_where(token => number_of(token, 4) is not none)
  end = if tokens.get(year + 1)?.word == "?" { year + 2 } else { year + 1 }
  [date] = try parser.read_date(text, tokens[start..end], :marriage) else return none
  if end == tokens.size { return date }

  // The place has to begin at once, since "or later at Ely" would change what the date means.
  has_dash = tokens[end].word == "-" and tokens[end].start > tokens[year].end
  first = try tokens.get(if has_dash { end + 1 } else { end })
  place = text[first.start..]
  is_led_in = first.word is "in" | "at" | "near" or is_capitalized(place)
  if is_led_in and locations.is_place(place) and not mentions_year(place) { date } else { none }
}
