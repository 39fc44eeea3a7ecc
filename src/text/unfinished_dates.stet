// A date can be parted into pieces, by two spaces or a new row. This recognizes the parts.
import ./locations
import ./parser
import ./tokens {
  couple_event_of, cut_at_date_word, event_of, is_date_token, is_date_word, is_day_or_month,
  mentions_year, tokens_of,
}
import ./undated_events

// Whether the text is a date as far as its year, as "d.", "bef." and "m. 3 May" are.
pub fn lacks_year(text: Str) -> Bool {
  tokens = tokens_of(text)
  first = tokens.first() else return false
  (is_date_token(first) or first.word[0].is_digit())
    and tokens.all(token => is_date_token(token) or is_day_or_month(token))
}

// Whether the text is a day and a month with no year, as "3 May" is.
pub fn is_day_and_month(text: Str) -> Bool {
  lacks_year(text) and tokens_of(text)[0].word[0].is_digit()
}

// Whether the text ends in one of a person's events, such as a burial, as far as its year.
pub fn ends_in_unfinished_event(text: Str) -> Bool {
  begun = if lacks_year(text) { text.text() } else { cut_at_date_word(text).1 }
  lacks_year(begun) and event_of(tokens_of(begun)[0].word) is not none
}

// Whether the text ends in a date that isn't a birth, as far as its year, as "John d." does.
pub fn ends_in_unfinished_non_birth(text: Str) -> Bool {
  (ends_in_unfinished_event(text)
      or couple_event_of(cut_at_date_word(text).1.trim_suffix(".")) is not none)
    and not awaits_birth_year(text)
}

// Whether the text has "b." or "born" and no year, as "born at Ely" has.
pub fn awaits_birth_year(text: Str) -> Bool {
  word = tokens_of(cut_at_date_word(text).1).first() else return false
  event_of(word.word) == :birth and not mentions_year(text)
}

// Whether the text goes on after its last year to begin a date that isn't a birth, as "b. 1790, m."
// does.
pub fn begins_non_birth_after_year(text: Str) -> Bool {
  words = text.split(' ').list()
  year = words.find_last_where(mentions_year) else return false
  begun = cut_at_date_word(words[year + 1..].join(" ")).1
  not begun.is_empty() and not awaits_birth_year(begun)
}

// Whether a text is the death that ends an open life, as "1870" is after "1802-".
pub fn ends_open_life(before: Str, text: Str) -> Bool {
  before.ends_with("-")
    and parser.parse(before) is some([_])
    and (parser.is_bare(text) or parser.is_aged_date("-{text}"))
}

// Whether a text may be the rest of a date that was begun in the piece before it. A bare date may
// also follow a place, as in "d. at Ely", unless it would be a birth anyway.
pub fn runs_on(before: Str, text: Str) -> Bool {
  whole = "{before} {text}"
  if lacks_year(before) and (lacks_year(whole) or parser.split_before_place(whole) is not none) {
    return true
  }

  // In "bap.  1790-1850" the first year may be the baptism's.
  if lacks_year(before)
      and event_of(tokens_of(before)[0].word) is some(:baptism | :burial)
      and parser.starts_with_date(text)
      and mentions_year(text) {
    return true
  }

  word = before.cut(' ').0
  is_begun =
    lacks_year(before) or (is_date_word(word) and event_of(tokens_of(word)[0].word) != :birth)
  if not is_begun or mentions_year(before) { return false }
  locations.is_bare_with_any_place(text)
    or (parser.starts_with_date(text)
      and parser.is_aged_date(undated_events.find(whole)?.rest else whole))
}

// Whether the text is the end of an age that isn't in years, as "months" and "days, at Ely" are.
pub fn ends_short_age(text: Str) -> Bool {
  rest = text.cut(' ').1 else ""
  parser.starts_with_short_time(text)
    and (rest.is_empty()
      or parser.first_word(rest) == "old"
      or locations.is_place(rest)
      or rest[0].is_digit())
}
