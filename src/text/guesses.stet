// Guesses what a text was meant to be, whether or not it can be parsed.
import unicode
import ./marks
import ./parser
import ./prose { has_prose, is_capitalized }
import ./tokens {
  Token, couple_event_of, event_of, is_day_or_month, mentions_year, number_of, precision_of,
  runs_into_letter, starts_with_initial, tokens_of,
}
import ./undated_events

// Whether the text was probably meant as someone's dates, as "18O2-1870" is.
pub fn looks_like_dates(text: Str) -> Bool {
  first = tokens_of(text).first() else return false
  if starts_with_initial(text, first) { return false }
  if event_of(first.word) is some(:baptism | :burial) and runs_into_letter(text, first) {
    return false
  }

  is_marked = event_of(first.word) is not none or precision_of(first.word) is not none
  mentions_year(text) and (is_marked or first.word[0].is_digit() or first.word is "-" | "?")
}

// Whether there's a date anywhere in the text that follows a word such as "b." or "died", or that
// runs on from a marriage date, as in "m. 1815 1795-1860".
pub fn mentions_birth_or_death(text: Str) -> Bool {
  tokens = tokens_of(text)
  if tokens.first()?.is_marriage_word() == true
      and tokens.first_where(token => number_of(token, 4) is not none) is some(year)
      and text[year.end..].cut(' ').1 is some(rest)
      and parser.split_before_place(rest)?.dates.any(date => date.event.is_birth_or_death())
        == true {
    return true
  }

  tokens
    .split_where(token => event_of(token.word) is some(:birth | :death))[1..]
    .any(after => parser.has_date_first(text, after))
}

// Whether there's a year anywhere after a word such as "bap." or "buried".
pub fn mentions_rite(text: Str) -> Bool {
  word = tokens_of(text).first_where(token => {
    event_of(token.word) is some(:baptism | :burial) and not runs_into_letter(text, token)
  })

  word is some(found) and mentions_year(text[found.end..])
}

// Whether the text dates a divorce, as "div. 1820" does. That's only ever a remark.
pub fn is_divorce(text: Str) -> Bool {
  first = tokens_of(text).first() else return false
  couple_event_of(first.word) == :divorce and mentions_year(text)
}

// Whether a text that couldn't be read has the person's birth in it, as "b. 1701/2" and "18O2-1870"
// have. `is_bare_birth` says whether a date by itself would be a birth where the text is.
pub fn mentions_birth(text: Str, is_bare_birth: Bool) -> Bool {
  tokens = tokens_of(text)
  var end = tokens.size
  for at in reverse 0..tokens.size - 1 {
    word = tokens[at]
    if not labels_date(text, word, tokens[at + 1]) { continue }
    if event_of(word.word) == :birth and could_have_year(tokens[at + 1..end]) {
      if undated_events.is_own_event(text, tokens, word) or not has_prose(text[..word.start]) {
        return true
      }
    }

    end = at
  }

  has_unlabeled_birth(text, tokens[..end], is_bare_birth)
}

// Whether a token says what the date after it is of. It doesn't in "B. Webb" or "d'Arcy".
fn labels_date(text: Str, token: Token, next: Token) -> Bool {
  if event_of(token.word) is none and couple_event_of(token.word) is none { return false }
  if not token.word[0].is_letter() { return true }
  is_initial = token.word.size == 1 and is_capitalized(text[token.start..])
  if is_initial and not could_begin_date(next) { return false }
  next.word != "'" and not runs_into_letter(text, token)
}

fn could_begin_date(token: Token) -> Bool {
  token.word[0].is_digit() or is_day_or_month(token) or precision_of(token.word) is not none
}

// Whether there are enough digits for a year, even a mistyped one such as "17O1".
fn could_have_year(tokens: [Token]) -> Bool {
  tokens.sum(token => token.word.bytes.count(byte => byte.is_digit())) >= 3
}

// Whether a life or a bare birth comes first in the tokens, or directly after a name.
fn has_unlabeled_birth(text: Str, tokens: [Token], is_bare_birth: Bool) -> Bool {
  number = tokens.find_where(token => token.word[0].is_digit()) else return false
  if tokens[..number].last_where(token => not could_begin_date(token)) is some(before) {
    if before.word == "-" or has_prose(text[..before.end]) { return false }
  }

  date = tokens[number..]
  if not could_have_year(date) { return false }
  if date.any(token => token.word == "-") { return true }

  // In "1851 Census" the year is whatever the next word says.
  year = date.find_where(token => number_of(token, 4) is not none) else return is_bare_birth
  next = date.get(year + 1)?.word else return is_bare_birth
  is_bare_birth and (next is "in" | "at" | "near" | "or" | "approx" or not next[0].is_letter())
}

// Whether the text is dates, or was probably meant to be. A question mark by itself is a name.
pub fn is_dates(text: Str) -> Bool {
  looks_like_dates(text) or (text != "?" and parser.split_before_place(text) is not none)
}

// Whether the text begins in lower case, or with a mark's caption, even in capitals. A name does
// neither.
pub fn starts_like_remark(text: Str) -> Bool {
  text.trim_prefix("(").first_chars(1).char_list().any(unicode.is_lower)
    or marks.starts_with_caption(text)
}

// Whether words begin like a remark, or are only punctuation that couldn't stand for a name.
pub fn is_remark(text: Str) -> Bool {
  is_punctuation = text.bytes.all(byte => byte is ' ' | ':' | '/' | '\\' | '(' | ')' | '^')
  not text.is_empty() and (starts_like_remark(text) or is_punctuation) and not is_dates(text)
}
