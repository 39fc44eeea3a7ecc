// Cuts text into the words and numbers that dates are made of, and says what each word means.
import unicode
import ../dates { Event, Precision, Year }
import ./marks
import ./prose { is_capitalized }

// A run of letters, a run of digits or one symbol, in lower case, with its bytes in the text.
pub data Token { word: Text, start: Int, end: Int }

pub table event_of(word: Str) -> Event? {
  "b" or "born" or "*"        => :birth
  "bap" or "bapt" or "baptised" or "baptized" or "christened" => :baptism
  "d" or "died" or "+" or "†" => :death
  "bur" or "buried"           => :burial
  else                        => none
}

pub table precision_of(word: Str) -> Precision? {
  "c" or "ca" or "circa" or "abt" or "about" or "~" => :about
  "bef" or "before" or "<" => :before
  "aft" or "after" or ">"  => :after
  else                     => none
}

// In one person's label, the date of a couple's event is only a remark.
pub type CoupleEvent = marriage | divorce

pub const marriage_words: List<Text> = ["m", "married"]

const divorce_words: List<Text> = ["div", "divorced"]

pub fn couple_event_of(word: Str) -> CoupleEvent? {
  if marriage_words.has(word) {
    :marriage
  } else if divorce_words.has(word) {
    :divorce
  } else {
    none
  }
}

const months: List<Text> = [
  "january", "february", "march", "april", "may", "june", "july", "august", "september", "october",
  "november", "december",
]

// Every mark is the same word, so that (B) isn't read as "b.", nor (M) as "m.", nor (A100) as a
// year.
pub fn tokens_of(text: Str) -> List<Token> {
  var tokens = List<Token>(), start = 0, mark_end = 0
  for char in text.chars {
    end = start + char.utf8_size()
    word = if char is '–' | '—' { "-" } else { "{char.lower_ascii()}" }
    if char is '(' | '[' and marks.letter_at(text[start..]) is some(letter) {
      mark_end = end + letter.size + 1
      tokens.push(Token { word: "mark", start, end: mark_end })
    } else if start < mark_end {
      // The rest of the mark is in its token already.
    } else if edit tokens.last() is some(last)
        and last.end == start
        and is_same_kind(last.word, word) {
      last.word += word
      last.end = end
    } else if char is not ' ' | '.' | ',' | ';' | '(' | ')' | '[' | ']' {
      tokens.push(Token { word, start, end })
    }

    start = end
  }

  // With a capital, "Chr." is short for a name.
  for edit token in tokens {
    if text[token.start..token.end] is "bp" | "chr" { token.word = "bap" }
  }

  tokens.filter(token => not ends_day(text, token))
}

fn is_same_kind(a: Str, b: Str) -> Bool {
  (a[0].is_digit() and b[0].is_digit()) or (a[0].is_letter() and b[0].is_letter())
}

// Whether a token is the "rd" of "3rd".
fn ends_day(text: Str, token: Token) -> Bool {
  token.word is "st" | "nd" | "rd" | "th" and text.get(token.start - 1) is some('0'..='9')
}

// A token ends at an accent, so it may be only the start of a name such as "Burén".
pub fn runs_into_letter(text: Str, token: Token) -> Bool {
  text[token.end..].first_chars(1).char_list().any(unicode.is_letter)
}

// The number in a token that has just so many digits.
pub fn number_of(token: Token, digits: Int) -> Year? {
  if token.word.size != digits { return none }
  Year.of(try token.word.parse_digits(10))
}

pub fn is_day_or_month(token: Token) -> Bool {
  if token.word.parse_digits(10) is some(number) {
    return token.word.size <= 2 and 1 <= number <= 31
  }

  token.word == "/" or (token.word.size >= 3 and months.any(month => month.starts_with(token.word)))
}

pub fn Token.is_marriage_word(self) -> Bool { couple_event_of(@word) == :marriage }

// Whether a token is a word for an event, or for how exact a date is.
pub fn is_date_token(token: Token) -> Bool {
  event_of(token.word) is not none
    or precision_of(token.word) is not none
    or couple_event_of(token.word) is not none
}

// In "D. Ashby 1798" and "M. May 1798" the letter is an initial.
pub fn starts_with_initial(text: Str, first: Token) -> Bool {
  (word, rest) = text.cut(' ')
  first.word.size == 1 and is_capitalized(word) and is_capitalized(rest else "")
}

// Whether the text has something in it that looks like a year.
pub fn mentions_year(text: Str) -> Bool {
  tokens_of(text).any(token => token.word.size >= 3 and token.word[0].is_digit())
}

// Whether a word says what a date is, as "d.", "Died", "abt" and "bur." do. "D." may be an initial.
pub fn is_date_word(word: Str) -> Bool {
  [token] = tokens_of(word.cut('.').0) else return false
  is_initial = token.word.size == 1 and is_capitalized(word[token.start..])
  is_date_token(token) and not is_initial
}

// Cuts "John d. 3 May" into "John" and "d. 3 May".
pub fn cut_at_date_word(text: Str) -> (Text, Text) {
  words = text.split(' ').list()
  at = words.find_where(is_date_word) else words.size
  (words[..at].join(" ").trim_suffix(","), words[at..].join(" "))
}
