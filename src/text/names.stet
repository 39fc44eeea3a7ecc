// Finds where a name ends and its dates begin.
import unicode
import ./parser
import ./prose { is_capitalized, is_prose }
import ./tokens { is_date_word, is_day_or_month, mentions_year, tokens_of }

// This keeps a line of prose cheap.
const max_name_words = 20

// Splits a line such as "John Ashby (1798-1870)". The dates have to follow a capitalized word or a
// question mark. A name has no word in it that says what a date is, so "Mary m. May 1825" has no
// dates. A capital letter is taken for an initial, which `has_doubtful_initial` may question.
pub fn split_after_name(text: Str) -> parser.Split {
  words = text.split(' ').list()
  year = words.find_where(mentions_year) else return parser.Split { name: text }
  for at in 1..=min(year, max_name_words) {
    if is_date_word(words[at - 1]) { break }
    is_in_name = is_capitalized(words[at]) and not is_date_word(words[at])
    if is_in_name or not ends_name(words[at - 1]) { continue }
    rest = words[at..].join(" ")
    split = parser.split_before_place(rest) else continue

    // A place needs its "in" or "at" here, or it could be the next name along.
    if split.dates.is_empty() or is_capitalized(split.place) { continue }

    // In "John killed at Sedan 1870" the date is whatever those words say.
    if parser.is_bare(rest.trim_suffix(split.place)) and words[..at].any(is_prose) { break }
    return parser.Split { ..split, name: words[..at].join(" ").trim_suffix(",") }
  }

  parser.Split { name: text }
}

fn ends_name(word: Str) -> Bool {
  word == "?" or (word.char_list().any(unicode.is_upper) and not word.bytes.any(b => b.is_digit()))
}

// Whether a bare date directly follows a letter in the name that could stand for "c.", "d." or
// "m.", as in "JOHN D. 1870" and "JOHN D. MAY 1870". `split` is the text's `split_after_name`.
pub fn has_doubtful_initial(text: Str, split: parser.Split) -> Bool {
  if split.dates.is_empty() { return false }
  words = text.trim_suffix(split.place).split(' ').list()
  any at in 1..=split.name.count(" ") {
    words[at].trim_suffix(",").trim_suffix(".") is "C" | "D" | "M"
      and parser.is_bare(words[at + 1..].join(" "))
  }
}

// Whether the text is a month and then more than a bare date, as in "June (1802-1870)". Where a
// name is expected, that's someone called June.
pub fn is_month_then_life(text: Str) -> Bool {
  (word, some(rest)) = text.cut(' ') else return false
  is_capitalized(word)
    and tokens_of(word) is [month]
    and is_day_or_month(month)
    and split_after_name(text).name == word.trim_suffix(",")
    and not parser.is_bare(rest)
}
