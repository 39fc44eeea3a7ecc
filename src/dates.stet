// Reads the dates that are typed under a name, such as "1802-1870" or "b. c. 1802".
import unicode
import ./text/marks
import ./text/prose { has_prose, is_capitalized, is_prose, openers }
import ./text/tokens {
  Token, couple_event_of, cut_at_date_word, event_of, is_date_token, is_date_word, is_day_or_month,
  marriage_words, mentions_year, months, number_of, precision_of, runs_into_letter,
  starts_with_initial, tokens_of,
}
import ./text/parser

pub type Year = Int where 0 <= it <= 9999

// One person's events are in the order of a life. A marriage is a couple's.
pub table Event | noun: Str  | verb: Str {
  birth         | "birth"    | "Born"
  baptism       | "baptism"  | "Baptized"
  death         | "death"    | "Died"
  burial        | "burial"   | "Buried"
  marriage      | "marriage" | "Married"
}

pub fn Event.is_birth_or_death(self) -> Bool { self is :birth | :death }

pub type Precision = exact | about | before | after

// No limits allow this age, so it stands for every greater one too.
pub const impossible_age = 10_001

pub type YearsOld = Int where 0 <= it <= impossible_age

// `typed` is the date as it was typed, with any age but without a "b." or a "d." in front of it.
// `location` is any place that goes with it, as in " at Ely" or ", Ely". That of a birth or a death
// is a remark instead. Only a death or a burial has an `age`.
pub data Date {
  event: Event,
  typed: Text,
  year: Year,
  precision: Precision,
  location: Text = "",
  age: YearsOld? = none,
}

// The date as it was typed, with its year if that was cut short, as in "1802-70".
pub Date is Shown {
  fn text(self) -> Text {
    if @typed.contains("{@year}") { @typed } else { "{@typed} (that is, {@year})" }
  }
}

// The number that a date with an age ends in.
pub fn Date.age_as_typed(self) -> Str {
  @typed[(@typed.bytes.find_last_where(byte => not byte.is_digit()) else -1) + 1..]
}

// The years that a date allows, including both ends. A missing end is open.
pub data Span { earliest: Int?, latest: Int? }

// `margin` is how far off a year with "about" may be. Someone who was born "before March 1800" may
// have been born in 1800, so "before" and "after" include their own year.
pub fn Date.span(self, margin: Year) -> Span {
  match @precision {
    :exact => Span { earliest: @year, latest: @year }
    :about => Span { earliest: @year - margin, latest: @year + margin }
    :before => Span { earliest: none, latest: @year }
    :after => Span { earliest: @year, latest: none }
  }
}

// Whether the text was probably meant as someone's dates, as "18O2-1870" is.
pub fn looks_like_dates(text: Str) -> Bool {
  first = tokens_of(text).first() else return false
  if starts_with_initial(text, first) { return false }
  if event_of(first.word) is some(:baptism | :burial) and runs_into_letter(text, first) {
    return false
  }

  is_marked = event_of(first.word) is not none or precision_of(first.word) is not none
  mentions_year(text) and (is_marked or first.word[0].is_digit() or first.word is "-" | "?")
}

const max_name_words = 20

// Splits a line such as "John Ashby (1798-1870)". The dates have to follow a capitalized word or a
// question mark. A name has no word in it that says what a date is, so "Mary m. May 1825" has no
// dates. A capital letter is taken for an initial, which `has_doubtful_initial` may question.
pub fn split_after_name(text: Str) -> parser.Split {
  words = text.split(' ').list()
  year = words.find_where(mentions_year) else return parser.Split { name: text }
  for at in 1..=min(year, max_name_words) {
    if is_date_word(words[at - 1]) { break }
    is_in_name = is_capitalized(words[at]) and not is_date_word(words[at])
    if is_in_name or not ends_name(words[at - 1]) { continue }
    rest = words[at..].join(" ")
    split = parser.split_before_place(rest) else continue

    // A place needs its "in" or "at" here, or it could be the next name along.
    if split.dates.is_empty() or is_capitalized(split.place) { continue }

    // In "John killed at Sedan 1870" the date is whatever those words say.
    if parser.is_bare(rest.trim_suffix(split.place)) and words[..at].any(is_prose) { break }
    return parser.Split { ..split, name: words[..at].join(" ").trim_suffix(",") }
  }

  parser.Split { name: text }
}

// Whether a bare date directly follows a letter in the name that could stand for "c.", "d." or
// "m.", as in "JOHN D. 1870" and "JOHN D. MAY 1870". `split` is the text's `split_after_name`.
pub fn has_doubtful_initial(text: Str, split: parser.Split) -> Bool {
  if split.dates.is_empty() { return false }
  words = text.trim_suffix(split.place).split(' ').list()
  any at in 1..=split.name.count(" ") {
    words[at].trim_suffix(",").trim_suffix(".") is "C" | "D" | "M"
      and parser.is_bare(words[at + 1..].join(" "))
  }
}

// Whether the text is a month and then more than a bare date, as in "June (1802-1870)". Where a
// name is expected, that's someone called June.
pub fn is_month_then_life(text: Str) -> Bool {
  (word, some(rest)) = text.cut(' ') else return false
  is_capitalized(word)
    and tokens_of(word) is [month]
    and is_day_or_month(month)
    and split_after_name(text).name == word.trim_suffix(",")
    and not parser.is_bare(rest)
}

fn ends_name(word: Str) -> Bool {
  word == "?" or (word.char_list().any(unicode.is_upper) and not word.bytes.any(b => b.is_digit()))
}

// Whether the text is the end of an age that isn't in years, as "months" and "days, at Ely" are.
pub fn ends_short_age(text: Str) -> Bool {
  rest = text.cut(' ').1 else ""
  parser.short_times.has(parser.first_word(text))
    and (rest.is_empty()
      or parser.first_word(rest) == "old"
      or is_place(rest)
      or rest[0].is_digit())
}

// The bare date that a text is, leaving out any place after it, as in "3 May 1815 at Leeds".
pub fn bare_before_place(text: Str) -> Str? {
  if parser.is_bare(text) { return text }
  tokens = tokens_of(text)
  at = try tokens.find_last_where(token => number_of(token, 4) is not none)
  rest = text[tokens[at].end..]

  // In "1802- Leeds" and "1802 - 70 Leeds" the dash is part of a life.
  is_life = tokens.get(at + 1) is some(dash)
    and dash.word == "-"
    and (dash.start == tokens[at].end or tokens.get(at + 2)?.word[0] is some('?' | '0'..='9'))
  if parser.read_date(text, tokens[..at + 1], :birth) is none or is_life or not is_place(rest) {
    return none
  }

  text[..tokens[at].end + rest.find_or_end(' ')]
}

// Whether the text is a bare date, with or without a place. "1851 Census" isn't one.
pub fn is_bare_with_any_place(text: Str) -> Bool {
  if parser.split_before_place(text) is some(split) {
    return parser.is_bare(text.trim_suffix(split.place))
  }

  date = bare_before_place(text) else return false
  date.to_int() is none or not is_capitalized(text[date.size..].trim())
}

// Whether words could say where something happened, and don't say what it was or whose.
fn is_place(text: Str) -> Bool {
  words = text.split(' ').map(word => word.trim_chars(around_places))
  words.any(word => word is "in" | "at" or is_capitalized(word))
    and not words.any(is_date_word)
    and find_undated(text.trim()) is none
    and marks.split(text).letters.is_empty()
}

const around_places = ascii_set("([,")

// Whether the text is a date as far as its year, as "d.", "bef." and "m. 3 May" are.
pub fn lacks_year(text: Str) -> Bool {
  tokens = tokens_of(text)
  first = tokens.first() else return false
  (is_date_token(first) or first.word[0].is_digit())
    and tokens.all(token => is_date_token(token) or is_day_or_month(token))
}

// Whether the text ends in one of a person's events, such as a burial, as far as its year.
pub fn ends_in_unfinished_event(text: Str) -> Bool {
  begun = if lacks_year(text) { text.text() } else { cut_at_date_word(text).1 }
  lacks_year(begun) and event_of(tokens_of(begun)[0].word) is not none
}

// Whether the text is a day and a month with no year, as "3 May" is.
pub fn is_day_and_month(text: Str) -> Bool {
  lacks_year(text) and tokens_of(text)[0].word[0].is_digit()
}

// Whether the text ends in a date that isn't a birth, as far as its year, as "John d." does.
pub fn ends_in_unfinished_non_birth(text: Str) -> Bool {
  (ends_in_unfinished_event(text)
      or couple_event_of(cut_at_date_word(text).1.trim_suffix(".")) is not none)
    and not awaits_birth_year(text)
}

// Whether the text has "b." or "born" and no year, as "born at Ely" has.
pub fn awaits_birth_year(text: Str) -> Bool {
  word = tokens_of(cut_at_date_word(text).1).first() else return false
  event_of(word.word) == :birth and not mentions_year(text)
}

// Whether the text goes on after its last year to begin a date that isn't a birth, as "b. 1790, m."
// does.
pub fn begins_non_birth_after_year(text: Str) -> Bool {
  words = text.split(' ').list()
  year = words.find_last_where(mentions_year) else return false
  begun = cut_at_date_word(words[year + 1..].join(" ")).1
  not begun.is_empty() and not awaits_birth_year(begun)
}

// Whether a text may be the rest of a date that was begun in the piece before it. A bare date may
// also follow a place, as in "d. at Ely", unless it would be a birth anyway.
pub fn runs_on(before: Str, text: Str) -> Bool {
  whole = "{before} {text}"
  if lacks_year(before) and (lacks_year(whole) or parser.split_before_place(whole) is not none) {
    return true
  }

  // In "bap.  1790-1850" the first year may be the baptism's.
  if lacks_year(before)
      and event_of(tokens_of(before)[0].word) is some(:baptism | :burial)
      and parser.starts_with_date(text)
      and mentions_year(text) {
    return true
  }

  word = before.cut(' ').0
  is_begun =
    lacks_year(before) or (is_date_word(word) and event_of(tokens_of(word)[0].word) != :birth)
  if not is_begun or mentions_year(before) { return false }
  is_bare_with_any_place(text)
    or (parser.starts_with_date(text) and parser.is_aged_date(find_undated(whole)?.rest else whole))
}

// Whether there's a date anywhere in the text that follows a word such as "b." or "died", or that
// runs on from a marriage date, as in "m. 1815 1795-1860".
pub fn mentions_birth_or_death(text: Str) -> Bool {
  tokens = tokens_of(text)
  if tokens.first()?.is_marriage_word() == true
      and tokens.first_where(token => number_of(token, 4) is not none) is some(year)
      and text[year.end..].cut(' ').1 is some(rest)
      and parser.split_before_place(rest)?.dates.any(date => date.event.is_birth_or_death())
        == true {
    return true
  }

  tokens
    .split_where(token => event_of(token.word) is some(:birth | :death))[1..]
    .any(after => parser.has_date_first(text, after))
}

// Whether there's a year anywhere after a word such as "bap." or "buried".
pub fn mentions_rite(text: Str) -> Bool {
  word = tokens_of(text).first_where(token => {
    event_of(token.word) is some(:baptism | :burial) and not runs_into_letter(text, token)
  })

  word is some(found) and mentions_year(text[found.end..])
}

// Whether the text dates a divorce, as "div. 1820" does. That's only ever a remark.
pub fn is_divorce(text: Str) -> Bool {
  first = tokens_of(text).first() else return false
  couple_event_of(first.word) == :divorce and mentions_year(text)
}

// Whether a token is a word for a death. Without its full stop a letter needs more to go on, and so
// does a capital, which after a name is an initial.
fn says_died(text: Str, token: Token) -> Bool {
  (before, after) = (text[..token.start], text[token.end..])
  if token.word == "died" or text[token.start..].starts_with("d.") { return true }
  next = after.trim_prefix(".").trim_start().cut(' ').0
  is_apart = after.starts_with(".") or after.starts_with(" ")
  is_initial = text[token.start] == 'D' and could_follow_name(before)
  is_worded = is_apart and is_prose(next) and not after.chars.any(unicode.is_upper)
  not is_initial and (next.starts_with("?") or (is_worded and token.word != "+"))
}

fn could_follow_name(before: Str) -> Bool {
  before.bytes.last() is not (none | some('(' | '[')) and not mentions_year(before)
}

// Whether a token is a word for a baptism or a burial, and isn't in a name such as "Ann Bur" or
// "Jean Bapt. Roux".
fn says_rite(text: Str, token: Token) -> Bool {
  (before, after) = (text[..token.start], text[token.end..])
  if runs_into_letter(text, token) { return false }
  if token.word is not "bap" | "bapt" | "bur" or not is_capitalized(text[token.start..]) {
    return true
  }

  if token.word == "bur" { return after.starts_with(".") }
  next = after.trim_prefix(".").trim_start().cut(' ').0
  mentions_year(before)
    or (not could_follow_name(before) and (next.starts_with("?") or is_prose(next)))
}

// Whether a token says that a baptism, a death or a burial happened.
fn says(text: Str, token: Token, event: Event) -> Bool {
  event_of(token.word) == event
    and text[..token.start].bytes.last() is (none | some(' ' | '(' | '[' | ',' | ';' | '-'))
    and if event == :death { says_died(text, token) } else { says_rite(text, token) }
}

// Whether the text has a burial, with a year or without, that's the person's own. It's someone
// else's in "wife buried at Ely".
pub fn has_own_burial(text: Str) -> Bool {
  tokens = tokens_of(text)
  tokens.any(token => says(text, token, :burial) and is_own_event(text, tokens, token))
}

fn is_own_event(text: Str, tokens: [Token], word: Token) -> Bool {
  before = text[..word.start].trim_end()
  event_of(tokens[0].word) is not none
    or before.bytes.last() is (none | some('(' | '[' | ',' | ';' | '-' | '?' | '0'..='9'))
    or before == "was"
    or before.ends_with(" and")
}

fn could_begin_date(token: Token) -> Bool {
  token.word[0].is_digit() or is_day_or_month(token) or precision_of(token.word) is not none
}

// Whether a token says what the date after it is of. It doesn't in "B. Webb" or "d'Arcy".
fn labels_date(text: Str, token: Token, next: Token) -> Bool {
  if event_of(token.word) is none and couple_event_of(token.word) is none { return false }
  if not token.word[0].is_letter() { return true }
  is_initial = token.word.size == 1 and is_capitalized(text[token.start..])
  if is_initial and not could_begin_date(next) { return false }
  next.word != "'" and not runs_into_letter(text, token)
}

// Whether there are enough digits for a year, even a mistyped one such as "17O1".
fn could_have_year(tokens: [Token]) -> Bool {
  tokens.sum(token => token.word.bytes.count(byte => byte.is_digit())) >= 3
}

// Whether a text that couldn't be read has the person's birth in it, as "b. 1701/2" and "18O2-1870"
// have. `is_bare_birth` says whether a date by itself would be a birth where the text is.
pub fn mentions_birth(text: Str, is_bare_birth: Bool) -> Bool {
  tokens = tokens_of(text)
  var end = tokens.size
  for at in reverse 0..tokens.size - 1 {
    word = tokens[at]
    if not labels_date(text, word, tokens[at + 1]) { continue }
    if event_of(word.word) == :birth and could_have_year(tokens[at + 1..end]) {
      if is_own_event(text, tokens, word) or not has_prose(text[..word.start]) { return true }
    }

    end = at
  }

  has_unlabeled_birth(text, tokens[..end], is_bare_birth)
}

// Whether a life or a bare birth comes first in the tokens, or directly after a name.
fn has_unlabeled_birth(text: Str, tokens: [Token], is_bare_birth: Bool) -> Bool {
  number = tokens.find_where(token => token.word[0].is_digit()) else return false
  if tokens[..number].last_where(token => not could_begin_date(token)) is some(before) {
    if before.word == "-" or has_prose(text[..before.end]) { return false }
  }

  date = tokens[number..]
  if not could_have_year(date) { return false }
  if date.any(token => token.word == "-") { return true }

  // In "1851 Census" the year is whatever the next word says.
  year = date.find_where(token => number_of(token, 4) is not none) else return is_bare_birth
  next = date.get(year + 1)?.word else return is_bare_birth
  is_bare_birth and (next is "in" | "at" | "near" | "or" | "approx" or not next[0].is_letter())
}

// Whether the text has a death with no year, as "d. ?" and "wife died young" have.
pub fn has_undated_death(text: Str) -> Bool { cut_undated(text, :death) is not none }

// The words of an event with no year.
pub data Mention { event: Event, words: Text }

// `mentions` are in the order that they were typed, and `rest` is the text without them.
pub data Undated { mentions: List<Mention>, rest: Text }

// Finds "d. ?" in "Tom b. 1950, d. ?", or "buried at Ely" in "buried at Ely, d. 1960".
pub fn find_undated(text: Str) -> Undated? {
  var mentions = List<Mention>(), rest = text.text()
  for event in [Event.death, :burial, :baptism] {
    (words, left) = cut_undated(rest, event) else continue
    mentions.push(Mention { event, words })
    rest = left
  }

  if mentions.is_empty() { return none }
  mentions.sort_by(mention => text.bytes.find_bytes(mention.words) else text.size)
  Undated { mentions, rest }
}

// This is quicker than cutting the text into tokens.
fn could_mention(text: Str, event: Event) -> Bool {
  if event == :death { return text.chars.any(char => char is 'd' | 'D' | '†' | '+') }
  any at in 1..text.size {
    (text[at - 1].lower_ascii(), text[at].lower_ascii()) is ('b', 'a' | 'p' | 'u') | ('c', 'h')
  }
}

// Returns the words of one event with no year, and the text without them.
fn cut_undated(text: Str, event: Event) -> (Text, Text)? {
  if not could_mention(text, event) { return none }
  tokens = tokens_of(text)
  at = try tokens.find_where(token => says(text, token, event))
  start = tokens[at].start
  var end = text.size
  if mentions_year(text[start..]) {
    next = try tokens[at + 1..].first_where(token => {
      ((event_of(token.word) else event) != event or couple_event_of(token.word) is not none)
        and (is_date_word(text[token.start..token.end]) or text[..token.start].ends_with("? "))
    })

    end = next.start
    if mentions_year(text[start..end]) { return none }
  }

  rest = "{trim_joiners(text[..start])} {text[end..]}".trim().text()
  if rest.is_empty() { return (text, rest) }
  var words = trim_joiners(text[start..end])
  if not words.bytes.any(byte => byte is '(' | '[') {
    is_bracketed = text.get(start - 1) is some('(' | '[') and words != words.trim_chars(closers)
    words = if is_bracketed {
      text[start - 1..start + words.size]
    } else {
      words.trim_chars(closers)
    }
  }

  (words, rest)
}

// Drops the punctuation that leads on to more words.
fn trim_joiners(text: Str) -> Str {
  last =
    text.bytes.find_last_where(byte => byte is not ' ' | ',' | ';' | '-' | '(' | '[') else return ""
  text[..last + 1]
}

const closers = ascii_set(")]")

// Whether the text is an event with no year, and perhaps other dates, with no name.
pub fn is_undated_event(text: Str) -> Bool {
  undated = find_undated(text) else return false
  undated.rest.is_empty() or parser.split_before_place(undated.rest) is not none
}

// Whether the text is a marriage date, such as "m. 1825" or "(married 3 May 1825 at Leeds)". With a
// second year it may hold someone's birth or death, so it isn't one.
pub fn is_marriage(text: Str) -> Bool {
  if text.trim_chars(openers).get(0) is not some('m' | 'M') { return false }
  tokens = tokens_of(text)
  if not tokens[0].is_marriage_word() or starts_with_initial(text, tokens[0]) { return false }
  year = tokens.find_last_where(token => number_of(token, 4) is not none) else return false
  is_lifespan =
    tokens.get(year + 1)?.word == "-" and tokens.get(year + 2)?.word[0].is_letter() != true
  not is_lifespan and parser.read_date(text, tokens[1..year + 1], :birth) is not none
}

// Whether the text has a year and begins with a word for a marriage, however it goes on, as "m. at
// Leeds, Easter 1825" does. A word of one letter has to end at a full stop or a space.
pub fn is_loose_marriage(text: Str) -> Bool {
  lower = text.lower_ascii().trim_prefix("(").text()
  mentions_year(lower) and marriage_words.any(word => {
    rest = lower.strip_prefix(word) else return false
    word.size > 1 or rest.get(0) is some('.' | ' ')
  })
}

// Reads a couple's marriage date, bare or not, if it's one date with nothing after it but a place.
pub fn read_marriage(text: Str) -> Date? {
  tokens = tokens_of(text)
  start = if (try tokens.first()).is_marriage_word() { 1 } else { 0 }
  year = try tokens.find_where(token => number_of(token, 4) is not none)
  end = if tokens.get(year + 1)?.word == "?" { year + 2 } else { year + 1 }
  [date] = try parser.read_date(text, tokens[start..end], :marriage) else return none
  if end == tokens.size { return date }

  // The place has to begin at once, since "or later at Ely" would change what the date means.
  has_dash = tokens[end].word == "-" and tokens[end].start > tokens[year].end
  first = try tokens.get(if has_dash { end + 1 } else { end })
  place = text[first.start..]
  is_led_in = first.word is "in" | "at" | "near" or is_capitalized(place)
  if is_led_in and is_place(place) and not mentions_year(place) { date } else { none }
}
