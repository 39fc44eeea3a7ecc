// Parses dates such as "1802-1870" or "b. c. 1802 in Leeds". It guesses at nothing, and refuses any
// text that it can't read whole.
import ../dates { Date, Event, Precision, Year, YearsOld, impossible_age }
import ./prose { is_capitalized }
import ./tokens {
  Token, event_of, is_day_or_month, mentions_year, number_of, precision_of, runs_into_letter,
  tokens_of,
}

// Returns none unless the whole text is dates. A year by itself is a birth.
pub fn parse(text: Str) -> List<Date>? {
  tokens = tokens_of(text)
  first = try tokens.first()
  if event_of(first.word) is not none { return read_labeled(text, tokens) }
  dash = tokens.find_where(token => token.word == "-") else return read_date(text, tokens, :birth)
  after = tokens[dash + 1..]

  // A baptism or a burial can follow a life, as in "1802-70, bur. 1871".
  end = after.find_where(token => event_of(token.word) is some(:baptism | :burial)) else after.size
  life = try read_with_age(text, after[..end], right => read_life(text, tokens[..dash], right))
  life + try read_labeled(text, after[end..])
}

// Reads dates that each follow a word for their event, as in "b. 1802 d. 1870".
fn read_labeled(text: Str, tokens: [Token]) -> List<Date>? {
  var dates = List<Date>(), rest = tokens
  while rest.first() is some(label) {
    size = rest[1..].find_where(token => event_of(token.word) is not none) else rest.size - 1
    var date = rest[1..size + 1]
    if date.last()?.word == "-" and size + 1 < rest.size { date = date[..size - 1] }
    if date.is_empty() { return none }
    event = try event_of(label.word)
    dates.append(try read_with_age(text, date, part => read_date(text, part, event)))
    rest = rest[size + 1..]
  }

  dates
}

// Reads the two sides of a dash. In "1802-70" the death is in the next year that ends in 70.
fn read_life(text: Str, left: [Token], right: [Token]) -> List<Date>? {
  if left.is_empty() and right.is_empty() { return none }
  births = try read_date(text, left, :birth)
  if births is [birth] and right is [short] and number_of(short, 2) is some(ending) {
    year = try Year.of(birth.year + (ending - birth.year).floor_mod(100))
    return births
      + [Date { event: :death, typed: "{birth.typed}-{short.word}", year, precision: :exact }]
  }

  births + try read_date(text, right, :death)
}

// Reads dates by `read_dates`, and gives any age that the tokens end with to the last of them.
fn read_with_age(
  text: Str,
  tokens: [Token],
  read_dates: fn([Token]) -> List<Date>?,
) -> List<Date>? {
  [.., before, word, number] = tokens else return read_dates(tokens)
  age = age_in(text, word, number) else return read_dates(tokens)
  var dates = try read_dates(tokens[..tokens.size - 2])
  edit last = try dates.last()
  gap = text[before.end..word.start].replace(")", "").replace("]", "")
  if last.event is not :death | :burial or gap.trim() is not "" | "," { return none }
  last.typed += "{gap}{text[word.start..number.end]}"
  last.age = age
  dates
}

// The number in "aged 68" or "aet. 68", but not in "aged (68)" or "aet. 68th".
fn age_in(text: Str, word: Token, number: Token) -> YearsOld? {
  if word.word is not "aged" | "aet" or runs_into_letter(text, number) { return none }
  if text[word.start..number.start].lower_ascii() is not "aged " | "aet." | "aet. " { return none }
  if not number.word[0].is_digit() { return none }
  YearsOld.of(number.word.parse_digits(10) else impossible_age) else impossible_age
}

// Reads one date, such as "abt 3 May 1802". There are no dates in "?" or in nothing at all.
pub fn read_date(text: Str, tokens: [Token], event: Event) -> List<Date>? {
  if tokens.all(token => token.word == "?") { return [] }
  var rest = tokens, precision = Precision.exact
  if precision_of(rest[0].word) is some(written) {
    precision = written
    rest = rest[1..]
  } else if rest[rest.size - 1].word == "?" {
    precision = :about
    rest = rest[..rest.size - 1]
  }

  year = try number_of(try rest.last(), 4)
  if not rest[..rest.size - 1].all(is_day_or_month) { return none }
  [Date { event, typed: as_typed(text, tokens), year, precision }]
}

// The text from the first token to the last, with the other half of any bracket in it, as in
// "1802 (?)".
fn as_typed(text: Str, tokens: [Token]) -> Str {
  var start = tokens[0].start, end = tokens[tokens.size - 1].end, open = 0
  for byte in text[start..end].bytes {
    if byte is '(' | '[' { open += 1 }
    if byte is not ')' | ']' { continue }
    if open > 0 { open -= 1 } else if text.get(start - 1) is some('(' | '[') { start -= 1 }
  }

  if open > 0 and text.get(end) is some(')' | ']') { end += 1 }
  text[start..end]
}

// Dates, with any name that was typed before them and any place after them.
pub data Split { name: Text = "", dates: List<Date> = [], place: Text = "" }

// Enough for four dates as long as "born about 3 May 1802 -", and two ages. These keep a line of
// prose cheap.
const max_date_words = 24
const max_ages = 2

// Splits a line such as "b. 1802 in Leeds". Nothing else may follow the dates, since a word such as
// "approx" would change what they mean. And "1851 Census" isn't a birth.
pub fn split_before_place(text: Str) -> Split? {
  if parse(text) is some(dates) { return Split { dates } }
  words = text.split(' ').list()
  ages = min(words.count(starts_with_age_word), max_ages)
  var without_age: Split? = none
  for at in 1..min(words.size, max_date_words + 2 * ages + 1) {
    is_place = words[at] is "in" | "at" or is_capitalized(words[at])
    (front, place) = (words[..at].join(" "), words[at..].join(" "))
    if not is_place or mentions_year(place) or front.to_int() is not none { continue }
    var dates = parse(front) else continue
    edit last = dates.last() else continue
    if last.age is not none and qualifies_age(place) { break }
    if not last.event.is_birth_or_death() { last.location = location_after(last, front, place) }
    if not starts_with_age_word(place) { return Split { dates, place } }

    // In capitals an age looks like a place. It's only kept as one if it can't be read.
    without_age = Split { dates, place }
  }

  without_age
}

// The place that follows the last date of `front`, without any brackets that enclose that date. In
// "bap. 1802 b. ? at Ely" it isn't that date's.
fn location_after(date: Date, front: Str, place: Str) -> Text {
  ending = if date.age is none { date.typed.trim_chars(around_dates) } else { date.age_as_typed() }
  if not front.trim_chars(around_dates).ends_with(ending) { return "" }
  is_enclosed = place.count(")") + place.count("]") > place.count("(") + place.count("[")
  words = if is_enclosed { place.trim_suffix(")").trim_suffix("]") } else { place }
  if front.ends_with(",") { ", {words}" } else { " {words}" }
}

const around_dates = ascii_set("()[].,; ")

const short_times: List<Text> = [
  "months", "month", "mths", "mth", "mnths", "mos", "mo", "weeks", "week", "wks", "wk", "days",
  "day", "dys", "hours", "hour", "hrs", "hr", "minutes", "minute", "mins",
]

// After "AGED 3", these too say what the number means, and don't begin a place.
const age_qualifiers: List<Text> = [
  "years", "year", "yrs", "yr", "y", "m", "w", "d", "h", "or", "and", "to", "about", "approx",
  "approximately",
]

pub fn starts_with_age_word(text: Str) -> Bool {
  text.first_bytes(4).equals_no_case_ascii("aged")
    or text.first_bytes(4).equals_no_case_ascii("aet.")
}

pub fn first_word(text: Str) -> Text { text.cut(' ').0.trim_chars(around_dates).lower_ascii() }

// Whether the text begins with a time that's shorter than a year, such as "months".
pub fn starts_with_short_time(text: Str) -> Bool { short_times.has(first_word(text)) }

fn qualifies_age(text: Str) -> Bool {
  starts_with_short_time(text) or age_qualifiers.has(first_word(text))
}

// Whether the text is a single date that doesn't say what happened, such as "1815" or "(c. 1815)".
pub fn is_bare(text: Str) -> Bool { read_date(text, tokens_of(text), :birth) is some([_]) }

// Whether the text is one date with an age, and perhaps a place.
pub fn is_aged_date(text: Str) -> Bool {
  split_before_place(text)?.dates is some([date]) and date.age is not none
}

// Whether the text begins with a number, or with a date such as "c. May 1870".
pub fn starts_with_date(text: Str) -> Bool {
  text.get(0) is some('0'..='9') or has_date_first(text, tokens_of(text))
}

// Whether the tokens are one date as far as their first year, whatever follows it.
pub fn has_date_first(text: Str, tokens: [Token]) -> Bool {
  year = tokens.find_where(token => number_of(token, 4) is not none) else return false
  read_date(text, tokens[..year + 1], :birth) is not none
}
