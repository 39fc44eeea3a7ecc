// Finds the baptisms, deaths and burials that are typed with no year.
import unicode
import ../dates { Event }
import ./parser
import ./prose { is_capitalized, is_prose }
import ./tokens {
  Token, couple_event_of, event_of, is_date_word, mentions_year, runs_into_letter, tokens_of,
}

// The words of an event with no year.
pub data Mention { event: Event, words: Text }

// `mentions` are in the order that they were typed, and `rest` is the text without them.
pub data Undated { mentions: List<Mention>, rest: Text }

// Finds "d. ?" in "Tom b. 1950, d. ?", or "buried at Ely" in "buried at Ely, d. 1960".
pub fn find(text: Str) -> Undated? {
  var mentions = List<Mention>(), rest = text.text()
  for event in [Event.death, :burial, :baptism] {
    (words, left) = cut_undated(rest, event) else continue
    mentions.push(Mention { event, words })
    rest = left
  }

  if mentions.is_empty() { return none }
  mentions.sort_by(mention => text.bytes.find_bytes(mention.words) else text.size)
  Undated { mentions, rest }
}

// Whether the text is an event with no year, and perhaps other dates, with no name.
pub fn is_undated_event(text: Str) -> Bool {
  undated = find(text) else return false
  undated.rest.is_empty() or parser.split_before_place(undated.rest) is not none
}

// Whether the text has a death with no year, as "d. ?" and "wife died young" have.
pub fn has_undated_death(text: Str) -> Bool { cut_undated(text, :death) is not none }

// Whether the text has a burial, with a year or without, that's the person's own. It's someone
// else's in "wife buried at Ely".
pub fn has_own_burial(text: Str) -> Bool {
  tokens = tokens_of(text)
  tokens.any(token => says(text, token, :burial) and is_own_event(text, tokens, token))
}

// Whether the event that a word names is the person's own, and not a relative's.
pub fn is_own_event(text: Str, tokens: [Token], word: Token) -> Bool {
  before = text[..word.start].trim_end()
  event_of(tokens[0].word) is not none
    or before.bytes.last() is (none | some('(' | '[' | ',' | ';' | '-' | '?' | '0'..='9'))
    or before == "was"
    or before.ends_with(" and")
}

// Returns the words of one event with no year, and the text without them.
fn cut_undated(text: Str, event: Event) -> (Text, Text)? {
  if not could_mention(text, event) { return none }
  tokens = tokens_of(text)
  at = try tokens.find_where(token => says(text, token, event))
  start = tokens[at].start
  var end = text.size
  if mentions_year(text[start..]) {
    next = try tokens[at + 1..].first_where(token => {
      ((event_of(token.word) else event) != event or couple_event_of(token.word) is not none)
        and (is_date_word(text[token.start..token.end]) or text[..token.start].ends_with("? "))
    })

    end = next.start
    if mentions_year(text[start..end]) { return none }
  }

  rest = "{trim_joiners(text[..start])} {text[end..]}".trim().text()
  if rest.is_empty() { return (text, rest) }
  var words = trim_joiners(text[start..end])
  if not words.bytes.any(byte => byte is '(' | '[') {
    is_bracketed = text.get(start - 1) is some('(' | '[') and words != words.trim_chars(closers)
    words = if is_bracketed {
      text[start - 1..start + words.size]
    } else {
      words.trim_chars(closers)
    }
  }

  (words, rest)
}

// This is quicker than cutting the text into tokens.
fn could_mention(text: Str, event: Event) -> Bool {
  if event == :death { return text.chars.any(char => char is 'd' | 'D' | '†' | '+') }
  any at in 1..text.size {
    (text[at - 1].lower_ascii(), text[at].lower_ascii()) is ('b', 'a' | 'p' | 'u') | ('c', 'h')
  }
}

// Drops the punctuation that leads on to more words.
fn trim_joiners(text: Str) -> Str {
  last =
    text.bytes.find_last_where(byte => byte is not ' ' | ',' | ';' | '-' | '(' | '[') else return ""
  text[..last + 1]
}

const closers = ascii_set(")]")

// Whether a token says that a baptism, a death or a burial happened.
fn says(text: Str, token: Token, event: Event) -> Bool {
  event_of(token.word) == event
    and text[..token.start].bytes.last() is (none | some(' ' | '(' | '[' | ',' | ';' | '-'))
    and if event == :death { says_died(text, token) } else { says_rite(text, token) }
}

// Whether a token is a word for a death. Without its full stop a letter needs more to go on, and so
// does a capital, which after a name is an initial.
fn says_died(text: Str, token: Token) -> Bool {
  (before, after) = (text[..token.start], text[token.end..])
  if token.word == "died" or text[token.start..].starts_with("d.") { return true }
  next = after.trim_prefix(".").trim_start().cut(' ').0
  is_apart = after.starts_with(".") or after.starts_with(" ")
  is_initial = text[token.start] == 'D' and could_follow_name(before)
  is_worded = is_apart and is_prose(next) and not after.chars.any(unicode.is_upper)
  not is_initial and (next.starts_with("?") or (is_worded and token.word != "+"))
}

// Whether a token is a word for a baptism or a burial, and isn't in a name such as "Ann Bur" or
// "Jean Bapt. Roux".
fn says_rite(text: Str, token: Token) -> Bool {
  (before, after) = (text[..token.start], text[token.end..])
  if runs_into_letter(text, token) { return false }
  if token.word is not "bap" | "bapt" | "bur" or not is_capitalized(text[token.start..]) {
    return true
  }

  if token.word == "bur" { return after.starts_with(".") }
  next = after.trim_prefix(".").trim_start().cut(' ').0
  mentions_year(before)
    or (not could_follow_name(before) and (next.starts_with("?") or is_prose(next)))
}

fn could_follow_name(before: Str) -> Bool {
  before.bytes.last() is not (none | some('(' | '[')) and not mentions_year(before)
}
