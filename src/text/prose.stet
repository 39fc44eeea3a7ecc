// Tells names from other words by their capitals.
import unicode

// Words that are in lower case in a name.
const particles: List<Text> = [
  "of", "the", "née", "nee", "van", "von", "der", "den", "de", "del", "di", "da", "du", "la", "le",
]

pub const openers = ascii_set("([ ")

pub fn is_capitalized(text: Str) -> Bool { text.first_chars(1).char_list().any(unicode.is_upper) }

// Whether a word is in lower case, and isn't one that names have.
pub fn is_prose(word: Str) -> Bool {
  chars = word.char_list()
  chars.any(unicode.is_lower)
    and not chars.any(unicode.is_upper)
    and not particles.has(word.trim_chars(openers))
}

pub fn has_prose(text: Str) -> Bool { text.split(' ').any(is_prose) }

// Whether a name begins with a small letter, as "no issue" does, other than in "van" and the like.
pub fn starts_like_prose(name: Str) -> Bool {
  word = name.trim_chars(openers).cut(' ').0
  word.first_chars(1).char_list().any(unicode.is_lower) and is_prose(word)
}
