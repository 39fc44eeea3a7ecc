// Decides whether text is a caption, which directs the reader to another sheet and isn't printed.
import ./prose { is_capitalized }

// Where a text is. The closer it is to a mark, the less it takes to be a caption.
pub type Setting =
  | beside_mark  // in one piece with a mark
  | near_mark    // in the row over or under a mark
  | anywhere     // by itself, where one word may be a name, such as See or To

pub fn is_caption(text: Str, setting: Setting) -> Bool {
  match setting {
    :beside_mark => begins_as_caption(text) or only_directs(text)
    :near_mark => only_directs(text)
    :anywhere => only_directs(text) and (text.has(' ') or not is_capitalized(text))
  }
}

const directing_words: List<Text> = [
  "see", "to", "from", "on", "go", "cont", "contd", "cont'd", "continued", "continues", "sheet",
  "page", "chart", "next", "previous",
]

// Whether the text has nothing but directions, as "see sheet 2" has. Page is also a surname.
fn only_directs(text: Str) -> Bool {
  words = plain_words(text)
  text != "Page"
    and words.any(word => directing_words.has(word))
    and words.all(word => directing_words.has(word) or is_page_number(word))
}

fn is_page_number(word: Str) -> Bool { word.size <= 3 and word.to_u64() is not none }

// Whether the text begins as a caption does and has no year, as with "from sheet one".
fn begins_as_caption(text: Str) -> Bool {
  words = plain_words(text.replace(".", " "))
  is_begun = words is ["see" | "from" | "cont" | "continued", ..] | ["children", "of", ..]
  has_year = text.bytes.split_where(byte => not byte.is_digit()).any(digits => digits.size == 4)
  is_begun and not has_year
}

const punctuation = ascii_set(".,:()[]")

fn plain_words(text: Str) -> List<Text> {
  text.words().map(word => word.trim_chars(punctuation).lower_ascii())
}
