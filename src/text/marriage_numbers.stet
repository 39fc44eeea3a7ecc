// Finds the numbers that say which marriage a spouse's was, such as the 2 in "(2) Ann".
import ./guesses
import ./marks
import ./parser
import ./tokens
import ./undated_events
import ./unfinished_dates

pub data Numbered { leading: Int?, name: Text, trailing: Int? }

// Takes the marriage numbers off a text such as "(1) Mary", "Mary (1)" or, from "=1 Mary", "1
// Mary". In "3 May 1790" the number is a day.
pub fn split(text: Str) -> Numbered {
  var numbered = Numbered { leading: none, name: text, trailing: none }

  // Most names have no number, and this is much quicker than looking for each.
  if not text.has('(') and text.get(0) is not some('1'..='9') { return numbered }
  for number in 1..=9 {
    if text.starts_with("{number} ") and parser.split_before_place(text) is not none { continue }
    if (text.strip_prefix("({number})") else text.strip_prefix("{number} ")) is some(rest) {
      numbered = Numbered { leading: number, name: rest.trim(), trailing: none }
    }
  }

  for number in 1..=9 {
    if numbered.name.strip_suffix("({number})") is some(rest) {
      return Numbered { leading: numbered.leading, name: rest.trim(), trailing: number }
    }
  }

  numbered.split_inner() else numbered
}

// Takes the number out of "Mary (1) 1802-1830", "Mary (1) (B)" or "(B) (1) Mary".
fn Numbered.split_inner(self) -> Numbered? {
  if not @name.has('(') { return none }
  for number in 1..=9 {
    (left, some(right)) = @name.cut_text("({number})") else continue
    (before, after) = (left.trim(), right.trim_prefix(",").trim())
    name = "{before} {after}"
    is_name = not tokens.mentions_year(before) and tokens.cut_at_date_word(before).1.is_empty()
    if marks.letter_at(after) is not none or (is_name and could_be_dates(after)) {
      return Numbered { leading: @leading, name, trailing: number }
    }

    if marks.letter_at(before)?.size == before.size - 2 {
      return Numbered { leading: number, name, trailing: none }
    }
  }

  none
}

// Their year may be missing, or be in the next row.
fn could_be_dates(text: Str) -> Bool {
  guesses.is_dates(text)
    or undated_events.is_undated_event(text)
    or unfinished_dates.lacks_year(text)
}

// How a number is typed when it has no name with it.
pub type Form =
  | bare          // 1
  | bracketed     // (1)
  | before_marks  // (1) (B)

pub data Lone { number: Int, form: Form }

// The number that a text is, apart from any marks after it.
pub fn lone(text: Str) -> Lone? {
  if text.get(0) is not some('(' | '1'..='9') { return none }
  is_bracketed = text.starts_with("(")

  // A bare number is only taken off a text if it has a space after it.
  numbered = if is_bracketed { split(text) } else { split("{text} ") }
  number = try numbered.leading
  if numbered.name.is_empty() {
    Lone { number, form: if is_bracketed { :bracketed } else { :bare } }
  } else if is_bracketed and marks.split(numbered.name).rest.is_empty() {
    Lone { number, form: :before_marks }
  } else {
    none
  }
}
