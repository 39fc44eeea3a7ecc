import ./guesses
import ./marriage_dates
import ./parser
import ./unfinished_dates

test "a mark's letter and number are no part of a date" {
  mark = each("(B)", "[B]", "(C)", "(D)", "(M)", "[M]", "(B1815)", "(C1815)", "(M1815)", "(A100)")
  expect not (unfinished_dates.lacks_year(mark) or mentions_year(mark))
  text = each(mark, "{mark} 1815", "{mark} Tom 1815")
  expect parser.parse(text) is none
  expect not (guesses.looks_like_dates(text)
    or parser.is_bare(text)
    or marriage_dates.is_marriage(text)
    or guesses.mentions_birth_or_death(text))
}
