import ./text/parser

test "a date allows the years that its wording does" {
  spans = ["1800", "c. 1800", "bef. 1800", "aft. 1800"]
    .flat_map(text => parser.parse(text) else [])
    .map(date => date.span(3))
  expect spans == [
    Span { earliest: 1800, latest: 1800 },
    Span { earliest: 1797, latest: 1803 },
    Span { earliest: none, latest: 1800 },
    Span { earliest: 1800, latest: none },
  ]
}

test "dates can follow a name" {
  expect parser.shown(split_after_name("John Ashby (1798-1870)"))
    == "birth 1798 death 1870|John Ashby"
  expect parser.shown(split_after_name("John, d. 1870")) == "death 1870|John"
  expect parser.shown(split_after_name("John D. 1798")) == "birth 1798|John D."
  expect parser.shown(split_after_name("Mary May 1802")) == "birth 1802|Mary May"
  expect parser.shown(split_after_name("Mary ?")) == "|Mary ?"
  expect parser.shown(split_after_name("Mary m. 1825")) == "|Mary m. 1825"
  expect parser.shown(split_after_name("Mary 18O2 - 1870")) == "|Mary 18O2 - 1870"
}

test "a marriage date is its word, then a date, and perhaps a place" {
  word = each("m. ", "m.", "m ", "M. ", "married ", "Married ")
  date = each("1815", "3 May 1815", "3rd May 1815", "3/5/1815", "c. 1815", "1815?", "(1815)")
  place = each("", " at Ludlow", ", St Mary's", " - near Ludlow")
  (open, close) = each(("", ""), ("(", ")"), ("[", "]"))
  expect is_marriage("{open}{word}{date}{place}{close}")
  expect is_marriage("{open}{word}{date}{close}{place}")
}

test "names and lifespans aren't marriage dates" {
  expect not is_marriage(each("", "[", "m.", "M. ?", "Mary 1816", "May 1816", "Mary m. 1815"))
  expect not is_marriage(each("M. Webb 1816", "M. May 1816", "M. 1816-80", "m. 1815 d. 1860"))
}

test "a birth or a death is found among other words, but an initial isn't one" {
  expect mentions_birth_or_death(
    each("b. 1795", "m. 1815 d.1860", "m. 1815 (died 3rd May 1860 at Ely)")
  )
  expect not mentions_birth_or_death(
    each("", "m. 1815 div. 1820", "m. by D. Webb 1815", "m. 1815 d. young")
  )
}

test "a mark's letter and number are no part of a date" {
  mark = each("(B)", "[B]", "(C)", "(D)", "(M)", "[M]", "(B1815)", "(C1815)", "(M1815)", "(A100)")
  expect not (lacks_year(mark) or mentions_year(mark))
  text = each(mark, "{mark} 1815", "{mark} Tom 1815")
  expect parser.parse(text) is none
  expect not (looks_like_dates(text)
    or parser.is_bare(text)
    or is_marriage(text)
    or mentions_birth_or_death(text))
}

test "with a capital, Bp. and Chr. aren't baptisms" {
  text = each("Bp.", "BP.", "Chr.", "CHR.") + " 1820"
  expect parser.parse(text) is none and not looks_like_dates(text)
}

test "a marriage date is read without its word, its brackets or its place" {
  (word, (wording, precision)) = (each("", "m. ", "M.", "married "), each(parser.wordings))
  typed = wording.replace("#", "1815")
  place = each("", " at Ely", " in church", ", St Mary's", " - near Ely", " (Ely)")
  text = each("{word}{typed}{place}", "[{word}{typed}{place}]", "[{word}{typed}]{place}")
  expect read_marriage(text) == Date { event: :marriage, typed, year: 1815, precision }
}

test "a marriage date with anything else in it isn't read" {
  date =
    each("1725 or 1726", "1725/6", "1725-6", "1725 - 26", "1725 or later", "1725 approx", "172")
  expect read_marriage(each("m. ", "") + date + each("", " at Ely")) is none
  expect read_marriage(each("", "m.", "m. ?", "m. Easter 1725", "m. 1725 at Ely, div. 1730"))
    is none
}
