test "a marriage date is its word, then a date, and perhaps a place" {
  word = each("m. ", "m.", "m ", "M. ", "married ", "Married ")
  date = each("1815", "3 May 1815", "3rd May 1815", "3/5/1815", "c. 1815", "1815?", "(1815)")
  place = each("", " at Ludlow", ", St Mary's", " - near Ludlow")
  (open, close) = each(("", ""), ("(", ")"), ("[", "]"))
  expect is_marriage("{open}{word}{date}{place}{close}")
  expect is_marriage("{open}{word}{date}{close}{place}")
}

test "names and lifespans aren't marriage dates" {
  expect not is_marriage(each("", "[", "m.", "M. ?", "Mary 1816", "May 1816", "Mary m. 1815"))
  expect not is_marriage(each("M. Webb 1816", "M. May 1816", "M. 1816-80", "m. 1815 d. 1860"))
}

test "a marriage date is read without its word, its brackets or its place" {
  (word, (wording, precision)) = (each("", "m. ", "M.", "married "), each(parser.wordings))
  typed = wording.replace("#", "1815")
  place = each("", " at Ely", " in church", ", St Mary's", " - near Ely", " (Ely)")
  text = each("{word}{typed}{place}", "[{word}{typed}{place}]", "[{word}{typed}]{place}")
  expect read_marriage(text) == Date { event: :marriage, typed, year: 1815, precision }
}

test "a marriage date with anything else in it isn't read" {
  date =
    each("1725 or 1726", "1725/6", "1725-6", "1725 - 26", "1725 or later", "1725 approx", "172")
  expect read_marriage(each("m. ", "") + date + each("", " at Ely")) is none
  expect read_marriage(each("", "m.", "m. ?", "m. Easter 1725", "m. 1725 at Ely, div. 1730"))
    is none
}
