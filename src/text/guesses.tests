test "a birth or a death is found among other words, but an initial isn't one" {
  expect mentions_birth_or_death(
    each("b. 1795", "m. 1815 d.1860", "m. 1815 (died 3rd May 1860 at Ely)")
  )
  expect not mentions_birth_or_death(
    each("", "m. 1815 div. 1820", "m. by D. Webb 1815", "m. 1815 d. young")
  )
}

test "with a capital, Bp. and Chr. aren't baptisms" {
  text = each("Bp.", "BP.", "Chr.", "CHR.") + " 1820"
  expect parser.parse(text) is none and not looks_like_dates(text)
}
