// Tests how the words on small charts are gathered into labels, and what each label is read as.
import ./helpers { grid_of }
import ./reading

fn labels_in(text: Str) -> Text {
  chart = grid_of(text)
  draft = reading.draft_words(chart)
  labels = draft.labels.all
  shown = labels.map(label => {
    years = label.dates.map(written => "{written.date.event.noun} {written.date.typed}")
    ([label.name] + years + label.remarks.map(remark => "<{remark}>")).join(" ")
  })

  found =
    draft.findings + reading.check_draft(chart, draft) + labels.flat_map(label => label.doubts)
  (shown + found.map(finding => "{finding.kind.name} {finding.place}")).join("; ")
}

test "dates and remarks go with the name that they're under" {
  chart = """
    The Ashbys of Leeds
      John       = (1) Mary Hale (b. 1802)
      Ashby      |     d. 1830 in York
      farmer     |
    1798-1870    |
    """
  expect labels_in(chart)
    == "The Ashbys of Leeds; John Ashby birth 1798 death 1870 <farmer>; "
      + "Mary Hale birth 1802 death 1830 <in York>"
}

test labels_in {
  "John Henry Ashby\nb. 1798  d. 1870"  => "John Henry Ashby birth 1798 death 1870"
  "John     Mary\nAshby  = Hale"        => "John Ashby; Mary Hale"
  "D. Ashby 1798"                       => "D. Ashby birth 1798"
  "Al = Bo\nCy = Di"                    => "Al; Bo; Cy; Di"
  "Al = ?\n  m. 1825"                   => "Al; ?"
  "Al  (1)  = Bo"                       => "Al; Bo"
  "Al\n\n1800"                          => "Al;  birth 1800"
  "Al\n  1800"                          => "Al;  birth 1800"
  "Al  |\n Robert"                      => "Al; Robert"
  "Al  +--\n Robert"                    => "Al Robert"
  "Al\nemigrated 1850"                  => "Al <emigrated 1850>"
  "Alfred = Bo\nb. 1800 b. 1805"        => "Alfred birth 1800; Bo birth 1805"
  "Alfred  =  Bo\n1800 - 70 1805-"      => "Alfred birth 1800 death 1800-70; Bo birth 1805"
  "Al = Bo\n1800 m.1825"                => "Al; Bo; unclear a:2:1"
  "Ann\nSee\nsee sheet 2"               => "Ann See"
  "Al = Bo\n1800-1870"                  => "Al; Bo; unclear a:2:1"
  "Alfred\n+ 1870"                      => "Alfred death 1870"
  "Alfred\n* 1802 + 1870"               => "Alfred birth 1802 death 1870"
  "Alfred = Bo\n1790   + 1795"          => "Alfred birth 1790; Bo birth 1795"
  "Al\n18O2-1870"                       => "Al <18O2-1870>; unclear a:2:1"
  "Alfred\n[1790]"                      => "Alfred birth 1790"
  "Alfred\n3rd May 1790"                => "Alfred birth 3rd May 1790"
  "John         Ann\n3 May 1790 = 1795" => "John birth 3 May 1790; Ann birth 1795"
  "Al b. 1802 in Leeds"                 => "Al birth 1802 <in Leeds>"
  "Al (d. young)"                       => "Al <(d. young)>"
  "Al (b. 1802, d. ?)"                  => "Al birth 1802 <d. ?>"
  "Al (d. ?, b. 1802)"                  => "Al birth 1802 <d. ?>"
  "Chr. Webb\n1802"                     => "Chr. Webb birth 1802"
  "Al 18O2-1870"                        => "Al 18O2-1870; unclear a:1:1"
}

// Each wording, with the events and dates that it gives.
const wordings: List<(Text, Text)> = [
  ("1790", "birth 1790"),
  ("3 May 1790", "birth 3 May 1790"),
  ("21st May 1790", "birth 21st May 1790"),
  ("c. 1790", "birth c. 1790"),
  ("1790 [?]", "birth 1790 [?]"),
  ("1790-1850", "birth 1790 death 1850"),
  ("d. 2nd June 1850", "death 2nd June 1850"),
  ("b. 1790, d. bef. 1850", "birth 1790 death bef. 1850"),
]

test "a date is read alike in any brackets, and wherever it can go" {
  (typed, read) = each(wordings)
  date = each("{typed}", "({typed})", "[{typed}]")
  place = if typed == "1790" { "" } else { each("", " in Leeds") }
  layout = each("Alfred\n#", "Alfred #", "Alfred # = Bo", "Alfred\n# = Bo")
  remark = if place.is_empty() { "" } else { " <in Leeds>" }
  expect labels_in(layout.replace("#", date + place)).trim_suffix("; Bo") == "Alfred {read}{remark}"
}

test "a marriage or a death after a name isn't read as a birth" {
  expect labels_in("Mary m. 3 May 1825") == "Mary m. 3 May 1825; unclear a:1:1"
  expect labels_in("Mary d. Leeds 1870") == "Mary d. Leeds 1870; unclear a:1:1"
  expect labels_in("MARY DIED 1870") == "MARY death 1870"
}

// The years in a text's one label, or none if it's reported that they couldn't be read.
fn years_in(text: Str) -> Text? {
  chart = grid_of(text)
  draft = reading.draft_words(chart)
  labels = draft.labels.all
  years = labels
    .flat_map(label => label.dates)
    .map(each => "{each.date.event.noun} {each.date.precision.name} {each.date.year}")
  is_reported = (
    draft.findings + reading.check_draft(chart, draft) + labels.flat_map(label => label.doubts)
  ).any(each => each.kind == :unclear)
  if years.is_empty() and is_reported { none } else { years.join(", ") }
}

// Words that say what a date is, with the years that they give before 1870.
const openings: List<(Text, Text)> = [
  ("d.", "death exact 1870"),
  ("died", "death exact 1870"),
  ("Died", "death exact 1870"),
  ("DIED", "death exact 1870"),
  ("†", "death exact 1870"),
  ("+", "death exact 1870"),
  ("d. bef.", "death before 1870"),
  ("Born", "birth exact 1870"),
  ("c.", "birth about 1870"),
  ("Abt", "birth about 1870"),
  ("b. Aft.", "birth after 1870"),
  ("m.", ""),
  ("Married", ""),
  ("bur.", "burial exact 1870"),
  ("Buried", "burial exact 1870"),
  ("Bapt.", "baptism exact 1870"),
  ("bap. c.", "baptism about 1870"),
]

test "a date after a name means what its word says, or it's reported" {
  name = each("Mary", "Mary van Dyke", "Mary d'Arcy (née Hale)")
  (word, years) = each(openings)
  between = each("", "May ", "3rd May ", "Leeds ", "at Ely, May ")
  found = years_in("{name} {word} {between}1870")
  is_plain = not years.is_empty() and between is "" | "May " | "3rd May "

  // A plus that isn't directly before a date is a stroke between two names.
  if word == "+" and not is_plain { return }
  expect found == if is_plain { years } else { none }
  expect years_in("{name} 1870") == "birth exact 1870"
  expect years_in("{name} {each("killed at Sedan", "emigrated May")} 1870") is none
}

test "a date keeps its word from two spaces away, or from the row above" {
  expect labels_in(each("John Ashby\nd.  1870", "John Ashby\nDied\n1870"))
    == "John Ashby death 1870"
  expect labels_in("John Ashby\nd. 3 May\n1870") == "John Ashby death 3 May 1870"
  expect labels_in("John Ashby\n1802-\n1870") == "John Ashby birth 1802 death 1870"
}

test "a date means the same however it's parted into pieces" {
  (word, years) = each(openings + [("D.", "death exact 1870"), ("C.", "birth about 1870")])
  gap = each("  ", "\t", "\n")
  if word == "+" and gap == "\n" { return }  // That's a line, coming down on a child with no name.
  date = each("{word}#1870", "{word}#May 1870", "{word} 3 May#1870", "{word}#3 May#1870")
  whole = years_in("Jonathan Ashby of Leeds\n{date.replace("#", " ")}")
  expect years_in("Jonathan Ashby of Leeds\n{date.replace("#", gap)}") == whole
  expect (whole else "") == years
}

test "a year isn't a birth if its word is under another name, or has a place after it" {
  word = each("d.", "died", "†", "bef.", "m.", "bur.")
  expect years_in("{"A".pad_end(word.char_count() + 2)}Bo\n{word}  1870") is none
  expect (years_in("Alfred\n{each("d.", "Died", "m.", "buried")} at Ely\n1870") else "") == ""
}

test "one life isn't shared out between two names" {
  expect labels_in("Tom = Ann\n1800 - 1870") == "Tom; Ann; unclear a:2:1"
}

test "a birth and a death that are typed together go to one person, or to nobody" {
  life = each("1800 - 1870", "1800- 1870", "1800 -1870", "b. 1800 d. 1870", "c. 1800 - 3 May 1870")
  (margin, width, more) = (each(0..6), each(6..16), each("", " b. 1805"))
  found = labels_in("{" ".repeat(margin)}{"Tom".pad_end(width)}Ann\n{life}{more}")
  for label in found.split_text("; ") { expect label.contains("1800") == label.contains("1870") }
}

test "a birth or a death that's left in a remark is reported" {
  expect labels_in("John\nAshby (1798-1870)") == "John <Ashby (1798-1870)>; unclear a:2:1"
  expect labels_in("John\nfarmer, d. 1870") == "John <farmer, d. 1870>; unclear a:2:1"
  expect labels_in("John Webb = Ann Cole\n      m. 1815 1795-1860")
    == "John Webb; Ann Cole; unclear a:2:7"
}

test "a birth or a death is used or reported, whatever is typed before it" {
  (date, years) = each(
    ("b. 1798", "birth exact 1798"),
    ("(died c. 1870)", "death about 1870"),
    ("1798-1870", "birth exact 1798, death exact 1870"),
  )
  before = each("John ", "John\n", "John\nAshby ", "Al = Bo\nm. 1815 ", "John\nm. 1815 ")
  expect (years_in(before + date) else years) == years
  if date != "1798-1870" {
    expect years_in("John\n{each("farmer, ", "of Ely\nwed ")}{date}") is none
  }
}

test "a dated remark with no birth or death in it isn't reported" {
  remark = each("emigrated 1850", "mayor 1840-1845", "census 1851, 1861", "m. 1815 div. 1820")
  expect labels_in("John\n{remark}") == "John <{remark}>"
  expect labels_in("John\n1798\nMayor 1840-45") == "John birth 1798 <Mayor 1840-45>"
}

test "someone who's named after a month keeps their name" {
  expect labels_in("Al = June (1802-1870)") == "Al; June birth 1802 death 1870"
}

test "a name with dates after it is kept, or there's a note that it was read as a date" {
  name = each("May", "April", "June", "August", "Jan", "JUNE", "Mary", "June Hale")
  for dates_after in ["1802-1870", "(1802-70)", "1802-", "b. 1802"] {
    expect labels_in("{name} {dates_after}").starts_with("{name} birth 1802")
  }

  bare = "{each(name, "C. {name}", "D. {name}")} {each("1802", "(1802)")}"
  found = labels_in(bare)
  expect found == "{bare.cut_last(' ').0} birth 1802" or found.ends_with("; note a:1:1")
  expect labels_in("Al\nMay 1802-1870") == "Al birth May 1802 death 1870"
}

test "a date keeps its word from the end of a name or a remark in the row above" {
  (word, years) = each(openings.filter(opening => opening.0 != "+"))
  begun = each("{word}", "{word} 3 May")
  for text in ["Alfred {begun}\n1870", "Alfred\nfarmer, {begun}\n1870"] {
    expect (years_in(text) else "") == years
  }

  expect labels_in("Alfred d.\n1870") == "Alfred death 1870"
  expect labels_in("Alfred\nfarmer, died\n1870") == "Alfred death 1870 <farmer>"
  expect labels_in("Alfred D.\n1798") == "Alfred D. birth 1798"
}

test "typing a name's row in capitals changes no year, unless it's reported" {
  (name, word) = (each("John", "John Webb,", "J.", "John\nWebb"), each(openings).0.lower_ascii())
  for letters in [word, word.trim_suffix(".")] {
    for date in ["1870", "(1870)", "1870?", "May 1870", "3 May 1870", "abt 1870"] {
      typed = "{name} {letters} {date}"
      if letters == "+" and years_in(typed) != "death exact 1870" { continue }  // It's a stroke.
      found = years_in(typed.upper_ascii())
      expect found is none or found == years_in(typed)
    }
  }
}

test "a lone C, D or M before a bare date is kept as typed, and other initials are read" {
  typed = "JOHN {each("C", "C.", "D", "D.", "M", "M.")} {each("1870", "3 May 1870 at Ely")}"
  expect labels_in(typed) == "{typed}; unclear a:1:1"
  expect labels_in("JOHN D. 1816-1880") == "JOHN D. birth 1816 death 1880"
  expect labels_in("JOHN D. b. 1816") == "JOHN D. birth 1816"
  expect labels_in(each("JOHN (D. 1870)", "JOHN\nD. 1870")) == "JOHN death 1870"
  expect labels_in("JOHN DIED C. 1870") == "JOHN death C. 1870"
  expect labels_in("JOHN E. 1816") == "JOHN E. birth 1816"
  expect labels_in("JOHN D. WEBB 1816") == "JOHN D. WEBB birth 1816"
  expect labels_in("M. MAY 1816") == "M. MAY birth 1816"
}

const remarks: List<Text> = [
  "emigrated", "(to Canada)", "farmer, left Ely", "mayor 1840", "m. 1840",
]

test "a remark's year is never a birth, wherever its row is broken" {
  (remark, date) = (each(remarks), each("1850", "(1850)", "c. 1850", "3 May 1850", "3 May\n1850"))
  for top in ["Thomas Webb", "Thomas\nWebb", "Thomas Webb\nsmith", "Thomas Webb\nb. 1820\nMayor"] {
    found = labels_in("{top}\n{remark}\n{date}")
    expect found.count("1850") == 1
    expect found.contains("{date.lines().map(row => "<{row}>").join(" ")}; unclear")
  }
}

test "each of two neighbors' years is kept by the remark that it's under" {
  expect labels_in("Al    Bo\nleft  1795\n 1850 d. 1860")
    == "Al <left> <1850>; Bo birth 1795 death 1860; unclear a:3:2"
}

test "dates that say what they are, or aren't directly under a remark, are still read" {
  (typed, read) = each(wordings[5..] + [("b. 1790", "birth 1790"), ("1790-", "birth 1790")])
  expect labels_in("Thomas\nfarmer\n{typed}") == "Thomas {read} <farmer>"
  expect labels_in("Thomas Webb\nfarmer  1790") == "Thomas Webb birth 1790 <farmer>"
  expect labels_in("Thomas\nfarmer\nd. 1850\n1790") == "Thomas death 1850 birth 1790 <farmer>"
  expect labels_in("Thomas\nd.  1850\n1790") == "Thomas death 1850 birth 1790"
  expect labels_in("Thomas\n3 May\n1790") == "Thomas birth 3 May 1790"
  begun = each("b.", "born", "b. Ely", "born at Ely", "farmer, b. at Ely", "born at Ely\n3 May")
  expect years_in("Thomas\nfarmer\n{begun}\n1790") == "birth exact 1790"
}

test "a bare date with a place is kept by the remark that it's under" {
  date = each("1850", "(1850)", "c. 1850", "May 1850", "3 May 1850")
  typed = date + each(" at Leeds", " in church", ", Leeds", " - near Leeds")
  expect labels_in("Thomas\nemigrated\n{typed}") == "Thomas <emigrated> <{typed}>; unclear a:3:1"
  expect years_in("Thomas\nborn at Ely\n3 May 1790 in church") == "birth exact 1790"
}

test "a marriage date with a place isn't a birth when it's parted from its word" {
  (word, gap) = (each("m.", "Married"), each("  ", "\n"))
  expect labels_in("Thomas Webb of Ely\n{word}{gap}3 May 1815 at Leeds")
    == "Thomas Webb of Ely <{word} 3 May 1815 at Leeds>"
  expect years_in("Al  Bo\nm.  3 May 1815 at Leeds") is none
}

test "a baptism or a burial that can't be read is kept as a remark, and reported" {
  typed = each("bap. 1701/2", "b. 1700 chr. 1701/2", "Buried at Ely 1750", "farmer, bur. Ely 1750")
  expect labels_in("John\n{typed}") == "John <{typed}>; unclear a:2:1"
  expect labels_in("John Webb\nbap.  1790-1850") == "John Webb <bap. 1790-1850>; unclear a:2:7"
}

test "a name that begins like a burial is a name" {
  expect labels_in("Burén 1790") == "Burén birth 1790"
  expect labels_in("John\nwent with Burén 1820") == "John <went with Burén 1820>"
}

test "a life with a baptism or a burial isn't shared out between two names" {
  life = each("b. 1800 bp. 1801", "bp. 1800 d. 1870", "bp. 1800 bur. 1870", "d. 1870 bur. 1870")
  expect labels_in("Alfred = Beatrice\n{life}") == "Alfred; Beatrice; unclear a:2:1"
  expect labels_in("Alfred  = Beatrice\nbap. 1800 bap. 1805")
    == "Alfred baptism 1800; Beatrice baptism 1805"
}

test "a baptism or a burial with no year is a remark, and costs no other date" {
  typed = each("bap. ?", "chr. at Ely", "Baptized", "bur. ?", "Buried at Ely")
  row = each("Al\n{typed}\nd. 1850", "Al {typed}, d. 1850", "Al\nd. 1850, {typed}")
  expect labels_in(row) == "Al death 1850 <{typed}>"
  expect labels_in("Al\nbap. ?, b. 1790, d. ?") == "Al birth 1790 <bap. ?> <d. ?>"
  name = each("Jean Bapt. Roux", "Bapt. Roux", "Jean Bapt.", "Chr. Webb", "Ann Bur")
  expect labels_in("{name}\nb. 1790") == "{name} birth 1790"
}

test "the year of a baptism or a burial can be parted from a word that follows other dates" {
  (word, noun) = each(("bap.", "baptism"), ("BAPT.", "baptism"), ("bur. 3 May", "burial"))
  found = years_in("Jonathan Ashby of Leeds\nb. 1789, {word}{each("  ", "\n")}1790")
  expect found == "birth exact 1789, {noun} exact 1790"
}

test "an age isn't in years if the next piece says so" {
  unit = each("months", "Weeks.", "days, at Ely", "mos. 2 days", "months old")
  (date, gap) = (each("d. 1831 aged 3", "1830-31, aet. 3"), each("\n", "  "))
  expect labels_in("Thomas Webb of Ludlow\n{date}{gap}{unit}")
    == "Thomas Webb of Ludlow <{date}> <{unit}>; unclear a:2:1"
  expect labels_in("Tom, {date}\n{unit}") == "Tom <{date}> <{unit}>; unclear a:1:1"
  expect labels_in("Tom\nd. 1870 aged 68\nday labourer") == "Tom death 1870 aged 68 <day labourer>"
}

test "only the date is taken from a name or a remark that the next piece goes on from" {
  expect labels_in("Alfred b.\n1800") == "Alfred birth 1800"
  expect labels_in("Alfred\nb.\n(A)\n1800").starts_with("Alfred birth 1800")
  expect labels_in("1790-1850 Born\nBorn\n1800") == "Born birth 1790 death 1850 birth 1800"
}
