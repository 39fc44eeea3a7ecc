import ./tokens { mentions_year }

fn summary(text: Str) -> Text {
  dates = parse(text) else return "not dates"
  dates.map(date => "{date.event.name} {date.precision.name} {date.year} '{date.typed}'").join(", ")
}

test summary {
  "1802-1870"           => "birth exact 1802 '1802', death exact 1870 '1870'"
  "(1802 – 1870)"       => "birth exact 1802 '1802', death exact 1870 '1870'"
  "b. 1802, d. 1870"    => "birth exact 1802 '1802', death exact 1870 '1870'"
  "b.1802 - d.1870"     => "birth exact 1802 '1802', death exact 1870 '1870'"
  "*1802 †1870"         => "birth exact 1802 '1802', death exact 1870 '1870'"
  "1802"                => "birth exact 1802 '1802'"
  "1802-"               => "birth exact 1802 '1802'"
  "1802-?"              => "birth exact 1802 '1802'"
  "-1870"               => "death exact 1870 '1870'"
  "?-1870"              => "death exact 1870 '1870'"
  "?-?"                 => ""
  "1802-70"             => "birth exact 1802 '1802', death exact 1870 '1802-70'"
  "1890-05"             => "birth exact 1890 '1890', death exact 1905 '1890-05'"
  "c.1802-aft. 1870"    => "birth about 1802 'c.1802', death after 1870 'aft. 1870'"
  "1802?-1870"          => "birth about 1802 '1802?', death exact 1870 '1870'"
  "Died bef 3 May 1870" => "death before 1870 'bef 3 May 1870'"
  "b. 3/5/1802"         => "birth exact 1802 '3/5/1802'"
  "1870-1802"           => "birth exact 1870 '1870', death exact 1802 '1802'"
}

test "text that isn't plainly dates isn't parsed" {
  text = each(
    "",
    "-",
    "May",
    "D.",
    "d. young",
    "m. 1825",
    "18O2-1870",
    "180-1870",
    "18020",
    "1750/1",
    "b. 1802 or 1803",
    "1802-1870-1900",
    "b. 1802-1805",
    "9999-01",
    "c.",
  )
  expect parse(text) is none
}

test "any text can be parsed, and each date that's found has a year" (text: Text) {
  for date in parse(each(text, "{text}1802")) else [] { expect mentions_year(date.typed) }
}

pub const wordings: List<(Text, Precision)> = [
  ("#", :exact),
  ("3 May #", :exact),
  ("(3 May) #", :exact),
  ("3.5.#", :exact),
  ("c.#", :about),
  ("(c.) #", :about),
  ("Abt May #", :about),
  ("#?", :about),
  ("# (?)", :about),
  ("bef. #", :before),
  ("<#", :before),
  ("after 31/12/#", :after),
]

test "each date keeps its own wording and year, in every layout" {
  layout = each("B-D", "(B – D)", "b. B, d. D", "(born B; died D)", "*B †D")
  (birth, death) = (each(wordings), each(wordings))
  (born, died) = (birth.0.replace("#", "1870"), death.0.replace("#", "1802"))
  expect parse(layout.replace("D", died).replace("B", born)) == [
    Date { event: :birth, typed: born, year: 1870, precision: birth.1 },
    Date { event: :death, typed: died, year: 1802, precision: death.1 },
  ]
}

pub fn shown(split: Split?) -> Text {
  some(found) = split else return "none"
  "{found.dates.map(date => "{date.event.name} {date.year}").join(" ")}|{found.name}{found.place}"
}

test "a place can follow dates" {
  expect shown(split_before_place("b. 3 May 1802 in Leeds")) == "birth 1802|in Leeds"
  expect shown(split_before_place("1802-70 York")) == "birth 1802 death 1870|York"
  expect split_before_place(each("b. 1802 approx", "1851 Census", "b. 1802 Leeds d. 1870")) is none
}

test "a bare date is one date, with no word for what happened" {
  date = each("1815", "3 May 1815", "3rd May 1815", "May 1815", "c. 1815", "bef. 1815", "1815?")
  expect is_bare(each("{date}", "({date})", "[{date}]"))
  expect not is_bare(each("b. ", "d. ", "born ", "Died ", "*", "†", "m. ", "Tom ") + date)
}

test "lifespans and other text aren't bare dates" {
  expect not is_bare(each("", "?", "[]", "c.", "May", "1790-1850", "1802-", "-1870", "1802-70"))
  expect not is_bare(each("1790 1795", "1851 Census", "3 May 1815 at Ely", "18O2"))
}

const rites: List<(Text, Event)> = [
  ("bap.", :baptism),
  ("Bapt.", :baptism),
  ("baptised", :baptism),
  ("BAPTIZED", :baptism),
  ("Christened", :baptism),
  ("bp.", :baptism),
  ("chr.", :baptism),
  ("bur.", :burial),
  ("Buried", :burial),
]

test "a baptism or a burial takes any wording, alone or among other dates" {
  ((word, event), (wording, precision)) = (each(rites), each(wordings))
  typed = wording.replace("#", "1820")
  layout = each("#", "(#)", "b. 1789 #, d. 1860", "# - d. 1860", "1789-1860, #", "(1789-) #")
  expect parse(layout.replace("#", "{word} {typed}"))?.filter(date => date.year == 1820)
    == [Date { event, typed, year: 1820, precision }]
}

fn locations(text: Str) -> Text {
  (split_before_place(text)?.dates else []).map(date => "{date}{date.location}").join("|")
}

test locations {
  "bap. 4 Jun 1788 at Ely"      => "4 Jun 1788 at Ely"
  "bap. 1788, St Mary's, Ely"   => "1788, St Mary's, Ely"
  "(bap. 1788 at Ely)"          => "1788 at Ely"
  "[bur. 1850] Ely (Cambs)"     => "1850 Ely (Cambs)"
  "bur. 1850 (?) at Ely"        => "1850 (?) at Ely"
  "bap. 1788, bur. 1850 at Ely" => "1788|1850 at Ely"
  "bap. 1788, d. 1850 at Ely"   => "1788|1850"
  "bap. 1788, b. ? at Ely"      => "1788"
  "b. 1 May 1788 bp. 2 May 1788 d. 3 May 1850 bur. 4 May 1850 Ely" => "1 May 1788|2 May 1788|3 May 1850|4 May 1850 Ely"
}

test "an age is part of a death or a burial, in any wording" {
  ((wording, precision), (word, age)) =
    (each(wordings), each(("aged 68", 68), ("AGED 0", 0), ("aet. 101", 101), ("Aet.1870", 1870)))
  typed = wording.replace("#", "1870") + each(" ", ", ") + word
  (layout, event) = each(
    ("d. #", Event.death),
    ("(†#)", :death),
    ("1802-#", :death),
    ("1802-#, bur. 1871", :death),
    ("b. 1802 - d. # - bur. 1871", :death),
    ("Buried #", :burial),
    ("1802-69, bur. #", :burial),
  )
  expect parse(layout.replace("#", typed))?.filter(date => date.year == 1870)
    == [Date { event, typed, year: 1870, precision, age }]
}

// Each date with its place and its age, and then what's left over.
fn ages(text: Str) -> Text {
  split = split_before_place(text) else return "none"
  found =
    split.dates.map(date => "{date}{date.location}" + (date.age.map(age => " = {age}") else ""))
  (found + [split.place]).join("|")
}

test ages {
  "1802-70 aged 68"                    => "1802|1802-70 aged 68 (that is, 1870) = 68|"
  "(1802-1870), aged 68"               => "1802|1870, aged 68 = 68|"
  "d. 1870 aged 068."                  => "1870 aged 068 = 68|"
  "d. 1870 aged 68, bur. 1871 aet. 69" => "1870 aged 68 = 68|1871 aet. 69 = 69|"
  "d. 1870 aged 101 at Ely"            => "1870 aged 101 = 101|at Ely"
  "D. 1870 AGED 68 AT ELY"             => "1870 AGED 68 = 68|AT ELY"
  "(bur. 1870) Aged 68, Ely"           => "1870 Aged 68, Ely = 68|Ely"
  "D. 1831 AGED 3 MONTHS"              => "1831|AGED 3 MONTHS"
  "D. 1870 AGED 68 OR 69"              => "1870|AGED 68 OR 69"
  "D. 1870 AGED ABOUT 68 AT ELY"       => "1870|AGED ABOUT 68 AT ELY"
  "B. 1802 AGED 68 AT ELY"             => "1802|AGED 68 AT ELY"
  "d. 1870 at Ely aged 68"             => "1870|at Ely aged 68"
  "BUR. 1870 ELY AGED 68"              => "1870 ELY AGED 68|ELY AGED 68"
}

test "an age isn't read unless it's whole years, directly after a death or a burial" {
  age = each("3 months", "3 Mos.", "68 years", "about 68", "68?", "68th", "1.5", "1½", "-3", "68-9")
  expect ages("d. 1870 aged {age}" + each("", " at Ely")) == "none"
  expect ages("d. 1870" + each(" (aged 68)", " age 68", " aet 68", " aged (68)", " aged")) == "none"
  date = each("", "d.", "d. ?", "1802", "1802-", "1802-?", "-", "b. 1802", "bap. 1802", "m. 1825")
  expect ages("{date} aged 68") == "none"
}

test "ages leave room for a place after the longest dates" {
  text = ["born", "baptized", "died", "buried"].map(word => "{word} about 3 May 1802").join(" - ")
  aged = text.replace(" - buried", " aged 0 - buried") + " aged 0"
  expect split_before_place(each(text, aged) + " at Ely")?.place == "at Ely"
}
