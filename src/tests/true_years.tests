// Types families whose true years are known, and checks the printed history against the truth and
// against the sheets. It uses nothing of the program's but the text that's printed.
import random
import ../grid { Sheet }
import ../helpers
import ../timeline { Limits }

const limits = Limits {
  min_parent_age: 16,
  max_parent_age: 30,
  max_lifespan: 60,
  max_baptism_age: 2,
  min_marriage_age: 14,
  about: 3,
}

// `years` has the true birth, baptism, death and burial, and `typed` has each as it's written, if
// it is. After those it has the date of the marriage, for the first spouse of a couple.
type Relative { parents: List<Int>, years: [Int; 4], typed: List<Text?>, spouse: Int? = none }

// `mistake` is the one date that's wrong, as a relative and an event.
type Clan {
  rng: random.Rng,
  relatives: List<Relative> = [],
  sheets: List<Sheet> = [],
  mistake: (Int, Int)? = none,
}

const nouns: List<Text> = ["birth", "baptism", "death", "burial", "marriage"]
const verbs: List<Text> = ["Born", "Baptized", "Died", "Buried"]
const labels: List<Text> = ["b.", "bap.", "d.", "bur."]
const marriage = 4

fn Clan.wording(edit self, year: Int) -> Text? {
  match @rng.below(10) {
    0 => "{year}"
    1 => "3 May {year}"
    2 => "c. {year + @rng.between(-3, 3)}"
    3 => "{year + @rng.between(-3, 3)} (?)"
    4 => "bef. {year + @rng.below(3)}"
    5 => "aft. {year - @rng.below(3)}"
    else => none
  }
}

// Often on a limit, where an error of one year would show.
fn Clan.within(edit self, low: Int, high: Int) -> Int {
  [low, high, @rng.between(low, high)][@rng.below(3)]
}

fn Clan.add(edit self, parents: [Int], born: Int, alive_in: Int, has_mistake: Bool) -> Int {
  died = @within(max(born, alive_in), born + limits.max_lifespan)
  var years = [born, @within(born, min(died, born + 2)), died, died + @rng.below(2)]
  var typed = years.map(year => @wording(year))
  if has_mistake and @mistake is none and @rng.chance(0.2) {
    (event, other) = if @rng.chance(0.5) { (0, 2) } else { (2, 0) }
    (typed[event], typed[other]) = ("{years[event] + 100}", "{years[other]}")
    @mistake = (@relatives.size, event)
  }

  // With a birth written, the baptism can be at any age.
  if typed[0] is not none {
    years[1] = @within(born, died)
    typed[1] = @wording(years[1])
  }

  // An age is the one at death, even at a burial. It's a year less before that year's birthday.
  for event in [2, 3] {
    age = max(died - born - @rng.below(2), 0)
    if @rng.chance(0.3) and edit typed[event] is some(date) { date += " aged {age}" }
  }

  typed.push(none)
  @relatives.push(Relative { parents, years, typed })
  @relatives.size - 1
}

fn Clan.dates_of(self, person: Int) -> Text {
  typed = @relatives[person].typed
  [0, 1, 2, 3].filter_map(event => "{labels[event]} {try typed[event]}").join(" ")
}

// Adds someone and their descendants. Each marriage has a sheet, where a mark repeats the person.
fn Clan.add_line(edit self, parents: [Int], born: Int, depth: Int, has_mistake: Bool) -> Int {
  spouse_born = born + @rng.between(-5, 5)
  (first, last) = (max(born, spouse_born) + 16, min(born, spouse_born) + 30)
  births = List.filled_by(if depth > 0 { @rng.below(3) } else { 0 }, _ => @within(first, last))
  married = @within(first - 2, last + 10)
  alive_in = if births.max() is some(year) { max(year - 1, married) } else { born }
  person = @add(parents, born, alive_in, has_mistake)
  if births.is_empty() { return person }

  spouse = @add([], spouse_born, alive_in, has_mistake)
  date = @wording(married)
  (@relatives[person].spouse, @relatives[person].typed[marriage]) = (spouse, date)
  own_dates = if parents.is_empty() { @dates_of(person) } else { "" }
  mark = if parents.is_empty() { "" } else { " (A{person})" }
  var rows: List<Text> = [
    "{"Kin{person}{mark}".pad_end(100)}= Kin{spouse}",
    "{own_dates.pad_end(100)}| {@dates_of(spouse)}",
    " ".repeat(100) + (date.map(typed => "m. {typed}") else "|"),
    "+".pad_end(100, '-') + "+",
    "",
    "",
  ]
  for year in births {
    child = @add_line([person, spouse], year, depth - 1, has_mistake)
    has_sheet = @relatives.any(relative => relative.parents.has(child))
    rows[4] += "Kin{child}{if has_sheet { " (A{child})" } else { "" }}".pad_end(100)
    rows[5] += @dates_of(child).pad_end(100)
  }

  @sheets.push(Sheet { file: "{@sheets.size}", text: rows.join("\n") })
  person
}

// The text on the sheets from a place such as "2:4:41" on.
fn Clan.text_at(self, place: Str) -> Text {
  [sheet, line, column] =
    place.split(':').filter_map(part => part.to_int()) else panic("{place} is a place")
  @sheets[sheet].text.lines()[line - 1][column - 1..].cut_text("  ").0
}

fn after(text: Str, start: Str) -> Str { text.cut_text(start).1 else panic("{text} has {start}") }

fn number_in(text: Str) -> Int {
  text.bytes.split_where(byte => not byte.is_digit()).filter_map(digits => digits.to_int())[0]
}

// Checks words such as "the birth of Kin3 [5], written c. 1800 at 2:4:41", and returns the relative
// and the event.
fn Clan.check_citation(self, words: Str, numbers: Map<Int, Int>) -> (Int, Int) {
  person = number_in(after(words, " of Kin"))
  event =
    nouns.find_where(noun => words.contains("the {noun} of Kin")) else panic("{words} has an event")
  typed = @relatives[person].typed[event] else panic("{words} cites a date that was written")
  var whose = "Kin{person} [{numbers[person]}]"
  if event == marriage and @relatives[person].spouse is some(spouse) {
    whose += " and Kin{spouse} [{numbers[spouse]}]"
  }

  place = after(words, "the {nouns[event]} of {whose}, written {typed} at ").cut(' ').0
  expect @text_at(place) == if event == marriage { "m. {typed}" } else { @dates_of(person) }
  (person, event)
}

// Checks an inferred range, and the lines under it that say where its ends came from.
fn Clan.check_range(self, lines: [Str], true_year: Int, numbers: Map<Int, Int>) {
  var ends: List<Int?> = [none, none]
  for line in lines[1..] {
    (end, year) = (if line.starts_with("     Not before") { 0 } else { 1 }, number_in(line))
    ends[end] = year
    reasons = after(line, ": ").split_text(", using the age at ").list()
    for other in reasons[1..] {
      expect other.contains(" aged ") and @mistake != @check_citation(other, numbers)
    }

    reason = reasons[0]
    (person, event) = @check_citation(reason, numbers)
    expect @mistake != (person, event)
    expect if end == 0 { year <= true_year } else { true_year <= year }

    written = @relatives[person].typed[event]?.trim_prefix("3 May") else ""
    start = number_in(reason.cut_text(" and taken as ").1 else written)
    distance = if reason.starts_with("the year of") { 0 } else { number_in(reason) }
    expect year == start + if reason.contains(" before the ") { -distance } else { distance }
  }

  expect lines[0].ends_with(match (ends[0], ends[1]) {
    (some(from), some(to)) => if from == to {
      " in {from} (inferred)"
    } else {
      " between {from} and {to} (inferred)"
    }
    (some(from), none) => " {from} or later (inferred)"
    (none, some(to)) => " {to} or earlier (inferred)"
    (none, none) => " unknown"
  })
}

fn Clan.check_entry(self, entry: Str, numbers: Map<Int, Int>) {
  lines = entry.lines()
  person = number_in(after(lines[0], "Kin"))
  relative = @relatives[person]
  cited = relative.parents.map(parent => "Kin{parent} [{numbers[parent]}]")
  expect lines.filter(line => line.starts_with("   Child of ")).join("")
    == if cited.is_empty() { "" } else { "   Child of {cited.join(" and ")}" }
  for child, other in @relatives {
    expect lines.count(line => line == "     Child: Kin{child} [{numbers[child]}]")
      == other.parents.count(parent => parent == person)
  }

  var rest = lines[1..].filter(line => not line.contains("Child") and not line.contains("Married"))
  for event, typed in relative.typed[..marriage] {
    if typed is none and nouns[event] is "baptism" | "burial" { continue }
    size = 1 + (rest[1..].find_where(line => not line.starts_with("     ")) else rest.size - 1)
    if typed is some(date) {
      expect size == 1
        and rest[0].trim_suffix(" (see the contradictions)") == "   {verbs[event]} {date}"
    } else {
      @check_range(rest[..size], relative.years[event], numbers)
    }

    rest.remove_range(0, size)
  }

  expect rest.is_empty()
}

test "the printed history is true to the family, and to what was written" (
  seed: u32,
  has_mistake: Bool,
) {
  var clan = Clan { rng: random.new(seed) }
  _ = clan.add_line([], 1700, 3, has_mistake)
  if clan.sheets.is_empty() { return }
  printed = helpers.printed(helpers.tree_of_sheets(clan.sheets), limits)
  (people, some(findings)) =
    printed.cut_text("\nCONTRADICTIONS\n\n") else panic("there's a list of contradictions")

  // Everyone is there once, and the numbers count up from 1.
  entries = people.split_text("\n\n").filter(entry => entry.contains(". Kin"))
  numbers = Map.of(entries, entry => (number_in(after(entry, "Kin")), number_in(entry)))
  expect entries.size == clan.relatives.size and numbers.size == entries.size
  for at, entry in entries {
    expect number_in(entry) == at + 1
    clan.check_entry(entry, numbers)
  }

  // The wrong date is in every clash, and there's none without it.
  mistake = clan.mistake else {
    expect findings == "None were found.\n"
    return
  }

  clashes = findings.split_text(": These ").list()[1..]
  expect not clashes.is_empty() and not findings.contains("No dates could")
  for clash in clashes {
    lines = clash.lines().filter(line => line.starts_with("   - "))
    expect (lines.size == 2) == clash.starts_with("two dates don't fit together")
      and lines.size >= 2
    expect lines[2..].all(line => line.contains(" aged "))
    expect lines.map(line => clan.check_citation(line, numbers)).has(mistake)
  }
}
