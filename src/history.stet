// Writes the numbered family history, and then the findings.
import ./bounds { Bound }
import ./dates { Event }
import ./family { Tree }
import ./findings { Finding, Kind }
import ./narrowing { Clash }
import ./numbering { Numbering }
import ./timeline { Link, OwnedDate, Timeline }

const clash_warning = " (see the contradictions)"

type Writer {
  tree: read Tree,
  timeline: read Timeline,
  this_year: Int,
  numbering: Numbering,
  facts_of_event: Map<Int, List<Int>> = Map(),
  text: Text = "",
}

fn Writer.line(edit self, indent: Int, line: Str) { @text.add("{" ".repeat(indent)}{line}\n") }

// A name with its number, since names repeat.
fn Writer.cite(self, person: Int) -> Text {
  "{@tree.people[person].name} [{@numbering.numbers[person]}]"
}

fn Writer.cite_spouse(self, person: Int, family: Int) -> Text {
  if @tree.families[family].spouse_of(person) is some(spouse) {
    @cite(spouse)
  } else {
    "someone unknown"
  }
}

fn Writer.cite_couple(self, family: Int) -> Text {
  first = @tree.families[family].parents[0]
  "{@cite(first)} and {@cite_spouse(first, family)}"
}

fn Writer.cite_date(self, fact: Int) -> Text {
  OwnedDate { owner, written } = @timeline.dates[fact]
  whose = if written.date.event == :marriage { @cite_couple(owner) } else { @cite(owner) }
  "the {written.date.event.noun} of {whose}, written {written.date} at {written.place}"
}

fn Writer.write_source(edit self, heading: Str, bound: Bound) {
  years = bound.offset.abs().with_noun("year", "years")
  distance = match bound.offset.sign() {
    1 => "{years} after"
    -1 => "{years} before"
    else => "the year of"
  }

  start = bound.year - bound.offset
  taken = if start == @timeline.dates[bound.fact].written.date.year {
    ""
  } else {
    " and taken as {start}"
  }

  ages = bound.others.map(fact => ", using the age at {@cite_date(fact)}").join("")
  @line(5, "{heading} {bound.year}: {distance} {@cite_date(bound.fact)}{taken}{ages}")
}

// A latest year that's still to come says nothing, so it's left out.
fn Writer.write_inferred(edit self, id: Int, event: Event) {
  earliest = @timeline.narrowed.earliest[id]
  limit = @timeline.narrowed.latest[id]
  latest = if limit is some(bound) and bound.year < @this_year { limit } else { none }
  range = match (earliest?.year, latest?.year) {
    (none, none) => return @line(3, "Year of {event.noun} unknown")
    (some(from), none) => "{from} or later"
    (none, some(to)) => "{to} or earlier"
    (some(from), some(to)) => if from == to { "in {from}" } else { "between {from} and {to}" }
  }

  person = @tree.people[timeline.owner_of(id)]
  may_be_living = event == :death and latest is none and not person.is_said_to_be_dead()
  @line(3, "{if may_be_living { "May be living, or died" } else { event.verb }} {range} (inferred)")
  if earliest is some(bound) { @write_source("Not before", bound) }
  if latest is some(bound) { @write_source("Not after", bound) }
}

// Only a birth or a death that nobody wrote is inferred.
fn Writer.write_event(edit self, person: Int, event: Event) {
  id = timeline.event_id(person, event)
  facts = @facts_of_event.get(id) else {
    if event.is_birth_or_death() { @write_inferred(id, event) }
    return
  }

  var lines = List<Text>()
  for fact in facts {
    warning = if @timeline.narrowed.is_disputed[fact] { clash_warning } else { "" }
    date = @timeline.dates[fact].written.date
    lines.push_unique("{event.verb} {date}{date.location}{warning}")
  }

  for line in lines { @line(3, line) }
}

fn Writer.write_family(edit self, person: Int, index: Int) {
  family = @tree.families[index]
  name = @cite_spouse(person, index)
  ordinal = if family.number_for(person) is some(number) { "({number}) " } else { "" }
  var words: List<Text> = [
    if family.is_marriage { "Married {ordinal}{name}" } else { "With {name}" },
  ]
  disputed = (@facts_of_event.get(timeline.event_id(index, :marriage)) else [])
    .filter(fact => @timeline.narrowed.is_disputed[fact])
    .map(fact => @timeline.dates[fact].written)
  for date in family.dates {
    warning = if date.written is some(written) and disputed.has(written) {
      clash_warning
    } else {
      ""
    }

    words.push_unique("{date.text}{warning}")
  }

  @line(3, words.join(", "))
  for child in family.children { @line(5, "Child: {@cite(child)}") }
}

fn Writer.write_person(edit self, index: Int) {
  person = @tree.people[index]
  places = person.places.map(place => "{place}").join(", ")
  @line(0, "\n{@numbering.numbers[index]}. {person.name}  ({places})")
  if person.parents is some(family) {
    @line(3, "Child of {@tree.families[family].parents.map(parent => @cite(parent)).join(" and ")}")
  }

  for event in [Event.birth, :baptism, :death, :burial] { @write_event(index, event) }
  for remark in person.remarks { @line(3, "Remark: {remark}") }
  for family in person.families { @write_family(index, family) }
}

fn Writer.explain(self, link: Link) -> Text {
  (one, other) = (timeline.owner_of(link.rule.from), timeline.owner_of(link.rule.to))
  from = if link.reason == :married_alive { @cite_spouse(other, one) } else { @cite(one) }
  to = if link.reason == :old_enough_to_marry { @cite_spouse(one, other) } else { @cite(other) }
  years = link.rule.gap.abs()
  match link.reason {
    :born_first => "{from} can't have died before being born."
    :lifespan => "{from} can't have lived more than {years} years."
    :old_enough => "{from} must have been at least {years} when their child {to} was born."
    :young_enough => "{to} must have been at most {years} when their child {from} was born."
    :parent_alive => "{to} can't have died more than a year before their child {from} was born."
    :spouse_alive => "{to} can't have died before their spouse {from} was born."
    :born_before_baptism => "{from} can't have been baptized before being born."
    :baptized_alive => "{from} can't have died before being baptized."
    :baptized_young => "{from} must have been at most {years} when baptized."
    :died_before_burial => "{from} can't have been buried before dying."
    :buried_soon => "{from} can't have died more than a year before being buried."
    :old_enough_to_marry => "{from} must have been at least {years} when marrying {to}."
    :married_alive => "{to} can't have died before marrying {from}."
    :reached_age(_) | :within_age(_) => {
      fact = link.rule.part_of else panic("an age is part of a date")
      "{from} is said to have died aged {@timeline.dates[fact].written.date.age_as_typed()}."
    }
  }
}

fn Writer.dates_finding(self, facts: [Int], links: [Link]) -> Finding {
  Finding {
    kind: :contradiction,
    place: @timeline.dates[facts[0]].written.place,
    message: "These {if facts.size == 2 { "two dates" } else { "dates" }} don't fit together:",
    details: facts.map(fact => "- {@cite_date(fact)}") + links.map(link => @explain(link)),
  }
}

fn Writer.clash_finding(self, clash: Clash) -> Finding {
  links = clash.rules.map(rule => @timeline.links[rule])
  @dates_finding([clash.first, clash.second] + clash.others, links)
}

fn Writer.circle_finding(self, circle: [Link]) -> Finding {
  aged = timeline.aged_dates(circle).keys()
  if aged.size > 1 { return @dates_finding(aged, circle) }
  places = circle.map(link => {
    owner = timeline.owner_of(link.rule.from)
    if link.rule.part_of is some(fact) {
      @timeline.dates[fact].written.place
    } else if link.reason == :married_alive {
      @tree.families[owner].place
    } else {
      @tree.people[owner].places[0]
    }
  })

  var details = List<Text>()
  for at, link in circle { details.push("{places[at]}: {@explain(link)}") }
  Finding {
    kind: :contradiction,
    place: places[0],
    message: "No dates could make all of these true:",
    details,
  }
}

fn Writer.write_findings(edit self, kind: Kind, all: [Finding]) {
  found = all.filter(finding => finding.kind == kind)
  if found.is_empty() and kind != :contradiction { return }
  @line(0, "\n{kind.heading}\n")
  if found.is_empty() { @line(0, "None were found.") }
  for finding in found.sorted_by(
    each => (each.place.file[..], each.place.line, each.place.column)
  ) {
    @line(0, "{finding.place}: {finding.message}")
    for detail in finding.details { @line(3, detail) }
  }
}

pub fn write(tree: Tree, years: Timeline, this_year: Int) -> Text {
  var writer = Writer { tree, timeline: years, this_year, numbering: numbering.number_people(tree) }
  for fact, each in years.dates {
    id = timeline.event_id(each.owner, each.written.date.event)
    writer.facts_of_event.get_or_insert(id, []).push(fact)
  }

  limits = years.limits
  writer.line(0, "FAMILY HISTORY\n")
  writer.line(
    0,
    "Inferred years suppose that parents were {limits.min_parent_age} to "
      + "{limits.max_parent_age} years old, and that nobody lived past {limits.max_lifespan}.",
  )
  if years.dates.any(each => not each.written.date.event.is_birth_or_death()) {
    writer.line(
      0,
      "They also suppose baptism by age {limits.max_baptism_age} unless a birth is written, burial "
        + "by the year after death, and marriage at {limits.min_marriage_age} or older.",
    )
  }

  if tree.people.is_empty() { writer.line(0, "\nNobody was found on the charts.") }
  var section = (0, 0)
  for entry in copy writer.numbering.entries {
    if section != (entry.branch, entry.generation) {
      section = (entry.branch, entry.generation)
      writer.line(0, "\nFamily {entry.branch}, generation {entry.generation}")
    }

    writer.write_person(entry.person)
  }

  all = tree.findings
    + years.circles.map(circle => writer.circle_finding(circle))
    + years.narrowed.clashes.map(clash => writer.clash_finding(clash))
  for kind in Kind.all { writer.write_findings(kind, all) }
  writer.text
}
