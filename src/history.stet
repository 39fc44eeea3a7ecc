// Writes the numbered family history, and then the findings.
import ./dates { Event }
import ./family { Tree }
import ./findings { Finding, Kind }
import ./numbering { Numbering }

type Writer { tree: read Tree, numbering: Numbering, text: Text = "" }

fn Writer.line(edit self, indent: Int, line: Str) { @text.add("{" ".repeat(indent)}{line}\n") }

// A name with its number, since names repeat.
fn Writer.cite(self, person: Int) -> Text {
  "{@tree.people[person].name} [{@numbering.numbers[person]}]"
}

fn Writer.write_event(edit self, person: Int, event: Event) {
  written = @tree.people[person].dates.filter(each => each.date.event == event)
  for each in written { @line(3, "{event.verb} {each.date.text}") }
}

fn Writer.write_family(edit self, person: Int, index: Int) {
  family = @tree.families[index]
  spouse = family.parents.first_where(parent => parent != person)
  name = if spouse is some(other) { @cite(other) } else { "someone unknown" }
  ordinal = if family.number_for(person) is some(number) { "({number}) " } else { "" }
  words: List<Text> = [if family.is_marriage { "Married {ordinal}{name}" } else { "With {name}" }]
  @line(3, (words + family.remarks).join(", "))
  for child in family.children { @line(5, "Child: {@cite(child)}") }
}

fn Writer.write_person(edit self, index: Int) {
  person = @tree.people[index]
  places = person.places.map(place => "{place}").join(", ")
  @line(0, "\n{@numbering.numbers[index]}. {person.name}  ({places})")
  if person.parents is some(family) {
    @line(3, "Child of {@tree.families[family].parents.map(parent => @cite(parent)).join(" and ")}")
  }

  for event in Event.all { @write_event(index, event) }
  for remark in person.remarks { @line(3, "Remark: {remark}") }
  for family in person.families { @write_family(index, family) }
}

fn Writer.write_findings(edit self, kind: Kind, all: [Finding]) {
  found = all.filter(finding => finding.kind == kind)
  if found.is_empty() and kind != :contradiction { return }
  @line(0, "\n{kind.heading}\n")
  if found.is_empty() { @line(0, "None were found.") }
  for finding in found.sorted_by(
    each => (each.place.file[..], each.place.line, each.place.column)
  ) {
    @line(0, "{finding.place}: {finding.message}")
    for detail in finding.details { @line(3, detail) }
  }
}

pub fn write(tree: Tree) -> Text {
  var writer = Writer { tree, numbering: numbering.number_people(tree) }
  writer.line(0, "FAMILY HISTORY")
  if tree.people.is_empty() { writer.line(0, "\nNobody was found on the charts.") }
  var section = (0, 0)
  for entry in copy writer.numbering.entries {
    if section != (entry.branch, entry.generation) {
      section = (entry.branch, entry.generation)
      writer.line(0, "\nFamily {entry.branch}, generation {entry.generation}")
    }

    writer.write_person(entry.person)
  }

  for kind in Kind.all { writer.write_findings(kind, tree.findings) }
  writer.text
}
