// Works out the people on the charts, their marriages, and whose child each one is.
import graph
import ./continuations
import ./dates { Event }
import ./findings { Finding, Kind, Place }
import ./grid { Grid }
import ./kinship
import ./labels { Label, WrittenDate, unread_dates }
import ./lines { Line, Source }
import ./marriages { Marriage }
import ./reading { Reading }
import ./text/guesses
import ./text/marriage_dates
import ./text/prose
import ./text/tokens
import ./text/undated_events

pub data Person {
  name: Text = "?",
  places: List<Place> = [],
  dates: List<WrittenDate> = [],
  has_unread_birth: Bool = false,
  remarks: List<Text> = [],
  parents: Int? = none,      // a family
  families: List<Int> = [],  // those that this person is a parent in
}

pub fn Person.has_date_of(self, event: Event) -> Bool {
  @dates.any(written => written.date.event == event)
}

// Whether someone has a burial of their own, or a death with no year, as in "d. ?" or "died young".
// Dates that couldn't be read may have been left in the name.
pub fn Person.is_said_to_be_dead(self) -> Bool {
  @has_date_of(:burial)
    or @remarks.any(
      remark => undated_events.has_undated_death(remark) or undated_events.has_own_burial(remark)
    )
    or undated_events.has_own_burial(tokens.cut_at_date_word(@name).1)
}

// A couple's marriage date as it was typed, with what it says if it could be read.
pub data MarriageDate { text: Text, written: WrittenDate? }

// A married couple, or a parent whose partner isn't on the charts.
pub data Family {
  parents: List<Int>,
  is_marriage: Bool,
  place: Place,
  dates: List<MarriageDate> = [],
  children: List<Int> = [],
  ordinal: Ordinal? = none,
}

// Says that a marriage was this person's first, second and so on.
pub data Ordinal { person: Int, number: Int }

pub fn Family.spouse_of(self, person: Int) -> Int? {
  @parents.first_where(parent => parent != person)
}

pub fn Family.number_for(self, person: Int) -> Int? {
  if @ordinal?.person == person { @ordinal?.number } else { none }
}

pub data Tree {
  people: List<Person> = [],
  families: List<Family> = [],
  findings: List<Finding> = [],
  // Who and what each part of the charts was taken to be.
  person_of_label: Map<Int, Int> = Map(),
  family_of_source: Map<Source, Int> = Map(),
}

// `reaching` has a family for each line that reaches a child.
fn sole_family(reaching: [Int]) -> Int? {
  // A child is only given to a family whose line reaches it, and only if no other family's does.
  claim if result is some(family) {
    reaching.has(family) and reaching.all(other => other == family)
  }

  // If just one family's lines reach the child, it's given to that family.
  claim if reaching.size > 0 and reaching.all(other => other == reaching[0]) { result is not none }

  first = try reaching.first()
  if reaching.all(other => other == first) { first } else { none }
}

// The names of a family's parents, as in "John and Mary".
fn Tree.parent_names(self, family: Int) -> Text {
  @families[family].parents.map(parent => @people[parent].name).join(" and ")
}

type Builder { chart: read Reading, tree: Tree, family_of_parents: Map<List<Int>, Int> = Map() }

spec fn Builder.has_right_couples(self) -> Bool {
  kinship.couples_are_drawn(@tree, @chart) and every parents, index in @family_of_parents {
    @tree.families.get(index) is some(family) and is_permutation(parents, family.parents)
  }
}

// Whether a stage has left everyone's dates alone, and the couples and their dates still right.
spec fn Builder.builds_on(self, before: Builder) -> Bool {
  @tree.people.size == before.tree.people.size
    and (every index, person in @tree.people { person.dates == before.tree.people[index].dates })
    and (if before.has_right_couples() { @has_right_couples() })
    and (if kinship.parents_agree(before.tree) { kinship.parents_agree(@tree) })
    and (every source, _ in before.tree.family_of_source { @tree.family_of_source.has(source) })
    and (if before.has_own_dates() { @has_own_dates() })
    and (if before.has_all_dates() { @has_all_dates() })
}

spec fn Builder.has_own_dates(self) -> Bool {
  kinship.marriage_dates_are_own(@tree, @chart.grid, @chart)
}

spec fn Builder.has_all_dates(self) -> Bool {
  kinship.no_marriage_date_is_lost(@tree, @chart.grid, @chart)
}

fn Builder.report(edit self, kind: Kind, place: Place, message: Str, details: [Text] = []) {
  @tree.findings.push(Finding { kind, place, message, details })
}

fn Builder.label_place(self, label: Label) -> Place {
  @chart.grid.place(label.name_piece() else label.pieces[0])
}

fn Builder.people_married(self, marriage: Marriage) -> List<Int> {
  marriage.spouse_labels(@chart.labels.of_piece).map(label => @tree.person_of_label[label])
}

// The labels that an equals sign, a line or a mark joins to another.
fn connected_labels(chart: Reading) -> Set<Int> {
  claim every label: Int {
    if kinship.is_related(label, chart) { result.has(label) }
  }

  claim every pair in chart.same_people { result.has(pair.0) and result.has(pair.1) }

  spouses = chart.marriages.flat_map(marriage => marriage.spouse_labels(chart.labels.of_piece))
  var connected = Set.of(spouses)
  for (one, other) in chart.same_people { connected.extend([one, other]) }
  for index, line in chart.descents {
    invariant every label in spouses { connected.has(label) }
    invariant every label: Int {
      every done in chart.descents[..index] {
        if done.children.has(label) or done.sources.has(:label(label)) { connected.has(label) }
      }
    }

    connected.extend(line.children)
    spec before = connected
    for at, source in line.sources {
      invariant every label: Int {
        if before.has(label) or line.sources[..at].has(:label(label)) { connected.has(label) }
      }

      if source is :label(label) { _ = connected.add(label) }
    }
  }

  connected
}

// For each label, the first that a chain of marks joins it to, which may be itself.
fn first_labels(count: Size, same_people: [(Int, Int)]) -> List<Size> {
  claim result.size == count
  claim every label, first in result { first <= label and result[first] == first }
  claim every pair in same_people {
    if 0 <= pair.0 < count and 0 <= pair.1 < count { result[pair.0] == result[pair.1] }
  }

  claim every group: Set<Int> {
    if kinship.is_closed(group, same_people) {
      every label, first in result { group.has(label) == group.has(first) }
    }
  }

  var same = graph.UnionFind.new()
  for at, (one, other) in same_people {
    invariant every pair in same_people[..at] {
      same.smallest_in_set(pair.0) == same.smallest_in_set(pair.1)
    }

    invariant every group: Set<Int> {
      if kinship.is_closed(group, same_people) {
        every label: Int { group.has(label) == group.has(same.smallest_in_set(label)) }
      }
    }

    _ = same.union(one, other)
  }

  same.labels(count)
}

// A label is a person if it's connected to anyone, or has dates under its name.
fn Builder.add_people(edit self) {
  proved require @tree.people.is_empty() and @tree.person_of_label.is_empty()
  claim if kinship.is_childless(old @tree) { kinship.is_childless(@tree) }
  claim every person in @tree.people { person.families.is_empty() }
  claim kinship.only_marks_merge(@tree.person_of_label, @chart)
  claim kinship.nobody_is_lost(@tree.person_of_label, @chart)
  claim kinship.dates_are_kept(@tree, @chart.labels.all)

  connected = connected_labels(@chart)
  firsts = first_labels(@chart.labels.all.size, @chart.same_people)
  for index, label in @chart.labels.all {
    invariant kinship.dates_are_kept(@tree, @chart.labels.all)
    invariant every done, person in @tree.person_of_label {
      0 <= done < index and @tree.person_of_label.get(firsts[done]) == person
    }

    invariant every done in 0..index {
      if connected.has(done) { @tree.person_of_label.has(done) }
    }

    invariant every one, person in @tree.person_of_label {
      every other, same in @tree.person_of_label { person != same or firsts[one] == firsts[other] }
    }

    place = @label_place(label)
    if connected.has(index) {
      @add_appearance(index, firsts[index])
    } else if label.name_piece() is none and (not label.dates.is_empty() or label.has_unused_year) {
      @report(:unclear, place, "These dates aren't under a name, so they weren't used.")
    } else if label.has_dates_under(place) {
      @add_appearance(index, firsts[index])
      @report(:note, place, "No line or equals sign reaches {label.name}.")
    } else {
      typed = label.pieces.filter_map(piece => @chart.grid.words(piece)).join(" / ")
      @report(:note, place, "\"{typed}\" isn't joined to anything, so it wasn't read as a person.")
    }
  }
}

// `first` is the first label of the same person, which may be this one.
fn Builder.add_appearance(edit self, index: Int, first: Int) {
  proved require not @tree.person_of_label.has(index)
  claim @tree.person_of_label.get(index)
    == if first == index { old @tree.people.size } else { (old @tree.person_of_label).get(first) }
  claim @tree.person_of_label.has(index)
  claim every other: Int {
    other == index or @tree.person_of_label.get(other) == (old @tree.person_of_label).get(other)
  }

  claim if kinship.dates_are_kept(old @tree, @chart.labels.all) {
    kinship.dates_are_kept(@tree, @chart.labels.all)
  }

  claim if kinship.is_childless(old @tree) { kinship.is_childless(@tree) }

  claim if every person in old @tree.people { person.families.is_empty() } {
    every person in @tree.people { person.families.is_empty() }
  }

  if first == index { @tree.people.push(Person {}) }
  number = if first == index { @tree.people.size - 1 } else { @tree.person_of_label[first] }
  @tree.person_of_label[index] = number

  label = @chart.labels.all[index]
  place = @label_place(label)
  edit person = @tree.people[number]
  if not label.name.is_empty() and label.name.size >= person.name.size { person.name = label.name }
  person.places.push(place)
  person.dates.extend(label.dates)
  if label.has_unread_birth { person.has_unread_birth = true }
  for remark in label.remarks { person.remarks.push_unique(remark) }
  @tree.findings.extend(label.doubts)
}

// Returns the family that a line from this source belongs to, and adds it if it's new.
fn Builder.family_of(edit self, source: Source) -> Int {
  claim if (old self).has_right_couples() {
    @has_right_couples()
      and @tree.families.get(result) is some(family)
      and kinship.are_parents_at(family.parents, source, @tree.person_of_label, @chart)
  }

  claim if kinship.parents_agree(old @tree) { kinship.parents_agree(@tree) }

  (labels, place) = match source {
    :marriage(index) => {
      marriage = @chart.marriages[index]
      (marriage.spouse_labels(@chart.labels.of_piece), @chart.grid.place(marriage.sign))
    }
    :label(index) => (List.filled(1, index), @label_place(@chart.labels.all[index]))
  }

  prove every label: Int {
    labels.has(label) == kinship.is_label_of(label, source, @chart.labels, @chart.marriages)
  }

  var parents = labels.map(label => @tree.person_of_label[label])
  prove kinship.are_parents_at(parents, source, @tree.person_of_label, @chart)
  parents.dedup()
  prove kinship.are_parents_at(parents, source, @tree.person_of_label, @chart)
  is_marriage = source is :marriage(_)

  // Each sign with a name missing is a marriage to a different unknown spouse.
  if parents.size == 2 or not is_marriage {
    family = @family_of_parents.get_or_insert(parents.sorted(), @tree.families.size)
    if family < @tree.families.size { return family }
  }

  for done, parent in parents {
    invariant if kinship.parents_agree(old @tree) {
      every index, person in @tree.people {
        every at: Int {
          person.families.has(at)
            == ((old @tree).people[index].families.has(at)
              or (at == @tree.families.size and parents[..done].has(index)))
        }
      }
    }

    @tree.people[parent].families.push(@tree.families.size)
  }

  @tree.families.push(Family { parents, is_marriage, place })
  @tree.families.size - 1
}

fn Builder.add_source(edit self, source: Source) {
  claim every each: Source {
    @tree.family_of_source.has(each) == (each == source or (old @tree.family_of_source).has(each))
  }

  claim @builds_on(old self)
  claim if kinship.is_childless(old @tree) { kinship.is_childless(@tree) }

  if @tree.family_of_source.has(source) { return }
  spec had_own_dates = @has_own_dates()
  family = @family_of(source)
  prove if had_own_dates { @has_own_dates() }
  @tree.family_of_source[source] = family
  prove if had_own_dates { @has_own_dates() }
}

fn Builder.add_marriages(edit self) {
  proved require kinship.are_under_signs(
    @chart.stems.marriages_of_date, @chart.grid, @chart.marriages,
  )
  claim @has_all_dates()
  claim kinship.marriages_have_families(@chart.marriages, @tree.family_of_source)
  claim @builds_on(old self)
  claim if kinship.is_childless(old @tree) { kinship.is_childless(@tree) }

  for index in 0..@chart.marriages.size { @add_source(:marriage(index)) }
  for piece, reaching in @chart.stems.marriages_of_date {
    // Each date that has been passed is on its family.
    invariant every done: Int {
      _rest.has(done) or kinship.is_given(done, @tree, @chart.grid, @chart)
    }

    if reaching is [only]
        and @chart.grid.words(piece) is some(text)
        and not guesses.mentions_birth_or_death(text) {
      place = @chart.grid.place(piece)
      written = marriage_dates.read_marriage(text).map(date => WrittenDate { date, place })
      if written is none { @tree.findings.push(unread_dates(text, place)) }
      @tree.families[@tree.family_of_source[:marriage(only)]].dates.push(MarriageDate {
        text,
        written,
      })
    }
  }
}

// Gives a family to whatever a line hangs from. Each marriage has one by now, so the new ones are
// lone parents', since a line from under one name gives the children that parent alone.
fn Builder.add_sources_of_lines(edit self) {
  claim kinship.sources_have_families(@chart.descents, @tree.family_of_source)
  claim @builds_on(old self)
  claim if kinship.is_childless(old @tree) { kinship.is_childless(@tree) }

  for line in @chart.descents {
    for source in line.sources { @add_source(source) }
  }
}

// "John = (2) Ann" is John's second marriage. In "Mary = (1) John (2) = Ann" the numbers can only
// be John's too, since he alone married twice. Typists differ on "John (2) = (1) Ann", so that
// isn't used.
fn Builder.ordinal(self, marriage: Marriage) -> Ordinal? {
  [left, right] = marriage.partners else return none
  if left.number is not none and right.number is not none { return none }
  number = try (left.number else right.number)
  people = @people_married(marriage)
  (near, far) = if left.number is none { (people[1], people[0]) } else { (people[0], people[1]) }
  is_own = @tree.people[near].families.size > 1 and @tree.people[far].families.size == 1

  // In "Mary = John  (2) = Ann", only Ann was John's second wife.
  if is_own and right.placing == :at_next_sign { return none }
  Ordinal { person: if is_own { near } else { far }, number }
}

// Puts each person's marriages in order. Those without a number fill the gaps, in chart order.
fn Builder.order_marriages(edit self) {
  claim @builds_on(old self)
  claim if kinship.is_childless(old @tree) { kinship.is_childless(@tree) }

  for index, marriage in @chart.marriages {
    if @ordinal(marriage) is some(ordinal) {
      @tree.families[@tree.family_of_source[:marriage(index)]].ordinal = ordinal
    }
  }

  for index in 0..@tree.people.size {
    person = @tree.people[index]
    var taken = Set<Int>(), positions = Map<Int, Int>(), free = 1
    for family in person.families {
      number = @tree.families[family].number_for(index) else continue
      positions[family] = number
      if not taken.add(number) {
        message = "{person.name} has more than one marriage numbered ({number})."
        @report(:contradiction, @tree.families[family].place, message)
      }
    }

    for family in person.families {
      if positions.has(family) { continue }
      while not taken.add(free) { free += 1 }
      positions[family] = free
    }

    @tree.people[index].families.sort_by(family => positions[family])
  }
}

fn Builder.describe(self, family: Int) -> Text {
  "{@tree.parent_names(family)}, at {@tree.families[family].place}"
}

fn Builder.check_line(edit self, line: Line, families: [Int]) {
  claim if kinship.has_trouble(old @tree.findings) { kinship.has_trouble(@tree.findings) }
  claim if families.size != 1 and not line.children.is_empty() {
    kinship.has_trouble(@tree.findings)
  }

  // A border or an underline isn't a mistake, and a mark with no line has been reported already.
  is_unconnected = families.is_empty() and line.children.is_empty()
  if is_unconnected and (line.stubs.is_empty() or line.pieces.size == 1) { return }
  for stroke in line.loose_ends {
    @report(
      :unclear,
      @chart.grid.place(stroke),
      "This line stops without reaching a name or another line.",
    )
  }

  for label in line.sideways {
    message = "A line runs into the side of this name. It only reaches a child from above."
    @report(:unclear, @label_place(@chart.labels.all[label]), message)
  }

  var seen = Set<Int>(), repeated = Set<Int>()
  for child in line.children {
    label = @chart.labels.all[child]
    if not seen.add(child) and repeated.add(child) {
      message = "A line comes down on this name twice. If it's two, leave two spaces between them."
      @report(:unclear, @label_place(label), message)
    }
  }

  place = @chart.grid.place(line.pieces[0])
  children = line.children.map(child => {
    "{@tree.people[@tree.person_of_label[child]].name}, at {@label_place(@chart.labels.all[child])}"
  })

  if families.is_empty() and not children.is_empty() {
    @report(
      :unclear,
      place,
      "This line hangs from nobody, so these people have no parents:",
      children,
    )
  } else if families.size > 1 {
    message = "This line hangs from more than one couple, so its children weren't given to any:"
    @report(:unclear, place, message, families.map(family => @describe(family)))
  } else if children.is_empty() and line.loose_ends.is_empty() and not line.is_unfinished {
    @report(:unclear, place, "This line doesn't come down on any name.")
  }
}

// The families that a line hangs from.
fn Tree.families_over(self, line: Line) -> List<Int> {
  claim every family: Int {
    result.has(family) == kinship.hangs_from(line, family, @family_of_source)
  }

  claim result.size < 2 or result[0] != result[1]

  Set.of(line.sources.map(source => @family_of_source[source])).keys()
}

spec fn has_rivals(found: [Int]) -> Bool {
  any one in found {
    any other in found { one != other }
  }
}

// Whether `found` has only families whose lines reach a person, and either all of those or two.
spec fn settles(
  found: [Int],
  person: Int,
  lines: [Line],
  people: Map<Int, Int>,
  families: Map<Source, Int>,
) -> Bool {
  (every family in found { kinship.run(lines, family, person, people, families) })
    and (has_rivals(found) or every line in lines {
      if kinship.reaches(line, person, people) {
        every family: Int {
          if kinship.hangs_from(line, family, families) { found.has(family) }
        }
      }
    })
}

// Each child that a line reaches, from left to right, with the families that those lines hang from.
fn Builder.lines_to_children(self) -> Map<Int, List<Int>> {
  claim every line in @chart.descents {
    every label in line.children { @tree.person_of_label.has(label) }
  }

  claim every person: Int {
    settles(
      result.get(person) else [],
      person,
      @chart.descents,
      @tree.person_of_label,
      @tree.family_of_source,
    )
  }

  var reaching = Map<Int, List<Int>>()
  for index, line in @chart.descents {
    invariant every person: Int {
      settles(
        reaching.get(person) else [],
        person,
        @chart.descents[..index],
        @tree.person_of_label,
        @tree.family_of_source,
      )
    }

    invariant every done in @chart.descents[..index] {
      every label in done.children { @tree.person_of_label.has(label) }
    }

    rivals = @tree.families_over(line)
    spec before = reaching
    in_order =
      line.children.sorted_by(child => @chart.grid.across_pages(@chart.labels.all[child].pieces[0]))
    for at, label in in_order {
      invariant every done in in_order[..at] { @tree.person_of_label.has(done) }
      invariant every person: Int {
        every family: Int {
          (reaching.get(person) else []).has(family)
            == ((before.get(person) else []).has(family)
              or (rivals.first_items(2).has(family)
                and any done in in_order[..at] { @tree.person_of_label.get(done) == person }))
        }
      }

      // Two are enough to refuse.
      reaching.get_or_insert(@tree.person_of_label[label], []).extend(rivals.first_items(2))
    }

    prove every person: Int {
      if has_rivals(before.get(person) else []) { has_rivals(reaching.get(person) else []) }
    }

    prove every person: Int {
      if kinship.reaches(line, person, @tree.person_of_label) {
        every family in rivals.first_items(2) { (reaching.get(person) else []).has(family) }
      }
    }

    prove every person: Int {
      if kinship.reaches(line, person, @tree.person_of_label) and rivals.size >= 2 {
        has_rivals(reaching.get(person) else [])
      }
    }
  }

  reaching
}

// Returns the children of the lines that hang from more than one family.
fn Builder.check_lines(edit self) -> Set<Int> {
  claim kinship.has_trouble(@tree.findings)
    or (result.is_empty() and every line in @chart.descents {
      line.children.is_empty()
        or any family: Int { kinship.hangs_from(line, family, @tree.family_of_source) }
    })

  var contested = Set<Int>()
  for line in @chart.descents {
    rivals = @tree.families_over(line)
    @check_line(line, rivals)
    if rivals.size > 1 {
      contested.extend(line.children.map(label => @tree.person_of_label[label]))
    }
  }

  contested
}

fn Builder.add_children(edit self) {
  proved require kinship.is_childless(@tree)
  claim @builds_on(old self)
  claim kinship.children_agree(@tree)
  claim kinship.parents_are_drawn(@tree, @chart)
  claim kinship.no_child_is_left_out(@tree, @chart)
  claim kinship.doubts_are_reported(@tree, @chart)

  contested = @check_lines()
  spec was_clear = not kinship.has_trouble(@tree.findings)
  reaching = @lines_to_children()
  prove if was_clear {
    every line in @chart.descents {
      every label in line.children {
        @tree.person_of_label.get(label) is some(person)
          and not (reaching.get(person) else []).is_empty()
      }
    }
  }

  for child, families in reaching {
    invariant kinship.children_agree(@tree)
    invariant kinship.has_trouble(@tree.findings)
      or (was_clear and every person: Int {
        _rest.has(person)
          or (reaching.get(person) else []).is_empty()
          or (@tree.people.get(person) is some(found) and found.parents is not none)
      })

    invariant every index, person in @tree.people {
      person.parents
        == if _rest.has(index) { none } else { sole_family(reaching.get(index) else []) }
    }

    if sole_family(families) is some(family) {
      @tree.people[child].parents = family
      @tree.families[family].children.push(child)
    } else if not families.is_empty() and not contested.has(child) {
      person = @tree.people[child]
      message = "{person.name} hangs from more than one couple, and wasn't given to any:"
      @report(:contradiction, person.places[0], message, families.map(family => @describe(family)))
    }
  }
}

// Reports what's drawn clearly, but probably isn't what the typist meant.
fn Builder.check_families(edit self) {
  claim if kinship.has_trouble(old @tree.findings) { kinship.has_trouble(@tree.findings) }

  for marriage in @chart.marriages {
    people = @people_married(marriage)
    if people is [one, other] and one == other {
      message = "Marks make one person of the names on both sides of this equals sign."
      @report(:unclear, @chart.grid.place(marriage.sign), message)
    }
  }

  for child in Set.of(@chart.descents.flat_map(line => line.children)) {
    label = @chart.labels.all[child]
    if not prose.starts_like_prose(label.name) { continue }
    message =
      "\"{label.name}\" begins with a small letter, so it may not be a name. It was read as "
        + "a child."
    @report(:unclear, @label_place(label), message)
  }

  for family in copy @tree.families {
    parents = family.parents.map(parent => @tree.people[parent])
    if parents is [one, other] and one.parents is not none and one.parents == other.parents {
      message = "{one.name} and {other.name} are married, but hang from the same parents."
      @report(:unclear, family.place, message)
    } else if parents is [parent] and not family.is_marriage and parent.families.size > 1 {
      message = "A line hangs from {parent.name} and not from an equals sign, so its children's "
        + "other parent is unknown."
      @report(:note, family.place, message)
    }
  }
}

// Points out where a continuation mark may have been meant.
fn Builder.check_people(edit self) {
  claim if kinship.has_trouble(old @tree.findings) { kinship.has_trouble(@tree.findings) }

  for index, person in copy @tree.people {
    spouses = person.families
      .flat_map(family => @tree.families[family].parents.filter(parent => parent != index))
      .map(spouse => @tree.people[spouse])
    if spouses.is_empty() and person.dates.is_empty() and person.name.bytes is ['A'..='Z'] {
      message = "{person.name} was read as a name. If it's a mark, type it as ({person.name})."
      @report(:note, person.places[0], message)
    }

    if person.places.size == 1 { continue }
    for at, spouse in spouses {
      twin = spouses[..at].first_where(other => continuations.names_agree(other.name, spouse.name))
        else continue
      message = "This {spouse.name} and the one at {twin.places[0]} were read as two spouses of "
        + "{person.name}. If they're one person, type a mark beside both."
      @report(:note, spouse.places[0], message)
    }
  }
}

pub fn recover(take scanned: Grid) -> Tree {
  spec drawn = reading.read_charts(old scanned)

  // A child belongs to the one couple whose line reaches it. Otherwise it's nobody's, and the user
  // is told.
  claim kinship.sources_have_families(drawn.descents, result.family_of_source)
  claim kinship.couples_are_drawn(result, drawn)
  claim kinship.parents_are_drawn(result, drawn)
  claim kinship.no_child_is_left_out(result, drawn)
  claim kinship.doubts_are_reported(result, drawn)
  claim kinship.children_agree(result)

  // No marriage is lost, even one with no children, and each is on both its spouses' entries.
  claim kinship.marriages_have_families(drawn.marriages, result.family_of_source)
  claim kinship.parents_agree(result)

  // Only marks make two names one person, and each relative is there with the dates that were read.
  claim kinship.only_marks_merge(result.person_of_label, drawn)
  claim kinship.nobody_is_lost(result.person_of_label, drawn)
  claim kinship.dates_are_kept(result, drawn.labels.all)

  // Each marriage date goes to its own couple, and to no other.
  claim kinship.no_marriage_date_is_lost(result, drawn.grid, drawn)
  claim kinship.marriage_dates_are_own(result, drawn.grid, drawn)

  chart = reading.read_charts(scanned)
  var builder = Builder { chart, tree: Tree { findings: chart.findings } }
  builder.add_people()
  builder.add_marriages()
  builder.order_marriages()
  builder.add_sources_of_lines()
  builder.add_children()
  builder.check_families()
  builder.check_people()
  builder.tree
}
