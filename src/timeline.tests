// Compares the timeline with a slow model, on generated families.
import random
import ./dates { Date, Precision }
import ./family { Family, MarriageDate, Person }
import ./findings { Place }

type Who = Int where 0 <= it <= 4
type Offset = Int where 0 <= it <= 12
type Lived = Int where 0 <= it <= 8
type Step = Int where 0 <= it <= 3

data Birth { child: Who, parent: Who, spouse: Who? }
data Typed { person: Who, event: Event, offset: Offset, precision: Precision, age: Lived? = none }

const place = Place { file: "a", line: 1, column: 1 }

// The limits are small, so that the generated years often land on them.
fn small_limits(low: Step, more: Step, life: Step) -> Limits {
  Limits {
    min_parent_age: 1 + low,
    max_parent_age: 1 + low + more,
    max_lifespan: 4 + life,
    max_baptism_age: more,
    min_marriage_age: 1 + (low + life) % 4,
    about: 1,
  }
}

// A marriage date goes to the first family that the person is a parent in, if there is one.
fn Tree.add_date(edit self, person: Int, date: Date) {
  written = WrittenDate { date, place }
  if date.event != :marriage { return @people[person].dates.push(written) }
  edit family = @families.first_where(each => each.parents.has(person)) else return
  family.dates.push(MarriageDate { text: "", written })
}

fn tree_of(births: [Birth], typed: [Typed]) -> Tree {
  var tree = Tree { people: List.filled(5, Person {}) }
  for birth in births.first_items(4) {
    var parents: List<Int> = [birth.parent]
    if birth.spouse is some(spouse) { parents.push_unique(spouse) }
    tree.families.push(Family { parents, is_marriage: true, place, children: [birth.child] })
  }

  for each in typed.first_items(5) {
    date = Date {
      event: each.event,
      typed: "",
      year: 1800 + each.offset,
      precision: each.precision,
      age: if each.event is :death | :burial { each.age.map(age => YearsOld(age)) } else { none },
    }

    tree.add_date(each.person, date)
  }

  tree
}

// Up to twelve people in families of up to three children, with dates near their true years. Unless
// it `is_tangled`, parents come before their children.
fn random_tree(seed: u32, is_tangled: Bool) -> Tree {
  var rng = random.new(seed)
  size = rng.between(6, 12)
  var tree = Tree { people: List.filled(size, Person {}) }, born = List.filled(size, 1800), next = 2
  while next < size {
    var parents = List<Int>()
    for _ in 0..2 {
      parents.push_unique(rng.below(if is_tangled { size } else { next }))
    }

    children = List.filled_by(min(rng.between(0, 3), size - next), at => next + at)
    for child in children { born[child] = born[parents[0]] + rng.between(1, 5) }
    tree.families.push(Family { parents, is_marriage: true, place, children })
    next += children.size + rng.below(2)
  }

  for _ in 0..rng.below(size) {
    (person, event) = (rng.below(size), Event.all[rng.below(5)])
    year = born[person] + match event {
      :birth => 0
      :baptism => rng.below(3)
      :death | :burial | :marriage => rng.below(8)
    }

    var date = Date { event, typed: "", year, precision: Precision.all[rng.below(4)] }
    if event is :death | :burial and rng.chance(0.5) {
      date.age = max(year - born[person] - rng.below(2), 0)
    }

    tree.add_date(person, date)
  }

  for edit person in tree.people { person.has_unread_birth = rng.chance(0.2) }
  tree
}

// The most that each year can be after each other one. The births come first, then the baptisms,
// and so on, and last of all the year 0.
type Model { size: Int, most: List<List<Int?>> }

fn Model.year(self, person: Int, event: Event) -> Int { person + @size * Int(event) }

fn Model.year_of_id(self, id: Int) -> Int { @year(id / 5, Event.all[id % 5]) }
fn Model.zero(self) -> Int { 5 * @size }

fn Model.at_most(edit self, later: Int, earlier: Int, years: Int) {
  @most[later][earlier] = min(@most[later][earlier] else years, years)
}

fn couple(family: Family) -> (Int, Int) {
  (family.parents[0], family.parents[family.parents.size - 1])
}

// What the family asks directly, without the relationships between the pairs in `parted`.
fn model_of(tree: Tree, limits: Limits, parted: [(Int, Int)]) -> Model {
  size = max(tree.people.size, tree.families.size)
  var model = Model { size, most: List.filled(5 * size + 1, List<Int?>.filled(5 * size + 1, none)) }
  for person in 0..tree.people.size {
    [born, baptized, died, buried] = [Event.birth, :baptism, :death, :burial].map(
      event => model.year(person, event)
    ) else panic("there are four")
    written = tree.people[person].dates.map(each => each.date.event)
    model.at_most(born, died, 0)
    model.at_most(died, born, limits.max_lifespan)
    if written.has(:baptism) {
      model.at_most(born, baptized, 0)
      model.at_most(baptized, died, 0)
      has_birth = written.has(:birth) or tree.people[person].has_unread_birth
      if not has_birth { model.at_most(baptized, born, limits.max_baptism_age) }
    }

    if written.has(:burial) {
      model.at_most(died, buried, 0)
      model.at_most(buried, died, 1)
    }
  }

  for index, family in tree.families {
    is_dated = not family.dates.is_empty() and not parted.has(couple(family))
    for parent in family.parents {
      died = model.year(parent, :death)
      if is_dated {
        model.at_most(parent, model.year(index, :marriage), -limits.min_marriage_age)
        model.at_most(model.year(index, :marriage), died, 0)
      }

      for child in family.children {
        if parted.has((parent, child)) { continue }
        model.at_most(child, parent, limits.max_parent_age)
        model.at_most(parent, child, -limits.min_parent_age)
        model.at_most(child, died, 1)
      }

      for spouse in family.parents {
        if not parted.has((parent, spouse)) { model.at_most(spouse, died, 0) }
      }
    }
  }

  model
}

// The birth was in the death's year minus the age, or in the year before.
fn Model.add_age(edit self, dated: OwnedDate) {
  age = dated.written.date.age else return
  (born, died) = (@year(dated.owner, :birth), @year(dated.owner, :death))
  @at_most(born, died, -age)
  @at_most(died, born, age + 1)
}

fn Model.with_ages(self, written: [OwnedDate]) -> Model {
  var model = copy self
  for each in written { model.add_age(each) }
  model
}

// Adds the dates, and all that follows. It returns none if they can't all hold.
fn Model.given(self, written: [OwnedDate], limits: Limits) -> Model? {
  var model = copy self
  for each in written {
    date = each.written.date
    year = @year(each.owner, date.event)
    margin = if date.precision == :about { limits.about } else { 0 }
    if date.precision != :after { model.at_most(year, @zero(), date.year + margin) }
    if date.precision != :before { model.at_most(@zero(), year, margin - date.year) }
    model.add_age(each)
  }

  for via in 0..=@zero() {
    for a in 0..=@zero() {
      first = model.most[a][via] else continue
      for b in 0..=@zero() {
        model.at_most(a, b, first + (model.most[via][b] else continue))
      }

      if (model.most[a][a] else 0) < 0 { return none }
    }
  }

  model
}

// Expects the links to lead from one event to another, each asking no more than the family does.
// Returns the years that they add up to.
fn Model.follow(self, links: [Link], from: Int, to: Int) -> Int {
  var at = from
  for each in links {
    expect each.rule.from == at
    (earlier, later) = (@year_of_id(at), @year_of_id(each.rule.to))
    expect @most[earlier][later] is some(most) and most <= -each.rule.gap
    at = each.rule.to
  }

  expect at == to
  links.sum(each => each.rule.gap)
}

fn is_aged_burial(dated: OwnedDate) -> Bool {
  dated.written.date.event == :burial and dated.written.date.age is not none
}

fn check_against_model(tree: Tree, limits: Limits) {
  found = work_out(tree, limits)
  narrowed = found.narrowed

  // Each circle is impossible even without the earlier ones, and what's left is possible.
  var parted = List<(Int, Int)>(), set_aside = Set<Int>()
  for circle in found.circles {
    start = circle[0].rule.from
    aged = circle.filter_map(each => each.rule.part_of)
    asked = model_of(tree, limits, parted).with_ages(aged.map(fact => found.dates[fact]))
    expect asked.follow(circle, start, start) > 0 and not aged.any(fact => set_aside.has(fact))
    set_aside.extend(aged)
    if not aged.is_empty() { continue }
    for each in circle {
      (one, other) = if [each.rule.from, each.rule.to].first_where(id => id % 5 == 4)
          is some(marriage) {
        couple(tree.families[marriage / 5])
      } else {
        (each.rule.from / 5, each.rule.to / 5)
      }

      parted.extend([(one, other), (other, one)])
    }
  }

  relatives = model_of(tree, limits, parted)
  left = List
    .filled_by(found.dates.size, fact => fact)
    .filter(fact => not set_aside.has(fact))
    .map(fact => found.dates[fact])
  expect relatives.with_ages(left).given([], limits) is not none

  // There's a clash just when the dates are impossible, and each is impossible by itself, for the
  // reasons that are given.
  expect narrowed.clashes.is_empty() == (relatives.given(left, limits) is not none)
  for clash in narrowed.clashes {
    pair = [found.dates[clash.first], found.dates[clash.second]]
    named = pair + clash.others.map(fact => found.dates[fact])
    expect relatives.given(named, limits) is none
    events = pair.map(each => event_id(each.owner, each.written.date.event))
    years = relatives.with_ages(named)
      .follow(clash.rules.map(index => found.links[index]), events[0], events[1])
    spans = pair.map(each => each.written.date.span(limits.about))
    expect (spans[0].earliest, spans[1].latest) is (some(low), some(high)) and low + years > high
  }

  // The ranges are as narrow as the other dates allow.
  var kept = List<OwnedDate>()
  for index, date in found.dates {
    if not narrowed.is_disputed[index] { kept.push(date) }
  }

  model = relatives.given(kept, limits) else panic("the undisputed dates can all hold")
  plain = relatives.given(kept.filter(each => each.written.date.event is :birth | :death), limits)
    else panic("so can some of them")
  for person in 0..model.size {
    for event in Event.all {
      (id, year) = (event_id(person, event), model.year(person, event))
      expect narrowed.latest[id]?.year == model.most[year][model.zero()]
      expect narrowed.earliest[id]?.year == model.most[model.zero()][year].map(most => -most)

      // A birth or a death is cited just if those alone give the same end. But a burial with an age
      // keeps its own year, and its age can carry theirs.
      for (end, later, earlier) in [
        (narrowed.latest[id], year, model.zero()),
        (narrowed.earliest[id], model.zero(), year),
      ] {
        bound = end else continue
        cited = found.dates[bound.fact].written.date.event
        others = bound.others.map(fact => found.dates[fact].written.date.event)
        if others.has(:burial) or (bound.rule is none and is_aged_burial(found.dates[bound.fact])) {
          continue
        }

        expect (cited is :birth | :death)
          == (plain.most[later][earlier] == model.most[later][earlier])
      }
    }
  }
}

test "any relationships agree with the model" (
  births: List<Birth>,
  typed: List<Typed>,
  low: Step,
  more: Step,
  life: Step,
) {
  check_against_model(tree_of(births, typed), small_limits(low, more, life))
}

test "three generations agree with the model" (
  typed: List<Typed>,
  low: Step,
  more: Step,
  life: Step,
) {
  births = [Birth { child: 2, parent: 0, spouse: 1 }, Birth { child: 4, parent: 2, spouse: 3 }]
  check_against_model(tree_of(births, typed), small_limits(low, more, life))
}

test "larger families agree with the model, with circles or without" (
  seed: u32,
  is_tangled: Bool,
  low: Step,
  more: Step,
  life: Step,
) {
  check_against_model(random_tree(seed, is_tangled), small_limits(low, more, life))
}

test "a circle of ancestors is found once, and the rest is still narrowed" {
  births = [(0, 1), (1, 0), (2, 1)].map(((child, parent)) => Birth { child, parent, spouse: none })
  typed = [Typed { person: 1, event: :birth, offset: 0, precision: :exact }]
  found = work_out(tree_of(births, typed), small_limits(1, 1, 1))
  expect found.circles.size == 1
  expect found.narrowed.earliest[event_id(0, :birth)] is none
  expect found.narrowed.earliest[event_id(2, :birth)]?.year == 1802
}

test "adding a baptism, a burial or a marriage date widens no range, unless there's a contradiction" (
  seed: u32,
  person: Who,
  offset: Offset,
  precision: Precision,
  low: Step,
  more: Step,
  life: Step,
) {
  var tree = random_tree(seed, false)
  limits = small_limits(low, more, life)
  before = work_out(tree, limits).narrowed
  event = each(Event.baptism, :burial, :marriage)
  tree.add_date(person, Date { event, typed: "", year: 1800 + offset, precision })
  found = work_out(tree, limits)
  if not found.circles.is_empty() or not found.narrowed.clashes.is_empty() { return }
  for id in 0..before.earliest.size {
    if before.earliest[id] is some(old_end) {
      expect found.narrowed.earliest[id] is some(end) and end.year >= old_end.year
    }

    if before.latest[id] is some(old_end) {
      expect found.narrowed.latest[id] is some(end) and end.year <= old_end.year
    }
  }
}
